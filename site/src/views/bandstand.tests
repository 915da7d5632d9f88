import test_tabs { css }
import ../helpers { QuietSpeaker, open_quartet }
import ../sound/speaker { Speaker }

with test_tabs, Speaker = QuietSpeaker {}

test "each musician shows their shift, and can be chosen and let go" {
  tab = open_quartet()
  expect tab.texts(css(".plate")) == ["Flute ±0", "Cornet −2", "Horn −7", "Tuba −21"]
  for name in ["Tuba −21", "Horn −7", "Flute ±0", "Horn −7"] { tab.click(name) }
  expect tab.texts(css("[aria-pressed=true] .plate")) == ["Flute ±0", "Tuba −21"]
}

test "a page that reaches its owner is pegged there" {
  tab = open_quartet()
  tab.click("Page on Flute's stand")
  tab.click("Page on Cornet's stand")
  expect tab.texts(css(".sheet")) == ["?", "♪", "?", "?"]
  expect tab.is_disabled("Cornet's page, pegged")
}

test "a page that's touched twice is put down again" {
  tab = open_quartet()
  tab.click("Page on Flute's stand")
  expect tab.count(css(".stand[aria-pressed=true]")) == 1
  tab.click("Page on Flute's stand")
  expect tab.count(css(".stand[aria-pressed=true]")) == 0
}
