import test_tabs { css }
import ../helpers { QuietSpeaker, open_gale, swap_pages }
import ../sound/speaker { Speaker }

with test_tabs, Speaker = QuietSpeaker {}

test "a gale at over twice par earns one star, leads to another gale, and is kept as the best" {
  set_time_limit(120s)
  tab = open_gale()
  for _ in 0..7 {
    swap_pages(tab, "Piccolo", "Flute")
    tab.click("Swap back")
  }

  for other in ["Tuba", "Cornet", "Horn", "Clarinet"] { swap_pages(tab, "Piccolo", other) }
  for other in ["Euphonium", "Alto sax"] { swap_pages(tab, "Flute", other) }
  swap_pages(tab, "Tenor sax", "Trombone")
  expect tab.texts(css(".result"))
    == ["It took 0 cues and 7 misses, for 14 points against a par of 6."]
  expect tab.name_of(css(".stars")) == "1 of 3 stars"

  tab.click("Next: a gale")
  expect tab.address().starts_with("/?wind=gale&") and tab.address() != "/?wind=gale&march=17"
  expect tab.texts(css(".tally b")) == ["0 points"]
  tab.click("New march")
  expect tab.texts(css(".record")) == ["Par 2", "Par 3", "Par 4", "Par 6 · your best 14 ★☆☆"]
}
