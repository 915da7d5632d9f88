import test_tabs { css, open_tab }
import ./helpers { QuietSpeaker, choose, cue_bar, finish_quartet, open_quartet }
import ./sound/speaker { Speaker }

with test_tabs, Speaker = QuietSpeaker {}

test "a first visit, or a broken link, opens a breeze" {
  tab = open_tab(each("/", "/?wind=typhoon&march=4", "/?wind=gale&march=1000", "/?wind=gale"))
  expect tab.count(css(".seat")) == 4 and tab.address().starts_with("/?wind=breeze&march=")
}

test "the link that's copied names this march" {
  tab = open_quartet()
  expect tab.texts(css(".billing")) == ["The Park Keeper's Two-Step in F · Breeze no. 4"]
  tab.click("Copy a link to this march")
  expect (tab.copied() else "").ends_with("/?wind=breeze&march=4")
}

test "a smaller band starts clean, whatever was under way in a larger one" {
  tab = open_tab("/?wind=gale&march=1")
  choose(tab, ["Trombone", "Euphonium", "Tuba"])
  cue_bar(tab, 3)
  tab.click("Trace the Tuba part")
  tab.click("Page on Tuba's stand")
  tab.click("New march")
  tab.click(css(".wind", showing: "Breeze"))
  expect tab.count(css(".seat")) == 4 and tab.texts(css(".tally")) == ["0 points · par 2"]
  expect tab.count(css("[aria-pressed=true], .heard, .traced, .playhead, dialog")) == 0
  expect tab.is_disabled("Choose 3 more")
}

test "a finished march leads on to a stronger wind" {
  tab = open_quartet()
  finish_quartet(tab)
  tab.click("Next: a gust")
  expect tab.texts(css(".sheet")) == ["?", "?", "?", "?", "?", "?"]
}
