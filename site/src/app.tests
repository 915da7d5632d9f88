import test_tabs { css, open_tab }
import ./helpers { QuietSpeaker, choose, cue_bar, open_quartet }

with test_tabs, Speaker = QuietSpeaker {}

test "the first game in README.md goes as it says" {
  tab = open_quartet()
  choose(tab, ["Cornet", "Horn", "Tuba"])
  cue_bar(tab, 2)
  expect tab.is_visible("The score, bar 2")
  tab.click(css(".part", text: "Horn"))
  expect tab.texts(css(".verdict")) == ["0 of 4 notes fit."]
  tab.click(css(".readers button", text: "Cornet −2"))
  expect tab.texts(css(".verdict")) == ["4 of 4 notes fit."]
  tab.click("Swap Cornet and Horn")
  expect tab.texts(css(".podium p, .tally"))
    == ["Pegged! Horn can play again. 3 pages are still astray.", "1 point · par 2"]
}

test "the keys choose musicians, give a cue, and put a page down" {
  tab = open_tab("/?wind=gale&march=1")
  for key in ["1", "0", "c"] { tab.press(key) }
  expect tab.count(css(".entry")) == 0
  for key in ["5", "c"] { tab.press(key) }
  expect tab.texts(css(".entry")) == ["Bar 1: Piccolo, Horn and Tuba"]

  tab.press_in("Page on Horn's stand", "enter")
  expect tab.count(css(".stand[aria-pressed=true], .playhead")) == 2
  tab.press("escape")
  expect tab.count(css(".stand[aria-pressed=true], .playhead")) == 0
}

test "the help opens and closes, and keeps the game's keys from acting meanwhile" {
  tab = open_quartet()
  tab.click("How to play")
  tab.press("1")
  tab.click("Back to the band")
  expect tab.count(css("dialog")) == 0 and tab.is_visible("Choose 3 more")
}

test "the largest band fits a phone and a tablet" {
  set_time_limit(120s)
  tab = open_tab("/?wind=gale&march=1")
  choose(tab, ["Piccolo", "Euphonium", "Tuba"])
  cue_bar(tab, 1)
  tab.click("Trace the Horn part")
  for width in [360, 820] {
    tab.resize(width, 800)
    expect not tab.overflows_horizontally(css("html"))
  }
}

test "clicking about at random breaks nothing" {
  set_time_limit(180s)
  open_quartet().run_random_steps(60)
}

test "the help explains the pencil, and lists the keys for its playings" {
  tab = open_quartet()
  tab.click("How to play")
  expect tab.has_text(css("dialog"), "Marks travel with their page.")
  tab.click(css("dialog summary"))
  for label in ["Hear the tracing", "Hear my guess", "Hear what's left"] {
    expect tab.has_text(css("dialog dl"), label)
  }
}

test "the help says where the musicians are heard" {
  tab = open_quartet()
  tab.click("How to play")
  expect tab.has_text(css("dialog"), "the first on your left and the last on your right")
  expect tab.has_text(css("dialog"), "a stray page stays in the middle")
}

test "the help says how a finger and a mouse swap pages" {
  tab = open_quartet()
  tab.click("How to play")
  expect tab.has_text(css("dialog"), "A finger never drags a page, so a swipe scrolls")
  expect tab.has_text(css("dialog"), "within 16 pixels of where it began is a click on that page")
}
