import test_tabs { css, wait }
import ../helpers { QuietSpeaker, choose, cue_bar, open_quartet, swap_pages }
import ../sound/speaker { Speaker }

with test_tabs, Speaker = QuietSpeaker {}

test "each turn is announced, listed and counted" {
  tab = open_quartet()
  expect tab.texts(css(".tally")) == ["0 points · par 2"]
  choose(tab, ["Tuba", "Flute", "Horn"])
  cue_bar(tab, 3)
  swap_pages(tab, "Horn", "Flute")
  expect tab.is_visible("Neither page belongs there.")
  tab.click("Swap back")
  expect not tab.is_visible("Swap back")
  swap_pages(tab, "Flute", "Cornet")
  wait(3s)  // The cornet plays a bar, and then the cue is shown again.

  expect tab.texts(css(".podium p")) == ["Pegged! Cornet can play again. 3 pages are still astray."]
  expect tab.texts(css(".caption")) == ["Bar 3: Flute, Horn and Tuba, before pages moved"]
  expect tab.texts(css(".tally")) == ["3 points · par 2"]
  expect tab.texts(css(".entry")) == [
    "Flute and Cornet: Cornet pegged",
    "Flute and Horn: swapped back",
    "Flute and Horn: a miss",
    "Bar 3: Flute, Horn and Tuba",
  ]
}

test "a cue that's given twice is paid for once, unless a page has moved" {
  tab = open_quartet()
  choose(tab, ["Flute", "Horn", "Tuba"])
  tab.double_click("Cue bar 1")
  expect tab.texts(css(".tally b")) == ["1 point"]
  swap_pages(tab, "Flute", "Cornet")
  tab.click("Cue bar 1")
  expect tab.texts(css(".tally b")) == ["2 points"]
}

test "an old cue comes back as it was heard" {
  tab = open_quartet()
  choose(tab, ["Flute", "Horn", "Tuba"])
  cue_bar(tab, 3)
  first = tab.name_of(css(".roll"))
  swap_pages(tab, "Flute", "Cornet")
  tab.click("Clear")
  choose(tab, ["Flute", "Cornet", "Horn", "Tuba"])
  cue_bar(tab, 5)
  expect tab.texts(css(".caption")) == ["Bar 5: the whole band"]

  tab.click("Bar 3: Flute, Horn and Tuba")
  expect tab.name_of(css(".roll")) == first and tab.is_visible("The score, bar 3")
  expect tab.texts(css(".tally b")) == ["2 points"]
}

test "undoing two misses in turn totals 6 points, as the help warns" {
  tab = open_quartet()
  for (a, b) in [("Flute", "Horn"), ("Cornet", "Tuba"), ("Cornet", "Tuba"), ("Flute", "Horn")] {
    swap_pages(tab, a, b)
  }

  expect tab.texts(css(".tally b")) == ["6 points"]
  tab.click("How to play")
  expect tab.has_text(css("dialog"), "Only swapping straight back is free")
}
