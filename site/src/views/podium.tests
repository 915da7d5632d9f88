import test_tabs { BrowserTab, css, wait }
import ../helpers {
  QuietSpeaker, choose, cue_bar, finish_quartet, open_on_phone, open_quartet, quartet_address,
  start_playing, swap_pages, toggle_marks,
}
import ../sound/speaker { Speaker }

with test_tabs, Speaker = QuietSpeaker {}

fn cue_by_button_or_key(tab: BrowserTab) {
  if each(true, false) { tab.click(css("button.cue")) } else { tab.press("c") }
}

test "a cue during the march is for the chosen bar" {
  tab = open_quartet()
  swap_pages(tab, "Flute", "Cornet")
  choose(tab, ["Flute", "Horn", "Tuba"])
  cue_bar(tab, 2)
  heard = tab.name_of(css(".roll"))
  tab.click("Play the march 1 of 4")
  wait(9s)
  expect tab.is_visible("The score, bar 5")
  expect tab.texts(css("button.cue")) == ["Cue bar 2"]

  cue_by_button_or_key(tab)
  expect tab.is_visible("Play the march 1 of 4")
  expect tab.name_of(css(".roll")) == heard and tab.attribute(css(".playhead"), "x") == "0.00%"
  expect tab.texts(css(".tally b, button.entry")) == ["1 point", "Bar 2: Flute, Horn and Tuba"]
}

test "whatever is playing, the button names the chosen bar, and only that is paid for" {
  set_time_limit(120s)
  tab = open_quartet()
  choose(tab, ["Flute", "Horn", "Tuba"])
  cue_bar(tab, 6)
  toggle_marks(tab, "Horn", ["Tuba"])
  tab.click("Bar 3")
  swap_pages(tab, "Flute", "Cornet")
  piece = playback.Piece.all[each(0..playback.Piece.all.size)]
  start_playing(tab, piece)
  for _ in 0..piece.bars {
    wait(2s)
    expect tab.count(css(".playhead")) == 1 and tab.texts(css("button.cue")) == ["Cue bar 3"]
  }

  cue_by_button_or_key(tab)
  expect tab.texts(css(".tally b, button.entry"))
    == ["2 points", "Bar 3: Flute, Horn and Tuba", "Bar 6: Flute, Horn and Tuba"]
}

test "a bar can be chosen during the march, even the one that's passing" {
  tab = open_quartet()
  choose(tab, ["Flute", "Horn", "Tuba"])
  swap_pages(tab, "Flute", "Cornet")
  tab.click("Play the march 1 of 4")
  wait(3s)
  expect tab.is_visible("The score, bar 2")
  number = each(2, 7)
  if each(true, false) { tab.click("Bar {number}") } else { tab.press_in("Bar {number}", "enter") }
  tab.press("c")
  expect tab.texts(css("button.entry")) == ["Bar {number}: Flute, Horn and Tuba"]
}

// Taps a button this far inside its right edge.
fn tap_near_end(tab: BrowserTab, target: Str, inset: F64) {
  box = tab.bounding_box(target)
  tab.finger_down(target, box.width - inset, box.height / 2.0)
  tab.finger_up()
}

fn expect_labels_fit(tab: BrowserTab) {
  expect not tab.overflows_horizontally(css(":is(.podium, .finale) button, html"))
}

test "on a phone, after a miss, tapping the end of Clear clears the group for nothing" {
  set_time_limit(120s)
  tab = open_on_phone(quartet_address, 390, 664)
  swap_pages(tab, "Flute", "Horn")
  choose(tab, ["Flute", "Cornet", "Horn"])
  expect tab.texts(css(".podium button")) == ["Swap back", "Play the march", "Clear", "Cue bar 1"]
  expect_labels_fit(tab)
  tap_near_end(tab, "Clear", 14.0)
  expect tab.texts(css("button.cue, .tally b")) == ["Choose 3 more", "2 points"]
}

test "on the narrowest phone, the cue button can be read before any move" {
  set_time_limit(120s)
  tab = open_on_phone(quartet_address, 320, 568)
  expect tab.is_visible("Choose 3 more")
  expect_labels_fit(tab)
}

test "on a phone on its side, tapping the end of Stop the march stops it and opens no other" {
  set_time_limit(120s)
  tab = open_on_phone(quartet_address, 640, 360)
  finish_quartet(tab)
  expect tab.texts(css(".finale button")) == ["Stop the march", "Next: a gust"]
  expect_labels_fit(tab)
  tap_near_end(tab, css("button.march"), 14.0)
  expect tab.texts(css("button.march")) == ["Play the march"]
  expect tab.has_text(css(".billing"), "Breeze no. 4")
}
