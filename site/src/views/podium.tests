import test_tabs { BrowserTab, css, wait }
import ../helpers { QuietSpeaker, choose, cue_bar, open_quartet, swap_pages, toggle_marks }
import ../sound/speaker { Speaker }

with test_tabs, Speaker = QuietSpeaker {}

fn cue_by_button_or_key(tab: BrowserTab) {
  if each(true, false) { tab.click(css("button.cue")) } else { tab.press("c") }
}

test "a cue during the march is for the chosen bar" {
  tab = open_quartet()
  swap_pages(tab, "Flute", "Cornet")
  choose(tab, ["Flute", "Horn", "Tuba"])
  cue_bar(tab, 2)
  heard = tab.name_of(css(".roll"))
  tab.click("Play the march 1 of 4")
  wait(9s)
  expect tab.is_visible("The score, bar 5")
  expect tab.texts(css("button.cue")) == ["Cue bar 2"]

  cue_by_button_or_key(tab)
  expect tab.is_visible("Play the march 1 of 4")
  expect tab.name_of(css(".roll")) == heard and tab.attribute(css(".playhead"), "x") == "0.00%"
  expect tab.texts(css(".tally b, button.entry")) == ["1 point", "Bar 2: Flute, Horn and Tuba"]
}

test "whatever is playing, the button names the chosen bar, and only that is paid for" {
  set_time_limit(120s)
  tab = open_quartet()
  choose(tab, ["Flute", "Horn", "Tuba"])
  cue_bar(tab, 6)
  toggle_marks(tab, "Horn", ["Tuba"])
  tab.click("Bar 3")
  swap_pages(tab, "Flute", "Cornet")
  piece = playback.Piece.all[each(0..playback.Piece.all.size)]
  match piece {
    :cue => tab.click("Cue bar 3")
    :score => tab.click("Hear the score")
    :tracing => for button in ["Trace the Horn part", "Hear the tracing"] { tab.click(button) }
    :guess => for button in ["Cue bar 3", "Hear my guess"] { tab.click(button) }
    :left => for button in ["Cue bar 3", "Hear what's left"] { tab.click(button) }
    :taste => {}
    :march => tab.click("Play the march 1 of 4")
  }

  for _ in 0..piece.bars {
    wait(2s)
    expect tab.count(css(".playhead")) == 1 and tab.texts(css("button.cue")) == ["Cue bar 3"]
  }

  cue_by_button_or_key(tab)
  expect tab.texts(css(".tally b, button.entry"))
    == ["2 points", "Bar 3: Flute, Horn and Tuba", "Bar 6: Flute, Horn and Tuba"]
}

test "a bar can be chosen during the march, even the one that's passing" {
  tab = open_quartet()
  choose(tab, ["Flute", "Horn", "Tuba"])
  swap_pages(tab, "Flute", "Cornet")
  tab.click("Play the march 1 of 4")
  wait(3s)
  expect tab.is_visible("The score, bar 2")
  number = each(2, 7)
  if each(true, false) { tab.click("Bar {number}") } else { tab.press_in("Bar {number}", "enter") }
  tab.press("c")
  expect tab.texts(css("button.entry")) == ["Bar {number}: Flute, Horn and Tuba"]
}
