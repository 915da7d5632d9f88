import test_tabs { BrowserTab, css, wait }
import ../helpers { QuietSpeaker, choose, cue_bar, open_quartet, swap_pages }
import ../sound/speaker { Speaker }

with test_tabs, Speaker = QuietSpeaker {}

fn cue_by_button_or_key(tab: BrowserTab) {
  if each(true, false) { tab.click(css("button.cue")) } else { tab.press("c") }
}

test "a cue during the march is for the chosen bar" {
  tab = open_quartet()
  swap_pages(tab, "Flute", "Cornet")
  choose(tab, ["Flute", "Horn", "Tuba"])
  cue_bar(tab, 2)
  heard = tab.name_of(css(".roll"))
  tab.click("Play the march 1 of 4")
  wait(9s)
  expect tab.is_visible("The score, bar 5")
  expect tab.texts(css("button.cue")) == ["Cue bar 2"]

  cue_by_button_or_key(tab)
  expect tab.is_visible("Play the march 1 of 4")
  expect tab.name_of(css(".roll")) == heard and tab.attribute(css(".playhead"), "x") == "0.00%"
  expect tab.texts(css(".tally b, button.entry")) == ["1 point", "Bar 2: Flute, Horn and Tuba"]
}
