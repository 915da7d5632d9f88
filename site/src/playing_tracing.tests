// Hear the tracing.
import test_tabs { css, wait }
import ./helpers {
  QuietSpeaker, choose, cornet_read_by_tuba, cue_last_bar, named, open_gale, open_quartet,
  swap_pages,
}
import ./listening { expect_lit_as_heard, expect_soft_at_cue_pace }
import ./sound/speaker { Speaker }

with test_tabs, Speaker = QuietSpeaker {}

test "a tracing is heard alone where it lies, with no cue, and stops if it's slid" {
  set_time_limit(120s)
  tab = open_gale()
  tab.press("t")
  expect tab.is_disabled("Hear the tracing") and tab.count(css(".playhead")) == 0

  tab.click("Trace the Cornet part")
  tab.type("Shift in semitones", "-21")
  tab.click("Hear the tracing")
  expect_soft_at_cue_pace(cornet_read_by_tuba)
  expect_lit_as_heard(tab)
  expect named(tab, "The tracing") == cornet_read_by_tuba

  tab.type("Shift in semitones", "-20")
  tab.press_in("Shift in semitones", "t")
  expect_soft_at_cue_pace("G♭3 on beat 1, A3 on beat 3, B3 on beat 3¾, A3 on beat 4")
  expect tab.count(css(".traced .sounding, .playhead")) == 2

  stops = Speaker.stop.calls.size
  tab.type("Shift in semitones", "-19")
  expect tab.count(css(".playhead")) == 0 and Speaker.stop.calls.size > stops
  expect tab.texts(css(".tally b")) == ["0 points"]
}

test "a tracing stops when it's put away or changed for another, and only then" {
  tab = open_quartet()
  tab.click("Trace the Horn part")
  tab.click("Hear the tracing")
  tab.click("Read by Horn")
  choose(tab, ["Tuba"])
  expect tab.count(css(".playhead")) == 1
  tab.click(each("Trace the Horn part", "Trace the Tuba part"))
  expect tab.count(css(".playhead")) == 0
}

test "sliding the tracing doesn't stop a cue" {
  tab = open_quartet()
  cue_last_bar(tab)
  for button in ["Trace the Horn part", "Read by Cornet"] { tab.click(button) }
  expect tab.count(css(".heard.sounding")) == 3 and tab.count(css(".traced .sounding")) == 0
}

test "asking for the tracing during the march plays the bar that's then on show" {
  tab = open_quartet()
  tab.click("Bar 8")
  tab.click("Trace the Horn part")
  swap_pages(tab, "Flute", "Cornet")
  tab.click("Play the march 1 of 4")
  wait(3s)
  tab.click("Hear the tracing")
  expect_soft_at_cue_pace("F4 on beat 1, F4 on beat 4")
  expect tab.is_visible("The score, bar 8")
  expect_lit_as_heard(tab)
}
