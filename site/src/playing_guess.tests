// Hear my guess, and Hear what's left.
import test_tabs { css }
import ./helpers {
  QuietSpeaker, choose, cornet_read_by_tuba, cue_bar, cue_three_in_gale, guess_at_gale, marks_shown,
  named, open_quartet, swap_pages, toggle_marks,
}
import ./listening { expect_lit_as_heard, expect_soft_at_cue_pace, last_played, voices }
import ./sound/speaker { Speaker }
import ./words

with test_tabs, Speaker = QuietSpeaker {}

const flute_in_gale = "D5 on beat 1, F5 on beat 2, D5 on beat 4"

test "each page that bears just one name joins the guess, and leaves less of the cue" {
  set_time_limit(120s)
  tab = cue_three_in_gale()
  cue = last_played()
  tab.press("g")
  expect tab.is_disabled("Hear my guess") and Speaker.play.calls.size == 1
  tab.click("Hear what's left")
  expect last_played() == cue and cue.size == 12

  for button in ["Trace the Cornet part", "Read by Tuba", "Pencil it in"] { tab.click(button) }
  expect marks_shown(tab) == ["Tuba: Cornet"]
  tab.press("g")
  expect_soft_at_cue_pace(cornet_read_by_tuba)
  expect named(tab, "My guess") == cornet_read_by_tuba
  tab.press("l")
  expect last_played().size == 8

  toggle_marks(tab, "Cornet", ["Horn"])
  toggle_marks(tab, "Flute", ["Tenor sax", "Euphonium"])
  tab.click("Hear my guess")
  expect last_played().size == 9
  tab.click("Hear what's left")
  expect_soft_at_cue_pace(flute_in_gale)
  expect tab.texts(css(".tally b")) == ["1 point"]

  // The name that remains is wrong, but its part is like the right one in this bar.
  toggle_marks(tab, "Flute", ["Euphonium"])
  tab.click("Hear my guess")
  plays = Speaker.play.calls.size
  tab.press("l")
  expect last_played() == cue and Speaker.play.calls.size == plays
  expect tab.is_disabled("Hear what's left")
}

test "a wrong mark shows up in a bar where the parts differ" {
  set_time_limit(120s)
  tab = guess_at_gale()
  cue_bar(tab, 5)
  tab.click("Hear my guess")
  expect last_played().size == 13
  expect_lit_as_heard(tab)
  tab.click("Hear what's left")
  expect_soft_at_cue_pace("D5 on beat 1, B♭4 on beat 2, F4 on beat 4")
  expect_lit_as_heard(tab)
  expect tab.texts(css(".tally b")) == ["2 points"]
}

test "a guess is played by those who held the pages then, in the voices that they had" {
  set_time_limit(120s)
  tab = cue_three_in_gale()
  toggle_marks(tab, "Cornet", ["Horn"])
  swap_pages(tab, "Tuba", "Cornet")
  expect tab.is_visible("Cornet's page, pegged") and marks_shown(tab) == ["Tuba: Horn"]

  tab.click("Bar 1: Flute, Cornet and Tuba")
  tab.click("Hear my guess")
  expect last_played().size == 9 and voices() == ["none"]
  expect words.note_labels(last_played()).starts_with("F3 on beat 1, A♭4 on beat 1½")
  tab.click("Hear what's left")
  expect_soft_at_cue_pace(flute_in_gale)

  tab.click("Cue bar 1")
  tab.click("Hear my guess")
  expect words.note_labels(last_played().filter(tone => tone.voice == :cornet))
    == "C5 on beat 1, E♭5 on beat 3, F5 on beat 3¾, E♭5 on beat 4"
  soft = last_played().filter(tone => tone.voice is none)
  expect soft.size == 5 and words.note_labels(soft).starts_with("D♭3 on beat 1½")
  tab.click("Hear what's left")
  expect_soft_at_cue_pace(flute_in_gale)
}

test "a mark from any tab stops a playing just when it changes what that would play" {
  set_time_limit(120s)
  tabs = [open_quartet(), open_quartet()]
  choose(tabs[0], ["Flute", "Horn", "Tuba"])
  cue_bar(tabs[0], 8)
  toggle_marks(tabs[0], "Flute", ["Cornet"])
  marker = tabs[each(0, 1)]

  // The cornet wasn't cued, and its part matches nothing at the horn's shift.
  for (holder, name, button, goes_on) in [
    ("Cornet", "Horn", "Hear my guess", true),
    ("Horn", "Cornet", "Hear what's left", true),
    ("Horn", "Cornet", "Hear my guess", false),
    ("Tuba", "Horn", "Hear what's left", false),
    ("Tuba", "Horn", "Hear the cue", true),
  ] {
    tabs[0].click(button)
    toggle_marks(marker, holder, [name])
    expect (tabs[0].count(css(".playhead")) == 1) == goes_on
  }
}

test "a miss that rubs out a mark stops the guess" {
  tab = open_quartet()
  choose(tab, ["Flute", "Horn", "Tuba"])
  cue_bar(tab, 1)
  toggle_marks(tab, "Flute", ["Horn"])
  tab.click("Hear my guess")
  swap_pages(tab, "Flute", "Horn")
  expect tab.count(css(".playhead")) == 0 and tab.is_disabled("Hear my guess")
}
