import test_tabs { BrowserTab, css, wait }
import ./helpers {
  QuietSpeaker, choose, cue_bar, cue_last_bar, finish_quartet, named, open_quartet, start_playing,
  swap_pages, toggle_marks,
}
import ./listening { expect_lit_as_heard, last_played, voices }
import ./words

with test_tabs, Speaker = QuietSpeaker {}

test "in every bar, the speaker gets just the notes that are drawn" {
  tab = open_quartet()
  choose(tab, ["Flute", "Horn", "Tuba"])
  for number in 1..=8 {
    cue_bar(tab, number)
    labels = last_played().map(tone => words.note_label(tone.note))
    expect tab.name_of(css(".roll")) == "Heard: {labels.join(", ")}"
    expect tab.count(css(".heard")) == labels.size
    expect last_played().all(tone => tone.voice is none)
  }
}

test "the cue and the score can each be heard again, and light up as they sound" {
  tab = open_quartet()
  cue_last_bar(tab)
  tab.click("Hear the score")
  expect last_played().map(tone => tone.note.pitch) == [65, 65, 65, 65, 53, 53]
  expect tab.count(css(".scored .sounding")) == 3 and tab.count(css(".heard.sounding")) == 0
  expect named(tab, "The score") == words.note_labels(last_played())

  tab.click("Hear the cue")
  expect last_played().map(tone => tone.note.pitch) == [51, 67, 70, 51, 67, 70]
  expect tab.count(css(".scored .sounding")) == 0 and tab.count(css(".heard.sounding")) == 3

  // The third beat is a rest.
  wait(1500ms)
  expect tab.attribute(css(".playhead"), "x") == "50.00%" and tab.count(css(".sounding")) == 0
  wait(1500ms)
  expect tab.count(css(".playhead")) == 0
}

test "turning to another bar stops the sound" {
  tab = open_quartet()
  cue_last_bar(tab)
  stops = Speaker.stop.calls.size
  tab.click("Bar 2")
  expect Speaker.stop.calls.size > stops and tab.count(css(".playhead")) == 0
}

test "with the sound off, even after a reload, a cue is still played to the eye" {
  tab = open_quartet()
  tab.click("Turn the sound off")
  tab.reload()
  cue_last_bar(tab)
  expect Speaker.play.calls.is_empty() and tab.count(css(".heard.sounding")) == 3
  tab.click("Turn the sound on")
  tab.click("Hear the cue")
  expect Speaker.play.calls.size == 1
}

test "turning the sound off in any tab stops the music" {
  tabs = [open_quartet(), open_quartet()]
  cue_last_bar(tabs[0])
  expect tabs[0].count(css(".playhead")) == 1
  tabs[each(0, 1)].click("Turn the sound off")
  expect tabs[0].is_visible("Turn the sound on") and tabs[0].count(css(".playhead")) == 0
}

test "the march gains a part with each page that's pegged, and the picture follows it" {
  tab = open_quartet()
  expect tab.is_disabled("Play the march 0 of 4")
  swap_pages(tab, "Flute", "Cornet")
  expect voices() == ["cornet"] and tab.count(css(".heard .cornet")) == last_played().size

  swap_pages(tab, "Flute", "Horn")
  tab.click("Play the march 2 of 4")
  expect voices() == ["cornet", "horn"]
  wait(1s)
  for bar in 0..8 {
    notes = last_played().map(tone => tone.note).filter(note => note.start / 16 == bar)
    labels = notes.map(note => words.note_label(Note { ..note, start: note.start % 16 }))
    expect tab.name_of(css(".roll")) == "Heard: {labels.join(", ")}"
    wait(130ms * 16)
  }

  expect tab.is_visible("Play the march 2 of 4") and tab.is_visible("The score, bar 1")
}

test "asking for the score during the march plays the one that's then on show" {
  tab = open_quartet()
  cue_last_bar(tab)
  swap_pages(tab, "Flute", "Cornet")
  tab.click("Play the march 1 of 4")
  wait(3s)
  tab.click("Hear the score")
  expect last_played().map(tone => tone.note.pitch) == [65, 65, 65, 65, 53, 53]
  expect tab.count(css(".band")) == 6 and tab.is_visible("The score, bar 8")
}

test "the last swap starts the whole march, and gives the result" {
  tab = open_quartet()
  cue_last_bar(tab)
  swap_pages(tab, "Flute", "Horn")
  tab.click("Swap back")
  finish_quartet(tab)
  expect voices() == ["cornet", "flute", "horn", "tuba"]
  expect tab.texts(css(".result")) == ["It took 1 cue and 1 miss, for 3 points against a par of 2."]
  expect tab.name_of(css(".stars")) == "2 of 3 stars"
  tab.click("Stop the march 4 of 4")
  expect tab.count(css(".playhead")) == 0
}

test "the score stops if a change of group takes it out of the picture" {
  tab = open_quartet()
  tab.click("Hear the score")
  expect tab.count(css(".playhead")) == 1
  choose(tab, ["Horn"])
  expect tab.texts(css(".scored text")) == ["Horn"] and tab.count(css(".playhead")) == 0
}

test "the score plays on through a change of group, if a cue keeps it in the picture" {
  tab = open_quartet()
  choose(tab, ["Flute", "Horn", "Tuba"])
  cue_bar(tab, 3)
  tab.click("Hear the score")
  stops = Speaker.stop.calls.size
  for button in ["Cornet −2", "Clear"] {
    tab.click(button)
    expect tab.count(css(".playhead")) == 1 and Speaker.stop.calls.size == stops
    expect tab.texts(css(".caption")) == ["Bar 3: Flute, Horn and Tuba"]
  }
}

test "only those who were cued move, and a newly pegged page is played in the bar on show" {
  tab = open_quartet()
  cue_last_bar(tab)
  expect tab.texts(css(".bobbing + .plate")) == ["Cornet −2", "Horn −7", "Tuba −21"]
  swap_pages(tab, "Flute", "Cornet")
  expect last_played().map(tone => tone.note.pitch) == [65, 65]
  expect tab.name_of(css(".roll")) == "Heard: F4 on beat 1, F4 on beat 4"
}

test "at every step of every kind of playing, the notes that are lit are those that sound" {
  set_time_limit(120s)
  tab = open_quartet()
  choose(tab, ["Flute", "Horn", "Tuba"])
  cue_bar(tab, 3)
  kind = Piece.all[each(0..Piece.all.size)]
  if kind is :guess | :left {
    toggle_marks(tab, "Flute", ["Cornet"])
    toggle_marks(tab, "Horn", ["Flute"])
  }

  start_playing(tab, kind)
  expect_lit_as_heard(tab)
}

test "at every step of the finished march, the notes that are lit are those that sound" {
  set_time_limit(120s)
  tab = open_quartet()
  choose(tab, ["Flute", "Horn", "Tuba"])
  cue_bar(tab, 3)
  finish_quartet(tab)
  expect_lit_as_heard(tab)
}

test "a playing that has started carries on under a dialog" {
  tab = open_quartet()
  tab.click("Hear the score")
  tab.click("How to play")
  expect tab.count(css(".playhead")) == 1
}

test "a playing carries on, in step, while another tab is in front" {
  tab = open_quartet()
  finish_quartet(tab)
  stops = Speaker.stop.calls.size
  tab.hide()
  wait(5s)
  tab.show()
  expect tab.is_visible("The score, bar 3") and Speaker.stop.calls.size == stops
}

fn cue_bar_3_and_add_cornet() -> BrowserTab {
  tab = open_quartet()
  choose(tab, ["Flute", "Horn", "Tuba"])
  cue_bar(tab, 3)
  choose(tab, ["Cornet"])
  tab
}

test "the score that's heard is the one that's drawn, though the group has changed" {
  tab = cue_bar_3_and_add_cornet()
  tab.click("Hear the score")
  expect voices() == ["flute", "horn", "tuba"]
  expect tab.texts(css(".scored text")) == ["Flute", "Horn", "Tuba"]
  expect_lit_as_heard(tab)
}

test "a page that's pegged is heard and drawn with all those that were pegged before" {
  tab = cue_bar_3_and_add_cornet()
  swap_pages(tab, "Flute", "Cornet")
  swap_pages(tab, "Flute", "Horn")
  expect voices() == ["cornet", "horn"] and tab.texts(css(".caption")) == ["Bar 3: Cornet and Horn"]
  expect_lit_as_heard(tab)
}

test "sound that's refused at once is reported, and tried again at the next playing" {
  tab = open_quartet()
  if each(true, false) {
    Speaker.wake.answer_next(:silent)
  } else {
    Speaker.play.answer_next(:silent)
  }

  tab.click("Hear the score")
  expect tab.count(css(".playhead, .no-sound")) == 2
  plays = Speaker.play.calls.size
  tab.click("Hear the score")
  expect Speaker.play.calls.size == plays + 1 and tab.count(css(".no-sound")) == 0
}
