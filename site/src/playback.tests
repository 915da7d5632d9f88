import test_tabs { BrowserTab, css, wait }
import ./helpers {
  QuietSpeaker, choose, cue_bar, finish_quartet, guess_at_gale, marks_shown, named, open_gale,
  open_quartet, swap_pages, toggle_marks,
}
import ./rules/notes { pitch_name }
import ./rules/seating { place_of }
import ./words

with test_tabs, Speaker = QuietSpeaker {}

fn last_played() -> List<Tone> { Speaker.play.calls[Speaker.play.calls.size - 1].args.tones }

fn cue_last_bar(tab: BrowserTab) {
  choose(tab, ["Cornet", "Horn", "Tuba"])
  cue_bar(tab, 8)
}

test "in every bar, the speaker gets just the notes that are drawn" {
  tab = open_quartet()
  choose(tab, ["Flute", "Horn", "Tuba"])
  for number in 1..=8 {
    cue_bar(tab, number)
    labels = last_played().map(tone => words.note_label(tone.note))
    expect tab.name_of(css(".roll")) == "Heard: {labels.join(", ")}"
    expect tab.count(css(".heard")) == labels.size
    expect last_played().all(tone => tone.voice is none)
  }
}

test "the cue and the score can each be heard again, and light up as they sound" {
  tab = open_quartet()
  cue_last_bar(tab)
  tab.click("Hear the score")
  expect last_played().map(tone => tone.note.pitch) == [65, 65, 65, 65, 53, 53]
  expect tab.count(css(".scored .sounding")) == 3 and tab.count(css(".heard.sounding")) == 0
  expect named(tab, "The score") == words.note_labels(last_played())

  tab.click("Hear the cue")
  expect last_played().map(tone => tone.note.pitch) == [51, 67, 70, 51, 67, 70]
  expect tab.count(css(".scored .sounding")) == 0 and tab.count(css(".heard.sounding")) == 3

  // The third beat is a rest.
  wait(1500ms)
  expect tab.attribute(css(".playhead"), "x") == "50.00%" and tab.count(css(".sounding")) == 0
  wait(1500ms)
  expect tab.count(css(".playhead")) == 0
}

test "turning to another bar stops the sound" {
  tab = open_quartet()
  cue_last_bar(tab)
  stops = Speaker.stop.calls.size
  tab.click("Bar 2")
  expect Speaker.stop.calls.size > stops and tab.count(css(".playhead")) == 0
}

test "with the sound off, even after a reload, a cue is still played to the eye" {
  tab = open_quartet()
  tab.click("Turn the sound off")
  tab.reload()
  cue_last_bar(tab)
  expect Speaker.play.calls.is_empty() and tab.count(css(".heard.sounding")) == 3
  tab.click("Turn the sound on")
  tab.click("Hear the cue")
  expect Speaker.play.calls.size == 1
}

test "turning the sound off in any tab stops the music" {
  tabs = [open_quartet(), open_quartet()]
  cue_last_bar(tabs[0])
  expect tabs[0].count(css(".playhead")) == 1
  tabs[each(0, 1)].click("Turn the sound off")
  expect tabs[0].is_visible("Turn the sound on") and tabs[0].count(css(".playhead")) == 0
}

fn voices() -> List<Text> {
  Set.of(last_played().map(tone => "{tone.voice?.name else "none"}")).keys().sorted()
}

test "the march gains a part with each page that's pegged, and the picture follows it" {
  tab = open_quartet()
  expect tab.is_disabled("Play the march 0 of 4")
  swap_pages(tab, "Flute", "Cornet")
  expect voices() == ["cornet"] and tab.count(css(".heard .cornet")) == last_played().size

  swap_pages(tab, "Flute", "Horn")
  tab.click("Play the march 2 of 4")
  expect voices() == ["cornet", "horn"]
  wait(1s)
  for bar in 0..8 {
    notes = last_played().map(tone => tone.note).filter(note => note.start / 16 == bar)
    labels = notes.map(note => words.note_label(Note { ..note, start: note.start % 16 }))
    expect tab.name_of(css(".roll")) == "Heard: {labels.join(", ")}"
    wait(130ms * 16)
  }

  expect tab.is_visible("Play the march 2 of 4") and tab.is_visible("The score, bar 1")
}

test "asking for the score during the march plays the one that's then on show" {
  tab = open_quartet()
  cue_last_bar(tab)
  swap_pages(tab, "Flute", "Cornet")
  tab.click("Play the march 1 of 4")
  wait(3s)
  tab.click("Hear the score")
  expect last_played().map(tone => tone.note.pitch) == [65, 65, 65, 65, 53, 53]
  expect tab.count(css(".band")) == 6 and tab.is_visible("The score, bar 8")
}

test "the last swap starts the whole march, and gives the result" {
  tab = open_quartet()
  cue_last_bar(tab)
  swap_pages(tab, "Flute", "Horn")
  tab.click("Swap back")
  finish_quartet(tab)
  expect voices() == ["cornet", "flute", "horn", "tuba"]
  expect tab.texts(css(".result")) == ["It took 1 cue and 1 miss, for 3 points against a par of 2."]
  expect tab.name_of(css(".stars")) == "2 of 3 stars"
  tab.click("Stop the march 4 of 4")
  expect tab.count(css(".playhead")) == 0
}

test "the score stops if a change of group takes it out of the picture" {
  tab = open_quartet()
  tab.click("Hear the score")
  expect tab.count(css(".playhead")) == 1
  choose(tab, ["Horn"])
  expect tab.texts(css(".scored text")) == ["Horn"] and tab.count(css(".playhead")) == 0
}

test "the score plays on through a change of group, if a cue keeps it in the picture" {
  tab = open_quartet()
  choose(tab, ["Flute", "Horn", "Tuba"])
  cue_bar(tab, 3)
  tab.click("Hear the score")
  stops = Speaker.stop.calls.size
  for button in ["Cornet −2", "Clear"] {
    tab.click(button)
    expect tab.count(css(".playhead")) == 1 and Speaker.stop.calls.size == stops
    expect tab.texts(css(".caption")) == ["Bar 3: Flute, Horn and Tuba"]
  }
}

test "only those who were cued move, and a newly pegged page is played in the bar on show" {
  tab = open_quartet()
  cue_last_bar(tab)
  expect tab.texts(css(".bobbing + .plate")) == ["Cornet −2", "Horn −7", "Tuba −21"]
  swap_pages(tab, "Flute", "Cornet")
  expect last_played().map(tone => tone.note.pitch) == [65, 65]
  expect tab.name_of(css(".roll")) == "Heard: F4 on beat 1, F4 on beat 4"
}

// The height of each ruled line in the picture, by its pitch as counted from the label C4.
fn ruled_heights(tab: BrowserTab) -> Map<Int, Text> {
  heights = List.filled_by(
    tab.count(css(".rule[y1]")),
    i => tab.attribute(css(".roll > line:nth-of-type({i + 1})"), "y1") else "",
  )
  label = tab.attribute(css(".octave", text: "C4"), "y") else ""
  middle_c = heights.find(label) else panic("C4 isn't on a line")
  var by_pitch = Map<Int, Text>()
  for i, height in heights { by_pitch[60 + i - middle_c] = height }
  by_pitch
}

// Follows the playing that has just begun to its end, going only by what the speaker was sent.
fn expect_lit_as_heard(tab: BrowserTab) {
  sent = Speaker.play.calls[Speaker.play.calls.size - 1].args
  half_step = Duration.from_ms((sent.step_seconds * 500.0).round().to_int() else panic("no tempo"))
  notes = sent.tones.map(tone => tone.note)
  last_step = notes.map(note => note.start + note.length).max() else panic("nothing was played")
  heights = ruled_heights(tab)
  for step in 0..=last_step {
    wait(half_step)
    pitches =
      notes.filter(note => note.start <= step < note.start + note.length).map(note => note.pitch)
    expect tab.count(css(".sounding")) == pitches.size
    for pitch in pitches {
      height = heights.get(pitch) else panic("a note is outside the picture")
      expect tab.count(css(".sounding line[y1='{height}']"))
        == pitches.count(other => other == pitch)
    }

    wait(half_step)
  }
}

test "at every step of every kind of playing, the notes that are lit are those that sound" {
  set_time_limit(120s)
  tab = open_quartet()
  choose(tab, ["Flute", "Horn", "Tuba"])
  cue_bar(tab, 3)
  match Piece.all[each(0..Piece.all.size)] {
    :cue => {}
    :score => tab.click("Hear the score")
    :tracing => {
      for button in ["Trace the Horn part", "Read by Tuba", "Hear the tracing"] {
        tab.click(button)
      }
    }
    :guess => {
      toggle_marks(tab, "Flute", ["Cornet"])
      toggle_marks(tab, "Horn", ["Flute"])
      tab.click("Hear my guess")
    }
    :left => {
      toggle_marks(tab, "Flute", ["Cornet"])
      toggle_marks(tab, "Horn", ["Flute"])
      tab.click("Hear what's left")
    }
    :taste => swap_pages(tab, "Flute", "Cornet")
    :march => finish_quartet(tab)
  }

  expect_lit_as_heard(tab)
}

test "a playing that has started carries on under a dialog" {
  tab = open_quartet()
  tab.click("Hear the score")
  tab.click("How to play")
  expect tab.count(css(".playhead")) == 1
}

test "a playing carries on, in step, while another tab is in front" {
  tab = open_quartet()
  finish_quartet(tab)
  stops = Speaker.stop.calls.size
  tab.hide()
  wait(5s)
  tab.show()
  expect tab.is_visible("The score, bar 3") and Speaker.stop.calls.size == stops
}

fn cue_bar_3_and_add_cornet() -> BrowserTab {
  tab = open_quartet()
  choose(tab, ["Flute", "Horn", "Tuba"])
  cue_bar(tab, 3)
  choose(tab, ["Cornet"])
  tab
}

test "the score that's heard is the one that's drawn, though the group has changed" {
  tab = cue_bar_3_and_add_cornet()
  tab.click("Hear the score")
  expect voices() == ["flute", "horn", "tuba"]
  expect tab.texts(css(".scored text")) == ["Flute", "Horn", "Tuba"]
  expect_lit_as_heard(tab)
}

test "a page that's pegged is heard and drawn with all those that were pegged before" {
  tab = cue_bar_3_and_add_cornet()
  swap_pages(tab, "Flute", "Cornet")
  swap_pages(tab, "Flute", "Horn")
  expect voices() == ["cornet", "horn"] and tab.texts(css(".caption")) == ["Bar 3: Cornet and Horn"]
  expect_lit_as_heard(tab)
}

test "sound that's refused at once is reported, and tried again at the next playing" {
  tab = open_quartet()
  if each(true, false) {
    Speaker.wake.answer_next(:silent)
  } else {
    Speaker.play.answer_next(:silent)
  }

  tab.click("Hear the score")
  expect tab.count(css(".playhead, .no-sound")) == 2
  plays = Speaker.play.calls.size
  tab.click("Hear the score")
  expect Speaker.play.calls.size == plays + 1 and tab.count(css(".no-sound")) == 0
}

fn expect_soft_at_cue_pace(labels: Str) {
  expect words.note_labels(last_played()) == labels and voices() == ["none"]
  expect Speaker.play.calls[Speaker.play.calls.size - 1].args.step_seconds == 0.18
}

const cornet_read_by_tuba = "F3 on beat 1, A♭3 on beat 3, B♭3 on beat 3¾, A♭3 on beat 4"

test "a tracing is heard alone where it lies, with no cue, and stops if it's slid" {
  set_time_limit(120s)
  tab = open_gale()
  tab.press("t")
  expect tab.is_disabled("Hear the tracing") and tab.count(css(".playhead")) == 0

  tab.click("Trace the Cornet part")
  tab.type("Shift in semitones", "-21")
  tab.click("Hear the tracing")
  expect_soft_at_cue_pace(cornet_read_by_tuba)
  expect_lit_as_heard(tab)
  expect named(tab, "The tracing") == cornet_read_by_tuba

  tab.type("Shift in semitones", "-20")
  tab.press_in("Shift in semitones", "t")
  expect_soft_at_cue_pace("G♭3 on beat 1, A3 on beat 3, B3 on beat 3¾, A3 on beat 4")
  expect tab.count(css(".traced .sounding, .playhead")) == 2

  stops = Speaker.stop.calls.size
  tab.type("Shift in semitones", "-19")
  expect tab.count(css(".playhead")) == 0 and Speaker.stop.calls.size > stops
  expect tab.texts(css(".tally b")) == ["0 points"]
}

test "a tracing stops when it's put away or changed for another, and only then" {
  tab = open_quartet()
  tab.click("Trace the Horn part")
  tab.click("Hear the tracing")
  tab.click("Read by Horn")
  choose(tab, ["Tuba"])
  expect tab.count(css(".playhead")) == 1
  tab.click(each("Trace the Horn part", "Trace the Tuba part"))
  expect tab.count(css(".playhead")) == 0
}

test "sliding the tracing doesn't stop a cue" {
  tab = open_quartet()
  cue_last_bar(tab)
  for button in ["Trace the Horn part", "Read by Cornet"] { tab.click(button) }
  expect tab.count(css(".heard.sounding")) == 3 and tab.count(css(".traced .sounding")) == 0
}

test "asking for the tracing during the march plays the bar that's then on show" {
  tab = open_quartet()
  tab.click("Bar 8")
  tab.click("Trace the Horn part")
  swap_pages(tab, "Flute", "Cornet")
  tab.click("Play the march 1 of 4")
  wait(3s)
  tab.click("Hear the tracing")
  expect_soft_at_cue_pace("F4 on beat 1, F4 on beat 4")
  expect tab.is_visible("The score, bar 8")
  expect_lit_as_heard(tab)
}

const flute_in_gale = "D5 on beat 1, F5 on beat 2, D5 on beat 4"

fn cue_three_in_gale() -> BrowserTab {
  tab = open_gale()
  choose(tab, ["Flute", "Cornet", "Tuba"])
  cue_bar(tab, 1)
  tab
}

test "each page that bears just one name joins the guess, and leaves less of the cue" {
  set_time_limit(120s)
  tab = cue_three_in_gale()
  cue = last_played()
  tab.press("g")
  expect tab.is_disabled("Hear my guess") and Speaker.play.calls.size == 1
  tab.click("Hear what's left")
  expect last_played() == cue and cue.size == 12

  for button in ["Trace the Cornet part", "Read by Tuba", "Pencil it in"] { tab.click(button) }
  expect marks_shown(tab) == ["Tuba: Cornet"]
  tab.press("g")
  expect_soft_at_cue_pace(cornet_read_by_tuba)
  expect named(tab, "My guess") == cornet_read_by_tuba
  tab.press("l")
  expect last_played().size == 8

  toggle_marks(tab, "Cornet", ["Horn"])
  toggle_marks(tab, "Flute", ["Tenor sax", "Euphonium"])
  tab.click("Hear my guess")
  expect last_played().size == 9
  tab.click("Hear what's left")
  expect_soft_at_cue_pace(flute_in_gale)
  expect tab.texts(css(".tally b")) == ["1 point"]

  // The name that remains is wrong, but its part is like the right one in this bar.
  toggle_marks(tab, "Flute", ["Euphonium"])
  tab.click("Hear my guess")
  plays = Speaker.play.calls.size
  tab.press("l")
  expect last_played() == cue and Speaker.play.calls.size == plays
  expect tab.is_disabled("Hear what's left")
}

test "a wrong mark shows up in a bar where the parts differ" {
  set_time_limit(120s)
  tab = guess_at_gale()
  cue_bar(tab, 5)
  tab.click("Hear my guess")
  expect last_played().size == 13
  expect_lit_as_heard(tab)
  tab.click("Hear what's left")
  expect_soft_at_cue_pace("D5 on beat 1, B♭4 on beat 2, F4 on beat 4")
  expect_lit_as_heard(tab)
  expect tab.texts(css(".tally b")) == ["2 points"]
}

test "a guess is played by those who held the pages then, in the voices that they had" {
  set_time_limit(120s)
  tab = cue_three_in_gale()
  toggle_marks(tab, "Cornet", ["Horn"])
  swap_pages(tab, "Tuba", "Cornet")
  expect tab.is_visible("Cornet's page, pegged") and marks_shown(tab) == ["Tuba: Horn"]

  tab.click("Bar 1: Flute, Cornet and Tuba")
  tab.click("Hear my guess")
  expect last_played().size == 9 and voices() == ["none"]
  expect words.note_labels(last_played()).starts_with("F3 on beat 1, A♭4 on beat 1½")
  tab.click("Hear what's left")
  expect_soft_at_cue_pace(flute_in_gale)

  tab.click("Cue bar 1")
  tab.click("Hear my guess")
  expect words.note_labels(last_played().filter(tone => tone.voice == :cornet))
    == "C5 on beat 1, E♭5 on beat 3, F5 on beat 3¾, E♭5 on beat 4"
  soft = last_played().filter(tone => tone.voice is none)
  expect soft.size == 5 and words.note_labels(soft).starts_with("D♭3 on beat 1½")
  tab.click("Hear what's left")
  expect_soft_at_cue_pace(flute_in_gale)
}

test "a mark from any tab stops a playing just when it changes what that would play" {
  set_time_limit(120s)
  tabs = [open_quartet(), open_quartet()]
  choose(tabs[0], ["Flute", "Horn", "Tuba"])
  cue_bar(tabs[0], 8)
  toggle_marks(tabs[0], "Flute", ["Cornet"])
  marker = tabs[each(0, 1)]

  // The cornet wasn't cued, and its part matches nothing at the horn's shift.
  for (holder, name, button, goes_on) in [
    ("Cornet", "Horn", "Hear my guess", true),
    ("Horn", "Cornet", "Hear what's left", true),
    ("Horn", "Cornet", "Hear my guess", false),
    ("Tuba", "Horn", "Hear what's left", false),
    ("Tuba", "Horn", "Hear the cue", true),
  ] {
    tabs[0].click(button)
    toggle_marks(marker, holder, [name])
    expect (tabs[0].count(css(".playhead")) == 1) == goes_on
  }
}

test "a miss that rubs out a mark stops the guess" {
  tab = open_quartet()
  choose(tab, ["Flute", "Horn", "Tuba"])
  cue_bar(tab, 1)
  toggle_marks(tab, "Flute", ["Horn"])
  tab.click("Hear my guess")
  swap_pages(tab, "Flute", "Horn")
  expect tab.count(css(".playhead")) == 0 and tab.is_disabled("Hear my guess")
}

// The names of the notes that the speaker was last sent, under their places.
fn placed() -> List<(Int, Text)> {
  sent = Speaker.play.calls[Speaker.play.calls.size - 1].args
  var names = Map<Int, List<Text>>()
  for tone in sent.tones {
    names.get_or_insert(place_of(tone.voice, sent.band), []).push(pitch_name(tone.note.pitch))
  }

  names.map((place, pitches) => (place, pitches.join(" "))).sorted()
}

fn places() -> List<Int> { placed().map(((place, _)) => place) }

test "the score is spread from the first seat to the last" {
  tab = open_quartet()
  tab.click("Bar 8")
  tab.click("Hear the score")
  expect placed() == [(10, "C5 C5"), (37, "F4 F4"), (63, "F4 F4"), (90, "F3 F3")]
}

test "a musician who plays alone keeps their place in the whole band" {
  tab = open_gale()
  for (name, place) in [("Horn", 46), ("Alto sax", 54), ("Piccolo", 10), ("Flute", 19)] {
    choose(tab, [name])
    tab.click("Hear the score")
    expect places() == [place]
    if name is "Horn" | "Alto sax" { expect placed() == [(place, "E♭4 A♭4 E♭4 C4 A♭3")] }
    tab.click("Clear")
  }
}

test "a musician has one place from their peg to the finished march" {
  tab = open_quartet()
  swap_pages(tab, "Flute", "Cornet")
  expect placed() == [(37, "A4 B♭4 A4 G4 A4")]
  tab.click("Play the march 1 of 4")
  expect places() == [37] and last_played().any(tone => tone.note.start / 16 == 7)
  for name in ["Horn", "Tuba"] { swap_pages(tab, "Flute", name) }
  expect places() == [10, 37, 63, 90]
}

test "pegged musicians have their places in a cue, its guess and its line in the notebook" {
  set_time_limit(120s)
  tab = open_gale()
  swap_pages(tab, "Tenor sax", "Trombone")
  swap_pages(tab, "Tuba", "Cornet")
  choose(tab, ["Cornet", "Tenor sax", "Trombone"])
  cue_bar(tab, 1)
  cue = placed()
  expect cue == [(37, "C5 E♭5 F5 E♭5"), (63, "C4 E♭4 C4"), (72, "A♭3 C4 A♭3 G3")]

  first = last_played()
  for button in ["Hear the cue", "Hear my guess", "Bar 1: Cornet, Tenor sax and Trombone"] {
    if button.starts_with("Bar") { tab.reload() }
    plays = Speaker.play.calls.size
    tab.click(button)
    expect Speaker.play.calls.size == plays + 1 and placed() == cue and last_played() == first
  }

  expect tab.texts(css(".tally b")) == ["1 point"]
}

test "the tracing is in the middle, wherever it's slid" {
  tab = open_gale()
  tab.click("Trace the Cornet part")
  tab.click("Hear the tracing")
  expect placed() == [(50, "C5 E♭5 F5 E♭5")]
  tab.type("Shift in semitones", "-21")
  tab.click("Hear the tracing")
  expect placed() == [(50, "F3 A♭3 B♭3 A♭3")]
}

test "stray pages are heard in the middle, whatever they're marked with or have since become" {
  set_time_limit(120s)
  tab = guess_at_gale()
  swap_pages(tab, "Tuba", "Cornet")
  for button in ["Bar 1: Flute, Cornet and Tuba", "Hear the cue", "Hear my guess"] {
    tab.click(button)
    expect places() == [50]
  }

  tab.click("Cue bar 1")
  expect places() == [37, 50] and placed()[0] == (37, "C5 E♭5 F5 E♭5")
  toggle_marks(tab, "Flute", ["Tenor sax"])
  tab.click("Hear what's left")
  expect placed() == [(50, "D5 F5 D5")]
}

test "a new march brings its own band's places" {
  tab = open_quartet()
  finish_quartet(tab)
  tab.click("Next: a gust")
  tab.click("Hear the score")
  expect places() == [10, 26, 42, 58, 74, 90]
}
