// Where each kind of playing is heard, from left to right.
import test_tabs { css }
import ./helpers {
  QuietSpeaker, choose, cue_bar, finish_quartet, guess_at_gale, open_gale, open_quartet, swap_pages,
  toggle_marks,
}
import ./listening { last_played, last_request }
import ./rules/notes { pitch_name }
import ./rules/seating { place_of }
import ./sound/speaker { Speaker }

with test_tabs, Speaker = QuietSpeaker {}

// The names of the notes that the speaker was last sent, under their places.
fn placed() -> List<(Int, Text)> {
  sent = last_request()
  var names = Map<Int, List<Text>>()
  for tone in sent.tones {
    names.get_or_insert(place_of(tone.voice, sent.band), []).push(pitch_name(tone.note.pitch))
  }

  names.map((place, pitches) => (place, pitches.join(" "))).sorted()
}

fn places() -> List<Int> { placed().map(((place, _)) => place) }

test "the score is spread from the first seat to the last" {
  tab = open_quartet()
  tab.click("Bar 8")
  tab.click("Hear the score")
  expect placed() == [(10, "C5 C5"), (37, "F4 F4"), (63, "F4 F4"), (90, "F3 F3")]
}

test "a musician who plays alone keeps their place in the whole band" {
  tab = open_gale()
  for (name, place) in [("Horn", 46), ("Alto sax", 54), ("Piccolo", 10), ("Flute", 19)] {
    choose(tab, [name])
    tab.click("Hear the score")
    expect places() == [place]
    if name is "Horn" | "Alto sax" { expect placed() == [(place, "E♭4 A♭4 E♭4 C4 A♭3")] }
    tab.click("Clear")
  }
}

test "a musician has one place from their peg to the finished march" {
  tab = open_quartet()
  swap_pages(tab, "Flute", "Cornet")
  expect placed() == [(37, "A4 B♭4 A4 G4 A4")]
  tab.click("Play the march 1 of 4")
  expect places() == [37] and last_played().any(tone => tone.note.start / 16 == 7)
  for name in ["Horn", "Tuba"] { swap_pages(tab, "Flute", name) }
  expect places() == [10, 37, 63, 90]
}

test "pegged musicians have their places in a cue, its guess and its line in the notebook" {
  set_time_limit(120s)
  tab = open_gale()
  swap_pages(tab, "Tenor sax", "Trombone")
  swap_pages(tab, "Tuba", "Cornet")
  choose(tab, ["Cornet", "Tenor sax", "Trombone"])
  cue_bar(tab, 1)
  cue = placed()
  expect cue == [(37, "C5 E♭5 F5 E♭5"), (63, "C4 E♭4 C4"), (72, "A♭3 C4 A♭3 G3")]

  first = last_played()
  for button in ["Hear the cue", "Hear my guess", "Bar 1: Cornet, Tenor sax and Trombone"] {
    if button.starts_with("Bar") { tab.reload() }
    plays = Speaker.play.calls.size
    tab.click(button)
    expect Speaker.play.calls.size == plays + 1 and placed() == cue and last_played() == first
  }

  expect tab.texts(css(".tally b")) == ["1 point"]
}

test "the tracing is in the middle, wherever it's slid" {
  tab = open_gale()
  tab.click("Trace the Cornet part")
  tab.click("Hear the tracing")
  expect placed() == [(50, "C5 E♭5 F5 E♭5")]
  tab.type("Shift in semitones", "-21")
  tab.click("Hear the tracing")
  expect placed() == [(50, "F3 A♭3 B♭3 A♭3")]
}

test "stray pages are heard in the middle, whatever they're marked with or have since become" {
  set_time_limit(120s)
  tab = guess_at_gale()
  swap_pages(tab, "Tuba", "Cornet")
  for button in ["Bar 1: Flute, Cornet and Tuba", "Hear the cue", "Hear my guess"] {
    tab.click(button)
    expect places() == [50]
  }

  tab.click("Cue bar 1")
  expect places() == [37, 50] and placed()[0] == (37, "C5 E♭5 F5 E♭5")
  toggle_marks(tab, "Flute", ["Tenor sax"])
  tab.click("Hear what's left")
  expect placed() == [(50, "D5 F5 D5")]
}

test "a new march brings its own band's places" {
  tab = open_quartet()
  finish_quartet(tab)
  tab.click("Next: a gust")
  tab.click("Hear the score")
  expect places() == [10, 26, 42, 58, 74, 90]
}
