// What the speaker was last asked to play, for the page tests to check.
import test_tabs { BrowserTab, css, wait }
import ./rules/blend { Tone }
import ./rules/instrument { Instrument }
import ./sound/speaker { Speaker }
import ./words

pub data Request { tones: List<Tone>, band: List<Instrument>, step_seconds: F64 }

pub fn last_request() -> Request {
  sent = Speaker.play.calls[Speaker.play.calls.size - 1].args
  Request { tones: sent.tones, band: sent.band, step_seconds: sent.step_seconds }
}

pub fn last_played() -> List<Tone> { last_request().tones }

pub fn voices() -> List<Text> {
  Set.of(last_played().map(tone => "{tone.voice?.name else "none"}")).keys().sorted()
}

pub fn expect_soft_at_cue_pace(labels: Str) {
  expect words.note_labels(last_played()) == labels and voices() == ["none"]
  expect last_request().step_seconds == 0.18
}

// The height of each ruled line in the picture, by its pitch as counted from the label C4.
fn ruled_heights(tab: BrowserTab) -> Map<Int, Text> {
  heights = List.filled_by(
    tab.count(css(".rule[y1]")),
    i => tab.attribute(css(".roll > line:nth-of-type({i + 1})"), "y1") else "",
  )
  label = tab.attribute(css(".octave", text: "C4"), "y") else ""
  middle_c = heights.find(label) else panic("C4 isn't on a line")
  var by_pitch = Map<Int, Text>()
  for i, height in heights { by_pitch[60 + i - middle_c] = height }
  by_pitch
}

// Follows the playing that has just begun to its end, going only by what the speaker was sent.
pub fn expect_lit_as_heard(tab: BrowserTab) {
  sent = last_request()
  half_step = Duration.from_ms((sent.step_seconds * 500.0).round().to_int() else panic("no tempo"))
  notes = sent.tones.map(tone => tone.note)
  last_step = notes.map(note => note.start + note.length).max() else panic("nothing was played")
  heights = ruled_heights(tab)
  for step in 0..=last_step {
    wait(half_step)
    pitches =
      notes.filter(note => note.start <= step < note.start + note.length).map(note => note.pitch)
    expect tab.count(css(".sounding")) == pitches.size
    for pitch in pitches {
      height = heights.get(pitch) else panic("a note is outside the picture")
      expect tab.count(css(".sounding line[y1='{height}']"))
        == pitches.count(other => other == pitch)
    }

    wait(half_step)
  }
}
