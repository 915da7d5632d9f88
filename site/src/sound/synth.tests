import ../rules/notes { Note }

fn tone(pitch: Int, start: Int = 0, voice: Instrument? = none) -> Tone {
  Tone { note: Note { start, length: 4, pitch }, voice }
}

// How much of one frequency there is in the samples.
fn strength(samples: [F32], hertz: F64) -> F64 {
  var along = 0.0, across = 0.0
  for i, sample in samples {
    angle = tau * hertz * F64(i) / F64(sample_rate)
    along += F64(sample) * angle.cos()
    across += F64(sample) * angle.sin()
  }

  (along * along + across * across).sqrt() / F64(samples.size)
}

// Whether a frequency stands out from the semitones beside it, and from the octave below.
fn sounds(samples: [F32], hertz: F64) -> Bool {
  level = strength(samples, hertz)
  level > 0.01 and [0.5, 0.944, 1.059].all(ratio => strength(samples, hertz * ratio) < level / 4.0)
}

test "every voice plays in tune, low and high" {
  voice = Instrument.all.get(each(0..11))  // The last is none, which is the blend's.
  for (pitch, hertz) in [(45, 110.0), (69, 440.0), (93, 1760.0)] {
    expect sounds(render([tone(pitch, voice: voice)], 0.125), hertz)
  }
}

test "a chord has each of its notes, and a later note waits its turn" {
  samples = render([tone(60), tone(64), tone(69, start: 8)], 0.125)
  expect [261.63, 329.63, 440.0].map(hertz => sounds(samples[..16_000], hertz))
    == [true, true, false]
  expect samples[16_000..32_000].all(sample => sample == 0.0)
  expect [261.63, 329.63, 440.0].map(hertz => sounds(samples[32_000..], hertz))
    == [false, false, true]
}

// The whole band's cue for bar 6 of Breeze no. 14 ends with these two.
test "a note that joins another of its pitch doesn't silence it" {
  held = Tone { note: Note { start: 12, length: 4, pitch: 68 }, voice: none }
  joining = Tone { note: Note { start: 14, length: 2, pitch: 68 }, voice: none }
  together = render([held, joining], 0.18)[80_640..]
  expect strength(together, 415.3) > strength(together, 2.0 * 415.3)
}

type Pitch = Int where 36 <= it <= 99
type Octaves = Int where 0 <= it <= 2
type Step = Int where 0 <= it <= 12

// One performance has the note in company and then by itself, so that both are scaled alike.
test "a note is only made stronger by one that shares its pitch, or has it as an overtone" (
  pitch: Pitch,
  start: Step,
  voice: Instrument?,
  below: Octaves,
  other_voice: Instrument?,
) {
  held = Tone { note: Note { start: 0, length: 16, pitch: pitch - 12 * below }, voice: other_voice }
  samples = render([held, tone(pitch, start, voice), tone(pitch, 16, voice)], 0.125)
  hertz = 440.0 * 2.0.pow(F64(pitch - 69) / 12.0)
  in_company = strength(samples[start * 4000..(start + 4) * 4000], hertz)
  expect in_company > strength(samples[64_000..80_000], hertz)
}

test "the whole band in unison doesn't distort, and ends without a click" {
  samples = render(Instrument.all.map(voice => tone(60, voice: voice)), 0.13)
  expect samples.all(sample => sample.abs() < 0.61)
  expect samples[samples.size - 5..].all(sample => sample.abs() < 0.01)
}

expect render([], 0.13) == [0.0]
