import ../rules/notes { Note }

fn tone(pitch: Int, start: Int = 0, voice: Instrument? = none) -> Tone {
  Tone { note: Note { start, length: 4, pitch }, voice }
}

type Listening = left_ear | right_ear | one_speaker

// What's heard of the largest band.
fn listen(how: Listening, tones: [Tone], step_seconds: F64) -> List<F32> {
  sound = render(tones, Instrument.all, step_seconds)
  match how {
    :left_ear => sound.left
    :right_ear => sound.right
    :one_speaker => List.filled_by(sound.left.size, i => (sound.left[i] + sound.right[i]) / 2.0)
  }
}

fn each_listening() -> Listening { Listening.all[each(0..Listening.all.size)] }

// How much of one frequency there is in the samples.
fn strength(samples: [F32], hertz: F64) -> F64 {
  var along = 0.0, across = 0.0
  for i, sample in samples {
    angle = tau * hertz * F64(i) / F64(sample_rate)
    along += F64(sample) * angle.cos()
    across += F64(sample) * angle.sin()
  }

  (along * along + across * across).sqrt() / F64(samples.size)
}

// Whether a frequency stands out from the semitones beside it, and from the octave below.
fn sounds(samples: [F32], hertz: F64) -> Bool {
  level = strength(samples, hertz)
  level > 0.01 and [0.5, 0.944, 1.059].all(ratio => strength(samples, hertz * ratio) < level / 4.0)
}

test "every voice plays in tune, low and high" {
  voice = Instrument.all.get(each(0..11))  // The last is none, which is the blend's.
  how = each_listening()
  for (pitch, hertz) in [(45, 110.0), (69, 440.0), (93, 1760.0)] {
    expect sounds(listen(how, [tone(pitch, voice: voice)], 0.125), hertz)
  }
}

test "a chord has each of its notes, and a later note waits its turn" {
  samples = listen(each_listening(), [tone(60), tone(64), tone(69, start: 8)], 0.125)
  expect [261.63, 329.63, 440.0].map(hertz => sounds(samples[..16_000], hertz))
    == [true, true, false]
  expect samples[16_000..32_000].all(sample => sample == 0.0)
  expect [261.63, 329.63, 440.0].map(hertz => sounds(samples[32_000..], hertz))
    == [false, false, true]
}

// The whole band's cue for bar 6 of Breeze no. 14 ends with these two.
test "a note that joins another of its pitch doesn't silence it" {
  held = Tone { note: Note { start: 12, length: 4, pitch: 68 }, voice: none }
  joining = Tone { note: Note { start: 14, length: 2, pitch: 68 }, voice: none }
  together = listen(each_listening(), [held, joining], 0.18)[80_640..]
  expect strength(together, 415.3) > strength(together, 2.0 * 415.3)
}

type Pitch = Int where 36 <= it <= 99
type Octaves = Int where 0 <= it <= 2
type Step = Int where 0 <= it <= 12

// One performance has the note in company and then by itself, so that both are scaled alike.
test "a note is only made stronger by one that shares its pitch, or has it as an overtone" (
  pitch: Pitch,
  start: Step,
  voice: Instrument?,
  below: Octaves,
  other_voice: Instrument?,
  how: Listening,
) {
  held = Tone { note: Note { start: 0, length: 16, pitch: pitch - 12 * below }, voice: other_voice }
  samples = listen(how, [held, tone(pitch, start, voice), tone(pitch, 16, voice)], 0.125)
  hertz = 440.0 * 2.0.pow(F64(pitch - 69) / 12.0)
  in_company = strength(samples[start * 4000..(start + 4) * 4000], hertz)
  expect in_company > strength(samples[64_000..80_000], hertz)
}

test "the whole band in unison doesn't distort, and ends without a click" {
  sound = render(Instrument.all.map(voice => tone(60, voice: voice)), Instrument.all, 0.13)
  for i, left in sound.left {
    right = sound.right[i]
    expect ((left * left + right * right) / 2.0).sqrt() < 0.61
    if i >= sound.left.size - 5 { expect left.abs() < 0.01 and right.abs() < 0.01 }
  }
}

expect render([], Instrument.all, 0.13) == Stereo { left: [0.0], right: [0.0] }

fn power(samples: [F32]) -> F64 { samples.sum(sample => F64(sample) * F64(sample)) }

test "each voice's power is shared between the ears as its place says" {
  seat = each(0..11)
  sound = render([tone(60, voice: Instrument.all.get(seat))], Instrument.all, 0.125)
  percent = 100.0 * power(sound.right) / (power(sound.left) + power(sound.right))
  wanted = if seat == 10 { 50.0 } else { 10.0 + 80.0 * F64(seat) / 9.0 }
  expect (percent - wanted).abs() < 0.5
}

// How loud each voice is, in both ears together, when they play this note one after another.
fn loudness_in_turn(voices: [Instrument?], band: [Instrument]) -> List<F64> {
  sound = render(List.filled_by(voices.size, i => tone(60, 4 * i, voices[i])), band, 0.125)
  List.filled_by(voices.size, i => {
    (from, to) = (16_000 * i, 16_000 * (i + 1))
    (power(sound.left[from..to]) + power(sound.right[from..to])) / 2.0
  })
}

const all_voices: List<Instrument?> = Instrument.all.map(voice => some(voice)) + [none]

// Each voice's power in the middle, when they play in turn and when it plays alone.
const powers_in_turn = [
  153.0, 153.0, 305.9, 744.6, 341.4, 222.9, 222.9, 744.8, 341.5, 1060.1, 629.7,
]

const powers_alone = [383.0, 383.0, 766.1, 753.3, 855.0, 558.2, 558.2, 753.3, 855.0, 1594.5, 1548.7]

test "each voice is as loud as if it sat in the middle, wherever it sits" {
  band: List<Instrument> = if each(true, false) {
    Instrument.all
  } else {
    Instrument.all.reversed()
  }

  for i, loudness in loudness_in_turn(all_voices, band) {
    expect (loudness / powers_in_turn[i] - 1.0).abs() < 0.002
    expect (loudness_in_turn([all_voices[i]], band)[0] / powers_alone[i] - 1.0).abs() < 0.002
  }
}

test "no ear distorts, however many play from one side" (played: List<(Pitch, Instrument?)>) {
  tones = played.map(((pitch, voice)) => tone(pitch, voice: voice))
  sound = render(tones, Instrument.all, 0.03)
  expect (sound.left + sound.right).all(sample => sample.abs() < 0.85)
}
