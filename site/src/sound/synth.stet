// Turns tones into samples. It's only arithmetic, so a test can measure what would be heard.
import math { tau }
import ../rules/blend { Tone }
import ../rules/instrument { Instrument }
import ../rules/seating { place_of }

pub const sample_rate = 32_000

const release_seconds = 0.06
const vibratos_per_second = 5.3
const wave_size = 256
const most_harmonics = 16

// Harmonics fade out above `cutoff`, in hertz, and the even ones are scaled by `evens`. A note
// takes `attack` seconds to speak, and its frequency wavers by the fraction `vibrato`.
table Timbre   | cutoff: F64 | evens: F64 | attack: F64 | vibrato: F64 | volume: F64 {
  hushed       | 1000.0      | 0.7        | 0.025       | 0.0          | 1.0
  flute        | 700.0       | 0.8        | 0.04        | 0.004        | 0.5
  clarinet     | 2200.0      | 0.1        | 0.03        | 0.0          | 0.7
  saxophone    | 1900.0      | 1.4        | 0.03        | 0.003        | 0.6
  bright_brass | 3000.0      | 1.2        | 0.035       | 0.002        | 1.1
  mellow_brass | 800.0       | 1.1        | 0.04        | 0.0          | 0.75
  deep_brass   | 450.0       | 1.3        | 0.03        | 0.0          | 1.3
}

table timbre_of(instrument: Instrument) -> Timbre {
  :piccolo or :flute      => :flute
  :clarinet               => :clarinet
  :alto_sax or :tenor_sax => :saxophone
  :cornet or :trombone    => :bright_brass
  :horn or :euphonium     => :mellow_brass
  :tuba                   => :deep_brass
}

pub data Stereo { left: List<F32>, right: List<F32> }

// Every performance is scaled to the same peak, so that a large band can't distort. The peak counts
// both ears together, so a part is as loud from one seat as from another, and one ear alone can't
// pass 0.6 times the root of 2.
pub fn render(tones: [Tone], band: [Instrument], step_seconds: F64) -> Stereo {
  steps = tones.map(tone => tone.note.start + tone.note.length).max() else 0
  size = sample_at(F64(steps) * step_seconds) + 1
  var left = List.filled(size, 0.0), right = List.filled(size, 0.0)
  for tone in tones { add_tone(edit left, edit right, tone, band, step_seconds) }

  var peak_power = 1.0
  for i in 0..size {
    peak_power = max(peak_power, (left[i] * left[i] + right[i] * right[i]) / 2.0)
  }

  gain = 0.6 / peak_power.sqrt()
  Stereo {
    left: left.map(sample => F32(sample * gain)),
    right: right.map(sample => F32(sample * gain)),
  }
}

// What gives an ear this percentage of a sound's power. A sound in the middle is left as it is.
fn gain_for(percent: Int) -> F64 { (F64(percent) / 50.0).sqrt() }

fn sample_at(seconds: F64) -> Int {
  (seconds * F64(sample_rate)).floor().to_int() else panic("a march lasts only seconds")
}

// The ears get the same wave at the same time, so mixing them into one speaker cancels nothing.
fn add_tone(
  edit left: List<F64>,
  edit right: List<F64>,
  tone: Tone,
  band: [Instrument],
  step_seconds: F64,
) {
  timbre = tone.voice.map(timbre_of) else Timbre.hushed
  hertz = 440.0 * 2.0.pow(F64(tone.note.pitch - 69) / 12.0)
  soft = wave(hertz, timbre.cutoff / 3.0, timbre.evens)
  loud = wave(hertz, timbre.cutoff, timbre.evens)
  first = sample_at(F64(tone.note.start) * step_seconds)
  duration = F64(tone.note.length) * step_seconds
  place = place_of(tone.voice, band)
  left_volume = timbre.volume * gain_for(100 - place)
  right_volume = timbre.volume * gain_for(place)

  for i in 0..sample_at(duration) {
    time = F64(i) / F64(sample_rate)
    level = envelope(time, duration, timbre.attack)
    phase = phase_at(first + i, hertz, timbre.vibrato)

    // A wind instrument gets brighter as it gets louder.
    sample = read_wave(soft, phase) * (1.0 - level) + read_wave(loud, phase) * level
    left[first + i] += sample * level * left_volume
    right[first + i] += sample * level * right_volume
  }
}

// How far through its cycle a wave is. Every wave is timed from the start of the performance, so
// that notes of one pitch can't cancel out, whenever each of them begins.
fn phase_at(sample: Int, hertz: F64, vibrato: F64) -> F64 {
  time = F64(sample) / F64(sample_rate)
  wavering = tau * vibratos_per_second
  cycles = hertz * (time + vibrato * (wavering * time).sin() / wavering)
  cycles - cycles.floor()
}

// A note is tongued, eases off, and has stopped by the time that the next one starts.
fn envelope(time: F64, duration: F64, attack: F64) -> F64 {
  held = 0.65 + 0.35 / (1.0 + 8.0 * time)
  held * min(time / attack, 1.0) * min((duration - time) / release_seconds, 1.0)
}

// One cycle of a note, at a standard loudness. It leaves out harmonics that are too high to sample.
fn wave(hertz: F64, cutoff: F64, evens: F64) -> List<F64> {
  var cycle = List.filled(wave_size, 0.0), power = 0.0
  for harmonic in 1..=most_harmonics {
    overtone = hertz * F64(harmonic)
    if overtone > 0.45 * F64(sample_rate) { break }
    color = if harmonic % 2 == 0 { evens } else { 1.0 }
    weight = color / F64(harmonic).pow(0.7) / (1.0 + (overtone / cutoff).pow(2.5))
    power += weight * weight
    for i in 0..wave_size {
      cycle[i] += weight * (tau * F64(harmonic * i) / F64(wave_size)).sin()
    }
  }

  cycle.map(sample => sample / power.sqrt())
}

fn read_wave(cycle: [F64], phase: F64) -> F64 {
  place = phase * F64(wave_size)
  before = place.floor().to_int_clamped(0, wave_size - 1)
  cycle[before] + (cycle[(before + 1) % wave_size] - cycle[before]) * (place - F64(before))
}
