// Writes one instrument's line over the march's chords.
import random { Rng }
import ./harmony { Chord }
import ./instrument { Instrument }
import ./march { Part, bar_count }
import ./notes { Note, shifted, steps_per_beat }

// How many semitones a line may cover.
const compass = 15

type Role = descant | tune | afterbeats | countertune | bass

table role(instrument: Instrument) -> Role {
  :piccolo or :flute                    => :descant
  :clarinet or :cornet                  => :tune
  :horn or :alto_sax                    => :afterbeats
  :tenor_sax or :trombone or :euphonium => :countertune
  :tuba                                 => :bass
}

table lowest_sounded(instrument: Instrument) -> Int {
  :piccolo                 => 75
  :flute                   => 70
  :cornet                  => 62
  :clarinet                => 58
  :horn or :alto_sax       => 53
  :tenor_sax or :euphonium => 48
  :trombone                => 46
  :tuba                    => 38
}

// Each character is a step. An x starts a note, a dash holds it, and a dot is a rest.
fn rhythms(of: Role) -> List<Text> {
  match of {
    :descant => ["x-x-x-x-x-x-x---", "x-xxx-x-x-------", "....x-xxx-x-x---", "x-------x-x-x-x-"]
    :tune => [
      "x--xx---x---x---", "x-----x-x---x---", "x---x--xx-------", "x--xx--xx-------",
      "x---x-x-x---x---", "x-------x--xx---",
    ]
    :afterbeats => ["..x-..x-..x-..x-", "..x-..x-..xxx---", "..xx..x-..xx..x-", "..x---x-..x---x-"]
    :countertune => ["x-------x---x---", "x-----------x-x-", "x---x-------x---", "....x---x---x-x-"]
    :bass => ["x-..x-..x-..x-..", "x-..x-..x-..x-x-", "x-..x-..x---x---"]
  }
}

// A march ends on a held chord and one last short one, which bands call the stinger.
const closing_rhythm = "x-------....x-.."

pub fn write_part(instrument: Instrument, chords: [Chord], edit rng: Rng) -> Part {
  claim result.instrument == instrument

  lowest = lowest_sounded(instrument)
  range = chords[0].degrees(lowest, lowest + compass)
  var pen = Pen { role: role(instrument), range, degree: range[range.size / 2] }
  var bars = List<List<Note>>()
  for bar, chord in chords {
    // The second half opens over the same chords as the first, so the tune comes round again.
    if pen.role == :tune and bar is 4 | 5 {
      bars.push(bars[bar - 4])
      continue
    }

    sounded = if bar == bar_count - 1 { pen.close(chord) } else { pen.write_bar(chord, edit rng) }
    bars.push(shifted(sounded, -instrument.shift))
  }

  Part { instrument, bars }
}

// Where a line has got to, and which way it's heading.
type Pen { role: Role, range: List<Int>, degree: Int, direction: Int = 1 }

fn Pen.write_bar(edit self, chord: Chord, edit rng: Rng) -> List<Note> {
  choices = rhythms(@role)
  var bar = read_rhythm(choices[rng.below(choices.size)])
  for edit note in bar {
    if rng.chance(0.3) { @direction = -@direction }
    @advance(@range.filter(degree => suits(@role, chord, note, degree)))
    note.pitch = chord.pitch(@degree)
  }

  bar
}

// Moves to the next of these degrees, and turns round at the end of the range.
fn Pen.advance(edit self, degrees: [Int]) {
  if not degrees.any(degree => (degree - @degree) * @direction > 0) { @direction = -@direction }
  ahead = degrees.filter(degree => (degree - @degree) * @direction > 0)
  @degree = @nearest(if ahead.is_empty() { degrees } else { ahead })
}

fn Pen.nearest(self, degrees: [Int]) -> Int {
  degrees.min_by(degree => (degree - @degree).abs()) else panic("a range is over an octave wide")
}

fn Pen.close(self, chord: Chord) -> List<Note> {
  needs_root = @role is :tune | :bass
  endings = @range.filter(degree => if needs_root {
    chord.interval(degree) == 0
  } else {
    chord.has(degree)
  })

  shifted(read_rhythm(closing_rhythm), chord.pitch(@nearest(endings)))
}

// Notes on the beat belong to the chord, and a melody may pass through others between them.
fn suits(of: Role, chord: Chord, note: Note, degree: Int) -> Bool {
  match of {
    :bass if note.start == 0 => chord.interval(degree) == 0
    :bass | :afterbeats => chord.has(degree)
    else => chord.has(degree) or note.start % steps_per_beat != 0
  }
}

// The notes all have a pitch of 0.
fn read_rhythm(rhythm: Str) -> List<Note> {
  var bar = List<Note>()
  for step, mark in rhythm.bytes {
    if mark == 'x' { bar.push(Note { start: step, length: 1, pitch: 0 }) }
    if mark == '-' { bar[bar.size - 1].length += 1 }
  }

  bar
}

expect read_rhythm(".x--xx-.").map(note => (note.start, note.length)) == [(1, 3), (4, 1), (5, 2)]
