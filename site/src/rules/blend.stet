// What's heard when some of the band play together. The synthesizer and the pictures are both given
// these tones and nothing else, so the ear learns no more than the eye.
import ./instrument { Instrument }
import ./march { Bar, March, Part, bar_count }
import ./notes { Note, steps_per_bar }
import ./stands { Stands }

// A tone with no voice has melted into the blend, and nobody can tell who played it.
pub data Tone { note: Note, voice: Instrument? }

// Musicians only play out in their own voices once they have their own pages.
pub fn played_from(seat: Int, page: Int, bar: Bar, march: March) -> List<Tone> {
  spec written = march.parts[page].bars[bar]
  spec player = march.parts[seat].instrument
  claim result.size == written.size
  claim every i, tone in result {
    tone.note.pitch == written[i].pitch + player.shift
      and tone.note.start == written[i].start
      and tone.note.length == written[i].length
  }

  claim every tone in result {
    if page == seat { tone.voice == player } else { tone.voice is none }
  }

  reader = march.parts[seat].instrument
  voice = if page == seat { some(reader) } else { none }
  march.parts[page].read_by(reader, bar).map(note => Tone { note, voice })
}

// These seats play a bar of whichever pages they hold. The tones are sorted, so that not even their
// order says who played what.
pub fn heard(seats: [Int], bar: Bar, march: March, stands: Stands) -> List<Tone> {
  claim is_permutation(
    result,
    seats.flat_map(seat => played_from(seat, stands.pages[seat], bar, march)),
  )
  claim every i in 1..result.size {
    rank(result[i - 1]) < rank(result[i]) or result[i - 1] == result[i]
  }

  var tones = seats.flat_map(seat => played_from(seat, stands.pages[seat], bar, march))
  tones.sort_by(rank)
  tones
}

// Different tones mustn't tie, or they'd stay in the order of their players' seats. A stray note
// comes after the same one in a pegged musician's voice, so that it's drawn on top.
pub fn rank(tone: Tone) -> (Int, Int, Int, Int) {
  voice = if tone.voice is some(instrument) { Int(instrument) } else { Instrument.all.size }
  (tone.note.start, tone.note.pitch, tone.note.length, voice)
}

// A blend doesn't depend on the pages of those who sit it out.
pub proof fn only_players_matter(seats: [Int], bar: Bar, march: March, one: Stands, other: Stands) {
  require every seat in seats { one.pages.get(seat) == other.pages.get(seat) }
  require heard(seats, bar, march, one) returns _
  claim if heard(seats, bar, march, other) returns tones { tones == heard(seats, bar, march, one) }
}

// A tone's start, length, pitch and voice, as numbers that a proof may add to without a limit.
spec data Sound { start: Int, length: Int, pitch: Int, voice: Instrument? }

spec fn sound_of(tone: Tone) -> Sound {
  Sound {
    start: tone.note.start,
    length: tone.note.length,
    pitch: tone.note.pitch,
    voice: tone.voice,
  }
}

// A musician plays a bar of their own page.
spec fn own_sounds(part: Part, bar: Bar) -> [Sound] {
  part.bars[bar].map(written => Sound {
    start: written.start,
    length: written.length,
    pitch: written.pitch + part.instrument.shift,
    voice: part.instrument,
  })
}

// What the score has for these seats in a bar.
pub fn scored(seats: [Int], bar: Bar, march: March) -> List<Tone> {
  require every seat in seats { 0 <= seat < march.parts.size }
  claim result.map(sound_of) == seats.flat_map(seat => own_sounds(march.parts[seat], bar))

  seats.flat_map(seat => {
    part = march.parts[seat]
    part.as_scored(bar).map(note => Tone { note, voice: part.instrument })
  })
}

// These seats play a bar of the score, after the sixteen steps of each earlier one.
spec fn sounds_in_turn(seats: [Int], bar: Bar, march: March) -> [Sound] {
  require every seat in seats { 0 <= seat < march.parts.size }

  seats
    .flat_map(seat => own_sounds(march.parts[seat], bar))
    .map(sound => Sound { ..sound, start: 16 * bar + sound.start })
}

// The march from end to end, as far as it's restored. Whoever hasn't their own page sits out.
pub fn restored_march(march: March, stands: Stands) -> List<Tone> {
  require stands.pages.size == march.parts.size
  claim result.map(sound_of)
    == range_list(0, bar_count).flat_map(bar => sounds_in_turn(stands.pegged_seats(), bar, march))

  seats = stands.pegged_seats()
  var tones = List<Tone>()
  for bar in 0..bar_count {
    invariant tones.map(sound_of)
      == range_list(0, bar).flat_map(done => sounds_in_turn(seats, done, march))

    tones.append(scored_in_turn(seats, bar, march))
  }

  tones
}

fn scored_in_turn(seats: [Int], bar: Bar, march: March) -> List<Tone> {
  require every seat in seats { 0 <= seat < march.parts.size }
  claim result.map(sound_of) == sounds_in_turn(seats, bar, march)

  scored(seats, bar, march).map(tone => {
    note = Note { ..tone.note, start: bar * steps_per_bar + tone.note.start }
    Tone { ..tone, note }
  })
}
