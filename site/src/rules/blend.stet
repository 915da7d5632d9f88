// What's heard when some of the band play together. The synthesizer and the pictures are both given
// these tones and nothing else, so the ear learns no more than the eye.
import ./instrument { Instrument }
import ./march { Bar, March, bar_count }
import ./notes { Note, steps_per_bar }
import ./stands { Stands }

// A tone with no voice has melted into the blend, and nobody can tell who played it.
pub data Tone { note: Note, voice: Instrument? }

// Musicians only play out in their own voices once they have their own pages.
fn played_from(seat: Int, bar: Bar, march: March, stands: Stands) -> List<Tone> {
  spec written = march.parts[stands.pages[seat]].bars[bar]
  spec player = march.parts[seat].instrument
  claim result.size == written.size
  claim every i, tone in result {
    tone.note.pitch == written[i].pitch + player.shift
      and tone.note.start == written[i].start
      and tone.note.length == written[i].length
  }

  claim every tone in result { (tone.voice is none) == (stands.pages[seat] != seat) }

  reader = march.parts[seat].instrument
  voice = if stands.is_home(seat) { some(reader) } else { none }
  march.parts[stands.pages[seat]].read_by(reader, bar).map(note => Tone { note, voice })
}

// These seats play a bar of whichever pages they hold. The tones are sorted, so that not even their
// order says who played what.
pub fn heard(seats: [Int], bar: Bar, march: March, stands: Stands) -> List<Tone> {
  claim is_permutation(result, seats.flat_map(seat => played_from(seat, bar, march, stands)))

  var tones = seats.flat_map(seat => played_from(seat, bar, march, stands))
  tones.sort_by(tone => (tone.note.start, tone.note.pitch, tone.note.length))
  tones
}

// What the score has for these seats in a bar.
pub fn scored(seats: [Int], bar: Bar, march: March) -> List<Tone> {
  seats.flat_map(seat => {
    part = march.parts[seat]
    part.as_scored(bar).map(note => Tone { note, voice: part.instrument })
  })
}

// The march from end to end, as far as it's restored. Whoever hasn't their own page sits out.
pub fn restored(march: March, stands: Stands) -> List<Tone> {
  var tones = List<Tone>()
  for bar in 0..bar_count {
    for tone in scored(stands.home_seats(), bar, march) {
      note = Note { ..tone.note, start: bar * steps_per_bar + tone.note.start }
      tones.push(Tone { ..tone, note })
    }
  }

  tones
}
