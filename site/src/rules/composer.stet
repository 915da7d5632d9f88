// Writes a whole march for a band.
import random { Rng }
import ./harmony { Chord }
import ./instrument { Instrument }
import ./lines { write_part }
import ./march { March, Part, bar_count }
import ./notes { shifted }
import ./wind { Wind }

const bars_per_phrase = 2

// Bands like flat keys, so these are E♭, F, A♭ and B♭.
const tonics = [3, 5, 8, 10]

// The root of each bar's chord. Bars 5 and 6 repeat bars 1 and 2, as the tune does.
const progressions = [
  [0, 0, 3, 4, 0, 0, 4, 0],
  [0, 3, 0, 4, 0, 3, 4, 0],
  [0, 5, 1, 4, 0, 5, 4, 0],
  [0, 3, 1, 4, 0, 3, 4, 0],
  [0, 1, 4, 4, 0, 1, 4, 0],
]

const places: List<Text> = [
  "Duck Pond", "Rose Garden", "Boathouse", "Deckchair", "Ice Cream", "Park Keeper's", "Sunday",
  "Lime Walk", "Pigeon", "Weathervane", "Picnic", "Kite Hill",
]

const kinds: List<Text> = ["March", "Parade", "Quickstep", "Patrol", "Promenade", "Two-Step"]

pub fn compose(wind: Wind, edit rng: Rng) -> March {
  claim result.parts.map(part => part.instrument) == wind.band()

  tonic = pick(tonics, edit rng)
  chords = pick(progressions, edit rng).map(root => Chord { tonic, root })
  title = "The {pick(places, edit rng)} {pick(kinds, edit rng)}"
  var drafts = List<Part>()
  band = wind.band()
  for seat, instrument in band {
    invariant drafts.size == seat and every i in 0..seat { drafts[i].instrument == band[i] }

    drafts.push(write_part(instrument, chords, edit rng))
  }

  var march = March(title, tonic)
  for seat, draft in drafts {
    invariant march.parts.size == seat
      and every i in 0..seat { march.parts[i].instrument == band[i] }

    var part = with_doubling(draft, drafts, wind.doubling, edit rng)

    // A part that sounds like an earlier one in every bar is written again.
    while not march.add(part) {
      invariant part.instrument == draft.instrument
      invariant march.parts.size == seat
        and every i in 0..seat { march.parts[i].instrument == band[i] }

      part = write_part(draft.instrument, chords, edit rng)
    }
  }

  march
}

fn pick<T: Copy>(choices: [T], edit rng: Rng) -> T { choices[rng.below(choices.size)] }

// Whose line an instrument sometimes plays along with.
table leader_of(instrument: Instrument) -> Instrument? {
  :piccolo   => :flute
  :clarinet  => :cornet
  :alto_sax  => :horn
  :tenor_sax => :euphonium
  :trombone  => :tuba
  else       => none
}

fn with_doubling(draft: Part, drafts: [Part], chance: F64, edit rng: Rng) -> Part {
  claim result.instrument == draft.instrument

  leader =
    drafts.first_where(other => leader_of(draft.instrument) == other.instrument) else return draft

  // This gives the leader's notes, in the octave that keeps the two pages closest.
  semitones = (leader.instrument.shift - draft.instrument.shift + 6).floor_mod(12) - 6
  var bars = draft.bars
  for first in 0..bar_count by bars_per_phrase {
    if not rng.chance(chance) { continue }
    for bar in first..first + bars_per_phrase { bars[bar] = shifted(leader.bars[bar], semitones) }
  }

  Part { instrument: draft.instrument, bars }
}
