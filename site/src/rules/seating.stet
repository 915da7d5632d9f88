// Where each voice is heard, from left to right.
import ./instrument { Instrument }

// The percentage of a sound's power that goes to the right ear. No sound is missing from either.
pub type Place = Int where 10 <= it <= 90

// `band` is everyone, in the order in which they sit, whether or not they're playing.
pub fn place_of(voice: Instrument?, band: [Instrument]) -> Place {
  require band.size >= 2
  spec gaps = band.size - 1

  // Any other place for a stray note would tell the ear who played it.
  claim if voice is none { result == 50 }

  // A musician is within half a point of 10 + 80 * seat / gaps.
  claim if voice is some(player) {
    any seat, instrument in band {
      instrument == player and -gaps <= 2 * ((result - 10) * gaps - 80 * seat) <= gaps
    }
  }

  player = voice else return 50
  seat = band.find(player) else panic("only the band's members have voices")
  last = band.size - 1
  10 + (80 * seat + last / 2) / last
}
