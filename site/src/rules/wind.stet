// The four strengths of wind, which are the game's levels.
import json { Json }
import ./instrument { Instrument }

// `doubling` is the chance that a part copies another for a phrase, which makes those bars poor
// ones to cue. `par` is the most points that still earn three stars.
pub table Wind | label: Str | doubling: F64 | par: Int | blurb: Str {
  breeze       | "Breeze"   | 0.0           | 2        | "Four players, each with a shift of their own."
  gust         | "Gust"     | 0.25          | 3        | "Six players. Two of them share a shift."
  squall       | "Squall"   | 0.5           | 4        | "Eight players, and parts that double each other."
  gale         | "Gale"     | 0.7           | 6        | "All ten. Some parts differ for only a bar or two."
}

Wind is Json

// Who plays, in the order in which they sit.
pub fn Wind.band(self) -> List<Instrument> {
  match self {
    :breeze => [:flute, :cornet, :horn, :tuba]
    :gust => [:flute, :clarinet, :cornet, :horn, :trombone, :tuba]
    :squall => [:flute, :clarinet, :cornet, :horn, :alto_sax, :trombone, :euphonium, :tuba]
    :gale => Instrument.all
  }
}

// Nothing is stronger than a gale.
pub fn Wind.stronger(self) -> Wind { Wind.all.get(Int(self) + 1) else :gale }
