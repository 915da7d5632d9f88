// The band's instruments, from highest to lowest. As in a British brass band, even the low ones
// read the treble clef, so anybody can play from anybody's page.

// `shift` is how many semitones above its written notes an instrument sounds.
pub table Instrument | label: Str  | shift: Int {
  piccolo            | "Piccolo"   | 12
  flute              | "Flute"     | 0
  clarinet           | "Clarinet"  | -2
  cornet             | "Cornet"    | -2
  horn               | "Horn"      | -7
  alto_sax           | "Alto sax"  | -9
  tenor_sax          | "Tenor sax" | -14
  trombone           | "Trombone"  | -14
  euphonium          | "Euphonium" | -14
  tuba               | "Tuba"      | -21
}
