// A march's score, in which any two parts can be told apart.
import ./instrument { Instrument }
import ./notes { Note, is_shift_of, shifted, sound_alike }

pub const bar_count = 8

pub type Bar = Int where 0 <= it < bar_count

// One musician's page, with the notes of each bar as they're written.
pub data Part { instrument: Instrument, bars: List<List<Note>> } where bars.size == bar_count

// What comes out when `reader` plays a bar of this page.
pub fn Part.read_by(self, reader: Instrument, bar: Bar) -> List<Note> {
  claim is_shift_of(@bars[bar], result, reader.shift)

  shifted(@bars[bar], reader.shift)
}

// What the composer meant to be heard.
pub fn Part.as_scored(self, bar: Bar) -> List<Note> {
  claim is_shift_of(@bars[bar], result, @instrument.shift)

  @read_by(@instrument, bar)
}

// Whether there's a bar in which neither part could pass for the other, whoever was reading them.
spec fn can_tell_apart(a: Part, b: Part) -> Bool {
  any bar in 0..bar_count {
    every semitones: Int { not is_shift_of(a.bars[bar], b.bars[bar], semitones) }
  }
}

fn differ_in_some_bar(a: Part, b: Part) -> Bool {
  claim result == can_tell_apart(a, b)

  for bar in 0..bar_count {
    if not sound_alike(a.bars[bar], b.bars[bar]) { return true }
  }

  false
}

pub type March { pub readonly title: Text, pub readonly tonic: Int, pub readonly parts: List<Part> }
  claim every a in 0..@parts.size {
    every b in 0..a { can_tell_apart(@parts[a], @parts[b]) }
  }

pub fn March.new(title: Str, tonic: Int) -> March { March { title, tonic, parts: [] } }

// Returns false for a part that would sound like another in every bar.
pub fn March.add(edit self, part: Part) -> Bool {
  claim result == every other in old @parts { can_tell_apart(part, other) }
  claim if result { @parts == old @parts + [part] } else { identical(self, old self) }

  if not @parts.all(other => differ_in_some_bar(part, other)) { return false }
  @parts.push(part)
  true
}

// Whether every note of every page is within these pitches, whoever in the band reads it.
pub spec fn March.sounds_within(self, lowest: Int, highest: Int) -> Bool {
  every page in @parts {
    every bar in page.bars {
      every note in bar {
        every reader in @parts { lowest <= note.pitch + reader.instrument.shift <= highest }
      }
    }
  }
}

// The lowest and highest pitches that anyone in the band could sound from any page.
pub fn March.pitch_range(self) -> (Int, Int) {
  claim @sounds_within(result.0, result.1)

  written = @parts.flat_map(part => part.bars.flat_map(bar => bar.map(note => note.pitch)))
  (down, up) = @shift_range()
  ((written.min() else 0) + down, (written.max() else 0) + up)
}

pub fn March.shift_range(self) -> (Int, Int) {
  claim every part in @parts { result.0 <= part.instrument.shift <= result.1 }

  shifts = @parts.map(part => part.instrument.shift)
  (shifts.min() else 0, shifts.max() else 0)
}
