// Notes, and what a change of key does to them.

pub const steps_per_beat = 4
pub const steps_per_bar = 16

// Time is counted in steps, which are sixteenth notes. A pitch is in semitones, with middle C
// at 60.
pub data Note { start: Int, length: Int, pitch: Int }

pub fn shifted(notes: [Note], semitones: Int) -> List<Note> {
  claim is_shift_of(notes, result, semitones)

  notes.map(note => Note { ..note, pitch: note.pitch + semitones })
}

// Whether `b` is `a`, note for note, moved by this many semitones.
pub spec fn is_shift_of(a: [Note], b: [Note], semitones: Int) -> Bool {
  a.size == b.size and every i in 0..a.size {
    b[i].start == a[i].start and b[i].length == a[i].length and b[i].pitch == a[i].pitch + semitones
  }
}

// Whether two bars have the same rhythm and the same rises and falls, in whatever key.
pub fn sound_alike(a: [Note], b: [Note]) -> Bool {
  claim result == any semitones: Int { is_shift_of(a, b, semitones) }

  if a.is_empty() or b.is_empty() { return a.size == b.size }
  shifted(a, b[0].pitch - a[0].pitch) == b
}

const letters: List<Text> = ["C", "D♭", "D", "E♭", "E", "F", "G♭", "G", "A♭", "A", "B♭", "B"]

pub fn letter(pitch: Int) -> Text { letters[pitch.floor_mod(12)] }

pub fn pitch_name(pitch: Int) -> Text { "{letter(pitch)}{pitch.floor_div(12) - 1}" }
