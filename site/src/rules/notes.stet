// Notes, and what a change of key does to them.

pub const steps_per_beat = 4
pub const steps_per_bar = 16

// Time is counted in steps, which are sixteenth notes. A pitch is in semitones, with middle C
// at 60.
pub data Note { start: Int, length: Int, pitch: Int }

pub fn shifted(notes: [Note], semitones: Int) -> List<Note> {
  claim result.size == notes.size
  claim every i, note in notes {
    result[i].pitch == note.pitch + semitones
      and result[i].start == note.start
      and result[i].length == note.length
  }

  notes.map(note => Note { ..note, pitch: note.pitch + semitones })
}

// Whether two bars have the same rhythm and the same rises and falls, in whatever key.
pub fn sound_alike(a: [Note], b: [Note]) -> Bool {
  claim result
    == (a.size == b.size and every i in 0..a.size {
      a[i].start == b[i].start
        and a[i].length == b[i].length
        and a[i].pitch - a[0].pitch == b[i].pitch - b[0].pitch
    })

  if a.is_empty() or b.is_empty() { return a.size == b.size }
  shifted(a, b[0].pitch - a[0].pitch) == b
}

const letters: List<Text> = ["C", "D♭", "D", "E♭", "E", "F", "G♭", "G", "A♭", "A", "B♭", "B"]

pub fn letter(pitch: Int) -> Text { letters[pitch.floor_mod(12)] }

pub fn pitch_name(pitch: Int) -> Text { "{letter(pitch)}{pitch.floor_div(12) - 1}" }
