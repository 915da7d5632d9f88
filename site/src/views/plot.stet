// Draws notes with time running across and pitch running up. Places are percentages, so a picture
// can stretch to any size while its dots stay round.
import ../rules/march { March }
import ../rules/notes { Note, steps_per_bar }

// The pitches of a picture's bottom and top rows.
pub data Scale { lowest: Int, highest: Int }

// A scale that has these notes in its middle, with `reach` semitones above and below.
pub fn Scale.around(notes: [Note], reach: Int) -> Scale {
  pitches = notes.map(note => note.pitch)
  middle = ((pitches.min() else 0) + (pitches.max() else 0)) / 2
  Scale { lowest: middle - reach, highest: middle + reach }
}

// A scale with room for whatever this march's band could sound, however its pages are scattered.
pub fn Scale.for_march(march: March) -> Scale {
  claim march.sounds_within(result.lowest + 1, result.highest - 1)

  (lowest, highest) = march.pitch_range()
  Scale { lowest: lowest - 2, highest: highest + 3 }
}

pub fn Scale.rows(self) -> F64 { F64(@highest - @lowest + 1) }

pub fn Scale.y(self, pitch: Int) -> Text { percent((F64(@highest - pitch) + 0.5) / @rows()) }

// This many lines of text fit in the shortest picture.
const text_lines = 21

// Gives each seat's name a row near the pitch that it asks for, and a line of text from any other.
pub fn Scale.spread(self, wanted: [(Int, Int)]) -> Map<Int, Int> {
  gap = (@highest - @lowest + 1).ceil_div(text_lines)
  var rows = Map<Int, Int>(), ceiling = @highest
  for i, (seat, pitch) in wanted.sorted_by(((_, pitch)) => -pitch) {
    floor = @lowest + gap * (wanted.size - 1 - i)
    row = max(floor, min(pitch, ceiling))
    rows[seat] = row
    ceiling = row - gap
  }

  rows
}

pub fn x(step: F64) -> Text { percent(step / F64(steps_per_bar)) }

pub fn head_x(note: Note) -> Text { x(F64(note.start) + 0.35) }

// A tail stops a little short, to leave a gap before the next note.
pub fn tail_x(note: Note) -> Text { x(F64(note.start + note.length) - 0.3) }

fn percent(fraction: F64) -> Text { "{(fraction * 100.0).to_fixed(2)}%" }

pub view Head(note: Note, scale: Scale, ...circle) {
  <circle cx={head_x(note)} cy={scale.y(note.pitch)} .../>
}

pub view Tail(note: Note, scale: Scale, ...line) {
  <line
    x1={head_x(note)}
    x2={tail_x(note)}
    y1={scale.y(note.pitch)}
    y2={scale.y(note.pitch)}
    stroke-linecap="round"
    ...
  />
}

// One part's notes, joined by a thread that brings out their shape.
pub view Contour(notes: [Note], scale: Scale, head_radius: F64) {
  for i, note in notes key i {
    if notes.get(i + 1) is some(next) {
      <line
        x1={tail_x(note)}
        y1={scale.y(note.pitch)}
        x2={head_x(next)}
        y2={scale.y(next.pitch)}
        opacity="0.5"
      />
    }
    <Tail note={note} scale={scale} stroke-width={head_radius}/>
    <Head note={note} scale={scale} r={head_radius}/>
  }
}
