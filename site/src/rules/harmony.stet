// Major keys and their chords. A degree counts the notes of the scale upward from a very low
// tonic, seven to an octave.

const major_scale = [0, 2, 4, 5, 7, 9, 11]

// `tonic` is the key, in semitones above C, and `root` is the degree that the chord is built on.
pub data Chord { tonic: Int, root: Int }

pub fn Chord.pitch(self, degree: Int) -> Int {
  @tonic + 12 * degree.floor_div(7) + major_scale[degree.floor_mod(7)]
}

// How many notes of the scale a degree is above the chord's root, within an octave.
pub fn Chord.interval(self, degree: Int) -> Int { (degree - @root).floor_mod(7) }

pub fn Chord.has(self, degree: Int) -> Bool { @interval(degree) is 0 | 2 | 4 }

// The degrees whose pitches are from `lowest` to `highest`.
pub fn Chord.degrees(self, lowest: Int, highest: Int) -> List<Int> {
  List.filled_by(70, degree => degree).filter(degree => lowest <= @pitch(degree) <= highest)
}
