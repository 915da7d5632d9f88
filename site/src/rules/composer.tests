// A part's rhythm and intervals, worked out without the code that the composer goes by.
fn outline(part: Part) -> Text {
  part.bars
    .map(bar => bar.map(note => "{note.start},{note.length},{note.pitch - bar[0].pitch}").join(" "))
    .join("|")
}

test "each of the band gets a part, and no two have the same outline" (wind: Wind, seed: u32) {
  var rng = random.new(seed)
  parts = compose(wind, edit rng).parts
  expect parts.map(part => part.instrument) == wind.band()
  expect Set.of(parts.map(outline)).size == parts.size
}

test "every part sounds in the march's key, one note at a time" (wind: Wind, seed: u32) {
  var rng = random.new(seed)
  piece = compose(wind, edit rng)
  for part in piece.parts {
    for bar in 0..bar_count {
      var free_from = 0
      for note in part.as_scored(bar) {
        expect (note.pitch - piece.tonic).floor_mod(12) is 0 | 2 | 4 | 5 | 7 | 9 | 11
        expect note.start >= free_from and note.length > 0
        free_from = note.start + note.length
      }

      expect 0 < free_from <= 16
    }
  }
}

test "the tune and the bass end on the tonic" (seed: u32) {
  var rng = random.new(seed)
  piece = compose(:breeze, edit rng)
  for seat in [1, 3] {
    expect piece.parts[seat].as_scored(7).all(note => note.pitch % 12 == piece.tonic)
  }
}

test "a part that doubles another sounds the same notes, an octave apart" {
  var rng = random.new(1)
  chords = progressions[0].map(root => Chord { tonic: 5, root })
  tuba = write_part(:tuba, chords, edit rng)
  trombone = with_doubling(write_part(:trombone, chords, edit rng), [tuba], 1.0, edit rng)
  for bar in 0..bar_count {
    expect trombone.as_scored(bar) == shifted(tuba.as_scored(bar), 12)
  }
}

// About a quarter of these drafts double every phrase, so without the rewrite the most would be 8.
test "in a gale the clarinet and cornet may be alike in seven bars, but never in eight" {
  var rng = random.new(1), most = 0
  for _ in 0..100 {
    parts = compose(:gale, edit rng).parts
    alike =
      List.filled_by(bar_count, bar => notes.sound_alike(parts[2].bars[bar], parts[3].bars[bar]))
    most = max(most, alike.count(is_alike => is_alike))
  }

  expect most == 7
}
