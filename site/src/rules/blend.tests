import ./game { Game }

// The last bar is a held note and a short one. The cornet's page has 67 there, and the horn's 72.
test "the march ends with the last bar of each restored part, in its place and at its length" {
  var quartet = Game(:breeze, 4)
  expect restored(quartet.march, quartet.stands).is_empty()

  quartet.swap(0, 1)
  quartet.swap(0, 2)
  tones = restored(quartet.march, quartet.stands)
  expect tones[tones.size - 4..] == [
    Tone { note: Note { start: 112, length: 8, pitch: 67 - 2 }, voice: :cornet },
    Tone { note: Note { start: 124, length: 2, pitch: 67 - 2 }, voice: :cornet },
    Tone { note: Note { start: 112, length: 8, pitch: 72 - 7 }, voice: :horn },
    Tone { note: Note { start: 124, length: 2, pitch: 72 - 7 }, voice: :horn },
  ]
}
