import ./game { Game, MarchNumber }

// The last bar is a held note and a short one. The cornet's page has 67 there, and the horn's 72.
test "the march ends with the last bar of each pegged part, in its place and at its length" {
  var quartet = Game(:breeze, 4)
  expect restored_march(quartet.march, quartet.stands).is_empty()

  quartet.swap(0, 1)
  quartet.swap(0, 2)
  tones = restored_march(quartet.march, quartet.stands)
  expect tones[tones.size - 4..] == [
    Tone { note: Note { start: 112, length: 8, pitch: 67 - 2 }, voice: :cornet },
    Tone { note: Note { start: 124, length: 2, pitch: 67 - 2 }, voice: :cornet },
    Tone { note: Note { start: 112, length: 8, pitch: 72 - 7 }, voice: :horn },
    Tone { note: Note { start: 124, length: 2, pitch: 72 - 7 }, voice: :horn },
  ]
}

// The pegged trombone sits between the tenor sax and the euphonium, which share a shift.
fn hides_who_played(march: March, bar: Bar) -> Bool {
  [1, 2, 3, 4, 5, 9].all(page => {
    var held = Stands.in_order(10)
    held.swap(6, page)
    held.swap(8, 0)
    before = heard([6, 7, 8], bar, march, held)
    held.swap(6, 8)
    heard([6, 7, 8], bar, march, held) == before
  })
}

test "a blend is the same whichever of two players with one shift has a stray page" (
  number: MarchNumber,
  bar: Bar,
) {
  expect hides_who_played(Game(:gale, number).march, bar)
}

test "a stray note in unison with a pegged one doesn't give its player away" {
  expect hides_who_played(Game(:gale, 2).march, 7)
}
