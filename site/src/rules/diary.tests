import ./march { March }
import ./stands { Stands }

fn finished_quartet() -> Game {
  var game = Game(:breeze, 4)
  game.cue([0, 2, 3], 5)
  for seat in 1..4 { game.swap(0, seat) }
  game
}

// A Game has no `==`, because of the history that only proofs see.
fn contents(of: Game) -> (Wind, Int, March, Stands, List<Turn>) {
  (of.wind, of.number, of.march, of.stands, of.turns)
}

test "a game comes back from its saved text just as it was" {
  var diary = Diary()
  diary.write(finished_quartet())
  resumed = json.decode<Diary>(json.encode(diary)).resume(:breeze, 4)
  expect contents(resumed) == contents(finished_quartet())
  expect diary.resume(:gust, 4).turns.is_empty()
}

test "only finished games count for the best, and they can't be written over" {
  var diary = Diary()
  diary.write(finished_quartet())
  diary.write(Game(:breeze, 5))
  diary.write(Game(:breeze, 4))
  expect diary.best_points(:breeze) == 1 and diary.best_points(:gust) is none
}

test "a save with a forbidden move is played up to that move" {
  moves: List<Move> = [:swap(0, 1), each(Move.cue([0], 0), Move.swap(0, 99)), :swap(0, 2)]
  diary = Diary { entries: [Entry { wind: :breeze, number: 4, moves, points: none }] }
  expect diary.resume(:breeze, 4).turns.size == 1
}

test "a new march is one that hasn't been opened" {
  var diary = Diary()
  for number in [999, 1] { diary.write(Game(:gust, number)) }
  expect diary.unplayed(:gust, 999) == 2 and diary.unplayed(:gale, 999) == 999
}

test "the best result is the one with the fewest points" {
  var diary = Diary()
  diary.write(finished_quartet())
  diary.entries.push(Entry { wind: :breeze, number: 9, moves: [], points: 5 })
  expect diary.best_points(:breeze) == 1
}

test "a game that a damaged save lists twice still keeps its new moves" {
  twice = Entry { wind: :breeze, number: 4, moves: [], points: none }
  var diary = Diary { entries: [twice, twice] }
  diary.write(finished_quartet())
  expect contents(diary.resume(:breeze, 4)) == contents(finished_quartet())
}

test "a finished game whose save is damaged keeps the moves that are made again" {
  moves: List<Move> = [:swap(0, 1), :swap(0, 9), :swap(0, 3)]
  var diary = Diary { entries: [Entry { wind: :breeze, number: 4, moves, points: 0 }] }
  var game = diary.resume(:breeze, 4)
  game.swap(0, 2)
  diary.write(game)
  expect diary.resume(:breeze, 4).turns.size == 2
}

test "a text with no list of games is all lost, and one with an empty list loses nothing" {
  for text in ["", `null`, `[]`, `{}`, `{"entries":null}`, `{"entries":7}`, `{"entries":[7]}`] {
    expect loss_in(text, :breeze, 4) == :all and Diary.read(text)?.latest() is none
  }

  expect loss_in(`{"entries":[]}`, :breeze, 4) is none
}

// The cornet is pegged, and the page on the horn's stand bears Tuba.
const marks = `[{"page":2,"name":3}]`

const marked_save = `{"entries":[{"wind":"breeze","number":4,"moves":[{"swap":[0,1]}],`
  + `"pencil":{"marks":`
  + marks
  + `,"strokes":5}}]}`

// Opens and saves a damaged text as the page does, and returns the marks that are left.
fn marks_after_repair(text: Str) -> List<Mark> {
  expect loss_in(text, :breeze, 4) == :part
  var diary = Diary.read(text) else panic("the whole save was lost")
  resumed = diary.resume(:breeze, 4)
  expect resumed.turns.size == 1
  opened = copy diary.pencil(:breeze, 4)
  diary.write(resumed)
  diary.write_pencil(:breeze, 4, opened)
  expect loss_in(json.encode(diary), :breeze, 4) is none
  diary.pencil(:breeze, 4).marks
}

// These can't be read, or are outside the band, or are ruled out by a peg or a stand.
const wrong_marks: List<Text> = [
  `null`, `7`, `{}`, `{"page":3,"name":"horn"}`, `{"page":3,"name":2.5}`, `{"page":3,"name":4}`,
  `{"page":3,"name":-1}`, `{"page":4,"name":2}`, `{"page":-1,"name":2}`, `{"page":3,"name":1}`,
  `{"page":0,"name":2}`, `{"page":3,"name":3}`, `{"page":1,"name":0}`,
]

test "a damaged mark is reported, and loses no move and no other mark" {
  expect loss_in(marked_save, :breeze, 4) is none
  damaged =
    marked_save.replace(`"marks":[`, `"marks":[` + wrong_marks[each(0..wrong_marks.size)] + ",")
  expect marks_after_repair(damaged) == [Mark { landed_at: 2, name: 3 }]
}

test "marks that aren't even a list are reported, and lose no move" {
  spoiled = each(marks, `{"marks":` + marks + `,"strokes":5}`)
  expect marks_after_repair(marked_save.replace(spoiled, each(`7`, `"none"`, `{}`))).is_empty()
}

test "a damaged count of changes loses no mark" {
  damaged = marked_save.replace(`,"strokes":5`, each("", `,"strokes":-1`, `,"strokes":"many"`))
  expect marks_after_repair(damaged) == [Mark { landed_at: 2, name: 3 }]
}

test "a mark that a move rubs out leaves the save, and raises no alarm" {
  var diary = json.decode<Diary>(marked_save)
  var game = diary.resume(:breeze, 4)
  game.swap(2, 3)
  diary.write(game)
  diary.write_pencil(:breeze, 4, Pencil())
  expect diary.pencil(:breeze, 4).marks.is_empty()
  expect loss_in(json.encode(diary), :breeze, 4) is none
}
