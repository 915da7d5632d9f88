import ./march { March }
import ./stands { Stands }

fn finished_quartet() -> Game {
  var played = Game(:breeze, 4)
  played.cue([0, 2, 3], 5)
  for seat in 1..4 { played.swap(0, seat) }
  played
}

// A Game has no `==`, because of the history that only proofs see.
fn contents(of: Game) -> (Wind, Int, March, Stands, List<Turn>) {
  (of.wind, of.number, of.march, of.stands, of.turns)
}

test "a game comes back from its saved text just as it was" {
  var diary = Diary()
  diary.write(finished_quartet())
  resumed = json.decode<Diary>(json.encode(diary)).resume(:breeze, 4)
  expect contents(resumed) == contents(finished_quartet())
  expect diary.resume(:gust, 4).turns.is_empty()
}

test "only finished games count for the best, and they can't be written over" {
  var diary = Diary()
  diary.write(finished_quartet())
  diary.write(Game(:breeze, 5))
  diary.write(Game(:breeze, 4))
  expect diary.best_points(:breeze) == 1 and diary.best_points(:gust) is none
}

test "a save with a forbidden move is played up to that move" {
  moves: List<Move> = [:swap(0, 1), each(Move.cue([0], 0), Move.swap(0, 99)), :swap(0, 2)]
  diary = Diary { entries: [Entry { wind: :breeze, number: 4, moves, points: none }] }
  expect diary.resume(:breeze, 4).turns.size == 1
}

test "a new march is one that hasn't been opened" {
  var diary = Diary()
  for number in [999, 1] { diary.write(Game(:gust, number)) }
  expect diary.unplayed(:gust, 999) == 2 and diary.unplayed(:gale, 999) == 999
}

test "the best result is the one with the fewest points" {
  var diary = Diary()
  diary.write(finished_quartet())
  diary.entries.push(Entry { wind: :breeze, number: 9, moves: [], points: 5 })
  expect diary.best_points(:breeze) == 1
}

test "a game that a damaged save lists twice still keeps its new moves" {
  twice = Entry { wind: :breeze, number: 4, moves: [], points: none }
  var diary = Diary { entries: [twice, twice] }
  diary.write(finished_quartet())
  expect contents(diary.resume(:breeze, 4)) == contents(finished_quartet())
}

test "a finished game whose save is damaged keeps the moves that are made again" {
  moves: List<Move> = [:swap(0, 1), :swap(0, 9), :swap(0, 3)]
  var diary = Diary { entries: [Entry { wind: :breeze, number: 4, moves, points: 0 }] }
  var played = diary.resume(:breeze, 4)
  played.swap(0, 2)
  diary.write(played)
  expect diary.resume(:breeze, 4).turns.size == 2
}
