import ./game { MarchNumber }
import ./wind { Wind }

fn all_names(pencil: Pencil, game: Game) -> List<List<Int>> {
  game.seats().map(seat => pencil.names_on(game, seat))
}

// The flute holds the cornet's page, the cornet the horn's, the horn the tuba's, and the tuba the
// flute's.
test "a page isn't offered a pegged musician, or anyone whose stand it has been on" {
  var quartet = Game(:breeze, 4)
  expect offered(quartet, 0) == [1, 2, 3]
  for _ in 0..2 { quartet.swap(0, 2) }
  expect offered(quartet, 0) == [1, 3]
  quartet.swap(0, 1)
  expect offered(quartet, 0) == [2, 3] and offered(quartet, 1).is_empty()
}

test "a name is penciled in once, and only if it's offered" {
  quartet = Game(:breeze, 4)
  var pencil = Pencil()
  for name in [3, 1, 3, 0, 4, -1] { pencil.set(quartet, 0, name, true) }
  expect all_names(pencil, quartet) == [[1, 3], [], [], []] and pencil.marks.size == 2
  pencil.set(quartet, 0, 3, false)
  expect all_names(pencil, quartet) == [[1], [], [], []]
}

// The model carries each sheet of paper from stand to stand, and rubs names off it on the way.
data Paper { names: Set<Int>, stands: Set<Int> }

type Step = swap | write | rub_out

test "marks behave as they would on real paper" (
  wind: Wind,
  number: MarchNumber,
  steps: List<(Step, u8, u8)>,
) {
  var game = Game(wind, number), pencil = Pencil()
  var papers = game.seats().map(seat => Paper { names: Set(), stands: Set.of([seat]) })
  for (step, first, second) in steps {
    (a, b) = (Int(first) % game.size(), Int(second) % game.size())
    match step {
      :swap => {
        game.swap(a, b) catch :not_two_stray_pages { continue }
        papers.swap(a, b)
      }
      :write => {
        pencil.set(game, a, b, true)
        papers[a].names.add(b)
      }
      :rub_out => {
        pencil.set(game, a, b, false)
        _ = papers[a].names.swap_remove(b)
      }
    }

    pegged = game.stands.pegged_seats()
    for seat in game.seats() {
      edit paper = papers[seat]
      paper.stands.add(seat)
      for name in game.seats() {
        is_ruled_out = pegged.has(seat) or pegged.has(name) or paper.stands.has(name)
        if is_ruled_out { _ = paper.names.swap_remove(name) }
        expect offered(game, seat).has(name) != is_ruled_out
      }
    }

    expect all_names(pencil, game) == papers.map(paper => paper.names.keys().sorted())
  }
}
