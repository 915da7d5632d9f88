import ./game { MarchNumber }
import ./pencil { offered }
import ./wind { Wind }

fn soft(start: Int, length: Int, pitch: Int) -> Tone {
  Tone { note: Note { start, length, pitch }, voice: none }
}

test "a guessed note accounts for just one note with its start, length and pitch" {
  g = soft(0, 8, 67)
  others = [soft(1, 8, 67), soft(0, 7, 67), soft(0, 8, 55)]
  expect unmatched([g, g], [g]) == [g] and unmatched([g], [g, g]).is_empty()
  expect unmatched([g], others) == [g] and unmatched(others, [g]) == others
}

// The whole band is cued before each swap.
fn played_through(wind: Wind, number: MarchNumber, bar: Bar, swaps: [(u8, u8)]) -> Game {
  var game = Game(wind, number)
  for (a, b) in swaps[..min(swaps.size, 12)] {
    if game.is_finished() { break }
    game.cue(game.seats(), bar)
    game.swap(Int(a) % game.size(), Int(b) % game.size()) catch :not_two_stray_pages { continue }
  }

  game
}

test "with the right marks, the guess at any cue is that cue" (
  wind: Wind,
  number: MarchNumber,
  bar: Bar,
  swaps: List<(u8, u8)>,
) {
  game = played_through(wind, number, bar, swaps)
  var pencil = Pencil()
  for seat, page in game.stands.pages { pencil.set(game, seat, page, true) }
  for turn in 0..game.turns.size {
    expect guessed(turn, game, pencil) == (game.cue_at(turn)?.tones else [])
  }
}

test "whatever the marks, the guess has just the cue's voiced notes, and none of them is left" (
  wind: Wind,
  number: MarchNumber,
  bar: Bar,
  swaps: List<(u8, u8)>,
  marks: List<(u8, u8)>,
) {
  game = played_through(wind, number, bar, swaps)
  var pencil = Pencil()
  for (seat, name) in marks {
    pencil.set(game, Int(seat) % game.size(), Int(name) % game.size(), true)
  }

  for turn in 0..game.turns.size {
    heard = (game.cue_at(turn) else continue).tones
    guess = guessed(turn, game, pencil)
    expect guess.filter(tone => tone.voice is not none)
      == heard.filter(tone => tone.voice is not none)
    (left, unheard) = (unmatched(heard, guess), unmatched(guess, heard))
    expect (left + unheard).all(tone => tone.voice is none)
    expect heard.size - left.size == guess.size - unheard.size
  }
}

test "a page with no name or several sits out, even if one of them is right" {
  var quartet = Game(:breeze, 4), pencil = Pencil()
  quartet.cue([0, 2, 3], 7)
  expect guessed(0, quartet, pencil).is_empty()
  for name in offered(quartet, 0) { pencil.set(quartet, 0, name, true) }
  expect guessed(0, quartet, pencil).is_empty()

  // The cornet wasn't cued, so the mark on its page plays no part.
  pencil.set(quartet, 1, 2, true)
  for name in [1, 2] { pencil.set(quartet, 0, name, false) }
  expect guessed(0, quartet, pencil) == [soft(0, 8, 74), soft(12, 2, 74)]
}
