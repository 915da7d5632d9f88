import ./game { MarchNumber }
import ./pencil { offered }
import ./wind { Wind }

fn soft(start: Int, length: Int, pitch: Int) -> Tone {
  Tone { note: Note { start, length, pitch }, voice: none }
}

test "a guessed note accounts for just one note with its start, length and pitch" {
  g = soft(0, 8, 67)
  others = [soft(1, 8, 67), soft(0, 7, 67), soft(0, 8, 55)]
  expect unmatched([g, g], [g]) == [g] and unmatched([g], [g, g]).is_empty()
  expect unmatched([g], others) == [g] and unmatched(others, [g]) == others
}

// The whole band is cued before each swap.
fn played_through(wind: Wind, number: MarchNumber, bar: Bar, swaps: [(u8, u8)]) -> Game {
  var played = Game(wind, number)
  for (a, b) in swaps[..min(swaps.size, 12)] {
    if played.is_finished() { break }
    played.cue(played.seats(), bar)
    played.swap(Int(a) % played.size(), Int(b) % played.size()) catch :not_two_stray_pages {
      continue
    }
  }

  played
}

test "with the right marks, the guess at any cue is that cue" (
  wind: Wind,
  number: MarchNumber,
  bar: Bar,
  swaps: List<(u8, u8)>,
) {
  played = played_through(wind, number, bar, swaps)
  var marked = Pencil()
  for seat, page in played.stands.pages { marked.set(played, seat, page, true) }
  for turn in 0..played.turns.size {
    expect guessed(turn, played, marked) == (played.cue_at(turn)?.tones else [])
  }
}

test "whatever the marks, the guess has just the cue's voiced notes, and none of them is left" (
  wind: Wind,
  number: MarchNumber,
  bar: Bar,
  swaps: List<(u8, u8)>,
  marks: List<(u8, u8)>,
) {
  played = played_through(wind, number, bar, swaps)
  var marked = Pencil()
  for (seat, name) in marks {
    marked.set(played, Int(seat) % played.size(), Int(name) % played.size(), true)
  }

  for turn in 0..played.turns.size {
    heard = (played.cue_at(turn) else continue).tones
    guess = guessed(turn, played, marked)
    expect guess.filter(tone => tone.voice is not none)
      == heard.filter(tone => tone.voice is not none)
    (left, unheard) = (unmatched(heard, guess), unmatched(guess, heard))
    expect (left + unheard).all(tone => tone.voice is none)
    expect heard.size - left.size == guess.size - unheard.size
  }
}

test "a page with no name or several sits out, even if one of them is right" {
  var quartet = Game(:breeze, 4), marked = Pencil()
  quartet.cue([0, 2, 3], 7)
  expect guessed(0, quartet, marked).is_empty()
  for name in offered(quartet, 0) { marked.set(quartet, 0, name, true) }
  expect guessed(0, quartet, marked).is_empty()

  // The cornet wasn't cued, so the mark on its page plays no part.
  marked.set(quartet, 1, 2, true)
  for name in [1, 2] { marked.set(quartet, 0, name, false) }
  expect guessed(0, quartet, marked) == [soft(0, 8, 74), soft(12, 2, 74)]
}
