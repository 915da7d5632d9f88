// What a cue would have been if the pencil marks were right, and how much of the real one that
// accounts for.
import ./blend { Tone, played_from, rank }
import ./game { Game, look_alike, pages_move_alike, pegs_hold }
import ./march { Bar }
import ./notes { Note }
import ./pencil { Pencil, marks_give_nothing_away }

// Whose page this seat is taken to have held at that turn, or none if they sit the guess out.
fn guessed_page(seat: Int, turn: Int, game: Game, pencil: Pencil) -> Int? {
  require 0 <= seat < game.size() and 0 <= turn <= game.turns.size
  claim every holder, page in game.stands.pages {
    if page == game.history[turn].pages[seat] {
      names = range_list(0, game.size()).filter(name => pencil.bears(game, holder, name))
      if page == holder {
        result == page
      } else if names.size == 1 {
        result == names[0]
      } else {
        result is none
      }
    }
  }

  // So a player is heard in their own voice just when they were in the cue.
  claim (result == seat) == (game.history[turn].pages[seat] == seat)

  proof pegs_hold(game, turn)
  holder = game.follow_page(seat, turn)
  if not game.is_stray(holder) { return holder }
  [name] = pencil.names_on(game, holder) else return none
  name
}

fn guessed_from(seat: Int, bar: Bar, turn: Int, game: Game, pencil: Pencil) -> List<Tone> {
  claim match guessed_page(seat, turn, game, pencil) {
    some(page) => result == played_from(seat, page, bar, game.march)
    none => result.is_empty()
  }

  page = guessed_page(seat, turn, game, pencil) else return []
  played_from(seat, page, bar, game.march)
}

// The guess at that turn's cue, with its tones in the order that a cue has them.
pub fn guessed(turn: Int, game: Game, pencil: Pencil) -> List<Tone> {
  claim if game.turns.get(turn) is some(:cue(cue)) {
    is_permutation(
      result,
      cue.seats.flat_map(seat => guessed_from(seat, cue.bar, turn, game, pencil)),
    )
  } else {
    result.is_empty()
  }

  claim every i in 1..result.size {
    rank(result[i - 1]) < rank(result[i]) or result[i - 1] == result[i]
  }

  cue = game.cue_at(turn) else return []
  var tones = cue.seats.flat_map(seat => guessed_from(seat, cue.bar, turn, game, pencil))
  tones.sort_by(rank)
  tones
}

// If each stray page bears just its owner's name, the guess is the cue.
pub proof fn right_marks_give_the_cue(turn: Int, game: Game, pencil: Pencil) {
  require every seat, page in game.stands.pages {
    page == seat
      or range_list(0, game.size()).filter(name => pencil.bears(game, seat, name)) == [page]
  }

  require guessed(turn, game, pencil) returns _
  claim if game.turns.get(turn) is some(:cue(cue)) { guessed(turn, game, pencil) == cue.tones }

  if game.turns.get(turn) is some(:cue(cue)) {
    prove cue.tones == blend.heard(cue.seats, cue.bar, game.march, game.history[turn])
    prove every seat in cue.seats {
      guessed_page(seat, turn, game, pencil) == game.history[turn].pages[seat]
    }

    permutation_sorted(guessed(turn, game, pencil), cue.tones, (a, b) => rank(a) < rank(b))
  }
}

// The guess doesn't depend on whose the stray pages are.
pub proof fn guess_gives_nothing_away(turn: Int, one: Game, other: Game, pencil: Pencil) {
  require look_alike(one, other)
  require guessed(turn, one, pencil) returns _ and guessed(turn, other, pencil) returns _
  claim guessed(turn, one, pencil) == guessed(turn, other, pencil)

  if one.turns.get(turn) is some(:cue(cue)) {
    prove every seat in cue.seats {
      guessed_page(seat, turn, one, pencil) == guessed_page(seat, turn, other, pencil)
    } by {
      pages_move_alike(one, other, turn)
      marks_give_nothing_away(pencil, one, other, one.follow_page(seat, turn))
    }

    permutation_sorted(
      guessed(turn, one, pencil),
      guessed(turn, other, pencil),
      (a, b) => rank(a) < rank(b),
    )
  }
}

// Whether one of the others stands for the tone at this place. Each stands for only one, and of
// those in unison the first are matched, which in a blend are the ones in someone's own voice.
pub fn is_matched(at: Int, tones: [Tone], others: [Tone]) -> Bool {
  note = tones[at].note
  tones[..at].count(tone => tone.note == note) < others.count(tone => tone.note == note)
}

spec fn times_sounded(note: Note, tones: [Tone]) -> Int { tones.count(tone => tone.note == note) }

// The tones that remain once each of the others has accounted for one with its start, length and
// pitch.
pub fn unmatched(tones: [Tone], others: [Tone]) -> List<Tone> {
  claim every note: Note {
    times_sounded(note, result) == max(0, times_sounded(note, tones) - times_sounded(note, others))
  }

  claim every tone in result { tones.has(tone) }

  var rest = List<Tone>()
  for at, tone in tones {
    if not is_matched(at, tones, others) { rest.push(tone) }
  }

  rest
}
