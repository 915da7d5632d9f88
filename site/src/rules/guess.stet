// What a cue would have been if the pencil marks were right, and how much of the real one that
// accounts for.
import ./blend { Tone, played_from, rank }
import ./game { Game }
import ./march { Bar }
import ./notes { Note }
import ./pencil { Pencil }

// Whose page this seat is taken to have held at that turn, or none if they sit the guess out.
fn guessed_page(seat: Int, turn: Int, played: Game, marks: Pencil) -> Int? {
  require 0 <= seat < played.size() and 0 <= turn <= played.turns.size
  claim every holder, page in played.stands.pages {
    if page == played.history[turn].pages[seat] {
      names = range_list(0, played.size()).filter(name => marks.bears(played, holder, name))
      if page == holder {
        result == page
      } else if names.size == 1 {
        result == names[0]
      } else {
        result is none
      }
    }
  }

  // So a player is heard in their own voice just when they were in the cue.
  claim (result == seat) == (played.history[turn].pages[seat] == seat)

  proof game.pegs_hold(played, turn)
  holder = played.follow_page(seat, turn)
  if not played.is_stray(holder) { return holder }
  [name] = marks.names_on(played, holder) else return none
  name
}

fn guessed_from(seat: Int, bar: Bar, turn: Int, played: Game, marks: Pencil) -> List<Tone> {
  claim match guessed_page(seat, turn, played, marks) {
    some(page) => result == played_from(seat, page, bar, played.march)
    none => result.is_empty()
  }

  page = guessed_page(seat, turn, played, marks) else return []
  played_from(seat, page, bar, played.march)
}

// The guess at that turn's cue, with its tones in the order that a cue has them.
pub fn guessed(turn: Int, played: Game, marks: Pencil) -> List<Tone> {
  claim if played.turns.get(turn) is some(:cue(cue)) {
    is_permutation(
      result,
      cue.seats.flat_map(seat => guessed_from(seat, cue.bar, turn, played, marks)),
    )
  } else {
    result.is_empty()
  }

  claim every i in 1..result.size {
    rank(result[i - 1]) < rank(result[i]) or result[i - 1] == result[i]
  }

  cue = played.cue_at(turn) else return []
  var tones = cue.seats.flat_map(seat => guessed_from(seat, cue.bar, turn, played, marks))
  tones.sort_by(rank)
  tones
}

// If each stray page bears just its owner's name, the guess is the cue.
pub proof fn right_marks_give_the_cue(turn: Int, played: Game, marks: Pencil) {
  require every seat, page in played.stands.pages {
    page == seat
      or range_list(0, played.size()).filter(name => marks.bears(played, seat, name)) == [page]
  }

  require guessed(turn, played, marks) returns _
  claim if played.turns.get(turn) is some(:cue(cue)) { guessed(turn, played, marks) == cue.tones }

  if played.turns.get(turn) is some(:cue(cue)) {
    prove cue.tones == blend.heard(cue.seats, cue.bar, played.march, played.history[turn])
    prove every seat in cue.seats {
      guessed_page(seat, turn, played, marks) == played.history[turn].pages[seat]
    }

    permutation_sorted(guessed(turn, played, marks), cue.tones, (a, b) => rank(a) < rank(b))
  }
}

// The guess doesn't depend on whose the stray pages are.
pub proof fn guess_gives_nothing_away(turn: Int, one: Game, other: Game, marks: Pencil) {
  require game.look_alike(one, other)
  require guessed(turn, one, marks) returns _ and guessed(turn, other, marks) returns _
  claim guessed(turn, one, marks) == guessed(turn, other, marks)

  if one.turns.get(turn) is some(:cue(cue)) {
    prove every seat in cue.seats {
      guessed_page(seat, turn, one, marks) == guessed_page(seat, turn, other, marks)
    } by {
      game.pages_move_alike(one, other, turn)
      pencil.marks_give_nothing_away(marks, one, other, one.follow_page(seat, turn))
    }

    permutation_sorted(
      guessed(turn, one, marks),
      guessed(turn, other, marks),
      (a, b) => rank(a) < rank(b),
    )
  }
}

// Whether one of the others stands for the tone at this place. Each stands for only one, and of
// those in unison the first are matched, which in a blend are the ones in someone's own voice.
pub fn is_matched(at: Int, tones: [Tone], others: [Tone]) -> Bool {
  note = tones[at].note
  tones[..at].count(tone => tone.note == note) < others.count(tone => tone.note == note)
}

spec fn times_sounded(note: Note, tones: [Tone]) -> Int { tones.count(tone => tone.note == note) }

// The tones that remain once each of the others has accounted for one with its start, length and
// pitch.
pub fn unmatched(tones: [Tone], others: [Tone]) -> List<Tone> {
  claim every note: Note {
    times_sounded(note, result) == max(0, times_sounded(note, tones) - times_sounded(note, others))
  }

  claim every tone in result { tones.has(tone) }

  var rest = List<Tone>()
  for at, tone in tones {
    if not is_matched(at, tones, others) { rest.push(tone) }
  }

  rest
}
