// The games that have been played, as they're saved. Only the moves are kept, and they're played
// again on loading, so no save can put a game in a state that the rules forbid.
import json { Json }
import ./game { Game, MarchNumber, Turn, grows_into, march_count, nothing_follows_the_finish }
import ./march { Bar }
import ./pencil { Mark, Pencil, Strokes }
import ./wind { Wind }

part reading

type Move = cue(seats: List<Int>, bar: Bar) | swap(a: Int, b: Int)

// Only a finished game has points, and only one that has been marked has a pencil.
data Entry {
  wind: Wind,
  number: MarchNumber,
  moves: List<Move>,
  points: Int?,
  pencil: Pencil? = none,
}

// The game that was open most recently is last.
pub type Diary { entries: List<Entry> = [] }

Move is Json
Entry is Json
pub Diary is Json

pub fn Diary.new() -> Diary { Diary {} }

// A damaged save may list a game twice, and then the later entry is the one that's written to.
fn Diary.find(self, wind: Wind, number: MarchNumber) -> Int? {
  claim (result is none) == every entry in @entries { entry.wind != wind or entry.number != number }
  claim if result is some(at) {
    @entries.get(at) is some(entry) and entry.wind == wind and entry.number == number
  }

  @entries.find_last_where(entry => entry.wind == wind and entry.number == number)
}

spec fn Diary.entry(self, wind: Wind, number: MarchNumber) -> Entry? {
  if @find(wind, number) is some(at) { @entries[at] } else { none }
}

// Whether the diary has just this game's moves under its wind and number.
spec fn Diary.has_saved(self, game: Game) -> Bool {
  @entry(game.wind, game.number) is some(entry) and entry.moves == game.turns.map(move_of)
}

// A game is only saved if it carries on from the save, which another tab may have added to.
pub fn Diary.write(edit self, game: Game) {
  // However damaged the save, whatever is played on from it is kept.
  claim if (old self).resume(game.wind, game.number).turns.is_prefix_of(game.turns) {
    @has_saved(game)
      and @entry(game.wind, game.number) is some(now)
      and if game.is_finished() { now.points == game.points() } else { now.points is none }
  } else {
    @entry(game.wind, game.number) == (old self).entry(game.wind, game.number)
  }

  claim @latest() == some((game.wind, game.number))

  // Saving never loses a turn that was saved before.
  claim every saved: Game {
    if (old self).has_saved(saved) {
      @entry(saved.wind, saved.number) is some(now)
        and saved.turns.map(move_of).is_prefix_of(now.moves)
    }
  }

  // A finished game stands.
  claim every saved: Game {
    if (old self).has_saved(saved) and saved.is_finished() { @has_saved(saved) }
  }

  // Saving one game never loses or changes another.
  claim every wind: Wind {
    every number: MarchNumber {
      (wind == game.wind and number == game.number)
        or @entry(wind, number) == (old self).entry(wind, number)
    }
  }

  // Saving a move never loses or changes a mark.
  claim @pencil(game.wind, game.number) == (old self).pencil(game.wind, game.number)

  is_behind = not game.carries_on_from(@resume(game.wind, game.number))
  prove every saved: Game {
    if grows_into(saved, game) and saved.is_finished() { game.turns == saved.turns }
  } by {
    nothing_follows_the_finish(saved, game)
  }

  var entry = entry_for(game)
  if @find(game.wind, game.number) is some(at) {
    earlier = @entries.remove(at)
    if is_behind { entry = earlier } else { entry.pencil = earlier.pencil }
  }

  @entries.push(entry)
}

pub fn Diary.pencil(self, wind: Wind, number: MarchNumber) -> Pencil {
  at = @find(wind, number) else return Pencil()
  @entries[at].pencil else Pencil()
}

// A saved game keeps whichever marks are newer, without those that its moves have rubbed out.
pub fn Diary.write_pencil(edit self, wind: Wind, number: MarchNumber, pencil: Pencil) {
  spec before = (old self).pencil(wind, number)
  spec newer = if pencil.strokes >= before.strokes { pencil } else { before }
  claim if @entry(wind, number) is not none and (old self).resume(wind, number) returns game {
    if newer.tidied(game) returns tidy { @pencil(wind, number) == tidy }
  }

  // Saving marks changes nothing else, in this game or in any other.
  claim @entries.size == old @entries.size
  claim every at, entry in old @entries {
    if at == (old self).find(wind, number) {
      Entry { ..@entries[at], pencil: entry.pencil } == entry
    } else {
      @entries[at] == entry
    }
  }

  at = @find(wind, number) else return
  saved = @pencil(wind, number)
  kept = if pencil.replaces(saved) { pencil } else { saved }
  @entries[at].pencil = if kept == Pencil() { none } else { kept.tidied(@resume(wind, number)) }
}

fn move_of(turn: Turn) -> Move {
  match turn {
    :cue(cue) => :cue(cue.seats, cue.bar)
    :swap(swap) => :swap(swap.a, swap.b)
  }
}

fn entry_for(game: Game) -> Entry {
  points = if game.is_finished() { some(game.points()) } else { none }
  Entry { wind: game.wind, number: game.number, moves: game.turns.map(move_of), points }
}

// The game as it was left. One whose save has been damaged is played up to the damage.
pub fn Diary.resume(self, wind: Wind, number: MarchNumber) -> Game {
  claim result.wind == wind and result.number == number
  claim if @entry(wind, number) is none { result.turns.is_empty() }
  claim every game: Game {
    if game.wind == wind and game.number == number and @has_saved(game) {
      result.march == game.march and result.stands == game.stands and result.turns == game.turns
    }
  }

  var resumed = Game(wind, number)
  at = @find(wind, number) else return resumed
  for done, move in @entries[at].moves {
    invariant resumed.wind == wind and resumed.number == number and resumed.turns.size == done
    invariant every game: Game {
      if game.wind == wind and game.number == number and @has_saved(game) {
        leads_to(resumed, game)
      }
    }

    make_move(edit resumed, move) catch _ { break }
  }

  resumed
}

// Whether `early` is just what `late` was after some of its turns.
spec fn leads_to(early: Game, late: Game) -> Bool {
  early.march == late.march
    and early.turns.is_prefix_of(late.turns)
    and early.stands == late.history[early.turns.size]
}

fn make_move(edit resumed: Game, move: Move) {
  claim resumed.wind == old resumed.wind and resumed.number == old resumed.number
  claim if succeeds { resumed.turns.size == old resumed.turns.size + 1 }
  claim every game: Game {
    if leads_to(old resumed, game)
        and game.turns.get(old resumed.turns.size) is some(next)
        and move_of(next) == move {
      succeeds and leads_to(resumed, game)
    }
  }

  match move {
    :cue(seats, bar) => resumed.cue(seats, bar)
    :swap(a, b) => resumed.swap(a, b)
  }
}

pub fn Diary.latest(self) -> (Wind, MarchNumber)? {
  entry = try @entries.last()
  (entry.wind, entry.number)
}

pub fn Diary.best_points(self, wind: Wind) -> Int? {
  claim if result is some(best) {
    any entry in @entries { entry.wind == wind and entry.points == best }
  }

  claim every entry in @entries {
    if entry.wind == wind and entry.points is some(points) {
      result is some(best) and best <= points
    }
  }

  @entries.filter(entry => entry.wind == wind).filter_map(entry => entry.points).min()
}

// The first march from `start` on that hasn't been opened, or `start` if they all have.
pub fn Diary.unplayed(self, wind: Wind, start: MarchNumber) -> MarchNumber {
  claim every number: MarchNumber {
    if @entry(wind, number) is none { @entry(wind, result) is none }
  }

  for ahead in 0..march_count {
    invariant every passed: MarchNumber {
      if (passed - start + march_count) % march_count < ahead { @entry(wind, passed) is not none }
    }

    number = (start - 1 + ahead) % march_count + 1
    if @find(wind, number) is none { return number }
  }

  start
}
