// The games that have been played, as they're saved. Only the moves are kept, and they're played
// again on loading, so no save can put a game in a state that the rules forbid.
import json { Json }
import ./game { Game, MarchNumber, march_count }
import ./march { Bar }
import ./wind { Wind }

type Move = cue(seats: List<Int>, bar: Bar) | swap(a: Int, b: Int)

// Only a finished game has points.
data Entry { wind: Wind, number: MarchNumber, moves: List<Move>, points: Int? }

// The game that was open most recently is last.
pub type Diary { entries: List<Entry> = [] }

Move is Json
Entry is Json
pub Diary is Json

pub fn Diary.new() -> Diary { Diary {} }

fn Diary.find(self, wind: Wind, number: MarchNumber) -> Int? {
  @entries.find_where(entry => entry.wind == wind and entry.number == number)
}

// A finished game stands, even if another tab still has it half played.
pub fn Diary.write(edit self, played: Game) {
  var entry = entry_for(played)
  if @find(played.wind, played.number) is some(at) {
    earlier = @entries.remove(at)
    if earlier.points is not none { entry = earlier }
  }

  @entries.push(entry)
}

fn entry_for(played: Game) -> Entry {
  moves = played.turns.map(turn => match turn {
    :cue(cue) => Move.cue(cue.seats, cue.bar)
    :swap(swap) => Move.swap(swap.a, swap.b)
  })

  points = if played.is_finished() { some(played.points()) } else { none }
  Entry { wind: played.wind, number: played.number, moves, points }
}

// The game as it was left. One whose save has been damaged is played up to the damage.
pub fn Diary.resume(self, wind: Wind, number: MarchNumber) -> Game {
  var resumed = Game(wind, number)
  at = @find(wind, number) else return resumed
  for move in @entries[at].moves {
    match move {
      :cue(seats, bar) => resumed.cue(seats, bar) catch _ { break }
      :swap(a, b) => resumed.swap(a, b) catch _ { break }
    }
  }

  resumed
}

pub fn Diary.latest(self) -> (Wind, MarchNumber)? {
  entry = try @entries.last()
  (entry.wind, entry.number)
}

pub fn Diary.best_points(self, wind: Wind) -> Int? {
  @entries.filter(entry => entry.wind == wind).filter_map(entry => entry.points).min()
}

// The first march from `start` on that hasn't been opened, or `start` if they all have.
pub fn Diary.unplayed(self, wind: Wind, start: MarchNumber) -> MarchNumber {
  for ahead in 0..march_count {
    number = (start - 1 + ahead) % march_count + 1
    if @find(wind, number) is none { return number }
  }

  start
}
