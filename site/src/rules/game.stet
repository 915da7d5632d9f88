// One game, from the gust until every page is pegged to its owner's stand.
import random
import ./blend { Tone }
import ./composer
import ./instrument { Instrument }
import ./march { Bar, March }
import ./stands { Stands }
import ./wind { Wind }

pub const smallest_group = 3
pub const points_per_miss = 2
pub const march_count = 999

pub type MarchNumber = Int where 1 <= it <= march_count

pub data Cue { bar: Bar, seats: List<Int>, tones: List<Tone> }

// A swap pegs one page or two, or else it's a miss. Reversing a miss is free.
pub type Outcome = pegged(seats: List<Int>) | missed | reversed
pub data Swap { a: Int, b: Int, outcome: Outcome }
pub type Turn = cue(Cue) | swap(Swap)

pub type Refusal = not_a_group | not_two_stray_pages | finished

pub type Game {
  pub readonly wind: Wind,
  pub readonly number: MarchNumber,
  pub readonly march: March,
  pub readonly stands: Stands,
  pub readonly turns: List<Turn>,
  // The stands before each turn, and then as they are now. Only proofs see this.
  pub readonly history: ProofOnly<List<Stands>>,
}
  // There's a stand for every musician.
  claim @stands.pages.size == @march.parts.size
  // Nobody has ever been cued in a group of fewer than three.
  claim every turn in @turns {
    if turn is :cue(cue) { are_three_or_more(cue.seats) }
  }
  // The turns are a true record of how the stands came to be as they are, from the deal that the
  // wind and the number give. That's why a save needs only the moves.
  claim @history.size == @turns.size + 1 and @history[@turns.size] == @stands
  claim deal(@wind, @number) returns _
  claim if deal(@wind, @number) returns dealt { dealt == (@march, @history[0]) }
  claim every stood in @history { stood.pages.size == @march.parts.size }
  claim every at, turn in @turns {
    is_true_record(turn, @turns[..at], @march, @history[at], @history[at + 1])
  }
  // No move changes the puzzle, rewrites an earlier turn or takes a page from its owner.
  claim every method {
    identical((@wind, @number, @march), (old @wind, old @number, old @march))
      and (old @turns).is_prefix_of(@turns)
      and every seat, page in old @stands.pages {
        if page == seat { @stands.pages.get(seat) == seat }
      }
  }

// A group lists its seats in order, so nobody is counted twice.
spec fn are_three_or_more(seats: [Int]) -> Bool {
  seats.size >= 3 and every i in 1..seats.size { seats[i - 1] < seats[i] }
}

// Whether a turn was allowed, says what came of it, and led from `before` to `after`.
spec fn is_true_record(
  turn: Turn,
  earlier: [Turn],
  march: March,
  before: Stands,
  after: Stands,
) -> Bool {
  match turn {
    :cue(cue) => after == before
      and (any seat, page in before.pages { page != seat })
      and (every seat in cue.seats { 0 <= seat < before.pages.size })
      and blend.heard(cue.seats, cue.bar, march, before) returns _
      and if blend.heard(cue.seats, cue.bar, march, before) returns tones { cue.tones == tones }
    :swap(swap) => 0 <= swap.a < swap.b < before.pages.size
      and before.pages[swap.a] != swap.a
      and before.pages[swap.b] != swap.b
      and is_judged_fairly(swap, before.pages, earlier)
      and every seat, page in before.pages { after.pages.get(seat_after(swap, seat)) == page }
  }
}

spec fn seat_after(swap: Swap, seat: Int) -> Int {
  if seat == swap.a { swap.b } else if seat == swap.b { swap.a } else { seat }
}

// The same wind and number always give the same march, scattered in the same way.
fn deal(wind: Wind, number: MarchNumber) -> (March, Stands) {
  var rng = random.stream(number, Int(wind))
  march = composer.compose(wind, edit rng)
  stands = Stands.scattered(march.parts.size, edit rng)
  (march, stands)
}

pub fn Game.new(wind: Wind, number: MarchNumber) -> Game {
  claim result.wind == wind and result.number == number and result.turns.is_empty()
  claim result.march.parts.map(part => part.instrument) == wind.band()
  claim every seat, page in result.stands.pages { page != seat }

  (march, stands) = deal(wind, number)
  Game { wind, number, march, stands, turns: [], history: proof_only([stands]) }
}

pub fn Game.size(self) -> Size { @march.parts.size }

pub fn Game.seats(self) -> List<Int> {
  claim result == range_list(0, @size())

  List.filled_by(@size(), seat => seat)
}

pub fn Game.instrument(self, seat: Int) -> Instrument { @march.parts[seat].instrument }

// Whether this seat has someone else's page.
pub fn Game.is_stray(self, seat: Int) -> Bool {
  claim result == (0 <= seat < @stands.pages.size and @stands.pages[seat] != seat)

  0 <= seat < @size() and not @stands.is_pegged(seat)
}

pub fn Game.is_finished(self) -> Bool {
  claim result == every seat, page in @stands.pages { page == seat }

  for seat in 0..@size() {
    if @is_stray(seat) { return false }
  }

  true
}

pub fn Game.is_group(self, seats: [Int]) -> Bool {
  claim result == (are_three_or_more(seats) and every seat in seats { 0 <= seat < @size() })

  for i in 1..seats.size {
    if seats[i - 1] >= seats[i] { return false }
  }

  seats.size >= smallest_group and seats.all(seat => 0 <= seat < @size())
}

pub fn Game.cue(edit self, seats: [Int], bar: Bar) {
  claim succeeds == (old @is_group(seats) and not old @is_finished())
  claim if fails { identical(self, old self) } else { identical(@stands, old @stands) }
  claim if succeeds {
    @turns.size == old @turns.size + 1
      and @turns.last() is some(:cue(cue))
      and cue.bar == bar
      and cue.seats == seats
      and cue.tones == blend.heard(seats, bar, @march, @stands)
  }

  if @is_finished() { fail Refusal.finished }
  if not @is_group(seats) { fail Refusal.not_a_group }
  @turns.push(:cue(Cue { bar, seats, tones: blend.heard(seats, bar, @march, @stands) }))
  @history = proof_only(@history + [@stands])
}

// Whether a swap has the right outcome, given the pages and the turns before it.
spec fn is_judged_fairly(swap: Swap, pages: [Int], earlier: [Turn]) -> Bool {
  helps_a = pages.get(swap.b) == swap.a
  helps_b = pages.get(swap.a) == swap.b
  undoes_miss = latest_swap(earlier) == Swap { ..swap, outcome: :missed }
  match swap.outcome {
    :pegged([seat]) => helps_a != helps_b and seat == if helps_a { swap.a } else { swap.b }
    :pegged(seats) => helps_a and helps_b and seats == [swap.a, swap.b]
    :reversed => not helps_a and not helps_b and undoes_miss
    :missed => not helps_a and not helps_b and not undoes_miss
  }
}

spec fn latest_swap(turns: [Turn]) -> Swap? {
  last = turns.last() else return none
  if last is :swap(swap) { swap } else { latest_swap(turns[..turns.size - 1]) }
}

pub fn Game.swap(edit self, a: Int, b: Int) {
  claim succeeds == (a != b and old @is_stray(a) and old @is_stray(b))
  claim if fails { identical(self, old self) }
  claim if succeeds {
    @stands.pages[a] == old @stands.pages[b] and @stands.pages[b] == old @stands.pages[a]
  }

  claim every seat, page in old @stands.pages {
    seat == a or seat == b or @stands.pages.get(seat) == page
  }

  claim if succeeds {
    @turns.size == old @turns.size + 1
      and @turns.last() is some(:swap(swap))
      and (swap.a, swap.b) == (min(a, b), max(a, b))
      and is_judged_fairly(swap, (old @stands).pages, old @turns)
  }

  if a == b or not @is_stray(a) or not @is_stray(b) { fail Refusal.not_two_stray_pages }
  is_reversal = @last_miss() is some(miss) and (miss.a, miss.b) == (min(a, b), max(a, b))
  @stands.swap(a, b)
  pegged = [min(a, b), max(a, b)].filter(seat => @stands.is_pegged(seat))
  outcome: Outcome = if not pegged.is_empty() {
    :pegged(pegged)
  } else if is_reversal {
    :reversed
  } else {
    :missed
  }

  @turns.push(:swap(Swap { a: min(a, b), b: max(a, b), outcome }))
  @history = proof_only(@history + [@stands])
}

// The latest swap, if it was a miss.
pub fn Game.last_miss(self) -> Swap? {
  claim if latest_swap(@turns) is some(latest) and latest.outcome == :missed {
    result == latest
  } else {
    result is none
  }

  :swap(swap) = try @turns.last_where(turn => turn is :swap(_)) else return none
  if swap.outcome == :missed { swap } else { none }
}

// Where the page that this seat held at an earlier turn is now. Anyone who has watched the swaps
// knows this, without knowing whose page it is.
pub fn Game.follow_page(self, seat: Int, since_turn: Int) -> Int {
  require 0 <= seat < @size() and 0 <= since_turn <= @turns.size
  claim @stands.pages.get(result) == @history[since_turn].pages[seat]

  var holder = seat
  for at in since_turn..@turns.size {
    invariant @history[at].pages.get(holder) == @history[since_turn].pages[seat]

    :swap(swap) = @turns[at] else continue
    if holder == swap.a { holder = swap.b } else if holder == swap.b { holder = swap.a }
  }

  holder
}

// Where the page that this seat holds was before each turn, and then where it is now. This too is
// known to anyone who has watched the swaps.
pub fn Game.trail(self, seat: Int) -> List<Int> {
  require 0 <= seat < @size()
  claim result.size == @history.size
  claim every at, holder in result { @history[at].pages.get(holder) == @stands.pages[seat] }

  var trail = List.filled(@turns.size + 1, seat), holder = seat
  for at in reverse 0..@turns.size {
    invariant trail.size == @history.size and trail[at] == holder
    invariant every later in at..trail.size {
      @history[later].pages.get(trail[later]) == @stands.pages[seat]
    }

    if @turns[at] is :swap(swap) {
      if holder == swap.a { holder = swap.b } else if holder == swap.b { holder = swap.a }
    }

    trail[at] = holder
  }

  trail
}

pub fn Game.has_moved_since(self, turn: Int, seats: [Int]) -> Bool {
  require 0 <= turn <= @turns.size and every seat in seats { 0 <= seat < @size() }
  claim result == any seat in seats { @stands.pages[seat] != @history[turn].pages[seat] }

  seats.any(seat => @follow_page(seat, turn) != seat)
}

pub fn Game.cue_at(self, turn: Int) -> Cue? {
  if @turns.get(turn) is some(:cue(cue)) { cue } else { none }
}

// Whether these seats played this bar at that turn, from the pages that they hold now.
spec fn Game.would_repeat(self, at: Int, seats: [Int], bar: Bar) -> Bool {
  @turns.get(at) is some(:cue(cue))
    and cue.bar == bar
    and cue.seats == seats
    and every seat in seats { @stands.pages.get(seat) == @history[at].pages.get(seat) }
}

// The turn at which these seats played this bar from the pages that they still hold.
pub fn Game.find_cue(self, seats: [Int], bar: Bar) -> Int? {
  claim if result is some(at) {
    @would_repeat(at, seats, bar)
  } else {
    every at in 0..@turns.size { not @would_repeat(at, seats, bar) }
  }

  for at, turn in reverse @turns {
    :cue(cue) = turn else continue
    if cue.bar == bar and cue.seats == seats and not @has_moved_since(at, seats) { return at }
  }

  none
}

// Returns the turn at which to hear these seats play this bar. A cue that could only repeat an
// earlier one isn't given, and so costs nothing.
pub fn Game.cue_or_recall(edit self, seats: [Int], bar: Bar) -> Int {
  spec is_free = any at in 0..old @turns.size { (old self).would_repeat(at, seats, bar) }
  claim succeeds == (is_free or (old @is_group(seats) and not old @is_finished()))
  claim if fails or is_free {
    identical(self, old self)
  } else {
    result == old @turns.size and @turns.size == result + 1
  }

  claim identical(@stands, old @stands)

  // Paid for or not, the blend is never a stale one.
  claim if succeeds {
    @turns.get(result) is some(:cue(cue))
      and cue.bar == bar
      and cue.seats == seats
      and if blend.heard(seats, bar, @march, @stands) returns tones { cue.tones == tones }
  }

  if @find_cue(seats, bar) is some(earlier) {
    proof blend.only_players_matter(seats, bar, @march, @history[earlier], @stands)
    return earlier
  }

  @cue(seats, bar)
  @turns.size - 1
}

// Whether this game began with all the turns of the other.
pub fn Game.carries_on_from(self, other: Game) -> Bool {
  claim result == other.turns.is_prefix_of(@turns)

  other.turns.size <= @turns.size and @turns[..other.turns.size] == other.turns
}

// Whether `late` is a game of the same puzzle that began with all the turns of `early`.
pub spec fn grows_into(early: Game, late: Game) -> Bool {
  early.wind == late.wind and early.number == late.number and early.turns.is_prefix_of(late.turns)
}

pub proof fn histories_agree(early: Game, late: Game, turn: Int) {
  require grows_into(early, late) and 0 <= turn <= early.turns.size
  claim early.history[turn] == late.history[turn]

  if turn > 0 { histories_agree(early, late, turn - 1) }
}

pub proof fn nothing_follows_the_finish(early: Game, late: Game) {
  claim if grows_into(early, late) and early.is_finished() { late.turns == early.turns }

  if grows_into(early, late) { histories_agree(early, late, early.turns.size) }
}

pub proof fn pegs_hold(game: Game, turn: Int) {
  require 0 <= turn <= game.turns.size
  claim every seat, page in game.history[turn].pages {
    if page == seat { game.stands.pages[seat] == seat }
  }

  if turn < game.turns.size { pegs_hold(game, turn + 1) }
}

// Whether a player would have seen and heard the same in both games, whoever owns the stray pages.
pub spec fn look_alike(one: Game, other: Game) -> Bool {
  one.march == other.march and one.turns == other.turns and every seat in 0..one.size() {
    (one.stands.pages[seat] == seat) == (other.stands.pages[seat] == seat)
  }
}

pub proof fn pages_move_alike(one: Game, other: Game, turn: Int) {
  require look_alike(one, other) and 0 <= turn <= one.turns.size
  claim every from in 0..one.size() {
    every to in 0..one.size() {
      (one.history[turn].pages[from] == one.stands.pages[to])
        == (other.history[turn].pages[from] == other.stands.pages[to])
    }
  }

  if turn < one.turns.size { pages_move_alike(one, other, turn + 1) }
}

pub fn Game.cue_count(self) -> Int { @turns.count(turn => turn is :cue(_)) }

pub fn Game.miss_count(self) -> Int {
  @turns.count(turn => turn is :swap(swap) and swap.outcome == :missed)
}

spec fn cost(turn: Turn) -> Int {
  match turn {
    :cue(_) => 1
    :swap(swap) => if swap.outcome == :missed { 2 } else { 0 }
  }
}

// As in golf, fewer is better.
pub fn Game.points(self) -> Int {
  claim result == @turns.sum(cost)

  @cue_count() + points_per_miss * @miss_count()
}

pub fn stars(points: Int, wind: Wind) -> Int {
  claim 1 <= result <= 3
  claim (result == 3) == (points <= wind.par) and (result >= 2) == (points <= 2 * wind.par)

  if points <= wind.par { 3 } else if points <= 2 * wind.par { 2 } else { 1 }
}
