// The game that's being played, and what the player has picked out in it.
import ./playback
import ./rules/blend { Tone }
import ./rules/game { Cue, Game }
import ./rules/march { Bar }
import ./rules/tracing { Tracing }

pub var game = Game(:breeze, 4)

// The seats that the next cue is for, in order.
pub var group: List<Int> = []

// The seat whose page has been picked up, to be swapped.
pub var lifted: Int? = none

pub var bar: Bar = 0

// The turn whose cue is on show.
pub var shown_turn: Int? = none

pub var tracing: Tracing? = none

pub live shown_cue: Cue? = if @shown_turn is some(turn)
    and @game.turns.get(turn) is some(:cue(cue)) {
  cue
} else {
  none
}

pub live can_cue = @game.is_group(@group) and not @game.is_finished()

pub live heard: List<Tone> = @shown_cue?.tones else []

// The seats whose parts are on show, to compare with what's heard.
pub live compared: List<Int> = if @shown_cue is some(cue) {
  cue.seats
} else if @group.is_empty() {
  @game.seats()
} else {
  @group
}

// A bar opens at its latest cue.
pub fn choose_bar(chosen: Bar) {
  playback.stop()
  @bar = chosen
  @shown_turn = @game.turns.find_last_where(turn => turn is :cue(cue) and cue.bar == chosen)
}

// A cue that could only repeat an earlier one is shown again for nothing.
pub fn give_cue() {
  if not @can_cue { return }
  if @game.find_cue(@group, @bar) is none { @game.cue(@group, @bar) }
  if @game.find_cue(@group, @bar) is some(turn) { recall_cue(turn) }
}

pub fn recall_cue(turn: Int) {
  some(:cue(cue)) = @game.turns.get(turn) else return
  @bar = cue.bar
  @shown_turn = turn
  playback.play(:cue, cue.tones)
}

pub fn replay_cue() {
  if @shown_turn is some(turn) { recall_cue(turn) }
}

pub fn play_score() {
  playback.play(:score, blend.scored(@compared, @bar, @game.march))
}

pub fn toggle_musician(seat: Int) {
  set_group(if @group.has(seat) { @group.filter(other => other != seat) } else { @group + [seat] })
}

pub fn clear_group() { set_group([]) }

fn set_group(seats: List<Int>) {
  // With no cue on show, the picture follows the group, and nothing may play on unseen.
  if playback.piece == :score and @shown_cue is none { playback.stop() }
  @group = seats.sorted()
}

// The first page that's touched is picked up, and the second is swapped with it.
pub fn touch_page(seat: Int) {
  match @lifted {
    none => @lifted = seat
    some(first) => swap(first, seat)
  }
}

pub fn put_page_down() { @lifted = none }

pub fn swap(a: Int, b: Int) {
  put_page_down()
  @game.swap(a, b) catch :not_two_loose_pages { return }
  if @tracing is some(traced) and not @game.is_loose(traced.page) { @tracing = none }
}

pub fn toggle_tracing(page: Int) {
  @tracing = if @tracing?.page == page { none } else { Tracing.of(page, @game.march) }
}

pub fn slide_tracing(shift: Int) {
  if edit @tracing is some(traced) { traced.slide_to(shift, @game.march) }
}
