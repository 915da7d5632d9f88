// What the player has picked out in the open game, and what each control does with that.
import ./hand
import ./library
import ./playback { Piece }
import ./room
import ./rules/blend { Tone }
import ./rules/game { Cue }
import ./rules/guess { guessed, unmatched }
import ./rules/march { Bar }
import ./rules/tracing { Tracing }

live in_step = library.keep_in_step(on.open: start_over())

// The seats that the next cue is for, in order.
pub var group: List<Int> = []

// The bar that the next cue is for.
pub var chosen_bar: Bar = 0

var chosen_turn: Int? = none

pub var tracing: Tracing? = none

// While the pegged parts are playing, the picture shows them in place of what was chosen.
pub live is_performing = playback.piece is some(:march | :taste)

// The bar that's on show.
pub live bar: Bar = if playback.piece == :march {
  playback.position?.bar else 0
} else {
  @chosen_bar
}

// The turn whose cue is on show.
pub live shown_turn: Int? = if @is_performing { none } else { @chosen_turn }
pub live shown_cue: Cue? = if @shown_turn is some(turn) { library.game.cue_at(turn) } else { none }

// The seats whose parts are on show, to compare with what's heard.
pub live compared: List<Int> = if @is_performing {
  library.game.stands.pegged_seats()
} else if @shown_cue is some(cue) {
  cue.seats
} else if @group.is_empty() {
  library.game.seats()
} else {
  @group
}

pub live heard: List<Tone> = if @is_performing {
  blend.scored(@compared, @bar, library.game.march)
} else {
  @shown_cue?.tones else []
}

// The cue on show as the marks have it, the heard notes that this leaves, and its own that weren't
// heard.
pub live guess: List<Tone> = if @shown_turn is some(turn) {
  guessed(turn, library.game, library.pencil)
} else {
  []
}

pub live left: List<Tone> = unmatched(@shown_cue?.tones else [], @guess)
pub live unheard: List<Tone> = unmatched(@guess, @heard)

pub live traced_tones: List<Tone> = @tracing?.tones(@bar, library.game.march) else []

// The picture follows the tracing and the marks, and nothing may play on unseen.
task stop_if_outdated {
  run while match playback.piece {
    some(:tracing) => playback.tones != @traced_tones
    some(:guess) => playback.tones != @guess
    some(:left) => playback.tones != @left
    else => false
  }

  playback.stop()
}

pub live can_cue = library.game.is_group(@group) and not library.game.is_finished()

// A game that's under way opens at its latest cue.
fn start_over() {
  room.release()
  @group = []
  @tracing = none
  hand.put_down()
  choose_bar(
    if library.game.turns.last_where(turn => turn is :cue(_)) is some(:cue(cue)) {
      cue.bar
    } else {
      0
    }
  )
}

// A bar opens at its latest cue.
pub fn choose_bar(chosen: Bar) {
  playback.stop()
  @chosen_bar = chosen
  @chosen_turn = library.game.turns.find_last_where(turn => turn is :cue(cue) and cue.bar == chosen)
}

// Voices are placed by the whole band's order, whoever is playing.
fn play(piece: Piece, tones: List<Tone>) { playback.play(piece, tones, library.game.wind.band()) }

pub fn give_cue() {
  if not @can_cue { return }
  turn = library.cue_or_recall(@group, @chosen_bar)
  recall_cue(turn)
}

pub fn recall_cue(turn: Int) {
  cue = library.game.cue_at(turn) else return
  @chosen_bar = cue.bar
  @chosen_turn = turn
  play(:cue, cue.tones)
}

pub fn replay_cue() {
  if @shown_turn is some(turn) { recall_cue(turn) }
}

pub fn play_score() {
  // Stopping a performance changes what's on show, so it has to come first.
  playback.stop()
  play(:score, blend.scored(@compared, @bar, library.game.march))
}

pub fn play_tracing() {
  if @tracing is none { return }
  playback.stop()
  play(:tracing, @traced_tones)
}

pub fn play_guess() {
  if not @guess.is_empty() { play(:guess, @guess) }
}

pub fn play_left() {
  if not @left.is_empty() { play(:left, @left) }
}

pub fn play_march() {
  play(:march, blend.restored_march(library.game.march, library.game.stands))
}

pub fn toggle_musician(seat: Int) {
  set_group(if @group.has(seat) { @group.filter(other => other != seat) } else { @group + [seat] })
}

pub fn clear_group() { set_group([]) }

fn set_group(seats: List<Int>) {
  // With no cue on show, the picture follows the group, and nothing may play on unseen.
  if playback.piece == :score and @shown_cue is none { playback.stop() }
  @group = seats.sorted()
}

pub fn swap(a: Int, b: Int) {
  hand.put_down()
  library.swap(a, b) catch :not_two_stray_pages { return }
  if @tracing is some(traced) and not library.game.is_stray(traced.page) { @tracing = none }
  if library.game.is_finished() {
    @group = []
    @chosen_turn = none
    play_march()
  } else if not library.game.is_stray(a) or not library.game.is_stray(b) {
    play(:taste, blend.scored(library.game.stands.pegged_seats(), @chosen_bar, library.game.march))
  }
}

pub fn toggle_tracing(page: Int) {
  if @is_performing { playback.stop() }
  @tracing = if @tracing?.page == page { none } else { Tracing.of(page, library.game.march) }
}

pub fn slide_tracing(shift: Int) {
  march = library.game.march
  if edit @tracing is some(traced) { traced.slide_to(shift, march) }
}
