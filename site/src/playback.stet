// What's being played, and how far it has got. It runs just the same with the sound off.
import browser
import storage
import ./room
import ./rules/blend { Tone }
import ./rules/instrument { Instrument }
import ./rules/march { bar_count }
import ./rules/notes { Note, steps_per_bar }
import ./sound/speaker { Speaker }
import ./sound/waking

// A cue, and whatever is compared with one, is taken slowly. A taste is one bar of the march,
// played when a page is pegged.
pub table Piece | bars: Int | step_ms: Int {
  cue           | 1         | 180
  score         | 1         | 180
  tracing       | 1         | 180
  guess         | 1         | 180
  left          | 1         | 180
  taste         | 1         | 130
  march         | bar_count | 130
}

pub data Position { bar: Int, step: Int }

pub var position: Position? = none

// These are set a moment before there's a position, while the sound is being made.
pub var piece: Piece? = none
pub var tones: List<Tone> = []

// This goes up at each playing's first note, even if it cuts off one that's just the same.
pub var start_count = 0

live muting = storage.slot("muted", false, shows_notice: false, on.outside_change: stop())
pub live is_muted = @muting.value

pub action play(what: Piece, tones: List<Tone>, band: List<Instrument>) {
  restart if running

  room.hold()
  fall_silent()
  @piece = what
  @tones = tones
  if not @is_muted and await waking.wait_for_sound() {
    asked = Clock.monotonic()
    answer = await Speaker.play(tones, band, F64(what.step_ms) / 1000.0)
    if answer != :started { waking.note_failure(asked) }
  }

  @start_count += 1

  // Each step is timed from the start, so that late timers can't add up.
  started = Clock.monotonic()
  for step in 0..what.bars * steps_per_bar {
    @position = Position { bar: step / steps_per_bar, step: step % steps_per_bar }
    remaining = started + Duration.from_ms(what.step_ms * (step + 1)) - Clock.monotonic()
    if remaining > 0s { await sleep(remaining) }
  }

  // If the browser has held the sound up, the rest of it mustn't play on unseen.
  fall_silent()
}

pub fn stop() {
  play.stop()
  fall_silent()
}

// A browser that keeps the page for Back holds its sound where it was, but not its clock. A page
// that isn't kept takes its sound with it.
task stop_on_leaving {
  loop {
    leaving = await window.next_pagehide()
    if not leaving.persisted { continue }
    stop()
    Speaker.cut_off()
  }
}

pub fn stop_unless_started() {
  if @position is none { stop() }
}

fn fall_silent() {
  Speaker.stop()
  @piece = none
  @position = none
}

pub fn toggle_sound() {
  stop()
  @muting.set(not @is_muted)
}

pub fn is_sounding(note: Note) -> Bool {
  @position is some(now) and note.start <= now.step < note.start + note.length
}
