// Whether the browser's sound is working, and so whether it's worth waiting for.
import ./speaker { Speaker, patience }

// Sound that was refused at once costs nothing to try again. Stuck sound has kept the player
// waiting in vain, and isn't waited for again until it has woken.
type State = working | refused | stuck

const unnoticed_wait = 250ms

var state = State.working
pub live has_failed = @state != :working

// Returns whether there's sound to play with.
pub fn wait_for_sound() -> Bool {
  // A browser may only wake in answer to a press, so even stuck sound is asked each time.
  wake()
  await until not wake.running or @state == :stuck
  @state == :working
}

action wake() {
  restart if running

  asked = Clock.monotonic()
  if await Speaker.wake() == :awake { @state = :working } else { note_failure(asked) }
}

// This runs on when one playing cuts off another, so pressing again doesn't prolong the wait.
task lose_patience {
  run while wake.running

  await sleep(patience)
  @state = :stuck
}

pub fn note_failure(asked: MonotonicTime) {
  if @state == :stuck { return }
  @state = if Clock.monotonic() - asked > unnoticed_wait { :stuck } else { :refused }
}
