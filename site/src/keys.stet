// The keyboard's shortcuts.
import widgets/shortcuts { Command }
import ./hand
import ./library
import ./playback
import ./session

pub type Shortcut =
  | musician(seat: Int)
  | cue
  | hear_cue
  | hear_score
  | hear_tracing
  | hear_guess
  | hear_left
  | stop

pub const commands: List<Command<Shortcut>> = [
  Command { id: :cue, label: "Give the cue", keys: "c" },
  Command { id: :hear_cue, label: "Hear the cue again", keys: "h" },
  Command { id: :hear_score, label: "Hear the score", keys: "s" },
  Command { id: :hear_tracing, label: "Hear the tracing", keys: "t" },
  Command { id: :hear_guess, label: "Hear my guess", keys: "g" },
  Command { id: :hear_left, label: "Hear what's left", keys: "l" },
  Command { id: :stop, label: "Stop the music, and put a page down", keys: "escape" },
]

// The number keys run along the band, so the tenth musician is 0.
live musician_commands = library.game.seats().map(seat => Command {
  id: Shortcut.musician(seat),
  label: library.game.instrument(seat).label,
  keys: "{(seat + 1) % 10}",
})

var listener = shortcuts.Listener()

pub fn press(event: KeyEvent) {
  shortcut = @listener.press(event, commands + @musician_commands) else return
  match shortcut {
    :musician(seat) => session.toggle_musician(seat)
    :cue => session.give_cue()
    :hear_cue => session.replay_cue()
    :hear_score => session.play_score()
    :hear_tracing => session.play_tracing()
    :hear_guess => session.play_guess()
    :hear_left => session.play_left()
    :stop => {
      playback.stop()
      hand.put_down()
    }
  }
}
