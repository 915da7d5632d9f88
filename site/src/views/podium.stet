// What has just happened, what to do next, and the button that gives a cue.
import browser
import icons { Icon }
import ../hand
import ../library
import ../playback
import ../rules/game { points_per_miss, smallest_group }
import ../session
import ../words
import ./finale { Finale }

live advice: (Text, Text) = if hand.lifted is some(seat) {
  (
    "You've picked up the page on the {library.game.instrument(seat).label}'s stand.",
    "Choose another page to swap it with, or the same one to put it down.",
  )
} else {
  after_last_turn()
}

fn after_last_turn() -> (Text, Text) {
  stray_count = library.game.size() - library.game.stands.pegged_seats().size
  match library.game.turns.last() {
    none => (
      "The wind has put every page on the wrong stand!",
      "Each instrument shifts what it reads by the semitones on its label. "
        + "Choose three or more musicians, and cue them.",
    )
    some(:cue(_)) => (
      "Whose pages were those?",
      "Look for the score's shapes among the notes that you heard. Trace one to find who shifted it there.",
    )
    some(:swap(swap)) => match swap.outcome {
      :pegged(seats) => (
        "Pegged! {words.players(library.game, seats)} can play again.",
        "{stray_count} pages are still astray.",
      )
      :missed => (
        "Neither page belongs there.",
        "That miss cost {points_per_miss} points. You can swap them back for nothing.",
      )
      :reversed =>
        ("Those two pages are back where they were.", "Try another bar, or another group.")
    }
  }
}

pub view Podium() {
  if library.game.is_finished() {
    <Finale><MarchButton/><NextButton/></Finale>
  } else {
    <Rehearsal/>
  }
}

view NextButton() {
  live wind = library.game.wind.stronger()

  // `autofocus` would scroll the page as the march starts, even with the picture in sight.
  <button
    class="primary cue"
    on.mount={element.focus(prevent_scroll: true)}
    on.click={library.go_to_new_march(@wind)}
  >
    <Icon name={icons.wind}/>"Next: a {@wind.name}"
  </button>
}

view MarchButton() {
  live pegged_count = library.game.stands.pegged_seats().size
  live is_playing = playback.piece == :march

  <button
    class="march"
    disabled={@pegged_count == 0}
    on.click={if @is_playing { playback.stop() } else { session.play_march() }}
  >
    <Icon name={if @is_playing { icons.square } else { icons.play }}/>
    if @is_playing { "Stop the march " } else { "Play the march " }
    <small>"{@pegged_count} of {library.game.size()}"</small>
  </button>
}

view Rehearsal() {
  live wanted = smallest_group - session.group.size

  <div class="podium" tabindex="-1">
    <p role="status">
      <strong class="news">{@advice.0}</strong>" "<span class="advice">{@advice.1}</span>
    </p>
    if library.game.last_miss() is some(miss) {
      <button on.click={session.swap(miss.a, miss.b)}>
        <Icon name={icons.undo_2}/>"Swap back"
      </button>
    }
    <MarchButton/>
    <button class="ghost" disabled={session.group.is_empty()} on.click={session.clear_group()}>
      "Clear"
    </button>
    <button class="primary cue" disabled={not session.can_cue} on.click={session.give_cue()}>
      <Icon name={icons.wand}/>
      if @wanted > 0 { "Choose {@wanted} more" } else { "Cue bar {session.chosen_bar + 1}" }
    </button>
  </div>
}
