// The listener's desk: a tab for each bar of the march, and the picture of the chosen one.
import widgets/tabs
import ../library
import ../playback
import ../rules/blend { Tone }
import ../rules/march { Bar }
import ../session
import ../words
import ./plot { Scale, Tail }
import ./roll { Roll }

const bars: List<Bar> = [0, 1, 2, 3, 4, 5, 6, 7]

// Every part as it's scored fits in this.
const thumbnail_scale = Scale { lowest: 35, highest: 99 }

// The march selects each bar as it passes, and a tab that's selected already sends neither
// `on.select` nor its click. A press on any other tab goes on to choose that one.
fn choose_passing_bar() {
  if playback.piece == :march { session.choose_bar(session.bar) }
}

pub view Desk() {
  <section class="panel desk" aria-label="The march">
    <tabs.Tabs
      id="bars"
      class="bars"
      aria-label="Bars"
      items={bars}
      selected={session.bar}
      on.select={session.choose_bar(value)}
      on.pointerup={if event.button == 0 and not event.target_is_self { choose_passing_bar() }}
      on.keydown={if event.key is "Enter" | " " { choose_passing_bar() }}
    >
      view label(bar) { <Thumbnail bar={bar}/> }
    </tabs.Tabs>
    <tabs.Panel id="bars" class="bar">
      <Roll/>
      <Reckoning/>
      <Legend/>
      <NoteNames/>
    </tabs.Panel>
  </section>
}

// Side by side, these show the whole march, with the pegged parts in color.
view Thumbnail(bar: Bar) {
  <span class="bar-name"><span class="word">"Bar "</span>"{bar + 1}"</span>
  <svg class="thumbnail" aria-hidden="true">
    for seat, part in library.game.march.parts key seat {
      <g class={part.instrument.name} class.pegged-part={library.game.stands.is_pegged(seat)}>
        for i, note in part.as_scored(bar) key i { <Tail note={note} scale={thumbnail_scale}/> }
      </g>
    }
  </svg>
}

view Reckoning() {
  live accounted = session.heard.size - session.left.size
  live unheard = session.unheard.size.with_noun("guessed note wasn't", "guessed notes weren't")

  <p class="reckoning" role="status">
    if session.shown_cue is not none {
      <span class="key-accounted">"{@accounted} of {session.heard.size} notes accounted for."</span>
      " "
      <span class="key-unheard">"{@unheard} heard."</span>
    }
  </p>
}

view Legend() {
  <div class="legend">
    <p class="caption">
      "Bar {session.bar + 1}: {words.players(library.game, session.compared)}"
      if session.shown_cue is some(cue)
          and session.shown_turn is some(turn)
          and library.game.has_moved_since(turn, cue.seats) {
        <em>", before pages moved"</em>
      }
    </p>
    <div class="listening">
      <button class="small" disabled={session.shown_cue is none} on.click={session.replay_cue()}>
        <i class="key-heard"></i>"Hear the cue"
      </button>
      <button class="small" on.click={session.play_score()}>
        <i class="key-scored"></i>"Hear the score"
      </button>
      <button
        class="small hear-guess"
        disabled={session.guess.is_empty()}
        on.click={session.play_guess()}
      >
        "Hear my guess"
      </button>
      <button
        class="small hear-left"
        disabled={session.left.is_empty()}
        on.click={session.play_left()}
      >
        "Hear what's left"
      </button>
    </div>
  </div>
}

// The picture names a note only under a mouse.
view NoteNames() {
  <details>
    <summary>"Name the notes heard"</summary>
    if session.heard.is_empty() {
      <p>"No cue is on show."</p>
    } else {
      <p>{words.note_labels(session.heard)}</p>
    }
    <Named label="My guess" tones={session.guess}/>
    <Named label="Guessed but not heard" tones={session.unheard}/>
    <Named label="What's left" tones={session.left}/>
    <Named label="The tracing" tones={session.traced_tones}/>
    <Named
      label="The score"
      tones={blend.scored(session.compared, session.bar, library.game.march)}
    />
  </details>
}

view Named(label: Str, tones: [Tone]) {
  if not tones.is_empty() {
    <p class="named"><b>"{label}: "</b>{words.note_labels(tones)}</p>
  }
}
