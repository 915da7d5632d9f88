// The tally, and every turn so far, with the latest first.
import icons { Icon }
import ../library
import ../rules/game { Cue, Swap, points_per_miss }
import ../session
import ../words

pub view Notebook() {
  <section class="panel notebook">
    <header>
      <h2>"Notebook"</h2>
      <p class="tally">
        <b>{library.game.points().with_noun("point", "points")}</b>" · par {library.game.wind.par}"
      </p>
    </header>
    if library.game.turns.is_empty() {
      <p class="muted">
        "A cue costs 1 point, however many play. A swap that helps nobody costs "
        "{points_per_miss}. Stay within par for three stars."
      </p>
    } else {
      <ol reversed>
        for at in reverse 0..library.game.turns.size {
          <li>
            match library.game.turns[at] {
              :cue(cue) => <CueEntry at={at} cue={cue}/>
              :swap(swap) => <SwapEntry swap={swap}/>
            }
          </li>
        }
      </ol>
    }
  </section>
}

view CueEntry(at: Int, cue: Cue) {
  <button
    class="plain entry"
    aria-pressed={session.shown_turn == at}
    on.click={session.recall_cue(at)}
  >
    <Icon name={icons.play}/>
    <span>"Bar {cue.bar + 1}: {words.players(library.game, cue.seats)}"</span>
  </button>
}

view SwapEntry(swap: Swap) {
  <p class="entry">
    <Icon name={icons.arrow_left_right}/>
    <span>
      "{words.players(library.game, [swap.a, swap.b])}: "
      match swap.outcome {
        :pegged([seat]) => <b class="success">"{library.game.instrument(seat).label} pegged"</b>
        :pegged(_) => <b class="success">"both pegged"</b>
        :missed => <b class="danger">"a miss"</b>
        :reversed => "swapped back"
      }
    </span>
  </p>
}
