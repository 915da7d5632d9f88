// Every part's shape in the chosen bar. Picking one puts it on the tracing paper.
import icons { Icon }
import ../library
import ../session
import ./plot { Contour, Scale }

// How many semitones a card shows above and below the middle of its part.
const card_reach = 9

pub view Score() {
  <section class="panel score">
    <h2>"The score, bar {session.bar + 1}"</h2>
    <div class="parts">
      for page in library.game.seats() { <PartCard page={page}/> }
    </div>
  </section>
}

view PartCard(page: Int) {
  live part = library.game.march.parts[page]
  live line = @part.as_scored(session.bar)
  live is_pegged = library.game.stands.is_pegged(page)

  <button
    class="plain part {@part.instrument.name}"
    aria-label="Trace the {@part.instrument.label} part"
    aria-pressed={session.tracing?.page == page}
    disabled={@is_pegged}
    on.click={session.toggle_tracing(page)}
  >
    <span>
      {@part.instrument.label}
      if @is_pegged { <Icon name={icons.check}/> }
    </span>
    <svg class="shape" aria-hidden="true">
      <Contour notes={@line} scale={Scale.around(@line, card_reach)} head_radius={3.0}/>
    </svg>
  </button>
}
