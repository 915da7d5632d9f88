// The tracing paper's controls, and what the player may conclude from how well it fits.
import icons { Icon }
import ../library
import ../rules/tracing { Doubt, Finding, Lead, Tracing, suspects }
import ../session
import ../words

fn name(seat: Int) -> Text { library.game.instrument(seat).label }

fn names(seats: [Int]) -> Text { words.players(library.game, seats) }

fn warning(doubt: Doubt) -> Text {
  match doubt {
    :same_shape(pages) => "Careful: it has the same shape as {names(pages)} in this bar."
    :coincidence => "Careful: these notes could all be from other pages. Try another bar."
    :same_shift(seats) => "{names(seats)} share this shift, so cue them apart to be sure."
  }
}

pub view Tracer() {
  <section class="panel tracer" tabindex="-1">
    <header>
      <h2>"Tracing paper"</h2>
      <button
        class="small hear-tracing"
        disabled={session.tracing is none}
        on.click={session.play_tracing()}
      >
        "Hear the tracing"
      </button>
    </header>
    if session.tracing is some(traced) {
      <Readers traced={traced}/>
      if session.shown_turn is some(turn) and traced.finding(library.game, turn) is some(finding) {
        <Verdict finding={finding} owner={traced.page}/>
      } else {
        <p class="muted">"Cue this bar to have something to match it with."</p>
      }
    } else if library.game.is_finished() {
      <p class="muted">"Every page is home, so there's nothing left to trace."</p>
    } else {
      <p class="muted">
        "A stray page keeps its shape, and only moves up or down. Pick a part from the score, "
        "and slide it over what you heard."
      </p>
    }
  </section>
}

view Readers(traced: Tracing) {
  live shifts = library.game.march.shift_range()

  // With no cue on show, everyone is taken to read the page that they have now.
  live turn = session.shown_turn else library.game.turns.size

  <p>"The {name(traced.page)} page, if it were read by:"</p>
  <div class="readers">
    for seat in suspects(session.compared, library.game, @turn) {
      reader = library.game.instrument(seat)
      <button
        class="small {reader.name}"
        aria-label="Read by {reader.label}"
        aria-pressed={reader.shift == traced.shift}
        on.click={session.slide_tracing(reader.shift)}
      >
        "{reader.label} "<span>{words.signed(reader.shift)}</span>
      </button>
    }
  </div>
  <div class="slider">
    <input
      type="range"
      aria-label="Shift in semitones"
      min={@shifts.0}
      max={@shifts.1}
      value={traced.shift}
      on.input={session.slide_tracing(value)}
    />
    <b class="shift">{words.signed(traced.shift)}</b>
  </div>
}

view Verdict(finding: Finding, owner: Int) {
  <p class="verdict" role="status" class.fits={finding.fit.is_whole()}>
    "{finding.fit.count} of {finding.fit.out_of} notes fit."
  </p>
  for i, doubt in finding.doubts key i { <p class="caution">{warning(doubt)}</p> }
  for lead in finding.leads key lead.reader {
    Lead { reader, holder, is_offered } = lead
    if holder != reader {
      <p class="moved">"What the {name(reader)} played has since gone to the {name(holder)}."</p>
    }
    if is_offered {
      <Offer holder={holder} owner={owner}/>
    } else {
      <p class="muted">"{name(holder)}'s page has already been on the {name(owner)}'s stand."</p>
    }
  }
}

view Offer(holder: Int, owner: Int) {
  live is_marked = library.pencil.has(library.game, holder, owner)

  <div class="choices">
    <button class="small offer" on.click={session.swap(holder, owner)}>
      <Icon name={icons.arrow_left_right}/>"Swap {name(holder)} and {name(owner)}"
    </button>
    <button
      class="small pencil"
      aria-description="{name(owner)} on {name(holder)}'s page"
      on.click={library.set_mark(holder, owner, true)}
    >
      <Icon name={if @is_marked { icons.check } else { icons.pencil }}/>"Pencil it in"
    </button>
  </div>
}
