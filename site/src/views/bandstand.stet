// The band, whose musicians can be chosen for a cue and whose pages can be swapped.
import ../hand { PageButton }
import ../library
import ../playback
import ../rules/instrument { Instrument }
import ../session
import ../words
import ./figures { Figure }
import ./marks { Marks }
import ./park { Park }

pub view Bandstand() {
  live pressing = hand.presses(library.game, on.swap: session.swap(value.0, value.1))

  <section class="bandstand" aria-label="The band" class.dragging={@pressing.carried is not none}>
    <Park is_windy={not library.game.is_finished()}/>
    <div class="seats" style.--seats={library.game.size()}>
      for seat in 0..library.game.size() {
        <div id="seat-{seat}" class="seat {library.game.instrument(seat).name}">
          <Musician seat={seat}/>
          <Stand seat={seat} pressing={@pressing}/>
          if library.game.is_stray(seat) { <Marks seat={seat}/> }
        </div>
      }
    </div>
    if library.game.is_finished() and session.is_performing { <Confetti/> }
  </section>
  if @pressing.carried is some(point) {
    <span class="sheet carried" aria-hidden="true" style.left="{point.x}px" style.top="{point.y}px">
      "?"
    </span>
  }
}

view Confetti() {
  <div class="confetti" aria-hidden="true">
    for i in 0..40 {
      <i
        class={Instrument.all[i % Instrument.all.size].name}
        style.left="{i * 5 / 2}%"
        style.animation-delay="{i * 1370 % 3000}ms"
      ></i>
    }
  </div>
}

view Musician(seat: Int) {
  live instrument = library.game.instrument(seat)
  live is_chosen = session.group.has(seat)

  // Players bob to the beat and not to their own notes, which would give their pages away.
  live is_playing = playback.piece is some(:cue | :taste | :march) and session.compared.has(seat)
  live is_bobbing = @is_playing and playback.position is some(now) and now.step % 4 < 2

  <button
    class="plain musician"
    aria-label="{@instrument.label} {words.signed(@instrument.shift)}"
    aria-pressed={@is_chosen}
    on.click={session.toggle_musician(seat)}
  >
    <span class="figure" class.bobbing={@is_bobbing}>
      <Figure
        instrument={@instrument}
        is_ready={@is_chosen or @is_playing}
        is_content={library.game.stands.is_pegged(seat)}
      />
    </span>
    <span class="plate">"{@instrument.label} "<b>{words.signed(@instrument.shift)}</b></span>
  </button>
}

view Stand(seat: Int, pressing: hand.presses) {
  live is_pegged = library.game.stands.is_pegged(seat)
  live holder = library.game.instrument(seat).label
  live names = library.pencil.names_on(library.game, seat)

  <PageButton
    pressing={pressing}
    seat={seat}
    class="plain stand"
    aria-label={if @is_pegged { "{@holder}'s page, pegged" } else { "Page on {@holder}'s stand" }}
    aria-description={if @names.is_empty() { none } else { words.marks(library.game, @names) }}
    disabled={@is_pegged}
  >
    // A new key makes a new element, which flies in from where the page last was.
    <span
      class="sheet"
      class.pegged={@is_pegged}
      key={library.game.stands.pages[seat]}
      style.--from={flight(seat)}
    >
      if @is_pegged { "♪" } else { "?" }
    </span>
  </PageButton>
}

// How many seats away this seat's page came from. The gust brings them all from off to the left.
fn flight(seat: Int) -> Int {
  some(:swap(swap)) = library.game.turns.last() else return -seat - 2
  if seat == swap.a { swap.b - seat } else if seat == swap.b { swap.a - seat } else { 0 }
}
