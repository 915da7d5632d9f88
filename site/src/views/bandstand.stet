// The band, whose musicians can be chosen for a cue and whose pages can be swapped.
import page
import extra/sortable/dragging
import ../playback
import ../rules/instrument { Instrument }
import ../session
import ../words
import ./figures { Figure }
import ./park { Park }

fn seat_at(point: dragging.Point) -> Int? {
  session.game.seats().first_where(seat => {
    box = page.rect("#seat-{seat}") else return false
    box.x <= point.x < box.x + box.width and box.y <= point.y < box.y + box.height
  })
}

fn drop_page(point: dragging.Point) {
  if session.lifted is some(from) and seat_at(point) is some(to) { session.swap(from, to) }
  session.put_page_down()
}

pub view Bandstand() {
  live drag = dragging.drag<Int>(
    on.lift: session.lift_page(value),
    on.drop: drop(),
    on.cancel: session.put_page_down(),
  )

  fn drop() { drop_page(@drag.pointer) }

  <section class="bandstand" aria-label="The band" class.dragging={@drag.is_lifted}>
    <Park is_windy={not session.game.is_finished()}/>
    <div class="seats" style.--seats={session.game.size()}>
      for seat in 0..session.game.size() {
        <div id="seat-{seat}" class="seat {session.game.instrument(seat).name}">
          <Musician seat={seat}/>
          <Stand
            seat={seat}
            on.pointerdown={
              if session.game.is_loose(seat) { @drag.begin(seat, event.handle, on_handle: true) }
            }
          />
        </div>
      }
    </div>
    if session.game.is_finished() and session.is_performing { <Confetti/> }
  </section>
  if @drag.is_lifted {
    <span
      class="sheet carried"
      aria-hidden="true"
      style.left="{@drag.pointer.x}px"
      style.top="{@drag.pointer.y}px"
    >
      "?"
    </span>
  }
}

view Confetti() {
  <div class="confetti" aria-hidden="true">
    for i in 0..40 {
      <i
        class={Instrument.all[i % Instrument.all.size].name}
        style.left="{i * 5 / 2}%"
        style.animation-delay="{i * 1370 % 3000}ms"
      ></i>
    }
  </div>
}

view Musician(seat: Int) {
  live instrument = session.game.instrument(seat)
  live is_chosen = session.group.has(seat)

  // Players bob to the beat and not to their own notes, which would give their pages away.
  live is_playing = playback.piece is some(:cue | :taste | :march) and session.compared.has(seat)
  live is_bobbing = @is_playing and playback.position is some(now) and now.step % 4 < 2

  <button
    class="plain musician"
    aria-label="{@instrument.label} {words.signed(@instrument.shift)}"
    aria-pressed={@is_chosen}
    on.click={session.toggle_musician(seat)}
  >
    <span class="figure" class.bobbing={@is_bobbing}>
      <Figure
        instrument={@instrument}
        is_ready={@is_chosen or @is_playing}
        is_content={session.game.stands.is_home(seat)}
      />
    </span>
    <span class="plate">"{@instrument.label} "<b>{words.signed(@instrument.shift)}</b></span>
  </button>
}

view Stand(seat: Int, ...button) {
  live is_pegged = session.game.stands.is_home(seat)
  live name = session.game.instrument(seat).label

  <button
    class="plain stand"
    aria-label={if @is_pegged { "{@name}'s page, pegged" } else { "Page on {@name}'s stand" }}
    aria-pressed={session.lifted == seat}
    disabled={@is_pegged}
    on.click={session.touch_page(seat)}
    ...
  >
    // A new key makes a new element, which flies in from where the page last was.
    <span
      class="sheet"
      class.pegged={@is_pegged}
      key={session.game.stands.pages[seat]}
      style.--from={flight(seat)}
    >
      if @is_pegged { "♪" } else { "?" }
    </span>
  </button>
}

// How many seats away this seat's page came from. The gust brings them all from off to the left.
fn flight(seat: Int) -> Int {
  some(:swap(swap)) = session.game.turns.last() else return -seat - 2
  if seat == swap.a { swap.b - seat } else if seat == swap.b { swap.a - seat } else { 0 }
}
