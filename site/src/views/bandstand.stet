// The band, whose musicians can be chosen for a cue and whose pages can be swapped.
import page
import extra/sortable/dragging
import ../playback
import ../rules/instrument { Instrument }
import ../session
import ../words
import ./figures { Figure }
import ./marks { Marks }
import ./park { Park }

// A press that's let go within this many pixels of where it began is a click.
pub const click_reach = 16

fn is_within_reach(from: dragging.Point, to: dragging.Point) -> Bool {
  (to.x - from.x).hypot(to.y - from.y) <= F64(click_reach)
}

fn is_over(selector: Str, point: dragging.Point) -> Bool {
  box = page.rect(selector) else return false
  box.x <= point.x < box.x + box.width and box.y <= point.y < box.y + box.height
}

// Any part of another seat will do, but the one that a page came from needs it let go on the page.
fn takes_drop(seat: Int, point: dragging.Point) -> Bool {
  if session.lifted != seat { return is_over("#seat-{seat}", point) }
  is_over("#seat-{seat} .stand", point) or is_over("#seat-{seat} .sheet", point)
}

pub view Bandstand() {
  // The browser follows only some drags with a click, so it's the drop that counts.
  var was_dragged = false
  var pressed_at = dragging.Point { x: 0.0, y: 0.0 }
  live drag =
    dragging.drag<Int>(on.lift: lift(value), on.drop: drop(), on.cancel: session.put_page_down())

  fn press(seat: Int, event: PointerEvent) {
    @was_dragged = false

    // A finger's drag can't be told from a swipe, which has to scroll.
    if event.touch or not session.game.is_stray(seat) { return }
    @pressed_at = dragging.Point { x: event.client_x, y: event.client_y }
    @drag.begin(seat, event.handle, on_handle: true)
  }

  fn lift(seat: Int) {
    @was_dragged = true
    session.drag_page(seat)
  }

  fn drop() {
    target = if is_within_reach(@pressed_at, @drag.pointer) {
      session.lifted
    } else {
      session.game.seats().first_where(seat => takes_drop(seat, @drag.pointer))
    }

    match target {
      some(seat) => session.drop_page(seat)
      none => session.put_page_down()
    }
  }

  fn click(seat: Int, event: PointerEvent) {
    is_by_key = event.click_count == 0
    if is_by_key or not @was_dragged { session.touch_page(seat) }
    @was_dragged = false
  }

  <section class="bandstand" aria-label="The band" class.dragging={@drag.is_lifted}>
    <Park is_windy={not session.game.is_finished()}/>
    <div class="seats" style.--seats={session.game.size()}>
      for seat in 0..session.game.size() {
        <div id="seat-{seat}" class="seat {session.game.instrument(seat).name}">
          <Musician seat={seat}/>
          // Hearing moves makes a stand keep the pointer, and so a click that slips off its edge.
          <Stand
            seat={seat}
            on.pointerdown={press(seat, event)}
            on.pointermove={}
            on.click={click(seat, event)}
          />
          if session.game.is_stray(seat) { <Marks seat={seat}/> }
        </div>
      }
    </div>
    if session.game.is_finished() and session.is_performing { <Confetti/> }
  </section>
  if @drag.is_lifted {
    <span
      class="sheet carried"
      aria-hidden="true"
      style.left="{@drag.pointer.x}px"
      style.top="{@drag.pointer.y}px"
    >
      "?"
    </span>
  }
}

view Confetti() {
  <div class="confetti" aria-hidden="true">
    for i in 0..40 {
      <i
        class={Instrument.all[i % Instrument.all.size].name}
        style.left="{i * 5 / 2}%"
        style.animation-delay="{i * 1370 % 3000}ms"
      ></i>
    }
  </div>
}

view Musician(seat: Int) {
  live instrument = session.game.instrument(seat)
  live is_chosen = session.group.has(seat)

  // Players bob to the beat and not to their own notes, which would give their pages away.
  live is_playing = playback.piece is some(:cue | :taste | :march) and session.compared.has(seat)
  live is_bobbing = @is_playing and playback.position is some(now) and now.step % 4 < 2

  <button
    class="plain musician"
    aria-label="{@instrument.label} {words.signed(@instrument.shift)}"
    aria-pressed={@is_chosen}
    on.click={session.toggle_musician(seat)}
  >
    <span class="figure" class.bobbing={@is_bobbing}>
      <Figure
        instrument={@instrument}
        is_ready={@is_chosen or @is_playing}
        is_content={session.game.stands.is_pegged(seat)}
      />
    </span>
    <span class="plate">"{@instrument.label} "<b>{words.signed(@instrument.shift)}</b></span>
  </button>
}

view Stand(seat: Int, ...button) {
  live is_pegged = session.game.stands.is_pegged(seat)
  live holder = session.game.instrument(seat).label
  live names = session.pencil.names_on(session.game, seat)

  <button
    class="plain stand"
    aria-label={if @is_pegged { "{@holder}'s page, pegged" } else { "Page on {@holder}'s stand" }}
    aria-description={if @names.is_empty() { none } else { words.marks(session.game, @names) }}
    aria-pressed={session.lifted == seat}
    disabled={@is_pegged}
    ...
  >
    // A new key makes a new element, which flies in from where the page last was.
    <span
      class="sheet"
      class.pegged={@is_pegged}
      key={session.game.stands.pages[seat]}
      style.--from={flight(seat)}
    >
      if @is_pegged { "♪" } else { "?" }
    </span>
  </button>
}

// How many seats away this seat's page came from. The gust brings them all from off to the left.
fn flight(seat: Int) -> Int {
  some(:swap(swap)) = session.game.turns.last() else return -seat - 2
  if seat == swap.a { swap.b - seat } else if seat == swap.b { swap.a - seat } else { 0 }
}
