// What a press on a page does, and which page is in the player's hand.
//
// A click, a tap or a key picks a page up, and one on a second page swaps the two. A mouse can also
// drag a page to another seat. But a click that slips is still a click.
import page
import extra/sortable/dragging { Point }
import ./rules/game { Game }

// A press that's let go within this many pixels of where it began is a click.
pub const click_reach = 16

// Which seat's page was pressed, and where.
data Press { seat: Int, start: Point }

// A drag may turn out to be a click, so it only hides the page that was picked up before.
var picked: Int? = none
var dragged: Press? = none

// The seat whose page is in hand.
pub live lifted: Int? = if @dragged is some(press) { press.seat } else { @picked }

pub fn put_down() {
  @picked = none
  @dragged = none
}

// Turns the presses on one band's pages into swaps. Whoever hears `on.swap` puts the page down.
pub helper presses(game: Game, on.swap: (Int, Int)) {
  // The browser follows only some drags with a click, so it's the drop that counts.
  var was_dragged = false
  live drag = dragging.drag<Press>(on.lift: lift(value), on.drop: drop(), on.cancel: put_down())

  // Where a page that's being dragged is.
  pub live carried: Point? = if @drag.is_lifted { @drag.pointer } else { none }

  pub fn begin(seat: Int, event: PointerEvent) {
    @was_dragged = false

    // A finger's drag can't be told from a swipe, which has to scroll.
    if event.touch or not game.is_stray(seat) { return }
    start = Point { x: event.client_x, y: event.client_y }
    @drag.begin(Press { seat, start }, event.handle, on_handle: true)
  }

  pub fn click(seat: Int, event: PointerEvent) {
    is_by_key = event.click_count == 0
    if is_by_key or not @was_dragged { pick(seat) }
    @was_dragged = false
  }

  fn lift(press: Press) {
    @was_dragged = true
    @dragged = press
  }

  fn drop() {
    press = @dragged else return
    target = landing(press, @drag.pointer, game.seats())
    @dragged = none
    match target {
      some(seat) if seat == press.seat => pick(seat)
      some(seat) => on.swap((press.seat, seat))
      none => put_down()
    }
  }

  fn pick(seat: Int) {
    match @picked {
      none => @picked = seat
      some(first) => on.swap((first, seat))
    }
  }
}

// The seat at which a drag ends. That's its own if it has barely moved, or is let go on its page.
// Any part of another seat will do.
fn landing(press: Press, end: Point, seats: [Int]) -> Int? {
  if (end.x - press.start.x).hypot(end.y - press.start.y) <= F64(click_reach) { return press.seat }
  seats.first_where(seat => if seat == press.seat {
    is_over("#seat-{seat} .stand", end) or is_over("#seat-{seat} .sheet", end)
  } else {
    is_over("#seat-{seat}", end)
  })
}

fn is_over(selector: Str, point: Point) -> Bool {
  box = page.rect(selector) else return false
  box.x <= point.x < box.x + box.width and box.y <= point.y < box.y + box.height
}

// The button that takes the presses on a seat's page. Hearing moves makes it keep the pointer, so
// it gets the click even if that slips off its edge, by too little to become a drag.
pub view PageButton(pressing: presses, seat: Int, children: view(), ...button) {
  <button
    aria-pressed={@lifted == seat}
    on.pointerdown={pressing.begin(seat, event)}
    on.pointermove={}
    on.click={pressing.click(seat, event)}
    ...
  >
    children()
  </button>
}
