// The game that's being played, and what the player has picked out in it.
import ./rules/game { Game }

pub var game = Game(:breeze, 4)

// The seats that the next cue is for, in order.
pub var group: List<Int> = []

// The seat whose page has been picked up, to be swapped.
pub var lifted: Int? = none

pub fn toggle_musician(seat: Int) {
  if @group.has(seat) {
    @group.retain(other => other != seat)
  } else {
    @group = (@group + [seat]).sorted()
  }
}

// The first page that's touched is picked up, and the second is swapped with it.
pub fn touch_page(seat: Int) {
  match @lifted {
    none => @lifted = seat
    some(first) => swap(first, seat)
  }
}

pub fn put_page_down() { @lifted = none }

pub fn swap(a: Int, b: Int) {
  put_page_down()
  @game.swap(a, b) catch :not_two_loose_pages { return }
}
