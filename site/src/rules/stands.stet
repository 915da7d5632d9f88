// Who holds which page. A `page` is always numbered by its owner's seat, so page 2 belongs in seat
// 2. There it's pegged, and on any other stand it's stray.
import random { Rng }

// `pages` has the one page that's on each seat's stand.
pub type Stands { pub readonly pages: List<Int> }
  // Every page is one of the band's, no two musicians share one, and none is lost.
  claim every page in @pages { 0 <= page < @pages.size }
  claim every a in 0..@pages.size {
    every b in 0..a { @pages[a] != @pages[b] }
  }
  claim every page in 0..@pages.size { @pages.has(page) }

pub fn Stands.in_order(count: Size) -> Stands {
  claim result.pages.size == count
  claim every seat in 0..count { result.pages[seat] == seat }

  Stands { pages: List.filled_by(count, seat => seat) }
}

// The stands after a gust, which leaves nobody with their own page.
pub fn Stands.scattered(count: Size, edit rng: Rng) -> Stands {
  require count >= 2
  claim result.pages.size == count
  claim every seat in 0..count { result.pages[seat] != seat }

  var stands = Stands.in_order(count)
  while not stands.pegged_seats().is_empty() {
    for seat in 1..count { stands.swap(seat, rng.below(seat + 1)) }
  }

  stands
}

pub fn Stands.swap(edit self, a: Int, b: Int) {
  require 0 <= a < @pages.size and 0 <= b < @pages.size
  claim @pages.size == old @pages.size
  claim @pages[a] == old @pages[b] and @pages[b] == old @pages[a]
  claim every seat in 0..@pages.size {
    seat == a or seat == b or @pages[seat] == (old @pages)[seat]
  }

  @pages.swap(a, b)
}

pub fn Stands.is_pegged(self, seat: Int) -> Bool { @pages.get(seat) == seat }

pub fn Stands.pegged_seats(self) -> List<Int> {
  claim result == range_list(0, @pages.size).filter(seat => @pages[seat] == seat)

  List.filled_by(@pages.size, seat => seat).filter(seat => @is_pegged(seat))
}
