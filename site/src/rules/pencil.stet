// Pencil marks, which say whose the player thinks that each stray page may be.
import json { Json }
import ./game { Game }

// A page is known by the seat where the gust left it, so a mark travels with it through every swap
// and doesn't say whose it is. `name` is a musician's seat.
pub data Mark { page: Int, name: Int }

type Strokes = Int where it >= 0

// `strokes` counts the player's changes, and so says which of two copies is the newer.
pub data Pencil { marks: List<Mark>, strokes: Strokes }

Mark is Json
Pencil is Json

pub fn Pencil.new() -> Pencil { Pencil { marks: [], strokes: 0 } }

data Unread is Json { marks: List<json.RawJson>, strokes: json.RawJson? }

// What can be read of a saved pencil, since one damaged mark mustn't lose the others.
pub fn Pencil.salvaged(text: Str) -> Pencil? {
  unread = try json.try_decode<Unread>(text)
  strokes = if unread.strokes is some(count) { json.try_decode<Strokes>(count.text()) } else { none }
  marks = unread.marks.filter_map(mark => json.try_decode<Mark>(mark.text()))
  Pencil { marks, strokes: strokes else 0 }
}

// Whether the page that's on this seat's stand may bear this name.
pub spec fn may_bear(game: Game, seat: Int, name: Int) -> Bool {
  pages = game.stands.pages
  0 <= seat < pages.size
    and 0 <= name < pages.size
    and pages[seat] != seat
    and pages[name] != name
    and every stood in game.history { stood.pages[name] != pages[seat] }
}

// Whether the page that's on this seat's stand bears this name.
pub spec fn Pencil.bears(self, game: Game, seat: Int, name: Int) -> Bool {
  may_bear(game, seat, name) and any mark in @marks {
    mark.name == name and game.history[0].pages.get(mark.page) == game.stands.pages[seat]
  }
}

// The names that can be penciled on this seat's page, in the band's order.
pub fn offered(game: Game, seat: Int) -> List<Int> {
  claim result == range_list(0, game.size()).filter(name => may_bear(game, seat, name))

  // The rules never rule out the right answer.
  claim if game.is_loose(seat) { result.has(game.stands.pages[seat]) }

  if not game.is_loose(seat) { return [] }
  trail = game.trail(seat)
  game.seats().filter(name => game.is_loose(name) and not trail.has(name))
}

// A name that's ruled out stays ruled out, so leaving it out here rubs it out for good.
pub fn Pencil.names_on(self, game: Game, seat: Int) -> List<Int> {
  require 0 <= seat < game.size()
  claim result == range_list(0, game.size()).filter(name => @bears(game, seat, name))

  page = game.trail(seat)[0]
  offered(game, seat).filter(name => @marks.has(Mark { page, name }))
}

// Pencils a name in on this seat's page, or rubs it out.
pub fn Pencil.set(edit self, game: Game, seat: Int, name: Int, is_marked: Bool) {
  require 0 <= seat < game.size()
  claim @bears(game, seat, name) == (is_marked and may_bear(game, seat, name))
  claim every other_seat: Int {
    every other_name: Int {
      (other_seat == seat and other_name == name)
        or @bears(game, other_seat, other_name) == (old self).bears(game, other_seat, other_name)
    }
  }

  mark = Mark { page: game.trail(seat)[0], name }
  @marks.retain(other => other != mark)
  if is_marked and offered(game, seat).has(name) { @marks.push(mark) }

  // Only a damaged save has a count that can't go up.
  @strokes = @strokes.checked_add(1) else @strokes
}

// Just the marks that are on this game's pages.
pub fn Pencil.tidied(self, game: Game) -> Pencil {
  claim result.strokes == @strokes
  claim every seat: Int {
    every name: Int { result.bears(game, seat, name) == @bears(game, seat, name) }
  }

  marks = @marks.filter(mark => {
    0 <= mark.page < game.size() and offered(game, game.follow_page(mark.page, 0)).has(mark.name)
  })

  Pencil { ..self, marks }
}

// Whatever is played in between, a page keeps just those of its marks that it may still bear.
pub proof fn marks_travel(pencil: Pencil, early: Game, late: Game, from: Int, to: Int, name: Int) {
  require game.grows_into(early, late)
  require 0 <= from < early.size() and late.stands.pages.get(to) == early.stands.pages[from]
  claim pencil.bears(late, to, name)
    == (pencil.bears(early, from, name) and may_bear(late, to, name))
}
