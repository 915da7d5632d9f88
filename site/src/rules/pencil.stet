// Pencil marks, which say whose the player thinks that each stray page may be.
import json { Json }
import ./game { Game, grows_into, histories_agree, look_alike, pages_move_alike, pegs_hold }

// A mark knows its page by the seat where the gust left it, and so travels with it through every
// swap. The page's own number would say whose it is. `name` is a musician's seat.
pub data Mark { landed_at: Int, name: Int }

pub type Strokes = Int where it >= 0

// `strokes` counts the player's changes.
pub data Pencil { marks: List<Mark>, strokes: Strokes }

// Saves have always spelled `landed_at` in this way.
Mark is Json { landed_at as "page" }
Pencil is Json

pub fn Pencil.new() -> Pencil { Pencil { marks: [], strokes: 0 } }

// Whether a copy that arrives, from a tab to the save or from the save to a tab, takes the place of
// the one that's there. It wins a tie, so two tabs that have each made one change both end up with
// the one that was saved last, and a change still counts when `strokes` can go no higher.
pub fn Pencil.replaces(self, held: Pencil) -> Bool { @strokes >= held.strokes }

// Whether the page that's on this seat's stand may bear this name.
pub spec fn may_bear(game: Game, seat: Int, name: Int) -> Bool {
  pages = game.stands.pages
  0 <= seat < pages.size
    and 0 <= name < pages.size
    and pages[seat] != seat
    and pages[name] != name
    and every stood in game.history { stood.pages[name] != pages[seat] }
}

// Whether the page that's on this seat's stand bears this name.
pub spec fn Pencil.bears(self, game: Game, seat: Int, name: Int) -> Bool {
  may_bear(game, seat, name) and any mark in @marks {
    mark.name == name and game.history[0].pages.get(mark.landed_at) == game.stands.pages[seat]
  }
}

pub fn can_mark(game: Game, seat: Int, name: Int) -> Bool {
  claim result == may_bear(game, seat, name)

  game.is_stray(seat) and game.is_stray(name) and not game.trail(seat).has(name)
}

// The rules never rule out the right answer.
pub proof fn owner_is_never_ruled_out(game: Game, seat: Int) {
  require game.is_stray(seat)
  claim may_bear(game, seat, game.stands.pages[seat])

  prove every turn in 0..game.history.size {
    game.history[turn].pages[game.stands.pages[seat]] != game.stands.pages[seat]
  } by {
    pegs_hold(game, turn)
  }
}

// The names that can be penciled on this seat's page, in the band's order.
pub fn offered(game: Game, seat: Int) -> List<Int> {
  claim result == range_list(0, game.size()).filter(name => may_bear(game, seat, name))

  game.seats().filter(name => can_mark(game, seat, name))
}

// A name that's ruled out stays ruled out, so leaving it out here rubs it out for good.
pub fn Pencil.has(self, game: Game, seat: Int, name: Int) -> Bool {
  claim result == @bears(game, seat, name)

  game.is_stray(seat)
    and @marks.any(mark => mark.name == name and mark.landed_at == game.trail(seat)[0])
    and can_mark(game, seat, name)
}

pub fn Pencil.names_on(self, game: Game, seat: Int) -> List<Int> {
  claim result == range_list(0, game.size()).filter(name => @bears(game, seat, name))

  game.seats().filter(name => @has(game, seat, name))
}

// Pencils a name in on this seat's page, or rubs it out.
pub fn Pencil.set(edit self, game: Game, seat: Int, name: Int, is_marked: Bool) {
  require 0 <= seat < game.size()
  claim @bears(game, seat, name) == (is_marked and may_bear(game, seat, name))
  claim every other_seat: Int {
    every other_name: Int {
      (other_seat == seat and other_name == name)
        or @bears(game, other_seat, other_name) == (old self).bears(game, other_seat, other_name)
    }
  }

  mark = Mark { landed_at: game.trail(seat)[0], name }
  @marks.retain(other => other != mark)
  if is_marked and can_mark(game, seat, name) { @marks.push(mark) }

  // Only a damaged save has a count that can't go up.
  @strokes = @strokes.checked_add(1) else @strokes
}

// Just the marks that are on this game's pages.
pub fn Pencil.tidied(self, game: Game) -> Pencil {
  claim result.strokes == @strokes
  claim every seat: Int {
    every name: Int { result.bears(game, seat, name) == @bears(game, seat, name) }
  }

  marks = @marks.filter(mark => {
    0 <= mark.landed_at < game.size()
      and can_mark(game, game.follow_page(mark.landed_at, 0), mark.name)
  })

  Pencil { ..self, marks }
}

// Whatever is played in between, a page keeps just those of its marks that it may still bear.
pub proof fn marks_travel(pencil: Pencil, early: Game, late: Game, from: Int, to: Int, name: Int) {
  require grows_into(early, late)
  require 0 <= from < early.size() and late.stands.pages.get(to) == early.stands.pages[from]
  claim pencil.bears(late, to, name)
    == (pencil.bears(early, from, name) and may_bear(late, to, name))

  proof pegs_hold(late, early.turns.size)
  prove every turn in 0..early.history.size { early.history[turn] == late.history[turn] } by {
    histories_agree(early, late, turn)
  }
}

// What's offered and what's shown don't depend on whose the stray pages are.
pub proof fn marks_give_nothing_away(pencil: Pencil, one: Game, other: Game, seat: Int) {
  require look_alike(one, other) and 0 <= seat < one.size()
  claim every name: Int {
    may_bear(one, seat, name) == may_bear(other, seat, name)
      and pencil.bears(one, seat, name) == pencil.bears(other, seat, name)
  }

  prove every turn in 0..one.history.size {
    every from in 0..one.size() {
      (one.history[turn].pages[from] == one.stands.pages[seat])
        == (other.history[turn].pages[from] == other.stands.pages[seat])
    }
  } by {
    pages_move_alike(one, other, turn)
  }
}
