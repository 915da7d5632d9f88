// Tracing paper: one page's line, which the player slides up and down over a blend. It goes only by
// the score and by what was heard, and never by who really holds the page.
import ./blend { Tone }
import ./game { Cue, Game, look_alike, pages_move_alike }
import ./march { Bar, March }
import ./notes { Note, shifted, sound_alike }
import ./pencil { Pencil, can_mark, marks_give_nothing_away, may_bear, owner_is_never_ruled_out }

// `shift` is how far above its written notes the page is being tried.
pub data Tracing { page: Int, shift: Int }

// A tracing starts out where the score has its part.
pub fn Tracing.of(page: Int, march: March) -> Tracing {
  Tracing { page, shift: march.parts[page].instrument.shift }
}

// It can't go further than any instrument in the band could take it.
pub fn Tracing.slide_to(edit self, shift: Int, march: March) {
  (lowest, highest) = march.shift_range()
  @shift = shift.clamp(lowest, highest)
}

pub fn Tracing.notes(self, bar: Bar, march: March) -> List<Note> {
  shifted(march.parts[@page].bars[bar], @shift)
}

// A tracing is nobody's, so it's heard in the soft tone.
pub fn Tracing.tones(self, bar: Bar, march: March) -> List<Tone> {
  claim notes.is_shift_of(march.parts[@page].bars[bar], result.map(tone => tone.note), @shift)
  claim every tone in result { tone.voice is none }

  @notes(bar, march).map(note => Tone { note, voice: none })
}

// A tone in someone's own voice is accounted for, so it can't be from a stray page.
pub fn is_in_blend(note: Note, tones: [Tone]) -> Bool { tones.has(Tone { note, voice: none }) }

// How many of a tracing's notes are in a cue's blend, out of all that it has in that bar.
pub data Fit { count: Int, out_of: Int }

pub fn Fit.is_whole(self) -> Bool { @count == @out_of }

fn Tracing.fit(self, cue: Cue, march: March) -> Fit {
  line = @notes(cue.bar, march)
  Fit { count: line.count(note => is_in_blend(note, cue.tones)), out_of: line.size }
}

// Those of these seats whose page at that turn is still stray, and so are worth trying as readers.
pub fn suspects(seats: [Int], game: Game, turn: Int) -> List<Int> {
  seats.filter(seat => game.is_stray(game.follow_page(seat, turn)))
}

// Those of these seats that would sound the page where it now lies.
fn Tracing.readers(self, seats: [Int], march: March) -> List<Int> {
  seats.filter(seat => march.parts[seat].instrument.shift == @shift)
}

// Why a tracing that fits may still mislead.
pub type Doubt = same_shape(pages: List<Int>) | coincidence | same_shift(seats: List<Int>)

// `reader` may have played the traced part, from the page that `holder` has now. The player is
// offered a swap that sends it to that part's stand, unless it has already been there.
pub data Lead { reader: Int, holder: Int, is_offered: Bool }

// All that the tracing paper says of a cue. Only a stray part that fits has doubts or leads.
pub data Finding { fit: Fit, doubts: List<Doubt> = [], leads: List<Lead> = [] }

// There's a finding for any turn that was a cue.
pub fn Tracing.finding(self, game: Game, turn: Int) -> Finding? {
  // No offer sends a pegged page anywhere, or any page to a stand where it has been.
  claim if result is some(finding) {
    every lead in finding.leads {
      if lead.is_offered { may_bear(game, lead.holder, @page) }
    }
  }

  cue = try game.cue_at(turn)
  fit = @fit(cue, game.march)
  if not game.is_stray(@page) or not fit.is_whole() { return Finding { fit } }
  leads = @readers(cue.seats, game.march).filter_map(reader => @lead(reader, game, turn))

  var doubts = List<Doubt>()
  lookalikes = game.seats().filter(page => @could_be(page, cue, game, turn))
  if not lookalikes.is_empty() {
    doubts.push(:same_shape(lookalikes))
  } else if @could_be_coincidence(cue, game, turn) {
    doubts.push(:coincidence)
  }

  if leads.size > 1 { doubts.push(:same_shift(leads.map(lead => lead.reader))) }
  Finding { fit, doubts, leads }
}

// Follows the page that this seat held at that turn.
fn Tracing.lead(self, reader: Int, game: Game, turn: Int) -> Lead? {
  require 0 <= reader < game.size() and 0 <= turn <= game.turns.size and game.is_stray(@page)
  spec held = game.history[turn].pages[reader]

  // There's no lead if that page is now pegged, or is on the traced part's stand. It's plainly not
  // the traced page then, and there's no swap to offer or to hold back.
  claim (result is none) == (game.stands.pages[held] == held or game.stands.pages[@page] == held)
  claim if result is some(lead) {
    lead.reader == reader and game.stands.pages.get(lead.holder) == held
  }

  // No page is sent to a stand where it has been, and no other stray page is held back.
  claim (result is some(lead) and lead.is_offered)
    == (game.stands.pages[held] != held
      and every stood in game.history { stood.pages[@page] != held })

  // The swap that would peg the traced page is always offered.
  claim if held == @page { result is some(lead) and lead.is_offered }

  holder = game.follow_page(reader, turn)
  if not game.is_stray(holder) or holder == @page { return none }
  proof owner_is_never_ruled_out(game, holder)
  Lead { reader, holder, is_offered: can_mark(game, holder, @page) }
}

// What's offered doesn't depend on whose the stray pages are.
pub proof fn offers_give_nothing_away(
  traced: Tracing,
  reader: Int,
  one: Game,
  other: Game,
  turn: Int,
) {
  require look_alike(one, other) and one.is_stray(traced.page)
  require 0 <= reader < one.size() and 0 <= turn <= one.turns.size
  claim traced.lead(reader, one, turn) == traced.lead(reader, other, turn)

  pages_move_alike(one, other, turn)
  marks_give_nothing_away(Pencil(), one, other, one.follow_page(reader, turn))
}

// A page that has been pegged since the cue is still in that cue's blend, at its reader's shift.
fn Tracing.could_be(self, page: Int, cue: Cue, game: Game, turn: Int) -> Bool {
  was_played_here = @readers(cue.seats, game.march)
    .any(seat => seat != page and game.follow_page(seat, turn) == page)
  page != @page
    and (game.is_stray(page) or was_played_here)
    and sound_alike(game.march.parts[page].bars[cue.bar], @notes(cue.bar, game.march))
}

// Whether each of its notes is also in some other tracing that fits.
fn Tracing.could_be_coincidence(self, cue: Cue, game: Game, turn: Int) -> Bool {
  explained = cue.seats
    .flat_map(seat => possible_readings(seat, game, turn))
    .filter(other => other != self and other.fit(cue, game.march).is_whole())
    .flat_map(other => other.notes(cue.bar, game.march))
  @notes(cue.bar, game.march).all(note => explained.has(note))
}

// The stray pages that a seat may have played at a turn, going by the swaps and the pegs.
fn possible_readings(seat: Int, game: Game, turn: Int) -> List<Tracing> {
  holder = game.follow_page(seat, turn)
  pages: List<Int> = if game.is_stray(holder) {
    game.seats().filter(page => page != holder and game.is_stray(page))
  } else {
    [holder]
  }

  shift = game.instrument(seat).shift
  pages.filter(page => page != seat).map(page => Tracing { page, shift })
}
