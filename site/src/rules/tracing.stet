// Tracing paper: one page's line, which the player slides up and down over a blend. It goes only by
// the score and by what was heard, and never by who really holds the page.
import ./blend { Tone }
import ./game { Cue, Game, look_alike, pages_move_alike }
import ./march { Bar, March }
import ./notes { Note, shifted, sound_alike }
import ./pencil

// `shift` is how far above its written notes the page is being tried.
pub data Tracing { page: Int, shift: Int }

// A tracing starts out where the score has its part.
pub fn Tracing.of(page: Int, march: March) -> Tracing {
  Tracing { page, shift: march.parts[page].instrument.shift }
}

// It can't go further than any instrument in the band could take it.
pub fn Tracing.slide_to(edit self, shift: Int, march: March) {
  (lowest, highest) = march.shift_range()
  @shift = shift.clamp(lowest, highest)
}

pub fn Tracing.notes(self, bar: Bar, march: March) -> List<Note> {
  shifted(march.parts[@page].bars[bar], @shift)
}

// A tracing is nobody's, so it's heard in the soft tone.
pub fn Tracing.tones(self, bar: Bar, march: March) -> List<Tone> {
  claim notes.is_shift_of(march.parts[@page].bars[bar], result.map(tone => tone.note), @shift)
  claim every tone in result { tone.voice is none }

  @notes(bar, march).map(note => Tone { note, voice: none })
}

// A tone in someone's own voice is accounted for, so it can't be from a stray page.
pub fn is_in_blend(note: Note, tones: [Tone]) -> Bool { tones.has(Tone { note, voice: none }) }

// Those of these seats that would sound the page where it now lies.
pub fn Tracing.readers(self, seats: [Int], march: March) -> List<Int> {
  seats.filter(seat => march.parts[seat].instrument.shift == @shift)
}

// Why a tracing that fits may still mislead.
pub type Doubt = same_shape(pages: List<Int>) | coincidence | same_shift(seats: List<Int>)

// Who seems to have played a traced page.
pub data Finding { readers: List<Int>, doubts: List<Doubt> }

// There's only a finding if the page is still astray, and fits that turn's cue.
pub fn Tracing.finding(self, game: Game, turn: Int) -> Finding? {
  cue = try game.cue_at(turn)
  if not game.is_stray(@page) or not @fits(cue, game.march) { return none }

  // A stray page can't be on its owner's stand.
  readers = @readers(cue.seats, game.march).filter(seat => {
    holder = game.follow_page(seat, turn)
    game.is_stray(holder) and holder != @page
  })

  var doubts = List<Doubt>()
  lookalikes = game.seats().filter(page => @could_be(page, cue, game, turn))
  if not lookalikes.is_empty() {
    doubts.push(:same_shape(lookalikes))
  } else if @could_be_coincidence(cue, game, turn) {
    doubts.push(:coincidence)
  }

  if readers.size > 1 { doubts.push(:same_shift(readers)) }
  Finding { readers, doubts }
}

// Whether to offer to send the page that this seat held at that turn to the traced part's owner.
pub fn Tracing.offers(self, reader: Int, game: Game, turn: Int) -> Bool {
  require 0 <= reader < game.size() and 0 <= turn <= game.turns.size and game.is_stray(@page)
  spec held = game.history[turn].pages[reader]

  // No page is sent to a stand where it has been, and no other stray page is held back.
  claim result
    == (game.stands.pages[held] != held
      and every stood in game.history { stood.pages[@page] != held })

  // The swap that would bring the traced page home is always offered.
  claim if held == @page { result }

  holder = game.follow_page(reader, turn)
  proof if game.is_stray(holder) { pencil.owner_is_never_ruled_out(game, holder) }
  pencil.can_mark(game, holder, @page)
}

// What's offered doesn't depend on whose the stray pages are.
pub proof fn offers_give_nothing_away(
  traced: Tracing,
  reader: Int,
  one: Game,
  other: Game,
  turn: Int,
) {
  require look_alike(one, other) and one.is_stray(traced.page)
  require 0 <= reader < one.size() and 0 <= turn <= one.turns.size
  claim traced.offers(reader, one, turn) == traced.offers(reader, other, turn)

  pages_move_alike(one, other, turn)
  pencil.marks_give_nothing_away(pencil.Pencil(), one, other, one.follow_page(reader, turn))
}

fn Tracing.fits(self, cue: Cue, march: March) -> Bool {
  @notes(cue.bar, march).all(note => is_in_blend(note, cue.tones))
}

// A page that has been pegged since the cue is still in that cue's blend, at its reader's shift.
fn Tracing.could_be(self, page: Int, cue: Cue, game: Game, turn: Int) -> Bool {
  was_played_here = @readers(cue.seats, game.march)
    .any(seat => seat != page and game.follow_page(seat, turn) == page)
  page != @page
    and (game.is_stray(page) or was_played_here)
    and sound_alike(game.march.parts[page].bars[cue.bar], @notes(cue.bar, game.march))
}

// Whether each of its notes is also in some other tracing that fits.
fn Tracing.could_be_coincidence(self, cue: Cue, game: Game, turn: Int) -> Bool {
  explained = cue.seats
    .flat_map(seat => possible_readings(seat, game, turn))
    .filter(other => other != self and other.fits(cue, game.march))
    .flat_map(other => other.notes(cue.bar, game.march))
  @notes(cue.bar, game.march).all(note => explained.has(note))
}

// The stray pages that a seat may have played at a turn, going by the swaps and the pegs.
fn possible_readings(seat: Int, game: Game, turn: Int) -> List<Tracing> {
  holder = game.follow_page(seat, turn)
  pages: List<Int> = if game.is_stray(holder) {
    game.seats().filter(page => page != holder and game.is_stray(page))
  } else {
    [holder]
  }

  shift = game.instrument(seat).shift
  pages.filter(page => page != seat).map(page => Tracing { page, shift })
}
