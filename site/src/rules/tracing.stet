// Tracing paper: one page's line, which the player slides up and down over a blend. It goes only by
// the score and by what was heard, and never by who really holds the page.
import ./blend { Tone }
import ./march { Bar, March }
import ./notes { Note, shifted }

// `shift` is how far above its written notes the page is being tried.
pub data Tracing { page: Int, shift: Int }

// A tracing starts out where the score has its part.
pub fn Tracing.of(page: Int, march: March) -> Tracing {
  Tracing { page, shift: march.parts[page].instrument.shift }
}

// It can't go further than any instrument in the band could take it.
pub fn Tracing.slide_to(edit self, shift: Int, march: March) {
  (lowest, highest) = march.shift_range()
  @shift = shift.clamp(lowest, highest)
}

pub fn Tracing.notes(self, bar: Bar, march: March) -> List<Note> {
  shifted(march.parts[@page].bars[bar], @shift)
}

// A tone in someone's own voice is accounted for, so it can't be from a stray page.
pub fn is_in_blend(note: Note, tones: [Tone]) -> Bool { tones.has(Tone { note, voice: none }) }

// Those of these seats that would sound the page where it now lies.
pub fn Tracing.readers(self, seats: [Int], march: March) -> List<Int> {
  seats.filter(seat => march.parts[seat].instrument.shift == @shift)
}
