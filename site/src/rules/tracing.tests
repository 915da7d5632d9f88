import ./game { MarchNumber, march_count }
import ./wind { Wind }

fn fits(game: Game, page: Int, seat: Int, bar: Bar, tones: [Tone]) -> Bool {
  tracing = Tracing { page, shift: game.instrument(seat).shift }
  tracing.notes(bar, game.march).all(note => is_in_blend(note, tones))
}

test "a page always fits at the shift of whoever played it" (
  wind: Wind,
  number: MarchNumber,
  bar: Bar,
) {
  game = Game(wind, number)
  tones = blend.heard(game.seats(), bar, game.march, game.stands)
  for seat, page in game.stands.pages { expect fits(game, page, seat, bar, tones) }

  (lowest, highest) = game.march.pitch_range()
  expect tones.all(tone => lowest <= tone.note.pitch <= highest)
}

test "a tracing stops at the band's highest and lowest shifts" {
  march = Game(:gust, 1).march
  var tracing = Tracing.of(2, march)
  expect tracing.readers([0, 1, 2, 3], march) == [1, 2]
  tracing.slide_to(40, march)
  expect tracing.shift == 0
  tracing.slide_to(-40, march)
  expect tracing.shift == -21
}

test "a tracing doesn't fit a note that a pegged musician played" {
  note = Note { start: 0, length: 4, pitch: 60 }
  expect is_in_blend(note, [Tone { note, voice: none }])
  expect not is_in_blend(note, [Tone { note, voice: :horn }])
}

// Tries every page at every player's shift, and returns how many swaps are offered without a doubt.
fn count_sure_swaps(game: Game, turn: Int) -> Int {
  var sure = 0
  for page in game.seats() {
    for shift in Set.of(game.wind.band().map(reader => reader.shift)) {
      finding = Tracing { page, shift }.finding(game, turn) else continue
      if not finding.doubts.is_empty() { continue }
      for lead in finding.leads {
        expect lead.holder == game.follow_page(lead.reader, turn)
        expect lead.is_offered and game.stands.pages[lead.holder] == page
      }

      sure += finding.leads.size
    }
  }

  sure
}

// The whole band is cued before each page is pegged, and every cue so far is traced again.
test "a swap that's offered without a doubt always pegs the traced page" {
  set_time_limit(5m)
  wind = Wind.all[each(0..4)]
  for number in 1..=march_count {
    var game = Game(wind, number)
    for seat in game.seats() {
      if not game.is_stray(seat) { continue }
      game.cue(game.seats(), (number + seat) % 8)
      for turn in 0..game.turns.size { _ = count_sure_swaps(game, turn) }
      game.swap(seat, game.stands.pages[seat])
    }
  }
}

test "a clear bar leaves no doubt about any page" {
  var game = Game(:breeze, 4)
  game.cue(game.seats(), 1)
  expect count_sure_swaps(game, 0) == 4
}

// Whether this seat's shift and its page's shape are both one of a kind, and it sounds a note that
// these seats could get in no other way.
fn is_beyond_doubt(game: Game, seat: Int, seats: [Int], bar: Bar) -> Bool {
  page = game.stands.pages[seat]
  sounded = game.march.parts[page].read_by(game.instrument(seat), bar)
  var rivals = List<Note>()
  for reader in seats {
    for other, part in game.march.parts {
      if (reader, other) == (seat, page) { continue }
      line = part.read_by(game.instrument(reader), bar)
      if other != page and sound_alike(line, sounded) { return false }
      rivals.extend(line)
    }
  }

  sounded.any(note => not rivals.has(note))
}

test "a fit that's beyond doubt never gets a warning" {
  set_time_limit(5m)
  wind = Wind.all[each(0..4)]
  var tried = 0
  for number in 1..=march_count {
    var game = Game(wind, number)
    seats = [0, 1, 3].map(step => (number + step) % game.size()).sorted()
    bar = number % 7
    game.cue(seats, bar)
    for seat in seats.filter(seat => is_beyond_doubt(game, seat, seats, bar)) {
      traced = Tracing { page: game.stands.pages[seat], shift: game.instrument(seat).shift }
      finding = traced.finding(game, 0) else panic("a cue was just given")
      expect finding.fit.is_whole() and finding.doubts.is_empty()
      expect finding.leads == [Lead { reader: seat, holder: seat, is_offered: true }]
      tried += 1
    }
  }

  expect tried > march_count
}

// The bar in which the fewest of these pages are alike.
fn clearest_bar(march: March, pages: [Int]) -> Bar {
  bars: List<Bar> = [0, 1, 2, 3, 4, 5, 6, 7]
  bars.min_by(
    bar => pages.sum(
      a => pages.count(b => notes.sound_alike(march.parts[a].bars[bar], march.parts[b].bars[bar]))
    )
  ) else 0
}

// Three musicians for the next cue: those most in doubt, with different shifts.
fn next_group(game: Game, suspects: [List<Int>]) -> List<Int> {
  var group = List<Int>()
  for seat in game.seats()
      .sorted_by(seat => (-suspects[seat].size, (seat + game.cue_count()) % game.size())) {
    if group.all(other => game.instrument(other).shift != game.instrument(seat).shift) {
      group.push(seat)
    }
  }

  group[..3].sorted()
}

// Plays as a careful person could, with groups of three and the tracing paper, and never guesses.
fn play_by_ear(edit game: Game) {
  var suspects = game.seats().map(seat => game.seats().filter(page => page != seat))
  while suspects.any(pages => pages.size > 1) and game.cue_count() < 30 {
    group = next_group(game, suspects)
    clearest = clearest_bar(game.march, group.flat_map(seat => suspects[seat]))
    bar = if game.find_cue(group, clearest) is none { clearest } else { game.cue_count() % 7 }
    game.cue(group, bar)
    some(:cue(cue)) = game.turns.last() else panic("a cue was just given")
    for seat in group {
      suspects[seat].retain(page => fits(game, page, seat, bar, cue.tones))
    }

    for _ in game.seats() {
      known = suspects.filter(pages => pages.size == 1).map(pages => pages[0])
      for edit pages in suspects {
        if pages.size > 1 { pages.retain(page => not known.has(page)) }
      }
    }
  }

  for seat in game.seats() {
    holder = suspects.find([seat]) else return
    if holder == seat { continue }
    game.swap(seat, holder)
    suspects.swap(seat, holder)
  }
}

test "every march can be solved without a guess, and within par" {
  set_time_limit(5m)
  wind = Wind.all[each(0..4)]
  for number in 1..=march_count {
    var game = Game(wind, number)
    play_by_ear(edit game)
    expect game.is_finished() and game.miss_count() == 0
    expect game.points() <= wind.par
  }
}
