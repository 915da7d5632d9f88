import crc

// The flute holds the cornet's page, the cornet the horn's, the horn the tuba's, and the tuba the
// flute's.
fn quartet() -> Game { Game(:breeze, 4) }

fn last_heard(game: Game) -> List<Tone> {
  some(:cue(cue)) = game.turns.last() else panic("the last turn wasn't a cue")
  cue.tones
}

test "a cue sounds each held page in its reader's key, with nobody's voice" {
  var game = quartet()
  expect game.stands.pages == [1, 2, 3, 0]
  expect game.march.parts.map(part => part.bars[7][0].pitch) == [72, 67, 72, 74]

  game.cue([1, 2, 3], 7)
  expect last_heard(game).map(tone => tone.note.pitch)
    == [72 - 21, 74 - 7, 72 - 2, 72 - 21, 74 - 7, 72 - 2]
  expect last_heard(game).all(tone => tone.voice is none)
}

test "a musician who has the right page plays the score in their own voice" {
  var game = quartet()
  game.swap(0, 1)
  game.cue([1, 2, 3], 0)
  expect last_heard(game).filter(tone => tone.voice is not none) == blend.scored([1], 0, game.march)
}

test "a cue needs three different musicians of the band" {
  var game = quartet()
  groups: List<List<Int>> = [[], [0, 1], [0, 1, 1], [1, 0, 1], [0, 1, 4], [-1, 0, 1]]
  for seats in groups { expect game.cue(seats, 0) fails :not_a_group }
  expect game.points() == 0
}

test "a pegged page stays where it is" {
  var game = quartet()
  game.swap(1, 0)
  expect game.swap(1, 2) fails :not_two_stray_pages
  expect game.swap(2, 2) fails :not_two_stray_pages
  expect game.stands.pages == [2, 1, 3, 0]
}

test "the last swap pegs two pages and ends the game" {
  var game = quartet()
  for seat in 1..4 { game.swap(0, seat) }
  expect game.turns.last() == Turn.swap(Swap { a: 0, b: 3, outcome: :pegged([0, 3]) })
  expect game.is_finished() and game.points() == 0
  expect game.cue([0, 1, 2], 0) fails :finished
}

test "a cue costs one point and a miss two, but reversing a miss is free" {
  var game = quartet()
  game.swap(0, 2)
  game.cue([0, 1, 2], 0)
  game.swap(2, 0)
  expect (game.cue_count(), game.miss_count(), game.points()) == (1, 1, 3)
  game.swap(0, 2)
  expect game.points() == 5
}

test "only the latest swap can be reversed for nothing" {
  var game = quartet()
  for (a, b) in [(0, 2), (1, 3), (1, 3), (0, 2)] { game.swap(a, b) }
  expect game.stands == quartet().stands and game.points() == 2 + 2 + 0 + 2
}

expect [0, 3, 4, 6, 7].map(points => stars(points, :gust)) == [3, 3, 2, 2, 1]

// Nothing proves that the composer's rewrites or the gust's reshuffles end, so this tries them all.
test "every march that the page can offer gets written and scattered" {
  set_time_limit(5m)
  wind = Wind.all[each(0..4)]
  for number in 1..=march_count {
    game = Game(wind, number)
    expect game.size() == wind.band().size and game.stands.pegged_seats().is_empty()
  }
}

// All that a wind and a number decide, spelled out so that no renamed field can change it.
fn puzzle_text(game: Game) -> Text {
  var text = "{game.march.title} {game.march.tonic}"
  for seat, part in game.march.parts {
    text.add("\n{part.instrument.label} {part.instrument.shift} {game.stands.pages[seat]}")
    for bar in part.bars {
      text.add(" |")
      for note in bar { text.add(" {note.start},{note.length},{note.pitch}") }
    }
  }

  text
}

// Links and saves name a puzzle only by its wind and number. If this fails, those that people
// already have would open something else, so add a new wind in place of new checksums.
test "every link opens the march and the scattering that it always has" {
  set_time_limit(5m)
  (wind, expected) = each(
    (Wind.breeze, 0xc7bacd63),
    (Wind.gust, 0x2c444d2d),
    (Wind.squall, 0xe3fc32d8),
    (Wind.gale, 0x116cd217),
  )
  var checksum: u32 = 0
  for number in 1..=999 {
    checksum = crc.crc32(checksum, puzzle_text(Game(wind, number)))
  }

  expect checksum == expected
}

test "a cue is only found again while its players hold the same pages" {
  var game = quartet()
  game.cue([0, 1, 3], 2)
  expect game.find_cue([0, 1, 3], 2) == 0
  expect game.find_cue([0, 1, 3], 3) is none and game.find_cue([0, 1, 2], 2) is none

  game.swap(0, 2)
  expect game.seats().map(seat => game.follow_page(seat, 0)) == [2, 1, 0, 3]
  expect game.find_cue([0, 1, 3], 2) is none
  game.swap(0, 2)
  expect game.find_cue([0, 1, 3], 2) == 0
}

test "a cue is free to repeat, even after a swap between two who sat it out" {
  var game = Game(:gust, 2)
  expect game.cue_or_recall([0, 1, 2], 0) == 0
  game.swap(3, 4)
  expect game.cue_or_recall([0, 1, 2], 0) == 0 and game.cue_count() == 1
  game.swap(0, 1)
  expect game.cue_or_recall([0, 1, 2], 0) == 3 and game.cue_count() == 2
}
