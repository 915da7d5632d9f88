import test_tabs { BrowserTab, css, open_tab }
import ../helpers {
  QuietSpeaker, choose, cue_bar, cue_last_bar, finish_quartet, guess_at_gale, named, open_gale,
  open_quartet, swap_pages, toggle_marks,
}
import ../rules/game { Game, MarchNumber }
import ../rules/march { Bar }
import ../rules/wind { Wind }
import ../sound/speaker { Speaker }

with test_tabs, Speaker = QuietSpeaker {}

fn percent_at(tab: BrowserTab, target: Str, name: Str) -> F64 {
  (tab.attribute(target, name) else "").replace("%", "").to_float() else panic("not a percentage")
}

// Reads a line's pitch off the picture as a person would, by the labels down its side.
fn pitch_of(tab: BrowserTab, selector: Str) -> F64 {
  c3 = percent_at(tab, css(".octave", text: "C3"), "y")
  c4 = percent_at(tab, css(".octave", text: "C4"), "y")
  (48.0 + 12.0 * (c3 - percent_at(tab, css(selector), "y1")) / (c3 - c4)).round()
}

test "a cue waits for three musicians" {
  tab = open_quartet()
  choose(tab, ["Flute", "Horn"])
  expect tab.is_disabled("Choose 1 more")
  choose(tab, ["Tuba"])
  expect tab.is_enabled("Cue bar 1")
}

// In the last bar, the flute's page has 72, the cornet's 67, the horn's 72 and the tuba's 74.
test "the picture has each stray page in its reader's key, over the score" {
  tab = open_quartet()
  cue_last_bar(tab)
  expect tab.texts(css(".caption")) == ["Bar 8: Cornet, Horn and Tuba"]
  expect tab.name_of(css(".roll"))
    == "Heard: E♭3 on beat 1, G4 on beat 1, B♭4 on beat 1, "
      + "E♭3 on beat 4, G4 on beat 4, B♭4 on beat 4"

  tails = [1, 2, 3, 4].map(n => ".roll > :nth-child({n} of .heard) .tail")
  expect tails.map(tail => pitch_of(tab, tail))
    == [72.0 - 21.0, 74.0 - 7.0, 72.0 - 2.0, 72.0 - 21.0]
  expect tails.map(tail => (percent_at(tab, css(tail), "x1") * 0.16).round())
    == [0.0, 0.0, 0.0, 12.0]
  expect tails.map(tail => (percent_at(tab, css(tail), "x2") * 0.16).round())
    == [8.0, 8.0, 8.0, 14.0]

  expect tab.texts(css(".scored text")) == ["Cornet", "Horn", "Tuba"]
  expect ["cornet", "horn", "tuba"].map(
    name => pitch_of(tab, ".scored.{name} > :first-child .band")
  ) == [67.0 - 2.0, 72.0 - 7.0, 74.0 - 21.0]
}

// The piccolo holds the page with the march's highest note, and the tuba the one with its lowest.
test "the highest and lowest notes that a band could sound are inside the picture" {
  tab = open_tab("/?wind=gale&march=36")
  choose(tab, ["Piccolo", "Horn", "Tuba"])
  for (bar, extreme) in [(2, 97.0), (7, 39.0)] {
    cue_bar(tab, bar)
    tails =
      List.filled_by(tab.count(css(".heard")), i => ".roll > :nth-child({i + 1} of .heard) .tail")
    expect tails.any(tail => pitch_of(tab, tail) == extreme)
    expect tails.all(tail => 2.0 < percent_at(tab, css(tail), "y1") < 98.0)
  }
}

test "a bar that hasn't been cued shows only the score, and a cued one remembers" {
  tab = open_quartet()
  cue_last_bar(tab)
  tab.click("Bar 2")
  expect tab.count(css(".heard")) == 0
  tab.click("Bar 8")
  expect tab.count(css(".heard")) == 6
}

test "a pegged part is colored in every bar and in the blend, where a unison is counted" {
  tab = open_quartet()
  expect tab.count(css(".pegged-part")) == 0
  swap_pages(tab, "Flute", "Cornet")
  swap_pages(tab, "Flute", "Horn")
  expect tab.count(css(".thumbnail:has(.pegged-part.cornet):has(.pegged-part.horn)")) == 8
  expect tab.count(css(".thumbnail:has(.pegged-part.flute, .pegged-part.tuba)")) == 0

  cue_last_bar(tab)
  expect tab.count(css(".heard .cornet")) == 2 and tab.count(css(".heard .tuba")) == 0
  expect tab.texts(css(".heard text")) == ["×2", "×2", "×2", "×2"]
}

test "the tracing starts on its part, and follows a drag until that's let go" {
  tab = open_quartet()
  tab.click("Bar 8")
  tab.click("Trace the Horn part")
  first_note = ".traced > :first-child"
  expect pitch_of(tab, first_note) == 72.0 - 7.0

  octave =
    tab.bounding_box(css(".octave", text: "C3")).y - tab.bounding_box(css(".octave", text: "C4")).y
  tab.point_at(css(".frame"), 200.0, 50.0)
  tab.pointer_down()
  tab.point_at(css(".frame"), 200.0, 50.0 + octave)
  tab.pointer_up()
  tab.point_at(css(".frame"), 200.0, 20.0)
  expect pitch_of(tab, first_note) == 72.0 - 19.0 and tab.texts(css(".shift")) == ["−19"]
}

test "a note's name, which a mouse finds by hovering, can be read by keyboard" {
  tab = open_quartet()
  cue_last_bar(tab)
  tab.press_in(css("summary"), "enter")
  expect tab.has_text(css("details[open]"), "E♭3 on beat 1")
}

test "all the text that hovering shows can be put on the screen by keyboard" {
  tab = open_quartet()
  choose(tab, ["Cornet", "Horn", "Tuba"])
  cue_bar(tab, 3)
  tab.click("Trace the Horn part")
  if each(false, true) { swap_pages(tab, "Flute", "Cornet") }
  hovers = List.filled_by(
    tab.count(css("main :has(> title)")),
    i => tab.name_of(css("main :nth-child({i + 1} of :has(> title))")),
  )
  expect hovers.size == tab.count(css(".heard")) and tab.count(css("[title]")) == 0

  tab.press_in(css("summary"), "enter")
  shown = tab.texts(css("p")).join("\n")
  expect hovers.all(hover => not hover.is_empty() and shown.contains(hover))
}

fn expect_starts_in_sight(tab: BrowserTab, screen_height: Int) {
  expect tab.attribute(css(".playhead"), "x") == "0.00%"
  for box in tab.bounding_boxes(css(".roll, .heard")) {
    expect 0.0 <= box.y and box.y + box.height <= F64(screen_height)
  }
}

test "a cue starts in sight on a small screen, from the podium and from the notebook" {
  set_time_limit(120s)
  (width, height) = each((390, 664), (844, 340), (1366, 650))
  tab = open_gale()
  tab.resize(width, height)
  choose(tab, ["Flute", "Cornet", "Tuba"])
  tab.click("Cue bar 1")
  expect tab.count(css(".heard")) == 12
  expect_starts_in_sight(tab, height)

  tab.scroll_by(css(".roll"), 0.0, 5000.0)
  tab.click(css(".entry"))
  expect_starts_in_sight(tab, height)
}

test "a cue scrolls nothing if the picture is in sight" {
  set_time_limit(120s)
  tab = open_gale()
  tab.resize(1440, 900)
  choose(tab, ["Flute", "Cornet", "Tuba"])
  boxes = tab.bounding_boxes(css("h1, .roll"))
  tab.click("Cue bar 1")
  expect tab.count(css(".playhead")) == 1 and tab.bounding_boxes(css("h1, .roll")) == boxes
}

test "the finished march starts in sight on a phone, and so does the next one's score" {
  set_time_limit(120s)
  tab = open_quartet()
  tab.resize(390, 664)
  finish_quartet(tab)
  expect_starts_in_sight(tab, 664)
  tab.click("Next: a gust")
  tab.press("s")
  expect_starts_in_sight(tab, 664)
}

test "a wrong guess is drawn where it would have sounded, and the rest of the cue is faint" {
  set_time_limit(120s)
  tab = guess_at_gale()
  expect tab.count(css(".accounted")) == 12 and tab.count(css(".unheard")) == 0
  cue_bar(tab, 5)
  expect tab.texts(css(".reckoning"))
    == ["9 of 12 notes accounted for. 4 guessed notes weren't heard."]
  expect tab.count(css(".accounted")) == 9 and tab.count(css(".unheard")) == 4
  expect [1, 2, 3].map(
    n => pitch_of(tab, ".roll > :nth-child({n} of .heard:not(.accounted)) .tail")
  ) == [74.0, 70.0, 65.0]

  // The flute sounds what's written.
  written = Game(:gale, 17).march.parts[6].bars[4]
  expect [1, 2, 3, 4].map(n => pitch_of(tab, ".roll > :nth-child({n} of .unheard) .tail"))
    == written.map(note => F64(note.pitch))
  expect named(tab, "Guessed but not heard") == written.map(words.note_label).join(", ")

  tab.click("Bar 2")
  expect tab.count(css(".unheard, .reckoning span")) == 0
}

test "a guessed note accounts for only one of two in unison" {
  tab = open_quartet()
  choose(tab, ["Flute", "Horn", "Tuba"])
  cue_bar(tab, 8)
  expect named(tab, "What's left")
    == "E♭3 on beat 1, G4 on beat 1, G4 on beat 1, E♭3 on beat 4, G4 on beat 4, G4 on beat 4"
  toggle_marks(tab, "Flute", ["Cornet"])
  expect tab.texts(css(".reckoning"))
    == ["2 of 6 notes accounted for. 0 guessed notes weren't heard."]
  expect named(tab, "What's left") == "E♭3 on beat 1, G4 on beat 1, E♭3 on beat 4, G4 on beat 4"
  expect tab.count(css(".accounted")) == 2
    and tab.texts(css(".heard text")) == ["1/2", "1/2", "1/2", "1/2"]

  toggle_marks(tab, "Horn", ["Tuba"])
  expect named(tab, "What's left") == "E♭3 on beat 1, E♭3 on beat 4"
  expect tab.count(css(".accounted")) == 4
    and tab.texts(css(".heard text")) == ["×2", "×2", "×2", "×2"]
}

test "a newly pegged page's bar isn't faint, though a cue's pegged notes are" {
  tab = open_quartet()
  swap_pages(tab, "Flute", "Cornet")
  expect tab.count(css(".heard")) == 5 and tab.count(css(".accounted, .reckoning span")) == 0
  cue_last_bar(tab)
  expect tab.count(css(".accounted")) == 2 and tab.count(css(".accounted .cornet")) == 2
}

test "every name has a row of its own inside the picture" (
  wind: Wind,
  number: MarchNumber,
  bar: Bar,
) {
  march = Game(wind, number).march
  whole = Scale.for_march(march)
  ends = List.filled_by(
    march.parts.size,
    seat => (seat, (march.parts[seat].as_scored(bar).last() else panic("a silent bar")).pitch),
  )
  rows = whole.spread(ends).values().sorted()
  expect rows.size == march.parts.size and rows.all(row => whole.lowest <= row <= whole.highest)
  for i in 1..rows.size {
    expect F64(rows[i] - rows[i - 1]) / whole.rows() >= 1.0 / 21.0
  }
}

test "no note or other name is drawn over a part's name" {
  set_time_limit(120s)
  tab = guess_at_gale()
  tab.resize(each(390, 1366), 664)
  for button in ["Trace the Cornet part", "Read by Tuba"] { tab.click(button) }
  expect tab.texts(css(".name")) == ["Flute", "Cornet", "Tuba"]
  for others in ["", "1356789"] {
    for key in others.chars { tab.press("{key}") }
    tab.press("c")
    names = tab.bounding_boxes(css(".name"))
    frame = tab.bounding_box(css(".desk"))
    notes = tab.bounding_boxes(css(".band, .heard, .unheard, .traced"))
    expect names.size == 3 + others.size
    for i, name in names {
      expect not (notes + names[..i]).any(other => other.overlaps(name))
      expect name.x + name.width <= frame.x + frame.width
    }
  }
}
