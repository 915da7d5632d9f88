import test_tabs { BrowserTab, css, open_tab }
import ../helpers {
  QuietSpeaker, choose, cue_bar, cue_last_bar, cue_three_in_gale, gale_address, marks_shown,
  open_gale, open_on_phone, open_quartet, swap_pages, toggle_marks,
}
import ../sound/speaker { Speaker }

with test_tabs, Speaker = QuietSpeaker {}

fn tracing_horn_in(bar: Int) -> BrowserTab {
  tab = open_quartet()
  choose(tab, ["Cornet", "Horn", "Tuba"])
  cue_bar(tab, bar)
  tab.click("Trace the Horn part")
  tab
}

test "a tracing fits only at its holder's shift, and then offers the swap" {
  tab = tracing_horn_in(2)
  expect tab.texts(css(".verdict, .offer")) == ["0 of 4 notes fit."]
  tab.type("Shift in semitones", "-5")
  expect tab.texts(css(".verdict, .offer")) == ["0 of 4 notes fit."]
  tab.click("Read by Cornet")
  expect tab.texts(css(".verdict, .caution, .offer"))
    == ["4 of 4 notes fit.", "Swap Cornet and Horn"]
  expect tab.count(css(".traced .fit")) == 4

  tab.click("Swap Cornet and Horn")
  expect tab.is_visible("Horn's page, pegged") and tab.is_disabled("Trace the Horn part")
  expect tab.count(css(".traced")) == 0
}

test "an old cue still leads to the right swap after pages have moved" {
  tab = tracing_horn_in(2)
  tab.click("Read by Cornet")
  tab.click("Swap Cornet and Horn")
  tab.click("Trace the Tuba part")
  expect tab.texts(css(".readers button")) == ["Horn −7", "Tuba −21"]
  tab.click("Read by Horn")
  expect tab.is_visible("What the Horn played has since gone to the Cornet.")
  tab.click("Swap Cornet and Tuba")
  expect tab.is_visible("Tuba's page, pegged")
}

test "a fit comes with a warning in a bar where parts are alike" {
  tab = tracing_horn_in(8)
  tab.click("Read by Tuba")
  expect tab.texts(css(".verdict, .caution")) == [
    "2 of 2 notes fit.",
    "Careful: it has the same shape as Flute, Cornet and Tuba in this bar.",
  ]
}

test "a part's card has its shape in the chosen bar" {
  tab = tracing_horn_in(2)

  // These are written as 62, 65, 62 and 65, and a card is 19 semitones high.
  heights =
    [1, 2, 3, 4].map(n => tab.attribute(css(".part.horn circle:nth-of-type({n})"), "cy") else "")
  expect heights == ["55.26%", "39.47%", "55.26%", "39.47%"]
}

// In this march the clarinet holds the tuba's page.
test "a fit doesn't say which of two players with the same shift has the page" {
  tab = open_tab("/?wind=gust&march=2")
  choose(tab, ["Clarinet", "Cornet", "Horn"])
  cue_bar(tab, 1)
  tab.click("Trace the Tuba part")
  tab.click("Read by Cornet")
  expect tab.is_visible("Clarinet and Cornet share this shift, so cue them apart to be sure.")
  expect tab.texts(css(".offer")) == ["Swap Clarinet and Tuba", "Swap Cornet and Tuba"]
}

// The trombone holds the clarinet's page, whose first bar is the same as the cornet's.
test "an old cue still warns of a lookalike that has been pegged since" {
  tab = open_tab("/?wind=squall&march=21")
  choose(tab, ["Trombone", "Euphonium", "Tuba"])
  cue_bar(tab, 1)
  swap_pages(tab, "Trombone", "Clarinet")
  tab.click("Trace the Cornet part")
  tab.click("Read by Euphonium")
  expect tab.texts(css(".caution")) == ["Careful: it has the same shape as Clarinet in this bar."]
}

// The horn doesn't hold the cornet's page, whose notes at that shift come from other pages.
test "a fit that's pieced together from other pages' notes comes with a warning" {
  tab = open_tab("/?wind=squall&march=65")
  choose(tab, ["Clarinet", "Cornet", "Horn"])
  cue_bar(tab, 1)
  tab.click("Trace the Cornet part")
  tab.click("Read by Horn")
  cautions = tab.count(css(".caution"))
  tab.click("Swap Horn and Cornet")
  expect tab.is_visible("Neither page belongs there.") and cautions == 1
}

test "a clear fit in a gale comes with no warning" {
  tab = cue_three_in_gale()
  tab.click("Trace the Cornet part")
  tab.click("Read by Tuba")
  expect tab.texts(css(".verdict, .caution, .offer"))
    == ["4 of 4 notes fit.", "Swap Tuba and Cornet"]
}

test "Pencil it in adds the traced name to the page that the swap would move" {
  tab = tracing_horn_in(2)
  swap_pages(tab, "Cornet", "Tuba")
  toggle_marks(tab, "Tuba", ["Flute"])
  tab.click("Read by Cornet")
  for _ in 0..2 {
    tab.click("Pencil it in")
    expect marks_shown(tab) == ["Tuba: Flute, Horn"] and tab.count(css(".entry")) == 2
  }
}

test "each of two offers has its own Pencil it in, and marks change neither offer nor warning" {
  tab = open_tab("/?wind=gust&march=2")
  choose(tab, ["Clarinet", "Cornet", "Horn"])
  cue_bar(tab, 1)
  tab.click("Trace the Tuba part")
  tab.click("Read by Cornet")
  before = tab.texts(css(".tracer"))
  tab.click(css(".choices:last-child .pencil"))
  expect marks_shown(tab) == ["Cornet: Tuba"] and tab.texts(css(".tracer")) == before
}

// The horn's page is like the flute's in the last bar, and visits the flute's stand.
test "a name that's ruled out gets neither a swap nor a pencil, even if its tracing fits" {
  tab = tracing_horn_in(8)
  for other in ["Horn", "Cornet", "Cornet"] { swap_pages(tab, "Flute", other) }
  tab.click("Trace the Flute part")
  tab.click("Read by Cornet")
  expect tab.texts(css(".verdict, .offer, .pencil")) == ["2 of 2 notes fit."]
  expect tab.is_visible("Cornet's page has already been on the Flute's stand.")

  // It can still be made by hand.
  swap_pages(tab, "Cornet", "Flute")
  expect tab.texts(css(".entry"))[0].starts_with("Flute and Cornet: ")
}

test "a page that's on the traced part's stand now gets no swap, no pencil and no line" {
  tab = open_quartet()
  cue_last_bar(tab)
  swap_pages(tab, "Flute", "Cornet")
  tab.press("escape")
  for button in ["Trace the Flute part", "Read by Cornet"] { tab.click(button) }
  expect tab.texts(css(".tracer :is(.verdict, .caution, .moved, .muted, .offer, .pencil)"))
    == ["2 of 2 notes fit.", "Careful: it has the same shape as Horn and Tuba in this bar."]
}

test "a page that's ruled out is named by the stand that it's on now" {
  set_time_limit(120s)
  tab = open_gale()
  for key in "1234567890c".chars { tab.press("{key}") }
  for other in ["Clarinet", "Horn"] { swap_pages(tab, "Flute", other) }
  for button in ["Trace the Flute part", "Read by Clarinet"] { tab.click(button) }
  expect tab.texts(css(".tracer :is(.moved, .muted, .offer)")) == [
    "What the Clarinet played has since gone to the Horn.",
    "Horn's page has already been on the Flute's stand.",
    "Swap Cornet and Flute",
  ]
}

// The page that makes way goes back to the tuba's stand, where the gust left it.
test "a right swap is offered, wherever the other page has been" {
  tab = tracing_horn_in(2)
  for other in ["Tuba", "Horn"] { swap_pages(tab, "Cornet", other) }
  for button in ["Read by Cornet", "Swap Tuba and Horn"] { tab.click(button) }
  expect tab.is_visible("Horn's page, pegged")
}

test "a swap that has missed isn't offered again, and the rest of the verdict stays" {
  set_time_limit(120s)
  tab = open_gale()
  for key in "1234567890c".chars { tab.press("{key}") }
  for button in ["Trace the Flute part", "Read by Clarinet"] { tab.click(button) }
  verdict = tab.texts(css(".verdict, .caution"))
  expect verdict.size == 3 and verdict[0] == "6 of 6 notes fit."
  expect tab.texts(css(".offer")) == ["Swap Clarinet and Flute", "Swap Cornet and Flute"]

  for button in ["Swap Clarinet and Flute", "Swap back"] { tab.click(button) }
  expect tab.texts(css(".tally b")) == ["3 points"]
  expect tab.texts(css(".verdict, .caution")) == verdict
  expect tab.texts(css(".offer")) == ["Swap Cornet and Flute"]
  expect tab.is_visible("Clarinet's page has already been on the Flute's stand.")

  for button in ["Trace the Piccolo part", "Read by Clarinet", "Swap Clarinet and Piccolo"] {
    tab.click(button)
  }

  expect tab.is_visible("Piccolo's page, pegged")
}

// The keys choose Flute, Cornet and Tuba, the nine who have the longest caption, or the whole band.
test "on a phone, the picture and the tracing's controls are on screen together" {
  set_time_limit(120s)
  tab = if each(true, false) { open_on_phone(gale_address, 390, 664) } else { open_gale() }
  tab.resize(390, 664)
  keys = each("240", "123467890", "1234567890")
  for key in keys.chars { tab.press("{key}") }
  tab.press("c")
  swap_pages(tab, "Flute", "Tuba")
  tab.click("Trace the Euphonium part")
  expect tab.count(css(".readers button")) == keys.size and tab.count(css(".caption em")) == 1

  tab.scroll_by(css(".roll"), 0.0, tab.bounding_box(css(".roll")).y - 1.0)
  tab.click("Hear the tracing")
  for box in tab.bounding_boxes(css(".roll, .name, .readers button, .slider, .hear-tracing")) {
    expect 0.0 <= box.y and box.y + box.height <= 664.0
    expect 0.0 <= box.x and box.x + box.width <= 390.0
  }
}
