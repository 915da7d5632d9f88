import test_tabs { BrowserTab, css, role }
import ../helpers {
  QuietSpeaker, choose, cue_bar, marks_shown, open_gale, open_quartet, slip_of, swap_pages,
  toggle_marks,
}
import ../sound/speaker { Speaker }

with test_tabs, Speaker = QuietSpeaker {}

fn names_offered(tab: BrowserTab, holder: Str) -> List<Text> {
  tab.click(slip_of(holder))
  names = tab.texts(role(:menuitemcheckbox))
  tab.press("tab")
  names
}

test "marks travel with their pages, and lose the names that are ruled out" {
  set_time_limit(120s)
  tab = open_quartet()
  expect names_offered(tab, "Flute") == ["Cornet", "Horn", "Tuba"]
  toggle_marks(tab, "Flute", ["Cornet", "Horn"])
  toggle_marks(tab, "Horn", ["Cornet", "Tuba"])
  swap_pages(tab, "Flute", "Horn")
  expect marks_shown(tab) == ["Flute: Cornet, Tuba", "Horn: Cornet"]

  toggle_marks(tab, "Flute", ["Tuba"])
  expect marks_shown(tab) == ["Flute: Cornet", "Horn: Cornet"]
  toggle_marks(tab, "Flute", ["Tuba"])
  tab.click("Swap back")
  expect marks_shown(tab) == ["Flute: Cornet", "Horn: Cornet, Tuba"]
  expect names_offered(tab, "Flute") == ["Cornet", "Tuba"]

  swap_pages(tab, "Flute", "Cornet")
  expect tab.is_visible("Cornet's page, pegged") and tab.count(slip_of("Cornet")) == 0
  expect marks_shown(tab) == ["Horn: Tuba"] and names_offered(tab, "Flute") == ["Horn", "Tuba"]
  expect tab.texts(css(".tally b")) == ["2 points"] and tab.count(css(".entry")) == 3
}

// The page is the euphonium's.
test "the menu has its names in the band's order, with no special place for the owner's" {
  expect names_offered(open_gale(), "Flute") == [
    "Piccolo", "Clarinet", "Cornet", "Horn", "Alto sax", "Tenor sax", "Trombone", "Euphonium",
    "Tuba",
  ]
}

test "a screen reader is given a page's marks" {
  tab = open_quartet()
  toggle_marks(tab, "Flute", ["Tuba", "Cornet"])
  expect tab.name_of(slip_of("Flute")) == "Pencil on Flute's page, marked Cornet and Tuba"
  expect tab.name_of(slip_of("Horn")) == "Pencil on Horn's page, no marks"
  expect tab.attribute("Page on Flute's stand", "aria-description") == "marked Cornet and Tuba"
}

test "a mark by mouse, finger or keyboard neither picks up a page nor swaps the one in hand" {
  set_time_limit(120s)
  tab = open_quartet()
  in_hand = each(0, 1)
  if in_hand == 1 { tab.press_in("Page on Horn's stand", "enter") }
  match each("mouse", "finger", "keyboard") {
    "mouse" => toggle_marks(tab, "Flute", ["Horn"])
    "finger" => for target in [slip_of("Flute"), role(:menuitemcheckbox, "Horn")] {
      tab.tap(target)
    }
    else => {
      tab.press_in(slip_of("Flute"), "enter")
      for key in ["down", "enter"] { tab.press(key) }
    }
  }

  expect marks_shown(tab) == ["Flute: Horn"] and tab.count(css(".entry")) == 0
  expect tab.count(css(".stand[aria-pressed=true]")) == in_hand
}

test "typing C in the menu finds the cornet, and doesn't pay for a cue" {
  tab = open_quartet()
  choose(tab, ["Flute", "Horn", "Tuba"])
  if each(true, false) {
    tab.press_in(slip_of("Horn"), "enter")
  } else {
    tab.click(slip_of("Horn"))
  }

  for key in ["c", "enter", "s", "1"] { tab.press(key) }
  expect marks_shown(tab) == ["Horn: Cornet"] and tab.count(css(".entry, .playhead")) == 0
  expect tab.is_enabled("Cue bar 1")
}

test "a free cue and a swap back stay free after a mark" {
  tab = open_quartet()
  choose(tab, ["Flute", "Horn", "Tuba"])
  cue_bar(tab, 1)
  swap_pages(tab, "Flute", "Horn")
  toggle_marks(tab, "Flute", ["Tuba"])
  tab.click("Swap back")
  cue_bar(tab, 1)
  expect tab.texts(css(".tally b")) == ["3 points"] and tab.count(css(".entry")) == 3
}

test "names that don't fit on a phone make way for their count" {
  set_time_limit(120s)
  tab = open_gale()
  tab.resize(390, 664)
  toggle_marks(tab, "Flute", ["Tenor sax", "Euphonium"])
  toggle_marks(tab, "Horn", ["Piccolo", "Clarinet", "Tenor sax", "Euphonium"])
  for (holder, fits) in [("flute", true), ("horn", false)] {
    names = tab.bounding_box(css(".{holder} .names"))
    expect names.overlaps(tab.bounding_box(css(".{holder} .count"))) == fits
  }

  expect tab.texts(css(".horn .count")) == ["4 names"]
  expect not tab.overflows_horizontally(css("html"))
}
