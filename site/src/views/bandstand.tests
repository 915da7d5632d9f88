import test_tabs { BrowserTab, css }
import ../helpers { QuietSpeaker, gale_address, open_gale, open_on_phone, open_quartet }
import ../sound/speaker { Speaker }

with test_tabs, Speaker = QuietSpeaker {}

test "each musician shows their shift, and can be chosen and let go" {
  tab = open_quartet()
  expect tab.texts(css(".plate")) == ["Flute ±0", "Cornet −2", "Horn −7", "Tuba −21"]
  for name in ["Tuba −21", "Horn −7", "Flute ±0", "Horn −7"] { tab.click(name) }
  expect tab.texts(css("[aria-pressed=true] .plate")) == ["Flute ±0", "Tuba −21"]
}

test "a page that reaches its owner is pegged there" {
  tab = open_quartet()
  tab.click("Page on Flute's stand")
  tab.click("Page on Cornet's stand")
  expect tab.texts(css(".sheet")) == ["?", "♪", "?", "?"]
  expect tab.is_disabled("Cornet's page, pegged")
}

test "a page that's touched twice is put down again" {
  tab = open_quartet()
  tab.click("Page on Flute's stand")
  expect tab.count(css(".stand[aria-pressed=true]")) == 1
  tab.click("Page on Flute's stand")
  expect tab.count(css(".stand[aria-pressed=true]")) == 0
}

test "a page can be dragged to another stand, but not onto a peg or off the bandstand" {
  set_time_limit(120s)
  tab = open_quartet()
  tab.drag("Page on Flute's stand", "Page on Cornet's stand")
  expect tab.texts(css(".sheet")) == ["?", "♪", "?", "?"]
  tab.drag("Page on Flute's stand", "Cornet −2")
  tab.drag("Page on Flute's stand", css(".roll"))
  expect tab.texts(css(".entry")) == ["Flute and Cornet: Cornet pegged"]
  expect tab.count(css(".stand[aria-pressed=true], .carried")) == 0
}

test "a finger can tap two pages, and never carries one" {
  set_time_limit(120s)
  tab = open_quartet()
  tab.finger_down("Page on Flute's stand", 20.0, 60.0)
  tab.finger_move("Page on Horn's stand", 20.0, 60.0)
  expect tab.count(css(".carried")) == 0
  if each(true, false) { tab.cancel_touch() } else { tab.finger_up() }
  expect tab.count(css(".entry, .stand[aria-pressed=true], .carried")) == 0

  tab.tap("Page on Flute's stand")
  tab.tap("Page on Cornet's stand")
  expect tab.texts(css(".sheet")) == ["?", "♪", "?", "?"]
}

test "a drag that's interrupted swaps nothing" {
  set_time_limit(120s)
  tab = open_quartet()
  tab.point_at("Page on Flute's stand", 20.0, 60.0)
  tab.pointer_down()
  tab.point_at("Page on Horn's stand", 20.0, 60.0)
  expect tab.count(css(".carried")) == 1
  tab.press("escape")
  tab.pointer_up()
  expect tab.count(css(".entry, .stand[aria-pressed=true], .carried")) == 0
}

test "a second click that slips still swaps the two pages" {
  set_time_limit(120s)
  tab = open_quartet()
  tab.click("Page on Flute's stand")
  tab.point_at("Page on Cornet's stand", 18.0, 20.0)
  tab.pointer_down()
  tab.point_at("Page on Cornet's stand", 26.0, 20.0)
  tab.pointer_up()
  expect tab.texts(css(".sheet, .tally b")) == ["?", "♪", "?", "?", "0 points"]
  expect tab.count(css(".stand[aria-pressed=true]")) == 0
}

test "a drag swaps the dragged page, and not the one that was in hand" {
  set_time_limit(120s)
  tab = open_quartet()
  tab.click("Page on Flute's stand")
  tab.drag("Page on Cornet's stand", "Page on Horn's stand")
  expect tab.texts(css(".entry")) == ["Cornet and Horn: Horn pegged"]
  expect tab.count(css(".stand[aria-pressed=true]")) == 0
}

test "a drag to a page's own name plate leaves nothing in hand, and one to another's swaps" {
  set_time_limit(120s)
  tab = open_quartet()
  tab.click("Page on Horn's stand")
  expect tab.texts(css(".news")) == ["You've picked up the page on the Horn's stand."]
  tab.drag("Page on Flute's stand", css(".flute .plate"))
  expect tab.count(css(".entry, .stand[aria-pressed=true]")) == 0
  tab.drag("Page on Flute's stand", css(".cornet .plate"))
  expect tab.texts(css(".entry, .tally b")) == ["0 points", "Flute and Cornet: Cornet pegged"]
}

// Presses near the left of a page, and moves through these distances from its edge.
fn press_and_wander(tab: BrowserTab, target: Str, path: [F64], is_finger: Bool) {
  if is_finger {
    tab.finger_down(target, 5.0, 20.0)
    for x in path { tab.finger_move(target, x, 20.0) }
    tab.finger_up()
  } else {
    tab.point_at(target, 5.0, 20.0)
    tab.pointer_down()
    for x in path { tab.point_at(target, x, 20.0) }
    tab.pointer_up()
  }
}

// The last of these goes over another stand. A finger only tries the first, since the others would
// be swipes.
const slips: List<List<F64>> = [[13.0], [40.0], [200.0, 20.0]]

test "any press that's let go on the same page is one click on it, whatever is in hand" {
  set_time_limit(120s)
  tab = open_quartet()
  is_finger = each(false, true)
  path = if is_finger { slips[0] } else { slips[each(0..slips.size)] }
  for (name, in_hand) in [("Horn", 1), ("Horn", 0), ("Flute", 1), ("Cornet", 0)] {
    press_and_wander(tab, "Page on {name}'s stand", path, is_finger)
    expect tab.count(css(".stand[aria-pressed=true]")) == in_hand
  }

  expect tab.texts(css(".entry")) == ["Flute and Cornet: Cornet pegged"]

  // The next press counts too, by key or by pointer.
  press_and_wander(tab, "Page on Flute's stand", path, is_finger)
  tab.press_in("Page on Horn's stand", "enter")
  press_and_wander(tab, "Page on Flute's stand", path, is_finger)
  press_and_wander(tab, "Page on Tuba's stand", [], is_finger)
  expect tab.texts(css(".sheet, .tally b")) == ["♪", "♪", "♪", "♪", "0 points"]
}

fn scrolled(tab: BrowserTab) -> F64 { -tab.bounding_box(css("main")).y }

fn page_in_hand(tab: BrowserTab) -> Text? {
  lifted = css(".stand[aria-pressed=true]")
  if tab.count(lifted) == 0 { none } else { tab.name_of(lifted) }
}

test "a swipe up from a page scrolls and swaps nothing, and two taps still swap" {
  set_time_limit(120s)
  tab = open_on_phone(gale_address, 390, 664)
  tab.finger_down("Page on Trombone's stand", 16.0, 16.0)
  tab.finger_move("Page on Trombone's stand", 16.0, 16.0 - 120.0)
  tab.finger_up()
  expect tab.texts(css(".entry, .tally b")) == ["0 points"]
  expect scrolled(tab) > 90.0 and page_in_hand(tab) is none

  for name in ["Tenor sax", "Trombone"] { tab.tap("Page on {name}'s stand") }
  expect tab.texts(css(".entry, .tally b")) == ["0 points", "Tenor sax and Trombone: both pegged"]
}

test "a tap that slips off a page's edge picks that page up" {
  set_time_limit(120s)
  tab = open_on_phone(gale_address, 390, 664)
  tab.finger_down("Page on Flute's stand", 5.0, 16.0)
  tab.finger_move("Page on Flute's stand", -1.0, 16.0)
  tab.finger_up()
  expect tab.texts(css(".entry, .tally b")) == ["0 points"]
  expect page_in_hand(tab) == "Page on Flute's stand"
}

test "a click that slips off a page's edge picks that page up, and a drag still swaps" {
  set_time_limit(120s)
  tab = open_gale()
  tab.resize(1280, 800)
  tab.point_at("Page on Flute's stand", 5.0, 20.0)
  tab.pointer_down()
  tab.point_at("Page on Flute's stand", -1.0, 20.0)
  tab.pointer_up()
  expect tab.texts(css(".entry, .tally b")) == ["0 points"]
  expect page_in_hand(tab) == "Page on Flute's stand"

  tab.drag("Page on Tenor sax's stand", "Page on Trombone's stand")
  expect tab.texts(css(".entry, .tally b")) == ["0 points", "Tenor sax and Trombone: both pegged"]
}
