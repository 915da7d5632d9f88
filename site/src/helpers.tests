// Steps that the page tests share.
import test_tabs { BrowserTab, css, open_blank_tab, open_tab, role }
import ./playback { Piece }
import ./rules/blend { Tone }
import ./rules/instrument { Instrument }
import ./sound/speaker { Speaker }

pub data QuietSpeaker {}

pub QuietSpeaker is Speaker {
  fn wake(self) -> Speaker.wake { :awake }

  fn play(self, _tones: List<Tone>, _band: List<Instrument>, _step_seconds: F64) -> Speaker.play {
    :started
  }

  fn stop(self) {}

  fn cut_off(self) {}
}

// In this march the flute holds the cornet's page, the cornet the horn's, the horn the tuba's, and
// the tuba the flute's.
pub const quartet_address = "/?wind=breeze&march=4"

pub fn open_quartet() -> BrowserTab { open_tab(quartet_address) }

// Here the flute holds the euphonium's page, the cornet the horn's, and the tuba the cornet's.
pub const gale_address = "/?wind=gale&march=17"

pub fn open_gale() -> BrowserTab { open_tab(gale_address) }

pub fn open_on_phone(address: Str, width: Int, height: Int) -> BrowserTab {
  tab = open_blank_tab()
  tab.add_touch_screen()
  tab.visit(address)
  tab.resize(width, height)
  tab
}

pub fn choose(tab: BrowserTab, names: [Str]) {
  for name in names { tab.click(css(".plate", showing: name)) }
}

pub fn cue_bar(tab: BrowserTab, number: Int) {
  tab.click(css("[role=tab]", text: "Bar {number}"))
  tab.click("Cue bar {number}")
}

pub fn cue_last_bar(tab: BrowserTab) {
  choose(tab, ["Cornet", "Horn", "Tuba"])
  cue_bar(tab, 8)
}

pub fn finish_quartet(tab: BrowserTab) {
  for name in ["Cornet", "Horn", "Tuba"] { swap_pages(tab, "Flute", name) }
}

// This goes by the keyboard, since a press on a page may start a drag, which needs Chromium.
pub fn swap_pages(tab: BrowserTab, a: Str, b: Str) {
  tab.press_in("Page on {a}'s stand", "enter")
  tab.press_in("Page on {b}'s stand", "enter")
}

pub fn slip_of(holder: Str) -> Text { css(".slip[aria-label^=\"Pencil on {holder}'s page\"]") }

// Pencils each of these names in on the page that's on this stand, or rubs it out if it's there.
pub fn toggle_marks(tab: BrowserTab, holder: Str, names: [Str]) {
  tab.click(slip_of(holder))
  for name in names { tab.click(role(:menuitemcheckbox, name)) }
  tab.press("tab")
}

// What's written under each stray page, as in "Flute: Cornet, Horn". Bare pages are left out.
pub fn marks_shown(tab: BrowserTab) -> List<Text> {
  Instrument.all.flat_map(holder => {
    tab.texts(css(".seat.{holder.name} .names")).map(names => "{holder.label}: {names}")
  })
}

// Opens the picture's list of notes by keyboard, and reads one line, which is blank if it's
// missing.
pub fn named(tab: BrowserTab, label: Str) -> Text {
  tab.press_in(css("summary"), "enter")
  lines = tab.texts(css("details[open] .named", showing: "{label}: "))
  tab.press_in(css("summary"), "enter")
  lines.join("").replace("{label}: ", "")
}

// Starts this kind of playing in the quartet, which has three chosen. A guess and what's left need
// marks. The first taste or march pegs the cornet, and a second pegs the horn.
pub fn start_playing(tab: BrowserTab, piece: Piece) {
  if piece is :cue | :guess | :left { tab.click(css("button.cue")) }
  if piece is :taste | :march {
    swap_pages(
      tab,
      "Flute",
      if tab.is_visible("Cornet's page, pegged") { "Horn" } else { "Cornet" },
    )
  }

  match piece {
    :cue | :taste => {}
    :score => tab.click("Hear the score")
    :tracing => for button in ["Trace the Horn part", "Read by Tuba", "Hear the tracing"] {
      tab.click(button)
    }
    :guess => tab.click("Hear my guess")
    :left => tab.click("Hear what's left")
    :march => tab.click(css("button.march", showing: "Play the march"))
  }
}

pub fn cue_three_in_gale() -> BrowserTab {
  tab = open_gale()
  choose(tab, ["Flute", "Cornet", "Tuba"])
  cue_bar(tab, 1)
  tab
}

// The tuba's notes in that cue.
pub const cornet_read_by_tuba = "F3 on beat 1, A♭3 on beat 3, B♭3 on beat 3¾, A♭3 on beat 4"

// Gives each page of that cue a single name, of which Flute's is wrong. The tenor sax's part is
// like the euphonium's in the first bar, and not in the fifth.
pub fn guess_at_gale() -> BrowserTab {
  tab = cue_three_in_gale()
  for (holder, name) in [("Flute", "Tenor sax"), ("Cornet", "Horn"), ("Tuba", "Cornet")] {
    toggle_marks(tab, holder, [name])
  }

  tab
}
