import test_tabs { BrowserTab, css, open_blank_tab, open_tab, role }
import ./helpers {
  QuietSpeaker, choose, cue_bar, finish_quartet, marks_shown, open_quartet, quartet_address,
  swap_pages, toggle_marks,
}
import ./sound/speaker { Speaker }

with test_tabs, Speaker = QuietSpeaker {}

test "a first visit, or a broken link, opens a breeze" {
  tab = open_tab(each("/", "/?wind=typhoon&march=4", "/?wind=gale&march=1000", "/?wind=gale"))
  expect tab.count(css(".seat")) == 4 and tab.address().starts_with("/?wind=breeze&march=")
}

test "the link that's copied names this march" {
  tab = open_quartet()
  expect tab.texts(css(".billing")) == ["The Park Keeper's Two-Step in F · Breeze no. 4"]
  tab.click("Copy a link to this march")
  expect (tab.copied() else "").ends_with("/?wind=breeze&march=4")
}

test "a smaller band starts clean, whatever was under way in a larger one" {
  tab = open_tab("/?wind=gale&march=1")
  choose(tab, ["Trombone", "Euphonium", "Tuba"])
  cue_bar(tab, 3)
  tab.click("Trace the Tuba part")
  tab.click("Page on Tuba's stand")
  tab.click("New march")
  tab.click(css(".wind", showing: "Breeze"))
  expect tab.count(css(".seat")) == 4 and tab.texts(css(".tally")) == ["0 points · par 2"]
  expect tab.count(css("[aria-pressed=true], .heard, .traced, .playhead, dialog")) == 0
  expect tab.is_disabled("Choose 3 more")
}

test "a finished march leads on to a stronger wind" {
  tab = open_quartet()
  finish_quartet(tab)
  tab.click("Next: a gust")
  expect tab.texts(css(".sheet")) == ["?", "?", "?", "?", "?", "?"]
}

test "a game survives a reload, a visit to the front page, and starting another" {
  tab = open_quartet()
  choose(tab, ["Flute", "Horn", "Tuba"])
  cue_bar(tab, 3)
  heard = tab.name_of(css(".roll"))
  swap_pages(tab, "Flute", "Cornet")
  match each("reload", "front page", "back") {
    "reload" => tab.reload()
    "front page" => tab.visit("/")
    else => {
      tab.click("New march")
      tab.click(css(".wind", showing: "Gale"))
      tab.back()
    }
  }

  expect tab.address() == "/?wind=breeze&march=4"
  expect tab.texts(css(".sheet")) == ["?", "♪", "?", "?"] and tab.name_of(css(".roll")) == heard
}

test "two tabs each keep their own march, and share the best results" {
  first = open_quartet()
  second = open_tab("/?wind=gust&march=1")
  choose(first, ["Flute", "Horn", "Tuba"])
  choose(second, ["Flute", "Horn", "Tuba"])
  cue_bar(first, 1)
  cue_bar(second, 1)
  finish_quartet(first)
  cue_bar(second, 2)
  second.reload()
  expect second.texts(css(".tally")) == ["2 points · par 3"]
  second.click("New march")
  expect second.texts(css(".record")) == ["Par 2 · your best 1 ★★★", "Par 3", "Par 4", "Par 6"]
}

test "a tab that was left open doesn't erase the moves made in another" {
  forgotten = open_quartet()
  tab = open_quartet()
  swap_pages(tab, "Flute", "Cornet")
  choose(forgotten, ["Flute", "Horn", "Tuba"])
  cue_bar(forgotten, 2)
  tab.reload()
  expect tab.texts(css(".entry"))
    == ["Bar 2: Flute, Horn and Tuba", "Flute and Cornet: Cornet pegged"]
}

type Step = cue | peg | reload

test "tabs that take turns at a march both show what one tab alone would" {
  set_time_limit(120s)
  tabs = [open_quartet(), open_quartet()]
  alone = open_tab(quartet_address, browser: "another")
  var to_peg: List<Text> = ["Cornet", "Horn", "Tuba"]
  for turn, step in [Step.all[each(0..3)], Step.all[each(0..3)], Step.peg] {
    for tab in [tabs[turn % 2], alone] {
      match step {
        :cue => {
          choose(tab, ["Flute", "Horn", "Tuba"])
          cue_bar(tab, turn + 1)
          tab.click("Clear")
        }
        :peg => swap_pages(tab, "Flute", to_peg[0])
        :reload => tab.reload()
      }
    }

    if step == :peg { _ = to_peg.remove(0) }
    for tab in tabs {
      expect tab.texts(css(".entry, .sheet")) == alone.texts(css(".entry, .sheet"))
    }
  }

  expect tabs[0].stored(:local, "diary") == alone.stored(:local, "diary")
}

test "if two tabs move at the same moment, the one that's saved over plays on from the save" {
  tab = open_quartet()
  swap_pages(tab, "Flute", "Horn")
  tab.store(:local, "diary", `{"entries":[{"wind":"breeze","number":4,"moves":[{"swap":[0,1]}]}]}`)
  swap_pages(tab, "Flute", "Horn")
  tab.reload()
  expect tab.texts(css(".sheet")) == ["?", "♪", "♪", "?"]
}

test "a move is saved again if a tab with another march saves over it at the same moment" {
  tab = open_quartet()
  swap_pages(tab, "Flute", "Cornet")
  tab.store(:local, "diary", `{"entries":[{"wind":"gust","number":1,"moves":[{"swap":[0,1]}]}]}`)
  tab.visit(each("/?wind=breeze&march=4", "/?wind=gust&march=1"))
  expect tab.count(css(".entry")) == 1
}

test "a march that one tab has finished is finished in another too" {
  first = open_quartet()
  second = open_quartet()
  finish_quartet(first)
  if each(false, true) { second.reload() }
  expect second.texts(css(".result"))
    == ["It took 0 cues and 0 misses, for 0 points against a par of 2."]
}

test "the game can be finished with a damaged save and no room for another" {
  tab = open_quartet()
  tab.store(:local, "diary", "not a diary")
  tab.set_storage_full(true)
  tab.reload()
  finish_quartet(tab)
  expect tab.is_visible("Next: a gust")
}

// This is how the first version of the page wrote a finished breeze and a squall that's under way.
const first_diary = `{"entries":[{"wind":"breeze","number":4,"moves":[{"cue":[[0,2,3],5]},`
  + `{"swap":[0,1]},{"swap":[0,2]},{"swap":[0,3]}],"points":1},`
  + `{"wind":"squall","number":21,"moves":[{"cue":[[5,6,7],0]},{"swap":[0,2]},{"swap":[1,5]}]}]}`

test "a save from the first version opens as it was left" {
  tab = open_blank_tab()
  tab.store(:local, "diary", first_diary)
  tab.visit("/")
  expect tab.texts(css(".billing")) == ["The Weathervane Two-Step in B♭ · Squall no. 21"]
  expect tab.texts(css(".entry")) == [
    "Clarinet and Trombone: Clarinet pegged",
    "Flute and Cornet: a miss",
    "Bar 1: Trombone, Euphonium and Tuba",
  ]

  tab.visit(quartet_address)
  expect tab.texts(css(".result"))
    == ["It took 1 cue and 0 misses, for 1 point against a par of 2."]
}

test "one game with a bar that doesn't exist doesn't lose the others" {
  tab = open_blank_tab()
  damaged = first_diary.replace("[0,2,3],5]", "[0,2,3],8]")
  tab.store(:local, "diary", damaged)
  tab.visit("/?wind=squall&march=21")
  expect tab.count(css(".entry")) == 3
  swap_pages(tab, "Flute", "Cornet")
  expect tab.stored(:local, "diary.replaced") == damaged
}

// Each of these takes the place of a whole entry, or of one of its fields.
const wrong_values: List<Text> = [`null`, `1000`, `"typhoon"`, `[{"wait":1}]`]

test "whatever is wrong with one entry, the others open as they were left" {
  set_time_limit(120s)
  entry = `{"wind":"gust","number":7,"moves":[],"points":9}`
  damaged = entry.replace(each(entry, `"gust"`, `7`, `[]`, `9`), wrong_values[each(0..4)])
  tab = open_blank_tab()
  tab.store(:local, "diary", first_diary.replace(`"points":1},`, `"points":1},` + damaged + ","))
  tab.visit("/")
  expect tab.address() == "/?wind=squall&march=21" and tab.count(css(".entry")) == 3
  tab.visit(quartet_address)
  expect tab.count(css(".entry")) == 4
}

fn open_with_save(text: Str?) -> BrowserTab {
  tab = open_blank_tab()
  tab.store(:local, "diary", text)
  tab.visit(quartet_address)
  tab
}

fn loss_notices(tab: BrowserTab) -> Int {
  tab.count(role(:alert), showing: "saved games couldn't be read")
}

const one_swap = `{"entries":[{"wind":"breeze","number":4,"moves":[{"swap":[0,1]}]}]}`

test "a save that lacks its last brace is reported, and not again after a reload" {
  tab = open_with_save(one_swap.first_bytes(one_swap.size - 1))
  expect tab.count(css(".entry")) == 0 and loss_notices(tab) == 1
  tab.reload()
  expect loss_notices(tab) == 0
}

test "a first visit, or a good save, gets no notice" {
  saves: List<Text?> = [none, one_swap, first_diary, `{ "entries": [] }`]
  tab = open_with_save(saves[each(0..4)])
  expect tab.count(role(:alert)) == 0
}

test "the notice says whether all of the save was left out, or only part" {
  tab = open_with_save(`{"entries":[7]}`)
  expect tab.texts(css(".alert span"))
    == ["Your saved games couldn't be read, and have been left out."]

  tab.close()
  other = open_with_save(one_swap.replace(`[{"wind"`, `[7,{"wind"`))
  expect other.texts(css(".alert span"))
    == ["Part of your saved games couldn't be read. The rest has been kept."]
  expect other.is_visible("Cornet's page, pegged")
}

test "a game that's listed twice opens from its later entry, and both stay in the save" {
  twice = `{"entries":[{"wind":"breeze","number":4,"moves":[{"swap":[0,1]}]},`
    + `{"wind":"breeze","number":4,"moves":[{"swap":[0,3]}]}]}`
  tab = open_with_save(twice)
  expect tab.texts(css(".entry")) == ["Flute and Tuba: Flute pegged"]
  expect tab.count(role(:alert)) == 0 and tab.stored(:local, "diary") == twice
}

// These spoil the whole text, its list, one game in it, or one move.
const damages: List<(Text, Text)> = [
  (one_swap, ""),
  (one_swap, `null`),
  (`entries`, `entriez`),
  (`"breeze"`, `"typhoon"`),
  (`[{"wind"`, `[7,{"wind"`),
  (`[0,1]`, `[0,9]`),
  (`[0,1]}`, `[0,1]},{"cue":[[0,2],0]}`),
]

test "whatever is left out of a save, and whenever, it's reported once and play goes on" {
  set_time_limit(120s)
  (sound, spoiled) = damages[each(0..damages.size)]
  damaged = one_swap.replace(sound, spoiled)
  when = each("before the visit", "during it", "while the tab is frozen")
  tab = open_with_save(if when == "before the visit" { damaged } else { one_swap })
  if when != "before the visit" {
    tab.store(:local, "diary", damaged, is_heard: when == "during it")
  }

  swap_pages(tab, "Horn", "Tuba")
  expect tab.is_visible("Tuba's page, pegged") and loss_notices(tab) == 1

  tab.click("Dismiss")
  swap_pages(tab, "Flute", "Horn")
  expect loss_notices(tab) == 0
  tab.reload()
  expect loss_notices(tab) == 0
}

test "damage that hasn't been saved over is still reported only once" {
  tab = open_quartet()
  is_full = each(false, true)
  tab.store(:local, "diary", "not a diary", is_heard: not is_full)
  if is_full {
    tab.set_storage_full(true)
    tab.reload()
  }

  expect loss_notices(tab) == 1
  tab.click("Dismiss")
  if not is_full { tab.reload() }
  swap_pages(tab, "Flute", "Cornet")
  expect loss_notices(tab) == 0
}

test "a game's forbidden move is reported when that game is opened" {
  tab = open_quartet()
  tab.click("New march")
  tab.click(css(".wind", showing: "Gust"))
  tab.store(:local, "diary", one_swap.replace(`[0,1]`, `[0,9]`))
  expect loss_notices(tab) == 0
  tab.back()
  expect loss_notices(tab) == 1
}

// A save that has every march of this wind but no. 500.
fn all_but_500(wind: Str) -> Text {
  numbers = List.filled_by(999, i => i + 1).filter(number => number != 500)
  entries = numbers.map(number => `{"wind":"` + wind + `","number":` + "{number}" + `,"moves":[]}`)
  `{"entries":[` + entries.join(",") + `]}`
}

test "a new march is the only one that's never been opened, every time" {
  set_time_limit(120s)
  tab = open_blank_tab()
  for _ in 0..3 {
    tab.store(:local, "diary", all_but_500("breeze"), is_heard: false)
    tab.visit(quartet_address)
    tab.click("New march")
    tab.click(css(".wind", showing: "Breeze"))
    expect tab.address() == "/?wind=breeze&march=500"
  }
}

test "the march after a finished one has never been opened either" {
  set_time_limit(120s)
  tab = open_with_save(all_but_500("gust"))
  finish_quartet(tab)
  tab.click("Next: a gust")
  expect tab.address() == "/?wind=gust&march=500"
}

test "marks are shared by tabs and saved with their game, but a link doesn't carry them" {
  set_time_limit(120s)
  tabs = [open_quartet(), open_quartet()]
  toggle_marks(tabs[0], "Flute", ["Cornet"])
  expect marks_shown(tabs[1]) == ["Flute: Cornet"]
  swap_pages(tabs[1], "Flute", "Tuba")
  for tab in tabs {
    expect tab.is_visible("Flute's page, pegged") and marks_shown(tab) == ["Tuba: Cornet"]
    tab.reload()
    expect marks_shown(tab) == ["Tuba: Cornet"] and loss_notices(tab) == 0
    tab.click("New march")
    tab.click(css(".wind", showing: "Breeze"))
    expect marks_shown(tab).is_empty()
    tab.back()
    expect marks_shown(tab) == ["Tuba: Cornet"]
  }

  expect marks_shown(open_tab(tabs[0].address(), browser: "another")).is_empty()
  toggle_marks(tabs[0], "Tuba", ["Cornet"])
  expect tabs.all(tab => marks_shown(tab).is_empty())
  swap_pages(tabs[1], "Cornet", "Horn")
  for tab in tabs { tab.reload() }
  expect tabs.all(tab => marks_shown(tab).is_empty())
}

test "a mark from another tab leaves this one's group, tracing and playing alone" {
  tabs = [open_quartet(), open_quartet()]
  choose(tabs[0], ["Flute", "Horn", "Tuba"])
  cue_bar(tabs[0], 2)
  tabs[0].click("Trace the Horn part")
  toggle_marks(tabs[1], "Flute", ["Cornet"])
  expect tabs[0].count(css(".traced, .playhead")) == 2 and tabs[0].is_enabled("Cue bar 2")
}

// The page on the horn's stand bears Tuba. This is how marks were first saved.
const one_mark = `{"entries":[{"wind":"breeze","number":4,"moves":[{"swap":[0,1]}],`
  + `"pencil":{"marks":[{"page":2,"name":3}],"strokes":1}}]}`

test "a tab that was frozen neither loses the marks made meanwhile nor brings old ones back" {
  tab = open_with_save(one_mark)
  meanwhile = one_mark.replace(`2,"name":3}],"strokes":1`, `3,"name":2}],"strokes":3`)
  tab.store(:local, "diary", meanwhile, is_heard: false)
  is_marking = each(true, false)
  if is_marking {
    toggle_marks(tab, "Flute", ["Horn"])
  } else {
    choose(tab, ["Flute", "Horn", "Tuba"])
    cue_bar(tab, 1)
  }

  if each(true, false) { tab.reload() }
  expected: List<Text> = if is_marking { ["Flute: Horn", "Tuba: Horn"] } else { ["Tuba: Horn"] }
  expect marks_shown(tab) == expected
}

// These are from a tab with another march, and from one that made a move in this one.
const saves_over: List<Text> = [
  `{"entries":[{"wind":"gust","number":1,"moves":[]}]}`,
  one_swap.replace(`[0,1]}`, `[0,1]},{"cue":[[0,1,2],0]}`),
]

test "a mark is saved again if another tab saves over it at the same moment" {
  tab = open_with_save(one_swap)
  toggle_marks(tab, "Horn", ["Tuba"])
  tab.store(:local, "diary", saves_over[each(0..saves_over.size)])
  expect marks_shown(tab) == ["Horn: Tuba"]
  tab.reload()
  expect marks_shown(tab) == ["Horn: Tuba"] and tab.is_visible("Cornet's page, pegged")
}

test "if two tabs have each made one change to the marks, the one that saved last wins" {
  tab = open_quartet()
  toggle_marks(tab, "Flute", ["Cornet"])
  tab.store(:local, "diary", one_mark.replace(`{"swap":[0,1]}`, ""))
  for _ in 0..2 {
    expect marks_shown(tab) == ["Horn: Tuba"] and tab.count(role(:alert)) == 0
    tab.reload()
  }
}

test "marks stay on their pages when there's no room to save them" {
  tab = open_quartet()
  tab.set_storage_full(true)
  toggle_marks(tab, "Flute", ["Cornet", "Horn"])
  swap_pages(tab, "Flute", "Tuba")
  toggle_marks(tab, "Horn", ["Tuba"])
  expect marks_shown(tab) == ["Horn: Tuba", "Tuba: Cornet, Horn"]

  tab.set_storage_full(false)
  toggle_marks(tab, "Tuba", ["Horn"])
  tab.reload()
  expect marks_shown(tab) == ["Horn: Tuba", "Tuba: Cornet"]
}

test "an open game's marks, like its moves, outlast a ruined save and go into the next" {
  tab = open_with_save(one_mark)
  tab.store(:local, "diary", "not a diary", is_heard: each(true, false))
  toggle_marks(tab, "Flute", ["Horn"])
  tab.reload()
  expect marks_shown(tab) == ["Flute: Horn", "Horn: Tuba"]
  expect tab.is_visible("Cornet's page, pegged")
}

test "a mark is saved even if the count of changes can go no higher" {
  tab = open_with_save(one_mark.replace(`"strokes":1`, "\"strokes\":{Int.max_value()}"))
  toggle_marks(tab, "Flute", ["Horn"])
  tab.reload()
  expect marks_shown(tab) == ["Flute: Horn", "Horn: Tuba"]
}

test "an older save opens with no marks, and a spoiled mark is reported once" {
  tab = open_with_save(one_swap)
  expect tab.is_visible("Cornet's page, pegged")
  expect marks_shown(tab).is_empty() and loss_notices(tab) == 0
  toggle_marks(tab, "Horn", ["Tuba"])
  expect tab.stored(:local, "diary") == one_mark

  is_heard = each(false, true)
  tab.store(
    :local,
    "diary",
    one_mark.replace(`"name":3`, each(`"name":9`, `"name":"oboe"`)),
    is_heard: is_heard,
  )
  if not is_heard { tab.reload() }
  for notices in [1, 0] {
    expect tab.is_visible("Cornet's page, pegged")
    expect marks_shown(tab).is_empty() and loss_notices(tab) == notices
    tab.reload()
  }
}

test "an unreadable game is reported once, even if no move is made before the next visit" {
  damaged = one_swap.replace(`[{"wind"`, `[7,{"wind"`)
  tab = open_with_save(damaged)
  expect loss_notices(tab) == 1 and tab.stored(:local, "diary.replaced") == damaged
  tab.reload()
  expect loss_notices(tab) == 0 and loss_notices(open_quartet()) == 0
}
