// Finds games and keeps them. The address names the open one, so a link gives a friend the very
// same puzzle, and Back returns to the one before. All saving is done here.
import json
import router
import storage
import ./rules/diary { Diary, Loss, loss_in }
import ./rules/game { Game, MarchNumber, march_count }
import ./rules/march { Bar }
import ./rules/pencil { Pencil }
import ./rules/wind { Wind }

const save_key = "diary"

live saved = storage.slot(save_key, Diary(), from_text: Diary.read, shows_notice: false)
live diary = @saved.value
pub live has_save_failed = @saved.has_failed

// What's been left out of the save, until the player dismisses the notice.
pub var loss: Loss? = none

// The damaged text that this tab has reported, and not yet saved over.
live reported = storage.slot<Text?>("reported", none, area: :session, shows_notice: false)

// The game that this tab saved last, and the text that it wrote, which needn't be checked again.
var last_save: (Wind, MarchNumber, Text?)? = none

// The open game, and its marks.
pub var game = requested_game()
pub var pencil = saved_pencil()

pub fn cue_or_recall(seats: [Int], bar: Bar) -> Int { @game.cue_or_recall(seats, bar) }

pub fn swap(a: Int, b: Int) { @game.swap(a, b) }

pub fn set_mark(seat: Int, name: Int, is_marked: Bool) {
  // A tab that was frozen hasn't heard what the others have saved.
  @saved.read_again()
  arrived = saved_pencil()
  if arrived.replaces(@pencil) { @pencil = arrived }
  @pencil.set(@game, seat, name, is_marked)
  save()
}

fn saved_pencil() -> Pencil { @diary.pencil(@game.wind, @game.number) }

// Keeps those in step with the address, the save and any other tabs. `on.open` runs when another
// game, or another tab's version of this one, has taken the open game's place.
pub helper keep_in_step(on.open) {
  task follow_address {
    restart on router.url

    @game = requested_game()
    @pencil = saved_pencil()
    on.open()
    save()
    router.replace(address_of(@game.wind, @game.number))
  }

  // Whichever of this tab and the save is behind catches up. Turns that came from another tab
  // aren't saved again, since that could race with its next one.
  task keep_up_with_saved_turns {
    restart on @game.turns.size, @diary

    resumed = @diary.resume(@game.wind, @game.number)
    if resumed.turns == @game.turns { return }
    if @game.carries_on_from(resumed) {
      save()
    } else {
      @game = resumed
      on.open()
    }
  }

  task keep_up_with_saved_marks {
    restart on @diary

    arrived = saved_pencil()
    if arrived.replaces(@pencil) { @pencil = arrived } else { save() }
  }

  // Damage doesn't always change the diary that's read.
  live other_tabs = storage.watch(save_key, on.outside_change: report_loss())
}

fn saved_text() -> Text? { Storage.get(:local, save_key) }

fn report_loss() {
  text = saved_text() else return
  if @reported.value == text or @last_save == some((@game.wind, @game.number, some(text))) {
    return
  }

  @loss = loss_in(text, @game.wind, @game.number) else return
  @reported.set(text)
}

pub fn dismiss_loss() { @loss = none }

fn save() {
  // Saving wipes out any sign of damage.
  report_loss()
  (open_game, open_pencil) = (@game, @pencil)
  @saved.change(it => {
    it.write(open_game)
    it.write_pencil(open_game.wind, open_game.number, open_pencil)
  })

  if @has_save_failed or not wipe_out_damage() { return }
  @last_save = (@game.wind, @game.number, saved_text())
  if @reported.value is not none { @reported.set(none) }
}

// The slot writes nothing if the diary is just as it was read, which would leave the damage to be
// reported again. This keeps a copy where the slot would have. It returns false if there's no room.
fn wipe_out_damage() -> Bool {
  damaged = @reported.value else return true
  if saved_text() != damaged { return true }
  _ = Storage.set(:local, "{save_key}.replaced", damaged)
  Storage.set(:local, save_key, json.encode(@diary))
}

pub fn best_points(wind: Wind) -> Int? { @diary.best_points(wind) }

fn named_in_address() -> (Wind, MarchNumber)? {
  wind = try Wind.from_name(try router.query("wind"))
  (wind, try MarchNumber.of(try (try router.query("march")).to_int()))
}

// The game that the address asks for, or else the last one played, or else an easy one.
fn requested_game() -> Game {
  (wind, number) = named_in_address() else @diary.latest() else (Wind.breeze, fresh_number(:breeze))
  @diary.resume(wind, number)
}

pub fn go_to_new_march(wind: Wind) { router.push(address_of(wind, fresh_number(wind))) }

fn address_of(wind: Wind, number: MarchNumber) -> Href { "?wind={wind.name}&march={number}" }

fn fresh_number(wind: Wind) -> MarchNumber { @diary.unplayed(wind, 1 + Random.below(march_count)) }
