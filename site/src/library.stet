// Finds games and keeps them. The address names the open one, so a link gives a friend the very
// same puzzle, and Back returns to the one before.
import json
import router
import storage
import ./rules/diary { Diary, Loss, loss_in }
import ./rules/game { Game, MarchNumber, march_count }
import ./rules/pencil { Pencil }
import ./rules/wind { Wind }

pub const save_key = "diary"

live saved = storage.slot(save_key, Diary(), from_text: Diary.read, shows_notice: false)
pub live diary = @saved.value
pub live has_save_failed = @saved.has_failed

// What's been left out of the save, until the player dismisses the notice.
pub var loss: Loss? = none

// The damaged text that this tab has reported, and not yet saved over.
live reported = storage.slot<Text?>("reported", none, area: :session, shows_notice: false)

// The game that this tab saved last, and the text that it wrote, which needn't be checked again.
var last_save: (Wind, MarchNumber, Text?)? = none

fn saved_text() -> Text? { Storage.get(:local, save_key) }

pub fn report_loss(game: Game) {
  text = saved_text() else return
  if @reported.value == text or @last_save == some((game.wind, game.number, some(text))) { return }
  @loss = loss_in(text, game.wind, game.number) else return
  @reported.set(text)
}

pub fn dismiss_loss() { @loss = none }

pub fn save(game: Game, pencil: Pencil) {
  // Saving wipes out any sign of damage.
  report_loss(game)
  @saved.change(it => {
    it.write(game)
    it.write_pencil(game.wind, game.number, pencil)
  })

  if @has_save_failed or not wipe_out_damage() { return }
  @last_save = (game.wind, game.number, saved_text())
  if @reported.value is not none { @reported.set(none) }
}

// The slot writes nothing if the diary is just as it was read, which would leave the damage to be
// reported again. This keeps a copy where the slot would have. It returns false if there's no room.
fn wipe_out_damage() -> Bool {
  damaged = @reported.value else return true
  if saved_text() != damaged { return true }
  _ = Storage.set(:local, "{save_key}.replaced", damaged)
  Storage.set(:local, save_key, json.encode(@diary))
}

// A tab that was frozen hasn't heard what the others have saved.
pub fn read_again() { @saved.read_again() }

pub fn best_points(wind: Wind) -> Int? { @diary.best_points(wind) }

fn named_in_address() -> (Wind, MarchNumber)? {
  wind = try Wind.from_name(try router.query("wind"))
  (wind, try MarchNumber.of(try (try router.query("march")).to_int()))
}

// The game that the address asks for, or else the last one played, or else an easy one.
pub fn requested_game() -> Game {
  (wind, number) = named_in_address() else @diary.latest() else (Wind.breeze, fresh_number(:breeze))
  @diary.resume(wind, number)
}

pub fn put_in_address(game: Game) { router.replace(address_of(game.wind, game.number)) }

pub fn go_to_new_march(wind: Wind) { router.push(address_of(wind, fresh_number(wind))) }

fn address_of(wind: Wind, number: MarchNumber) -> Href { "?wind={wind.name}&march={number}" }

fn fresh_number(wind: Wind) -> MarchNumber { @diary.unplayed(wind, 1 + Random.below(march_count)) }
