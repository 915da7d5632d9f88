// Finds games and keeps them. The address names the open one, so a link gives a friend the very
// same puzzle, and Back returns to the one before.
import router
import storage
import ./rules/diary { Diary }
import ./rules/game { Game, MarchNumber, march_count }
import ./rules/wind { Wind }

live saved = storage.slot("diary", Diary(), from_text: Diary.read, shows_notice: false)
pub live diary = @saved.value
pub live has_save_failed = @saved.has_failed

pub fn save(game: Game) { @saved.change(it => it.write(game)) }

pub fn best_points(wind: Wind) -> Int? { @diary.best_points(wind) }

fn named_in_address() -> (Wind, MarchNumber)? {
  wind = try Wind.from_name(try router.query("wind"))
  (wind, try MarchNumber.of(try (try router.query("march")).to_int()))
}

// The game that the address asks for, or else the last one played, or else an easy one.
pub fn requested_game() -> Game {
  (wind, number) = named_in_address() else @diary.latest() else (Wind.breeze, fresh_number(:breeze))
  @diary.resume(wind, number)
}

pub fn put_in_address(game: Game) { router.replace(address_of(game.wind, game.number)) }

pub fn go_to_new_march(wind: Wind) { router.push(address_of(wind, fresh_number(wind))) }

fn address_of(wind: Wind, number: MarchNumber) -> Href { "?wind={wind.name}&march={number}" }

fn fresh_number(wind: Wind) -> MarchNumber { @diary.unplayed(wind, 1 + Random.below(march_count)) }
