// Which march is open. The address names it, so a link gives a friend the very same puzzle.
import router
import ./rules/game { Game, MarchNumber, march_count }
import ./rules/wind { Wind }

fn named_in_address() -> (Wind, MarchNumber)? {
  wind = try Wind.from_name(try router.query("wind"))
  (wind, try MarchNumber.of(try (try router.query("march")).to_int()))
}

// The game that the address asks for, or else an easy one.
pub fn requested_game() -> Game {
  (wind, number) = named_in_address() else (Wind.breeze, fresh_number())
  Game(wind, number)
}

pub fn is_in_address(game: Game) -> Bool { named_in_address() == (game.wind, game.number) }

pub fn put_in_address(game: Game) { router.replace(address_of(game.wind, game.number)) }

pub fn go_to_new_march(wind: Wind) { router.push(address_of(wind, fresh_number())) }

fn address_of(wind: Wind, number: MarchNumber) -> Href { "?wind={wind.name}&march={number}" }

fn fresh_number() -> MarchNumber { 1 + Random.below(march_count) }
