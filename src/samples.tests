// Seasons for tests.
import ./season { Season }
import ./season_file

pub const small_json: [u8] = embed "../examples/small.json"

// Two weeks of two recipes, one of which has to be vegetarian, with no repeats.
pub fn small() -> Season {
  season_file.parse(small_json) catch e { panic("{e.message}") }
}

pub const pesto: Size = 0       // vegetarian, with basil
pub const korma: Size = 1       // with cream
pub const stroganoff: Size = 2  // vegetarian, with cream
pub const beef: Size = 3        // with basil
