// Lowers waste by exchanging recipes among the open weeks. No recipe gains or loses a serving.
import random
import ./board { Board, Substitution }
import ./cooling { Cooling }
import ./estimate { Estimate }
import ./legacy { Forecast }
import ./season { Menu, Season }

// Moves change the waste by parts of a case, so a case's price sets the scale of the search.
fn typical_case_cents(season: Season) -> Int {
  perishables = season.ingredients.filter(ingredient => ingredient.is_perishable)
  if perishables.is_empty() { return 0 }
  perishables.sum(ingredient => ingredient.case_price.units).ceil_div(perishables.size)
}

// Given menus that keep the rules, returns the least wasteful that it finds which keep them too,
// and are no more crowded with one cuisine, in total or in their worst week. It tries `effort`
// moves for each place on an open menu.
pub fn reduce_waste(season: Season, forecast: Forecast, start: [Menu], effort: Size) -> List<Menu> {
  scale = typical_case_cents(season)
  if scale == 0 { return start }

  var board = Board(season, start), estimate = Estimate(season, forecast, start)
  var best = copy start, best_cents = estimate.cents
  crowding_limit = board.crowding
  steps = effort * board.open_slots()
  var cooling = Cooling(F64(scale), F64(scale) * 0.02, steps)
  var rng = random.new(1), move = List<Substitution>()
  for _ in 0..steps {
    if best_cents == 0 { break }
    cooling.step()
    board.draw_exchange(edit rng, edit move)
    board.apply(move)
    is_more_crowded = board.crowding > crowding_limit or board.piled > 0
    if board.faults() > 0 or board.replaced > 0 or is_more_crowded {
      board.undo(move)
      continue
    }

    before = estimate.cents
    estimate.apply(move)
    if not cooling.accepts(estimate.cents - before, edit rng) {
      estimate.undo(move)
      board.undo(move)
    } else if estimate.cents < best_cents {
      best = board.menus
      best_cents = estimate.cents
    }
  }

  best
}
