// Lowers waste by exchanging recipes among the unannounced weeks. No recipe gains or loses a
// serving.
import random { Rng }
import ./board { Board, Substitution }
import ./legacy { Forecast }
import ./moves
import ./priced_board { PricedBoard }
import ./round { Round }
import ./season { Menu, Season }

// Moves change the waste by parts of a case, so a case's price sets the scale of the search. They
// only change the waste of what the unannounced weeks need, so no other price may count.
fn typical_case_cents(season: Season, forecast: Forecast, menus: [Menu]) -> Int {
  var needed = Set<Size>()
  for week, menu in menus {
    if season.weeks[week].announced is not none { continue }
    for recipe in menu {
      for use in season.recipes[recipe].uses {
        is_needed = forecast[week][recipe] > 0 and use.per_order > 0
        if is_needed and season.ingredients[use.ingredient].is_perishable {
          needed.add(use.ingredient)
        }
      }
    }
  }

  if needed.is_empty() { return 0 }
  needed.keys().sum(position => season.ingredients[position].case_price.units).ceil_div(needed.size)
}

// Every round cools to this part of the scale.
const final_heat = 0.02

// There's a round in each style, and each starts from the best menus so far. The first does nearly
// all the work, with small moves. The short ones add wide moves, for menus that small ones can't
// reach. `afresh` suits a small season, and `polish`, which stays near its start, a large one.
table Style | heat: F64  | is_wide: Bool {
  main      | 1.0        | false
  afresh    | 1.0        | true
  polish    | final_heat | true
}

// The main round takes this many steps for each that a wide round takes.
const main_steps_per_wide_step = 40

// Even at the least effort, a wide round tries about this many groups.
const fewest_groups = 500

// The part of a wide round's small moves that are replacements. The rest are exchanges.
const replacement_chance = 0.2

// A group takes longer to move the larger a menu is, so it's drawn that much less often.
fn moves_per_group(season: Season) -> Int { 2 * season.recipes_per_week }

fn Style.steps(self, season: Season, main_steps: Int) -> Int {
  if not @is_wide { return main_steps }
  max(main_steps / main_steps_per_wide_step, fewest_groups * moves_per_group(season))
}

fn Style.draw(self, season: Season, board: Board, edit rng: Rng, edit move: List<Substitution>) {
  if not @is_wide {
    moves.draw_exchange(board, edit rng, edit move)
  } else if rng.below(moves_per_group(season)) == 0 {
    moves.draw_group_exchange(board, edit rng, edit move)
  } else if rng.chance(replacement_chance) {
    // This costs no serving in a closed week, whose recipes may be in the way of an exchange.
    moves.draw_replacement(board, edit rng, edit move)
  } else {
    moves.draw_exchange(board, edit rng, edit move)
  }
}

// Saving waste may cost neither a rule nor any variety.
fn is_allowed(board: Board, most_excess: Int) -> Bool {
  board.faults() == 0
    and board.replaced == 0
    and board.over_ceiling == 0
    and board.excess <= most_excess
}

// Runs one round, and returns the least wasteful menus that it comes across.
fn least_wasteful(
  style: Style,
  season: Season,
  forecast: Forecast,
  start: [Menu],
  scale: F64,
  effort: Size,
) -> List<Menu> {
  var priced = PricedBoard(season, forecast, start)
  var best = copy start, best_cents = priced.cents()
  most_excess = priced.board.excess
  steps = style.steps(season, effort * priced.board.unannounced_places())
  var round = Round(scale * style.heat, scale * final_heat, steps), move = List<Substitution>()
  while best_cents != 0 and round.next_step() {
    style.draw(season, priced.board, edit round.rng, edit move)
    before = priced.cents()
    if not priced.apply_if(move, board => is_allowed(board, most_excess)) { continue }
    if not round.accepts(priced.cents() - before) {
      priced.undo(move)
    } else if priced.cents() < best_cents {
      best = priced.board.menus
      best_cents = priced.cents()
    }
  }

  best
}

// Given menus that keep the rules, returns the least wasteful that it finds which keep them too,
// and have no more excess, and no higher cuisine ceiling. It tries a little over
// `effort` moves for each place on an unannounced menu.
pub fn reduce_waste(season: Season, forecast: Forecast, start: [Menu], effort: Size) -> List<Menu> {
  scale = typical_case_cents(season, forecast, start)
  if scale == 0 { return start }

  var best = copy start
  for style in Style.all {
    best = least_wasteful(style, season, forecast, best, F64(scale), effort)
  }

  best
}
