// Replaces single recipes to lessen the excess, as far as a budget for waste allows.
import ./board { Substitution }
import ./legacy { Forecast }
import ./priced_board { PricedBoard }
import ./season { Menu, Season }

// The least wasteful way to replace this recipe that lessens the excess and keeps the rules, if one
// is within the budget. A recipe that nobody orders would waste least, so none is considered.
fn cheapest_replacement(
  season: Season,
  edit priced: PricedBoard,
  week: Size,
  removed: Size,
  budget_cents: i128,
) -> Substitution? {
  excess = priced.board.excess
  var cheapest: Substitution? = none, most_cents = budget_cents
  for added in copy priced.board.remaining {
    if season.recipes[added].expected_orders == 0 or priced.board.has(week, added) { continue }
    move = [Substitution { week, removed, added }]
    if not priced.apply_if(move, board => board.faults() == 0 and board.excess < excess) {
      continue
    }

    if priced.cents() <= most_cents {
      cheapest = move[0]
      most_cents = priced.cents() - 1
    }

    priced.undo(move)
  }

  cheapest
}

// Given menus that keep the rules, replaces one recipe at a time, until no replacement lessens the
// excess, keeps the rules and leaves the season's waste within the budget.
pub fn replace_within_budget(
  season: Season,
  forecast: Forecast,
  start: [Menu],
  budget_cents: i128,
) -> List<Menu> {
  var priced = PricedBoard(season, forecast, start)
  loop {
    before = priced.board.excess
    for week in copy priced.board.unannounced_weeks {
      for removed in copy priced.board.menus[week] {
        if not priced.board.is_over_limit(week, removed) { continue }
        cheapest = cheapest_replacement(season, edit priced, week, removed, budget_cents)
        if cheapest is some(replacement) { priced.apply([replacement]) }
      }
    }

    if priced.board.excess == before { return priced.board.menus }
  }
}
