// Replaces single recipes to lessen the excess, as far as a budget for waste allows.
import ./board { Board, Substitution }
import ./estimate { Estimate }
import ./legacy { Forecast }
import ./season { Menu, Season }

// The least wasteful way to replace this recipe that lessens the excess and keeps the rules, if
// one is within the budget. A recipe that nobody orders would waste least, so none is considered.
fn cheapest_replacement(
  season: Season,
  edit board: Board,
  edit estimate: Estimate,
  week: Size,
  removed: Size,
  budget_cents: i128,
) -> Substitution? {
  excess = board.excess
  var cheapest: Substitution? = none, most_cents = budget_cents
  for added in copy board.remaining {
    if season.recipes[added].expected_orders == 0 or board.menus[week].has(added) { continue }
    move = [Substitution { week, removed, added }]
    board.apply(move)
    helps = board.faults() == 0 and board.excess < excess
    board.undo(move)
    if not helps { continue }

    estimate.apply(move)
    if estimate.cents <= most_cents {
      cheapest = move[0]
      most_cents = estimate.cents - 1
    }

    estimate.undo(move)
  }

  cheapest
}

// Given menus that keep the rules, replaces one recipe at a time, until no replacement lessens the
// excess, keeps the rules and leaves the season's waste within the budget.
pub fn replace_within_budget(
  season: Season,
  forecast: Forecast,
  start: [Menu],
  budget_cents: i128,
) -> List<Menu> {
  var board = Board(season, start, baseline: start), estimate = Estimate(season, forecast, start)
  loop {
    before = board.excess
    for week in copy board.unannounced_weeks {
      for removed in copy board.menus[week] {
        if not board.is_over_limit(week, removed) { continue }
        replacement = cheapest_replacement(
          season,
          edit board,
          edit estimate,
          week,
          removed,
          budget_cents,
        ) else continue
        board.apply([replacement])
        estimate.apply([replacement])
      }
    }

    if board.excess == before { return board.menus }
  }
}
