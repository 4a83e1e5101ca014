import ./legacy
import ./testing/samples { beef, korma, one_italian_a_week, pesto, small, stroganoff }

// One week, whose pesto and korma have one cuisine. They waste 36.60.
fn with_excess() -> Season {
  Season { ..one_italian_a_week([korma], small()), weeks: [small().weeks[0]] }
}

fn replaced(season: Season, budget_cents: Int) -> Menu {
  replace_within_budget(season, legacy.forecast(season), [[korma, pesto]], budget_cents)[0]
}

test "a replacement may use up the budget, and not a cent more" {
  expect replaced(with_excess(), 96) == [beef, pesto]
  expect replaced(with_excess(), 95) == [korma, pesto]
}

test "the least wasteful replacement is taken, and no more once the limit is kept" {
  expect replaced(with_excess(), 100_000) == [beef, pesto]
}

test "a recipe that nobody orders is no replacement" {
  var season = with_excess()
  season.recipes[beef].expected_orders = 0
  expect replaced(season, 100_000) == [stroganoff, pesto]
}

test "a replacement has to keep the rules" {
  var season = with_excess()
  season.recipes[beef].weeks_since_served = 1
  expect replaced(season, 3660) == [korma, stroganoff]
}
