import random
import ./board { Board }
import ./legacy
import ./moves
import ./season { Recipe, Stock }
import ./testing/generators { Shape, planted, with_shelf_lives }
import ./testing/samples { basil, beef, korma, pesto, set_portion, small, stroganoff }

// If this fails after a change to the Python, the search is aiming at the wrong figure.
test "the estimate is Python's price to the cent, after moves and undos" (seed: Int) {
  start = planted(seed, Shape { weeks: 5, per_week: 3, wait: 2, recipes: 10 })
  menus = start.menus
  season = if each(false, true) { with_shelf_lives(seed, start.season) } else { start.season }
  forecast = legacy.forecast(season)
  var board = Board(season, menus, baseline: menus), estimate = Estimate(season, forecast, menus)
  var rng = random.new(seed), move = List<Substitution>()
  for _ in 0..board.unannounced_places() {
    if rng.chance(0.5) {
      moves.draw_exchange(board, edit rng, edit move)
    } else {
      moves.draw_group_exchange(board, edit rng, edit move)
    }

    estimate.apply(move)
    if rng.chance(0.5) { board.apply(move) } else { estimate.undo(move) }
  }

  expect estimate.cents == legacy.price(season, board.menus).cents()
}

test "the largest numbers that a file may have don't overflow" {
  var season = small()
  for edit week in season.weeks { week.demand_percent = 1000 }
  for edit ingredient in season.ingredients {
    ingredient.case_size = 999_999.997
    ingredient.case_price = 1_000_000
  }

  for edit recipe in season.recipes {
    recipe.expected_orders = 100_000_000
    for edit use in recipe.uses { use.per_order = 1_000_000 }
  }

  menus: List<Menu> = [[pesto, beef], [korma, stroganoff]]
  forecast = legacy.forecast(season)
  expect Estimate(season, forecast, menus).cents == legacy.price(season, menus).cents()
}

test "a week's needs of something that keeps may pass 64 bits" {
  var season = small()
  season.weeks[0].demand_percent = 1000
  season.recipes[pesto].expected_orders = 100_000_000
  set_portion(edit season, pesto, basil, 1_000_000)
  season.recipes =
    List.filled_by(12, number => Recipe { ..season.recipes[pesto], name: "{number}" })
  edit ingredient = season.ingredients[basil]
  ingredient.case_size = 999_999.997
  ingredient.keeps_weeks = Int.max_value()
  ingredient.stock = Stock { amount: 1_000_000, weeks_left: Int.max_value() }

  menus: List<Menu> = [List.filled_by(12, recipe => Size(recipe)), []]
  forecast = legacy.forecast(season)
  expect Estimate(season, forecast, menus).cents == legacy.price(season, menus).cents()
}
