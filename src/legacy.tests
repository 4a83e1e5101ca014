// These tests call the real Python, unless they set its answer.
import ./season { Stock }
import ./testing/samples {
  add_twin, basil, beef, cream, korma, no_such_recipe, pesto, rice, small, stroganoff, without,
}

test "leftovers of whole cases are wasted each week, unless they keep" {
  priced = price(small(), [[pesto, korma], [stroganoff, beef]])

  // The second week has 105% of the orders: 42 of stroganoff, and 31.5 or 32 of beef.
  expect priced.waste == [
    Waste { amount: 1016, cost: 24.38 },   // 400 g and 616 g of basil
    Waste { amount: 12.75, cost: 57.38 },  // 6 l and 6.75 l of cream, which costs 30.375
    Waste { amount: 0, cost: 0 },
  ]
  expect priced.cents() == 8176
}

test "recipes in one week share a case" {
  expect price(small(), [[pesto, beef], []]).waste[basil] == Waste { amount: 40, cost: 0.96 }
}

test "an exact number of cases wastes nothing, and one order more opens another" {
  var season = small()
  season.recipes[pesto].expected_orders = 200
  expect price(season, [[pesto], []]).waste[basil] == Waste { amount: 0, cost: 0 }
  season.recipes[pesto].expected_orders = 201
  expect price(season, [[pesto], []]).waste[basil] == Waste { amount: 990, cost: 23.76 }
}

// The waste of basil, at 24.00 for 1,000 g, if pesto takes 600 g in each week that has a P.
fn basil_waste(weeks: Str, keeps_weeks: Int, stock: Stock = Stock {}) -> Waste {
  var season = small()
  season.weeks = List.filled(weeks.size, season.weeks[0])
  season.ingredients[basil].keeps_weeks = keeps_weeks
  season.ingredients[basil].stock = stock
  price(season, weeks.bytes.map(week => if week == 'P' { [pesto] } else { Menu() })).waste[basil]
}

test "a leftover is used up to its last good week, and ages while it isn't needed" {
  expect basil_waste("P-P---", 3) == Waste { amount: 800, cost: 19.20 }
  expect basil_waste("P--P--P--", 3) == Waste { amount: 1200, cost: 28.80 }

  // The second week opens a case, whose 800 g are still good in the third.
  expect basil_waste("PPP-", 2) == Waste { amount: 200, cost: 4.80 }
}

test "what's left at the end of the season is waste, though it's still good" {
  expect basil_waste("PPP", Int.max_value()) == Waste { amount: 200, cost: 4.80 }
}

test "stock is used first, and is wasted at the case price after its own weeks" {
  expect basil_waste("PP", 4, Stock { amount: 1200, weeks_left: 2 }).amount == 0
  expect basil_waste("P-P", 4, Stock { amount: 3100, weeks_left: 2 })
    == Waste { amount: 2900, cost: 69.60 }
  expect basil_waste("-", 1, Stock { amount: 2000 }) == Waste { amount: 2000, cost: 48 }
  expect basil_waste("-", 1, Stock { amount: 0.625 }) == Waste { amount: 0.625, cost: 0.02 }
}

test "stock that isn't perishable is never waste" {
  var season = small()
  season.ingredients[rice].stock.amount = 500
  expect old_rotation(season).waste[rice] == Waste { amount: 0, cost: 0 }
}

expect forecast(small()) == [[60, 50, 40, 30], [63, 53, 42, 32]]

test "a forecast that leaves out a recipe is refused" {
  Kitchen.forecast.answer_next([[60, 50, 40, 30], [63]])
  expect forecast(small()) fails KitchenError { .. }
}

test "the rotation takes the most popular recipes that have rested" {
  var season = small()
  expect old_rotation(season).menus == [[pesto, korma], [stroganoff, beef]]
  season.recipes[pesto].weeks_since_served = 1
  expect old_rotation(season).menus == [[korma, stroganoff], [pesto, beef]]
}

test "the rotation saves a recipe for the week that announced it" {
  var season = small()
  season.weeks[1].announced = [beef, pesto]
  expect old_rotation(season).menus == [[korma, stroganoff], [beef, pesto]]
}

test "over a longer season, the rotation goes by popularity times the weeks waited" {
  var season = small()
  salad = add_twin(edit season, of: beef, name: "Salad")
  season.recipes[salad].expected_orders = 20
  season.recipes[beef].weeks_since_served = 5
  season.weeks = List.filled(7, season.weeks[0])
  season.weeks[4].announced = [salad, korma]
  expect old_rotation(season).menus == [
    [beef, pesto],        // 30 x 5 and 60 x 2, ahead of korma's 50 x 2
    [korma, stroganoff],  // 50 x 3 and 40 x 3
    [pesto, salad],       // 60 x 2 and 20 x 4, ahead of beef's 30 x 2
    [beef, stroganoff],   // 30 x 3 and 40 x 2, since korma is saved for next week
    [salad, korma],
    [pesto, stroganoff],  // 60 x 3 and 40 x 2
    [korma, beef],        // 50 x 2 and 30 x 3
  ]
}

test "the rotation gives a tie to the earlier recipe, and repeats one early only if it must" {
  var season = Season { ..small(), recipes_per_week: 3 }
  for edit recipe in season.recipes { recipe.expected_orders = 10 }
  expect old_rotation(season).menus == [[pesto, korma, stroganoff], [beef, pesto, korma]]
}

test "the rotation is drawn from the remaining recipes, even if it runs out of them" {
  season = without([basil], small())
  expect old_rotation(Season { ..season, recipes_per_week: 1 }).menus == [[korma], [stroganoff]]
  expect old_rotation(season).menus == [[korma, stroganoff], [korma, stroganoff]]
  expect old_rotation(without([cream], season)).menus == [[], []]
}

test "the rotation keeps a recipe that's off the menus in the week that announced it" {
  var season = without([basil], small())
  season.weeks[0].announced = [pesto, korma]
  expect old_rotation(season).menus == [[korma, pesto], [stroganoff, korma]]
}

test "a rotation with a recipe that's off the menus in any other week is refused" {
  var season = without([basil], small())
  if each(false, true) { season.weeks[0].announced = [pesto] }
  Kitchen.rotate.answer_next([[korma], [pesto]])
  expect old_rotation(season) fails KitchenError { .. }
}

test "a rotation that doesn't fit the season is refused" {
  missing_week: List<Menu> = [[pesto, korma]]
  unknown_recipe: List<Menu> = [[pesto, korma], [stroganoff, no_such_recipe]]
  Kitchen.rotate.answer_next(if each(true, false) { missing_week } else { unknown_recipe })
  expect old_rotation(small()) fails KitchenError { .. }
}

test "waste that leaves out an ingredient is refused" {
  Kitchen.waste.answer_next([Waste { amount: 0, cost: 0 }])
  expect old_rotation(small()) fails KitchenError { .. }
}

test "waste of an ingredient that keeps is refused" {
  nothing = Waste { amount: 0, cost: 0 }
  wasted = if each(true, false) {
    Waste { amount: 1, cost: 0 }
  } else {
    Waste { amount: 0, cost: 7 }
  }

  Kitchen.waste.answer_next([nothing, nothing, wasted])
  expect old_rotation(small()) fails KitchenError {
    message: "it wastes rice, which isn't perishable",
  }
}

test "costs whose total passes 64 bits are added up exactly" {
  huge = Waste { amount: 1, cost: Money.units(Int.max_value()) }
  Kitchen.waste.answer_next([huge, huge, Waste { amount: 0, cost: 0 }])
  expect old_rotation(small()).cents() == i128(Int.max_value()) * 2
}

test "an exception in Python becomes a failure" {
  expect price(small(), [[no_such_recipe], []]) fails KitchenError { .. }
}
