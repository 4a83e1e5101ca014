import random
import sim
import system { FakeLog }
import ./availability
import ./legacy { Kitchen, Waste }
import ./season { Diet, Ingredient, Money, Price, Recipe, Use, Week }
import ./testing/generators {
  Shape, planted, random_diet, random_season, with_announced_off, with_closed_weeks,
  with_shelf_lives,
}
import ./testing/measures { cuisine_counts, excess, servings }
import ./testing/samples {
  add_twin, basil, beef, italian, korma, one_italian_a_week, pesto, set_portion, small, stroganoff,
  vegetarian, without,
}

fn costing(dollars: Int) -> List<Waste> {
  nothing = Waste { amount: 0, cost: 0 }
  [Waste { amount: 1, cost: Money.units(dollars * 100) }, nothing, nothing]
}

test "if Python prices the search's menus no lower, the old rotation stays" {
  Kitchen.waste.answer_next(costing(5))
  Kitchen.waste.answer_next(costing(each(5, 6)))
  result = plan(small(), 100)
  expect result.chosen == result.rotation
}

test "if the searches panic, a valid old rotation is still served" with Log = FakeLog.new() {
  // A rotation with excess sets off all three searches, and they panic at a cuisine that isn't
  // listed, which no file can give them.
  season = Season { ..one_italian_a_week([korma], small()), cuisines: [] }
  sim.allow_panics(3)
  result = plan(season, 100)
  expect result.chosen == result.rotation
  expect Log.line.calls.size == 3
}

// In this season, the old rotation serves both basil dishes together, and wastes little.
fn basil_first() -> Season {
  var season = small()
  season.recipes[beef].expected_orders = 55
  set_portion(edit season, beef, basil, 7)
  season
}

test "a cuisine's limit is kept when that wastes no more than the old rotation" {
  season = one_italian_a_week([korma], small())
  result = plan(season, 500)
  expect excess(season, result.rotation.menus) == 1 and excess(season, result.chosen.menus) == 0
}

test "a cuisine's limit gives way if keeping it would waste more than a valid rotation" {
  season = one_italian_a_week([beef], basil_first())
  result = plan(season, 500)
  expect excess(season, result.chosen.menus) == 1
  expect result.chosen.cents() <= result.rotation.cents()
}

test "where a cuisine's limit can't be kept, saving waste doesn't fill a week with that cuisine" {
  var season = Season { ..one_italian_a_week([beef], small()), recipes_per_week: 3, diets: [] }
  season.recipes.push(Recipe { ..season.recipes[pesto], name: "Carbonara", uses: [] })
  season.recipes.push(Recipe { ..season.recipes[pesto], name: "Caprese", expected_orders: 4 })

  // The three dishes with basil would use exactly one case, but they're all Italian.
  result = plan(season, 500)
  expect result.rotation.menus.map(menu => cuisine_counts(season, menu)[italian]) == [2, 2]
  expect result.chosen.menus.map(menu => cuisine_counts(season, menu)[italian]) == [2, 2]
  expect result.chosen.cents() < result.rotation.cents()
}

test "a rotation is still valid if it lists an announced week in another order" {
  var season = one_italian_a_week([beef], basil_first())
  salad = add_twin(edit season, of: korma, name: "Salad")
  soup = add_twin(edit season, of: korma, name: "Soup")
  for recipe in [salad, soup] { season.recipes[recipe].uses = [] }
  season.diets[vegetarian].recipes.add(salad)
  season.weeks.push(Week { name: "15 March", demand_percent: 100, announced: [salad, soup] })
  Kitchen.rotate.answer_next([[pesto, beef], [korma, stroganoff], [soup, salad]])
  result = plan(season, 500)
  expect result.chosen.cents() <= result.rotation.cents()
}

test "a diet's minimum is kept even if that wastes more than the old rotation" {
  var season = basil_first()
  season.diets[vegetarian].recipes = Set.of([pesto, beef])
  result = plan(season, 500)
  expect result.chosen.menus.all(menu => menu.has(pesto) != menu.has(beef))
  expect result.chosen.cents() > result.rotation.cents()
}

test "a season that has no menus, for no plain reason, is refused" {
  var season = small()
  season.weeks[0].announced = [pesto, stroganoff]
  expect plan(season, 100) fails NoPlan.not_found(_)
}

// Whether any pair of recipes can be added, week by week, until the season is full.
fn can_be_completed(season: Season, edit menus: List<Menu>, week: Size) -> Bool {
  if week == menus.size { return true }
  for a in 0..season.recipes.size {
    for b in 0..season.recipes.size {
      menus[week] = [a, b]
      if rules.week_fault(season, menus, week) is none
          and (a < b or season.weeks[week].announced is not none)
          and can_be_completed(season, edit menus, week + 1) {
        return true
      }
    }
  }

  false
}

// Its rules are drawn with no thought for whether they can be kept.
fn careless_season(seed: Int) -> Season {
  var rng = random.new(seed)
  shape = Shape { weeks: 4, per_week: 2, wait: 1 + rng.below(3), recipes: Size(3 + rng.below(5)) }
  var season = random_season(edit rng, shape)
  season.max_per_cuisine = 1 + rng.below(2)
  for name in ["vegan", "halal"] {
    season.diets.push(Diet { ..random_diet(edit rng, name, season), minimum: Size(rng.below(2)) })
  }

  for edit week in season.weeks {
    if rng.chance(0.15) {
      week.announced = List.filled_by(2, _ => Size(rng.below(shape.recipes)))
    }
  }

  season
}

fn expect_refused_only_if_impossible(season: Season) {
  var blank = List.filled(season.weeks.size, Menu())
  is_possible = can_be_completed(season, edit blank, 0)
  result = plan(season, 300) catch NoPlan(_) {
    expect not is_possible
    return
  }

  expect is_possible
  rotation = result.rotation.menus
  if rules.first_breach(season, rotation) is none {
    expect excess(season, result.chosen.menus) <= excess(season, rotation)
    if excess(season, rotation) == 0 {
      expect servings(season, result.chosen.menus) == servings(season, rotation)
    }
  }
}

test "a small season is refused only if trying every set of menus finds none" {
  expect_refused_only_if_impossible(careless_season(each(0..600)))
}

test "that holds when an ingredient isn't available too" {
  seed = each(0..300)
  expect_refused_only_if_impossible(without([Size(seed % 5)], careless_season(seed)))
}

test "a season that has menus gets them, whatever it announces that's off the menus" {
  seed = each(0..40)
  shape = Shape { weeks: each(2, 3, 8), per_week: 3, wait: 3, recipes: 9 }
  season = with_announced_off(seed, planted(seed, shape))
  result = plan(season, 300)
  for number, week in season.weeks {
    for menus in [result.chosen.menus, result.rotation.menus] {
      if week.announced is some(announced) {
        expect menus[number].sorted() == announced.sorted()
      } else {
        expect menus[number].all(recipe => availability.remaining(season).has(recipe))
      }
    }
  }
}

// Tries every replacement of one recipe by one that has orders, and has Python price it.
fn expect_no_needless_excess(result: Plan) {
  season = result.season
  menus = result.chosen.menus
  for week, menu in menus {
    for place in 0..menu.size {
      for added, recipe in season.recipes {
        var other = copy menus
        other[week][place] = added
        is_better = recipe.expected_orders > 0
          and excess(season, other) < excess(season, menus)
          and rules.are_valid(season, other)
        if is_better {
          expect legacy.price(season, other).cents() > result.rotation.cents()
        }
      }
    }
  }
}

test "no week stays over the limit if a replacement helps and wastes no more than the rotation" {
  seed = each(0..150)
  var rng = random.new(seed)
  shape = Shape { weeks: Size(1 + rng.below(4)), per_week: 3, wait: 2, recipes: 10 }
  var season = Season { ..random_season(edit rng, shape), max_per_cuisine: 1 }
  if rng.chance(0.5) {
    season = with_closed_weeks(seed, with_shelf_lives(seed, season))
  }

  result = plan(season, 100)
  if rules.are_valid(season, result.rotation.menus) { expect_no_needless_excess(result) }
}

// The reasons why no unannounced week could use an ingredient.
type Unused = in_no_recipe | amount_of_0 | no_orders | off_the_menus | resting | only_announced

// A season whose last ingredient has no stock, and can't be used in an unannounced week.
fn with_truffle(seed: Int, reason: Unused, price: Price) -> Season {
  var rng = random.new(seed)
  var season = random_season(edit rng, Shape { weeks: 6, per_week: 3, wait: 6, recipes: 20 })
  for edit recipe in season.recipes { recipe.weeks_since_served = none }
  season.max_per_cuisine = 1 + rng.below(3)
  truffle = season.ingredients.size
  season.ingredients.push(Ingredient {
    ..season.ingredients[1],
    name: "truffle",
    case_price: price,
    keeps_weeks: 1 + rng.below(2),
    is_available: reason is not :off_the_menus,
  })

  edit recipe = season.recipes[0]
  if reason is not :in_no_recipe {
    recipe.uses.push(Use {
      ingredient: truffle,
      per_order: if reason is :amount_of_0 { 0 } else { 1 },
    })
  }

  if reason is :no_orders { recipe.expected_orders = 0 }
  if reason is :resting {
    recipe.weeks_since_served = 1
    season.weeks[5].demand_percent = 0  // This is the only week for which it has rested.
  }

  if reason is :off_the_menus | :only_announced { season.weeks[0].announced = [0, 1, 2] }
  season
}

test "the price of what no unannounced week could use doesn't change the menus" {
  seed = each(0..4)
  reason = each(Unused.all)
  prices: List<Price> = [0, 50, 1_000_000]
  plans = prices.map(price => plan(with_truffle(seed, reason, price), 100).chosen.menus)
  expect plans.all(menus => menus == plans[0])
}
