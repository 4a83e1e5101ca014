import ./legacy { Entry, Kitchen }
import ./season { Season, Stock }
import ./testing/generators { Shape, planted, with_shelf_lives }
import ./testing/samples { basil, beef, cream, korma, pesto, rice, small, without }

// Basil keeps for two weeks, and is needed in the first and the last of three.
fn sample_plan() -> Plan {
  var season = Season { ..small(), recipes_per_week: 1, diets: [] }
  season.ingredients[basil].keeps_weeks = 2
  season.ingredients[basil].stock = Stock { amount: 100, weeks_left: 1 }
  season.weeks = List.filled(3, season.weeks[0])
  for week, recipe in [pesto, korma, beef] { season.weeks[week].announced = [recipe] }
  planner.plan(season, 1)
}

test "a ledger says what's needed, bought, wasted and carried each week" {
  expect list_for(sample_plan()).ledgers[basil] == [
    Entry { needed: 600, cases: 1, cost: 24, wasted: 0, waste_cost: 0, carried: 500 },
    Entry { needed: 0, cases: 0, cost: 0, wasted: 500, waste_cost: 12, carried: 0 },
    Entry { needed: 360, cases: 1, cost: 24, wasted: 640, waste_cost: 15.36, carried: 0 },
  ]
}

test "Python's list passes the check on drawn seasons" (seed: Int) {
  start = planted(seed, Shape { weeks: 6, per_week: 2, wait: 2, recipes: 8 })
  var season = with_shelf_lives(seed, start.season)
  for week, menu in start.menus { season.weeks[week].announced = menu }
  expect list_for(planner.plan(season, 1)).ledgers.size == season.ingredients.size
}

// What's wrong with Python's list, once `spoil` has changed it.
fn refusal(spoil: fn(edit List<Ledger>)) -> Text {
  plan = sample_plan()
  var ledgers = list_for(plan).ledgers
  spoil(edit ledgers)
  Kitchen.purchases.answer_next(:ledgers(ledgers))
  _ = list_for(plan) catch KitchenError(e) { return e.message }
  "accepted"
}

test "a list that leaves out an ingredient or a week is refused" {
  message = "its purchases don't match the season's ingredients and weeks"
  expect refusal((edit ledgers) => ledgers.truncate(2)) == message
  expect refusal((edit ledgers) => ledgers[cream].truncate(2)) == message
}

test "a list that doesn't balance is refused, perishable or not" {
  expect refusal((edit ledgers) => { ledgers[basil][0].cases = 2 })
    == "its list of basil doesn't balance"
  expect refusal((edit ledgers) => { ledgers[rice][2].carried += 0.001 })
    == "its list of rice doesn't balance"
}

test "a list that uses a leftover past its last good week is refused" {
  message = refusal((edit ledgers) => {
    ledgers[basil][1] = Entry {
      needed: 0,
      cases: 0,
      cost: 0,
      wasted: 0,
      waste_cost: 0,
      carried: 500,
    }

    ledgers[basil][2] = Entry {
      needed: 360,
      cases: 0,
      cost: 0,
      wasted: 140,
      waste_cost: 3.36,
      carried: 0,
    }
  })

  expect message == "its list of basil keeps it too long"
}

test "a list that leaves a full fridge is refused" {
  message = refusal((edit ledgers) => {
    ledgers[basil][2] = Entry { ..ledgers[basil][2], wasted: 0, waste_cost: 0, carried: 640 }
  })

  expect message == "its list of basil keeps it too long"
}

test "a list whose waste isn't the report's is refused" {
  expect refusal((edit ledgers) => { ledgers[basil][1].waste_cost += 0.01 })
    == "its list of basil doesn't add up to its waste"
}

test "a list that buys what isn't available is refused, though it balances" {
  var season = without([rice], Season { ..small(), recipes_per_week: 1, repeat_after_weeks: 1 })
  if each(false, true) { season.weeks[1].announced = [pesto] }  // It has no rice.
  plan = planner.plan(season, 1)
  var ledgers = list_for(plan).ledgers
  ledgers[rice][1] = Entry { needed: 0, cases: 1, cost: 40, wasted: 0, waste_cost: 0, carried: 25 }
  Kitchen.purchases.answer_next(:ledgers(ledgers))
  expect list_for(plan) fails KitchenError {
    message: "its list of rice buys it, though it isn't available",
  }
}
