import ./estimate { Estimate }
import ./legacy
import ./rules
import ./season { Stock }
import ./testing/generators {
  Planted, Shape, locked_cycle, planted, with_closed_weeks, with_shelf_lives,
}
import ./testing/measures { excess, most_alike, servings }
import ./testing/samples { basil, beef, korma, pesto, small, stroganoff }

fn exchanged(season: Season, start: [Menu], effort: Size) -> List<Menu> {
  reduce_waste(season, legacy.forecast(season), start, effort)
}

test "exchanges keep the rules and every serving, and never add waste or excess" (seed: Int) {
  start = planted(seed, Shape { weeks: 6, per_week: 3, wait: 2, recipes: 9 })
  drawn = if each(false, true) { with_closed_weeks(seed, start.season) } else { start.season }
  season = Season { ..drawn, max_per_cuisine: 1 }
  menus = exchanged(season, start.menus, effort: 30)

  expect rules.first_breach(season, menus) is none
  expect servings(season, menus) == servings(season, start.menus)
  expect excess(season, menus) <= excess(season, start.menus)
  expect most_alike(season, menus) <= most_alike(season, start.menus)
  expect legacy.price(season, menus).cents() <= legacy.price(season, start.menus).cents()
}

// Tries every way to deal six servings into two weeks of three.
fn least_waste(season: Season, start: [Menu]) -> i128 {
  forecast = legacy.forecast(season)
  var least = i128.max_value()
  for deal in 0..64 {
    var menus: List<Menu> = [[], []]
    for position, recipe in servings(season, start) { menus[(deal >> position) & 1].push(recipe) }
    for week, each in season.weeks {
      if each.announced is some(announced) and announced.sorted() == menus[week] {
        menus[week] = announced
      }
    }

    if rules.first_breach(season, menus) is none and excess(season, menus) == 0 {
      least = min(least, Estimate(season, forecast, menus).cents)
    }
  }

  least
}

test "on small seasons, it finds what trying every arrangement finds" {
  Planted { season, menus } =
    planted(each(0..40), Shape { weeks: 2, per_week: 3, wait: 2, recipes: 6 })
  found = exchanged(season, menus, effort: 500)
  expect legacy.price(season, found).cents() == least_waste(season, menus)
}

test "with shelf lives and stock too, it finds what trying every arrangement finds" {
  seed = each(0..40)
  start = planted(seed, Shape { weeks: 2, per_week: 3, wait: 2, recipes: 6 })
  season = with_shelf_lives(seed, start.season)
  found = exchanged(season, start.menus, effort: 500)
  expect legacy.price(season, found).cents() == least_waste(season, start.menus)
}

// Four weeks of one recipe each.
fn one_a_week() -> Season {
  Season { ..small(), recipes_per_week: 1, diets: [], weeks: List.filled(4, small().weeks[0]) }
}

test "recipes move to neighboring weeks to share a case that keeps" {
  var season = one_a_week()
  season.ingredients[basil].keeps_weeks = 2
  found = exchanged(season, [[pesto], [korma], [stroganoff], [beef]], effort: 500)
  expect legacy.price(season, found).waste[basil].amount == 40
}

test "a recipe moves to the first week to use up stock" {
  var season = one_a_week()
  season.ingredients[basil].stock = Stock { amount: 360, weeks_left: 1 }
  expect exchanged(season, [[pesto], [korma], [stroganoff], [beef]], effort: 500)[0] == [beef]
}

test "recipes that all return as soon as they may are moved together" {
  var season = small(), start = List<Menu>()
  season.weeks = List.filled(8, season.weeks[0])
  for week in 0..8 {
    start.push(if week % 2 == 0 { [pesto, korma] } else { [stroganoff, beef] })
  }

  found = exchanged(season, start, effort: 100)
  expect found.all(menu => menu.sorted() == [pesto, beef] or menu.sorted() == [korma, stroganoff])
}

// Tries every order of the cycle's menus from this position on.
fn least_reordered_waste(season: Season, edit cycle: [Menu], position: Int) -> i128 {
  if position == cycle.size {
    menus = List.filled_by(season.weeks.size, week => cycle[week % cycle.size])
    return legacy.price(season, menus).cents()
  }

  var least = i128.max_value()
  for other in position..cycle.size {
    cycle.swap(position, other)
    least = min(least, least_reordered_waste(season, edit cycle, position + 1))
    cycle.swap(position, other)
  }

  least
}

test "where recipes can only move together, no other order of whole menus wastes less" {
  seed = each(0..5)
  wait = each(2, 3, 4)
  start = locked_cycle(seed, per_week: each(2, 3, 5), wait, turns: each(1, 3))
  season = with_shelf_lives(seed, start.season)
  found = exchanged(season, start.menus, effort: 200)
  var cycle = copy start.menus[..wait]
  expect legacy.price(season, found).cents() <= least_reordered_waste(season, edit cycle, 0)
}

test "a closed week's recipe is replaced if it's in the way of an exchange" {
  var season = one_a_week()
  season.ingredients[basil].stock = Stock { amount: 360, weeks_left: 1 }
  season.weeks.push(season.weeks[0])
  season.weeks[1].demand_percent = 0
  season.weeks[2].announced = [pesto]
  season.weeks[3].announced = [korma]
  expect exchanged(season, [[pesto], [beef], [pesto], [korma], [beef]], effort: 500)[0] == [beef]
}

test "with nothing perishable, the menus stay as they are" {
  var season = small()
  for edit ingredient in season.ingredients { ingredient.is_perishable = false }
  expect exchanged(season, [[pesto, korma], [stroganoff, beef]], effort: 100)
    == [[pesto, korma], [stroganoff, beef]]
}
