import ./testing/samples { beef, cream, korma, no_such_recipe, pesto, small, stroganoff, without }

fn verdict(season: Season, menus: List<Menu>) -> Text {
  breach = first_breach(season, menus) else return "valid"
  breach.describe(season)
}

fn with_second_week(menu: Menu) -> Text { verdict(small(), [[pesto, korma], menu]) }

expect with_second_week([stroganoff, beef]) == "valid"
expect with_second_week([]) == "8 March has 0 recipes instead of 2"
expect with_second_week([stroganoff, beef, korma]) == "8 March has 3 recipes instead of 2"
expect with_second_week([stroganoff, stroganoff]) == "8 March has Mushroom stroganoff twice"
expect with_second_week([stroganoff, no_such_recipe]) == "8 March has a recipe that doesn't exist"
expect with_second_week([beef, korma]) == "8 March has 0 vegetarian of the 1 required"
expect with_second_week([beef, pesto]) == "8 March brings back Pesto pasta too soon"

test "a recipe may return on the first week allowed, and no sooner" {
  var season = small()
  season.weeks.push(season.weeks[0])
  menus: List<Menu> = [[pesto, korma], [stroganoff, beef], [pesto, korma]]
  expect verdict(season, menus) == "valid"
  season.repeat_after_weeks = each(3, Int.max_value())
  expect verdict(season, menus) == "1 March brings back Pesto pasta too soon"
}

test "the wait carries over from last season" {
  var season = small()
  season.recipes[pesto].weeks_since_served = 1
  season.recipes[beef].weeks_since_served = each(2, Int.max_value())
  expect verdict(season, [[stroganoff, beef], [pesto, korma]]) == "valid"
  expect verdict(season, [[pesto, korma], [stroganoff, beef]])
    == "1 March brings back Pesto pasta too soon"
}

test "an announced week keeps its recipes, in any order" {
  var season = small()
  season.weeks[0].announced = [pesto, korma]
  expect verdict(season, [[pesto, korma], [stroganoff, beef]]) == "valid"
  expect verdict(season, [[korma, pesto], [stroganoff, beef]]) == "valid"
  expect verdict(season, [[pesto, beef], [stroganoff, korma]])
    == "1 March isn't as it was announced"
}

test "only a week that announced it has a recipe that's off the menus" {
  var season = without([cream], small())
  menus: List<Menu> = [[pesto, korma], [stroganoff, beef]]
  expect verdict(season, menus)
    == "1 March has Chicken korma, which is off the menus, as cream isn't available"
  season.weeks[0].announced = menus[0]
  expect verdict(season, menus)
    == "8 March has Mushroom stroganoff, which is off the menus, as cream isn't available"
  season.weeks[1].announced = menus[1]
  expect verdict(season, menus) == "valid"
}
