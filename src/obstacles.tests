import ./testing/generators { Shape, planted }
import ./testing/samples {
  basil, beef, cream, korma, pesto, rice, small, stroganoff, vegetarian, without,
}

fn verdict(season: Season) -> Text {
  obstacle = find(season) else return "none"
  obstacle.describe(season)
}

test "a season that has menus has no obstacle" (seed: Int) {
  expect find(planted(seed, Shape { weeks: 5, per_week: 2, wait: 3, recipes: 6 }).season) is none
}

test "too few recipes are counted over the wait, or the season if that's shorter" {
  expect verdict(Season { ..small(), repeat_after_weeks: Int.max_value() }) == "none"
  expect verdict(Season { ..small(), recipes_per_week: 3 })
    == "the rules need at least 6 recipes, and the season has 4"
  expect verdict(Season { ..small(), recipes_per_week: Int.max_value() })
    == "the rules need at least 18446744073709551614 recipes, and the season has 4"
}

test "a diet's minimum has to fit its recipes, and the week" {
  var season = small()
  season.diets[vegetarian].minimum = 2
  expect verdict(season) == "the vegetarian minimum needs at least 4 recipes, and the season has 2"
  season.diets[vegetarian].minimum = 3
  expect verdict(season) == "the vegetarian minimum is more than a week's 2 recipes"
}

test "announced weeks have to keep the rules, alone and together" {
  var season = small()
  season.weeks[1].announced = [korma, beef]
  expect verdict(season)
    == "an announced week breaks a rule: 8 March has 0 vegetarian of the 1 required"
  season.weeks[0].announced = [pesto, korma]
  season.weeks[1].announced = [pesto, beef]
  expect verdict(season)
    == "an announced week breaks a rule: 8 March brings back Pesto pasta too soon"
}

test "only the remaining recipes are counted" {
  expect verdict(without([rice], small()))
    == "the rules need at least 4 recipes, and the season has 1; others are off the menus"
  expect verdict(without([basil, cream], small()))
    == "the rules need at least 4 recipes, and the season has 0; others are off the menus"
  expect verdict(without([basil], Season { ..small(), repeat_after_weeks: 1 })) == "none"
}

test "a diet's message says if the recipes that are off wouldn't help it" {
  var season = without([basil], Season { ..small(), recipes_per_week: 1 })
  message = "the vegetarian minimum needs at least 2 recipes, and the season has 1; "
    + "others are off the menus"
  expect verdict(season) == message
  season.diets[vegetarian].recipes = Set.of([korma])
  expect verdict(season) == "{message}, but none of them is vegetarian"
}

test "an ingredient that no recipe uses takes none off" {
  var season = without([rice], Season { ..small(), recipes_per_week: 3 })
  for edit recipe in season.recipes { recipe.uses = [] }
  expect verdict(season) == "the rules need at least 6 recipes, and the season has 4"
}

test "an announced recipe that's off the menus counts, in the runs of weeks that have it" {
  var season = without([cream], small())
  season.weeks[1].announced = [stroganoff, korma]
  expect verdict(season) == "none"
  season.weeks[1].announced = [pesto, korma]
  expect verdict(season)
    == "the rules need at least 3 recipes, and the season has 2; others are off the menus"
  season.weeks[1].announced = [stroganoff, korma]
  season.weeks += [season.weeks[0], season.weeks[0]]
  expect verdict(season)
    == "the rules need at least 4 recipes, and the season has 2; others are off the menus"
}

test "it counts for a diet only if it suits it" {
  var season = without([cream], Season { ..small(), recipes_per_week: 1 })
  season.weeks[1].announced = [stroganoff]
  expect verdict(season) == "none"
  season.weeks[1].announced = [korma]
  expect verdict(season)
    == "the vegetarian minimum needs at least 2 recipes, and the season has 1; "
      + "others are off the menus"
}

test "it still has to wait before it returns" {
  var season = without([cream], small())
  for edit week in season.weeks { week.announced = [stroganoff, korma] }
  expect verdict(season)
    == "an announced week breaks a rule: 8 March brings back Mushroom stroganoff too soon"
}
