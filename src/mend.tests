import random
import ./board { Board }
import ./legacy
import ./rules
import ./season { Diet }
import ./testing/generators {
  Shape, planted, planted_with_scarce_diet, random_season, with_announced_off,
}
import ./testing/measures { excess, most_alike, servings }
import ./testing/samples {
  add_twin, basil, beef, korma, pesto, small, stroganoff, vegetarian, without,
}

const half_year = Shape { weeks: 26, per_week: 8, wait: 6, recipes: 80 }

fn expect_mended(season: Season, effort: Size) {
  menus = mend(season, legacy.old_rotation(season).menus, effort)
  expect rules.first_breach(season, menus) is none
  expect excess(season, menus) == 0
}

test "it finds menus for small seasons that are known to have some" {
  shape = Shape { weeks: 7, per_week: 3, wait: 2, recipes: each(6, 7, 9) }
  expect_mended(planted(each(0..100), shape).season, 2000)
}

test "it finds menus for a year in which few recipes are spare" {
  shape = Shape { weeks: 52, per_week: 5, wait: 4, recipes: each(20, 22) }
  expect_mended(planted(each(0..2), shape).season, 2000)
}

test "it finds menus when every recipe of a diet has to return as soon as it may" {
  var rng = random.new(each(0..4))
  var season = random_season(edit rng, Shape { weeks: 26, per_week: 12, wait: 6, recipes: 90 })
  for edit recipe in season.recipes { recipe.weeks_since_served = none }
  suitable = Set.of(List.filled_by(30, number => Size(number * 3)))
  season.diets = [Diet { name: "vegetarian", minimum: 5, recipes: suitable }]
  expect_mended(season, 300)
}

test "it finds menus for a year with no recipe to spare, whose Christmas week is announced" {
  start = planted(0, Shape { weeks: 52, per_week: 12, wait: 6, recipes: 72 })
  var season = Season { ..start.season, max_per_cuisine: 12 }
  for number, edit week in season.weeks {
    week.announced = if number is 0 | 1 | 50 { start.menus[number] } else { none }
  }

  expect_mended(season, 200)
}

test "with no recipe to spare, overall or for a diet, it finds menus whatever is announced" {
  set_time_limit(120s)
  seed = each(0..12)
  expect_mended(planted_with_scarce_diet(seed, half_year, minimum: 3, spare: 0), 200)
  season = planted_with_scarce_diet(seed, Shape { ..half_year, recipes: 48 }, minimum: 3, spare: 0)
  expect_mended(season, 200)
}

test "a rotation that keeps every rule is left alone" {
  expect mend(small(), [[pesto, korma], [stroganoff, beef]], 100)
    == [[pesto, korma], [stroganoff, beef]]
}

test "a recipe is replaced only if exchanges aren't enough" {
  var season = small()
  salad = add_twin(edit season, of: beef, name: "Salad")
  expect servings(season, mend(season, [[pesto, stroganoff], [korma, beef]], 500))
    == [pesto, korma, stroganoff, beef]

  kept = servings(season, mend(season, [[pesto, korma], [beef, salad]], 500))
  expect kept.has(pesto) and kept.has(stroganoff) and Set.of(kept).size == 4
}

test "a season that's hard to mend still loses only the servings that its diet needs" {
  season = planted_with_scarce_diet(1, half_year, minimum: 3, spare: 1)
  rotation = legacy.old_rotation(season).menus
  lacking = 26 * 3
    - servings(season, rotation).count(recipe => season.diets[vegetarian].recipes.has(recipe))
  board = Board(season, mend(season, rotation, 1000), baseline: rotation)
  expect board.faults() == 0 and board.replaced == lacking
}

// Giving any one serving back to a recipe that lost it would break a rule or add to the excess.
fn expect_no_needless_loss(season: Season, effort: Size) {
  rotation = legacy.old_rotation(season).menus
  menus = mend(season, rotation, effort)
  expect rules.are_valid(season, menus)

  gains = List.filled_by(season.recipes.size, recipe => {
    servings(season, menus).count(each => each == recipe)
      - servings(season, rotation).count(each => each == recipe)
  })

  for week, menu in menus {
    for place, recipe in menu {
      for loser, gain in gains {
        if gains[recipe] <= 0 or gain >= 0 { continue }
        var restored = copy menus
        restored[week][place] = loser
        is_as_good =
          rules.are_valid(season, restored) and excess(season, restored) <= excess(season, menus)
        expect not is_as_good
      }
    }
  }
}

test "no recipe loses a serving that it could simply have back" {
  set_time_limit(120s)
  seed = each(0..12)
  expect_no_needless_loss(planted_with_scarce_diet(seed, half_year, minimum: 3, spare: 1), 1000)
  expect_no_needless_loss(
    planted(seed, Shape { weeks: 7, per_week: 3, wait: 2, recipes: 12 }).season,
    1000,
  )
}

test "a rotation with the wrong sizes, or that ignores an announcement, is mended" {
  var season = small()
  rotations: List<List<Menu>> = [
    [[], [pesto, korma, stroganoff, beef]],
    [[korma, korma], [stroganoff]],
    [[pesto, korma], [stroganoff, beef]],
  ]
  season.weeks[0].announced = [beef, stroganoff]
  expect rules.first_breach(season, mend(season, rotations[each(0..3)], 500)) is none
}

test "the rules are kept even where a cuisine's limit can't be" {
  var season = planted(each(0..10), Shape { weeks: 8, per_week: 5, wait: 2, recipes: 11 }).season
  season.max_per_cuisine = 1
  expect rules.first_breach(season, mend(season, legacy.old_rotation(season).menus, 500)) is none
}

test "mending the excess gives no week more of one cuisine than the worst one had" {
  start = planted(each(0..40), Shape { weeks: 8, per_week: 5, wait: 2, recipes: 11 })
  season = Season { ..start.season, max_per_cuisine: 1 }
  menus = mend(season, start.menus, 200)
  expect most_alike(season, menus) <= most_alike(season, start.menus)
}

test "neither a short menu nor a diet is made up with a recipe that's off the menus" {
  var season = without([basil], Season { ..small(), repeat_after_weeks: 1 })
  salad = add_twin(edit season, of: korma, name: "Salad")
  rotations: List<List<Menu>> = [[[], []], [[korma, salad], [korma, salad]]]
  menus = mend(season, rotations[each(0..2)], each(0, 500))
  expect rules.first_breach(season, menus) is none
}

test "a long, tight season is mended without repeating what's announced and off the menus" {
  seed = each(0..6)
  start = planted(seed, Shape { weeks: 26, per_week: 5, wait: 4, recipes: each(20, 22) })
  season = with_announced_off(seed, start)
  expect rules.are_valid(season, mend(season, legacy.old_rotation(season).menus, 500))
}

test "a closed week is mended with a spare recipe, and not with one that's served" {
  var season = small()
  season.weeks[1].demand_percent = 0
  salad = add_twin(edit season, of: pesto, name: "Salad")
  season.diets[vegetarian].recipes.add(salad)
  menus = mend(season, [[pesto, stroganoff], [korma, beef]], 500)
  expect rules.are_valid(season, menus) and menus[0].sorted() == [pesto, stroganoff]
}
