// Makes up seasons for tests. The same seed gives the same season.
import random { Rng }
import /src/season {
  Diet, Ingredient, Menu, Money, Positive, Quantity, Recipe, Season, Stock, Use, Week,
}
import ./measures { cuisine_counts }

// How large a made-up season is.
pub data Shape { weeks: Size, per_week: Positive, wait: Positive, recipes: Size }

pub data Planted { season: Season, menus: List<Menu> }

fn positions(size: Size) -> List<Size> { List.filled_by(size, position => Size(position)) }

fn random_recipe(edit rng: Rng, name: Text, season: Season) -> Recipe {
  var uses = List<Use>()
  for ingredient in rng.sample(positions(season.ingredients.size), Size(rng.below(4))) {
    uses.push(Use { ingredient, per_order: Quantity.units(rng.below(3000)) })
  }

  Recipe {
    name,
    cuisine: Size(rng.below(season.cuisines.size)),
    expected_orders: rng.below(200),
    uses,
    weeks_since_served: if rng.chance(0.2) { 1 + rng.below(4) } else { none },
  }
}

// A season with random recipes and prices, and no rules yet on diet or cuisine.
pub fn random_season(edit rng: Rng, shape: Shape) -> Season {
  var season = Season {
    recipes_per_week: shape.per_week,
    repeat_after_weeks: shape.wait,
    max_per_cuisine: shape.per_week,
    diets: [],
    cuisines: ["Indian", "Italian", "Mexican", "Thai"],
    ingredients: List.filled_by(5, number => Ingredient {
      name: "ingredient {number}",
      unit: "g",
      case_size: Quantity.units(1 + rng.below(500_000)),
      case_price: Money.units(rng.below(9000)),
      is_perishable: number > 0,
    }),
    recipes: [],
    weeks: List.filled_by(shape.weeks, number => {
      Week { name: "week {number}", demand_percent: 80 + rng.below(40), announced: none }
    }),
  }

  for number in 0..shape.recipes {
    season.recipes.push(random_recipe(edit rng, "recipe {number}", season))
  }

  season
}

// The same season, with shelf lives and stock for most of its ingredients.
pub fn with_shelf_lives(seed: Int, take season: Season) -> Season {
  var rng = random.new(seed)
  for edit ingredient in season.ingredients {
    ingredient.keeps_weeks = 1 + rng.below(4)
    if rng.chance(0.5) {
      ingredient.stock = Stock {
        amount: Quantity.units(rng.below(3 * ingredient.case_size.units)),
        weeks_left: 1 + rng.below(ingredient.keeps_weeks),
      }
    }
  }

  season
}

pub fn random_diet(edit rng: Rng, name: Text, season: Season) -> Diet {
  Diet {
    name,
    minimum: 0,
    recipes: Set.of(positions(season.recipes.size).filter(_ => rng.chance(0.5))),
  }
}

// The recipes that may be served in the week after these menus.
fn rested(shape: Shape, menus: [Menu]) -> List<Size> {
  recent = menus.last_items(shape.wait - 1)
  positions(shape.recipes).filter(recipe => not recent.any(menu => menu.has(recipe)))
}

// Makes up menus first, and then the strictest rules that they keep, so the season has an answer.
pub fn planted(seed: Int, shape: Shape) -> Planted {
  require shape.recipes >= shape.per_week * shape.wait

  var rng = random.new(seed)
  var season = random_season(edit rng, shape), menus = List<Menu>()
  for week in 0..shape.weeks {
    menu = rng.sample(rested(shape, menus), shape.per_week)
    for recipe in menu {
      edit since = season.recipes[recipe].weeks_since_served
      if since is some(weeks) and week + weeks < shape.wait { since = none }
    }

    if rng.chance(0.2) { season.weeks[week].announced = menu }
    menus.push(menu)
  }

  for name in ["vegetarian", "gluten-free"] {
    var diet = random_diet(edit rng, name, season)
    diet.minimum = menus.map(menu => menu.count(recipe => diet.recipes.has(recipe))).min() else 0
    season.diets.push(diet)
  }

  season.max_per_cuisine = menus.flat_map(menu => cuisine_counts(season, menu)).max() else 1
  Planted { season, menus }
}

// A season that has menus, though its one diet has only `spare` recipes more than its minimum
// needs.
pub fn planted_with_scarce_diet(seed: Int, shape: Shape, minimum: Size, spare: Size) -> Season {
  var rng = random.new(seed)
  var season = random_season(edit rng, shape), menus = List<Menu>()
  for edit recipe in season.recipes { recipe.weeks_since_served = none }
  suitable = Set.of(rng.sample(positions(shape.recipes), minimum * shape.wait + spare))
  season.diets = [Diet { name: "vegetarian", minimum, recipes: suitable }]
  for edit week in season.weeks {
    pool = rested(shape, menus)
    menu = rng.sample(pool.filter(recipe => suitable.has(recipe)), minimum)
      + rng.sample(pool.filter(recipe => not suitable.has(recipe)), shape.per_week - minimum)
    if rng.chance(0.1) { week.announced = menu }
    menus.push(menu)
  }

  season
}

// The same season, in which only the recipes that its unannounced weeks serve remain. Half of what
// it announces is changed to twins that are off the menus, so it still has menus.
pub fn with_announced_off(seed: Int, take start: Planted) -> Season {
  var rng = random.new(seed), season = take start.season
  season.ingredients.push(Ingredient { ..season.ingredients[1], name: "feta", is_available: false })
  feta = Use { ingredient: season.ingredients.size - 1, per_order: 1 }
  for edit week in season.weeks {
    edit menu = week.announced else continue
    for edit recipe in menu {
      if rng.chance(0.5) { continue }
      twin = season.recipes.size
      season.recipes.push(Recipe { ..season.recipes[recipe], name: "twin {twin}", uses: [feta] })
      for edit diet in season.diets {
        if diet.recipes.has(recipe) { diet.recipes.add(twin) }
      }

      recipe = twin
    }
  }

  for position, edit recipe in season.recipes {
    is_needed = positions(season.weeks.size)
      .any(week => season.weeks[week].announced is none and start.menus[week].has(position))
    if not is_needed { recipe.uses = [feta] }
  }

  season
}

// A cycle of `wait` menus, whose recipes can hardly move alone. Each place on a menu has its own
// diet, and each menu has every cuisine once, in other places than the next menu has.
pub fn locked_cycle(seed: Int, per_week: Positive, wait: Positive, turns: Positive) -> Planted {
  var rng = random.new(seed)
  shape = Shape { weeks: wait * turns, per_week, wait, recipes: per_week * wait }
  var season = Season { ..random_season(edit rng, shape), max_per_cuisine: 1 }
  season.cuisines = List.filled_by(per_week, number => "cuisine {number}")
  for position, edit recipe in season.recipes {
    recipe.cuisine = (position / per_week + position) % per_week
    recipe.weeks_since_served = none
  }

  season.diets = List.filled_by(per_week, place => {
    recipes = positions(shape.recipes).filter(recipe => recipe % per_week == place)
    Diet { name: "diet {place}", minimum: 1, recipes: Set.of(recipes) }
  })

  menus = List.filled_by(shape.weeks, week => {
    positions(shape.recipes).filter(recipe => recipe / per_week == week % wait)
  })

  Planted { season, menus }
}

// The same season, with about a quarter of its weeks closed.
pub fn with_closed_weeks(seed: Int, take season: Season) -> Season {
  var rng = random.new(seed)
  for edit week in season.weeks {
    if rng.chance(0.25) { week.demand_percent = 0 }
  }

  season
}
