// A small season for tests, the names of what's in it, and ways to vary it.
import /src/season { Portion, Recipe, Season }
import /src/season_file

pub const small_json: [u8] = embed "../../examples/small.json"

// Two weeks of two recipes, one of which has to be vegetarian, with no repeats.
pub fn small() -> Season {
  season_file.parse(small_json) catch e { panic("{e.message}") }
}

pub const pesto: Size = 0       // vegetarian, with basil
pub const korma: Size = 1       // with cream
pub const stroganoff: Size = 2  // vegetarian, with cream
pub const beef: Size = 3        // with basil

pub const no_such_recipe: Size = 4

pub const basil: Size = 0
pub const cream: Size = 1
pub const rice: Size = 2  // in all but the pesto, and not perishable

pub const vegetarian: Size = 0  // the only diet
pub const italian: Size = 0     // the pesto's cuisine

// Adds a recipe that's just like another but for its name, and returns its position. It suits no
// diet.
pub fn add_twin(edit season: Season, of: Size, name: Str) -> Size {
  season.recipes.push(Recipe { ..season.recipes[of], name })
  season.recipes.size - 1
}

// Changes how much goes into an order, of an ingredient that the recipe already uses.
pub fn set_portion(edit season: Season, recipe: Size, ingredient: Size, per_order: Portion) {
  edit use = season.recipes[recipe].uses.first_where(each => each.ingredient == ingredient)
    else panic("the recipe doesn't use that ingredient")
  use.per_order = per_order
}

// The same season, in which a week may have only one recipe of a cuisine, and these recipes are
// Italian, as the pesto is.
pub fn one_italian_a_week(also_italian: [Size], take season: Season) -> Season {
  season.max_per_cuisine = 1
  for recipe in also_italian { season.recipes[recipe].cuisine = italian }
  season
}

// The same season, in which these ingredients aren't available.
pub fn without(ingredients: [Size], take season: Season) -> Season {
  for ingredient in ingredients { season.ingredients[ingredient].is_available = false }
  season
}
