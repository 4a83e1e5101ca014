// Which recipes are off the menus, because an ingredient isn't available.
import ./season { Season }

// The promise.

pub spec fn lacks(season: Season, recipe: Size, ingredient: Size) -> Bool {
  season.ingredients.get(ingredient)?.is_available == false
    and season.recipes.get(recipe) is some(known)
    and any use in known.uses { use.ingredient == ingredient and use.per_order > 0 }
}

pub spec fn remains(season: Season, recipe: Size) -> Bool {
  recipe < season.recipes.size
    and every ingredient, _ in season.ingredients { not lacks(season, recipe, ingredient) }
}

// A week keeps what it has announced, even if that's off the menus.
pub spec fn may_be_on_menu(season: Season, week: Int, recipe: Size) -> Bool {
  remains(season, recipe)
    or (season.weeks.get(week)?.announced is some(announced) and announced.has(recipe))
}

// The check.

// Of the ingredients that the recipe lacks, returns the first in the season's order.
pub fn first_lacking(season: Season, recipe: Size) -> Size? {
  require recipe < season.recipes.size
  claim (result is none) == remains(season, recipe)
  claim if result is some(first) {
    lacks(season, recipe, first)
      and every earlier in 0..first { not lacks(season, recipe, earlier) }
  }

  season.recipes[recipe].uses
    .filter(
      use => use.per_order > 0 and season.ingredients.get(use.ingredient)?.is_available == false
    )
    .map(use => use.ingredient)
    .min()
}

// The recipes that aren't off the menus, in order.
pub fn remaining(season: Season) -> List<Size> {
  claim every recipe: Size { result.has(recipe) == remains(season, recipe) }

  List
    .filled_by(season.recipes.size, recipe => Size(recipe))
    .filter(recipe => first_lacking(season, recipe) is none)
}

// What it means for the kitchen.

// A season in which everything is available loses no recipe.
pub proof fn nothing_is_off_without_cause(season: Season, recipe: Size) {
  require recipe < season.recipes.size
  require every ingredient in season.ingredients { ingredient.is_available }

  claim remaining(season).has(recipe)
}
