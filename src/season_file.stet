// Reads a season from JSON, and turns the names in it into positions.
import json { Json }
import unicode
import ./season {
  CaseSize, Diet, Ingredient, Orders, Percent, Portion, Positive, Price, Recipe, Season, Use, Week,
}

type Name = Text where not it.is_blank(), "can't be blank"

data SeasonFile is Json {
  recipes_per_week: Positive,
  repeat_after_weeks: Positive,
  max_per_cuisine: Positive?,
  diet_minimums: Map<Text, Size> = Map(),
  ingredients: List<IngredientEntry>,
  recipes: List<RecipeEntry>,
  weeks: List<WeekEntry>,
}

data IngredientEntry {
  name: Name,
  unit: Text,
  case_size: CaseSize,
  case_price: Price,
  perishable: Bool = true,
}

data RecipeEntry {
  name: Name,
  cuisine: Name,
  diets: List<Name> = [],
  expected_orders: Orders,
  uses: Map<Text, Portion>,
  weeks_since_served: Positive?,
}

data WeekEntry { name: Name, demand_percent: Percent = 100, announced: List<Text>? }

pub data InvalidSeason { message: Text }

// Finds the entries of one of the file's lists by name.
type Directory { kind: Text, positions: Map<Text, Size> }

fn Directory.new(kind: Str, names: [Text]) -> Directory {
  var positions = Map<Text, Size>()
  for position, name in names {
    key = unicode.name_key(name)
    if positions.has(key) {
      fail InvalidSeason { message: "two {kind}s are named \"{name}\"" }
    }

    positions[key] = position
  }

  Directory { kind, positions }
}

fn Directory.find(self, name: Str, named_by: Str) -> Size {
  @positions.get(unicode.name_key(name))
    else fail InvalidSeason { message: "\"{named_by}\" has an unknown {@kind}, \"{name}\"" }
}

fn is_same_name(a: Str, b: Str) -> Bool { unicode.name_key(a) == unicode.name_key(b) }

// Returns the cuisine's position, after adding it if it's new.
fn add_cuisine(edit cuisines: List<Text>, name: Str) -> Size {
  if cuisines.find_where(known => is_same_name(known, name)) is some(position) { return position }
  cuisines.push(name)
  cuisines.size - 1
}

fn IngredientEntry.resolve(self) -> Ingredient {
  Ingredient {
    name: @name,
    unit: @unit,
    case_size: @case_size,
    case_price: @case_price,
    is_perishable: @perishable,
  }
}

fn RecipeEntry.resolve(self, ingredients: Directory, edit cuisines: List<Text>) -> Recipe {
  var uses = List<Use>()
  for name, per_order in @uses {
    ingredient = ingredients.find(name, @name)
    if uses.any(use => use.ingredient == ingredient) {
      fail InvalidSeason { message: "\"{@name}\" lists \"{name}\" twice" }
    }

    uses.push(Use { ingredient, per_order })
  }

  Recipe {
    name: @name,
    cuisine: add_cuisine(edit cuisines, @cuisine),
    expected_orders: @expected_orders,
    uses,
    weeks_since_served: @weeks_since_served,
  }
}

fn WeekEntry.resolve(self, recipes: Directory) -> Week {
  var week = Week { name: @name, demand_percent: @demand_percent, announced: none }
  if @announced is some(names) {
    week.announced = names.map(name => recipes.find(name, @name))
  }

  week
}

fn SeasonFile.diets(self) -> List<Diet> {
  _ = Directory("diet", @diet_minimums.keys())
  var diets = List<Diet>()
  for name, minimum in @diet_minimums {
    var recipes = Set<Size>()
    for position, recipe in @recipes {
      if recipe.diets.any(diet => is_same_name(diet, name)) { recipes.add(position) }
    }

    diets.push(Diet { name, minimum, recipes })
  }

  diets
}

pub fn parse(source: [u8]) -> Season {
  file = json.decode_strict<SeasonFile>(source) catch e { fail InvalidSeason { message: "{e}" } }
  if file.weeks.is_empty() { fail InvalidSeason { message: "the season has no weeks" } }

  ingredient_names = Directory("ingredient", file.ingredients.map(entry => entry.name))
  recipe_names = Directory("recipe", file.recipes.map(entry => entry.name))
  _ = Directory("week", file.weeks.map(entry => entry.name))

  var cuisines = List<Text>(), recipes = List<Recipe>()
  for entry in file.recipes { recipes.push(entry.resolve(ingredient_names, edit cuisines)) }

  Season {
    recipes_per_week: file.recipes_per_week,
    repeat_after_weeks: file.repeat_after_weeks,
    max_per_cuisine: file.max_per_cuisine else file.recipes_per_week,
    diets: file.diets(),
    cuisines,
    ingredients: file.ingredients.map(entry => entry.resolve()),
    recipes,
    weeks: file.weeks.map(entry => entry.resolve(recipe_names)),
  }
}
