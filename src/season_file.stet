// Reads a season from JSON, and turns the names in it into positions.
import json { Json }
import unicode
import ./availability { remains }
import ./season {
  CaseSize, Diet, Ingredient, Orders, Percent, Portion, Positive, Price, Recipe, Season, Stock, Use,
  Week,
}

type Name = Text where not it.is_blank(), "can't be blank"

data SeasonFile is Json {
  recipes_per_week: Positive,
  repeat_after_weeks: Positive,
  max_per_cuisine: Positive?,
  diet_minimums: Map<Text, Size> = Map(),
  ingredients: List<IngredientEntry>,
  recipes: List<RecipeEntry>,
  weeks: List<WeekEntry>,
}

// The counts of weeks are checked after decoding, so that a refusal can name the ingredient.
data IngredientEntry {
  name: Name,
  unit: Text,
  case_size: CaseSize,
  case_price: Price,
  perishable: Bool = true,
  available: Bool = true,
  keeps_weeks: Int?,
  stock: StockEntry?,
}

data StockEntry { amount: Portion, weeks_left: Int? }

data RecipeEntry {
  name: Name,
  cuisine: Name,
  diets: List<Name> = [],
  expected_orders: Orders,
  uses: Map<Text, Portion>,
  weeks_since_served: Positive?,
}

data WeekEntry { name: Name, demand_percent: Percent = 100, announced: List<Text>? }

pub data InvalidSeason { message: Text }

spec fn match_as_names(a: Str, b: Str) -> Bool { unicode.name_key(a) == unicode.name_key(b) }

// Finds the entries of one of the file's lists by name.
type Directory { kind: Text, names: List<Text>, positions: Map<Text, Size> }
  claim every key, position in @positions {
    position < @names.size and unicode.name_key(@names[position]) == key
  }
  claim every position, name in @names { @positions.get(unicode.name_key(name)) == position }

fn Directory.new(kind: Str, names: [Text]) -> Directory {
  claim if succeeds { result.names == names }

  var positions = Map<Text, Size>()
  for position, name in names {
    key = unicode.name_key(name)
    if positions.has(key) {
      fail InvalidSeason { message: "two {kind}s are named \"{name}\"" }
    }

    positions[key] = position
  }

  Directory { kind, names, positions }
}

fn Directory.find(self, name: Str, named_by: Str) -> Size {
  claim if succeeds {
    result < @names.size
      and every position, known in @names { match_as_names(known, name) == (position == result) }
  }

  @positions.get(unicode.name_key(name))
    else fail InvalidSeason { message: "\"{named_by}\" has an unknown {@kind}, \"{name}\"" }
}

fn is_same_name(a: Str, b: Str) -> Bool { unicode.name_key(a) == unicode.name_key(b) }

// Returns the cuisine's position, after adding it if it's new.
fn add_cuisine(edit cuisines: List<Text>, name: Str) -> Size {
  if cuisines.find_where(known => is_same_name(known, name)) is some(position) { return position }
  cuisines.push(name)
  cuisines.size - 1
}

fn IngredientEntry.refusal(self, problem: Str) -> InvalidSeason {
  InvalidSeason { message: "\"{@name}\" {problem}" }
}

fn IngredientEntry.shelf_life(self) -> Positive {
  weeks = @keeps_weeks else return 1
  if not @perishable {
    fail @refusal("isn't perishable, so it can't have keeps_weeks")
  }

  Positive.of(weeks) else fail @refusal("needs a keeps_weeks of at least 1")
}

fn IngredientEntry.starting_stock(self, keeps_weeks: Positive) -> Stock {
  StockEntry { amount, weeks_left } = @stock else return Stock {}
  if not @perishable {
    if weeks_left is none { return Stock { amount } }
    fail @refusal("isn't perishable, so its stock can't have weeks_left")
  }

  if weeks_left is some(weeks) and 1 <= weeks <= keeps_weeks {
    return Stock { amount, weeks_left: weeks }
  }

  fail @refusal("has stock that needs a weeks_left from 1 to its keeps_weeks, {keeps_weeks}")
}

spec fn has_proper_weeks(entry: IngredientEntry) -> Bool {
  if not entry.perishable {
    return entry.keeps_weeks is none and entry.stock?.weeks_left is none
  }

  keeps_weeks = entry.keeps_weeks else 1
  keeps_weeks >= 1
    and if entry.stock is some(stock) {
      stock.weeks_left is some(weeks) and 1 <= weeks <= keeps_weeks
    }
}

fn IngredientEntry.resolve(self) -> Ingredient {
  claim succeeds == has_proper_weeks(self)
  claim if succeeds { result.name == @name and result.is_available == @available }
  claim if succeeds {
    result.keeps_weeks == (@keeps_weeks else 1)
      and result.stock.amount == (@stock?.amount else 0)
      and result.stock.weeks_left == (@stock?.weeks_left else 1)
  }

  keeps_weeks = @shelf_life()
  Ingredient {
    name: @name,
    unit: @unit,
    case_size: @case_size,
    case_price: @case_price,
    is_perishable: @perishable,
    keeps_weeks,
    stock: @starting_stock(keeps_weeks),
    is_available: @available,
  }
}

// The entry has an amount above 0 of this ingredient.
spec fn calls_for(entry: RecipeEntry, ingredient: Str) -> Bool {
  any name, amount in entry.uses { amount > 0 and match_as_names(ingredient, name) }
}

spec fn has_same_uses(entry: RecipeEntry, recipe: Recipe, ingredient_names: [Text]) -> Bool {
  every position, name in ingredient_names {
    calls_for(entry, name)
      == any use in recipe.uses { use.ingredient == position and use.per_order > 0 }
  }
}

fn RecipeEntry.resolve(self, ingredients: Directory, edit cuisines: List<Text>) -> Recipe {
  claim if succeeds { has_same_uses(self, result, ingredients.names) }

  var uses = List<Use>()
  for name, per_order in @uses {
    ingredient = ingredients.find(name, @name)
    if uses.any(use => use.ingredient == ingredient) {
      fail InvalidSeason { message: "\"{@name}\" lists \"{name}\" twice" }
    }

    uses.push(Use { ingredient, per_order })
  }

  Recipe {
    name: @name,
    cuisine: add_cuisine(edit cuisines, @cuisine),
    expected_orders: @expected_orders,
    uses,
    weeks_since_served: @weeks_since_served,
  }
}

// The week announces the recipes that the entry names, in the same order, or neither is announced.
spec fn announces_same(entry: WeekEntry, week: Week, recipe_names: [Text]) -> Bool {
  names = entry.announced else return week.announced is none
  week.announced is some(menu) and menu.size == names.size and every place, recipe in menu {
    recipe < recipe_names.size and match_as_names(recipe_names[recipe], names[place])
  }
}

fn WeekEntry.resolve(self, recipes: Directory) -> Week {
  claim if succeeds {
    result.name == @name
      and result.demand_percent == @demand_percent
      and announces_same(self, result, recipes.names)
  }

  var week = Week { name: @name, demand_percent: @demand_percent, announced: none }
  if @announced is some(names) {
    week.announced = names.map(name => recipes.find(name, @name))
  }

  week
}

spec fn are_recipes_for(file: SeasonFile, diet: Str, recipes: Set<Size>) -> Bool {
  every position, recipe in file.recipes {
    recipes.has(position) == any name in recipe.diets { match_as_names(name, diet) }
  }
}

fn SeasonFile.recipes_for(self, diet: Str) -> Set<Size> {
  claim are_recipes_for(self, diet, result)

  var recipes = Set<Size>()
  for position, recipe in @recipes {
    if recipe.diets.any(name => is_same_name(name, diet)) { recipes.add(position) }
  }

  recipes
}

spec fn has_same_diets(file: SeasonFile, diets: [Diet]) -> Bool {
  (every name, _ in file.diet_minimums {
    any diet in diets { diet.name == name }
  })
    and every diet in diets {
      file.diet_minimums.get(diet.name) == diet.minimum
        and are_recipes_for(file, diet.name, diet.recipes)
    }
}

fn SeasonFile.diets(self) -> List<Diet> {
  claim if succeeds { has_same_diets(self, result) }

  _ = Directory("diet", @diet_minimums.keys())
  var diets = List<Diet>()
  for name, minimum in @diet_minimums {
    diets.push(Diet { name, minimum, recipes: @recipes_for(name) })
  }

  diets
}

// The season has all that the file says about sizes, diets, waits and weeks, and no more.
spec fn has_same_rules(file: SeasonFile, season: Season) -> Bool {
  season.recipes_per_week == file.recipes_per_week
    and season.repeat_after_weeks == file.repeat_after_weeks
    and has_same_diets(file, season.diets)
    and season.recipes.size == file.recipes.size
    and season.weeks.size == file.weeks.size
    and (every position, recipe in season.recipes {
      recipe.name == file.recipes[position].name
        and recipe.weeks_since_served == file.recipes[position].weeks_since_served
    })
    and every position, week in season.weeks {
      week.name == file.weeks[position].name
        and week.demand_percent == file.weeks[position].demand_percent
        and announces_same(file.weeks[position], week, file.recipes.map(entry => entry.name))
    }
}

// The season lacks the ingredients that the file does, and just the recipes that call for them.
spec fn has_same_supplies(file: SeasonFile, season: Season) -> Bool {
  season.ingredients.size == file.ingredients.size
    and (every position, entry in file.ingredients {
      season.ingredients[position].name == entry.name
        and season.ingredients[position].is_available == entry.available
    })
    and every position, entry in file.recipes {
      remains(season, position) == every ingredient in file.ingredients {
        ingredient.available or not calls_for(entry, ingredient.name)
      }
    }
}

fn resolve(file: SeasonFile) -> Season {
  claim if succeeds { has_same_rules(file, result) }
  claim if succeeds { has_same_supplies(file, result) }

  if file.weeks.is_empty() { fail InvalidSeason { message: "the season has no weeks" } }

  ingredient_names = Directory("ingredient", file.ingredients.map(entry => entry.name))
  recipe_names = Directory("recipe", file.recipes.map(entry => entry.name))
  _ = Directory("week", file.weeks.map(entry => entry.name))

  var cuisines = List<Text>(), recipes = List<Recipe>()
  for entry in file.recipes {
    invariant every position, recipe in recipes {
      position < file.recipes.size
        and has_same_uses(file.recipes[position], recipe, ingredient_names.names)
    }

    recipes.push(entry.resolve(ingredient_names, edit cuisines))
  }

  Season {
    recipes_per_week: file.recipes_per_week,
    repeat_after_weeks: file.repeat_after_weeks,
    max_per_cuisine: file.max_per_cuisine else file.recipes_per_week,
    diets: file.diets(),
    cuisines,
    ingredients: file.ingredients.map(entry => entry.resolve()),
    recipes,
    weeks: file.weeks.map(entry => entry.resolve(recipe_names)),
  }
}

pub fn parse(source: [u8]) -> Season {
  claim if succeeds {
    any json.decode_strict<SeasonFile>(text) returned file {
      text == source and has_same_rules(file, result) and has_same_supplies(file, result)
    }
  }

  file = json.decode_strict<SeasonFile>(source) catch e { fail InvalidSeason { message: "{e}" } }
  resolve(file)
}
