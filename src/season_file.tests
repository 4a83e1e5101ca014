import ./testing/samples { beef, cream, korma, pesto, rice, small_json, stroganoff, vegetarian }

fn edited(original: Str, replacement: Str) -> List<u8> { small_json.replace(original, replacement) }

fn refusal(original: Str, replacement: Str) -> Text {
  _ = parse(edited(original, replacement)) catch e { return e.message }
  "accepted"
}

test "names become positions, and what's left out has its default" {
  season = parse(edited(`"1 March"`, `"1 March", "announced": ["Basil beef", "Pesto pasta"]`))
  expect season.diets
    == [Diet { name: "vegetarian", minimum: 1, recipes: Set.of([pesto, stroganoff]) }]
  expect season.recipes[korma].uses
    == [Use { ingredient: cream, per_order: 0.12 }, Use { ingredient: rice, per_order: 0.15 }]
  expect season.weeks == [
    Week { name: "1 March", demand_percent: 100, announced: [beef, pesto] },
    Week { name: "8 March", demand_percent: 105, announced: none },
  ]
  expect season.ingredients.map(each => each.is_perishable) == [true, true, false]
  expect season.max_per_cuisine == 2
}

test "case and stray spaces don't make a new cuisine or diet" {
  season = parse(edited(`"Thai"`, `" italian", "diets": ["Vegetarian"]`))
  expect season.cuisines == ["Italian", "Indian", "Russian"]
  expect season.recipes.map(recipe => recipe.cuisine) == [0, 1, 2, 0]
  expect season.diets[vegetarian].recipes == Set.of([pesto, stroganoff, beef])
}

test "a name that's unknown or repeated is refused" {
  expect refusal(`"basil": 10`, `"mint": 10`) == `"Pesto pasta" has an unknown ingredient, "mint"`
  expect refusal(`"basil": 10`, `"basil": 10, "Basil": 1`) == `"Pesto pasta" lists "Basil" twice`
  expect refusal(`"1 March"`, `"1 March", "announced": ["Soup"]`)
    == `"1 March" has an unknown recipe, "Soup"`
  expect refusal("Basil beef", "pesto pasta") == `two recipes are named "pesto pasta"`
  expect refusal(`"name": "rice"`, `"name": "cream"`) == `two ingredients are named "cream"`
  expect refusal("8 March", "1 March") == `two weeks are named "1 March"`
  expect refusal(`"vegetarian": 1`, `"vegan": 1, "Vegan": 2`) == `two diets are named "Vegan"`
}

test "a number out of range or a misspelled rule is refused" {
  expect refusal(`"case_size": 12`, `"case_size": 0`).contains("ingredients[1].case_size")
  expect refusal("24.00", "-1").contains("ingredients[0].case_price")
  expect refusal("24.00", "24.005").contains("ingredients[0].case_price")
  expect refusal(`"recipes_per_week": 2`, `"recipes_per_week": 0`).contains("recipes_per_week")
  expect refusal("diet_minimums", "diet_minimum").contains("diet_minimum")
}

const cream_name = `"name": "cream"`
const rice_name = `"name": "rice"`

// The basil, the cream and the rice, once the last two have been given these fields.
fn ingredients_with(cream_fields: Str, rice_fields: Str) -> List<Ingredient> {
  with_cream = edited(cream_name, "{cream_name}, {cream_fields}")
  parse(with_cream.replace(rice_name, "{rice_name}, {rice_fields}")).ingredients
}

test "a shelf life and stock are read, and by default nothing keeps or is on hand" {
  ingredients = ingredients_with(
    cream_fields: `"keeps_weeks": 3, "stock": {"amount": 4.5, "weeks_left": 3}`,
    rice_fields: `"stock": {"amount": 1000000}`,
  )
  expect ingredients.map(each => Int(each.keeps_weeks)) == [1, 3, 1]
  expect ingredients.map(each => each.stock)
    == [Stock { amount: 0 }, Stock { amount: 4.5, weeks_left: 3 }, Stock { amount: 1_000_000 }]
}

test "what isn't perishable can't have a count of weeks" {
  weeks = each(0, 1, 50)
  expect refusal(rice_name, "{rice_name}, \"keeps_weeks\": {weeks}")
    == `"rice" isn't perishable, so it can't have keeps_weeks`
  expect refusal(rice_name, "{rice_name}, \"stock\": \{\"amount\": 0, \"weeks_left\": {weeks}}")
    == `"rice" isn't perishable, so its stock can't have weeks_left`
}

test "a perishable's stock needs weeks left, within its shelf life" {
  stock = each(
    `{"amount": 5}`,
    `{"amount": 0}`,
    `{"amount": 5, "weeks_left": 0}`,
    `{"amount": 5, "weeks_left": 3}`,
  )
  problem = `"cream" has stock that needs a weeks_left from 1 to its keeps_weeks`
  expect refusal(cream_name, "{cream_name}, \"keeps_weeks\": 2, \"stock\": {stock}")
    == "{problem}, 2"
  expect refusal(cream_name, "{cream_name}, \"stock\": {stock}") == "{problem}, 1"
}

test "a shelf life or an amount of stock that's out of range is refused" {
  expect refusal(cream_name, cream_name + `, "keeps_weeks": 0`)
    == `"cream" needs a keeps_weeks of at least 1`
  expect refusal(cream_name, cream_name + `, "keeps_weeks": 1.5`)
    .contains("ingredients[1].keeps_weeks")
  amount = each("-1", "1000000.001", "0.0005")
  expect refusal(rice_name, "{rice_name}, \"stock\": \{\"amount\": {amount}}")
    .contains("ingredients[2].stock.amount")
}

test "an ingredient is available unless the file says that it isn't" {
  ingredients =
    ingredients_with(cream_fields: `"available": true`, rice_fields: `"available": false`)
  expect ingredients.map(each => each.is_available) == [true, true, false]
}

test "`available` is refused for the same values as `perishable`, in the same words" {
  value = each(`"no"`, `"false"`, "0", "1", "null", "[]")
  message = refusal(cream_name, "{cream_name}, \"available\": {value}")
  expect message.contains("ingredients[1].available")
  expect message.replace("available", "perishable")
    == refusal(cream_name, "{cream_name}, \"perishable\": {value}")
}

test "a season needs a week" {
  weeks = `{"name": "1 March"}, {"name": "8 March", "demand_percent": 105}`
  expect refusal(weeks, "") == "the season has no weeks"
}

test "a damaged file is read or refused, with no panic" (position: u16, new_byte: u8?) {
  var source = copy small_json
  index = Int(position) % source.size
  if new_byte is some(byte) { source[index] = byte } else { source.truncate(index) }
  _ = parse(source) catch _ {}
}
