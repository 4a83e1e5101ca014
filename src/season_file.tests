const small: [u8] = embed "../examples/small.json"

fn edited(original: Str, replacement: Str) -> List<u8> { small.replace(original, replacement) }

fn refusal(original: Str, replacement: Str) -> Text {
  _ = parse(edited(original, replacement)) catch e { return e.message }
  "accepted"
}

test "names become positions, and what's left out has its default" {
  season = parse(edited(`"1 March"`, `"1 March", "announced": ["Basil beef", "Pesto pasta"]`))
  expect season.diets == [Diet { name: "vegetarian", minimum: 1, recipes: Set.of([0, 2]) }]
  expect season.recipes[1].uses
    == [Use { ingredient: 1, per_order: 0.12 }, Use { ingredient: 2, per_order: 0.15 }]
  expect season.weeks == [
    Week { name: "1 March", demand_percent: 100, announced: [3, 0] },
    Week { name: "8 March", demand_percent: 105, announced: none },
  ]
  expect season.ingredients.map(each => each.is_perishable) == [true, true, false]
  expect season.max_per_cuisine == 2
}

test "case and stray spaces don't make a new cuisine or diet" {
  season = parse(edited(`"Thai"`, `" italian", "diets": ["Vegetarian"]`))
  expect season.cuisines == ["Italian", "Indian", "Russian"]
  expect season.recipes.map(recipe => recipe.cuisine) == [0, 1, 2, 0]
  expect season.diets[0].recipes == Set.of([0, 2, 3])
}

test "a name that's unknown or repeated is refused" {
  expect refusal(`"basil": 10`, `"mint": 10`) == `"Pesto pasta" has an unknown ingredient, "mint"`
  expect refusal(`"basil": 10`, `"basil": 10, "Basil": 1`) == `"Pesto pasta" lists "Basil" twice`
  expect refusal(`"1 March"`, `"1 March", "announced": ["Soup"]`)
    == `"1 March" has an unknown recipe, "Soup"`
  expect refusal("Basil beef", "pesto pasta") == `two recipes are named "pesto pasta"`
  expect refusal(`"name": "rice"`, `"name": "cream"`) == `two ingredients are named "cream"`
  expect refusal("8 March", "1 March") == `two weeks are named "1 March"`
  expect refusal(`"vegetarian": 1`, `"vegan": 1, "Vegan": 2`) == `two diets are named "Vegan"`
}

test "a number out of range or a misspelled rule is refused" {
  expect refusal(`"case_size": 12`, `"case_size": 0`).contains("ingredients[1].case_size")
  expect refusal("24.00", "-1").contains("ingredients[0].case_price")
  expect refusal("24.00", "24.005").contains("ingredients[0].case_price")
  expect refusal(`"recipes_per_week": 2`, `"recipes_per_week": 0`).contains("recipes_per_week")
  expect refusal("diet_minimums", "diet_minimum").contains("diet_minimum")
}

test "a season needs a week" {
  weeks = `{"name": "1 March"}, {"name": "8 March", "demand_percent": 105}`
  expect refusal(weeks, "") == "the season has no weeks"
}

test "a damaged file is read or refused, with no panic" (position: u16, new_byte: u8?) {
  var source = copy small
  index = Int(position) % source.size
  if new_byte is some(byte) { source[index] = byte } else { source.truncate(index) }
  _ = parse(source) catch _ {}
}
