// Lays out a plan for people to read.
import printf
import unicode
import ./availability
import ./legacy { Waste }
import ./planner { Plan }
import ./rules
import ./season { Ingredient, Menu, Season }
import ./variety { servings }

pub fn render(plan: Plan) -> Text {
  var text = "{menus(plan)}\n{comparison(plan)}"
  notes = availability_notes(plan.season)
    + announcement_notes(plan.season)
    + rotation_notes(plan)
    + serving_notes(plan)
    + cuisine_notes(plan)
  if not notes.is_empty() { text.add("\n") }
  for note in notes { text.add("Note: {printf.replace_control_chars(note)}\n") }
  text
}

fn recipe_row(season: Season, position: Size) -> List<Text> {
  recipe = season.recipes[position]
  diets = season.diets.filter(diet => diet.recipes.has(position)).map(diet => diet.name)
  var row: List<Text> = ["  {recipe.name}", season.cuisines[recipe.cuisine]]
  if not diets.is_empty() { row.push(diets.join(", ")) }
  row
}

// A week's recipes, in the order in which they're printed.
fn listed(plan: Plan, week: Size) -> Menu {
  require week < plan.season.weeks.size
  claim is_permutation(result, plan.chosen.menus[week])
  claim if plan.season.weeks[week].announced is some(announced) { result == announced }

  plan.season.weeks[week].announced else plan.chosen.menus[week].sorted()
}

fn menus(plan: Plan) -> Text {
  // All the recipes are laid out at once, so that the columns line up from week to week.
  rows = List.filled_by(plan.season.recipes.size, position => recipe_row(plan.season, position))
  table = unicode.format_table(rows, [])
  recipe_lines = table.lines()

  var blocks = List<Text>()
  for number, week in plan.season.weeks {
    var block = printf.replace_control_chars(week.name)
    if week.announced is not none { block.add(" (announced)") }
    block.add("\n")
    for recipe in listed(plan, number) { block.add("{recipe_lines[recipe]}\n") }
    blocks.push(block)
  }

  blocks.join("\n")
}

fn money(cents: i128) -> Text {
  sign = if cents < 0 { "-" } else { "" }
  "{sign}{cents.abs() / 100}.{Int(cents.abs() % 100).zero_pad(2)}".with_commas()
}

fn amount(waste: Waste, unit: Str) -> Text {
  "{waste.amount.text().without_trailing_zeros().with_commas()} {unit}"
}

data WasteRow { ingredient: Ingredient, before: Waste, after: Waste }
data WasteTable { rows: List<WasteRow>, old_cents: i128, new_cents: i128 }

fn waste_table(plan: Plan) -> WasteTable {
  claim result.rows.map(row => row.ingredient)
    == plan.season.ingredients.filter(ingredient => ingredient.is_perishable)
  claim every row in result.rows {
    any position, ingredient in plan.season.ingredients {
      row.ingredient == ingredient
        and row.before == plan.rotation.waste[position]
        and row.after == plan.chosen.waste[position]
    }
  }

  // The totals leave out nothing of Python's, and add nothing to the rows.
  claim result.old_cents == plan.rotation.waste.sum(each => each.cost.units)
  claim result.new_cents == plan.chosen.waste.sum(each => each.cost.units)
  claim result.old_cents == result.rows.sum(row => row.before.cost.units)
  claim result.new_cents == result.rows.sum(row => row.after.cost.units)

  var rows = List<WasteRow>()
  for position, ingredient in plan.season.ingredients {
    if not ingredient.is_perishable { continue }
    before = plan.rotation.waste[position]
    after = plan.chosen.waste[position]
    rows.push(WasteRow { ingredient, before, after })
  }

  WasteTable { rows, old_cents: plan.rotation.cents(), new_cents: plan.chosen.cents() }
}

fn comparison(plan: Plan) -> Text {
  WasteTable { rows, old_cents, new_cents } = waste_table(plan)
  var cells: List<List<Text>> = [["Waste", "Old rotation", "Cost", "These menus", "Cost", "Saved"]]
  for row in rows {
    cells.push([
      row.ingredient.name,
      amount(row.before, row.ingredient.unit),
      money(row.before.cost.units),
      amount(row.after, row.ingredient.unit),
      money(row.after.cost.units),
      money(row.before.cost.units - row.after.cost.units),
    ])
  }

  cells.push(["Total", "", money(old_cents), "", money(new_cents), money(old_cents - new_cents)])
  unicode.format_table(cells, [:left, :right, :right, :right, :right, :right])
}

fn availability_notes(season: Season) -> List<Text> {
  var notes = List<Text>()
  for position, recipe in season.recipes {
    if availability.first_lacking(season, position) is some(lacking) {
      ingredient = season.ingredients[lacking]
      notes.push("{recipe.name} is off the menus, as {ingredient.name} isn't available.")
    }
  }

  notes
}

fn announcement_notes(season: Season) -> List<Text> {
  var notes = List<Text>()
  for week in season.weeks {
    for recipe in week.announced else [] {
      lacking = availability.first_lacking(season, recipe) else continue
      notes.push(
        "{week.name} is announced, so it keeps {season.recipes[recipe].name} and still needs "
          + "{season.ingredients[lacking].name}."
      )
    }
  }

  notes
}

fn rotation_notes(plan: Plan) -> List<Text> {
  breach = rules.first_breach(plan.season, plan.rotation.menus) else return []
  ["The old rotation breaks a rule: {breach.describe(plan.season)}."]
}

fn serving_notes(plan: Plan) -> List<Text> {
  var notes = List<Text>()
  for position, recipe in plan.season.recipes {
    before = servings(plan.season, plan.rotation.menus, position)
    after = servings(plan.season, plan.chosen.menus, position)
    if after != before {
      weeks = after.with_noun("week", "weeks")
      notes.push("{recipe.name} is served in {weeks}, against {before} in the old rotation.")
    }
  }

  notes
}

fn cuisine_notes(plan: Plan) -> List<Text> {
  season = plan.season
  var notes = List<Text>()
  for number, week in season.weeks {
    for position, cuisine in season.cuisines {
      count = plan.chosen.menus[number].count(recipe => season.recipes[recipe].cuisine == position)
      if count > season.max_per_cuisine {
        notes.push(
          "{week.name} has {count} {cuisine} recipes, over the limit of {season.max_per_cuisine}."
        )
      }
    }
  }

  notes
}
