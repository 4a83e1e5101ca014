// Writes a purchase list as CSV.
import csv
import ./legacy { Entry }
import ./purchases { PurchaseList }
import ./season { Quantity }

const header: List<Text> = [
  "week", "ingredient", "unit", "needed", "cases", "cost", "wasted", "waste_cost", "carried",
]

const all_zero = Entry { needed: 0, cases: 0, cost: 0, wasted: 0, waste_cost: 0, carried: 0 }

fn amount(quantity: Quantity) -> Text { quantity.text().without_trailing_zeros() }

pub fn render(list: PurchaseList) -> Text {
  season = list.plan.season

  // Names have to be as given, and a writer for people would alter one that looks like a formula.
  var writer = csv.Writer.for_programs(',', line_ending: :lf)
  writer.write_row(header)
  for number, week in season.weeks {
    for position, ingredient in season.ingredients {
      entry = list.ledgers[position][number]
      if entry == all_zero { continue }
      writer.write_row([
        week.name,
        ingredient.name,
        ingredient.unit,
        amount(entry.needed),
        "{entry.cases}",
        entry.cost.text(),
        amount(entry.wasted),
        entry.waste_cost.text(),
        amount(entry.carried),
      ])
    }
  }

  writer.take_text()
}
