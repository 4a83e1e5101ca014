// A running estimate of the cost of waste, which steers the search through millions of moves.
// That's too many to ask Python about, so Python gives the orders, and prices only the menus that
// come out.
import ./board { Substitution }
import ./legacy { Forecast }
import ./season { Menu, Season }

pub type Estimate {
  season: read Season,
  forecast: read Forecast,
  leftovers: List<List<Int>>,  // by week, then ingredient, in thousandths of its unit
  pub readonly cents: Int = 0,
}

pub fn Estimate.new(season: read Season, forecast: read Forecast, menus: [Menu]) -> Estimate {
  leftovers = List.filled(menus.size, List.filled(season.ingredients.size, 0))
  var estimate = Estimate { season, forecast, leftovers }
  for week, menu in menus {
    for recipe in menu { estimate.count(week, recipe, 1) }
  }

  estimate
}

fn cents_for(leftover: Int, case_size: Int, case_cents: Int) -> Int {
  (leftover * case_cents + case_size / 2) / case_size
}

// Counts a serving if `step` is 1, and stops counting it if `step` is -1.
fn Estimate.count(edit self, week: Size, recipe: Size, step: Int) {
  orders = step * @forecast[week][recipe]
  for use in @season.recipes[recipe].uses {
    ingredient = @season.ingredients[use.ingredient]
    if not ingredient.is_perishable { continue }
    size = ingredient.case_size.units
    price = ingredient.case_price.units
    before = @leftovers[week][use.ingredient]
    after = (before - orders * use.per_order.units).floor_mod(size)
    @leftovers[week][use.ingredient] = after
    @cents += cents_for(after, size, price) - cents_for(before, size, price)
  }
}

pub fn Estimate.apply(edit self, move: [Substitution]) {
  for each in move {
    @count(each.week, each.removed, -1)
    @count(each.week, each.added, 1)
  }
}

pub fn Estimate.undo(edit self, move: [Substitution]) {
  for each in move {
    @count(each.week, each.added, -1)
    @count(each.week, each.removed, 1)
  }
}
