// A running estimate of the cost of waste, which steers the search through millions of moves.
// That's too many to ask Python about, so Python gives the orders, and prices only the menus that
// come out.
import ./board { Substitution }
import ./legacy { Forecast }
import ./season { Ingredient, Menu, Season }

// Amounts are in thousandths of an ingredient's unit.
pub type Estimate {
  season: read Season,
  forecast: read Forecast,
  leftovers: List<List<Leftover>>,  // by week, then ingredient, of those that don't carry over
  carried: List<Carried>,           // by ingredient, for those that do
  stale: List<Size> = [],           // those whose needs have changed since they were priced
  pub readonly cents: i128 = 0,
}

data Leftover { amount: Int = 0, cents: Int = 0 }

// One week's needs can change the waste of every later week, so the season is priced as a whole.
data Carried { needs: List<i128>, cents: Int = 0, previous_cents: Int = 0, is_stale: Bool = false }

fn carries_over(ingredient: Ingredient) -> Bool {
  ingredient.keeps_weeks > 1 or ingredient.stock.amount > 0
}

pub fn Estimate.new(season: read Season, forecast: read Forecast, menus: [Menu]) -> Estimate {
  leftovers = List.filled(menus.size, List.filled(season.ingredients.size, Leftover {}))
  carried =
    List.filled(season.ingredients.size, Carried { needs: List.filled(menus.size, i128(0)) })
  var estimate = Estimate { season, forecast, leftovers, carried }
  for week, menu in menus {
    for recipe in menu { estimate.count(week, recipe, 1) }
  }

  // Stock is wasted even if no recipe uses it.
  for position, ingredient in season.ingredients {
    if ingredient.is_perishable and carries_over(ingredient) { estimate.mark_stale(position) }
  }

  estimate.reprice()
  estimate
}

fn cents_for(leftover: Int, case_size: Int, case_cents: Int) -> Int {
  (leftover * case_cents + case_size / 2) / case_size
}

// The cost of a perishable's waste over the season, given each week's needs. A week buys only once
// it has used all that's on hand, so what's left is always of one age.
fn season_cents(ingredient: Ingredient, needs: [i128]) -> Int {
  size = ingredient.case_size.units
  price = ingredient.case_price.units
  var on_hand = ingredient.stock.amount.units, weeks_left: Int = ingredient.stock.weeks_left
  var cents = 0
  for needed in needs {
    if needed > on_hand {
      on_hand = Int((on_hand - needed).floor_mod(size))
      weeks_left = ingredient.keeps_weeks
    } else {
      on_hand -= Int(needed)
    }

    weeks_left -= 1
    if weeks_left == 0 {
      cents += cents_for(on_hand, size, price)
      on_hand = 0
    }
  }

  cents + cents_for(on_hand, size, price)
}

fn Estimate.mark_stale(edit self, ingredient: Size) {
  if not replace(edit @carried[ingredient].is_stale, true) { @stale.push(ingredient) }
}

fn Estimate.reprice(edit self) {
  while @stale.pop() is some(ingredient) {
    edit carried = @carried[ingredient]
    carried.previous_cents = carried.cents
    carried.cents = season_cents(@season.ingredients[ingredient], carried.needs)
    carried.is_stale = false
    @cents += carried.cents - carried.previous_cents
  }
}

// Counts a recipe on a menu if `step` is 1, and stops counting it if `step` is -1.
fn Estimate.count(edit self, week: Size, recipe: Size, step: Int) {
  orders = step * @forecast[week][recipe]
  for use in @season.recipes[recipe].uses {
    ingredient = @season.ingredients[use.ingredient]
    if not ingredient.is_perishable { continue }
    if carries_over(ingredient) {
      @carried[use.ingredient].needs[week] += orders * use.per_order.units
      @mark_stale(use.ingredient)
      continue
    }

    size = ingredient.case_size.units
    edit leftover = @leftovers[week][use.ingredient]
    amount = (leftover.amount - orders * use.per_order.units).floor_mod(size)
    cents = cents_for(amount, size, ingredient.case_price.units)
    @cents += cents - leftover.cents
    leftover = Leftover { amount, cents }
  }
}

pub fn Estimate.apply(edit self, move: [Substitution]) {
  for each in move {
    @count(each.week, each.removed, -1)
    @count(each.week, each.added, 1)
  }

  @reprice()
}

// The move has to be the last one that was applied. Most are undone, so this doesn't price again.
pub fn Estimate.undo(edit self, move: [Substitution]) {
  for each in move {
    @count(each.week, each.added, -1)
    @count(each.week, each.removed, 1)
  }

  while @stale.pop() is some(ingredient) {
    edit carried = @carried[ingredient]
    @cents += carried.previous_cents - carried.cents
    carried.cents = carried.previous_cents
    carried.is_stale = false
  }
}
