// The old Python module: its rotation, and the purchasing arithmetic that prices every plan.
// legacy.py answers the port by calling legacy/kitchen.py.
import glue
import tasks
import ./availability { may_be_on_menu, remaining, remains }
import ./season { Menu, Money, Quantity, Season }

// What's thrown away of one ingredient, over the whole season.
pub data Waste { amount: Quantity, cost: Money } where amount >= 0 and cost >= 0

// The orders to expect, by week and then recipe. The range is that of Orders at the highest demand.
pub type Forecast = List<List<WeekOrders>>
pub type WeekOrders = Int where 0 <= it <= 1_000_000_000

// No figure in a purchase list may be larger.
pub const largest_figure = 1_000_000_000_000

pub type Amount = Quantity where 0 <= it <= largest_figure
pub type Cases = Int where 0 <= it <= largest_figure
pub type Cost = Money where 0 <= it <= largest_figure

// What becomes of one ingredient in one week.
pub data Entry {
  needed: Amount,
  cases: Cases,
  cost: Cost,
  wasted: Amount,
  waste_cost: Cost,
  carried: Amount,
}

// An ingredient's entries, by week.
pub type Ledger = List<Entry>

// A ledger for each ingredient, or else where a figure is too large.
pub type Listing = ledgers(List<Ledger>) | too_large(ingredient: Text, week: Text)

pub port Kitchen {
  forecast(season: Season) readonly -> Forecast fails glue.LibraryError
  rotate(season: Season, recipes: [Size]) readonly -> List<Menu> fails glue.LibraryError
  waste(season: Season, menus: [Menu]) readonly -> List<Waste> fails glue.LibraryError
  purchases(season: Season, menus: [Menu], limit: Int) readonly -> Listing fails glue.LibraryError
}

pub data KitchenError { message: Text }

// A call panics if Python's process dies, or if its answer doesn't fit the operation's type. That's
// as much a failure of the module as an exception is.
fn ask<R: Copy + Owned>(call: concurrent fn() -> R fails glue.LibraryError) -> R {
  tasks.isolated(call) catch e {
    fail match e {
      glue.LibraryError(error) => KitchenError { message: error.message }
      tasks.StopReport(_) => KitchenError { message: "it crashed, or its answer is out of range" }
    }
  }
}

// What Python has answered so far, for claims.

pub spec fn python_rotated(season: Season, menus: [Menu]) -> Bool {
  any Kitchen.rotate(asked, recipes) returned answer {
    identical(asked, season)
      and (every recipe: Size { recipes.has(recipe) == remains(season, recipe) })
      and answer == menus
  }
}

pub spec fn python_priced(season: Season, priced: Priced) -> Bool {
  any Kitchen.waste(asked, menus) returned waste {
    identical(asked, season) and menus == priced.menus and waste == priced.waste
  }
}

// A call failed or crashed, or its answer doesn't fit the season.
pub spec fn python_failed(season: Season) -> Bool {
  ask failed _
    or (any Kitchen.forecast(_) returned orders { not is_forecast_of(season, orders) })
    or (any Kitchen.rotate(_, _) returned menus { not is_rotation_of(season, menus) })
    or (any Kitchen.waste(_, _) returned waste { not is_waste_of(season, waste) })
}

spec fn is_forecast_of(season: Season, orders: Forecast) -> Bool {
  orders.size == season.weeks.size and every week in orders { week.size == season.recipes.size }
}

pub fn forecast(season: Season) -> Forecast {
  claim if fails { python_failed(season) }

  orders = ask(() => Kitchen.forecast(season))
  if orders.size != season.weeks.size or orders.any(week => week.size != season.recipes.size) {
    fail KitchenError { message: "its forecast doesn't match the season's weeks and recipes" }
  }

  orders
}

// Menus with their waste, in the order of the season's ingredients. Only `price` makes one, so the
// waste is always what Python worked out for these menus. The total is in cents, since the dearest
// stock of a hundred ingredients is more than a Money holds.
pub type Priced { pub readonly menus: List<Menu>, pub readonly waste: List<Waste>, total: i128 }
  claim @total >= 0 and @total == @waste.sum(each => each.cost.units)

pub fn Priced.cents(self) -> i128 { @total }

// There's a figure for each ingredient, and only perishables are wasted.
pub spec fn is_waste_of(season: Season, waste: [Waste]) -> Bool {
  waste.size == season.ingredients.size and every position, each in waste {
    season.ingredients[position].is_perishable or (each.amount == 0 and each.cost == 0)
  }
}

// Adds up Python's figures, unless they can't be this season's.
fn checked_total(season: Season, waste: [Waste]) -> i128 {
  claim succeeds == is_waste_of(season, waste)
  claim if succeeds { result >= 0 and result == waste.sum(each => each.cost.units) }

  if waste.size != season.ingredients.size {
    fail KitchenError { message: "its waste doesn't match the ingredients" }
  }

  var total: i128 = 0
  for position, each in waste {
    ingredient = season.ingredients[position]
    if not ingredient.is_perishable and (each.amount != 0 or each.cost != 0) {
      fail KitchenError { message: "it wastes {ingredient.name}, which isn't perishable" }
    }

    total += each.cost.units
  }

  total
}

pub fn price(season: Season, menus: List<Menu>) -> Priced {
  claim if succeeds { result.menus == menus and is_waste_of(season, result.waste) }
  claim if succeeds { python_priced(season, result) } else { python_failed(season) }

  waste = ask(() => Kitchen.waste(season, menus))
  Priced { menus, waste, total: checked_total(season, waste) }
}

// The old rotation has a menu for each week, of recipes that remain or that the week has announced.
// It may break any other rule.
spec fn is_rotation_of(season: Season, menus: [Menu]) -> Bool {
  menus.size == season.weeks.size and every week, menu in menus {
    every recipe in menu { may_be_on_menu(season, week, recipe) }
  }
}

fn fits(season: Season, recipes: [Size], menus: [Menu]) -> Bool {
  if menus.size != season.weeks.size { return false }
  for week, menu in menus {
    announced = season.weeks[week].announced else []
    if menu.any(recipe => not recipes.has(recipe) and not announced.has(recipe)) { return false }
  }

  true
}

pub fn old_rotation(season: Season) -> Priced {
  claim if succeeds {
    is_rotation_of(season, result.menus) and is_waste_of(season, result.waste)
  }

  claim if succeeds {
    python_rotated(season, result.menus) and python_priced(season, result)
  }

  claim if fails { python_failed(season) }

  recipes = remaining(season)
  menus = ask(() => Kitchen.rotate(season, recipes))
  if not fits(season, recipes, menus) {
    fail KitchenError { message: "its rotation doesn't match the season's weeks and recipes" }
  }

  price(season, menus)
}

pub spec fn python_listed(season: Season, menus: [Menu], listing: Listing) -> Bool {
  any Kitchen.purchases(asked, asked_menus, limit) returned answer {
    identical(asked, season)
      and asked_menus == menus
      and limit == largest_figure
      and answer == listing
  }
}

// Nothing has checked this answer against the season. purchases.stet does that.
pub fn listing(season: Season, menus: List<Menu>) -> Listing {
  claim if succeeds { python_listed(season, menus, result) } else { python_failed(season) }

  ask(() => Kitchen.purchases(season, menus, largest_figure))
}
