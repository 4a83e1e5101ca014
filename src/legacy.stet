// The old Python module: its rotation, and the purchasing arithmetic that prices every plan.
// legacy.py answers the port by calling legacy/kitchen.py.
import glue
import ./season { Menu, Money, Quantity, Season }

// What's thrown away of one ingredient, over the whole season.
pub data Waste { amount: Quantity, cost: Money } where amount >= 0 and cost >= 0

// The orders to expect, by week and then recipe. The range is that of Orders at the highest demand.
pub type Forecast = List<List<WeekOrders>>
pub type WeekOrders = Int where 0 <= it <= 1_000_000_000

pub port Kitchen {
  forecast(season: Season) readonly -> Forecast fails glue.LibraryError
  rotate(season: Season) readonly -> List<Menu> fails glue.LibraryError
  waste(season: Season, menus: [Menu]) readonly -> List<Waste> fails glue.LibraryError
}

pub data KitchenError { message: Text }

pub fn forecast(season: Season) -> Forecast {
  orders = Kitchen.forecast(season) catch e { fail KitchenError { message: e.message } }
  if orders.size != season.weeks.size or orders.any(week => week.size != season.recipes.size) {
    fail KitchenError { message: "its forecast doesn't match the season's weeks and recipes" }
  }

  orders
}

// Menus with their waste, in the order of the season's ingredients. Only `price` makes one, so the
// waste is always what Python worked out for these menus.
pub type Priced { pub readonly menus: List<Menu>, pub readonly waste: List<Waste> }

pub fn Priced.cost(self) -> Money { @waste.sum(each => each.cost) }

pub fn price(season: Season, menus: List<Menu>) -> Priced {
  claim if succeeds { result.menus == menus }

  waste = Kitchen.waste(season, menus) catch e { fail KitchenError { message: e.message } }
  if waste.size != season.ingredients.size {
    fail KitchenError { message: "its waste doesn't match the ingredients" }
  }

  Priced { menus, waste }
}

// The old rotation may break any rule, but it has a menu of known recipes for each week.
pub fn old_rotation(season: Season) -> Priced {
  menus = Kitchen.rotate(season) catch e { fail KitchenError { message: e.message } }
  if menus.size != season.weeks.size
      or menus.any(menu => menu.any(recipe => recipe >= season.recipes.size)) {
    fail KitchenError { message: "its rotation doesn't match the season's weeks and recipes" }
  }

  price(season, menus)
}
