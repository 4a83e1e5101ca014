// Measures menus for tests, plainly and without the code that's being tested.
import /src/season { Menu, Season }

pub fn cuisine_counts(season: Season, menu: Menu) -> List<Size> {
  List.filled_by(season.cuisines.size, cuisine => {
    menu.count(recipe => season.recipes[recipe].cuisine == cuisine)
  })
}

// The recipes beyond their cuisine's limit, in the unannounced weeks.
pub fn excess(season: Season, menus: [Menu]) -> Int {
  var total = 0
  for week, menu in menus {
    if season.weeks[week].announced is none {
      total += cuisine_counts(season, menu).sum(count => max(count - season.max_per_cuisine, 0))
    }
  }

  total
}

// The most recipes of one cuisine in an unannounced week.
pub fn most_alike(season: Season, menus: [Menu]) -> Int {
  var most = 0
  for week, menu in menus {
    if season.weeks[week].announced is none {
      for count in cuisine_counts(season, menu) { most = max(most, count) }
    }
  }

  most
}

// Every serving of the season, in an order that doesn't depend on the weeks. A closed week has
// none.
pub fn servings(season: Season, menus: [Menu]) -> List<Size> {
  var served = List<Size>()
  for week, menu in menus {
    if season.weeks[week].demand_percent > 0 { served.extend(menu) }
  }

  served.sorted()
}
