// The promise that saving waste never costs variety, and the check that decides whether it does.
import ./season { Menu, Season }

// The promise.

// A closed week has a menu, but nobody can order from it.
spec fn is_served(season: Season, menus: [Menu], week: Int, recipe: Size) -> Bool {
  season.weeks.get(week)?.demand_percent != 0 and menus.get(week)?.has(recipe) == true
}

spec fn weeks_served(season: Season, menus: [Menu], recipe: Size) -> Int {
  range_list(0, menus.size).count(week => is_served(season, menus, week, recipe))
}

pub spec fn serves_as_often(season: Season, a: [Menu], b: [Menu]) -> Bool {
  every recipe, _ in season.recipes {
    weeks_served(season, a, recipe) == weeks_served(season, b, recipe)
  }
}

spec fn is_over(season: Season, menu: [Size], limit: Int) -> Bool {
  any recipe in menu {
    menu.count(other => season.recipes.get(other)?.cuisine == season.recipes.get(recipe)?.cuisine)
      > limit
  }
}

// Announced weeks can't change, so they may be over the limit.
spec fn is_within(season: Season, menus: [Menu], limit: Int) -> Bool {
  every week, menu in menus {
    season.weeks.get(week)?.announced is not none or not is_over(season, menu, limit)
  }
}

pub spec fn keeps_cuisine_limit(season: Season, menus: [Menu]) -> Bool {
  is_within(season, menus, season.max_per_cuisine)
}

// The cuisine ceiling doesn't rise: the season's limit is kept if it was before, and so is any
// looser one.
pub spec fn keeps_ceiling(season: Season, before: [Menu], after: [Menu]) -> Bool {
  every limit: Int {
    if limit >= season.max_per_cuisine and is_within(season, before, limit) {
      is_within(season, after, limit)
    }
  }
}

pub spec fn keeps_variety(season: Season, before: [Menu], after: [Menu]) -> Bool {
  serves_as_often(season, before, after) and keeps_ceiling(season, before, after)
}

// The check.

pub fn servings(season: Season, menus: [Menu], recipe: Size) -> Int {
  claim result == weeks_served(season, menus, recipe)

  var count = 0
  for week, menu in menus {
    if season.weeks.get(week)?.is_closed() != true and menu.has(recipe) { count += 1 }
  }

  count
}

// The most recipes that the menu has of one cuisine.
fn most_alike(season: Season, menu: [Size]) -> Int {
  claim not is_over(season, menu, result)
  claim result == 0 or is_over(season, menu, result - 1)

  var most = 0
  for recipe in menu {
    cuisine = season.recipes.get(recipe)?.cuisine
    most = max(most, menu.count(other => season.recipes.get(other)?.cuisine == cuisine))
  }

  most
}

// The season's limit on a cuisine, or the most that an unannounced week has of one if that's
// higher.
pub fn cuisine_ceiling(season: Season, menus: [Menu]) -> Int {
  claim every limit: Int {
    (result <= limit) == (limit >= season.max_per_cuisine and is_within(season, menus, limit))
  }

  var ceiling: Int = season.max_per_cuisine
  for week, menu in menus {
    if season.weeks.get(week)?.announced is none {
      ceiling = max(ceiling, most_alike(season, menu))
    }
  }

  ceiling
}

// Whether any unannounced week is over the cuisine limit.
pub fn has_excess(season: Season, menus: [Menu]) -> Bool {
  claim result == not keeps_cuisine_limit(season, menus)

  cuisine_ceiling(season, menus) > season.max_per_cuisine
}

pub fn is_ceiling_kept(season: Season, before: [Menu], after: [Menu]) -> Bool {
  claim result == keeps_ceiling(season, before, after)

  cuisine_ceiling(season, after) <= cuisine_ceiling(season, before)
}

pub fn is_kept(season: Season, before: [Menu], after: [Menu]) -> Bool {
  claim result == keeps_variety(season, before, after)

  for recipe in 0..season.recipes.size {
    if servings(season, before, recipe) != servings(season, after, recipe) { return false }
  }

  is_ceiling_kept(season, before, after)
}

// What it means for a customer.

// No dish that someone could have ordered drops out of the season.
pub proof fn no_dish_is_dropped(season: Season, before: [Menu], after: [Menu], recipe: Size) {
  require keeps_variety(season, before, after), recipe < season.recipes.size
  require before.size == season.weeks.size, after.size == season.weeks.size
  require any week, menu in before { menu.has(recipe) and season.weeks[week].demand_percent > 0 }

  claim any week, menu in after { menu.has(recipe) and season.weeks[week].demand_percent > 0 }

  served_somewhere(season, before, recipe, before.size)
  served_somewhere(season, after, recipe, after.size)
}

proof fn served_somewhere(season: Season, menus: [Menu], recipe: Size, weeks: Int) {
  require 0 <= weeks <= menus.size
  claim (range_list(0, weeks).count(week => is_served(season, menus, week, recipe)) > 0)
    == any week in 0..weeks { is_served(season, menus, week, recipe) }

  if weeks > 0 { served_somewhere(season, menus, recipe, weeks - 1) }
}
