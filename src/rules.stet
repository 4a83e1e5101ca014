// The promises that every season's menus keep, and the check that decides whether they do.
import ./availability { first_lacking, may_be_on_menu, remains }
import ./season { Diet, Menu, Season }

// The promises, in the words of the spec.

spec fn is_full(season: Season, menu: [Size]) -> Bool {
  menu.size == season.recipes_per_week and every place, recipe in menu {
    recipe < season.recipes.size and not menu[..place].has(recipe)
  }
}

spec fn meets_diets(season: Season, menu: [Size]) -> Bool {
  every diet in season.diets {
    menu.count(recipe => diet.recipes.has(recipe)) >= diet.minimum
  }
}

// Whether the recipe has been off the menu for long enough, in this season and in the last.
spec fn is_rested(season: Season, menus: [Menu], week: Int, recipe: Size) -> Bool {
  (every earlier, menu in menus {
    if earlier < week and menu.has(recipe) { week - earlier >= season.repeat_after_weeks }
  })
    and if season.recipes.get(recipe)?.weeks_since_served is some(since) {
      week + since >= season.repeat_after_weeks
    }
}

spec fn is_as_announced(season: Season, week: Int, menu: Menu) -> Bool {
  if season.weeks.get(week)?.announced is some(announced) { is_permutation(menu, announced) }
}

spec fn week_keeps_rules(season: Season, menus: [Menu], week: Int, menu: Menu) -> Bool {
  is_full(season, menu)
    and meets_diets(season, menu)
    and is_as_announced(season, week, menu)
    and every recipe in menu {
      may_be_on_menu(season, week, recipe) and is_rested(season, menus, week, recipe)
    }
}

pub spec fn keeps_rules(season: Season, menus: [Menu]) -> Bool {
  menus.size == season.weeks.size
    and every week, menu in menus { week_keeps_rules(season, menus, week, menu) }
}

// The check.

pub type Fault =
  | wrong_size(recipes: Size)
  | unknown_recipe
  | listed_twice(recipe: Size)
  | off_the_menus(recipe: Size, lacking: Size)
  | short_of(diet: Text, recipes: Size, minimum: Size)
  | too_soon(recipe: Size)
  | not_as_announced

pub data Breach { week: Size, fault: Fault }

fn size_fault(season: Season, menu: [Size]) -> Fault? {
  claim (result is none) == is_full(season, menu)

  for place, recipe in menu {
    if recipe >= season.recipes.size { return :unknown_recipe }
    if menu[..place].has(recipe) { return :listed_twice(recipe) }
  }

  if menu.size != season.recipes_per_week { :wrong_size(menu.size) } else { none }
}

fn supply_fault(season: Season, menu: [Size]) -> Fault? {
  require every recipe in menu { recipe < season.recipes.size }
  claim (result is none) == every recipe in menu { remains(season, recipe) }

  for recipe in menu {
    if first_lacking(season, recipe) is some(lacking) { return :off_the_menus(recipe, lacking) }
  }

  none
}

fn diet_fault(season: Season, menu: [Size]) -> Fault? {
  claim (result is none) == meets_diets(season, menu)

  for diet in season.diets {
    suitable = menu.count(recipe => diet.recipes.has(recipe))
    if suitable < diet.minimum { return :short_of(diet.name, suitable, diet.minimum) }
  }

  none
}

fn returns_too_soon(season: Season, menus: [Menu], week: Size, recipe: Size) -> Bool {
  require week < menus.size and recipe < season.recipes.size
  claim result == not is_rested(season, menus, week, recipe)

  for earlier in max(week - season.repeat_after_weeks + 1, 0)..week {
    if menus[earlier].has(recipe) { return true }
  }

  season.recipes[recipe].weeks_since_served is some(since)
    and since < season.repeat_after_weeks - week
}

// Returns the first rule that this week breaks. Only it and the weeks before it are looked at.
pub fn week_fault(season: Season, menus: [Menu], week: Size) -> Fault? {
  require week < menus.size and menus.size == season.weeks.size
  claim (result is none) == week_keeps_rules(season, menus, week, menus[week])

  menu = menus[week]
  if season.weeks[week].announced is some(announced) and menu.sorted() != announced.sorted() {
    return :not_as_announced
  }

  if size_fault(season, menu) is some(fault) { return fault }
  if season.weeks[week].announced is none and supply_fault(season, menu) is some(fault) {
    return fault
  }

  if diet_fault(season, menu) is some(fault) { return fault }
  for recipe in menu {
    if returns_too_soon(season, menus, week, recipe) { return :too_soon(recipe) }
  }

  none
}

pub fn first_breach(season: Season, menus: [Menu]) -> Breach? {
  require menus.size == season.weeks.size
  claim (result is none) == keeps_rules(season, menus)

  for week in 0..menus.size {
    if week_fault(season, menus, week) is some(fault) { return Breach { week, fault } }
  }

  none
}

pub fn are_valid(season: Season, menus: [Menu]) -> Bool {
  claim result == keeps_rules(season, menus)
  claim never panics

  menus.size == season.weeks.size and first_breach(season, menus) is none
}

pub fn Breach.describe(self, season: Season) -> Text {
  what = match @fault {
    :wrong_size(recipes) =>
      "has {recipes.with_noun("recipe", "recipes")} instead of {season.recipes_per_week}"
    :unknown_recipe => "has a recipe that doesn't exist"
    :listed_twice(recipe) => "has {season.recipes[recipe].name} twice"
    :off_the_menus(recipe, lacking) =>
      "has {season.recipes[recipe].name}, which is off the menus, as "
        + "{season.ingredients[lacking].name} isn't available"
    :short_of(diet, recipes, minimum) => "has {recipes} {diet} of the {minimum} required"
    :too_soon(recipe) => "brings back {season.recipes[recipe].name} too soon"
    :not_as_announced => "isn't as it was announced"
  }

  "{season.weeks[@week].name} {what}"
}

// What the rules mean for a customer.

// Someone who orders everything for `repeat_after_weeks` weeks in a row never gets a dish twice.
pub proof fn no_customer_is_bored(season: Season, menus: [Menu], start: Size, a: Size, b: Size) {
  require keeps_rules(season, menus), a < menus.size, b < menus.size
  require start <= a < start + season.repeat_after_weeks
  require start <= b < start + season.repeat_after_weeks

  claim every i, one in menus[a] {
    every j, other in menus[b] {
      if one == other { a == b and i == j }
    }
  }
}

// Someone on a diet that has a minimum finds something to order in every week of the season.
pub proof fn nobody_goes_hungry(season: Season, menus: [Menu], diet: Diet, week: Size) {
  require keeps_rules(season, menus), week < season.weeks.size
  require season.diets.has(diet), diet.minimum > 0

  claim any recipe in menus[week] { diet.recipes.has(recipe) }
}

// Whatever someone orders in an unannounced week, the kitchen can get all that goes into it.
pub proof fn every_order_can_be_cooked(season: Season, menus: [Menu], week: Size) {
  require keeps_rules(season, menus), week < season.weeks.size
  require season.weeks[week].announced is none

  claim every recipe in menus[week] {
    every use in season.recipes[recipe].uses {
      if season.ingredients.get(use.ingredient) is some(ingredient) {
        ingredient.is_available or use.per_order == 0
      }
    }
  }
}

// If any menus keep the rules, so does each announced week, with the unannounced weeks left empty.
pub proof fn announced_week_has_no_fault(
  season: Season,
  menus: [Menu],
  announced: [Menu],
  week: Size,
) {
  require keeps_rules(season, menus), week < menus.size, season.weeks[week].announced is not none
  require announced.size == menus.size
  require every number, menu in announced { menu == (season.weeks[number].announced else []) }
  claim week_keeps_rules(season, announced, week, announced[week])

  prove is_permutation(menus[week], announced[week])
}
