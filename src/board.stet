// Menus that are being rearranged, with running counts of what's wrong with them, so that a search
// can judge a move without looking at the whole season. rules.stet has the last word.
import ./availability
import ./season { Menu, Season }
import ./variety { cuisine_ceiling }

// A move is a list of these. No two have a recipe and a week in common, so their order is free.
pub data Substitution { week: Size, removed: Size, added: Size }

pub type Board {
  season: read Season,
  pub readonly menus: List<Menu>,
  pub readonly unannounced_weeks: List<Size>,
  // The recipes that aren't off the menus.
  pub readonly remaining: List<Size>,
  // The suitable recipes that weeks lack for their diets' minimums.
  pub readonly shortfall: Int,
  // The pairs of weeks that have the same recipe too close together.
  pub readonly clashes: Int = 0,
  // The recipes beyond their cuisine's limit, added up over the unannounced weeks.
  pub readonly excess: Int = 0,
  // Those of them that are beyond the baseline's cuisine ceiling.
  pub readonly over_ceiling: Int = 0,
  // The baseline's servings that have gone to other recipes.
  pub readonly replaced: Int = 0,
  cuisine_ceiling: Int,
  diets_by_recipe: List<List<Size>>,
  is_on_menu: List<List<Bool>>,     // by recipe, then week
  diet_counts: List<List<Int>>,     // by week, then diet
  cuisine_counts: List<List<Int>>,  // by week, then cuisine
  extra_servings: List<Int>,        // by recipe, compared with the baseline
}

// Each unannounced menu has to be full of remaining recipes, with none twice. Moves keep it so, and
// leave announced weeks alone. The baseline is the menus whose variety a search tries to keep.
pub fn Board.new(season: read Season, menus: [Menu], baseline: [Menu]) -> Board {
  weeks = season.weeks.size
  recipes = season.recipes.size
  var board = Board {
    season,
    menus,
    unannounced_weeks: List
      .filled_by(weeks, week => Size(week))
      .filter(week => season.weeks[week].announced is none),
    remaining: availability.remaining(season),
    shortfall: weeks * season.diets.sum(diet => diet.minimum),
    cuisine_ceiling: cuisine_ceiling(season, baseline),
    diets_by_recipe: List.filled_by(recipes, recipe => diets_of(season, Size(recipe))),
    is_on_menu: List.filled(recipes, List.filled(weeks, false)),
    diet_counts: List.filled(weeks, List.filled(season.diets.size, 0)),
    cuisine_counts: List.filled(weeks, List.filled(season.cuisines.size, 0)),
    extra_servings: List.filled(recipes, 0),
  }

  for week, menu in menus {
    for recipe in menu { board.count(week, recipe, 1) }
    if season.weeks[week].is_closed() { continue }
    for recipe in menu { board.count_serving(recipe, 1) }
    for recipe in baseline[week] { board.count_serving(recipe, -1) }
  }

  board
}

fn diets_of(season: Season, recipe: Size) -> List<Size> {
  var diets = List<Size>()
  for position, diet in season.diets {
    if diet.recipes.has(recipe) { diets.push(position) }
  }

  diets
}

// How many other weeks, last season's included, have the recipe too close to this one.
fn Board.clashes_with(self, week: Size, recipe: Size) -> Int {
  wait = @season.repeat_after_weeks
  reach = min(wait - 1, @menus.size)
  nearby = @is_on_menu[recipe][max(week - reach, 0)..min(week + reach + 1, @menus.size)]
  var clashes = nearby.count(is_on_menu => is_on_menu)
    - if @is_on_menu[recipe][week] { 1 } else { 0 }
  if @season.recipes[recipe].weeks_since_served is some(since) and since < wait - week {
    clashes += 1
  }

  clashes
}

// How much the part of a count that's above `limit` grows when it takes a step of 1 or -1.
fn growth_above(limit: Int, count: Int, step: Int) -> Int {
  if max(count, count + step) > limit { step } else { 0 }
}

// Counts a recipe on a menu if `step` is 1, and stops counting it if `step` is -1.
fn Board.count(edit self, week: Size, recipe: Size, step: Int) {
  @is_on_menu[recipe][week] = step > 0
  @clashes += step * @clashes_with(week, recipe)
  for diet in @diets_by_recipe[recipe] {
    // Whatever part of the step isn't above the minimum changes the shortfall.
    edit suitable = @diet_counts[week][diet]
    @shortfall -= step - growth_above(@season.diets[diet].minimum, suitable, step)
    suitable += step
  }

  if not @is_announced(week) {
    edit alike = @cuisine_counts[week][@season.recipes[recipe].cuisine]
    @excess += growth_above(@season.max_per_cuisine, alike, step)
    @over_ceiling += growth_above(@cuisine_ceiling, alike, step)
    alike += step
  }
}

fn Board.count_serving(edit self, recipe: Size, step: Int) {
  edit extra = @extra_servings[recipe]
  @replaced += growth_above(0, extra, step)
  extra += step
}

fn Board.substitute(edit self, week: Size, removed: Size, added: Size) {
  place = @menus[week].find(removed) else panic("a move removes only what's on the menu")
  @menus[week][place] = added
  @count(week, removed, -1)
  @count(week, added, 1)
  if @season.weeks[week].is_closed() { return }
  @count_serving(removed, -1)
  @count_serving(added, 1)
}

pub fn Board.apply(edit self, move: [Substitution]) {
  for each in move { @substitute(each.week, each.removed, each.added) }
}

pub fn Board.undo(edit self, move: [Substitution]) {
  for each in move { @substitute(each.week, each.added, each.removed) }
}

pub fn Board.has(self, week: Size, recipe: Size) -> Bool { @is_on_menu[recipe][week] }

pub fn Board.is_announced(self, week: Size) -> Bool { @season.weeks[week].announced is not none }

// Zero when the menus keep the rules.
pub fn Board.faults(self) -> Int { @shortfall + @clashes }

// Whether this unannounced week has too many recipes of this one's cuisine.
pub fn Board.is_over_limit(self, week: Size, recipe: Size) -> Bool {
  @cuisine_counts[week][@season.recipes[recipe].cuisine] > @season.max_per_cuisine
}

pub fn Board.unannounced_places(self) -> Int { @unannounced_weeks.size * @season.recipes_per_week }
