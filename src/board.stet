// Menus that are being rearranged, with running counts of what's wrong with them, so that a search
// can judge a move without looking at the whole season. rules.stet has the last word.
import random { Rng }
import ./availability
import ./season { Menu, Season }
import ./variety { cuisine_ceiling }

// A move is a list of these. No two have a recipe and a week in common, so their order is free.
pub data Substitution { week: Size, removed: Size, added: Size }

pub type Board {
  season: read Season,
  pub readonly menus: List<Menu>,
  pub readonly unannounced_weeks: List<Size>,
  // The recipes that aren't off the menus.
  pub readonly remaining: List<Size>,
  // The suitable recipes that weeks lack for their diets' minimums.
  pub readonly shortfall: Int,
  // The pairs of weeks that have the same recipe too close together.
  pub readonly clashes: Int = 0,
  // The recipes beyond their cuisine's limit, added up over the unannounced weeks.
  pub readonly excess: Int = 0,
  // Those of them that are beyond the cuisine ceiling of the menus that the board began with.
  pub readonly over_ceiling: Int = 0,
  // The servings that the board began with, and that have since gone to other recipes. A closed
  // week has none.
  pub readonly replaced: Int = 0,
  cuisine_ceiling: Int,
  diets_by_recipe: List<List<Size>>,
  is_on_menu: List<List<Bool>>,     // by recipe, then week
  diet_counts: List<List<Int>>,     // by week, then diet
  cuisine_counts: List<List<Int>>,  // by week, then cuisine
  extra_servings: List<Int>,        // by recipe, compared with the start
}

// Each unannounced menu has to be full of remaining recipes, with none twice. Moves keep it so, and
// leave announced weeks alone.
pub fn Board.new(season: read Season, menus: [Menu]) -> Board {
  weeks = season.weeks.size
  recipes = season.recipes.size
  var board = Board {
    season,
    menus,
    unannounced_weeks: List
      .filled_by(weeks, week => Size(week))
      .filter(week => season.weeks[week].announced is none),
    remaining: availability.remaining(season),
    shortfall: weeks * season.diets.sum(diet => diet.minimum),
    cuisine_ceiling: cuisine_ceiling(season, menus),
    diets_by_recipe: List.filled_by(recipes, recipe => diets_of(season, Size(recipe))),
    is_on_menu: List.filled(recipes, List.filled(weeks, false)),
    diet_counts: List.filled(weeks, List.filled(season.diets.size, 0)),
    cuisine_counts: List.filled(weeks, List.filled(season.cuisines.size, 0)),
    extra_servings: List.filled(recipes, 0),
  }

  for week, menu in menus {
    for recipe in menu { board.count(week, recipe, 1) }
  }

  board
}

// Counts `replaced` and `over_ceiling` from these menus instead of those that the board began with.
pub fn Board.compare_with(edit self, original: [Menu]) {
  @extra_servings = List.filled(@season.recipes.size, 0)
  for week, menu in @menus {
    if @season.weeks[week].is_closed() { continue }
    for recipe in menu { @extra_servings[recipe] += 1 }
    for recipe in original[week] { @extra_servings[recipe] -= 1 }
  }

  @replaced = @extra_servings.sum(extra => max(extra, 0))

  @cuisine_ceiling = cuisine_ceiling(@season, original)
  @over_ceiling =
    @cuisine_counts.sum(counts => counts.sum(count => max(count - @cuisine_ceiling, 0)))
}

fn diets_of(season: Season, recipe: Size) -> List<Size> {
  var diets = List<Size>()
  for position, diet in season.diets {
    if diet.recipes.has(recipe) { diets.push(position) }
  }

  diets
}

// How many other weeks, last season's included, have the recipe too close to this one.
fn Board.clashes_with(self, week: Size, recipe: Size) -> Int {
  wait = @season.repeat_after_weeks
  reach = min(wait - 1, @menus.size)
  nearby = @is_on_menu[recipe][max(week - reach, 0)..min(week + reach + 1, @menus.size)]
  var clashes = nearby.count(is_on_menu => is_on_menu)
    - if @is_on_menu[recipe][week] { 1 } else { 0 }
  if @season.recipes[recipe].weeks_since_served is some(since) and since < wait - week {
    clashes += 1
  }

  clashes
}

// Adds `step` to the counter, and returns how much the part of it above `limit` grew.
fn add_above(edit counter: Int, step: Int, limit: Int) -> Int {
  before = max(counter - limit, 0)
  counter += step
  max(counter - limit, 0) - before
}

// Counts a recipe on a menu if `step` is 1, and stops counting it if `step` is -1.
fn Board.count(edit self, week: Size, recipe: Size, step: Int) {
  @is_on_menu[recipe][week] = step > 0
  @clashes += step * @clashes_with(week, recipe)
  for diet in @diets_by_recipe[recipe] {
    // Whatever part of the step isn't above the minimum changes the shortfall.
    @shortfall -= step - add_above(edit @diet_counts[week][diet], step, @season.diets[diet].minimum)
  }

  if @season.weeks[week].announced is none {
    edit alike = @cuisine_counts[week][@season.recipes[recipe].cuisine]
    @over_ceiling += max(alike + step - @cuisine_ceiling, 0) - max(alike - @cuisine_ceiling, 0)
    @excess += add_above(edit alike, step, @season.max_per_cuisine)
  }
}

fn Board.substitute(edit self, week: Size, removed: Size, added: Size) {
  place = @menus[week].find(removed) else panic("a move removes only what's on the menu")
  @menus[week][place] = added
  @count(week, removed, -1)
  @count(week, added, 1)
  if @season.weeks[week].is_closed() { return }
  @replaced += add_above(edit @extra_servings[removed], -1, 0)
  @replaced += add_above(edit @extra_servings[added], 1, 0)
}

pub fn Board.apply(edit self, move: [Substitution]) {
  for each in move { @substitute(each.week, each.removed, each.added) }
}

pub fn Board.undo(edit self, move: [Substitution]) {
  for each in move { @substitute(each.week, each.added, each.removed) }
}

// Zero when the menus keep the rules.
pub fn Board.faults(self) -> Int { @shortfall + @clashes }

// Whether this unannounced week has too many recipes of this one's cuisine.
pub fn Board.is_over_limit(self, week: Size, recipe: Size) -> Bool {
  @cuisine_counts[week][@season.recipes[recipe].cuisine] > @season.max_per_cuisine
}

pub fn Board.unannounced_places(self) -> Int { @unannounced_weeks.size * @season.recipes_per_week }

fn Board.random_week(self, edit rng: Rng) -> Size {
  @unannounced_weeks[rng.below(@unannounced_weeks.size)]
}

fn Board.random_recipe(self, week: Size, edit rng: Rng) -> Size {
  @menus[week][rng.below(@menus[week].size)]
}

// Adds to the move, if the week is unannounced and has just one of the two recipes.
fn Board.trade(self, week: Size, a: Size, b: Size, edit move: List<Substitution>) {
  has_a = @is_on_menu[a][week]
  if has_a == @is_on_menu[b][week] or @season.weeks[week].announced is not none { return }
  move.push(Substitution {
    week,
    removed: if has_a { a } else { b },
    added: if has_a { b } else { a },
  })
}

// Trades each pair over a run of weeks that includes these two. When recipes return as soon as they
// may, one can only move if its returns move with it.
fn Board.trade_over_run(
  self,
  weeks: (Size, Size),
  pairs: [(Size, Size)],
  edit rng: Rng,
  edit move: List<Substitution>,
) {
  first = if rng.chance(0.5) { 0 } else { min(weeks.0, weeks.1) }
  last = if rng.chance(0.5) { @menus.size - 1 } else { max(weeks.0, weeks.1) }
  for (a, b) in pairs {
    for week in first..=last { @trade(week, a, b, edit move) }
  }
}

// Sets `move` to a random one in which recipes trade places. It may be empty.
pub fn Board.draw_exchange(self, edit rng: Rng, edit move: List<Substitution>) {
  require not @unannounced_weeks.is_empty()

  move.clear()
  here = @random_week(edit rng)
  there = @random_week(edit rng)
  if here == there { return }
  a = @random_recipe(here, edit rng)
  b = @random_recipe(there, edit rng)
  if rng.chance(0.5) {
    return @trade_over_run((here, there), [(a, b)], edit rng, edit move)
  }

  for week in [here, there] { @trade(week, a, b, edit move) }

  // When a week only just meets its diets, it may take a second trade to make up for the first.
  if rng.chance(0.2) {
    c = @random_recipe(here, edit rng)
    d = @random_recipe(there, edit rng)
    if c == a or c == b or d == a or d == b { return }
    for week in [here, there] { @trade(week, c, d, edit move) }
  }
}

// Sets `move` to a random one in which some or all of one week's recipes trade places with
// another's. Diets and cuisines can keep each of them from moving alone. It may be empty.
pub fn Board.draw_group_exchange(self, edit rng: Rng, edit move: List<Substitution>) {
  require not @unannounced_weeks.is_empty()

  move.clear()
  here = @random_week(edit rng)
  there = @random_week(edit rng)
  var leaving = @menus[here].filter(recipe => not @is_on_menu[recipe][there])
  var arriving = @menus[there].filter(recipe => not @is_on_menu[recipe][here])
  if leaving.is_empty() { return }
  rng.shuffle(edit leaving)
  rng.shuffle(edit arriving)
  size = if rng.chance(0.5) { leaving.size } else { 1 + rng.below(leaving.size) }
  pairs = List.filled_by(size, position => (leaving[position], arriving[position]))
  if rng.chance(0.5) {
    return @trade_over_run((here, there), pairs, edit rng, edit move)
  }

  for (a, b) in pairs {
    for week in [here, there] { @trade(week, a, b, edit move) }
  }
}

// Sets `move` to a random one in which a recipe gives way to any that remains. It may be empty.
pub fn Board.draw_replacement(self, edit rng: Rng, edit move: List<Substitution>) {
  require not @unannounced_weeks.is_empty()

  move.clear()
  week = @random_week(edit rng)
  a = @random_recipe(week, edit rng)
  b = @remaining[rng.below(@remaining.size)]
  if rng.chance(0.5) {
    @trade(week, a, b, edit move)
  } else {
    @trade_over_run((week, week), [(a, b)], edit rng, edit move)
  }
}
