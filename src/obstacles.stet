// Reasons why no menus could keep a season's rules, which can be seen without a search.
import ./availability { remaining, remains }
import ./rules { Breach, keeps_rules }
import ./season { Diet, Menu, Season }

pub type Obstacle =
  | too_few_recipes(needed: i128)
  | minimum_too_high(diet: Size)
  | too_few_for_diet(diet: Size, needed: i128)
  | announced(Breach)

// Recipes are counted for one diet, or with none, for the whole menu.
fn suits(diet: Diet?, recipe: Size) -> Bool { diet is none or diet?.recipes.has(recipe) == true }

fn remaining_for(season: Season, diet: Diet?) -> List<Size> {
  remaining(season).filter(recipe => suits(diet, recipe))
}

// How many remaining recipes each week needs. Any other that it has announced takes the place of
// one.
fn weekly_needs(season: Season, diet: Diet?) -> List<Int> {
  left = remaining(season)
  wanted: Int = diet?.minimum else season.recipes_per_week
  season.weeks.map(week => {
    kept = (week.announced else []).count(recipe => suits(diet, recipe) and not left.has(recipe))
    max(wanted - kept, 0)
  })
}

// The most remaining recipes that are needed by a run of weeks which can't share any.
fn most_needed(season: Season, diet: Diet?) -> i128 {
  largest_sum(weekly_needs(season, diet), min(season.repeat_after_weeks, season.weeks.size))
}

fn largest_sum(needs: [Int], run: Int) -> i128 {
  require 0 <= run <= needs.size
  claim result == 0
    or any first in 0..needs.size - run + 1 { result == needs[first..first + run].sum() }

  var most: i128 = 0
  for first in 0..needs.size - run + 1 {
    most = max(most, needs[first..first + run].sum(need => i128(need)))
  }

  most
}

// None doesn't mean that the season has menus.
pub fn find(season: Season) -> Obstacle? {
  needed = most_needed(season, none)
  if remaining(season).size < needed { return :too_few_recipes(needed) }

  for position, diet in season.diets {
    if diet.minimum > season.recipes_per_week { return :minimum_too_high(position) }
    suitable = most_needed(season, diet)
    if remaining_for(season, diet).size < suitable { return :too_few_for_diet(position, suitable) }
  }

  menus: List<Menu> = season.weeks.map(week => week.announced else [])
  for number, week in season.weeks {
    if week.announced is not none and rules.week_fault(season, menus, number) is some(fault) {
      return :announced(Breach { week: number, fault })
    }
  }

  none
}

pub fn Obstacle.describe(self, season: Season) -> Text {
  left = remaining(season).size
  others = if left < season.recipes.size { "; others are off the menus" } else { "" }
  match self {
    :too_few_recipes(needed) =>
      "the rules need at least {needed} recipes, and the season has {left}{others}"
    :minimum_too_high(diet) => "the {season.diets[diet].name} minimum is more than a week's {season.recipes_per_week} recipes"
    :too_few_for_diet(position, needed) => {
      diet = season.diets[position]
      suitable = remaining_for(season, diet).size
      var message = "the {diet.name} minimum needs at least {needed} recipes, "
        + "and the season has {suitable}{others}"
      if others != "" and suitable == diet.recipes.size {
        message.add(", but none of them is {diet.name}")
      }

      message
    }
    :announced(breach) => "an announced week breaks a rule: {breach.describe(season)}"
  }
}

// An obstacle is real: if any menus keep the rules, none is found.
pub proof fn is_never_mistaken(season: Season, menus: [Menu]) {
  require keeps_rules(season, menus)
  require not season.weeks.is_empty()  // A file with no weeks is refused as it's read.
  claim find(season) is none

  has_enough(season, menus, none)
  prove every diet in season.diets {
    most_needed(season, diet) <= remaining_for(season, diet).size
  } by {
    has_enough(season, menus, diet)
  }

  announced: List<Menu> = season.weeks.map(week => week.announced else [])
  prove every number, week in season.weeks {
    if week.announced is not none { rules.week_fault(season, announced, number) is none }
  } by {
    rules.announced_week_has_no_fault(season, menus, announced, number)
  }
}

proof fn has_enough(season: Season, menus: [Menu], diet: Diet?) {
  require keeps_rules(season, menus), if diet is some(one) { season.diets.has(one) }
  claim most_needed(season, diet) <= remaining_for(season, diet).size

  pool = remaining_for(season, diet)
  needs = weekly_needs(season, diet)
  run = min(season.repeat_after_weeks, menus.size)
  prove every first in 0..menus.size - run + 1 { needs[first..first + run].sum() <= pool.size } by {
    run_has_no_repeat(season, menus, pool, first, first + run)
    run_meets_needs(season, menus, diet, first, first + run)
    pigeonhole(on_menus(menus, pool, first, first + run), recipe => recipe, pool)
  }
}

// The pool's recipes that are on the menus of the weeks `first..end`.
spec fn on_menus(menus: [Menu], pool: [Size], first: Int, end: Int) -> [Size] {
  if end <= first or end <= 0 or end > menus.size { return [] }
  on_menus(menus, pool, first, end - 1) + menus[end - 1].filter(recipe => pool.has(recipe))
}

proof fn run_has_no_repeat(season: Season, menus: [Menu], pool: [Size], first: Int, end: Int) {
  require keeps_rules(season, menus)
  require 0 <= first <= end <= min(first + season.repeat_after_weeks, menus.size)
  claim every recipe in on_menus(menus, pool, first, end) {
    pool.has(recipe) and any week in first..end { menus[week].has(recipe) }
  }

  claim on_menus(menus, pool, first, end).all_distinct(recipe => recipe)

  if end > first { run_has_no_repeat(season, menus, pool, first, end - 1) }
}

proof fn run_meets_needs(season: Season, menus: [Menu], diet: Diet?, first: Int, end: Int) {
  require keeps_rules(season, menus), if diet is some(one) { season.diets.has(one) }
  require 0 <= first <= end <= menus.size
  claim weekly_needs(season, diet)[first..end].sum()
    <= on_menus(menus, remaining_for(season, diet), first, end).size

  if end > first {
    run_meets_needs(season, menus, diet, first, end - 1)
    week_meets_need(season, menus, diet, end - 1)
  }
}

proof fn week_meets_need(season: Season, menus: [Menu], diet: Diet?, week: Int) {
  require keeps_rules(season, menus), if diet is some(one) { season.diets.has(one) }
  require 0 <= week < menus.size
  claim weekly_needs(season, diet)[week]
    <= menus[week].count(recipe => remaining_for(season, diet).has(recipe))

  left = remaining(season)
  menu = menus[week]
  off = menu.count(recipe => suits(diet, recipe) and not left.has(recipe))
  suitable = menu.count(recipe => suits(diet, recipe))
  if season.weeks[week].announced is some(announced) {
    prove is_permutation(menu, announced)
  } else {
    prove every recipe in menu { left.has(recipe) }
    prove off == 0
  }

  if diet is some(one) {
    prove suitable == menu.count(recipe => one.recipes.has(recipe))
    prove suitable >= one.minimum
  } else {
    prove suitable == season.recipes_per_week
  }

  prove suitable == off + menu.count(recipe => remaining_for(season, diet).has(recipe))
}
