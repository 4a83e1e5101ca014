// Reasons why no menus could keep a season's rules, which can be seen without a search.
import ./availability { remaining, remains }
import ./rules { Breach, keeps_rules }
import ./season { Diet, Menu, Season }

pub type Obstacle =
  | too_few_recipes(needed: i128)
  | minimum_too_high(diet: Size)
  | too_few_for_diet(diet: Size, needed: i128)
  | announced(Breach)

fn remaining_for(season: Season, diet: Diet) -> List<Size> {
  remaining(season).filter(recipe => diet.recipes.has(recipe))
}

// None doesn't mean that the season has menus.
pub fn find(season: Season) -> Obstacle? {
  // This many weeks in a row can't share a recipe.
  run = i128(min(season.repeat_after_weeks, season.weeks.size))
  if remaining(season).size < run * season.recipes_per_week {
    return :too_few_recipes(run * season.recipes_per_week)
  }

  for position, diet in season.diets {
    if diet.minimum > season.recipes_per_week { return :minimum_too_high(position) }
    if remaining_for(season, diet).size < run * diet.minimum {
      return :too_few_for_diet(position, run * diet.minimum)
    }
  }

  menus: List<Menu> = season.weeks.map(week => week.announced else [])
  for number, week in season.weeks {
    if week.announced is not none and rules.week_fault(season, menus, number) is some(fault) {
      return :announced(Breach { week: number, fault })
    }
  }

  none
}

pub fn Obstacle.describe(self, season: Season) -> Text {
  left = remaining(season).size
  others = if left < season.recipes.size { "; others are off the menus" } else { "" }
  match self {
    :too_few_recipes(needed) =>
      "the rules need at least {needed} recipes, and the season has {left}{others}"
    :minimum_too_high(diet) => "the {season.diets[diet].name} minimum is more than a week's {season.recipes_per_week} recipes"
    :too_few_for_diet(position, needed) => {
      diet = season.diets[position]
      suitable = remaining_for(season, diet).size
      var message = "the {diet.name} minimum needs at least {needed} recipes, "
        + "and the season has {suitable}{others}"
      if others != "" and suitable == diet.recipes.size {
        message.add(", but none of them is {diet.name}")
      }

      message
    }
    :announced(breach) => "an announced week breaks a rule: {breach.describe(season)}"
  }
}

// An obstacle is real: if any menus keep the rules, none is found.
pub proof fn is_never_mistaken(season: Season, menus: [Menu]) {
  require keeps_rules(season, menus)
  require not season.weeks.is_empty()  // A file with no weeks is refused as it's read.
  claim find(season) is none

  run = min(season.repeat_after_weeks, season.weeks.size)
  prove run * season.recipes_per_week <= remaining(season).size by {
    opening_has_no_repeat(season, menus, run)
    pigeonhole(served(menus, run), recipe => recipe, remaining(season))
  }

  prove every diet in season.diets { run * diet.minimum <= remaining_for(season, diet).size } by {
    opening_has_no_repeat(season, menus, run)
    opening_meets_diet(season, menus, run, diet)
    pigeonhole(
      served(menus, run).filter(recipe => diet.recipes.has(recipe)),
      recipe => recipe,
      remaining_for(season, diet),
    )
  }

  announced: List<Menu> = season.weeks.map(week => week.announced else [])
  prove every number, week in season.weeks {
    if week.announced is not none { rules.week_fault(season, announced, number) is none }
  } by {
    rules.announced_week_has_no_fault(season, menus, announced, number)
  }
}

// The servings of the first weeks.
spec fn served(menus: [Menu], weeks: Int) -> [Size] {
  if weeks <= 0 or weeks > menus.size { [] } else { served(menus, weeks - 1) + menus[weeks - 1] }
}

proof fn opening_has_no_repeat(season: Season, menus: [Menu], weeks: Int) {
  require keeps_rules(season, menus), 0 <= weeks <= min(season.repeat_after_weeks, menus.size)
  claim served(menus, weeks).size == weeks * season.recipes_per_week
  claim every recipe in served(menus, weeks) {
    remains(season, recipe) and any week in 0..weeks { menus[week].has(recipe) }
  }

  claim served(menus, weeks).all_distinct(recipe => recipe)

  if weeks > 0 { opening_has_no_repeat(season, menus, weeks - 1) }
}

proof fn opening_meets_diet(season: Season, menus: [Menu], weeks: Int, diet: Diet) {
  require keeps_rules(season, menus), 0 <= weeks <= menus.size, season.diets.has(diet)
  claim served(menus, weeks).count(recipe => diet.recipes.has(recipe)) >= weeks * diet.minimum

  if weeks > 0 { opening_meets_diet(season, menus, weeks - 1, diet) }
}
