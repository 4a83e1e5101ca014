// Reasons why no menus could keep a season's rules, which can be seen without a search.
import ./rules { Breach }
import ./season { Menu, Season }

pub type Obstacle =
  | too_few_recipes(needed: i128)
  | minimum_too_high(diet: Size)
  | too_few_for_diet(diet: Size, needed: i128)
  | announced(Breach)

// None doesn't mean that the season has menus.
pub fn find(season: Season) -> Obstacle? {
  // This many weeks in a row can't share a recipe.
  run = i128(min(season.repeat_after_weeks, season.weeks.size))
  if season.recipes.size < run * season.recipes_per_week {
    return :too_few_recipes(run * season.recipes_per_week)
  }

  for position, diet in season.diets {
    if diet.minimum > season.recipes_per_week { return :minimum_too_high(position) }
    if diet.recipes.size < run * diet.minimum {
      return :too_few_for_diet(position, run * diet.minimum)
    }
  }

  menus: List<Menu> = season.weeks.map(week => week.announced else [])
  for number, week in season.weeks {
    if week.announced is not none and rules.week_fault(season, menus, number) is some(fault) {
      return :announced(Breach { week: number, fault })
    }
  }

  none
}

pub fn Obstacle.describe(self, season: Season) -> Text {
  match self {
    :too_few_recipes(needed) =>
      "the rules need at least {needed} recipes, and the season has {season.recipes.size}"
    :minimum_too_high(diet) => "the {season.diets[diet].name} minimum is more than a week's {season.recipes_per_week} recipes"
    :too_few_for_diet(position, needed) => {
      diet = season.diets[position]
      "the {diet.name} minimum needs at least {needed} recipes, and the season has {diet.recipes.size}"
    }
    :announced(breach) => "an announced week breaks a rule: {breach.describe(season)}"
  }
}
