// The fallback for a long, tight season that the search can't mend as a whole. It solves an
// opening, which is the season's first few weeks, and repeats that opening's last cycle of menus.
import ./availability
import ./mend_search { Attempt, filled, search, settled }
import ./season { Menu, Season, Week }

// The openings to try, in order. There are none unless the season is longer than the wait.
pub fn candidates(season: Season) -> List<List<Week>> {
  wait = season.repeat_after_weeks
  if wait >= season.weeks.size { return [] }
  cycle = first_cycle(season)

  // After the last announced week, each can always repeat an earlier one.
  last_announced = season.weeks.find_last_where(week => week.announced is not none) else 0
  if last_announced < wait or last_announced == season.weeks.size - 1 { return [cycle] }
  [cycle, copy season.weeks[..last_announced + 1]]
}

// With no recipe to spare, each returns as soon as it may. An announced week then decides every
// week that's a multiple of the wait from it, however far off, so it takes its place in the cycle.
fn first_cycle(season: Season) -> List<Week> {
  wait = season.repeat_after_weeks
  var cycle = copy season.weeks[..wait]
  for number, week in season.weeks {
    announced = week.announced else continue

    // What was announced earlier for this week of the cycle, and now makes way, is spare.
    earlier = cycle[number % wait].announced else []
    spare = earlier.filter(recipe => not announced.has(recipe))
    var menu = copy announced
    make_repeatable(season, edit menu, spare)
    cycle[number % wait] = Week { ..week, announced: menu }
  }

  cycle
}

// An announced recipe that's off the menus can't be repeated, so it gives way to a spare recipe,
// for as long as there's one that remains. No spare recipe may be on this menu already.
fn make_repeatable(season: Season, edit menu: Menu, spare: [Size]) {
  remaining = availability.remaining(season)
  var stand_ins = spare.filter(recipe => remaining.has(recipe))
  for edit recipe in menu {
    if not remaining.has(recipe) and stand_ins.pop() is some(stand_in) { recipe = stand_in }
  }
}

// Fills the season from an opening's menus, by repeating their last cycle.
fn repeated(season: Season, take menus: List<Menu>) -> List<Menu> {
  wait = season.repeat_after_weeks
  solved_weeks = menus.size
  last_cycle = solved_weeks - wait
  for week in last_cycle..solved_weeks {
    // Whatever the cycle doesn't have is spare.
    in_cycle = menus[last_cycle..].flat_map(menu => menu)
    spare = availability.remaining(season).filter(recipe => not in_cycle.has(recipe))
    make_repeatable(season, edit menus[week], spare)
  }

  for week in solved_weeks..season.weeks.size { menus.push(menus[week - wait]) }
  menus
}

// Solves the opening alone, and repeats it. Then it wins back the variety of `start`.
pub fn search_from(opening: [Week], season: Season, start: [Menu], effort: Size) -> Attempt {
  claim result.menus.size == season.weeks.size

  short_season = Season { ..season, weeks: opening }
  short_start = filled(short_season, start)
  solved = search(short_season, short_start, short_start, effort).menus
  menus = filled(season, repeated(season, solved))

  // Clashes with announced weeks are settled first, since the search would break up the cycle.
  search(season, settled(season, menus, start).menus, start, effort)
}
