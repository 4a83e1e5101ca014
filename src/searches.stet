// Runs the searches on menus that already keep the rules, and checks what they find. Only a bug
// makes a search panic or fail its check. That's reported, but it's no reason to lose those menus.
must only panic explicitly

import tasks
import ./exchange
import ./legacy { Forecast }
import ./mend
import ./replacement
import ./rules { keeps_rules }
import ./season { Menu, Season }
import ./variety { keeps_ceiling, keeps_cuisine_limit, keeps_variety }

// Returns none if the search panics.
fn contained(search: concurrent fn() -> List<Menu>) -> List<Menu>? {
  tasks.isolated(search) catch tasks.StopReport(_) { none }
}

fn checked(season: Season, start: [Menu], found: List<Menu>?) -> List<Menu> {
  claim never panics
  claim result == if found is some(menus) and keeps_rules(season, menus) { menus } else { start }

  if found is some(menus) and rules.are_valid(season, menus) { return menus }
  Log.line("menus: a search went wrong, so its result isn't used. Please report this bug")
  start
}

// An exchange has to keep variety too.
pub spec fn is_fair(season: Season, start: [Menu], menus: [Menu]) -> Bool {
  keeps_rules(season, menus) and keeps_variety(season, start, menus)
}

fn checked_with_variety(season: Season, start: [Menu], found: List<Menu>?) -> List<Menu> {
  claim never panics
  claim result == if found is some(menus) and is_fair(season, start, menus) { menus } else { start }

  is_varied = found is some(menus) and variety.is_kept(season, start, menus)
  checked(season, start, if is_varied { found } else { none })
}

// Exchanges recipes to lower the waste.
pub fn reduce_waste(season: Season, forecast: Forecast, start: [Menu], effort: Size) -> List<Menu> {
  proved require keeps_rules(season, start)
  claim is_fair(season, start, result)

  found = contained(() => exchange.reduce_waste(season, forecast, start, effort))
  checked_with_variety(season, start, found)
}

fn checked_with_ceiling(season: Season, start: [Menu], found: List<Menu>?) -> List<Menu> {
  is_kept = found is some(menus) and variety.is_ceiling_kept(season, start, menus)
  checked(season, start, if is_kept { found } else { none })
}

// Lessens the excess by exchanges and few replacements, whatever that does to the waste.
pub fn mend_excess(season: Season, start: [Menu], effort: Size) -> List<Menu> {
  proved require keeps_rules(season, start)
  claim keeps_rules(season, result) and keeps_ceiling(season, start, result)
  claim if keeps_cuisine_limit(season, start) { result == start }

  if not variety.has_excess(season, start) { return start }
  checked_with_ceiling(season, start, contained(() => mend.mend(season, start, effort)))
}

// Lessens the excess by single replacements, each of which leaves the waste within the budget.
pub fn replace_within_budget(
  season: Season,
  forecast: Forecast,
  start: [Menu],
  budget_cents: i128,
) -> List<Menu> {
  proved require keeps_rules(season, start)
  claim keeps_rules(season, result) and keeps_ceiling(season, start, result)

  found = contained(() => replacement.replace_within_budget(season, forecast, start, budget_cents))
  checked_with_ceiling(season, start, found)
}
