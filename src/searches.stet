// Runs the searches on menus that already keep the rules, and checks what they find. Only a bug
// makes a search panic or fail its check. That's reported, but it's no reason to lose those menus.
must only panic explicitly

import tasks
import ./exchange
import ./legacy { Forecast }
import ./mend
import ./rules { keeps_rules }
import ./season { Menu, Season }

// Returns none if the search panics.
fn contained(search: concurrent fn() -> List<Menu>) -> List<Menu>? {
  tasks.isolated(search) catch tasks.StopReport(_) { none }
}

fn checked(season: Season, start: [Menu], found: List<Menu>?) -> List<Menu> {
  claim never panics
  claim result == if found is some(menus) and keeps_rules(season, menus) { menus } else { start }

  if found is some(menus) and rules.are_valid(season, menus) { return menus }
  Log.line("menus: a search went wrong, so its result isn't used. Please report this bug")
  start
}

// Exchanges recipes to lower the waste.
pub fn exchanged(season: Season, forecast: Forecast, start: [Menu], effort: Size) -> List<Menu> {
  proved require keeps_rules(season, start)
  claim keeps_rules(season, result)

  checked(season, start, contained(() => exchange.reduce_waste(season, forecast, start, effort)))
}

// Spreads out the cuisines that are over their limit.
pub fn uncrowded(season: Season, start: [Menu], effort: Size) -> List<Menu> {
  proved require keeps_rules(season, start)
  claim keeps_rules(season, result)

  checked(season, start, contained(() => mend.mend(season, start, effort)))
}
