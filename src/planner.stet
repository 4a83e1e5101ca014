// Decides which menus to serve.
import ./exchange
import ./legacy { Priced }
import ./obstacles { Obstacle }
import ./rules { Breach, keeps_rules }
import ./season { Season }

// Only a Plan is printed, so these claims cover all the menus that anyone sees.
pub type Plan {
  pub readonly season: Season,
  pub readonly chosen: Priced,
  pub readonly rotation: Priced,
}
  claim keeps_rules(@season, @chosen.menus)
  claim if keeps_rules(@season, @rotation.menus) {
    @chosen.waste.sum(each => each.cost) <= @rotation.waste.sum(each => each.cost)
  }

pub type NoPlan = impossible(Obstacle) | not_found(Breach)

pub fn NoPlan.describe(self, season: Season) -> Text {
  match self {
    :impossible(obstacle) => obstacle.describe(season)
    :not_found(breach) =>
      "found no menus that keep the rules. In the closest, {breach.describe(season)}"
  }
}

// The moves that a search tries for each place on an open week's menu.
pub const usual_effort: Size = 20_000

pub fn plan(season: Season, effort: Size = usual_effort) -> Plan {
  rotation = legacy.old_rotation(season)
  if rules.first_breach(season, rotation.menus) is some(breach) {
    if obstacles.find(season) is some(obstacle) { fail NoPlan.impossible(obstacle) }
    fail NoPlan.not_found(breach)
  }

  menus = exchange.reduce_waste(season, legacy.forecast(season), rotation.menus, effort)
  if rules.first_breach(season, menus) is not none { panic("exchanges keep the rules") }
  proposed = legacy.price(season, menus)

  // The search went by an estimate, so Python's prices decide.
  Plan {
    season,
    chosen: if proposed.cost() < rotation.cost() { proposed } else { rotation },
    rotation,
  }
}
