// Decides which menus to serve.
import ./legacy { Priced }
import ./rules { Breach, keeps_rules }
import ./season { Season }

// Only a Plan is printed, so these claims cover all the menus that anyone sees.
pub type Plan {
  pub readonly season: Season,
  pub readonly chosen: Priced,
  pub readonly rotation: Priced,
}
  claim keeps_rules(@season, @chosen.menus)
  claim if keeps_rules(@season, @rotation.menus) {
    @chosen.waste.sum(each => each.cost) <= @rotation.waste.sum(each => each.cost)
  }

pub type NoPlan = not_found(Breach)

pub fn NoPlan.describe(self, season: Season) -> Text {
  match self {
    :not_found(breach) =>
      "found no menus that keep the rules. In the closest, {breach.describe(season)}"
  }
}

pub fn plan(season: Season) -> Plan {
  rotation = legacy.old_rotation(season)
  if rules.first_breach(season, rotation.menus) is some(breach) { fail NoPlan.not_found(breach) }
  Plan { season, chosen: rotation, rotation }
}
