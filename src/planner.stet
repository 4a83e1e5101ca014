// Decides which menus to serve.
must only panic explicitly

import ./legacy {
  Kitchen, KitchenError, Priced, is_waste_of, python_failed, python_priced, python_rotated,
}
import ./mend
import ./obstacles { Obstacle }
import ./rules { Breach, keeps_rules }
import ./searches
import ./season { Menu, Season }
import ./variety { keeps_ceiling, keeps_cuisine_limit, serves_as_often }

// Only a Plan is printed, so these claims cover all the menus that anyone sees.
pub type Plan {
  pub readonly season: Season,
  pub readonly chosen: Priced,
  pub readonly rotation: Priced,
}
  claim keeps_rules(@season, @chosen.menus)
  claim is_waste_of(@season, @chosen.waste) and is_waste_of(@season, @rotation.waste)
  claim if keeps_rules(@season, @rotation.menus) {
    @chosen.waste.sum(each => each.cost) <= @rotation.waste.sum(each => each.cost)
  }
  claim if keeps_rules(@season, @rotation.menus) {
    keeps_ceiling(@season, @rotation.menus, @chosen.menus)
  }
  claim if keeps_rules(@season, @rotation.menus) and keeps_cuisine_limit(@season, @rotation.menus) {
    serves_as_often(@season, @rotation.menus, @chosen.menus)
      and keeps_cuisine_limit(@season, @chosen.menus)
  }

pub type NoPlan = impossible(Obstacle) | not_found(Breach)

pub fn NoPlan.describe(self, season: Season) -> Text {
  match self {
    :impossible(obstacle) => obstacle.describe(season)
    :not_found(breach) =>
      "found no menus that keep the rules, though more --effort might. In the closest, "
        + breach.describe(season)
  }
}

// The moves that a search tries for each place on an unannounced week's menu.
pub const usual_effort: Size = 20_000

// Exchanges recipes in menus that keep the rules, and has Python price the result.
fn rearranged(season: Season, start: [Menu], effort: Size) -> Priced {
  proved require keeps_rules(season, start)
  claim if succeeds { searches.is_fair(season, start, result.menus) }

  legacy.price(season, searches.exchanged(season, legacy.forecast(season), start, effort))
}

// The searches go by an estimate, so it's Python's prices that are compared here.
fn improve_valid(season: Season, rotation: Priced, effort: Size) -> Priced {
  proved require keeps_rules(season, rotation.menus)

  uncrowded = searches.uncrowded(season, rotation.menus, effort)
  if uncrowded != rotation.menus {
    varied = rearranged(season, uncrowded, effort)
    if varied.cents() <= rotation.cents() { return varied }
  }

  thrifty = rearranged(season, rotation.menus, effort)
  if thrifty.cents() < rotation.cents() { thrifty } else { rotation }
}

// Menus that are still over the cuisine limit may spend what they saved on lessening that.
fn relieved(season: Season, improved: Priced, rotation: Priced) -> Priced {
  proved require keeps_rules(season, improved.menus)

  if not variety.has_excess(season, improved.menus) { return improved }
  menus = searches.relieved(season, legacy.forecast(season), improved.menus, rotation.cents())
  varied = legacy.price(season, menus)
  if varied.cents() <= rotation.cents() { varied } else { improved }
}

fn replace_invalid(season: Season, rotation: Priced, effort: Size) -> Priced {
  if obstacles.find(season) is some(obstacle) { fail NoPlan.impossible(obstacle) }
  mended = mend.mend(season, rotation.menus, effort)
  if rules.first_breach(season, mended) is some(breach) { fail NoPlan.not_found(breach) }
  rearranged(season, mended, effort)
}

fn plan_against(season: Season, rotation: Priced, effort: Size) -> Plan {
  proved require is_waste_of(season, rotation.waste)
  claim if succeeds {
    identical(result.season, season) and result.rotation == rotation
  }

  claim if keeps_rules(season, rotation.menus) { never fails NoPlan }

  chosen = if rules.are_valid(season, rotation.menus) {
    relieved(season, improve_valid(season, rotation, effort), rotation)
  } else {
    replace_invalid(season, rotation, effort)
  }

  Plan { season, chosen, rotation }
}

pub fn plan(season: Season, effort: Size) -> Plan fails NoPlan | KitchenError {
  // The plan is for this season, and is compared with the one rotation that Python gave for it.
  claim Kitchen.rotate.calls.size <= 1
  claim if succeeds {
    identical(result.season, season)
      and python_rotated(season, result.rotation.menus)
      and python_priced(season, result.rotation)
      and python_priced(season, result.chosen)
  }

  // There's a plan unless that rotation breaks a rule, or Python fails.
  claim if fails NoPlan(_) {
    any Kitchen.rotate(asked, _) returned menus {
      identical(asked, season) and not keeps_rules(season, menus)
    }
  }

  claim if fails KitchenError(_) { python_failed(season) }

  // With `obstacles.is_never_mistaken`, a season that's called impossible has no menus.
  claim if fails NoPlan.impossible(_) { obstacles.find(season) is not none }

  plan_against(season, legacy.old_rotation(season), effort)
}
