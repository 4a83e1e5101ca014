// Decides which menus to serve.
must only panic explicitly

import ./legacy {
  Kitchen, KitchenError, Priced, is_waste_of, python_failed, python_priced, python_rotated,
}
import ./mend
import ./obstacles { Obstacle }
import ./rules { Breach, keeps_rules }
import ./searches
import ./season { Menu, Season }
import ./variety { keeps_ceiling, keeps_cuisine_limit, serves_as_often }

// Only a Plan is printed, so these claims cover all the menus that anyone sees.
pub type Plan {
  pub readonly season: Season,
  pub readonly chosen: Priced,
  pub readonly rotation: Priced,
}
  claim keeps_rules(@season, @chosen.menus)
  claim is_waste_of(@season, @chosen.waste) and is_waste_of(@season, @rotation.waste)
  claim if keeps_rules(@season, @rotation.menus) {
    @chosen.waste.sum(each => each.cost) <= @rotation.waste.sum(each => each.cost)
  }
  claim if keeps_rules(@season, @rotation.menus) {
    keeps_ceiling(@season, @rotation.menus, @chosen.menus)
  }
  claim if keeps_rules(@season, @rotation.menus) and keeps_cuisine_limit(@season, @rotation.menus) {
    serves_as_often(@season, @rotation.menus, @chosen.menus)
      and keeps_cuisine_limit(@season, @chosen.menus)
  }

pub type NoPlan = impossible(Obstacle) | not_found(Breach)

pub fn NoPlan.describe(self, season: Season) -> Text {
  match self {
    :impossible(obstacle) => obstacle.describe(season)
    :not_found(breach) =>
      "found no menus that keep the rules, though more --effort might. In the closest, "
        + breach.describe(season)
  }
}

// The moves that a search tries for each place on an unannounced week's menu.
pub const usual_effort: Size = 20_000

// Exchanges recipes in menus that keep the rules, and has Python price the result. The searches go
// by an estimate, so it's always Python's prices that are compared here.
fn exchanged(season: Season, start: [Menu], effort: Size) -> Priced {
  proved require keeps_rules(season, start)
  claim if succeeds {
    searches.is_fair(season, start, result.menus) and is_waste_of(season, result.waste)
  }

  legacy.price(season, searches.reduce_waste(season, legacy.forecast(season), start, effort))
}

// Menus that were changed for the cuisine limit are better than the rotation already, so they may
// waste just as much as it does.
fn is_affordable(changed: Priced, rotation: Priced) -> Bool { changed.cents() <= rotation.cents() }

// Menus that were changed only to save waste have to save some. In a tie, the rotation stays.
fn saves_waste(changed: Priced, rotation: Priced) -> Bool { changed.cents() < rotation.cents() }

// A valid rotation goes through three stages, and this holds after each.
spec fn is_no_worse(season: Season, rotation: Priced, changed: Priced) -> Bool {
  keeps_rules(season, changed.menus)
    and is_waste_of(season, changed.waste)
    and changed.cents() <= rotation.cents()
    and keeps_ceiling(season, rotation.menus, changed.menus)
    and if keeps_cuisine_limit(season, rotation.menus) {
      serves_as_often(season, rotation.menus, changed.menus)
    }
}

fn improve_valid(season: Season, rotation: Priced, effort: Size) -> Priced {
  proved require keeps_rules(season, rotation.menus) and is_waste_of(season, rotation.waste)
  claim if succeeds { is_no_worse(season, rotation, result) }

  // 1. If the rotation is over the cuisine limit, mend that first, and then save waste.
  mended = mend_then_save(season, rotation, effort)

  // 2. If nothing was mended, or it cost too much, save waste with the rotation's own servings.
  thrifty = mended else save_only(season, rotation, effort)

  // 3. If a week is still over the limit, spend what was saved on replacing its recipes.
  spend_savings(season, thrifty, rotation)
}

fn mend_then_save(season: Season, rotation: Priced, effort: Size) -> Priced? {
  proved require keeps_rules(season, rotation.menus)
  claim if succeeds and result is some(found) { is_no_worse(season, rotation, found) }

  mended = searches.mend_excess(season, rotation.menus, effort)
  if mended == rotation.menus { return none }
  changed = exchanged(season, mended, effort)
  if is_affordable(changed, rotation) { changed } else { none }
}

fn save_only(season: Season, rotation: Priced, effort: Size) -> Priced {
  proved require keeps_rules(season, rotation.menus) and is_waste_of(season, rotation.waste)
  claim if succeeds { is_no_worse(season, rotation, result) }

  changed = exchanged(season, rotation.menus, effort)
  if saves_waste(changed, rotation) { changed } else { rotation }
}

fn spend_savings(season: Season, thrifty: Priced, rotation: Priced) -> Priced {
  proved require is_no_worse(season, rotation, thrifty)
  claim if succeeds { is_no_worse(season, rotation, result) }

  if not variety.has_excess(season, thrifty.menus) { return thrifty }
  forecast = legacy.forecast(season)
  menus = searches.replace_within_budget(season, forecast, thrifty.menus, rotation.cents())
  changed = legacy.price(season, menus)
  if is_affordable(changed, rotation) { changed } else { thrifty }
}

// An invalid rotation is mended, and then saves what waste it can. Its own waste is no limit.
fn mend_invalid(season: Season, rotation: Priced, effort: Size) -> Priced {
  if obstacles.find(season) is some(obstacle) { fail NoPlan.impossible(obstacle) }
  mended = mend.mend(season, rotation.menus, effort)
  if rules.first_breach(season, mended) is some(breach) { fail NoPlan.not_found(breach) }
  exchanged(season, mended, effort)
}

fn plan_against(season: Season, rotation: Priced, effort: Size) -> Plan {
  proved require is_waste_of(season, rotation.waste)
  claim if succeeds {
    identical(result.season, season) and result.rotation == rotation
  }

  claim if keeps_rules(season, rotation.menus) { never fails NoPlan }

  chosen = if rules.are_valid(season, rotation.menus) {
    improve_valid(season, rotation, effort)
  } else {
    mend_invalid(season, rotation, effort)
  }

  Plan { season, chosen, rotation }
}

pub fn plan(season: Season, effort: Size) -> Plan fails NoPlan | KitchenError {
  // The plan is for this season, and is compared with the one rotation that Python gave for it.
  claim Kitchen.rotate.calls.size <= 1
  claim if succeeds {
    identical(result.season, season)
      and python_rotated(season, result.rotation.menus)
      and python_priced(season, result.rotation)
      and python_priced(season, result.chosen)
  }

  // There's a plan unless that rotation breaks a rule, or Python fails.
  claim if fails NoPlan(_) {
    any Kitchen.rotate(asked, _) returned menus {
      identical(asked, season) and not keeps_rules(season, menus)
    }
  }

  claim if fails KitchenError(_) { python_failed(season) }

  // With `obstacles.is_never_mistaken`, a season that's called impossible has no menus.
  claim if fails NoPlan.impossible(_) { obstacles.find(season) is not none }

  plan_against(season, legacy.old_rotation(season), effort)
}
