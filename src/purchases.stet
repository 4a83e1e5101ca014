// The promises that a purchase list keeps, and the check that decides whether Python's does.
import ./legacy { Entry, Kitchen, KitchenError, Ledger, Waste, python_failed, python_listed }
import ./planner { Plan }
import ./season { Ingredient, Week }

// The promises. Amounts are in thousandths of the ingredient's unit.

spec fn on_hand(ingredient: Ingredient, ledger: Ledger, week: Size) -> Int {
  if week == 0 { ingredient.stock.amount.units } else { ledger[week - 1].carried.units }
}

spec fn balances(ingredient: Ingredient, ledger: Ledger, week: Size) -> Bool {
  entry = ledger[week]
  on_hand(ingredient, ledger, week) + entry.cases * ingredient.case_size.units
    == entry.needed.units + entry.wasted.units + entry.carried.units
}

// All the stock and earlier purchases that would still be good in this week, if none had been used.
spec fn still_good(ingredient: Ingredient, ledger: Ledger, week: Size) -> Int {
  stock = if week < ingredient.stock.weeks_left { ingredient.stock.amount.units } else { 0 }
  recent = ledger[max(week + 1 - ingredient.keeps_weeks, 0)..week]
  stock + recent.sum(entry => entry.cases) * ingredient.case_size.units
}

// The oldest is used first, so what's on hand is good unless there's more of it than that.
spec fn is_fresh(ingredient: Ingredient, ledger: Ledger, week: Size) -> Bool {
  if ingredient.is_perishable {
    on_hand(ingredient, ledger, week) <= still_good(ingredient, ledger, week)
      and (week < ledger.size - 1 or ledger[week].carried == 0)
  }
}

// What isn't available is bought only for an announced week that needs it.
spec fn may_be_bought(ingredient: Ingredient, week: Week, entry: Entry) -> Bool {
  ingredient.is_available or (week.announced is not none and entry.needed > 0)
}

spec fn is_sound(weeks: [Week], ingredient: Ingredient, ledger: Ledger, waste: Waste) -> Bool {
  (every week, _ in ledger {
    balances(ingredient, ledger, week) and is_fresh(ingredient, ledger, week)
  })
    and (every week, entry in ledger {
      entry.cases == 0 or may_be_bought(ingredient, weeks[week], entry)
    })
    and ledger.sum(entry => entry.wasted.units) == waste.amount.units
    and ledger.sum(entry => entry.waste_cost.units) == waste.cost.units
}

pub spec fn is_list_for(plan: Plan, ledgers: [Ledger]) -> Bool {
  ledgers.size == plan.season.ingredients.size and every position, ledger in ledgers {
    ledger.size == plan.season.weeks.size
      and is_sound(
        plan.season.weeks,
        plan.season.ingredients[position],
        ledger,
        plan.chosen.waste[position],
      )
  }
}

// The check.

table Flaw      | message: Str {
  unbalanced    | "doesn't balance"
  kept_too_long | "keeps it too long"
  unavailable   | "buys it, though it isn't available"
  other_waste   | "doesn't add up to its waste"
}

fn week_flaw(ingredient: Ingredient, ledger: Ledger, week: Size) -> Flaw? {
  require week < ledger.size
  claim (result is none)
    == (balances(ingredient, ledger, week) and is_fresh(ingredient, ledger, week))

  entry = ledger[week]
  size = i128(ingredient.case_size.units)
  stock = ingredient.stock.amount.units
  brought_in = if week == 0 { stock } else { ledger[week - 1].carried.units }
  if brought_in + entry.cases * size != (entry.needed + entry.wasted + entry.carried).units {
    return :unbalanced
  }

  if not ingredient.is_perishable { return none }
  if week == ledger.size - 1 and entry.carried > 0 { return :kept_too_long }
  recent = ledger[max(week + 1 - ingredient.keeps_weeks, 0)..week]
  var good = recent.sum(earlier => i128(earlier.cases)) * size
  if week < ingredient.stock.weeks_left { good += stock }
  if brought_in > good { :kept_too_long } else { none }
}

fn first_flaw(weeks: [Week], ingredient: Ingredient, ledger: Ledger, waste: Waste) -> Flaw? {
  require ledger.size == weeks.size
  claim (result is none) == is_sound(weeks, ingredient, ledger, waste)

  for week in 0..ledger.size {
    if week_flaw(ingredient, ledger, week) is some(flaw) { return flaw }
  }

  for week, entry in ledger {
    is_promised = weeks[week].announced is not none and entry.needed > 0
    if entry.cases > 0 and not ingredient.is_available and not is_promised { return :unavailable }
  }

  adds_up = ledger.sum(entry => i128(entry.wasted.units)) == waste.amount.units
    and ledger.sum(entry => i128(entry.waste_cost.units)) == waste.cost.units
  if adds_up { none } else { :other_waste }
}

fn check(plan: Plan, ledgers: [Ledger]) {
  claim succeeds == is_list_for(plan, ledgers)

  season = plan.season
  if ledgers.size != season.ingredients.size
      or ledgers.any(ledger => ledger.size != season.weeks.size) {
    fail KitchenError { message: "its purchases don't match the season's ingredients and weeks" }
  }

  for position, ingredient in season.ingredients {
    waste = plan.chosen.waste[position]
    if first_flaw(season.weeks, ingredient, ledgers[position], waste) is some(flaw) {
      fail KitchenError { message: "its list of {ingredient.name} {flaw.message}" }
    }
  }
}

// Only a PurchaseList is printed, so this claim covers every list that a buyer sees.
pub type PurchaseList { pub readonly plan: Plan, pub readonly ledgers: List<Ledger> }
  claim is_list_for(@plan, @ledgers)

pub data TooLarge { ingredient: Text, week: Text }

pub fn list_for(plan: Plan) -> PurchaseList fails TooLarge | KitchenError {
  // The list is the one that Python gave for the plan's menus.
  claim if succeeds {
    identical(result.plan, plan)
      and python_listed(plan.season, plan.chosen.menus, :ledgers(result.ledgers))
  }

  // There's a list unless Python fails, says that a figure is too large or gives a wrong one.
  claim if fails TooLarge(_) { Kitchen.purchases returned :too_large(_, _) }
  claim if fails KitchenError(_) {
    python_failed(plan.season)
      or any Kitchen.purchases(_, _, _) returned listing {
        listing is :ledgers(ledgers) and not is_list_for(plan, ledgers)
      }
  }

  match legacy.listing(plan.season, plan.chosen.menus) {
    :too_large(ingredient, week) => fail TooLarge { ingredient, week }
    :ledgers(ledgers) => {
      check(plan, ledgers)
      PurchaseList { plan, ledgers }
    }
  }
}

// What it means for the kitchen.

// Every week can cook its menu from what it buys and what's still good.
pub proof fn no_week_runs_short(list: PurchaseList, position: Size, week: Size) {
  require position < list.ledgers.size, week < list.plan.season.weeks.size

  spec ingredient = list.plan.season.ingredients[position]
  spec ledger = list.ledgers[position]

  require ingredient.is_perishable

  claim ledger[week].needed.units
    <= ledger[week].cases * ingredient.case_size.units + still_good(ingredient, ledger, week)
}

// All of a perishable that's in stock or bought is either cooked or in the report's waste.
pub proof fn no_waste_is_hidden(list: PurchaseList, position: Size) {
  require position < list.ledgers.size, not list.plan.season.weeks.is_empty()

  spec ingredient = list.plan.season.ingredients[position]
  spec ledger = list.ledgers[position]

  require ingredient.is_perishable

  claim ingredient.stock.amount.units
      + ledger.sum(entry => entry.cases) * ingredient.case_size.units
    == ledger.sum(entry => entry.needed.units) + list.plan.chosen.waste[position].amount.units

  first_weeks_balance(ingredient, ledger, ledger.size)
}

proof fn first_weeks_balance(ingredient: Ingredient, ledger: Ledger, weeks: Size) {
  require weeks <= ledger.size, every week, _ in ledger { balances(ingredient, ledger, week) }

  spec first = ledger[..weeks]
  claim ingredient.stock.amount.units + first.sum(entry => entry.cases) * ingredient.case_size.units
    == first.sum(entry => entry.needed.units)
      + first.sum(entry => entry.wasted.units)
      + on_hand(ingredient, ledger, weeks)

  if weeks > 0 { first_weeks_balance(ingredient, ledger, weeks - 1) }
}
