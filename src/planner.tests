import ./legacy { Kitchen, Waste }
import ./samples { small }
import ./season { Money }

fn costing(dollars: Int) -> List<Waste> {
  nothing = Waste { amount: 0, cost: 0 }
  [Waste { amount: 1, cost: Money.units(dollars * 100) }, nothing, nothing]
}

test "if Python prices the search's menus no lower, the old rotation stays" {
  Kitchen.waste.answer_next(costing(5))
  Kitchen.waste.answer_next(costing(each(5, 6)))
  result = plan(small(), 100)
  expect result.chosen == result.rotation
}
