import ./testing/samples { beef, korma, one_italian_a_week, pesto, small, stroganoff }

const rotation: List<Menu> = [[pesto, korma], [stroganoff, beef]]
const shared_basil: List<Menu> = [[pesto, beef], [stroganoff, korma]]

// The two basil dishes have one cuisine, and a week may have only one of them.
fn limited() -> Season { one_italian_a_week([beef], small()) }

expect is_kept(small(), rotation, shared_basil)
expect not is_kept(small(), rotation, [[pesto, korma], [stroganoff, korma]])

test "serving the same recipes isn't enough, if one takes another's turn" {
  before = rotation + [[pesto, korma]]
  expect not is_kept(small(), before, rotation + [[pesto, beef]])
}

test "a closed week's menu is no serving" {
  var season = small()
  season.weeks[1].demand_percent = 0
  expect not is_kept(season, rotation, shared_basil)
  expect is_kept(season, rotation, [[pesto, korma], [stroganoff, korma]])
}

test "a cuisine may go over its limit only if one was over it before" {
  expect not is_kept(limited(), rotation, shared_basil)
  expect is_kept(limited(), shared_basil, shared_basil)
  expect is_kept(limited(), shared_basil, rotation)
}

test "where a week was over the limit, none may go further over it" {
  season = one_italian_a_week([beef, korma], small())
  even: List<Menu> = [[pesto, korma, stroganoff], [pesto, beef, stroganoff]]
  uneven: List<Menu> = [[pesto, korma, beef], [pesto, stroganoff]]
  expect not is_ceiling_kept(season, even, uneven) and is_ceiling_kept(season, uneven, even)
}

test "an announced week has no excess" {
  var season = limited()
  expect has_excess(season, shared_basil)
  season.weeks[0].announced = [pesto, beef]
  expect not has_excess(season, shared_basil)
}
