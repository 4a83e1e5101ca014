import system { FakeLog }
import ./testing/samples { beef, korma, no_such_recipe, pesto, small, stroganoff }

with Log = FakeLog.new()

const rotation: List<Menu> = [[pesto, korma], [stroganoff, beef]]

test "menus that keep the rules are used, with no warning" {
  found: List<Menu> = [[pesto, beef], [stroganoff, korma]]
  expect checked(small(), rotation, found) == found
  expect Log.line never called
}

test "menus that break a rule, or have the wrong number of weeks, give way to the start" {
  wrong: List<List<Menu>> = [
    [[pesto, stroganoff], [korma, beef]],
    [[pesto, korma], [stroganoff, no_such_recipe]],
    [[pesto, korma]],
    [[pesto, korma], [stroganoff, beef], [pesto, korma]],
  ]
  expect checked(small(), rotation, wrong[each(0..4)]) == rotation
  expect Log.line.calls.size == 1
}

test "an exchange that keeps the rules and drops a recipe gives way to the start" {
  season = Season { ..small(), repeat_after_weeks: 1 }
  found: List<Menu> = [[pesto, beef], [pesto, beef]]
  expect rules.are_valid(season, found)
  expect checked_with_variety(season, rotation, found) == rotation
  expect Log.line.calls.size == 1
}
