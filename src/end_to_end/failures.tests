// Each way to fail has its exit code and its message, and prints no menus or list.
import sim
import server/scenarios { CommandResult }
import /src/legacy { Kitchen }
import /src/main { case, listing, run_on }
import /src/season { Menu, Season }
import /src/testing/samples { small_json }

// The rules can't be kept.

test "rules that can't be kept exit with 1, and no menus are printed" with scenarios {
  outcome = run_on(small_json.replace(`"vegetarian": 1`, `"vegetarian": 2`))
  expect outcome == CommandResult {
    exit_code: 1,
    stderr: "menus: the vegetarian minimum needs at least 4 recipes, and the season has 2\n",
  }
}

test "too few remaining recipes exit with 1" with scenarios {
  season = case("feta_unavailable")
    .replace(`"perishable": false`, `"perishable": false, "available": false`)
  problem = "the rules need at least 4 recipes, and the season has 1; others are off the menus"
  expect run_on(season) == CommandResult { exit_code: 1, stderr: "menus: {problem}\n" }
}

test "too few remaining recipes for a diet exit with 1" with scenarios {
  season = case("feta_unavailable").replace(`"Russian", "diets": ["vegetarian"]`, `"Russian"`)
  problem = "the vegetarian minimum needs at least 2 recipes, and the season has 1; "
    + "others are off the menus"
  expect run_on(season) == CommandResult { exit_code: 1, stderr: "menus: {problem}\n" }
}

test "an announced week that breaks a rule exits with 1, and is named" with scenarios {
  problem = "an announced week breaks a rule: 8 March brings back Chicken korma too soon"
  expect run_on(case("announced_weeks_repeat_a_recipe"))
    == CommandResult { exit_code: 1, stderr: "menus: {problem}\n" }
}

test "a search that gives up exits with 1, and doesn't say that no menus exist" with scenarios {
  season = case("announced_week_takes_both_vegetarian")
  message = "found no menus that keep the rules, though more --effort might."
  expect run_on(season, each("season.json", "--effort 50 season.json")) == CommandResult {
    exit_code: 1,
    stderr: "menus: {message} In the closest, 8 March has 0 vegetarian of the 1 required\n",
  }
}

// The command line or the file is wrong.

test "an effort of 0 exits with 2" with scenarios {
  expect run_on(small_json, "--effort 0 season.json").exit_code == 2
}

test "a missing file exits with 2" with scenarios {
  expect run_on(small_json, "x")
    == CommandResult { exit_code: 2, stderr: "menus: \"x\": no such file or folder\n" }
}

test "a mistake in the file exits with 2, and is named" with scenarios {
  expect run_on(small_json.replace("8 March", "1 March")) == CommandResult {
    exit_code: 2,
    stderr: "menus: season.json: two weeks are named \"1 March\"\n",
  }
}

test "a shelf life on what isn't perishable exits with 2" with scenarios {
  season = case("shelf_life_on_what_is_not_perishable")
  expect run_on(season) == CommandResult {
    exit_code: 2,
    stderr: "menus: season.json: \"basmati\" isn't perishable, so it can't have keeps_weeks\n",
  }
}

test "stock that would outlast its shelf life exits with 2" with scenarios {
  keeps = `"keeps_weeks": 2`
  season = case("case_shared_across_weeks")
    .replace(keeps, keeps + `, "stock": {"amount": 5, "weeks_left": 3}`)
  problem = `"cream" has stock that needs a weeks_left from 1 to its keeps_weeks, 2`
  expect run_on(season, listing)
    == CommandResult { exit_code: 2, stderr: "menus: season.json: {problem}\n" }
}

test "an `available` that isn't true or false exits with 2" with scenarios {
  outcome = run_on(case("feta_unavailable").replace(`"available": false`, `"available": "no"`))
  expect outcome.exit_code == 2 and outcome.stdout == ""
  expect outcome.stderr.contains("ingredients[2].available")
}

test "a season that has no report has no list, for the same reason" with scenarios {
  season = small_json.replace(`"vegetarian": 1`, each(`"vegetarian": 2`, `"vegetarian": -1`))
  expect run_on(season).exit_code != 0
  expect run_on(season, listing) == run_on(season)
}

// The Python module fails.

test "a failure in Python exits with 4, and no menus are printed" with scenarios {
  Kitchen.waste.answer_next([])
  expect run_on(small_json) == CommandResult {
    exit_code: 4,
    stderr: "menus: the Python module failed: its waste doesn't match the ingredients\n",
  }
}

type CrashingKitchen {}

CrashingKitchen is Kitchen {
  forward forecast, waste, purchases

  fn rotate(self, _season: Season, _recipes: [Size]) -> List<Menu> { panic("the process died") }
}

test "a crash in Python exits with 4 too" with scenarios, Kitchen = CrashingKitchen {} {
  sim.allow_panics(1)
  outcome = run_on(small_json)
  expect outcome.exit_code == 4 and outcome.stdout == ""
  expect outcome.stderr.ends_with(
    "menus: the Python module failed: it crashed, or its answer is out of range\n"
  )
}

test "a wrong list from Python exits with 4, and none of it is printed" with scenarios {
  Kitchen.purchases.answer_next(:ledgers([]))
  problem = "its purchases don't match the season's ingredients and weeks"
  expect run_on(small_json, listing)
    == CommandResult { exit_code: 4, stderr: "menus: the Python module failed: {problem}\n" }
}
