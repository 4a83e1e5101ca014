// These tests run the real main on a simulated machine.
import server/scenarios { CommandResult, run_command }

const small: [u8] = embed "../examples/small.json"

// Runs the command on a machine whose file season.json has these contents.
fn run_on(season: [u8], arguments: Str = "season.json") -> CommandResult {
  var outcome = CommandResult {}
  scenarios.run(main, autostart: false, files: [("season.json", season)], () => {
    outcome = run_command(arguments)
  })

  outcome
}

test "the menus are printed, and their waste beside the old rotation's" with scenarios {
  expected = """
    1 March
      Pesto pasta          Italian  vegetarian
      Basil beef           Thai

    8 March
      Chicken korma        Indian
      Mushroom stroganoff  Russian  vegetarian

    Waste  Old rotation   Cost  These menus  Cost  Saved
    basil       1,016 g  24.38         40 g  0.96  23.42
    cream       12.75 l  57.38       0.39 l  1.76  55.62
    Total                81.76               2.72  79.04

    """
  expect run_on(small) == CommandResult { stdout: expected }
}

test "an announced week is marked" with scenarios {
  season = small.replace(`"8 March"`, `"8 March", "announced": ["Basil beef", "Pesto pasta"]`)
  expect run_on(season).stdout
    .contains("\n8 March (announced)\n  Basil beef           Thai\n  Pesto pasta          Italian")
}

test "a name can't add lines or escapes to the report" with scenarios {
  season = small.replace("1 March", `1\nMarch`).replace("Pesto pasta", `Pesto\n\u001bpasta`)
  expect run_on(season).stdout.starts_with("1\u{fffd}March\n  Pesto\u{fffd}\u{fffd}pasta ")
}

test "rules that can't be kept exit with 1, and no menus are printed" with scenarios {
  outcome = run_on(small.replace(`"vegetarian": 1`, `"vegetarian": 2`))
  expect outcome == CommandResult {
    exit_code: 1,
    stderr: "menus: the vegetarian minimum needs at least 4 recipes, and the season has 2\n",
  }
}

test "a missing file exits with 2" with scenarios {
  expect run_on(small, "x")
    == CommandResult { exit_code: 2, stderr: "menus: \"x\": no such file or folder\n" }
}

test "a mistake in the file exits with 2, and is named" with scenarios {
  expect run_on(small.replace("8 March", "1 March")) == CommandResult {
    exit_code: 2,
    stderr: "menus: season.json: two weeks are named \"1 March\"\n",
  }
}
