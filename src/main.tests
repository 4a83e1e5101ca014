// These tests run the real main on a simulated machine.
import sim
import server/scenarios { CommandResult, run_command }
import ./legacy { Kitchen }
import ./season { Menu, Season }

const small: [u8] = embed "../examples/small.json"

// Runs the command on a machine whose file season.json has these contents.
fn run_on(season: [u8], arguments: Str = "season.json") -> CommandResult {
  var outcome = CommandResult {}
  scenarios.run(main, autostart: false, files: [("season.json", season)], () => {
    outcome = run_command(arguments)
  })

  outcome
}

test "the menus are printed, and their waste beside the old rotation's" with scenarios {
  expected = """
    1 March
      Pesto pasta          Italian  vegetarian
      Basil beef           Thai

    8 March
      Chicken korma        Indian
      Mushroom stroganoff  Russian  vegetarian

    Waste  Old rotation   Cost  These menus  Cost  Saved
    basil       1,016 g  24.38         40 g  0.96  23.42
    cream       12.75 l  57.38       0.39 l  1.76  55.62
    Total                81.76               2.72  79.04

    """
  expect run_on(small) == CommandResult { stdout: expected }
}

test "an announced week is marked" with scenarios {
  season = small.replace(`"8 March"`, `"8 March", "announced": ["Basil beef", "Pesto pasta"]`)
  expect run_on(season).stdout
    .contains("\n8 March (announced)\n  Basil beef           Thai\n  Pesto pasta          Italian")
}

test "an announced week keeps its order, with no note, whatever Python's order" with scenarios {
  season = small.replace(`"8 March"`, `"8 March", "announced": ["Basil beef", "Pesto pasta"]`)
  Kitchen.rotate.answer_next([[1, 2], [0, 3]])
  output = run_on(season).stdout
  expect output.contains("(announced)\n  Basil beef           Thai\n  Pesto pasta ")
  expect not output.contains("Note: ")
}

test "a name can't add lines or escapes to the report" with scenarios {
  season = small.replace("1 March", `1\nMarch`).replace("Pesto pasta", `Pesto\n\u001bpasta`)
  expect run_on(season).stdout.starts_with("1\u{fffd}March\n  Pesto\u{fffd}\u{fffd}pasta ")
}

test "the notes say where the old rotation broke a rule, and what was replaced" with scenarios {
  salad = `{"name": "Salad", "cuisine": "Greek", "diets": ["vegetarian"], "expected_orders": 1, "uses": {}}`
  season = small
    .replace(`"Russian", "diets": ["vegetarian"]`, `"Russian"`)
    .replace(`"recipes": [`, "\"recipes\": [{salad},")
    .replace(`"1 March"`, `"1 March", "announced": ["Pesto pasta", "Chicken korma"]`)
  notes = run_on(season).stdout.lines().filter(line => line.starts_with("Note: "))
  expect notes.size == 3
  expect notes[0]
    == "Note: The old rotation breaks a rule: 8 March has 0 vegetarian of the 1 required."
  expect notes[1] == "Note: Salad is served in 1 week, against 0 in the old rotation."
  expect notes[2].ends_with(" is served in 0 weeks, against 1 in the old rotation.")
}

test "a week that's over a cuisine's limit has a note" with scenarios {
  season = small
    .replace(`"diet_minimums"`, `"max_per_cuisine": 1, "diet_minimums"`)
    .replace("Indian", "Italian")
    .replace(`"1 March"`, `"1 March", "announced": ["Pesto pasta", "Chicken korma"]`)
  expect run_on(season).stdout
    .ends_with("\n\nNote: 1 March has 2 Italian recipes, over the limit of 1.\n")
}

test "the dearest stock that a file may have is added up, past 64 bits of cents" with scenarios {
  dearest = `"unit": "g", "case_size": 0.001, "case_price": 1000000, `
    + `"stock": {"amount": 1000000, "weeks_left": 1}`
  saffron = List.filled_by(100, number => "\{\"name\": \"saffron {number}\", {dearest}},").join("")
  outcome = run_on(small.replace(`"ingredients": [`, `"ingredients": [` + saffron))
  expect outcome.stderr == ""
  expect outcome.stdout.lines().last()?.words().list()
    == ["Total", "100,000,000,000,000,081.76", "100,000,000,000,000,002.72", "79.04"]
}

test "a failure in Python exits with 4, and no menus are printed" with scenarios {
  Kitchen.waste.answer_next([])
  expect run_on(small) == CommandResult {
    exit_code: 4,
    stderr: "menus: the Python module failed: its waste doesn't match the ingredients\n",
  }
}

type CrashingKitchen {}

CrashingKitchen is Kitchen {
  forward forecast, waste, purchases

  fn rotate(self, _season: Season) -> List<Menu> { panic("the process died") }
}

test "a crash in Python exits with 4 too" with scenarios, Kitchen = CrashingKitchen {} {
  sim.allow_panics(1)
  outcome = run_on(small)
  expect outcome.exit_code == 4 and outcome.stdout == ""
  expect outcome.stderr.ends_with(
    "menus: the Python module failed: it crashed, or its answer is out of range\n"
  )
}

test "rules that can't be kept exit with 1, and no menus are printed" with scenarios {
  outcome = run_on(small.replace(`"vegetarian": 1`, `"vegetarian": 2`))
  expect outcome == CommandResult {
    exit_code: 1,
    stderr: "menus: the vegetarian minimum needs at least 4 recipes, and the season has 2\n",
  }
}

test "a search that gives up exits with 1, and doesn't say that no menus exist" with scenarios {
  season =
    small.replace(`"1 March"`, `"1 March", "announced": ["Pesto pasta", "Mushroom stroganoff"]`)
  message = "found no menus that keep the rules, though more --effort might."
  expect run_on(season, "--effort 50 season.json") == CommandResult {
    exit_code: 1,
    stderr: "menus: {message} In the closest, 8 March has 0 vegetarian of the 1 required\n",
  }
}

test "an effort of 0 exits with 2" with scenarios {
  expect run_on(small, "--effort 0 season.json").exit_code == 2
}

test "a missing file exits with 2" with scenarios {
  expect run_on(small, "x")
    == CommandResult { exit_code: 2, stderr: "menus: \"x\": no such file or folder\n" }
}

test "a mistake in the file exits with 2, and is named" with scenarios {
  expect run_on(small.replace("8 March", "1 March")) == CommandResult {
    exit_code: 2,
    stderr: "menus: season.json: two weeks are named \"1 March\"\n",
  }
}
