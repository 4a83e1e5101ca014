// These tests run the real main on a simulated machine.
import server/scenarios { CommandResult, run_command }

const small: [u8] = embed "../examples/small.json"

// Runs the command on a machine whose file season.json has these contents.
fn run_on(season: [u8], arguments: Str = "season.json") -> CommandResult {
  var outcome = CommandResult {}
  scenarios.run(main, autostart: false, files: [("season.json", season)], () => {
    outcome = run_command(arguments)
  })

  outcome
}

test "the old rotation is priced" with scenarios {
  expect run_on(small) == CommandResult { stdout: "The old rotation wastes 81.76.\n" }
}

test "a missing file exits with 2" with scenarios {
  expect run_on(small, "x")
    == CommandResult { exit_code: 2, stderr: "menus: \"x\": no such file or folder\n" }
}

test "a mistake in the file exits with 2, and is named" with scenarios {
  expect run_on(small.replace("8 March", "1 March")) == CommandResult {
    exit_code: 2,
    stderr: "menus: season.json: two weeks are named \"1 March\"\n",
  }
}
