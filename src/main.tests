// Runs the real main on a simulated machine, for the tests in end_to_end/.
import server/scenarios { CommandResult, run_command }

// The arguments that ask for the purchase list.
pub const listing = "--purchases season.json"

const cases = embed "../test/cases/"

// The contents of the season's file in test/cases that has this name.
pub fn case(name: Str) -> List<u8> {
  for (file_name, contents) in cases {
    if file_name == "{name}.json" { return copy contents }
  }

  panic("test/cases has no {name}.json")
}

// The same file, with `count` more entries at the start of one of its lists. Each has a name of its
// own, and these other fields.
pub fn with_more(list: Str, count: Int, fields: Str, season: [u8]) -> List<u8> {
  start = "\"{list}\": ["
  expect season.contains(start)
  entries = List.filled_by(count, number => "\{\"name\": \"extra {number}\", {fields}}, ")
  season.replace(start, start + entries.join(""))
}

// Runs the command on a machine whose file season.json has these contents.
pub fn run_on(season: [u8], arguments: Str = "season.json") -> CommandResult {
  var outcome = CommandResult {}
  scenarios.run(main, autostart: false, files: [("season.json", season)], () => {
    outcome = run_command(arguments)
  })

  outcome
}
