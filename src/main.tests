// These tests run the real main on a simulated machine.
import sim
import server/scenarios { CommandResult, run_command }
import ./legacy { Kitchen }
import ./samples { small_json }
import ./season { Menu, Season }

const cases = embed "../test/cases/"

// The contents of the season's file in test/cases that has this name.
fn case(name: Str) -> List<u8> {
  for (file_name, contents) in cases {
    if file_name == "{name}.json" { return copy contents }
  }

  panic("test/cases has no {name}.json")
}

// The same file, with `count` more entries at the start of one of its lists. Each has a name of its
// own, and these other fields.
fn with_more(list: Str, count: Int, fields: Str, season: [u8]) -> List<u8> {
  start = "\"{list}\": ["
  expect season.contains(start)
  entries = List.filled_by(count, number => "\{\"name\": \"extra {number}\", {fields}}, ")
  season.replace(start, start + entries.join(""))
}

// Runs the command on a machine whose file season.json has these contents.
fn run_on(season: [u8], arguments: Str = "season.json") -> CommandResult {
  var outcome = CommandResult {}
  scenarios.run(main, autostart: false, files: [("season.json", season)], () => {
    outcome = run_command(arguments)
  })

  outcome
}

test "the menus are printed, and their waste beside the old rotation's" with scenarios {
  expected = """
    1 March
      Pesto pasta          Italian  vegetarian
      Basil beef           Thai

    8 March
      Chicken korma        Indian
      Mushroom stroganoff  Russian  vegetarian

    Waste  Old rotation   Cost  These menus  Cost  Saved
    basil       1,016 g  24.38         40 g  0.96  23.42
    cream       12.75 l  57.38       0.39 l  1.76  55.62
    Total                81.76               2.72  79.04

    """
  expect run_on(small_json) == CommandResult { stdout: expected }
}

test "an announced week is marked" with scenarios {
  season = case("second_week_announced")
  expect run_on(season).stdout
    .contains("\n8 March (announced)\n  Basil beef           Thai\n  Pesto pasta          Italian")
}

test "an announced week keeps its order, with no note, whatever Python's order" with scenarios {
  season = case("second_week_announced")
  Kitchen.rotate.answer_next([[1, 2], [0, 3]])
  output = run_on(season).stdout
  expect output.contains("(announced)\n  Basil beef           Thai\n  Pesto pasta ")
  expect not output.contains("Note: ")
}

test "a name can't add lines or escapes to the report" with scenarios {
  season = case("control_characters_in_names")
  expect run_on(season).stdout.starts_with("1\u{fffd}March\n  Pesto\u{fffd}\u{fffd}pasta ")
}

test "the notes say where the old rotation broke a rule, and what was replaced" with scenarios {
  season = case("diet_needs_an_unpopular_recipe")
  notes = run_on(season).stdout.lines().filter(line => line.starts_with("Note: "))
  expect notes.size == 3
  expect notes[0]
    == "Note: The old rotation breaks a rule: 8 March has 0 vegetarian of the 1 required."
  expect notes[1] == "Note: Salad is served in 1 week, against 0 in the old rotation."
  expect notes[2].ends_with(" is served in 0 weeks, against 1 in the old rotation.")
}

test "a week that's over a cuisine's limit has a note" with scenarios {
  season = case("announced_week_over_cuisine_limit")
  expect run_on(season).stdout
    .ends_with("\n\nNote: 1 March has 2 Italian recipes, over the limit of 1.\n")
}

test "names match whatever their case and spaces, and last season's wait is kept" with scenarios {
  expected = """
    1 March
      Chicken korma        Indian
      Mushroom stroganoff  Russian  vegetarian

    8 March
      Pesto pasta          Italian  vegetarian
      Basil beef           Thai

    Waste  Old rotation   Cost  These menus   Cost  Saved
    basil       1,016 g  24.38        986 g  23.66   0.72
    cream       12.75 l  57.38          1 l   4.50  52.88
    Total                81.76               28.16  53.60

    """
  expect run_on(case("loose_names_and_a_carried_wait")) == CommandResult { stdout: expected }
}

test "a cuisine's limit gives way to wasting no more than the old rotation" with scenarios {
  expected = """
    1 March
      Pesto pasta          Italian  vegetarian
      Tuscan chicken       Italian

    8 March
      Chicken korma        Indian
      Mushroom stroganoff  Russian  vegetarian

    Waste  Old rotation  Cost  These menus  Cost  Saved
    basil          15 g  0.36         15 g  0.36   0.00
    cream        0.39 l  1.76       0.39 l  1.76   0.00
    Total                2.12               2.12   0.00

    Note: 1 March has 2 Italian recipes, over the limit of 1.

    """
  expect run_on(case("cuisine_limit_would_add_waste")) == CommandResult { stdout: expected }
}

test "a diet's minimum is kept though that adds waste, and the saving is negative" with scenarios {
  expected = """
    1 March
      Beef stroganoff  Russian
      Basil tofu       Thai     vegetarian

    8 March
      Pesto pasta      Italian  vegetarian
      Chicken korma    Indian

    Waste  Old rotation   Cost  These menus   Cost   Saved
    basil          15 g   0.36        985 g  23.64  -23.28
    cream       11.86 l  53.37      12.11 l  54.50   -1.13
    Total                53.73               78.14  -24.41

    Note: The old rotation breaks a rule: 8 March has 0 vegetarian of the 1 required.

    """
  expect run_on(case("diet_minimum_adds_waste")) == CommandResult { stdout: expected }
}

test "the dearest stock that a file may have is added up, past 64 bits of cents" with scenarios {
  dearest = `"unit": "g", "case_size": 0.001, "case_price": 1000000, `
    + `"stock": {"amount": 1000000, "weeks_left": 1}`
  outcome = run_on(with_more("ingredients", 100, dearest, small_json))
  expect outcome.stderr == ""
  expect outcome.stdout.lines().last()?.words().list()
    == ["Total", "100,000,000,000,000,081.76", "100,000,000,000,000,002.72", "79.04"]
}

test "a failure in Python exits with 4, and no menus are printed" with scenarios {
  Kitchen.waste.answer_next([])
  expect run_on(small_json) == CommandResult {
    exit_code: 4,
    stderr: "menus: the Python module failed: its waste doesn't match the ingredients\n",
  }
}

type CrashingKitchen {}

CrashingKitchen is Kitchen {
  forward forecast, waste, purchases

  fn rotate(self, _season: Season, _recipes: [Size]) -> List<Menu> { panic("the process died") }
}

test "a crash in Python exits with 4 too" with scenarios, Kitchen = CrashingKitchen {} {
  sim.allow_panics(1)
  outcome = run_on(small_json)
  expect outcome.exit_code == 4 and outcome.stdout == ""
  expect outcome.stderr.ends_with(
    "menus: the Python module failed: it crashed, or its answer is out of range\n"
  )
}

test "rules that can't be kept exit with 1, and no menus are printed" with scenarios {
  outcome = run_on(small_json.replace(`"vegetarian": 1`, `"vegetarian": 2`))
  expect outcome == CommandResult {
    exit_code: 1,
    stderr: "menus: the vegetarian minimum needs at least 4 recipes, and the season has 2\n",
  }
}

test "an announced week that breaks a rule exits with 1, and is named" with scenarios {
  problem = "an announced week breaks a rule: 8 March brings back Chicken korma too soon"
  expect run_on(case("announced_weeks_repeat_a_recipe"))
    == CommandResult { exit_code: 1, stderr: "menus: {problem}\n" }
}

test "a search that gives up exits with 1, and doesn't say that no menus exist" with scenarios {
  season = case("announced_week_takes_both_vegetarian")
  message = "found no menus that keep the rules, though more --effort might."
  expect run_on(season, each("season.json", "--effort 50 season.json")) == CommandResult {
    exit_code: 1,
    stderr: "menus: {message} In the closest, 8 March has 0 vegetarian of the 1 required\n",
  }
}

test "an effort of 0 exits with 2" with scenarios {
  expect run_on(small_json, "--effort 0 season.json").exit_code == 2
}

test "a missing file exits with 2" with scenarios {
  expect run_on(small_json, "x")
    == CommandResult { exit_code: 2, stderr: "menus: \"x\": no such file or folder\n" }
}

test "a mistake in the file exits with 2, and is named" with scenarios {
  expect run_on(small_json.replace("8 March", "1 March")) == CommandResult {
    exit_code: 2,
    stderr: "menus: season.json: two weeks are named \"1 March\"\n",
  }
}

// The purchase list.

const listing = "--purchases season.json"
const header = "week,ingredient,unit,needed,cases,cost,wasted,waste_cost,carried\n"

test "the list is for the report's menus, and has what isn't perishable too" with scenarios {
  rows = """
    1 March,basil,g,960,1,24.00,40,0.96,0
    1 March,rice,kg,4.5,1,40.00,0,0.00,20.5
    8 March,cream,l,11.61,1,54.00,0.39,1.76,0
    8 March,rice,kg,14.25,0,0.00,0,0.00,6.25

    """
  expect run_on(small_json, listing) == CommandResult { stdout: header + rows }
}

// A season with one week, in which one recipe is served.
fn single(ingredient: Str, orders: Int, per_order: Str, week: Str = `"w"`) -> List<u8> {
  concat([
    `{"recipes_per_week": 1, "repeat_after_weeks": 1, "weeks": [{"name": `,
    week,
    `}], "ingredients": [{"name": "salt", `,
    ingredient,
    `}], "recipes": [{"name": "Soup", "cuisine": "French", "expected_orders": `,
    "{orders}, \"uses\": \{\"salt\": {per_order}}}]}",
  ])
}

test "a name is as given, and quoted only for a comma, a quote or a line break" with scenarios {
  (name, cell) = each(
    (`" =1+1; 'x'\t "`, " =1+1; 'x'\t "),
    (`"#é"`, "#é"),
    (`"a,b"`, `"a,b"`),
    (`"8\""`, `"8"""`),
    (`"a\nb"`, "\"a\nb\""),
    (`"a\rb"`, "\"a\rb\""),
  )
  season = single(`"unit": "", "case_size": 10, "case_price": 1`, 10, "1", week: name)
  expect run_on(season, listing).stdout == "{header}{cell},salt,,10,1,1.00,0,0.00,0\n"
}

test "a season that needs nothing has only the header" with scenarios {
  season = single(`"unit": "g", "case_size": 1, "case_price": 1`, 0, "1")
  expect run_on(season, listing) == CommandResult { stdout: header }
}

test "a figure may be exactly a million million" with scenarios {
  season = single(`"unit": "g", "case_size": 1, "case_price": 1`, 1_000_000, "1000000")
  expect run_on(season, listing).stdout
    == header + "w,salt,g,1000000000000,1000000000000,1000000000000.00,0,0.00,0\n"
}

test "any larger figure refuses the list with 2, and not the report" with scenarios {
  stock = `, "stock": {"amount": 1000000, "weeks_left": 1}`
  season = each(
    single(`"unit": "g", "case_size": 10, "case_price": 1`, 1_000_001, "1000000"),     // needed
    single(`"unit": "g", "case_size": 0.999, "case_price": 0`, 1_000_000, "1000000"),  // cases
    single(`"unit": "g", "case_size": 1, "case_price": 1.01`, 1_000_000, "1000000"),   // cost
    single(`"unit": "g", "case_size": 0.999, "case_price": 1000000` + stock, 0, "0"),  // waste_cost
    single(`"unit": "g", "case_size": 0.001, "case_price": 1000000`, 100_000_000, "1000000"),
  )
  problem = "a figure for salt in w is too large for the purchase list"
  expect run_on(season, listing) == CommandResult {
    exit_code: 2,
    stderr: "menus: {problem}, which goes up to 1,000,000,000,000\n",
  }

  expect run_on(season).exit_code == 0
}

test "that refusal names the ingredient and the week that have the figure" with scenarios {
  problem = "a figure for basil in 1 March is too large for the purchase list"
  expect run_on(case("too_much_basil_to_list"), listing) == CommandResult {
    exit_code: 2,
    stderr: "menus: {problem}, which goes up to 1,000,000,000,000\n",
  }
}

test "a season that has no report has no list, for the same reason" with scenarios {
  season = small_json.replace(`"vegetarian": 1`, each(`"vegetarian": 2`, `"vegetarian": -1`))
  expect run_on(season).exit_code != 0
  expect run_on(season, listing) == run_on(season)
}

test "a wrong list from Python exits with 4, and none of it is printed" with scenarios {
  Kitchen.purchases.answer_next(:ledgers([]))
  problem = "its purchases don't match the season's ingredients and weeks"
  expect run_on(small_json, listing)
    == CommandResult { exit_code: 4, stderr: "menus: the Python module failed: {problem}\n" }
}

// Whole seasons with shelf lives and stock.

test "recipes that share a case are served within its shelf life" with scenarios {
  expected = """
    1 March
      Pesto pasta          Italian

    8 March
      Greek salad          Greek

    15 March
      Mushroom stroganoff  Russian

    22 March
      Chicken korma        Indian

    Waste  Old rotation    Cost  These menus   Cost  Saved
    basil         920 g   22.08         10 g   0.24  21.84
    cream       13.56 l   61.02       2.76 l  12.42  48.60
    feta         3.7 kg   33.30       1.6 kg  14.40  18.90
    Total                116.40               27.06  89.34

    """
  expect run_on(case("case_shared_across_weeks")) == CommandResult { stdout: expected }
}

test "the list shows that case being carried" with scenarios {
  rows = """
    1 March,basil,g,990,1,24.00,10,0.24,0
    8 March,feta,kg,8.4,1,90.00,0,0.00,1.6
    15 March,cream,l,3.84,1,54.00,0,0.00,8.16
    15 March,feta,kg,0,0,0.00,0,0.00,1.6
    15 March,rice,kg,9.6,1,40.00,0,0.00,15.4
    22 March,cream,l,5.4,0,0.00,2.76,12.42,0
    22 March,feta,kg,0,0,0.00,1.6,14.40,0
    22 March,rice,kg,13.5,0,0.00,0,0.00,1.9

    """
  expect run_on(case("case_shared_across_weeks"), listing)
    == CommandResult { stdout: header + rows }
}

test "stock is used before it spoils" with scenarios {
  expected = """
    1 March
      Greek salad    Greek

    8 March
      Pesto pasta    Italian

    15 March
      Chicken korma  Indian

    Waste  Old rotation   Cost  These menus  Cost  Saved
    basil         100 g   2.40        100 g  2.40   0.00
    cream           2 l   9.00        0.5 l  2.25   6.75
    feta         9.4 kg  84.60       0.5 kg  4.50  80.10
    Total                96.00               9.15  86.85

    """
  expect run_on(case("stock_about_to_spoil")) == CommandResult { stdout: expected }
}

test "a rotation that already uses up the stock stays" with scenarios {
  expected = """
    1 March
      Pesto pasta          Italian  vegetarian
      Chicken korma        Indian

    8 March
      Mushroom stroganoff  Russian  vegetarian
      Basil beef           Thai

    Waste  Old rotation   Cost  These menus   Cost  Saved
    basil         280 g   6.72        280 g   6.72   0.00
    cream           2 l   9.00          2 l   9.00   0.00
    Total                15.72               15.72   0.00

    """
  expect run_on(case("rotation_uses_up_stock")) == CommandResult { stdout: expected }
}

test "stock and leftovers age through announced weeks" with scenarios {
  rows = """
    1 March,feta,kg,3,0,0.00,0,0.00,1
    1 March,cream,l,0,0,0.00,0,0.00,30
    1 March,rice,kg,0,0,0.00,0,0.00,15
    8 March,feta,kg,3,1,90.05,0,0.00,8
    8 March,cream,l,0,0,0.00,30,135.00,0
    8 March,rice,kg,0,0,0.00,0,0.00,15
    15 March,feta,kg,0,0,0.00,0,0.00,8
    15 March,cream,l,6,1,54.00,0,0.00,6
    15 March,rice,kg,7.5,0,0.00,0,0.00,7.5
    22 March,feta,kg,3,0,0.00,5,45.03,0
    22 March,cream,l,0,0,0.00,6,27.00,0
    22 March,rice,kg,0,0,0.00,0,0.00,7.5
    29 March,cream,l,12,1,54.00,0,0.00,0
    29 March,rice,kg,15,1,40.00,0,0.00,17.5
    5 April,feta,kg,3,1,90.05,7,63.04,0
    5 April,rice,kg,0,0,0.00,0,0.00,17.5

    """
  expect run_on(case("stock_ages_in_announced_weeks"), listing)
    == CommandResult { stdout: header + rows }
}

test "names are quoted, and a closed week has no rows" with scenarios {
  rows = `"March 1, 2027","tortillas, 8""",each,6000,5,1552.50,0,0.00,0`
    + "\n"
    + `"March 1, 2027",basil,g,1250,2,48.00,750,18.00,0`
    + "\n"
  expect run_on(case("quoted_names_and_a_closed_week"), listing)
    == CommandResult { stdout: header + rows }
}

test "a shelf life on what isn't perishable exits with 2" with scenarios {
  season = case("shelf_life_on_what_is_not_perishable")
  expect run_on(season) == CommandResult {
    exit_code: 2,
    stderr: "menus: season.json: \"basmati\" isn't perishable, so it can't have keeps_weeks\n",
  }
}

test "stock that would outlast its shelf life exits with 2" with scenarios {
  keeps = `"keeps_weeks": 2`
  season = case("case_shared_across_weeks")
    .replace(keeps, keeps + `, "stock": {"amount": 5, "weeks_left": 3}`)
  problem = `"cream" has stock that needs a weeks_left from 1 to its keeps_weeks, 2`
  expect run_on(season, listing)
    == CommandResult { exit_code: 2, stderr: "menus: season.json: {problem}\n" }
}

// Whole seasons with an ingredient that isn't available.

const report_without_feta = """
  1 March
    Pesto pasta          Italian  vegetarian
    Basil beef           Thai

  8 March
    Chicken korma        Indian
    Mushroom stroganoff  Russian  vegetarian

  Waste  Old rotation   Cost  These menus  Cost  Saved
  basil       1,016 g  24.38         40 g  0.96  23.42
  cream       12.75 l  57.38       0.39 l  1.76  55.62
  feta           0 kg   0.00         0 kg  0.00   0.00
  Total                81.76               2.72  79.04

  Note: Spanakopita is off the menus, as feta isn't available.
  Note: Prawn saganaki is off the menus, as feta isn't available.

  """

test "recipes that use it are off the menus and the old rotation, with a note each" with scenarios {
  expect run_on(case("feta_unavailable")) == CommandResult { stdout: report_without_feta }
}

test "the list buys none of it, and has no notes" with scenarios {
  rows = """
    1 March,basil,g,960,1,24.00,40,0.96,0
    1 March,rice,kg,4.5,1,40.00,0,0.00,20.5
    8 March,cream,l,11.61,1,54.00,0.39,1.76,0
    8 March,rice,kg,14.25,0,0.00,0,0.00,6.25

    """
  expect run_on(case("feta_unavailable"), listing) == CommandResult { stdout: header + rows }
}

test "its stock is carried and wasted" with scenarios {
  rows = """
    1 March,basil,g,960,1,24.00,40,0.96,0
    1 March,feta,kg,0,0,0.00,0,0.00,9
    1 March,rice,kg,4.5,1,40.00,0,0.00,20.5
    8 March,cream,l,11.61,1,54.00,0.39,1.76,0
    8 March,feta,kg,0,0,0.00,9,81.00,0
    8 March,rice,kg,14.25,0,0.00,0,0.00,6.25

    """
  expect run_on(case("feta_unavailable_but_in_stock"), listing)
    == CommandResult { stdout: header + rows }
}

test "a note names the season's first that's lacking, and 0 isn't a use" with scenarios {
  season = case("feta_and_filo_unavailable")
  note = "Note: Chicken pie is off the menus, as filo isn't available.\n"
  expect run_on(season) == CommandResult { stdout: report_without_feta + note }
}

test "those notes come before any other, and the stock is in the table" with scenarios {
  season = case("feta_unavailable_and_rotation_invalid")
  expected = """
    1 March
      Chicken korma        Indian
      Mushroom stroganoff  Russian  vegetarian

    8 March
      Pesto pasta          Italian  vegetarian
      Basil beef           Thai

    Waste  Old rotation    Cost  These menus    Cost  Saved
    basil       1,016 g   24.38        986 g   23.66   0.72
    cream      12.325 l   55.46      0.565 l    2.54  52.92
    feta           9 kg   81.00         9 kg   81.00   0.00
    Total                160.84               107.20  53.64

    Note: Spanakopita is off the menus, as feta isn't available.
    Note: Prawn saganaki is off the menus, as feta isn't available.
    Note: The old rotation breaks a rule: 8 March has 0 vegetarian of the 1 required.

    """
  expect run_on(season) == CommandResult { stdout: expected }
}

test "too few remaining recipes exit with 1" with scenarios {
  season = case("feta_unavailable")
    .replace(`"perishable": false`, `"perishable": false, "available": false`)
  problem = "the rules need at least 4 recipes, and the season has 1; others are off the menus"
  expect run_on(season) == CommandResult { exit_code: 1, stderr: "menus: {problem}\n" }
}

test "too few remaining for a diet exit with 1" with scenarios {
  season = case("feta_unavailable").replace(`"Russian", "diets": ["vegetarian"]`, `"Russian"`)
  problem = "the vegetarian minimum needs at least 2 recipes, and the season has 1; "
    + "others are off the menus"
  expect run_on(season) == CommandResult { exit_code: 1, stderr: "menus: {problem}\n" }
}

test "an `available` that isn't true or false exits with 2" with scenarios {
  outcome = run_on(case("feta_unavailable").replace(`"available": false`, `"available": "no"`))
  expect outcome.exit_code == 2 and outcome.stdout == ""
  expect outcome.stderr.contains("ingredients[2].available")
}

test "an announced week keeps a recipe that's off the menus, with a note" with scenarios {
  expected = """
    1 March (announced)
      Basil beef           Thai
      Spanakopita          Greek    vegetarian

    8 March
      Chicken korma        Indian
      Mushroom stroganoff  Russian  vegetarian

    Waste  Old rotation   Cost  These menus   Cost  Saved
    basil         640 g  15.36        640 g  15.36   0.00
    cream        0.39 l   1.76       0.39 l   1.76   0.00
    feta           5 kg  45.00         5 kg  45.00   0.00
    Total                62.12               62.12   0.00

    Note: Spanakopita is off the menus, as feta isn't available.
    Note: Prawn saganaki is off the menus, as feta isn't available.
    Note: 1 March is announced, so it keeps Spanakopita and still needs feta.

    """
  expect run_on(case("announced_week_lacks_feta")) == CommandResult { stdout: expected }
}

test "that week is bought for as usual, stock first" with scenarios {
  rows = """
    1 March,basil,g,360,1,24.00,640,15.36,0
    1 March,rice,kg,4.5,1,40.00,0,0.00,20.5
    1 March,feta,kg,8,1,90.00,5,45.00,0
    8 March,cream,l,11.61,1,54.00,0.39,1.76,0
    8 March,rice,kg,14.25,0,0.00,0,0.00,6.25

    """
  expect run_on(case("announced_week_lacks_feta"), listing)
    == CommandResult { stdout: header + rows }
}

test "those notes go by week, then in announced order, and before any other" with scenarios {
  season = case("announced_weeks_lack_feta_and_basil")
  expect run_on(season).stdout.lines().filter(line => line.starts_with("Note: ")) == [
    "Note: Spanakopita is off the menus, as feta isn't available.",
    "Note: Prawn saganaki is off the menus, as basil isn't available.",
    "Note: Basil beef is off the menus, as basil isn't available.",
    "Note: 1 March is announced, so it keeps Basil beef and still needs basil.",
    "Note: 1 March is announced, so it keeps Spanakopita and still needs feta.",
    "Note: 8 March is announced, so it keeps Prawn saganaki and still needs basil.",
    "Note: 8 March is announced, so it keeps Spanakopita and still needs feta.",
    "Note: 8 March has 2 Greek recipes, over the limit of 1.",
  ]
}

// Whole seasons with a closed week.

test "no dish is moved into a closed week to save waste" with scenarios {
  expected = """
    1 March
      Pesto pasta          Italian  vegetarian
      Chicken korma        Indian

    8 March
      Mushroom stroganoff  Russian  vegetarian
      Basil beef           Thai

    Waste  Old rotation   Cost  These menus   Cost  Saved
    basil         400 g   9.60        400 g   9.60   0.00
    cream           6 l  27.00          6 l  27.00   0.00
    Total                36.60               36.60   0.00

    """
  expect run_on(case("second_week_closed")) == CommandResult { stdout: expected }
}

test "dishes still move among the weeks around it" with scenarios {
  season = case("recipes_move_around_a_closed_week")
  expected = """
    1 March
      Pesto pasta          Italian  vegetarian
      Basil beef           Thai

    8 March
      Spanakopita          Greek    vegetarian
      Prawn saganaki       Greek

    15 March
      Chicken korma        Indian
      Mushroom stroganoff  Russian  vegetarian

    Waste  Old rotation   Cost  These menus  Cost  Saved
    basil       1,016 g  24.38         40 g  0.96  23.42
    cream       13.25 l  59.63       0.92 l  4.14  55.49
    feta           0 kg   0.00         0 kg  0.00   0.00
    Total                84.01               5.10  78.91

    """
  expect run_on(season) == CommandResult { stdout: expected }
}

test "a dish may lose its serving to a closed week to keep a rule, with a note" with scenarios {
  season = case("serving_lost_to_a_closed_week")
  expected = """
    1 March
      Pesto pasta          Italian  vegetarian
      Basil beef           Thai

    8 March
      Chicken korma        Indian
      Mushroom stroganoff  Russian  vegetarian

    15 March (announced)
      Pesto pasta          Italian  vegetarian
      Basil beef           Thai

    Waste  Old rotation   Cost  These menus  Cost  Saved
    basil         440 g  10.56         80 g  1.92   8.64
    cream       5.125 l  23.06          0 l  0.00  23.06
    Total                33.62               1.92  31.70

    Note: The old rotation breaks a rule: 8 March has 0 vegetarian of the 1 required.
    Note: Mushroom stroganoff is served in 0 weeks, against 1 in the old rotation.
    Note: Basil beef is served in 2 weeks, against 1 in the old rotation.

    """
  expect run_on(season) == CommandResult { stdout: expected }
}

test "a week that's announced and closed keeps the note on what it still needs" with scenarios {
  expected = """
    1 March
      Pesto pasta          Italian  vegetarian
      Chicken korma        Indian

    8 March (announced)
      Spanakopita          Greek    vegetarian
      Basil beef           Thai

    Waste  Old rotation   Cost  These menus   Cost  Saved
    basil         400 g   9.60        400 g   9.60   0.00
    cream           6 l  27.00          6 l  27.00   0.00
    feta           0 kg   0.00         0 kg   0.00   0.00
    Total                36.60               36.60   0.00

    Note: Spanakopita is off the menus, as feta isn't available.
    Note: 8 March is announced, so it keeps Spanakopita and still needs feta.

    """
  expect run_on(case("announced_closed_week_lacks_feta")) == CommandResult { stdout: expected }
}

test "nothing is bought for a week that's announced and closed" with scenarios {
  rows = """
    1 March,basil,g,600,1,24.00,400,9.60,0
    1 March,cream,l,6,1,54.00,6,27.00,0
    1 March,rice,kg,7.5,1,40.00,0,0.00,17.5
    8 March,rice,kg,0,0,0.00,0,0.00,17.5

    """
  expect run_on(case("announced_closed_week_lacks_feta"), listing)
    == CommandResult { stdout: header + rows }
}

test "any demand above 0 is a serving" with scenarios {
  output = run_on(small_json.replace(`"demand_percent": 105`, `"demand_percent": 1`)).stdout
  expect output.contains("8 March\n  Pesto pasta          Italian  vegetarian\n  Basil beef ")
  expect not output.contains("Note: ")
}

// Whole seasons whose best menus are easy to miss.

test "a cuisine's limit is kept by a replacement that wastes no more" with scenarios {
  expected = """
    1 March
      Pesto pasta    Italian
      Basil beef     Thai

    Waste  Old rotation  Cost  These menus  Cost  Saved
    basil         400 g  9.60          0 g  0.00   9.60
    cream           0 l  0.00          0 l  0.00   0.00
    Total                9.60               0.00   9.60

    Note: Carbonara is served in 0 weeks, against 1 in the old rotation.
    Note: Basil beef is served in 1 week, against 0 in the old rotation.

    """
  expect run_on(case("replacement_keeps_cuisine_limit")) == CommandResult { stdout: expected }
}

test "whole menus trade places to use up stock" with scenarios {
  expected = """
    1 March
      Paneer korma   Indian   vegetarian
      Carbonara      Italian

    8 March
      Pesto pasta    Italian  vegetarian
      Chicken tikka  Indian

    15 March
      Paneer korma   Indian   vegetarian
      Carbonara      Italian

    22 March
      Pesto pasta    Italian  vegetarian
      Chicken tikka  Indian

    Waste  Old rotation   Cost  These menus  Cost  Saved
    cream          12 l  54.00          0 l  0.00  54.00
    Total                54.00               0.00  54.00

    """
  expect run_on(case("whole_menus_trade_to_use_stock")) == CommandResult { stdout: expected }
}

test "they do so over 12 weeks too, with recipes to spare, and at a low effort" with scenarios {
  unpopular = `"cuisine": "French", "expected_orders": 1, "uses": {}`
  longer =
    with_more("weeks", each(0, 8), `"demand_percent": 100`, case("whole_menus_trade_to_use_stock"))
  season = with_more("recipes", each(0, 20), unpopular, longer)
  output = run_on(season, "--effort {each(1, 500)} season.json").stdout
  expect output.lines().last()?.words().list() == ["Total", "54.00", "0.00", "54.00"]
}

test "a very dear ingredient that no recipe uses doesn't spoil the plan" with scenarios {
  expected = """
    2027-03-01
      Sweetcorn tostadas     Mexican

    2027-03-08
      Pork souvlaki          Greek

    2027-03-15
      Tandoori salmon        Indian

    2027-03-22
      Saag paneer            Indian

    2027-03-29
      Prawn saganaki         Greek

    2027-04-05
      Prawn pad thai         Thai

    2027-04-12
      Courgette fritters     Greek

    2027-04-19
      Basil beef             Thai

    2027-04-26
      Tuscan chicken         Italian

    2027-05-03
      Lemon ricotta gnocchi  Italian

    2027-05-10
      Spinach cannelloni     Italian

    2027-05-17
      Lamb kofta             Lebanese

    Waste      Old rotation      Cost  These menus      Cost   Saved
    basil           7,310 g    138.89      7,360 g    139.84   -0.95
    coriander       5,570 g     69.07      6,072 g     75.30   -6.23
    dill            2,998 g     57.56      2,498 g     47.96    9.60
    mint            4,358 g     82.80      3,930 g     74.67    8.13
    parsley         9,696 g     98.90     10,281 g    104.87   -5.97
    cream           70.62 l    288.37      70.98 l    289.84   -1.47
    yogurt         53.04 kg    148.51     40.26 kg    112.73   35.78
    ricotta         20.6 kg    146.78     2.725 kg     19.42  127.36
    feta           9.805 kg     92.17      7.08 kg     66.55   25.62
    spinach        13.08 kg     71.94     13.08 kg     71.94    0.00
    limes       460.5 limes    101.31    458 limes    100.76    0.55
    truffle             0 g      0.00          0 g      0.00    0.00
    Total                    1,296.30               1,103.88  192.42

    """
  expect run_on(case("very_dear_unused_ingredient")) == CommandResult { stdout: expected }
}
