// The notes below the waste table.
import server/scenarios { CommandResult }
import /src/main { case, run_on }

// The old rotation, servings and cuisines.

test "the notes say where the old rotation broke a rule, and what was replaced" with scenarios {
  season = case("diet_needs_an_unpopular_recipe")
  notes = run_on(season).stdout.lines().filter(line => line.starts_with("Note: "))
  expect notes.size == 3
  expect notes[0]
    == "Note: The old rotation breaks a rule: 8 March has 0 vegetarian of the 1 required."
  expect notes[1] == "Note: Salad is served in 1 week, against 0 in the old rotation."
  expect notes[2].ends_with(" is served in 0 weeks, against 1 in the old rotation.")
}

test "a week that's over a cuisine's limit has a note" with scenarios {
  season = case("announced_week_over_cuisine_limit")
  expect run_on(season).stdout
    .ends_with("\n\nNote: 1 March has 2 Italian recipes, over the limit of 1.\n")
}

// Recipes that are off the menus.

const report_without_feta = """
  1 March
    Pesto pasta          Italian  vegetarian
    Basil beef           Thai

  8 March
    Chicken korma        Indian
    Mushroom stroganoff  Russian  vegetarian

  Waste  Old rotation   Cost  These menus  Cost  Saved
  basil       1,016 g  24.38         40 g  0.96  23.42
  cream       12.75 l  57.38       0.39 l  1.76  55.62
  feta           0 kg   0.00         0 kg  0.00   0.00
  Total                81.76               2.72  79.04

  Note: Spanakopita is off the menus, as feta isn't available.
  Note: Prawn saganaki is off the menus, as feta isn't available.

  """

test "recipes that lack an ingredient are off the menus and the rotation, with notes"
    with scenarios {
  expect run_on(case("feta_unavailable")) == CommandResult { stdout: report_without_feta }
}

test "a note names the season's first ingredient that's lacking, and 0 isn't a use" with scenarios {
  season = case("feta_and_filo_unavailable")
  note = "Note: Chicken pie is off the menus, as filo isn't available.\n"
  expect run_on(season) == CommandResult { stdout: report_without_feta + note }
}

test "the notes on what's off the menus come first, and its stock is in the table" with scenarios {
  season = case("feta_unavailable_and_rotation_invalid")
  expected = """
    1 March
      Chicken korma        Indian
      Mushroom stroganoff  Russian  vegetarian

    8 March
      Pesto pasta          Italian  vegetarian
      Basil beef           Thai

    Waste  Old rotation    Cost  These menus    Cost  Saved
    basil       1,016 g   24.38        986 g   23.66   0.72
    cream      12.325 l   55.46      0.565 l    2.54  52.92
    feta           9 kg   81.00         9 kg   81.00   0.00
    Total                160.84               107.20  53.64

    Note: Spanakopita is off the menus, as feta isn't available.
    Note: Prawn saganaki is off the menus, as feta isn't available.
    Note: The old rotation breaks a rule: 8 March has 0 vegetarian of the 1 required.

    """
  expect run_on(season) == CommandResult { stdout: expected }
}

// Announced weeks that keep one.

test "an announced week keeps a recipe that's off the menus, with a note" with scenarios {
  expected = """
    1 March (announced)
      Basil beef           Thai
      Spanakopita          Greek    vegetarian

    8 March
      Chicken korma        Indian
      Mushroom stroganoff  Russian  vegetarian

    Waste  Old rotation   Cost  These menus   Cost  Saved
    basil         640 g  15.36        640 g  15.36   0.00
    cream        0.39 l   1.76       0.39 l   1.76   0.00
    feta           5 kg  45.00         5 kg  45.00   0.00
    Total                62.12               62.12   0.00

    Note: Spanakopita is off the menus, as feta isn't available.
    Note: Prawn saganaki is off the menus, as feta isn't available.
    Note: 1 March is announced, so it keeps Spanakopita and still needs feta.

    """
  expect run_on(case("announced_week_lacks_feta")) == CommandResult { stdout: expected }
}

test "announced weeks' notes go by week, then in announced order, before the others"
    with scenarios {
  season = case("announced_weeks_lack_feta_and_basil")
  expect run_on(season).stdout.lines().filter(line => line.starts_with("Note: ")) == [
    "Note: Spanakopita is off the menus, as feta isn't available.",
    "Note: Prawn saganaki is off the menus, as basil isn't available.",
    "Note: Basil beef is off the menus, as basil isn't available.",
    "Note: 1 March is announced, so it keeps Basil beef and still needs basil.",
    "Note: 1 March is announced, so it keeps Spanakopita and still needs feta.",
    "Note: 8 March is announced, so it keeps Prawn saganaki and still needs basil.",
    "Note: 8 March is announced, so it keeps Spanakopita and still needs feta.",
    "Note: 8 March has 2 Greek recipes, over the limit of 1.",
  ]
}

test "a week that's announced and closed keeps the note on what it still needs" with scenarios {
  expected = """
    1 March
      Pesto pasta          Italian  vegetarian
      Chicken korma        Indian

    8 March (announced)
      Spanakopita          Greek    vegetarian
      Basil beef           Thai

    Waste  Old rotation   Cost  These menus   Cost  Saved
    basil         400 g   9.60        400 g   9.60   0.00
    cream           6 l  27.00          6 l  27.00   0.00
    feta           0 kg   0.00         0 kg   0.00   0.00
    Total                36.60               36.60   0.00

    Note: Spanakopita is off the menus, as feta isn't available.
    Note: 8 March is announced, so it keeps Spanakopita and still needs feta.

    """
  expect run_on(case("announced_closed_week_lacks_feta")) == CommandResult { stdout: expected }
}
