// How the menus and the waste table are laid out.
import server/scenarios { CommandResult }
import /src/legacy { Kitchen }
import /src/main { case, run_on, with_more }
import /src/testing/samples { beef, korma, pesto, small_json, stroganoff }

test "the menus are printed, and their waste beside the old rotation's" with scenarios {
  expected = """
    1 March
      Pesto pasta          Italian  vegetarian
      Basil beef           Thai

    8 March
      Chicken korma        Indian
      Mushroom stroganoff  Russian  vegetarian

    Waste  Old rotation   Cost  These menus  Cost  Saved
    basil       1,016 g  24.38         40 g  0.96  23.42
    cream       12.75 l  57.38       0.39 l  1.76  55.62
    Total                81.76               2.72  79.04

    """
  expect run_on(small_json) == CommandResult { stdout: expected }
}

test "an announced week is marked" with scenarios {
  season = case("second_week_announced")
  expect run_on(season).stdout
    .contains("\n8 March (announced)\n  Basil beef           Thai\n  Pesto pasta          Italian")
}

test "an announced week keeps its order, with no note, whatever Python's order" with scenarios {
  season = case("second_week_announced")
  Kitchen.rotate.answer_next([[korma, stroganoff], [pesto, beef]])
  output = run_on(season).stdout
  expect output.contains("(announced)\n  Basil beef           Thai\n  Pesto pasta ")
  expect not output.contains("Note: ")
}

test "a name can't add lines or escapes to the report" with scenarios {
  season = case("control_characters_in_names")
  expect run_on(season).stdout.starts_with("1\u{fffd}March\n  Pesto\u{fffd}\u{fffd}pasta ")
}

test "the dearest stock that a file may have is added up, past 64 bits of cents" with scenarios {
  dearest = `"unit": "g", "case_size": 0.001, "case_price": 1000000, `
    + `"stock": {"amount": 1000000, "weeks_left": 1}`
  outcome = run_on(with_more("ingredients", 100, dearest, small_json))
  expect outcome.stderr == ""
  expect outcome.stdout.lines().last()?.words().list()
    == ["Total", "100,000,000,000,000,081.76", "100,000,000,000,000,002.72", "79.04"]
}
