// Which menus are chosen.
import server/scenarios { CommandResult }
import /src/main { case, run_on, with_more }
import /src/testing/samples { small_json }

// The rules and the cuisine limit.

test "names match whatever their case and spaces, and last season's wait is kept" with scenarios {
  expected = """
    1 March
      Chicken korma        Indian
      Mushroom stroganoff  Russian  vegetarian

    8 March
      Pesto pasta          Italian  vegetarian
      Basil beef           Thai

    Waste  Old rotation   Cost  These menus   Cost  Saved
    basil       1,016 g  24.38        986 g  23.66   0.72
    cream       12.75 l  57.38          1 l   4.50  52.88
    Total                81.76               28.16  53.60

    """
  expect run_on(case("loose_names_and_a_carried_wait")) == CommandResult { stdout: expected }
}

test "a diet's minimum is kept though that adds waste, and the saving is negative" with scenarios {
  expected = """
    1 March
      Beef stroganoff  Russian
      Basil tofu       Thai     vegetarian

    8 March
      Pesto pasta      Italian  vegetarian
      Chicken korma    Indian

    Waste  Old rotation   Cost  These menus   Cost   Saved
    basil          15 g   0.36        985 g  23.64  -23.28
    cream       11.86 l  53.37      12.11 l  54.50   -1.13
    Total                53.73               78.14  -24.41

    Note: The old rotation breaks a rule: 8 March has 0 vegetarian of the 1 required.

    """
  expect run_on(case("diet_minimum_adds_waste")) == CommandResult { stdout: expected }
}

test "a cuisine's limit gives way to wasting no more than the old rotation" with scenarios {
  expected = """
    1 March
      Pesto pasta          Italian  vegetarian
      Tuscan chicken       Italian

    8 March
      Chicken korma        Indian
      Mushroom stroganoff  Russian  vegetarian

    Waste  Old rotation  Cost  These menus  Cost  Saved
    basil          15 g  0.36         15 g  0.36   0.00
    cream        0.39 l  1.76       0.39 l  1.76   0.00
    Total                2.12               2.12   0.00

    Note: 1 March has 2 Italian recipes, over the limit of 1.

    """
  expect run_on(case("cuisine_limit_would_add_waste")) == CommandResult { stdout: expected }
}

test "a cuisine's limit is kept by a replacement that wastes no more" with scenarios {
  expected = """
    1 March
      Pesto pasta    Italian
      Basil beef     Thai

    Waste  Old rotation  Cost  These menus  Cost  Saved
    basil         400 g  9.60          0 g  0.00   9.60
    cream           0 l  0.00          0 l  0.00   0.00
    Total                9.60               0.00   9.60

    Note: Carbonara is served in 0 weeks, against 1 in the old rotation.
    Note: Basil beef is served in 1 week, against 0 in the old rotation.

    """
  expect run_on(case("replacement_keeps_cuisine_limit")) == CommandResult { stdout: expected }
}

// Shelf lives and stock.

test "recipes that share a case are served within its shelf life" with scenarios {
  expected = """
    1 March
      Pesto pasta          Italian

    8 March
      Greek salad          Greek

    15 March
      Mushroom stroganoff  Russian

    22 March
      Chicken korma        Indian

    Waste  Old rotation    Cost  These menus   Cost  Saved
    basil         920 g   22.08         10 g   0.24  21.84
    cream       13.56 l   61.02       2.76 l  12.42  48.60
    feta         3.7 kg   33.30       1.6 kg  14.40  18.90
    Total                116.40               27.06  89.34

    """
  expect run_on(case("case_shared_across_weeks")) == CommandResult { stdout: expected }
}

test "stock is used before it spoils" with scenarios {
  expected = """
    1 March
      Greek salad    Greek

    8 March
      Pesto pasta    Italian

    15 March
      Chicken korma  Indian

    Waste  Old rotation   Cost  These menus  Cost  Saved
    basil         100 g   2.40        100 g  2.40   0.00
    cream           2 l   9.00        0.5 l  2.25   6.75
    feta         9.4 kg  84.60       0.5 kg  4.50  80.10
    Total                96.00               9.15  86.85

    """
  expect run_on(case("stock_about_to_spoil")) == CommandResult { stdout: expected }
}

test "a rotation that already uses up the stock stays" with scenarios {
  expected = """
    1 March
      Pesto pasta          Italian  vegetarian
      Chicken korma        Indian

    8 March
      Mushroom stroganoff  Russian  vegetarian
      Basil beef           Thai

    Waste  Old rotation   Cost  These menus   Cost  Saved
    basil         280 g   6.72        280 g   6.72   0.00
    cream           2 l   9.00          2 l   9.00   0.00
    Total                15.72               15.72   0.00

    """
  expect run_on(case("rotation_uses_up_stock")) == CommandResult { stdout: expected }
}

test "whole menus trade places to use up stock" with scenarios {
  expected = """
    1 March
      Paneer korma   Indian   vegetarian
      Carbonara      Italian

    8 March
      Pesto pasta    Italian  vegetarian
      Chicken tikka  Indian

    15 March
      Paneer korma   Indian   vegetarian
      Carbonara      Italian

    22 March
      Pesto pasta    Italian  vegetarian
      Chicken tikka  Indian

    Waste  Old rotation   Cost  These menus  Cost  Saved
    cream          12 l  54.00          0 l  0.00  54.00
    Total                54.00               0.00  54.00

    """
  expect run_on(case("whole_menus_trade_to_use_stock")) == CommandResult { stdout: expected }
}

test "whole menus trade places over 12 weeks, with recipes to spare, at a low effort"
    with scenarios {
  unpopular = `"cuisine": "French", "expected_orders": 1, "uses": {}`
  longer =
    with_more("weeks", each(0, 8), `"demand_percent": 100`, case("whole_menus_trade_to_use_stock"))
  season = with_more("recipes", each(0, 20), unpopular, longer)
  output = run_on(season, "--effort {each(1, 500)} season.json").stdout
  expect output.lines().last()?.words().list() == ["Total", "54.00", "0.00", "54.00"]
}

// Closed weeks.

test "no dish is moved into a closed week to save waste" with scenarios {
  expected = """
    1 March
      Pesto pasta          Italian  vegetarian
      Chicken korma        Indian

    8 March
      Mushroom stroganoff  Russian  vegetarian
      Basil beef           Thai

    Waste  Old rotation   Cost  These menus   Cost  Saved
    basil         400 g   9.60        400 g   9.60   0.00
    cream           6 l  27.00          6 l  27.00   0.00
    Total                36.60               36.60   0.00

    """
  expect run_on(case("second_week_closed")) == CommandResult { stdout: expected }
}

test "dishes still move among the weeks around a closed one" with scenarios {
  season = case("recipes_move_around_a_closed_week")
  expected = """
    1 March
      Pesto pasta          Italian  vegetarian
      Basil beef           Thai

    8 March
      Spanakopita          Greek    vegetarian
      Prawn saganaki       Greek

    15 March
      Chicken korma        Indian
      Mushroom stroganoff  Russian  vegetarian

    Waste  Old rotation   Cost  These menus  Cost  Saved
    basil       1,016 g  24.38         40 g  0.96  23.42
    cream       13.25 l  59.63       0.92 l  4.14  55.49
    feta           0 kg   0.00         0 kg  0.00   0.00
    Total                84.01               5.10  78.91

    """
  expect run_on(season) == CommandResult { stdout: expected }
}

test "a dish may lose its serving to a closed week to keep a rule, with a note" with scenarios {
  season = case("serving_lost_to_a_closed_week")
  expected = """
    1 March
      Pesto pasta          Italian  vegetarian
      Basil beef           Thai

    8 March
      Chicken korma        Indian
      Mushroom stroganoff  Russian  vegetarian

    15 March (announced)
      Pesto pasta          Italian  vegetarian
      Basil beef           Thai

    Waste  Old rotation   Cost  These menus  Cost  Saved
    basil         440 g  10.56         80 g  1.92   8.64
    cream       5.125 l  23.06          0 l  0.00  23.06
    Total                33.62               1.92  31.70

    Note: The old rotation breaks a rule: 8 March has 0 vegetarian of the 1 required.
    Note: Mushroom stroganoff is served in 0 weeks, against 1 in the old rotation.
    Note: Basil beef is served in 2 weeks, against 1 in the old rotation.

    """
  expect run_on(season) == CommandResult { stdout: expected }
}

test "any demand above 0 is a serving" with scenarios {
  output = run_on(small_json.replace(`"demand_percent": 105`, `"demand_percent": 1`)).stdout
  expect output.contains("8 March\n  Pesto pasta          Italian  vegetarian\n  Basil beef ")
  expect not output.contains("Note: ")
}

// Prices.

test "a very dear ingredient that no recipe uses doesn't spoil the plan" with scenarios {
  expected = """
    2027-03-01
      Sweetcorn tostadas     Mexican

    2027-03-08
      Pork souvlaki          Greek

    2027-03-15
      Tandoori salmon        Indian

    2027-03-22
      Saag paneer            Indian

    2027-03-29
      Prawn saganaki         Greek

    2027-04-05
      Prawn pad thai         Thai

    2027-04-12
      Courgette fritters     Greek

    2027-04-19
      Basil beef             Thai

    2027-04-26
      Tuscan chicken         Italian

    2027-05-03
      Lemon ricotta gnocchi  Italian

    2027-05-10
      Spinach cannelloni     Italian

    2027-05-17
      Lamb kofta             Lebanese

    Waste      Old rotation      Cost  These menus      Cost   Saved
    basil           7,310 g    138.89      7,360 g    139.84   -0.95
    coriander       5,570 g     69.07      6,072 g     75.30   -6.23
    dill            2,998 g     57.56      2,498 g     47.96    9.60
    mint            4,358 g     82.80      3,930 g     74.67    8.13
    parsley         9,696 g     98.90     10,281 g    104.87   -5.97
    cream           70.62 l    288.37      70.98 l    289.84   -1.47
    yogurt         53.04 kg    148.51     40.26 kg    112.73   35.78
    ricotta         20.6 kg    146.78     2.725 kg     19.42  127.36
    feta           9.805 kg     92.17      7.08 kg     66.55   25.62
    spinach        13.08 kg     71.94     13.08 kg     71.94    0.00
    limes       460.5 limes    101.31    458 limes    100.76    0.55
    truffle             0 g      0.00          0 g      0.00    0.00
    Total                    1,296.30               1,103.88  192.42

    """
  expect run_on(case("very_dear_unused_ingredient")) == CommandResult { stdout: expected }
}
