# Menus that share ingredients

Arranges a meal kit company's recipes into weekly menus that use up perishable cases. It starts from
the old Python module's popularity rotation, and exchanges recipes among the weeks so that those
which share herbs and cream are served together, or while the leftovers keep. It replaces a recipe
only to keep a rule or the cuisine limit. The old module still does the purchasing arithmetic, for
both sets of menus.

## Running it
Build it with `stet build`, which needs Python 3.11 or later and a C compiler. Keep the folder
main.foreign beside the program.

    $ tmp/main examples/small.json
    1 March
      Pesto pasta          Italian  vegetarian
      Basil beef           Thai

    8 March
      Chicken korma        Indian
      Mushroom stroganoff  Russian  vegetarian

    Waste  Old rotation   Cost  These menus  Cost  Saved
    basil       1,016 g  24.38         40 g  0.96  23.42
    cream       12.75 l  57.38       0.39 l  1.76  55.62
    Total                81.76               2.72  79.04

Notes below the table say which recipes are off the menus, which announced weeks keep one, if the old
rotation breaks a rule (in which case the new menus may waste more), which recipes are served more or
less often, and which weeks are over a cuisine's limit.

`--purchases` prints what to buy for those menus, as CSV, in place of the report. Give it the same
file and effort as the report.

    $ tmp/main --purchases examples/small.json
    week,ingredient,unit,needed,cases,cost,wasted,waste_cost,carried
    1 March,basil,g,960,1,24.00,40,0.96,0
    1 March,rice,kg,4.5,1,40.00,0,0.00,20.5
    8 March,cream,l,11.61,1,54.00,0.39,1.76,0
    8 March,rice,kg,14.25,0,0.00,0,0.00,6.25

Rows go by week, then by the file's order of ingredients, and one whose figures are all zero is left
out. `cost` is the price of the cases bought, and `carried` is what's on hand after the week. Names
and units are as given, and are quoted if they have a comma, a quotation mark or a line break.

**A spreadsheet may read a name or a unit as a formula,** if it starts with `=`, `+`, `-` or `@`.
They're left as given because the buyer matches orders by them, so import those columns as text.

examples/spring.json is a 13-week season, which takes under a second. A year of 12 recipes a week
takes about 7 seconds, and of 40 about 35. If every ingredient keeps, 13 weeks of 12 recipes take
about 2 seconds, 13 weeks of 40 about 6, and a year of 12 about 15. The time grows with
`--effort N`, the moves to try for each place on a menu, which is 20000 by default.

**The least waste isn't promised,** for a season of any size or at any effort. The search tries many
arrangements, and keeps the best that it comes across. The price of an ingredient that has no stock,
and that no unannounced week could use, doesn't change the menus. But if those weeks do need a
perishable that's hundreds of times dearer than the rest, the search takes less care over the others.

| Exit code | Meaning |
|-|-|
| 1 | The rules can't be kept, or the search found no way to. The message says which |
| 2 | The command line or the file is wrong, main.foreign is missing, or a figure in the purchase list would be over a million million |
| 3 | The output couldn't be written |
| 4 | The Python module failed, crashed or gave an answer that doesn't fit the season |
| 101 | A bug stopped the command |

## The season's file
It's JSON, like those in examples/. Fields in brackets are optional.

| Field | Meaning |
|-|-|
| `recipes_per_week` | The size of each menu |
| `repeat_after_weeks` | With 4, a recipe of week 1 may return in week 5 |
| [`diet_minimums`] | The fewest recipes a week for each diet |
| [`max_per_cuisine`] | The most recipes a week of one cuisine. It gives way to the other rules, and to wasting no more than a valid old rotation |
| `ingredients` | Each has a `name`, `unit`, `case_size`, `case_price`, [`perishable`] and [`available`], which are both true by default, [`keeps_weeks`] and [`stock`] |
| `recipes` | Each has a `name`, `cuisine`, [`diets`], `expected_orders` for a week, which is also its popularity, and `uses`, the amount of each ingredient in one order. [`weeks_since_served`] carries the wait over from last season, and is 1 for a recipe of its last week |
| `weeks` | One for each week in a row, with a `name`, [`demand_percent`], which scales the orders, and [`announced`], its fixed list of recipes |

A week's *excess* is the number of its recipes that are beyond their cuisine's limit, added up over
the cuisines. If the old rotation is valid, no unannounced week stays over `max_per_cuisine` when
replacing one of its recipes, by one that has expected orders, would lessen the excess, keep every
rule and waste no more than the old rotation.

Any edit to the file may change every unannounced week, so list a week as announced once customers
have seen it.

A week whose `demand_percent` is 0 is *closed*. It has a full menu that keeps every rule, waits
included, but that isn't a serving, either for variety or in the notes. A dish loses a serving to it
only to keep a rule or the cuisine limit, and never to save waste. Any demand above 0 counts as a
serving, however small it is.

With a `keeps_weeks` of 3, a case bought for week 1 may be used in weeks 1 to 3. It's 1 by default.
`stock` is what's on hand at the start. `{"amount": 4.5, "weeks_left": 2}` may be used in weeks 1
and 2, and `weeks_left` is from 1 to `keeps_weeks`. A perishable is waste if it's left after its last
good week, or after the season. Anything else keeps forever and is never waste, so it has no
`keeps_weeks`, and its stock has only an `amount`.

When you can't get an ingredient, give it `"available": false`. Every recipe with an amount of it
above 0 is then off the unannounced menus, in the old rotation too. Stock of it doesn't keep a recipe
on, and is carried and wasted like any other. The report has a note for each such recipe, which names
the first ingredient that it lacks, in the order of `ingredients`:

    Note: Spanakopita is off the menus, as feta isn't available.

An announced week keeps such a recipe. It counts toward that week's size, diets and cuisines, and is
priced and bought for as usual, stock first. Each has a note, after those above:

    Note: 1 March is announced, so it keeps Spanakopita and still needs feta.

The season is refused with exit code 1 if too few recipes remain, overall or for a diet.

Amounts have up to three decimal places and prices two, and both go up to a million. Orders go up to
100 million, and demand to 1000%.

## The old module
legacy/kitchen.py is a **stand-in**, since the real module didn't come with the spec. To use the real
one, list it in requirements.txt and call it from src/legacy.py. The old module buys for one week at
a time, and that file carries the leftovers between weeks. Both run in a sandbox, with no access to
your files or the network. The search steers by its own estimate of waste (src/estimate.stet), and a
test fails if that ever differs from Python's figure.

## What's proved
The proofs hold whatever Python and the searches return, but they all stop at the same places:
- Every amount and cost is Python's, and its arithmetic is only tested. So it isn't proved that the
  waste is the true waste, or that the purchase list buys what the menus need.
- They start from the decoded file, and end before the plan is turned into text or CSV.
- Nothing is proved about how the searches work, or that they save anything.

**The menus** always keep these rules:
- Every week has exactly the required number of recipes, all different, and meets each dietary
  minimum.
- No recipe returns sooner than allowed, and announced weeks are unchanged.
- No unannounced week has a recipe that uses an ingredient which isn't available.

**If the old rotation keeps those rules too,** it's *valid*, and the following hold. If it doesn't, as
in examples/spring.json, none of them is promised, and the report has a note that it breaks a rule.
- The season gets menus, unless Python fails or gives an answer that doesn't fit the season. If a
  search returns menus that break a rule, the ones that it started from are kept.
- The new menus' total cost of waste is no higher.
- If the rotation's unannounced weeks are within the cuisine limit, the new ones are too, and
  each recipe has exactly as many servings as before. Closed weeks don't count.
- If they're over the limit, no unannounced week has more of one cuisine than the worst of them had.

**The purchase list** is the one that Python gave for the new menus. It's refused only if Python
fails or says that a figure is too large, or if the list doesn't fit the season or breaks one of these:
- For every ingredient and week, what was on hand plus what's bought equals what's needed, wasted and
  carried.
- No week starts with more of a perishable than the stock and earlier cases that are still good, and
  none is carried out of the season.
- Each ingredient's waste adds up to Python's figure for those menus, in amount and in cost.
- An ingredient that isn't available is bought only for an announced week that needs it.

The rules on menus, cost, variety and the list are **checked each time** that menus or a list are made.
What's proved is that the checks are right, and that nothing can skip them.

**Also proved:**
- A season that's refused for too few recipes, too high a minimum or an announced week has no menus
  that keep the rules. One that's refused with "found no menus" may have some.
- A recipe is off the menus exactly when the file gives it an amount above 0 of an ingredient that
  isn't available.
- The old rotation is the one that Python gave when asked for a rotation of the remaining recipes, and
  it has one that's off the menus only in a week that announced it.
- The waste table has a row for each perishable, with Python's figures for the old rotation and for
  the new menus. Each total cost is the sum of its rows.
- The week size, the wait, the diets, the announced weeks, each week's demand and
  `weeks_since_served` reach the planner as the file gives them. Apart from the help, only that
  plan's report or list is printed.
- The check of an ingredient's `keeps_weeks` and `weeks_left` accepts exactly what "The season's file"
  allows. That a failed check refuses the file, and that shelf lives and stock reach the planner, is
  only tested.

## What's only tested
Run the scripts with `stet test --thorough --scripts`. Without `--thorough` they get a development
build, whose warnings about long searches fail their check that standard error is empty.

- All of the Python, including its rotation and its figures: what a menu needs, that the fewest cases
  are bought, what they cost, that nothing is thrown away early, and the report's count of shelf
  lives and stock. test/model.py works all that out for itself. The scripts use it to check the
  printed menus, table, notes and lists on whole years and on 600 small, odd seasons. Its
  `old_rotation`, and the expected rotations in src/legacy.tests, describe the stand-in, so they have
  to change with it.
- That two runs with the same file and effort make the same plan, so that a list matches a report.
- That switching an ingredient off gives the same list as deleting its recipes from the file, and
  that `"available": true` changes nothing. Both are tried on one season, which doesn't announce them.
- That a panic in a search leaves the valid menus in hand, and that a call to Python counts as failed
  only if it raises an exception, crashes or answers out of range. If the search that mends an
  *invalid* rotation panicked, the command would stop, since it has no menus to fall back on.
- Decoding the JSON, refusing a bad file, and reading the orders, the amounts, the cuisines and their
  limit, and the ingredients, apart from whether they're available.
- Turning the plan into text or CSV, including the Saved column and the notes, and the messages and
  exit codes.
- That a rotation that's over the cuisine limit is spread out where it can be, and that saving waste doesn't
  add to the season's total excess.
- That with a valid old rotation, no unannounced week stays over the cuisine limit where a single
  replacement would lessen it and waste no more than that rotation. The tests try every replacement.
- That the price of an ingredient with no stock, which no unannounced week could use, doesn't change the
  menus.
- That a rotation which is invalid, or over the cuisine limit, loses few of its servings, whether to a
  closed week or to another recipe. It needn't lose the fewest.
- That the search finds menus when the old rotation is invalid, and saves much. It's compared with
  trying everything on small seasons, and with every order of a cycle of whole menus. It needn't find
  the least waste at any size, and it can miss menus that exist if announced weeks are scattered
  through a season with only a recipe or two to spare, overall or for a diet.
