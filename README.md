# Menus that share ingredients

A meal kit company buys herbs and cream by the case, and throws most of a case away when only one
recipe in a week uses it. This command plans a season's weekly menus so that less is thrown away.

It starts from the *old rotation*, which is the menus that the company's old Python module picks by
popularity. It then exchanges recipes among the weeks, so that those which share an ingredient are
served together, or while the leftovers keep. It prints the new menus and compares their waste with
the old rotation's, or it prints what to buy for them. The old module still does the purchasing
arithmetic for both sets of menus.

## Running it
Building it needs Stet, Python 3.11 or later and a C compiler. From the project's folder, run
`stet build`, and then give the program a season's file:

    $ tmp/main examples/small.json
    1 March
      Pesto pasta          Italian  vegetarian
      Basil beef           Thai

    8 March
      Chicken korma        Indian
      Mushroom stroganoff  Russian  vegetarian

    Waste  Old rotation   Cost  These menus  Cost  Saved
    basil       1,016 g  24.38         40 g  0.96  23.42
    cream       12.75 l  57.38       0.39 l  1.76  55.62
    Total                81.76               2.72  79.04

Here the two basil dishes now share one case, and so do the two with cream, which saves 79.04. For a
season of real size, try examples/spring.json. If you move the program, keep the folder main.foreign
beside it.

Notes below the table point out anything unusual: a recipe that can't be cooked, a rule that the old
rotation breaks, a recipe that's served more or less often than before, or a week with too many
recipes of one cuisine.

`--purchases` prints what to buy for those menus, as CSV, in place of the report. Give it the same
file and effort as the report.

    $ tmp/main --purchases examples/small.json
    week,ingredient,unit,needed,cases,cost,wasted,waste_cost,carried
    1 March,basil,g,960,1,24.00,40,0.96,0
    1 March,rice,kg,4.5,1,40.00,0,0.00,20.5
    8 March,cream,l,11.61,1,54.00,0.39,1.76,0
    8 March,rice,kg,14.25,0,0.00,0,0.00,6.25

Rows go by week, then by the file's order of ingredients, and one whose figures are all zero is left
out. `cost` is the price of the cases bought, and `carried` is what's on hand after the week. Names
and units are as given, and are quoted if they have a comma, a quotation mark or a line break.

`--effort N` sets how many moves the search tries for each place on a menu, which is 20000 by
default. More effort takes longer, and may find less waste.

| Exit code | Meaning |
|-|-|
| 1 | The rules can't be kept, or the search found no way to keep them. The message says which |
| 2 | The command line or the file is wrong, main.foreign is missing, or a figure in the purchase list would be over a million million |
| 3 | The output couldn't be written |
| 4 | The Python module failed, crashed or gave an answer that doesn't fit the season |
| 101 | A bug stopped the command |

## How the menus are chosen
A week is *announced* if the season's file fixes its menu, and *unannounced* if the menu is left to
the program. A recipe is *off the menus* if it uses an ingredient that isn't available, and the others
*remain*. The new menus always keep these **rules**:
- Every week has exactly the required number of recipes, all different, and meets each dietary
  minimum.
- No recipe returns sooner than allowed, and announced weeks are unchanged.
- No unannounced week has a recipe that's off the menus.

The old rotation is *valid* if it keeps those rules too. The new menus then waste no more than it
does. If it's invalid, as in examples/spring.json, the program first mends it, and the new menus may
waste more.

The *cuisine limit* is the most recipes of one cuisine that a week should have. It's a preference,
and a rotation that goes over it can still be valid. The limit is kept wherever the search can keep
it, but it gives way to the rules, and to wasting no more than a valid rotation.

A week's *excess* is the number of its recipes that are beyond the limit, added up over the cuisines.
If the rotation is valid, no unannounced week stays over the limit when replacing one of its recipes,
by one that has expected orders, would lessen the excess, keep every rule and waste no more than the
rotation.

A week with no demand is *closed*, whether it's announced or not. It has a full menu that keeps every
rule, waits included. A *serving* is a recipe on the menu of a week that isn't closed, however small
that week's demand is. A recipe loses a serving, to another recipe or to a closed week, only to keep a
rule or the cuisine limit, and never to save waste.

## The season's file
The file is JSON, like those in examples/. Fields in brackets are optional.

| Field | Meaning |
|-|-|
| `recipes_per_week` | The size of each menu |
| `repeat_after_weeks` | With 4, a recipe of week 1 may return in week 5 |
| [`diet_minimums`] | The fewest recipes a week for each diet |
| [`max_per_cuisine`] | The cuisine limit |
| `ingredients` | Each has a `name`, `unit`, `case_size`, `case_price`, [`perishable`] and [`available`], which are both true by default, [`keeps_weeks`] and [`stock`] |
| `recipes` | Each has a `name`, `cuisine`, [`diets`], `expected_orders` for a week, which is also its popularity, and `uses`, the amount of each ingredient in one order. [`weeks_since_served`] carries the wait over from last season, and is 1 for a recipe of its last week |
| `weeks` | One for each week in a row, with a `name`, [`demand_percent`], which scales the orders and is 0 for a closed week, and [`announced`], its fixed list of recipes |

With a `keeps_weeks` of 3, a case bought for week 1 may be used in weeks 1 to 3. It's 1 by default.
`stock` is what's on hand at the start. `{"amount": 4.5, "weeks_left": 2}` may be used in weeks 1
and 2, and `weeks_left` is from 1 to `keeps_weeks`. A perishable is waste if it's left after its last
good week, or after the season. Anything else keeps forever and is never waste, so it has no
`keeps_weeks`, and its stock has only an `amount`.

When you can't get an ingredient, give it `"available": false`. Every recipe with an amount of it
above 0 is then off the menus, in the old rotation too. Stock of it doesn't keep a recipe on, and is
carried and wasted like any other. The report has a note for each such recipe, which names the first
ingredient that it lacks, in the order of `ingredients`:

    Note: Spanakopita is off the menus, as feta isn't available.

An announced week keeps such a recipe. It counts toward that week's size, diets and cuisines, and is
priced and bought for as usual, stock first. Each has a note, after those above:

    Note: 1 March is announced, so it keeps Spanakopita and still needs feta.

The season is refused with exit code 1 if too few recipes remain, overall or for a diet.

## Limits
**Time.** These timings are rough, and depend on the machine and the season. At the default effort,
the 13 weeks of examples/spring.json take under a second. A year of 12 recipes a week takes about 7
seconds, and a year of 40 about 35. If every ingredient keeps, 13 weeks of 12 recipes take about 2
seconds, 13 weeks of 40 about 6, and a year of 12 about 15.

**Waste.**
- The least waste isn't promised, for a season of any size or at any effort. The search tries many
  arrangements, and keeps the best that it comes across.
- If the unannounced weeks need a perishable that's hundreds of times dearer than the rest, the search
  takes less care over the others. The price of an ingredient that has no stock, and that no
  unannounced week could use, doesn't change the menus.
- Planning again after any edit to the file can change every unannounced week, and can waste more than
  the earlier plan did. So list a week as announced once customers have seen it.

**Replacements.**
- Replacements ignore popularity, so a dish with no orders can replace a popular one.
- A rotation that's invalid or over the cuisine limit may lose more servings than it has to.

**Refusals.** When the search finds no menus, its message says that more `--effort` might.
- That can be so. The search can miss menus that exist if announced weeks are scattered through a
  season with only a recipe or two to spare, overall or for a diet.
- Diet minimums that can't be met together are refused only after a search, which can take minutes.
  The message advises more effort, which can't help.
- The same advice is given when the recipes that are off the menus and last season's waits together
  leave too few recipes. It can't help there either.

**Numbers.** Amounts have up to three decimal places and prices two, and both go up to a million.
Orders go up to 100 million, and demand to 1000%. A purchase list with a figure over a million million
is refused, though the same season's report is printed.

**Spreadsheets.** A spreadsheet may read a name or a unit in the purchase list as a formula, if it
starts with `=`, `+`, `-` or `@`. They're left as given because the buyer matches orders by them, so
import those columns as text.

## The old module
legacy/kitchen.py is a **stand-in**, since the real module didn't come with the spec. To use the real
one, list it in requirements.txt and call it from src/legacy.py. The old module buys for one week at
a time, and that file carries the leftovers between weeks. Both run in a sandbox, with no access to
your files or the network. The search steers by its own estimate of waste (src/estimate.stet), and a
test fails if that ever differs from Python's figure.

## What's proved
`stet prove` checks the proofs, which cover every season. They hold whatever Python and the searches
return, but they all stop at the same places:
- Every amount and cost is Python's, and its arithmetic is only tested. So it isn't proved that the
  waste is the true waste, or that the purchase list buys what the menus need.
- They start from the decoded file, and end before the plan is turned into text or CSV.
- Nothing is proved about how the searches work, or that they save anything.

**The menus** always keep the rules in "How the menus are chosen".

**If the old rotation is valid,** the following hold too. If it isn't, none of them is promised.
- The season gets menus, unless Python fails or gives an answer that doesn't fit the season. If a
  search returns menus that break a rule, the ones that it started from are kept.
- The new menus' total cost of waste is no higher.
- If the rotation's unannounced weeks are within the cuisine limit, the new ones are too, and
  each recipe has exactly as many servings as before.
- If they're over the limit, no unannounced week has more of one cuisine than the worst of them had.
  The code calls that number the *cuisine ceiling*.

**The purchase list** is the one that Python gave for the new menus. It's refused only if Python
fails or says that a figure is too large, or if the list doesn't fit the season or breaks one of these:
- For every ingredient and week, what was on hand plus what's bought equals what's needed, wasted and
  carried.
- No week starts with more of a perishable than the stock and earlier cases that are still good, and
  none is carried out of the season.
- Each ingredient's waste adds up to Python's figure for those menus, in amount and in cost.
- An ingredient that isn't available is bought only for an announced week that needs it.

The rules on menus, cost, variety and the list are **checked each time** that menus or a list are made.
What's proved is that the checks are right, and that nothing can skip them.

**Also proved:**
- A season that's refused for too few recipes, too high a minimum or an announced week has no menus
  that keep the rules. One that's refused with "found no menus" may have some.
- A recipe is off the menus exactly when the file gives it an amount above 0 of an ingredient that
  isn't available.
- The old rotation is the one that Python gave when asked for a rotation of the remaining recipes, and
  it has one that's off the menus only in a week that announced it.
- The waste table has a row for each perishable, with Python's figures for the old rotation and for
  the new menus. Each total cost is the sum of its rows.
- The week size, the wait, the diets, the announced weeks, each week's demand and
  `weeks_since_served` reach the planner as the file gives them. Apart from the help, only that
  plan's report or list is printed.
- The check of an ingredient's `keeps_weeks` and `weeks_left` accepts exactly what "The season's file"
  allows. That a failed check refuses the file, and that shelf lives and stock reach the planner, is
  only tested.

## What's only tested
`stet test --thorough --scripts` runs the tests in src/, and the scripts in test/ that try the built
program. Without `--thorough` the scripts get a development build, whose warnings about long searches
fail their check that standard error is empty.

These things are tested, and aren't proved:
- All of the Python, including its rotation and its figures: what a menu needs, that the fewest cases
  are bought, what they cost, that nothing is thrown away early, and the report's count of shelf
  lives and stock. test/model.py works all that out for itself. The scripts use it to check the
  printed menus, table, notes and lists on whole years and on 600 small, odd seasons. Its
  `old_rotation`, and the expected rotations in src/legacy.tests, describe the stand-in, so they have
  to change with it.
- That two runs with the same file and effort make the same plan, so that a list matches a report.
- That switching an ingredient off gives the same list as deleting its recipes from the file, and
  that `"available": true` changes nothing. Both are tried on one season, which doesn't announce them.
- That a panic in a search leaves the valid menus in hand, and that a call to Python counts as failed
  only if it raises an exception, crashes or answers out of range. If the search that mends an
  invalid rotation panicked, the command would stop, since it has no menus to fall back on.
- Decoding the JSON, refusing a bad file, and reading the orders, the amounts, the cuisines and their
  limit, and the ingredients, apart from whether they're available.
- Turning the plan into text or CSV, including the Saved column and the notes, and the messages and
  exit codes.
- That a rotation's excess is mended where it can be, and that saving waste doesn't add to the
  season's total excess.
- That with a valid old rotation, no unannounced week stays over the cuisine limit where a single
  replacement would lessen its excess and waste no more than that rotation. The tests try every
  replacement.
- That the price of an ingredient with no stock, which no unannounced week could use, doesn't change
  the menus.
- That a rotation which is invalid, or over the cuisine limit, loses few of its servings, whether to a
  closed week or to another recipe.
- That the search finds menus when the old rotation is invalid, and saves much. It's compared with
  trying everything on small seasons, and with every order of a cycle of whole menus.
