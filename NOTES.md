# Notes

## Open questions
- **Where is the old Python module?** It didn't come with the spec, so legacy/kitchen.py is a
  stand-in, written from the spec's one sentence about it. The comparison is with that stand-in until
  the real module takes its place.
- **Is the rule on cuisine a promise or a preference?** The spec balances it against leftovers, and
  leaves it out of its promises. So it's a preference: it's kept wherever the search can keep it, but
  it gives way to the promises below. An old rotation that breaks only this rule is still *valid*.
- **What if an announced week itself breaks a rule?** Two promises then conflict, so the season is
  refused, and the message names the week.
- **Should a recipe's replacement be chosen for its waste?** The spec only speaks of exchanges, so a
  replacement is chosen for the rules alone. A cuisine limit is sometimes given up as too wasteful
  where another replacement would have kept it. Choosing for waste would favor dishes with few
  perishables, whatever their popularity.
- **If Python fails after it has priced a valid old rotation, should that rotation be printed?** It
  isn't: the command exits with 4, so that nobody takes the old menus for improved ones. It could
  print them with a warning.
- **Do you plan long seasons with only a recipe or two to spare, and announced weeks scattered
  through them?** The search can miss their menus, and then exits with 1. It did for about half of
  the made-up years of 12 recipes a week that had one to spare. Never missing takes an exact solver.

## Rules that must always hold
1. Every week has exactly the required number of recipes, all different.
2. Every week meets each dietary minimum.
3. No recipe returns sooner than allowed.
4. An announced week never changes.
5. If the old rotation keeps rules 1 to 4, we get menus, and their waste costs no more than its does.
   Only a failure of the Python module, which has to price them, can prevent that.
6. Saving waste never costs variety. If the old rotation keeps every rule, cuisine included, each
   recipe is served exactly as often as in it, and the cuisines stay within their limit. That holds
   for the open weeks even if an announced week is over the limit. If the old rotation is valid but
   over the limit, no open week has more of one cuisine than its most crowded open week had.

## Other rules
- The wait before a return applies on both sides of an announced week.
- Names, cuisines and diets are matched without regard to case or to spaces at their ends. Two
  recipes, ingredients, weeks or diet minimums can't share a name.
- One diet doesn't imply another, so a vegan recipe has to list "vegetarian" too.
- An unknown field in the file is refused, so that a misspelled rule isn't ignored.
- A recipe's orders don't depend on what else is on the menu. Part of an order counts as a whole one.
- The cost of each ingredient's waste is rounded to a cent each week, with halves rounded up.
- If Python gives waste for an ingredient that isn't perishable, that's a failure of the module, and
  no menus are printed. So the table's Total is always the sum of its rows.
- Announced weeks count in both totals of waste.
- An announced week is printed in its announced order, and any other in the order of the recipes.
  The old rotation may list an announced week in any order, and still be valid.
- The search replaces few servings, and not always the fewest. It picks their replacements for the
  rules alone, and not for popularity or waste.
- If a bug makes a search crash or break a rule while valid menus are in hand, those menus are kept,
  with a warning on standard error, and the exit code is still 0.
- The same file and effort give the same menus. Any edit to the file may change every open week, so
  list a week as announced once customers have seen it.
