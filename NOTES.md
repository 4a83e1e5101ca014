# Notes

## Open questions
- **Should a closed week that's announced get the note that it "still needs" an ingredient?** It does
  today, since the note says why a recipe that's off the menus is still printed. Nothing is bought
  for that week.

## Rules that must always hold
1. Every week has exactly the required number of recipes, all different.
2. Every week meets each dietary minimum.
3. No recipe returns sooner than allowed.
4. An announced week never changes.
5. If the old rotation keeps rules 1 to 4, we get menus, and their waste costs no more than its does.
   Both are priced with shelf lives, from the same stock. Only a failure of the Python module, which
   has to price them, can prevent that.
6. Saving waste never costs variety. If the old rotation keeps every rule, cuisine included, each
   recipe is on sale in exactly as many weeks as in it, and the cuisines stay within their limit.
   That holds for the open weeks even if an announced week is over the limit. If the old rotation is
   valid but over the limit, no open week has more of one cuisine than its most crowded open week
   had. A closed week isn't a serving, and a dish loses one to it only to keep a rule or the limit.
7. The purchase list balances. For every ingredient and week, what was on hand plus what's bought
   equals what's needed, wasted and carried, and nothing is used past its last good week.
8. With the same season and effort, the list is for the menus that the report shows, and its waste
   adds up to the report's.
9. No unannounced week serves a recipe that uses an ingredient which isn't available, or buys a case
   of it. The old rotation's unannounced weeks are drawn from the remaining recipes too.
10. If the old rotation is valid, no open week stays over the cuisine limit if replacing one of its
    recipes, by one that has expected orders, would lessen its excess, keep every rule and waste no
    more than the old rotation.

## Other rules
- The cuisine limit is a preference. It's kept wherever the search can keep it, but gives way to
  rules 1 to 5 and 9. An old rotation that breaks only this limit is still *valid*.
- A season whose announced week breaks a rule is refused, and the message names the week.
- If Python fails, nothing is printed, even if it had already priced a valid old rotation.
- The wait before a return applies on both sides of an announced week.
- A closed week's menu may differ from the old rotation's with no note. It's held to the cuisine
  limit like any other.
- Names, cuisines and diets are matched without regard to case or to spaces at their ends. Two
  recipes, ingredients, weeks or diet minimums can't share a name.
- One diet doesn't imply another, so a vegan recipe has to list "vegetarian" too.
- An unknown field in the file is refused, so that a misspelled rule isn't ignored.
- A recipe's orders don't depend on what else is on the menu. Part of an order counts as a whole one.
- The cost of each ingredient's waste is rounded to a cent each week, with halves rounded up.
- If Python gives waste for an ingredient that isn't perishable, that's a failure of the module, and
  no menus are printed. So the table's Total is always the sum of its rows.
- Announced weeks count in both totals of waste.
- Each week, announced or not, uses what's on hand first, and buys the fewest whole cases that cover
  the rest. Nothing is bought ahead.
- What's left ages whether or not it's needed, and is waste in its last good week. In the season's
  last week, every perishable that's left is waste, even if it's still good.
- Wasted stock is valued at the case price, like any other waste.
- Stock is used up by moving recipes to earlier weeks, alone or together. No recipe gains a serving
  for it (rule 6).
- A purchase list with a figure over a million million is refused, though the report isn't.
- A purchase list from Python that breaks rule 7, 8 or 9 is a failure of the module, and so is an
  old rotation with a recipe that's off the menus, in a week that didn't announce it.
- A recipe that's off the menus is still checked for mistakes, and keeps its name. It has its note
  even if nobody is expected to order it, or it wouldn't have been served.
- A refusal for too few recipes counts only those that remain, in what's needed and in what there is.
- If a diet has too few recipes, and none of those that are off the menus would suit it, the message
  says so.
- An announced week is printed in its announced order, and any other in the order of the recipes.
  The old rotation may list an announced week in any order, and still be valid.
- A week's excess is the number of its recipes that are beyond their cuisine's limit, added up over
  the cuisines.
- The search replaces few servings, and not always the fewest. It picks their replacements for the
  rules alone, and not for popularity or waste. Only for rule 10 does it take the least wasteful.
- If a bug makes a search crash or break a rule while valid menus are in hand, those menus are kept,
  with a warning on standard error, and the exit code is still 0.
- The same file and effort give the same menus. Any edit to the file may change every open week, so
  list a week as announced once customers have seen it.
