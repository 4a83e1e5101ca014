# Notes
README.md explains the words that are used here.

## Rules that must always hold
1. Every week has exactly the required number of recipes, all different.
2. Every week meets each dietary minimum.
3. No recipe returns sooner than allowed, whether before or after an announced week.
4. An announced week never changes.
5. No unannounced week has a recipe that uses an ingredient which isn't available, or buys a case of
   it. The old rotation's unannounced weeks are drawn from the remaining recipes too.
6. If the old rotation is valid, the season gets menus, and their waste costs no more than its does.
   Both are priced with shelf lives, from the same stock, and with their announced weeks. Only a
   failure of the Python module, which has to price them, can prevent that.
7. Saving waste never costs variety. If the old rotation is valid and its unannounced weeks are within
   the cuisine limit, the new ones are too, and each recipe has exactly as many servings. If it's valid
   but they're over the limit, no unannounced week has more of one cuisine than the worst of them had.
   A recipe loses a serving to a closed week only to keep a rule or the limit.
8. If the old rotation is valid, no unannounced week stays over the cuisine limit if replacing one of
   its recipes, by one that has expected orders, would lessen its excess, keep every rule and waste no
   more than the old rotation.
9. The purchase list balances. For every ingredient and week, what was on hand plus what's bought
   equals what's needed, wasted and carried, and nothing is used past its last good week.
10. The same file and effort give the same menus. So the purchase list is for the menus that the report
    shows, and its waste adds up to the report's.

## Other rules
**The file**
- Names, cuisines and diets are matched without regard to case or to spaces at their ends. Two
  recipes, ingredients, weeks or diet minimums can't share a name.
- One diet doesn't imply another, so a vegan recipe has to list "vegetarian" too.
- An unknown field is refused, so that a misspelled rule isn't ignored. A mistake in a recipe is
  refused even if that recipe is off the menus.

**The menus**
- A closed week is held to the cuisine limit, and its menu may differ from the old rotation's with no
  note.
- An announced week is printed in its announced order, and any other in the order of the recipes.
  The old rotation may list an announced week in any order, and still be valid.
- Recipes move to earlier weeks, alone or together, to use up stock.
- A replacement is picked for the rules and the cuisine limit alone. Only for rule 8 is it the least
  wasteful one.

**Buying and waste**
- A recipe's orders don't depend on what else is on the menu. Part of an order counts as a whole one.
- Each week uses what's on hand first, and buys the fewest whole cases that cover the rest. Nothing is
  bought ahead.
- What's left ages whether or not it's needed. It's listed as waste in its last good week, or in the
  season's last week if that comes first.
- Waste, of stock too, is valued at the case price. Each ingredient's is rounded to a cent each week,
  with halves rounded up.

**Notes and refusals**
- A recipe that's off the menus has its note even if nobody is expected to order it, or it wouldn't
  have been served.
- A week that's both announced and closed keeps its note that it "still needs" an ingredient, though
  nothing is bought for it.
- A season whose announced week breaks a rule is refused, and the message names the week.
- A refusal for too few recipes counts only those that remain, in what's needed and in what there is.
  If they're too few for a diet, and none of those that are off the menus would suit it, it says so.

**Failures**
- It's a failure of the Python module if it wastes what isn't perishable, or if its rotation or its
  purchase list breaks rule 5, 9 or 10. After any failure of it, no menus or list are printed, even if
  it had already priced a valid old rotation.
- If a bug makes a search crash or break a rule while valid menus are in hand, those menus are kept,
  with a warning on standard error, and the exit code is still 0.
