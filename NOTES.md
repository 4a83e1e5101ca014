# Notes

## Open questions
- **Where is the old Python module?** It didn't come with the spec, so legacy/kitchen.py is a
  stand-in, written from the spec's one sentence about it. The comparison is with that stand-in until
  the real module takes its place.
- **Is the rule on cuisine a promise or a preference?** The spec balances it against leftovers, and
  leaves it out of its promises. So it's a preference: it's kept wherever the search can keep it, but
  it gives way to the promises below. An old rotation that breaks only this rule is still *valid*.
- **What if an announced week itself breaks a rule?** Two promises then conflict, so the season is
  refused, and the message names the week.

## Rules that must always hold
1. Every week has exactly the required number of recipes, all different.
2. Every week meets each dietary minimum.
3. No recipe returns sooner than allowed.
4. An announced week never changes.
5. If the old rotation keeps rules 1 to 4, we get menus, and their waste costs no more than its does.
6. Saving waste never costs variety: a recipe is served as often as in the old rotation, unless it
   has to be replaced to keep a rule on diet, repetition or cuisine.
