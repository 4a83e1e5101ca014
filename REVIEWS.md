# Reviews

## 2027-01-09, of d1576d9
Tried on the built program:
- About 1,100 small seasons with stock, shelf lives and ingredients switched off, against every
  possible set of menus. None was wrongly refused, broke a rule or had a wrong figure. Four wasted
  more than another order of the same servings would, which led to the bug below.
- 500 tight seasons of 13 or 26 weeks, built from known menus, with up to six diets, last season's
  waits and announced weeks. All got menus that keep the rules.
- examples/spring.json with each ingredient off in turn, a catalog of 20,000 recipes, and years of 12
  and 40 recipes a week. Times were close to README.md's.
- Repeated keys, nulls, extreme numbers, odd names in the report and the CSV, a file that's cut short,
  doubled, linked, piped or replaced during a run, and four runs at once.
- Killing Python during a search. Its worker is started again, and the run finishes. If the process
  that starts it is killed too, nothing is printed, and the exit code is 101 and not 4.

### Bug: stock is thrown away where reordering the weeks would use all of it

    {"recipes_per_week": 2, "repeat_after_weeks": 2, "max_per_cuisine": 1,
     "diet_minimums": {"vegetarian": 1},
     "ingredients": [{"name": "cream", "unit": "l", "case_size": 12, "case_price": 54,
                      "stock": {"amount": 12, "weeks_left": 1}}],
     "recipes": [
      {"name": "Pesto pasta", "cuisine": "Italian", "diets": ["vegetarian"], "expected_orders": 60, "uses": {}},
      {"name": "Chicken tikka", "cuisine": "Indian", "expected_orders": 50, "uses": {}},
      {"name": "Paneer korma", "cuisine": "Indian", "diets": ["vegetarian"], "expected_orders": 40, "uses": {"cream": 0.15}},
      {"name": "Carbonara", "cuisine": "Italian", "expected_orders": 30, "uses": {"cream": 0.2}}],
     "weeks": [{"name": "w1"}, {"name": "w2"}, {"name": "w3"}, {"name": "w4"}]}

**The right answer** is Paneer korma and Carbonara in w1 and w3, and the other two in w2 and w4, which
wastes nothing. These servings have only two orders that keep every rule, and that's one of them. The
program itself prices it at 0.00 if w1 is announced that way. NOTES.md says that stock is used up by
moving recipes to earlier weeks, and README.md excuses only large seasons from finding the least waste.

**The program** prints the old rotation, with waste of 54.00 and 0.00 saved. Its list throws away 12 l
of cream in w1, and buys 12 l in w2. The waste is the same with `--effort 10000000`, with 20 more
unpopular recipes to spare, and with 12 weeks. With two weeks it finds the right answer. No rule is
broken, and the figures are right for the menus that it prints.

### For the owner to decide
1. **Should a dish that nobody orders replace a popular one?** In examples/small.json, set
   `max_per_cuisine` to 1, make Chicken korma and Basil beef Italian, and add a French recipe, Tripe,
   with 0 expected orders and no uses. Tripe takes the place of Chicken korma, which has 50 orders
   and leaves the season. The table shows 27.00 saved, all of it from not selling korma. Notes name
   both changes, and NOTES.md says that replacements ignore popularity.
2. **Should the switch work once a week with that ingredient has been announced?** Switching feta off
   in examples/spring.json refuses the whole season, since its first week has Spanakopita. That would
   be so even after the week was served, so planning again in mid-season means taking past weeks out
   of the file and entering the waits and stock by hand. This is NOTES.md's open question.
3. **Should a refusal mention the recipes that are off when last season's waits are part of the
   cause?** In the ticket's first case, give Pesto pasta and Mushroom stroganoff a
   `weeks_since_served` of 1. With feta it gets menus. Without, no vegetarian recipe is left for the
   first week, but the message is "found no menus that keep the rules, though more --effort might.
   In the closest, 1 March has 0 vegetarian of the 1 required". It doesn't say that any recipe is
   off, and no effort can help.
4. **Should minimums that can't be met together be refused at once?** With 40 a week, of which 20
   must be vegetarian and 21 meat, and no recipe that's both, a year took 85 seconds to be refused,
   with the same advice to try more effort. A year of 12 took 20 seconds.

## 2027-01-09, a second review, of 3be5b4a
The code is the same as in the review above, so its bug and questions stand. Tried on the built
program:
- The cuisine limit, on 900 small seasons against every possible set of menus. Of the 373 whose old
  rotation was valid but over the limit, 64 stayed over it without need, which is the bug below.
  About 3,200 more such seasons were checked against every order of the same servings. One stayed over
  the limit, and two had a serving replaced, where exchanges would do. NOTES.md allows the latter.
- Planning again after announcing the program's own menus: a week at a time, on about 400 seasons,
  and in scattered weeks, on 240 seasons of up to a year with few recipes to spare. None was refused.
- Years of 12 and 40 recipes a week, with shelf lives and cuisine limits that can't be kept. The
  slowest took 66 seconds.
- A closed week, and an unused ingredient that's far dearer than the rest. In examples/spring.json,
  that makes no clear difference up to 10,000 a case, and at 50,000 the waste is a quarter higher.
- Starting it by a link, from PATH, with an empty environment, with Python's variables and stray
  modules, and with closed streams. Files with a byte-order mark, CRLF, UTF-16 or Latin-1, and other
  ways of writing numbers. Each was handled, or refused with a clear message.

### Bug: the cuisine limit is given up where keeping it would waste less

    {"recipes_per_week": 2, "repeat_after_weeks": 2, "max_per_cuisine": 1,
     "ingredients": [{"name": "basil", "unit": "g", "case_size": 1000, "case_price": 24},
                     {"name": "cream", "unit": "l", "case_size": 12, "case_price": 54}],
     "recipes": [
      {"name": "Pesto pasta", "cuisine": "Italian", "expected_orders": 60, "uses": {"basil": 10}},
      {"name": "Carbonara", "cuisine": "Italian", "expected_orders": 50, "uses": {}},
      {"name": "Chicken korma", "cuisine": "Indian", "expected_orders": 30, "uses": {"cream": 0.12}},
      {"name": "Basil beef", "cuisine": "Thai", "expected_orders": 40, "uses": {"basil": 10}}],
     "weeks": [{"name": "w1"}]}

**The right answer** is Pesto pasta and Basil beef, which keeps the limit and wastes nothing. README.md
says that the limit gives way to the other rules, and to wasting no more than a valid old rotation,
and neither is in its way here. NOTES.md lets the search pick a replacement without regard to waste,
but says that the limit is kept wherever the search can keep it. It can: the program gives the right
answer if the last two recipes change places in the file, or if Chicken korma is deleted.

**The program** prints Pesto pasta and Carbonara, with waste of 9.60, 0.00 saved, and "w1 has 2 Italian
recipes, over the limit of 1". It's the same with `--effort 10000000`. The figures are right, and no
rule that must always hold is broken.

**It happens in ordinary use,** mostly when one week is left open. Plan examples/spring.json, announce
its first 12 weeks as they were printed, and plan it again. The last week now has 3 Greek recipes
against a limit of 2, and the waste is 2,781.12, at each effort tried up to 10000000. The first run's
last week keeps the limit and wastes 2,613.86. Nine single replacements keep it and waste less too,
such as Tarragon chicken for Spanakopita, at 2,653.10. In 400 variations of that season with one to
three open weeks, 190 had a valid rotation over the limit, and at least 29 stayed over it without need.

### For the owner to decide
1. **Should a week with no demand count as serving a dish?** In examples/small.json, give 8 March a
   `demand_percent` of 0, as for a holiday. Chicken korma, which the old rotation sells in 1 March, is
   moved to the closed week, so nobody can order it all season. The table counts 27.00 of cream as
   saved, and there's no note. With the first four weeks of examples/spring.json and the second one
   closed, five dishes that the old rotation sells are on offer only in the closed week.
2. **Should planning again be able to give more waste than the plan in hand?** Announce the first 11
   weeks of examples/spring.json as they were printed. The last two change, and the waste rises from
   2,613.86 to 2,686.12, though the earlier menus still keep every rule. NOTES.md says that any edit
   may change the open weeks. The report shows 416.01 saved, so only someone who kept the earlier
   report would see the loss.
