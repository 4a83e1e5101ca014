"""The spec, worked out independently, for the scripts that check what the built program prints.

Nothing here comes from the program or from the old module, so it can't share their mistakes.
"""
import csv
import itertools
import json
import math
import os
import random
import re
import subprocess
from collections import Counter, namedtuple
from fractions import Fraction
from pathlib import Path

PROGRAM = os.environ["PROGRAM"]
SPRING = Path(__file__).resolve().parent.parent / "examples" / "spring.json"

Entry = namedtuple("Entry", "needed cases cost wasted waste_cost carried")


def made_up(weeks, per_week, wait, recipes, diet_minimums):
    rng = random.Random(1)
    ingredients = [
        {"name": f"herb {n}", "unit": "g", "case_size": rng.randrange(2000, 9000),
         "case_price": rng.randrange(20, 200)}
        for n in range(80)
    ]
    return {
        "recipes_per_week": per_week,
        "repeat_after_weeks": wait,
        "diet_minimums": diet_minimums,
        "ingredients": ingredients,
        "recipes": [
            {"name": f"dish {n}", "cuisine": f"cuisine {n % 8}",
             "diets": ["vegetarian"] if n % 3 == 0 else [],
             "expected_orders": rng.randrange(50, 400),
             "uses": {each["name"]: rng.randrange(1, 30) for each in rng.sample(ingredients, 5)}}
            for n in range(recipes)
        ],
        "weeks": [{"name": f"week {n}", "demand_percent": rng.randrange(80, 120)} for n in range(weeks)],
    }


def cells(line):
    return re.split(r"\s\s+", line.strip())


def number(cell):
    return Fraction(cell.split()[0].replace(",", ""))


def recipes_by_name(season):
    return {recipe["name"]: recipe for recipe in season["recipes"]}


def off_the_menus(season):
    """The first ingredient that each recipe lacks, by the names of those that lack any."""
    lacking = {}
    for recipe in season["recipes"]:
        for each in season["ingredients"]:
            if not each.get("available", True) and recipe["uses"].get(each["name"], 0) != 0:
                lacking.setdefault(recipe["name"], each["name"])
    return lacking


def weeks_on_menu(season, menus, recipe):
    """The weeks whose menus have a recipe, closed or not. Last season's are negative."""
    earlier = [-recipe["weeks_since_served"]] if "weeks_since_served" in recipe else []
    return earlier + [position for position, menu in enumerate(menus) if recipe["name"] in menu]


def old_rotation(season):
    """The stand-in's rotation. This has to change when the real module takes its place."""
    wait = season["repeat_after_weeks"]
    announced = [week.get("announced", []) for week in season["weeks"]]
    off = off_the_menus(season)
    menus = []
    for position, week in enumerate(season["weeks"]):
        ready, unready = [], []
        for order, recipe in enumerate(season["recipes"]):
            if recipe["name"] in off:
                continue
            rest = position - max(weeks_on_menu(season, menus, recipe), default=-wait)
            is_promised = any(recipe["name"] in menu for menu in announced[position + 1:position + wait])
            queue = ready if rest >= wait and not is_promised else unready
            queue.append((-rest * recipe["expected_orders"], order, recipe["name"]))
        ranked = [name for _, _, name in sorted(ready) + sorted(unready)]
        menus.append(week.get("announced", ranked[:season["recipes_per_week"]]))
    return menus


def following(last_season):
    """The same season again, with the waits that the last one's rotation left."""
    menus = old_rotation(last_season)
    recipes = []
    for recipe in last_season["recipes"]:
        weeks = weeks_on_menu(last_season, menus, recipe)
        recipes.append(recipe | ({"weeks_since_served": len(menus) - weeks[-1]} if weeks else {}))
    return last_season | {"recipes": recipes}


def breaches(season, menus):
    recipes = recipes_by_name(season)
    off = off_the_menus(season)
    found = []
    for week, menu in zip(season["weeks"], menus, strict=True):
        if not len(menu) == len(set(menu)) == season["recipes_per_week"]:
            found.append((week["name"], "size"))
        if menu != week.get("announced", menu):
            found.append((week["name"], "announced"))
        if "announced" not in week and any(name in off for name in menu):
            found.append((week["name"], "off the menus"))
        for diet, minimum in season["diet_minimums"].items():
            if sum(diet in recipes[name].get("diets", []) for name in menu) < minimum:
                found.append((week["name"], diet))
    for recipe in season["recipes"]:
        weeks = weeks_on_menu(season, menus, recipe)
        if any(b - a < season["repeat_after_weeks"] for a, b in zip(weeks, weeks[1:])):
            found.append((recipe["name"], "too soon"))
    return found


def cuisine_notes(season, menus):
    recipes = recipes_by_name(season)
    limit = season.get("max_per_cuisine", math.inf)
    return [
        f"Note: {week['name']} has {count} {cuisine} recipes, over the limit of {limit}."
        for week, menu in zip(season["weeks"], menus)
        for cuisine, count in Counter(recipes[name]["cuisine"] for name in menu).items()
        if count > limit
    ]


def most_alike(season, menus):
    """The most recipes of one cuisine in an unannounced week."""
    recipes = recipes_by_name(season)
    return max(
        (count for week, menu in zip(season["weeks"], menus) if "announced" not in week
         for count in Counter(recipes[name]["cuisine"] for name in menu).values()),
        default=0,
    )


def servings(season, menus):
    """How many servings each recipe has. A closed week has none."""
    return Counter(
        name for week, menu in zip(season["weeks"], menus) if week.get("demand_percent", 100) > 0 for name in menu
    )


def serving_notes(season, rotation, menus):
    before, after = servings(season, rotation), servings(season, menus)
    return [
        f"Note: {name} is served in {after[name]} week{'' if after[name] == 1 else 's'},"
        f" against {before[name]} in the old rotation."
        for name in before | after
        if before[name] != after[name]
    ]


def ledger(season, menus, ingredient):
    """An Entry for each week. Every delivery is kept apart, with its own last good week."""
    recipes = recipes_by_name(season)
    size, price = ingredient["case_size"], ingredient["case_price"]
    is_perishable = ingredient.get("perishable", True)
    stock = ingredient.get("stock", {"amount": 0})
    lots = {stock.get("weeks_left", 0): stock["amount"]}
    entries = []
    for today, (week, menu) in enumerate(zip(season["weeks"], menus), start=1):
        demand = Fraction(week.get("demand_percent", 100), 100)
        needed = sum(
            math.ceil(recipes[name]["expected_orders"] * demand)
            * recipes[name]["uses"].get(ingredient["name"], 0)
            for name in menu
        )
        cases = math.ceil(Fraction(max(needed - sum(lots.values()), 0), size))
        last_good = today + ingredient.get("keeps_weeks", 1) - 1
        lots[last_good] = lots.get(last_good, 0) + cases * size
        lacking = needed
        for last_good in sorted(lots):
            used = min(lacking, lots[last_good])
            lots[last_good] -= used
            lacking -= used
        spoiled = [last_good for last_good in lots if last_good <= today or today == len(menus)]
        wasted = sum(lots.pop(last_good) for last_good in spoiled if is_perishable)
        cents = math.floor(Fraction(100 * wasted * price, size) + Fraction(1, 2))
        entries.append(Entry(needed, cases, cases * price, wasted, Fraction(cents, 100), sum(lots.values())))
    return entries


def waste(season, menus, ingredient):
    entries = ledger(season, menus, ingredient)
    return sum(entry.wasted for entry in entries), sum(entry.waste_cost for entry in entries)


def excess(season, menu):
    """How many of a menu's recipes are beyond their cuisine's limit."""
    recipes = recipes_by_name(season)
    counts = Counter(recipes[name]["cuisine"] for name in menu)
    return sum(max(count - season.get("max_per_cuisine", math.inf), 0) for count in counts.values())


def with_less_excess(season, menus):
    """All the menus that keep the rules, and lessen a week's excess by one replacement that has orders."""
    names = [recipe["name"] for recipe in season["recipes"] if recipe["expected_orders"] > 0]
    for position, menu in enumerate(menus):
        if not excess(season, menu):
            continue
        for removed, added in itertools.product(menu, names):
            changed = [added if name == removed else name for name in menu]
            others = menus[:position] + [changed] + menus[position + 1:]
            if excess(season, changed) < excess(season, menu) and not breaches(season, others):
                yield others


def check_table(season, rotation, menus, lines):
    """Returns the old rotation's total cost of waste, and the saving."""
    *rows, total = [cells(line) for line in lines[1:]]
    perishables = [each for each in season["ingredients"] if each.get("perishable", True)]
    for ingredient, (name, old_amount, old_cost, amount, cost, saved) in zip(perishables, rows, strict=True):
        assert name == ingredient["name"]
        assert (number(old_amount), number(old_cost)) == waste(season, rotation, ingredient), name
        assert (number(amount), number(cost)) == waste(season, menus, ingredient), name
        assert number(saved) == number(old_cost) - number(cost), name
    old_total, new_total, saved = map(number, total[1:])
    assert [old_total, new_total, saved] == [sum(number(row[at]) for row in rows) for at in (2, 4, 5)]
    return old_total, saved


def check_output(season, output):
    """Checks all that holds for any season. Returns the menus, the old total and the saving."""
    blocks = [block.splitlines() for block in output.split("\n\n")]
    weeks = len(season["weeks"])
    headings = [week["name"] + " (announced)" * ("announced" in week) for week in season["weeks"]]
    assert [block[0] for block in blocks[:weeks]] == headings
    menus = [[cells(line)[0] for line in block[1:]] for block in blocks[:weeks]]
    assert breaches(season, menus) == []

    rotation = old_rotation(season)
    old_total, saved = check_table(season, rotation, menus, blocks[weeks])
    notes = [line for block in blocks[weeks + 1:] for line in block]
    off = off_the_menus(season)
    for name, ingredient in off.items():
        assert notes.pop(0) == f"Note: {name} is off the menus, as {ingredient} isn't available."
    for week in season["weeks"]:
        for name in week.get("announced", []):
            if name in off:
                kept = f"keeps {name} and still needs {off[name]}"
                assert notes.pop(0) == f"Note: {week['name']} is announced, so it {kept}."
    if breaches(season, rotation):
        assert notes.pop(0).startswith("Note: The old rotation breaks a rule: ")
    else:
        assert saved >= 0
        limit = season.get("max_per_cuisine", math.inf)
        assert most_alike(season, menus) <= max(most_alike(season, rotation), limit)
        for others in with_less_excess(season, menus):
            assert sum(waste(season, others, each)[1] for each in season["ingredients"]) > old_total, others
        if not cuisine_notes(season, rotation):
            assert servings(season, menus) == servings(season, rotation), "a recipe lost a serving"
            assert cuisine_notes(season, menus) == []
    assert sorted(notes) == sorted(serving_notes(season, rotation, menus) + cuisine_notes(season, menus))
    return menus, old_total, saved


def run(text, *options):
    Path("season.json").write_text(text)
    result = subprocess.run([PROGRAM, *options, "season.json"], capture_output=True, text=True)
    return json.loads(text, parse_float=Fraction), result


def check_purchases(text, menus, *options):
    """Checks that the list is for these menus, or is refused as too large. Returns the exit code."""
    season, result = run(text, "--purchases", *options)
    ledgers = [ledger(season, menus, ingredient) for ingredient in season["ingredients"]]
    if any(max(entry) > 10**12 for entries in ledgers for entry in entries):
        assert (result.returncode, result.stdout) == (2, ""), result.stderr
        return 2

    assert (result.returncode, result.stderr) == (0, ""), result.stderr
    header, *rows = csv.reader(result.stdout.splitlines())
    assert header == ["week", "ingredient", "unit", *Entry._fields]
    assert [(*row[:3], *map(Fraction, row[3:])) for row in rows] == [
        (week["name"], ingredient["name"], ingredient["unit"], *entries[position])
        for position, week in enumerate(season["weeks"])
        for ingredient, entries in zip(season["ingredients"], ledgers)
        if any(entries[position])
    ]
    unavailable = [each["name"] for each in season["ingredients"] if not each.get("available", True)]
    announced = [week["name"] for week in season["weeks"] if "announced" in week]
    assert all(row[4] == "0" for row in rows if row[1] in unavailable and row[0] not in announced)
    amount, money = r"\d+(\.\d*[1-9])?", r"\d+\.\d\d"
    for row in rows:
        assert re.fullmatch(rf"{amount},\d+,{money},{amount},{money},{amount}", ",".join(row[3:])), row
    return 0


def check(text, is_rotation_valid, least_saving, *options):
    season, result = run(text, *options)
    assert (result.returncode, result.stderr) == (0, ""), result.stderr
    menus, old_total, saved = check_output(season, result.stdout)
    assert cuisine_notes(season, menus) == []
    assert (breaches(season, old_rotation(season)) == []) == is_rotation_valid
    assert saved >= least_saving * old_total, (saved, old_total)
    return result.stdout


def odd_season(rng):
    """A small season with ties, zeros, extremes, and rules that it may not be able to keep."""
    per_week, weeks = rng.randint(1, 3), rng.randint(1, 7)
    ingredients = [
        {"name": f"herb {n}", "unit": "g", "case_size": rng.choice([0.001, 0.7, 12, 999.999, 10**6]),
         "case_price": rng.choice([0, 0.01, 24.99, 10**6]), "perishable": rng.random() < 0.8}
        for n in range(rng.randint(0, 4))
    ]
    recipes = [
        {"name": f"dish {n}", "cuisine": f"cuisine {rng.randrange(4)}",
         "diets": ["vegetarian"] * (rng.random() < 0.7),
         "expected_orders": rng.choice([0, 1, 50, 50, 73, 10**8]),
         "uses": {each["name"]: rng.choice([0, 0.001, 0.35, 7, 10**6]) for each in ingredients if rng.random() < 0.6}}
        | ({"weeks_since_served": rng.choice([1, 2, 3, 2**63 - 1])} if rng.random() < 0.3 else {})
        for n in range(rng.randint(per_week, 14))
    ]
    names = [recipe["name"] for recipe in recipes]
    return {
        "recipes_per_week": per_week,
        "repeat_after_weeks": rng.choice([1, 2, 2, 3, 2**63 - 1]),
        "max_per_cuisine": rng.randint(1, 2),
        "diet_minimums": {"vegetarian": rng.randint(0, 1)},
        "ingredients": ingredients,
        "recipes": recipes,
        "weeks": [
            {"name": f"week {n}", "demand_percent": rng.choice([0, 33, 100, 100, 1000])}
            | ({"announced": rng.sample(names, per_week)} if rng.random() < 0.15 else {})
            for n in range(weeks)
        ],
    }


def check_odd_seasons(draw):
    """Checks the report and the list of 200 seasons, each drawn by draw(rng)."""
    outcomes, list_outcomes = Counter(), Counter()
    for seed in range(200):
        text = json.dumps(draw(random.Random(seed)))
        season, result = run(text, "--effort", "200")
        try:
            is_rotation_valid = breaches(season, old_rotation(season)) == []
            if result.returncode == 1 and not is_rotation_valid:
                assert result.stdout == ""
            else:
                assert (result.returncode, result.stderr) == (0, ""), result.stderr
                menus = check_output(season, result.stdout)[0]
                list_outcomes[check_purchases(text, menus, "--effort", "200")] += 1
        except AssertionError as error:
            error.add_note(f"odd season {seed}")
            raise
        outcomes[is_rotation_valid, result.returncode] += 1

    # The seasons include valid rotations, mended ones and refusals, and lists that are too large.
    assert len(outcomes) == 3 and min(outcomes.values()) >= 10, outcomes
    assert len(list_outcomes) == 2 and min(list_outcomes.values()) >= 10, list_outcomes
