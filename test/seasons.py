#!/usr/bin/env python3
"""Runs the built program on seasons of real size, and checks what it prints against the spec.

Nothing here comes from the program or from the old module, so it can't share their mistakes.
"""
import json
import math
import os
import random
import re
import subprocess
from fractions import Fraction
from pathlib import Path

PROGRAM = os.environ["PROGRAM"]
SPRING = Path(__file__).resolve().parent.parent / "examples" / "spring.json"


def made_up(weeks, per_week, wait, recipes, diet_minimums):
    rng = random.Random(1)
    ingredients = [
        {"name": f"herb {n}", "unit": "g", "case_size": rng.randrange(2000, 9000),
         "case_price": rng.randrange(20, 200)}
        for n in range(80)
    ]
    return {
        "recipes_per_week": per_week,
        "repeat_after_weeks": wait,
        "diet_minimums": diet_minimums,
        "ingredients": ingredients,
        "recipes": [
            {"name": f"dish {n}", "cuisine": f"cuisine {n % 8}",
             "diets": ["vegetarian"] if n % 3 == 0 else [],
             "expected_orders": rng.randrange(50, 400),
             "uses": {each["name"]: rng.randrange(1, 30) for each in rng.sample(ingredients, 5)}}
            for n in range(recipes)
        ],
        "weeks": [{"name": f"week {n}", "demand_percent": rng.randrange(80, 120)} for n in range(weeks)],
    }


def cells(line):
    return re.split(r"\s\s+", line.strip())


def number(cell):
    return Fraction(cell.split()[0].replace(",", ""))


def check_menus(season, menus):
    recipes = {recipe["name"]: recipe for recipe in season["recipes"]}
    last_served = {}
    for position, (week, menu) in enumerate(zip(season["weeks"], menus, strict=True)):
        assert len(menu) == len(set(menu)) == season["recipes_per_week"], week
        assert menu == week.get("announced", menu), week
        for diet, minimum in season["diet_minimums"].items():
            assert sum(diet in recipes[name].get("diets", []) for name in menu) >= minimum, week
        cuisines = [recipes[name]["cuisine"] for name in menu]
        assert max(map(cuisines.count, cuisines)) <= season.get("max_per_cuisine", len(menu)), week
        for name in menu:
            assert position - last_served.get(name, -math.inf) >= season["repeat_after_weeks"], name
            last_served[name] = position


def waste(season, menus, ingredient):
    recipes = {recipe["name"]: recipe for recipe in season["recipes"]}
    amount = cents = 0
    for week, menu in zip(season["weeks"], menus):
        demand = Fraction(week.get("demand_percent", 100), 100)
        needed = sum(
            math.ceil(recipes[name]["expected_orders"] * demand)
            * recipes[name]["uses"].get(ingredient["name"], 0)
            for name in menu
        )
        left = -needed % ingredient["case_size"]
        amount += left
        cents += math.floor(Fraction(100 * left * ingredient["case_price"], ingredient["case_size"]) + Fraction(1, 2))
    return amount, Fraction(cents, 100)


def check(text, is_rotation_valid, least_saving):
    Path("season.json").write_text(text)
    season = json.loads(text, parse_float=Fraction)
    output = subprocess.run([PROGRAM, "season.json"], check=True, stdout=subprocess.PIPE, text=True).stdout
    blocks = [block.splitlines() for block in output.split("\n\n")]
    weeks = len(season["weeks"])
    menus = [[cells(line)[0] for line in block[1:]] for block in blocks[:weeks]]
    check_menus(season, menus)

    *rows, total = [cells(line) for line in blocks[weeks][1:]]
    perishables = [each for each in season["ingredients"] if each.get("perishable", True)]
    for ingredient, (name, _, old_cost, amount, cost, saved) in zip(perishables, rows, strict=True):
        assert name == ingredient["name"]
        assert (number(amount), number(cost)) == waste(season, menus, ingredient), name
        assert number(saved) == number(old_cost) - number(cost), name
    old_total, new_total, saved = map(number, total[1:])
    assert [old_total, new_total, saved] == [sum(number(row[at]) for row in rows) for at in (2, 4, 5)]

    assert ("The old rotation breaks a rule" not in output) == is_rotation_valid
    assert saved >= least_saving * old_total, total
    return output


spring = SPRING.read_text()
assert check(spring, False, 0.5) == check(spring, False, 0.5), "the same season gave different menus"

# A year, whose old rotation is valid.
check(json.dumps(made_up(52, 12, 6, 200, {})), True, 0.4)

# Years with no recipe to spare, for the wait or the diet.
check(json.dumps(made_up(52, 12, 6, 72, {"vegetarian": 4}) | {"max_per_cuisine": 2}), False, 0)
tight = made_up(52, 6, 4, 24, {"vegetarian": 2})
tight["max_per_cuisine"] = 1
tight["weeks"][30]["announced"] = [f"dish {n}" for n in range(6)]
check(json.dumps(tight), False, 0)
