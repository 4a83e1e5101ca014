#!/usr/bin/env python3
"""Runs the built program on seasons that lack ingredients, and checks its report and its list."""
import json
from fractions import Fraction

from model import (
    SPRING, check, check_odd_seasons, check_output, check_purchases, made_up, odd_season, off_the_menus, run,
)


def without(names, season):
    return season | {
        "ingredients": [each | {"available": each["name"] not in names} for each in season["ingredients"]]
    }


def printed(season, *options):
    result = run(json.dumps(season), *options)[1]
    assert (result.returncode, result.stderr) == (0, ""), result.stderr
    return result.stdout


# Saying that everything is available changes nothing.
spring = json.loads(SPRING.read_text())
assert printed(without([], spring)) == printed(spring)

# The switch does what deleting the recipes by hand did, even where the rotation has to be mended.
no_tarragon = without(["tarragon"], spring)
off = off_the_menus(no_tarragon)
assert off
deleted = spring | {"recipes": [recipe for recipe in spring["recipes"] if recipe["name"] not in off]}
check(json.dumps(no_tarragon), False, 0.3)
assert printed(no_tarragon, "--purchases") == printed(deleted, "--purchases")

# Feta can be switched off though the first week, which is announced, needs it.
no_feta = json.dumps(without(["feta"], spring))
menus = check_output(json.loads(no_feta, parse_float=Fraction), check(no_feta, False, 0.3))[0]
assert "Spanakopita" in menus[0]
assert check_purchases(no_feta, menus) == 0

# A year that loses a quarter of its recipes.
year = without([f"herb {n}" for n in range(6)], made_up(52, 12, 6, 200, {}))
assert len(off_the_menus(year)) >= 50
menus = check_output(year, check(json.dumps(year), True, 0.3, "--effort", "2000"))[0]
assert check_purchases(json.dumps(year), menus, "--effort", "2000") == 0


def odd_short_season(rng):
    season = odd_season(rng)
    for each in season["ingredients"]:
        each["available"] = rng.random() < 0.7
        if rng.random() < 0.5:
            each["stock"] = {"amount": rng.choice([17.5, 10**6])} | ({"weeks_left": 1} if each["perishable"] else {})
    for recipe in season["recipes"]:
        recipe["uses"] = dict(reversed(recipe["uses"].items()))
    return season


check_odd_seasons(odd_short_season)
