#!/usr/bin/env python3
"""Runs the built program on seasons that lack ingredients, and checks its report and its list."""
import json

from checks import check_odd_seasons, check_purchases, planned
from generators import SPRING, made_up, odd_short_season
from model import off_the_menus
from program import clean_output, run


def without(names, season):
    return season | {
        "ingredients": [each | {"available": each["name"] not in names} for each in season["ingredients"]]
    }


# Saying that everything is available changes nothing.
spring = json.loads(SPRING.read_text())
assert planned(without([], spring)).report == planned(spring).report

# The switch does what deleting the recipes by hand did, even where the rotation has to be mended.
no_tarragon = without(["tarragon"], spring)
off = off_the_menus(no_tarragon)
assert off
deleted = spring | {"recipes": [recipe for recipe in spring["recipes"] if recipe["name"] not in off]}
plan = planned(no_tarragon)
assert not plan.has_valid_rotation and plan.keeps_cuisine_limit and plan.saves_at_least(0.3), plan
assert clean_output(run(no_tarragon, "--purchases")) == clean_output(run(deleted, "--purchases"))

# Feta can be switched off though the first week, which is announced, needs it.
plan = planned(without(["feta"], spring))
assert not plan.has_valid_rotation and plan.keeps_cuisine_limit and plan.saves_at_least(0.3), plan
assert "Spanakopita" in plan.menus[0]
assert check_purchases(plan)

# A year that loses a quarter of its recipes.
year = without([f"herb {n}" for n in range(6)], made_up(weeks=52, per_week=12, wait=6, recipes=200))
assert len(off_the_menus(year)) >= 50
plan = planned(year, effort=2000)
assert plan.has_valid_rotation and plan.keeps_cuisine_limit and plan.saves_at_least(0.3), plan
assert check_purchases(plan)

check_odd_seasons(odd_short_season)
