#!/usr/bin/env python3
"""Runs the built program on years with no recipe to spare, for the wait or the diet."""
from checks import planned
from generators import following, made_up


def check_mended(season, effort=None):
    plan = planned(season, effort)
    assert not plan.has_valid_rotation and plan.keeps_cuisine_limit and plan.saved >= 0, plan


large = made_up(weeks=52, per_week=12, wait=6, recipes=72, diet_minimums={"vegetarian": 4})
check_mended(large | {"max_per_cuisine": 2})

last_year = made_up(weeks=52, per_week=6, wait=4, recipes=26, diet_minimums={"vegetarian": 2})
check_mended(following(last_year), effort=2000)

announced = made_up(weeks=52, per_week=6, wait=4, recipes=24, diet_minimums={"vegetarian": 2})
announced["weeks"][30]["announced"] = [f"dish {n}" for n in range(6)]
check_mended(announced | {"max_per_cuisine": 1})
