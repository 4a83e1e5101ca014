#!/usr/bin/env python3
"""Runs the built program on seasons of real size, and checks what it prints against the spec."""
import json

from model import SPRING, check, check_odd_seasons, cuisine_notes, made_up, odd_season, old_rotation, weeks_served


def following(last_season):
    """The same season again, with the waits that the last one's rotation left."""
    menus = old_rotation(last_season)
    recipes = []
    for recipe in last_season["recipes"]:
        served = weeks_served(last_season, menus, recipe)
        recipes.append(recipe | ({"weeks_since_served": len(menus) - served[-1]} if served else {}))
    return last_season | {"recipes": recipes}


spring = SPRING.read_text()
assert check(spring, False, 0.5) == check(spring, False, 0.5), "the same season gave different menus"

# A year, whose old rotation is valid.
check(json.dumps(made_up(52, 12, 6, 200, {})), True, 0.4)

# The year after it, with announced weeks, and with limits that its old rotation only just keeps.
second = following(made_up(52, 12, 6, 200, {"vegetarian": 1}))
for position in (0, 1, 20):
    second["weeks"][position]["announced"] = old_rotation(second)[position][::-1]
second["max_per_cuisine"] = next(
    limit for limit in range(1, 13) if not cuisine_notes(second | {"max_per_cuisine": limit}, old_rotation(second))
)
check(json.dumps(second), True, 0.3, "--effort", "2000")

# Years with no recipe to spare, for the wait or the diet.
check(json.dumps(made_up(52, 12, 6, 72, {"vegetarian": 4}) | {"max_per_cuisine": 2}), False, 0)
check(json.dumps(following(made_up(52, 6, 4, 26, {"vegetarian": 2}))), False, 0, "--effort", "2000")
tight = made_up(52, 6, 4, 24, {"vegetarian": 2})
tight["max_per_cuisine"] = 1
tight["weeks"][30]["announced"] = [f"dish {n}" for n in range(6)]
check(json.dumps(tight), False, 0)

check_odd_seasons(odd_season)
