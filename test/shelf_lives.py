#!/usr/bin/env python3
"""Runs the built program on seasons with shelf lives and stock, and checks its report and its list."""
import json

from checks import check_odd_seasons, check_purchases, exact, planned
from generators import SPRING, made_up, odd_stocked_season
from model import total_waste

# In the spring example, nothing keeps.
blind = planned(SPRING)
assert not blind.has_valid_rotation and blind.keeps_cuisine_limit and blind.saves_at_least(0.5), blind

# If its dairy and limes do keep, a plan that knows it has to waste far less than those menus would.
keeping = json.loads(SPRING.read_text())
shelf_lives = {"cream": 2, "crème fraîche": 3, "yogurt": 3, "ricotta": 2, "feta": 4, "limes": 3}
for each in keeping["ingredients"]:
    if each["name"] in shelf_lives:
        each["keeps_weeks"] = shelf_lives[each["name"]]
plan = planned(keeping)
assert plan.old_total - plan.saved <= 0.7 * total_waste(exact(keeping), blind.menus), plan
assert check_purchases(plan)

# A year in which everything keeps and is in stock.
stocked = made_up(weeks=52, per_week=12, wait=6, recipes=200)
for position, each in enumerate(stocked["ingredients"]):
    each |= {"keeps_weeks": 2 + position % 3, "stock": {"amount": 100 * position, "weeks_left": 2}}
plan = planned(stocked, effort=2000)
assert plan.has_valid_rotation and plan.keeps_cuisine_limit and plan.saves_at_least(0.4), plan
assert check_purchases(plan)

check_odd_seasons(odd_stocked_season)
