#!/usr/bin/env python3
"""Runs the built program on seasons of real size, and checks what it prints against the spec."""
from checks import check_odd_seasons, planned
from generators import SPRING, following, made_up, odd_season
from model import cuisine_notes, old_rotation

plan = planned(SPRING)
assert not plan.has_valid_rotation and plan.keeps_cuisine_limit and plan.saves_at_least(0.5), plan
assert planned(SPRING).report == plan.report, "the same season gave different menus"

# A year.
plan = planned(made_up(weeks=52, per_week=12, wait=6, recipes=200))
assert plan.has_valid_rotation and plan.keeps_cuisine_limit and plan.saves_at_least(0.4), plan

# The year after it, with announced weeks, and with limits that its old rotation only just keeps.
second = following(made_up(weeks=52, per_week=12, wait=6, recipes=200, diet_minimums={"vegetarian": 1}))
for position in (0, 1, 20):
    second["weeks"][position]["announced"] = old_rotation(second)[position][::-1]
second["max_per_cuisine"] = next(
    limit for limit in range(1, 13) if not cuisine_notes(second | {"max_per_cuisine": limit}, old_rotation(second))
)
plan = planned(second, effort=2000)
assert plan.has_valid_rotation and plan.keeps_cuisine_limit and plan.saves_at_least(0.3), plan

check_odd_seasons(odd_season)
