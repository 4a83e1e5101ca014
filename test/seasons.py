#!/usr/bin/env python3
"""Runs the built program on seasons of real size, and checks what it prints against the spec."""
import json

from model import SPRING, check, check_odd_seasons, cuisine_notes, following, made_up, odd_season, old_rotation

spring = SPRING.read_text()
assert check(spring, False, 0.5) == check(spring, False, 0.5), "the same season gave different menus"

# A year, whose old rotation is valid.
check(json.dumps(made_up(52, 12, 6, 200, {})), True, 0.4)

# The year after it, with announced weeks, and with limits that its old rotation only just keeps.
second = following(made_up(52, 12, 6, 200, {"vegetarian": 1}))
for position in (0, 1, 20):
    second["weeks"][position]["announced"] = old_rotation(second)[position][::-1]
second["max_per_cuisine"] = next(
    limit for limit in range(1, 13) if not cuisine_notes(second | {"max_per_cuisine": limit}, old_rotation(second))
)
check(json.dumps(second), True, 0.3, "--effort", "2000")

check_odd_seasons(odd_season)
