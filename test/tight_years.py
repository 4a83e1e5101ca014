#!/usr/bin/env python3
"""Runs the built program on years with no recipe to spare, for the wait or the diet."""
import json

from model import check, following, made_up

check(json.dumps(made_up(52, 12, 6, 72, {"vegetarian": 4}) | {"max_per_cuisine": 2}), False, 0)
check(json.dumps(following(made_up(52, 6, 4, 26, {"vegetarian": 2}))), False, 0, "--effort", "2000")
tight = made_up(52, 6, 4, 24, {"vegetarian": 2})
tight["max_per_cuisine"] = 1
tight["weeks"][30]["announced"] = [f"dish {n}" for n in range(6)]
check(json.dumps(tight), False, 0)
