#!/usr/bin/env python3
"""Runs the built program on seasons with shelf lives and stock, and checks its report and its list."""
import json
from fractions import Fraction

from model import SPRING, check, check_odd_seasons, check_output, check_purchases, made_up, odd_season, run, waste

spring = SPRING.read_text()

# Spring's dairy and limes keep. Planning for that has to waste far less than the menus above would.
keeping = json.loads(spring)
shelf_lives = {"cream": 2, "crème fraîche": 3, "yogurt": 3, "ricotta": 2, "feta": 4, "limes": 3}
for each in keeping["ingredients"]:
    if each["name"] in shelf_lives:
        each["keeps_weeks"] = shelf_lives[each["name"]]
blind_menus = check_output(json.loads(spring, parse_float=Fraction), check(spring, False, 0.5))[0]
season, result = run(json.dumps(keeping))
menus, old_total, saved = check_output(season, result.stdout)
assert old_total - saved <= 0.7 * sum(waste(season, blind_menus, each)[1] for each in season["ingredients"])
assert check_purchases(json.dumps(keeping), menus) == 0

# A year in which everything keeps and is in stock.
stocked = made_up(52, 12, 6, 200, {})
for position, each in enumerate(stocked["ingredients"]):
    each |= {"keeps_weeks": 2 + position % 3, "stock": {"amount": 100 * position, "weeks_left": 2}}
menus = check_output(stocked, check(json.dumps(stocked), True, 0.4, "--effort", "2000"))[0]
assert check_purchases(json.dumps(stocked), menus, "--effort", "2000") == 0


def odd_stocked_season(rng):
    season = odd_season(rng)
    for each in season["ingredients"]:
        keeps_weeks = rng.choice([1, 2, 3, 2**63 - 1])
        stock = {"amount": rng.choice([0, 0.001, 17.5, 350, 10**6])}
        if each["perishable"]:
            each["keeps_weeks"] = keeps_weeks
            stock["weeks_left"] = rng.choice([1, min(2, keeps_weeks), keeps_weeks])
        if rng.random() < 0.6:
            each["stock"] = stock
    return season


check_odd_seasons(odd_stocked_season)
