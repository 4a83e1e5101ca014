#!/usr/bin/env python3
"""Runs the built program on the spring example as it's edited in mid-season."""
import itertools
import json

from checks import planned
from generators import SPRING


def announcing(menus, season):
    weeks = [week | {"announced": menu} for week, menu in zip(season["weeks"], menus)]
    return season | {"weeks": weeks + season["weeks"][len(menus):]}


spring = json.loads(SPRING.read_text())
menus = planned(spring).menus

# With all but the last week announced as printed, that week still keeps the cuisine limit.
assert planned(announcing(menus[:12], spring)).keeps_cuisine_limit

# Wherever the old rotation is valid, check_report tries every replacement in a week that's over the limit.
for weeks, limit in itertools.product(range(10, 13), (1, 2)):
    planned(announcing(menus[:weeks], spring) | {"max_per_cuisine": limit})

# A very dear ingredient changes no menu if it's unused, or if only the announced week can use it.
truffle = {"name": "truffle", "unit": "g", "case_size": 1000, "case_price": 100000}
assert planned(spring | {"ingredients": spring["ingredients"] + [truffle]}).menus == menus
spring["ingredients"].append(truffle | {"available": False})
spring["recipes"][0]["uses"]["truffle"] = 1
dear = planned(spring).menus
spring["ingredients"][-1]["case_price"] = 1
assert planned(spring).menus == dear
