"""Purchasing and the popularity rotation.

This stands in for the company's old module, which didn't come with the spec. It works on plain
dicts, keyed by name, and knows nothing of the command that calls it.
"""
import math
from collections import Counter, namedtuple
from decimal import Decimal
from fractions import Fraction

Purchase = namedtuple("Purchase", "cases leftover waste_cost")


def expected_orders(recipe, week):
    """The orders to buy for. Part of an order counts as a whole one."""
    return math.ceil(Fraction(recipe["orders"] * week["demand_percent"], 100))


def purchase(ingredient, needed):
    """Buys the fewest whole cases that cover the need. The waste's cost is rounded to a cent."""
    size = Fraction(ingredient["case_size"])
    cases = math.ceil(Fraction(needed) / size)
    leftover = cases * ingredient["case_size"] - needed
    cents = Fraction(leftover) / size * Fraction(ingredient["case_price"]) * 100
    return Purchase(cases, leftover, Decimal(math.floor(cents + Fraction(1, 2))) / 100)


def purchases(menu, week, recipes, ingredients):
    """One week's Purchase of each ingredient that its menu uses."""
    needs = Counter()
    for name in menu:
        orders = expected_orders(recipes[name], week)
        for ingredient, per_order in recipes[name]["uses"].items():
            needs[ingredient] += per_order * orders
    return {name: purchase(ingredients[name], needed) for name, needed in needs.items()}


def rotate(recipes, weeks, recipes_per_week, repeat_after_weeks):
    """Fills each open week with the recipes whose popularity times their wait is greatest.

    It takes a recipe too soon only if it runs out of others. It ignores diets and cuisines.
    """
    last_served = {
        name: -(recipe["weeks_since_served"] or repeat_after_weeks) for name, recipe in recipes.items()
    }
    menus = []
    for number, week in enumerate(weeks):
        menu = week["announced"]
        if menu is None:
            soon = weeks[number:number + repeat_after_weeks]
            promised = {name for later in soon for name in later["announced"] or []}

            def rank(name):
                wait = number - last_served[name]
                return (wait < repeat_after_weeks or name in promised, -wait * recipes[name]["orders"])

            menu = sorted(recipes, key=rank)[:recipes_per_week]
        last_served.update((name, number) for name in menu)
        menus.append(menu)
    return menus
