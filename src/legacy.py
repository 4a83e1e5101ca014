"""Translates between legacy.stet's positions and the old module's names."""
from decimal import Decimal

import kitchen
from stet import Waste


def _names(season, menu):
    return [season.recipes[position].name for position in menu]


def _ingredients(season):
    return {
        each.name: {"case_size": each.case_size, "case_price": each.case_price}
        for each in season.ingredients
    }


def _recipes(season):
    return {
        recipe.name: {
            "orders": recipe.expected_orders,
            "uses": {season.ingredients[use.ingredient].name: use.per_order for use in recipe.uses},
            "weeks_since_served": recipe.weeks_since_served,
        }
        for recipe in season.recipes
    }


def _weeks(season):
    return [
        {
            "demand_percent": week.demand_percent,
            "announced": None if week.announced is None else _names(season, week.announced),
        }
        for week in season.weeks
    ]


def forecast(season):
    recipes = _recipes(season).values()
    return [[kitchen.expected_orders(recipe, week) for recipe in recipes] for week in _weeks(season)]


def rotate(season):
    menus = kitchen.rotate(
        _recipes(season), _weeks(season), season.recipes_per_week, season.repeat_after_weeks
    )
    positions = {recipe.name: position for position, recipe in enumerate(season.recipes)}
    return [[positions[name] for name in menu] for menu in menus]


def waste(season, menus):
    recipes, ingredients = _recipes(season), _ingredients(season)
    bought = [
        kitchen.purchases(_names(season, menu), week, recipes, ingredients)
        for menu, week in zip(menus, _weeks(season), strict=True)
    ]

    def wasted(ingredient):
        # What isn't perishable keeps until it's used.
        name = ingredient.name
        lost = [week[name] for week in bought if name in week and ingredient.is_perishable]
        return Waste(
            sum((each.leftover for each in lost), Decimal(0)),
            sum((each.waste_cost for each in lost), Decimal(0)),
        )

    return [wasted(ingredient) for ingredient in season.ingredients]
