"""Translates between legacy.stet's positions and the old module's names.

The old module buys for one week at a time, so leftovers are carried between its calls here.
"""
from collections import namedtuple
from decimal import Decimal

import kitchen
from stet import Entry, Listing, Waste

_Week = namedtuple("_Week", "needed cases cost wasted waste_cost carried")
_ZERO = Decimal(0)
_UNUSED = kitchen.Purchase(0, _ZERO, _ZERO)


def _names(season, menu):
    return [season.recipes[position].name for position in menu]


def _ingredients(season):
    return {
        each.name: {"case_size": each.case_size, "case_price": each.case_price}
        for each in season.ingredients
    }


def _recipes(season):
    return {
        recipe.name: {
            "orders": recipe.expected_orders,
            "uses": {season.ingredients[use.ingredient].name: use.per_order for use in recipe.uses},
            "weeks_since_served": recipe.weeks_since_served,
        }
        for recipe in season.recipes
    }


def _weeks(season):
    return [
        {
            "demand_percent": week.demand_percent,
            "announced": None if week.announced is None else _names(season, week.announced),
        }
        for week in season.weeks
    ]


def forecast(season):
    recipes = _recipes(season).values()
    return [[kitchen.expected_orders(recipe, week) for recipe in recipes] for week in _weeks(season)]


def rotate(season, recipes):
    """The rotation of these recipes. The old module isn't told of any other, so one that's announced is put back."""
    positions = dict(zip(_names(season, recipes), recipes))
    offered = {name: recipe for name, recipe in _recipes(season).items() if name in positions}
    weeks = _weeks(season)
    for week in weeks:
        if week["announced"] is not None:
            week["announced"] = [name for name in week["announced"] if name in positions]
    menus = kitchen.rotate(offered, weeks, season.recipes_per_week, season.repeat_after_weeks)
    rotation = [[positions[name] for name in menu] for menu in menus]
    for menu, week in zip(rotation, season.weeks):
        menu += [recipe for recipe in week.announced or [] if recipe not in recipes]
    return rotation


def _value(terms, amount):
    """An amount's cost. The old module values only a leftover, which is less than a case."""
    cases, part = divmod(amount, terms["case_size"])
    return cases * terms["case_price"] + kitchen.purchase(terms, terms["case_size"] - part).waste_cost


def _carry(ingredient, terms, from_scratch):
    """Follows an ingredient through the season, given what each week would buy with none on hand.

    A week buys only once it has used all that's on hand, so what's left is always of one age.
    """
    on_hand, weeks_left = ingredient.stock.amount, ingredient.stock.weeks_left
    for number, bought in enumerate(from_scratch, start=1):
        needed = bought.cases * ingredient.case_size - bought.leftover
        if needed > on_hand:
            if on_hand:
                bought = kitchen.purchase(terms, needed - on_hand)
            on_hand, weeks_left = bought.leftover, ingredient.keeps_weeks
        else:
            bought = _UNUSED
            on_hand -= needed

        wasted = waste_cost = _ZERO
        if on_hand and ingredient.is_perishable and (weeks_left == 1 or number == len(from_scratch)):
            wasted, on_hand = on_hand, _ZERO
            waste_cost = bought.waste_cost if bought.cases else _value(terms, wasted)
        weeks_left -= 1
        yield _Week(needed, bought.cases, bought.cases * ingredient.case_price, wasted, waste_cost, on_hand)


def _ledgers(season, menus):
    """Each ingredient's list of _Weeks."""
    recipes, all_terms = _recipes(season), _ingredients(season)
    from_scratch = [
        kitchen.purchases(_names(season, menu), week, recipes, all_terms)
        for menu, week in zip(menus, _weeks(season), strict=True)
    ]
    for ingredient in season.ingredients:
        name = ingredient.name
        yield list(_carry(ingredient, all_terms[name], [week.get(name, _UNUSED) for week in from_scratch]))


def waste(season, menus):
    return [
        Waste(sum((week.wasted for week in weeks), _ZERO), sum((week.waste_cost for week in weeks), _ZERO))
        for weeks in _ledgers(season, menus)
    ]


def purchases(season, menus, limit):
    ledgers = []
    for ingredient, ledger in zip(season.ingredients, _ledgers(season, menus)):
        for week, figures in zip(season.weeks, ledger):
            if max(figures) > limit:
                return Listing.too_large(ingredient.name, week.name)
        ledgers.append([Entry(**figures._asdict()) for figures in ledger])
    return Listing.ledgers(ledgers)
