"""Seasons for the scripts to try."""
import random
from pathlib import Path

from model import old_rotation, weeks_on_menu

SPRING = Path(__file__).resolve().parent.parent / "examples" / "spring.json"


def made_up(*, weeks, per_week, wait, recipes, diet_minimums=None):
    """A season of real size, which is always the same for the same arguments."""
    rng = random.Random(1)
    ingredients = [
        {"name": f"herb {n}", "unit": "g", "case_size": rng.randrange(2000, 9000),
         "case_price": rng.randrange(20, 200)}
        for n in range(80)
    ]
    return {
        "recipes_per_week": per_week,
        "repeat_after_weeks": wait,
        "diet_minimums": diet_minimums or {},
        "ingredients": ingredients,
        "recipes": [
            {"name": f"dish {n}", "cuisine": f"cuisine {n % 8}",
             "diets": ["vegetarian"] if n % 3 == 0 else [],
             "expected_orders": rng.randrange(50, 400),
             "uses": {each["name"]: rng.randrange(1, 30) for each in rng.sample(ingredients, 5)}}
            for n in range(recipes)
        ],
        "weeks": [{"name": f"week {n}", "demand_percent": rng.randrange(80, 120)} for n in range(weeks)],
    }


def following(last_season):
    """The same season again, with the waits that the last one's rotation left."""
    menus = old_rotation(last_season)
    recipes = []
    for recipe in last_season["recipes"]:
        weeks = weeks_on_menu(last_season, menus, recipe)
        recipes.append(recipe | ({"weeks_since_served": len(menus) - weeks[-1]} if weeks else {}))
    return last_season | {"recipes": recipes}


def odd_season(rng):
    """A small season with ties, zeros, extremes, and rules that it may not be able to keep."""
    per_week, weeks = rng.randint(1, 3), rng.randint(1, 7)
    ingredients = [
        {"name": f"herb {n}", "unit": "g", "case_size": rng.choice([0.001, 0.7, 12, 999.999, 10**6]),
         "case_price": rng.choice([0, 0.01, 24.99, 10**6]), "perishable": rng.random() < 0.8}
        for n in range(rng.randint(0, 4))
    ]
    recipes = [
        {"name": f"dish {n}", "cuisine": f"cuisine {rng.randrange(4)}",
         "diets": ["vegetarian"] * (rng.random() < 0.7),
         "expected_orders": rng.choice([0, 1, 50, 50, 73, 10**8]),
         "uses": {each["name"]: rng.choice([0, 0.001, 0.35, 7, 10**6]) for each in ingredients if rng.random() < 0.6}}
        | ({"weeks_since_served": rng.choice([1, 2, 3, 2**63 - 1])} if rng.random() < 0.3 else {})
        for n in range(rng.randint(per_week, 14))
    ]
    names = [recipe["name"] for recipe in recipes]
    return {
        "recipes_per_week": per_week,
        "repeat_after_weeks": rng.choice([1, 2, 2, 3, 2**63 - 1]),
        "max_per_cuisine": rng.randint(1, 2),
        "diet_minimums": {"vegetarian": rng.randint(0, 1)},
        "ingredients": ingredients,
        "recipes": recipes,
        "weeks": [
            {"name": f"week {n}", "demand_percent": rng.choice([0, 33, 100, 100, 1000])}
            | ({"announced": rng.sample(names, per_week)} if rng.random() < 0.15 else {})
            for n in range(weeks)
        ],
    }


def odd_stocked_season(rng):
    """An odd season with shelf lives and stock."""
    season = odd_season(rng)
    for each in season["ingredients"]:
        keeps_weeks = rng.choice([1, 2, 3, 2**63 - 1])
        stock = {"amount": rng.choice([0, 0.001, 17.5, 350, 10**6])}
        if each["perishable"]:
            each["keeps_weeks"] = keeps_weeks
            stock["weeks_left"] = rng.choice([1, min(2, keeps_weeks), keeps_weeks])
        if rng.random() < 0.6:
            each["stock"] = stock
    return season


def odd_short_season(rng):
    """An odd season in which some ingredients aren't available."""
    season = odd_season(rng)
    for each in season["ingredients"]:
        each["available"] = rng.random() < 0.7
        if rng.random() < 0.5:
            each["stock"] = {"amount": rng.choice([17.5, 10**6])} | ({"weeks_left": 1} if each["perishable"] else {})
    for recipe in season["recipes"]:
        recipe["uses"] = dict(reversed(recipe["uses"].items()))
    return season
