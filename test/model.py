"""The spec, worked out independently, for the scripts that check what the built program prints.

Nothing here comes from the program or from the old module, so it can't share their mistakes.
"""
import itertools
import math
from collections import Counter, namedtuple
from fractions import Fraction

Entry = namedtuple("Entry", "needed cases cost wasted waste_cost carried")


def recipes_by_name(season):
    return {recipe["name"]: recipe for recipe in season["recipes"]}


def off_the_menus(season):
    """The first ingredient that each recipe lacks, by the names of those that lack any."""
    lacking = {}
    for recipe in season["recipes"]:
        for each in season["ingredients"]:
            if not each.get("available", True) and recipe["uses"].get(each["name"], 0) != 0:
                lacking.setdefault(recipe["name"], each["name"])
    return lacking


def weeks_on_menu(season, menus, recipe):
    """The weeks whose menus have a recipe, closed or not. Last season's are negative."""
    earlier = [-recipe["weeks_since_served"]] if "weeks_since_served" in recipe else []
    return earlier + [position for position, menu in enumerate(menus) if recipe["name"] in menu]


def old_rotation(season):
    """The stand-in's rotation. This has to change when the real module takes its place."""
    wait = season["repeat_after_weeks"]
    announced = [week.get("announced", []) for week in season["weeks"]]
    off = off_the_menus(season)
    menus = []
    for position, week in enumerate(season["weeks"]):
        ready, unready = [], []
        for order, recipe in enumerate(season["recipes"]):
            if recipe["name"] in off:
                continue
            rest = position - max(weeks_on_menu(season, menus, recipe), default=-wait)
            is_promised = any(recipe["name"] in menu for menu in announced[position + 1:position + wait])
            queue = ready if rest >= wait and not is_promised else unready
            queue.append((-rest * recipe["expected_orders"], order, recipe["name"]))
        ranked = [name for _, _, name in sorted(ready) + sorted(unready)]
        menus.append(week.get("announced", ranked[:season["recipes_per_week"]]))
    return menus


def breaches(season, menus):
    recipes = recipes_by_name(season)
    off = off_the_menus(season)
    found = []
    for week, menu in zip(season["weeks"], menus, strict=True):
        if not len(menu) == len(set(menu)) == season["recipes_per_week"]:
            found.append((week["name"], "size"))
        if menu != week.get("announced", menu):
            found.append((week["name"], "announced"))
        if "announced" not in week and any(name in off for name in menu):
            found.append((week["name"], "off the menus"))
        for diet, minimum in season["diet_minimums"].items():
            if sum(diet in recipes[name].get("diets", []) for name in menu) < minimum:
                found.append((week["name"], diet))
    for recipe in season["recipes"]:
        weeks = weeks_on_menu(season, menus, recipe)
        if any(b - a < season["repeat_after_weeks"] for a, b in zip(weeks, weeks[1:])):
            found.append((recipe["name"], "too soon"))
    return found


def has_valid_rotation(season):
    return breaches(season, old_rotation(season)) == []


def cuisine_notes(season, menus):
    recipes = recipes_by_name(season)
    limit = season.get("max_per_cuisine", math.inf)
    return [
        f"Note: {week['name']} has {count} {cuisine} recipes, over the limit of {limit}."
        for week, menu in zip(season["weeks"], menus)
        for cuisine, count in Counter(recipes[name]["cuisine"] for name in menu).items()
        if count > limit
    ]


def most_alike(season, menus):
    """The most recipes of one cuisine in an unannounced week."""
    recipes = recipes_by_name(season)
    return max(
        (count for week, menu in zip(season["weeks"], menus) if "announced" not in week
         for count in Counter(recipes[name]["cuisine"] for name in menu).values()),
        default=0,
    )


def servings(season, menus):
    """How many servings each recipe has. A closed week has none."""
    return Counter(
        name for week, menu in zip(season["weeks"], menus) if week.get("demand_percent", 100) > 0 for name in menu
    )


def serving_notes(season, rotation, menus):
    before, after = servings(season, rotation), servings(season, menus)
    return [
        f"Note: {name} is served in {after[name]} week{'' if after[name] == 1 else 's'},"
        f" against {before[name]} in the old rotation."
        for name in before | after
        if before[name] != after[name]
    ]


def ledger(season, menus, ingredient):
    """An Entry for each week. Every delivery is kept apart, with its own last good week."""
    recipes = recipes_by_name(season)
    size, price = ingredient["case_size"], ingredient["case_price"]
    is_perishable = ingredient.get("perishable", True)
    stock = ingredient.get("stock", {"amount": 0})
    lots = {stock.get("weeks_left", 0): stock["amount"]}
    entries = []
    for today, (week, menu) in enumerate(zip(season["weeks"], menus), start=1):
        demand = Fraction(week.get("demand_percent", 100), 100)
        needed = sum(
            math.ceil(recipes[name]["expected_orders"] * demand)
            * recipes[name]["uses"].get(ingredient["name"], 0)
            for name in menu
        )
        cases = math.ceil(Fraction(max(needed - sum(lots.values()), 0), size))
        last_good = today + ingredient.get("keeps_weeks", 1) - 1
        lots[last_good] = lots.get(last_good, 0) + cases * size
        lacking = needed
        for last_good in sorted(lots):
            used = min(lacking, lots[last_good])
            lots[last_good] -= used
            lacking -= used
        spoiled = [last_good for last_good in lots if last_good <= today or today == len(menus)]
        wasted = sum(lots.pop(last_good) for last_good in spoiled if is_perishable)
        cents = math.floor(Fraction(100 * wasted * price, size) + Fraction(1, 2))
        entries.append(Entry(needed, cases, cases * price, wasted, Fraction(cents, 100), sum(lots.values())))
    return entries


def waste(season, menus, ingredient):
    """The amount that's wasted of one ingredient, and its cost."""
    entries = ledger(season, menus, ingredient)
    return sum(entry.wasted for entry in entries), sum(entry.waste_cost for entry in entries)


def total_waste(season, menus):
    """The cost of all the waste."""
    return sum(waste(season, menus, each)[1] for each in season["ingredients"])


def excess(season, menu):
    """How many of a menu's recipes are beyond their cuisine's limit."""
    recipes = recipes_by_name(season)
    counts = Counter(recipes[name]["cuisine"] for name in menu)
    return sum(max(count - season.get("max_per_cuisine", math.inf), 0) for count in counts.values())


def with_less_excess(season, menus):
    """All the menus that keep the rules, and lessen a week's excess by one replacement that has orders."""
    names = [recipe["name"] for recipe in season["recipes"] if recipe["expected_orders"] > 0]
    for position, menu in enumerate(menus):
        if not excess(season, menu):
            continue
        for removed, added in itertools.product(menu, names):
            changed = [added if name == removed else name for name in menu]
            others = menus[:position] + [changed] + menus[position + 1:]
            if excess(season, changed) < excess(season, menu) and not breaches(season, others):
                yield others
