"""Checks what the built program prints against the model."""
import csv
import json
import math
import random
import re
from collections import Counter
from fractions import Fraction

from model import (
    Entry, breaches, cuisine_notes, has_valid_rotation, ledger, most_alike, off_the_menus, old_rotation,
    serving_notes, servings, total_waste, waste, with_less_excess,
)
from program import clean_output, file_text, run

ODD_EFFORT = 200


def exact(source):
    """The season as the program reads it, with fractions in place of floats."""
    return json.loads(file_text(source), parse_float=Fraction)


def cells(line):
    return re.split(r"\s\s+", line.strip())


def number(cell):
    return Fraction(cell.split()[0].replace(",", ""))


def check_table(season, rotation, menus, lines):
    """Returns the old rotation's total cost of waste, and the saving."""
    *rows, total = [cells(line) for line in lines[1:]]
    perishables = [each for each in season["ingredients"] if each.get("perishable", True)]
    for ingredient, (name, old_amount, old_cost, amount, cost, saved) in zip(perishables, rows, strict=True):
        assert name == ingredient["name"]
        assert (number(old_amount), number(old_cost)) == waste(season, rotation, ingredient), name
        assert (number(amount), number(cost)) == waste(season, menus, ingredient), name
        assert number(saved) == number(old_cost) - number(cost), name
    old_total, new_total, saved = map(number, total[1:])
    assert [old_total, new_total, saved] == [sum(number(row[at]) for row in rows) for at in (2, 4, 5)]
    return old_total, saved


def check_report(season, report):
    """Checks all that holds for any season. Returns the menus, the old total and the saving."""
    blocks = [block.splitlines() for block in report.split("\n\n")]
    weeks = len(season["weeks"])
    headings = [week["name"] + " (announced)" * ("announced" in week) for week in season["weeks"]]
    assert [block[0] for block in blocks[:weeks]] == headings
    menus = [[cells(line)[0] for line in block[1:]] for block in blocks[:weeks]]
    assert breaches(season, menus) == []

    rotation = old_rotation(season)
    old_total, saved = check_table(season, rotation, menus, blocks[weeks])
    notes = [line for block in blocks[weeks + 1:] for line in block]
    off = off_the_menus(season)
    for name, ingredient in off.items():
        assert notes.pop(0) == f"Note: {name} is off the menus, as {ingredient} isn't available."
    for week in season["weeks"]:
        for name in week.get("announced", []):
            if name in off:
                kept = f"keeps {name} and still needs {off[name]}"
                assert notes.pop(0) == f"Note: {week['name']} is announced, so it {kept}."
    if breaches(season, rotation):
        assert notes.pop(0).startswith("Note: The old rotation breaks a rule: ")
    else:
        assert saved >= 0
        limit = season.get("max_per_cuisine", math.inf)
        assert most_alike(season, menus) <= max(most_alike(season, rotation), limit)
        for others in with_less_excess(season, menus):
            assert total_waste(season, others) > old_total, others
        if not cuisine_notes(season, rotation):
            assert servings(season, menus) == servings(season, rotation), "a recipe lost a serving"
            assert cuisine_notes(season, menus) == []
    assert sorted(notes) == sorted(serving_notes(season, rotation, menus) + cuisine_notes(season, menus))
    return menus, old_total, saved


class Plan:
    """A report that has passed check_report, and the season and the effort that it came from."""

    def __init__(self, source, effort, report):
        self.source, self.effort, self.report = source, effort, report
        season = exact(source)
        self.menus, self.old_total, self.saved = check_report(season, report)
        self.has_valid_rotation = has_valid_rotation(season)
        self.keeps_cuisine_limit = cuisine_notes(season, self.menus) == []

    def saves_at_least(self, part):
        return self.saved >= part * self.old_total

    def __repr__(self):
        return (
            f"valid rotation: {self.has_valid_rotation}, keeps the cuisine limit: {self.keeps_cuisine_limit},"
            f" saves {float(self.saved)} of {float(self.old_total)}"
        )


def planned(source, effort=None):
    """Runs the program on a season that has to get menus, and checks its report."""
    return Plan(source, effort, clean_output(run(source, effort=effort)))


def check_purchases(plan):
    """Checks that the list is for the plan's menus, or is refused as too large. Returns whether it's printed."""
    season = exact(plan.source)
    result = run(plan.source, "--purchases", effort=plan.effort)
    ledgers = [ledger(season, plan.menus, ingredient) for ingredient in season["ingredients"]]
    if any(max(entry) > 10**12 for entries in ledgers for entry in entries):
        assert (result.returncode, result.stdout) == (2, ""), result.stderr
        return False

    header, *rows = csv.reader(clean_output(result).splitlines())
    assert header == ["week", "ingredient", "unit", *Entry._fields]
    assert [(*row[:3], *map(Fraction, row[3:])) for row in rows] == [
        (week["name"], ingredient["name"], ingredient["unit"], *entries[position])
        for position, week in enumerate(season["weeks"])
        for ingredient, entries in zip(season["ingredients"], ledgers)
        if any(entries[position])
    ]
    unavailable = [each["name"] for each in season["ingredients"] if not each.get("available", True)]
    announced = [week["name"] for week in season["weeks"] if "announced" in week]
    assert all(row[4] == "0" for row in rows if row[1] in unavailable and row[0] not in announced)
    amount, money = r"\d+(\.\d*[1-9])?", r"\d+\.\d\d"
    for row in rows:
        assert re.fullmatch(rf"{amount},\d+,{money},{amount},{money},{amount}", ",".join(row[3:])), row
    return True


def check_odd_seasons(draw):
    """Checks the report and the list of 200 seasons, each drawn by draw(rng)."""
    outcomes, list_outcomes = Counter(), Counter()
    for seed in range(200):
        source = draw(random.Random(seed))
        season = exact(source)
        result = run(source, effort=ODD_EFFORT)
        try:
            is_rotation_valid = has_valid_rotation(season)
            if result.returncode == 1 and not is_rotation_valid:
                assert result.stdout == ""
            else:
                list_outcomes[check_purchases(Plan(source, ODD_EFFORT, clean_output(result)))] += 1
        except AssertionError as error:
            error.add_note(f"odd season {seed}")
            raise
        outcomes[is_rotation_valid, result.returncode] += 1

    # The seasons include valid rotations, mended ones and refusals, and lists that are too large.
    assert len(outcomes) == 3 and min(outcomes.values()) >= 10, outcomes
    assert len(list_outcomes) == 2 and min(list_outcomes.values()) >= 10, list_outcomes
