#!/usr/bin/env python3
"""Runs the longest recipes that lead a search into dead ends through the built program.

Each check starts from the largest plant, has its own recipe, and puts back the units it changes.
"""
from service import FIRST, SECOND, changed_units, expect, fill_plant, recipe, refusal, shortlist
from service import tag, trains, two_servers, unit


def recipe_with(needs):
    """Has 100 steps that most units can run, but those in `needs` want that capability instead."""
    steps = recipe([1] * 100)["steps"]
    for at, need in needs.items():
        steps[at]["capabilities"] = [need]
    return {"name": "Recipe", "steps": steps}


def check_a_unit_that_is_needed_again():
    # This starts and ends in the largest unit, so every way out of it is a dead end.
    expect(201, FIRST, "PUT", "/recipes/loop", recipe([1000] + [1] * 98 + [1000]))
    assert [train["units"] for train in trains(SECOND, "loop")] == [[tag(999)]]
    with changed_units({999: None}):
        assert trains(SECOND, "loop") == []


def check_a_small_shortage():
    # Three steps that are apart need a 2,000 mL unit each, and there are only two.
    expect(201, FIRST, "PUT", "/recipes/stuck", recipe([2000] + [1] * 96 + [2000, 1, 2000]))
    volumes = {"min_volume_ml": 2000, "max_volume_ml": 2000}
    with changed_units({999: None} | {n: unit(n, range(n - 50, n)) | volumes for n in (997, 998)}):
        for _ in range(2):
            assert refusal(SECOND, "stuck") == "search_too_long"
            short = shortlist(SECOND, "stuck")
            assert short["trains"] == [] and not short["more"]
            assert short["steps"][-1]["candidates"] == [tag(997), tag(998)]
        with changed_units({998: None}):
            assert trains(SECOND, "stuck") == []


def check_the_largest_shortage():
    # 50 steps that are apart need one of 49 filters.
    needs = {at: "filter" for at in range(1, 100, 2)}
    expect(201, FIRST, "PUT", "/recipes/short", recipe_with(needs))
    filters = {
        n: unit(n, [other for other in range(max(n - 19, 0), n + 20) if other != n], ["filter"])
        for n in range(0, 980, 20)
    }
    with changed_units(filters):
        assert shortlist(SECOND, "short")["trains"] == []


def check_a_refused_shortlist():
    # No kind of unit is short here. But either way to run p and q takes a unit from both ways to
    # run r and s, and the searches give up before they've tried every way to get that far.
    expect(201, FIRST, "PUT", "/recipes/knot", recipe_with({95: "p", 96: "q", 98: "r", 99: "s"}))
    knot = {
        n: unit(n, [*pipes, *range(5, 20)], list(has))
        for n, has, pipes in [(1, "pr", []), (2, "qr", [1]), (3, "ps", [1]), (4, "qs", [2, 3])]
    }
    with changed_units(knot):
        for _ in range(2):
            assert refusal(SECOND, "knot", "shortlist") == "search_too_long"


with two_servers():
    fill_plant()
    check_a_unit_that_is_needed_again()
    check_a_small_shortage()
    check_the_largest_shortage()
    check_a_refused_shortlist()
