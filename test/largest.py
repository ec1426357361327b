#!/usr/bin/env python3
"""Runs the largest plant, recipe and answer through two real copies of the server.

Each check starts from the largest plant, has its own recipes, and puts back the units it changes.
"""
import json

from service import FIRST, SECOND, SPARE_PIPES, changed_units, expect, expect_only_the_last_unit
from service import fill_plant, recipe, recipe_needing, refusal, sheet_rows, shortlist, tag, trains
from service import two_servers, unit


def check_limits_on_the_plant():
    one_more = unit(0, [*range(1, 52 + SPARE_PIPES), 999])
    full = expect(409, FIRST, "PUT", f"/units/{tag(0)}", one_more)
    assert json.loads(full)["code"] == "too_many_pipes"
    full = expect(409, FIRST, "PUT", "/units/extra", unit(0, []))
    assert json.loads(full)["code"] == "too_many_units"
    assert len(json.loads(expect(200, SECOND, "GET", "/units?limit=100"))["items"]) == 100


def check_a_large_list():
    # The 50 largest units all have pipes to each other, so this has nearly the largest answer.
    expect(201, FIRST, "PUT", "/recipes/wide", recipe([951, 951, 951]))
    for port in FIRST, FIRST, SECOND:
        assert len(trains(port, "wide")) == 50**3 - 50 * 49
    assert sheet_rows("wide", "trains") == 50**3 - 50 * 49

    # A change through one copy drops the answer that the other keeps.
    with changed_units({999: None}):
        assert len(trains(SECOND, "wide")) == 49**3 - 49 * 48
        expect(204, FIRST, "PUT", "/recipes/wide", recipe([998]))
        assert len(trains(SECOND, "wide")) == 2


def check_the_longest_recipe():
    # It starts in either of two units, and has to end in the larger.
    expect(201, FIRST, "PUT", "/recipes/long", recipe([999] * 99 + [1000]))
    assert len(json.loads(expect(200, SECOND, "GET", "/recipes/long"))["steps"]) == 100
    assert len(trains(SECOND, "long")) == 100
    expect(204, FIRST, "DELETE", "/recipes/long")


def check_the_largest_shortlist():
    # Every unit is a candidate for every step.
    expect(201, FIRST, "PUT", "/recipes/anywhere", recipe([1] * 100))
    assert refusal(SECOND, "anywhere") == "too_many_trains"
    for port in FIRST, FIRST, SECOND:
        best = shortlist(port, "anywhere")
        assert [train["units"] for train in best["trains"]] == [[tag(n)] for n in range(100)]
        assert best["more"] and [len(step["candidates"]) for step in best["steps"]] == [1000] * 100
    assert sheet_rows("anywhere", "shortlist", "scale=1&limit=100") == 100

    with changed_units({999: None}):
        assert len(shortlist(SECOND, "anywhere")["steps"][0]["candidates"]) == 999


def check_the_largest_narrowing():
    # It avoids every unit but one, and pins every step to that.
    expect(201, FIRST, "PUT", "/recipes/narrowed", recipe([1] * 100))
    avoid = "%2C".join(tag(n) for n in range(999))
    pin = "%2C".join(f"{step}%3A{tag(999)}" for step in range(1, 101))
    expect_only_the_last_unit("narrowed", f"scale=1&avoid={avoid}&pin={pin}")


def stage(capability, numbers, connections=()):
    """Units that only have that capability, for `changed_units`."""
    return {n: unit(n, connections, [capability]) for n in numbers}


def check_a_list_of_just_the_limit():
    # 50 x 100 trains of 100 steps come to just 500,000, and one more train is too many.
    expect(201, FIRST, "PUT", "/recipes/exact", recipe_needing(["heat"] * 50 + ["filter"] * 50))
    heaters = range(50)
    with changed_units(stage("heat", heaters) | stage("filter", range(50, 150), heaters)):
        assert len(trains(SECOND, "exact")) == 5_000
        with changed_units(stage("filter", [150], heaters[:1])):
            assert refusal(SECOND, "exact") == "too_many_trains"


def check_the_most_trains():
    # 167 x 2 x 499 trains of 3 steps come to 499,998, which is the most trains of any answer.
    expect(201, FIRST, "PUT", "/recipes/most", recipe_needing(["charge", "mix", "dry"]))
    mixers, chargers, dryers = range(2), range(2, 169), range(169, 668)
    stages = stage("mix", mixers) | stage("charge", chargers, mixers) | stage("dry", dryers, mixers)
    with changed_units(stages):
        for _ in range(2):
            assert len(trains(SECOND, "most")) == 166_666
        assert sheet_rows("most", "trains") == 166_666

        # One more comes to 500,001.
        with changed_units(stage("mix", [668], [chargers[0], dryers[0]])):
            for route in "trains", "trains.csv":
                assert refusal(SECOND, "most", route) == "too_many_trains"


with two_servers():
    fill_plant()
    check_limits_on_the_plant()
    check_a_large_list()
    check_the_longest_recipe()
    check_the_largest_shortlist()
    check_the_largest_narrowing()
    check_a_list_of_just_the_limit()
    check_the_most_trains()
