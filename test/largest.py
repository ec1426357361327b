#!/usr/bin/env python3
"""Runs the largest plant, recipe and answer through two real copies of the server."""
import json
import time

from service import FIRST, SECOND, call, expect, fill_plant, recipe, refusal, shortlist, tag
from service import trains, two_servers, unit


def check():
    spare = fill_plant()
    full = expect(409, FIRST, "PUT", f"/units/{tag(0)}", unit(0, [*range(1, 52 + spare), 999]))
    assert json.loads(full)["code"] == "too_many_pipes"
    full = expect(409, FIRST, "PUT", "/units/extra", unit(0, []))
    assert json.loads(full)["code"] == "too_many_units"
    assert len(json.loads(expect(200, SECOND, "GET", "/units?limit=100"))["items"]) == 100

    # The 50 largest units all have pipes to each other, so these have nearly the largest answers.
    expect(201, FIRST, "PUT", "/recipes/wide", recipe([951, 951, 951]))
    for port in FIRST, FIRST, SECOND:
        assert len(trains(port, "wide")) == 50**3 - 50 * 49
    sheet = expect(200, SECOND, "GET", "/recipes/wide/trains.csv?scale=1")
    assert sheet.count(b"\n") == 1 + 50**3 - 50 * 49

    # The longest recipe starts in either of two units, and has to end in the larger.
    expect(201, FIRST, "PUT", "/recipes/long", recipe([999] * 99 + [1000]))
    assert len(json.loads(expect(200, SECOND, "GET", "/recipes/long"))["steps"]) == 100
    assert len(trains(SECOND, "long")) == 100

    expect(201, FIRST, "PUT", "/recipes/anywhere", recipe([1] * 100))
    assert refusal(SECOND, "anywhere") == "too_many_trains"

    # Its shortlist is the largest, since every unit is a candidate for every step.
    for port in FIRST, FIRST, SECOND:
        best = shortlist(port, "anywhere")
        assert [train["units"] for train in best["trains"]] == [[tag(n)] for n in range(100)]
        assert best["more"] and [len(step["candidates"]) for step in best["steps"]] == [1000] * 100
    sheet = expect(200, SECOND, "GET", "/recipes/anywhere/shortlist.csv?scale=1&limit=100")
    assert sheet.count(b"\n") == 1 + 100

    # The largest narrowing avoids every unit but one, and pins every step to that.
    avoid = "%2C".join(tag(n) for n in range(999))
    pin = "%2C".join(f"{step}%3A{tag(999)}" for step in range(1, 101))
    for route in "trains", "shortlist":
        query = f"scale=1&avoid={avoid}&pin={pin}"
        narrowed = json.loads(expect(200, SECOND, "GET", f"/recipes/anywhere/{route}?{query}"))
        assert [train["units"] for train in narrowed["trains"]] == [[tag(999)]]
        sheet = expect(200, SECOND, "GET", f"/recipes/anywhere/{route}.csv?{query}")
        assert sheet.count(b"\n") == 1 + 1

    # This starts and ends in the largest unit, so every way out of it is a dead end.
    expect(201, FIRST, "PUT", "/recipes/loop", recipe([1000] + [1] * 98 + [1000]))
    assert [train["units"] for train in trains(SECOND, "loop")] == [[tag(999)]]

    # A change through one copy drops the answers that the other keeps.
    expect(204, FIRST, "DELETE", f"/units/{tag(999)}")
    assert len(trains(SECOND, "wide")) == 49**3 - 49 * 48
    assert trains(SECOND, "loop") == []
    assert len(shortlist(SECOND, "anywhere")["steps"][0]["candidates"]) == 999
    expect(204, FIRST, "PUT", "/recipes/wide", recipe([998]))
    assert len(trains(SECOND, "wide")) == 2
    expect(204, FIRST, "DELETE", "/recipes/long")

    # Three steps that are apart need a 2,000 mL unit each, and there are only two.
    for n in 997, 998:
        body = {**unit(n, range(n - 50, n)), "min_volume_ml": 2000, "max_volume_ml": 2000}
        expect(204, FIRST, "PUT", f"/units/{tag(n)}", body)
    expect(201, FIRST, "PUT", "/recipes/stuck", recipe([2000] + [1] * 96 + [2000, 1, 2000]))
    for _ in range(2):
        assert refusal(SECOND, "stuck") == "search_too_long"
        short = shortlist(SECOND, "stuck")
        assert short["trains"] == [] and not short["more"]
        assert short["steps"][-1]["candidates"] == [tag(997), tag(998)]
    expect(204, FIRST, "DELETE", f"/units/{tag(998)}")
    assert trains(SECOND, "stuck") == []

    # The largest shortage: 50 steps that are apart need one of 49 filters.
    for n in range(0, 980, 20):
        near = [other for other in range(max(n - 19, 0), n + 20) if other != n]
        put_stage("filter", [n], near)
    steps = recipe([1] * 100)["steps"]
    for step in steps[1::2]:
        step["capabilities"] = ["filter"]
    expect(201, FIRST, "PUT", "/recipes/short", {"name": "short", "steps": steps})
    assert shortlist(SECOND, "short")["trains"] == []

    # No kind of unit is short here. But either way to run p and q takes a unit from both ways to
    # run r and s, and the searches give up before they've tried every way to get that far.
    for n, has, pipes in (1, "pr", []), (2, "qr", [1]), (3, "ps", [1]), (4, "qs", [2, 3]):
        body = {**unit(n, [*pipes, *range(5, 20)]), "capabilities": list(has)}
        expect(204, FIRST, "PUT", f"/units/{tag(n)}", body)
    steps = recipe([1] * 100)["steps"]
    for at, need in zip((95, 96, 98, 99), "pqrs"):
        steps[at]["capabilities"] = [need]
    expect(201, FIRST, "PUT", "/recipes/knot", {"name": "knot", "steps": steps})
    for _ in range(2):
        assert refusal(SECOND, "knot", "shortlist") == "search_too_long"


def put_stage(capability, numbers, connections):
    """Replaces these units with ones that only have that capability, and returns their numbers."""
    for n in numbers:
        body = {**unit(n, connections), "capabilities": [capability]}
        expect(204, FIRST, "PUT", f"/units/{tag(n)}", body)
    return numbers


def put_staged_recipe(name, capabilities):
    steps = [{"name": "Step", "capabilities": [each], "volume_ml": 1} for each in capabilities]
    expect(201, FIRST, "PUT", f"/recipes/{name}", {"name": name, "steps": steps})


def check_limit_on_answers():
    # 50 x 100 trains of 100 steps come to just 500,000, and one more train is too many.
    heaters = put_stage("heat", range(50), [])
    put_stage("filter", range(50, 150), heaters)
    put_staged_recipe("exact", ["heat"] * 50 + ["filter"] * 50)
    assert len(trains(SECOND, "exact")) == 5_000
    put_stage("filter", [150], heaters[:1])
    assert refusal(SECOND, "exact") == "too_many_trains"

    # 167 x 2 x 499 trains of 3 steps come to 499,998, which is the most trains of any answer.
    mixers = put_stage("mix", range(2), [])
    chargers = put_stage("charge", range(2, 169), mixers)
    dryers = put_stage("dry", range(169, 668), mixers)
    put_staged_recipe("most", ["charge", "mix", "dry"])
    for _ in range(2):
        assert len(trains(SECOND, "most")) == 166_666
    sheet = expect(200, SECOND, "GET", "/recipes/most/trains.csv?scale=1")
    assert sheet.count(b"\n") == 1 + 166_666

    # One more comes to 500,001.
    put_stage("mix", [668], [chargers[0], dryers[0]])
    assert refusal(SECOND, "most") == "too_many_trains"
    refused = expect(422, SECOND, "GET", "/recipes/most/trains.csv?scale=1")
    assert json.loads(refused)["code"] == "too_many_trains"


def check_millions_of_chains():
    for n in range(1000):
        call(FIRST, "DELETE", f"/units/{tag(n)}")

    # Twenty units of each of five kinds, each with a pipe to every other.
    tags = []
    for letter in "abcde":
        for n in range(1, 21):
            body = {"capabilities": [letter], "min_volume_ml": 0, "max_volume_ml": (21 - n) * 1000}
            new = f"{letter.upper()}{n:02}"
            expect(201, FIRST, "PUT", f"/units/{new}", {**body, "connections": tags})
            tags.append(new)

    for name, needs, capacity in ("staged", sorted("abcde" * 5), 5000), ("cycled", "abcde" * 5, 75_000):
        put_staged_recipe(name, needs)
        assert refusal(SECOND, name) == "too_many_trains"
        began = time.monotonic()
        best = shortlist(SECOND, name)
        assert time.monotonic() - began < 1
        assert best["more"] and len(best["trains"]) == 100
        assert best["trains"][0]["capacity_ml"] == capacity


with two_servers():
    check()
    check_limit_on_answers()
    check_millions_of_chains()
