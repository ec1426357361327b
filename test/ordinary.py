#!/usr/bin/env python3
"""Times the shortlist on the ordinary plant of 100 units, with one small change at a time.

Each check leaves the plant as it found it.
"""
import json
import time

from service import FIRST, SECOND, call, expect, recipe_needing, refusal, shortlist, two_servers

TAGS = [f"{letter}{n:02}" for letter in "ABCDE" for n in range(1, 21)]
LENGTHS = 12, 15, 25, 50, 100


def put_unit(tag, capabilities, max_ml, connections):
    body = {"capabilities": list(capabilities), "min_volume_ml": 0, "max_volume_ml": max_ml}
    assert call(FIRST, "PUT", f"/units/{tag}", {**body, "connections": connections})[0] < 300


def put_ordinary_unit(tag, connections):
    put_unit(tag, tag[0].lower(), (21 - int(tag[1:])) * 1000, connections)


def expect_quick(length, narrowing="", larger=None, trains=10):
    """The recipe's steps need a to e in turn. `larger` is the position of one that's 10,000 mL."""
    needs = ["abcde"[i % 5] for i in range(length)]
    volumes = [10_000 if i == larger else 500 for i in range(length)]
    assert call(FIRST, "PUT", "/recipes/cycled", recipe_needing(needs, volumes))[0] < 300
    began = time.monotonic()
    best = json.loads(expect(200, SECOND, "GET", f"/recipes/cycled/shortlist?scale=1{narrowing}"))
    assert time.monotonic() - began < 1, (length, narrowing, larger)
    assert len(best["trains"]) == trains and best["more"] == (trains > 0)


def check_millions_of_chains():
    in_stages, in_turn = sorted("abcde" * 5), "abcde" * 5
    for name, needs, capacity in ("in_stages", in_stages, 5000), ("in_turn", in_turn, 75_000):
        expect(201, FIRST, "PUT", f"/recipes/{name}", recipe_needing(needs))
        assert refusal(SECOND, name) == "too_many_trains"
        began = time.monotonic()
        best = shortlist(SECOND, name)
        assert time.monotonic() - began < 1
        assert best["more"] and len(best["trains"]) == 100
        assert best["trains"][0]["capacity_ml"] == capacity


def check_changes_to_the_question():
    for length in LENGTHS:
        expect_quick(length, "&pin=1:A01")
        expect_quick(length, "&pin=10:E20")
        expect_quick(length, larger=0)
        expect_quick(length, larger=length - 1)

    # Five steps need an e, and only four of those are left.
    expect_quick(25, "&avoid=" + ",".join(TAGS[84:]), trains=0)


def check_a_unit_of_two_capabilities():
    for capabilities in "ab", "ea", "bd":
        put_unit("X01", capabilities, 20_000, TAGS)
        for length in LENGTHS:
            expect_quick(length)
    expect(204, FIRST, "DELETE", "/units/X01")


def check_missing_pipes():
    put_ordinary_unit("A20", [tag for tag in TAGS if tag not in ("A20", "B18", "B19", "B20")])
    for length in LENGTHS:
        expect_quick(length)
    put_ordinary_unit("A20", [tag for tag in TAGS if tag != "A20"])


with two_servers():
    for i, tag in enumerate(TAGS):
        put_ordinary_unit(tag, TAGS[:i])
    check_millions_of_chains()
    check_changes_to_the_question()
    check_a_unit_of_two_capabilities()
    check_missing_pipes()
