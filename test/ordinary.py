#!/usr/bin/env python3
"""Times the shortlist on the ordinary plant of 100 units, with one small change at a time."""
import json
import time

from service import FIRST, SECOND, call, expect, two_servers

TAGS = [f"{letter}{n:02}" for letter in "ABCDE" for n in range(1, 21)]
LENGTHS = 12, 15, 25, 50, 100


def put_unit(tag, capabilities, max_ml, connections):
    body = {"capabilities": list(capabilities), "min_volume_ml": 0, "max_volume_ml": max_ml}
    assert call(FIRST, "PUT", f"/units/{tag}", {**body, "connections": connections})[0] < 300


def put_ordinary_unit(tag, connections):
    put_unit(tag, tag[0].lower(), (21 - int(tag[1:])) * 1000, connections)


def expect_quick(length, narrowing="", larger=None, trains=10):
    """The recipe's steps need a to e in turn. `larger` is the position of one that's 10,000 mL."""
    steps = [
        {"name": "Step", "capabilities": ["abcde"[i % 5]], "volume_ml": 10_000 if i == larger else 500}
        for i in range(length)
    ]
    assert call(FIRST, "PUT", "/recipes/cycled", {"name": "Cycled", "steps": steps})[0] < 300
    began = time.monotonic()
    best = json.loads(expect(200, SECOND, "GET", f"/recipes/cycled/shortlist?scale=1{narrowing}"))
    assert time.monotonic() - began < 1, (length, narrowing, larger)
    assert len(best["trains"]) == trains and best["more"] == (trains > 0)


def check():
    for i, tag in enumerate(TAGS):
        put_ordinary_unit(tag, TAGS[:i])

    for length in LENGTHS:
        expect_quick(length, "&pin=1:A01")
        expect_quick(length, "&pin=10:E20")
        expect_quick(length, larger=0)
        expect_quick(length, larger=length - 1)

    # Five steps need an e, and only four of those are left.
    expect_quick(25, "&avoid=" + ",".join(TAGS[84:]), trains=0)

    for capabilities in "ab", "ea", "bd":
        put_unit("X01", capabilities, 20_000, TAGS)
        for length in LENGTHS:
            expect_quick(length)
    expect(204, FIRST, "DELETE", "/units/X01")

    put_ordinary_unit("A20", [tag for tag in TAGS if tag not in ("A20", "B18", "B19", "B20")])
    for length in LENGTHS:
        expect_quick(length)


with two_servers():
    check()
