#!/usr/bin/env python3
"""Takes the largest plant out of service through one copy of the server, and asks the other."""
import json
import time

from service import FIRST, SECOND, expect, expect_only_the_last_unit, fill_plant, recipe, refusal
from service import tag, trains, two_servers


def outage(begins, ends):
    """Takes seconds since 1970."""
    form = "%Y-%m-%dT%H:%M:%SZ"
    return {
        "from": time.strftime(form, time.gmtime(begins)),
        "until": time.strftime(form, time.gmtime(ends)),
    }


def check():
    fill_plant()
    expect(201, FIRST, "PUT", "/recipes/anywhere", recipe([1] * 100))
    before = expect(200, SECOND, "GET", "/units?limit=100")
    today = outage(time.time() - 86_400, time.time() + 86_400)

    # Pinning any step to a unit that's out of service gives no trains, however large the search.
    expect(204, FIRST, "PUT", f"/units/{tag(0)}/outage", today)
    for route in "trains", "shortlist":
        for step in 1, 50, 100:
            path = f"/recipes/anywhere/{route}?scale=1&pin={step}:{tag(0)}"
            assert json.loads(expect(200, SECOND, "GET", path))["trains"] == []

    # Every unit but one is out of service.
    for n in range(1, 999):
        expect(204, FIRST, "PUT", f"/units/{tag(n)}/outage", today)
    page = json.loads(expect(200, SECOND, "GET", "/units?limit=100"))["items"]
    assert page == [{**each, "outage": today} for each in json.loads(before)["items"]]
    avoid = "%2C".join(tag(n) for n in range(999))
    for query in "scale=1", f"scale=1&avoid={avoid}":
        expect_only_the_last_unit("anywhere", query)

    # The last one goes out and comes back by the real clock, while its answer is kept.
    begins = int(time.time()) + 2
    expect(204, FIRST, "PUT", f"/units/{tag(999)}/outage", outage(begins, begins + 4))
    for moment, count in (begins, 0), (begins + 4, 1):
        time.sleep(max(moment + 0.01 - time.time(), 0))
        assert len(trains(SECOND, "anywhere")) == count

    for n in range(1000):
        expect(204, FIRST, "DELETE", f"/units/{tag(n)}/outage")
    assert expect(200, SECOND, "GET", "/units?limit=100") == before
    assert refusal(SECOND, "anywhere") == "too_many_trains"


with two_servers():
    check()
