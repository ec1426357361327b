"""What the scripts share: two real copies of the server, and the largest plant and recipes."""
import contextlib
import json
import os
import subprocess
import time
import urllib.error
import urllib.request

TOKEN = "the admin's token for this script"
FIRST, SECOND = int(os.environ["PORT"]), int(os.environ["PORT"]) + 1
CAPABILITIES = [f"{n:02}".rjust(40, "c") for n in range(32)]


def call(port, method, path, body=None):
    request = urllib.request.Request(
        f"http://127.0.0.1:{port}{path}",
        data=None if body is None else json.dumps(body).encode(),
        headers={"Authorization": f"Bearer {TOKEN}", "Content-Type": "application/json"},
        method=method,
    )
    try:
        with urllib.request.urlopen(request, timeout=60) as reply:
            return reply.status, reply.read()
    except urllib.error.HTTPError as refusal:
        return refusal.code, refusal.read()


def expect(status, port, method, path, body=None):
    began = time.monotonic()
    got, reply = call(port, method, path, body)
    assert got == status, (method, path, got, reply[:200])
    if method == "GET":
        print(f"{time.monotonic() - began:6.3f} s {len(reply):9} bytes {got} {path[:80]}")
    return reply


def wait_until_up(port):
    for _ in range(600):
        try:
            if call(port, "GET", "/healthz")[0] == 200:
                return
        except OSError:
            pass
        time.sleep(0.1)
    raise AssertionError("the server didn't start")


def tag(n):
    return f"{n:04}".rjust(32, "U")


def unit(n, connections, capabilities=CAPABILITIES):
    # A step picks units by its volume: unit n takes n + 1 mL, and over 1,000 mL fits none.
    return {
        "capabilities": capabilities,
        "min_volume_ml": 1 if n else 0,
        "max_volume_ml": n + 1,
        "connections": [tag(other) for other in connections],
    }


def recipe(volumes):
    steps = [
        {"name": "\U0001f9ea" * 100, "capabilities": CAPABILITIES, "volume_ml": volume}
        for volume in volumes
    ]
    return {"name": "\U0001f9ea" * 100, "steps": steps}


def recipe_needing(capabilities, volumes=None):
    """Each step needs just one capability, and is 1 mL unless `volumes` says otherwise."""
    steps = [
        {"name": "Step", "capabilities": [need], "volume_ml": volumes[i] if volumes else 1}
        for i, need in enumerate(capabilities)
    ]
    return {"name": "Recipe", "steps": steps}


def trains(port, name):
    return json.loads(expect(200, port, "GET", f"/recipes/{name}/trains?scale=1"))["trains"]


def shortlist(port, name):
    return json.loads(expect(200, port, "GET", f"/recipes/{name}/shortlist?scale=1&limit=100"))


def sheet_rows(name, route, query="scale=1"):
    """How many rows the sheet has under its headings."""
    return expect(200, SECOND, "GET", f"/recipes/{name}/{route}.csv?{query}").count(b"\n") - 1


def refusal(port, name, route="trains"):
    return json.loads(expect(422, port, "GET", f"/recipes/{name}/{route}?scale=1"))["code"]


def expect_only_the_last_unit(name, query):
    """All four routes have to give one train, which stays in the largest plant's last unit."""
    for route in "trains", "shortlist":
        left = json.loads(expect(200, SECOND, "GET", f"/recipes/{name}/{route}?{query}"))
        assert [train["units"] for train in left["trains"]] == [[tag(999)]]
        assert sheet_rows(name, route, query) == 1


# How many pipes the first unit needs, besides its usual ones, to bring the plant to its limit.
SPARE_PIPES = 50_000 - sum(min(n, 50) for n in range(999)) - 999


def fill_plant():
    """Makes the largest plant, of 1,000 units and 50,000 pipes."""
    # Each unit has a pipe to the 50 before it, and the last has one to every other.
    for n in range(999):
        expect(201, FIRST, "PUT", f"/units/{tag(n)}", unit(n, range(max(n - 50, 0), n)))
    expect(201, FIRST, "PUT", f"/units/{tag(999)}", unit(999, range(999)))
    expect(204, FIRST, "PUT", f"/units/{tag(0)}", unit(0, [*range(1, 51 + SPARE_PIPES), 999]))


@contextlib.contextmanager
def changed_units(bodies):
    """Replaces units by their numbers, or deletes those given as None, until the block ends."""
    originals = []
    for n, body in bodies.items():
        path = f"/units/{tag(n)}"
        original = json.loads(call(FIRST, "GET", path)[1])
        del original["tag"]
        originals.append((path, original, 204 if body else 201))
        expect(204, FIRST, "PUT" if body else "DELETE", path, body)
    yield
    for path, original, status in reversed(originals):
        expect(status, FIRST, "PUT", path, original)


@contextlib.contextmanager
def two_servers():
    servers = [
        subprocess.Popen(
            [os.environ["PROGRAM"]],
            env={**os.environ, "PORT": str(port), "ADMIN_TOKEN": TOKEN},
            stderr=open(f"server-{port}.log", "w"),
        )
        for port in (FIRST, SECOND)
    ]
    try:
        wait_until_up(FIRST)
        wait_until_up(SECOND)
        yield
    finally:
        for server in servers:
            server.terminate()
            server.wait()
