"""What the scripts share: two real copies of the server, and the largest plant and recipes."""
import contextlib
import json
import os
import subprocess
import time
import urllib.error
import urllib.request

TOKEN = "the admin's token for this script"
FIRST, SECOND = int(os.environ["PORT"]), int(os.environ["PORT"]) + 1


def call(port, method, path, body=None):
    request = urllib.request.Request(
        f"http://127.0.0.1:{port}{path}",
        data=None if body is None else json.dumps(body).encode(),
        headers={"Authorization": f"Bearer {TOKEN}", "Content-Type": "application/json"},
        method=method,
    )
    try:
        with urllib.request.urlopen(request, timeout=60) as reply:
            return reply.status, reply.read()
    except urllib.error.HTTPError as refusal:
        return refusal.code, refusal.read()


def expect(status, port, method, path, body=None):
    began = time.monotonic()
    got, reply = call(port, method, path, body)
    assert got == status, (method, path, got, reply[:200])
    if method == "GET":
        print(f"{time.monotonic() - began:6.3f} s {len(reply):9} bytes {got} {path[:80]}")
    return reply


def wait_until_up(port):
    for _ in range(600):
        try:
            if call(port, "GET", "/healthz")[0] == 200:
                return
        except OSError:
            pass
        time.sleep(0.1)
    raise AssertionError("the server didn't start")


def tag(n):
    return f"{n:04}".rjust(32, "U")


def unit(n, connections):
    # A step picks units by its volume: unit n takes n + 1 mL, and over 1,000 mL fits none.
    return {
        "capabilities": CAPABILITIES,
        "min_volume_ml": 1 if n else 0,
        "max_volume_ml": n + 1,
        "connections": [tag(other) for other in connections],
    }


def recipe(volumes):
    steps = [
        {"name": "\U0001f9ea" * 100, "capabilities": CAPABILITIES, "volume_ml": volume}
        for volume in volumes
    ]
    return {"name": "\U0001f9ea" * 100, "steps": steps}


def trains(port, name):
    return json.loads(expect(200, port, "GET", f"/recipes/{name}/trains?scale=1"))["trains"]


def shortlist(port, name):
    return json.loads(expect(200, port, "GET", f"/recipes/{name}/shortlist?scale=1&limit=100"))


def refusal(port, name, route="trains"):
    return json.loads(expect(422, port, "GET", f"/recipes/{name}/{route}?scale=1"))["code"]


CAPABILITIES = [f"{n:02}".rjust(40, "c") for n in range(32)]


def fill_plant():
    """Returns how many pipes the first unit was given to bring the plant to its limit."""
    # 1,000 units and 50,000 pipes: each has one to the 50 before it, and the last has 949 more.
    for n in range(999):
        expect(201, FIRST, "PUT", f"/units/{tag(n)}", unit(n, range(max(n - 50, 0), n)))
    expect(201, FIRST, "PUT", f"/units/{tag(999)}", unit(999, range(999)))
    pipes = sum(min(n, 50) for n in range(999)) + 999
    spare = 50_000 - pipes
    expect(204, FIRST, "PUT", f"/units/{tag(0)}", unit(0, [*range(1, 51 + spare), 999]))
    return spare


@contextlib.contextmanager
def two_servers():
    servers = [
        subprocess.Popen(
            [os.environ["PROGRAM"]],
            env={**os.environ, "PORT": str(port), "ADMIN_TOKEN": TOKEN},
            stderr=open(f"server-{port}.log", "w"),
        )
        for port in (FIRST, SECOND)
    ]
    try:
        wait_until_up(FIRST)
        wait_until_up(SECOND)
        yield
    finally:
        for server in servers:
            server.terminate()
            server.wait()
