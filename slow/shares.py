#!/usr/bin/env python3
"""Takes the most that a member can have deferred through the built server: 100 recalls of 5,000 files
with the longest names. Run it as `slow/shares.py PROGRAM`, or add a smaller number of recalls."""
import sys, time
from concurrent.futures import ThreadPoolExecutor
from built_server import server, timed

RECALLS = int(sys.argv[2]) if len(sys.argv) > 2 else 100
EXPERIMENT, NAMES = "e" * 255, [f"{number:0255}" for number in range(5000)]


def deferred(api):
    return api.call("GET", "/shares")["items"][0]["deferred"]


def wait_until_let_in(api):
    deadline = time.time() + 600
    while deferred(api) > 0:
        assert time.time() < deadline, "the files weren't let in"
        time.sleep(0.2)


with server(SHARE_BYTES="5000") as api:
    api.send("PUT", "/experiments/large/files/a", b"x" * 5000).read()
    with ThreadPoolExecutor(16) as pool:
        list(pool.map(
            lambda name: api.send("PUT", f"/experiments/{EXPERIMENT}/files/{name}", b"x").read(), NAMES))
    api.wait_for_migration()

    large = api.call("POST", "/recalls", {"experiment": "large"})["id"]
    with timed(f"make {RECALLS - 1} recalls that are all deferred"):
        ids = [api.call("POST", "/recalls", {"experiment": EXPERIMENT})["id"] for _ in range(RECALLS - 1)]
    assert deferred(api) == 5000
    with timed("list 1,000 deferred files"):
        page = api.call("GET", f"/recalls/{ids[-1]}/files?limit=1000")
        assert page["items"][-1]["wait"]["files_before"] == 999
    with timed("delete the oldest, which moves every file's turn"):
        api.call("DELETE", f"/recalls/{ids[0]}")
    with timed("release the file that held them all up"):
        api.call("DELETE", f"/recalls/{large}/files/a")
    with timed("wait for the rest to be let in"):
        wait_until_let_in(api)
    assert api.call("GET", f"/recalls/{ids[-1]}")["files"]["waiting"] == 5000
    with timed("take 100 steps"):
        assert len(api.call("POST", "/drives/advance", {"steps": 100})["events"]) == 100
