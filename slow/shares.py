#!/usr/bin/env python3
"""Takes the most that a member can have deferred through the built server: 100 recalls of 5,000 files
with the longest names. Run it as `slow/shares.py PROGRAM`, or add a smaller number of recalls."""
import sys, time
from concurrent.futures import ThreadPoolExecutor
from built_server import server, timed

RECALLS = int(sys.argv[2]) if len(sys.argv) > 2 else 100
EXPERIMENT, NAMES = "e" * 255, [f"{number:0255}" for number in range(5000)]


def deferred(api):
    return api.call("GET", "/shares")["items"][0]["deferred"]


def wait_until_let_in(api, but=0):
    deadline = time.time() + 600
    while deferred(api) > but:
        assert time.time() < deadline, "the files weren't let in"
        time.sleep(0.2)


def upload(api, **large):
    for name, size in large.items():
        api.send("PUT", f"/experiments/large/files/{name}", b"x" * size).read()
    with ThreadPoolExecutor(16) as pool:
        list(pool.map(
            lambda name: api.send("PUT", f"/experiments/{EXPERIMENT}/files/{name}", b"x").read(), NAMES))
    api.wait_for_migration()


def recall(api, experiment, urgent=False):
    return api.call("POST", "/recalls", {"experiment": experiment, "urgent": urgent})["id"]


for urgent in (False, True):
    with server(SHARE_BYTES="5000") as api:
        upload(api, a=5000)
        large = recall(api, "large")
        with timed(f"make {RECALLS - 1} {'urgent' if urgent else 'ordinary'} recalls that are all deferred"):
            ids = [recall(api, EXPERIMENT, urgent) for _ in range(RECALLS - 1)]
        assert deferred(api) == 5000
        with timed("list 1,000 deferred files"):
            page = api.call("GET", f"/recalls/{ids[-1]}/files?limit=1000")
            assert page["items"][-1]["wait"]["files_before"] == 999
        with timed("delete the oldest, which moves every file's turn"):
            api.call("DELETE", f"/recalls/{ids[0]}")
        with timed("release the file that held them all up"):
            api.call("DELETE", f"/recalls/{large}/files/a")
        with timed("wait for the rest to be let in"):
            wait_until_let_in(api)
        assert api.call("GET", f"/recalls/{ids[-1]}")["files"]["waiting"] == 5000
        with timed("take 100 steps"):
            assert len(api.call("POST", "/drives/advance", {"steps": 100})["events"]) == 100

with server(SHARE_BYTES="5001") as api:
    upload(api, a=1, b=5001)
    recall(api, "large")
    ids = [recall(api, EXPERIMENT) for _ in range(RECALLS - 2)]
    assert deferred(api) == 5001
    with timed("make an urgent recall that takes them all past a file that doesn't fit"):
        recall(api, EXPERIMENT, urgent=True)
    with timed("wait for the rest to be let in"):
        wait_until_let_in(api, but=1)
    assert api.call("GET", f"/recalls/{ids[-1]}")["files"]["waiting"] == 5000
    assert [tape["urgent"] for tape in api.call("GET", "/status")["waiting"]].count(True) == 1
