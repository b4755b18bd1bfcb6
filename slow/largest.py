#!/usr/bin/env python3
"""Takes these through the built server: the largest file that the default limits allow, a file that
fills a whole tape, and a recall from 2,000 tapes. It needs about 33 GiB of disk. Run it as
`slow/largest.py PROGRAM`."""
import hashlib, json, os
from built_server import server, timed

path, block = "/experiments/storm/files/huge", os.urandom(1 << 20)


def upload(api, gib):
    with timed(f"upload {gib} GiB"):
        return json.load(api.send("PUT", path, (block for _ in range(gib * 1024))))


with server(IDLE_AFTER="1h") as api:
    stored = upload(api, 4)
    with timed("download it from the fast disk"):
        reply = api.send("GET", path + "/content")
        assert hashlib.file_digest(reply, "sha256").hexdigest() == stored["sha256"]
    with timed("download its first bytes, and then its last"):
        assert api.send("GET", path + "/content", range="bytes=0-9").read() == block[:10]
        assert api.send("GET", path + "/content", range="bytes=-10").read() == block[-10:]

# Staging the larger one takes more CPU time than a request is usually allowed.
for gib in (4, 16):
    with server(STAGING_BYTES=f"{gib}GiB") as api:
        stored = upload(api, gib)
        with timed("migrate it"):
            api.wait_for_migration()
        api.call("POST", "/recalls", {"experiment": "storm"})
        with timed("stage it"):
            events = api.call("POST", "/drives/advance", {"steps": 2})["events"]
            assert events[1]["outcome"] == "staged"
        with timed("download it"):
            reply = api.send("GET", path + "/content")
            assert hashlib.file_digest(reply, "sha256").hexdigest() == stored["sha256"]
        with timed("download its last bytes"):
            assert api.send("GET", path + "/content", range="bytes=-10").read() == block[-10:]

with server(TAPE_BYTES="2") as api:
    with timed("upload and migrate 4,000 files to 2,000 tapes"):
        for number in range(4000):
            api.send("PUT", f"/experiments/storm/files/{number}", b"x").read()
        api.wait_for_migration()
    with timed("recall them twice"):
        first, second = (api.call("POST", "/recalls", {"experiment": "storm"}) for _ in range(2))
    with timed("list 1,000 places in line"):
        api.call("GET", f"/recalls/{first['id']}/files?limit=1000")
    with timed("take 1,000 steps"):
        assert len(api.call("POST", "/drives/advance", {"steps": 1000})["events"]) == 1000
    with timed("recall them urgently, and list the line"):
        third = api.call("POST", "/recalls", {"experiment": "storm", "urgent": True})
        assert all(tape["urgent"] for tape in api.call("GET", "/status")["waiting"])
    with timed("take 1,000 more steps"):
        assert len(api.call("POST", "/drives/advance", {"steps": 1000})["events"]) == 1000
    with timed("cancel all three"):
        for recall in (first, second, third):
            api.call("DELETE", f"/recalls/{recall['id']}")
    assert api.call("GET", "/status")["waiting"] == []
