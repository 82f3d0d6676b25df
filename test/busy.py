#!/usr/bin/env python3
"""A large team uploads as fast as it can while a small one uploads too. Then the server is killed."""
import os
import sys
import time
from concurrent.futures import ThreadPoolExecutor

sys.dont_write_bytecode = True
sys.path.insert(0, os.path.join(os.path.dirname(os.path.abspath(__file__)), "support"))
from service import Server, new_teams

FILES = {f"screen-{number}": f"contents {number}".encode() for number in range(500)}

with Server() as server:
    large, small = new_teams(["large", "small"])
    for team in (large, small):
        team.upload_and_approve("m1", FILES)

    def push(number):
        return large.upload(f"b{number}", "m1", {**FILES, "screen-0": f"edit {number}".encode()})

    with ThreadPoolExecutor(16) as pool:
        uploads = [pool.submit(push, number) for number in range(300)]
        uploads[50].result()
        began = time.monotonic()
        report = small.report(small.upload("b1", "m1", FILES))
        print(f"the small team's upload and report: {time.monotonic() - began:.2f} s")
        assert report["run"]["status"] == "passed"
        runs = [upload.result() for upload in uploads]

    print("at the kill:", large.ci.call("GET", large.path)["runs"])
    server.kill()
    server.start()
    for number, run in enumerate(runs):
        [change] = large.report(run)["report"]["changed"]
        assert large.ci.call("GET", change["before"]) == b"contents 0"
        assert large.ci.call("GET", change["after"]) == f"edit {number}".encode()

    assert large.ci.call("GET", large.path)["runs"] == {"queued": 0, "needs_review": 300, "passed": 0, "approved": 1}
