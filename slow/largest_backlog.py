#!/usr/bin/env python3
"""A large team sends 24 of the largest uploads at once, while a small team sends run after run.

This takes over a minute, so the gate leaves it out. Run it in an empty folder, with the built
server's path in PROGRAM and a free port in PORT.
"""
import os
import sys
import time
from concurrent.futures import ThreadPoolExecutor

sys.dont_write_bytecode = True
sys.path.insert(0, os.path.join(os.path.dirname(os.path.abspath(__file__)), "..", "test", "support"))
from service import Server, Team, form


def largest_form(commit):
    return form(commit, "m1", {f"{number:0512}": os.urandom(12_500) for number in range(10_000)})


with Server(STET_MEMORY="8G"):
    large, small = Team("large"), Team("small")
    for team in (large, small):
        team.send_history(["m1"])

    bodies = [largest_form(f"b{number}") for number in range(24)]
    waits, first_began = [], time.monotonic()
    with ThreadPoolExecutor(24) as pool:
        uploads = [pool.submit(large.send_form, body) for body in bodies]
        while not all(upload.done() for upload in uploads):
            began = time.monotonic()
            small.report(small.upload(f"b{len(waits)}", "m1", {"a": os.urandom(1_000)}))
            waits.append(time.monotonic() - began)
            time.sleep(0.1)

    total = time.monotonic() - first_began
    print(f"the backlog: {total:.0f} s")
    print(f"the small team's runs: median {sorted(waits)[len(waits) // 2]:.2f} s, longest {max(waits):.2f} s")

    # It may wait for one of the large team's uploads, but not for several.
    assert max(waits) < 2 * total / 24
    for upload in uploads:
        assert large.report(upload.result())["run"]["counts"]["added"] == 10_000
