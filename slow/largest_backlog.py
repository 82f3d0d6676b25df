#!/usr/bin/env python3
"""A large team sends 24 of the largest uploads at once, while a small team sends run after run.

This takes over a minute, so the gate leaves it out. Run it in an empty folder, with the built
server's path in PROGRAM and a free port in PORT.
"""
import os
import sys
import time
from concurrent.futures import ThreadPoolExecutor

sys.dont_write_bytecode = True
sys.path.insert(0, os.path.join(os.path.dirname(os.path.abspath(__file__)), "..", "test", "support"))
from service import Server, form, longest_names, new_files, new_teams, time_runs


def largest_form(commit):
    return form(commit, "m1", longest_names("a", lambda: os.urandom(12_500)))


with Server(STET_MEMORY="8G"):
    large, small = new_teams(["large", "small"])

    bodies = [largest_form(f"b{number}") for number in range(24)]
    began = time.monotonic()
    with ThreadPoolExecutor(24) as pool:
        uploads = [pool.submit(large.send_form, body) for body in bodies]
        longest_wait = time_runs(
            lambda: small.push(new_files(1, 1_000)), until=lambda: all(upload.done() for upload in uploads), pause=0.1
        )

    total = time.monotonic() - began
    print(f"the backlog: {total:.0f} s")

    # It may wait for one of the large team's uploads, but not for several.
    assert longest_wait < 2 * total / 24
    for upload in uploads:
        assert large.report(upload.result())["run"]["counts"]["added"] == 10_000
