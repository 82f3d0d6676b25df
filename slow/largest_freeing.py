#!/usr/bin/env python3
"""Teams prune 400,000 files with no pauses while their CI runs, and a quiet team sends run after run.

An argument gives the number of teams, in place of two. This takes minutes, so the gate leaves it out.
Run it in an empty folder, with the built server's path in PROGRAM and a free port in PORT.
"""
import os
import resource
import sys
import threading
import time
from concurrent.futures import ThreadPoolExecutor

sys.dont_write_bytecode = True
sys.path.insert(0, os.path.join(os.path.dirname(os.path.abspath(__file__)), "..", "test", "support"))
from service import FORM_TYPE, Server, Team, form, new_files

TEAMS = int(sys.argv[1]) if len(sys.argv) > 1 else 2
stop = threading.Event()


def keep_uploading(team, has_room_again):
    while not stop.is_set():
        was_pruned = team.pruning.done()
        body = form(os.urandom(20).hex(), "m1", new_files(10))
        if "id" in team.ci.call("POST", f"{team.path}/runs", body, (201, 503), FORM_TYPE) and was_pruned:
            has_room_again.add(team)


resource.setrlimit(resource.RLIMIT_NOFILE, (1024, 1024))

with Server():
    quiet, *busy = [Team(f"team-{number}") for number in range(TEAMS + 1)]
    for team in [quiet, *busy]:
        team.send_history(["m1"])
    with ThreadPoolExecutor(4) as pool:
        list(pool.map(lambda team: team.push(new_files(10_000)), busy * (40 // TEAMS)))

    waits, has_room_again = [], set()
    with ThreadPoolExecutor(9 * TEAMS) as pool:
        for team in busy:
            team.pruning = pool.submit(team.prune, 0)
        jobs = [pool.submit(keep_uploading, team, has_room_again) for team in busy * 8]
        try:
            while len(has_room_again) < TEAMS and not any(job.done() for job in jobs):
                began = time.monotonic()
                quiet.upload(f"b{len(waits)}", "m1", new_files(1_000))
                waits.append(time.monotonic() - began)
        finally:
            stop.set()
        for job in jobs + [team.pruning for team in busy]:
            job.result()

    print(f"the quiet team's {len(waits)} runs: median {sorted(waits)[len(waits) // 2]:.2f} s, longest {max(waits):.2f} s")
    assert max(waits) < 20
