#!/usr/bin/env python3
"""Teams prune 400,000 files with no pauses while their CI runs, and a quiet team sends run after run.

An argument gives the number of teams, in place of two. This takes minutes, so the gate leaves it out.
Run it in an empty folder, with the built server's path in PROGRAM and a free port in PORT.
"""
import os
import sys
import threading
from concurrent.futures import ThreadPoolExecutor

sys.dont_write_bytecode = True
sys.path.insert(0, os.path.join(os.path.dirname(os.path.abspath(__file__)), "..", "test", "support"))
from service import FORM_TYPE, Server, limit_open_files, new_files, new_form, new_teams, time_runs

TEAMS = int(sys.argv[1]) if len(sys.argv) > 1 else 2
stop = threading.Event()


def keep_uploading(team, has_room_again):
    while not stop.is_set():
        was_pruned = team.pruning.done()
        body = new_form(10)
        if "id" in team.ci.call("POST", f"{team.path}/runs", body, (201, 503), FORM_TYPE) and was_pruned:
            has_room_again.add(team)


limit_open_files()

with Server():
    quiet, *busy = new_teams(f"team-{number}" for number in range(TEAMS + 1))
    with ThreadPoolExecutor(4) as pool:
        list(pool.map(lambda team: team.push(new_files(10_000)), busy * (40 // TEAMS)))

    has_room_again = set()
    with ThreadPoolExecutor(9 * TEAMS) as pool:
        for team in busy:
            team.pruning = pool.submit(team.prune, 0)
        jobs = [pool.submit(keep_uploading, team, has_room_again) for team in busy * 8]
        try:
            longest_wait = time_runs(
                lambda: quiet.send_form(new_form(1_000)),
                until=lambda: len(has_room_again) == TEAMS or any(job.done() for job in jobs),
            )
        finally:
            stop.set()
        for job in jobs + [team.pruning for team in busy]:
            job.result()

    assert longest_wait < 20
