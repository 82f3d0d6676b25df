#!/usr/bin/env python3
"""Teams prune many files and go on uploading, while a quiet team uploads too."""
import os
import resource
import sys
import time
from concurrent.futures import ThreadPoolExecutor

sys.dont_write_bytecode = True
sys.path.insert(0, os.path.join(os.path.dirname(os.path.abspath(__file__)), "support"))
from service import FORM_TYPE, Server, Team, count_stored_files, form, new_files

PRUNED_FILES = 80_000


def new_form(snapshots, size):
    return form(os.urandom(20).hex(), "m1", new_files(snapshots, size))


def try_pruning(teams, uploads, quiet_uploads):
    """The quiet team's uploads take much less time than it takes to free the others' files."""
    def send(team, body):
        # A pruning team's own uploads may wait too long.
        team.ci.call("POST", f"{team.path}/runs", body, (201, 503), FORM_TYPE)

    runs = [team for team in teams for _ in range(PRUNED_FILES // 5_000 // len(teams))]
    with ThreadPoolExecutor(4) as pool:
        list(pool.map(lambda team: team.push(new_files(5_000)), runs))

    bodies = [(team, new_form(*upload)) for upload in uploads for team in teams]
    quiet_bodies = [new_form(*upload) for upload in quiet_uploads]
    with ThreadPoolExecutor(len(bodies)) as pool:
        list(pool.map(lambda team: team.prune(0), teams))
        began = time.monotonic()
        sending = [pool.submit(send, team, body) for team, body in bodies]
        time.sleep(0.3)  # for them to take what they can

        waits = []
        for body in quiet_bodies:
            sent_at = time.monotonic()
            quiet.send_form(body)
            waits.append(time.monotonic() - sent_at)

        while count_stored_files() > PRUNED_FILES / 8:
            assert time.monotonic() - began < 240, "the files weren't freed"
            time.sleep(0.2)
        freeing = time.monotonic() - began
        print(f"{len(teams)} teams' files were freed in {freeing:.1f} s, and the quiet team's longest wait was {max(waits):.2f} s")
        assert max(waits) < max(freeing / 2, 1.5)
        for upload in sending:
            upload.result()


# This is the usual limit for a login or a service, and the server inherits it.
resource.setrlimit(resource.RLIMIT_NOFILE, (1024, 1024))

with Server(STET_MEMORY="512M"):
    quiet, *busy = [Team(f"team-{number}") for number in range(3)]
    for team in [quiet, *busy]:
        team.send_history(["m1"])

    try_pruning(busy, uploads=[(10, 16)] * 8, quiet_uploads=[(200, 16)])
