#!/usr/bin/env python3
"""Teams prune many files and go on uploading, while a quiet team uploads too."""
import os
import random
import sys
import time
from concurrent.futures import ThreadPoolExecutor

sys.dont_write_bytecode = True
sys.path.insert(0, os.path.join(os.path.dirname(os.path.abspath(__file__)), "support"))
from service import FORM_TYPE, MIB, Server, limit_open_files, new_files, new_form, new_teams, stored_files

PRUNED_FILES = 60_000


def try_pruning(quiet, teams, under_way, later, quiet_uploads):
    """Each of the quiet team's uploads is quick, or ends before half of the others' files are freed.

    An upload is given as its number of snapshots and their size. Each team begins those in
    `under_way` just before it prunes, and those in `later` just after.
    """
    def send(team, body):
        # A pruning team's own uploads may wait too long.
        team.ci.call("POST", f"{team.path}/runs", body, (201, 503), FORM_TYPE)

    kept = stored_files()
    runs = [team for team in teams for _ in range(PRUNED_FILES // 2_500 // len(teams))]
    with ThreadPoolExecutor(4) as pool:
        list(pool.map(lambda team: team.push(new_files(2_500)), runs))

    pruned = stored_files() - kept
    first, second = [[(team, new_form(*upload)) for upload in some for team in teams] for some in (under_way, later)]
    quiet_bodies = [new_form(*upload) for upload in quiet_uploads]
    with ThreadPoolExecutor(len(first + second + teams)) as pool:
        sending = [pool.submit(send, team, body) for team, body in first]
        time.sleep(0.2)
        list(pool.map(lambda team: team.prune(0), teams))
        sending += [pool.submit(send, team, body) for team, body in second]
        time.sleep(0.5)  # for them to take what they can

        for body in quiet_bodies:
            to_free, began = len(stored_files() & pruned), time.monotonic()
            quiet.send_form(body)
            wait, left = time.monotonic() - began, len(stored_files() & pruned)
            print(f"beside {len(teams)} teams, {len(body)} bytes took {wait:.2f} s, and {left} of {to_free} files were left")
            assert left > to_free / 2 or wait < 1.5

        for upload in sending:
            upload.result()

    # On a slow disk those may have been refused, and so would the next crowd's first uploads.
    deadline = time.monotonic() + 240
    while stored_files() & pruned:
        assert time.monotonic() < deadline, "the files weren't freed"
        time.sleep(0.5)


limit_open_files()

with Server(STET_MEMORY="512M"):
    quiet, *busy = new_teams(f"team-{number}" for number in range(9))

    try_pruning(quiet, busy[:2], under_way=[], later=[(10, 16)] * 8, quiet_uploads=[(200, 16)])

    # These are enough to take all the open files, and all the memory for small and for large uploads.
    draw = random.Random(1)
    under_way = [(draw.randint(1_000, 1_500), draw.randint(size, size * 5 // 4)) for size in (2_000, 8_000)]
    later = [(draw.randint(1, 70), draw.choice([16, 4_000])) for _ in range(4)]
    try_pruning(quiet, busy, under_way, later, quiet_uploads=[(200, 16), (1, 3 * MIB), (1, 30 * MIB)])
