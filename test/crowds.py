#!/usr/bin/env python3
"""Several busy teams upload at once to a small server, while a quiet team uploads too."""
import os
import random
import sys
import threading
import time
from concurrent.futures import ThreadPoolExecutor

sys.dont_write_bytecode = True
sys.path.insert(0, os.path.join(os.path.dirname(os.path.abspath(__file__)), "support"))
from service import FORM_TYPE, MIB, Client, Server, form, limit_open_files, longest_names, new_form, new_teams


def try_crowd(quiet, teams, uploads_each, snapshots, size, is_slow):
    """Nobody is refused, and the quiet team gets its reports without waiting for a slow client."""
    crowd = f"{len(teams)} teams, {uploads_each} uploads each of {snapshots} x {size} bytes, slow: {is_slow}"
    print(crowd, flush=True)
    release = threading.Event()

    def send(team, body):
        def chunks():
            yield body[:-10]
            if is_slow:
                release.wait(240)
            yield body[-10:]

        ci = Client({**team.ci.headers, "content-length": str(len(body))})
        return f"{team.path}/runs/" + ci.call("POST", f"{team.path}/runs", chunks(), 201, FORM_TYPE)["id"]

    bodies = [memoryview(new_form(snapshots, size)) for _ in range(uploads_each)]
    with ThreadPoolExecutor(len(teams) * uploads_each) as pool:
        try:
            uploads = [(team, pool.submit(send, team, body)) for body in bodies for team in teams]
            if is_slow:
                time.sleep(1)  # for them to take what they can

            for quiet_size in [100, MIB, 30 * MIB]:
                assert quiet.report(quiet.send_form(new_form(1, quiet_size)))["run"]["counts"]["added"] == 1, crowd
            assert not (is_slow and any(upload.done() for _, upload in uploads)), crowd
        finally:
            release.set()

        for team, upload in uploads:
            assert team.report(upload.result())["run"]["counts"]["added"] == snapshots, crowd


limit_open_files()

with Server(STET_MEMORY="512M"):
    quiet, *busy = new_teams(f"team-{number}" for number in range(25))

    try_crowd(quiet, busy[:2], uploads_each=2, snapshots=1, size=31 * MIB, is_slow=True)
    try_crowd(quiet, busy[:1], uploads_each=60, snapshots=100, size=100, is_slow=False)

    # Each of these crowds sends about 300 MiB, which is over half of the server's memory.
    draw = random.Random(1)
    for is_slow in [False, True] * 3:
        teams, uploads_each = draw.randint(3, len(busy)), draw.randint(2, 5)
        snapshots = draw.choice([1, 10, 100])
        size = 300 * MIB // (teams * uploads_each * snapshots)
        try_crowd(quiet, busy[:teams], uploads_each, snapshots, size, is_slow)

    # These need little memory, but each has some 200 uploads open, with many new files.
    for is_slow in [False, True] * 2:
        teams = draw.randint(1, len(busy))
        try_crowd(quiet, busy[:teams], 200 // teams, draw.randint(20, 70), draw.choice([20, 4_000]), is_slow)

    # README.md says that four files for each upload are enough. These all arrive at the same moment.
    try_crowd(quiet, busy[:5], uploads_each=50, snapshots=64, size=2_000, is_slow=True)

# The same, while another team keeps the store busy with the longest reports, which need more memory.
with Server(STET_MEMORY="2G"):
    quiet, saver, *busy = new_teams(f"later-team-{number}" for number in range(7))
    longest = [form(f"b{number}", "m1", longest_names("a")) for number in range(8)]
    with ThreadPoolExecutor(2) as others:
        saving = others.map(saver.send_form, longest)
        try_crowd(quiet, busy, uploads_each=50, snapshots=20, size=4_000, is_slow=True)
        list(saving)
