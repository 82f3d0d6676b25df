#!/usr/bin/env python3
"""Prunes the longest reports, many small runs and the baselines of the longest history, while a
small team sends run after run. Then many teams prune at once.

An argument gives the number of small runs, in place of the gate's 3,000.
"""
import os
import sys
import time
from concurrent.futures import ThreadPoolExecutor

sys.dont_write_bytecode = True
sys.path.insert(0, os.path.join(os.path.dirname(os.path.abspath(__file__)), "support"))
from service import Server, Team, longest_names, new_files, new_teams, time_runs, timed

SMALL_RUNS = int(sys.argv[1]) if len(sys.argv) > 1 else 3_000


def prune(team, keep):
    """Returns how many runs each call deleted."""
    counts, times, more = [], [], True
    while more:
        began = time.monotonic()
        reply = team.owner.call("POST", f"{team.path}/prune", {"keep": keep})
        times.append(time.monotonic() - began)
        counts.append(reply["deleted"])
        more = reply["more"]
        assert reply["deleted"] > 0 or not more
    print(f"{sum(counts)} runs in {len(counts)} calls: {sum(times):.2f} s, longest {max(times):.2f} s")
    return counts


def prune_beside(small, team, keep):
    with ThreadPoolExecutor(1) as pool:
        pruning = pool.submit(prune, team, keep)
        time_runs(lambda: small.push({"a": b"1"}), until=pruning.done)
    return pruning.result()


def run_counts(team):
    return team.owner.call("GET", team.path)["runs"]


with Server() as server:
    large, many, small = new_teams(["l" * 64, "m" * 64, "small"])
    forked = Team("f" * 64)

    # No name is on both sides, so each has 20,000 changes. Together they wouldn't fit in one change.
    large.upload_and_approve("m1", longest_names("a"))
    for prefix in "bcd":
        run = large.upload(prefix, "m1", longest_names(prefix))
        large.report(run)
        assert large.owner.call("POST", f"{run}/accept-all")["status"] == "passed"
    assert prune_beside(small, large, 0) == [1, 1, 1, 1]

    # The oldest third are baselines that the newest third need, so each call has to pass them all.
    third = SMALL_RUNS // 3
    commits = [f"{number:064x}" for number in range(third)]
    many.owner.call("DELETE", f"{many.path}/main-line", status=204)
    for oldest in range(0, third, 9_999):
        many.send_history(commits[oldest:oldest + 10_000][::-1])
    with ThreadPoolExecutor(8) as pool:
        list(pool.map(lambda commit: many.upload_and_approve(commit, {}), commits))
        for branch in ("old", "new"):
            list(pool.map(lambda commit: many.upload(branch, commit, {}), commits))
    while run_counts(many)["queued"]:
        time.sleep(0.1)

    assert prune(many, 1_000_000) == [0]
    counts = prune_beside(small, many, third)
    assert sum(counts) == third and max(counts) <= 500

    server.kill()
    server.start()
    assert not any(run_counts(large).values())
    assert run_counts(many) == {"queued": 0, "needs_review": 0, "passed": third, "approved": third}
    assert sum(prune_beside(small, many, 0)) == 2 * third

    # The history is full. Its oldest commit has a baseline, and so has each of 600 forks at its tip.
    commits = [f"{number:064x}" for number in range(100_000)]
    trunk, tips = commits[:-600], commits[-600:]
    for commit in tips:
        forked.send_history([commit, trunk[-1]])
        forked.upload_and_approve(commit, {})
    for newest in range(0, len(trunk), 9_999):
        forked.send_history(trunk[::-1][newest:newest + 10_000])
    forked.upload_and_approve(trunk[0], {})
    while run_counts(forked)["queued"]:
        time.sleep(0.1)

    assert prune_beside(small, forked, 1) == [0]
    assert prune_beside(small, forked, 0) == [500, 101]

    # Each of the small team's many batches has to get its turn at the store among all of theirs.
    crowd = new_teams(f"team-{number}" for number in range(10))
    files = longest_names("a")
    with ThreadPoolExecutor(len(crowd)) as pool:
        list(pool.map(lambda team: team.push(files), crowd * 3))
        pruning = [pool.submit(team.prune, 0) for team in crowd]
        timed("the small team's run beside ten pruning teams", lambda: small.upload("b1", "m1", new_files(200)))
        assert not any(team.done() for team in pruning)
        assert [team.result() for team in pruning] == [3] * len(crowd)
