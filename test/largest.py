#!/usr/bin/env python3
"""Sends the largest input that the limits allow through each route of the built server."""
import os
import sys

sys.dont_write_bytecode = True
sys.path.insert(0, os.path.join(os.path.dirname(os.path.abspath(__file__)), "support"))
from service import FORM_TYPE, Client, Server, Team, longest_names, timed


def commit(number):
    return f"{number:064x}"


with Server():
    team = Team("web")

    # A full history, whose only baseline is at its oldest commit.
    for oldest in range(0, 99_999, 9_999):
        team.send_history([commit(number) for number in range(min(oldest + 9_999, 99_999), oldest - 1, -1)])
    team.send_history([commit(100_000), commit(99_999)], status=409)

    files = longest_names("a", lambda: os.urandom(12_500))
    baseline = timed("10,000 new snapshots", lambda: team.upload(commit(0), commit(0), files))
    team.owner.call("POST", f"{baseline}/approve", status=204)

    same = timed("the same again", lambda: team.upload("same", commit(99_999), files))
    report = timed("their report", lambda: team.report(same))
    assert report["run"]["baseline_commit"] == commit(0)
    assert report["report"]["unchanged"] == sorted(files)

    # No name is on both sides, which makes the longest report.
    renamed = team.upload("renamed", commit(99_999), longest_names("b"))
    report = timed("the longest report", lambda: team.report(renamed))
    assert report["run"]["counts"]["unaccepted"] == 20_000
    timed("its last page", lambda: team.owner.call("GET", report["run"]["review_path"] + "?from=19900"))
    assert timed("accepting it", lambda: team.owner.call("POST", f"{renamed}/accept-all"))["status"] == "passed"
    timed("accepting more", lambda: team.owner.call("POST", f"{renamed}/accept", {"names": list(files)[:120]}))
    timed("deleting it", lambda: team.owner.call("DELETE", renamed, status=204))

    # The same report on the main line, which outlasts its baseline once it's approved.
    later = team.upload(commit(1), commit(1), longest_names("b"))
    team.report(later)
    team.owner.call("POST", f"{later}/approve", status=204)
    assert same.split("/")[-1] in team.owner.call("DELETE", baseline, status=409)["message"]
    team.owner.call("DELETE", same, status=204)
    timed("deleting an approved run", lambda: team.owner.call("DELETE", baseline, status=204))
    report = timed("a report without its baseline", lambda: team.report(later))
    assert [change["before"] for change in report["report"]["removed"]] == [None] * 10_000
    page = timed("its last page", lambda: team.owner.call("GET", report["run"]["review_path"] + "?from=19900"))
    assert page.count(b"Removed: ") == page.count(b"was deleted") == 100

    large = os.urandom((128 << 20) - 1_000)
    run = timed("one large snapshot", lambda: team.upload("large", commit(1), {"large": large}))
    assert team.ci.call("GET", f"{run}/snapshot?name=large") == large

    too_large = Client({**team.ci.headers, "content-length": str((128 << 20) + 1)})
    too_large.call("POST", f"{team.path}/runs", b"", 413, FORM_TYPE)

    timed("forgetting the history", lambda: team.owner.call("DELETE", f"{team.path}/main-line", status=204))

    # A team may have 100 keys, and one person has made them all.
    for _ in range(99):
        team.owner.call("POST", f"{team.path}/keys", {"label": "x" * 200}, 201)
    assert len(timed("listing the keys", lambda: team.owner.call("GET", f"{team.path}/keys"))["keys"]) == 100
    heir = Client()
    heir.call("POST", "/join", {"name": "heir", "password": "a long password"})
    team.owner.call("PUT", f"{team.path}/members/heir", {"role": "owner"}, 204)
    timed("removing their maker", lambda: heir.call("DELETE", f"{team.path}/members/web", status=204))
    assert heir.call("GET", f"{team.path}/keys")["keys"] == []
