#!/usr/bin/env python3
"""Carries, withdraws and lands the longest report's changes, while a small team sends run after run."""
import os
import sys
import time
from concurrent.futures import ThreadPoolExecutor

sys.dont_write_bytecode = True
sys.path.insert(0, os.path.join(os.path.dirname(os.path.abspath(__file__)), "support"))
from service import Client, Server, longest_names, new_teams, time_runs, timed


def review_the_largest(team):
    def push(commit, merge_base="m1"):
        """No name is on both sides, so it has 20,000 changes."""
        run = team.upload(commit, merge_base, longest_names("b"))
        return run, timed(f"the report at {commit}", lambda: team.report(run))

    def carried_from(report):
        return [change["carried_from"] for change in report["report"]["added"] + report["report"]["removed"]]

    team.upload_and_approve("m1", longest_names("a"))
    reviewer = Client()
    reviewer.call("POST", "/join", {"name": "reviewer", "password": "a long password"})
    team.owner.call("PUT", f"{team.path}/members/reviewer", {"role": "reviewer"}, 204)

    first, report = push("b1")
    timed("accepting all", lambda: reviewer.call("POST", f"{first}/accept-all"))
    second, carried = push("b2")
    assert carried["run"]["status"] == "passed" and carried_from(carried) == [report["run"]["id"]] * 20_000
    page = carried["run"]["review_path"]
    html = timed("its last page", lambda: reviewer.call("GET", f"{page}?from=19900"))
    assert html.count(b"carried from") == 100 and b"20000 were carried" in html

    names = {"names": list(longest_names("a"))[:120]}
    some = timed("withdrawing some", lambda: reviewer.call("POST", f"{second}/withdraw", names))
    assert some["counts"]["unaccepted"] == 120
    rest = timed("withdrawing all", lambda: reviewer.call("POST", f"{second}/withdraw-all"))
    assert rest["counts"]["unaccepted"] == 20_000

    timed("accepting all on the page", lambda: reviewer.call("POST", f"{page}/accept-all", b"", 303))
    timed("removing the reviewer", lambda: team.owner.call("DELETE", f"{team.path}/members/reviewer", status=204))
    third, report = push("b3")
    assert report["run"]["counts"]["unaccepted"] == 20_000

    team.owner.call("POST", f"{third}/accept-all")
    timed("withdrawing all on the page", lambda: team.owner.call("POST", f"{page}/withdraw-all", b"", 303))
    team.owner.call("POST", f"{second}/accept-all")
    timed("deleting the run where they stand", lambda: team.owner.call("DELETE", second, status=204))
    on_main, report = push("m3", "m3")
    assert report["run"]["counts"]["unaccepted"] == 20_000

    team.owner.call("POST", f"{on_main}/accept-all")
    timed("approving it", lambda: team.owner.call("POST", f"{on_main}/approve", status=204))
    assert push("b4")[1]["run"]["counts"]["unaccepted"] == 20_000


with Server():
    large, small = new_teams(["l" * 64, "small"], history=["m3", "m2", "m1"])

    began = time.monotonic()
    with ThreadPoolExecutor(1) as pool:
        reviewing = pool.submit(review_the_largest, large)
        longest_wait = time_runs(lambda: small.push({"a": b"1"}), until=reviewing.done, pause=0.1)
        reviewing.result()

    # It may wait for one or two of the large team's two dozen changes, but not for many.
    assert longest_wait < (time.monotonic() - began) / 4
