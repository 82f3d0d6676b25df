#!/usr/bin/env python3
"""A large team keeps 24 of the largest uploads open, on a server that has memory for only four."""
import os
import sys
import threading
import time
from concurrent.futures import ThreadPoolExecutor

sys.dont_write_bytecode = True
sys.path.insert(0, os.path.join(os.path.dirname(os.path.abspath(__file__)), "support"))
from service import FORM_TYPE, Client, Server, form, new_teams

LARGEST = os.urandom((128 << 20) - 1_000)
BODY = memoryview(form("b1", "m1", {"a": LARGEST}))
one_is_held, release = threading.Event(), threading.Event()


def held_back():
    yield BODY[:-100]
    one_is_held.set()
    release.wait(240)
    yield BODY[-100:]


with Server(STET_MEMORY="2G"):
    large, small = new_teams(["large", "small"])

    # They're all the same run, so they get 200. Half don't say how long they are.
    run = large.send_form(BODY)
    clients = [large.ci, Client({**large.ci.headers, "content-length": str(len(BODY))})] * 12
    with ThreadPoolExecutor(24) as pool:
        try:
            uploads = [pool.submit(ci.call, "POST", f"{large.path}/runs", held_back(), 200, FORM_TYPE) for ci in clients]
            assert one_is_held.wait(120)
            time.sleep(2)  # for the others to take what memory they can

            for name, contents in [("small", b"x"), ("largest", LARGEST)]:
                began = time.monotonic()
                assert small.report(small.upload(name, "m1", {"a": contents}))["run"]["counts"]["added"] == 1
                print(f"the small team's {name} upload and its report: {time.monotonic() - began:.2f} s")
            assert not any(upload.done() for upload in uploads)
        finally:
            release.set()

        # The large team's uploads only waited, and none was refused.
        assert all(run.endswith(upload.result()["id"]) for upload in uploads)
