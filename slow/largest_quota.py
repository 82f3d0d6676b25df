#!/usr/bin/env python3
"""A team comes up to its million files with uploads that overlap, and then one is refused.

This takes minutes, so the gate leaves it out. Run it in an empty folder, with the built server's path
in PROGRAM and a free port in PORT.
"""
import os
import sys
import time
from concurrent.futures import ThreadPoolExecutor

sys.dont_write_bytecode = True
sys.path.insert(0, os.path.join(os.path.dirname(os.path.abspath(__file__)), "..", "test", "support"))
from service import FORM_TYPE, Server, new_files, new_form, new_teams, stored_files

with Server():
    [web] = new_teams(["web"])
    with ThreadPoolExecutor(8) as pool:
        list(pool.map(lambda _: web.push(new_files(5_000)), range(198)))
        list(pool.map(web.push, [new_files(5_000)] * 2))
    assert len(stored_files()) == 995_000

    large = new_form(6_000)
    assert web.ci.call("POST", f"{web.path}/runs", large, 507, FORM_TYPE)["error"] == "too_many_files"
    time.sleep(30)
    web.push(new_files(100))

    assert web.prune(200) == 1
    time.sleep(30)
    web.send_form(large)
    assert len(stored_files()) == 996_100
