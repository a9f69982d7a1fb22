#!/usr/bin/env python3
"""Runs days of millions of records through the built server. It takes some ten minutes, and 5 GB.

    stet build && PROGRAM=tmp/main PORT=8099 slow/huge_days.py
"""
import itertools
import os
import sys
import tempfile
import threading
import time
from concurrent.futures import ThreadPoolExecutor

sys.path.insert(0, os.path.join(os.path.dirname(__file__), "../test"))
from harness import DAY, accept, define, order, post, read, send, start, timed

PAIRS = 1_000_000
GROUPS = 2_199_999


def send_bad_day():
    """Every pair differs in 100 amounts, by its own gaps. With a tolerance, a report reads them all."""
    define("bad", {f"f{n}": {"type": "number"} for n in range(100)})
    define("other", {})
    accept("bad", "f0", "0.01")
    send("old", "bad", PAIRS, lambda i: {"id": i} | {f"f{n}": i + n + 1 for n in range(100)}, at_once=2)
    send("new", "bad", PAIRS, lambda i: {"id": i} | {f"f{n}": 0 for n in range(100)}, at_once=2)


def rerun_while_posting():
    """Old goes on posting to that day and to another job, and an analyst adds tolerances."""
    done = threading.Event()

    def repeat(write):
        waits = []
        for number in itertools.count():
            began = time.monotonic()
            write(number)
            waits.append(time.monotonic() - began)
            if done.wait(2):
                return waits

    with ThreadPoolExecutor(3) as pool:
        same_day = pool.submit(repeat, lambda n: post("old", "bad", [{"id": PAIRS + n}]))
        other_job = pool.submit(repeat, lambda n: post("old", "other", [{"id": n}]))
        tolerances = pool.submit(repeat, lambda n: accept("bad", f"unused{n}", "0.01"))
        try:
            time.sleep(3)
            before = order("bad", "new")["before"]
        finally:
            done.set()

    assert (before["unaccepted"], before["tolerated"]) == (PAIRS, 0), before
    assert tolerances.result() and max(other_job.result()) < 2, other_job.result()
    report = read(f"/jobs/bad/days/{DAY}")
    assert report["new"]["set_aside"] == PAIRS, report
    assert report["old"]["received"] == PAIRS + len(same_day.result()), report


def send_many_groups():
    """Each different pair is a group of its own."""
    define("groups", {"f0": {"type": "number"}})
    bits = lambda i: {f"t{n}": "x" for n in range(i.bit_length()) if i >> n & 1}
    send("old", "groups", GROUPS + 1, lambda i: {"id": i, "f0": 1}, at_once=2)
    send("new", "groups", GROUPS + 1, lambda i: {"id": i, "f0": i + 1} | bits(i), at_once=2)


def list_many_groups():
    ids = []
    for query, size in [("limit=1", 1), ("skip=1", 50), ("skip=1000900&limit=200", 200), (f"skip={GROUPS - 2}", 2)]:
        page = read(f"/jobs/groups/days/{DAY}/groups?{query}")
        assert page["total"] == GROUPS and [group["pairs"] for group in page["groups"]] == [1] * size, page
        ids += [group["id"] for group in page["groups"]]
    assert ids == sorted(set(ids))


def main():
    with tempfile.TemporaryDirectory() as os.environ["DATA"]:
        server = start()
        try:
            for step in [send_bad_day, rerun_while_posting, send_many_groups, list_many_groups]:
                timed(step.__name__, step)
        finally:
            server.kill()
            server.wait()


if __name__ == "__main__":
    main()
