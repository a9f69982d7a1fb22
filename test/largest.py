#!/usr/bin/env python3
"""Runs the largest inputs through the built server, and kills it to see that they're kept.

RECORDS sets how many records each system sends on the busy day.
"""
import itertools
import multiprocessing
import os
import threading
from concurrent.futures import ThreadPoolExecutor
from datetime import date, timedelta

from harness import (
    BATCH, DAY, accept, call, call_on, compact, connect, define, order, post, read, request_on,
    send_and_close, start, timed,
)

RECORDS = int(os.environ.get("RECORDS", 20_000))
WEEKDAYS = ["monday", "tuesday", "wednesday", "thursday", "friday", "saturday", "sunday"]


def busy_day():
    """Both systems post at once. Every pair differs by its own amount, which is the costliest."""
    define("busy", {"id": {"type": "code"}, "amount": {"type": "number", "old_places": 2}})
    sides = [
        ("old", lambda i: {"id": f"{i:012}", "amount": "000000000", "name": "Ann Lee     "}),
        ("new", lambda i: {"id": i, "amount": i + 1, "name": "Ann Lee"}),
    ]
    with ThreadPoolExecutor() as pool:
        list(pool.map(lambda side: send_and_close(side[0], "busy", RECORDS, side[1]), sides))


def judge_busy_day():
    for within, verdict in [(RECORDS - 1, "unclean"), (RECORDS, "clean")]:
        accept("busy", "amount", within)
        report = read("/scorecard?limit=1")["items"][0]["latest"]
        assert (report["verdict"], report["tolerated"]) == (verdict, within), report
    assert read(f"/jobs/busy/days/{DAY}/groups")["groups"][0]["pairs"] == RECORDS


def rerun_busy_day():
    """A duplicate and an unaccepted difference make the order read every key and every pattern."""
    day = f"/jobs/busy/days/{DAY}"
    post("old", "busy", [{"id": RECORDS, "amount": 0}])
    post("new", "busy", [{"id": RECORDS, "name": "Bo"}, {"id": 0}])
    before = read(day)
    assert (before["unaccepted"], before["old"]["duplicated"]) == (1, 1), before
    assert order("busy", "new")["before"] == before
    assert read(day)["old"]["missing_partner"] == RECORDS + 1
    assert read(f"{day}/groups")["total"] == 0
    assert read(f"{day}/pairs?outcome=different")["items"] == []
    assert len(read(f"{day}/pairs?outcome=missing_partner&limit=200")["items"]) == 200

    order("busy", "old")
    for role in ["old", "new"]:
        timed(f"{role} again", lambda: send_and_close(role, "busy", RECORDS, lambda i: {"id": i}, attempt=2))
    report = read(day)
    assert (report["verdict"], report["new"]["set_aside"]) == ("clean", RECORDS + 2), report
    assert read(f"{day}/reruns")["items"][0]["before"] == before


def wide_records():
    """Records of 500 fields and nearly 32 KB, and then a full batch of partners that lack them."""
    names = [f"{n:03}" + "f" * 58 for n in range(499)]
    define("wide", {name: {"type": "number"} for name in names})
    wide = lambda i: {"id": i} | {name: i + 1 for n, name in enumerate(names) if n != i % 500 and n != i // 500}
    send_and_close("old", "wide", BATCH, wide, batch=120)
    send_and_close("new", "wide", BATCH, lambda i: {"id": i})
    assert read(f"/jobs/wide/days/{DAY}/groups?limit=200")["groups"]
    assert read(f"/jobs/wide/days/{DAY}/pairs?outcome=different&limit=200")["items"]


def dense_batches():
    """Full batches of nearly 4 MiB, in which every field is a number that differs."""
    names = [f"{n:03}" for n in range(380)]
    define("dense", {name: {"type": "number"} for name in names})
    send_and_close("old", "dense", BATCH, lambda i: {"id": i} | {name: 1000 + i for name in names})
    send_and_close("new", "dense", BATCH, lambda i: {"id": i} | {name: 9000 - i for name in names})
    assert read(f"/jobs/dense/days/{DAY}")["unaccepted"] == BATCH
    order("dense", "new")
    send_and_close("new", "dense", BATCH, lambda i: {"id": i} | {name: 8000 - i for name in names}, attempt=2)
    assert read(f"/jobs/dense/days/{DAY}")["unaccepted"] == BATCH


def dense_notations():
    """Full batches of nearly 4 MiB in each notation and in short years, and the longest values."""
    number = lambda notation: {"type": "number", "old_notation": notation, "new_notation": "exponent"}
    short_years = {"type": "date", "old_format": "YYMMDD", "new_format": "YYDDD"}
    for job, field, old, new, width, count in [
        ("overpunch", number("overpunch"), "1}", "-1E1", 290, BATCH),
        ("cr", number("cr"), "1CR", "-1E0", 290, BATCH),
        ("exponent", number("exponent"), "0E-999", "0E999", 270, BATCH),
        ("years", short_years | {"old_first_year": 1900, "new_first_year": 1920}, "550304", "55063", 270, BATCH),
        ("zeros", number("overpunch"), "0" * 32_000 + "A", "0" * 31_000 + "1" + "0" * 999 + "E-999", 1, 120),
    ]:
        names = [f"{n:03}" for n in range(width)]
        define(job, {name: field for name in names})
        for role, value in [("old", old), ("new", new)]:
            timed(f"{role} {job}", lambda: send_and_close(role, job, count, lambda i: {"id": i} | dict.fromkeys(names, value)))
        assert read(f"/jobs/{job}/days/{DAY}")["verdict"] == "clean"


def longest_keys():
    define("keys", {})
    for role in ["old", "new"]:
        send_and_close(role, "keys", BATCH, lambda i: {"id": f"{i:0996}"})
    assert read(f"/jobs/keys/days/{DAY}")["verdict"] == "clean"
    too_many = {"records": [{"id": i} for i in range(BATCH + 1)]}
    call("old", "POST", f"/jobs/keys/days/{DAY}/records", too_many, expected=400)


def mondays_before(count):
    return [str(date.fromisoformat(DAY) - timedelta(weeks=1 + n)) for n in range(count)]


def longest_breaks():
    """A full page of jobs, each with 1,000 days off that put 19 years between two days in a row."""
    *holidays, previous = mondays_before(995)
    definition = {"key": ["id"], "clean_days_needed": 2, "days_off": WEEKDAYS[1:] + holidays}
    for job in range(200):
        call("analyst", "PUT", f"/jobs/away{job}", definition, expected=201)
        for day in ["0001-01-01", previous, DAY]:
            for role in ["old", "new"]:
                call(role, "POST", f"/jobs/away{job}/days/{day}/records", {"records": [{"id": 1}]})
                call(role, "POST", f"/jobs/away{job}/days/{day}/close", {"count": 1})
    runs = [(job["ready"], job["run"]["first_day"]) for job in read("/scorecard?limit=200")["items"]]
    assert runs == [(True, previous)] * 200, runs


def is_taken(job, count, field):
    definition = {"key": ["id"], "fields": {f"{n:x}": field for n in range(count)}, "clean_days_needed": 1}
    with connect() as connection:
        status, reply = request_on(connection, "analyst", "PUT", f"/jobs/{job}", definition)
    may_be_refused = len(compact(definition)) > 256 << 10
    assert status in (200, 201) or (status == 413 and may_be_refused), (status, reply[:300])
    return status != 413


def widest_jobs():
    """The widest job that's taken, of each type of field, can be sent back as it's shown, and
    be given 1,000 days off."""
    short_years = {"type": "date", "old_format": "YYDDD", "new_format": "YYDDD"}
    for at, field in enumerate([{"type": "number"}, {"type": "date"}, short_years, {"type": "code"}]):
        job, taken, refused = f"widest{at}", 0, 70_000
        assert not is_taken(job, refused, field)
        while refused - taken > 1:
            count = (taken + refused) // 2
            taken, refused = (count, refused) if is_taken(job, count, field) else (taken, count)

        shown = read(f"/jobs/{job}")
        assert len(shown["fields"]) == taken
        post("old", job, [{"id": 1}])
        assert timed(f"PUT {taken} fields", lambda: call("analyst", "PUT", f"/jobs/{job}", shown)) == shown
        shown["days_off"] = mondays_before(1_000)
        assert call("analyst", "PUT", f"/jobs/{job}", shown) == shown == read(f"/jobs/{job}")


def post_singly(first, count):
    path = f"/jobs/many/days/{DAY}/records"
    with connect() as connection:
        for i in [*range(first, first + count), first]:
            call_on(connection, "new", "POST", path, {"records": [{"id": i}]}, key=f"many-{i}")


def many_batches():
    """A system posts over 100,000 records one at a time, each with a key, and retries the first."""
    senders, each = 32, 3_200
    define("many", {})
    with multiprocessing.get_context("fork").Pool(senders) as pool:
        pool.starmap(post_singly, [(sender * each, each) for sender in range(senders)])
    assert read(f"/jobs/many/days/{DAY}")["new"]["received"] == senders * each


def rerun_under_load():
    """Orders get their turn, on any core, while one system posts to their day without a pause."""
    define("raced", {})
    day, done = f"/jobs/raced/days/{DAY}", threading.Event()

    def keep_posting(sender):
        with connect() as connection:
            for sent in itertools.count():
                if done.is_set():
                    return sent
                call_on(connection, "old", "POST", f"{day}/records", {"records": [{"id": f"{sender} {sent}"}]})

    with ThreadPoolExecutor(32) as pool:
        senders = [pool.submit(keep_posting, sender) for sender in range(32)]
        try:
            for attempt in range(1, 11):
                send_and_close("new", "raced", BATCH, lambda i: {"id": f"0 {i}"}, attempt=attempt)
                assert order("raced", "new")["before"]["new"]["received"] == BATCH
        finally:
            done.set()
    assert read(day)["old"]["received"] == sum(sender.result() for sender in senders)


def read_scorecard():
    first = read("/scorecard?limit=200")
    return first["items"] + read(f"/scorecard?from={first['next']}")["items"]


def main():
    server = start()
    try:
        for step in [
            busy_day,
            judge_busy_day,
            rerun_busy_day,
            wide_records,
            dense_batches,
            dense_notations,
            longest_keys,
            widest_jobs,
            many_batches,
            rerun_under_load,
            longest_breaks,
        ]:
            timed(step.__name__, step)

        scorecard = read_scorecard()
        server.kill()
        server.wait()
        server = timed("restart", start)
        assert read_scorecard() == scorecard

        server.terminate()
        assert server.wait(60) == 0
    finally:
        server.kill()


if __name__ == "__main__":
    main()
