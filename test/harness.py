"""Starts the built server and calls it, for test/largest.py and slow/huge_days.py.

PROGRAM is the server's path, and PORT is where it listens.
"""
import http.client
import json
import os
import subprocess
import time
from concurrent.futures import ThreadPoolExecutor
from contextlib import closing

BATCH = 1_000
DAY = "2026-01-05"


def token(role):
    return f"{role}-token-for-this-test"


def start():
    roles = ["old", "new", "analyst", "manager"]
    tokens = {f"{role.upper()}_TOKENS": f"{role}:{token(role)}" for role in roles}
    server = subprocess.Popen(os.environ["PROGRAM"], env=os.environ | tokens, stdout=subprocess.PIPE)
    assert server.stdout.readline(), "the server didn't start"
    return server


def connect():
    return closing(http.client.HTTPConnection("127.0.0.1", int(os.environ["PORT"]), timeout=120))


def compact(body):
    return json.dumps(body, separators=(",", ":")).encode()


def call(role, method, path, body=None, expected=200):
    with connect() as connection:
        return call_on(connection, role, method, path, body, expected)


def call_on(connection, role, method, path, body, expected=200, key=None):
    status, reply = request_on(connection, role, method, path, body, key)
    assert status == expected, (method, path, status, reply[:300])
    return json.loads(reply)


def request_on(connection, role, method, path, body, key=None):
    headers = {"authorization": f"Bearer {token(role)}", "content-type": "application/json"}
    if key is not None:
        headers["idempotency-key"] = key
    text = None if body is None else compact(body)
    connection.request(method, path, text, headers)
    response = connection.getresponse()
    return response.status, response.read()


def timed(what, work):
    began = time.monotonic()
    result = work()
    print(f"{time.monotonic() - began:7.2f} s  {what}", flush=True)
    return result


def read(path):
    return timed(f"GET {path}", lambda: call("analyst", "GET", path))


def define(job, fields):
    definition = {"key": ["id"], "fields": fields, "clean_days_needed": 1}
    call("analyst", "PUT", f"/jobs/{job}", definition, expected=201)


def post(role, job, records, attempt=1):
    call(role, "POST", f"/jobs/{job}/days/{DAY}/records", {"records": records, "attempt": attempt})


def send(role, job, count, record, batch=BATCH, attempt=1, at_once=1):
    """Posts record(0), record(1) and so on, in batches."""

    def post_from(first):
        post(role, job, [record(i) for i in range(first, min(first + batch, count))], attempt)

    with ThreadPoolExecutor(at_once) as pool:
        list(pool.map(post_from, range(0, count, batch)))


def send_and_close(role, job, count, record, batch=BATCH, attempt=1):
    send(role, job, count, record, batch, attempt)
    call(role, "POST", f"/jobs/{job}/days/{DAY}/close", {"count": count, "attempt": attempt})


def accept(job, field, within):
    tolerance = {"field": field, "kind": "amount", "within": str(within), "reason": "test"}
    call("analyst", "POST", f"/jobs/{job}/tolerances", tolerance, expected=201)


def order(job, system):
    body = {"system": system, "reason": "r" * 1_000}
    path = f"/jobs/{job}/days/{DAY}/reruns"
    return timed(f"rerun {system} {job}", lambda: call("analyst", "POST", path, body, expected=201))
