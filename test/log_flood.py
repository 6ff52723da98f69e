#!/usr/bin/env python3
"""A registrar that calls as fast as it can adds little to the log, and the operator's lines get through."""
import os
import shutil
import socket
import time
from concurrent.futures import ThreadPoolExecutor
from urllib.request import urlopen

from support.desk import OPERATOR, add_registrar, expect, running


def flood(seconds, status, *request):
    """Returns how many bytes the log grew by."""
    size_before, end = os.path.getsize("server.log"), time.monotonic() + seconds

    def repeat(_):
        while time.monotonic() < end:
            expect(status, *request)

    with ThreadPoolExecutor(8) as callers:
        list(callers.map(repeat, range(8)))
    return os.path.getsize("server.log") - size_before


def pipeline(end, status, token, route):
    """Sends calls 500 at a time, which is many times faster than waiting for each reply."""
    calls = f"{route} HTTP/1.1\r\nhost: localhost\r\nauthorization: Bearer {token}\r\n\r\n".encode() * 500
    with socket.create_connection(("127.0.0.1", int(os.environ["PORT"])), timeout=60) as connection:
        while time.monotonic() < end:
            connection.sendall(calls)
            replies = b""
            while replies.count(b"}") < 500:
                received = connection.recv(1 << 20)
                assert received, "the server hung up"
                replies += received
            assert replies.count(f"HTTP/1.1 {status}".encode()) == 500, replies[:300]


def replace_journal_with_copy():
    for path in ["data/state.0", "data/state.1"]:
        os.rename(shutil.copy(path, "copy"), path)


with running(DAILY_QUOTA="1"):
    ann, bo = add_registrar("ann"), add_registrar("bo")
    expect(201, OPERATOR, "POST", "/domains", {"name": "b.example", "registrar": "ann"})
    grown = flood(5, 404, bo, "POST", "/transfers/1/reject") + flood(5, 200, ann, "PUT", "/domains/b.example/lock")
    assert grown < 1_000_000, grown
    assert urlopen(f"{os.environ['URL']}/healthz").status == 200

    token = expect(200, OPERATOR, "POST", "/registrars/bo/token")["token"]
    with open("server.log") as file:
        log = file.read()
    assert "the token of registrar bo was replaced" in log and token not in log

    # Once the disk has failed, there are 5xx to be had as well.
    expect(201, OPERATOR, "POST", "/domains", {"name": "a.example", "registrar": "ann"})
    replace_journal_with_copy()
    expect(503, ann, "POST", "/domains/a.example/reject-and-lock")
    time.sleep(1)
    routes = [(503, ann, "GET /healthz")] * 6 + [(403, ann, "POST /registrars/bo/token")] * 2
    size_before, end = os.path.getsize("server.log"), time.monotonic() + 5
    with ThreadPoolExecutor(len(routes)) as callers:
        list(callers.map(lambda route: pipeline(end, *route), routes))
    grown = os.path.getsize("server.log") - size_before
    assert grown < 500_000, grown
