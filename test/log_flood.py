#!/usr/bin/env python3
"""A registrar that calls as fast as it can adds little to the log, and the operator's lines get through."""
import os
import time
from concurrent.futures import ThreadPoolExecutor
from urllib.request import urlopen

from support.desk import OPERATOR, add_registrar, expect, start


def flood(seconds, status, *request):
    """Returns how many bytes the log grew by."""
    size_before, end = os.path.getsize("server.log"), time.monotonic() + seconds

    def repeat(_):
        while time.monotonic() < end:
            expect(status, *request)

    with ThreadPoolExecutor(8) as callers:
        list(callers.map(repeat, range(8)))
    return os.path.getsize("server.log") - size_before


os.environ["DAILY_QUOTA"] = "1"
server = start()
try:
    ann, bo = add_registrar("ann"), add_registrar("bo")
    expect(201, OPERATOR, "POST", "/domains", {"name": "b.example", "registrar": "ann"})
    grown = flood(5, 404, bo, "POST", "/transfers/1/reject") + flood(5, 200, ann, "PUT", "/domains/b.example/lock")
    assert grown < 1_000_000, grown
    assert urlopen(f"{os.environ['URL']}/healthz").status == 200

    token = expect(200, OPERATOR, "POST", "/registrars/bo/token")["token"]
    with open("server.log") as file:
        log = file.read()
    assert "the token of registrar bo was replaced" in log and token not in log
finally:
    server.kill()
