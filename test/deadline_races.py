#!/usr/bin/env python3
"""Locks race requests and rejections race deadlines, in real time, and every outcome outlasts a kill.

Set DOMAINS to try a larger registry.
"""
import os
import time
from concurrent.futures import ThreadPoolExecutor

from support.desk import OPERATOR, add_registrar, call, expect, list_all, longest_name, new_request, running

DOMAINS = int(os.environ.get("DOMAINS", "1200"))


def race_lock_and_request(name, pool):
    """Returns the transfer. If the lock wins, it is lifted and the request is made with a new code."""
    request = new_request(tokens[LOSING], name)
    lock = pool.submit(call, tokens[LOSING], "PUT", f"/domains/{name}/lock")
    status, transfer = call(tokens[GAINING], "POST", "/transfers", request)
    assert (lock.result()[0], status) in [(200, 409), (409, 201)], (name, lock.result(), status)
    if status == 409:
        expect(200, tokens[LOSING], "DELETE", f"/domains/{name}/lock")
        expect(403, tokens[GAINING], "POST", "/transfers", request)
        transfer = expect(201, tokens[GAINING], "POST", "/transfers", new_request(tokens[LOSING], name))
    return transfer


def is_kept(index, name, pool):
    """Ignores every third transfer, and rejects the others at about their deadlines."""
    transfer = race_lock_and_request(name, pool)
    if index % 3 == 0:
        return False
    if index % 20 == 1:
        time.sleep(0.98 + index % 7 / 200)
    status, body = call(tokens[LOSING], "POST", f"/transfers/{transfer['id']}/reject")
    assert status == 200 or (status, body["error"]) == (409, "too_late"), (status, body)
    return status == 200


# The longest ids and names that are allowed.
LOSING, GAINING = "l" * 63, "g" * 63
names = [longest_name(index) for index in range(DOMAINS)]

with running():
    tokens = {id: add_registrar(id) for id in [LOSING, GAINING]}
    expect(200, OPERATOR, "PUT", "/policy", {"response_seconds": 1})
    expect(400, OPERATOR, "POST", "/domains", {"name": "a." * 32_000 + "a", "registrar": LOSING})
    with ThreadPoolExecutor(32) as callers, ThreadPoolExecutor(32) as lockers:
        register = lambda name: expect(201, OPERATOR, "POST", "/domains", {"name": name, "registrar": LOSING})
        list(callers.map(register, names))
        kept = list(callers.map(lambda pair: is_kept(*pair, lockers), enumerate(names)))

time.sleep(1)  # The last deadlines pass while the server is down.

with running() as server:
    give_up = time.monotonic() + 60
    while expect(200, OPERATOR, "GET", "/transfers?pending=true&limit=1")["items"]:
        assert time.monotonic() < give_up, "the deadlines weren't processed"
        time.sleep(0.1)

    holders = [(domain["name"], domain["registrar"]) for domain in list_all("/domains?")]
    assert holders == [(name, LOSING if stays else GAINING) for name, stays in zip(names, kept)]
    transfers = sorted(list_all("/transfers?"), key=lambda transfer: transfer["domain"])
    assert [transfer["domain"] for transfer in transfers] == names
    for transfer, stays in zip(transfers, kept):
        assert transfer["status"] == ("rejected" if stays else "auto_approved"), transfer
        assert (transfer["closed_at"] < transfer["deadline"]) == stays, transfer
    assert list_all(f"/domains/{names[0]}/history?")[-1]["action"] == "auto_approved"

    server.terminate()
    assert server.wait(60) == 0, "the server didn't stop cleanly"
