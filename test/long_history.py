#!/usr/bin/env python3
"""A registrar reads the whole of a long history, much of which is hidden from it.

Set ROUNDS to try a longer one.
"""
import os
from concurrent.futures import ThreadPoolExecutor

from support.desk import OPERATOR, add_registrar, expect, list_all, longest_name, new_request, running

ROUNDS = int(os.environ.get("ROUNDS", "1000"))
NAME = longest_name(0)
HISTORY = f"/domains/{NAME}/history?"


def transfer(gaining, answer):
    id = expect(201, gaining, "POST", "/transfers", new_request(OPERATOR, NAME))["id"]
    expect(200, ann, "POST", f"/transfers/{id}/{answer}")
    return id


with running():
    ann, bo, cy = map(add_registrar, ["ann", "bo", "cy"])
    expect(201, OPERATOR, "POST", "/domains", {"name": NAME, "registrar": "ann"})
    for _ in range(ROUNDS):
        transfer(cy, "reject")
    with ThreadPoolExecutor(32) as callers:
        list(callers.map(lambda _: new_request(OPERATOR, NAME), range(20 * ROUNDS)))
    events = list_all(HISTORY)
    assert len(events) == 1 + 23 * ROUNDS
    assert list_all(HISTORY, ann) == events

    own = transfer(bo, "approve")
    shown = [event for event in list_all(HISTORY) if event["transfer"] in (None, own)]
    assert list_all(HISTORY, bo) == [{**event, "number": at + 1} for at, event in enumerate(shown)]
