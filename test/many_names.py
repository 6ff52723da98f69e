#!/usr/bin/env python3
"""A registry with more names than fit in memory still takes every rejection."""
from collections import Counter
from concurrent.futures import ThreadPoolExecutor

from support.desk import OPERATOR, add_registrar, call, expect, longest_name, new_request, running

NAMES, REQUESTED = 56_000, 3_000
LOSING = "l" * 63


def register(index):
    return call(OPERATOR, "POST", "/domains", {"name": longest_name(index), "registrar": LOSING})[0]


def request(index):
    assert register(index) == 201
    return expect(201, gaining, "POST", "/transfers", new_request(losing, longest_name(index)))["id"]


def reject(id):
    return call(losing, "POST", f"/transfers/{id}/reject")[0]


with running(STET_MEMORY="48M"):
    losing, gaining = add_registrar(LOSING), add_registrar("bo")
    with ThreadPoolExecutor(16) as callers:
        ids = list(callers.map(request, range(REQUESTED)))
        registered = Counter(callers.map(register, range(REQUESTED, NAMES)))
        rejected = Counter(callers.map(reject, ids))
    assert set(rejected) == {200}, rejected
    assert set(registered) == {201}, registered
