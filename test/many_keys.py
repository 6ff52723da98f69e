#!/usr/bin/env python3
"""A registrar that has used all of a day's idempotency keys can still reject under a new one."""
from concurrent.futures import ThreadPoolExecutor

from support.desk import OPERATOR, add_registrar, call, expect, new_request, running

KEYS_PER_DAY = 100_000


def lock(key):
    return call(ann, "PUT", "/domains/b.example/lock", None, f"key-{key}")[0]


with running():
    ann, bo = add_registrar("ann"), add_registrar("bo")
    for name in ["a.example", "b.example"]:
        expect(201, OPERATOR, "POST", "/domains", {"name": name, "registrar": "ann"})
    with ThreadPoolExecutor(32) as callers:
        assert set(callers.map(lock, range(KEYS_PER_DAY))) == {200}
    assert lock(KEYS_PER_DAY) == 429

    id = expect(201, bo, "POST", "/transfers", new_request(ann, "a.example"))["id"]
    rejection = (ann, "POST", f"/transfers/{id}/reject", None, "a-new-key")
    rejected = expect(200, *rejection)
    assert rejected["status"] == "rejected" and expect(200, *rejection) == rejected
    expect(200, ann, "PUT", "/domains/a.example/lock")
