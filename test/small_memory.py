#!/usr/bin/env python3
"""A flood of requests mustn't fill memory and leave the losing registrar unable to reject them."""
from concurrent.futures import ThreadPoolExecutor

from support.desk import OPERATOR, add_registrar, expect, longest_name, new_request, running


def request(index):
    name = longest_name(index)
    expect(201, OPERATOR, "POST", "/domains", {"name": name, "registrar": "ann"})
    return expect(201, bo, "POST", "/transfers", new_request(ann, name))["id"]


with running(STET_MEMORY="64M"):
    ann, bo = add_registrar("ann"), add_registrar("bo")
    with ThreadPoolExecutor(64) as callers:
        ids = list(callers.map(request, range(30_000)))
        list(callers.map(lambda id: expect(200, ann, "POST", f"/transfers/{id}/reject"), ids))
