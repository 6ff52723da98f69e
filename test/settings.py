#!/usr/bin/env python3
"""A bad setting stops the start before the data is touched, and so does DATA_THERE=1 with no data."""
import os
import subprocess

from support.desk import OPERATOR, add_registrar, environment, expect, running

for name, value in [
    ("OPERATOR_TOKEN", "short"),
    ("KEEP_FREE_MB", "-1"),
    ("KEEP_FREE_MB", "lots"),
    ("KEEP_FREE_MB", "1.5"),
    ("DAILY_QUOTA", "0"),
    ("DATA_THERE", "1"),
]:
    refused = subprocess.run([os.environ["PROGRAM"]], env=environment({name: value}), capture_output=True, timeout=60)
    assert refused.returncode == 2 and name.encode() in refused.stderr, refused
    assert not os.path.exists("data"), f"the data was opened before {name} was checked"

with running():
    for id in ["ann", "bo"]:
        add_registrar(id)
    expect(201, OPERATOR, "POST", "/domains", {"name": "a.example", "registrar": "ann"})

with running(DATA_THERE="1"):
    assert expect(200, OPERATOR, "GET", "/domains/a.example")["registrar"] == "ann"
