#!/usr/bin/env python3
"""KEEP_FREE_MB is checked at the start, and is compared with the real disk."""
import os
import shutil
import subprocess

from support.desk import OPERATOR, environment, expect, start

for bad in ["-1", "lots", "1.5"]:
    os.environ["KEEP_FREE_MB"] = bad
    refused = subprocess.run([os.environ["PROGRAM"]], env=environment(OPERATOR), capture_output=True, timeout=60)
    assert refused.returncode == 2 and b"KEEP_FREE_MB" in refused.stderr, refused
    assert not os.path.exists("data"), "the data was opened first"

for megabytes, status in [(shutil.disk_usage(".").total // 1_000_000 + 1, 507), (1, 201)]:
    os.environ["KEEP_FREE_MB"] = str(megabytes)
    server = start()
    try:
        expect(status, OPERATOR, "POST", "/registrars", {"id": "ann"})
        expect(status, OPERATOR, "POST", "/domains", {"name": "a.example", "registrar": "ann"})
    finally:
        server.kill()
        server.wait()
