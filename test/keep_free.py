#!/usr/bin/env python3
"""KEEP_FREE_MB is compared with the real disk."""
import shutil

from support.desk import OPERATOR, expect, running

for megabytes, status in [(shutil.disk_usage(".").total // 1_000_000 + 1, 507), (1, 201)]:
    with running(KEEP_FREE_MB=str(megabytes)):
        expect(status, OPERATOR, "POST", "/registrars", {"id": "ann"})
        expect(status, OPERATOR, "POST", "/domains", {"name": "a.example", "registrar": "ann"})
