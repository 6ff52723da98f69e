#!/usr/bin/env python3
"""README.md's example runs when it's pasted whole, and prints what README.md says that it does."""
import os
import re
import shutil
import subprocess
import sys
import textwrap
from pathlib import Path

if missing := [tool for tool in ["bash", "curl", "openssl"] if not shutil.which(tool)]:
    Path(os.environ["SKIP_FILE"]).write_text(f"the example needs {missing[0]}")
    sys.exit()


def without_ids_and_times(text):
    return re.sub(r'"([0-9a-f]{32}|\d{4}-[\dT:.-]+Z)"', '"..."', text).strip()


readme = (Path(__file__).parent.parent / "README.md").read_text()
section = readme.split("## Try a transfer")[1].split("\n## ")[0]
example, shown = map(textwrap.dedent, re.findall(r"(?m)^    .*\n(?:    .*\n|\n)*", section))

# The program is already built, and this script has a port of its own.
os.mkdir("tmp")
os.symlink(os.environ["PROGRAM"], "tmp/main")
pasted = "stet() { :; }\n" + example.replace("8080", os.environ["PORT"])
ran = subprocess.run(["bash"], input=pasted, capture_output=True, text=True, timeout=120)
assert ran.returncode == 0 and ran.stderr == "", ran
assert without_ids_and_times(ran.stdout) == without_ids_and_times(shown), ran.stdout
