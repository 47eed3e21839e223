#!/usr/bin/env python3
"""Runs README.md's example against the built server, and compares what it prints with what's shown."""
import os
import re
import shutil
import subprocess
import sys
from pathlib import Path

from server import running_server

if not shutil.which("curl"):
    Path(os.environ["SKIP_FILE"]).write_text("curl isn't installed")
    sys.exit()

readme = (Path(__file__).resolve().parent.parent / "README.md").read_text(encoding="utf-8")
example, shown = re.search(r"```sh\n(.*?)```.*?```text\n(.*?)```", readme, re.DOTALL).groups()
with running_server():
    script = example.replace("http://127.0.0.1:8080", os.environ["URL"])
    printed = subprocess.check_output(["sh", "-ec", script], text=True, timeout=60)
assert re.sub(r"\d\d:\d\d", "HH:MM", printed) == shown, printed
