#!/usr/bin/env python3
"""Runs README.md's first survey as it's written, and expects the report that's shown there."""
import os
import pathlib
import re
import subprocess

readme = (pathlib.Path(__file__).parent.parent / "README.md").read_text(encoding="utf-8")
commands, report = re.search(r"```sh\n(.*?)```.*?```text\n(.*?)```", readme, re.DOTALL).groups()

os.mkdir("tmp")
os.symlink(os.environ["PROGRAM"], "tmp/main")
done = subprocess.run(["sh", "-e"], input=commands, capture_output=True, text=True, timeout=60)
assert (done.returncode, done.stdout, done.stderr) == (0, report, ""), done
