#!/usr/bin/env python3
# Runs each command in README.md's console blocks with the built program, $PROGRAM, and compares
# what it prints with what's shown. It runs in an empty folder.
import os
import re
import shutil
import subprocess
from pathlib import Path

project = Path(__file__).resolve().parent.parent
shutil.copytree(project / "example", "example")
os.mkdir("tmp")
os.symlink(os.environ["PROGRAM"], "tmp/galley")

readme = (project / "README.md").read_text(encoding="utf-8")
blocks = re.findall(r"^```console\n(.*?)^```", readme, re.MULTILINE | re.DOTALL)
assert blocks, "README.md has no examples"
for block in blocks:
    for step in re.split(r"^\$ ", block, flags=re.MULTILINE)[1:]:
        command, _, shown = step.partition("\n")

        # A terminal shows neither an order's byte-order mark nor its carriage returns.
        printed = subprocess.check_output(command, shell=True, encoding="utf-8-sig")
        assert printed == shown, f"{command} printed:\n{printed}"
