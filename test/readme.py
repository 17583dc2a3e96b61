#!/usr/bin/env -S python3 -B
"""Runs each example in README.md with the built program, $PROGRAM. It has to print just what's shown."""

import os
import re
import shutil
import subprocess
import textwrap

from harness import ROOT

for folder in ("editions", "example", "legacy"):
    shutil.copytree(ROOT / folder, folder)
os.mkdir("tmp")
os.symlink(os.environ["PROGRAM"], "tmp/main")

examples = re.findall(r"^    \$ (.*)\n((?:    .*\n)*)", (ROOT / "README.md").read_text(), re.MULTILINE)
assert examples
for command, shown in examples:
    printed = subprocess.check_output(command, shell=True, stderr=subprocess.STDOUT, text=True)
    assert printed == textwrap.dedent(shown), (command, printed)
