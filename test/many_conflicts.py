#!/usr/bin/env -S python3 -B
"""Runs the built program, $PROGRAM, on 100,000 surveys that are all in conflict. Each row has to get its warning."""

from harness import run, wellpack, write_inbox
from one_well_inbox import SURVEYS, write_one_well_inbox

# A second copy of each message, with other answers, puts every survey in conflict.
copies = []
for _, sender, text in write_one_well_inbox("inbox.csv"):
    body = text.rpartition(" ")[0] + "0"
    copies.append((sender, f"{body} {wellpack.checksum(body, 3)}"))
write_inbox("other.csv", copies)

warnings = run("resend", "inbox.csv", "other.csv", timeout=30).stderr.splitlines()
named = [tuple(line.split(": ")[1:3]) for line in warnings if "conflict" in line]
every_row = [(name, f"line {at + 2}") for name in ("inbox.csv", "other.csv") for at in range(SURVEYS)]
assert sorted(named) == sorted(every_row)
