#!/usr/bin/env python3
"""Runs each command of the built program, $PROGRAM, on a long inbox and on the longest surveys."""

import csv
import json
import os
import pathlib
import shutil
import subprocess
import sys
import time

ROOT = pathlib.Path(__file__).resolve().parent.parent
sys.dont_write_bytecode = True
sys.path.insert(0, str(ROOT / "legacy"))

import wellpack

SURVEYS = 40_000
LONGEST = 99 * 138

shutil.copytree(ROOT / "editions", "editions")
ordinary = json.loads(pathlib.Path("editions/1.json").read_text())
tap = {"name": "works", "type": "choice", "options": ["no", "yes"]}
longest = {"edition": 99, "questions": [{"name": "taps", "type": "group", "max": LONGEST, "questions": [tap]}]}
pathlib.Path("editions/99.json").write_text(json.dumps(longest))

with open("inbox.csv", "w", newline="") as file:
    inbox = csv.writer(file)
    inbox.writerow(["sender", "text"])
    for well in range(1, SURVEYS + 1):
        households = [{"people": 4, "pays": "yes", "fee": 50}] * 3
        answers = dict(well=well, visited="2027-01-04", status="working", households=households, remarks="Good. " * 25)
        messages = wellpack.split(ordinary, wellpack.pack(ordinary, answers))
        inbox.writerows((f"monitor{well % 200}", message) for message in messages)

    # The count takes three characters, and the taps fill the rest of the 99 parts.
    messages = wellpack.split(longest, wellpack.pack(longest, {"taps": [{"works": "yes"}] * (LONGEST - 3)}))
    inbox.writerows(("whole", message) for message in messages)
    inbox.writerows(("cut", message) for message in messages[:1] + messages[2:])


def run(*arguments):
    start = time.monotonic()
    output = subprocess.check_output([os.environ["PROGRAM"], *arguments, "inbox.csv"], text=True)
    print(f"{arguments[0]}: {time.monotonic() - start:.1f} s")
    return list(csv.reader(output.splitlines()))[1:]


assert len(run("table", "-e", "editions")) == SURVEYS * (8 + 3 * 3) + 2 * (1 + LONGEST - 3)
answered, lost = (LONGEST - 3) + (138 - 3), LONGEST - 138
assert run("rates", "-e", "editions")[-1] == f"works,99,yes,{answered},100.0,{answered},0,0,{lost}".split(",")
assert [row[3:] for row in run("compare", "-e", "editions")] == [["same", "yes", ""]] * (SURVEYS + 1)
assert [row[3:] for row in run("resend")] == [["2", "99", "missing"]]
