#!/usr/bin/env -S python3 -B
"""Runs each command of the built program, $PROGRAM, on a long inbox and on the longest surveys."""

import shutil

from harness import ROOT, messages_for, project_edition, run, write_edition, write_inbox

SURVEYS = 40_000
LONGEST = 99 * 138

shutil.copytree(ROOT / "editions", "editions")
ordinary = project_edition(1)
tap = {"name": "works", "type": "choice", "options": ["no", "yes"]}
longest = {"edition": 99, "questions": [{"name": "taps", "type": "group", "max": LONGEST, "questions": [tap]}]}
write_edition(longest)

inbox = []
for well in range(1, SURVEYS + 1):
    households = [{"people": 4, "pays": "yes", "fee": 50}] * 3
    answers = dict(well=well, visited="2027-01-04", status="working", households=households, remarks="Good. " * 25)
    inbox += [(f"monitor{well % 200}", message) for message in messages_for(ordinary, answers)]

# The count takes three characters, and the taps fill the rest of the 99 parts.
messages = messages_for(longest, {"taps": [{"works": "yes"}] * (LONGEST - 3)})
inbox += [("whole", message) for message in messages]
inbox += [("cut", message) for message in messages[:1] + messages[2:]]
write_inbox("inbox.csv", inbox)

assert len(run("table", "-e", "editions", "inbox.csv").rows) == SURVEYS * (8 + 3 * 3) + 2 * (1 + LONGEST - 3)

answered, lost = (LONGEST - 3) + (138 - 3), LONGEST - 138
rates = run("rates", "-e", "editions", "inbox.csv").rows
assert rates[-1] == f"works,99,yes,{answered},100.0,{answered},0,0,{lost}".split(",")

compared = run("compare", "-e", "editions", "inbox.csv").rows
assert [row[3:] for row in compared] == [["same", "yes", ""]] * (SURVEYS + 1)
assert [row[3:] for row in run("resend", "inbox.csv").rows] == [["2", "99", "missing"]]
