#!/usr/bin/env -S python3 -B
"""Runs the built program, $PROGRAM, with --latest and --wide on 100,000 surveys that are all of one well.

The inbox lists them in no order, so only their `received` times say which is the last correction.
"""

import collections
import datetime
import json
import random

from harness import messages_for, project_edition, run, wellpack, write_edition, write_inbox

SURVEYS = 100_000
DAYS = 10

edition = project_edition(1)
write_edition(edition)

inbox = []
for count in random.Random(2027).sample(range(SURVEYS), SURVEYS):
    received = datetime.datetime(2027, 1, 11) + datetime.timedelta(seconds=count)
    visited = str(datetime.date(2027, 1, 1 + count % DAYS))
    answers = dict(well=7, visited=visited, status="working", households=None, remarks=str(count))
    inbox += [(received, f"monitor{count % 199}", message) for message in messages_for(edition, answers)]
write_inbox("inbox.csv", inbox, heading=("received", "sender", "text"))


def latest(command):
    return run(command, "-e", "editions", "--from", "2027-01-02", "--latest", "inbox.csv", timeout=30).rows


a_day = SURVEYS // DAYS
uses = collections.Counter(row[-1] for row in latest("visits"))
assert uses == dict(outside=a_day, older=SURVEYS - 2 * a_day, replaced=a_day - 1, counted=1), uses
assert [row[-1] for row in latest("table") if row[3] == "remarks"] == [str(SURVEYS - 1)]
assert latest("rates")[0] == "well,1,,,,1,0,0,0".split(",")

wide = run("table", "-e", "editions", "--wide", "inbox.csv", timeout=30)
remarks = wide.heading.index("remarks")
assert [row[remarks] for row in wide.rows] == [str(count) for count in range(SURVEYS)]

# A second copy of each message, with other answers, puts every survey in conflict.
copies = []
for _, sender, text in inbox:
    body = text.rpartition(" ")[0] + "0"
    copies.append((sender, f"{body} {wellpack.checksum(body, 3)}"))
write_inbox("other.csv", copies)

warnings = run("resend", "inbox.csv", "other.csv", timeout=30).stderr.splitlines()
named = [tuple(line.split(": ")[1:3]) for line in warnings if "conflict" in line]
every_row = [(name, f"line {at + 2}") for name in ("inbox.csv", "other.csv") for at in range(SURVEYS)]
assert sorted(named) == sorted(every_row)

# Without their well, they're all unplaced, and the count is in plain digits.
write_edition(json.loads(json.dumps(edition).replace('"well"', '"site"')))
warnings = run("rates", "-e", "editions", "--latest", "inbox.csv", timeout=30).stderr
assert warnings.startswith(f"wellsurvey: {SURVEYS} surveys are unplaced"), warnings
