#!/usr/bin/env python3
"""Runs the built program, $PROGRAM, with --latest and --wide on 100,000 surveys that are all of one well.

The inbox lists them in no order, so only their `received` times say which is the last correction.
"""

import collections
import csv
import datetime
import json
import os
import pathlib
import random
import subprocess
import sys
import time

ROOT = pathlib.Path(__file__).resolve().parent.parent
sys.dont_write_bytecode = True
sys.path.insert(0, str(ROOT / "legacy"))

import wellpack

SURVEYS = 100_000
DAYS = 10

edition = json.loads((ROOT / "editions/1.json").read_text())
os.mkdir("editions")
pathlib.Path("editions/1.json").write_text(json.dumps(edition))

with open("inbox.csv", "w", newline="") as file:
    inbox = csv.writer(file)
    inbox.writerow(["received", "sender", "text"])
    for count in random.Random(2027).sample(range(SURVEYS), SURVEYS):
        received = datetime.datetime(2027, 1, 11) + datetime.timedelta(seconds=count)
        visited = str(datetime.date(2027, 1, 1 + count % DAYS))
        answers = dict(well=7, visited=visited, status="working", households=None, remarks=str(count))
        messages = wellpack.split(edition, wellpack.pack(edition, answers))
        inbox.writerows((received, f"monitor{count % 199}", message) for message in messages)


def run(command):
    start = time.monotonic()
    arguments = [command, "-e", "editions", "--from", "2027-01-02", "--latest", "inbox.csv"]
    output = subprocess.check_output([os.environ["PROGRAM"], *arguments], text=True, timeout=30)
    print(f"{command}: {time.monotonic() - start:.1f} s")
    return list(csv.reader(output.splitlines()))[1:]


a_day = SURVEYS // DAYS
uses = collections.Counter(row[-1] for row in run("visits"))
assert uses == dict(outside=a_day, older=SURVEYS - 2 * a_day, replaced=a_day - 1, counted=1), uses
assert [row[-1] for row in run("table") if row[3] == "remarks"] == [str(SURVEYS - 1)]
assert run("rates")[0] == "well,1,,,,1,0,0,0".split(",")

start = time.monotonic()
arguments = [os.environ["PROGRAM"], "table", "-e", "editions", "--wide", "inbox.csv"]
wide = csv.DictReader(subprocess.check_output(arguments, text=True, timeout=30).splitlines())
print(f"table --wide: {time.monotonic() - start:.1f} s")
assert [row["remarks"] for row in wide] == [str(count) for count in range(SURVEYS)]

# A second copy of each message, with other answers, puts every survey in conflict.
with open("inbox.csv", newline="") as file, open("other.csv", "w", newline="") as other:
    copies = csv.writer(other)
    copies.writerow(["sender", "text"])
    for row in csv.DictReader(file):
        body = row["text"].rpartition(" ")[0] + "0"
        copies.writerow([row["sender"], f"{body} {wellpack.checksum(body, 3)}"])

start = time.monotonic()
arguments = [os.environ["PROGRAM"], "resend", "inbox.csv", "other.csv"]
done = subprocess.run(arguments, capture_output=True, text=True, check=True, timeout=30)
print(f"resend: {time.monotonic() - start:.1f} s")
named = [tuple(line.split(": ")[1:3]) for line in done.stderr.splitlines() if "conflict" in line]
every_row = [(name, f"line {at + 2}") for name in ("inbox.csv", "other.csv") for at in range(SURVEYS)]
assert sorted(named) == sorted(every_row)

# Without their well, they're all unplaced, and the count is in plain digits.
pathlib.Path("editions/1.json").write_text(json.dumps(edition).replace('"well"', '"site"'))
arguments = [os.environ["PROGRAM"], "rates", "-e", "editions", "--latest", "inbox.csv"]
done = subprocess.run(arguments, capture_output=True, text=True, check=True, timeout=30)
assert done.stderr.startswith(f"wellsurvey: {SURVEYS} surveys are unplaced"), done.stderr
