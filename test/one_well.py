#!/usr/bin/env -S python3 -B
"""Runs the built program, $PROGRAM, with --latest and --wide on 100,000 surveys that are all of one well.

The inbox lists them in no order, so only their `received` times say which is the last correction.
"""

import collections

from harness import run, write_edition
from one_well_inbox import DAYS, EDITION, SURVEYS, write_one_well_inbox

write_edition(EDITION)
write_one_well_inbox("inbox.csv")


def latest(command):
    return run(command, "-e", "editions", "--from", "2027-01-02", "--latest", "inbox.csv", timeout=30).rows


a_day = SURVEYS // DAYS
uses = collections.Counter(row[-1] for row in latest("visits"))
assert uses == dict(outside=a_day, older=SURVEYS - 2 * a_day, replaced=a_day - 1, counted=1), uses
assert [row[-1] for row in latest("table") if row[3] == "remarks"] == [str(SURVEYS - 1)]
assert latest("rates")[0] == "well,1,,,,1,0,0,0".split(",")

wide = run("table", "-e", "editions", "--wide", "inbox.csv", timeout=30)
remarks = wide.heading.index("remarks")
assert [row[remarks] for row in wide.rows] == [str(count) for count in range(SURVEYS)]
