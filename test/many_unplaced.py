#!/usr/bin/env -S python3 -B
"""Runs the built program, $PROGRAM, on 100,000 surveys that are all unplaced. Their count has to be in plain digits."""

import json

from harness import run, write_edition
from one_well_inbox import EDITION, SURVEYS, write_one_well_inbox

# With that question renamed, no survey has a well.
write_edition(json.loads(json.dumps(EDITION).replace('"well"', '"site"')))
write_one_well_inbox("inbox.csv")

warnings = run("rates", "-e", "editions", "--latest", "inbox.csv", timeout=30).stderr
assert warnings.startswith(f"wellsurvey: {SURVEYS} surveys are unplaced"), warnings
