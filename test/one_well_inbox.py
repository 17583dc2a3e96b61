"""An inbox of 100,000 surveys that are all of one well, for the scripts that try a rule at that size."""

import datetime
import random

from harness import messages_for, project_edition, write_inbox

SURVEYS = 100_000
DAYS = 10
EDITION = project_edition(1)


def write_one_well_inbox(name):
    """Lists the surveys in no order, and returns the rows. A survey's remark is its place in the order received."""
    rows = []
    for count in random.Random(2027).sample(range(SURVEYS), SURVEYS):
        received = datetime.datetime(2027, 1, 11) + datetime.timedelta(seconds=count)
        visited = str(datetime.date(2027, 1, 1 + count % DAYS))
        answers = dict(well=7, visited=visited, status="working", households=None, remarks=str(count))
        rows += [(received, f"monitor{count % 199}", message) for message in messages_for(EDITION, answers)]
    write_inbox(name, rows, heading=("received", "sender", "text"))
    return rows
