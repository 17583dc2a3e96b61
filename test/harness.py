"""What the scripts share: the old packer, and ways to write the program's files and run it.

A script starts in an empty folder, with the built program's path in $PROGRAM. It starts Python with
-B, so that importing this leaves no cache in the project.
"""

import csv
import dataclasses
import io
import json
import os
import pathlib
import subprocess
import sys
import time

ROOT = pathlib.Path(__file__).resolve().parent.parent
sys.path.insert(0, str(ROOT / "legacy"))

import wellpack


def project_edition(number):
    return json.loads((ROOT / f"editions/{number}.json").read_text())


def write_edition(edition):
    os.makedirs("editions", exist_ok=True)
    pathlib.Path(f"editions/{edition['edition']}.json").write_text(json.dumps(edition))


def messages_for(edition, answers):
    return wellpack.split(edition, wellpack.pack(edition, answers))


def write_inbox(name, rows, heading=("sender", "text")):
    with open(name, "w", newline="") as file:
        csv.writer(file).writerows([heading, *rows])


@dataclasses.dataclass
class Report:
    stdout: str
    stderr: str
    heading: list
    rows: list


def run(*arguments, timeout=None):
    """Runs the built program, which has to exit with 0, and says how long it took."""
    start = time.monotonic()
    done = subprocess.run([os.environ["PROGRAM"], *arguments], capture_output=True, text=True, timeout=timeout)
    print(f"{' '.join(arguments)}: {time.monotonic() - start:.1f} s")
    assert done.returncode == 0, (done.returncode, done.stderr[-2000:])
    heading, *rows = csv.reader(io.StringIO(done.stdout))
    return Report(done.stdout, done.stderr, heading, rows)
