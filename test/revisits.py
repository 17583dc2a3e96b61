#!/usr/bin/env -S python3 -B
"""Runs the built program, $PROGRAM, on many visits to a few wells, with each mix of the options.

A slow model works out `visits` from the plain table. Then `table` and `rates` have to print just
what they print, with no options, for inboxes that have only the counted surveys' messages.
`table --wide` has to be the plain table, reshaped.
"""

import collections
import itertools
import random

from harness import messages_for, run, wellpack, write_edition, write_inbox

rng = random.Random(2027)
DAYS = ["2020-01-01", "2026-12-31", "2027-01-01", "2027-01-02", "2027-01-31", "2027-02-01", "2147-09-27"]
STATUSES = ["refused", "skipped", "lost"]
WELLS = [1, 2, 9, 10, 100, *range(200, 240)]

well = {"name": "well", "type": "number", "min": 1, "max": 999}
visited = {"name": "visited", "type": "date"}
status = {"name": "status", "type": "choice", "options": ["working", "broken"]}
remarks = {"name": "remarks", "type": "text", "max_length": 300}
if_broken = {"when": [{"question": "status", "is": ["broken"]}]}
EDITIONS = [
    [well, visited, status, remarks],
    [visited, remarks, well | {"min": -5, "max": 40000}, status],
    [status, well | if_broken, remarks, visited],
    [status, well, visited | if_broken, remarks],
    [remarks | {"name": "well"}, visited, status],
    [well, well | {"name": "visited"}, status],
    [{"name": "stops", "type": "group", "max": 2, "questions": [well, visited]}, status],
]


def fill_in(questions):
    answers = {}
    for question in questions:
        if wellpack.is_asked(question, answers):
            answers[question["name"]] = make_answer(question) if rng.random() > 0.1 else None
    return answers


def make_answer(question):
    match question["type"]:
        case "choice":
            return rng.choice(question["options"])
        case "number":
            return rng.choice([question["min"], *WELLS])
        case "date":
            return rng.choice(DAYS)
        case "text" if rng.random() < 0.1:
            spell = rng.choice([str.lower, str.upper, str.title])
            return rng.choice(["", "", " ", "a "]) + spell(rng.choice(STATUSES)) + rng.choice(["", "", "  ", "."])
        case "text":
            return "".join(rng.choices("abc", k=rng.choice([0, 3, 132, 300])))
        case "group":
            return [fill_in(question["questions"]) for _ in range(rng.randint(0, 2))]


def report_on(command, options, messages):
    """Runs a command on these messages, which are shared between two inboxes."""
    half = len(messages) // 2
    for name, some in [("first.csv", messages[:half]), ("second.csv", messages[half:])]:
        write_inbox(name, [(survey[0], text) for survey, text in some])
    return run(command, "-e", "editions", *options, "first.csv", "second.csv")


editions = [{"edition": number, "questions": questions} for number, questions in enumerate(EDITIONS, 1)]
for edition in editions:
    write_edition(edition)

inbox, part_counts, intact = [], {}, collections.defaultdict(set)
for _ in range(1000):
    edition = rng.choice(editions)
    messages = messages_for(edition, fill_in(edition["questions"]))
    survey = (rng.choice(["ann", "bob", "cy"]), messages[0].split()[1], str(edition["edition"]))
    part_counts[survey] = len(messages)
    for message in messages:
        copies = rng.choices([message, message[:-2]], [9, 1], k=rng.choice([0, 1, 1, 1, 1, 2]))
        inbox += [(survey, copy) for copy in copies]
        intact[survey] |= {message} & set(copies)
rng.shuffle(inbox)

cells = collections.defaultdict(dict)
for *survey, name, entry, state, value in report_on("table", [], inbox).rows:
    cells[tuple(survey)][name, entry] = (state, value)
assert list(cells) == [survey for survey in dict.fromkeys(survey for survey, _ in inbox) if intact[survey]]


def reading(survey, name, kind):
    """Returns the cell that `visits` shows, and the answer, which is None if there isn't one."""
    if not any(each["name"] == name and each["type"] == kind for each in EDITIONS[int(survey[2]) - 1]):
        return "", None
    state, value = cells[survey][name, ""]
    return (value, int(value) if kind == "number" else value) if state == "answered" else (state, None)


Visit = collections.namedtuple("Visit", "at survey well_cell well day_cell day")
visits = [
    Visit(at, survey, *reading(survey, "well", "number"), *reading(survey, "visited", "date"))
    for at, survey in enumerate(cells)
]


def use_of(visit, first, last, latest):
    def is_outside(day):
        return day and (first and day < first or last and day > last)

    if is_outside(visit.day):
        return "outside"
    if (first or last or latest) and visit.day is None or latest and visit.well is None:
        return "unplaced"
    rivals = [other for other in visits if latest and other.well == visit.well and other.day]
    if any(other.day > visit.day and not is_outside(other.day) for other in rivals):
        return "older"
    if any(other.day == visit.day and other.at > visit.at for other in rivals):
        return "replaced"
    return "counted"


def reshaped(table):
    """Returns the heading and the rows that `table --wide` should print for these plain rows."""
    surveys = collections.defaultdict(dict)
    for *survey, name, entry, state, value in table:
        if not entry:
            words = f'"{value}"' if value.strip(' "').lower() in STATUSES else value
            surveys[tuple(survey)][name] = words if state == "answered" else state
    by_edition = sorted(surveys, key=lambda survey: int(survey[2]))
    names = list(dict.fromkeys(name for survey in by_edition for name in surveys[survey]))
    rows = [[*survey, *(answers.get(name, "") for name in names)] for survey, answers in surveys.items()]
    return [["sender", "survey", "edition", *names], *rows]


seen = collections.Counter()
for first, last, latest in itertools.product([None, "2027-01-01"], [None, "2027-01-01", "2027-01-31"], [False, True]):
    options = ["--from", first] * bool(first) + ["--to", last] * bool(last) + ["--latest"] * latest
    uses = {visit.survey: use_of(visit, first, last, latest) for visit in visits}
    seen.update(uses.values())

    expected = []
    for visit in sorted(visits, key=lambda v: (v.well is None, v.well or 0, v.day is None, v.day or "", v.at)):
        complete = "yes" if len(intact[visit.survey]) == part_counts[visit.survey] else "no"
        expected.append([visit.well_cell, visit.day_cell, *visit.survey, complete, uses[visit.survey]])
    done = {command: report_on(command, options, inbox) for command in ("visits", "table", "rates")}
    assert done["visits"].rows == expected, options

    counted = [(survey, text) for survey, text in inbox if uses.get(survey) == "counted"]
    for command in ("table", "rates"):
        assert done[command].stdout == report_on(command, [], counted).stdout, (command, options)

    wide = report_on("table", ["--wide", *options], inbox)
    assert [wide.heading, *wide.rows] == reshaped(done["table"].rows), options
    assert wide.stderr == done["table"].stderr, options

    unplaced = list(uses.values()).count("unplaced")
    for command, each in done.items():
        counts = [line.split()[1] for line in each.stderr.splitlines() if "unplaced" in line]
        assert counts == [str(unplaced)] * bool(unplaced), (command, options)

assert len(seen) == 5, seen
print(len(visits), "surveys,", seen)
