#!/usr/bin/env -S python3 -B
"""Runs the built program, $PROGRAM, on made-up questionnaires and surveys.

The old packer writes the messages, and a bad network loses, repeats, cuts and shuffles them. What
each command should print is worked out from what the monitors filled in, without unpacking.
"""

import collections
import datetime
import decimal
import random

from harness import run, wellpack, write_edition, write_inbox

rng = random.Random(2027)
LETTERS = sorted(wellpack.TEXT_CHARACTERS)
LOST = object()


def make_test(question):
    options = question.get("options")
    if options:
        return {"question": question["name"], "is": rng.sample(options, (len(options) + 1) // 2)}
    bound = rng.randint(question.get("min", 0), question["max"])
    return {"question": question["name"], rng.choice(["at_least", "at_most"]): bound}


def make_questions(names, count, outer, kinds):
    questions = []
    for _ in range(count):
        kind = rng.choice(kinds)
        question = {"name": names.pop(), "type": kind}
        testable = [q for q in outer + questions if q["type"] in ("choice", "number", "group")]
        tested = rng.sample(testable, min(len(testable), rng.choice([0, 0, 1, 1, 2])))
        question["when"] = [make_test(earlier) for earlier in tested]
        if kind == "choice":
            question["options"] = [f"o{i}" for i in range(rng.choice([1, 2, 2, 3, 36, 37]))]
        elif kind == "number":
            question["min"] = rng.choice([-40, 0, 1])
            question["max"] = question["min"] + rng.choice([0, 5, 35, 36, 1295, 1296, 10**14])
        elif kind == "text":
            question["max_length"] = rng.choice([1, 35, 36, 200])
        elif kind == "group":
            question["max"] = rng.choice([1, 4, 36])
            inner_kinds = [inner for inner in kinds if inner != "group"]
            question["questions"] = make_questions(names, 4, questions, inner_kinds)
        questions.append(question)
    return questions


def fill_in(questions, outer):
    answers = {}
    for question in questions:
        if wellpack.is_asked(question, outer | answers):
            answers[question["name"]] = make_answer(question, answers) if rng.random() > 0.1 else None
    return answers


def make_answer(question, earlier):
    def up_to(high, low=0):
        return rng.choice([low, high, rng.randint(low, high), rng.randint(low, high)])

    match question["type"]:
        case "choice":
            return rng.choice(question["options"])
        case "number":
            return up_to(question["max"], question["min"])
        case "date":
            return str(datetime.date(2020, 1, 1) + datetime.timedelta(days=up_to(46655)))
        case "text":
            return "".join(rng.choices(LETTERS, k=up_to(question["max_length"])))
        case "group":
            return [fill_in(question["questions"], earlier) for _ in range(up_to(question["max"]))]


class Model:
    """The table's rows for a survey of which only the first `room` characters can be read."""

    def __init__(self, questions, answers, room):
        self.room, self.rows = room, []
        self.add(questions, answers, {}, "")

    def add(self, questions, answers, outer, entry):
        known = dict(outer)
        for question in questions:
            name = question["name"]
            status = self.status(question, answers, known)
            answer = answers[name] if status == "answered" else None
            known[name] = LOST if status == "lost" else answer
            value = "" if answer is None else len(answer) if isinstance(answer, list) else answer
            self.rows.append([name, entry, status, str(value)])
            for number, inner in enumerate(answer if isinstance(answer, list) else [], 1):
                self.add(question["questions"], inner, known, str(number))

    def status(self, question, answers, known):
        tests = [(test, known[test["question"]]) for test in question["when"]]
        if any(answer is not LOST and not wellpack.passes(test, answer) for test, answer in tests):
            assert question["name"] not in answers
            return "skipped"
        if self.room < 0:
            return "lost"
        answer = answers[question["name"]]
        self.room -= 1 if answer is None else wellpack.code_width(question)
        self.room -= len(answer or "") if question["type"] == "text" else 0
        return "lost" if self.room < 0 else "refused" if answer is None else "answered"


def rows_of(*arguments):
    return run(*arguments, "inbox.csv").rows


def expect_rows(command, got, expected):
    got, expected = (collections.Counter(map(tuple, rows)) for rows in (got, expected))
    assert got == expected, (command, list(got - expected)[:3], list(expected - got)[:3])


editions = {}
for number in range(1, 100):
    kinds = ["choice", "choice", "number", "date", "text", "group"]

    # The editions share their names, whatever each question's type or group.
    names = [f"q{at}" for at in rng.sample(range(50), 50)]
    editions[number] = {"edition": number, "questions": make_questions(names, 10, [], kinds)}
    write_edition(editions[number])

inbox, table, requests, compared = [], [], [], []
for count in range(2000):
    edition = editions[count % 99 + 1]
    answers = fill_in(edition["questions"], {})
    packed = wellpack.pack(edition, answers)
    if len(packed) > 99 * 138:
        continue  # The phone refuses to send it.
    messages = wellpack.split(edition, packed)
    survey = [f"+2547{count % 50:08}", messages[0].split()[1], str(edition["edition"])]

    fates = rng.choices(["intact", "missing", "damaged"], [3 * len(messages), 1, 1], k=len(messages))
    for message, fate in zip(messages, fates):
        inbox += [(survey[0], message)] * (rng.choice([1, 1, 2]) if fate == "intact" else 0)
        if fate == "damaged" or (fate == "intact" and rng.random() < 0.1):
            inbox.append((survey[0], message[:-2]))

    gaps = [at for at, fate in enumerate(fates) if fate != "intact"]
    if set(fates) != {"missing"}:
        requests += [survey + [str(at + 1), str(len(fates)), fates[at]] for at in gaps]
    if "intact" in fates:
        room = gaps[0] * 138 if gaps else len(packed)
        table += [survey + row for row in Model(edition["questions"], answers, room).rows]
    if not gaps:
        compared.append(survey + ["same", "yes", ""])

rng.shuffle(inbox)
write_inbox("inbox.csv", inbox)


def unmarked(row):
    """Drops the apostrophes, since the table adds some to keep a spreadsheet from running a text."""
    return [cell.replace("'", "") for cell in row]


expect_rows("table", map(unmarked, rows_of("table", "-e", "editions")), map(unmarked, table))
expect_rows("resend", rows_of("resend"), requests)
expect_rows("compare", rows_of("compare", "-e", "editions"), compared)

columns = dict.fromkeys(question["name"] for edition in editions.values() for question in edition["questions"])
wide = collections.defaultdict(dict)
for *survey, name, entry, status, value in table:
    if not entry:
        wide[tuple(survey)][name] = value if status == "answered" else status
wide_rows = [[*survey, *(cells.get(name, "") for name in columns)] for survey, cells in wide.items()]
expect_rows("table --wide", map(unmarked, rows_of("table", "--wide", "-e", "editions")), map(unmarked, wide_rows))

pools = collections.defaultdict(list)
for number, edition in editions.items():
    for section in edition["questions"]:
        for question in [section, *section.get("questions", [])]:
            group = None if question is section else section["name"]
            pools[question["name"], group, tuple(question.get("options", [""]))].append(str(number))
assert any(group and len(numbers) > 1 for (_, group, _), numbers in pools.items())

cells = collections.defaultdict(list)
for _, _, number, name, _, status, value in table:
    cells[name, number].append((status, value))

rates = []
for (name, _, options), numbers in pools.items():
    pooled = [cell for number in numbers for cell in cells[name, number]]
    totals = collections.Counter(status for status, _ in pooled)
    counts = [str(totals[status]) for status in ("answered", "refused", "skipped", "lost")]
    for option in options:
        count, percent = pooled.count(("answered", option)) if option else "", ""
        if option and totals["answered"]:
            share = decimal.Decimal(100 * count) / totals["answered"]
            percent = share.quantize(decimal.Decimal("0.1"), decimal.ROUND_HALF_UP)
        rates.append([name, " ".join(numbers), option, str(count), str(percent), *counts])
expect_rows("rates", rows_of("rates", "-e", "editions"), rates)

print(len(inbox), "messages,", len(compared), "complete surveys,", collections.Counter(row[5] for row in table))
