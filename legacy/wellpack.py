"""The older packer and unpacker of water point surveys. FORMAT.md describes the format.

An edition is its JSON, as loaded. A survey's answers are a dict by question name, in which a
skipped question is absent, a refusal is None, and a group is a list of such dicts.

    wellpack.py pack EDITION.json < answers.json > messages.txt
    wellpack.py unpack EDITION.json < messages.txt > answers.json
"""

import datetime
import json
import re
import string
import sys
import zlib

DIGITS = string.digits + string.ascii_uppercase
TEXT_CHARACTERS = set(string.ascii_letters + string.digits + " .,-'/()?!:+")
REFUSAL = "*"
FIRST_DAY = datetime.date(2020, 1, 1)
PART_SIZE = 138
MAX_PARTS = 99
MESSAGE = re.compile(r"WP\d+ \w{6} (\d+)/\d+ (.+) \w{3}")


class SurveyError(ValueError):
    """The answers or the characters aren't a survey of this edition."""


def base36(number, width):
    return "".join(DIGITS[number // 36**place % 36] for place in reversed(range(width)))


def largest_code(question):
    kind = question["type"]
    if kind == "choice":
        return len(question["options"]) - 1
    if kind == "number":
        return question["max"] - question["min"]
    if kind == "date":
        return 36**3 - 1
    return question["max_length" if kind == "text" else "max"]


def code_width(question):
    width = 1
    while 36**width <= largest_code(question):
        width += 1
    return width


def passes(test, answer):
    if answer is None:
        return False
    if "is" in test:
        return answer in test["is"]
    number = len(answer) if isinstance(answer, list) else answer
    return test.get("at_least", number) <= number <= test.get("at_most", number)


def is_asked(question, earlier):
    return all(passes(test, earlier.get(test["question"])) for test in question.get("when", []))


def code_of(question, answer):
    """Returns None if the answer isn't of the question's type."""
    kind = question["type"]
    if kind == "choice" and answer in question["options"]:
        return question["options"].index(answer)
    if kind == "number" and type(answer) is int:
        return answer - question["min"]
    if kind == "date" and isinstance(answer, str):
        try:
            return (datetime.date.fromisoformat(answer) - FIRST_DAY).days
        except ValueError:
            return None
    if kind == "text" and isinstance(answer, str) and set(answer) <= TEXT_CHARACTERS:
        return len(answer)
    if kind == "group" and isinstance(answer, list) and all(isinstance(e, dict) for e in answer):
        return len(answer)
    return None


def pack_questions(questions, answers, outer):
    packed, asked = "", {}
    for question in questions:
        name = question["name"]
        if not is_asked(question, outer | asked):
            continue
        if name not in answers:
            raise SurveyError(f"{name} needs an answer")
        answer = asked[name] = answers[name]
        if answer is None:
            packed += REFUSAL
            continue

        code = code_of(question, answer)
        if code is None or not 0 <= code <= largest_code(question):
            raise SurveyError(f"{name} can't be {answer!r}")
        packed += base36(code, code_width(question))
        if question["type"] == "text":
            packed += answer
        elif question["type"] == "group":
            packed += "".join(pack_questions(question["questions"], e, asked) for e in answer)

    for name in answers:
        if name not in asked:
            raise SurveyError(f"{name} isn't asked")
    return packed


def pack(edition, answers):
    return pack_questions(edition["questions"], answers, {})


class Unpacker:
    def __init__(self, packed):
        self.rest = packed

    def take(self, count, name):
        if len(self.rest) < count:
            raise SurveyError(f"the survey ends at {name}")
        taken, self.rest = self.rest[:count], self.rest[count:]
        return taken

    def answer(self, question, earlier):
        name, kind = question["name"], question["type"]
        if self.rest.startswith(REFUSAL):
            self.take(1, name)
            return None

        digits = self.take(code_width(question), name)
        if not set(digits) <= set(DIGITS) or int(digits, 36) > largest_code(question):
            raise SurveyError(f"{name} can't be {digits!r}")
        code = int(digits, 36)
        if kind == "choice":
            return question["options"][code]
        if kind == "number":
            return question["min"] + code
        if kind == "date":
            return (FIRST_DAY + datetime.timedelta(days=code)).isoformat()
        if kind == "group":
            return [self.answers(question["questions"], earlier) for _ in range(code)]
        text = self.take(code, name)
        if not set(text) <= TEXT_CHARACTERS:
            raise SurveyError(f"{name} can't be {text!r}")
        return text

    def answers(self, questions, outer):
        answers = {}
        for question in questions:
            if is_asked(question, outer | answers):
                answers[question["name"]] = self.answer(question, answers)
        return answers


def unpack(edition, packed):
    unpacker = Unpacker(packed)
    answers = unpacker.answers(edition["questions"], {})
    if unpacker.rest:
        raise SurveyError("characters are left after the last question")
    return answers


def checksum(text, width):
    return base36(zlib.crc32(text.encode()), width)


def split(edition, packed):
    parts = [packed[at : at + PART_SIZE] for at in range(0, len(packed), PART_SIZE)]
    if len(parts) > MAX_PARTS:
        raise SurveyError(f"the survey needs more than {MAX_PARTS} messages")
    header = f"WP{edition['edition']} {checksum(packed, 6)}"
    bodies = [f"{header} {number}/{len(parts)} {part}" for number, part in enumerate(parts, 1)]
    return [f"{body} {checksum(body, 3)}" for body in bodies]


def join(edition, messages):
    """Takes all of one survey's messages, in any order. It can't read a survey that lacks one."""
    matches = [MESSAGE.fullmatch(message) for message in messages]
    if not all(matches):
        raise SurveyError("a message isn't part of a survey")
    packed = "".join(match[2] for match in sorted(matches, key=lambda match: int(match[1])))
    if sorted(split(edition, packed)) != sorted(messages):
        raise SurveyError("the messages aren't one whole survey of this edition")
    return packed


def main(arguments):
    if len(arguments) != 2 or arguments[0] not in ("pack", "unpack"):
        sys.exit("usage: wellpack.py pack|unpack EDITION.json")
    try:
        with open(arguments[1], encoding="utf-8") as file:
            edition = json.load(file)
        if arguments[0] == "pack":
            print(*split(edition, pack(edition, json.load(sys.stdin))), sep="\n")
        else:
            print(json.dumps(unpack(edition, join(edition, sys.stdin.read().splitlines()))))
    except (OSError, ValueError) as error:
        sys.exit(f"wellpack: {error}")


if __name__ == "__main__":
    main(sys.argv[1:])
