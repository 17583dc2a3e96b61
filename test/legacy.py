#!/usr/bin/env -S python3 -B
"""Tests the older Python packer and unpacker by themselves."""

import json
import subprocess
import sys
import unittest

from harness import ROOT, project_edition, wellpack

EDITION = project_edition(1)
WORKING = {"well": 37, "visited": "2020-01-02", "status": "working", "households": [], "remarks": ""}
BROKEN = {
    "well": 1,
    "visited": "2020-02-06",
    "status": "broken",
    "fault": "dry",
    "days_down": 3,
    "mechanic_called": None,
    "households": [{"people": 4, "pays": "yes", "fee": 11}, {"people": 30, "pays": None}],
    "remarks": "No rain",
}


class Packing(unittest.TestCase):
    def assert_packs(self, answers, packed):
        self.assertEqual(wellpack.pack(EDITION, answers), packed)
        self.assertEqual(wellpack.unpack(EDITION, packed), answers)

    def test_skipped_questions_take_no_characters(self):
        self.assert_packs(WORKING, "010" "001" "0" "0" "00")

    def test_branches_groups_and_refusals(self):
        self.assert_packs(BROKEN, "000" "010" "2" "2" "03" "*" "2" "3100A" "T*" "07No rain")

    def test_a_refusal_skips_what_depends_on_it(self):
        self.assert_packs({**WORKING, "status": None, "households": None}, "010001**00")

    def test_answers_that_do_not_fit_are_not_packed(self):
        for change in [
            {"well": 0},
            {"well": True},
            {"visited": "2019-12-31"},
            {"visited": "soon"},
            {"status": "fine"},
            {"status": "broken"},
            {"fault": "dry"},
            {"households": [{"people": 1, "pays": "no"}] * 13},
            {"remarks": "a*b"},
        ]:
            with self.subTest(change), self.assertRaises(wellpack.SurveyError):
                wellpack.pack(EDITION, WORKING | change)

    def test_characters_that_do_not_fit_are_not_unpacked(self):
        for packed in ["", "010001000", "01000100000", "0100013000", "01a0010000", "0100010001*"]:
            with self.subTest(packed), self.assertRaises(wellpack.SurveyError):
                wellpack.unpack(EDITION, packed)


class Messages(unittest.TestCase):
    def test_a_short_survey_is_one_message(self):
        self.assertEqual(wellpack.split(EDITION, "0100010000"), ["WP1 BS9AF9 1/1 0100010000 RZ2"])

    def test_parts_fit_in_a_text_message_and_join_in_any_order(self):
        edition, packed = {"edition": 99}, "7" * 138 * 99
        messages = wellpack.split(edition, packed)
        self.assertEqual(max(map(len, messages)), 160)
        self.assertEqual(wellpack.join(edition, messages[::-1]), packed)
        self.assertRaises(wellpack.SurveyError, wellpack.split, edition, packed + "7")

    def test_only_a_whole_survey_is_joined(self):
        first, second = wellpack.split(EDITION, "1" * 200)
        _, other = wellpack.split(EDITION, "2" * 200)
        changed = second.replace("1111", "1112", 1)
        for messages in [[first], [first, other], [first, changed], [first, "hello"]]:
            with self.subTest(messages), self.assertRaises(wellpack.SurveyError):
                wellpack.join(EDITION, messages)

    def test_the_command_unpacks_what_it_packs(self):
        def run(command, text):
            line = [sys.executable, ROOT / "legacy/wellpack.py", command, ROOT / "editions/1.json"]
            return subprocess.check_output(line, input=text, text=True)

        answers = BROKEN | {"remarks": "Dry. " * 60}
        self.assertEqual(json.loads(run("unpack", run("pack", json.dumps(answers)))), answers)


unittest.main()
