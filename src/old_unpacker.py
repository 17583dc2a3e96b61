"""The Python side of old_unpacker.stet. It only reshapes what the older unpacker returns."""

import functools
import json

import wellpack
from stet import Reply, Unpacked


@functools.cache
def load(edition_json):
    return json.loads(edition_json.removeprefix("\ufeff"))


def replies(answers, entry=None):
    for name, answer in answers.items():
        if isinstance(answer, list):
            yield Reply(name, entry, str(len(answer)))
            for number, inner in enumerate(answer, 1):
                yield from replies(inner, number)
        else:
            yield Reply(name, entry, None if answer is None else str(answer))


def unpack(edition_json, messages):
    edition = load(edition_json)
    try:
        answers = wellpack.unpack(edition, wellpack.join(edition, messages))
    except wellpack.SurveyError as error:
        return Unpacked.rejected(str(error))
    return Unpacked.replies(list(replies(answers)))
