# The survey format

## Editions
An edition of the questionnaire is a JSON file, as in editions/. It has an `edition` number from 1 to 99, and its `questions` in the order in which they're asked. Each question has a `name`, unique in the edition, and a `type`.

| `type` | Other fields | Its code |
|-|-|-|
| `choice` | `options`, a list of names | The option's position, from 0 |
| `number` | `min` and `max`, whole numbers | The answer less `min` |
| `date` | | The days since 2020-01-01, up to 46,655 |
| `text` | `max_length` | The text's length. The text itself follows the code |
| `group` | `max`, and its own `questions` | The number of entries. Each entry's answers follow the code |

Groups don't nest. `min` and `max` have at most 15 digits, and `max_length` and a group's `max` are at most 13,662. A text may have ASCII letters, digits, spaces and `.,-'/()?!:+`.

A question with a `when` is asked only if every test in that list passes, and is skipped otherwise. A test names an earlier question, either outside any group or in the same entry, but not its own group:

    {"question": "status", "is": ["partial", "broken"]}      for a choice
    {"question": "days_down", "at_least": 14, "at_most": 90}  for a number or a group's size; either may be left out

A test passes only on an answer, so it fails if its question was skipped or refused.

## Packing
The answers are written one after another, with no names and nothing between them.

- A skipped question takes no characters.
- A refusal is one `*`.
- An answer is its code in base 36 (`0`-`9`, `A`-`Z`), padded with zeros to the width of the question's largest code.

## Messages
The packed characters are cut into parts of 138, even in the middle of an answer, and the last part has what's left. There are at most 99 parts. Each is sent as one message, of at most 160 characters:

    WP<edition> <survey> <part>/<parts> <characters> <check>

- `survey` is the CRC-32 of all the survey's packed characters, as its last 6 digits in base 36. It tells one survey's parts from another's.
- `check` is the CRC-32 of the message up to the space before it, as its last 3 digits in base 36. It shows a message that was cut or changed on the way.
- The other numbers are decimal, with no leading zeros.
