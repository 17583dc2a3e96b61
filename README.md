# wellsurvey

Decodes water point surveys that field monitors pack into text messages. It joins each survey's parts, walks the edition of the questionnaire that the survey names, and prints CSV. It replaces the decoding in legacy/wellpack.py, the older Python packer and unpacker, and calls that code to check its own work. FORMAT.md describes the editions and the messages.

## Running it
Build it with `stet build`, which needs Python 3.11 and a C compiler. Keep tmp/main.foreign beside the program.

    tmp/main table -e editions example/inbox.csv
    tmp/main rates -e editions example/inbox.csv
    tmp/main compare -e editions example/inbox.csv
    tmp/main resend example/inbox.csv

An inbox is a CSV file with the columns `sender` and `text`. Name several to join parts that came on different days. `-e` is a folder with a JSON file for each edition.

| Command | Prints a row for |
|-|-|
| `table` | each question of each survey, and of each entry in a group, with its status and its value |
| `rates` | each option of each choice, with its percent of the answers. Other questions get their counts alone |
| `compare` | each complete survey: whether the old unpacker reads it the same, and whether it repacks to its messages |
| `resend` | each part to request again, with its sender, and whether it's `missing`, `damaged` or in `conflict` |

A status is `answered`, `refused` (asked, but not answered), `skipped` (the questionnaire didn't ask) or `lost` (a missing part has the answer, or decides whether it was asked).

The exit code is 0 even if parts are missing. It's 1 if a survey had to be left out or didn't pass the comparison, 2 if the arguments, an inbox or an edition can't be read, and 3 if the output was lost. Standard error names each message and survey that was set aside.

To pack a survey as a monitor's phone does:

    echo '{"well": 37, "visited": "2027-01-04", "status": "working", "households": null, "remarks": ""}' |
      python3 legacy/wellpack.py pack editions/1.json

## What's proved
These hold for any edition and any characters, whenever the decoder accepts them. That it accepts every valid survey is only tested.

- **Nothing is guessed.** Only the parts before the first gap are read. Each answer, refusal and skip that's decoded from them is the same as in the whole survey, whatever the missing parts hold.
- **The statuses stay apart.** A question is skipped just when one of its tests is known to fail, and refused just when it was asked and `*` was sent. A complete survey has nothing lost.
- **A complete survey repacks** to the characters that were joined from its parts.
- **Rates count only answers.** A tally counts each status as itself. A rate is an option's share of the answers, to the nearest 0.1%, and a refusal, a skip or a loss can't move it.
- **A survey is read with the edition that it names.**
- **Each of a survey's parts that's marked as lacking is requested,** and no other.
- **The comparison's verdict is `same`** just when the two lists of answers are equal.

## What's only tested
Reading editions and inboxes, checking messages and sorting them into surveys, the width of a code and the codes that pass a test, turning codes into words and dates, giving each answer to the right tally, listing the answers for the comparison, and writing the CSV. So is all of the Python. `compare` also checks, on every complete survey, that the repacked messages are the original ones, headers and all.

test/field_trial.py packs 2,000 surveys of 99 made-up editions with the old packer, then loses, repeats, cuts and shuffles the messages, and checks every row of every command against what was filled in. test/large.py runs 40,000 surveys, which take under a second to decode, and about 7 seconds to compare.
