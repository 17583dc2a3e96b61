# wellsurvey

Decodes water point surveys that field monitors pack into text messages. It joins each survey's parts, walks the edition of the questionnaire that the survey names, and prints CSV. It replaces the decoding in legacy/wellpack.py, the older Python packer and unpacker, and calls that code to check its own work. FORMAT.md describes the editions and the messages.

## Running it
Build it with `stet build`, which needs Python 3.11 and a C compiler. Keep tmp/main.foreign beside the program.

    tmp/main table -e editions example/inbox.csv
    tmp/main rates -e editions example/inbox.csv
    tmp/main compare -e editions example/inbox.csv
    tmp/main resend example/inbox.csv

An inbox is a CSV file with the columns `sender` and `text`. Name several to join parts that came on different days. `-e` is a folder with a JSON file for each edition.

| Command | Prints a row for |
|-|-|
| `table` | each question of each survey, and of each entry in a group, with its status and its value |
| `rates` | each option of each choice, with its percent of the answers. Other questions get their counts alone |
| `compare` | each complete survey: whether the old unpacker reads it the same, and whether it repacks to its messages |
| `resend` | each part to request again, with its sender, and whether it's `missing`, `damaged` or in `conflict` |

A status is `answered`, `refused` (asked, but not answered), `skipped` (the questionnaire didn't ask) or `lost` (a missing part has the answer, or decides whether it was asked).

The exit code is 0 even if parts are missing. It's 1 if a survey had to be left out or didn't pass the comparison, 2 if the arguments, an inbox or an edition can't be read, and 3 if the output was lost. Standard error names each message and survey that was set aside.

To pack a survey as a monitor's phone does:

    echo '{"well": 37, "visited": "2027-01-04", "status": "working", "households": null, "remarks": ""}' |
      python3 legacy/wellpack.py pack editions/1.json

## What's proved
These hold for any edition, any answers and any messages. The claims have their own account of FORMAT.md, down to the width of a code and the answers that pass a test, and don't use the code's. The numbers are those of the rules in NOTES.md.

**Editions.** An edition that's accepted has the questions and codes that its JSON gives, and each test passes on just the answers that the JSON says.

**Messages and joining (3, 5, 6)**
- A message is taken as intact just when it's exactly what a phone writes for one part, with the right size and check. No other message's characters are joined. One that's damaged after its header still names its part.
- Each part goes in its own slot of its own sender's survey, whatever the order and the repeats, and whatever else arrives. A part is lacking just when no intact copy came, two copies differ, or the parts together don't give the survey's code.
- `resend` has a row for each lacking part of each survey that a message named, and no others. The exception is a survey known only from damaged messages, if an intact one has the same sender, edition and code but another count of parts.

**Decoding (1, 3, 4, 5)**
- **A valid survey is never refused,** whichever of its parts arrive. If they all do, it's read exactly as it was filled in. Decoding never panics, and always ends.
- **Nothing is guessed.** Only the parts before the first gap are read, and each answer, refusal and skip that's shown is the monitor's own.
- These two suppose that no message passes its check under a survey's header unless it was written for that survey. That can fail in two ways, which are known limits in NOTES.md. About one changed message in 46,656 passes its check. The survey's code is a second check of its characters, though not of its edition, and only once every part has come. And about one pair of surveys in two billion has the same code.
- **The statuses stay apart.** A question is skipped just when one of its tests is known to fail, and refused just when it was asked and `*` was sent. It's lost only if the gap cuts off its answer or one that it depends on. A complete survey has nothing lost, and is accepted only if it's valid.
- **A complete survey repacks** to the characters that were joined from its parts, and packing it always returns.
- **A survey is read with the edition that it names.** Each one of which a part came intact is decoded once, or is flagged as left out.

**Reports (1, 2, 7)**
- `table` has one row for each answer, with its own survey, question, entry, status and value.
- `rates` counts each answer once, as what it is, in the one tally for its question's name and options, and prints those counts. A rate is an option's share of the answers, to the nearest 0.1%, and a refusal, a skip or a loss can't move it.
- `compare` has a row for each complete survey whose edition is known. It gives the old unpacker a survey's own messages and edition, and prints `same` only if that returned just the table's answers and refusals, in order. It says that a survey repacks only if those answers give every one of its messages. The run is flagged unless every complete survey was compared, was the same and repacked.

The proofs begin at a message's sender and text, and at an edition's parsed JSON. They end at a report's rows, as lists of cells, and at the flag that becomes the exit code. Apart from decoding and packing, they're about the calls that return: a bug that panicked would stop the command before it printed any rows.

## What's checked at run time
`compare` checks, on every complete survey, that the repacked messages are the original ones, headers and all.

## What's only tested
- Reading an inbox's CSV and an edition's JSON, and that a valid edition is accepted.
- What's made of a message that's damaged in its header, or cut at the end of it. If no header is found, the part is still requested, as `missing`, unless nothing else of its survey came.
- Writing the rows as CSV, with their headings, and the order of the surveys and of the rates.
- That each command passes its inboxes to the right report, its warnings and its exit code.
- That `compare` says `same` when the two do agree, and how it words a difference.
- All of the Python.

test/field_trial.py packs 2,000 surveys of 99 made-up editions, from 50 senders, with the old packer, then loses, repeats, cuts and shuffles the messages, and checks every row of every command against what was filled in. test/large.py runs 40,000 surveys, which take under a second to decode, and about 7 seconds to compare.
