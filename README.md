# wellsurvey

Decodes water point surveys that field monitors pack into text messages. It joins each survey's parts, walks the edition of the questionnaire that the survey names, and prints CSV. It replaces the decoding in legacy/wellpack.py, the older Python packer and unpacker, and calls that code to check its own work. FORMAT.md describes the editions and the messages.

## Running it
Build it with `stet build`, which needs Python 3.11 and a C compiler. Keep tmp/main.foreign beside the program.

    tmp/main table -e editions example/inbox.csv
    tmp/main table -e editions --wide example/inbox.csv
    tmp/main rates -e editions example/inbox.csv
    tmp/main visits -e editions --from 2027-01-01 --to 2027-01-31 --latest example/inbox.csv
    tmp/main compare -e editions example/inbox.csv
    tmp/main resend example/inbox.csv

An inbox is a CSV file in UTF-8, with the columns `sender` and `text`. If a row's text names a survey, even in a damaged message, and its sender isn't valid UTF-8, the command stops with exit code 2, and gives the file and line. Stray bytes anywhere else don't stop it. Name several inboxes to join parts that came on different days. `-e` is a folder with a JSON file for each edition.

Every command takes the rows of all its inboxes in order of the column `received`, and a survey is first heard of at the first row that names it, even in a damaged message. A time is a real day and time, written like `2027-01-04T09:12`, with `T` or a space, and with or without seconds. Spaces around it are dropped. Rows with equal times stay as they're listed, with the inboxes in the order in which you name them.

| Command | Prints a row for |
|-|-|
| `table` | each question of each survey, and of each entry in a group, with its status and its value |
| `table --wide` | each survey that `table` shows, with a column for each question outside any group |
| `rates` | each option of each choice, with its percent of the answers. Other questions get their counts alone |
| `visits` | each survey that `table` shows with no options: its well and date, whether it's complete, and its use |
| `compare` | each complete survey: whether the old unpacker reads it the same, and whether it repacks to its messages |
| `resend` | each part to request again, with its sender, and whether it's `missing`, `damaged` or in `conflict` |

A status is `answered`, `refused` (asked, but not answered), `skipped` (the questionnaire didn't ask) or `lost` (a missing part has the answer, or decides whether it was asked).

The exit code is 0 even if parts are missing. It's 1 if a survey had to be left out or didn't pass the comparison, 2 if the arguments, an inbox or an edition can't be read, and 3 if the output was lost. `compare` exits with 0 if there's no complete survey, so see that it printed some rows. Standard error names each message and survey that was set aside. For a part in conflict, it gives the file and line of every intact copy, so that you can remove the wrong one.

To pack a survey as a monitor's phone does:

    echo '{"well": 37, "visited": "2027-01-04", "status": "working", "households": null, "remarks": ""}' |
      python3 legacy/wellpack.py pack editions/1.json

## One row for each survey
`table --wide` is for sorting and filtering in a spreadsheet. It has the same surveys as `table`, in the same order, and the same options, warnings and exit codes. No other command takes `--wide`.

    sender,survey,edition,well,visited,status,fault
    0700000001,D7BRV5,1,7,2027-01-04,working,skipped
    0700000002,C5B9P2,1,8,2027-01-05,broken,refused

After the first three columns comes one for each question outside any group. They're taken from the editions of the surveys that are shown, lowest number first, and in the order asked. Questions with the same name share a column, whatever their types or options. A group's column has its number of entries, and the questions inside it are in the plain `table` alone.

A cell has the answer as `table` gives it, or else `refused`, `skipped` or `lost`. It's blank if the answer is an empty text, or if the survey's edition has no such question outside a group.

**An answer that looks like one of those three words is shown in double quotes,** whether it's a text or an option. That ignores the case of ASCII letters, and any spaces and double quotes at its ends. The answer inside the added pair is as it was typed. So `"lost"`, `"Lost "` and `""lost""` are what the monitor answered, and `lost` means that a part is missing. `Lost key` stays bare.

## Counting wells, or one period
`table`, `rates` and `visits` take `--from DATE`, `--to DATE` and `--latest`, in any combination. A DATE is written as YYYY-MM-DD, and a period includes both its ends. `table` and `rates` report on the counted surveys alone, and `visits` shows the choice.

A survey's well is its answer to the number question `well`, and its date is its answer to the date question `visited`, both outside any group. Parts are joined across all the inboxes, and then each survey gets the first use that fits:

| Use | When |
|-|-|
| `outside` | Its date is before `--from` or after `--to` |
| `unplaced` | An option needs an answer that it lacks. All three need the date, and `--latest` needs the well too |
| `older` | With `--latest`, its well has a later date that isn't outside |
| `replaced` | With `--latest`, another survey of its well and date was first heard of later, whoever sent it |
| `counted` | Otherwise. With no options, every survey is |

A partial survey competes like any other, and if it's counted, its lost answers stay lost. Standard error says how many surveys are unplaced, which doesn't change the exit code.

`visits` sorts by well, then by date, then in the order in which the surveys were first heard of. Where a well or a date has no answer, it shows `refused`, `skipped` or `lost`, or a blank if the edition has no such question, and those come last.

**Limits**
- **Messages can overtake each other.** Nothing in a message says that it's a correction, or when it was sent. If a correction arrives before the survey that it corrects, the wrong one is counted. Sending the correction again doesn't help, since a repeat or a late part doesn't move a survey. Send one that differs in some answer, or remove the wrong one from the inbox.
- **A row without a time comes after all those with one, with no warning.** That's any row with something else under `received`, such as `04/01/2027 15:00`, a time zone or a fraction of a second, and every row of an inbox with no such column. So an original without a time replaces a correction that has one. Those rows stay as they're listed, so put the oldest first, and name the oldest inbox first.
- A survey with the wrong well or date isn't replaced by one with the right ones. One that's dated years ahead stays its well's latest, unless `--to` rules it out.

## What's proved
These hold for any edition, any answers and any messages. The proofs have their own account of FORMAT.md, and don't borrow the code's. The numbers are those of the rules in NOTES.md.

The proofs begin at a message's time, sender and text, and at an edition's parsed JSON. They end at a report's rows, before those are written as CSV, and at the flag that becomes the exit code. Each step below is proved by itself. That a command hands one step's result to the next is only tested.

**Editions.** An edition that's accepted has the questions and codes that its JSON gives, and each `when` test passes on just the answers that the JSON says.

**Messages and joining (3, 5, 6, 11)**
- The rows are put in order of their times, with none dropped or repeated. Those without a time come last, and ties stay as they were listed. So if the times all differ, the messages come out in the same order however they were listed. That the reports are then the same is only tested.
- A message is taken as intact just when it's exactly what a phone writes for one part, with the right size and check. No other message's characters are joined. One that's damaged after its header still names its part.
- Each part is joined to its own sender's survey, in its own place, whatever the order and the repeats, and whatever else arrives. A part is lacking just when no intact copy came, two intact copies differ, or the parts together don't give the survey's code.
- An intact message's part is in its survey, or else is in conflict. A row is picked out as a conflict just when it holds an intact copy of such a part. That each command then warns of it is only tested.
- `resend` has a row for each lacking part of each survey that a message named, and no others. The exception is a survey known only from damaged messages, if an intact one has the same sender, edition and code but another count of parts.

**Decoding (1, 3, 4, 5)**
- **A valid survey is decoded** if any of its parts arrives intact. If they all do, it's read exactly as it was filled in.
- **Nothing is guessed.** Only the parts before the first gap are read, and each answer, refusal and skip that's shown is the monitor's own.
- **The statuses stay apart.** A question is skipped just when one of its tests is known to fail, and refused just when it was asked and `*` was sent. It's lost only if its answer, or one that it depends on, doesn't come whole before the first gap.
- **A complete survey repacks** to the characters that were joined from its parts. It's accepted only if it's valid, and has nothing lost.
- **A survey is read with the edition that it names.** If any of its parts came intact, it's decoded once, or else flagged as left out.
- Decoding and packing always end, and never crash. A crash in another step isn't ruled out, but would stop the command before it printed any rows.

That a valid survey is decoded, and that nothing is guessed, rest on two things that the program can't check:
- **The edition's file is the one that the phone used.** If you change a file once it's in use, say by reordering its options, old surveys can show wrong answers with no warning, and `compare` still says `same`. So give a changed questionnaire a new number.
- **A message that passes its check is unchanged, and belongs to the survey that it names.** NOTES.md says how rarely that fails, under its known limits.

**Choosing the surveys (3, 8, 9)**
- A survey's well and date are its own answers to those two questions. A refusal, a skip, a loss and a question that the edition lacks stay apart.
- Each decoded survey gets one use, by the table above. That the surveys are kept in the order in which they were first heard of, which decides the one that's `replaced`, is only tested.
- **With `--latest`, a well that has a dated survey in the period counts exactly once,** by a survey of its latest date there. Only decoded surveys that show their well and date compete. So if the newest one lacks its first part, or is left out, an older visit is counted.
- The surveys that are picked out for `table` and `rates` are just the counted ones, whole and in order. That the commands then print what they would if no others had arrived is only tested.

**Reports (1, 2, 7, 9, 10)**
- `table` has one row for each answer, with its own survey, question, entry, status and value.
- `table --wide` has the heading given above, and one row for each survey, in order, with a cell for every column. Each cell is about its own row's survey and its own column's question, as given above. It's exactly `refused`, `skipped` or `lost` just when that's its status. No answer's cell is one of those words in another case or with spaces around it, and two answers that `table` gives differently never get the same cell.
- `rates` counts each answer, refusal, skip and loss once, as what it is, under its question's name, group and options. So the editions that it pools all ask the question outside any group, or all in groups of the same name. A rate is an option's share of the answers alone, to the nearest 0.1%.
- `visits` has one row for each survey, with its own well, date and use, in the order given above. Its `complete` column says `yes` just when no part is lacking.
- `compare` has a row for each complete survey whose edition is known, and gives the old unpacker that survey's own messages and edition. It says `same` only if the old unpacker returned just the answers and refusals that `table` shows, in order. It says that a survey repacks only if those answers give every one of its messages. The run is flagged unless every complete survey was compared, was the same and repacked.

## What's checked at run time
`compare` checks, on every complete survey, that the repacked messages are the original ones, headers and all.

## What's only tested
- Reading an inbox's CSV and its times, and refusing a sender that isn't UTF-8.
- Reading an edition's JSON, and that a valid edition is accepted.
- What's made of a message that's damaged in its header, or cut at the end of it. If no header is found, the part is still requested, as `missing`, unless nothing else of its survey came.
- Writing the rows as CSV, every heading but the wide table's, the order of the rates, and that the surveys are in the order in which they were first heard of, which decides the one that stands as a correction.
- Reading the options, and that each command passes them and its inboxes to the right report, its warnings and its exit code.
- That `compare` says `same` when the two do agree, and `yes` when a survey does repack, and how it words a difference.
- All of the Python.

test/field_trial.py packs 2,000 surveys of 99 made-up editions, from 50 senders, with the old packer, then loses, repeats, cuts and shuffles the messages, and checks every row of `table`, `table --wide`, `rates`, `compare` and `resend` against what was filled in. test/revisits.py checks `visits` against a slow model with each mix of the options, that `table` and `rates` print what they do for the counted surveys' messages alone, and that `table --wide` is `table` reshaped. test/large.py runs 40,000 surveys, which take under a second to decode, and about 7 seconds to compare. test/one_well.py runs `--latest` and `--wide` on 100,000 surveys of one well, listed in no order, and each takes under a second. test/many_conflicts.py puts them all in conflict, and checks every warning.
