# wellsurvey

Field monitors report on village wells by text message. Their phones pack each survey into a few characters, with no question names and without the questions that were skipped, and cut a long survey into several parts. Those parts can arrive late, twice, damaged or not at all.

This program turns the messages back into answers. It joins each survey's parts, reads them with the right edition of the questionnaire, and prints a table of answers, summary rates and the parts to request again, all as CSV. It replaces the decoder in legacy/wellpack.py, the older Python program, and can compare its own results with that one's.

## From an inbox to the reports
Run `stet build`, which needs Python 3.11 and a C compiler. It writes the program to tmp/main, and a folder tmp/main.foreign that has to stay beside it. The examples below run from the top of the project.

The program needs an inbox and a folder of editions. An inbox is the CSV file that your text message gateway exports, such as example/inbox.csv. The folder, such as editions/, has a JSON file for each edition of the questionnaire. FORMAT.md describes the editions and the messages.

**First, make the table.** It has a row for each question of each survey. The program warns of the two messages that it can't use, and goes on.

    $ tmp/main table -e editions example/inbox.csv > tmp/answers.csv
    wellsurvey: example/inbox.csv: line 8: the message isn't part of a survey
    wellsurvey: example/inbox.csv: line 10: the message is damaged

Here are the heading and the rows of one survey, whose second part never came. The `entry` column numbers the households.

    $ grep -e question -e 1EMQM2 tmp/answers.csv
    sender,survey,edition,question,entry,status,value
    "+254700000002","1EMQM2","2","well","","answered","9"
    "+254700000002","1EMQM2","2","visited","","answered","2027-01-05"
    "+254700000002","1EMQM2","2","village","","answered","Mwembe Tayari"
    "+254700000002","1EMQM2","2","status","","answered","partial"
    "+254700000002","1EMQM2","2","fault","","answered","pipe"
    "+254700000002","1EMQM2","2","days_down","","skipped",""
    "+254700000002","1EMQM2","2","households","","answered","2"
    "+254700000002","1EMQM2","2","people","1","answered","5"
    "+254700000002","1EMQM2","2","pays","1","answered","yes"
    "+254700000002","1EMQM2","2","fee","1","answered","20"
    "+254700000002","1EMQM2","2","other_source","1","skipped",""
    "+254700000002","1EMQM2","2","complaint","1","answered","It takes half an hour to fill one can, so the queue starts before dawn"
    "+254700000002","1EMQM2","2","people","2","answered","8"
    "+254700000002","1EMQM2","2","pays","2","answered","yes"
    "+254700000002","1EMQM2","2","fee","2","answered","20"
    "+254700000002","1EMQM2","2","other_source","2","skipped",""
    "+254700000002","1EMQM2","2","complaint","2","lost",""
    "+254700000002","1EMQM2","2","water","","lost",""
    "+254700000002","1EMQM2","2","mechanic_called","","skipped",""
    "+254700000002","1EMQM2","2","remarks","","lost",""

Each row has one of four statuses:
- `answered` means that the monitor gave the answer in the `value` column.
- `refused` means that the question was asked, but not answered.
- `skipped` means that the questionnaire didn't ask it.
- `lost` means that a missing part has the answer, or decides whether it was asked. Parts after a missing one aren't read, since nothing shows which questions they answer.

**Next, get the rates.** Each option of a choice has a row, with its percent of the answers, and any other question gets its counts alone. Here one of the four surveys refused `status`, so its rates are out of three. From here on, the examples hide the two warnings.

    $ tmp/main rates -e editions example/inbox.csv 2>/dev/null | head -6
    question,editions,option,count,percent,answered,refused,skipped,lost
    well,1 2,,,,4,0,0,0
    visited,1 2,,,,4,0,0,0
    status,1 2,working,1,33.3,3,1,0,0
    status,1 2,partial,1,33.3,3,1,0,0
    status,1 2,broken,1,33.3,3,1,0,0

**Last, list the parts to request again.** Each row says whom to ask, and whether the part is `missing`, `damaged` or in `conflict` with another message.

    $ tmp/main resend example/inbox.csv 2>/dev/null
    sender,survey,edition,part,parts,reason
    "+254700000002","1EMQM2","2","2","3","missing"
    "+254700000001","6W7PBR","1","1","1","damaged"

When those parts come, run the same commands with both inboxes named, and the program joins the parts across them.

## Inboxes
An inbox is in UTF-8, and has the columns `sender` and `text`. If a row's text names a survey, even in a damaged message, and its sender isn't valid UTF-8, the command stops and gives the file and line. Stray bytes anywhere else don't stop it.

Every command takes the rows of all its inboxes in order of the column `received`. A time is a real day and time, written like `2027-01-04T09:12`, with `T` or a space, and with or without seconds. Spaces around it are dropped. Rows with equal times stay as they're listed, with the inboxes in the order in which you name them.

A row without a time comes after all those with one, with no warning. That's any row with something else under `received`, such as `04/01/2027 15:00`, a time zone or a fraction of a second, and every row of an inbox with no such column. Those rows stay as they're listed, so put the oldest first, and name the oldest inbox first.

The table lists the surveys in the order in which they were first heard of. A survey is first heard of at the first row that names it, even in a damaged message. But a message whose count of parts is damaged doesn't fix when its survey was first heard of.

## Warnings and exit codes
Standard error names each message and survey that was set aside. For a part in conflict, it gives the file and line of every intact copy, so that you can remove the wrong one.

| Exit code | What it means |
|-|-|
| 0 | The report was printed, even if parts are missing. |
| 1 | A survey had to be left out, or didn't pass the comparison. |
| 2 | The arguments, an inbox or an edition can't be read, or main.foreign is missing. |
| 3 | The output was lost, as on a full disk. |
| 101 | Python's process was killed during `compare`, and no rows were printed. |

## One row for each survey
`table --wide` is for sorting and filtering in a spreadsheet. It has the same surveys as `table`, in the same order, and the same options, warnings and exit codes. No other command takes `--wide`. This example shows its first seven columns.

    $ tmp/main table -e editions --wide example/inbox.csv 2>/dev/null | cut -d, -f1-7
    sender,survey,edition,well,visited,status,fault
    "+254700000001","28KCDH","1","37","2027-01-04","working","skipped"
    "+254700000002","LHO59B","2","412","2027-01-04","broken","pump"
    "+254700000002","1EMQM2","2","9","2027-01-05","partial","pipe"
    "+254700000001","1QRFCT","1","38","2027-01-05","refused","skipped"

After the first three columns comes one for each question outside any group. They're taken from the editions of the surveys that are shown, lowest number first, and in the order asked. Questions with the same name share a column, whatever their types or options. A group's column has its number of entries, and the questions inside it are in the plain `table` alone.

A cell has the answer as `table` gives it, or else `refused`, `skipped` or `lost`. It's blank if the answer is an empty text, or if the survey's edition has no such question outside a group.

An answer that looks like one of those three words gets double quotes of its own, whether it's a text or an option. That ignores the case of ASCII letters, and any spaces and double quotes at its ends. The answer inside the added pair is as it was typed. So in a spreadsheet, `"lost"`, `"Lost "` and `""lost""` are what the monitor answered, and `lost` means that a part is missing. `Lost key` stays bare.

## Counting wells, or one period
`table` and `rates` can count just one period, with `--from DATE` and `--to DATE`, and each well just once, with `--latest`. You can combine those options. A DATE is written as YYYY-MM-DD, and a period includes both its ends. `visits` takes the same options, and lists every decoded survey, with whether it's complete and whether it's counted.

    $ tmp/main visits -e editions --from 2027-01-05 --latest example/inbox.csv 2>/dev/null
    well,visited,sender,survey,edition,complete,use
    "9","2027-01-05","+254700000002","1EMQM2","2","no","counted"
    "37","2027-01-04","+254700000001","28KCDH","1","yes","outside"
    "38","2027-01-05","+254700000001","1QRFCT","1","yes","counted"
    "412","2027-01-04","+254700000002","LHO59B","2","yes","outside"

A survey's well is its answer to the number question `well`, and its date is its answer to the date question `visited`, both outside any group. Each decoded survey gets the first use that fits:

| Use | When |
|-|-|
| `outside` | Its date is before `--from` or after `--to`. |
| `unplaced` | An option needs an answer that it lacks. All three need the date, and `--latest` needs the well too. |
| `older` | With `--latest`, its well has a later date that isn't outside. |
| `replaced` | With `--latest`, another survey of its well and date was first heard of later, whoever sent it. |
| `counted` | None of those fits. With no options, every survey is counted. |

A partial survey competes like any other, and if it's counted, its lost answers stay lost. Standard error says how many surveys are unplaced, which doesn't change the exit code.

`visits` sorts by well, then by date, then in the table's order. Where a well or a date has no answer, it shows `refused`, `skipped` or `lost`, or a blank if the edition has no such question, and those come last.

`--latest` can count the wrong survey in these cases:
- Nothing in a message says that it's a correction. So the original is counted if it arrives after its correction, or if its row has no time and the correction's has one. Sending the correction again doesn't help, since a repeat or a late part doesn't move a survey. Send one that differs in some answer, or remove the wrong one from the inbox.
- A survey with the wrong well or date isn't replaced by one with the right ones. One that's dated years ahead stays its well's latest, unless `--to` rules it out.
- If a well's newest survey lacks its first part, or is left out, an older visit is counted.

## Comparing with the old program
`compare` has the old unpacker read each complete survey, and says whether it read the same answers. It also packs those answers again, and checks that they give the original messages. It exits with 0 if there's no complete survey, so see that it printed some rows.

    $ tmp/main compare -e editions example/inbox.csv 2>/dev/null
    sender,survey,edition,agreement,repacks,detail
    "+254700000001","28KCDH","1","same","yes",""
    "+254700000002","LHO59B","2","same","yes",""
    "+254700000001","1QRFCT","1","same","yes",""

The old program can also pack a survey, as a monitor's phone does.

    $ echo '{"well": 37, "visited": "2027-01-04", "status": "working", "households": null, "remarks": ""}' | python3 legacy/wellpack.py pack editions/1.json
    WP1 XZ27VF 1/1 0101Z40*00 T9O

## What's proved
`stet prove` proves each of these steps by itself, for any edition, answers and messages. The numbers are those of the rules in NOTES.md.

- **Editions mean what their files say.** An edition that's accepted has the questions, codes and `when` tests that its parsed JSON gives.
- **Messages are sorted by their times** (11), and none is dropped or repeated. If the times all differ, they alone decide the order.
- **Only intact parts are joined** (3, 5). A message is intact just when it's exactly what a phone writes. Its part goes to its own place in its own sender's survey, whatever the order and the repeats, or else is in conflict.
- **Every lacking part is listed by `resend`,** and no other (6). That holds for each survey that a message's header names, unless it's taken for another with a damaged count of parts.
- **Nothing is guessed** (1, 3). A valid survey is decoded if any of its parts arrives intact. Each answer, refusal and skip that's shown is the monitor's own, and nothing is lost if every part came intact.
- **A survey is read with the edition that it names** (5). One that has an intact part is decoded once, or else is flagged as left out. Decoding and packing always end, and never crash.
- **A complete survey repacks** to the characters that were joined (4).
- **Each decoded survey gets the use that the table above gives it** (8, 9), by its own well and date. With `--latest`, a well that has such a survey in the period counts exactly once. Just the counted surveys are picked out for `table` and `rates`, and `visits` has one row for each survey, sorted by well and date.
- **The tables show each answer in its own place** (1, 10). `table` has one row for each answer, and `table --wide` has one for each survey, with a cell for every column. There, no answer's cell is a status, even in another case or with plain spaces around it, and different answers get different cells.
- **A rate counts only the answers** (1, 2), to the nearest 0.1%. Each answer, refusal, skip and loss is counted once, as what it is, under its question's name, group and options.
- **`compare` hides no difference** (7). It says `same` only if the old unpacker gave just the table's answers and refusals, and `yes` only if those repack to every message. The run is flagged unless every complete survey passed.

The proof that a valid survey is decoded with nothing guessed assumes two things that the program can't check:
- The edition's file is the one that the phone used. If you change a file once it's in use, say by reordering its options, old surveys can show wrong answers with no warning, and `compare` still says `same`. So give a changed questionnaire a new number.
- A message that passes its check is unchanged, and belongs to the survey that it names. NOTES.md says how rarely that fails, under its known limits.

## What's only tested
`stet test --scripts` tests the rest.

- The proofs don't cover reading the options, an inbox's CSV, times and senders, or an edition's JSON. Nor do they show that a valid edition is accepted, or what becomes of a message whose header is damaged.
- They don't show that a command hands each step's result to the next. So it's only tested that rows with different times give the same reports in any order (11), and that `table` and `rates` print what they would for the counted surveys alone (9).
- It's only tested that the surveys stay in the order in which they were first heard of, which decides the one that's `replaced`.
- It's only tested that `compare` says `same` and `yes` whenever it should.
- The CSV that's printed, every heading but the wide table's, the order of the rates, the warnings and the exit codes are only tested. So is all of the Python.
- A crash outside decoding and packing isn't ruled out, but would stop the command before it printed any rows.

The tests in src/scenes/ run each command on a simulated machine, and the scripts in test/ run the built program. Those scripts try 2,000 made-up surveys on a bad network, inboxes of up to 100,000 surveys, and the examples on this page.
