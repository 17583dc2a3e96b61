# Notes

## Open questions
None.

## Rules that must always hold
1. A question that was skipped, one that was refused and one whose answer was lost are never shown or counted as each other, or as an answer. Nor does an answer pass for one of them in `table --wide`, whatever its case or the spaces around it.
2. A rate counts only the questions that were answered. It never mixes answers from inside a group with answers from outside it, or from a group of another name.
3. Nothing is guessed, not even a well or a date. When a part is missing, I'm never shown anything that the monitor didn't fill in, and what can't be known is lost. (The 3-digit check limits this, as below.)
4. A complete survey repacks to the very characters that were sent.
5. A survey is read only with the edition that it names, and only from its own parts. No answer is borrowed from another visit.
6. Every part that a survey still needs is on the list to request again. (A cut header, a damaged count of parts and stray double quotes limit this, as below.)
7. If the old unpacker reads a complete survey differently, the comparison tells me.
8. With `--latest`, a well that has a dated survey in the period counts exactly once, by one survey of its latest date there.
9. Every decoded survey is in `visits` once, and `table` and `rates` print just what they'd print if only those that it calls counted had arrived.
10. Each survey that `table` shows with the same options has exactly one row in `table --wide`. That row has a cell for every column, which is about its own survey and its column's question, whichever editions are mixed.
11. If every row has a different `received` time, the order of the rows and of the inboxes changes no report.

## Other rules

### Inboxes and options
- A badly formed row of an inbox stops the command, since a stray quote can hide the rows after it. If the gateway doesn't quote its texts, anyone who texts it a comma can cause that.
- Spaces around a sender or a message are dropped. Otherwise senders are compared as the gateway spells them, so +254 7… and 07… are two people.
- A time under `received` runs from 00:00:00 to 23:59:59, so `24:00` and a leap second aren't times. Times are compared as they're written, so an hour that repeats when the clocks go back can be out of order.
- A DATE that isn't a real day, or `--from` after `--to`, gives exit code 2 and no output. If an option is given twice, only its last value is read.
- An edition is refused if it has an unknown field, a repeated name or option, or a test that no answer could pass. Only the files whose names end in .json, and don't begin with a dot, are read.

### Joining and decoding
- Parts belong together if their sender, edition, survey code and count of parts are the same. So a message that arrives twice counts once, and so does a whole survey that one sender sends twice.
- A message that fails its check gives no answers, and a good copy replaces it whenever that arrives. But if the damage changed its edition or survey code, it can't be told from another survey's, so it's requested until someone removes it from the inbox.
- A survey known only from damaged messages is in `resend` alone. One of which nothing arrived can't be listed.
- If two copies of a part pass their checks and differ, that part is in conflict. If all the parts arrive but don't give the survey's code, they all are. A conflict counts as a gap, and lasts until someone removes the wrong message from the inbox.
- Warnings of damaged and unrelated messages come as each inbox lists them. Those of conflicts follow, in the order received, whatever the options. A damaged copy of a part in conflict is only called damaged.
- After a gap, a question that the earlier answers rule out is still skipped. An answer that the gap cuts in two is lost whole.
- A group whose size is refused, skipped or lost has no entries, so its questions add no rows and no counts.
- A survey that doesn't fit its edition, or whose edition has no file, is left out of `table`, `rates` and `visits` whole. It has its warning and exit code 1 whatever the options, and it displaces no other survey.

### Reports
- Rates pool the editions in which a question has the same name, the same options in the same order, and the same group or none. Its `when` tests may differ. Others get rows of their own, which only the `editions` column tells apart. A percent rounds a half up, and is blank if nobody answered.
- A partial survey's answers count in the rates, so a rate near the end of the questionnaire may rest on fewer surveys. Its `lost` column says how many fewer. For a question in a group, see the group's own `lost` too.
- In `table --wide`, a question that's named `sender`, `survey` or `edition` has a column of its own, so that heading appears twice.
- The spaces that `table --wide` ignores around an answer are plain ones. An option that's `lost` with a tab or a no-break space beside it stays bare. A text can't have those.
- A cell that a spreadsheet could run as a formula is written with a `'` before it. The same goes for what follows a comma inside a cell, so `Dry,-no water` is written as `Dry,'-no water`.
- Some cells that begin with a `'` of their own get another, though they're no formula. `'-x` is written as `''-x`, and `'Dry' 5+ days` as `''Dry' 5+ days`, but `'Dry' since mid-May` is unchanged.
- A program that reads a report sees those marks. Senders and codes get none for looking like numbers, so a spreadsheet may take +254700000001 or 1E5000 for one.

### Known limits
- If the gateway doesn't quote its texts, two stray double quotes can hide the rows between them. A text `"Hello` and a later one `is anyone there"` make those rows one message. Their surveys are in no report, not even `resend`. The one warning is that the message isn't part of a survey, and the exit code is 0.
- Any sender is accepted, even a blank or a cut one. If an export is cut inside a sender, `+2547000` is a new monitor, and a repeated survey counts twice.
- About one changed message in 46,656 passes its 3-digit check. The survey's code then catches changed answers, but only once every part has come, and it doesn't cover the edition's number. So with a later part missing, `WP1 JC345C 1/2 1RZ…` can pass as `…17Z…`, which turns well 2304 into 1584. With `--latest`, that survey then competes for the wrong well.
- About one pair of surveys in two billion has the same code. If they have the same monitor, edition and count of parts too, as `WP1 YN1NEV 1/1 E6X1UK013000 2DD` and `WP1 YN1NEV 1/1 0IU1YF010000 2DD` do, they're one survey in conflict. All their answers are lost, and sending them again doesn't help. Each can be read from an inbox without the other. With 200 monitors who send 200 surveys each, the chance is at most about 1 in 500.
- A message that's cut inside its header, as `WP1 BS9AF9 1/` is, names no part and gets only a warning. If nothing else of its survey came, that survey is in no report.
- A survey known only from damaged messages isn't requested if an intact one has the same sender, edition and code but another count of parts. It's taken for that survey with its count damaged, which is wrong only if two codes collide.
