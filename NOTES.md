# Notes

## Open questions
None.

## Rules that must always hold
1. A question that was skipped, one that was refused and one whose answer was lost are never shown or counted as each other, or as an answer.
2. A rate counts only the questions that were answered.
3. When a part is missing, I'm never shown anything that the monitor didn't fill in. What can't be known is lost. (The 3-digit check limits this, as below.)
4. A complete survey repacks to the very characters that were sent.
5. A survey is read only with the edition that it names, and only from its own parts.
6. Every part that a survey still needs is on the list to request again. (A cut header and a damaged count of parts limit this, as below.)
7. If the old unpacker reads a complete survey differently, the comparison tells me.
8. With `--latest`, a well that has a dated survey in the period counts exactly once, by one survey of its latest date there. No answer is borrowed from another visit.
9. `table` and `rates` print just what they'd print if only the surveys that `visits` calls counted had arrived.
10. Every decoded survey is in `visits` once, and no well or date is guessed.
11. Each survey that `table` shows with the same options has exactly one row in `table --wide`, with a cell for every column.
12. Each cell of `table --wide` is about its own row's survey and its own column's question, whichever editions are mixed.
13. If every row has a different `received` time, the order of the rows and of the inboxes changes no report.
14. No rate mixes answers from inside a group with answers from outside it, or from a group of another name.
15. In `table --wide`, no answer passes for a status, whatever its case or the spaces around it.

## Other rules
- The editions and the messages are as FORMAT.md gives them.
- Parts belong together if their sender, edition, survey code and count of parts are the same. Senders are compared as the gateway spells them, so +254 7… and 07… are two people.
- A message that arrives twice counts once. So does a whole survey that one sender sends twice.
- Spaces around a sender or a message are dropped.
- A time under `received` runs from 00:00:00 to 23:59:59, so `24:00` and a leap second aren't times. Times are compared as they're written, so an hour that repeats when the clocks go back can be out of order.
- A message that fails its check gives no answers, and a good copy replaces it whenever that arrives. But if the damage changed its edition or survey code, it can't be told from another survey's, so it's requested until someone removes it from the inbox.
- A survey known only from damaged messages is in `resend` alone. One of which nothing arrived can't be listed.
- If two copies of a part pass their checks and differ, that part is in conflict. If all the parts arrive but don't give the survey's code, they all are. A conflict counts as a gap, and lasts until someone removes the wrong message from the inbox.
- Warnings of damaged and unrelated messages come as each inbox lists them. Those of conflicts follow, in the order received, whatever the options. A damaged copy of a part in conflict is only called damaged.
- After a gap, a question that the earlier answers rule out is still skipped. An answer that the gap cuts in two is lost whole.
- A group whose size is refused, skipped or lost has no entries, so its questions add no rows and no counts.
- A survey that doesn't fit its edition, or whose edition has no file, is left out of `table`, `rates` and `visits` whole. It has its warning and exit code 1 whatever the options, and it displaces no other survey.
- A partial survey's answers count in the rates, so a rate near the end of the questionnaire may rest on fewer surveys. Its `lost` column says how many fewer. For a question in a group, see the group's own `lost` too.
- In `table --wide`, a question that's named `sender`, `survey` or `edition` has a column of its own, so that heading appears twice.
- The spaces that `table --wide` ignores around an answer are plain ones. An option that's `lost` with a tab or a no-break space beside it stays bare. A text can't have those.
- A DATE is a real day written as YYYY-MM-DD. Any other, or `--from` after `--to`, gives exit code 2 and no output. If an option is given twice, only its last value is read.
- A badly formed row of an inbox stops the command, since a stray quote can hide the rows after it. If the gateway doesn't quote its texts, anyone who texts it a comma can cause that.
- Rates pool the editions in which a question has the same name and the same options in the same order, and is either outside any group in all of them, or in a group of the same name. Its `when` tests may differ. Others get rows of their own, which only the `editions` column tells apart. A percent rounds a half up, and is blank if nobody answered.
- An edition is refused if it has an unknown field, a repeated name or option, or a test that no answer could pass. Only the files whose names end in .json, and don't begin with a dot, are read.
- A cell that a spreadsheet could run as a formula is written with a `'` before it. The same goes for what follows a comma inside a cell, so `Dry,-no water` is written as `Dry,'-no water`. A program that reads a report sees the marks. Nothing else is marked, apart from the answers that `table --wide` quotes, so a spreadsheet may take the sender +254700000001 or the code 1E5000 for a number.
- Known limit: about one changed message in 46,656 passes its 3-digit check, and if a later part is missing, its changed answers are shown. `WP1 JC345C 1/2 1RZ…` can pass as `…17Z…`, which turns well 2304 into 1584. With `--latest`, that survey then competes for the wrong well.
- Known limit: one monitor's two surveys can have the same code, edition and count of parts, as `WP1 YN1NEV 1/1 E6X1UK013000 2DD` and `WP1 YN1NEV 1/1 0IU1YF010000 2DD` do. They're one survey in conflict, so all their answers are lost, and sending them again doesn't help. Each can be read from an inbox without the other. With 200 monitors who send 200 surveys each, the chance is at most about 1 in 500.
- Known limit: a message that's cut inside its header, as `WP1 BS9AF9 1/` is, names no part and gets only a warning. If nothing else of its survey came, that survey is in no report.
- Known limit: a survey known only from damaged messages isn't requested if an intact one has the same sender, edition and code but another count of parts. It's taken for that survey with its count damaged, which is wrong only if two codes collide.
