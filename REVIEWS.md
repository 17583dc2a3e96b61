# Reviews

## 2027-01-07, of a51abd9

**No bug found.** The gaps below are for the owner to decide.

### What I tried
All of it on the built program.
- A separate model of FORMAT.md and README.md: 1,200 made-up editions and 16,950 surveys, with parts lost, repeated, cut and shuffled. `table`, `table --wide`, `rates` and the surveys that `visits` counts matched it under four mixes of the options, apart from the `'` marks. So did `compare` and `resend`.
- A message cut at every place, and changed at every place. Nothing was guessed, and the part was always requested.
- Texts that look like a status, a formula or another message. Editions with repeated keys, fractions, odd names and 15-digit numbers. Badly written dates and options.
- An inbox that's empty, cut short, named twice, piped, linked, in UTF-16, or has a byte-order mark and CR LF. A report read as an inbox. Each was read rightly or refused with exit code 2. An edition's file that's a link out of its folder is refused too.
- Surveys of 99 parts, a choice of 12,000 options, and an edition of 200 questions. 100,000 surveys with 20 households each take 4 s and 1.2 GB in `table`, under a second in `table --wide`, `rates` and `visits`, and 43 s in `compare`.

I didn't open a report in a spreadsheet.

### For the owner to decide
I saw each of these, with the editions in editions/ unless it says otherwise. The worst come first. NOTES.md or README.md already names those marked "known".

1. **Changing an edition's file changes old answers, with no warning.** `WP1 RET95U 1/1 0071Z42001*00 EU1` has the fault `pump`. Put that question's options in alphabetical order, and it's shown as `dry`, and `compare` says `same`. Nothing in a message can reveal this. Is a rule enough, that any change gets a new edition number?
2. **With `--latest`, the wrong visit can stand for a well** (known). A monitor who sends A, corrects it to B and then sends A again has B counted. A survey dated 2072, from any sender, makes the well's 2027 visit `older`. Neither gets a warning. Should dates in the future, or unknown senders, be flagged?
3. **One sender spelled in two ways is two people** (known). The same one-part survey from +254700000001 and 0700000001 counts twice without `--latest`. A two-part survey that's split between them is two partial ones, and both parts are requested. Does the gateway always use one spelling?
4. **If the gateway doesn't quote its texts, a stranger can hide surveys.** One comma stops the command (known). But a text `"Hello` and a later one `is anyone there"` make the rows between them one message. Two surveys there were in no report, not even `resend`, with exit code 0 and one warning, "the message isn't part of a survey". Does the gateway quote?
5. **A changed message can pass its check** (known, about 1 in 46,656). With its second part missing, a survey of well 2304 was shown as well 1584, with no warning. Should partial surveys count?
6. **Two real surveys can be taken for one** (known). One monitor's two surveys with the very same answers count once, as when both refuse `well` on one day. The two in NOTES.md with the code YN1NEV lose all their answers, however often they're sent.
7. **A survey can be missing from `resend`** (known). `WP1 BS9AF9 1/` gets only a warning. So does a damaged `WP1 CIXH27 1/2 …` beside an intact `WP1 CIXH27 1/1 …`. The other way round, a damaged code is requested even after the good copy comes.
8. **`rates` can mislead about a group's questions** (known). If a group's size is lost, its questions show 0 under `lost`. And if a new edition asks `pays` once for the well, it's pooled with edition 1's `pays` for each household: one well's `no` and three households' `yes` give 75%.
9. **In `table --wide`, a text can look like a status** (known for `Lost`). `lost` with a space after it gets no double quotes either.
10. **NOTES.md says that only a possible formula gets a `'`, but a few other texts do.** `WP1 9FN671 1/1 0061Z40*0D'Dry' 5+ days 98V` has the remark `'Dry' 5+ days`, and both tables print `''Dry' 5+ days`. `'Dry' since mid-May` is unchanged. I took it for harmless caution, and not for a bug. Should NOTES.md allow it?
