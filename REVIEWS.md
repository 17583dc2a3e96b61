# Reviews

## 2027-01-07, of a51abd9

**No bug found.** The gaps below are for the owner to decide.

### What I tried
All of it on the built program.
- A separate model of FORMAT.md and README.md: 1,200 made-up editions and 16,950 surveys, with parts lost, repeated, cut and shuffled. `table`, `table --wide`, `rates` and the surveys that `visits` counts matched it under four mixes of the options, apart from the `'` marks. So did `compare` and `resend`.
- A message cut at every place, and changed at every place. Nothing was guessed, and the part was always requested.
- Texts that look like a status, a formula or another message. Editions with repeated keys, fractions, odd names and 15-digit numbers. Badly written dates and options.
- An inbox that's empty, cut short, named twice, piped, linked, in UTF-16, or has a byte-order mark and CR LF. A report read as an inbox. Each was read rightly or refused with exit code 2. An edition's file that's a link out of its folder is refused too.
- Surveys of 99 parts, a choice of 12,000 options, and an edition of 200 questions. 100,000 surveys with 20 households each take 4 s and 1.2 GB in `table`, under a second in `table --wide`, `rates` and `visits`, and 43 s in `compare`.

I didn't open a report in a spreadsheet.

### For the owner to decide
I saw each of these, with the editions in editions/ unless it says otherwise. The worst come first. NOTES.md or README.md already names those marked "known".

1. **Changing an edition's file changes old answers, with no warning.** `WP1 RET95U 1/1 0071Z42001*00 EU1` has the fault `pump`. Put that question's options in alphabetical order, and it's shown as `dry`, and `compare` says `same`. Nothing in a message can reveal this. Is a rule enough, that any change gets a new edition number?
2. **With `--latest`, the wrong visit can stand for a well** (known). A monitor who sends A, corrects it to B and then sends A again has B counted. A survey dated 2072, from any sender, makes the well's 2027 visit `older`. Neither gets a warning. Should dates in the future, or unknown senders, be flagged?
3. **One sender spelled in two ways is two people** (known). The same one-part survey from +254700000001 and 0700000001 counts twice without `--latest`. A two-part survey that's split between them is two partial ones, and both parts are requested. Does the gateway always use one spelling?
4. **If the gateway doesn't quote its texts, a stranger can hide surveys.** One comma stops the command (known). But a text `"Hello` and a later one `is anyone there"` make the rows between them one message. Two surveys there were in no report, not even `resend`, with exit code 0 and one warning, "the message isn't part of a survey". Does the gateway quote?
5. **A changed message can pass its check** (known, about 1 in 46,656). With its second part missing, a survey of well 2304 was shown as well 1584, with no warning. Should partial surveys count?
6. **Two real surveys can be taken for one** (known). One monitor's two surveys with the very same answers count once, as when both refuse `well` on one day. The two in NOTES.md with the code YN1NEV lose all their answers, however often they're sent.
7. **A survey can be missing from `resend`** (known). `WP1 BS9AF9 1/` gets only a warning. So does a damaged `WP1 CIXH27 1/2 …` beside an intact `WP1 CIXH27 1/1 …`. The other way round, a damaged code is requested even after the good copy comes.
8. **`rates` can mislead about a group's questions** (known). If a group's size is lost, its questions show 0 under `lost`. And if a new edition asks `pays` once for the well, it's pooled with edition 1's `pays` for each household: one well's `no` and three households' `yes` give 75%.
9. **In `table --wide`, a text can look like a status** (known for `Lost`). `lost` with a space after it gets no double quotes either.
10. **NOTES.md says that only a possible formula gets a `'`, but a few other texts do.** `WP1 9FN671 1/1 0061Z40*0D'Dry' 5+ days 98V` has the remark `'Dry' 5+ days`, and both tables print `''Dry' 5+ days`. `'Dry' since mid-May` is unchanged. I took it for harmless caution, and not for a bug. Should NOTES.md allow it?

## 2027-01-07, a second review, of ea2f4e2

**No bug found.** The code is the same as above, so I looked where that review didn't. Its gaps still stand, and aren't repeated here.

### What I tried
All of it on the built program, unless it says otherwise.
- **Requesting parts until none is left.** 3,000 surveys went over a network that loses, cuts, changes and repeats messages, and each day's inbox answered the last `resend`. After 11 days, all 2,829 surveys that any header had named were complete and right, and `compare` said `same`. Only the 30 surveys that damaged headers had made up were still requested.
- **The call to Python.** I killed its process, paused it for 40 s, interrupted the command, and overwrote an edition during a run. I also ran the program through a link, with no environment, and beside a stray wellpack.py. Each gave the right report, or failed with no rows. In a scratch copy whose old unpacker gets `fee` wrong, `compare` found the difference.
- **Some 40 spellings of an edition that two JSON readers could take differently,** such as quoted numbers, exponents, nulls, escapes and byte-order marks. Each was refused, or read alike by both.
- **Files and streams.** 5,000 inboxes at once, names that aren't UTF-8, paths through links and `..`, two exports joined into one file, and repeated options. Output that's closed or over a size limit gives exit code 3. A slow reader of standard error got all 200,000 warnings, and their line numbers are right after a text of several lines.
- **Some 40 texts and senders that look like a formula or a phone number,** and the old packer at the edges of its dates and texts.
- **Size.** A million short surveys take 1 to 4 s in the reports, and 63 s in `compare`. An edition of 13,662 questions, or a group of 13,662 entries, takes a second at most. `compare` slows with the size of the edition's file: 10,000 surveys take 0.7 s, or 7 s with a choice of 40,000 options.

I didn't open a report in a spreadsheet either, as there's none here.

### For the owner to decide
I saw each of these, with the editions in editions/. The worst come first. A is `WP1 CIXH27 1/1 0061Z40*00 P9B`, which has well 7 `working`. B is its correction to `partial`, `WP1 1IHYA7 1/1 0061Z410*00 81I`.

1. **If the gateway lists the newest message first, `--latest` undoes every same-day correction in that inbox.** With B (`received` at 15:00) in the row above A (09:00), well 7 is `working`, with no warning. Only the order of the rows counts, even where there's a `received` column, as in example/inbox.csv. README.md says to name the oldest inbox first, but not that its rows must be oldest first too. Which way does the gateway sort?
2. **`rates` pools a question that two editions ask of different wells.** Edition 1 asks `mechanic_called` about a dry well, and edition 2 skips it. Take three wells that are 9 days down: a dry one in each edition (`no` in edition 1), and a broken pump in edition 2 (`yes`). They give one rate, 50% for editions `1 2`, which would be 100% if edition 2 had been used for all three. That's as NOTES.md says, but the rate then moves with the mix of editions. Should different `when` tests keep the rows apart?
3. **Only `resend` tells of a conflict, and nothing gives its lines.** With NOTES.md's two YN1NEV messages, `table` shows every answer as `lost`, and `compare` has no row. Both exit with 0, and print nothing on standard error, though README.md says that it names each message that was set aside. The cure is to remove the wrong message, which has to be found by searching for the code. Should a conflict get a warning?
4. **`compare` exits with 0 if it compared nothing.** If a phone adds a signature, as in A followed by ` Sent by Jane`, each of its messages is `damaged`, however often it's sent. There are warnings, but an inbox of only those passes `compare` with just a heading. Should that be exit code 1?
5. **In an inbox that isn't UTF-8, senders are changed with no warning.** In Latin-1, `René` and `Renè` both become `Ren�`, so A from each counts once. `René` in a UTF-8 inbox is then another person. In Windows-1251, any two Cyrillic names of one length are one sender, and `resend` can't say whom to ask. NOTES.md says that senders are compared as they're spelled, but I didn't count it as a bug, since phone numbers aren't affected. Are senders ever names?
6. **Any sender is accepted, even a blank or a cut one.** If `sender` is the last column and the export is cut inside it, `+2547000` is a new monitor, and a repeated survey counts twice. If removing a message in a spreadsheet saves the senders as `2.547E+11`, that's whom `resend` says to ask. Should a sender have to look like a phone number?
7. **A message with a damaged count of parts doesn't hold its survey's place.** If A comes cut short, then B, and then A again, `--latest` counts B. But if the first copy has `1/7` for `1/1`, it counts A. NOTES.md says that such a message is taken for that survey, and README.md that even a damaged message fixes when a survey was first heard of. I didn't count it as a bug, since the header names another survey, and the result is the same as if that copy had been lost.
8. **Two failures have exit codes that README.md doesn't give.** If Python's process is killed, `compare` panics with 101. Without main.foreign, even `table` stops with 2. Neither prints any rows.
