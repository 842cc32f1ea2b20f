# Notes

## Open questions about the spec
There are none.

## Rules that must always hold
1. Won, conceded, lost and contested cents always total the disputed amount.
2. A missed deadline decides only the portion still open, against the party whose turn it was. The
   merchant loses nothing except in that way or by a ruling.
3. Money already refunded is flagged whenever a dispute claims it again. So if a payment has a refund,
   every late notice or concession that's accepted is flagged.
4. What's decided stays decided, even when the reason changes, unless a notice or an appeal reopens it
   within a window. That contests again exactly the window's cents, and never a conceded one. So a dispute
   that's shown as over, with no "Not final" line, is final: no row dated after that report changes a cent
   of it.
5. A move is late if it comes after its dispute is over, and doesn't reopen it. A late move changes no
   cent. A late ruling is always flagged if it disagrees with the ending that it followed, even once the
   dispute is reopened.
6. A dispute's file holds exactly the documents of its submissions that were accepted on time, and the
   merchant is never told that they've answered while evidence is missing.
7. No row of the log is dropped in silence, except that two stray quotes can hide one if there are four
   commas or fewer between them, even if the first is in the header.
8. An entry changes only its own payment and dispute, and a refused one adds only its mark. Every refused
   row that names a reported payment is marked there exactly once, within the limits in README.md, and no
   other row is.
9. A valid notice or submission that's on time is accepted. A copy of an accepted notice isn't valid, and
   anywhere below it in the log, it changes no cent, turn or deadline.
10. Every open deadline in a statement is on or after the statement's date.
11. No flag or check of a move changes a cent, a turn, a deadline or the exit code.
12. With `--since`, each disputed payment is either printed just as in the full report, or counted as
    finished, and never both. It's printed if it has anything contested or not final, a FLAG or CHECK
    line, or a late move dated DATE or later. The two tables, the refusals and the exit code don't change.

## Other rules
These are the ones that neither SPEC.md nor README.md gives.

### Turns and evidence
- A notice may skip stages, and may come during anyone's turn, but can't go back to an earlier stage. A
  ruling may come at any stage, and during anyone's turn.
- A notice gives the merchant its terms' days from its own date, and an appeal gives them those of the stage
  that it names. So a change of reason restarts the clock, even if that ends sooner than the old deadline.
- A notice that repeats the stage and the reason, but isn't an exact copy, doesn't move the merchant's
  deadline. If the merchant had already answered, it gives them a new turn.
- A partial concession or withdrawal doesn't change the turn or its deadline.
- A refund doesn't settle a dispute, since the issuer may still take the money. The deadline keeps running
  until a concession, a withdrawal or a ruling is logged.
- A document stays on file at later stages and after a reopening, and counts wherever it's acceptable. The
  merchant still has to answer each new notice or appeal with a submission.
- A document that meets nothing is kept on file. It gets a CHECK under "On file" only if no reason or stage
  at all accepts it, and keeps that once the dispute is over. The exit code doesn't change.

### Amounts
- A later notice for more than the disputed amount raises that to match, and only the increase is added to
  what's contested. One for less than what's contested gives up the difference, which is won. One in between
  leaves the portions as they are.
- A payment may have several disputes, whose names only have to differ within that payment.

### Windows and late moves
- Cents that an earlier withdrawal or a lowered demand won are in no window, and nor are those of an
  earlier ending.
- A missed deadline's windows run from the due date, so one of 0 days is never open. After a ruling or
  a withdrawal, one of 0 days is open for the rest of that day's rows.
- A notice or an appeal that's refused reopens nothing, and leaves the windows open. An appeal is never
  late, and is judged by the reason that the dispute has then.
- Each reopening gets a note, before any others of that move. No note is ever changed or removed.
- A late move closes no window, not even a concession or a withdrawal, and stays late once the dispute is
  reopened. It doesn't count as refused, unless it's a copy of an accepted notice.

### Flags and checks
- The log can't say which cents a refund covered. If 30.00 of 100.00 was refunded and a dispute claims
  30.00, it's flagged anyway, with both the least and the most that can be claimed again.
- A payment's own flags count its conceded, lost and contested cents as claimed, even after its disputes
  are over. They don't count won cents or late moves, so they shrink or go as the merchant wins. Don't log
  the money that a concession returns as a refund too.
- A late notice or concession gets a flag of its own, under its note, if the payment has any refund by the
  report's date, before or after the move. It has the range and the wording that the payment's would have
  if the move's amount were all that was claimed.
- A late notice's blank amount stands for the last one that its dispute accepted, late ones included.
- A late ruling is compared with the ending that it followed, and never with another late ruling. The
  issuer's missed deadline gave the merchant all that was open, a ruling or a withdrawal its own amount, and
  a concession or the merchant's missed deadline 0.00. One for more than was open is flagged, and not refused.
- If a late ruling gives less than its ending did, the difference is also flagged as a late notice for that
  much would be.
- A notice that's on time asks again for won cents if its amount is more than it leaves conceded, lost and
  contested. Those cents stay won, and the notice is flagged as a late one is. It also gets a check, refund
  or not.
- A notice that's on time gets that check too if it gives any amount, and comes by the last day of an open
  window of the issuer's that an appeal of a ruling closed. That holds whatever follows: a new ending, a
  reopening, or another appeal that closes a shorter window.
- A notice has one check at most, after its notes and flag. A blank one that's on time has no flag or check,
  and no late move has such a check.
- A move's own flag and check stay for good, even once the merchant has won everything, or has logged a late
  notice as a new dispute.

### Refused rows
- A row that can be read is refused only if it refunds more than is left of the payment, decides more than
  is contested, repeats a payment or an accepted notice, goes back a stage, names something unknown, opens a
  dispute with no amount, or would set a deadline after the year 9999. So is an appeal without an open window
  or a later stage. A row that fills in a column which its event doesn't use can't be read.
- A notice is a copy if its date, payment, dispute, stage, reason and amount all equal those of one that was
  accepted, even a late one. Amounts are compared in cents, and a blank equals only a blank.
- A copy of a refused notice is judged afresh. One that's dated after the report counts as dated later.
- A refused row is marked at the end of the dispute that it names. If the report has its payment but no such
  dispute, the mark comes before the payment's first dispute. Each place's marks are in line order.
- A refused row is marked by its cells alone, even if its date or another cell is unreadable. It may come
  before its dispute was opened, be a refund whose `dispute` is filled in, or be unreadable and dated after
  the report.

### Reading the files
- A line break is LF or CR LF. A CR alone in a quoted cell isn't one.
- Rows that stray quotes have joined count as one refused row. A row of several lines that can't be read is
  named by its first and last lines.
- A blank row is skipped. A log that isn't valid CSV or UTF-8 stops the report, as a quote inside an
  unquoted cell does.
- Spaces of any kind around the log's headings, values and documents are ignored, non-breaking ones
  included. U+200B to U+200F, U+202A to U+202E, U+2060 to U+2069 and U+FEFF count as spaces. A policy is
  refused if a stage, a reason or a document has one around its name. Inside a name, each is part of it.

### The shorter report
- For `--since`, only a dispute's last ending and its late moves count. It makes no difference when a window
  closed. A refund doesn't make a payment any newer, and nor does another note or a row that's dated after
  the report.
- If `--since` leaves nothing out, it adds no line.
- Nothing marks a FLAG or a CHECK as dealt with, so its payment stays in every shorter report. A refused row
  keeps a finished payment only if it's marked there.
