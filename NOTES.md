# Notes

## Open questions about the spec
There are none.

## Rules that must always hold
1. Won, conceded, lost and contested cents always total the disputed amount.
2. A missed deadline decides only the portion still open, against the party whose turn it was. The
   merchant loses nothing except in that way or by a ruling.
3. Money already refunded is flagged whenever a dispute claims it again. So if a payment has a refund,
   every late notice or concession that's accepted is flagged.
4. What's decided stays decided, even when the reason changes, unless a notice or an appeal reopens it
   within a window. That contests again exactly the window's cents, and never a conceded one. So a dispute
   that's shown as over, with no "Not final" line, is final: no row dated after that report changes a cent
   of it.
5. A move is late if it comes after its dispute is over, and doesn't reopen it. A late move changes no
   cent. A late ruling is always flagged if it disagrees with the ending that it followed, even once the
   dispute is reopened.
6. A dispute's file holds exactly the documents of its submissions that were accepted on time, and the
   merchant is never told that they've answered while evidence is missing.
7. No row of the log is dropped in silence, except that two stray quotes can hide one if there are four
   commas or fewer between them, even if the first is in the header.
8. An entry changes only its own payment and dispute, and a refused one adds only its mark. Every refused
   row that names a reported payment is marked there exactly once, within the limits in README.md, and no
   other row is.
9. A valid notice or submission that's on time is accepted. A copy of an accepted notice isn't valid, and
   anywhere below it in the log, it changes no cent, turn or deadline.
10. Every open deadline in a statement is on or after the statement's date.
11. No flag or check of a move changes a cent, a turn, a deadline or the exit code.
12. With `--since`, each disputed payment is either printed just as in the full report, or counted as
    finished, and never both. It's printed if it has anything contested or not final, a FLAG or CHECK
    line, or a late move dated DATE or later. The two tables, the refusals and the exit code don't change.

## Other rules
- The log can't say which cents a refund covered. If 30.00 of 100.00 was refunded and a dispute claims
  30.00, it's flagged anyway, with both the least and the most that can be claimed again.
- A refund doesn't settle a dispute, since the issuer may still take the money. It's flagged, and the
  deadline keeps running until a concession, a withdrawal or a ruling is logged.
- A change of reason restarts the clock. The merchant gets the new reason's days from the date of the
  notice, even if that ends sooner than the old deadline.
- A document stays on file at later stages, and counts wherever it's acceptable. The merchant still has
  to answer each new notice with a submission.
- A later notice may claim more. The disputed amount grows to match, and only the increase is added to
  what's contested.
- When a dispute ends, `reopen_days` and `appeal_days` of the terms then in force each open a window,
  over cents that this ending decided. Cents that an earlier withdrawal or a lowered demand won are in
  no window, and nor are those of an earlier ending.
- A missed deadline's windows run from the due date, so one of 0 days is never open. After a ruling or
  a withdrawal, one of 0 days is open for the rest of that day's rows.
- A notice within its window, for a later stage of any reason, reopens the dispute, and is then on time
  in every rule. If it's refused, it reopens nothing, and the windows stay open.
- An appeal is judged by the reason that the dispute has then. It's never late: it either reopens the
  dispute, or is refused and leaves the windows open.
- Using either window closes both. A late move closes neither, not even a concession or a withdrawal,
  and stays late once the dispute is reopened.
- No other notice revives a dispute that's over, even if it was the issuer's deadline that ended it. This
  late notice gets a note, and a flag of its own if the payment has any refund by the report's date,
  before or after the notice. Nothing logged later removes the flag, not even a new dispute.
- A late notice's flag has the range and the wording that the payment's would have if the notice's
  amount were all that was claimed. A blank amount stands for the last one given by a notice of that
  dispute, late ones included. Refused rows don't count.
- A later notice for less than what's contested gives up the difference, which is won. One for more,
  but within the disputed amount, leaves the portions as they are.
- A notice that's on time asks again for won cents if its amount is more than it leaves conceded, lost
  and contested. Those cents stay won, and the notice is flagged as a late one is, and gets a check. On
  time, a blank amount asks for no won cents.
- A window that an appeal of a ruling closed brings checks up to its own last day, whatever follows: a new
  ending, a reopening, or another appeal that closes a shorter window. A late notice gets no check.
- A notice's own flag and check stay for good, even once the merchant has won everything.
- A notice may skip stages, and may come during anyone's turn, but can't go back to an earlier stage.
- A notice that repeats the stage and the reason, but isn't an exact copy, doesn't move the merchant's
  deadline. If the merchant had already answered, it gives them a new turn.
- A copy of a refused notice is judged afresh. One that's dated after the report counts as dated later.
- A partial concession or withdrawal doesn't change the turn or its deadline.
- A ruling may come at any stage, and during anyone's turn.
- Each late ruling is compared with the ending that it followed, and never with another late ruling. One
  for more than was open is flagged, and not refused. No late ruling or concession counts toward the
  payment's own flags.
- A late move gets a note in the report, and doesn't count as refused, unless it's a copy of an accepted
  notice.
- A document that meets nothing is kept on file. It's pointed out only if no reason or stage at all
  accepts it. A late submission's documents aren't on file, so they aren't pointed out.
- Conceded and lost cents still count as claimed, so a refund is flagged even after the dispute is over.
  Won cents and late notices don't count toward the payment's own flags. Don't log the money that a
  concession returns as a refund too.
- A payment may have several disputes, whose names only have to differ within that payment. If they
  claim more than was paid, that's flagged too.
- A row is refused if it refunds more than is left of the payment, decides more than is contested,
  repeats a payment or an accepted notice, names something unknown, fills in a column that its event
  doesn't use, or would set a deadline after the year 9999. So is an appeal without an open window or a
  later stage.
- Only a payment or a notice is refused for being a repeat. Equal refunds, concessions and withdrawals
  each count.
- A refused notice raises no refund flag.
- A refused row is marked by its cells alone. It may come before its dispute was opened, be a refund
  whose `dispute` is filled in, or be unreadable and dated after the report.
- A line break is LF or CR LF. A CR alone in a quoted cell isn't one.
- Rows that stray quotes have joined count as one refused row, and mark only what its cells name.
- A row of several lines that can't be read is named by its first and last lines.
- A log that isn't valid CSV or UTF-8 stops the report, as a quote inside an unquoted cell does.
- Amounts are in one currency, and are plain digits with at most two decimal places.
- Names are case-sensitive. The log's columns may be in any order and any case, and others are ignored.
- Spaces of any kind around the log's headings, values and documents are ignored, non-breaking ones
  included. U+200B to U+200F, U+202A to U+202E, U+2060 to U+2069 and U+FEFF count as spaces. A policy is
  refused if a stage, a reason or a document has one around its name. Inside a name, each is part of it.
- The report counts the rows that are dated after it, and leaves out payments that nobody disputes.
- For `--since`, only a dispute's last ending and its late moves count. A refund doesn't make it any
  newer, and nor does a row that's dated after the report.
- Nothing marks a FLAG or a CHECK as dealt with, so its payment stays in every shorter report.
- A refused row keeps a finished payment in the shorter report only if it's marked there.
