# Card Dispute Rounds

When a cardholder disputes a payment, the merchant and the card's issuer take turns to answer each other,
through stages such as inquiry, chargeback, rebuttal and arbitration. A merchant can lose just by missing a
turn. This program tells a finance team whose turn it is, when the move is due, which documents are still
needed, and how much is won, conceded, lost and contested. It's a library with a small command.

You give it two files. The [policy](#the-policy) has the stages, deadlines and acceptable evidence for each
reason for a dispute. The [log](#the-log) has a row for each thing that has happened, such as a payment, a
refund, a notice from the issuer or a submission of documents.

## Running the daily report
From the top of this project, build the command, and run it on the example's policy and log:

    stet build
    tmp/main examples/policy.json examples/log.csv --on 2027-01-06

It prints [examples/report.txt](examples/report.txt):

    Disputes on 2027-01-06

    Turn      Due         Payment  Dispute  Stage        Contested
    merchant  2027-01-08  P-1002   D-2      chargeback      100.00
    network   -           P-1001   D-1      arbitration     400.00

    Payment P-1001: paid 480.00, refunded 0.00
      Disputed 480.00 = won 80.00 + conceded 0.00 + lost 0.00 + contested 400.00
      Dispute D-1: fraud, at arbitration
        Next: the network rules on 400.00
        On file: invoice, 3ds_record, rebuttal_letter, case_file
        Note: the notice of 2026-11-16 asked for 400.00, which left 400.00 contested

    Payment P-1002: paid 120.00, refunded 30.00
      Disputed 120.00 = won 0.00 + conceded 20.00 + lost 0.00 + contested 100.00
      FLAG: 30.00 already refunded is claimed again
      Dispute D-2: not_received, at chargeback
        Next: the merchant submits evidence by 2027-01-08 (in 2 days), or loses 100.00
        Needed: proof of delivery (tracking or signature)
        On file: receipt
        Note: the reason changed from fraud to not_received on 2026-12-24

    Payment P-1003: paid 75.50, refunded 0.00
      Disputed 75.50 = won 25.50 + conceded 0.00 + lost 50.00 + contested 0.00
      Dispute D-3: fraud, at inquiry
        Over: the merchant missed the deadline of 2026-12-22
        Note: the submission of 2026-12-23 came after the dispute was over

For your own report, name your own two files. Without `--on`, it reports on today, in your time zone.

It normally exits with 0, even if the report has warnings. It exits with 1 if some rows were refused, and
then it names each one on standard error and reports on the rest. It exits with 2 if it can't use its
input, and with 3 if output was lost.

### Reading the report
Start with the table at the top. It lists the open disputes, with the merchant's turns first and the
earliest deadline at the top. In the example, the merchant has to send proof of delivery for P-1002 by
January 8, or lose 100.00. If any dispute is over but can still be [reopened or appealed](#windows), a
second table says until when.

Each disputed payment then has a block of its own, which divides the disputed amount into four portions.
The merchant keeps what's won, has given up what's conceded, and has had what's lost decided against them.
What's contested is still open. Payments that nobody disputes aren't shown. The other lines start with these
words:

| Line | What it tells you |
|-|-|
| Next | It says who has to move, by when, and what's at stake. |
| Needed | The merchant still has to send this. Any one of the documents in parentheses will do. |
| On file | The merchant has sent these documents in time. |
| Over | It says how and when the dispute ended. |
| Not final | The dispute is over, but one party can still bring it back, up to the date shown. |
| Note | Something happened that the portions don't show, such as a change of reason or a late move. |
| FLAG | Refunded money is claimed again, more is claimed than was paid, or a late ruling disagrees with how its dispute ended. |
| CHECK | The report may mislead here, because a row was refused, nothing in the policy accepts a document, or a notice may ask for money that's shown as won. |
| Left out | At the top, it counts the rows that were refused or are dated after the report. |

Look into every FLAG and CHECK. [NOTES.md](NOTES.md) says exactly when each one appears, and has the other
finer rules.

### A shorter report
`--since DATE` leaves out the payments that were finished before DATE and need nothing more, and counts
them in one last "Left out" line. DATE is written as for `--on`, and may be after the report's date.

A payment was finished before DATE if each of its disputes has an earlier date on its "Over" line, and no
"Not final" line. But a payment with any FLAG or CHECK line stays, however old it is. So does one with a late
move that's dated DATE or later. The payments that stay are printed whole, in the same order, and the rest
of the report doesn't change.

## The policy
The policy is JSON, as in [examples/policy.json](examples/policy.json), whose terms are made up.
`stages` lists the stages in order, and `reasons` gives terms for the stages that each reason has.
Each stage is one round:

1. The issuer's notice gives the merchant `merchant_days` to submit the `evidence`. Any one of the
   documents that are listed under a requirement meets it.
2. Once a submission completes the evidence, the issuer has `issuer_days` to send another notice. If
   the stage has no `issuer_days`, the card network rules, and has no deadline.

Days are calendar days, and a move on the due date is on time. Whoever misses a deadline loses what's
still contested.

### Windows
A window is the time in which a dispute that's over can come back. A stage may give `reopen_days` and
`appeal_days`, which are whole numbers from 0, unless it's its reason's last in `stages`. When a dispute
ends, each of them in the terms then in force opens a window. It runs for that many days from the date on
the "Over" line, last day included. It covers only cents that this ending decided, and with none there's no
window:

| Ending | A notice reopens | An appeal reopens |
|-|-|-|
| The merchant's missed deadline | what it lost | what it lost |
| The issuer's missed deadline, or a withdrawal | what it won | nothing |
| A ruling | what it won | what it lost |
| A concession | nothing | nothing |

A notice within its window, for a later stage of any reason, makes those cents contested again, and then
counts as on time. So does an appeal, which starts the merchant's turn at a later stage of the same reason.
Using either window closes both, and a later ending opens its own. Any other move that comes after its
dispute is over is late, except that an appeal is refused. A late move gets a note, and changes no cent.

If a late notice was also logged as a new dispute, and a new window now lets it reopen the old one, it
counts twice. Remove one of the two rows.

## The log
The log is CSV, as in [examples/log.csv](examples/log.csv). Every row has a `date`, an `event` and a
`payment`. The event decides which of the other five columns are filled in:

| `event` | Columns | Meaning |
|-|-|-|
| `payment` | `amount` | The cardholder paid. |
| `refund` | `amount` | The merchant refunded this much, outside any dispute. |
| `notice` | `dispute`, `stage`, `reason`, `amount` | The issuer opens or continues a dispute. After the first notice, a blank amount means no change. |
| `submission` | `dispute`, `documents` | The merchant sent these documents, separated by `;`. There may be none. |
| `concession` | `dispute`, `amount` | The merchant gives up this much. |
| `withdrawal` | `dispute`, `amount` | The issuer gives up this much, so it's won. |
| `ruling` | `dispute`, `amount` | The merchant wins this much of what's open, maybe 0, and loses the rest. |
| `appeal` | `dispute`, `stage` | The merchant appeals a loss. It's refused if no appeal window is open, or the stage isn't a later one of the dispute's reason. |

Amounts are plain digits with at most two decimal places. Names are case-sensitive. The columns may be in
any order and any case, and others are ignored. Rows are applied by date, and those of one day from top to
bottom.

A row that can't be read, or that contradicts the policy or an earlier row, is refused and has no effect.
That includes a second `payment` of one name, and an exact copy of a notice that was accepted. No other row
is refused for being a repeat, so **a refund, a concession or a withdrawal that's pasted twice counts twice.**

Two stray quotes, such as ditto marks, make one cell of all that's between them, and that can't always be
told from a note of several lines. So **a row is refused if any one of its cells has both a line break and
five commas or more,** even an honest note. In the header, that stops the report.

## Limits
- The rule of five commas misses stray quotes with four commas or fewer between them. Those can hide a row
  in silence only if it and the row above are three or more cells short between them. They can also make
  the first row part of the header, and then the other rows are refused for their number of cells.
- A refused row gets a CHECK line, called its mark, on the dispute or the payment that it names. But a row
  with the wrong number of cells marks nothing, rows that stray quotes have joined mark just one place, and
  no payment joins the report for a mark's sake. So if the top of the report says that any rows were
  refused, a dispute without a mark may still be missing one.
- Amounts are in one currency. The report stops if one payment's disputes total more cents than can be
  counted.
- A row is refused if it would set a deadline after the year 9999, and a window ends with that year at the
  latest.
- Everything is held in memory. A log of a million rows takes one to three seconds, and 400 to 900 MB.

## The library
`rounds.replay(policy, entries, today)` returns a `Statement`, and uses no files or clock.
[examples/library.stet](examples/library.stet) is a short program that calls it. `Policy.read` and
`log_file.read` read the two formats, and `report.render` words a statement. For a log that was read, call
its `statement(policy, today)` in place of `replay`, so that unreadable rows are listed as refused.
`report.render(statement, since)` gives the shorter report, and `statement.accounts_since(since)` lists
the accounts that it prints.

A payment's own flags are in its account's `totals`. For those of single moves, pass each of a dispute's
`remarks` to `account.payment.warning`. It returns none, or one of the cases below. The last column gives
another way to get just that kind, and each of its calls returns none for any other remark.

| Warning | What it holds | Just this kind |
|-|-|-|
| `:notice(flag)` | The flag has the notice's `date`, its `amount` and the `range` of refunded money. | `account.payment.late_flag(remark)` |
| `:concession(flag)` | The flag has the same fields, for a late concession. | `account.payment.concession_flag(remark)` |
| `:ruling(flag)` | The flag has a late ruling's `date`, what it `awarded`, the `ending` that it followed, what the merchant won `by_ending`, and any `range`. | `account.payment.ruling_flag(remark)` |
| `:check(date)` | The notice of that date may ask for money that's shown as won. | The remark is `:may_ask_for_won(date)`. |

An appeal is logged as the event `:appeal(dispute, stage)`. `dispute.windows(statement.date)` lists the
open windows, each with its `recourse` (`:appeal` or `:reopen`), its last day `until`, its `amount`, the
`outcome` that those cents have, and the `ending`. Each reopening is a remark, `:reopened(date, window)`.

`statement.marks()` maps each marked `Place`, which is a payment or one of its disputes, to its refused
lines in order. `statement.unknown_documents(dispute)` lists the documents on file that nothing
accepts.

## What's proved, and what's only tested
`stet prove` shows that these rules hold for every policy and log, from when the files have been read to
the statement, which is the report before it's put into words. `stet prove --list-claims` gives them in full.

- Won, conceded, lost and contested cents always total the disputed amount, in each dispute and payment.
- A missed deadline decides only what's still open, against the party whose turn it was. Nothing is lost
  except by a ruling or by the merchant's own missed deadline, and a late move changes no cent.
- What's decided stays decided, apart from the cents of a window that's used, and windows open just as the
  table above says. Once a dispute is over with no window, no row with a later date changes a cent of it. A
  backdated row or a change to the policy still can.
- Each deadline runs from the move that starts its turn. The merchant's turn passes to the issuer or the
  network only on a submission, with no evidence missing. The evidence that's listed as missing is exactly
  what no document on file meets.
- A payment with a refund is flagged unless the merchant has won its disputes in full. Its late notices and
  concessions are flagged too, as are notices that ask again for won cents. A late ruling is flagged exactly
  when it disagrees with its ending, and a notice gets its check exactly when NOTES.md says so.
- Each row that was read is applied once, in order, to its own payment and dispute, or else it's listed as
  refused or as dated later. It's refused only on the grounds in NOTES.md, and a copy of an accepted notice
  always is. A refused row is marked once, if the statement has the payment that it's taken to name.
- The shorter report keeps exactly the payments that are described above.

The rest is only tested, by `stet test --scripts`:

- Reading the policy and the log is only tested. That includes the rule of five commas, the spaces that are
  ignored around a name, and which payment and dispute a refused row is taken to name.
- Printing the report is only tested. That includes its wording and order, that it shows each flag, check and
  window, and that `--since` prints just the payments that stay. So are the notes on repeats and on changes of
  reason or amount, and the command's messages, exit codes and choice of date.
- It isn't proved that the program never crashes. Any sum or index that the compiler can't prove safe is
  checked at run time.

The tests compare the reports on generated policies and logs with a slow model that follows every day and
every cent. They also run the command on worked examples, and on large logs.
