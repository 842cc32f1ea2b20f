# Card Dispute Rounds

Follows disputed card payments through inquiry, chargeback, rebuttal and arbitration. From the
finance team's policy and a log of events, it works out whose turn it is, the deadline, the documents
still needed, and how much is won, conceded, lost and contested. It's a library with a small command.

    stet build
    tmp/main examples/policy.json examples/log.csv --on 2027-01-06

That prints [examples/report.txt](examples/report.txt), which includes:

    Payment P-1002: paid 120.00, refunded 30.00
      Disputed 120.00 = won 0.00 + conceded 20.00 + lost 0.00 + contested 100.00
      FLAG: 30.00 already refunded is claimed again
      Dispute D-2: not_received, at chargeback
        Next: the merchant submits evidence by 2027-01-08 (in 2 days), or loses 100.00
        Needed: proof of delivery (tracking or signature)

A dispute that's over may still be [reopened or appealed](#windows). Each open window has a line under
"Over", and a row in a second table at the top of the report. Each reopening gets a note:

    Not final: the merchant may appeal 40.00 by 2027-01-06 (today)
    Not final: the issuer may reopen 60.00 by 2027-01-11 (in 5 days)
    Note: the notice of 2026-12-28 reopened 100.00, lost when the merchant missed the deadline of 2026-12-08

Any other notice that comes after its dispute is over is late. It revives nothing, and nor does one
that asks again for cents that were won. If the payment has a refund, such a notice gets a flag of its
own, under its note:

    FLAG: the notice of 2027-01-02 asks for 100.00, so 100.00 already refunded is claimed again

A late ruling changes no cent either. It's flagged if its amount differs from what the ending that it
followed gave the merchant. The issuer's missed deadline gave all that was open, a ruling or a withdrawal
its own amount, and a concession or the merchant's missed deadline 0.00. If it gives less, and the payment
has a refund by the report's date, the difference is flagged as a late notice for that much would be.

    FLAG: the ruling of 2026-12-20 gives the merchant 0.00, but the missed deadline gave them 100.00
    FLAG: the ruling of 2026-12-20 takes 100.00, so 30.00 already refunded is claimed again

A late concession is flagged just when a late notice for its amount would be:

    FLAG: the concession of 2027-01-04 gives up 80.00, so between 10.00 and 30.00 already refunded is claimed again

The log can't say which cents a notice means, so one that's on time may be after money that's shown as won.
The cents stay as they are, and the notice gets one check, after its notes and flag, refund or not. That
happens if its amount is more than it leaves conceded, lost and contested. It also happens if it gives any
amount, and comes by the last day of an issuer's window that an appeal of a ruling had closed.

    CHECK: the notice of 2027-01-03 may ask for money shown as won

A document that no requirement of any reason or stage accepts stays on file, and is pointed out under
"On file", even once the dispute is over. None of these checks and flags changes the exit code.

    CHECK: nothing in the policy accepts "Receipt"

A refused row may have changed the outcome, so it's marked at the end of the dispute that it names.
If the report has its payment but no such dispute, the mark comes before the payment's first dispute:

    CHECK: line 5 was refused, so this dispute may be wrong
    CHECK: line 6 was refused, so this payment may be wrong

A row is marked even if its date or another cell is unreadable. But one with the wrong number of cells
marks nothing, rows that stray quotes have joined mark just one place, and no payment joins the report for
a mark's sake. So a dispute without a mark may still be missing a row, if the top of the report says that
any were refused.

Without `--on`, it reports on today, in your time zone. It exits with 1 if some rows were refused
(it names each one, and reports on the rest), 2 if it can't use its input, and 3 if output was lost.

## A shorter report
`--since DATE` leaves out the payments that were finished before DATE and need nothing more. DATE is
written as for `--on`, and may be after the report's date. If any are left out, one line counts them,
after any other "Left out" lines:

    Left out: 2 payments finished before 2026-12-01

A payment was finished before DATE if each of its disputes is over, has no "Not final" line, and has an
earlier date than DATE on its "Over" line. It makes no difference when a window closed. But **a
payment with any FLAG or CHECK line stays,** however old it is. So does one with a late move of any kind
that's dated DATE or later. Other notes make no difference.

The payments that stay are printed whole, in the same order. The whole log is still applied, so the two
tables, the refusals and the exit code don't change.

## The policy
The policy is JSON, as in [examples/policy.json](examples/policy.json), whose terms are made up.
`stages` lists the stages in order, and `reasons` gives terms for the stages that each reason has.
Each stage is one round:

1. The issuer's notice gives the merchant `merchant_days` to submit the `evidence`. Any one of the
   documents that are listed under a requirement meets it.
2. Once a submission completes the evidence, the issuer has `issuer_days` to send another notice. If
   the stage has no `issuer_days`, the card network rules, and has no deadline.

Days are calendar days, and a move on the due date is on time. Whoever misses a deadline loses what's
still contested.

### Windows
A stage may give `reopen_days` and `appeal_days`, whole numbers from 0, unless it's its reason's last
in `stages`. When a dispute ends, each of them in the terms then in force opens a window. It runs for
that many days from the date on the "Over" line, last day included, and to 9999-12-31 at most. It covers
only cents that this ending decided, and with none there's no window:

| Ending | A notice reopens | An appeal reopens |
|-|-|-|
| The merchant's missed deadline | what it lost | what it lost |
| The issuer's missed deadline, or a withdrawal | what it won | nothing |
| A ruling | what it won | what it lost |
| A concession | nothing | nothing |

A notice within its window, for a later stage, makes those cents contested again, and then counts as on
time. So does an appeal, which starts the merchant's turn at a later stage of the same reason. Documents
on file still count, but a new submission is needed. Using either window closes both, and a later ending
opens its own.

If a late notice was also logged as a new dispute, and a new window now lets it reopen the old one, it
counts twice. Remove one of the two rows.

## The log
The log is CSV, as in [examples/log.csv](examples/log.csv). Every row has a `date`, an `event` and a
`payment`. The event decides which of the other five columns are filled in:

| `event` | Columns | Meaning |
|-|-|-|
| `payment` | `amount` | The cardholder paid. |
| `refund` | `amount` | The merchant refunded this much, outside any dispute. |
| `notice` | `dispute`, `stage`, `reason`, `amount` | The issuer opens or continues a dispute. After the first notice, a blank amount means no change. |
| `submission` | `dispute`, `documents` | The merchant sent these documents, separated by `;`. There may be none. |
| `concession` | `dispute`, `amount` | The merchant gives up this much. |
| `withdrawal` | `dispute`, `amount` | The issuer gives up this much, so it's won. |
| `ruling` | `dispute`, `amount` | The merchant wins this much of what's open, maybe 0, and loses the rest. |
| `appeal` | `dispute`, `stage` | The merchant appeals a loss. It's refused if no appeal window is open, or the stage isn't a later one of the dispute's reason. |

A notice is refused if its date, payment, dispute, stage, reason and amount all equal those of one that
was accepted, even a late one. Amounts are compared in cents, and a blank equals only a blank. A second
`payment` of one name is refused too, but no other row is refused for being a repeat. So **a refund, a
concession or a withdrawal that's pasted twice counts twice.**

Two stray quotes, such as ditto marks, make one cell of all that's between them, and that can't always be
told from a note of several lines. So **a row is refused if any one of its cells has both a line break and
five commas or more,** even an honest note. In the header, that stops the report.

The rule's limit is that it misses stray quotes with four commas or fewer between them. Those can hide a
row in silence only if it and the row above are three or more cells short between them. They can also make
the first row part of the header, and then the other rows are refused for their number of cells.

Rows are applied by date, and those of one day from top to bottom. [NOTES.md](NOTES.md) has the finer
points.

## The library
`rounds.replay(policy, entries, today)` returns a `Statement`, and uses no files or clock.
[examples/library.stet](examples/library.stet) is a short program that calls it. `Policy.read` and
`log_file.read` read the two formats, and `report.render` words a statement. For a log that was read, call
its `statement(policy, today)` in place of `replay`, so that unreadable rows are listed as refused.
`report.render(statement, since)` gives the shorter report, and `statement.accounts_since(since)` lists
the accounts that it prints.

A payment's own flags are in its account's `totals`. For those of single notices, pass each of a
dispute's `remarks` to `account.payment.late_flag`, which returns the notice's `date`, `amount` and
`range`, or none if that remark has no flag. `account.payment.concession_flag(remark)` does the same for a
late concession. `account.payment.ruling_flag(remark)` gives a late ruling's `date`, what it `awarded`,
the `ending` that it followed, what the merchant won `by_ending`, and any `range`. A notice's check is a
remark of its own, `:may_ask_for_won(date)`.

An appeal is logged as the event `:appeal(dispute, stage)`. `dispute.windows(statement.date)` lists the
open windows, each with its `recourse` (`:appeal` or `:reopen`), its last day `until`, its `amount`, the
`outcome` that those cents have, and the `ending`. Each reopening is a remark, `:reopened(date, window)`.

`statement.marks()` maps each marked `Place`, which is a payment or one of its disputes, to its refused
lines in order. `statement.unknown_documents(dispute)` lists the documents on file that nothing
accepts.

## What's proved
The proofs start once the policy and the log have been read, and end at the statement, which is the
report before it's put into words. Reading, printing and not crashing are
[only tested](#whats-only-tested). Below, an entry is a row that could be read, a move is an entry about a
dispute, and a remark is what the report prints as a "Note", or as a notice's "CHECK".

Money:
- Won, conceded, lost and contested cents total the disputed amount, in each dispute and each payment.
  A payment's portions are the sums of its disputes'.
- A missed deadline decides just the open portion, against the party whose turn it was. A move that
  comes after it changes nothing about the money, unless it reopens the dispute.
- No move, not even a change of reason, takes back a cent that's been won, conceded or lost, apart from
  the cents of a window that it uses.
- No cent counts as lost except by a ruling or the merchant's own missed deadline.
- A concession or a withdrawal that's accepted on time decides exactly its amount. A ruling that's
  accepted on time wins its amount for the merchant, and loses the rest of what's contested.
- If a notice that's accepted on time asks for more than the disputed amount, just the increase is added
  to what's contested. If it asks for less than what's contested, the difference is won. An amount in
  between changes no cent.

Windows:
- An ending opens just the windows in the table above, with those cents and that last day. So terms
  with neither field open none. A dispute's list of windows has exactly those that are open.
- A notice or an appeal that's accepted reopens a dispute exactly when its window is open and its stage
  is later. Exactly that window's cents are contested again, and never a conceded one. The reopening
  gets a remark, before any others of that move.
- A notice that reopens a dispute counts as on time in every rule here, so its amount then applies.
- An appeal keeps the reason, and gives the merchant the named stage's days from its own date.
- If a statement shows a dispute as over, with no window, no row with a later date changes a cent of it.
  A backdated row or a change to the policy still can.

Turns and evidence:
- A notice that's accepted on time gives the merchant its terms' days from its own date, unless it
  repeats the stage and the reason during their turn. The issuer's days run from the submission that
  completes the answer. Only those two and an appeal set a deadline, so a partial concession or
  withdrawal moves none.
- The merchant's turn passes to the issuer or the network only on a submission, and no evidence is
  missing for as long as either has the turn. The requirements that are listed as missing are exactly
  those that no document on file meets.
- A dispute's file holds exactly the documents of its submissions that were accepted on time.
- A document is listed as unknown exactly when it's on file, and nothing in the policy accepts it.
- A dispute refuses a move only if it goes back a stage, decides more than is contested, would set a
  deadline after the year 9999, or is an appeal without an open window or a later stage.

Flags:
- A payment has its own refund flag exactly when it has a refund and a dispute that the merchant hasn't
  won in full. The flag gives a range, and whichever cents the refund covered, the amount that's claimed
  again lies within it. Won cents don't count as claimed.
- A late notice changes no cent, and is flagged exactly when the payment has a refund. The flag has the
  notice's date and amount, and its range is worked out from that amount alone. A blank amount is the
  last one that the dispute accepted.
- At the moment that a notice with an amount is accepted, all the refunded cents that it asks for are in
  a flag, even cents that had been won. That may be the payment's flag, which shrinks or goes as the
  merchant wins. A flag of the notice's own stays.
- A ruling that comes after its dispute is over changes no cent. It's flagged exactly when the ending
  that it followed, of any kind, gave the merchant a different amount, even if the dispute is later
  reopened.
- A flagged ruling also gets a refund flag exactly when it gives less than that ending did and the
  payment has a refund. That flag's range is worked out from the difference.
- A late concession changes no cent, and is flagged exactly when the payment has a refund, with the range
  of a late notice for its amount.
- A notice that's accepted on time with an amount gets one check, after its other remarks, exactly when it
  asks for more than it leaves conceded, lost and contested, or comes by the last day of an open window
  of the issuer's that an appeal of a ruling closed. No other move gets one.
- Every late move that's accepted gets a remark with its date.
- No move changes or removes a dispute's remarks, and what's been refunded never goes down.

The replay:
- Entries are taken by date, and those of one day in the order given. Each is applied once, or else
  its line is listed as refused or as dated later. So every notice's dispute is in the statement, unless
  its line is listed. Rows that were set aside as unreadable are listed too.
- An entry reaches its own payment and dispute, and changes no other. A refused one changes neither.
- An entry is accepted unless its dispute refuses it, it repeats a payment or an accepted notice, it
  refunds more than is left, or it names an unknown payment, dispute, reason or stage. A first notice
  needs an amount, and a deadline by the year 9999.
- Every copy below an accepted notice is refused, and so changes no cent, turn or deadline. Two notices
  count as copies exactly when nothing but their lines differs.
- A refused row is marked exactly once if the statement has the payment that it names: on its dispute if
  the statement has that too, and otherwise on the payment. There are no other marks, and each payment's
  or dispute's are in line order.
- Each disputed payment is in the statement exactly once, with its totals on the statement's date. Every
  open deadline is on or after that date.
- A replay fails only if one payment's disputes total more cents than can be counted.

The shorter report:
- A payment is left out exactly when it was finished before the date, and has no remark of a late move
  on that date or later, no flag, no check on a notice, no unknown document and no refused row that names
  it. The others stay, unchanged and in order.
- Whatever the date, a payment stays if it has a contested cent or an open window, or if it has both a
  refund and a cent that's lost or conceded.

## What's only tested
- Reading the policy. It's proved that a reason and a stage get terms with those names, but not that
  their days, evidence and order are the file's, or that a window at a reason's last stage is refused.
- Reading the log, including that each row that isn't blank becomes an entry or is set aside. Also
  which characters are ignored around a name, and the rule of five commas.
- Which remarks are made, except that each reopening, late move, flag and notice's check has its own. Also
  the reason that a refusal gives, and the order of the accounts, the windows and the unknown documents.
- Which payment and dispute a refused row is taken to name. One with the wrong number of cells names
  none. So it marks no payment, and keeps none in the shorter report.
- The report, including that it prints each flag, mark and window, and the command's exit codes and
  choice of date. Also that `--since` prints just the payments that stay, counts the rest, and changes
  nothing else.
- That nothing panics. Any sum or index that the compiler can't prove safe is checked at run time.

Generated logs are compared, from CSV to report, with a model that follows every day and every cent.
They cover generated policies, all four stages, several payments, rows that are out of order, unreadable
or repeated, disputes that end and come back several times, and reports on earlier days. Shorter
reports are compared with full ones whose finished payments are cut out of the text. Everything is
held in memory: a log of a million rows takes one or two seconds, and 400 to 750 MB.
