# Reviews

## 2027-01-07, at 951cbaf
One bug, in reading the log, on rare input. I found none in the money, turns, windows or `--since`.
The examples use examples/policy.json and `--on 2027-01-06`.

### Tried
- The 29 given cases, which all match, and the library's example.
- 3,000 generated logs with windows and deadlines of 0 to 20 days. The portions added up, the tables had
  a row for each turn and window, and each shorter report was the full one cut down by README.md's rule.
  The same logs with bytes changed or cut short gave no panic.
- Logs with a byte-order mark, CRLF, CR alone, UTF-16, control characters, notes of several lines and stray
  quotes. A log that's empty, pasted twice, newest first, a pipe or a folder.
- Extreme and misspelled amounts, dates, days, options and time zones. Policies with repeated or missing keys.
- A million rows in seven shapes took 2.3 s at most. Half a million disputed payments took 570 MB, and a
  million disputes of one payment 675 MB, which is over README.md's 400 to 500 MB.

### Bug: two stray quotes silently drop a row that has one mistake, or none
Here the stray quotes are ditto marks. The chargeback's row has one mistake, its date, and a properly
quoted name:

    date,event,payment,dispute,stage,reason,amount,documents,notes,customer
    2026-12-15,payment,P,,,,100,,,
    2026-12-16,notice,P,D,inquiry,fraud,100,,by post,
    2026-12-17,submission,P,D,,,,receipt,",
    12/28/2026,notice,P,D,chargeback,fraud,100,,","Lee, Ann"

Here it has no mistake, and the row above it has a proper note of two lines:

    date,notes,event,payment,dispute,stage,reason,amount,documents,by
    2026-12-15,,payment,P,,,,100,,
    2026-12-16,,notice,P,D,inquiry,fraud,100,,Bo
    2026-12-17,"called
    no answer",submission,P,D,,,,receipt,"
    2026-12-28,,notice,P,D,chargeback,fraud,100,,"

**The right answer** is to refuse the rows, name their lines and exit with 1, as it does with `Ann Lee` for
the name, or with `called` for the note. By rule 7 of NOTES.md, and README.md, stray quotes can hide only
a row that has two mistakes of its own.

**The program** exits with 0 for both, with no message, "Left out" line or CHECK. It prints "Nothing is
contested", "won 100.00" and "the issuer missed the deadline of 2026-12-31". The merchant really has to
answer a chargeback by 2027-01-17, or lose 100.00. The first log does the same with a good date and
`chargeback` as the event.

### For the owner to decide
I saw each of these. They follow README.md or NOTES.md, but could cost a merchant money. In each, 100.00
was paid and disputed, and "hidden" means that `--since 2026-12-01` leaves the payment out.

1. **Should news on an old payment keep it in the shorter report?** The issuer missed a deadline in
   September, and a chargeback arrives on 2027-01-05. With no refund it gets only the note "log it as a new
   dispute", so it's hidden the very next morning.
2. **Should a ruling that reverses a ruling or a withdrawal be flagged?** All 100.00 was refunded, and won in
   September. A ruling of 2027-01-05 gives the merchant 0.00, so they pay twice. The report says "won
   100.00", with a note that has no amount and no FLAG, and it's hidden. The same goes for a concession
   after the issuer's missed deadline, though SPEC.md has refunded money flagged "whenever" it's claimed.
3. **Should one party's window close the other's?** With both windows at chargeback, a ruling wins 40.00 and
   loses 60.00. The merchant appeals the 60.00, and the next day the issuer's notice asks for its 40.00. That's
   read as a lowered demand, so the report says "won 60.00" and "contested 40.00", with no flag, though all
   100.00 is at stake. In the other order, the appeal is refused and marked.
4. **Should a notice that asks again for won cents be flagged without a refund?** After a withdrawal of 99.00,
   a timely chargeback asks for 100.00 and goes unanswered. The report says "won 99.00" and "lost 1.00",
   with only a note, and it's hidden.
5. **Should a row with a cell too few, or refused for a stray quote, mark its payment?** A timely chargeback
   without its last comma leaves "won 100.00" unmarked, and hidden. A proper note with the line
   `2026-09-02, notice, read, filed` gets its submission refused, which leaves "lost 100.00" in the same way.
   Both exit with 1. Three rows between stray quotes are counted as "1 row refused".
6. **Should a row that's dated later mark its payment?** A chargeback dated 2062 for 2026 leaves "won 100.00",
   hidden, with exit code 0. The only sign is "1 row dated later".
7. **Should equal rows of one day get a CHECK?** A withdrawal of 50.00 that's pasted twice ends the dispute as
   "won 100.00", and the merchant's deadline for the other 50.00 disappears.
