# Reviews

## 2027-01-07, at 951cbaf
One bug, in reading the log, on rare input. I found none in the money, turns, windows or `--since`.
The examples use examples/policy.json and `--on 2027-01-06`.

### Tried
- The 29 given cases, which all match, and the library's example.
- 3,000 generated logs with windows and deadlines of 0 to 20 days. The portions added up, the tables had
  a row for each turn and window, and each shorter report was the full one cut down by README.md's rule.
  The same logs with bytes changed or cut short gave no panic.
- Logs with a byte-order mark, CRLF, CR alone, UTF-16, control characters, notes of several lines and stray
  quotes. A log that's empty, pasted twice, newest first, a pipe or a folder.
- Extreme and misspelled amounts, dates, days, options and time zones. Policies with repeated or missing keys.
- A million rows in seven shapes took 2.3 s at most. Half a million disputed payments took 570 MB, and a
  million disputes of one payment 675 MB, which is over README.md's 400 to 500 MB.

### Bug: two stray quotes silently drop a row that has one mistake, or none
Here the stray quotes are ditto marks. The chargeback's row has one mistake, its date, and a properly
quoted name:

    date,event,payment,dispute,stage,reason,amount,documents,notes,customer
    2026-12-15,payment,P,,,,100,,,
    2026-12-16,notice,P,D,inquiry,fraud,100,,by post,
    2026-12-17,submission,P,D,,,,receipt,",
    12/28/2026,notice,P,D,chargeback,fraud,100,,","Lee, Ann"

Here it has no mistake, and the row above it has a proper note of two lines:

    date,notes,event,payment,dispute,stage,reason,amount,documents,by
    2026-12-15,,payment,P,,,,100,,
    2026-12-16,,notice,P,D,inquiry,fraud,100,,Bo
    2026-12-17,"called
    no answer",submission,P,D,,,,receipt,"
    2026-12-28,,notice,P,D,chargeback,fraud,100,,"

**The right answer** is to refuse the rows, name their lines and exit with 1, as it does with `Ann Lee` for
the name, or with `called` for the note. By rule 7 of NOTES.md, and README.md, stray quotes can hide only
a row that has two mistakes of its own.

**The program** exits with 0 for both, with no message, "Left out" line or CHECK. It prints "Nothing is
contested", "won 100.00" and "the issuer missed the deadline of 2026-12-31". The merchant really has to
answer a chargeback by 2027-01-17, or lose 100.00. The first log does the same with a good date and
`chargeback` as the event.

### For the owner to decide
I saw each of these. They follow README.md or NOTES.md, but could cost a merchant money. In each, 100.00
was paid and disputed, and "hidden" means that `--since 2026-12-01` leaves the payment out.

1. **Should news on an old payment keep it in the shorter report?** The issuer missed a deadline in
   September, and a chargeback arrives on 2027-01-05. With no refund it gets only the note "log it as a new
   dispute", so it's hidden the very next morning.
2. **Should a ruling that reverses a ruling or a withdrawal be flagged?** All 100.00 was refunded, and won in
   September. A ruling of 2027-01-05 gives the merchant 0.00, so they pay twice. The report says "won
   100.00", with a note that has no amount and no FLAG, and it's hidden. The same goes for a concession
   after the issuer's missed deadline, though SPEC.md has refunded money flagged "whenever" it's claimed.
3. **Should one party's window close the other's?** With both windows at chargeback, a ruling wins 40.00 and
   loses 60.00. The merchant appeals the 60.00, and the next day the issuer's notice asks for its 40.00. That's
   read as a lowered demand, so the report says "won 60.00" and "contested 40.00", with no flag, though all
   100.00 is at stake. In the other order, the appeal is refused and marked.
4. **Should a notice that asks again for won cents be flagged without a refund?** After a withdrawal of 99.00,
   a timely chargeback asks for 100.00 and goes unanswered. The report says "won 99.00" and "lost 1.00",
   with only a note, and it's hidden.
5. **Should a row with a cell too few, or refused for a stray quote, mark its payment?** A timely chargeback
   without its last comma leaves "won 100.00" unmarked, and hidden. A proper note with the line
   `2026-09-02, notice, read, filed` gets its submission refused, which leaves "lost 100.00" in the same way.
   Both exit with 1. Three rows between stray quotes are counted as "1 row refused".
6. **Should a row that's dated later mark its payment?** A chargeback dated 2062 for 2026 leaves "won 100.00",
   hidden, with exit code 0. The only sign is "1 row dated later".
7. **Should equal rows of one day get a CHECK?** A withdrawal of 50.00 that's pasted twice ends the dispute as
   "won 100.00", and the merchant's deadline for the other 50.00 disappears.

## 2027-01-07, a second review, at e84b5d0
Two bugs, both in reading the log, and both silent. The first is new. The second is another way into the
bug above, which is still open. I found none in the money, turns, windows or wording.
The examples use examples/policy.json and `--on 2027-01-06`.

### Tried
- A model written for this review, on 5,000 generated policies and logs, with about 1,650 reopenings and
  appeals. Each payment's lines matched word for word, notes included, as did the order of both tables,
  the refused lines and the exit code.
- 22 spaces and invisible characters after a name. Spaces outside a cell's quotes, an inch mark, and a row
  of commas above the header each stop the report with a message.
- The library, from a caller of my own: the values that README.md names, blank names and repeated lines.
- Links, a file name that isn't UTF-8, swapped files, and the report piped into the program. Output that's
  closed or cut off exits with 3. A full or closed standard error loses none of the report.
- Policies with days that are null, fractional, text or the largest number.
- 16,384 columns, 500,000 documents in a cell, a million rows between stray quotes, 300,000 notes of three
  lines, very long names, and 1,000 reasons of 20 stages. Each took 1.1 s at most.

### Bug 1: a zero-width space after a name splits a dispute in two, and loses it
`<ZWSP>` stands for U+200B, which comes along unseen when a name is copied from a web page.

    date,event,payment,dispute,stage,reason,amount,documents
    2026-11-01,payment,P,,,,100,
    2026-11-20,notice,P,D,inquiry,fraud,100,
    2026-11-22,submission,P,D,,,,receipt
    2026-12-01,notice,P,D<ZWSP>,chargeback,fraud,100,
    2026-12-10,submission,P,D,,,,3ds_record

**The right answer** is one dispute, with 100.00 contested and the issuer to reply by 2027-01-09, as it is
with U+00A0 in that place. NOTES.md says that "spaces of any kind around the log's values and documents are
ignored, non-breaking ones included".

**The program** exits with 0, with no FLAG or CHECK. It prints "Nothing is contested", and "Disputed 200.00
= won 100.00 + conceded 0.00 + lost 100.00" on a payment of 100.00. There are two disputes that both look
like "Dispute D". The answer of 2026-12-10 is called late in one, and the merchant "missed the deadline of
2026-12-21" in the other.

- The zero-width no-break space, U+FEFF, does the same. So do U+2060, U+200E and U+202C, which are as
  invisible, though they aren't called spaces.
- After `3ds_record` instead, U+200B gives "lost 100.00", and a CHECK that nothing accepts what looks like
  "3ds_record". After the chargeback's `P`, it gets the row refused, and leaves "won 100.00" unmarked.
- A policy with U+200B after `receipt` is accepted, though NOTES.md has it refused. The answered inquiry
  then shows as lost.

### Bug 2: two stray quotes silently drop a row whose one mistake involves a comma
Unlike the inputs above, this has no other quoted cell and no note of several lines, so a fix for those
could miss it. The stray quotes are ditto marks, and the chargeback's one mistake is how its date is written:

    date,event,payment,dispute,stage,reason,amount,documents,notes
    2026-12-15,payment,P,,,,100,,
    2026-12-16,notice,P,D,inquiry,fraud,100,,by post
    2026-12-17,submission,P,D,,,,receipt,"
    Dec 28, 2026,notice,P,D,chargeback,fraud,100,,"

**The right answer** is to refuse the rows and exit with 1, as it does for `Dec 28 2026`. By rule 7 of
NOTES.md, stray quotes can hide only a row that has two mistakes of its own.

**The program** exits with 0, with no message, "Left out" line or CHECK, and prints "won 100.00". The
chargeback really needs an answer by 2027-01-17. One wrong key does the same, as in `2026-12-28.notice` or
`2026-12-28 notice`.

### For the owner to decide
I saw each of these. They follow README.md or NOTES.md, but could mislead. In each, 100.00 was paid and
disputed. The numbers go on from the list above.

8. **Should a notice that takes back an answered turn get a note?** An inquiry is answered in full on
   2026-12-24, and the same notice is logged again the next day, or the same day with a blank amount. The
   merchant gets a new turn, and then "lost 100.00", with the receipt on file and no word of the second notice.
9. **Should a submission above its own day's notice get a CHECK?** In a log that's newest first, a chargeback
   that was answered in full on the day it came shows as "lost 100.00" by a missed deadline. Every document
   is on file, there's no note, and the exit code is 0.
10. **Should there be a way to correct a notice's amount?** A chargeback is logged as 10.00 by mistake, and
    again that day as 100.00. The report says "won 90.00" and "or loses 10.00", with notes but no flag. This
    is question 4 again, reached by a typo.
11. **Should a payment's flags be added up?** With 30.00 refunded and 50.00 conceded, the issuer misses a
    deadline, and a late ruling takes the other 50.00. Both refund flags say "up to 30.00 … may be claimed
    again", though together all 30.00 certainly is.
12. **Should README.md name `LogFile.statement`?** It names only `log_file.read`, `rounds.replay` and
    `report.render`. A caller who chains those on the log's `entries` loses every unreadable row, so a
    chargeback dated `12/28/2026` leaves "won 100.00", with no "Left out" line or CHECK.
