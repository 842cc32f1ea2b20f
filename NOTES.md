# Notes

## Open questions about the spec
1. **Which cents did a refund cover?** If 30.00 of 100.00 was refunded and a dispute claims 30.00, the
   log can't say whether it's the same 30.00. The program flags it anyway, and gives both the least
   and the most that can be claimed again.
2. **Does a refund settle a dispute?** Here it doesn't, since the issuer may still take the money. It's
   flagged, and the deadline keeps running until a concession, a withdrawal or a ruling is logged.
3. **Does a change of reason restart the clock?** Here it does. The merchant gets the new reason's
   days from the date of the notice, even if that ends sooner than the old deadline.
4. **Must a document be sent again at a later stage?** Here it stays on file, and counts wherever it's
   acceptable. The merchant still has to answer each new notice with a submission.
5. **Can a later notice claim more?** Here the disputed amount grows to match, and only the increase
   is added to what's contested.

## Rules that must always hold
1. Won, conceded, lost and contested cents always total the disputed amount.
2. A missed deadline decides only the portion still open, against the party whose turn it was.
3. Money already refunded is flagged whenever a dispute claims it again.
4. What's decided stays decided, even when the reason changes.
5. The merchant loses nothing except by a ruling or by missing a deadline of their own.
6. The merchant is never told that they've answered while evidence is missing.
7. No row of the log is dropped in silence.
