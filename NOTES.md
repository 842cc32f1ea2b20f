# Notes

## Open questions about the spec
1. **Which cents did a refund cover?** If 30.00 of 100.00 was refunded and a dispute claims 30.00, the
   log can't say whether it's the same 30.00. The program flags it anyway, and gives both the least
   and the most that can be claimed again.
2. **Does a refund settle a dispute?** Here it doesn't, since the issuer may still take the money. It's
   flagged, and the deadline keeps running until a concession, a withdrawal or a ruling is logged.
3. **Does a change of reason restart the clock?** Here it does. The merchant gets the new reason's
   days from the date of the notice, even if that ends sooner than the old deadline.
4. **Must a document be sent again at a later stage?** Here it stays on file, and counts wherever it's
   acceptable. The merchant still has to answer each new notice with a submission.
5. **Can a later notice claim more?** Here the disputed amount grows to match, and only the increase
   is added to what's contested.
6. **Can a notice revive a dispute that's over?** Here it can't, even if it was the issuer's deadline
   that ended it. The report notes the late notice, which claims nothing, and so raises no refund flag,
   until it's logged as a new dispute.

## Rules that must always hold
1. Won, conceded, lost and contested cents always total the disputed amount.
2. A missed deadline decides only the portion still open, against the party whose turn it was.
3. Money already refunded is flagged whenever a dispute claims it again.
4. What's decided stays decided, even when the reason changes.
5. The merchant loses nothing except by a ruling or by missing a deadline of their own.
6. The merchant is never told that they've answered while evidence is missing.
7. No row of the log is dropped in silence.

## Other rules
- A later notice for less than what's contested gives up the difference, which is won. One for more,
  but within the disputed amount, leaves the portions as they are.
- A notice may skip stages, and may come during anyone's turn, but can't go back to an earlier stage.
- A notice that repeats the stage and the reason doesn't move the merchant's deadline. If the merchant
  had already answered, it gives them a new turn.
- A partial concession or withdrawal doesn't change the turn or its deadline.
- A ruling may come at any stage, and during anyone's turn.
- A move that comes after its dispute is over gets a note in the report, and doesn't count as refused.
- A document that no requirement accepts is kept on file, since another reason may accept it.
- Conceded and lost cents still count as claimed, so a refund is flagged even after the dispute is over.
  Won cents don't. Don't log the money that a concession returns as a refund too.
- A payment may have several disputes, whose names only have to differ within that payment. If they
  claim more than was paid, that's flagged too.
- A row is refused if it refunds more than is left of the payment, decides more than is contested,
  repeats a payment, names something unknown, or fills in a column that its event doesn't use.
- Amounts are in one currency, and are plain digits with at most two decimal places.
- Names are case-sensitive. The log's columns may be in any order and any case, and others are ignored.
- The report counts the rows that are dated after it, and leaves out payments that nobody disputes.
