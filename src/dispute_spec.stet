// Defines the terms that the claims about a dispute use. Some look like the code in dispute.stet,
// and are kept apart from it on purpose, so that one slip can't change both.
part of dispute

// Says what has become of a dispute by `date`, if nobody has moved.
pub spec fn has_waited(before: Dispute, after: Dispute, date: Date) -> Bool {
  match before.turn {
    :merchant(due) if due < date => is_decided(
      before.split, after.split, :lost, before.split.contested,
    ) and after.turn == :over(:merchant_missed(due, before.split.contested))
    :issuer(due) if due < date => is_decided(
      before.split, after.split, :won, before.split.contested,
    ) and after.turn == :over(:issuer_missed(due, before.split.contested))
    else => after.split == before.split and after.turn == before.turn
  }
}

// Says the same, and that all but the split and the turn are as they were.
pub spec fn has_only_waited(before: Dispute, after: Dispute, date: Date) -> Bool {
  has_waited(before, after, date)
    and after.terms == before.terms
    and after.last_demand == before.last_demand
    and after.check_notices_until == before.check_notices_until
    and identical(after.documents, before.documents)
    and after.remarks == before.remarks
}

pub spec fn is_open_on(turn: Turn, date: Date) -> Bool {
  match turn {
    :merchant(due) | :issuer(due) => date <= due
    :network => true
    :over(_) => false
  }
}

// Returns what's been won by `date`, if nobody has moved.
pub spec fn Dispute.won_by(self, date: Date) -> Money {
  @split.won + if @turn is :issuer(due) and due < date { @split.contested } else { 0 }
}

pub spec fn Dispute.lost_by(self, date: Date) -> Money {
  @split.lost + if @turn is :merchant(due) and due < date { @split.contested } else { 0 }
}

pub spec fn Dispute.is_final_on(self, date: Date) -> Bool {
  not is_open_on(@turn, date) and @window(:appeal, date) is none and @window(:reopen, date) is none
}

// Says that `after` is still final on `date`, with the portions that `before` had by then.
pub spec fn stays_final(before: Dispute, after: Dispute, date: Date) -> Bool {
  after.is_final_on(date)
    and after.won_by(date) == before.won_by(date)
    and after.lost_by(date) == before.lost_by(date)
    and after.split.conceded == before.split.conceded
    and after.split.disputed == before.split.disputed
}

// Returns the window through which a move would reopen a dispute.
pub spec fn window_for(dispute: Dispute, date: Date, move: Move) -> Window? {
  match move {
    :notice(terms, _) if terms.position > dispute.terms.position => dispute.window(:reopen, date)
    :appeal(terms) if terms.position > dispute.terms.position => dispute.window(:appeal, date)
    else => none
  }
}

// Returns the issuer's open window, if a move is an appeal of a ruling, and so would close it.
spec fn window_closed_by(dispute: Dispute, date: Date, move: Move) -> Window? {
  closed = try dispute.window(:reopen, date)
  if move is :appeal(_) and closed.ending is :ruled(_, _, _) { closed } else { none }
}

spec fn is_by(date: Date, last_day: Date?) -> Bool { last_day is some(last) and date <= last }

spec fn cents_in(window: Window?, outcome: Outcome) -> Money {
  if window is some(open) and open.outcome == outcome { open.amount } else { 0 }
}

pub spec fn is_on_time(dispute: Dispute, date: Date, move: Move) -> Bool {
  is_open_on(dispute.turn, date) or window_for(dispute, date, move) is not none
}

// Says that nobody is still waited for whose deadline was before `date`.
pub spec fn is_current_on(turn: Turn, date: Date) -> Bool {
  if turn is :merchant(due) | :issuer(due) { date <= due } else { true }
}

spec fn is_reminder(dispute: Dispute, date: Date, terms: Terms) -> Bool {
  dispute.turn is :merchant(due)
    and date <= due
    and terms.stage == dispute.terms.stage
    and terms.reason == dispute.terms.reason
}

spec fn checks_in(remarks: [Remark]) -> Int {
  remarks.count(remark => remark is :may_ask_for_won(_))
}

spec fn is_met(needed: Requirement, dispute: Dispute) -> Bool {
  any document in needed.acceptable { dispute.documents.has(document) }
}

spec fn has_all_evidence(dispute: Dispute) -> Bool {
  every needed in dispute.terms.evidence { is_met(needed, dispute) }
}

// Says that `turn` is the one that the merchant's answer on `date` starts.
spec fn follows_answer(turn: Turn, terms: Terms, date: Date) -> Bool {
  days = terms.issuer_days else return turn is :network
  turn is :issuer(due) and due == date.plus_days(days)
}

pub spec fn fits_calendar(start: Date, days: Days) -> Bool { start.plus_days(days) is not none }

spec fn would_answer(dispute: Dispute, sent: [Text]) -> Bool {
  dispute.turn is :merchant(_) and every needed in dispute.terms.evidence {
    is_met(needed, dispute) or any document in needed.acceptable { sent.has(document) }
  }
}

// Lists the only grounds on which a dispute refuses a move.
pub spec fn is_refused(dispute: Dispute, date: Date, move: Move) -> Bool {
  if move is :appeal(_) and window_for(dispute, date, move) is none { return true }
  is_on_time(dispute, date, move) and match move {
    :notice(terms, _) => terms.position < dispute.terms.position
      or not (is_reminder(dispute, date, terms) or fits_calendar(date, terms.merchant_days))
    :appeal(terms) => not fits_calendar(date, terms.merchant_days)
    :submission(sent) => would_answer(dispute, sent)
      and dispute.terms.issuer_days is some(days)
      and not fits_calendar(date, days)
    :concession(amount) | :withdrawal(amount) => amount > dispute.split.contested
    :ruling(awarded) => awarded > dispute.split.contested
  }
}

// Returns what `apply` would leave. It's for claims, which can't call a method that edits.
internal fn Dispute.after_move(self, date: Date, move: Move) -> Dispute {
  var moved = copy self
  moved.apply(date, move)
  moved
}
