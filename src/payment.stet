// Holds a payment's refunds and disputes, and flags money that the merchant could pay back twice.
part warning

import time { Date }
import ./dispute {
  Dispute, Move, Remark, fits_calendar, has_only_waited, has_waited, is_current_on, is_on_time,
  is_refused,
}
import ./ending { Ending, cents_won }
import ./split { Amount, Money, Portion, Split }

pub type Payment {
  pub readonly paid: Amount,
  pub readonly refunded: Portion = 0,
  pub readonly disputes: Map<Text, Dispute> = Map(),
}
  claim @refunded <= @paid
  // No refund is forgotten, so nothing that comes later takes a late notice's flag away.
  claim every method { @refunded >= old @refunded }
  claim every method { @paid == old @paid }

pub type PaymentError =
  | more_than_unrefunded(amount: Money, unrefunded: Money)
  | unknown_dispute(Text)
  | first_notice_needs_amount(dispute: Text)

pub PaymentError is Shown {
  fn text(self) -> Text {
    match self {
      :more_than_unrefunded(amount, unrefunded) =>
        "{amount} is more than the {unrefunded} that's left to refund"
      :unknown_dispute(id) => "no earlier notice opened the dispute {id} on this payment"
      :first_notice_needs_amount(id) => "this is the first notice of {id}, so it needs an amount"
    }
  }
}

internal fn Payment.new(paid: Amount) -> Payment { Payment { paid } }

// A refund settles no dispute, since the issuer can still take the disputed money as well.
internal fn Payment.refund(edit self, amount: Amount) {
  claim fails == (old @refunded + amount > @paid)
  claim @refunded == if succeeds { old @refunded + amount } else { old @refunded }
  claim identical(@disputes, old @disputes)

  unrefunded = @paid - @refunded
  if amount > unrefunded { fail PaymentError.more_than_unrefunded(amount, unrefunded) }
  @refunded += amount
}

// Returns the reason that a dispute has now, which an appeal keeps.
internal fn Payment.reason_of(self, id: Str) -> Str {
  dispute = @disputes.get(id) else fail PaymentError.unknown_dispute(id)
  dispute.terms.reason
}

pub spec fn Payment.accepts(self, id: Str, date: Date, move: Move) -> Bool {
  if @disputes.get(id) is some(dispute) { return not is_refused(dispute, date, move) }
  move is :notice(terms, some(_)) and fits_calendar(date, terms.merchant_days)
}

// Says that a move has reached the dispute `id`, or opened it, and has changed nothing else.
pub spec fn has_moved(before: Payment, after: Payment, id: Str, date: Date, move: Move) -> Bool {
  is_rest_unchanged = every other: Text {
    other == id or identical(after.disputes.get(other), before.disputes.get(other))
  }

  moved = after.disputes.get(id) else return false
  has_arrived = if before.disputes.get(id) is some(dispute) {
    dispute.after_move(date, move) returns expected and identical(moved, expected)
  } else {
    move is :notice(terms, some(amount))
      and Dispute.open(date, terms, amount) returns expected
      and identical(moved, expected)
  }

  has_arrived
    and is_rest_unchanged
    and after.paid == before.paid
    and after.refunded == before.refunded
}

// Says that neither end of a flag's range understates the refunded cents that `demand` asks for.
spec fn Payment.is_warned_by(self, flag: RefundFlag?, demand: Money) -> Bool {
  flag is some(range)
    and range.at_least >= @refunded + min(demand, @paid) - @paid
    and range.at_most >= min(@refunded, demand)
}

// Says that `demand` is covered by the payment's own flag, or by that of a notice among `remarks`.
spec fn Payment.covers(self, demand: Amount, remarks: [Remark]) -> Bool {
  totals = @totals() else return true  // There's no statement of a total that can't be counted.
  @is_warned_by(totals.refund_flag, demand) or any remark in remarks {
    @warning(remark) is some(:notice(flag)) and @is_warned_by(flag.range, demand)
  }
}

// Applies a move to a dispute. A notice opens the dispute if it's new.
internal fn Payment.apply(edit self, id: Str, date: Date, move: Move) {
  spec earlier_remarks = (old @disputes).get(id)?.remarks.size else 0

  claim succeeds == (old self).accepts(id, date, move)
  claim if succeeds { has_moved(old self, self, id, date, move) } else { identical(self, old self) }

  // A late move changes no cent, and leaves one remark. Any refund flags a notice, and a concession
  // for all the refunded cents that it gives up. A ruling is flagged unless it gives what its
  // ending did, whatever that was.
  claim if move is not :appeal(_)
      and (old @disputes).get(id) is some(before)
      and not is_on_time(before, date, move) {
    succeeds
      and @disputes.get(id) is some(after)
      and has_waited(before, after, date)
      and after.turn is :over(ending)
      and after.remarks[before.remarks.size..] is [remark]
      and match move {
        :notice(_, _) => (@refunded > 0) == (@warning(remark) is some(:notice(_)))
        :concession(amount) => (@refunded > 0)
          == (@warning(remark) is some(:concession(flag)) and @is_warned_by(flag.range, amount))
        :ruling(awarded) => (awarded != cents_won(ending)) == (@warning(remark) is some(:ruling(_)))
        else => @warning(remark) is none
      }
  }

  // Whatever has been decided, a notice is flagged for all the refunded cents that it asks for.
  claim if succeeds and move is :notice(_, some(demand)) and @refunded > 0 {
    @disputes.get(id) is some(after) and @covers(demand, after.remarks[earlier_remarks..])
  }

  if edit @disputes.get(id) is some(dispute) { return dispute.apply(date, move) }

  :notice(terms, demand) = move else fail PaymentError.unknown_dispute(id)
  amount = demand else fail PaymentError.first_notice_needs_amount(id)
  @disputes[id] = Dispute.open(date, terms, amount)
}

// Says that a payment has the same refunds and disputes, each of which has waited until `date`.
pub spec fn has_aged(before: Payment, after: Payment, date: Date) -> Bool {
  has_each_waited = every id, dispute in before.disputes {
    after.disputes.get(id) is some(waited) and has_only_waited(dispute, waited, date)
  }

  has_each_waited
    and after.disputes.keys() == before.disputes.keys()
    and after.paid == before.paid
    and after.refunded == before.refunded
}

internal fn Payment.wait_until(edit self, date: Date) {
  claim has_aged(old self, self, date)
  claim @is_too_large() == (old self).is_too_large()
  claim every _, dispute in @disputes { is_current_on(dispute.turn, date) }

  for _, edit dispute in @disputes { dispute.wait_until(date) }
}

pub spec fn Payment.is_too_large(self) -> Bool {
  @disputes.values().sum(one => one.split.disputed.units) > Int.max_value()
}

// Adds up the disputes. Returns none if their total is too large for a Money.
pub fn Payment.split(self) -> Split? {
  claim (result is none) == @is_too_large()
  claim if result is some(total) {
    total.won == @disputes.values().sum(one => one.split.won)
      and total.conceded == @disputes.values().sum(one => one.split.conceded)
      and total.lost == @disputes.values().sum(one => one.split.lost)
      and total.contested == @disputes.values().sum(one => one.split.contested)
  }

  claim if result is some(total) {
    every _, dispute in @disputes { dispute.split.claimed() <= total.claimed() }
  }

  var total = Split.new(0)
  for _, dispute in @disputes { total = try total.plus(dispute.split) }
  total
}

// How much refunded money the disputes claim again. It's a range because nothing says which cents a
// refund covered.
pub data RefundFlag { at_least: Portion, at_most: Portion }

pub data Totals {
  split: Split,
  refund_flag: RefundFlag?,
  // What the disputes claim beyond the whole payment, as when one is filed twice.
  overclaimed: Portion,
}

// Returns none if the disputes' total is too large for a Money.
pub fn Payment.totals(self) -> Totals? {
  claim (result is none) == (@split() is none)
  claim if result is some(totals) { totals.split == @split() }

  // A refund is flagged exactly when there's a dispute that the merchant hasn't won in full.
  claim if result is some(totals) {
    (totals.refund_flag is not none)
      == (@refunded > 0 and @disputes.values().any(one => one.split.won < one.split.disputed))
  }

  // Whatever the merchant could be out of pocket beyond the payment is reported as certain.
  claim if result is some(totals) {
    (totals.refund_flag?.at_least else 0) + totals.overclaimed
      == max(@refunded + totals.split.disputed - totals.split.won - @paid, 0)
  }

  // The flag's range is worked out from this payment's own refunds and all that its disputes claim.
  claim if result is some(totals) {
    totals.refund_flag == flag_refund(@paid, @refunded, totals.split.disputed - totals.split.won)
  }

  // The flag covers what any one dispute claims.
  claim if @refunded > 0 and result is some(totals) {
    every _, dispute in @disputes {
      dispute.split.claimed() == 0 or @is_warned_by(totals.refund_flag, dispute.split.claimed())
    }
  }

  split = try @split()
  Totals {
    split,
    refund_flag: flag_refund(@paid, @refunded, split.claimed()),
    overclaimed: max(split.claimed() - @paid, 0),
  }
}

fn flag_refund(paid: Amount, refunded: Portion, claimed: Portion) -> RefundFlag? {
  proved require refunded <= paid

  // However the claim falls across refunded and unrefunded cents, the flag's range covers it.
  claim every again: Amount {
    if again <= refunded and 0 <= claimed - again <= paid - refunded {
      result is some(flag) and flag.at_least <= again <= flag.at_most
    }
  }

  claim if result is some(flag) { flag.at_least <= flag.at_most <= min(refunded, claimed) }

  if refunded == 0 or claimed == 0 { return none }
  unrefunded = paid - refunded
  RefundFlag { at_least: max(min(claimed, paid) - unrefunded, 0), at_most: min(refunded, claimed) }
}
