import ./samples { day, sample_policy }

fn inquiry(demand: Amount?) -> Move { :notice(sample_policy().terms("fraud", "inquiry"), demand) }

test "a payment's split adds up its disputes, each of which has its own deadline" {
  var payment = Payment.new(100.00)
  payment.apply("a", day(1), inquiry(30.00))
  payment.apply("b", day(2), inquiry(50.00))
  payment.apply("b", day(3), :withdrawal(5.00))
  payment.wait_until(day(9))
  split = payment.split() else panic("the total is small")
  expect split.disputed == 80.00 and split.won == 5.00
  expect split.lost == 30.00 and split.contested == 45.00
}

test "only a notice with an amount opens a dispute" {
  var payment = Payment.new(100.00)
  expect payment.apply("a", day(1), :submission([])) fails :unknown_dispute("a")
  expect payment.apply("a", day(1), inquiry(none)) fails :first_notice_needs_amount("a")
  expect payment.disputes.is_empty()
}

test "refunds can't exceed the payment" {
  var payment = Payment.new(100.00)
  payment.refund(60.00)
  expect payment.refund(40.01) fails :more_than_unrefunded(40.01, 40.00)
  payment.refund(40.00)
  expect payment.refunded == 100.00
}

test "a total that's too large isn't given" {
  var payment = Payment.new(1.00)
  payment.apply("a", day(1), inquiry(Money.units(Int.max_value())))
  expect payment.split() is not none
  payment.apply("b", day(1), inquiry(0.01))
  expect payment.split() is none
}

fn Payment.flag(self) -> RefundFlag? { (@totals() else panic("the total is small")).refund_flag }

test "the flag gives the least and the most that's claimed again" {
  (demand, at_least, at_most) = each(
    (Money(100), Money(30), Money(30)),
    (Money(80), Money(10), Money(30)),
    (Money(30), Money(0), Money(30)),
    (Money(20), Money(0), Money(20)),
  )
  var payment = Payment.new(100.00)
  payment.refund(30.00)
  expect payment.flag() is none

  payment.apply("a", day(1), inquiry(demand))
  expect payment.flag() == RefundFlag { at_least, at_most }
}

test "a refund during or after a dispute is flagged, and settles nothing" {
  var payment = Payment.new(100.00)
  payment.apply("a", day(1), inquiry(100.00))
  payment.wait_until(day(each(2, 9)))
  expect payment.flag() is none

  split = payment.split()
  payment.refund(100.00)
  expect payment.flag() == RefundFlag { at_least: 100.00, at_most: 100.00 }
  expect payment.split() == split
}

test "the flag goes once the merchant has won everything" {
  var payment = Payment.new(100.00)
  payment.refund(100.00)
  payment.apply("a", day(1), inquiry(100.00))
  payment.apply("a", day(2), :withdrawal(100.00))
  expect payment.flag() is none
}

test "disputes count together, against the refund and against the payment" {
  var payment = Payment.new(100.00)
  payment.refund(30.00)
  payment.apply("a", day(1), inquiry(60.00))
  payment.apply("b", day(1), inquiry(60.00))
  expect payment.flag() == RefundFlag { at_least: 30.00, at_most: 30.00 }
  expect payment.totals()?.overclaimed == 20.00
}

test "a caller gets a late ruling's flag as values, even if it gives more than was open" {
  var payment = Payment.new(100.00)
  payment.apply("a", day(1), inquiry(100.00))
  payment.apply("a", day(2), :withdrawal(10.00))
  payment.apply("a", day(2), :submission(["receipt"]))
  for awarded in [Money(10), Money(90), Money(120)] {
    payment.apply("a", day(17), :ruling(awarded))
  }

  payment.refund(30.00)

  dispute = payment.disputes["a"]
  ending = Ending.issuer_missed(day(16), 90.00)
  range = RefundFlag { at_least: 10.00, at_most: 30.00 }
  expect dispute.remarks.map(remark => payment.ruling_flag(remark)) == [
    RulingFlag { date: day(17), awarded: 10.00, ending, by_ending: 90.00, range },
    none,
    RulingFlag { date: day(17), awarded: 120.00, ending, by_ending: 90.00, range: none },
  ]
}

test "a caller gets a late concession's flag as values, once there's a refund" {
  var payment = Payment.new(100.00)
  payment.apply("a", day(1), inquiry(100.00))
  payment.apply("a", day(2), :withdrawal(100.00))
  payment.apply("a", day(3), :concession(80.00))
  remark = payment.disputes["a"].remarks[0]
  expect payment.concession_flag(remark) is none

  payment.refund(30.00)
  range = RefundFlag { at_least: 10.00, at_most: 30.00 }
  expect payment.concession_flag(remark) == LateFlag { date: day(3), amount: 80.00, range }
  expect payment.late_flag(remark) is none
}
