import ./samples { day, sample_policy }

fn inquiry(demand: Amount?) -> Move { :notice(sample_policy().terms("fraud", "inquiry"), demand) }

test "a payment's split adds up its disputes, each of which has its own deadline" {
  var payment = Payment.new(100.00)
  payment.apply("a", day(1), inquiry(30.00))
  payment.apply("b", day(2), inquiry(50.00))
  payment.apply("b", day(3), :withdrawal(5.00))
  payment.wait_until(day(9))
  split = payment.split() else panic("the total is small")
  expect split.disputed == 80.00 and split.won == 5.00
  expect split.lost == 30.00 and split.contested == 45.00
}

test "only a notice with an amount opens a dispute" {
  var payment = Payment.new(100.00)
  expect payment.apply("a", day(1), :submission([])) fails :unknown_dispute("a")
  expect payment.apply("a", day(1), inquiry(none)) fails :first_notice_needs_amount("a")
  expect payment.disputes.is_empty()
}

test "refunds can't exceed the payment" {
  var payment = Payment.new(100.00)
  payment.refund(60.00)
  expect payment.refund(40.01) fails :more_than_unrefunded(40.01, 40.00)
  payment.refund(40.00)
  expect payment.refunded == 100.00
}

test "a total that's too large isn't given" {
  var payment = Payment.new(1.00)
  payment.apply("a", day(1), inquiry(Money.units(Int.max_value())))
  expect payment.split() is not none
  payment.apply("b", day(1), inquiry(0.01))
  expect payment.split() is none
}
