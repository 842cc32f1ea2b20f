import ./samples { day, sample_policy, windows_policy }

// Opens a dispute over 100.00 on day 1.
fn opened(stage: Str) -> Dispute {
  Dispute.open(day(1), sample_policy().terms("fraud", stage), 100.00)
}

// Returns what's won, conceded, lost and contested.
fn Dispute.portions(self) -> Text {
  "{@split.won} {@split.conceded} {@split.lost} {@split.contested}"
}

fn Dispute.needs(self) -> List<Text> { @missing_evidence().map(needed => needed.name) }

test "the merchant has until the end of the due date" {
  var dispute = opened("inquiry")
  dispute.wait_until(day(8))
  expect dispute.turn == :merchant(day(8))

  dispute.wait_until(day(9))
  expect dispute.turn == :over(:merchant_missed(day(8), 100.00))
  expect dispute.portions() == "0.00 0.00 100.00 0.00"
}

test "the issuer's days run from the submission that completes the evidence" {
  var dispute = opened("chargeback")
  dispute.apply(day(2), :submission(["receipt"]))
  expect dispute.turn == :merchant(day(21)) and dispute.needs() == ["proof of identity"]

  dispute.apply(day(21), :submission(["3ds_record"]))
  dispute.apply(day(30), :submission(["invoice"]))
  dispute.wait_until(day(51))
  expect dispute.turn == :issuer(day(51))

  dispute.wait_until(day(52))
  expect dispute.turn == :over(:issuer_missed(day(51), 100.00))
  expect dispute.portions() == "100.00 0.00 0.00 0.00"
}

test "a late submission is remarked on, and saves nothing" {
  var dispute = opened("inquiry")
  dispute.apply(day(9), :submission(["receipt"]))
  expect dispute.portions() == "0.00 0.00 100.00 0.00"
  expect dispute.remarks
    == [:too_late(day(9), :submission(["receipt"]), :merchant_missed(day(8), 100.00))]
}

test "the network has no deadline" {
  var dispute = opened("arbitration")
  dispute.apply(day(2), :submission(["case_file"]))
  dispute.wait_until(day(100_000))
  expect dispute.turn == :network
}

test "a deadline has to fit in the calendar" {
  terms = sample_policy().terms("fraud", "inquiry")
  expect Dispute.open(
    Date { year: 9999, month: 12, day: 25 },
    terms,
    1.00,
  ) fails :deadline_out_of_range

  var dispute = Dispute.open(Date { year: 9999, month: 12, day: 24 }, terms, 1.00)
  expect dispute.apply(Date { year: 9999, month: 12, day: 25 }, :submission([
    "receipt",
  ])) fails :deadline_out_of_range
}

test "a submission that doesn't start the issuer's turn needs no room in the calendar" {
  terms = sample_policy().terms("fraud", "inquiry")
  last_week = Date { year: 9999, month: 12, day: 24 }
  var unanswered = Dispute.open(last_week, terms, 1.00)
  unanswered.apply(last_week, :submission(["photo"]))
  expect unanswered.documents.has("photo")

  earlier = Date { year: 9999, month: 12, day: 17 }
  var answered = Dispute.open(earlier, terms, 1.00)
  answered.apply(earlier, :submission(["receipt"]))
  answered.apply(last_week, :submission(["photo"]))
  expect answered.documents.has("photo")
}

test "a missed deadline decides only what's still open" {
  var dispute = opened("inquiry")
  dispute.apply(day(2), :concession(20.00))
  dispute.apply(day(3), :withdrawal(30.00))
  expect dispute.turn == :merchant(day(8))

  var ignored = copy dispute
  ignored.wait_until(day(9))
  expect ignored.portions() == "30.00 20.00 50.00 0.00"
  expect ignored.turn == :over(:merchant_missed(day(8), 50.00))

  dispute.apply(day(4), :submission(["receipt"]))
  dispute.wait_until(day(19))
  expect dispute.portions() == "80.00 20.00 0.00 0.00"
}

test "giving up the last cent ends the dispute, and no more can be given up" {
  var dispute = opened("inquiry")
  dispute.apply(day(2), :withdrawal(99.99))
  expect dispute.apply(
    day(2),
    each(Move.concession(0.02), Move.withdrawal(0.02), Move.ruling(0.02)),
  ) fails :more_than_contested(0.02, 0.01)

  dispute.apply(day(3), :concession(0.01))
  expect dispute.turn == :over(:conceded(day(3)))
}

test "a ruling divides what's still open" {
  var dispute = opened("arbitration")
  dispute.apply(day(2), :concession(10.00))
  dispute.apply(day(2), :submission(["case_file"]))
  dispute.apply(day(90), :ruling(60.00))
  expect dispute.portions() == "60.00 10.00 30.00 0.00"
  expect dispute.turn == :over(:ruled(day(90), 60.00, 30.00))
}

fn notice(reason: Str, stage: Str, demand: Amount? = none) -> Move {
  :notice(sample_policy().terms(reason, stage), demand)
}

test "a new reason brings its own deadline and evidence, and leaves the portions alone" {
  var dispute = opened("chargeback")
  dispute.apply(day(2), :concession(20.00))
  dispute.apply(day(3), :submission(["receipt", "3ds_record"]))
  dispute.apply(day(10), notice("not_received", "chargeback"))
  expect dispute.turn == :merchant(day(25)) and dispute.needs() == ["proof of delivery"]
  expect dispute.portions() == "0.00 20.00 0.00 80.00"
  expect dispute.remarks == [:reason_changed(day(10), "fraud", "not_received")]
}

test "a notice needs an answer even if its evidence is already on file" {
  var dispute = opened("inquiry")
  dispute.apply(day(2), :submission(["receipt", "3ds_record"]))
  dispute.apply(day(3), notice("fraud", "chargeback"))
  expect dispute.turn == :merchant(day(23)) and dispute.needs().is_empty()

  dispute.apply(day(4), :submission([]))
  expect dispute.turn == :issuer(day(34))
}

test "a repeated notice buys no time, but asks again once the merchant has answered" {
  var dispute = opened("inquiry")
  dispute.apply(day(5), notice("fraud", "inquiry"))
  expect dispute.turn == :merchant(day(8)) and dispute.remarks == [:reminder(day(5))]

  dispute.apply(day(6), :submission(["receipt"]))
  dispute.apply(day(7), notice("fraud", "inquiry"))
  expect dispute.turn == :merchant(day(14))
}

test "a notice can lower or raise the demand, but can't reopen what's decided" {
  (demand, portions) = each(
    (Money(50), "20.00 30.00 0.00 50.00"),
    (Money(70), "0.00 30.00 0.00 70.00"),
    (Money(100), "0.00 30.00 0.00 70.00"),
    (Money(120), "0.00 30.00 0.00 90.00"),
  )
  var dispute = opened("inquiry")
  dispute.apply(day(2), :concession(30.00))
  dispute.apply(day(3), notice("fraud", "chargeback", demand))
  expect dispute.portions() == portions
}

test "a notice can't go back a stage, or undo the issuer's missed deadline" {
  var dispute = opened("chargeback")
  expect dispute.apply(day(2), notice("fraud", "inquiry")) fails :earlier_stage(
    "inquiry",
    "chargeback",
  )

  dispute.apply(day(2), :submission(["receipt", "3ds_record"]))
  dispute.apply(day(33), notice("not_received", "rebuttal", 100.00))
  expect dispute.portions() == "100.00 0.00 0.00 0.00"
  expect dispute.remarks is [:too_late(_, :notice(_, _), _)]
}

fn fraud(stage: Str) -> Frozen<Terms> { windows_policy().terms("fraud", stage) }

test "a caller gets the windows and the reopenings as values" {
  var dispute = Dispute.open(day(1), fraud("chargeback"), 100.00)
  dispute.apply(day(2), :ruling(60.00))
  ending = Ending.ruled(day(2), 60.00, 40.00)
  appeal = Window { recourse: :appeal, until: day(12), amount: 40.00, outcome: :lost, ending }
  reopen = Window { recourse: :reopen, until: day(17), amount: 60.00, outcome: :won, ending }
  expect dispute.windows(day(12)) == [appeal, reopen]
  expect dispute.windows(day(13)) == [reopen]
  expect dispute.windows(day(18)).is_empty()

  dispute.apply(day(3), :notice(fraud("arbitration"), none))
  expect dispute.remarks == [:reopened(day(3), reopen)]
  expect dispute.portions() == "0.00 0.00 40.00 60.00"
  expect dispute.windows(day(3)).is_empty()
}

test "a reopening whose deadline doesn't fit in the calendar is refused, and changes nothing" {
  var dispute = Dispute.open(Date { year: 9999, month: 12, day: 1 }, fraud("chargeback"), 1.00)
  before = copy dispute
  move = each(Move.notice(fraud("arbitration"), 2.00), Move.appeal(fraud("arbitration")))
  expect dispute.apply(Date { year: 9999, month: 12, day: 27 }, move) fails :deadline_out_of_range
  expect dispute == before

  dispute.apply(Date { year: 9999, month: 12, day: 26 }, move)
  expect dispute.turn == :merchant(Date { year: 9999, month: 12, day: 31 })
}

test "a caller gets a notice's check as one remark, after its others, even if both grounds hold" {
  var dispute = Dispute.open(day(1), fraud("chargeback"), 100.00)
  dispute.apply(day(2), :ruling(40.00))
  dispute.apply(day(12), :appeal(fraud("arbitration")))
  dispute.apply(day(13), :notice(fraud("arbitration"), none))
  dispute.apply(day(14), :notice(fraud("arbitration"), 100.00))
  expect dispute.remarks[1..] == [
    :reminder(day(13)),
    :reminder(day(14)),
    :demand_changed(day(14), 100.00, 60.00, true),
    :may_ask_for_won(day(14)),
  ]
  expect dispute.portions() == "40.00 0.00 0.00 60.00" and dispute.turn == :merchant(day(17))
}

test "an appeal of a missed deadline closes no window over won cents, so it brings no check" {
  var dispute = Dispute.open(day(1), fraud("chargeback"), 100.00)
  dispute.apply(day(2), :withdrawal(40.00))
  dispute.apply(day(22), :appeal(fraud("arbitration")))
  dispute.apply(day(23), :notice(fraud("arbitration"), 60.00))
  expect dispute.remarks[1..] == [:reminder(day(23))]
}
