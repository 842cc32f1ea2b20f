import ./payment { LateFlag, RefundFlag }
import ./samples { day, sample_policy, windows_policy }
import ./split { Money }

// Replays events of one payment, each with its day. They're numbered from line 1.
fn replayed(today: Int, events: [(Int, Event)], policy: Policy = sample_policy()) -> Statement {
  var entries = List<Entry>()
  for index, (number, event) in events {
    entries.push(Entry { line: index + 1, date: day(number), payment: "P", event })
  }

  replay(policy, entries, day(today))
}

fn inquiry(id: Str, demand: Amount) -> Event { :notice(id, "inquiry", "fraud", demand) }

test "a payment that nobody disputes has no account" {
  expect replayed(1, []).accounts.is_empty()
  expect replayed(1, [(1, :payment(9.00)), (1, :refund(9.00))]).accounts.is_empty()
}

test "entries are applied by date, and deadlines run up to the statement's date" {
  statement =
    replayed(9, [(2, :concession("D", 4.00)), (1, :payment(9.00)), (1, inquiry("D", 9.00))])
  expect statement.refused.is_empty()
  expect statement.accounts[0].totals.split.conceded == 4.00
  expect statement.accounts[0].totals.split.lost == 5.00
}

test "entries after the statement's date are listed, and not applied" {
  statement = replayed(2, [(1, :payment(9.00)), (2, inquiry("D", 9.00)), (3, :ruling("D", 0))])
  expect statement.accounts[0].totals.split.contested == 9.00
  expect statement.later_lines == [3]
}

test "a bad entry is refused, and the rest still count" {
  statement = replayed(2, [
    (1, :refund(1.00)),
    (1, :payment(9.00)),
    (1, :payment(8.00)),
    (1, :notice("D", "inquiry", "froud", 9.00)),
    (1, inquiry("D", 9.00)),
    (2, :withdrawal("D", 9.01)),
    (2, :submission("E", [])),
  ])
  expect statement.accounts[0].totals.split.contested == 9.00
  expect statement.refused.map(refusal => "{refusal.line}: {refusal.message}") == [
    "1: no earlier entry records the payment P",
    "3: the payment P is already in the log",
    "4: the policy has no reason froud",
    "6: 9.01 is more than the 9.00 that's still contested",
    "7: no earlier notice opened the dispute E on this payment",
  ]
}

test "a notice is a repeat only of one that was accepted, even if that was late" {
  statement = replayed(30, [
    (1, inquiry("D", 9.00)),
    (1, :payment(9.00)),
    (1, inquiry("D", 9.00)),
    (1, :notice("D", "chargeback", "fraud", none)),
    (1, inquiry("D", 9.00)),
    (30, inquiry("D", 9.00)),
    (30, inquiry("D", 9.00)),
    (30, inquiry("D", 9.00)),
    (31, inquiry("D", 9.00)),
    (31, inquiry("D", 9.00)),
  ])
  expect statement.later_lines == [9, 10]
  expect statement.refused.map(refusal => "{refusal.line}: {refusal.message}") == [
    "1: no earlier entry records the payment P",
    "5: the notice repeats line 3",
    "7: the notice repeats line 6",
    "8: the notice repeats line 6",
  ]
}

// Returns the flags on the late notices of the dispute D.
fn Statement.late_flags(self) -> List<LateFlag> {
  account = @accounts[0]
  account.payment.disputes["D"].remarks.filter_map(remark => account.payment.late_flag(remark))
}

test "a caller gets a late notice's flag as values, however the dispute ended" {
  ending = each(
    Event.submission("D", []),
    Event.submission("D", ["receipt"]),
    Event.concession("D", 9.00),
    Event.withdrawal("D", 9.00),
    Event.ruling("D", 4.00),
  )
  statement = replayed(31, [
    (1, :payment(9.00)),
    (1, inquiry("D", 9.00)),
    (2, ending),
    (30, inquiry("D", 8.00)),
    (31, :refund(3.00)),
  ])
  range = RefundFlag { at_least: 2.00, at_most: 3.00 }
  expect statement.late_flags() == [LateFlag { date: day(30), amount: 8.00, range }]
}

test "a late notice's blank amount is the last that its own dispute gave, whatever was contested" {
  // These are less than, exactly and more than the 6.00 that's contested.
  demand = each(Money(5), Money(6), Money(7))
  statement = replayed(30, [
    (1, :payment(9.00)),
    (1, :refund(9.00)),
    (1, inquiry("D", 9.00)),
    (2, :concession("D", 3.00)),
    (3, inquiry("D", demand)),
    (4, inquiry("E", 1.00)),
    (29, :notice("D", "inquiry", "froud", 2.00)),
    (30, :notice("D", "inquiry", "fraud", none)),
  ])
  expect statement.refused.map(refusal => refusal.line) == [7]
  expect statement.late_flags().map(flag => flag.amount) == [demand]
}

test "a caller gets each flag from one remark, by the call for its kind of move" {
  statement = replayed(31, [
    (1, :payment(9.00)),
    (1, :refund(9.00)),
    (1, inquiry("D", 9.00)),
    (2, :withdrawal("D", 4.00)),
    (3, inquiry("D", 8.00)),
    (4, inquiry("D", 3.00)),
    (28, :concession("D", 2.00)),
    (29, :ruling("D", 1.00)),
    (30, inquiry("D", 7.00)),
    (31, :withdrawal("D", 1.00)),
  ])
  payment = statement.accounts[0].payment
  remarks = payment.disputes["D"].remarks
  expect statement.late_flags().map(flag => flag.amount) == [8.00, 7.00]
  expect remarks.filter_map(remark => payment.concession_flag(remark)?.date) == [day(28)]
  expect remarks.filter_map(remark => payment.ruling_flag(remark)?.date) == [day(29)]
  expect remarks.filter(remark => remark is :may_ask_for_won(_)) == [:may_ask_for_won(day(3))]
}

test "a total that can't be counted fails the statement" {
  most = Money.units(Int.max_value())
  expect replayed(1, [
    (1, :payment(most)),
    (1, inquiry("D", most)),
    (1, inquiry("E", 0.01)),
  ]) fails TotalTooLarge { payment: "P" }
}

test "a caller gets the marks as values, by line and not by date" {
  statement = replayed(4, [
    (4, :concession("D", 9.01)),
    (1, :payment(9.00)),
    (2, inquiry("D", 9.00)),
    (3, :submission("E", [])),
    (1, :submission("D", [])),
    (2, :refund(9.01)),
  ])
  expect statement.marks() == Map.of_pairs([
    (Place { payment: "P" }, [4, 6]),
    (Place { payment: "P", dispute: "D" }, [1, 5]),
  ])
}

test "a caller gets the documents that no reason or stage accepts, in the file's order" {
  statement = replayed(1, [
    (1, :payment(9.00)),
    (1, inquiry("D", 9.00)),
    (1, :submission("D", ["receipt, invoice", "tracking", "Receipt", "case_file"])),
    (1, :submission("D", ["receipt\u{200b}", "Receipt", "proof of purchase"])),
  ])
  expect statement.unknown_documents(statement.accounts[0].payment.disputes["D"])
    == ["receipt, invoice", "Receipt", "receipt\u{200b}", "proof of purchase"]
}

test "a caller logs an appeal, which names a stage of its dispute's reason" {
  events: List<(Int, Event)> = [
    (1, :payment(9.00)),
    (1, :notice("D", "chargeback", "fraud", 9.00)),
    (1, :notice("E", "chargeback", "not_received", 9.00)),
    (22, :appeal("X", "arbitration")),
    (22, :appeal("E", "arbitration")),
    (22, :appeal("D", "inquiry")),
    (22, :appeal("D", "arbitration")),
    (22, :appeal("D", "arbitration")),
  ]
  statement = replayed(22, events, windows_policy())
  expect statement.accounts[0].payment.disputes["D"].turn == :merchant(day(27))
  expect statement.refused.map(refusal => "{refusal.line}: {refusal.message}") == [
    "4: no earlier notice opened the dispute X on this payment",
    "5: the policy has no stage arbitration for not_received",
    "6: an appeal needs a later stage than chargeback, not inquiry",
    "8: no appeal window is open",
  ]
}

fn Statement.ids_since(self, since: Int) -> List<Text> {
  @accounts_since(day(since)).map(account => account.id)
}

test "a payment is left out from the day after its ending, whatever that was" {
  (last_move, ended_on) = each(
    (Event.submission("D", []), 8),
    (Event.submission("D", ["receipt"]), 16),
    (Event.concession("D", 9.00), 2),
    (Event.withdrawal("D", 9.00), 2),
    (Event.ruling("D", 4.00), 2),
  )
  statement = replayed(31, [(1, :payment(9.00)), (1, inquiry("D", 9.00)), (2, last_move)])
  expect statement.ids_since(ended_on) == ["P"]
  expect statement.ids_since(ended_on + 1).is_empty()
}

test "a late move of any kind, in any dispute, keeps its payment up to its own date" {
  id = each("D", "E")
  late = each(
    inquiry(id, 4.00),
    Event.submission(id, ["receipt"]),
    Event.concession(id, 4.00),
    Event.withdrawal(id, 4.00),
    Event.ruling(id, 0),
  )
  statement = replayed(31, [
    (1, :payment(9.00)),
    (1, inquiry("D", 4.00)),
    (1, inquiry("E", 4.00)),
    (30, late),
  ])
  expect statement.ids_since(each(9, 30)) == ["P"]
  expect statement.ids_since(31).is_empty()
}

test "a payment stays while it's contested, and up to its window's last day" {
  events: List<(Int, Event)> = [(1, :payment(9.00)), (1, inquiry("D", 9.00))]
  since = each(9, 68, 1000)
  expect replayed(each(8, 9, 68), events, windows_policy()).ids_since(since) == ["P"]
  expect replayed(69, events, windows_policy()).ids_since(since).is_empty()
}

test "a finished payment stays if it has any flag, mark or unknown document" {
  won: List<(Int, Event)> = [
    (1, :payment(9.00)),
    (1, :refund(3.00)),
    (1, inquiry("D", 9.00)),
    (3, :submission("D", ["receipt"])),
  ]
  expect replayed(31, won).ids_since(31).is_empty()

  more: List<(Int, Event)> = each(
    [(2, Event.concession("D", 1.00))],
    [(30, inquiry("D", 9.00))],
    [(2, Event.withdrawal("D", 4.00)), (2, inquiry("D", 8.00))],
    [(30, Event.ruling("D", 0))],
    [(4, Event.ruling("D", 9.00)), (30, Event.ruling("D", 0))],
    [(30, Event.concession("D", 1.00))],
    [(2, Event.submission("D", ["Receipt"]))],
    [(4, Event.notice("D", "chargeback", "Fraud", none))],
    [(4, Event.refund(7.00))],
  )
  statement = replayed(31, won + more)
  expect statement.accounts[0].totals.split.contested == 0
  expect statement.ids_since(31) == ["P"]
}

test "a finished payment with no refund stays if it lost more than was paid" {
  expect replayed(31, [(1, :payment(9.00)), (1, inquiry("D", 9.00))]).ids_since(31).is_empty()
  expect replayed(31, [(1, :payment(9.00)), (1, inquiry("D", 9.01))]).ids_since(31) == ["P"]
}
