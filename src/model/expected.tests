// Works out what a statement and its report should say, going by the model, and compares them.
import /src/dispute { Turn }
import /src/policy { Policy }
import /src/report
import /src/rounds { Account }
import /src/samples { day }
import /src/split { Money }
import ./model { Case, Fate, Gift, Id, Model, PaymentId, Purchase, Way }
import ./readers { is_key_line, is_warning, outline_of, runs_of, shortened, window_rows_of }
import ./rows { Row, statement_of }
import ./rulebook { Document, Rulebook }

pub fn expect_same(model: Model, policy: Policy, rows: [Row]) {
  statement = statement_of(rows, policy, model.today)
  expect statement.later_lines.sorted()
    == lines_where(rows, row => row.day > model.today and row.slip is :faultless)
  expect statement.refused.map(refusal => refusal.line)
    == lines_where(rows, row => row.is_refused_on(model.today))

  disputed = model.purchases.keys().filter(id => not model.purchases[id].cases.is_empty())
  expect statement.accounts.map(account => account.id) == disputed.map(id => Text(id.name))
  for at, id in disputed {
    model.purchases[id].expect_same(statement.accounts[at], model.today)
  }

  text = report.render(statement)
  expect report.render(statement, day(model.today)) == shortened(text, model.today)
  warnings = disputed.flat_map(id => model.purchases[id].warnings())
  expect runs_of("    FLAG", text) == warnings.filter(line => not line.starts_with("    CHECK"))
  expect text.lines().filter(line => is_warning(line)).map(line => Text(line))
    == warnings.filter(line => is_warning(line))
  expect outline_of(text) == disputed.flat_map(id => model.outline(rows, id))

  cases = disputed.flat_map(id => model.purchases[id].cases.values())
  expect runs_of("    CHECK: nothing", text)
    == cases.flat_map(case => case.document_lines(model.rulebook))

  expect runs_of("    Not final", text) == cases.flat_map(case => case.window_lines(model.today))
  expect window_rows_of(text) == model.window_rows()
  expect text.lines().filter(line => line.contains(" reopened ")).map(line => Text(line))
    == cases.flat_map(case => case.reopenings)

  printed = text.lines().filter(line => is_key_line(line))
  starts = disputed.flat_map(id => model.purchases[id].key_lines(model.today))
  expect printed.size == starts.size
  for at, start in starts { expect printed[at].starts_with(start) }
}

fn Purchase.expect_same(self, account: Account, today: Int) {
  expect account.payment.paid.units == @paid and account.payment.refunded.units == @refunded
  expect account.payment.disputes.size == @cases.size

  var claimed = 0
  for id, case in @cases {
    found = account.payment.disputes[id.name]
    portions = [found.split.contested, found.split.won, found.split.conceded, found.split.lost]
    expect portions.map(portion => portion.units) == Fate.all.map(fate => case.count(fate))
    expect case.has_turn(found.turn, today)
    expect found.terms.reason == case.round.reason.name
      and found.terms.stage == case.round.stage.name
    expect found.missing_evidence().size == case.unmet()
    claimed += case.cents.count(cent => cent is not :won)
  }

  flag = account.totals.refund_flag.map(range => (range.at_least.units, range.at_most.units))
  expect flag == @claimed_again(claimed)
  expect account.totals.overclaimed.units == max(claimed - @paid, 0)
}

fn Case.has_turn(self, turn: Turn, today: Int) -> Bool {
  if @count(:open) == 0 { return turn is :over(_) }
  match @party {
    :merchant => turn == :merchant(day(today + @days_left))
    :issuer => turn == :issuer(day(today + @days_left))
    :network => turn is :network
  }
}

// Returns the least and the most refunded cents that a claim takes, or none if it can't take any.
fn Purchase.claimed_again(self, claimed: Int) -> (Int, Int)? {
  // The refund covers the payment's first cents, and the claim may start there or at the far end.
  cents = List.filled_by(@paid, cent => cent)
  at_most = cents.count(cent => cent < @refunded and cent < claimed)
  at_least = cents.count(cent => cent < @refunded and cent >= @paid - claimed)
  if at_most > 0 { (at_least, at_most) } else { none }
}

fn Purchase.refund_words(self, claimed: Int) -> Text? {
  (least, most) = try @claimed_again(claimed)
  if least == most { return "{Money.units(most)} already refunded is" }
  if least == 0 { return "up to {Money.units(most)} already refunded may be" }
  "between {Money.units(least)} and {Money.units(most)} already refunded is"
}

// Returns the flags that single moves should have in the report, under their notes, and the checks.
fn Purchase.warnings(self) -> List<Text> {
  @cases.values().flat_map(case => case.concerns.flat_map(concern => match concern {
    :notice(on_day, cents, open) => @notice_lines(on_day, cents, open)
    :ruling(on_day, cents, after) => @ruling_lines(on_day, cents, after)
    :concession(on_day, cents) => @concession_lines(on_day, cents)
    :doubt(on_day) => [
      Text("    CHECK: the notice of {day(on_day)} may ask for money shown as won"),
    ]
  }))
}

// Returns a notice's note and its flag, or nothing if it has no flag.
fn Purchase.notice_lines(self, on_day: Int, cents: Int, open: Int) -> List<Text> {
  range = @refund_words(cents) else return []
  notice = "the notice of {day(on_day)}"
  note: Text = if open == 0 {
    "came after the dispute was over. If it stands, log it as a new dispute"
  } else {
    "asked for {Money.units(cents)}, which left {Money.units(open)} contested"
  }

  [
    "    Note: {notice} {note}",
    "    FLAG: {notice} asks for {Money.units(cents)}, so {range} claimed again",
  ]
}

// Returns a late ruling's note and its flags, or nothing if it has no flag.
fn Purchase.ruling_lines(self, on_day: Int, cents: Int, after: Gift) -> List<Text> {
  given = after.cents
  if cents == given { return [] }

  ruling = "the ruling of {day(on_day)}"
  var lines: List<Text> = [
    "    Note: {ruling} came after the dispute was over",
    "    FLAG: {ruling} gives the merchant {Money.units(cents)},"
      + " but the {after.giver} gave them {Money.units(given)}",
  ]

  if cents < given and @refund_words(given - cents) is some(range) {
    lines.push("    FLAG: {ruling} takes {Money.units(given - cents)}, so {range} claimed again")
  }

  lines
}

// Returns a late concession's note and its flag, or nothing if it has no flag.
fn Purchase.concession_lines(self, on_day: Int, cents: Int) -> List<Text> {
  range = @refund_words(cents) else return []
  concession = "the concession of {day(on_day)}"
  [
    "    Note: {concession} came after the dispute was over",
    "    FLAG: {concession} gives up {Money.units(cents)}, so {range} claimed again",
  ]
}

// Returns a dispute's file and a line for each useless document in it, or nothing if it has none.
fn Case.document_lines(self, rulebook: Rulebook) -> List<Text> {
  var on_file = List<Document>()
  for document in @documents { on_file.push_unique(document) }
  useless = on_file.filter(document => {
    rulebook.all((_, rules) => rules.needs.all(choices => not choices.has(document)))
  })

  if useless.is_empty() { return [] }
  [Text("    On file: {on_file.map(document => document.name).join(", ")}")]
    + useless.map(document => "    CHECK: nothing in the policy accepts \"{document.name}\"")
}

fn by_words(today: Int, days_left: Int) -> Text {
  left: Text = if days_left == 0 { "today" } else { "in {days_left.with_noun("day", "days")}" }
  "by {day(today + days_left)} ({left})"
}

// Returns a dispute's ending and a line for each open window, or nothing if it has none.
fn Case.window_lines(self, today: Int) -> List<Text> {
  if @chances.is_empty() { return [] }
  [Text("    Over: {@ending}")] + Way.all.filter_map(way => {
    chance = try @chances.get(way)
    words = if way is :appeal { "the merchant may appeal" } else { "the issuer may reopen" }
    "    Not final: {words} {Money.units(chance.cents.size)} {by_words(today, chance.days_left)}"
  })
}

// Returns the rows of the table of windows, with one space between cells.
fn Model.window_rows(self) -> List<Text> {
  var rows = List<Text>()
  for way in Way.all {
    for days_left in 0..=30 {
      for payment, purchase in @purchases {
        for id, case in purchase.cases {
          chance = case.chances.get(way) else continue
          if chance.days_left != days_left { continue }
          rows.push(
            "{way.name} {day(@today + days_left)} {payment.name} {id.name} {case.round.stage.name}"
              + " {Money.units(chance.cents.size)}"
          )
        }
      }
    }
  }

  rows
}

// Returns how the lines start that tell of this dispute's next move.
fn Case.next_move(self, today: Int) -> List<Text> {
  if @count(:open) == 0 { return [] }

  at_stake = Money.units(@count(:open))
  due = by_words(today, @days_left)
  match @party {
    :network => ["    Next: the network rules on {at_stake}"]
    :issuer => ["    Next: the issuer replies {due}, or gives up {at_stake}"]
    :merchant => {
      var lines: List<Text> = ["    Next: the merchant submits evidence {due}, or loses {at_stake}"]
      if @unmet() == 0 { lines.push("    Needed: a submission, but no new documents") }
      lines + List.filled(@unmet(), Text("    Needed: "))
    }
  }
}

// Returns how the lines start that give this payment's portions, its own flags and its next moves.
fn Purchase.key_lines(self, today: Int) -> List<Text> {
  cents = @cases.values().flat_map(case => case.cents)
  [open, won, conceded, lost] = Fate.all.map(fate => Money.units(cents.count(cent => cent == fate)))
    else panic("there are four fates")
  var lines: List<Text> = [
    "  Disputed {Money.units(cents.size)} = won {won} + conceded {conceded}"
      + " + lost {lost} + contested {open}",
  ]

  claimed = cents.size - won.units
  if @refund_words(claimed) is some(range) { lines.push("  FLAG: {range} claimed again") }
  if claimed > @paid {
    lines.push("  FLAG: {Money.units(claimed - @paid)} more is claimed")
  }

  lines + @cases.values().flat_map(case => case.next_move(today))
}

// The header is on line 1.
fn lines_where(rows: [Row], matches: fn(Row) -> Bool) -> List<Int> {
  List.filled_by(rows.size, at => at + 2).filter(line => matches(rows[line - 2]))
}

// Returns the lines that mark one of a payment's disputes, or with none, the payment itself.
fn Model.marks(self, rows: [Row], payment: PaymentId, dispute: Id?) -> List<Text> {
  lines = lines_where(rows, row => {
    if not row.is_refused_on(@today) or row.payment != payment { return false }
    if row.slip is :cell_too_few | :cell_too_many { return false }
    if row.step is :act(id, _) and @purchases[payment].cases.has(id) { return dispute == id }
    dispute is none
  })

  (indent, subject) = if dispute is none { ("  ", "payment") } else { ("    ", "dispute") }
  lines.map(line => "{indent}CHECK: line {line} was refused, so this {subject} may be wrong")
}

// Returns a payment's heading and its disputes', each followed by its marks.
fn Model.outline(self, rows: [Row], payment: PaymentId) -> List<Text> {
  var lines = [Text("Payment {payment.name}")] + @marks(rows, payment, none)
  for id, _ in @purchases[payment].cases {
    lines += [Text("  Dispute {id.name}")] + @marks(rows, payment, id)
  }

  lines
}
