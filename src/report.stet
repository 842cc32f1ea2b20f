// Words a statement for the merchant: first what's due, and then each payment in full.
import printf
import time { Date }
import unicode
import ./dispute { Dispute, Remark, Turn }
import ./ending { Ending }
import ./payment { MoveFlag, Payment, RefundFlag, RulingFlag }
import ./rounds { Account, Place, Statement }
import ./split { Split }
import ./window { Window }

// With `since`, it counts the payments that `accounts_since` leaves out, and prints only the rest.
pub fn render(statement: Statement, since: Date? = none) -> Text {
  var out = "Disputes on {statement.date}\n"
  add_gap(edit out, "refused", statement.refused.map(refusal => refusal.line))
  add_gap(edit out, "dated later", statement.later_lines)
  var shown: List<read Account> = statement.accounts.map(account => account)
  if since is some(date) {
    shown = statement.accounts_since(date)
    add_finished(edit out, statement.accounts.size - shown.size, date)
  }

  out.add("\n" + agenda(statement.accounts))
  if window_table(statement) is some(windows) { out.add("\n" + windows) }
  marks = statement.marks()
  for account in shown { add_account(edit out, statement, account, marks) }
  out
}

// Names come from other people's files, so each line is made safe for a terminal.
fn add_line(edit out: Text, line: Str) { out.add(printf.replace_control_chars(line) + "\n") }

fn add_gap(edit out: Text, why: Str, lines: [Int]) {
  first = lines.min() else return
  add_line(edit out, "Left out: {lines.size.with_noun("row", "rows")} {why}, from line {first}")
}

fn add_finished(edit out: Text, count: Int, since: Date) {
  if count == 0 { return }
  add_line(edit out, "Left out: {count.with_noun("payment", "payments")} finished before {since}")
}

// A row's urgency, as a rank and a day number, and its cells.
type TableRow = ((Int, Int), List<Text>)

// Lists the open disputes, with the merchant's turns first and the earliest deadline at the top.
fn agenda(accounts: [Account]) -> Text {
  var rows = List<TableRow>()
  for account in accounts {
    for id, dispute in account.payment.disputes {
      (rank, due): (Int, Date?) = match dispute.turn {
        :merchant(date) => (0, date)
        :issuer(date) => (1, date)
        :network => (2, none)
        :over(_) => continue
      }

      cells: List<Text> = [
        dispute.turn.name,
        due.map(date => "{date}") else "-",
        account.id,
        id,
        dispute.terms.stage,
        "{dispute.split.contested}",
      ]
      rows.push(((rank, due?.day_number() else 0), cells))
    }
  }

  if rows.is_empty() { return "Nothing is contested.\n" }
  lay_out(["Turn", "Due", "Payment", "Dispute", "Stage", "Contested"], rows)
}

// Lists the open windows, with the appeals first and the earliest last day at the top.
fn window_table(statement: Statement) -> Text? {
  var rows = List<TableRow>()
  for account in statement.accounts {
    for id, dispute in account.payment.disputes {
      for window in dispute.windows(statement.date) {
        Window { recourse, until, amount, .. } = window
        cells: List<Text> = [
          recourse.name,
          "{until}",
          account.id,
          id,
          dispute.terms.stage,
          "{amount}",
        ]
        rows.push(((Int(recourse), until.day_number()), cells))
      }
    }
  }

  if rows.is_empty() { return none }
  lay_out(["Not final", "Until", "Payment", "Dispute", "Stage", "Amount"], rows)
}

// Rows that are equally urgent stay in the order given.
fn lay_out(take heading: List<Text>, take rows: List<TableRow>) -> Text {
  rows.sort_by(((urgency, _)) => urgency)
  var lines: List<List<Text>> = [heading]
  for (_, cells) in take rows { lines.push(cells) }
  unicode.format_table(lines, [:left, :left, :left, :left, :left, :right])
}

fn add_account(
  edit out: Text,
  statement: Statement,
  account: Account,
  marks: Map<Place, List<Int>>,
) {
  Account { id, payment, totals } = account
  out.add("\n")
  add_line(edit out, "Payment {id}: paid {payment.paid}, refunded {payment.refunded}")
  add_line(edit out, "  {describe_split(totals.split)}")
  if totals.refund_flag is some(flag) { add_line(edit out, "  FLAG: {describe_flag(flag)}") }
  if totals.overclaimed > 0 {
    add_line(edit out, "  FLAG: {totals.overclaimed} more is claimed than was paid")
  }

  add_marks(edit out, marks, Place { payment: id })
  for dispute_id, dispute in payment.disputes {
    add_line(edit out, "  Dispute {dispute_id}: {dispute.terms.reason}, at {dispute.terms.stage}")
    if payment.disputes.size > 1 { add_line(edit out, "    {describe_split(dispute.split)}") }
    add_details(edit out, statement, dispute)
    for remark in dispute.remarks { add_remark(edit out, payment, remark) }
    add_marks(edit out, marks, Place { payment: id, dispute: dispute_id })
  }
}

fn add_marks(edit out: Text, marks: Map<Place, List<Int>>, place: Place) {
  lines = marks.get(place) else return
  (indent, subject) = if place.dispute is none { ("  ", "payment") } else { ("    ", "dispute") }
  for line in lines {
    add_line(edit out, "{indent}CHECK: line {line} was refused, so this {subject} may be wrong")
  }
}

fn add_details(edit out: Text, statement: Statement, dispute: Dispute) {
  add_line(edit out, "    {describe_turn(dispute, statement.date)}")
  for window in dispute.windows(statement.date) {
    add_line(edit out, "    Not final: {describe_window(window, statement.date)}")
  }

  if dispute.turn is :merchant(_) {
    missing = dispute.missing_evidence()
    if missing.is_empty() {
      add_line(edit out, "    Needed: a submission, but no new documents")
    }

    for needed in missing {
      add_line(edit out, "    Needed: {needed.name} ({needed.acceptable.join(" or ")})")
    }
  }

  if not dispute.documents.is_empty() {
    add_line(edit out, "    On file: {dispute.documents.keys().join(", ")}")
  }

  for document in statement.unknown_documents(dispute) {
    add_line(edit out, "    CHECK: nothing in the policy accepts \"{document}\"")
  }
}

fn add_remark(edit out: Text, payment: Payment, remark: Remark) {
  if note_for(remark) is some(note) { add_line(edit out, "    Note: {note}") }

  warning = payment.warning(remark) else return
  match warning {
    :notice(flag) => add_move_flag(edit out, "notice", "asks for", flag)
    :concession(flag) => add_move_flag(edit out, "concession", "gives up", flag)
    :ruling(flag) => add_ruling_flag(edit out, flag)
    :check(date) =>
      add_line(edit out, "    CHECK: the notice of {date} may ask for money shown as won")
  }
}

fn add_move_flag(edit out: Text, move: Str, verb: Str, flag: MoveFlag) {
  MoveFlag { date, amount, range } = flag
  add_line(edit out, "    FLAG: the {move} of {date} {verb} {amount}, so {describe_flag(range)}")
}

fn add_ruling_flag(edit out: Text, flag: RulingFlag) {
  RulingFlag { date, awarded, ending, by_ending, .. } = flag
  start = "    FLAG: the ruling of {date}"
  giver = match ending {
    :merchant_missed(_, _) | :issuer_missed(_, _) => "the missed deadline"
    :conceded(_) => "the concession"
    :withdrawn(_, _) => "the withdrawal"
    :ruled(_, _, _) => "the earlier ruling"
  }

  add_line(edit out, "{start} gives the merchant {awarded}, but {giver} gave them {by_ending}")

  range = flag.range else return
  add_line(edit out, "{start} takes {by_ending - awarded}, so {describe_flag(range)}")
}

fn describe_split(split: Split) -> Text {
  "Disputed {split.disputed} = won {split.won} + conceded {split.conceded}"
    + " + lost {split.lost} + contested {split.contested}"
}

fn describe_flag(flag: RefundFlag) -> Text {
  RefundFlag { at_least, at_most } = flag
  if at_least == at_most { return "{at_most} already refunded is claimed again" }
  if at_least == 0 {
    return "up to {at_most} already refunded may be claimed again"
  }

  "between {at_least} and {at_most} already refunded is claimed again"
}

fn describe_turn(dispute: Dispute, today: Date) -> Text {
  at_stake = dispute.split.contested
  match dispute.turn {
    :merchant(due) =>
      "Next: the merchant submits evidence by {countdown(due, today)}, or loses {at_stake}"
    :issuer(due) => "Next: the issuer replies by {countdown(due, today)}, or gives up {at_stake}"
    :network => "Next: the network rules on {at_stake}"
    :over(ending) => "Over: {describe_ending(ending)}"
  }
}

fn describe_window(window: Window, today: Date) -> Text {
  party = if window.recourse is :appeal { "merchant" } else { "issuer" }
  "the {party} may {window.recourse.name} {window.amount} by {countdown(window.until, today)}"
}

fn countdown(due: Date, today: Date) -> Text {
  days = time.days_between(today, due)
  if days == 0 { "{due} (today)" } else { "{due} (in {days.with_noun("day", "days")})" }
}

fn describe_ending(ending: Ending) -> Text {
  match ending {
    :merchant_missed(due, _) => "the merchant missed the deadline of {due}"
    :issuer_missed(due, _) => "the issuer missed the deadline of {due}"
    :conceded(date) => "the merchant conceded on {date}"
    :withdrawn(date, _) => "the issuer withdrew on {date}"
    :ruled(date, _, _) => "there was a ruling on {date}"
  }
}

fn note_for(remark: Remark) -> Text? {
  match remark {
    :too_late(date, :notice(_, _), _) =>
      "the notice of {date} came after the dispute was over. If it stands, log it as a new dispute"
    :too_late(date, move, _) => "the {move.name} of {date} came after the dispute was over"
    :reopened(date, window) => {
      Window { recourse, amount, outcome, ending, .. } = window
      move = if recourse is :appeal { "appeal" } else { "notice" }
      "the {move} of {date} reopened {amount}, {outcome.name} when {describe_ending(ending)}"
    }
    :reason_changed(date, before, after) => "the reason changed from {before} to {after} on {date}"
    :reminder(date) => "the notice of {date} was a repeat, and didn't move the deadline"
    :demand_changed(date, demand, contested, _) =>
      "the notice of {date} asked for {demand}, which left {contested} contested"
    :may_ask_for_won(_) => none  // Its warning says all that there is to say.
  }
}
