// Tests rules on generated logs without asking the model for the answer, so they hold even where
// the model and the library share a gap.
import sim
import /src/log_file
import /src/report
import /src/rounds { Statement }
import /src/samples { day, header, sample_policy }
import /src/split { Money, Split }
import ./generators { History, Lives, opened, steps_of }
import ./model { Action, Award, Cents, Model, PaymentId, Step, Wait }
import ./readers { shortened }
import ./rows { Row, log_steps, row_for, statement_of }
import ./rulebook { DrawnPolicy, example_rulebook, inquiry, policy_of }

// Returns steps that pay 20 cents, refund some of them, and dispute 12.
fn refunded(cents: Cents) -> List<Step> {
  [:pay(20), :refund(cents), :act(:a, :notice(inquiry, 12))]
}

// Returns the statement on the day that one payment's steps end, without asking the model.
fn statement_after(steps: [Step]) -> Statement {
  var today = 1, log = Text(header)
  for step in steps {
    if step is :wait(days) { today += days }
    if row_for(:p, step) is some(row) { log.add("{day(today)},{row}\n") }
  }

  log_file.read(log).statement(sample_policy(), day(today))
}

test "no notice asks for a refunded payment without a warning" (
  refund: Cents,
  history: History,
  more: List<Step>,
) {
  steps = refunded(refund) + history.steps + more
  for at, step in steps {
    if step is not :act(_, :notice(_, _)) { continue }

    statement = statement_after(steps[..at + 1])
    line = 2 + steps[..at].count(earlier => earlier is not :wait(_))
    if statement.refused.any(refusal => refusal.line == line) { continue }
    expect report.render(statement).contains("already refunded")
  }
}

// Each of these endings decides all 12 cents, so the split shows what it gave.
test "whatever the ending, a late move is flagged if it takes from a refunded payment" (
  refund: Cents,
  late: Action,
) {
  ended = refunded(refund) + each(History.all[1..]).steps
  statement = statement_after(ended + [:wait(1), :act(:a, late)])
  takes = statement.refused.is_empty() and match late {
    :notice(_, _) | :concede(_) => true
    :rule(cents) => cents < statement.accounts[0].totals.split.won.units
    :submit(_) | :withdraw(_) | :appeal(_) => false
  }

  flags = report.render(statement).lines().filter(line => line.starts_with("    FLAG"))
  expect flags.any(line => line.contains("already refunded")) == takes
}

// This asks what the same ruling would have done before the deadline.
test "a late ruling changes no cent, and is flagged unless it would have changed none on time" (
  withdrawn: Cents,
  conceded: Cents,
  is_answered: Bool,
  award: Award,
) {
  log = header + """
    {day(1)},payment,P,,,,0.25,
    {day(1)},notice,P,D,inquiry,fraud,0.25,
    {day(1)},withdrawal,P,D,,,{Money.units(withdrawn)},
    {day(1)},concession,P,D,,,{Money.units(conceded)},
    {day(1)},submission,P,D,,,,{if is_answered { "receipt" } else { "" }}

    """
  ruling = "ruling,P,D,,,{Money.units(award)},"
  [unruled, on_time, late] = ["", "{day(2)},{ruling}", "{day(30)},{ruling}"].map(
    row => log_file.read(log + row).statement(sample_policy(), day(30))
  ) else panic("there are three logs")

  expect late.accounts[0].totals == unruled.accounts[0].totals
  agrees =
    on_time.refused == unruled.refused and on_time.accounts[0].totals == unruled.accounts[0].totals
  expect report.render(late).contains("FLAG: the ruling") == not agrees
}

// This takes only the rows from the model, and compares the library with itself.
test "a copy of an accepted notice changes no account, anywhere below it" (
  history: History,
  steps: List<(PaymentId, Step)>,
) {
  var model = Model { rulebook: example_rulebook() }
  rows = log_steps(edit model, opened(:q, inquiry) + opened(:p, inquiry, history.steps) + steps)
  policy = sample_policy()
  before = statement_of(rows, policy, model.today)
  for at, row in rows {
    line = at + 2
    if row.step is not :act(_, :notice(_, _)) { continue }
    if before.refused.any(refusal => refusal.line == line) { continue }

    var pasted = copy rows
    below = at + 1 + Sim.below(rows.size - at)
    pasted.insert(below, row)
    after = statement_of(pasted, policy, model.today)
    expect after.accounts == before.accounts
    expect after.refused.first_where(refusal => refusal.line == below + 2)?.message
      == "the notice repeats line {line}"
  }
}

// This takes only the rows from the model, and compares the library's reports with each other.
test "a dispute that's shown as over, with no window, never changes by a cent" (
  drawn: DrawnPolicy,
  lives: Lives,
  more: List<Step>,
) {
  var model = Model { rulebook: drawn.rulebook() }
  steps = steps_of(lives, model.rulebook) + more.map(step => (PaymentId.p, step))
  rows = log_steps(edit model, steps)
  policy = policy_of(model.rulebook)
  var settled: Split? = none
  for today in 1..=model.today {
    statement = statement_of(rows, policy, today)
    split = statement.accounts[0].payment.disputes["a"].split
    expect settled is none or settled == split

    lines = report.render(statement).lines().map(line => Text(line))
    below = (lines.find_where(line => line.starts_with("  Dispute a")) else panic("it's shown")) + 1
    at = if lines[below].starts_with("    Disputed") { below + 1 } else { below }
    has_window = lines.get(at + 1) is some(line) and line.starts_with("    Not final")
    if lines[at].starts_with("    Over") and not has_window { settled = split }
  }
}

// Random steps alone seldom leave a payment with no flag or mark, so these mostly open and end.
type FewSteps = List<Step> where it.size <= 2
data Story { history: History, more: FewSteps }

test "a shorter report is the full one without its finished payments, whatever the two dates" (
  drawn: DrawnPolicy,
  stories: [Story; 3],
  pause: Wait,
) {
  var model = Model { rulebook: drawn.rulebook() }, rows = List<Row>()
  first = model.rulebook.keys()[0]
  for at, story in stories {
    steps = opened(PaymentId.all[at], first, story.history.steps + story.more)
    rows += log_steps(edit model, steps)
  }

  policy = policy_of(model.rulebook)
  for today in [1 + Sim.below(model.today), model.today + 4 * pause] {
    statement = statement_of(rows, policy, today)
    full = report.render(statement)
    for since in 1..=today + 1 {
      expect report.render(statement, day(since)) == shortened(full, since)
    }
  }
}
