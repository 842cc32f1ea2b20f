// Compares the library with the model, from CSV to report, on generated logs.
import sim
import /src/policy { Policy }
import /src/samples { Slip, sample_policy }
import ./expected { expect_same }
import ./generators { History, Lives, opened, play, steps_of }
import ./model { Award, Cents, Id, Model, PaymentId, Step, Wait }
import ./rows { Row, log_steps }
import ./rulebook {
  DrawnPolicy, Round, Rulebook, Rules, Stage, example_rulebook, inquiry, policy_of,
}

fn follow(policy: Policy, rulebook: Rulebook, steps: [(PaymentId, Step)]) {
  var model = Model { rulebook }, rows = List<Row>()
  for step in steps {
    rows += log_steps(edit model, [step])
    expect_same(model, policy, rows)
  }
}

test "the statement matches the model after every step" (first: Round, steps: List<Step>) {
  follow(sample_policy(), example_rulebook(), opened(:p, first, steps))
}

test "it matches under any policy" (drawn: DrawnPolicy, first: Round, steps: List<Step>) {
  follow(policy_of(drawn.rulebook()), drawn.rulebook(), opened(:p, first, steps))
}

test "it matches for several payments whose disputes have the same names" (
  drawn: DrawnPolicy,
  first: Round,
  steps: List<(PaymentId, Step)>,
) {
  opening = opened(:q, first) + opened(:p, first)
  follow(policy_of(drawn.rulebook()), drawn.rulebook(), opening + steps)
}

type Mistake = Slip where it is not :faultless

test "it matches on any day, however the rows of different days and unreadable ones are mixed" (
  drawn: DrawnPolicy,
  first: Round,
  steps: List<(PaymentId, Step)>,
  garbled: List<(Wait, PaymentId, Step, Mistake)>,
) {
  var model = Model { rulebook: drawn.rulebook() }, rows = List<Row>(), evenings = List<Model>()
  for (payment, step) in opened(:q, first, [:wait(1)]) + opened(:p, first) + steps {
    if step is :wait(days) and days > 0 { evenings.push(model) }
    [row] = log_steps(edit model, [(payment, step)]) else continue

    // A row may go anywhere below the last one of its own day.
    highest = (rows.find_last_where(other => other.day == row.day) else -1) + 1
    rows.insert(highest + Sim.below(rows.size + 1 - highest), row)
  }

  for (number, payment, step, slip) in garbled {
    if step is :wait(_) { continue }
    rows.insert(Sim.below(rows.size + 1), Row {
      day: number,
      payment,
      step,
      is_refused: true,
      slip,
    })
  }

  policy = policy_of(model.rulebook)
  for evening in evenings + [model] { expect_same(evening, policy, rows) }
}

// These allow two of each thing that tells notices apart, so that many differ in one or in none.
type OpenedPayment = PaymentId where it is not :r
type EarlyRound = Round where it.stage is :inquiry | :chargeback
type NearCents = Int where 11 <= it <= 12
type ShortWait = Int where 0 <= it <= 1

test "it matches when many notices are alike" (
  history: History,
  notices: List<(ShortWait, OpenedPayment, Id, EarlyRound, NearCents?)>,
) {
  var steps = opened(:q, inquiry) + opened(:p, inquiry, history.steps)
  for (days, payment, id, round, demand) in notices {
    steps.push((payment, :wait(days)))
    steps.push((payment, :act(id, :notice(round, demand))))
  }

  follow(sample_policy(), example_rulebook(), steps)
}

test "it matches when rulings come after any ending" (
  withdrawn: Cents?,
  history: History,
  rulings: List<(Award, Cents?)>,
) {
  var steps = copy history.steps
  if withdrawn is some(cents) { steps.insert(0, :act(:a, :withdraw(cents))) }
  for (award, refund) in rulings {
    steps.push(:act(:a, :rule(award)))
    if refund is some(cents) { steps.push(:refund(cents)) }
  }

  follow(sample_policy(), example_rulebook(), opened(:p, inquiry, steps))
}

test "it matches when a dispute ends and comes back, again and again" (
  drawn: DrawnPolicy,
  lives: Lives,
) {
  follow(policy_of(drawn.rulebook()), drawn.rulebook(), steps_of(lives, drawn.rulebook()))
}

// Those lives seldom have a notice soon after an appeal, so here every ruling is appealed.
type ShortDays = Int where 0 <= it <= 6
data Hearing { reopen_days: ShortDays?, award: Award, pause: ShortDays, demands: FewDemands }
type FewDemands = List<(ShortWait, Cents?)> where it.size <= 3

test "it matches when notices follow the appeals of several rulings" (hearings: [Hearing; 3]) {
  var rulebook = example_rulebook()
  for at, hearing in hearings {
    edit rules = rulebook[Round { reason: :fraud, stage: Stage.all[at] }]
    rules = Rules { ..rules, reopen_days: hearing.reopen_days, appeal_days: 6 }
  }

  var model = Model { rulebook }, steps = List<(PaymentId, Step)>()
  play(edit model, edit steps, [:pay(20), :act(:a, :notice(rulebook.keys()[0], 12))])
  for at, hearing in hearings {
    open = model.purchases[:p].cases[:a].count(:open)
    ruling: Step = :act(:a, :rule(hearing.award % max(open, 1)))
    next = Round { reason: :fraud, stage: Stage.all[at + 1] }
    play(edit model, edit steps, [ruling, :wait(hearing.pause), :act(:a, :appeal(next.stage))])
    for (days, demand) in hearing.demands {
      play(edit model, edit steps, [:wait(days), :act(:a, :notice(next, demand))])
    }
  }

  follow(policy_of(rulebook), rulebook, steps)
}
