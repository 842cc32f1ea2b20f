// Makes the runs of steps that random ones alone seldom reach.
import ./model { Action, Award, Case, Cents, Model, PaymentId, Step, Wait }
import ./rulebook { Document, Reason, Round, Rulebook, Stage }

// Returns steps that pay 20 cents, dispute 12 of them, and then go on with the same payment.
pub fn opened(payment: PaymentId, first: Round, rest: [Step] = []) -> List<(PaymentId, Step)> {
  ([Step.pay(20), :act(:a, :notice(first, 12))] + rest).map(step => (payment, step))
}

// Leaves a dispute over 12 cents open, or ends it. Random steps alone seldom win one in full.
pub table History | steps: List<Step> {
  open            | []
  merchant_missed | [:wait(8)]
  issuer_missed   | [:act(:a, :submit([:receipt])), :wait(15)]
  conceded        | [:act(:a, :concede(12))]
  withdrawn       | [:act(:a, :withdraw(12))]
  ruled           | [:act(:a, :rule(12))]
}

// Random steps alone seldom end a dispute and then use a window, so these lives do little else.
pub type End = lapse | answer_and_lapse | concede | withdraw | rule(Award)
pub type Return = notice(Reason, Cents?) | appeal
pub data Life { before: Step?, end: End, after: Step?, pause: Wait, back: Return }
pub type Lives = List<Life> where it.size <= 4

// Returns the step that's next for the dispute `a`, if it's to end in this way.
fn Case.step_toward(self, end: End) -> Step {
  all_open = Cents.of(min(@count(:open), 12)) else panic("a cent is open")
  match end {
    :concede => :act(:a, :concede(all_open))
    :withdraw => :act(:a, :withdraw(all_open))
    :rule(cents) => :act(:a, :rule(min(cents, all_open)))
    :answer_and_lapse if @party is :merchant => :act(:a, :submit(Document.all))
    else => if @party is :network { :act(:a, :rule(1)) } else { :wait(1) }
  }
}

// Returns steps that end a dispute and try to bring it back at the next stage, again and again.
pub fn steps_of(lives: Lives, rulebook: Rulebook) -> List<(PaymentId, Step)> {
  var model = Model { rulebook }, steps = List<(PaymentId, Step)>()
  first = rulebook.keys()[0]
  play(edit model, edit steps, [:pay(20), :refund(9), :act(:a, :notice(first, 12))])
  for life in lives {
    if life.before is some(step) { play(edit model, edit steps, [step]) }
    while model.purchases[:p].cases[:a].count(:open) > 0 {
      play(edit model, edit steps, [model.purchases[:p].cases[:a].step_toward(life.end)])
    }

    if life.after is some(step) { play(edit model, edit steps, [step]) }
    stage = Stage.all.get(Int(model.purchases[:p].cases[:a].round.stage) + 1) else :arbitration
    back: Action = match life.back {
      :notice(reason, demand) => :notice(Round { reason, stage }, demand)
      :appeal => :appeal(stage)
    }

    play(edit model, edit steps, [:wait(life.pause), :act(:a, back)])
  }

  steps
}

// Has the model take more steps of the payment `p`, and adds them to `steps`.
pub fn play(edit model: Model, edit steps: List<(PaymentId, Step)>, more: [Step]) {
  for step in more {
    _ = model.step(:p, step)
    steps.push((:p, step))
  }
}
