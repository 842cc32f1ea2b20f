// Records entries one at a time, and refuses those that contradict the policy or an earlier one.
part of rounds

// What the accepted entries have left. `notices` has the line of each notice among them.
data Ledger { payments: Map<Text, Payment> = Map(), notices: Map<Notice, Int> = Map() }

type BadPayment = repeated(Text) | unknown(Text)

BadPayment is Shown {
  fn text(self) -> Text {
    match self {
      :repeated(id) => "the payment {id} is already in the log"
      :unknown(id) => "no earlier entry records the payment {id}"
    }
  }
}

fn Ledger.record(edit self, policy: Policy, entry: Entry) {
  from entry

  spec before = (old @payments).get(entry.payment)

  claim succeeds == (old self).accepts(policy, entry)
  claim if succeeds {
    @payments.get(entry.payment) is some(after) and is_recorded(entry, policy, before, after)
  } else {
    identical(self, old self)
  }

  claim every other: Text {
    other == entry.payment or identical(@payments.get(other), (old @payments).get(other))
  }

  // An appeal keeps the dispute's reason, and moves it to the stage that's named.
  claim if succeeds and entry.event is :appeal(id, stage) {
    before?.disputes.get(id) is some(ended)
      and @payments.get(entry.payment)?.disputes.get(id) is some(appealed)
      and appealed.terms.reason == ended.terms.reason
      and appealed.terms.stage == stage
  }

  // A notice is remembered once it's accepted, and no other is added or forgotten.
  claim every notice: Notice {
    @notices.get(notice)
      == if succeeds and entry.notice() == notice {
        some(entry.line)
      } else {
        (old @notices).get(notice)
      }
  }

  if entry.event is :payment(amount) and not @payments.has(entry.payment) {
    @payments[entry.payment] = Payment.new(amount)
    return
  }

  // A copy of a notice could start a turn that the merchant doesn't know of.
  given = entry.notice()
  if given is some(notice) and @notices.get(notice) is some(line) { fail RepeatedNotice { line } }

  edit payment = @payments.get(entry.payment) else fail BadPayment.unknown(entry.payment)
  match entry.event {
    :payment(_) => fail BadPayment.repeated(entry.payment)
    :refund(amount) => payment.refund(amount)
    :notice(id, stage, reason, demand) =>
      payment.apply(id, entry.date, :notice(policy.terms(reason, stage), demand))
    :appeal(id, stage) =>
      payment.apply(id, entry.date, :appeal(policy.terms(payment.reason_of(id), stage)))
    :submission(id, documents) => payment.apply(id, entry.date, :submission(copy documents))
    :concession(id, amount) => payment.apply(id, entry.date, :concession(amount))
    :withdrawal(id, amount) => payment.apply(id, entry.date, :withdrawal(amount))
    :ruling(id, awarded) => payment.apply(id, entry.date, :ruling(awarded))
  }

  if given is some(notice) { @notices.put(notice, entry.line) }
}

// All that tells one notice from another.
data Notice { date: Date, payment: Str, dispute: Str, stage: Str, reason: Str, demand: Amount? }

fn Entry.notice(self) -> Notice? {
  :notice(dispute, stage, reason, demand) = @event else return none
  Notice { date: @date, payment: @payment, dispute, stage, reason, demand }
}

// Two notices count as one only if nothing but their lines differs.
pub proof fn only_copies_match(first: Entry, second: Entry) {
  require first.event is :notice(_, _, _, _)

  claim (first.notice() == second.notice()) == (first == Entry { ..second, line: first.line })
}

data RepeatedNotice { line: Int }

RepeatedNotice is Shown {
  fn text(self) -> Text { "the notice repeats line {@line}" }
}

// --- The terms that the claims use, which are kept apart from the code on purpose ---

// Returns the dispute that an event names and its move, if it has one that the policy knows.
spec fn move_of(event: Event, policy: Policy, payment: Payment) -> (Text, Move)? {
  match event {
    :payment(_) | :refund(_) => none
    :notice(id, stage, reason, demand) => if policy.terms(reason, stage) returns terms {
      (id, :notice(terms, demand))
    } else {
      none
    }
    :appeal(id, stage) => {
      dispute = payment.disputes.get(id) else return none
      if policy.terms(dispute.terms.reason, stage) returns terms {
        (id, :appeal(terms))
      } else {
        none
      }
    }
    :submission(id, documents) => (id, :submission(documents))
    :concession(id, amount) => (id, :concession(amount))
    :withdrawal(id, amount) => (id, :withdrawal(amount))
    :ruling(id, awarded) => (id, :ruling(awarded))
  }
}

// Says whether an entry makes sense. `before` is its payment, if that's been recorded.
spec fn is_valid(entry: Entry, policy: Policy, before: Payment?) -> Bool {
  payment = before else return entry.event is :payment(_)
  if entry.event is :refund(amount) { return payment.refunded + amount <= payment.paid }
  move_of(entry.event, policy, payment) is some((id, move))
    and payment.accepts(id, entry.date, move)
}

// Says that an entry has had its effect on its payment, and no other effect.
spec fn is_recorded(entry: Entry, policy: Policy, before: Payment?, after: Payment) -> Bool {
  if entry.event is :payment(amount) {
    return after.paid == amount and after.refunded == 0 and after.disputes.is_empty()
  }

  payment = before else return false
  if entry.event is :refund(amount) {
    return after.paid == payment.paid
      and after.refunded == payment.refunded + amount
      and identical(after.disputes, payment.disputes)
  }

  (id, move) = move_of(entry.event, policy, payment) else return false
  has_moved(payment, after, id, entry.date, move)
}

spec fn Ledger.accepts(self, policy: Policy, entry: Entry) -> Bool {
  is_repeat = entry.notice() is some(notice) and @notices.has(notice)
  not is_repeat and is_valid(entry, policy, @payments.get(entry.payment))
}

// Returns what `record` would leave, or none if it refuses. It's for claims, which can't edit.
fn Ledger.after_entry(self, policy: Policy, entry: Entry) -> Ledger? {
  var recorded = copy self
  recorded.record(policy, entry) catch _ { return none }
  recorded
}

// Returns what the entries up to `today` leave, if they're recorded one after another.
spec fn ledger_after(log: [Entry], policy: Policy, today: Date) -> Ledger {
  entry = log.last() else return Ledger {}
  before = ledger_after(log[..log.size - 1], policy, today)
  if entry.date > today { before } else { before.after_entry(policy, entry) else before }
}

// Returns the entries up to `today` that make no sense after those before them.
spec fn invalid_entries(log: [Entry], policy: Policy, today: Date) -> [Entry] {
  entry = log.last() else return []
  earlier = log[..log.size - 1]
  before = ledger_after(earlier, policy, today)
  is_invalid = entry.date <= today and not before.accepts(policy, entry)
  invalid_entries(earlier, policy, today) + if is_invalid { [entry] } else { [] }
}
