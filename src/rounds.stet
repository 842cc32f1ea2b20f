// The library's entry point. It replays a log under a policy, and says where each payment stands.
part attention, finality

import time { Date }
import ./dispute { Dispute, Move, has_only_waited, is_current_on, stays_final }
import ./ending { date_of }
import ./payment { Payment, PaymentError, Totals, has_aged, has_moved }
import ./policy { NoTerms, Policy }
import ./split { Amount, Portion, Split }

// `line` is any number by which the caller knows the entry.
pub data Entry { line: Int, date: Date, payment: Text, event: Event }

pub type Event =
  | payment(Amount)
  | refund(Amount)
  | notice(dispute: Text, stage: Text, reason: Text, demand: Amount?)
  | appeal(dispute: Text, stage: Text)
  | submission(dispute: Text, documents: List<Text>)
  | concession(dispute: Text, amount: Amount)
  | withdrawal(dispute: Text, amount: Amount)
  | ruling(dispute: Text, awarded: Portion)

pub data Statement {
  date: Date,
  // The payments that have been disputed, oldest first.
  accounts: List<Account>,
  // The entries that contradict the policy or an earlier entry, and so had no effect.
  refused: List<Refusal>,
  // The lines of the entries that are dated after the statement.
  later_lines: List<Int>,
  // Every document that the policy accepts, for any reason and at any stage.
  known_documents: Set<Text>,
}

pub data Account { id: Text, payment: Payment, totals: Totals }

// `named` is what the row names, whether or not that exists. It's none if there's no telling.
pub data Refusal { line: Int, message: Text, named: Place? = none }

// A payment, or one of its disputes.
pub data Place { payment: Text, dispute: Text? = none }

fn Entry.place(self) -> Place {
  match @event {
    :payment(_) | :refund(_) => Place { payment: @payment }
    :notice(id, _, _, _)
      | :appeal(id, _)
      | :submission(id, _)
      | :concession(id, _)
      | :withdrawal(id, _)
      | :ruling(id, _) => Place { payment: @payment, dispute: id }
  }
}

spec fn Statement.leaves_out(self, line: Int) -> Bool {
  @later_lines.has(line) or @refused.any(refusal => refusal.line == line)
}

spec fn has_dispute(accounts: [Account], payment: Str, dispute: Str) -> Bool {
  accounts.any(account => account.id == payment and account.payment.disputes.has(dispute))
}

// Says that a refusal casts doubt on `place`: the dispute that it names, if the statement has that,
// and otherwise the payment.
spec fn Statement.is_doubted(self, place: Place, refusal: Refusal) -> Bool {
  named = refusal.named else return false
  is_dispute_shown = named.dispute is some(id) and has_dispute(@accounts, named.payment, id)
  @accounts.any(account => account.id == named.payment)
    and place.payment == named.payment
    and place.dispute == if is_dispute_shown { named.dispute } else { none }
}

spec fn Statement.doubting_lines(self, place: Place, refused: [Refusal]) -> [Int] {
  refused.filter(refusal => @is_doubted(place, refusal)).map(refusal => refusal.line)
}

// Returns the payments and disputes that may be wrong, each with the refused lines that name it.
pub fn Statement.marks(self) -> Map<Place, List<Int>> {
  // Each refusal is marked once where it casts doubt, and nowhere else.
  claim every place: Place {
    is_permutation(result.get(place) else [], @doubting_lines(place, @refused))
  }

  claim every _, lines in result { lines.is_sorted() }

  if @refused.is_empty() { return Map() }  // This saves listing every dispute.
  shown = places_in(@accounts)
  var marks = Map<Place, List<Int>>()
  for done, refusal in @refused {
    invariant every key: Place {
      (marks.get(key) else []) == @doubting_lines(key, @refused[..done])
    }

    named = refusal.named else continue
    place = if shown.has(named) { named } else { Place { payment: named.payment } }
    if shown.has(place) { marks.get_or_insert(place, []).push(refusal.line) }
  }

  for _, edit lines in marks { lines.sort() }
  marks
}

spec fn Account.shows(self, place: Place) -> Bool {
  @id == place.payment and if place.dispute is some(id) { @payment.disputes.has(id) } else { true }
}

fn places_in(accounts: [Account]) -> Set<Place> {
  claim every place: Place {
    result.has(place) == accounts.any(account => account.shows(place))
  }

  var places = Set<Place>()
  for done, account in accounts {
    invariant every place: Place {
      places.has(place) == accounts[..done].any(one => one.shows(place))
    }

    places.put(Place { payment: account.id })
    places.extend(account.payment.disputes.keys()
      .map(id => Place { payment: account.id, dispute: id }))
  }

  places
}

// Returns the documents in a dispute's file that can never meet anything, in the file's order.
pub fn Statement.unknown_documents(self, dispute: Dispute) -> List<Text> {
  claim every document: Text {
    result.has(document) == (dispute.documents.has(document) and not @known_documents.has(document))
  }

  dispute.documents.filter(document => not @known_documents.has(document)).into_list()
}

pub data TotalTooLarge { payment: Text }

pub TotalTooLarge is Shown {
  fn text(self) -> Text {
    "the disputes of {@payment} total more cents than can be counted"
  }
}

type BadPayment = repeated(Text) | unknown(Text)

BadPayment is Shown {
  fn text(self) -> Text {
    match self {
      :repeated(id) => "the payment {id} is already in the log"
      :unknown(id) => "no earlier entry records the payment {id}"
    }
  }
}

// All that tells one notice from another.
data Notice { date: Date, payment: Str, dispute: Str, stage: Str, reason: Str, demand: Amount? }

fn Entry.notice(self) -> Notice? {
  :notice(dispute, stage, reason, demand) = @event else return none
  Notice { date: @date, payment: @payment, dispute, stage, reason, demand }
}

// Two notices count as one only if nothing but their lines differs.
pub proof fn only_copies_match(first: Entry, second: Entry) {
  require first.event is :notice(_, _, _, _)

  claim (first.notice() == second.notice()) == (first == Entry { ..second, line: first.line })
}

data RepeatedNotice { line: Int }

RepeatedNotice is Shown {
  fn text(self) -> Text { "the notice repeats line {@line}" }
}

// What the accepted entries have left. `notices` has the line of each notice among them.
data Ledger { payments: Map<Text, Payment> = Map(), notices: Map<Notice, Int> = Map() }

// Applies the entries by date, and those of one day in the order given. One bad entry doesn't stop
// the rest, since it would hide every other dispute's deadline, so look at the result's `refused`.
pub fn replay(policy: Policy, entries: [Entry], today: Date) -> Statement {
  spec log = date_order(entries).map(at => entries[at])

  // Each entry is applied once and in its turn, unless it's listed as later or as refused.
  claim if succeeds {
    result.later_lines == log.filter(entry => entry.date > today).map(entry => entry.line)
      and are_refusals_of(result.refused, invalid_entries(log, policy, today))
      and are_accounts_of(result.accounts, ledger_after(log, policy, today).payments, today)
  }

  // The merchant hears of every notice, however the log is ordered.
  claim if succeeds {
    every entry in entries {
      if entry.event is :notice(id, _, _, _) {
        result.leaves_out(entry.line) or has_dispute(result.accounts, entry.payment, id)
      }
    }
  }

  // No notice counts twice. Below one that's accepted, every copy is refused.
  claim if succeeds {
    every place, entry in log {
      every original in log[..place] {
        if entry.notice() is some(notice) and original.notice() == notice {
          result.leaves_out(original.line)
            or result.refused.any(refusal => refusal.line == entry.line)
        }
      }
    }
  }

  // No bad entry costs the merchant the statement. Only a total that can't be counted does.
  claim if fails {
    any _, payment in ledger_after(log, policy, today).payments { payment.is_too_large() }
  }

  // Nobody is told to move by a day that has passed.
  claim if succeeds {
    result.date == today and every account in result.accounts { account.is_current(today) }
  }

  // An account's portions and flags are those of its payment as it stands.
  claim if succeeds {
    every account in result.accounts { account.totals == account.payment.totals() }
  }

  claim if succeeds {
    every document: Text {
      result.known_documents.has(document) == policy.accepts(document)
    }
  }

  order = date_order(entries)
  var ledger = Ledger {}, refused = List<Refusal>(), later_lines = List<Int>()
  for done, at in order {
    invariant identical(ledger, ledger_after(log[..done], policy, today))
    invariant are_refusals_of(refused, invalid_entries(log[..done], policy, today))
    invariant later_lines
      == log[..done].filter(entry => entry.date > today).map(entry => entry.line)
    invariant every seen in order[..done] {
      if entries[seen].event is :notice(id, _, _, _) {
        later_lines.has(entries[seen].line)
          or refused.any(refusal => refusal.line == entries[seen].line)
          or (ledger.payments.get(entries[seen].payment) is some(payment)
            and payment.disputes.has(id))
      }
    }

    invariant every seen in log[..done] {
      if seen.notice() is some(notice) {
        later_lines.has(seen.line)
          or refused.any(refusal => refusal.line == seen.line)
          or (seen.date <= today and ledger.notices.has(notice))
      }
    }

    invariant every place, seen in log[..done] {
      every original in log[..place] {
        if seen.notice() is some(notice) and original.notice() == notice {
          later_lines.has(original.line)
            or refused.any(refusal => refusal.line == original.line)
            or refused.any(refusal => refusal.line == seen.line)
        }
      }
    }

    entry = entries[at]
    if entry.date > today {
      later_lines.push(entry.line)
      continue
    }

    ledger.record(policy, entry) catch problem {
      refused.push(Refusal { line: entry.line, message: "{problem}", named: entry.place() })
    }
  }

  prove every at in 0..entries.size { order.has(at) }
  Ledger { payments, .. } = take ledger  // This frees the notices before the accounts grow.
  spec recorded = payments
  accounts = accounts_on(today, payments)
  proof has_each_dispute(accounts, recorded, today)
  Statement { date: today, accounts, refused, later_lines, known_documents: policy.documents() }
}

// Returns the entries' positions in the order that they apply, which saves a copy of the whole log.
fn date_order(entries: [Entry]) -> List<Int> {
  claim is_permutation(result, range_list(0, entries.size))
  claim every at in result { 0 <= at < entries.size }
  claim every place, later in result {
    every earlier in result[..place] {
      entries[earlier].date < entries[later].date
        or (entries[earlier].date == entries[later].date and earlier < later)
    }
  }

  var order = List.filled_by(entries.size, at => at)
  order.sort_by_int(at => entries[at].date.day_number())
  order
}

// Returns the dispute that an event names and its move, if it has one that the policy knows.
spec fn move_of(event: Event, policy: Policy, payment: Payment) -> (Text, Move)? {
  match event {
    :payment(_) | :refund(_) => none
    :notice(id, stage, reason, demand) => if policy.terms(reason, stage) returns terms {
      (id, :notice(terms, demand))
    } else {
      none
    }
    :appeal(id, stage) => {
      dispute = payment.disputes.get(id) else return none
      if policy.terms(dispute.terms.reason, stage) returns terms {
        (id, :appeal(terms))
      } else {
        none
      }
    }
    :submission(id, documents) => (id, :submission(documents))
    :concession(id, amount) => (id, :concession(amount))
    :withdrawal(id, amount) => (id, :withdrawal(amount))
    :ruling(id, awarded) => (id, :ruling(awarded))
  }
}

// Says whether an entry makes sense. `before` is its payment, if that's been recorded.
spec fn is_valid(entry: Entry, policy: Policy, before: Payment?) -> Bool {
  payment = before else return entry.event is :payment(_)
  if entry.event is :refund(amount) { return payment.refunded + amount <= payment.paid }
  move_of(entry.event, policy, payment) is some((id, move))
    and payment.accepts(id, entry.date, move)
}

// Says that an entry has had its effect on its payment, and no other effect.
spec fn is_recorded(entry: Entry, policy: Policy, before: Payment?, after: Payment) -> Bool {
  if entry.event is :payment(amount) {
    return after.paid == amount and after.refunded == 0 and after.disputes.is_empty()
  }

  payment = before else return false
  if entry.event is :refund(amount) {
    return after.paid == payment.paid
      and after.refunded == payment.refunded + amount
      and identical(after.disputes, payment.disputes)
  }

  (id, move) = move_of(entry.event, policy, payment) else return false
  has_moved(payment, after, id, entry.date, move)
}

spec fn Ledger.accepts(self, policy: Policy, entry: Entry) -> Bool {
  is_repeat = entry.notice() is some(notice) and @notices.has(notice)
  not is_repeat and is_valid(entry, policy, @payments.get(entry.payment))
}

fn Ledger.record(edit self, policy: Policy, entry: Entry) {
  from entry

  spec before = (old @payments).get(entry.payment)

  claim succeeds == (old self).accepts(policy, entry)
  claim if succeeds {
    @payments.get(entry.payment) is some(after) and is_recorded(entry, policy, before, after)
  } else {
    identical(self, old self)
  }

  claim every other: Text {
    other == entry.payment or identical(@payments.get(other), (old @payments).get(other))
  }

  // An appeal keeps the dispute's reason, and moves it to the stage that's named.
  claim if succeeds and entry.event is :appeal(id, stage) {
    before?.disputes.get(id) is some(ended)
      and @payments.get(entry.payment)?.disputes.get(id) is some(appealed)
      and appealed.terms.reason == ended.terms.reason
      and appealed.terms.stage == stage
  }

  // A notice is remembered once it's accepted, and no other is added or forgotten.
  claim every notice: Notice {
    @notices.get(notice)
      == if succeeds and entry.notice() == notice {
        some(entry.line)
      } else {
        (old @notices).get(notice)
      }
  }

  if entry.event is :payment(amount) and not @payments.has(entry.payment) {
    @payments[entry.payment] = Payment.new(amount)
    return
  }

  // A copy of a notice could start a turn that the merchant doesn't know of.
  given = entry.notice()
  if given is some(notice) and @notices.get(notice) is some(line) { fail RepeatedNotice { line } }

  edit payment = @payments.get(entry.payment) else fail BadPayment.unknown(entry.payment)
  match entry.event {
    :payment(_) => fail BadPayment.repeated(entry.payment)
    :refund(amount) => payment.refund(amount)
    :notice(id, stage, reason, demand) =>
      payment.apply(id, entry.date, :notice(policy.terms(reason, stage), demand))
    :appeal(id, stage) =>
      payment.apply(id, entry.date, :appeal(policy.terms(payment.reason_of(id), stage)))
    :submission(id, documents) => payment.apply(id, entry.date, :submission(copy documents))
    :concession(id, amount) => payment.apply(id, entry.date, :concession(amount))
    :withdrawal(id, amount) => payment.apply(id, entry.date, :withdrawal(amount))
    :ruling(id, awarded) => payment.apply(id, entry.date, :ruling(awarded))
  }

  if given is some(notice) { @notices.put(notice, entry.line) }
}

// Returns what `record` would leave, or none if it refuses. It's for claims, which can't edit.
fn Ledger.after_entry(self, policy: Policy, entry: Entry) -> Ledger? {
  var recorded = copy self
  recorded.record(policy, entry) catch _ { return none }
  recorded
}

// Returns what the entries up to `today` leave, if they're recorded one after another.
spec fn ledger_after(log: [Entry], policy: Policy, today: Date) -> Ledger {
  entry = log.last() else return Ledger {}
  before = ledger_after(log[..log.size - 1], policy, today)
  if entry.date > today { before } else { before.after_entry(policy, entry) else before }
}

// Returns the entries up to `today` that make no sense after those before them.
spec fn invalid_entries(log: [Entry], policy: Policy, today: Date) -> [Entry] {
  entry = log.last() else return []
  earlier = log[..log.size - 1]
  before = ledger_after(earlier, policy, today)
  is_invalid = entry.date <= today and not before.accepts(policy, entry)
  invalid_entries(earlier, policy, today) + if is_invalid { [entry] } else { [] }
}

spec fn are_refusals_of(refused: [Refusal], entries: [Entry]) -> Bool {
  refused.map(refusal => refusal.line) == entries.map(entry => entry.line)
    and refused.map(refusal => refusal.named) == entries.map(entry => some(entry.place()))
}

spec fn Account.is_current(self, today: Date) -> Bool {
  every _, dispute in @payment.disputes { is_current_on(dispute.turn, today) }
}

// Says that an account shows one of the disputed payments, as it stands `today`.
spec fn is_account_in(account: Account, payments: Map<Text, Payment>, today: Date) -> Bool {
  payments.get(account.id) is some(payment)
    and not payment.disputes.is_empty()
    and has_aged(payment, account.payment, today)
}

// Says that each disputed payment has one account, and that there are no others.
spec fn are_accounts_of(accounts: [Account], payments: Map<Text, Payment>, today: Date) -> Bool {
  has_each = every id, payment in payments {
    payment.disputes.is_empty() or accounts.count(account => account.id == id) == 1
  }

  has_each and every account in accounts { is_account_in(account, payments, today) }
}

proof fn has_each_dispute(accounts: [Account], payments: Map<Text, Payment>, today: Date) {
  require are_accounts_of(accounts, payments, today)

  claim every payment_id, payment in payments {
    every id, _ in payment.disputes { has_dispute(accounts, payment_id, id) }
  }
}

fn accounts_on(today: Date, take payments: Map<Text, Payment>) -> List<Account> {
  claim if fails {
    any _, payment in old payments { payment.is_too_large() }
  }

  claim if succeeds { are_accounts_of(result, old payments, today) }
  claim if succeeds { result.all(account => account.is_current(today)) }
  claim if succeeds {
    every account in result { account.totals == account.payment.totals() }
  }

  var accounts = List<Account>()
  for id, edit payment in payments {
    invariant every key, given in old payments {
      accounts.count(account => account.id == key)
        == Int(not _rest.has(key) and not given.disputes.is_empty())
    }

    if payment.disputes.is_empty() { continue }
    spec before = payment
    prove identical((old payments).get(id), some(before))
    payment.wait_until(today)
    totals = payment.totals() else fail TotalTooLarge { payment: id }
    accounts.push(Account { id, payment, totals })
  }

  accounts
}
