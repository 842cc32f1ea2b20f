// Proves that a dispute which a statement shows as over, with no window, is final.
part of rounds

// Whatever the log holds after `today`, every later statement has the same portions for it.
pub proof fn no_window_means_final(
  policy: Policy,
  entries: [Entry],
  today: Date,
  later: Date,
  account: Account,
  id: Text,
  shown: Dispute,
) {
  require today <= later
  require replay(policy, entries, today) returns first
    and first.accounts.any(one => identical(one, account))
  require identical(account.payment.disputes.get(id), some(shown))
  require shown.turn is :over(_), shown.windows(today).is_empty()

  claim if replay(policy, entries, later) returns second {
    has_split(second.accounts, account.id, id, shown.split)
  }

  log = date_order(entries).map(at => entries[at])
  before = ledger_after(log, policy, today)
  after = ledger_after(log, policy, later)
  prove is_account_in(account, before.payments, today)
  prove before.dispute(account.id, id) is some(recorded)
    and has_only_waited(recorded, shown, today)
    and recorded.is_final_on(today)
  log_keeps_final(log, policy, today, later, account.id, id)
  if replay(policy, entries, later) returns second
      and after.dispute(account.id, id) is some(moved) {
    shows_final(second.accounts, after, today, later, account.id, id, moved, shown.split)
  }
}

spec fn has_split(accounts: [Account], payment: Str, id: Str, split: Split) -> Bool {
  accounts.any(one => one.id == payment and one.payment.disputes.get(id)?.split == split)
}

spec fn Ledger.dispute(self, payment: Str, id: Str) -> Dispute? {
  @payments.get(payment)?.disputes.get(id)
}

proof fn shows_final(
  accounts: [Account],
  ledger: Ledger,
  today: Date,
  later: Date,
  payment: Text,
  id: Text,
  dispute: Dispute,
  split: Split,
) {
  require today <= later, are_accounts_of(accounts, ledger.payments, later)
  require identical(ledger.dispute(payment, id), some(dispute)), dispute.is_final_on(today)
  require split.won == dispute.won_by(today), split.lost == dispute.lost_by(today)
  require split.conceded == dispute.split.conceded, split.disputed == dispute.split.disputed

  claim has_split(accounts, payment, id, split)
}

// Says that a dispute which is final in `first` on `date` is the same in `second`.
spec fn keeps_final(first: Ledger, second: Ledger, date: Date, payment: Str, id: Str) -> Bool {
  before = first.dispute(payment, id) else return true
  not before.is_final_on(date)
    or (second.dispute(payment, id) is some(after) and stays_final(before, after, date))
}

proof fn entry_keeps_final(
  ledger: Ledger,
  policy: Policy,
  entry: Entry,
  today: Date,
  payment: Text,
  id: Text,
) {
  require today < entry.date

  claim keeps_final(ledger, ledger.after_entry(policy, entry) else ledger, today, payment, id)
}

proof fn log_keeps_final(
  log: [Entry],
  policy: Policy,
  today: Date,
  later: Date,
  payment: Text,
  id: Text,
) {
  require today <= later
  require every at, entry in log {
    every earlier in log[..at] { earlier.date <= entry.date }
  }

  spec first = ledger_after(log, policy, today)
  spec second = ledger_after(log, policy, later)

  claim if log.all(entry => entry.date <= today) { identical(first, second) }
  claim keeps_final(first, second, today, payment, id)

  last = log.last() else return
  rest = log[..log.size - 1]
  log_keeps_final(rest, policy, today, later, payment, id)
  if last.date > today {
    entry_keeps_final(ledger_after(rest, policy, later), policy, last, today, payment, id)
  }
}
