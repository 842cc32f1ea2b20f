// Turns the ledger's payments into a statement's accounts, as they stand on its date.
part of rounds

pub data TotalTooLarge { payment: Text }

pub TotalTooLarge is Shown {
  fn text(self) -> Text {
    "the disputes of {@payment} total more cents than can be counted"
  }
}

fn accounts_on(today: Date, take payments: Map<Text, Payment>) -> List<Account> {
  claim if fails {
    any _, payment in old payments { payment.is_too_large() }
  }

  claim if succeeds { are_accounts_of(result, old payments, today) }
  claim if succeeds { result.all(account => account.is_current(today)) }
  claim if succeeds {
    every account in result { account.totals == account.payment.totals() }
  }

  var accounts = List<Account>()
  for id, edit payment in payments {
    invariant every key, given in old payments {
      accounts.count(account => account.id == key)
        == Int(not _rest.has(key) and not given.disputes.is_empty())
    }

    if payment.disputes.is_empty() { continue }
    spec before = payment
    prove identical((old payments).get(id), some(before))
    payment.wait_until(today)
    totals = payment.totals() else fail TotalTooLarge { payment: id }
    accounts.push(Account { id, payment, totals })
  }

  accounts
}

spec fn Account.is_current(self, today: Date) -> Bool {
  every _, dispute in @payment.disputes { is_current_on(dispute.turn, today) }
}

// Says that an account shows one of the disputed payments, as it stands `today`.
spec fn is_account_in(account: Account, payments: Map<Text, Payment>, today: Date) -> Bool {
  payments.get(account.id) is some(payment)
    and not payment.disputes.is_empty()
    and has_aged(payment, account.payment, today)
}

// Says that each disputed payment has one account, and that there are no others.
spec fn are_accounts_of(accounts: [Account], payments: Map<Text, Payment>, today: Date) -> Bool {
  has_each = every id, payment in payments {
    payment.disputes.is_empty() or accounts.count(account => account.id == id) == 1
  }

  has_each and every account in accounts { is_account_in(account, payments, today) }
}

proof fn has_each_dispute(accounts: [Account], payments: Map<Text, Payment>, today: Date) {
  require are_accounts_of(accounts, payments, today)

  claim every payment_id, payment in payments {
    every id, _ in payment.disputes { has_dispute(accounts, payment_id, id) }
  }
}
