// Picks the payments that a shorter report keeps, because they're recent or still need attention.
part of rounds

// Returns the accounts in their order, without those that were finished before `since` and need
// nothing more. One that has a flag, a mark or an unknown document stays, however old it is.
pub fn Statement.accounts_since(self, since: Date) -> List<read Account> {
  doubted = Set.of(@refused.filter_map(refusal => refusal.named?.payment))
  var kept = List<read Account>()
  for account in @accounts {
    if not @is_finished_before(account, since) or doubted.has(account.id) or @has_warning(account) {
      kept.push(account)
    }
  }

  kept
}

// The windows are those of the statement's date, since it makes no difference when one closed.
fn Statement.is_finished_before(self, account: Account, since: Date) -> Bool {
  account.payment.disputes.all((_, dispute) => {
    dispute.turn is :over(ending) and ending.date() < since and dispute.windows(@date).is_empty()
  })
}

// Says whether an account has a flag of any kind, or an unknown document.
fn Statement.has_warning(self, account: Account) -> Bool {
  Account { payment, totals, .. } = account
  if totals.refund_flag is not none or totals.overclaimed > 0 { return true }
  payment.disputes.any((_, dispute) => {
    dispute.remarks.any(remark => payment.late_flag(remark) is not none)
      or dispute.remarks.any(remark => payment.ruling_flag(remark) is not none)
      or not @unknown_documents(dispute).is_empty()
  })
}
