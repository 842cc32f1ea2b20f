// Picks the payments that a shorter report keeps, because they're recent or still need attention.
part of rounds

spec fn Account.was_finished(self, today: Date, since: Date) -> Bool {
  every _, dispute in @payment.disputes {
    dispute.turn is :over(ending) and date_of(ending) < since and dispute.is_final_on(today)
  }
}

spec fn Account.has_news(self, since: Date) -> Bool {
  any _, dispute in @payment.disputes {
    any remark in dispute.remarks { remark is :too_late(date, _, _) and date >= since }
  }
}

spec fn Account.is_flagged(self) -> Bool {
  @totals.refund_flag is not none
    or @totals.overclaimed > 0
    or any _, dispute in @payment.disputes {
      any remark in dispute.remarks { @payment.warning(remark) is not none }
    }
}

spec fn Statement.has_unknown_document(self, account: Account) -> Bool {
  any _, dispute in account.payment.disputes {
    any document in dispute.documents { not @known_documents.has(document) }
  }
}

spec fn Statement.has_refusal_of(self, payment: Str) -> Bool {
  any refusal in @refused { refusal.named is some(place) and place.payment == payment }
}

spec fn Statement.keeps(self, account: Account, since: Date) -> Bool {
  not account.was_finished(@date, since)
    or account.has_news(since)
    or account.is_flagged()
    or @has_unknown_document(account)
    or @has_refusal_of(account.id)
}

// Returns the accounts in their order, without those that were finished before `since` and need
// nothing more. One that has a flag, a check, a mark or an unknown document stays, however old it
// is, and so does one with a late move that's dated `since` or later.
pub fn Statement.accounts_since(self, since: Date) -> List<read Account> {
  claim identical(result, @accounts.filter(account => @keeps(account, since)))

  // Nothing that could still cost the merchant money goes out of sight, whatever the date.
  claim every account in @accounts {
    every _, dispute in account.payment.disputes {
      if dispute.split.contested > 0 or not dispute.windows(@date).is_empty() {
        result.any(shown => identical(shown, account))
      }
    }
  }

  // Nor does a refund that a dispute has taken a second time.
  claim every account in @accounts {
    every _, dispute in account.payment.disputes {
      if account.totals == account.payment.totals()
          and account.payment.refunded > 0
          and dispute.split.lost + dispute.split.conceded > 0 {
        result.any(shown => identical(shown, account))
      }
    }
  }

  // Nor does news: a move of any kind that came late, on that date or after it.
  claim every account in @accounts {
    every _, dispute in account.payment.disputes {
      every remark in dispute.remarks {
        if remark is :too_late(date, _, _) and date >= since {
          result.any(shown => identical(shown, account))
        }
      }
    }
  }

  doubted = Set.of(@refused.filter_map(refusal => refusal.named?.payment))
  prove every id: Text { doubted.has(id) == @has_refusal_of(id) }
  var kept = List<read Account>()
  for done, account in @accounts {
    invariant identical(kept, @accounts[..done].filter(one => @keeps(one, since)))

    if not @is_finished_before(account, since)
        or account.has_late_move(since)
        or doubted.has(account.id)
        or @has_warning(account) {
      kept.push(account)
    }
  }

  kept
}

// The windows are those of the statement's date, since it makes no difference when one closed.
fn Statement.is_finished_before(self, account: Account, since: Date) -> Bool {
  claim result == account.was_finished(@date, since)

  account.payment.disputes.all((_, dispute) => {
    dispute.turn is :over(ending) and ending.date() < since and dispute.windows(@date).is_empty()
  })
}

fn Account.has_late_move(self, since: Date) -> Bool {
  claim result == @has_news(since)

  @payment.disputes.any((_, dispute) => {
    dispute.remarks.any(remark => remark is :too_late(date, _, _) and date >= since)
  })
}

// Says whether an account has a flag of its own, a move's warning or an unknown document.
fn Statement.has_warning(self, account: Account) -> Bool {
  claim result == (account.is_flagged() or @has_unknown_document(account))

  Account { payment, totals, .. } = account
  if totals.refund_flag is not none or totals.overclaimed > 0 { return true }
  payment.disputes.any((_, dispute) => {
    dispute.remarks.any(remark => payment.warning(remark) is not none)
      or not @unknown_documents(dispute).is_empty()
  })
}
