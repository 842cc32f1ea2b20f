// The library's entry point. It replays a log under a policy, and says where each payment stands.
part accounts, attention, checks, finality, ledger

import time { Date }
import ./dispute { Dispute, Move, has_only_waited, is_current_on, stays_final }
import ./ending { date_of }
import ./payment { Payment, PaymentError, Totals, has_aged, has_moved }
import ./policy { NoTerms, Policy }
import ./split { Amount, Portion, Split }

// `line` is any number by which the caller knows the entry.
pub data Entry { line: Int, date: Date, payment: Text, event: Event }

pub type Event =
  | payment(Amount)
  | refund(Amount)
  | notice(dispute: Text, stage: Text, reason: Text, demand: Amount?)
  | appeal(dispute: Text, stage: Text)
  | submission(dispute: Text, documents: List<Text>)
  | concession(dispute: Text, amount: Amount)
  | withdrawal(dispute: Text, amount: Amount)
  | ruling(dispute: Text, awarded: Portion)

pub data Statement {
  date: Date,
  // The payments that have been disputed, oldest first.
  accounts: List<Account>,
  // The entries that contradict the policy or an earlier entry, and so had no effect.
  refused: List<Refusal>,
  // The lines of the entries that are dated after the statement.
  later_lines: List<Int>,
  // Every document that the policy accepts, for any reason and at any stage.
  known_documents: Set<Text>,
}

pub data Account { id: Text, payment: Payment, totals: Totals }

// `named` is what the row names, whether or not that exists. It's none if there's no telling.
pub data Refusal { line: Int, message: Text, named: Place? = none }

// A payment, or one of its disputes.
pub data Place { payment: Text, dispute: Text? = none }

// Applies the entries by date, and those of one day in the order given. One bad entry doesn't stop
// the rest, since it would hide every other dispute's deadline, so look at the result's `refused`.
pub fn replay(policy: Policy, entries: [Entry], today: Date) -> Statement {
  spec log = date_order(entries).map(at => entries[at])

  // Each entry is applied once and in its turn, unless it's listed as later or as refused.
  claim if succeeds {
    result.later_lines == log.filter(entry => entry.date > today).map(entry => entry.line)
      and are_refusals_of(result.refused, invalid_entries(log, policy, today))
      and are_accounts_of(result.accounts, ledger_after(log, policy, today).payments, today)
  }

  // The merchant hears of every notice, however the log is ordered.
  claim if succeeds {
    every entry in entries {
      if entry.event is :notice(id, _, _, _) {
        result.leaves_out(entry.line) or has_dispute(result.accounts, entry.payment, id)
      }
    }
  }

  // No notice counts twice. Below one that's accepted, every copy is refused.
  claim if succeeds {
    every place, entry in log {
      every original in log[..place] {
        if entry.notice() is some(notice) and original.notice() == notice {
          result.leaves_out(original.line)
            or result.refused.any(refusal => refusal.line == entry.line)
        }
      }
    }
  }

  // No bad entry costs the merchant the statement. Only a total that can't be counted does.
  claim if fails {
    any _, payment in ledger_after(log, policy, today).payments { payment.is_too_large() }
  }

  // Nobody is told to move by a day that has passed.
  claim if succeeds {
    result.date == today and every account in result.accounts { account.is_current(today) }
  }

  // An account's portions and flags are those of its payment as it stands.
  claim if succeeds {
    every account in result.accounts { account.totals == account.payment.totals() }
  }

  claim if succeeds {
    every document: Text {
      result.known_documents.has(document) == policy.accepts(document)
    }
  }

  order = date_order(entries)
  var ledger = Ledger {}, refused = List<Refusal>(), later_lines = List<Int>()
  for done, at in order {
    invariant identical(ledger, ledger_after(log[..done], policy, today))
    invariant are_refusals_of(refused, invalid_entries(log[..done], policy, today))
    invariant later_lines
      == log[..done].filter(entry => entry.date > today).map(entry => entry.line)
    invariant every seen in order[..done] {
      if entries[seen].event is :notice(id, _, _, _) {
        later_lines.has(entries[seen].line)
          or refused.any(refusal => refusal.line == entries[seen].line)
          or (ledger.payments.get(entries[seen].payment) is some(payment)
            and payment.disputes.has(id))
      }
    }

    invariant every seen in log[..done] {
      if seen.notice() is some(notice) {
        later_lines.has(seen.line)
          or refused.any(refusal => refusal.line == seen.line)
          or (seen.date <= today and ledger.notices.has(notice))
      }
    }

    invariant every place, seen in log[..done] {
      every original in log[..place] {
        if seen.notice() is some(notice) and original.notice() == notice {
          later_lines.has(original.line)
            or refused.any(refusal => refusal.line == original.line)
            or refused.any(refusal => refusal.line == seen.line)
        }
      }
    }

    entry = entries[at]
    if entry.date > today {
      later_lines.push(entry.line)
      continue
    }

    ledger.record(policy, entry) catch problem {
      refused.push(Refusal { line: entry.line, message: "{problem}", named: entry.place() })
    }
  }

  prove every at in 0..entries.size { order.has(at) }
  Ledger { payments, .. } = take ledger  // This frees the notices before the accounts grow.
  spec recorded = payments
  accounts = accounts_on(today, payments)
  proof has_each_dispute(accounts, recorded, today)
  Statement { date: today, accounts, refused, later_lines, known_documents: policy.documents() }
}

// Returns the entries' positions in the order that they apply, which saves a copy of the whole log.
fn date_order(entries: [Entry]) -> List<Int> {
  claim is_permutation(result, range_list(0, entries.size))
  claim every at in result { 0 <= at < entries.size }
  claim every place, later in result {
    every earlier in result[..place] {
      entries[earlier].date < entries[later].date
        or (entries[earlier].date == entries[later].date and earlier < later)
    }
  }

  var order = List.filled_by(entries.size, at => at)
  order.sort_by_int(at => entries[at].date.day_number())
  order
}

fn Entry.place(self) -> Place {
  match @event {
    :payment(_) | :refund(_) => Place { payment: @payment }
    :notice(id, _, _, _)
      | :appeal(id, _)
      | :submission(id, _)
      | :concession(id, _)
      | :withdrawal(id, _)
      | :ruling(id, _) => Place { payment: @payment, dispute: id }
  }
}

spec fn Statement.leaves_out(self, line: Int) -> Bool {
  @later_lines.has(line) or @refused.any(refusal => refusal.line == line)
}

spec fn has_dispute(accounts: [Account], payment: Str, dispute: Str) -> Bool {
  accounts.any(account => account.id == payment and account.payment.disputes.has(dispute))
}

spec fn are_refusals_of(refused: [Refusal], entries: [Entry]) -> Bool {
  refused.map(refusal => refusal.line) == entries.map(entry => entry.line)
    and refused.map(refusal => refusal.named) == entries.map(entry => some(entry.place()))
}
