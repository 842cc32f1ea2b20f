// Says for how long, and over which cents, a dispute that's over can still be reopened.
import time { Date }
import ./ending { Ending, cents_lost, cents_won, date_of }
import ./policy { Terms }
import ./split { Amount, Money, Outcome }

// The merchant appeals, and the issuer reopens with a notice. Appeals are listed first.
pub type Recourse = appeal | reopen

// `amount` is what `ending` won or lost, as `outcome` says. `until` is the last day.
pub data Window {
  recourse: Recourse,
  until: Date,
  amount: Amount,
  outcome: Outcome,
  ending: Ending,
}

const last_date = Date { year: 9999, month: 12, day: 31 }

// Returns the cents that an ending leaves open to one party.
spec fn cents_for(recourse: Recourse, ending: Ending) -> Money {
  if recourse is :appeal or ending is :merchant_missed(_, _) {
    cents_lost(ending)
  } else {
    cents_won(ending)
  }
}

// Returns the window that an ending opens under the terms then in force, if it opens one.
internal fn Window.after(ending: Ending, terms: Terms, recourse: Recourse) -> Window? {
  spec field = if recourse is :reopen { terms.reopen_days } else { terms.appeal_days }

  // With no field or no cents, there's no window.
  claim (result is none) == (field is none or cents_for(recourse, ending) == 0)

  // It covers all that the ending won, or all that it lost, and never a conceded cent.
  claim if result is some(window) {
    window.recourse == recourse
      and window.ending == ending
      and window.amount == cents_for(recourse, ending)
      and window.outcome
        == if recourse is :appeal or ending is :merchant_missed(_, _) { :lost } else { :won }
  }

  // It runs for the field's days from the ending, or else to the end of the calendar.
  claim if result is some(window) and field is some(given) {
    window.until == (date_of(ending).plus_days(given) else Date { year: 9999, month: 12, day: 31 })
  }

  days = try if recourse is :appeal { terms.appeal_days } else { terms.reopen_days }
  is_loss = recourse is :appeal or ending is :merchant_missed(_, _)
  amount = try Amount.of(if is_loss { ending.lost() } else { ending.won() })
  until = ending.date().plus_days(days) else last_date
  Window { recourse, until, amount, outcome: if is_loss { :lost } else { :won }, ending }
}
