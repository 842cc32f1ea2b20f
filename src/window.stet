// Says for how long, and over which cents, a dispute that's over can still be reopened.
import time { Date }
import ./dispute { Ending }
import ./policy { Terms }
import ./split { Amount, Money, Outcome, Portion }

// The merchant appeals, and the issuer reopens with a notice. Appeals are listed first.
pub type Recourse = appeal | reopen

// `amount` is what `ending` won or lost, as `outcome` says. `until` is the last day.
pub data Window {
  recourse: Recourse,
  until: Date,
  amount: Amount,
  outcome: Outcome,
  ending: Ending,
}

const last_date = Date { year: 9999, month: 12, day: 31 }

// Returns the cents that an ending leaves open to one party.
spec fn cents_for(recourse: Recourse, ending: Ending) -> Money {
  if recourse is :appeal or ending is :merchant_missed(_, _) { ending.lost() } else { ending.won() }
}

pub spec fn date_of(ending: Ending) -> Date {
  match ending {
    :merchant_missed(due, _) | :issuer_missed(due, _) => due
    :conceded(date) | :withdrawn(date, _) | :ruled(date, _, _) => date
  }
}

// Returns the window that an ending opens under the terms then in force, if it opens one.
internal fn Window.after(ending: Ending, terms: Terms, recourse: Recourse) -> Window? {
  spec field = if recourse is :reopen { terms.reopen_days } else { terms.appeal_days }

  // With no field or no cents, there's no window.
  claim (result is none) == (field is none or cents_for(recourse, ending) == 0)

  // It covers all that the ending won, or all that it lost, and never a conceded cent.
  claim if result is some(window) {
    window.recourse == recourse
      and window.ending == ending
      and window.amount == cents_for(recourse, ending)
      and window.outcome
        == if recourse is :appeal or ending is :merchant_missed(_, _) { :lost } else { :won }
  }

  // It runs for the field's days from the ending, or else to the end of the calendar.
  claim if result is some(window) and field is some(given) {
    window.until == (date_of(ending).plus_days(given) else Date { year: 9999, month: 12, day: 31 })
  }

  days = try if recourse is :appeal { terms.appeal_days } else { terms.reopen_days }
  (start, outcome, cents): (Date, Outcome, Portion) = match (ending, recourse) {
    (:merchant_missed(date, lost), _) | (:ruled(date, _, lost), :appeal) => (date, :lost, lost)
    (:issuer_missed(date, won) | :withdrawn(date, won) | :ruled(date, won, _), :reopen) =>
      (date, :won, won)
    else => return none
  }

  until = start.plus_days(days) else last_date
  Window { recourse, until, amount: try Amount.of(cents), outcome, ending }
}
