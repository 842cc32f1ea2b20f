// Says for how long, and over which cents, a dispute that's over can still be reopened.
import time { Date }
import ./dispute { Ending }
import ./policy { Terms }
import ./split { Amount, Outcome, Portion }

// The merchant appeals, and the issuer reopens with a notice. Appeals are listed first.
pub type Recourse = appeal | reopen

// `amount` is what `ending` won or lost, as `outcome` says. `until` is the last day.
pub data Window {
  recourse: Recourse,
  until: Date,
  amount: Amount,
  outcome: Outcome,
  ending: Ending,
}

const last_date = Date { year: 9999, month: 12, day: 31 }

// Returns the window that an ending opens under the terms then in force, if it opens one.
internal fn Window.after(ending: Ending, terms: Terms, recourse: Recourse) -> Window? {
  days = try if recourse is :appeal { terms.appeal_days } else { terms.reopen_days }
  (start, outcome, cents): (Date, Outcome, Portion) = match (ending, recourse) {
    (:merchant_missed(date, lost), _) | (:ruled(date, _, lost), :appeal) => (date, :lost, lost)
    (:issuer_missed(date, won) | :withdrawn(date, won) | :ruled(date, won, _), :reopen) =>
      (date, :won, won)
    else => return none
  }

  until = start.plus_days(days) else last_date
  Window { recourse, until, amount: try Amount.of(cents), outcome, ending }
}
