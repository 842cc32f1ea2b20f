import ./samples { day, windows_policy }

fn chargeback() -> Terms { windows_policy().terms("fraud", "chargeback") }

// Returns the cents that a window covers, or "-" if there's none.
fn covered(ending: Ending, recourse: Recourse) -> Text {
  window = Window.after(ending, chargeback(), recourse) else return "-"
  "{window.outcome.name} {window.amount}"
}

test "a window covers what its ending decided" {
  (ending, by_notice, by_appeal) = each(
    (Ending.merchant_missed(day(1), 5.00), "lost 5.00", "lost 5.00"),
    (Ending.issuer_missed(day(1), 5.00), "won 5.00", "-"),
    (Ending.withdrawn(day(1), 5.00), "won 5.00", "-"),
    (Ending.ruled(day(1), 3.00, 2.00), "won 3.00", "lost 2.00"),
    (Ending.ruled(day(1), 5.00, 0), "won 5.00", "-"),
    (Ending.ruled(day(1), 0, 5.00), "-", "lost 5.00"),
    (Ending.conceded(day(1)), "-", "-"),
  )
  expect covered(ending, :reopen) == by_notice and covered(ending, :appeal) == by_appeal
}

test "a window needs its own field, and runs for its days, to the end of 9999 at most" {
  ending = Ending.merchant_missed(day(1), 5.00)
  expect Window.after(ending, Terms { ..chargeback(), appeal_days: none }, :appeal) is none
  expect Window.after(ending, Terms { ..chargeback(), reopen_days: none }, :reopen) is none

  end = Date { year: 9999, month: 12, day: 31 }
  (days, until) = each((0, day(1)), (10, day(11)), (3_000_000, end), (Int.max_value(), end))
  expect Window.after(ending, Terms { ..chargeback(), appeal_days: days }, :appeal)?.until == until
}
