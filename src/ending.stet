// Says how and when a dispute ended, and which cents that decided.
import time { Date }
import ./split { Money, Portion }

// What decided the last contested cent, with the cents that it alone won or lost.
pub type Ending =
  | merchant_missed(due: Date, lost: Portion)
  | issuer_missed(due: Date, won: Portion)
  | conceded(Date)
  | withdrawn(date: Date, won: Portion)
  | ruled(date: Date, won: Portion, lost: Portion)

// For a missed deadline, this is the day that the move was due.
pub fn Ending.date(self) -> Date {
  claim result == date_of(self)

  match self {
    :merchant_missed(due, _) | :issuer_missed(due, _) => due
    :conceded(date) | :withdrawn(date, _) | :ruled(date, _, _) => date
  }
}

pub fn Ending.won(self) -> Portion {
  claim result == cents_won(self)

  match self {
    :issuer_missed(_, won) | :withdrawn(_, won) | :ruled(_, won, _) => won
    :merchant_missed(_, _) | :conceded(_) => 0
  }
}

pub fn Ending.lost(self) -> Portion {
  claim result == cents_lost(self)

  match self {
    :merchant_missed(_, lost) | :ruled(_, _, lost) => lost
    :issuer_missed(_, _) | :conceded(_) | :withdrawn(_, _) => 0
  }
}

// These three copy the methods above on purpose. Code calls the methods and claims call these, so
// that one slip can't change both.
pub spec fn date_of(ending: Ending) -> Date {
  match ending {
    :merchant_missed(due, _) | :issuer_missed(due, _) => due
    :conceded(date) | :withdrawn(date, _) | :ruled(date, _, _) => date
  }
}

pub spec fn cents_won(ending: Ending) -> Money {
  if ending is :issuer_missed(_, won) | :withdrawn(_, won) | :ruled(_, won, _) { won } else { 0 }
}

pub spec fn cents_lost(ending: Ending) -> Money {
  if ending is :merchant_missed(_, lost) | :ruled(_, _, lost) { lost } else { 0 }
}
