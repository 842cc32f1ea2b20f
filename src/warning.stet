// Warns of a single move that the portions don't show in full, so that the totals can't flag it.
part of payment

// The report prints each of these, and a shorter report keeps every payment that has one. So a new
// kind of warning belongs here.
pub type Warning =
  | notice(MoveFlag)      // It was late, or it was on time and asked again for won cents.
  | concession(MoveFlag)  // It was late.
  | ruling(RulingFlag)
  | check(date: Date)  // That day's notice was on time, and may be after won cents.

// `range` is the refunded money that the move's amount alone claims again.
pub data MoveFlag { date: Date, amount: Amount, range: RefundFlag }

// A ruling that came after `ending`, and gives the merchant more or less than that did.
pub data RulingFlag {
  date: Date,
  awarded: Portion,
  ending: Ending,
  by_ending: Portion,
  // If it gives less, this is the refunded money that the difference claims again.
  range: RefundFlag?,
}

// Returns the warning that goes with a remark of one of this payment's disputes, if it has one.
pub fn Payment.warning(self, remark: Remark) -> Warning? {
  claim match remark {
    :too_late(date, :notice(_, some(amount)), _) | :demand_changed(date, amount, _, true)
      if @refunded > 0 => result is some(:notice(flag)) and @is_move_flag(flag, date, amount)
    :too_late(date, :concession(amount), _) if @refunded > 0 =>
      result is some(:concession(flag)) and @is_move_flag(flag, date, amount)
    :too_late(date, :ruling(awarded), ending) if awarded != cents_won(ending) =>
      result is some(:ruling(flag)) and @is_ruling_flag(flag, date, awarded, ending)
    :may_ask_for_won(date) => result == :check(date)
    else => result is none
  }

  // Whatever a move could take beyond the payment's unrefunded cents is reported as certain.
  claim if result is some(:notice(flag) | :concession(flag)) {
    flag.range.at_least == max(@refunded + min(flag.amount, @paid) - @paid, 0)
  }

  // Nor does a ruling's range understate the refunded cents that it takes.
  claim if result is some(:ruling(flag)) and @refunded > 0 and flag.awarded < flag.by_ending {
    @is_warned_by(flag.range, flag.by_ending - flag.awarded)
  }

  match remark {
    :too_late(date, :notice(_, some(amount)), _) | :demand_changed(date, amount, _, true) =>
      :notice(try @flag_move(date, amount))
    :too_late(date, :concession(amount), _) => :concession(try @flag_move(date, amount))
    :too_late(date, :ruling(awarded), ending) => :ruling(try @flag_ruling(date, awarded, ending))
    :may_ask_for_won(date) => :check(date)
    else => none
  }
}

// Says that a move is flagged as if its amount were all that was claimed.
spec fn Payment.is_move_flag(self, flag: MoveFlag, date: Date, amount: Amount) -> Bool {
  flag.date == date
    and flag.amount == amount
    and flag.range == flag_refund(@paid, @refunded, amount)
}

// Says that a ruling is compared with its ending, and that what it takes is flagged as a move is.
spec fn Payment.is_ruling_flag(
  self,
  flag: RulingFlag,
  date: Date,
  awarded: Portion,
  ending: Ending,
) -> Bool {
  flag.date == date
    and flag.awarded == awarded
    and flag.ending == ending
    and flag.by_ending == cents_won(ending)
    and if @refunded > 0 and awarded < flag.by_ending {
      flag.range == flag_refund(@paid, @refunded, flag.by_ending - awarded)
    } else {
      flag.range is none
    }
}

fn Payment.flag_move(self, date: Date, amount: Amount) -> MoveFlag? {
  MoveFlag { date, amount, range: try flag_refund(@paid, @refunded, amount) }
}

fn Payment.flag_ruling(self, date: Date, awarded: Portion, ending: Ending) -> RulingFlag? {
  by_ending = ending.won()
  if awarded == by_ending { return none }
  range = flag_refund(@paid, @refunded, max(by_ending - awarded, 0))
  RulingFlag { date, awarded, ending, by_ending, range }
}

// The rest is for the library's callers, who have these names from before there was a Warning.
pub type LateFlag = MoveFlag

// Despite its name, this gives only a notice's flag, and that notice may have been on time.
pub fn Payment.late_flag(self, remark: Remark) -> MoveFlag? {
  claim if @warning(remark) is some(:notice(flag)) { result == flag } else { result is none }

  if @warning(remark) is some(:notice(flag)) { flag } else { none }
}

pub fn Payment.concession_flag(self, remark: Remark) -> MoveFlag? {
  claim if @warning(remark) is some(:concession(flag)) { result == flag } else { result is none }

  if @warning(remark) is some(:concession(flag)) { flag } else { none }
}

pub fn Payment.ruling_flag(self, remark: Remark) -> RulingFlag? {
  claim if @warning(remark) is some(:ruling(flag)) { result == flag } else { result is none }

  if @warning(remark) is some(:ruling(flag)) { flag } else { none }
}
