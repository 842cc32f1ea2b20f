// Follows one dispute through its rounds. In each round, the issuer's notice gives the merchant a
// turn, and a complete submission hands that turn to the issuer or the card network.
part dispute_spec

import time { Date }
import ./ending { cents_lost, cents_won }
import ./policy { Days, Requirement, Terms }
import ./split { Amount, Money, Outcome, Portion, Split, is_decided }
import ./window { Recourse, Window }

// A party may still move on the day that it's due.
pub type Turn = merchant(due: Date) | issuer(due: Date) | network | over(Ending)

// The library's callers import it from here too.
pub type Ending = ending.Ending

pub type Move =
  | notice(terms: Frozen<Terms>, demand: Amount?)
  | appeal(terms: Frozen<Terms>)  // The terms are those of the dispute's own reason.
  | submission(documents: List<Text>)
  | concession(Amount)        // The merchant gives up this much.
  | withdrawal(Amount)        // The issuer gives up this much.
  | ruling(awarded: Portion)  // The merchant wins this much of what's open, and loses the rest.

// Something that happened which the split and the turn don't show.
pub type Remark =
  | too_late(date: Date, move: Move, after: Ending)  // A notice's blank amount is filled in.
  | reopened(date: Date, window: Window)
  | reason_changed(date: Date, before: Text, after: Text)
  | reminder(date: Date)
  // `asks_for_won` says that the demand takes in cents that had been won, which stay won.
  | demand_changed(date: Date, demand: Amount, contested: Portion, asks_for_won: Bool)
  // A notice that was on time may be after won cents. This comes after its other remarks.
  | may_ask_for_won(date: Date)

pub type BadMove =
  | more_than_contested(amount: Money, contested: Money)
  | earlier_stage(stage: Text, current: Text)
  | no_appeal_window
  | not_a_later_stage(stage: Text, current: Text)
  | deadline_out_of_range

pub BadMove is Shown {
  fn text(self) -> Text {
    match self {
      :more_than_contested(amount, contested) =>
        "{amount} is more than the {contested} that's still contested"
      :earlier_stage(stage, current) => "the dispute can't go back from {current} to {stage}"
      :no_appeal_window => "no appeal window is open"
      :not_a_later_stage(stage, current) =>
        "an appeal needs a later stage than {current}, not {stage}"
      :deadline_out_of_range => "the deadline would be after the year 9999"
    }
  }
}

pub type Dispute {
  pub readonly split: Split,
  pub readonly terms: Frozen<Terms>,
  pub readonly turn: Turn,
  // The last amount that an accepted notice gave, even a late one. The split may not show it.
  pub readonly last_demand: Amount,
  // An appeal of a ruling closes the issuer's window over the cents that the ruling won. The issuer
  // may still send a notice for them, so notices get a check up to the last day of any such window.
  pub readonly check_notices_until: Date? = none,
  pub readonly documents: Set<Text> = Set(),
  pub readonly remarks: List<Remark> = [],
}
  // It's somebody's turn for exactly as long as a cent is contested.
  claim (@turn is :over(_)) == (@split.contested == 0)
  // What its ending decided is still there to be reopened.
  claim if @turn is :over(ending) {
    cents_won(ending) <= @split.won and cents_lost(ending) <= @split.lost
  }
  // What's conceded stays conceded.
  claim every method { @split.conceded >= old @split.conceded }
  // What's won or lost stays so. `apply` claims the same of all but the cents that it reopens.
  claim every method except [apply, appeal, reopen] {
    @split.won >= old @split.won and @split.lost >= old @split.lost
  }
  // The merchant never counts as having answered while evidence is missing.
  claim if @turn is :issuer(_) | :network { has_all_evidence(self) }
  // A document stays on file.
  claim every method {
    every document in old @documents { @documents.has(document) }
  }
  // No remark is changed or removed, so nothing that comes later takes a late notice's flag away.
  claim every method {
    @remarks.size >= old @remarks.size and @remarks[..old @remarks.size] == old @remarks
  }

// Starts a dispute from its first notice.
internal fn Dispute.open(date: Date, take terms: Frozen<Terms>, amount: Amount) -> Dispute {
  claim succeeds == fits_calendar(date, terms.merchant_days)
  claim if succeeds {
    result.split.disputed == amount
      and result.split.contested == amount
      and result.last_demand == amount
  }

  claim if succeeds {
    result.turn is :merchant(due) and due == date.plus_days(terms.merchant_days)
  }

  claim if succeeds {
    result.terms == terms and result.documents.is_empty() and result.remarks.is_empty()
  }

  claim if succeeds { result.check_notices_until is none }

  turn: Turn = :merchant(deadline(date, terms.merchant_days))
  Dispute { split: Split.new(amount), turn, terms, last_demand: amount }
}

fn deadline(start: Date, days: Int) -> Date {
  start.plus_days(days) else fail BadMove.deadline_out_of_range
}

pub fn Dispute.missing_evidence(self) -> List<Requirement> {
  claim every needed: Requirement {
    result.has(needed) == (@terms.evidence.has(needed) and not is_met(needed, self))
  }

  @terms.missing(@documents)
}

// Returns how the dispute has ended by `date`, if nobody has moved.
fn Dispute.ending_by(self, date: Date) -> Ending? {
  claim (result is none) == is_open_on(@turn, date)
  claim every waited: Dispute {
    if result is some(ending) and has_waited(self, waited, date) { waited.turn == :over(ending) }
  }

  match @turn {
    :merchant(due) if date > due => :merchant_missed(due, @split.contested)
    :issuer(due) if date > due => :issuer_missed(due, @split.contested)
    :over(ending) => ending
    else => none
  }
}

// Returns one party's window, if it's open on `date`, which mustn't be before the last move.
pub fn Dispute.window(self, recourse: Recourse, date: Date) -> Window? {
  // It's the one that the ending opened under the terms then in force, up to its last day.
  claim if @ending_by(date) is some(ending)
      and Window.after(ending, @terms, recourse) is some(opened)
      and date <= opened.until {
    result == opened
  } else {
    result is none
  }

  window = try Window.after(try @ending_by(date), @terms, recourse)
  if date <= window.until { window } else { none }
}

// Returns the windows that are open on `date`, with the appeal's first.
pub fn Dispute.windows(self, date: Date) -> List<Window> {
  claim every window: Window {
    result.has(window) == (@window(window.recourse, date) == window)
  }

  claim result.is_empty() == (@window(:appeal, date) is none and @window(:reopen, date) is none)

  Recourse.all.filter_map(recourse => @window(recourse, date))
}

// Decides what's still open if a deadline has been missed by `date`.
internal fn Dispute.wait_until(edit self, date: Date) {
  claim has_only_waited(old self, self, date)
  claim is_current_on(@turn, date)

  if @turn is :over(_) { return }
  ending = @ending_by(date) else return
  @split.decide_rest(if ending is :merchant_missed(_, _) { :lost } else { :won })
  @turn = :over(ending)
}

// Applies a move. The caller gives the moves in the order of their dates.
internal fn Dispute.apply(edit self, date: Date, move: Move) {
  spec window = window_for(old self, date, move)
  spec on_time = is_on_time(old self, date, move)

  // These are the portions that a move finds if it's on time, once any window's cents are reopened.
  spec open = window?.amount else old @split.contested
  spec won = (old self).won_by(date) - cents_in(window, :won)
  spec lost = (old self).lost_by(date) - cents_in(window, :lost)

  // --- Refusals ---

  claim fails == is_refused(old self, date, move)
  claim if fails { identical(self, old self) }

  // --- Late moves ---

  // A move that's late has no more effect on the money than no move at all.
  claim if not on_time and move is not :appeal(_) { succeeds and has_waited(old self, self, date) }

  // A late notice is put on record with its amount, and a blank one stands for the last one given.
  claim if not on_time and move is :notice(terms, demand) {
    @turn is :over(ending)
      and @remarks
        == old @remarks + [:too_late(date, :notice(terms, demand else old @last_demand), ending)]
  }

  // Every other late move is put on record as it came, with the ending that it followed.
  claim if not on_time and move is not :notice(_, _) | :appeal(_) {
    @turn is :over(ending) and @remarks == old @remarks + [:too_late(date, move, ending)]
  }

  // --- Money ---

  // A move that's on time decides exactly the cents that it names.
  claim if on_time {
    match move {
      :submission(_) => @split == old @split
      :notice(_, none) | :appeal(_) => if succeeds {
        @split.won == won
          and @split.lost == lost
          and @split.contested == open
          and @split.disputed == old @split.disputed
      }
      :notice(_, some(demand)) => if succeeds {
        @split.won == won + max(open - demand, 0)
          and @split.lost == lost
          and @split.disputed == max(old @split.disputed, demand)
          and @split.contested == min(open, demand) + max(demand - old @split.disputed, 0)
      }
      :concession(amount) => if amount > old @split.contested {
        fails
      } else {
        succeeds and is_decided(old @split, @split, :conceded, amount)
      }
      :withdrawal(amount) => if amount > old @split.contested {
        fails
      } else {
        succeeds and is_decided(old @split, @split, :won, amount)
      }
      :ruling(awarded) => if awarded > old @split.contested {
        fails
      } else {
        succeeds
          and @split.won == old @split.won + awarded
          and @split.lost == old @split.lost + old @split.contested - awarded
          and @split.contested == 0
      }
    }
  }

  // What's decided stays decided, apart from the cents of the window that the move uses.
  claim if succeeds { @split.won >= won and @split.lost >= lost }

  // Once a dispute has been over with no window open, no move changes a cent of it.
  claim every earlier: Date {
    if earlier <= date and (old self).is_final_on(earlier) { stays_final(old self, self, earlier) }
  }

  // Nothing is lost except by a ruling or the merchant's own deadline, or conceded by anyone else.
  claim if @split.lost > old @split.lost {
    move is :ruling(_) or (old @turn is :merchant(due) and due < date)
  }

  claim if @split.conceded != old @split.conceded { move is :concession(_) }

  // The merchant never has more at stake than the issuer has just asked for.
  claim if succeeds and move is :notice(_, some(demand)) { @split.contested <= demand }

  // --- Terms and turns ---

  // A notice or an appeal that's accepted puts its terms in force, and calls for an answer.
  claim if succeeds and on_time and move is :notice(terms, _) | :appeal(terms) {
    @terms == terms and @turn is :merchant(due) and date <= due
  }

  // Only a timely notice or appeal changes the terms, and never to those of an earlier stage.
  claim @terms == old @terms or ((move is :notice(_, _) | :appeal(_)) and on_time)
  claim @terms.position >= old @terms.position

  // A turn's days run from the move that starts it. No other move changes a deadline.
  claim if succeeds and on_time {
    match move {
      :notice(terms, _) | :appeal(terms) if not is_reminder(old self, date, terms) =>
        @turn is :merchant(due) and due == date.plus_days(terms.merchant_days)
      :submission(_) if old @turn is :merchant(_) and has_all_evidence(self) =>
        follows_answer(@turn, @terms, date)
      :concession(amount) if amount == old @split.contested => @turn == :over(:conceded(date))
      :withdrawal(amount) if amount == old @split.contested =>
        @turn == :over(:withdrawn(date, amount))
      :ruling(awarded) => @turn == :over(:ruled(date, awarded, old @split.contested - awarded))
      else => @turn == old @turn
    }
  }

  // Nobody is left with a deadline that they've already missed.
  claim if succeeds { is_current_on(@turn, date) }

  // --- Evidence ---

  // The file gains the documents of a submission that's on time, and nothing else.
  claim if succeeds and on_time and move is :submission(sent) {
    every document: Text {
      @documents.has(document) == ((old @documents).has(document) or sent.has(document))
    }
  } else {
    identical(@documents, old @documents)
  }

  // The merchant has answered only once they've submitted, and no evidence is missing.
  claim if old @turn is :merchant(_) and @turn is :issuer(_) | :network {
    move is :submission(_) and has_all_evidence(self)
  }

  // A submission that's on time and complete always counts, and one that's incomplete buys no time.
  claim if succeeds and move is :submission(_) and old @turn is :merchant(due) and date <= due {
    if has_all_evidence(self) { @turn is :issuer(_) | :network } else { @turn == old @turn }
  }

  // --- Remarks on moves that are on time ---

  // A reopening is put on record before the move's other remarks.
  claim if succeeds and window is some(used) {
    @remarks.get(old @remarks.size) == :reopened(date, used)
  }

  // A notice is put on record if it asks for more than the portions show as claimed.
  claim if succeeds and on_time and move is :notice(_, some(demand)) {
    demand <= @split.claimed() or @remarks.ends_with([
      :demand_changed(date, demand, @split.contested, true),
      :may_ask_for_won(date),
    ])
  }

  // Such a notice gets one check, after its other remarks, and so does one with an amount that
  // comes by the last day of a window that an appeal closed. No other move gets one.
  claim if succeeds
      and on_time
      and move is :notice(_, some(demand))
      and (demand > @split.disputed - @split.won or is_by(date, old @check_notices_until)) {
    checks_in(@remarks) == checks_in(old @remarks) + 1 and @remarks.last() == :may_ask_for_won(date)
  } else {
    checks_in(@remarks) == checks_in(old @remarks)
  }

  // --- What's kept for later notices ---

  claim @last_demand
    == if succeeds and move is :notice(_, some(demand)) { demand } else { old @last_demand }

  // Each window that an appeal of a ruling closes is remembered to its last day, and no other is.
  claim every day: Date {
    is_by(day, @check_notices_until)
      == (is_by(day, old @check_notices_until)
        or (succeeds and is_by(day, window_closed_by(old self, date, move)?.until)))
  }

  match move {
    :appeal(terms) => @appeal(date, terms)
    :notice(terms, demand) if @window_for_notice(date, terms) is some(usable) => {
      @reopen(date, usable, terms.merchant_days)
      @follow_notice(date, terms, demand)
    }
    // Nothing else revives a dispute, so the arms below this one are for moves that are on time.
    _ if @ending_by(date) is some(ending) => @remark_late(date, move, ending)
    :notice(terms, demand) => {
      @call_for_answer(date, terms)
      @follow_notice(date, terms, demand)
    }
    :submission(documents) => @submit(date, documents)
    :concession(amount) => @decide(:conceded, amount, :conceded(date))
    :withdrawal(amount) => @decide(:won, amount, :withdrawn(date, amount))
    :ruling(awarded) => @rule(date, awarded)
  }
}

fn Dispute.appeal(edit self, date: Date, take terms: Frozen<Terms>) {
  window = @window(:appeal, date) else fail BadMove.no_appeal_window
  if terms.position <= @terms.position { fail BadMove.not_a_later_stage(terms.stage, @terms.stage) }

  issuer_window = @window(:reopen, date)
  @reopen(date, window, terms.merchant_days)
  @terms = terms
  if window.ending is :ruled(_, _, _) and issuer_window is some(closed) {
    @check_notices_until = max(closed.until, @check_notices_until else closed.until)
  }
}

// Returns the window through which a notice reopens the dispute, if it does.
fn Dispute.window_for_notice(self, date: Date, terms: Terms) -> Window? {
  if terms.position > @terms.position { @window(:reopen, date) } else { none }
}

// Makes a window's cents contested again, and gives the merchant `days` to answer.
fn Dispute.reopen(edit self, date: Date, window: Window, days: Days) {
  proved require @window(window.recourse, date) == window

  due = deadline(date, days)  // This comes first, so that a refusal changes nothing.
  @wait_until(date)
  @split.reopen(window.outcome, window.amount)
  @turn = :merchant(due)
  @remarks.push(:reopened(date, window))
}

fn Dispute.remark_late(edit self, date: Date, move: Move, ending: Ending) {
  @wait_until(date)
  if move is :notice(terms, demand) {
    @last_demand = demand else @last_demand
    @remarks.push(:too_late(date, :notice(terms, @last_demand), ending))
  } else {
    @remarks.push(:too_late(date, move, ending))
  }
}

// If anything is left open, the turn and its deadline stay as they were.
fn Dispute.decide(edit self, outcome: Outcome, amount: Portion, ending: Ending) {
  proved require cents_won(ending) == (if outcome is :won { amount } else { 0 })
    and cents_lost(ending) == 0

  if amount > @split.contested { fail BadMove.more_than_contested(amount, @split.contested) }
  @split.decide(outcome, amount)
  if @split.contested == 0 { @turn = :over(ending) }
}

fn Dispute.rule(edit self, date: Date, awarded: Portion) {
  if awarded > @split.contested { fail BadMove.more_than_contested(awarded, @split.contested) }
  @turn = :over(:ruled(date, awarded, @split.contested - awarded))
  @split.decide(:won, awarded)
  @split.decide_rest(:lost)
}

// Gives the merchant a turn to answer a notice in a dispute that's still open.
fn Dispute.call_for_answer(edit self, date: Date, terms: Terms) {
  proved require @turn is not :over(_)

  if terms.position < @terms.position { fail BadMove.earlier_stage(terms.stage, @terms.stage) }

  // A reminder mustn't restart the clock, or the merchant would count on days that they don't have.
  if @turn is :merchant(_) and terms.stage == @terms.stage and terms.reason == @terms.reason {
    @remarks.push(:reminder(date))
  } else {
    @turn = :merchant(deadline(date, terms.merchant_days))
  }
}

// Puts a notice's terms and its amount in force, once it has given the merchant their turn.
fn Dispute.follow_notice(edit self, date: Date, take terms: Frozen<Terms>, demand: Amount?) {
  proved require @turn is :merchant(_)
  claim checks_in(@remarks)
    == checks_in(old @remarks) + Int(
      demand is some(asked) and (asked > @split.claimed() or is_by(date, @check_notices_until))
    )

  if terms.reason != @terms.reason {
    @remarks.push(:reason_changed(date, @terms.reason, terms.reason))
  }

  @terms = terms
  @last_demand = demand else @last_demand

  amount = demand else return
  is_changed = amount != @split.contested
  @split.restate(amount)
  asks_for_won = amount > @split.claimed()
  if is_changed {
    @remarks.push(:demand_changed(date, amount, @split.contested, asks_for_won))
  }

  // The log can't say which cents a notice means, so the portions stay as they are.
  if asks_for_won or (@check_notices_until is some(until) and date <= until) {
    @remarks.push(:may_ask_for_won(date))
  }
}

fn Dispute.submit(edit self, date: Date, documents: [Text]) {
  is_complete = @terms.evidence.all(needed => {
    needed.acceptable.any(document => @documents.has(document) or documents.has(document))
  })

  // This comes first, so that a refusal changes nothing.
  if @turn is :merchant(_) and is_complete {
    @turn = if @terms.issuer_days is some(days) { :issuer(deadline(date, days)) } else { :network }
  }

  @documents.extend(documents)
}
