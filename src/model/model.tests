// A slow model that lives through every day and follows every cent. It shares no rule with the
// library. agreement.tests compares the two.
import /src/samples { day }
import /src/split { Money }
import ./rulebook { Document, Round, Rulebook, Rules, Stage }

pub type Cents = Int where 1 <= it <= 12
pub type Award = Int where 0 <= it <= 13
pub type Wait = Int where 0 <= it <= 16
pub type Price = Int where 1 <= it <= 24
pub type PaymentId = p | q | r
pub type Id = a | b

pub type Action =
  | notice(Round, Cents?)
  | submit(List<Document>)
  | concede(Cents)
  | withdraw(Cents)
  | rule(Award)
  | appeal(Stage)

pub type Step = wait(Wait) | pay(Price) | refund(Cents) | act(Id, Action)

pub type Fate = open | won | conceded | lost
pub type Party = merchant | issuer | network

// A move that the report may have to warn of.
pub type Concern =
  // A notice that found no cent open, or asked for one that was won. `open` is what it left open.
  | notice(on_day: Int, cents: Int, open: Int)
  | ruling(on_day: Int, cents: Int, after: Gift)
  | concession(on_day: Int, cents: Int)
  // A notice that was on time, and may be after cents that were won.
  | doubt(on_day: Int)

// What ended a case, as a flag names it, and the cents that the merchant won by that alone.
pub data Gift { giver: Text, cents: Int }

pub type Way = appeal | reopen

// A window. `cents` has the positions of the cents that it covers.
pub data Chance { cents: List<Int>, days_left: Int }

pub data Case {
  cents: List<Fate>,
  round: Round,
  rules: Rules,
  party: Party = :merchant,
  days_left: Int,
  documents: List<Document> = [],
  // Every amount that an accepted notice gave.
  amounts: List<Int>,
  concerns: List<Concern> = [],
  // This is what the last move or deadline that decided cents gave, so it's the ending's at the
  // end.
  gift: Gift = Gift { giver: "", cents: 0 },
  // The words for how the case last ended, and the windows that are still open.
  ending: Text = "",
  chances: Map<Way, Chance> = Map(),
  // The days that each of the issuer's windows would have left, but for an appeal of a ruling.
  cut_short: List<Int> = [],
  // The note of each reopening.
  reopenings: List<Text> = [],
}

pub fn Case.count(self, fate: Fate) -> Int { @cents.count(cent => cent == fate) }

// Returns the positions of the cents that it settles.
fn Case.settle(edit self, how_many: Int, fate: Fate) -> List<Int> {
  var settled = List<Int>()
  for _ in 0..how_many {
    at = @cents.find(:open) else panic("enough are open")
    @cents[at] = fate
    settled.push(at)
  }

  settled
}

// Ends the case if no cent is open, and gives each party a chance at some of the cents.
fn Case.end(edit self, words: Str, to_appeal: [Int] = [], to_reopen: [Int] = []) {
  if @count(:open) > 0 { return }
  @ending = words
  if @rules.appeal_days is some(days_left) and not to_appeal.is_empty() {
    @chances[:appeal] = Chance { cents: copy to_appeal, days_left }
  }

  if @rules.reopen_days is some(days_left) and not to_reopen.is_empty() {
    @chances[:reopen] = Chance { cents: copy to_reopen, days_left }
  }
}

pub fn Case.unmet(self) -> Int {
  @rules.needs.count(choices => choices.all(choice => not @documents.has(choice)))
}

fn Case.pass_midnight(edit self, yesterday: Int) {
  @days_left -= 1
  if @days_left < 0 and @party is not :network and @count(:open) > 0 { @miss(yesterday) }
  for _, edit chance in @chances { chance.days_left -= 1 }
  @chances.retain((_, chance) => chance.days_left >= 0)
  @cut_short = @cut_short.map(days => days - 1).filter(days => days >= 0)
}

fn Case.miss(edit self, due: Int) {
  won_before = @count(:won)
  cents = @settle(@count(:open), if @party is :merchant { :lost } else { :won })
  @gift = Gift { giver: "missed deadline", cents: @count(:won) - won_before }
  words = "the {@party.name} missed the deadline of {day(due)}"
  if @party is :merchant { @end(words, cents, cents) } else { @end(words, to_reopen: cents) }
}

// Opens a window's cents again, and closes both windows.
fn Case.use_chance(edit self, way: Way, event: Str, today: Int) {
  cents = copy @chances[way].cents
  @reopenings.push(
    "    Note: the {event} of {day(today)} reopened {Money.units(cents.size)},"
      + " {@cents[cents[0]].name} when {@ending}"
  )

  for at in cents { @cents[at] = :open }
  @chances = Map()
}

// Returns false if the appeal is refused.
fn Case.appeal(edit self, stage: Stage, rulebook: Rulebook, today: Int) -> Bool {
  round = Round { ..@round, stage }
  rules = rulebook.get(round) else return false
  if not @chances.has(:appeal) or Int(stage) <= Int(@round.stage) { return false }
  if @ending.contains("ruling") and @chances.get(:reopen) is some(chance) {
    @cut_short.push(chance.days_left)
  }

  @use_chance(:appeal, "appeal", today)
  @round = round
  @rules = rules
  @party = :merchant
  @days_left = rules.days
  true
}

// Returns false if the action is refused.
fn Case.act(edit self, action: Action, rulebook: Rulebook, today: Int) -> Bool {
  if action is :appeal(stage) { return @appeal(stage, rulebook, today) }
  if action is :notice(round, _)
      and @chances.has(:reopen)
      and Int(round.stage) > Int(@round.stage) {
    @use_chance(:reopen, "notice", today)
  }

  open = @count(:open)
  if open == 0 {
    if action is :notice(_, demand) {
      if demand is some(cents) { @amounts.push(cents) }
      @concerns.push(:notice(today, @amounts[@amounts.size - 1], open))
    }

    if action is :rule(cents) { @concerns.push(:ruling(today, cents, @gift)) }
    if action is :concede(cents) { @concerns.push(:concession(today, cents)) }
    return true
  }

  match action {
    :appeal(_) => panic("appeals were dealt with")
    :concede(cents) | :withdraw(cents) if cents > open => return false
    :rule(cents) if cents > open => return false
    :concede(cents) => {
      _ = @settle(cents, :conceded)
      @gift = Gift { giver: "concession", cents: 0 }
      @end("the merchant conceded on {day(today)}")
    }
    :withdraw(cents) => {
      won = @settle(cents, :won)
      @gift = Gift { giver: "withdrawal", cents }
      @end("the issuer withdrew on {day(today)}", to_reopen: won)
    }
    :rule(cents) => {
      won = @settle(cents, :won)
      lost = @settle(open - cents, :lost)
      @gift = Gift { giver: "earlier ruling", cents }
      @end("there was a ruling on {day(today)}", to_appeal: lost, to_reopen: won)
    }
    :submit(documents) => {
      @documents.extend(documents)
      if @party is :merchant and @unmet() == 0 {
        @party = if @rules.issuer_days is none { :network } else { :issuer }
        @days_left = @rules.issuer_days else 0
      }
    }
    :notice(round, demand) => {
      if Int(round.stage) < Int(@round.stage) { return false }
      @rules = rulebook[round]
      if round != @round or @party is not :merchant { @days_left = @rules.days }
      @round = round
      @party = :merchant
      if demand is some(cents) {
        @amounts.push(cents)
        while @count(:open) > cents { _ = @settle(1, :won) }
        while @cents.size < cents { @cents.push(:open) }
        asks_again = cents > @cents.size - @count(:won)
        if asks_again { @concerns.push(:notice(today, cents, @count(:open))) }
        if asks_again or not @cut_short.is_empty() { @concerns.push(:doubt(today)) }
      }
    }
  }

  true
}

pub data Purchase {
  paid: Int,
  refunded: Int = 0,
  cases: Map<Id, Case> = Map(),
  // Each notice that was accepted, with its day and its dispute.
  notices: List<(Int, Id, Action)> = [],
}

// Returns false if the action is refused.
fn Purchase.act(edit self, id: Id, action: Action, rulebook: Rulebook, today: Int) -> Bool {
  if action is :notice(named, _) and not rulebook.has(named) { return false }
  if edit @cases.get(id) is some(case) { return case.act(action, rulebook, today) }

  :notice(round, some(cents)) = action else return false
  @cases[id] = Case {
    cents: List.filled(cents, Fate.open),
    round,
    rules: rulebook[round],
    days_left: rulebook[round].days,
    amounts: [cents],
  }

  true
}

pub data Model { rulebook: Rulebook, today: Int = 1, purchases: Map<PaymentId, Purchase> = Map() }

// Returns false if the step is refused.
pub fn Model.step(edit self, payment: PaymentId, step: Step) -> Bool {
  match step {
    :wait(days) => for _ in 0..days {
      @today += 1
      for _, edit purchase in @purchases {
        for _, edit case in purchase.cases { case.pass_midnight(@today - 1) }
      }
    }
    :pay(paid) => {
      if @purchases.has(payment) { return false }
      @purchases[payment] = Purchase { paid }
    }
    :refund(cents) => {
      edit purchase = @purchases.get(payment) else return false
      if purchase.refunded + cents > purchase.paid { return false }
      purchase.refunded += cents
    }
    :act(id, action) => {
      edit purchase = @purchases.get(payment) else return false
      if purchase.notices.has((@today, id, action)) { return false }
      if not purchase.act(id, action, @rulebook, @today) { return false }
      if action is :notice(_, _) { purchase.notices.push((@today, id, action)) }
    }
  }

  true
}
