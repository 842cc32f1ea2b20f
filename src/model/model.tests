// Compares the library, from CSV to report, with a model that lives through every day and
// follows every cent. The model has its own copy of the policy's rules.
import /src/dispute { Turn }
import /src/policy { Policy }
import /src/report
import /src/rounds { Account }
import /src/samples { day }
import /src/split { Money }
import ./readers { is_key_line, is_warning, outline_of, runs_of, shortened, window_rows_of }
import ./rows { Row, statement_of }
import ./rulebook { Document, Round, Rulebook, Rules, Stage }

pub type Cents = Int where 1 <= it <= 12
pub type Award = Int where 0 <= it <= 13
pub type Wait = Int where 0 <= it <= 16
pub type Price = Int where 1 <= it <= 24
pub type PaymentId = p | q | r
pub type Id = a | b

pub type Action =
  | notice(Round, Cents?)
  | submit(List<Document>)
  | concede(Cents)
  | withdraw(Cents)
  | rule(Award)
  | appeal(Stage)

pub type Step = wait(Wait) | pay(Price) | refund(Cents) | act(Id, Action)

pub type Fate = open | won | conceded | lost
pub type Party = merchant | issuer | network

// A move that the report may have to warn of.
pub type Concern =
  // A notice that found no cent open, or asked for one that was won. `open` is what it left open.
  | notice(on_day: Int, cents: Int, open: Int)
  | ruling(on_day: Int, cents: Int, after: Gift)
  | concession(on_day: Int, cents: Int)
  // A notice that was on time, and may be after cents that were won.
  | doubt(on_day: Int)

// What ended a case, as a flag names it, and the cents that the merchant won by that alone.
pub data Gift { giver: Text, cents: Int }

pub type Way = appeal | reopen

// A window. `cents` has the positions of the cents that it covers.
pub data Chance { cents: List<Int>, days_left: Int }

pub data Case {
  cents: List<Fate>,
  round: Round,
  rules: Rules,
  party: Party = :merchant,
  days_left: Int,
  documents: List<Document> = [],
  // Every amount that an accepted notice gave.
  amounts: List<Int>,
  concerns: List<Concern> = [],
  // This is what the last move or deadline that decided cents gave, so it's the ending's at the
  // end.
  gift: Gift = Gift { giver: "", cents: 0 },
  // The words for how the case last ended, and the windows that are still open.
  ending: Text = "",
  chances: Map<Way, Chance> = Map(),
  // The days that each of the issuer's windows would have left, but for an appeal of a ruling.
  cut_short: List<Int> = [],
  // The note of each reopening.
  reopenings: List<Text> = [],
}

pub fn Case.count(self, fate: Fate) -> Int { @cents.count(cent => cent == fate) }

// Returns the positions of the cents that it settles.
fn Case.settle(edit self, how_many: Int, fate: Fate) -> List<Int> {
  var settled = List<Int>()
  for _ in 0..how_many {
    at = @cents.find(:open) else panic("enough are open")
    @cents[at] = fate
    settled.push(at)
  }

  settled
}

// Ends the case if no cent is open, and gives each party a chance at some of the cents.
fn Case.end(edit self, words: Str, to_appeal: [Int] = [], to_reopen: [Int] = []) {
  if @count(:open) > 0 { return }
  @ending = words
  if @rules.appeal_days is some(days_left) and not to_appeal.is_empty() {
    @chances[:appeal] = Chance { cents: copy to_appeal, days_left }
  }

  if @rules.reopen_days is some(days_left) and not to_reopen.is_empty() {
    @chances[:reopen] = Chance { cents: copy to_reopen, days_left }
  }
}

fn Case.unmet(self) -> Int {
  @rules.needs.count(choices => choices.all(choice => not @documents.has(choice)))
}

fn Case.pass_midnight(edit self, yesterday: Int) {
  @days_left -= 1
  if @days_left < 0 and @party is not :network and @count(:open) > 0 { @miss(yesterday) }
  for _, edit chance in @chances { chance.days_left -= 1 }
  @chances.retain((_, chance) => chance.days_left >= 0)
  @cut_short = @cut_short.map(days => days - 1).filter(days => days >= 0)
}

fn Case.miss(edit self, due: Int) {
  won_before = @count(:won)
  cents = @settle(@count(:open), if @party is :merchant { :lost } else { :won })
  @gift = Gift { giver: "missed deadline", cents: @count(:won) - won_before }
  words = "the {@party.name} missed the deadline of {day(due)}"
  if @party is :merchant { @end(words, cents, cents) } else { @end(words, to_reopen: cents) }
}

// Opens a window's cents again, and closes both windows.
fn Case.use_chance(edit self, way: Way, event: Str, today: Int) {
  cents = copy @chances[way].cents
  @reopenings.push(
    "    Note: the {event} of {day(today)} reopened {Money.units(cents.size)},"
      + " {@cents[cents[0]].name} when {@ending}"
  )

  for at in cents { @cents[at] = :open }
  @chances = Map()
}

// Returns false if the appeal is refused.
fn Case.appeal(edit self, stage: Stage, rulebook: Rulebook, today: Int) -> Bool {
  round = Round { ..@round, stage }
  rules = rulebook.get(round) else return false
  if not @chances.has(:appeal) or Int(stage) <= Int(@round.stage) { return false }
  if @ending.contains("ruling") and @chances.get(:reopen) is some(chance) {
    @cut_short.push(chance.days_left)
  }

  @use_chance(:appeal, "appeal", today)
  @round = round
  @rules = rules
  @party = :merchant
  @days_left = rules.days
  true
}

// Returns false if the action is refused.
fn Case.act(edit self, action: Action, rulebook: Rulebook, today: Int) -> Bool {
  if action is :appeal(stage) { return @appeal(stage, rulebook, today) }
  if action is :notice(round, _)
      and @chances.has(:reopen)
      and Int(round.stage) > Int(@round.stage) {
    @use_chance(:reopen, "notice", today)
  }

  open = @count(:open)
  if open == 0 {
    if action is :notice(_, demand) {
      if demand is some(cents) { @amounts.push(cents) }
      @concerns.push(:notice(today, @amounts[@amounts.size - 1], open))
    }

    if action is :rule(cents) { @concerns.push(:ruling(today, cents, @gift)) }
    if action is :concede(cents) { @concerns.push(:concession(today, cents)) }
    return true
  }

  match action {
    :appeal(_) => panic("appeals were dealt with")
    :concede(cents) | :withdraw(cents) if cents > open => return false
    :rule(cents) if cents > open => return false
    :concede(cents) => {
      _ = @settle(cents, :conceded)
      @gift = Gift { giver: "concession", cents: 0 }
      @end("the merchant conceded on {day(today)}")
    }
    :withdraw(cents) => {
      won = @settle(cents, :won)
      @gift = Gift { giver: "withdrawal", cents }
      @end("the issuer withdrew on {day(today)}", to_reopen: won)
    }
    :rule(cents) => {
      won = @settle(cents, :won)
      lost = @settle(open - cents, :lost)
      @gift = Gift { giver: "earlier ruling", cents }
      @end("there was a ruling on {day(today)}", to_appeal: lost, to_reopen: won)
    }
    :submit(documents) => {
      @documents.extend(documents)
      if @party is :merchant and @unmet() == 0 {
        @party = if @rules.issuer_days is none { :network } else { :issuer }
        @days_left = @rules.issuer_days else 0
      }
    }
    :notice(round, demand) => {
      if Int(round.stage) < Int(@round.stage) { return false }
      @rules = rulebook[round]
      if round != @round or @party is not :merchant { @days_left = @rules.days }
      @round = round
      @party = :merchant
      if demand is some(cents) {
        @amounts.push(cents)
        while @count(:open) > cents { _ = @settle(1, :won) }
        while @cents.size < cents { @cents.push(:open) }
        asks_again = cents > @cents.size - @count(:won)
        if asks_again { @concerns.push(:notice(today, cents, @count(:open))) }
        if asks_again or not @cut_short.is_empty() { @concerns.push(:doubt(today)) }
      }
    }
  }

  true
}

pub data Purchase {
  paid: Int,
  refunded: Int = 0,
  cases: Map<Id, Case> = Map(),
  // Each notice that was accepted, with its day and its dispute.
  notices: List<(Int, Id, Action)> = [],
}

// Returns false if the action is refused.
fn Purchase.act(edit self, id: Id, action: Action, rulebook: Rulebook, today: Int) -> Bool {
  if action is :notice(named, _) and not rulebook.has(named) { return false }
  if edit @cases.get(id) is some(case) { return case.act(action, rulebook, today) }

  :notice(round, some(cents)) = action else return false
  @cases[id] = Case {
    cents: List.filled(cents, Fate.open),
    round,
    rules: rulebook[round],
    days_left: rulebook[round].days,
    amounts: [cents],
  }

  true
}

pub data Model { rulebook: Rulebook, today: Int = 1, purchases: Map<PaymentId, Purchase> = Map() }

// Returns false if the step is refused.
pub fn Model.step(edit self, payment: PaymentId, step: Step) -> Bool {
  match step {
    :wait(days) => for _ in 0..days {
      @today += 1
      for _, edit purchase in @purchases {
        for _, edit case in purchase.cases { case.pass_midnight(@today - 1) }
      }
    }
    :pay(paid) => {
      if @purchases.has(payment) { return false }
      @purchases[payment] = Purchase { paid }
    }
    :refund(cents) => {
      edit purchase = @purchases.get(payment) else return false
      if purchase.refunded + cents > purchase.paid { return false }
      purchase.refunded += cents
    }
    :act(id, action) => {
      edit purchase = @purchases.get(payment) else return false
      if purchase.notices.has((@today, id, action)) { return false }
      if not purchase.act(id, action, @rulebook, @today) { return false }
      if action is :notice(_, _) { purchase.notices.push((@today, id, action)) }
    }
  }

  true
}

fn Case.has_turn(self, turn: Turn, today: Int) -> Bool {
  if @count(:open) == 0 { return turn is :over(_) }
  match @party {
    :merchant => turn == :merchant(day(today + @days_left))
    :issuer => turn == :issuer(day(today + @days_left))
    :network => turn is :network
  }
}

// Returns the least and the most refunded cents that a claim takes, or none if it can't take any.
fn Purchase.claimed_again(self, claimed: Int) -> (Int, Int)? {
  // The refund covers the payment's first cents, and the claim may start there or at the far end.
  cents = List.filled_by(@paid, cent => cent)
  at_most = cents.count(cent => cent < @refunded and cent < claimed)
  at_least = cents.count(cent => cent < @refunded and cent >= @paid - claimed)
  if at_most > 0 { (at_least, at_most) } else { none }
}

fn Purchase.refund_words(self, claimed: Int) -> Text? {
  (least, most) = try @claimed_again(claimed)
  if least == most { return "{Money.units(most)} already refunded is" }
  if least == 0 { return "up to {Money.units(most)} already refunded may be" }
  "between {Money.units(least)} and {Money.units(most)} already refunded is"
}

// Returns a notice's note and its flag, or nothing if it has no flag.
fn Purchase.notice_lines(self, on_day: Int, cents: Int, open: Int) -> List<Text> {
  range = @refund_words(cents) else return []
  notice = "the notice of {day(on_day)}"
  note: Text = if open == 0 {
    "came after the dispute was over. If it stands, log it as a new dispute"
  } else {
    "asked for {Money.units(cents)}, which left {Money.units(open)} contested"
  }

  [
    "    Note: {notice} {note}",
    "    FLAG: {notice} asks for {Money.units(cents)}, so {range} claimed again",
  ]
}

// Returns a late ruling's note and its flags, or nothing if it has no flag.
fn Purchase.ruling_lines(self, on_day: Int, cents: Int, after: Gift) -> List<Text> {
  given = after.cents
  if cents == given { return [] }

  ruling = "the ruling of {day(on_day)}"
  var lines: List<Text> = [
    "    Note: {ruling} came after the dispute was over",
    "    FLAG: {ruling} gives the merchant {Money.units(cents)},"
      + " but the {after.giver} gave them {Money.units(given)}",
  ]

  if cents < given and @refund_words(given - cents) is some(range) {
    lines.push("    FLAG: {ruling} takes {Money.units(given - cents)}, so {range} claimed again")
  }

  lines
}

// Returns a late concession's note and its flag, or nothing if it has no flag.
fn Purchase.concession_lines(self, on_day: Int, cents: Int) -> List<Text> {
  range = @refund_words(cents) else return []
  concession = "the concession of {day(on_day)}"
  [
    "    Note: {concession} came after the dispute was over",
    "    FLAG: {concession} gives up {Money.units(cents)}, so {range} claimed again",
  ]
}

// Returns the flags that single moves should have in the report, under their notes, and the checks.
fn Purchase.warnings(self) -> List<Text> {
  @cases.values().flat_map(case => case.concerns.flat_map(concern => match concern {
    :notice(on_day, cents, open) => @notice_lines(on_day, cents, open)
    :ruling(on_day, cents, after) => @ruling_lines(on_day, cents, after)
    :concession(on_day, cents) => @concession_lines(on_day, cents)
    :doubt(on_day) => [
      Text("    CHECK: the notice of {day(on_day)} may ask for money shown as won"),
    ]
  }))
}

// Returns a dispute's file and a line for each useless document in it, or nothing if it has none.
fn Case.document_lines(self, rulebook: Rulebook) -> List<Text> {
  var on_file = List<Document>()
  for document in @documents { on_file.push_unique(document) }
  useless = on_file.filter(document => {
    rulebook.all((_, rules) => rules.needs.all(choices => not choices.has(document)))
  })

  if useless.is_empty() { return [] }
  [Text("    On file: {on_file.map(document => document.name).join(", ")}")]
    + useless.map(document => "    CHECK: nothing in the policy accepts \"{document.name}\"")
}

fn by_words(today: Int, days_left: Int) -> Text {
  left: Text = if days_left == 0 { "today" } else { "in {days_left.with_noun("day", "days")}" }
  "by {day(today + days_left)} ({left})"
}

// Returns a dispute's ending and a line for each open window, or nothing if it has none.
fn Case.window_lines(self, today: Int) -> List<Text> {
  if @chances.is_empty() { return [] }
  [Text("    Over: {@ending}")] + Way.all.filter_map(way => {
    chance = try @chances.get(way)
    words = if way is :appeal { "the merchant may appeal" } else { "the issuer may reopen" }
    "    Not final: {words} {Money.units(chance.cents.size)} {by_words(today, chance.days_left)}"
  })
}

// Returns how the lines start that tell of this dispute's next move.
fn Case.next_move(self, today: Int) -> List<Text> {
  if @count(:open) == 0 { return [] }

  at_stake = Money.units(@count(:open))
  due = by_words(today, @days_left)
  match @party {
    :network => ["    Next: the network rules on {at_stake}"]
    :issuer => ["    Next: the issuer replies {due}, or gives up {at_stake}"]
    :merchant => {
      var lines: List<Text> = ["    Next: the merchant submits evidence {due}, or loses {at_stake}"]
      if @unmet() == 0 { lines.push("    Needed: a submission, but no new documents") }
      lines + List.filled(@unmet(), Text("    Needed: "))
    }
  }
}

// Returns how the lines start that give this payment's portions, its own flags and its next moves.
fn Purchase.key_lines(self, today: Int) -> List<Text> {
  cents = @cases.values().flat_map(case => case.cents)
  [open, won, conceded, lost] = Fate.all.map(fate => Money.units(cents.count(cent => cent == fate)))
    else panic("there are four fates")
  var lines: List<Text> = [
    "  Disputed {Money.units(cents.size)} = won {won} + conceded {conceded}"
      + " + lost {lost} + contested {open}",
  ]

  claimed = cents.size - won.units
  if @refund_words(claimed) is some(range) { lines.push("  FLAG: {range} claimed again") }
  if claimed > @paid {
    lines.push("  FLAG: {Money.units(claimed - @paid)} more is claimed")
  }

  lines + @cases.values().flat_map(case => case.next_move(today))
}

fn Purchase.expect_same(self, account: Account, today: Int) {
  expect account.payment.paid.units == @paid and account.payment.refunded.units == @refunded
  expect account.payment.disputes.size == @cases.size

  var claimed = 0
  for id, case in @cases {
    found = account.payment.disputes[id.name]
    portions = [found.split.contested, found.split.won, found.split.conceded, found.split.lost]
    expect portions.map(portion => portion.units) == Fate.all.map(fate => case.count(fate))
    expect case.has_turn(found.turn, today)
    expect found.terms.reason == case.round.reason.name
      and found.terms.stage == case.round.stage.name
    expect found.missing_evidence().size == case.unmet()
    claimed += case.cents.count(cent => cent is not :won)
  }

  flag = account.totals.refund_flag.map(range => (range.at_least.units, range.at_most.units))
  expect flag == @claimed_again(claimed)
  expect account.totals.overclaimed.units == max(claimed - @paid, 0)
}

// The header is on line 1.
fn lines_where(rows: [Row], matches: fn(Row) -> Bool) -> List<Int> {
  List.filled_by(rows.size, at => at + 2).filter(line => matches(rows[line - 2]))
}

// Returns the lines that mark one of a payment's disputes, or with none, the payment itself.
fn Model.marks(self, rows: [Row], payment: PaymentId, dispute: Id?) -> List<Text> {
  lines = lines_where(rows, row => {
    if not row.is_refused_on(@today) or row.payment != payment { return false }
    if row.slip is :cell_too_few | :cell_too_many { return false }
    if row.step is :act(id, _) and @purchases[payment].cases.has(id) { return dispute == id }
    dispute is none
  })

  (indent, subject) = if dispute is none { ("  ", "payment") } else { ("    ", "dispute") }
  lines.map(line => "{indent}CHECK: line {line} was refused, so this {subject} may be wrong")
}

// Returns a payment's heading and its disputes', each followed by its marks.
fn Model.outline(self, rows: [Row], payment: PaymentId) -> List<Text> {
  var lines = [Text("Payment {payment.name}")] + @marks(rows, payment, none)
  for id, _ in @purchases[payment].cases {
    lines += [Text("  Dispute {id.name}")] + @marks(rows, payment, id)
  }

  lines
}

// Returns the rows of the table of windows, with one space between cells.
fn Model.window_rows(self) -> List<Text> {
  var rows = List<Text>()
  for way in Way.all {
    for days_left in 0..=30 {
      for payment, purchase in @purchases {
        for id, case in purchase.cases {
          chance = case.chances.get(way) else continue
          if chance.days_left != days_left { continue }
          rows.push(
            "{way.name} {day(@today + days_left)} {payment.name} {id.name} {case.round.stage.name}"
              + " {Money.units(chance.cents.size)}"
          )
        }
      }
    }
  }

  rows
}

pub fn expect_same(model: Model, policy: Policy, rows: [Row]) {
  statement = statement_of(rows, policy, model.today)
  expect statement.later_lines.sorted()
    == lines_where(rows, row => row.day > model.today and row.slip is :faultless)
  expect statement.refused.map(refusal => refusal.line)
    == lines_where(rows, row => row.is_refused_on(model.today))

  disputed = model.purchases.keys().filter(id => not model.purchases[id].cases.is_empty())
  expect statement.accounts.map(account => account.id) == disputed.map(id => Text(id.name))
  for at, id in disputed {
    model.purchases[id].expect_same(statement.accounts[at], model.today)
  }

  text = report.render(statement)
  expect report.render(statement, day(model.today)) == shortened(text, model.today)
  warnings = disputed.flat_map(id => model.purchases[id].warnings())
  expect runs_of("    FLAG", text) == warnings.filter(line => not line.starts_with("    CHECK"))
  expect text.lines().filter(line => is_warning(line)).map(line => Text(line))
    == warnings.filter(line => is_warning(line))
  expect outline_of(text) == disputed.flat_map(id => model.outline(rows, id))

  cases = disputed.flat_map(id => model.purchases[id].cases.values())
  expect runs_of("    CHECK: nothing", text)
    == cases.flat_map(case => case.document_lines(model.rulebook))

  expect runs_of("    Not final", text) == cases.flat_map(case => case.window_lines(model.today))
  expect window_rows_of(text) == model.window_rows()
  expect text.lines().filter(line => line.contains(" reopened ")).map(line => Text(line))
    == cases.flat_map(case => case.reopenings)

  printed = text.lines().filter(line => is_key_line(line))
  starts = disputed.flat_map(id => model.purchases[id].key_lines(model.today))
  expect printed.size == starts.size
  for at, start in starts { expect printed[at].starts_with(start) }
}
