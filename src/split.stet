// Divides a disputed amount into the portions that are won, conceded, lost and still contested.

pub type Money = Decimal(2)
pub type Portion = Money where it >= 0
pub type Amount = Money where it > 0

// How cents stop being contested, as the merchant sees it.
pub type Outcome = won | conceded | lost

pub type Split {
  pub readonly disputed: Portion = 0,
  pub readonly won: Portion = 0,
  pub readonly conceded: Portion = 0,
  pub readonly lost: Portion = 0,
  pub readonly contested: Portion = 0,
}
  claim @won + @conceded + @lost + @contested == @disputed
  // What's decided stays decided, unless it's reopened.
  claim every method except [reopen] {
    @won >= old @won and @conceded >= old @conceded and @lost >= old @lost
  }

// Returns a split in which all of the amount is contested.
pub fn Split.new(disputed: Portion) -> Split {
  claim result.disputed == disputed and result.contested == disputed

  Split { disputed, contested: disputed }
}

// Returns what the issuer has taken or still wants.
pub fn Split.claimed(self) -> Portion { @conceded + @lost + @contested }

// Says that `after` is `before` with `amount` moved from contested to `outcome`, and nothing else.
pub spec fn is_decided(before: Split, after: Split, outcome: Outcome, amount: Money) -> Bool {
  after.disputed == before.disputed
    and after.contested == before.contested - amount
    and after.won == before.won + (if outcome is :won { amount } else { 0 })
    and after.conceded == before.conceded + (if outcome is :conceded { amount } else { 0 })
    and after.lost == before.lost + (if outcome is :lost { amount } else { 0 })
}

pub fn Split.decide(edit self, outcome: Outcome, amount: Portion) {
  require amount <= @contested
  claim is_decided(old self, self, outcome, amount)

  @contested -= amount
  match outcome {
    :won => @won += amount
    :conceded => @conceded += amount
    :lost => @lost += amount
  }
}

pub fn Split.decide_rest(edit self, outcome: Outcome) {
  claim is_decided(old self, self, outcome, old @contested)

  @decide(outcome, @contested)
}

// Makes cents that were won or lost contested again. Conceded ones never are.
internal fn Split.reopen(edit self, outcome: Outcome, amount: Portion) {
  proved require (outcome is :won and amount <= @won) or (outcome is :lost and amount <= @lost)
  claim is_decided(self, old self, outcome, amount)

  if outcome is :won { @won -= amount } else { @lost -= amount }
  @contested += amount
}

// Follows a new demand. Less than what's contested gives up the difference, and more than what was
// ever disputed adds the increase. Anything between would reopen decided cents, so it does nothing.
pub fn Split.restate(edit self, demand: Amount) {
  claim @disputed == max(old @disputed, demand)
  claim @won == old @won + max(old @contested - demand, 0)
  claim @conceded == old @conceded and @lost == old @lost

  if demand < @contested {
    @decide(:won, @contested - demand)
  } else if demand > @disputed {
    @contested += demand - @disputed
    @disputed = demand
  }
}

// Returns none if the total is too large for a Money.
pub fn Split.plus(self, other: Split) -> Split? {
  Split {
    disputed: try @disputed.checked_add(other.disputed),
    won: @won + other.won,
    conceded: @conceded + other.conceded,
    lost: @lost + other.lost,
    contested: @contested + other.contested,
  }
}
