// The model's own copy of a policy's rules, which can be drawn at random and written as JSON.
import json { Json }
import /src/policy { Policy }

pub type Reason = fraud | not_received
pub type Stage = inquiry | chargeback | rebuttal | arbitration
pub data Round { reason: Reason, stage: Stage }

pub const inquiry = Round { reason: :fraud, stage: :inquiry }

pub type Document =
  | receipt
  | address_match
  | tracking
  | signature
  | rebuttal_letter
  | case_file
  | photo

pub type Choices = List<Document> where 1 <= it.size <= 3
pub type Needs = List<Choices> where it.size <= 2
pub type Days = Int where 0 <= it <= 30

// A turn with no issuer's days ends in a ruling.
pub data Rules {
  days: Days,
  issuer_days: Days?,
  needs: Needs,
  reopen_days: Days? = none,
  appeal_days: Days? = none,
}

pub type Rulebook = Map<Round, Rules>

pub fn example_rulebook() -> Rulebook {
  rows: List<(Reason, Stage, Days, Days?, Needs)> = [
    (:fraud, :inquiry, 7, 14, [[:receipt]]),
    (:fraud, :chargeback, 20, 30, [[:receipt], [:address_match]]),
    (:fraud, :rebuttal, 10, 10, [[:rebuttal_letter]]),
    (:fraud, :arbitration, 5, none, [[:case_file]]),
    (:not_received, :chargeback, 15, 30, [[:receipt], [:tracking, :signature]]),
    (:not_received, :rebuttal, 10, 10, [[:signature], [:rebuttal_letter]]),
    (:not_received, :arbitration, 5, none, [[:case_file]]),
  ]

  Map.of(rows, ((reason, stage, days, issuer_days, needs)) => {
    (Round { reason, stage }, Rules { days, issuer_days, needs })
  })
}

// Rules for each stage of each reason, and maybe one round that's left out.
pub data DrawnPolicy { rules: [[Rules; 4]; 2], gap: Round? }

pub fn DrawnPolicy.rulebook(self) -> Rulebook {
  var rulebook: Rulebook = Map()
  for reason in Reason.all {
    stages = Stage.all.filter(stage => Round { reason, stage } != @gap)
    for stage in stages {
      var rules = @rules[Int(reason)][Int(stage)]

      // A policy is refused if a reason's last stage has a window.
      if stage == stages.last() {
        rules = Rules { ..rules, reopen_days: none, appeal_days: none }
      }

      rulebook[Round { reason, stage }] = rules
    }
  }

  rulebook
}

data PolicyJson { stages: List<Stage>, reasons: Map<Text, Map<Text, StageJson>> = Map() }

PolicyJson is Json

data StageJson {
  merchant_days: Int,
  issuer_days: Int?,
  reopen_days: Int?,
  appeal_days: Int?,
  evidence: Map<Text, Choices>,
}

pub fn policy_of(rulebook: Rulebook) -> Policy {
  var file = PolicyJson { stages: Stage.all }

  // A reason's stages are written backward, since only the list of stages gives their order.
  for round in rulebook.keys().reversed() {
    Rules { days, issuer_days, needs, reopen_days, appeal_days } = rulebook[round]
    var evidence = Map<Text, Choices>()
    for number, choices in needs { evidence["need {number}"] = choices }
    edit stages = file.reasons.get_or_insert(round.reason.name, Map())
    stages[round.stage.name] = StageJson {
      merchant_days: days,
      issuer_days,
      reopen_days,
      appeal_days,
      evidence,
    }
  }

  Policy.read(json.encode(file))
}
