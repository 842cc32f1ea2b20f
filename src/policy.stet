// The finance team's stages, deadlines and acceptable evidence for each dispute reason.
import json { Json }
import ./spaces

// The log's cells are trimmed, and split at semicolons, so it could never match any other name.
pub type Name = Text
  where not it.is_empty() and it == spaces.trim(it) and not it.contains(";"),
    "must not be blank, have spaces around it or contain a semicolon"

pub type Days = Int where it >= 0

// Any one of the acceptable documents meets a requirement.
pub data Requirement { name: Text, acceptable: List<Text> }

// What one reason asks at one stage.
pub data Terms {
  reason: Text,
  stage: Text,
  // The stage's place in the policy's list, which is the same for every reason.
  position: Int,
  merchant_days: Days,
  // This is none if the card network rules once the merchant has answered.
  issuer_days: Days?,
  // How long after the dispute ends a notice may reopen it, or the merchant may appeal, if at all.
  reopen_days: Days?,
  appeal_days: Days?,
  evidence: List<Requirement>,
}

pub type Policy { reasons: Map<Text, Map<Text, Frozen<Terms>>> }
  claim are_under_own_names(@reasons)

spec fn are_under_own_names(reasons: Map<Text, Map<Text, Frozen<Terms>>>) -> Bool {
  every reason, stages in reasons {
    every stage, terms in stages { terms.reason == reason and terms.stage == stage }
  }
}

pub type PolicyError =
  | repeated_stage(Text)
  | unlisted_stage(reason: Text, stage: Text)
  | window_at_last_stage(reason: Text, stage: Text)

pub PolicyError is Shown {
  fn text(self) -> Text {
    match self {
      :repeated_stage(stage) => "the stage {stage} is listed twice"
      :unlisted_stage(reason, stage) => "{reason} has the stage {stage}, which isn't in \"stages\""
      :window_at_last_stage(reason, stage) =>
        "{reason} has no stage after {stage}, so that can't have reopen_days or appeal_days"
    }
  }
}

pub type NoTerms = unknown_reason(Text) | unknown_stage(reason: Text, stage: Text)

pub NoTerms is Shown {
  fn text(self) -> Text {
    match self {
      :unknown_reason(reason) => "the policy has no reason {reason}"
      :unknown_stage(reason, stage) => "the policy has no stage {stage} for {reason}"
    }
  }
}

data PolicyFile { stages: List<Name>, reasons: Map<Name, Map<Name, StageFile>> }

data StageFile {
  merchant_days: Days,
  issuer_days: Days?,
  reopen_days: Days?,
  appeal_days: Days?,
  evidence: Map<Text, Documents>,
}

type Documents = List<Name> where it.size > 0, "must list at least one document"

PolicyFile is Json

// Reads a policy from JSON. An unknown field is refused, since it may be a misspelled deadline.
pub fn Policy.read(source: [u8]) -> Policy {
  file = json.decode_strict<PolicyFile>(source)
  var positions = Map<Text, Int>()
  for position, stage in file.stages {
    if positions.has(stage) { fail PolicyError.repeated_stage(stage) }
    positions[stage] = position
  }

  var reasons = Map<Text, Map<Text, Frozen<Terms>>>()
  for reason, stages in file.reasons {
    edit by_stage = reasons.get_or_insert(reason, Map())
    for stage, given in stages {
      position = positions.get(stage) else fail PolicyError.unlisted_stage(reason, stage)
      by_stage[stage] = Frozen.of(Terms {
        reason,
        stage,
        position,
        merchant_days: given.merchant_days,
        issuer_days: given.issuer_days,
        reopen_days: given.reopen_days,
        appeal_days: given.appeal_days,
        evidence: given.evidence.map((name, documents) => {
          Requirement { name, acceptable: documents.map(document => Text(document)) }
        }),
      })
    }

    if by_stage.values().max_by(terms => terms.position) is some(last)
        and (last.reopen_days is not none or last.appeal_days is not none) {
      fail PolicyError.window_at_last_stage(reason, last.stage)
    }
  }

  Policy { reasons }
}

pub fn Policy.terms(self, reason: Str, stage: Str) -> Frozen<Terms> {
  claim succeeds == (@reasons.get(reason) is some(known) and known.has(stage))
  claim if succeeds { result.reason == reason and result.stage == stage }

  stages = @reasons.get(reason) else fail NoTerms.unknown_reason(reason)
  stages.get(stage) else fail NoTerms.unknown_stage(reason, stage)
}

// Says that some requirement of some reason and stage accepts a document.
pub spec fn Policy.accepts(self, document: Str) -> Bool {
  any _, stages in @reasons {
    any _, terms in stages {
      terms.evidence.any(needed => needed.acceptable.has(document))
    }
  }
}

pub fn Policy.documents(self) -> Set<Text> {
  claim every document: Text { result.has(document) == @accepts(document) }

  all_terms = @reasons.values().flat_map(stages => stages.values())
  Set.of(all_terms.flat_map(terms => terms.evidence).flat_map(needed => needed.acceptable))
}

// Returns the requirements that none of the documents meets, in the policy's order.
pub fn Terms.missing(self, documents: Set<Text>) -> List<Requirement> {
  claim every needed in @evidence {
    result.has(needed) == every document in needed.acceptable { not documents.has(document) }
  }

  claim every needed in result { @evidence.has(needed) }

  @evidence.filter(needed => not needed.acceptable.any(document => documents.has(document)))
}
