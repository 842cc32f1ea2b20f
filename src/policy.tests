import ./samples { all_spaces, policy_json, sample_policy, windows_policy }

fn with_change(before: Str, after: Str) -> Policy {
  Policy.read(policy_json.replace(before, after))
}

test "each reason has its own terms at each of its stages" {
  policy = Policy.read(policy_json)
  expect policy.terms("fraud", "chargeback").merchant_days == 20
  expect policy.terms("not_received", "chargeback").merchant_days == 15
  expect policy.terms("not_received", "chargeback").issuer_days == 30
  expect policy.terms("fraud", "arbitration").issuer_days is none
  expect policy.terms("not_received", "inquiry") fails :unknown_stage("not_received", "inquiry")
  expect policy.terms("froud", "inquiry") fails :unknown_reason("froud")
}

test "a stage keeps its position when a reason skips an earlier one" {
  expect sample_policy().terms(each("fraud", "not_received"), "chargeback").position == 1
}

test "any one acceptable document meets a requirement" {
  terms = sample_policy().terms("fraud", "chargeback")
  expect terms.missing(Set()).map(needed => needed.name)
    == ["proof of purchase", "proof of identity"]
  expect terms.missing(Set.of(["invoice", "tracking"]))
    == [Requirement { name: "proof of identity", acceptable: ["3ds_record", "address_match"] }]
  expect terms.missing(Set.of(["receipt", "address_match"])).is_empty()
}

test "the stages are listed once each" {
  expect with_change(`["inquiry",`, `["inquiry", "inquiry",`) fails :repeated_stage("inquiry")
  expect with_change(`["inquiry",`, "[") fails :unlisted_stage("fraud", "inquiry")
}

test "a policy that couldn't be followed is refused" {
  expect with_change("issuer_days", "isuer_days") fails json.Error { .. }
  expect with_change(": 7,", ": -7,") fails json.Error { .. }
  expect with_change(`["case_file"]`, "[]") fails json.Error { .. }
  expect with_change("case_file", each("", "case;file", " case_file")) fails json.Error { .. }
  expect with_change("case_file", "case_file\u{a0}") fails json.Error { .. }
  expect with_change(`"not_received"`, `"fraud"`) fails json.Error { .. }
}

test "no stage, reason or document may have a space of any kind around its name" {
  name = each("arbitration", "not_received", "case_file")
  for space in all_spaces() {
    for padded in ["{space}{name}", "{name}{space}"] {
      expect with_change("\"{name}\"", json.encode(padded)) fails json.Error { .. }
    }

    _ = with_change("\"{name}\"", json.encode("{name}{space}2"))
  }
}

test "a stage may give days to reopen and to appeal" {
  inquiry = windows_policy().terms("fraud", "inquiry")
  expect inquiry.reopen_days == 60 and inquiry.appeal_days is none
  chargeback = windows_policy().terms("fraud", "chargeback")
  expect chargeback.reopen_days == 15 and chargeback.appeal_days == 10
}

test "a window's days are a whole number from 0" {
  field = each("reopen_days", "appeal_days")
  _ = with_change(": 7,", ": 7, \"{field}\": 0,")
  expect with_change(": 7,", ": 7, \"{field}\": {each("-1", "1.5")},") fails json.Error { .. }
}

test "a reason's last stage has no window, in whatever order its stages are written" {
  plain = `{"merchant_days": 1, "evidence": {}}`
  windowed = plain.replace("1,", "1, \"{each("reopen_days", "appeal_days")}\": 0,")
  start = `{"stages": ["a", "b", "c"], "reasons": {"none": {}, "r": {`
  _ = Policy.read(start + "\"b\": {plain}, \"a\": {windowed}" + "}}}")
  expect Policy.read(
    start + "\"b\": {windowed}, \"a\": {plain}" + "}}}"
  ) fails :window_at_last_stage("r", "b")
}
