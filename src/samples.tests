// What the tests of several modules share.
import time { Date }
import ./policy { Policy }

pub const policy_json: [u8] = embed "../examples/policy.json"
pub const log_csv: Str = embed "../examples/log.csv"
pub const report_txt: Str = embed "../examples/report.txt"

pub const header = "date,event,payment,dispute,stage,reason,amount,documents\n"

pub fn sample_policy() -> Policy { Policy.read(policy_json) }

// A policy in which fraud's first two stages open windows.
pub const windows_json = """
  \{"stages": ["inquiry", "chargeback", "arbitration"], "reasons": \{
    "fraud": \{
      "inquiry": \{"merchant_days": 7, "issuer_days": 14, "reopen_days": 60,
        "evidence": \{"proof of purchase": ["receipt"]}},
      "chargeback": \{"merchant_days": 20, "issuer_days": 30, "reopen_days": 15, "appeal_days": 10,
        "evidence": \{"proof of purchase": ["receipt"], "proof of identity": ["3ds_record"]}},
      "arbitration": \{"merchant_days": 5, "evidence": \{"summary of the case": ["case_file"]}}
    },
    "not_received": \{
      "chargeback":
        \{"merchant_days": 15, "issuer_days": 30, "evidence": \{"proof of delivery": ["tracking"]}}
    }
  }}
  """

pub fn windows_policy() -> Policy { Policy.read(windows_json) }

// Counts days so that day 1 is January 1, 2027.
pub fn day(number: Int) -> Date {
  Date { year: 2027, month: 1, day: 1 }.plus_days(number - 1) else panic("the day is in range")
}
