// What the tests of several modules share.
import time { Date }
import ./policy { Policy }

pub const policy_json: [u8] = embed "../examples/policy.json"
pub const log_csv: Str = embed "../examples/log.csv"
pub const report_txt: Str = embed "../examples/report.txt"

pub const header = "date,event,payment,dispute,stage,reason,amount,documents\n"

pub fn sample_policy() -> Policy { Policy.read(policy_json) }

// Counts days so that day 1 is January 1, 2027.
pub fn day(number: Int) -> Date {
  Date { year: 2027, month: 1, day: 1 }.plus_days(number - 1) else panic("the day is in range")
}
