// What the tests of several modules share.
import time { Date }
import ./policy { Policy }

pub const policy_json: [u8] = embed "../examples/policy.json"
pub const log_csv: Str = embed "../examples/log.csv"
pub const report_txt: Str = embed "../examples/report.txt"

pub const header = "date,event,payment,dispute,stage,reason,amount,documents\n"

pub fn cells_of(row: Str) -> List<Text> { row.split(',').map(cell => Text(cell)) }

// A slip makes a row unreadable, whatever its date.
pub type Slip = faultless | bad_date | bad_event | cell_too_few | cell_too_many

// Returns a row's cells: `others`, which begin with its date and its event, and `spare` at `at`.
// The spare cell is the one that a slip leaves out or repeats.
pub fn Slip.cells(self, others: [Text], spare: Str, at: Int) -> List<Text> {
  var cells = copy others
  if self is :bad_date { cells[0] = "1/2/2027" }
  if self is :bad_event { cells[1].insert(0, "un") }
  if self is not :cell_too_few { cells.insert(at, spare) }
  if self is :cell_too_many { cells.insert(at, spare) }
  cells
}

pub fn sample_policy() -> Policy { Policy.read(policy_json) }

// A policy in which fraud's first two stages open windows.
pub const windows_json = """
  \{"stages": ["inquiry", "chargeback", "arbitration"], "reasons": \{
    "fraud": \{
      "inquiry": \{"merchant_days": 7, "issuer_days": 14, "reopen_days": 60,
        "evidence": \{"proof of purchase": ["receipt"]}},
      "chargeback": \{"merchant_days": 20, "issuer_days": 30, "reopen_days": 15, "appeal_days": 10,
        "evidence": \{"proof of purchase": ["receipt"], "proof of identity": ["3ds_record"]}},
      "arbitration": \{"merchant_days": 5, "evidence": \{"summary of the case": ["case_file"]}}
    },
    "not_received": \{
      "chargeback":
        \{"merchant_days": 15, "issuer_days": 30, "evidence": \{"proof of delivery": ["tracking"]}}
    }
  }}
  """

pub fn windows_policy() -> Policy { Policy.read(windows_json) }

// Every character that's ignored around a name: Unicode's white space, and some that are invisible.
pub fn all_spaces() -> List<Text> {
  ranges = [
    (0x9, 0xd),
    (0x20, 0x20),
    (0x85, 0x85),
    (0xa0, 0xa0),
    (0x1680, 0x1680),
    (0x2000, 0x200f),
    (0x2028, 0x202f),
    (0x205f, 0x2069),
    (0x3000, 0x3000),
    (0xfeff, 0xfeff),
  ]
  ranges.flat_map(((first, last)) => List.filled_by(last + 1 - first, at => text_of(first + at)))
}

pub fn text_of(code: Int) -> Text { "{Char.of(u32(code)) else panic("it's a character")}" }

// Counts days so that day 1 is January 1, 2027.
pub fn day(number: Int) -> Date {
  Date { year: 2027, month: 1, day: 1 }.plus_days(number - 1) else panic("the day is in range")
}
