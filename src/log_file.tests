import sim
import ./samples { Slip, all_spaces, cells_of, day, header, log_csv, text_of }

fn problem(row: Str) -> Text {
  log = read(header + row)
  expect log.entries.is_empty() and log.unreadable.size == 1
  log.unreadable[0].message
}

test "every kind of event is read" {
  log = read(
    header + """
      2027-01-01,payment,P,,,,100,
      2027-01-02,refund,P,,,,0.5,
      2027-01-03,notice,P,D,inquiry,fraud,99.99,
      2027-01-04,notice,P,D,chargeback,fraud,,
      2027-01-05,submission,P,D,,,,receipt; tracking;
      2027-01-06,submission,P,D,,,,
      2027-01-07,concession,P,D,,,1.00,
      2027-01-08,withdrawal,P,D,,,2.00,
      2027-01-09,ruling,P,D,,,0,
      2027-01-10,appeal,P,D,arbitration,,,
      """
  )
  expect log.entries.map(entry => entry.event) == [
    :payment(100.00),
    :refund(0.50),
    :notice("D", "inquiry", "fraud", 99.99),
    :notice("D", "chargeback", "fraud", none),
    :submission("D", ["receipt", "tracking"]),
    :submission("D", []),
    :concession("D", 1.00),
    :withdrawal("D", 2.00),
    :ruling("D", 0),
    :appeal("D", "arbitration"),
  ]
}

test "a spreadsheet's export is read, whatever its order of columns" {
  log = read(
    "\u{feff}Note,Amount,Date,Event,Payment,Dispute,Stage,Reason,Documents\r\n"
      + "\"two\r\nlines\", 5 ,2027-01-01,payment,P,,,,\r\n,,,,,,,,\r\n\r\n"
      + ",1,2027-01-02,refund,P,,,,\r\n"
  )
  expect log == LogFile {
    entries: [
      Entry { line: 2, date: day(1), payment: "P", event: :payment(5.00) },
      Entry { line: 6, date: day(2), payment: "P", event: :refund(1.00) },
    ],
  }
}

test "a row that makes no sense is set aside, with the reason" {
  expect problem("2027-02-30,refund,P,,,,1,")
    == `the date must be a date such as 2027-01-31, not "2027-02-30"`
  expect problem("2027-01-01,protest,P,,,,1,").starts_with("the event must be one of payment, ")
  expect problem("2027-01-01,refund,,,,,1,") == "the payment is missing"
  expect problem("2027-01-01,notice,P,D,,fraud,1,") == "the stage is missing"
  expect problem("2027-01-01,ruling,P,D,,,,") == "the amount is missing"
  expect problem("2027-01-01,refund,P,,,,0.00,") == `the amount must be above 0, not "0.00"`
  expect problem("2027-01-01,refund,P,,,,1,000,") == "the row has 9 cells, and the header has 8"
  expect problem("2027-01-01,submission,P,D,,,5,")
    == `the amount must be blank in a submission, not "5"`
  expect problem("2027-01-01,appeal,P,D,,,,") == "the stage is missing"
  expect problem("2027-01-01,appeal,P,D,arbitration,fraud,,")
    == `the reason must be blank in an appeal, not "fraud"`
  expect problem("2027-01-01,appeal,P,D,arbitration,,5,")
    == `the amount must be blank in an appeal, not "5"`
}

test "a row that's set aside names what its cells do, unless they may be in the wrong columns" {
  (row, named): (Str, Place?) = each(
    ("1/2/2027,submission, P\u{a0}, D ,,,,", some(Place { payment: "P", dispute: "D" })),
    ("2027-01-01,refund,P,D,,,1,", some(Place { payment: "P", dispute: "D" })),
    ("2027-01-01,ruling,P,D,,,\"1\n2\",", some(Place { payment: "P", dispute: "D" })),
    ("2027-01-01,ruling,P, ,,,1,", some(Place { payment: "P" })),
    ("2027-01-01,ruling,,D,,,1,", none),
    ("2027-01-01,ruling,P,D,,,1", none),
    ("2027-01-01,ruling,P,D,,,1,000,", none),
    ("2027-01-01,ruling,P,D,,,1,\"\n,,,,,\"", some(Place { payment: "P", dispute: "D" })),
    ("2027-01-01,ruling,P,D,,,\"\n,,,,,\"", none),
    (
      "2027-01-01,submission,P,D,,,,\"photo\n2027-01-02,submission,P,D,,,,receipt\"",
      some(Place { payment: "P", dispute: "D" }),
    ),
  )
  expect read(header + row).unreadable.map(refusal => refusal.named) == [named]
}

test "an amount is never guessed or rounded" {
  amount = each("1.500", "0.001", "1e3", "-1", "$1", ".", "1..", "92233720368547758.08")
  expect problem("2027-01-01,refund,P,,,,{amount},")
    == "the amount must be a sum such as 1234.50, not \"{amount}\""
}

test "a file without its columns, or with an open quote, isn't read" {
  expect read("") fails BadHeader { column: "date" }
  expect read(header.replace("documents", "docs")) fails BadHeader { column: "documents" }
  expect read("amount," + header) fails BadHeader { column: "amount" }
  expect read(header + "\"2027") fails csv.ParseError { line: 2, kind: :unclosed_quote }
}

test "a row of several lines that's set aside names its last" {
  expect problem("\"a\nb\nc\"")
    == "the row has 1 cell, and the header has 8. A quoted cell runs down to line 4"
}

type Fate = entry | unreadable | blank

table Sample | fate: Fate  | text: Str {
  plain      | :entry      | ",2027-01-01,refund,P,,,,1,"
  two_lines  | :entry      | "\"a\nb\",2027-01-01,refund,P,,,,1,"
  hash_mark  | :entry      | "#,2027-01-01,refund,P,,,,1,"
  no_date    | :unreadable | ",,refund,P,,,,1,"
  no_event   | :unreadable | ",2027-01-01,,P,,,,1,"
  only_note  | :unreadable | "call them,,,,,,,,"
  short      | :unreadable | "oops"
  long       | :unreadable | ",,,,,,,,,x"
  heading    | :unreadable | "note,date,event,payment,dispute,stage,reason,amount,documents"
  empty      | :blank      | ""
  commas     | :blank      | " ,, ,"
}

test "each row that isn't blank is read or set aside, under its own line" (samples: List<Sample>) {
  var text = "note," + header.trim(), entry_lines = List<Int>(), unreadable_lines = List<Int>()
  for sample in samples {
    text.add("\n")
    line = text.count("\n") + 1
    text.add(sample.text)
    match sample.fate {
      :entry => entry_lines.push(line)
      :unreadable => unreadable_lines.push(line)
      :blank => {}
    }
  }

  log = read(text)
  expect log.entries.map(entry => entry.line) == entry_lines
  expect log.unreadable.map(refusal => refusal.line) == unreadable_lines
}

// Returns up to two spaces of any kind, but no line feed, which would change the rows' numbers.
fn padding(kinds: [Text]) -> Text {
  List.filled_by(Sim.below(3), _ => sim.one_of(kinds)).join("").replace("\n", "")
}

test "no mix of spaces around headings, values and documents changes what's read" (_run: u8) {
  kinds = all_spaces()
  log = log_csv + "1/2/2027,ruling,P-1002,D-2,,,1,\n,,,,,,,\n"
  padded = log.lines().map(
    line => line.split(',')
      .map(cell => {
        names = cell.split(';').map(name => "{padding(kinds)}{name}{padding(kinds)}")
        "\"{names.join(";")}\""
      })
      .join(",")
  )
  expect read(padded.join("\n")) == read(log)
}

test "only spaces are ignored, and only around a name" {
  kinds = Set.of(all_spaces())
  for code in 0..0x10000 {
    if code is 0x22 | 0xd800..=0xdfff { continue }  // A quote, and what isn't a character.
    mark = text_of(code)
    log = read("{header}2027-01-01,payment,\"{mark}P{mark}Q{mark}\",,,,1,")
    expect log.entries[0].payment
      == if kinds.has(mark) { "P{mark}Q" } else { "{mark}P{mark}Q{mark}" }
  }
}

// --- Stray quotes, and the rule of five commas ---

// Returns a log whose only row, from line 2 to `last`, is refused by the rule.
fn refused_down_to(last: Int, named: Place = Place { payment: "P", dispute: "D" }) -> LogFile {
  message = "a quoted cell takes in the rows down to line {last}, so look for a stray quote"
  LogFile { unreadable: [Refusal { line: 2, message, named }] }
}

type Commas = Int where 0 <= it <= 6

test "a row is refused just if one cell has a line break and five commas" (
  above: Commas,
  below: Commas,
) {
  line_break = each("", "\n", "\r\n")
  note = "\"{"2027-01-02, ".repeat(above)}{line_break}{"refund, ".repeat(below)}\""
  others = "\"a,b,c,d,e,f\",\"a,b,c,d,e\nf\""  // Neither counts, and they don't add up.
  in_row = "a,b,c,{header}{note},{others},2027-01-01,ruling,P,D,,,5,"
  in_header = "{note},{others},{header}"
  if line_break.is_empty() or above + below < 5 {
    expect read(in_row).entries.size == 1 and read(in_row).unreadable.is_empty()
    expect read(in_header) == LogFile {}
    return
  }

  expect read(in_row) == refused_down_to(4)
  expect read(in_header) fails StrayQuoteInHeader { last_line: 3 }
}

fn with_cell(row: Str, at: Int, cell: Str) -> Text {
  var cells = cells_of(row.trim())
  cells.insert(at, cell)
  cells.join(",")
}

test "in any column, only the commas count, and not whether a line looks like a row" {
  (note, is_refused): (Str, Bool) = each(
    ("Refund\nreason", false),
    ("2027-01-02\nrefund", false),
    ("2027-01-02, refund\nsent", false),
    ("a, b, c,\nrefund, by 2027-01-02", false),
    ("Called Ann, Bob and Cy, 2027-01-02, no answer\nOffer a credit, refund", false),
    ("Called Ann, Bob and Cy, 2027-01-02, no answer, and so on\nOffer a credit, refund", true),
    ("\n2027-01-02,appeal,P,D,arbitration", false),  // This row is within the rule's limit.
    ("\n2027-01-02,appeal,P,D,arbitration,", true),
    ("\n1/2/2027,appeal,P,D,arbitration,,,,", true),
    ("\n2027-01-02,notice,P,D,inquiry,fraud,100,", true),
    ("\n2027-01-02,Notice,P,D,inquiry,fraud,100,,", true),
    ("\n1/2/2027,notice,P,D,inquiry,fraud,100,,", true),
    ("\n1/2/2027,Notice,P,D,inquiry,fraud,100,,", true),
  )
  at = each(0..=8)
  row = with_cell("2027-01-01,payment,P,,,,5,", at, "\"{note}\"")
  log = read(with_cell(header, at, "note") + "\n" + row)
  in_header = with_cell(header, at, "\"{note}\"")
  if is_refused {
    expect log == refused_down_to(3, Place { payment: "P" })
    expect read(in_header) fails StrayQuoteInHeader { last_line: 2 }
  } else {
    expect log.entries.size == 1 and log.unreadable.is_empty()
    expect read(in_header) == LogFile {}
  }
}

test "two stray quotes can't hide the rows between them, whichever column they're in" {
  column = each(0..9)
  var first = cells_of("2027-01-02,submission,P,D,,,,photo,")
  var last = copy first
  first[column] = "\"{first[column]}"
  last[column] = "{last[column]}\""

  rows = [first.join(","), "2027-01-03,notice,P,E,inquiry,fraud,5,,", last.join(",")]
  text = rows.join(each("\n", "\r\n"))
  log = read(header.replace("\n", ",note\n") + text)
  quoted = text.split('"').list()[1]
  named = Place {
    payment: if column == 2 { quoted } else { "P" },
    dispute: if column == 3 { quoted } else { "D" },
  }

  expect log == refused_down_to(4, named)
}

table Cell | text: Str {
  blank    | ""
  word     | "fraud"
  date     | "2027-01-02"
  event    | "notice"
  comma    | "Dec 28, 2026"
}

type Cells = List<Cell> where 5 <= it.size <= 9

// The marks are in a column of notes, so what's left around them is a row with no mistake.
test "two ditto marks can't hide a row of six cells or more, whatever it holds" (cells: Cells) {
  hidden = cells.map(cell => cell.text).join(",")
  good = "2027-01-01,ruling,P,D,,,5,"
  name = each("Bo", "\"Lee, Ann\"", "\"Lee\nAnn\"")
  text = each(
    "{header.trim()},note,name\n{good},\",Bo\n{hidden},\",{name}",
    "name,note,{header}{name},\",{hidden}\nBo,\",{good}",
    "{header.trim()},name,note\n{good},{name},\"\n{hidden},\"",
  )
  expect read(text) == refused_down_to(text.lines().size)
}

type Slips = List<Slip> where 1 <= it.size <= 4

fn Refusal.last_line(self) -> Int {
  rest = @message.cut_text("down to line ").1 else return @line
  rest.cut(',').0.to_int() else panic("a number follows")
}

test "wherever two stray quotes fall, each line is read or named" (slips: Slips) {
  note_at = Sim.below(9)
  notice = cells_of("2027-01-02,notice,P,D,inquiry,fraud,5,")
  var lines = [cells_of(header.trim())] + slips.map(slip => slip.cells(notice, "call Ann", note_at))
  lines[0].insert(note_at, "note")

  last = 1 + Sim.below(slips.size)
  first = Sim.below(last)
  opening = Sim.below(lines[first].size)
  closing = Sim.below(lines[last].size)
  lines[first][opening].insert(0, "\"")
  lines[last][closing].add("\"")

  text = lines.map(cells => cells.join(",")).join(each("\n", "\r\n"))
  log = read(text) catch _ {
    expect first == 0  // Only a broken header costs the whole report.
    return
  }

  // With four commas or fewer, a heading can take in the first row. Then no other row fits.
  is_in_header = first == 0 and text.split('"').list()[1].count(",") <= 4
  if is_in_header { expect log.entries.is_empty() }
  for line in (if is_in_header { 3 } else { 2 })..=lines.size {
    expect log.entries.any(entry => entry.line == line)
      or log.unreadable.any(refusal => refusal.line <= line <= refusal.last_line())
  }
}
