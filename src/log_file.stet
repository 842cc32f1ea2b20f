// Reads the log from CSV.
import csv
import time { Date }
import ./policy { Policy }
import ./rounds { Entry, Event, Place, Refusal, Statement }
import ./spaces
import ./split { Amount, Money, Portion }

// Each row that isn't blank is in one of these lists.
pub data LogFile { entries: List<Entry> = [], unreadable: List<Refusal> = [] }

pub data BadHeader { column: Text }

pub BadHeader is Shown {
  fn text(self) -> Text { "the header needs exactly one column named {@column}" }
}

type Column = date | event | payment | dispute | stage | reason | amount | documents

// Each kind of event, and the columns that it reads besides date, event and payment.
table Kind   | columns: List<Column> {
  payment    | [:amount]
  refund     | [:amount]
  notice     | [:dispute, :stage, :reason, :amount]
  submission | [:dispute, :documents]
  concession | [:dispute, :amount]
  withdrawal | [:dispute, :amount]
  ruling     | [:dispute, :amount]
  appeal     | [:dispute, :stage]
}

pub data StrayQuoteInHeader { last_line: Int }

pub StrayQuoteInHeader is Shown {
  fn text(self) -> Text {
    describe_stray_quote("a quoted cell of the header", @last_line)
  }
}

fn describe_stray_quote(cell: Str, last: Int) -> Text {
  "{cell} takes in the rows down to line {last}, so look for a stray quote"
}

data BadRow { message: Text }

// `positions` has each Column's place among the cells.
type Row { cells: [Text], positions: [Size] }

// Fails only if the file as a whole can't be read. A row that makes no sense is set aside.
pub fn read(text: Str) -> LogFile {
  var reader = csv.reader(text, ','), log = LogFile {}
  header: List<Text> = if reader.next() { read_header(reader.line, reader.row) } else { [] }
  positions = Column.all.map(column => position_of(column, header))
  while reader.next() {
    if reader.row.all(cell => spaces.trim(cell).is_empty()) { continue }
    log.add(reader.line, Row { cells: reader.row, positions }, header.size)
  }

  log
}

fn read_header(line: Int, cells: [Text]) -> List<Text> {
  if may_hide_rows(cells) {
    fail StrayQuoteInHeader { last_line: last_line(line, cells) }
  }

  cells.map(name => spaces.trim(name).lower_ascii())
}

fn LogFile.add(edit self, line: Int, row: Row, width: Size) {
  if may_hide_rows(row.cells) {
    message = describe_stray_quote("a quoted cell", last_line(line, row.cells))
    return @unreadable.push(Refusal { line, message, named: row.place(width) })
  }

  entry = read_entry(line, row, width) catch e {
    last = last_line(line, row.cells)
    extent: Text = if last > line { ". A quoted cell runs down to line {last}" } else { "" }
    return @unreadable.push(Refusal { line, message: e.message + extent, named: row.place(width) })
  }

  @entries.push(entry)
}

// Replays the entries. The statement counts the unreadable rows among those that were refused.
pub fn LogFile.statement(self, policy: Policy, today: Date) -> Statement {
  claim if rounds.replay(policy, @entries, today) returns replayed {
    succeeds
      and is_permutation(result.refused, replayed.refused + @unreadable)
      and identical(result, Statement { ..replayed, refused: result.refused })
  }

  var statement = rounds.replay(policy, @entries, today)
  statement.refused.extend(@unreadable)
  statement.refused.sort_by(refusal => refusal.line)
  statement
}

fn position_of(column: Column, header: [Text]) -> Size {
  if header.find(column.name) is some(at) and not header[at + 1..].has(column.name) { return at }
  fail BadHeader { column: column.name }
}

fn last_line(first: Int, cells: [Text]) -> Int { first + cells.sum(cell => cell.count("\n")) }

// Two stray quotes make one cell of all that's between them, and the file is still valid CSV. A
// note of several lines can look just the same, so one with as many commas is refused too.
fn may_hide_rows(cells: [Text]) -> Bool {
  cells.any(cell => cell.has('\n') and cell.count(",") >= 5)
}

fn read_entry(line: Int, row: Row, width: Size) -> Entry {
  // A comma too many or too few would put values under the wrong names.
  if row.cells.size != width {
    fail BadRow {
      message: "the row has {row.cells.size.with_noun("cell", "cells")}, and the header has {width}",
    }
  }

  date = Date.read(row.needed(:date)) else fail row.misfit(:date, "a date such as 2027-01-31")
  Entry { line, date, payment: row.needed(:payment), event: row.event() }
}

// Returns what a row names, even if its other cells are unreadable.
fn Row.place(self, width: Size) -> Place? {
  if @cells.size != width or @cell(:payment).is_empty() { return none }
  dispute: Text? = if @cell(:dispute).is_empty() { none } else { @cell(:dispute) }
  Place { payment: @cell(:payment), dispute }
}

fn Row.event(self) -> Event {
  kind = Kind.from_name(@needed(:event))
    else fail @misfit(:event, "one of {Kind.all.map(known => known.name).join(", ")}")

  // Whoever put an amount on a submission, say, expected it to do something.
  article = if kind is :appeal { "an" } else { "a" }
  for column in Column.all {
    if column is :date | :event | :payment or kind.columns.has(column) { continue }
    if not @cell(column).is_empty() { fail @misfit(column, "blank in {article} {kind.name}") }
  }

  match kind {
    :payment => :payment(@amount())
    :refund => :refund(@amount())
    :notice => {
      demand: Amount? = if @cell(:amount).is_empty() { none } else { @amount() }
      :notice(@needed(:dispute), @needed(:stage), @needed(:reason), demand)
    }
    :submission => :submission(@needed(:dispute), @documents())
    :concession => :concession(@needed(:dispute), @amount())
    :withdrawal => :withdrawal(@needed(:dispute), @amount())
    :ruling => :ruling(@needed(:dispute), @portion())
    :appeal => :appeal(@needed(:dispute), @needed(:stage))
  }
}

fn Row.cell(self, column: Column) -> Str { spaces.trim(@cells[@positions[Int(column)]]) }

fn Row.needed(self, column: Column) -> Str {
  if @cell(column).is_empty() { fail BadRow { message: "the {column.name} is missing" } }
  @cell(column)
}

fn Row.misfit(self, column: Column, expected: Str) -> BadRow {
  BadRow { message: "the {column.name} must be {expected}, not \"{@cell(column)}\"" }
}

fn Row.documents(self) -> List<Text> {
  names = @cell(:documents).split(';').map(name => Text(spaces.trim(name)))
  names.filter(name => not name.is_empty())
}

fn Row.amount(self) -> Amount { Amount.of(@portion()) else fail @misfit(:amount, "above 0") }

fn Row.portion(self) -> Portion {
  parse_money(@needed(:amount)) else fail @misfit(:amount, "a sum such as 1234.50")
}

// Takes only plain digits and at most two places, since 1.500 may mean 1500, and 1.2E+5 is what a
// spreadsheet leaves of a number that it rounded.
fn parse_money(text: Str) -> Portion? {
  if not text.bytes.all(byte => byte.is_digit() or byte == '.') { return none }
  if text.cut('.').1 is some(cents) and cents.size > 2 { return none }
  Portion.of(try Money.read(text))
}
