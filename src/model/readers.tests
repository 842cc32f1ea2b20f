// Picks lines out of a printed report. Nothing here knows the model or the library's values.
import /src/samples { day }

// Returns each run of a report's lines that begin with `start`, after the line that's above it.
pub fn runs_of(start: Str, text: Str) -> List<Text> {
  lines = text.lines()
  var found = List<Text>()
  for at, line in lines {
    if not line.starts_with(start) { continue }
    if not lines[at - 1].starts_with(start) { found.push(lines[at - 1]) }
    found.push(line)
  }

  found
}

pub fn is_key_line(line: Str) -> Bool {
  ["  Disputed", "  FLAG", "    Next", "    Needed"].any(start => line.starts_with(start))
}

pub fn is_warning(line: Str) -> Bool {
  line.starts_with("    FLAG") or line.starts_with("    CHECK: the notice")
}

// Returns a report's headings and marks, and any line that comes between a mark and the next block.
pub fn outline_of(text: Str) -> List<Text> {
  var outline = List<Text>(), is_under_mark = false
  for line in text.lines() {
    is_mark = line.contains("was refused")
    if line.starts_with("Payment ") or line.starts_with("  Dispute ") {
      outline.push(line.cut(':').0)
    } else if is_mark or (is_under_mark and not line.is_empty()) {
      outline.push(line)
    }

    is_under_mark = is_mark
  }

  outline
}

pub fn window_rows_of(text: Str) -> List<Text> {
  rows = text.lines().filter(line => line.starts_with("appeal") or line.starts_with("reopen"))
  rows.map(row => row.words().list().join(" "))
}

// Says whether `--since` leaves out a payment, going only by its block in the full report.
fn is_left_out(block: Str, since: Int) -> Bool {
  lines = block.lines().map(line => line.trim())
  endings = lines.filter(line => line.starts_with("Over: "))
  late = lines.filter(line => line.contains(" came after the dispute was over"))
  endings.size == lines.count(line => line.starts_with("Dispute "))
    and endings.all(line => line.last_bytes(10) < "{day(since)}")
    and late.all(line => line.cut_text(" came after").0.last_bytes(10) < "{day(since)}")
    and lines.all(line => line.cut(':').0 is not "Not final" | "FLAG" | "CHECK")
}

// Cuts a full report down to the one that `--since` should give.
pub fn shortened(full: Str, since: Int) -> Text {
  var kept = List<Text>(), count = 0
  for block in full.trim_end().split_text("\n\n") {
    if block.starts_with("Payment ") and is_left_out(block, since) {
      count += 1
    } else {
      kept.push(block)
    }
  }

  if count > 0 {
    noun = if count == 1 { "payment" } else { "payments" }
    kept[0].add("\nLeft out: {count} {noun} finished before {day(since)}")
  }

  kept.join("\n\n") + "\n"
}
