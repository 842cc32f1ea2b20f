// disputes POLICY LOG [--on DATE] [--since DATE]
//
// Reads the two files, passes them to the library, and prints its report.
import cli
import io
import json
import system
import time { Date }
import zone
import ./log_file { LogFile }
import ./policy { Policy }
import ./report
import ./rounds { Statement }

// Shows where each disputed card payment stands, and who has to move next.
data Options {
  policy: cli.File,  // the stages, deadlines and evidence for each reason, as JSON
  log: cli.File,     // the payments, refunds, notices and replies, as CSV
  on: Date?,         // report as of this date, and not today
  since: Date?,      // leave out finished, unflagged payments with no news since this date
}

Options is cli.Cli {
  policy as "POLICY", log as "LOG", on as "--on DATE", since as "--since DATE"
}

const rows_refused: u8 = 1
const bad_input: u8 = 2
const output_lost: u8 = 3

data BadInput { message: Text }

fn read_policy(file: cli.File) -> Policy {
  Policy.read(io.read(file.path())) catch e {
    // A JSON error's own text hides the names of the reason and the stage.
    problem: Text = match e {
      json.Error(error) if not error.path.is_empty() => "{error.path}: {error.reason}"
      else => "{e}"
    }

    fail BadInput { message: "policy: {problem}" }
  }
}

fn read_log(file: cli.File) -> LogFile {
  log_file.read(io.read_text(file.path())) catch e { fail BadInput { message: "log: {e}" } }
}

// By UTC, a merchant in the west would be told that they'd lost on the evening of their last day.
fn local_date() -> Date {
  here = zone.local(system.time_zone()) catch e {
    fail BadInput { message: "today's date is unknown, so pass --on: {e}" }
  }

  here.to_local(Clock.now()).date
}

fn statement_for(options: Options) -> Statement {
  rules = read_policy(options.policy)
  log = read_log(options.log)
  today = options.on else local_date()
  log.statement(rules, today) catch e { fail BadInput { message: "log: {e}" } }
}

fn complain(exit_code: u8, message: Str) -> u8 {
  io.report(exit_code, "disputes: {system.unquoted_line(message)}")
}

fn main() -> u8 {
  options = cli.read<Options>("disputes") catch e { return cli.report(e) }
  statement = statement_for(options) catch e { return complain(bad_input, e.message) }

  var exit_code: u8 = 0
  for refusal in statement.refused {
    exit_code = complain(rows_refused, "log: line {refusal.line}: {refusal.message}")
  }

  io.with_stdout(add => add(report.render(statement, options.since))) catch e {
    return complain(output_lost, "the report is incomplete: {e}")
  }

  exit_code
}
