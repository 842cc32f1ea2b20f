// Runs the real main on a simulated machine. The tests in command/ use these helpers, and have a
// file for each subject.
import server/scenarios { CommandResult, run_command, start_command, write_file }
import ./samples { header, log_csv, policy_json, report_txt }

pub const two_stage_policy = """
  \{"stages": ["inquiry", "chargeback"], "reasons": \{"fraud": \{
    "inquiry":
      \{"merchant_days": 7, "issuer_days": 14, "evidence": \{"proof of purchase": ["receipt"]}},
    "chargeback":
      \{"merchant_days": 20, "issuer_days": 30, "evidence": \{"proof of identity": ["3ds_record"]}}
  }}}
  """

pub fn with_tool(scene: fn()) { scenarios.run(main, autostart: false, scene) }

// Writes the two files, and returns the arguments for a report on them.
fn prepare(log: Str, policy: [u8]) -> Text {
  write_file("policy.json", policy)
  write_file("log.csv", log)
  "policy.json log.csv --on 2027-01-06"
}

pub fn run_log(log: Str, policy: [u8] = policy_json, since: Str? = none) -> CommandResult {
  arguments = prepare(log, policy)
  run_command(if since is some(date) { "{arguments} --since {date}" } else { arguments })
}

// Reports on rows that are under the usual header.
pub fn run_on(rows: Str, policy: [u8] = two_stage_policy, since: Str? = none) -> CommandResult {
  run_log(header + rows, policy, since)
}

pub fn stops_with(message: Str) -> CommandResult {
  CommandResult { exit_code: 2, stderr: "disputes: {message}\n" }
}

test "the example" with scenarios {
  with_tool(() => {
    expect run_log(log_csv) == CommandResult { stdout: report_txt }
    expect run_command("--help").stdout.contains("usage")
  })
}

test "a file that can't be used stops the report" with scenarios {
  with_tool(() => {
    _ = prepare(log_csv, policy_json)
    expect run_command("x log.csv") == stops_with(`policy: "x": no such file or folder`)
    expect run_command("policy.json x") == stops_with(`log: "x": no such file or folder`)
    expect run_command("policy.json log.csv --on tomorrow").exit_code == 2

    // A bad policy is named even if the log is bad too.
    log = "date,event\n"
    expect run_log(log) == stops_with("log: the header needs exactly one column named payment")
    expect run_log(log, `{"stages": ["a", "a"], "reasons": {}}`)
      == stops_with("policy: the stage a is listed twice")
    expect run_log(log, policy_json.replace(": 7,", ": -7,"))
      == stops_with("policy: reasons.fraud.inquiry.merchant_days: must be at least 0")
  })
}

test "a reader that goes away ends the tool with 141" with scenarios {
  with_tool(() => {
    process = start_command(prepare(log_csv, policy_json))
    process.close_output()
    expect process.wait_for_exit(1m) == 141
  })
}
