// These tests run the real main on a simulated machine.
import server/scenarios { CommandResult, run_command, start_command, write_file }
import ./samples { log_csv, policy_json, report_txt }

const example = "policy.json log.csv --on 2027-01-06"

fn with_tool(scene: fn()) {
  files: [(Str, [u8])] = [("policy.json", policy_json), ("log.csv", log_csv.bytes)]
  scenarios.run(main, autostart: false, files: files, scene)
}

fn stops_with(message: Str) -> CommandResult {
  CommandResult { exit_code: 2, stderr: "disputes: {message}\n" }
}

test "the example" with scenarios {
  with_tool(() => {
    expect run_command(example) == CommandResult { stdout: report_txt }
    expect run_command("--help").stdout.contains("usage")
  })
}

test "each refused row is named, and the report is still printed" with scenarios {
  with_tool(() => {
    write_file("log.csv", log_csv + "2027-01-02,concession,P-1002,D-2,,,101,\nnonsense\n")
    expect run_command(example) == CommandResult {
      exit_code: 1,
      stdout: report_txt.replace("-06\n", "-06\nLeft out: 2 rows refused, from line 19\n"),
      stderr: "disputes: log: line 19: 101.00 is more than the 100.00 that's still contested\n"
        + "disputes: log: line 20: the row has 1 cell, and the header has 8\n",
    }
  })
}

test "a file that can't be used stops the report" with scenarios {
  with_tool(() => {
    expect run_command("x log.csv") == stops_with(`policy: "x": no such file or folder`)
    expect run_command("policy.json x") == stops_with(`log: "x": no such file or folder`)

    write_file("log.csv", "date,event\n")
    expect run_command(example)
      == stops_with("log: the header needs exactly one column named payment")

    write_file("policy.json", `{"stages": ["a", "a"], "reasons": {}}`)
    expect run_command(example) == stops_with("policy: the stage a is listed twice")

    write_file("policy.json", policy_json.replace(": 7,", ": -7,"))
    expect run_command(example)
      == stops_with("policy: reasons.fraud.inquiry.merchant_days: must be at least 0")
    expect run_command("policy.json log.csv --on tomorrow").exit_code == 2
  })
}

test "a reader that goes away ends the tool with 141" with scenarios {
  with_tool(() => {
    process = start_command(example)
    process.close_output()
    expect process.wait_for_exit(1m) == 141
  })
}
