// These tests run the real main on a simulated machine.
import server/scenarios { CommandResult, run_command, start_command, write_file }
import ./samples { header, log_csv, policy_json, report_txt, windows_json }

pub const two_stage_policy = """
  \{"stages": ["inquiry", "chargeback"], "reasons": \{"fraud": \{
    "inquiry":
      \{"merchant_days": 7, "issuer_days": 14, "evidence": \{"proof of purchase": ["receipt"]}},
    "chargeback":
      \{"merchant_days": 20, "issuer_days": 30, "evidence": \{"proof of identity": ["3ds_record"]}}
  }}}
  """

pub fn with_tool(scene: fn()) { scenarios.run(main, autostart: false, scene) }

// Writes the two files, and returns the arguments for a report on them.
fn prepare(log: Str, policy: [u8]) -> Text {
  write_file("policy.json", policy)
  write_file("log.csv", log)
  "policy.json log.csv --on 2027-01-06"
}

pub fn run_log(log: Str, policy: [u8] = policy_json, since: Str? = none) -> CommandResult {
  arguments = prepare(log, policy)
  run_command(if since is some(date) { "{arguments} --since {date}" } else { arguments })
}

// Reports on rows that are under the usual header.
pub fn run_on(rows: Str, policy: [u8] = two_stage_policy, since: Str? = none) -> CommandResult {
  run_log(header + rows, policy, since)
}

pub fn stops_with(message: Str) -> CommandResult {
  CommandResult { exit_code: 2, stderr: "disputes: {message}\n" }
}

test "the example" with scenarios {
  with_tool(() => {
    expect run_log(log_csv) == CommandResult { stdout: report_txt }
    expect run_command("--help").stdout.contains("usage")
  })
}

test "each refused row is named, and the report is still printed" with scenarios {
  with_tool(() => {
    log = log_csv + "2027-01-02,concession,P-1002,D-2,,,101,\nnonsense\n"
    mark = "    CHECK: line 19 was refused, so this dispute may be wrong\n"
    marked = report_txt.replace("\nPayment P-1003", "{mark}\nPayment P-1003")
    expect run_log(log) == CommandResult {
      exit_code: 1,
      stdout: marked.replace("-06\n", "-06\nLeft out: 2 rows refused, from line 19\n"),
      stderr: "disputes: log: line 19: 101.00 is more than the 100.00 that's still contested\n"
        + "disputes: log: line 20: the row has 1 cell, and the header has 8\n",
    }
  })
}

test "a file that can't be used stops the report" with scenarios {
  with_tool(() => {
    _ = prepare(log_csv, policy_json)
    expect run_command("x log.csv") == stops_with(`policy: "x": no such file or folder`)
    expect run_command("policy.json x") == stops_with(`log: "x": no such file or folder`)

    // A bad policy is named even if the log is bad too.
    log = "date,event\n"
    expect run_log(log) == stops_with("log: the header needs exactly one column named payment")
    expect run_log(log, `{"stages": ["a", "a"], "reasons": {}}`)
      == stops_with("policy: the stage a is listed twice")
    expect run_log(log, policy_json.replace(": 7,", ": -7,"))
      == stops_with("policy: reasons.fraud.inquiry.merchant_days: must be at least 0")
    expect run_command("policy.json log.csv --on tomorrow").exit_code == 2
  })
}

test "a stray quote in the header stops the report" with scenarios {
  log = """
    date,event,payment,dispute,stage,reason,amount,documents,"note
    2027-01-01,payment,P,,,,100,,
    2027-01-02,notice,P,D,inquiry,fraud,100,,TV 55"
    """
  with_tool(() => {
    expect run_log(log) == stops_with(
      "log: a quoted cell of the header takes in the rows down to line 3, so look for a stray quote"
    )
  })
}

test "a reader that goes away ends the tool with 141" with scenarios {
  with_tool(() => {
    process = start_command(prepare(log_csv, policy_json))
    process.close_output()
    expect process.wait_for_exit(1m) == 141
  })
}

test "a refused chargeback marks the dispute that seems won" with scenarios {
  rows = """
    2026-11-01,payment,P,,,,100.00,
    2026-12-10,notice,P,D,inquiry,fraud,100.00,
    2026-12-12,submission,P,D,,,,receipt
    2026-12-20,notice,P,D,chargeback,Fraud,100.00,
    """
  stdout = """
    Disputes on 2027-01-06
    Left out: 1 row refused, from line 5

    Nothing is contested.

    Payment P: paid 100.00, refunded 0.00
      Disputed 100.00 = won 100.00 + conceded 0.00 + lost 0.00 + contested 0.00
      Dispute D: fraud, at inquiry
        Over: the issuer missed the deadline of 2026-12-26
        On file: receipt
        CHECK: line 5 was refused, so this dispute may be wrong

    """
  stderr = "disputes: log: line 5: the policy has no reason Fraud\n"
  with_tool(() => {
    expect run_on(rows) == CommandResult { exit_code: 1, stdout, stderr }
  })
}

test "each refused row marks its dispute or its payment, by line number" with scenarios {
  rows = """
    2026-11-01,payment,P,,,,100.00,
    2026-11-02,refund,P,,,,30.00,
    2027-01-02,notice,P,D,inquiry,fraud,100.00,
    2027-01-05,concession,P,D,,,101.00,
    1/3/2027,submission,P,D,,,,receipt
    2027-01-04,submission,P,X,,,,receipt
    2027-01-03,refund,P,,,,80.00,
    2027-01-03,submission,P,D,,,receipt
    2026-11-01,payment,Q,,,,50.00,
    2027-01-03,notice,Q,D,inquiry,Fraud,50.00,
    2027-01-01,submission,P,D,,,,receipt
    """
  stdout = """
    Disputes on 2027-01-06
    Left out: 7 rows refused, from line 5

    Turn      Due         Payment  Dispute  Stage    Contested
    merchant  2027-01-09  P        D        inquiry     100.00

    Payment P: paid 100.00, refunded 30.00
      Disputed 100.00 = won 0.00 + conceded 0.00 + lost 0.00 + contested 100.00
      FLAG: 30.00 already refunded is claimed again
      CHECK: line 7 was refused, so this payment may be wrong
      CHECK: line 8 was refused, so this payment may be wrong
      Dispute D: fraud, at inquiry
        Next: the merchant submits evidence by 2027-01-09 (in 3 days), or loses 100.00
        Needed: proof of purchase (receipt)
        CHECK: line 5 was refused, so this dispute may be wrong
        CHECK: line 6 was refused, so this dispute may be wrong
        CHECK: line 12 was refused, so this dispute may be wrong

    """
  stderr = """
    disputes: log: line 5: 101.00 is more than the 100.00 that's still contested
    disputes: log: line 6: the date must be a date such as 2027-01-31, not "1/3/2027"
    disputes: log: line 7: no earlier notice opened the dispute X on this payment
    disputes: log: line 8: 80.00 is more than the 70.00 that's left to refund
    disputes: log: line 9: the row has 7 cells, and the header has 8
    disputes: log: line 11: the policy has no reason Fraud
    disputes: log: line 12: no earlier notice opened the dispute D on this payment

    """
  with_tool(() => {
    expect run_on(rows) == CommandResult { exit_code: 1, stdout, stderr }
  })
}

test "each document on file that nothing in the policy accepts is pointed out" with scenarios {
  other_reason = `"not_received": {"chargeback": {"merchant_days": 15, "issuer_days": 30,`
    + ` "evidence": {"proof of delivery": ["tracking"]}}}`
  policy = two_stage_policy.replace(`"fraud"`, other_reason + `, "fraud"`)
  rows = """
    2026-11-01,payment,P,,,,100.00,
    2026-12-20,notice,P,D,inquiry,fraud,100.00,
    2026-12-21,submission,P,D,,,,photo;tracking;Receipt
    2026-12-22,submission,P,D,,,,3ds_record;Receipt
    2026-12-28,submission,P,D,,,,reciept
    """
  stdout = """
    Disputes on 2027-01-06

    Nothing is contested.

    Payment P: paid 100.00, refunded 0.00
      Disputed 100.00 = won 0.00 + conceded 0.00 + lost 100.00 + contested 0.00
      Dispute D: fraud, at inquiry
        Over: the merchant missed the deadline of 2026-12-27
        On file: photo, tracking, Receipt, 3ds_record
        CHECK: nothing in the policy accepts "photo"
        CHECK: nothing in the policy accepts "Receipt"
        Note: the submission of 2026-12-28 came after the dispute was over

    """
  with_tool(() => { expect run_on(rows, policy) == CommandResult { stdout } })
}

test "an invisible character around a name doesn't split its dispute" with scenarios {
  rows = """
    2026-11-01,payment,P,,,,100.00,
    2026-11-20,notice,P,D,inquiry,fraud,100.00,
    2026-11-22,submission,P,D,,,,receipt
    2026-12-01,notice,P,D\u{200b},chargeback,fraud,100.00,
    2026-12-10,submission,\u{202a}P\u{202c},\u{feff} D\u{2060},,,,receipt\u{200e};3ds_record\u{200b}
    """
  stdout = """
    Disputes on 2027-01-06

    Turn    Due         Payment  Dispute  Stage       Contested
    issuer  2027-01-09  P        D        chargeback     100.00

    Payment P: paid 100.00, refunded 0.00
      Disputed 100.00 = won 0.00 + conceded 0.00 + lost 0.00 + contested 100.00
      Dispute D: fraud, at chargeback
        Next: the issuer replies by 2027-01-09 (in 3 days), or gives up 100.00
        On file: receipt, 3ds_record

    """
  with_tool(() => {
    expect run_on(rows, windows_json) == CommandResult { stdout }
  })
}

test "an invisible character around a name in the policy stops the report" with scenarios {
  policy = windows_json.replace("tracking", "tracking\u{200b}")
  with_tool(() => {
    result = run_on("2026-11-01,payment,P,,,,100.00,", policy)
    expect result.exit_code == 2 and result.stdout == ""
    expect result.stderr.contains("must not be blank, have spaces around it")
  })
}

fn stray_quote(first: Int, last: Int) -> Text {
  "disputes: log: line {first}: a quoted cell takes in the rows down to line {last},"
    + " so look for a stray quote\n"
}

test "two ditto marks can't swallow a notice, whatever commas it has" with scenarios {
  log = """
    date,event,payment,dispute,stage,reason,amount,documents,notes,customer
    2026-12-15,payment,A,,,,100.00,,,
    2026-12-16,notice,A,D,chargeback,not_received,100.00,,by post,
    2026-12-17,submission,A,D,,,,tracking,",
    12/28/2026,notice,A,D,arbitration,fraud,100.00,,","Lee, Ann"
    2026-12-15,payment,B,,,,100.00,,,
    2026-12-16,notice,B,D,chargeback,not_received,100.00,,,Bo
    2026-12-17,submission,B,D,,,,tracking,,"
    Dec 28, 2026,notice,B,D,arbitration,fraud,100.00,,,"
    """
  stdout = """
    Disputes on 2027-01-06
    Left out: 2 rows refused, from line 4

    Nothing is contested.

    Payment A: paid 100.00, refunded 0.00
      Disputed 100.00 = won 0.00 + conceded 0.00 + lost 100.00 + contested 0.00
      Dispute D: not_received, at chargeback
        Over: the merchant missed the deadline of 2026-12-31
        CHECK: line 4 was refused, so this dispute may be wrong

    Payment B: paid 100.00, refunded 0.00
      Disputed 100.00 = won 0.00 + conceded 0.00 + lost 100.00 + contested 0.00
      Dispute D: not_received, at chargeback
        Over: the merchant missed the deadline of 2026-12-31
        CHECK: line 8 was refused, so this dispute may be wrong

    """
  stderr = stray_quote(4, 5) + stray_quote(8, 9)
  with_tool(() => {
    expect run_log(log, windows_json) == CommandResult { exit_code: 1, stdout, stderr }
  })
}

test "a cell with a line break and five commas is refused, even an honest note" with scenarios {
  log = """
    date,notes,event,payment,dispute,stage,reason,amount,documents,by
    2026-12-15,,payment,A,,,,100.00,,
    2026-12-16,,notice,A,D,chargeback,not_received,100.00,,Bo
    2026-12-17,"called
    no answer",submission,A,D,,,,tracking,"
    2026-12-28,,notice,A,D,arbitration,fraud,100.00,,"
    2026-12-15,,payment,B,,,,100.00,,
    2026-12-16,"a, b, c, d, e, f",notice,B,D,chargeback,not_received,100.00,,
    2026-12-17,"called, no answer
    2026-12-17, notice, read, filed",submission,B,D,,,,tracking,
    2026-12-15,,payment,C,,,,100.00,,
    2026-12-16,,notice,C,D,chargeback,not_received,100.00,,
    2026-12-17,"called, wrote, waited
    packed, sent, filed, done",submission,C,D,,,,tracking,
    """
  stdout = """
    Disputes on 2027-01-06
    Left out: 2 rows refused, from line 4

    Turn    Due         Payment  Dispute  Stage       Contested
    issuer  2027-01-16  B        D        chargeback     100.00

    Payment A: paid 100.00, refunded 0.00
      Disputed 100.00 = won 0.00 + conceded 0.00 + lost 100.00 + contested 0.00
      Dispute D: not_received, at chargeback
        Over: the merchant missed the deadline of 2026-12-31
        CHECK: line 4 was refused, so this dispute may be wrong

    Payment B: paid 100.00, refunded 0.00
      Disputed 100.00 = won 0.00 + conceded 0.00 + lost 0.00 + contested 100.00
      Dispute D: not_received, at chargeback
        Next: the issuer replies by 2027-01-16 (in 10 days), or gives up 100.00
        On file: tracking

    Payment C: paid 100.00, refunded 0.00
      Disputed 100.00 = won 0.00 + conceded 0.00 + lost 100.00 + contested 0.00
      Dispute D: not_received, at chargeback
        Over: the merchant missed the deadline of 2026-12-31
        CHECK: line 13 was refused, so this dispute may be wrong

    """
  stderr = stray_quote(4, 6) + stray_quote(13, 14)
  with_tool(() => {
    expect run_log(log, windows_json) == CommandResult { exit_code: 1, stdout, stderr }
  })
}

test "a spreadsheet's export is reported on, though its newest row is first" with scenarios {
  rows = """
    Note,Amount,Date,Event,Payment,Dispute,Stage,Reason,Documents
    by post,,2027-01-04,submission,B,D,,,3ds_record; receipt
    ,30,2027-01-03,notice,C,D,chargeback,fraud,
    ,20.5,2027-01-02,notice,B,D,inquiry,fraud,
    ,,,,,,,,
    "sent, twice",,2026-12-22,submission,A,D,,,case_file
    ,10,2026-12-20,notice,A,D,arbitration,fraud,
    ,30,2026-11-03,payment,C,,,,
    ,20.5,2026-11-02,payment,B,,,,
    ,10,2026-11-01,payment,A,,,,

    """
  log = "\u{feff}" + rows.replace("\n", "\r\n")
  stdout = """
    Disputes on 2027-01-06

    Turn      Due         Payment  Dispute  Stage        Contested
    merchant  2027-01-23  C        D        chargeback       30.00
    issuer    2027-01-18  B        D        inquiry          20.50
    network   -           A        D        arbitration      10.00

    Payment A: paid 10.00, refunded 0.00
      Disputed 10.00 = won 0.00 + conceded 0.00 + lost 0.00 + contested 10.00
      Dispute D: fraud, at arbitration
        Next: the network rules on 10.00
        On file: case_file

    Payment B: paid 20.50, refunded 0.00
      Disputed 20.50 = won 0.00 + conceded 0.00 + lost 0.00 + contested 20.50
      Dispute D: fraud, at inquiry
        Next: the issuer replies by 2027-01-18 (in 12 days), or gives up 20.50
        On file: 3ds_record, receipt

    Payment C: paid 30.00, refunded 0.00
      Disputed 30.00 = won 0.00 + conceded 0.00 + lost 0.00 + contested 30.00
      Dispute D: fraud, at chargeback
        Next: the merchant submits evidence by 2027-01-23 (in 17 days), or loses 30.00
        Needed: proof of purchase (receipt)
        Needed: proof of identity (3ds_record)

    """
  with_tool(() => {
    expect run_log(log, windows_json) == CommandResult { stdout }
  })
}

test "a stray quote in the header stops the report, even if it takes in just one row"
    with scenarios {
  log = """
    date,event,payment,dispute,stage,reason,amount,documents,"notes
    2026-12-15,payment,P,,,,100.00,,TV 55"
    2027-01-02,notice,P,D,inquiry,fraud,100.00,,

    """
  with_tool(() => {
    expect run_log(log, windows_json) == stops_with(
      "log: a quoted cell of the header takes in the rows down to line 2, so look for a stray quote"
    )
  })
}
