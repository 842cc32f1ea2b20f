// Runs the command on refused rows and unknown documents, which the report points out.
import server/scenarios { CommandResult }
import /src/main { run_log, run_on, two_stage_policy, with_tool }
import /src/samples { log_csv, report_txt }

test "each refused row is named, and the report is still printed" with scenarios {
  with_tool(() => {
    log = log_csv + "2027-01-02,concession,P-1002,D-2,,,101,\nnonsense\n"
    mark = "    CHECK: line 19 was refused, so this dispute may be wrong\n"
    marked = report_txt.replace("\nPayment P-1003", "{mark}\nPayment P-1003")
    expect run_log(log) == CommandResult {
      exit_code: 1,
      stdout: marked.replace("-06\n", "-06\nLeft out: 2 rows refused, from line 19\n"),
      stderr: "disputes: log: line 19: 101.00 is more than the 100.00 that's still contested\n"
        + "disputes: log: line 20: the row has 1 cell, and the header has 8\n",
    }
  })
}

test "a refused chargeback marks the dispute that seems won" with scenarios {
  rows = """
    2026-11-01,payment,P,,,,100.00,
    2026-12-10,notice,P,D,inquiry,fraud,100.00,
    2026-12-12,submission,P,D,,,,receipt
    2026-12-20,notice,P,D,chargeback,Fraud,100.00,
    """
  stdout = """
    Disputes on 2027-01-06
    Left out: 1 row refused, from line 5

    Nothing is contested.

    Payment P: paid 100.00, refunded 0.00
      Disputed 100.00 = won 100.00 + conceded 0.00 + lost 0.00 + contested 0.00
      Dispute D: fraud, at inquiry
        Over: the issuer missed the deadline of 2026-12-26
        On file: receipt
        CHECK: line 5 was refused, so this dispute may be wrong

    """
  stderr = "disputes: log: line 5: the policy has no reason Fraud\n"
  with_tool(() => {
    expect run_on(rows) == CommandResult { exit_code: 1, stdout, stderr }
  })
}

test "each refused row marks its dispute or its payment, by line number" with scenarios {
  rows = """
    2026-11-01,payment,P,,,,100.00,
    2026-11-02,refund,P,,,,30.00,
    2027-01-02,notice,P,D,inquiry,fraud,100.00,
    2027-01-05,concession,P,D,,,101.00,
    1/3/2027,submission,P,D,,,,receipt
    2027-01-04,submission,P,X,,,,receipt
    2027-01-03,refund,P,,,,80.00,
    2027-01-03,submission,P,D,,,receipt
    2026-11-01,payment,Q,,,,50.00,
    2027-01-03,notice,Q,D,inquiry,Fraud,50.00,
    2027-01-01,submission,P,D,,,,receipt
    """
  stdout = """
    Disputes on 2027-01-06
    Left out: 7 rows refused, from line 5

    Turn      Due         Payment  Dispute  Stage    Contested
    merchant  2027-01-09  P        D        inquiry     100.00

    Payment P: paid 100.00, refunded 30.00
      Disputed 100.00 = won 0.00 + conceded 0.00 + lost 0.00 + contested 100.00
      FLAG: 30.00 already refunded is claimed again
      CHECK: line 7 was refused, so this payment may be wrong
      CHECK: line 8 was refused, so this payment may be wrong
      Dispute D: fraud, at inquiry
        Next: the merchant submits evidence by 2027-01-09 (in 3 days), or loses 100.00
        Needed: proof of purchase (receipt)
        CHECK: line 5 was refused, so this dispute may be wrong
        CHECK: line 6 was refused, so this dispute may be wrong
        CHECK: line 12 was refused, so this dispute may be wrong

    """
  stderr = """
    disputes: log: line 5: 101.00 is more than the 100.00 that's still contested
    disputes: log: line 6: the date must be a date such as 2027-01-31, not "1/3/2027"
    disputes: log: line 7: no earlier notice opened the dispute X on this payment
    disputes: log: line 8: 80.00 is more than the 70.00 that's left to refund
    disputes: log: line 9: the row has 7 cells, and the header has 8
    disputes: log: line 11: the policy has no reason Fraud
    disputes: log: line 12: no earlier notice opened the dispute D on this payment

    """
  with_tool(() => {
    expect run_on(rows) == CommandResult { exit_code: 1, stdout, stderr }
  })
}

test "each document on file that nothing in the policy accepts is pointed out" with scenarios {
  other_reason = `"not_received": {"chargeback": {"merchant_days": 15, "issuer_days": 30,`
    + ` "evidence": {"proof of delivery": ["tracking"]}}}`
  policy = two_stage_policy.replace(`"fraud"`, other_reason + `, "fraud"`)
  rows = """
    2026-11-01,payment,P,,,,100.00,
    2026-12-20,notice,P,D,inquiry,fraud,100.00,
    2026-12-21,submission,P,D,,,,photo;tracking;Receipt
    2026-12-22,submission,P,D,,,,3ds_record;Receipt
    2026-12-28,submission,P,D,,,,reciept
    """
  stdout = """
    Disputes on 2027-01-06

    Nothing is contested.

    Payment P: paid 100.00, refunded 0.00
      Disputed 100.00 = won 0.00 + conceded 0.00 + lost 100.00 + contested 0.00
      Dispute D: fraud, at inquiry
        Over: the merchant missed the deadline of 2026-12-27
        On file: photo, tracking, Receipt, 3ds_record
        CHECK: nothing in the policy accepts "photo"
        CHECK: nothing in the policy accepts "Receipt"
        Note: the submission of 2026-12-28 came after the dispute was over

    """
  with_tool(() => { expect run_on(rows, policy) == CommandResult { stdout } })
}
