// Runs the command with --since, which leaves old payments out of the report.
import server/scenarios { CommandResult }
import /src/main { run_on, with_tool }
import /src/samples { windows_json }

const old_and_new_rows = """
  2026-08-03,payment,P1,,,,100.00,
  2026-08-20,notice,P1,D,chargeback,not_received,100.00,
  2026-09-01,payment,P2,,,,45.50,
  2026-09-10,notice,P2,D,chargeback,fraud,45.50,
  2026-09-12,concession,P2,D,,,45.50,
  2026-09-15,payment,P3,,,,20.00,
  2026-12-01,payment,P4,,,,80.00,
  2026-12-28,notice,P4,D,chargeback,fraud,80.00,
  """

test "--since counts the disputed payments that it leaves out" with scenarios {
  stdout = """
    Disputes on 2027-01-06
    Left out: 2 payments finished before 2026-12-01

    Turn      Due         Payment  Dispute  Stage       Contested
    merchant  2027-01-17  P4       D        chargeback      80.00

    Payment P4: paid 80.00, refunded 0.00
      Disputed 80.00 = won 0.00 + conceded 0.00 + lost 0.00 + contested 80.00
      Dispute D: fraud, at chargeback
        Next: the merchant submits evidence by 2027-01-17 (in 11 days), or loses 80.00
        Needed: proof of purchase (receipt)
        Needed: proof of identity (3ds_record)

    """
  with_tool(() => {
    expect run_on(old_and_new_rows, windows_json, since: "2026-12-01") == CommandResult { stdout }
  })
}

test "--since adds no line if it leaves out nothing" with scenarios {
  stdout = """
    Disputes on 2027-01-06

    Turn      Due         Payment  Dispute  Stage       Contested
    merchant  2027-01-17  P4       D        chargeback      80.00

    Payment P1: paid 100.00, refunded 0.00
      Disputed 100.00 = won 0.00 + conceded 0.00 + lost 100.00 + contested 0.00
      Dispute D: not_received, at chargeback
        Over: the merchant missed the deadline of 2026-09-04

    Payment P2: paid 45.50, refunded 0.00
      Disputed 45.50 = won 0.00 + conceded 45.50 + lost 0.00 + contested 0.00
      Dispute D: fraud, at chargeback
        Over: the merchant conceded on 2026-09-12

    Payment P4: paid 80.00, refunded 0.00
      Disputed 80.00 = won 0.00 + conceded 0.00 + lost 0.00 + contested 80.00
      Dispute D: fraud, at chargeback
        Next: the merchant submits evidence by 2027-01-17 (in 11 days), or loses 80.00
        Needed: proof of purchase (receipt)
        Needed: proof of identity (3ds_record)

    """
  with_tool(() => {
    expect run_on(old_and_new_rows, windows_json, since: "2026-09-04") == CommandResult { stdout }
  })
}

test "the count of finished payments comes after the rows that are left out" with scenarios {
  rows = """
    2026-08-03,payment,P1,,,,100.00,
    2026-08-20,notice,P1,A,chargeback,not_received,40.00,
    2026-12-01,payment,P2,,,,80.00,
    2026-12-02,refund,P2,,,,30.00,
    2026-12-28,notice,P2,A,chargeback,not_received,80.00,
    2026-09-01,refund,P9,,,,5.00,
    2027-01-07,notice,P1,B,chargeback,not_received,60.00,
    """
  stdout = """
    Disputes on 2027-01-06
    Left out: 1 row refused, from line 7
    Left out: 1 row dated later, from line 8
    Left out: 1 payment finished before 2026-12-01

    Turn      Due         Payment  Dispute  Stage       Contested
    merchant  2027-01-12  P2       A        chargeback      80.00

    Payment P2: paid 80.00, refunded 30.00
      Disputed 80.00 = won 0.00 + conceded 0.00 + lost 0.00 + contested 80.00
      FLAG: 30.00 already refunded is claimed again
      Dispute A: not_received, at chargeback
        Next: the merchant submits evidence by 2027-01-12 (in 6 days), or loses 80.00
        Needed: proof of delivery (tracking)

    """
  stderr = "disputes: log: line 7: no earlier entry records the payment P9\n"
  with_tool(() => {
    expect run_on(rows, windows_json, since: "2026-12-01")
      == CommandResult { exit_code: 1, stdout, stderr }
  })
}

test "a payment that ended on the date of --since stays" with scenarios {
  rows = """
    2026-11-01,payment,P1,,,,100.00,
    2026-11-15,notice,P1,D,chargeback,not_received,100.00,
    2026-11-01,payment,P2,,,,60.00,
    2026-11-16,notice,P2,D,chargeback,not_received,60.00,
    2026-11-01,payment,P3,,,,30.00,
    2026-11-20,notice,P3,D,chargeback,not_received,30.00,
    2026-12-01,withdrawal,P3,D,,,30.00,
    """
  stdout = """
    Disputes on 2027-01-06
    Left out: 1 payment finished before 2026-12-01

    Nothing is contested.

    Payment P2: paid 60.00, refunded 0.00
      Disputed 60.00 = won 0.00 + conceded 0.00 + lost 60.00 + contested 0.00
      Dispute D: not_received, at chargeback
        Over: the merchant missed the deadline of 2026-12-01

    Payment P3: paid 30.00, refunded 0.00
      Disputed 30.00 = won 30.00 + conceded 0.00 + lost 0.00 + contested 0.00
      Dispute D: not_received, at chargeback
        Over: the issuer withdrew on 2026-12-01

    """
  with_tool(() => {
    expect run_on(rows, windows_json, since: "2026-12-01") == CommandResult { stdout }
  })
}

test "--since may be after the report's date" with scenarios {
  rows = """
    2026-11-01,payment,P1,,,,100.00,
    2026-11-15,notice,P1,D,chargeback,not_received,100.00,
    2027-01-05,submission,P1,D,,,,tracking
    2026-12-01,payment,P2,,,,60.00,
    2026-12-02,refund,P2,,,,60.00,
    2026-12-28,notice,P2,D,chargeback,not_received,60.00,
    2027-01-06,withdrawal,P2,D,,,60.00,
    """
  stdout = """
    Disputes on 2027-01-06
    Left out: 2 payments finished before 2027-01-07

    Nothing is contested.

    """
  with_tool(() => {
    expect run_on(rows, windows_json, since: "2027-01-07") == CommandResult { stdout }
  })
}

test "a bad date for --since stops the report" with scenarios {
  since = each("2026-02-30", "yesterday", "1/2/2027", "")
  with_tool(() => {
    result = run_on(old_and_new_rows, windows_json, since)
    expect result.exit_code == 2 and result.stdout == ""
    expect result.stderr.lines()[0].contains("--since")
  })
}

test "--since goes by each dispute's last ending, and keeps a payment whole" with scenarios {
  rows = """
    2026-08-01,payment,P1,,,,100.00,
    2026-08-10,notice,P1,A,chargeback,not_received,40.00,
    2026-12-30,notice,P1,B,chargeback,not_received,60.00,
    2026-08-01,payment,P2,,,,100.00,
    2026-08-10,notice,P2,A,chargeback,not_received,40.00,
    2026-09-10,notice,P2,B,chargeback,not_received,60.00,
    2026-08-01,payment,P3,,,,100.00,
    2026-10-01,notice,P3,A,inquiry,fraud,100.00,
    2026-11-25,notice,P3,A,chargeback,not_received,,
    """
  stdout = """
    Disputes on 2027-01-06
    Left out: 1 payment finished before 2026-12-01

    Turn      Due         Payment  Dispute  Stage       Contested
    merchant  2027-01-14  P1       B        chargeback      60.00

    Payment P1: paid 100.00, refunded 0.00
      Disputed 100.00 = won 0.00 + conceded 0.00 + lost 40.00 + contested 60.00
      Dispute A: not_received, at chargeback
        Disputed 40.00 = won 0.00 + conceded 0.00 + lost 40.00 + contested 0.00
        Over: the merchant missed the deadline of 2026-08-25
      Dispute B: not_received, at chargeback
        Disputed 60.00 = won 0.00 + conceded 0.00 + lost 0.00 + contested 60.00
        Next: the merchant submits evidence by 2027-01-14 (in 8 days), or loses 60.00
        Needed: proof of delivery (tracking)

    Payment P3: paid 100.00, refunded 0.00
      Disputed 100.00 = won 0.00 + conceded 0.00 + lost 100.00 + contested 0.00
      Dispute A: not_received, at chargeback
        Over: the merchant missed the deadline of 2026-12-10
        Note: the notice of 2026-11-25 reopened 100.00, lost when the merchant missed the deadline of 2026-10-08
        Note: the reason changed from fraud to not_received on 2026-11-25

    """
  with_tool(() => {
    expect run_on(rows, windows_json, since: "2026-12-01") == CommandResult { stdout }
  })
}

test "--since keeps what's contested or not final, however old" with scenarios {
  rows = """
    2026-10-01,payment,P1,,,,100.00,
    2026-10-30,notice,P1,D,inquiry,fraud,100.00,
    2026-10-01,payment,P2,,,,60.00,
    2026-10-31,notice,P2,D,inquiry,fraud,60.00,
    2026-10-01,payment,P3,,,,30.00,
    2026-10-05,notice,P3,D,arbitration,fraud,30.00,
    2026-10-06,submission,P3,D,,,,case_file
    """
  stdout = """
    Disputes on 2027-01-06
    Left out: 1 payment finished before 2026-12-01

    Turn     Due  Payment  Dispute  Stage        Contested
    network  -    P3       D        arbitration      30.00

    Not final  Until       Payment  Dispute  Stage    Amount
    reopen     2027-01-06  P2       D        inquiry   60.00

    Payment P2: paid 60.00, refunded 0.00
      Disputed 60.00 = won 0.00 + conceded 0.00 + lost 60.00 + contested 0.00
      Dispute D: fraud, at inquiry
        Over: the merchant missed the deadline of 2026-11-07
        Not final: the issuer may reopen 60.00 by 2027-01-06 (today)

    Payment P3: paid 30.00, refunded 0.00
      Disputed 30.00 = won 0.00 + conceded 0.00 + lost 0.00 + contested 30.00
      Dispute D: fraud, at arbitration
        Next: the network rules on 30.00
        On file: case_file

    """
  with_tool(() => {
    expect run_on(rows, windows_json, since: "2026-12-01") == CommandResult { stdout }
  })
}

test "--since keeps an old payment that has a late move of that date or later" with scenarios {
  rows = """
    2026-03-01,payment,A,,,,100.00,
    2026-03-02,notice,A,D,inquiry,fraud,100.00,
    2026-03-03,withdrawal,A,D,,,100.00,
    2027-01-06,notice,A,D,chargeback,fraud,100.00,
    2026-03-01,payment,B,,,,100.00,
    2026-03-02,notice,B,D,inquiry,fraud,100.00,
    2026-03-03,withdrawal,B,D,,,100.00,
    2026-11-30,notice,B,D,chargeback,fraud,100.00,
    2027-01-07,notice,B,D,arbitration,fraud,100.00,
    2026-03-01,payment,C,,,,100.00,
    2026-03-02,notice,C,D,inquiry,fraud,100.00,
    2026-12-01,withdrawal,C,D,,,100.00,
    """
  stdout = """
    Disputes on 2027-01-06
    Left out: 1 row dated later, from line 10
    Left out: 1 payment finished before 2026-12-01

    Nothing is contested.

    Payment A: paid 100.00, refunded 0.00
      Disputed 100.00 = won 100.00 + conceded 0.00 + lost 0.00 + contested 0.00
      Dispute D: fraud, at inquiry
        Over: the issuer withdrew on 2026-03-03
        Note: the notice of 2027-01-06 came after the dispute was over. If it stands, log it as a new dispute

    Payment C: paid 100.00, refunded 0.00
      Disputed 100.00 = won 0.00 + conceded 0.00 + lost 100.00 + contested 0.00
      Dispute D: fraud, at inquiry
        Over: the merchant missed the deadline of 2026-03-09
        Note: the withdrawal of 2026-12-01 came after the dispute was over

    """
  with_tool(() => {
    expect run_on(rows, windows_json, since: "2026-12-01") == CommandResult { stdout }
  })
}

test "--since keeps an old payment for each kind of flag or check" with scenarios {
  rows = """
    2026-08-01,payment,A,,,,100.00,
    2026-08-10,notice,A,D,chargeback,not_received,120.00,
    2026-08-01,payment,B,,,,100.00,
    2026-08-10,notice,B,D,chargeback,not_received,100.00,
    2026-08-11,submission,B,D,,,,Tracking
    2026-08-01,payment,C,,,,100.00,
    2026-08-10,notice,C,D,chargeback,not_received,100.00,
    2026-08-11,ruling,C,D,,,,
    2026-08-01,payment,E,,,,100.00,
    2026-08-10,notice,E,D,chargeback,not_received,100.00,
    2026-08-11,ruling,E,D,,,100.00,
    2026-08-12,ruling,E,D,,,40.00,
    2026-08-01,payment,F,,,,100.00,
    2026-08-10,notice,F,D,chargeback,not_received,100.00,
    2026-08-11,ruling,F,D,,,100.00,
    2026-08-12,concession,F,D,,,40.00,
    2026-08-01,payment,G,,,,100.00,
    2026-08-02,refund,G,,,,100.00,
    2026-08-10,notice,G,D,chargeback,not_received,100.00,
    2026-08-11,ruling,G,D,,,100.00,
    2026-08-12,concession,G,D,,,40.00,
    """
  stdout = """
    Disputes on 2027-01-06
    Left out: 1 row refused, from line 9
    Left out: 1 payment finished before 2026-12-01

    Nothing is contested.

    Payment A: paid 100.00, refunded 0.00
      Disputed 120.00 = won 0.00 + conceded 0.00 + lost 120.00 + contested 0.00
      FLAG: 20.00 more is claimed than was paid
      Dispute D: not_received, at chargeback
        Over: the merchant missed the deadline of 2026-08-25

    Payment B: paid 100.00, refunded 0.00
      Disputed 100.00 = won 0.00 + conceded 0.00 + lost 100.00 + contested 0.00
      Dispute D: not_received, at chargeback
        Over: the merchant missed the deadline of 2026-08-25
        On file: Tracking
        CHECK: nothing in the policy accepts "Tracking"

    Payment C: paid 100.00, refunded 0.00
      Disputed 100.00 = won 0.00 + conceded 0.00 + lost 100.00 + contested 0.00
      Dispute D: not_received, at chargeback
        Over: the merchant missed the deadline of 2026-08-25
        CHECK: line 9 was refused, so this dispute may be wrong

    Payment E: paid 100.00, refunded 0.00
      Disputed 100.00 = won 100.00 + conceded 0.00 + lost 0.00 + contested 0.00
      Dispute D: not_received, at chargeback
        Over: there was a ruling on 2026-08-11
        Note: the ruling of 2026-08-12 came after the dispute was over
        FLAG: the ruling of 2026-08-12 gives the merchant 40.00, but the earlier ruling gave them 100.00

    Payment G: paid 100.00, refunded 100.00
      Disputed 100.00 = won 100.00 + conceded 0.00 + lost 0.00 + contested 0.00
      Dispute D: not_received, at chargeback
        Over: there was a ruling on 2026-08-11
        Note: the concession of 2026-08-12 came after the dispute was over
        FLAG: the concession of 2026-08-12 gives up 40.00, so 40.00 already refunded is claimed again

    """
  stderr = "disputes: log: line 9: the amount is missing\n"
  with_tool(() => {
    expect run_on(rows, windows_json, since: "2026-12-01")
      == CommandResult { exit_code: 1, stdout, stderr }
  })
}

test "--since doesn't hide a new notice that claims an old payment's refund" with scenarios {
  rows = """
    2026-08-01,payment,P,,,,100.00,
    2026-08-10,notice,P,D,chargeback,not_received,100.00,
    2026-08-12,withdrawal,P,D,,,100.00,
    2026-08-13,refund,P,,,,100.00,
    2027-01-06,notice,P,D,chargeback,not_received,100.00,
    """
  with_tool(() => {
    result = run_on(rows, windows_json, since: "2026-12-01")
    expect result == run_on(rows, windows_json)
    expect result.stdout.contains("100.00 already refunded is claimed again")
  })
}
