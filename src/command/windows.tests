// Runs the command on disputes that can be reopened or appealed.
import server/scenarios { CommandResult }
import /src/main { run_on, stops_with, with_tool }
import /src/samples { windows_json }

test "a window at a reason's last stage stops the report" with scenarios {
  policy = windows_json.replace(`["tracking"]}`, `["tracking"]}, "appeal_days": 10`)
  with_tool(() => {
    expect run_on("2026-11-01,payment,P,,,,100.00,", policy) == stops_with(
      "policy: not_received has no stage after chargeback,"
        + " so that can't have reopen_days or appeal_days"
    )
  })
}

test "each open window has a line under its ending, and a row in the second table" with scenarios {
  rows = """
    2026-11-01,payment,O,,,,50.00,
    2026-12-15,notice,O,D,chargeback,fraud,50.00,
    2026-11-02,payment,P,,,,100.00,
    2026-12-10,notice,P,D,chargeback,fraud,100.00,
    2026-12-12,submission,P,D,,,,receipt;3ds_record
    2026-12-27,ruling,P,D,,,60.00,
    2026-11-03,payment,Q,,,,100.00,
    2026-12-10,notice,Q,D,chargeback,fraud,100.00,
    2026-12-26,ruling,Q,D,,,0.00,
    2026-11-04,payment,N,,,,100.00,
    2026-12-10,notice,N,D,chargeback,fraud,100.00,
    2026-12-11,withdrawal,N,D,,,30.00,
    2026-12-27,withdrawal,N,D,,,70.00,
    """
  stdout = """
    Disputes on 2027-01-06

    Nothing is contested.

    Not final  Until       Payment  Dispute  Stage       Amount
    appeal     2027-01-06  P        D        chargeback   40.00
    appeal     2027-01-14  O        D        chargeback   50.00
    reopen     2027-01-11  P        D        chargeback   60.00
    reopen     2027-01-11  N        D        chargeback   70.00
    reopen     2027-01-19  O        D        chargeback   50.00

    Payment O: paid 50.00, refunded 0.00
      Disputed 50.00 = won 0.00 + conceded 0.00 + lost 50.00 + contested 0.00
      Dispute D: fraud, at chargeback
        Over: the merchant missed the deadline of 2027-01-04
        Not final: the merchant may appeal 50.00 by 2027-01-14 (in 8 days)
        Not final: the issuer may reopen 50.00 by 2027-01-19 (in 13 days)

    Payment P: paid 100.00, refunded 0.00
      Disputed 100.00 = won 60.00 + conceded 0.00 + lost 40.00 + contested 0.00
      Dispute D: fraud, at chargeback
        Over: there was a ruling on 2026-12-27
        Not final: the merchant may appeal 40.00 by 2027-01-06 (today)
        Not final: the issuer may reopen 60.00 by 2027-01-11 (in 5 days)
        On file: receipt, 3ds_record

    Payment Q: paid 100.00, refunded 0.00
      Disputed 100.00 = won 0.00 + conceded 0.00 + lost 100.00 + contested 0.00
      Dispute D: fraud, at chargeback
        Over: there was a ruling on 2026-12-26

    Payment N: paid 100.00, refunded 0.00
      Disputed 100.00 = won 100.00 + conceded 0.00 + lost 0.00 + contested 0.00
      Dispute D: fraud, at chargeback
        Over: the issuer withdrew on 2026-12-27
        Not final: the issuer may reopen 70.00 by 2027-01-11 (in 5 days)

    """
  with_tool(() => {
    expect run_on(rows, windows_json) == CommandResult { stdout }
  })
}

test "a window of 0 days is open on its ending's day, so never after a deadline" with scenarios {
  policy = windows_json.replace(`15, "appeal_days": 10`, `0, "appeal_days": 0`)
  rows = """
    2026-11-01,payment,A,,,,100.00,
    2026-12-20,notice,A,D,chargeback,fraud,100.00,
    2027-01-06,ruling,A,D,,,60.00,
    2026-11-01,payment,B,,,,100.00,
    2026-12-16,notice,B,D,chargeback,fraud,100.00,
    2026-11-01,payment,C,,,,100.00,
    2026-12-20,notice,C,D,chargeback,fraud,100.00,
    2027-01-05,withdrawal,C,D,,,100.00,
    2027-01-05,notice,C,D,arbitration,fraud,,
    """
  stdout = """
    Disputes on 2027-01-06

    Turn      Due         Payment  Dispute  Stage        Contested
    merchant  2027-01-10  C        D        arbitration     100.00

    Not final  Until       Payment  Dispute  Stage       Amount
    appeal     2027-01-06  A        D        chargeback   40.00
    reopen     2027-01-06  A        D        chargeback   60.00

    Payment A: paid 100.00, refunded 0.00
      Disputed 100.00 = won 60.00 + conceded 0.00 + lost 40.00 + contested 0.00
      Dispute D: fraud, at chargeback
        Over: there was a ruling on 2027-01-06
        Not final: the merchant may appeal 40.00 by 2027-01-06 (today)
        Not final: the issuer may reopen 60.00 by 2027-01-06 (today)

    Payment B: paid 100.00, refunded 0.00
      Disputed 100.00 = won 0.00 + conceded 0.00 + lost 100.00 + contested 0.00
      Dispute D: fraud, at chargeback
        Over: the merchant missed the deadline of 2027-01-05

    Payment C: paid 100.00, refunded 0.00
      Disputed 100.00 = won 0.00 + conceded 0.00 + lost 0.00 + contested 100.00
      Dispute D: fraud, at arbitration
        Next: the merchant submits evidence by 2027-01-10 (in 4 days), or loses 100.00
        Needed: summary of the case (case_file)
        Note: the notice of 2027-01-05 reopened 100.00, won when the issuer withdrew on 2027-01-05

    """
  with_tool(() => { expect run_on(rows, policy) == CommandResult { stdout } })
}

test "a chargeback reopens a lapsed inquiry, and a late submission stays late" with scenarios {
  rows = """
    2026-11-01,payment,P,,,,100.00,
    2026-12-01,notice,P,D,inquiry,fraud,100.00,
    2026-12-02,submission,P,D,,,,3ds_record
    2026-12-10,submission,P,D,,,,receipt
    2026-12-28,notice,P,D,chargeback,fraud,100.00,
    """
  stdout = """
    Disputes on 2027-01-06

    Turn      Due         Payment  Dispute  Stage       Contested
    merchant  2027-01-17  P        D        chargeback     100.00

    Payment P: paid 100.00, refunded 0.00
      Disputed 100.00 = won 0.00 + conceded 0.00 + lost 0.00 + contested 100.00
      Dispute D: fraud, at chargeback
        Next: the merchant submits evidence by 2027-01-17 (in 11 days), or loses 100.00
        Needed: proof of purchase (receipt)
        On file: 3ds_record
        Note: the submission of 2026-12-10 came after the dispute was over
        Note: the notice of 2026-12-28 reopened 100.00, lost when the merchant missed the deadline of 2026-12-08

    """
  with_tool(() => {
    expect run_on(rows, windows_json) == CommandResult { stdout }
  })
}

test "a reopening notice is on time in every rule, and a late ruling keeps its flags"
    with scenarios {
  rows = """
    2026-11-01,payment,P,,,,100.00,
    2026-11-02,refund,P,,,,30.00,
    2026-11-10,notice,P,D,inquiry,fraud,100.00,
    2026-11-11,withdrawal,P,D,,,20.00,
    2026-11-11,concession,P,D,,,10.00,
    2026-11-12,submission,P,D,,,,receipt
    2026-12-01,ruling,P,D,,,50.00,
    2026-12-28,notice,P,D,chargeback,not_received,100.00,
    """
  stdout = """
    Disputes on 2027-01-06

    Turn      Due         Payment  Dispute  Stage       Contested
    merchant  2027-01-12  P        D        chargeback      70.00

    Payment P: paid 100.00, refunded 30.00
      Disputed 100.00 = won 20.00 + conceded 10.00 + lost 0.00 + contested 70.00
      FLAG: between 10.00 and 30.00 already refunded is claimed again
      Dispute D: not_received, at chargeback
        Next: the merchant submits evidence by 2027-01-12 (in 6 days), or loses 70.00
        Needed: proof of delivery (tracking)
        On file: receipt
        Note: the ruling of 2026-12-01 came after the dispute was over
        FLAG: the ruling of 2026-12-01 gives the merchant 50.00, but the missed deadline gave them 70.00
        FLAG: the ruling of 2026-12-01 takes 20.00, so up to 20.00 already refunded may be claimed again
        Note: the notice of 2026-12-28 reopened 70.00, won when the issuer missed the deadline of 2026-11-26
        Note: the reason changed from fraud to not_received on 2026-12-28
        Note: the notice of 2026-12-28 asked for 100.00, which left 70.00 contested
        FLAG: the notice of 2026-12-28 asks for 100.00, so 30.00 already refunded is claimed again
        CHECK: the notice of 2026-12-28 may ask for money shown as won

    """
  with_tool(() => {
    expect run_on(rows, windows_json) == CommandResult { stdout }
  })
}

test "only a notice within its window, and for a later stage, reopens a dispute" with scenarios {
  rows = """
    2026-10-01,payment,A,,,,100.00,
    2026-10-23,notice,A,D,inquiry,fraud,100.00,
    2026-12-29,notice,A,D,chargeback,fraud,60.00,
    2026-10-02,payment,B,,,,100.00,
    2026-10-23,notice,B,D,inquiry,fraud,100.00,
    2026-12-30,notice,B,D,chargeback,fraud,60.00,
    2026-10-03,payment,C,,,,100.00,
    2026-12-01,notice,C,D,inquiry,fraud,100.00,
    2026-12-20,notice,C,D,inquiry,fraud,100.00,
    2026-10-04,payment,E,,,,100.00,
    2026-12-01,notice,E,D,inquiry,fraud,100.00,
    2026-12-02,withdrawal,E,D,,,25.00,
    2026-12-03,concession,E,D,,,75.00,
    2026-12-20,notice,E,D,chargeback,fraud,100.00,
    2026-10-05,payment,F,,,,100.00,
    2026-12-01,notice,F,D,inquiry,fraud,80.00,
    2026-12-02,withdrawal,F,D,,,80.00,
    2026-12-20,notice,F,D,chargeback,fraud,100.00,
    """
  stdout = """
    Disputes on 2027-01-06

    Turn      Due         Payment  Dispute  Stage       Contested
    merchant  2027-01-09  F        D        chargeback     100.00
    merchant  2027-01-18  A        D        chargeback      60.00

    Not final  Until       Payment  Dispute  Stage    Amount
    reopen     2027-02-06  C        D        inquiry  100.00

    Payment A: paid 100.00, refunded 0.00
      Disputed 100.00 = won 40.00 + conceded 0.00 + lost 0.00 + contested 60.00
      Dispute D: fraud, at chargeback
        Next: the merchant submits evidence by 2027-01-18 (in 12 days), or loses 60.00
        Needed: proof of purchase (receipt)
        Needed: proof of identity (3ds_record)
        Note: the notice of 2026-12-29 reopened 100.00, lost when the merchant missed the deadline of 2026-10-30
        Note: the notice of 2026-12-29 asked for 60.00, which left 60.00 contested

    Payment B: paid 100.00, refunded 0.00
      Disputed 100.00 = won 0.00 + conceded 0.00 + lost 100.00 + contested 0.00
      Dispute D: fraud, at inquiry
        Over: the merchant missed the deadline of 2026-10-30
        Note: the notice of 2026-12-30 came after the dispute was over. If it stands, log it as a new dispute

    Payment C: paid 100.00, refunded 0.00
      Disputed 100.00 = won 0.00 + conceded 0.00 + lost 100.00 + contested 0.00
      Dispute D: fraud, at inquiry
        Over: the merchant missed the deadline of 2026-12-08
        Not final: the issuer may reopen 100.00 by 2027-02-06 (in 31 days)
        Note: the notice of 2026-12-20 came after the dispute was over. If it stands, log it as a new dispute

    Payment E: paid 100.00, refunded 0.00
      Disputed 100.00 = won 25.00 + conceded 75.00 + lost 0.00 + contested 0.00
      Dispute D: fraud, at inquiry
        Over: the merchant conceded on 2026-12-03
        Note: the notice of 2026-12-20 came after the dispute was over. If it stands, log it as a new dispute

    Payment F: paid 100.00, refunded 0.00
      Disputed 100.00 = won 0.00 + conceded 0.00 + lost 0.00 + contested 100.00
      Dispute D: fraud, at chargeback
        Next: the merchant submits evidence by 2027-01-09 (in 3 days), or loses 100.00
        Needed: proof of purchase (receipt)
        Needed: proof of identity (3ds_record)
        Note: the notice of 2026-12-20 reopened 80.00, won when the issuer withdrew on 2026-12-02
        Note: the notice of 2026-12-20 asked for 100.00, which left 100.00 contested

    """
  with_tool(() => {
    expect run_on(rows, windows_json) == CommandResult { stdout }
  })
}

test "an appeal contests what was lost again, and needs a new submission" with scenarios {
  rows = """
    2026-10-01,payment,P,,,,100.00,
    2026-12-10,notice,P,D,chargeback,fraud,100.00,
    2026-12-12,submission,P,D,,,,receipt;3ds_record;case_file
    2026-12-24,ruling,P,D,,,60.00,
    2027-01-03,appeal,P,D,arbitration,,,
    2026-10-02,payment,Q,,,,100.00,
    2026-10-10,notice,Q,D,inquiry,fraud,100.00,
    2026-11-01,notice,Q,D,chargeback,fraud,,
    2026-11-05,concession,Q,D,,,10.00,
    2026-11-25,appeal,Q,D,arbitration,,,
    2026-11-27,submission,Q,D,,,,case_file
    2027-01-05,ruling,Q,D,,,70.00,
    """
  stdout = """
    Disputes on 2027-01-06

    Turn      Due         Payment  Dispute  Stage        Contested
    merchant  2027-01-08  P        D        arbitration      40.00

    Payment P: paid 100.00, refunded 0.00
      Disputed 100.00 = won 60.00 + conceded 0.00 + lost 0.00 + contested 40.00
      Dispute D: fraud, at arbitration
        Next: the merchant submits evidence by 2027-01-08 (in 2 days), or loses 40.00
        Needed: a submission, but no new documents
        On file: receipt, 3ds_record, case_file
        Note: the appeal of 2027-01-03 reopened 40.00, lost when there was a ruling on 2026-12-24

    Payment Q: paid 100.00, refunded 0.00
      Disputed 100.00 = won 70.00 + conceded 10.00 + lost 20.00 + contested 0.00
      Dispute D: fraud, at arbitration
        Over: there was a ruling on 2027-01-05
        On file: case_file
        Note: the notice of 2026-11-01 reopened 100.00, lost when the merchant missed the deadline of 2026-10-17
        Note: the appeal of 2026-11-25 reopened 90.00, lost when the merchant missed the deadline of 2026-11-21

    """
  with_tool(() => {
    expect run_on(rows, windows_json) == CommandResult { stdout }
  })
}

test "an appeal is refused without an open window or a later stage" with scenarios {
  rows = """
    2026-11-01,payment,P,,,,100.00,
    2026-12-01,notice,P,D,chargeback,fraud,100.00,
    2026-12-02,appeal,P,D,arbitration,,,
    2026-12-22,appeal,P,D,chargeback,,,
    2027-01-01,appeal,P,D,arbitration,,,
    2026-11-02,payment,Q,,,,100.00,
    2026-12-20,notice,Q,D,inquiry,fraud,100.00,
    2026-12-28,appeal,Q,D,chargeback,,,
    2026-11-03,payment,R,,,,100.00,
    2026-12-20,notice,R,D,chargeback,fraud,100.00,
    2026-12-28,concession,R,D,,,100.00,
    2026-12-29,appeal,R,D,arbitration,,,
    """
  stdout = """
    Disputes on 2027-01-06
    Left out: 5 rows refused, from line 4

    Nothing is contested.

    Not final  Until       Payment  Dispute  Stage    Amount
    reopen     2027-02-25  Q        D        inquiry  100.00

    Payment P: paid 100.00, refunded 0.00
      Disputed 100.00 = won 0.00 + conceded 0.00 + lost 100.00 + contested 0.00
      Dispute D: fraud, at chargeback
        Over: the merchant missed the deadline of 2026-12-21
        CHECK: line 4 was refused, so this dispute may be wrong
        CHECK: line 5 was refused, so this dispute may be wrong
        CHECK: line 6 was refused, so this dispute may be wrong

    Payment Q: paid 100.00, refunded 0.00
      Disputed 100.00 = won 0.00 + conceded 0.00 + lost 100.00 + contested 0.00
      Dispute D: fraud, at inquiry
        Over: the merchant missed the deadline of 2026-12-27
        Not final: the issuer may reopen 100.00 by 2027-02-25 (in 50 days)
        CHECK: line 9 was refused, so this dispute may be wrong

    Payment R: paid 100.00, refunded 0.00
      Disputed 100.00 = won 0.00 + conceded 100.00 + lost 0.00 + contested 0.00
      Dispute D: fraud, at chargeback
        Over: the merchant conceded on 2026-12-28
        CHECK: line 13 was refused, so this dispute may be wrong

    """
  stderr = """
    disputes: log: line 4: no appeal window is open
    disputes: log: line 5: an appeal needs a later stage than chargeback, not chargeback
    disputes: log: line 6: no appeal window is open
    disputes: log: line 9: no appeal window is open
    disputes: log: line 13: no appeal window is open

    """
  with_tool(() => {
    expect run_on(rows, windows_json) == CommandResult { exit_code: 1, stdout, stderr }
  })
}

test "using one window closes the other" with scenarios {
  rows = """
    2026-11-01,payment,P,,,,100.00,
    2026-12-10,notice,P,D,chargeback,fraud,100.00,
    2026-12-27,ruling,P,D,,,60.00,
    2026-12-28,notice,P,D,arbitration,fraud,60.00,
    2026-12-29,appeal,P,D,arbitration,,,
    2026-12-30,submission,P,D,,,,case_file
    """
  stdout = """
    Disputes on 2027-01-06
    Left out: 1 row refused, from line 6

    Turn     Due  Payment  Dispute  Stage        Contested
    network  -    P        D        arbitration      60.00

    Payment P: paid 100.00, refunded 0.00
      Disputed 100.00 = won 0.00 + conceded 0.00 + lost 40.00 + contested 60.00
      Dispute D: fraud, at arbitration
        Next: the network rules on 60.00
        On file: case_file
        Note: the notice of 2026-12-28 reopened 60.00, won when there was a ruling on 2026-12-27
        CHECK: line 6 was refused, so this dispute may be wrong

    """
  stderr = """
    disputes: log: line 6: no appeal window is open

    """
  with_tool(() => {
    expect run_on(rows, windows_json) == CommandResult { exit_code: 1, stdout, stderr }
  })
}
