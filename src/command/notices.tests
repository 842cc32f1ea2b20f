// Runs the command on notices that are on time, and on copies of them.
import server/scenarios { CommandResult }
import /src/main { run_on, with_tool }
import /src/samples { windows_json }

test "a notice starts a new turn after an answer, or with a new reason" with scenarios {
  rows = """
    2026-11-01,payment,A,,,,100.00,
    2026-12-28,notice,A,D,inquiry,fraud,100.00,
    2026-12-29,submission,A,D,,,,receipt
    2027-01-02,notice,A,D,inquiry,fraud,100.00,
    2026-11-01,payment,B,,,,100.00,
    2026-12-20,notice,B,D,chargeback,fraud,100.00,
    2026-12-23,notice,B,D,chargeback,not_received,,
    2026-11-01,payment,C,,,,100.00,
    2026-12-20,notice,C,D,inquiry,fraud,100.00,
    2026-12-21,submission,C,D,,,,receipt
    2026-12-28,submission,C,D,,,,3ds_record
    2026-12-28,notice,C,D,chargeback,fraud,,
    """
  stdout = """
    Disputes on 2027-01-06

    Turn      Due         Payment  Dispute  Stage       Contested
    merchant  2027-01-07  B        D        chargeback     100.00
    merchant  2027-01-09  A        D        inquiry        100.00
    merchant  2027-01-17  C        D        chargeback     100.00

    Payment A: paid 100.00, refunded 0.00
      Disputed 100.00 = won 0.00 + conceded 0.00 + lost 0.00 + contested 100.00
      Dispute D: fraud, at inquiry
        Next: the merchant submits evidence by 2027-01-09 (in 3 days), or loses 100.00
        Needed: a submission, but no new documents
        On file: receipt

    Payment B: paid 100.00, refunded 0.00
      Disputed 100.00 = won 0.00 + conceded 0.00 + lost 0.00 + contested 100.00
      Dispute D: not_received, at chargeback
        Next: the merchant submits evidence by 2027-01-07 (in 1 day), or loses 100.00
        Needed: proof of delivery (tracking)
        Note: the reason changed from fraud to not_received on 2026-12-23

    Payment C: paid 100.00, refunded 0.00
      Disputed 100.00 = won 0.00 + conceded 0.00 + lost 0.00 + contested 100.00
      Dispute D: fraud, at chargeback
        Next: the merchant submits evidence by 2027-01-17 (in 11 days), or loses 100.00
        Needed: a submission, but no new documents
        On file: receipt, 3ds_record

    """
  with_tool(() => {
    expect run_on(rows, windows_json) == CommandResult { stdout }
  })
}

test "a notice that's pasted below its answer is refused" with scenarios {
  rows = """
    2026-11-01,payment,P,,,,100.00,
    2026-12-24,notice,P,D,inquiry,fraud,100.00,
    2026-12-24,submission,P,D,,,,receipt
    2026-12-24,notice,P,D,inquiry,fraud,100,
    """
  stdout = """
    Disputes on 2027-01-06
    Left out: 1 row refused, from line 5

    Turn    Due         Payment  Dispute  Stage    Contested
    issuer  2027-01-07  P        D        inquiry     100.00

    Payment P: paid 100.00, refunded 0.00
      Disputed 100.00 = won 0.00 + conceded 0.00 + lost 0.00 + contested 100.00
      Dispute D: fraud, at inquiry
        Next: the issuer replies by 2027-01-07 (in 1 day), or gives up 100.00
        On file: receipt
        CHECK: line 5 was refused, so this dispute may be wrong

    """
  stderr = "disputes: log: line 5: the notice repeats line 3\n"
  with_tool(() => {
    expect run_on(rows) == CommandResult { exit_code: 1, stdout, stderr }
  })
}

test "only a notice is refused as a repeat, and only an exact one" with scenarios {
  rows = """
    2026-11-01,payment,P,,,,100.00,
    2026-11-02,refund,P,,,,10.00,
    2026-11-02,refund,P,,,,10.00,
    2027-01-02,notice,P,D,inquiry,fraud,100.00,
    2027-01-02,notice,P,D,inquiry,fraud,,
    2027-01-03,notice,P,D,inquiry,fraud,100.00,
    2027-01-04,concession,P,D,,,5.00,
    2027-01-04,concession,P,D,,,5.00,
    2027-01-02,notice,P,D,inquiry,fraud,100.00,
    """
  stdout = """
    Disputes on 2027-01-06
    Left out: 1 row refused, from line 10

    Turn      Due         Payment  Dispute  Stage    Contested
    merchant  2027-01-09  P        D        inquiry      90.00

    Payment P: paid 100.00, refunded 20.00
      Disputed 100.00 = won 0.00 + conceded 10.00 + lost 0.00 + contested 90.00
      FLAG: 20.00 already refunded is claimed again
      Dispute D: fraud, at inquiry
        Next: the merchant submits evidence by 2027-01-09 (in 3 days), or loses 90.00
        Needed: proof of purchase (receipt)
        Note: the notice of 2027-01-02 was a repeat, and didn't move the deadline
        Note: the notice of 2027-01-03 was a repeat, and didn't move the deadline
        CHECK: line 10 was refused, so this dispute may be wrong

    """
  stderr = "disputes: log: line 10: the notice repeats line 5\n"
  with_tool(() => {
    expect run_on(rows) == CommandResult { exit_code: 1, stdout, stderr }
  })
}

test "a notice that's on time is flagged for the won cents that it asks for again" with scenarios {
  rows = """
    2027-01-01,payment,P,,,,100.00,
    2027-01-01,refund,P,,,,100.00,
    2027-01-02,notice,P,D,inquiry,fraud,100.00,
    2027-01-03,withdrawal,P,D,,,99.00,
    2027-01-04,notice,P,D,chargeback,fraud,100.00,
    """
  stdout = """
    Disputes on 2027-01-06

    Turn      Due         Payment  Dispute  Stage       Contested
    merchant  2027-01-24  P        D        chargeback       1.00

    Payment P: paid 100.00, refunded 100.00
      Disputed 100.00 = won 99.00 + conceded 0.00 + lost 0.00 + contested 1.00
      FLAG: 1.00 already refunded is claimed again
      Dispute D: fraud, at chargeback
        Next: the merchant submits evidence by 2027-01-24 (in 18 days), or loses 1.00
        Needed: proof of identity (3ds_record)
        Note: the notice of 2027-01-04 asked for 100.00, which left 1.00 contested
        FLAG: the notice of 2027-01-04 asks for 100.00, so 100.00 already refunded is claimed again
        CHECK: the notice of 2027-01-04 may ask for money shown as won

    """
  with_tool(() => { expect run_on(rows) == CommandResult { stdout } })
}

test "a notice that asks again for won cents gets a check, which keeps its payment" with scenarios {
  rows = """
    2026-08-01,payment,A,,,,100.00,
    2026-08-20,notice,A,D,inquiry,fraud,100.00,
    2026-08-23,withdrawal,A,D,,,99.00,
    2026-08-25,notice,A,D,chargeback,fraud,100.00,
    2026-08-01,payment,B,,,,100.00,
    2026-08-20,notice,B,D,inquiry,fraud,100.00,
    2026-08-23,withdrawal,B,D,,,99.00,
    2026-08-25,notice,B,D,chargeback,fraud,1.00,
    """
  stdout = """
    Disputes on 2027-01-06
    Left out: 1 payment finished before 2026-12-01

    Nothing is contested.

    Payment A: paid 100.00, refunded 0.00
      Disputed 100.00 = won 99.00 + conceded 0.00 + lost 1.00 + contested 0.00
      Dispute D: fraud, at chargeback
        Over: the merchant missed the deadline of 2026-09-14
        Note: the notice of 2026-08-25 asked for 100.00, which left 1.00 contested
        CHECK: the notice of 2026-08-25 may ask for money shown as won

    """
  with_tool(() => {
    expect run_on(rows, windows_json, since: "2026-12-01") == CommandResult { stdout }
  })
}

test "a notice gets a check up to the last day of a window that an appeal closed" with scenarios {
  rows = """
    2026-11-01,payment,A,,,,100.00,
    2026-12-10,notice,A,D,chargeback,fraud,100.00,
    2026-12-20,ruling,A,D,,,40.00,
    2026-12-30,appeal,A,D,arbitration,,,
    2026-12-31,submission,A,D,,,,case_file
    2027-01-03,notice,A,D,arbitration,fraud,40.00,
    2026-11-01,payment,B,,,,100.00,
    2026-12-10,notice,B,D,chargeback,fraud,100.00,
    2026-12-20,ruling,B,D,,,50.00,
    2026-12-30,appeal,B,D,arbitration,,,
    2026-12-31,submission,B,D,,,,case_file
    2027-01-04,notice,B,D,arbitration,fraud,50.00,
    2026-11-01,payment,C,,,,100.00,
    2026-12-10,notice,C,D,chargeback,fraud,100.00,
    2026-12-20,ruling,C,D,,,50.00,
    2026-12-30,appeal,C,D,arbitration,,,
    2026-12-31,submission,C,D,,,,case_file
    2027-01-05,notice,C,D,arbitration,fraud,50.00,
    """
  stdout = """
    Disputes on 2027-01-06

    Turn      Due         Payment  Dispute  Stage        Contested
    merchant  2027-01-08  A        D        arbitration      40.00
    merchant  2027-01-09  B        D        arbitration      50.00
    merchant  2027-01-10  C        D        arbitration      50.00

    Payment A: paid 100.00, refunded 0.00
      Disputed 100.00 = won 60.00 + conceded 0.00 + lost 0.00 + contested 40.00
      Dispute D: fraud, at arbitration
        Next: the merchant submits evidence by 2027-01-08 (in 2 days), or loses 40.00
        Needed: a submission, but no new documents
        On file: case_file
        Note: the appeal of 2026-12-30 reopened 60.00, lost when there was a ruling on 2026-12-20
        Note: the notice of 2027-01-03 asked for 40.00, which left 40.00 contested
        CHECK: the notice of 2027-01-03 may ask for money shown as won

    Payment B: paid 100.00, refunded 0.00
      Disputed 100.00 = won 50.00 + conceded 0.00 + lost 0.00 + contested 50.00
      Dispute D: fraud, at arbitration
        Next: the merchant submits evidence by 2027-01-09 (in 3 days), or loses 50.00
        Needed: a submission, but no new documents
        On file: case_file
        Note: the appeal of 2026-12-30 reopened 50.00, lost when there was a ruling on 2026-12-20
        CHECK: the notice of 2027-01-04 may ask for money shown as won

    Payment C: paid 100.00, refunded 0.00
      Disputed 100.00 = won 50.00 + conceded 0.00 + lost 0.00 + contested 50.00
      Dispute D: fraud, at arbitration
        Next: the merchant submits evidence by 2027-01-10 (in 4 days), or loses 50.00
        Needed: a submission, but no new documents
        On file: case_file
        Note: the appeal of 2026-12-30 reopened 50.00, lost when there was a ruling on 2026-12-20

    """
  with_tool(() => {
    expect run_on(rows, windows_json) == CommandResult { stdout }
  })
}

test "after an appeal, a blank, late or modest notice gets no check" with scenarios {
  rows = """
    2026-11-01,payment,A,,,,100.00,
    2026-11-02,refund,A,,,,30.00,
    2026-12-10,notice,A,D,chargeback,fraud,100.00,
    2026-12-24,ruling,A,D,,,40.00,
    2027-01-02,appeal,A,D,arbitration,,,
    2027-01-03,notice,A,D,arbitration,fraud,,
    2027-01-04,notice,A,D,arbitration,fraud,100.00,
    2026-11-01,payment,B,,,,100.00,
    2026-12-10,notice,B,D,chargeback,fraud,100.00,
    2026-12-11,withdrawal,B,D,,,40.00,
    2027-01-02,appeal,B,D,arbitration,,,
    2027-01-03,notice,B,D,arbitration,fraud,60.00,
    2026-11-01,payment,C,,,,100.00,
    2026-12-10,notice,C,D,chargeback,fraud,100.00,
    2026-12-24,ruling,C,D,,,40.00,
    2026-12-26,appeal,C,D,arbitration,,,
    2027-01-03,notice,C,D,arbitration,fraud,40.00,
    """
  stdout = """
    Disputes on 2027-01-06

    Turn      Due         Payment  Dispute  Stage        Contested
    merchant  2027-01-07  A        D        arbitration      60.00
    merchant  2027-01-07  B        D        arbitration      60.00

    Payment A: paid 100.00, refunded 30.00
      Disputed 100.00 = won 40.00 + conceded 0.00 + lost 0.00 + contested 60.00
      FLAG: up to 30.00 already refunded may be claimed again
      Dispute D: fraud, at arbitration
        Next: the merchant submits evidence by 2027-01-07 (in 1 day), or loses 60.00
        Needed: summary of the case (case_file)
        Note: the appeal of 2027-01-02 reopened 60.00, lost when there was a ruling on 2026-12-24
        Note: the notice of 2027-01-03 was a repeat, and didn't move the deadline
        Note: the notice of 2027-01-04 was a repeat, and didn't move the deadline
        Note: the notice of 2027-01-04 asked for 100.00, which left 60.00 contested
        FLAG: the notice of 2027-01-04 asks for 100.00, so 30.00 already refunded is claimed again
        CHECK: the notice of 2027-01-04 may ask for money shown as won

    Payment B: paid 100.00, refunded 0.00
      Disputed 100.00 = won 40.00 + conceded 0.00 + lost 0.00 + contested 60.00
      Dispute D: fraud, at arbitration
        Next: the merchant submits evidence by 2027-01-07 (in 1 day), or loses 60.00
        Needed: summary of the case (case_file)
        Note: the appeal of 2027-01-02 reopened 60.00, lost when the merchant missed the deadline of 2026-12-30
        Note: the notice of 2027-01-03 was a repeat, and didn't move the deadline

    Payment C: paid 100.00, refunded 0.00
      Disputed 100.00 = won 40.00 + conceded 0.00 + lost 60.00 + contested 0.00
      Dispute D: fraud, at arbitration
        Over: the merchant missed the deadline of 2026-12-31
        Note: the appeal of 2026-12-26 reopened 60.00, lost when there was a ruling on 2026-12-24
        Note: the notice of 2027-01-03 came after the dispute was over. If it stands, log it as a new dispute

    """
  with_tool(() => {
    expect run_on(rows, windows_json) == CommandResult { stdout }
  })
}
