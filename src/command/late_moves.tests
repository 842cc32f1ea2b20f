// Runs the command on moves that come after their dispute is over.
import server/scenarios { CommandResult }
import /src/main { run_on, with_tool }
import /src/samples { windows_json }

test "a late notice that claims refunded money is flagged" with scenarios {
  rows = """
    2026-11-01,payment,P,,,,100.00,
    2026-11-10,notice,P,D,inquiry,fraud,100.00,
    2026-11-12,submission,P,D,,,,receipt
    2026-12-01,refund,P,,,,100.00,
    2027-01-02,notice,P,D,chargeback,fraud,100.00,
    """
  stdout = """
    Disputes on 2027-01-06

    Nothing is contested.

    Payment P: paid 100.00, refunded 100.00
      Disputed 100.00 = won 100.00 + conceded 0.00 + lost 0.00 + contested 0.00
      Dispute D: fraud, at inquiry
        Over: the issuer missed the deadline of 2026-11-26
        On file: receipt
        Note: the notice of 2027-01-02 came after the dispute was over. If it stands, log it as a new dispute
        FLAG: the notice of 2027-01-02 asks for 100.00, so 100.00 already refunded is claimed again

    """
  with_tool(() => { expect run_on(rows) == CommandResult { stdout } })
}

test "each late notice has its own flag, even if the refund comes after it" with scenarios {
  rows = """
    2026-11-01,payment,P,,,,100.00,
    2026-11-10,notice,P,D,inquiry,fraud,100.00,
    2026-11-12,withdrawal,P,D,,,100.00,
    2026-12-20,notice,P,D,chargeback,fraud,20.00,
    2026-12-28,notice,P,D,chargeback,fraud,80.00,
    2027-01-02,notice,P,D,chargeback,fraud,,
    2027-01-04,refund,P,,,,30.00,
    """
  stdout = """
    Disputes on 2027-01-06

    Nothing is contested.

    Payment P: paid 100.00, refunded 30.00
      Disputed 100.00 = won 100.00 + conceded 0.00 + lost 0.00 + contested 0.00
      Dispute D: fraud, at inquiry
        Over: the issuer withdrew on 2026-11-12
        Note: the notice of 2026-12-20 came after the dispute was over. If it stands, log it as a new dispute
        FLAG: the notice of 2026-12-20 asks for 20.00, so up to 20.00 already refunded may be claimed again
        Note: the notice of 2026-12-28 came after the dispute was over. If it stands, log it as a new dispute
        FLAG: the notice of 2026-12-28 asks for 80.00, so between 10.00 and 30.00 already refunded is claimed again
        Note: the notice of 2027-01-02 came after the dispute was over. If it stands, log it as a new dispute
        FLAG: the notice of 2027-01-02 asks for 80.00, so between 10.00 and 30.00 already refunded is claimed again

    """
  with_tool(() => { expect run_on(rows) == CommandResult { stdout } })
}

test "a refused notice's amount doesn't stand for a late notice's blank one" with scenarios {
  rows = """
    2026-11-01,payment,P,,,,100.00,
    2026-11-02,refund,P,,,,30.00,
    2026-11-10,notice,P,D,inquiry,fraud,100.00,
    2026-11-12,submission,P,D,,,,receipt
    2026-11-20,notice,P,D,chargeback,fraud,90.00,
    2026-11-21,notice,P,D,inquiry,fraud,50.00,
    2026-11-25,ruling,P,D,,,90.00,
    2027-01-02,notice,P,D,chargeback,fraud,,
    2027-01-03,withdrawal,P,D,,,90.00,
    """
  stdout = """
    Disputes on 2027-01-06
    Left out: 1 row refused, from line 7

    Nothing is contested.

    Payment P: paid 100.00, refunded 30.00
      Disputed 100.00 = won 100.00 + conceded 0.00 + lost 0.00 + contested 0.00
      Dispute D: fraud, at chargeback
        Over: there was a ruling on 2026-11-25
        On file: receipt
        Note: the notice of 2026-11-20 asked for 90.00, which left 90.00 contested
        Note: the notice of 2027-01-02 came after the dispute was over. If it stands, log it as a new dispute
        FLAG: the notice of 2027-01-02 asks for 90.00, so between 20.00 and 30.00 already refunded is claimed again
        Note: the withdrawal of 2027-01-03 came after the dispute was over
        CHECK: line 7 was refused, so this dispute may be wrong

    """
  with_tool(() => {
    expect run_on(rows) == CommandResult {
      exit_code: 1,
      stdout,
      stderr: "disputes: log: line 7: the dispute can't go back from chargeback to inquiry\n",
    }
  })
}

test "a late notice for more than was paid leaves the payment's own flags alone" with scenarios {
  rows = """
    2026-11-01,payment,P,,,,100.00,
    2026-11-02,refund,P,,,,40.00,
    2026-11-10,notice,P,D,inquiry,fraud,50.00,
    2027-01-02,notice,P,D,chargeback,fraud,120.00,
    """
  stdout = """
    Disputes on 2027-01-06

    Nothing is contested.

    Payment P: paid 100.00, refunded 40.00
      Disputed 50.00 = won 0.00 + conceded 0.00 + lost 50.00 + contested 0.00
      FLAG: up to 40.00 already refunded may be claimed again
      Dispute D: fraud, at inquiry
        Over: the merchant missed the deadline of 2026-11-17
        Note: the notice of 2027-01-02 came after the dispute was over. If it stands, log it as a new dispute
        FLAG: the notice of 2027-01-02 asks for 120.00, so 40.00 already refunded is claimed again

    """
  with_tool(() => { expect run_on(rows) == CommandResult { stdout } })
}

test "a refund that's dated after the report flags no late notice" with scenarios {
  rows = """
    2026-11-01,payment,P,,,,100.00,
    2026-11-10,notice,P,D,inquiry,fraud,100.00,
    2026-11-12,submission,P,D,,,,receipt
    2027-01-02,notice,P,D,chargeback,fraud,100.00,
    2027-01-07,refund,P,,,,100.00,
    """
  stdout = """
    Disputes on 2027-01-06
    Left out: 1 row dated later, from line 6

    Nothing is contested.

    Payment P: paid 100.00, refunded 0.00
      Disputed 100.00 = won 100.00 + conceded 0.00 + lost 0.00 + contested 0.00
      Dispute D: fraud, at inquiry
        Over: the issuer missed the deadline of 2026-11-26
        On file: receipt
        Note: the notice of 2027-01-02 came after the dispute was over. If it stands, log it as a new dispute

    """
  with_tool(() => { expect run_on(rows) == CommandResult { stdout } })
}

test "a late notice keeps its flag once it's logged as a new dispute" with scenarios {
  rows = """
    2026-11-01,payment,P,,,,100.00,
    2026-11-02,refund,P,,,,25.00,
    2026-11-10,notice,P,D,inquiry,fraud,60.00,
    2026-11-12,submission,P,D,,,,receipt
    2027-01-02,notice,P,D,chargeback,fraud,60.00,
    2027-01-02,notice,P,E,chargeback,fraud,60.00,
    """
  stdout = """
    Disputes on 2027-01-06

    Turn      Due         Payment  Dispute  Stage       Contested
    merchant  2027-01-22  P        E        chargeback      60.00

    Payment P: paid 100.00, refunded 25.00
      Disputed 120.00 = won 60.00 + conceded 0.00 + lost 0.00 + contested 60.00
      FLAG: up to 25.00 already refunded may be claimed again
      Dispute D: fraud, at inquiry
        Disputed 60.00 = won 60.00 + conceded 0.00 + lost 0.00 + contested 0.00
        Over: the issuer missed the deadline of 2026-11-26
        On file: receipt
        Note: the notice of 2027-01-02 came after the dispute was over. If it stands, log it as a new dispute
        FLAG: the notice of 2027-01-02 asks for 60.00, so up to 25.00 already refunded may be claimed again
      Dispute E: fraud, at chargeback
        Disputed 60.00 = won 0.00 + conceded 0.00 + lost 0.00 + contested 60.00
        Next: the merchant submits evidence by 2027-01-22 (in 16 days), or loses 60.00
        Needed: proof of identity (3ds_record)

    """
  with_tool(() => { expect run_on(rows) == CommandResult { stdout } })
}

test "a ruling against a merchant who won by default is flagged" with scenarios {
  rows = """
    2026-11-01,payment,P,,,,100.00,
    2026-11-02,refund,P,,,,30.00,
    2026-11-10,notice,P,D,inquiry,fraud,100.00,
    2026-11-12,submission,P,D,,,,receipt
    2026-12-20,ruling,P,D,,,0.00,
    """
  stdout = """
    Disputes on 2027-01-06

    Nothing is contested.

    Payment P: paid 100.00, refunded 30.00
      Disputed 100.00 = won 100.00 + conceded 0.00 + lost 0.00 + contested 0.00
      Dispute D: fraud, at inquiry
        Over: the issuer missed the deadline of 2026-11-26
        On file: receipt
        Note: the ruling of 2026-12-20 came after the dispute was over
        FLAG: the ruling of 2026-12-20 gives the merchant 0.00, but the missed deadline gave them 100.00
        FLAG: the ruling of 2026-12-20 takes 100.00, so 30.00 already refunded is claimed again

    """
  with_tool(() => { expect run_on(rows) == CommandResult { stdout } })
}

test "a late ruling is compared with what its ending alone gave" with scenarios {
  rows = """
    2026-11-01,payment,P,,,,100.00,
    2026-11-10,notice,P,D,inquiry,fraud,100.00,
    2026-11-11,withdrawal,P,D,,,25.00,
    2026-12-20,ruling,P,D,,,0.00,
    2026-12-21,ruling,P,D,,,60.00,
    2026-12-22,refund,P,,,,10.00,
    2026-11-02,payment,Q,,,,100.00,
    2026-11-10,notice,Q,D,inquiry,fraud,100.00,
    2026-11-11,withdrawal,Q,D,,,20.00,
    2026-11-12,submission,Q,D,,,,receipt
    2026-12-20,ruling,Q,D,,,80.00,
    2026-12-21,ruling,Q,D,,,50.00,
    2026-12-22,refund,Q,,,,40.00,
    2026-11-03,payment,R,,,,100.00,
    2026-11-10,notice,R,D,inquiry,fraud,100.00,
    2026-11-11,concession,R,D,,,100.00,
    2026-12-20,ruling,R,D,,,70.00,
    """
  stdout = """
    Disputes on 2027-01-06

    Nothing is contested.

    Payment P: paid 100.00, refunded 10.00
      Disputed 100.00 = won 25.00 + conceded 0.00 + lost 75.00 + contested 0.00
      FLAG: up to 10.00 already refunded may be claimed again
      Dispute D: fraud, at inquiry
        Over: the merchant missed the deadline of 2026-11-17
        Note: the ruling of 2026-12-20 came after the dispute was over
        Note: the ruling of 2026-12-21 came after the dispute was over
        FLAG: the ruling of 2026-12-21 gives the merchant 60.00, but the missed deadline gave them 0.00

    Payment Q: paid 100.00, refunded 40.00
      Disputed 100.00 = won 100.00 + conceded 0.00 + lost 0.00 + contested 0.00
      Dispute D: fraud, at inquiry
        Over: the issuer missed the deadline of 2026-11-26
        On file: receipt
        Note: the ruling of 2026-12-20 came after the dispute was over
        Note: the ruling of 2026-12-21 came after the dispute was over
        FLAG: the ruling of 2026-12-21 gives the merchant 50.00, but the missed deadline gave them 80.00
        FLAG: the ruling of 2026-12-21 takes 30.00, so up to 30.00 already refunded may be claimed again

    Payment R: paid 100.00, refunded 0.00
      Disputed 100.00 = won 0.00 + conceded 100.00 + lost 0.00 + contested 0.00
      Dispute D: fraud, at inquiry
        Over: the merchant conceded on 2026-11-11
        Note: the ruling of 2026-12-20 came after the dispute was over
        FLAG: the ruling of 2026-12-20 gives the merchant 70.00, but the concession gave them 0.00

    """
  with_tool(() => { expect run_on(rows) == CommandResult { stdout } })
}

test "a late ruling is flagged after any ending, and so is a late concession" with scenarios {
  rows = """
    2026-08-01,payment,A,,,,100.00,
    2026-08-02,refund,A,,,,100.00,
    2026-08-20,notice,A,D,chargeback,not_received,100.00,
    2026-09-01,ruling,A,D,,,100.00,
    2026-09-02,ruling,A,D,,,100.00,
    2027-01-05,ruling,A,D,,,0.00,
    2026-08-01,payment,B,,,,100.00,
    2026-08-20,notice,B,D,chargeback,not_received,100.00,
    2026-08-21,withdrawal,B,D,,,20.00,
    2026-08-22,withdrawal,B,D,,,80.00,
    2027-01-04,ruling,B,D,,,50.00,
    2027-01-05,concession,B,D,,,10.00,
    2026-08-01,payment,C,,,,100.00,
    2026-08-20,notice,C,D,chargeback,not_received,100.00,
    2026-08-21,submission,C,D,,,,tracking
    2027-01-04,concession,C,D,,,80.00,
    2027-01-05,refund,C,,,,30.00,
    """
  stdout = """
    Disputes on 2027-01-06

    Nothing is contested.

    Payment A: paid 100.00, refunded 100.00
      Disputed 100.00 = won 100.00 + conceded 0.00 + lost 0.00 + contested 0.00
      Dispute D: not_received, at chargeback
        Over: there was a ruling on 2026-09-01
        Note: the ruling of 2026-09-02 came after the dispute was over
        Note: the ruling of 2027-01-05 came after the dispute was over
        FLAG: the ruling of 2027-01-05 gives the merchant 0.00, but the earlier ruling gave them 100.00
        FLAG: the ruling of 2027-01-05 takes 100.00, so 100.00 already refunded is claimed again

    Payment B: paid 100.00, refunded 0.00
      Disputed 100.00 = won 100.00 + conceded 0.00 + lost 0.00 + contested 0.00
      Dispute D: not_received, at chargeback
        Over: the issuer withdrew on 2026-08-22
        Note: the ruling of 2027-01-04 came after the dispute was over
        FLAG: the ruling of 2027-01-04 gives the merchant 50.00, but the withdrawal gave them 80.00
        Note: the concession of 2027-01-05 came after the dispute was over

    Payment C: paid 100.00, refunded 30.00
      Disputed 100.00 = won 100.00 + conceded 0.00 + lost 0.00 + contested 0.00
      Dispute D: not_received, at chargeback
        Over: the issuer missed the deadline of 2026-09-20
        On file: tracking
        Note: the concession of 2027-01-04 came after the dispute was over
        FLAG: the concession of 2027-01-04 gives up 80.00, so between 10.00 and 30.00 already refunded is claimed again

    """
  with_tool(() => {
    expect run_on(rows, windows_json) == CommandResult { stdout }
  })
}

test "late moves keep their flags, in order, once their dispute is appealed" with scenarios {
  rows = """
    2026-11-01,payment,P,,,,100.00,
    2026-11-02,refund,P,,,,30.00,
    2026-12-10,notice,P,D,chargeback,fraud,100.00,
    2026-12-24,ruling,P,D,,,60.00,
    2026-12-26,concession,P,D,,,80.00,
    2026-12-27,notice,P,D,chargeback,fraud,,
    2026-12-28,ruling,P,D,,,10.00,
    2026-12-29,ruling,P,D,,,70.00,
    2027-01-02,appeal,P,D,arbitration,,,
    """
  stdout = """
    Disputes on 2027-01-06

    Turn      Due         Payment  Dispute  Stage        Contested
    merchant  2027-01-07  P        D        arbitration      40.00

    Payment P: paid 100.00, refunded 30.00
      Disputed 100.00 = won 60.00 + conceded 0.00 + lost 0.00 + contested 40.00
      FLAG: up to 30.00 already refunded may be claimed again
      Dispute D: fraud, at arbitration
        Next: the merchant submits evidence by 2027-01-07 (in 1 day), or loses 40.00
        Needed: summary of the case (case_file)
        Note: the concession of 2026-12-26 came after the dispute was over
        FLAG: the concession of 2026-12-26 gives up 80.00, so between 10.00 and 30.00 already refunded is claimed again
        Note: the notice of 2026-12-27 came after the dispute was over. If it stands, log it as a new dispute
        FLAG: the notice of 2026-12-27 asks for 100.00, so 30.00 already refunded is claimed again
        Note: the ruling of 2026-12-28 came after the dispute was over
        FLAG: the ruling of 2026-12-28 gives the merchant 10.00, but the earlier ruling gave them 60.00
        FLAG: the ruling of 2026-12-28 takes 50.00, so up to 30.00 already refunded may be claimed again
        Note: the ruling of 2026-12-29 came after the dispute was over
        FLAG: the ruling of 2026-12-29 gives the merchant 70.00, but the earlier ruling gave them 60.00
        Note: the appeal of 2027-01-02 reopened 40.00, lost when there was a ruling on 2026-12-24

    """
  with_tool(() => {
    expect run_on(rows, windows_json) == CommandResult { stdout }
  })
}
