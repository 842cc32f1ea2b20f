// Runs the command on files as people make them, with unseen characters and stray quotes.
import server/scenarios { CommandResult }
import /src/main { run_log, run_on, stops_with, with_tool }
import /src/samples { windows_json }

fn stray_quote(first: Int, last: Int) -> Text {
  "disputes: log: line {first}: a quoted cell takes in the rows down to line {last},"
    + " so look for a stray quote\n"
}

test "a spreadsheet's export is reported on, though its newest row is first" with scenarios {
  rows = """
    Note,Amount,Date,Event,Payment,Dispute,Stage,Reason,Documents
    by post,,2027-01-04,submission,B,D,,,3ds_record; receipt
    ,30,2027-01-03,notice,C,D,chargeback,fraud,
    ,20.5,2027-01-02,notice,B,D,inquiry,fraud,
    ,,,,,,,,
    "sent, twice",,2026-12-22,submission,A,D,,,case_file
    ,10,2026-12-20,notice,A,D,arbitration,fraud,
    ,30,2026-11-03,payment,C,,,,
    ,20.5,2026-11-02,payment,B,,,,
    ,10,2026-11-01,payment,A,,,,

    """
  log = "\u{feff}" + rows.replace("\n", "\r\n")
  stdout = """
    Disputes on 2027-01-06

    Turn      Due         Payment  Dispute  Stage        Contested
    merchant  2027-01-23  C        D        chargeback       30.00
    issuer    2027-01-18  B        D        inquiry          20.50
    network   -           A        D        arbitration      10.00

    Payment A: paid 10.00, refunded 0.00
      Disputed 10.00 = won 0.00 + conceded 0.00 + lost 0.00 + contested 10.00
      Dispute D: fraud, at arbitration
        Next: the network rules on 10.00
        On file: case_file

    Payment B: paid 20.50, refunded 0.00
      Disputed 20.50 = won 0.00 + conceded 0.00 + lost 0.00 + contested 20.50
      Dispute D: fraud, at inquiry
        Next: the issuer replies by 2027-01-18 (in 12 days), or gives up 20.50
        On file: 3ds_record, receipt

    Payment C: paid 30.00, refunded 0.00
      Disputed 30.00 = won 0.00 + conceded 0.00 + lost 0.00 + contested 30.00
      Dispute D: fraud, at chargeback
        Next: the merchant submits evidence by 2027-01-23 (in 17 days), or loses 30.00
        Needed: proof of purchase (receipt)
        Needed: proof of identity (3ds_record)

    """
  with_tool(() => {
    expect run_log(log, windows_json) == CommandResult { stdout }
  })
}

test "an invisible character around a name doesn't split its dispute" with scenarios {
  rows = """
    2026-11-01,payment,P,,,,100.00,
    2026-11-20,notice,P,D,inquiry,fraud,100.00,
    2026-11-22,submission,P,D,,,,receipt
    2026-12-01,notice,P,D\u{200b},chargeback,fraud,100.00,
    2026-12-10,submission,\u{202a}P\u{202c},\u{feff} D\u{2060},,,,receipt\u{200e};3ds_record\u{200b}
    """
  stdout = """
    Disputes on 2027-01-06

    Turn    Due         Payment  Dispute  Stage       Contested
    issuer  2027-01-09  P        D        chargeback     100.00

    Payment P: paid 100.00, refunded 0.00
      Disputed 100.00 = won 0.00 + conceded 0.00 + lost 0.00 + contested 100.00
      Dispute D: fraud, at chargeback
        Next: the issuer replies by 2027-01-09 (in 3 days), or gives up 100.00
        On file: receipt, 3ds_record

    """
  with_tool(() => {
    expect run_on(rows, windows_json) == CommandResult { stdout }
  })
}

test "an invisible character around a name in the policy stops the report" with scenarios {
  policy = windows_json.replace("tracking", "tracking\u{200b}")
  with_tool(() => {
    result = run_on("2026-11-01,payment,P,,,,100.00,", policy)
    expect result.exit_code == 2 and result.stdout == ""
    expect result.stderr.contains("must not be blank, have spaces around it")
  })
}

test "a notice between two ditto marks is refused, even with extra commas" with scenarios {
  log = """
    date,event,payment,dispute,stage,reason,amount,documents,notes,customer
    2026-12-15,payment,A,,,,100.00,,,
    2026-12-16,notice,A,D,chargeback,not_received,100.00,,by post,
    2026-12-17,submission,A,D,,,,tracking,",
    12/28/2026,notice,A,D,arbitration,fraud,100.00,,","Lee, Ann"
    2026-12-15,payment,B,,,,100.00,,,
    2026-12-16,notice,B,D,chargeback,not_received,100.00,,,Bo
    2026-12-17,submission,B,D,,,,tracking,,"
    Dec 28, 2026,notice,B,D,arbitration,fraud,100.00,,,"
    """
  stdout = """
    Disputes on 2027-01-06
    Left out: 2 rows refused, from line 4

    Nothing is contested.

    Payment A: paid 100.00, refunded 0.00
      Disputed 100.00 = won 0.00 + conceded 0.00 + lost 100.00 + contested 0.00
      Dispute D: not_received, at chargeback
        Over: the merchant missed the deadline of 2026-12-31
        CHECK: line 4 was refused, so this dispute may be wrong

    Payment B: paid 100.00, refunded 0.00
      Disputed 100.00 = won 0.00 + conceded 0.00 + lost 100.00 + contested 0.00
      Dispute D: not_received, at chargeback
        Over: the merchant missed the deadline of 2026-12-31
        CHECK: line 8 was refused, so this dispute may be wrong

    """
  stderr = stray_quote(4, 5) + stray_quote(8, 9)
  with_tool(() => {
    expect run_log(log, windows_json) == CommandResult { exit_code: 1, stdout, stderr }
  })
}

test "a cell with a line break and five commas is refused, even an honest note" with scenarios {
  log = """
    date,notes,event,payment,dispute,stage,reason,amount,documents,by
    2026-12-15,,payment,A,,,,100.00,,
    2026-12-16,,notice,A,D,chargeback,not_received,100.00,,Bo
    2026-12-17,"called
    no answer",submission,A,D,,,,tracking,"
    2026-12-28,,notice,A,D,arbitration,fraud,100.00,,"
    2026-12-15,,payment,B,,,,100.00,,
    2026-12-16,"a, b, c, d, e, f",notice,B,D,chargeback,not_received,100.00,,
    2026-12-17,"called, no answer
    2026-12-17, notice, read, filed",submission,B,D,,,,tracking,
    2026-12-15,,payment,C,,,,100.00,,
    2026-12-16,,notice,C,D,chargeback,not_received,100.00,,
    2026-12-17,"called, wrote, waited
    packed, sent, filed, done",submission,C,D,,,,tracking,
    """
  stdout = """
    Disputes on 2027-01-06
    Left out: 2 rows refused, from line 4

    Turn    Due         Payment  Dispute  Stage       Contested
    issuer  2027-01-16  B        D        chargeback     100.00

    Payment A: paid 100.00, refunded 0.00
      Disputed 100.00 = won 0.00 + conceded 0.00 + lost 100.00 + contested 0.00
      Dispute D: not_received, at chargeback
        Over: the merchant missed the deadline of 2026-12-31
        CHECK: line 4 was refused, so this dispute may be wrong

    Payment B: paid 100.00, refunded 0.00
      Disputed 100.00 = won 0.00 + conceded 0.00 + lost 0.00 + contested 100.00
      Dispute D: not_received, at chargeback
        Next: the issuer replies by 2027-01-16 (in 10 days), or gives up 100.00
        On file: tracking

    Payment C: paid 100.00, refunded 0.00
      Disputed 100.00 = won 0.00 + conceded 0.00 + lost 100.00 + contested 0.00
      Dispute D: not_received, at chargeback
        Over: the merchant missed the deadline of 2026-12-31
        CHECK: line 13 was refused, so this dispute may be wrong

    """
  stderr = stray_quote(4, 6) + stray_quote(13, 14)
  with_tool(() => {
    expect run_log(log, windows_json) == CommandResult { exit_code: 1, stdout, stderr }
  })
}

test "a stray quote in the header stops the report" with scenarios {
  log = """
    date,event,payment,dispute,stage,reason,amount,documents,"note
    2027-01-01,payment,P,,,,100,,
    2027-01-02,notice,P,D,inquiry,fraud,100,,TV 55"
    """
  with_tool(() => {
    expect run_log(log) == stops_with(
      "log: a quoted cell of the header takes in the rows down to line 3, so look for a stray quote"
    )
  })
}

test "a stray quote in the header stops the report, even if it takes in just one row"
    with scenarios {
  log = """
    date,event,payment,dispute,stage,reason,amount,documents,"notes
    2026-12-15,payment,P,,,,100.00,,TV 55"
    2027-01-02,notice,P,D,inquiry,fraud,100.00,,

    """
  with_tool(() => {
    expect run_log(log, windows_json) == stops_with(
      "log: a quoted cell of the header takes in the rows down to line 2, so look for a stray quote"
    )
  })
}
