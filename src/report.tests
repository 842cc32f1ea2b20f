import ./log_file
import ./samples { all_spaces, day, header, log_csv, report_txt, sample_policy }

fn report_on(today: Int, log: Str) -> Text {
  render(log_file.read(log).statement(sample_policy(), day(today)))
}

test "the example's report" { expect report_on(6, log_csv) == report_txt }

test "a report says which rows it leaves out" {
  expect report_on(6, header + "2027-01-01,refund,P,,,,1,\noops\n2027-01-07,payment,P,,,,1,") == """
    Disputes on 2027-01-06
    Left out: 2 rows refused, from line 2
    Left out: 1 row dated later, from line 4

    Nothing is contested.

    """
}

test "the merchant's most urgent turn comes first, and each dispute has its own split" {
  log = header + """
    2027-01-01,payment,P,,,,50,
    2027-01-01,notice,P,A,inquiry,fraud,10,
    2027-01-01,submission,P,A,,,,receipt
    2027-01-01,notice,P,B,inquiry,fraud,20,
    2027-01-01,submission,P,B,,,,receipt;3ds_record
    2027-01-02,notice,P,B,chargeback,fraud,,
    2027-01-01,notice,P,C,inquiry,fraud,30,
    2027-01-03,notice,P,C,inquiry,fraud,30,
    """
  expect report_on(8, log) == """
    Disputes on 2027-01-08

    Turn      Due         Payment  Dispute  Stage       Contested
    merchant  2027-01-08  P        C        inquiry         30.00
    merchant  2027-01-22  P        B        chargeback      20.00
    issuer    2027-01-15  P        A        inquiry         10.00

    Payment P: paid 50.00, refunded 0.00
      Disputed 60.00 = won 0.00 + conceded 0.00 + lost 0.00 + contested 60.00
      FLAG: 10.00 more is claimed than was paid
      Dispute A: fraud, at inquiry
        Disputed 10.00 = won 0.00 + conceded 0.00 + lost 0.00 + contested 10.00
        Next: the issuer replies by 2027-01-15 (in 7 days), or gives up 10.00
        On file: receipt
      Dispute B: fraud, at chargeback
        Disputed 20.00 = won 0.00 + conceded 0.00 + lost 0.00 + contested 20.00
        Next: the merchant submits evidence by 2027-01-22 (in 14 days), or loses 20.00
        Needed: a submission, but no new documents
        On file: receipt, 3ds_record
      Dispute C: fraud, at inquiry
        Disputed 30.00 = won 0.00 + conceded 0.00 + lost 0.00 + contested 30.00
        Next: the merchant submits evidence by 2027-01-08 (today), or loses 30.00
        Needed: proof of purchase (receipt or invoice)
        Note: the notice of 2027-01-03 was a repeat, and didn't move the deadline

    """
}

test "the network's turns come after the issuer's, and a conceded dispute has none" {
  log = header + """
    2027-01-01,payment,P,,,,60,
    2027-01-01,notice,P,A,arbitration,fraud,10,
    2027-01-01,submission,P,A,,,,case_file
    2027-01-01,notice,P,B,inquiry,fraud,20,
    2027-01-01,submission,P,B,,,,receipt
    2027-01-01,notice,P,C,inquiry,fraud,30,
    2027-01-02,concession,P,C,,,30,
    """
  lines = report_on(6, log).lines().map(line => Text(line))
  expect lines[3..6].map(line => Text(line.cut(' ').0)) == ["issuer", "network", ""]
  expect lines.last() == "    Over: the merchant conceded on 2027-01-02"
}

test "the rows that are dated later are counted from the top, whatever their dates" {
  log = header + "2027-01-09,payment,P,,,,1,\n2027-01-07,payment,Q,,,,1,"
  expect report_on(6, log).contains("Left out: 2 rows dated later, from line 2\n")
}

test "a flag says how sure it is" {
  expect describe_flag(RefundFlag { at_least: 0, at_most: 30 })
    == "up to 30.00 already refunded may be claimed again"
  expect describe_flag(RefundFlag { at_least: 10, at_most: 30 })
    == "between 10.00 and 30.00 already refunded is claimed again"
}

test "a name can't forge a line or drive the terminal" {
  report = report_on(6, log_csv.replace("D-2", "\"D\u{1b}[2J\nOver\""))
  expect not report.contains("\u{1b}") and report.lines().size == report_txt.lines().size
}

test "a notice that comes too late says how to follow it" {
  report = report_on(6, log_csv + "2027-01-05,notice,P-1003,D-3,chargeback,fraud,75.50,")
  expect report
    == report_txt
      + "    Note: the notice of 2027-01-05 came after the dispute was over."
      + " If it stands, log it as a new dispute\n"
}

test "a space that was pasted around a value changes nothing, whatever its kind" {
  // These cells aren't quoted, so CR and LF would end their rows.
  space = each(all_spaces().filter(kind => kind != "\r" and kind != "\n"))
  log = each(
    log_csv.replace("case_file", "case_file{space}"),
    log_csv.replace(";", ";{space}"),
    log_csv.replace("D-2,chargeback", "D-2{space},chargeback"),
    log_csv.replace(",", "{space},{space}"),
    log_csv.replace("case_file", "case_file;{space};") + "{space}\n",
  )
  expect report_on(6, log) == report_txt
}
