#!/bin/sh
# Runs the built program, $PROGRAM, on large logs of several shapes. Set COUNT to try another size.
set -eu

count=${COUNT:-50000}
cp "$(dirname "$0")/../examples/policy.json" .

# Makes a log from an awk statement that prints the rows for each i.
write_log() {
  awk -v count="$count" 'BEGIN {
    print "date,event,payment,dispute,stage,reason,amount,documents"
    print "2027-01-01,payment,P,,,,1000000000,"
    for (i = 0; i < count; i++) { '"$1"' }
  }' > log.csv
}

# Runs the program on the log, with its report in out and its messages in err. The first argument
# is the exit code that it must give, which is 1 if rows are refused. The rest are its options.
run() {
  expected=$1
  shift
  code=0
  timeout 120 "$PROGRAM" policy.json log.csv "$@" > out 2> err || code=$?
  [ "$code" = "$expected" ] || { echo "expected exit code $expected, not $code"; tail err; exit 1; }
}

# These take the exit code. A second argument sets the full report's date.
report() { run "$1" --on "${2:-2027-01-06}"; }
shorten() { run "$1" --on 2027-01-06 --since 2027-01-06; }

# Counts the lines that match a pattern, in the report unless a third argument names a file.
expect_lines() {
  found=$(grep -c -- "$2" "${3:-out}" || true)
  [ "$found" = "$1" ] || { echo "expected $1 lines with '$2', but found $found"; exit 1; }
}

# Counts the messages that match. Each must differ from the rest, since it names its own row.
expect_errors() {
  expect_lines "$1" "$2" err
  sort -u err > distinct
  expect_lines "$1" "$2" distinct
}

# The report writes a large count with commas, and the shell doesn't.
drop_commas() { tr -d , < out > plain && mv plain out; }

# Many payments, each with a refund and a dispute whose reason changes.
write_log '
  print "2027-01-01,payment,P" i ",,,,100,"
  print "2027-01-02,refund,P" i ",,,,30,"
  print "2027-01-03,notice,P" i ",D,inquiry,fraud,100,"
  print "2027-01-04,submission,P" i ",D,,,,receipt"
  print "2027-01-05,notice,P" i ",D,chargeback,not_received,,"
  print "2027-01-06,concession,P" i ",D,,,20,"'
report 0
expect_lines "$count" 'conceded 20.00 + lost 0.00 + contested 80.00'
expect_lines "$count" 'FLAG: 30.00 already refunded'
expect_lines "$count" 'Needed: proof of delivery'

# Many payments that are finished, and as many that are finished but flagged.
write_log '
  print "2026-12-01,payment,P" i ",,,,100,"
  print "2026-12-02,notice,P" i ",D,inquiry,fraud,100,"
  print "2026-12-01,payment,Q" i ",,,,100,"
  print "2026-12-02,notice,Q" i ",D,inquiry,fraud,100,"
  print "2026-12-03,refund,Q" i ",,,,30,"'
report 0
shorten 0
drop_commas
expect_lines 1 "^Left out: $count payments finished before 2027-01-06"
expect_lines 0 '^Payment P'
expect_lines "$count" 'FLAG: 30.00 already refunded'

# Many payments that are finished, but marked.
write_log '
  print "2026-12-01,payment,P" i ",,,,100,"
  print "2026-12-02,notice,P" i ",D,inquiry,fraud,100,"
  print "2026-12-03,submission,P" i ",d,,,,receipt"'
report 1
mv out full
mv err full_err
shorten 1
expect_lines "$count" 'so this payment may be wrong'
cmp full out
cmp full_err err

# One payment with many disputes.
write_log 'print "2027-01-02,notice,P,D" i ",inquiry,fraud,1,"'
report 0
expect_lines 1 "^  Disputed $count.00 = .* contested $count.00"

# One dispute with many notices and documents.
write_log '
  print "2027-01-02,notice,P,D,inquiry,fraud," i + 1 ","
  print "2027-01-02,submission,P,D,,,,photo" i'
report 0
expect_lines "$((count - 1))" 'was a repeat'
expect_lines 1 'Needed: proof of purchase'
expect_lines "$count" 'nothing in the policy accepts "photo'

# One dispute with many late notices, whose blank amounts all go back to the first notice. Each
# has a day of its own, or it would be a copy.
write_log '
  if (i == 0) print "2026-12-01,payment,Q,,,,100,\n2026-12-02,notice,Q,D,inquiry,fraud,80,"
  if (i == 0) print "2027-01-06,refund,Q,,,,30,"
  printf "%d-%02d-%02d,notice,Q,D,chargeback,fraud,,\n", 2027 + i / 336, i / 28 % 12 + 1, i % 28 + 1
  '
report 0 9999-12-31
expect_lines "$count" 'asks for 80.00, so between 10.00 and 30.00 already refunded'

# One dispute with many rulings after the issuer's deadline.
write_log '
  if (i == 0) print "2026-12-01,payment,Q,,,,100,\n2026-12-02,notice,Q,D,inquiry,fraud,100,"
  if (i == 0) print "2026-12-03,submission,Q,D,,,,receipt\n2027-01-06,refund,Q,,,,30,"
  print "2027-01-02,ruling,Q,D,,,20,"'
report 0
expect_lines "$count" 'gives the merchant 20.00, but the missed deadline gave them 100.00'
expect_lines "$count" 'takes 80.00, so between 10.00 and 30.00 already refunded'

# One dispute with many rulings and concessions after a ruling.
write_log '
  if (i == 0) print "2026-12-01,payment,Q,,,,100,\n2026-12-02,notice,Q,D,inquiry,fraud,100,"
  if (i == 0) print "2026-12-03,ruling,Q,D,,,100,\n2027-01-06,refund,Q,,,,30,"
  print "2027-01-02,ruling,Q,D,,,20,"
  print "2027-01-02,concession,Q,D,,,80,"'
report 0
shorten 0
expect_lines "$count" 'gives the merchant 20.00, but the earlier ruling gave them 100.00'
expect_lines "$count" 'gives up 80.00, so between 10.00 and 30.00 already refunded'

# One notice with many copies.
write_log 'print "2027-01-02,notice,P,D,inquiry,fraud,1,"'
report 1
expect_lines "$((count - 1))" 'so this dispute may be wrong'
expect_errors "$((count - 1))" 'the notice repeats line 3$'

# Many rows that are refused, unreadable or dated later. Each is counted, and each refusal is named.
write_log '
  print "2027-01-02,refund,Q,,,,1,"
  print "oops"
  print "2027-01-07,refund,P,,,,1,"'
report 1
drop_commas
expect_lines 1 "^Left out: $((2 * count)) rows refused from line 3"
expect_lines 1 "^Left out: $count rows dated later from line 5"
expect_errors "$count" 'no earlier entry records the payment Q'
expect_errors "$count" 'the row has 1 cell'

# Many payments, each with a refused row for itself and one for its dispute.
write_log '
  print "2027-01-01,payment,P" i ",,,,100,"
  print "2027-01-02,notice,P" i ",D,inquiry,fraud,100,"
  print "2027-01-03,notice,P" i ",D,chargeback,Fraud,100,"
  print "1/4/2027,refund,P" i ",,,,1,"'
report 1
expect_lines "$count" 'so this dispute may be wrong'
expect_lines "$count" 'so this payment may be wrong'

# Many pairs of rows that ditto marks have joined, with an invisible character after a name.
write_log '
  if (i == 0) print "2027-01-02,notice,P,D,inquiry,fraud,1,"
  print "2027-01-03,submission,P,D\342\200\213,,,,\""
  print "2027-01-04,notice,P,D,chargeback,fraud,1,\""'
report 1
expect_lines "$count" 'so this dispute may be wrong'
expect_errors "$count" 'so look for a stray quote'

# From here on, fraud's inquiry and chargeback open windows.
sed -E 's/"merchant_days": (7|20),/& "reopen_days": 60, "appeal_days": 30,/' policy.json > windows.json
mv windows.json policy.json

# Many payments, each with a dispute that's reopened and then ruled on, and one that's appealed.
write_log '
  print "2026-12-01,payment,P" i ",,,,200,"
  print "2026-12-02,notice,P" i ",D,inquiry,fraud,100,"
  print "2026-12-20,notice,P" i ",D,chargeback,fraud,,"
  print "2026-12-22,ruling,P" i ",D,,,60,"
  print "2026-12-02,notice,P" i ",E,chargeback,fraud,100,"
  print "2027-01-04,appeal,P" i ",E,arbitration,,,"'
report 0
expect_lines "$count" 'the notice of 2026-12-20 reopened 100.00, lost'
expect_lines "$count" 'the appeal of 2027-01-04 reopened 100.00, lost'
expect_lines "$count" 'Not final: the merchant may appeal 40.00 by 2027-01-21'
expect_lines "$count" '^reopen  *2027-02-20 .* 60.00$'

# One dispute with many notices in the window that its appeal closed.
write_log '
  if (i == 0) print "2027-01-01,notice,P,D,chargeback,fraud,100,\n2027-01-01,ruling,P,D,,,40,"
  if (i == 0) print "2027-01-02,appeal,P,D,arbitration,,,"
  print "2027-01-03,notice,P,D,arbitration,fraud," i + 1 ","'
report 0
expect_lines "$count" 'CHECK: the notice of 2027-01-03 may ask for money shown as won'

# One dispute with many remarks, and many appeals that are refused once its deadline has passed.
write_log '
  print "2027-01-02,notice,P,D,inquiry,fraud," i + 1 ","
  print "2027-01-10,appeal,P,D,inquiry,,,"'
report 1 2027-01-10
expect_lines "$count" 'so this dispute may be wrong'
expect_lines 2 'Not final: '
