#!/bin/sh
# Tries the built program, $PROGRAM, on the example, the real clock and a full disk.
set -eu

examples=$(dirname "$0")/../examples
cp "$examples/policy.json" "$examples/log.csv" .

"$PROGRAM" policy.json log.csv --on 2027-01-06 > out
diff "$examples/report.txt" out

# These zones are 26 hours apart, so they never have the same date. Midnight may pass during a run.
for zone in WEST+12 EAST-14; do
  before=$(TZ=$zone date +%F)
  TZ=$zone "$PROGRAM" policy.json log.csv > out
  after=$(TZ=$zone date +%F)
  grep -qx -e "Disputes on $before" -e "Disputes on $after" out
done

if [ -e /dev/full ]; then
  code=0
  "$PROGRAM" policy.json log.csv > /dev/full 2> err || code=$?
  [ "$code" = 3 ]
  grep -q 'the report is incomplete' err
fi
