#!/bin/sh
# Credits everyone in an event of full size, using the built program, $PROGRAM. It runs in an empty
# folder.
set -eu
export LC_ALL=C

fail() {
  echo "$1"
  exit 1
}

"$PROGRAM" invent --out race --runners 300000
"$PROGRAM" results race --out before > summary
awk -F, 'NR > 1 { print "credit", $2, 60, "held at the crossing" }' before/overall.csv \
  >> race/corrections.txt
"$PROGRAM" results race --out after | cmp - summary

# Each time is a minute less, and nothing else about a runner has changed.
for report in splits missed set-aside; do
  cmp "before/$report.csv" "after/$report.csv"
done

awk -F, -v OFS=, 'NR > 1 {
  if (split($9, part, ":")) {
    minutes = part[1] * 60 + part[2] - 1
    $9 = sprintf("%02d:%02d:%s", minutes / 60, minutes % 60, part[3])
  }
  $14 = "00:01:00.000"
} { print }' before/overall.csv | cmp - after/overall.csv

# Of impossible credits that different cores find, the first in the file is reported.
line=$(($(wc -l < race/corrections.txt) + 1))
awk -F, '$8 == "finished" && NR % 100 == 0 { print "credit", $2, 60000, "a slip" }' \
  before/overall.csv >> race/corrections.txt
code=0
"$PROGRAM" results race --out refused 2> message || code=$?
[ "$code" -eq 2 ] && [ ! -e refused ] && grep -q "corrections.txt:$line: this credit" message \
  || fail "the first impossible credit wasn't refused"
