#!/bin/sh
# Runs an invented event of full size through the built program, $PROGRAM. It runs in an empty folder.
set -eu
export LC_ALL=C

fail() {
  echo "$1"
  exit 1
}

"$PROGRAM" invent --out race --runners 300000
began=$(date +%s)
"$PROGRAM" results race --out first > summary
took=$(($(date +%s) - began))
[ "$took" -le 20 ] || fail "the results took $took seconds"

# Every line of every log was used or set aside.
reads=$(cat race/logs/* | wc -l)
used=$(awk '$2 == "used:" { gsub(",", "", $1); print $1 }' summary)
set_aside=$(($(wc -l < first/set-aside.csv) - 1))
[ "$reads" -gt 4000000 ] || fail "there are only $reads reads"
[ "$reads" -eq $((used + set_aside)) ] || fail "$reads reads, $used used and $set_aside set aside"

# Everyone is listed, and places follow times.
[ "$(wc -l < first/overall.csv)" -eq 300001 ] || fail "overall.csv doesn't list everyone"
awk -F, 'NR > 1 && $1 != "" {
  if ($9 != time) place = NR - 1
  if ($9 < time || $1 != place) exit 1
  time = $9
}' first/overall.csv || fail "a place is wrong"

winner=$(awk -F, 'NR == 2 { print $2; exit }' first/overall.csv)
"$PROGRAM" explain race "$winner" > evidence
grep -q '^Place 1 of ' evidence || fail "the winner's evidence disagrees"

# The cores finish their pieces in any order, and that changes nothing.
STET_CORES=1 "$PROGRAM" results race --out alone | cmp - summary
diff -r first alone > /dev/null || fail "one core wrote different results"

# explain counts those who were faster, and doesn't rank everyone as the published files do.
awk -F, 'NR > 100000 && $7 != "" && $13 != "" { print $1, $2, $4, $5, $7, $12, $13; exit }' \
  first/overall.csv > row
read -r place bib gender group _ club gender_place group_place < row
"$PROGRAM" explain race "$bib" > evidence
grep -q "^Place $place of [0-9]*, $gender_place in $gender, $group_place in $group\$" evidence \
  || fail "bib $bib's places disagree"
team_place=$(awk -F, -v team="Club $club" '$2 == team { print $1 }' first/teams.csv)
grep -q "for Club $club, which is in place $team_place\$" evidence || fail "Club $club's place disagrees"

# Logs are loaded by name, so renaming them changes the order. The lines are also dealt out afresh
# and turned backward, which gives the vector merge quite different streams.
for checkpoint in start 5k 10k 15k 20k finish; do
  cat race/logs/"$checkpoint".* | tac > lines
  rm race/logs/"$checkpoint".*
  split -n r/3 lines race/logs/"$checkpoint".
done

"$PROGRAM" results race --out second > /dev/null
for report in overall age-groups teams splits missed; do
  cmp "first/$report.csv" "second/$report.csv"
done

# A log of many pieces is refused too, unless it has one good line, however late.
expect_refused() {
  code=0
  "$PROGRAM" results race --out refused > printed 2> message || code=$?
  [ "$code" -eq 2 ] && [ ! -s printed ] && [ ! -e refused ] && grep -q 'logs/finish.bad: ' message \
    || fail "a long log with $1 wasn't refused"
}

tr '\n' '\r' < lines > race/logs/finish.bad
expect_refused "CR endings"
awk -F, '{ print $2 "," $1 }' lines > race/logs/finish.bad
expect_refused "its columns swapped"
echo 09:00:00.000,0 >> race/logs/finish.bad
"$PROGRAM" results race --out third > /dev/null
cmp first/overall.csv third/overall.csv
