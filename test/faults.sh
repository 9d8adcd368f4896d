#!/bin/sh
# Spoils every clock, 5,000 chips and a mat in an event of full size, and has the built program,
# $PROGRAM, correct for them. It runs in an empty folder.
set -eu
export LC_ALL=C

fail() {
  echo "$1"
  exit 1
}

# The 10k mat is dead for an hour.
"$PROGRAM" invent --out right --runners 300000
sed -i '/^09:/d' right/logs/10k.*
"$PROGRAM" results right --out unexcused > /dev/null
echo "outage 10k 09:00:00 09:59:59.999 flat battery" >> right/corrections.txt

# Each log is slow by a different amount, and each 60th runner wore the next such runner's chip.
mkdir -p wrong/logs
cp right/*.txt right/entries.csv wrong
seconds=0
for log in $(ls right/logs); do
  seconds=$((seconds + 37))
  echo "clock $log +$seconds ran slow" >> wrong/corrections.txt
  awk -F '[:.,]' -v slow="$seconds" 'NF != 5 { print; next } {
    t = $1 * 3600 + $2 * 60 + $3 - slow
    chip = $5 % 60 == 0 && $5 <= 300000 ? $5 % 300000 + 60 : $5
    printf "%02d:%02d:%02d.%s,%d\n", t / 3600, t / 60 % 60, t % 60, $4, chip
  }' "right/logs/$log" > "wrong/logs/$log"
done

seq 60 60 300000 | awk '{ print "chip", $1 % 300000 + 60, $1, "mixed up" }' >> wrong/corrections.txt

"$PROGRAM" results right --out expected > summary
"$PROGRAM" results wrong --out corrected | cmp - summary
diff -r expected corrected > /dev/null || fail "the reports aren't as if the logs had been right"

"$PROGRAM" explain wrong 120 > evidence
grep -q '(logged [0-9:.]*,180) *used$' evidence || fail "bib 120's evidence doesn't show their chip"

# The outage gave places back, and changed no time, verdict or doubt.
[ "$(grep -c ,finished, corrected/overall.csv)" -gt "$(grep -c ,finished, unexcused/overall.csv)" ] \
  || fail "the outage placed nobody"
for results in unexcused corrected; do
  cut -d, -f1,4- "$results/splits.csv" "$results/missed.csv" | sed 's/,10k,excused,/,10k,missed,/' \
    | cat - "$results/set-aside.csv" > "$results.kept"
done

cmp unexcused.kept corrected.kept

# A long log that only differs from another in its last line isn't a copy, but a shorter download is.
log=$(ls wrong/logs | head -n 1)
sed '$s/.*/# the end/' "wrong/logs/$log" > "wrong/logs/$log.bak"
"$PROGRAM" explain wrong 120 > /dev/null
head -c -20 "wrong/logs/$log" > "wrong/logs/$log.bak"
code=0
"$PROGRAM" results wrong --out undone 2> message || code=$?
[ "$code" -eq 2 ] && [ ! -e undone ] && grep -qF "'$log' and '$log.bak'" message \
  || fail "a shorter download of a long log wasn't refused"
