#!/bin/sh
# Times the built program, $PROGRAM, on an invented half marathon with 1,500,000 runners, or
# $RUNNERS, whose logs are a little out of order. It runs in an empty folder.
set -eu

"$PROGRAM" invent --out race --runners "${RUNNERS:-1500000}"

# An invented log is in perfect order, so hold back one line in ten for up to 40 lines.
for log in race/logs/*; do
  awk 'BEGIN { srand(1) }
    NR in held { printf "%s", held[NR]; delete held[NR] }
    rand() < 0.1 { due = NR + 2 + int(rand() * 39); held[due] = held[due] $0 "\n"; next }
    { print }
    END { for (due = NR + 1; due <= NR + 40; due++) printf "%s", held[due] }' "$log" > shuffled
  mv shuffled "$log"
done

# Prints the best of five runs, since a virtual machine's first use of a page is slow.
measure() {
  label=$1
  prepare=$2
  shift 2
  for _ in 1 2 3 4 5; do
    $prepare
    sync
    /usr/bin/time -f "%e s, %M KB: $label" "$PROGRAM" "$@" 2>&1 > /dev/null
  done | sort -n | head -1
}

measure "results" "rm -rf out" results race --out out
measure "results, replacing the last ones" true results race --out out
measure "explain" true explain race 777
