#!/bin/sh
# Tests the output and exit codes of the built program, $PROGRAM. It runs in an empty folder.
set -eu

# Runs a command, saves what it prints in the files out and err, and checks its exit code.
expect_exit() {
  expected_code=$1
  shift
  code=0
  "$@" > out 2> err || code=$?
  if [ "$code" != "$expected_code" ]; then
    echo "$*: expected exit code $expected_code, but got $code: $(cat err)"
    exit 1
  fi
}

expect_text() {
  grep -qF -- "$2" "$1" || { echo "expected '$2' in $1, but got: $(cat "$1")"; exit 1; }
}

cp -R "$(dirname "$0")/../example" race
expect_exit 0 "$PROGRAM" results race --out results/today
expect_text results/today/overall.csv '1,1,Ada Okafor,F,F18-39,A,Harriers,finished,00:19:10.400'

# Any name like corrections.txt is refused, whatever it's the name of. Others needn't be UTF-8.
touch "race/$(printf 'caf\351.txt')"
ln -s moved.txt race/corrections.txt.txt
expect_exit 2 "$PROGRAM" explain race 1
expect_text err 'corrections.txt.txt: only corrections.txt is read'
rm race/corrections.txt.txt
expect_exit 0 "$PROGRAM" explain race 1

# An event needn't have corrections, but a link to some that have gone is a mistake.
rm race/corrections.txt
expect_exit 0 "$PROGRAM" results race --out results/uncorrected
ln -s moved.txt race/corrections.txt
expect_exit 2 "$PROGRAM" results race --out results/today
expect_text err 'corrections.txt": no such file or folder'

expect_exit 2 "$PROGRAM" results missing --out results
expect_text err 'no such file or folder'

expect_exit 0 "$PROGRAM" --help
expect_text out usage
