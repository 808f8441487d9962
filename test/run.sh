#!/bin/sh
# Tests the output and exit codes of the built program, $PROGRAM. It runs in an empty folder.
set -eu

# Runs a command, saves what it prints in the files out and err, and checks its exit code.
expect_exit() {
  expected_code=$1
  shift
  code=0
  "$@" > out 2> err || code=$?
  if [ "$code" != "$expected_code" ]; then
    echo "$*: expected exit code $expected_code, but got $code: $(cat err)"
    exit 1
  fi
}

expect_text() {
  grep -qF -- "$2" "$1" || { echo "expected '$2' in $1, but got: $(cat "$1")"; exit 1; }
}

cat > in <<'JSON'
{"terms": [{"id": "t", "agency": "Acme", "fee_percent": 20, "guarantee_days": 90, "claim_days": 14}],
 "events": [
  {"date": "2027-01-04", "hire": "ann", "type": "offer", "terms": "t", "salary": 100000,
   "planned_start": "2027-01-18"},
  {"date": "2027-01-18", "hire": "ann", "type": "start"},
  {"date": "2027-02-01", "hire": "ann", "type": "departure", "reason": "resigned"}]}
JSON
expect_exit 0 "$PROGRAM" in --as-of 2027-02-02
expect_text out 2027-02-15

sed 's/"start"/"withdrawal"/' in > contradictory
expect_exit 1 "$PROGRAM" contradictory --as-of 2027-02-02
expect_text err "the hire hasn't started"

expect_exit 2 "$PROGRAM" missing --as-of 2027-02-02
expect_text err 'no such file or folder'

expect_exit 0 "$PROGRAM" --help
expect_text out usage
