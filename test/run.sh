#!/bin/sh
# Tests the output and exit codes of the built program, $PROGRAM. It runs in an empty folder.
set -eu

expect_exit() {
  expected_code=$1
  shift
  code=0
  "$PROGRAM" "$@" > stdout 2> stderr || code=$?
  if [ "$code" != "$expected_code" ]; then
    echo "$*: expected exit code $expected_code, but got $code: $(cat stderr)"
    exit 1
  fi
}

printf 'id,date,market,kind,new_symbol\na,2024-01-01,X,list,A\n' > notices.csv
printf 'date,market,symbol,close\n2024-01-02,X,A,1.50\n' > prices.csv
expect_exit 0 --notices notices.csv --prices prices.csv --out results
grep -qx 'X,A,2024-01-01,,a' results/symbols.csv
grep -q '^a,2024-01-02,X,A,1.50,' results/history.csv

mkdir empty
expect_exit 0 --notices notices.csv --prices prices.csv --out empty
diff -r results empty

expect_exit 3 --notices notices.csv --prices prices.csv --out results
expect_exit 2 --notices missing.csv --prices prices.csv --out other

# The results are saved by then, so a summary that can't be printed mustn't look like a failed run.
"$PROGRAM" --notices notices.csv --prices prices.csv --out unprinted > /dev/full 2> stderr
diff -r results unprinted
grep -q "^rekey: the results were saved, but the summary couldn't be printed" stderr
