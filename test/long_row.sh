#!/bin/sh
# A row of 1 MiB is read. A longer one is reported, and costs only itself.
set -e
sample=$(dirname "$0")/../sample

# Prints a receipt of that many bytes, with its newline.
row_of() {
  printf '1,'
  head -c $(($1 - 24)) /dev/zero | tr '\0' x
  echo ,2027-03-15T01:00:00Z
}

{
  echo case,document,filed_at
  row_of 1048576
  row_of 1048600
  echo 1:27-cv-0101,Answer,2027-03-15T03:59:59Z
} > feed.csv

code=0
"$PROGRAM" --zones "$sample/zones.csv" --docket "$sample/docket.csv" feed.csv > out || code=$?
test $code = 1
grep -q "^Deadlines: 1 met, .* 1 unmatched" out
test "$(grep '^feed.csv' out)" = "feed.csv:3  a row is too long"
