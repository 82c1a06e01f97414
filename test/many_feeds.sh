#!/bin/sh
# Every feed is read, even if there are more than can be open at once.
set -e
sample=$(dirname "$0")/../sample

awk 'BEGIN {
  for (feed = 0; feed < 600; feed++) {
    name = "feed" feed ".csv"
    print "case,document,filed_at" > name
    for (line = 0; line < 2000; line++) print "1,Letter,2027-03-15T01:00:00Z" > name
    close(name)
  }
}'

ulimit -n 128
STET_CORES=4 "$PROGRAM" --zones "$sample/zones.csv" --docket "$sample/docket.csv" feed*.csv > out
grep -q "1 unmatched, 1199999 repeated" out

# No ledger warns of these files, even one that's looking at them as the last feed ends.
STET_CORES=4 "$PROGRAM" --zones "$sample/zones.csv" --docket "$sample/docket.csv" --every 1ms \
  feed*.csv > out
test "$(grep -c "^Input that couldn't be read" out)" = 0
