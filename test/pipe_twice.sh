#!/bin/sh
# A pipe that's given twice, once through a link, loses no receipt.
set -e
sample=$(dirname "$0")/../sample

{ echo case,zone,document,due; seq -f %g,Pacific/Guam,Answer,2027-03-15 20000; } > docket.csv
{ echo case,document,filed_at; seq -f %g,Answer,2027-03-15T01:00:00Z 20000; } > receipts

mkfifo east
ln -s east current
cat receipts > east &

code=0
"$PROGRAM" --zones "$sample/zones.csv" --docket docket.csv --now 2027-03-16T00:00:00Z \
  current east > out || code=$?
wait
grep "^Deadlines:" out
grep -q "^Deadlines: 20000 met, 0 missed, 0 pending. Receipts: 0 unmatched, 0 repeated.$" out
test $code = 0
