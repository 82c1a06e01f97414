#!/bin/sh
# A receipt is added to a file while a pipe keeps the run going. It isn't read, so the ledger warns.
set -e
sample=$(dirname "$0")/../sample

cat > docket.csv <<END
case,zone,document,due
1,Pacific/Guam,Answer,2027-03-15
1,Pacific/Guam,Reply,2027-03-15
END
printf 'case,document,filed_at\n1,Answer,2027-03-15T01:00:00Z\n' > a.csv
mkfifo night
: > out

# The pipe stays open until a ledger has shown that the file was read, and the receipt is added.
{
  echo case,document,filed_at
  for _ in $(seq 600); do
    if grep -q "^Deadlines: 1 met" out; then break; fi
    sleep 0.1
  done
  echo 1,Reply,2027-03-15T02:00:00Z >> a.csv
} > night &

code=0
"$PROGRAM" --zones "$sample/zones.csv" --docket docket.csv --now 2027-03-16T00:00:00Z \
  --every 50ms a.csv night > out || code=$?
wait
tail -n 14 out > last
diff - last <<END
Deadlines: 1 met, 1 missed, 0 pending. Receipts: 0 unmatched, 0 repeated.

Deadlines
CASE  DOCUMENT  DUE         STATUS  FILED
1     Answer    2027-03-15  met     2027-03-15T11:00:00+10:00
1     Reply     2027-03-15  missed

Next deadlines
CASE  DOCUMENT  DUE         STATUS
1     Reply     2027-03-15  missed

Input that couldn't be read
WHERE  PROBLEM
a.csv  the feed changed after it was read
END
test $code = 1
