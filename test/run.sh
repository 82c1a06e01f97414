#!/bin/sh
# Runs the README's examples through the built program, $PROGRAM.
set -e
sample=$(dirname "$0")/../sample

"$PROGRAM" --zones "$sample/zones.csv" --docket "$sample/docket.csv" --now 2027-03-15T12:00:00Z \
  "$sample/east.csv" "$sample/west.csv" > out
diff "$sample/ledger.txt" out

"$PROGRAM" --zones "$sample/zones.csv" --docket "$sample/docket.csv" --orders "$sample/orders.csv" \
  --now 2027-03-15T12:00:00Z "$sample/east.csv" "$sample/west.csv" > out
diff "$sample/ledger_with_orders.txt" out
