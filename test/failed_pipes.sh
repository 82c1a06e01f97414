#!/bin/sh
# A pipe whose writer dies before its header, or in the middle of a name, is listed.
set -e
sample=$(dirname "$0")/../sample

mkfifo cut empty
printf 'filed_at,case,document\n2027-03-15T01:00:00Z,1:27-cv-0101,Answer' > cut &
: > empty &

code=0
"$PROGRAM" --zones "$sample/zones.csv" --docket "$sample/docket.csv" cut empty > out || code=$?
wait
test $code = 1
grep -q "^Deadlines: 0 met, .* 0 unmatched" out
test "$(tail -n 2 out)" = "cut:2  the line has no ending, so it may have been cut short
empty  the feed is empty"
