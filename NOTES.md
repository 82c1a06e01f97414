# Notes

## Rules that must always hold
1. A filing at 23:59:59 on the due date, by the court's clock, is timely, and one at 00:00:00 the
   next day is late, even on a day when the clocks change.
2. A case's next deadline is always its earliest unmet one, by the dates as moved. Only missed and
   pending deadlines are unmet.
3. Nobody sees a deadline marked met while its case still waits on it, or the other way around.
4. A receipt that arrives twice, in any letter case, marks nothing the second time.
5. No receipt is lost: each closes one deadline, or is listed as matching nothing.
6. Within one run, a deadline that was met stays met.
7. The ledger is the same in whatever order the receipts arrive or the orders are listed.
8. A filing never answers a deadline before that deadline opens, by the court's clock.
9. No deadline is unmet while a timely receipt that belongs to it is unmatched.
10. A deadline is accepted or vacated only by an order that names it, and no order excuses a filing
    made after its own day.
11. No receipt is left unmatched just because of its letter case.
12. A receipt never answers a deadline whose case number or document differs from its own by more
    than letter case.
13. No option is dropped in favor of another.
14. "Next deadlines" never leaves out a deadline that's pending and due on its case's earliest
    pending day.
15. A ledger warns of every file feed whose length has changed since it was read.

## Other rules
- A filing belongs to those deadlines for its case and document that have the latest `opens` on or
  before its date on the court's clock. It answers no others, even if they're unmet. A blank
  `opens`, or no such column, is earlier than any date.
- Deadlines with the same `opens` take their filings in order: the first filing answers the first
  one due, and so on, even if it's late. The latest filings are the ones left over, and are
  unmatched as "already filed".
- A filing from before every `opens` for its case and document is unmatched as "too early".
- A docket is refused if a row's `opens` isn't a date, is after its own `due`, or is on or before
  the `due` of a row for the same case and document that opens earlier. Of those two rows, the
  message names the one that opens later, wherever it is in the file.
- A late filing closes its deadline as missed, and that stays the case's next deadline until an
  order or the docket says otherwise.
- A receipt counts whatever its time, even one after `--now`. One dated 1970 meets a deadline that
  has no `opens`, and one dated next year can make a deadline missed before it's due.
- If clocks go back across midnight, as from 00:01 to 23:01, the date on the court's clock at the
  moment of filing decides. Both 23:59:59s are timely, and both 00:00:00s are late.
- On a zone's first row, `from` is when that offset began, and has to be before the row's `until`.
  On a later row it has to be blank, or the `until` of the zone's previous row. Otherwise the rule
  table is refused. A zone whose first row has no `from` has that offset for all earlier times.
- A docket is refused if 00:00 on a `due` or `opens` date, at the zone's first offset, is before the
  zone's `from`. Right at `from` is soon enough. So if the clocks went back then, from 01:00 to
  00:00 as Havana's do, a filing at the first 00:30 is "too early" for a deadline that opens that
  day.
- A docket is refused unless the rule table reaches 01:00 on the day after each due date, and the
  message says so. Beyond the table, the clocks are taken never to go back by more than an hour.
- Two receipts are the same if their case, document and time (to the microsecond) are, whatever
  their letter case and whichever feeds they came from, even for a case that isn't on the docket.
  The same document at another time is another filing.
- A receipt's case number and document match the docket's whatever the case of the letters A to Z.
  An order's have to match exactly, as do zones and the names of columns.
- Spaces around a name or its quotes are ignored. A line with only spaces is blank, and blank lines
  are ignored.
- A docket is refused if two of its case numbers differ only in letter case, or two documents of one
  case do. The message names the first line with the second spelling.
- An unmatched receipt is shown as its feed spelled it, and the other sections have the docket's
  spelling. Unmatched receipts are sorted by time, and then by the case number and the document as
  shown, with capitals first. One that came in several spellings is listed once, with the first in
  that order, which one of its feeds may not have.
- A receipt doesn't name its court, so a case number means one case across the whole docket, and a
  docket that puts it in two zones is refused.
- Two identical docket rows are two deadlines, and take two filings. Deadlines that are due on the
  same day keep the docket's order.
- A due date is taken as written, and isn't moved for a weekend or a holiday.
- A timestamp may have an offset in place of `Z`, but one with neither is a bad line.
- A time that's before a zone's `from` is read with its first offset, and one that's after the end
  of its rows with the last.
- Columns may be in any order, and extra ones are ignored. A header is refused if it repeats a
  column that's read, even an optional one.
- A heading that README.md calls a misspelled `opens` or `from` is named before any other fault of
  its header. Only spaces and tabs count as spaces around those two, and a byte-order mark is
  ignored only at the start of the file.
- A row can't be longer than 1 MiB. All of it has to be UTF-8 and on one line, even an extra column.
- A file is read as far as the length that it had when it was opened. So one that grows while it's
  read is listed as changed too. One that was skipped, or failed partway, is listed only for that.
- A changed file is listed once for each name that it was given by, and no longer if it gets its
  length back. It counts as gone if its name now leads to a folder or a pipe. One that can't be
  examined any more is listed with the reason, since it may have changed.
- A pipe that's given twice, by any names, is read once. A file is read each time, and its receipts
  count as repeats.
- A feed that has rows but no header is reported and skipped. One that ends with nothing but blank
  lines, or none, is reported as empty. A header alone is a whole feed.
- If a feed's last column is `case` or `document`, a last row with no line ending marks nothing, and
  is reported. A CR alone isn't a line ending. No other file needs a last line ending. So a
  last `filed_at` that's cut from `+05:30` to `+05` is read as half an hour later, and not reported.
- A run saves nothing, and doesn't remember the last one. Stopping it prints no ledger.
- The ledger gives a matched filing's time on the court's clock, and an unmatched one's in UTC. It
  leaves out a section that has no rows.

### Court orders
- An order names every docket row with its case, document and `due`. That's the docket's date, even
  after a move. A deadline's orders take effect in order of `entered`, whatever `--now` is.
- The latest move decides the due date, as if the docket had it. Deadlines are shown, and take their
  filings, by the dates as moved, and ties keep the docket's order. No order changes `opens`, or
  which deadlines a filing belongs to.
- A move to an earlier date can make a filing late after it was made. A filing on March 8 for a
  deadline of March 10 is missed if an order of March 9 moves that to March 5, until another order
  accepts it.
- A vacated deadline isn't owed, unless a later order moves it. The first order that vacates it
  after its latest move is the one that counts.
- A vacated deadline keeps its turn for a filing made on or before that order's `entered`, by the
  court's clock. A later filing goes to the next deadline that it belongs to, if one is free.
- A filing left over is unmatched as "vacated" if it belongs to a vacated deadline with no filing.
- An `accepted` order excuses the deadline's late filing, if that was made on or before `entered`,
  by the court's clock. No later order takes that back, even a move.
- A deadline's status is the first that applies of met, accepted, vacated, and pending or missed.
- A case with nothing unmet shows "(all met)" if every deadline is met, and else "(nothing due)".
- With `--orders`, the totals also count accepted and vacated deadlines, even if there are no
  orders. "Orders" lists each order with the docket's due date, sorted as text by its columns from
  the left.
- The docket has to be valid without its orders. An order is refused if it can't be read, names no
  deadline, is a move with no `new_due`, or is another kind with one. The header needs `new_due`
  even if nothing is moved, and the three kinds are written in lower case.
- Of two orders for one deadline that were entered on the same day, the later line is refused, even
  if they're identical.
- A deadline's latest move is refused if the docket would be with that date, by the rule table or by
  any `opens`. That holds even if the deadline, or the one whose `opens` it reaches, is vacated. The
  dates of earlier moves aren't checked.
- The rule table has to cover the `entered` of every `vacated` or `accepted` order as it does a due
  date, even if the order changes nothing. It needn't cover a move's.
