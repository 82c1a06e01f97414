# Notes

## Rules that must always hold
1. A filing at 23:59:59 on the due date, by the court's clock, is timely, and one at 00:00:00 the
   next day is late, even on a day when the clocks change.
2. A case's next deadline is always its earliest unmet one, by the dates as moved. "Next deadlines"
   never leaves out one that's pending and due on its case's earliest pending day.
3. Nobody sees a deadline marked met while its case still waits on it, or the other way around.
4. A receipt that arrives twice, in any letter case, marks nothing the second time.
5. No receipt is lost: each closes one deadline, or is listed as matching nothing.
6. Within one run, a deadline that was met stays met.
7. The ledger is the same in whatever order the receipts arrive or the orders are listed.
8. A filing never answers a deadline before that deadline opens, by the court's clock.
9. No deadline is unmet while a timely receipt that belongs to it is unmatched.
10. A deadline is accepted or vacated only by an order that names it, and no order excuses a filing
    made after its own day.
11. Letter case never leaves a receipt unmatched, and a receipt never answers a deadline whose case
    number or document differs from its own by more than that.
12. No option is dropped in favor of another.
13. A ledger warns of every file feed whose length has changed since it was read.

## Other rules
### Filings and deadlines
- A filing *belongs* to those deadlines for its case and document that have the latest `opens` on or
  before its date on the court's clock. It answers no others, even if they're unmet. A blank `opens`
  is earlier than any date. A filing from before every `opens` is unmatched as "too early".
- Deadlines with the same `opens` take their filings in order: the first filing answers the first
  one due, and so on, even if it's late. The latest filings are the ones left over, and are
  unmatched as "already filed".
- A late filing closes its deadline, which stays the case's next one until an order or the docket
  says otherwise.
- A receipt counts whatever its time, even one after `--now`. One dated 1970 meets a deadline that
  has no `opens`, and one dated next year can make a deadline missed before it's due.
- Two identical docket rows are two deadlines, and take two filings. Deadlines that are due on the
  same day, even by a move, keep the docket's order.
- A due date is taken as written, and isn't moved for a weekend or a holiday.
- A docket is refused if a row's `opens` isn't a date, is after its own `due`, or is on or before
  the `due` of a row for the same case and document that opens earlier. Of those two rows, the
  message names the one that opens later, wherever it is in the file.
- If a docket spells a name in two ways, the message names the first line with the second spelling.

### Clocks
- If clocks go back across midnight, as from 00:01 to 23:01, the date on the court's clock at the
  moment of filing decides. Both 23:59:59s are timely, and both 00:00:00s are late.
- A rule table is refused unless the `from` on a zone's first row is before that row's `until`. On a
  later row it has to be blank, or the `until` of the zone's previous row.
- A time that's before a zone's `from` is read with its first offset, and one that's after the end
  of its rows with the last. The first offset also decides whether a date begins before `from`. So
  if the clocks went back at `from`, from 01:00 to 00:00 as Havana's do, that day is covered, but a
  filing at its first 00:30 is "too early" for a deadline that opens then.

### Court orders
- A deadline's orders take effect in order of `entered`, whatever `--now` is.
- After a move, a deadline is shown, and takes its filings, as if the docket had the new date. So a
  move can make a filing late after it was made. A filing on March 8 for a deadline of March 10 is
  missed if an order of March 9 moves that to March 5, until another order accepts it.
- A vacated deadline is owed again if a later order moves it. The first order that vacates it after
  its latest move is the one that counts.
- A vacated deadline keeps its turn for a filing made on or before that order's `entered`, by the
  court's clock. A later filing goes to the next deadline that it belongs to, if one is free. A
  filing left over is unmatched as "vacated" if it belongs to a vacated deadline with no filing.
- An `accepted` order excuses the deadline's late filing, if that was made on or before `entered`,
  by the court's clock. No later order takes that back, even a move.
- The docket has to be valid without its orders, and their header needs `new_due` even if nothing is
  moved. An order that can be read is refused for these reasons:
  - It names no deadline, or its kind isn't one of the three, in lower case.
  - It's a move with no `new_due`, or another kind with one.
  - An earlier line, even an identical one, has an order for that deadline from the same day.
  - It's `vacated` or `accepted`, and the rule table doesn't cover its `entered`, even if the order
    changes nothing.
  - It's the deadline's latest move, and the docket would be refused with that date, by the rule
    table or by any `opens`. That holds even if the deadline, or the one whose `opens` it reaches,
    is vacated.

### Reading the files
- Columns may be in any order. A header is refused if it repeats a column that's read, even an
  optional one.
- Spaces around a name or its quotes are ignored, and so is a line that has only spaces or is empty.
- A misspelled `opens` or `from` is named before any other fault of its header. Only spaces and tabs
  count as spaces around those two, and a byte-order mark is ignored only at the start of the file.
- A row can't be longer than 1 MiB. All of it has to be UTF-8, even an extra column.
- A timestamp may have an offset in place of `Z`, but one with neither is a bad line.
- A CR alone isn't a line ending.
- A feed that has rows but no header is reported and skipped. One that ends with nothing but blank
  lines, or none, is reported as empty. A header alone is a whole feed.
- A pipe that's given twice, by any names, is read once. A file is read each time, and its receipts
  count as repeats.
- A file is read as far as the length that it had when it was opened. So one that grows while it's
  read is listed as changed too. One that was skipped, or failed partway, is listed only for that.
- A changed file is listed once for each name that it was given by, and no longer if it gets its
  length back. It counts as gone if its name now leads to a folder or a pipe. One that can't be
  examined any more is listed with the reason, since it may have changed.

### The ledger
- A section that has no rows is left out.
- Unmatched receipts are sorted by time, and then by the case number and the document as shown, with
  capitals first.
- With `--orders`, the totals also count accepted and vacated deadlines, even if there are no
  orders. "Orders" lists each order with the docket's due date, sorted as text by its columns from
  the left.
