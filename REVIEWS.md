# Reviews

## 2027-01-07, at 1d28d3f
One bug, on the command line. None in judging midnight, matching receipts or applying orders.

### What was tried, on the built program
- 4,000 random dockets with `opens`, orders and receipts in mixed letter case, against a new model
  written from the tickets, with Python's time zones. They fell around clock changes in seven zones,
  including Havana's at midnight, Lord Howe's half hour and Apia's skipped day. All 2,377 ledgers
  agreed, and the other 1,623 dockets or orders were rightly refused.
- Odd text: byte-order marks, CR alone, UTF-16, Latin-1, control characters, quotes, feeds joined
  end to end, a row over 1 MiB, and times from year 0 to 9999 in many forms.
- Up to 600 pipes, written in either order. A pipe that's silent, or has no writer, for five
  minutes. Links, folders, a slow reader, a full disk, the ledger piped into the program, and a feed
  that's replaced, shortened or removed while it's read.
- A million deadlines and receipts took 4.5 s. One case with 20,000 moved deadlines took 6 s, or
  17 s if its rows were all alike.

### Bug: a second `--orders` or `--docket` drops the first file, with no warning
Put an order in a file of its own, more.csv:

    case,document,due,order,entered,new_due
    1:27-cv-0101,Answer,2027-03-14,moved,2027-03-01,2027-03-10

    tmp/main --zones sample/zones.csv --docket sample/docket.csv --orders more.csv \
      --orders sample/orders.csv --now 2027-03-15T12:00:00Z sample/east.csv sample/west.csv

- **The right answer** is exit code 2 for the command line, or else a ledger with both files'
  orders. In that, the Answer is **missed**, since it was due on March 10 and filed on the 14th.
  README.md says that exit code 0 means "All the input was read", and nothing tells the clerk that
  only the last file counts.
- **The program** prints sample/ledger_with_orders.txt unchanged, with the Answer **met**, and exits
  with 0. It does so even if the first file doesn't exist.
- Likewise, `--docket new.csv --docket sample/docket.csv` prints sample/ledger.txt and exits with 0.
  A deadline in new.csv that's due the next day appears nowhere.

### Gaps that could hurt a user, for the owner to decide
Each was seen, with exit code 0 unless it says otherwise. All but the first follow from README.md or
NOTES.md. "The reports" are two deadlines for one case's Report, due January 31 and February 28.
1. **A feed that's a file is read once, even while a pipe keeps the run going all night.** A timely
   receipt that's added to the file after it's opened isn't read, and the final ledger says missed.
2. **A column headed `Opens` or `From` is ignored as an extra one.** So the clerk thinks that it's
   in force, and it isn't. With `Opens`, January's correction of February 2 meets February's report,
   which opens on the 15th. With `From`, a New York filing at 00:30 on 2026-10-31 meets a deadline
   of the 30th, as it does with no such column.
3. **Without `opens`, a filing can answer the wrong report.**
   - One filing that two feeds give as `15:00:00Z` and `15:00:00.250Z` meets both: "(all met)".
   - If only February's is filed, on the 27th, both are missed.
   - If January's is filed on time, and was moved to March 5, it's missed and February's is met.
4. **With `opens`, so can a late one.** February's opens on the 1st, and January's is filed on the
   2nd and accepted on the 5th. January's stays missed, and February's is met though it was never
   filed. An order that extends January's to February 5 is refused, with exit code 2 and no ledger.
5. **A cut can make a late filing timely.** A last time of `2027-02-15T00:15:00-03:30`, cut to
   `-03`, meets a deadline of February 14 in that zone. A rule table that's cut before a row's
   `until` keeps winter time for good, so a filing at 00:30 in July meets the day before's deadline.
6. **Any time counts.** A receipt dated 1970 meets a deadline with no `opens`, and one dated 2028
   makes a deadline missed before it's due.
7. **A pipe ends with its first writer.** If a feed reconnects while other pipes are open, its
   writer waits, and the ledger has neither its receipts nor a warning. Stopping the run prints no
   ledger at all.
8. **An unmatched receipt in two spellings is listed in just one,** so an exact search of the other
   feed doesn't find it. This is the open question in NOTES.md.

## 2027-01-07, second review, at 1ce9c35
No new bug. The code hasn't changed since the review above, so its bug and gaps still stand.

### What was tried, on the built program
- 200,000 altered timestamps. Each was refused and listed, or read as Python reads it, apart from
  leap seconds and harmless forms that Python refuses, such as `UTC` or a zone's name in brackets.
- 300,000 feed lines, about half of them damaged. No good line was lost, and the counts added up.
- Headers with padding, byte-order marks or names like `due.year`, cells like `null`, offsets up to
  23:59, and filings at the ends of years 0 and 9999.
- 900 ledgers from `--every`, while seven pipes sent receipts in pieces as small as a byte. In each,
  the next deadlines and the number met agreed with the rows, and nothing met was undone.
- The real clock passing a court's midnight, with no `--now`. Signals, `nohup`, suspending the run,
  a blocked terminal, a closed output, `/dev/stdin`, `<(…)`, and more pipes than can be open.
- 200,000 deadlines, with 50,000 files, 16,000 columns, a million bad lines or 1 to 64 cores. The
  slowest was two million unmatched receipts of one instant, at 5 s and 1.6 GB.

### More gaps that could hurt a user, for the owner to decide
Each was seen, with exit code 0 unless it says otherwise. They're numbered on from those above.

9. **Starting a new run on a live pipe loses receipts.** README.md says that a new order takes a new
   run, and doesn't warn of this.
   - If the old run is stopped first, the new one never sees the header. It skips the feed at the
     next receipt and closes the pipe, so the writer gets "broken pipe". That's exit code 1.
   - If the old run is left going, the new one may take a receipt from it, and then skip the feed.
     In four tries of six, both ledgers showed a timely Answer as missed, and the old run exited
     with 0.
10. **Another court's receipt can meet a deadline.** Two courts can each have a `1:27-cv-0101`. An
    Answer in one meets the docket's Answer in the other, "(all met)", even if the docket and the
    feed each have a `court` column and those differ.
11. **An order can't name one of two identical rows.** Two defendants each owe an Answer on March 1,
    and one gets until April 1. On March 15, with nothing filed, both are pending and neither is
    missed. Likewise, vacating a row that was entered twice vacates the real one: "(nothing due)".
12. **No order undoes a filing.** An Answer of February 25 is struck on March 3, and is to be filed
    again by March 10. Entered as a move, that leaves it met, though it's never filed again.
13. **"Next deadlines" shows just one of the deadlines that are due on a day.** With an Answer and
    a Motion both pending and due tonight, a clerk who works from that section sees only the Answer.
14. **Characters that can't be seen are part of a name.** With a no-break space after the docket's
    `Answer`, or U+200E after its case number, a timely receipt is unmatched and the deadline is
    missed, though the ledger shows the two names alike. A no-break space after the heading `opens`
    turns that column off, as in gap 2.
15. **A line break in a quoted extra column costs its receipt,** so a timely Answer is missed. And a
    line inside the quotes that looks like a row is taken for a receipt, and can meet a deadline.
    That's exit code 1, but the line that was taken isn't listed.
16. **A pipe that never gets a writer holds up the final ledger, and nothing names it.** `--every`
    shows its deadlines as missed. That also happens if the pipe is removed and made again after the
    run starts, or if a named pipe is given as `/dev/stdin` and its writer has left with no output.
