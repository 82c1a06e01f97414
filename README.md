# Midnight Filing Receipt Ledger

This command is for a docketing clerk who gets electronic filing receipts all night. It reads them
from several court feeds at once, and matches them to the docket's deadlines. A filing is timely if
it's made before the due date ends in the court's own time zone, even when the clocks change. The
result is a ledger of what was met, what was missed and what each case owes next.

## An example
The docket, sample/docket.csv, has a row for each deadline:

    case,zone,document,due
    1:27-cv-0101,America/New_York,Answer,2027-03-14
    1:27-cv-0101,America/New_York,Disclosures,2027-04-02
    3:27-cv-0202,America/Los_Angeles,Opposition,2027-03-14
    3:27-cv-0202,America/Los_Angeles,Witness list,2027-03-29
    1:27-cv-0303,Pacific/Guam,Reply,2027-03-15

A feed has a row for each receipt, with its time in UTC. This is sample/east.csv:

    case,document,filed_at
    1:27-cv-0101,Answer,2027-03-15T03:59:59Z
    1:27-cv-0999,Answer,2027-03-15T01:12:00Z

And this is sample/west.csv:

    case,document,filed_at
    3:27-cv-0202,Opposition,2027-03-15T07:00:00Z
    1:27-cv-0303,Reply,2027-03-15T02:30:00Z
    1:27-cv-0101,Answer,2027-03-15T03:59:59Z

The rule table, [sample/zones.csv](sample/zones.csv), says when each zone's clocks change. From this
folder, build the program and run it on those files:

    stet build
    tmp/main --zones sample/zones.csv --docket sample/docket.csv --now 2027-03-15T12:00:00Z \
      sample/east.csv sample/west.csv

It prints this ledger:

    Ledger at 2027-03-15T12:00:00Z
    Deadlines: 2 met, 1 missed, 2 pending. Receipts: 1 unmatched, 1 repeated.

    Deadlines
    CASE          DOCUMENT      DUE         STATUS   FILED
    1:27-cv-0101  Answer        2027-03-14  met      2027-03-14T23:59:59-04:00
    1:27-cv-0101  Disclosures   2027-04-02  pending
    3:27-cv-0202  Opposition    2027-03-14  missed   2027-03-15T00:00:00-07:00
    3:27-cv-0202  Witness list  2027-03-29  pending
    1:27-cv-0303  Reply         2027-03-15  met      2027-03-15T12:30:00+10:00

    Next deadlines
    CASE          DOCUMENT      DUE         STATUS
    1:27-cv-0101  Disclosures   2027-04-02  pending
    3:27-cv-0202  Opposition    2027-03-14  missed
    3:27-cv-0202  Witness list  2027-03-29  pending
    1:27-cv-0303  (all met)

    Receipts that matched nothing
    FILED                 REASON        RECEIPT
    2027-03-15T01:12:00Z  unknown case  1:27-cv-0999, Answer

The Answer was filed with a second to spare in New York, and the Opposition a second too late in Los
Angeles. Both feeds had the Answer's receipt, so one counts as repeated. A matched filing's time is
shown on the court's clock, and an unmatched one's in UTC. `--now` sets the time at which deadlines
with no filing are judged. Leave it out to use the present.

A deadline has the first of these statuses that applies.

| Status | Meaning |
|-|-|
| met | It was filed on time. |
| accepted | It was filed late, and a court order excuses that. |
| vacated | A court order says that it's no longer owed. |
| pending | Nothing has been filed, and its day hasn't ended. |
| missed | It was filed late, or its day has ended with no filing. |

Missed and pending deadlines are *unmet*. For each case, "Next deadlines" shows all that are unmet
on its earliest unmet day, and all that are pending on its earliest pending day. A case with nothing
unmet says "(all met)" if every deadline is met, and otherwise "(nothing due)".

## The files
Each file is CSV in UTF-8, with a header and then one record on each line.

- **The docket** has the columns `case,zone,document,due`. If a case owes the same document more
  than once, add a column `opens`, with the first day on which a filing counts for each deadline.
- **A feed** has the columns `case,document,filed_at`. If its last column is `case` or `document`, a
  last row with no line ending may have been cut short, so it's reported and marks nothing.
- **The rule table** has the columns `zone,offset,until`. List each zone's offsets from UTC in
  order, with the moment when each ends. Leave the last `until` blank if the clocks never change
  again. You may add a column `from`, to say on a zone's first row when that offset began. The table
  has to *cover* the docket's dates, which means that a date begins no earlier than its zone's
  `from`, and the table reaches 01:00 the next day.
- **The orders** are optional, and have the columns `case,document,due,order,entered,new_due`. The
  first three name a deadline as the docket has it, even after a move. `order` is `moved`, `vacated`
  or `accepted`, and `entered` is the order's date. Only a move has a `new_due`.

When a court moves, vacates or excuses a deadline, leave the docket as it is, and add `--orders`.
This prints [sample/ledger_with_orders.txt](sample/ledger_with_orders.txt):

    tmp/main --zones sample/zones.csv --docket sample/docket.csv --orders sample/orders.csv \
      --now 2027-03-15T12:00:00Z sample/east.csv sample/west.csv

[NOTES.md](NOTES.md) has the finer rules for early, late and extra filings, and for each order.

## Running it
- Nothing is saved, so give each run all the feeds that bear on the docket, old and new.
- A feed may be a named pipe that stays open all night. The ledger is printed once every feed has
  ended, and `--every 10m` also prints the ledger so far at that interval.
- A feed that's a file is read once, and what was read counts. If it's gone or has another length
  when a ledger is printed, that ledger lists it under "Input that couldn't be read".
- The rule table, the docket and the orders are read once, at the start. A new order takes a new
  run, but see Limits before you start one on a live pipe.
- An option that's given twice is refused, even with the same value. So put all the deadlines in one
  file, and all the orders in another. A feed may be given twice.

| Exit code | Meaning |
|-|-|
| 0 | All the input was read, whether or not deadlines were missed. |
| 1 | A feed, or a line of one, couldn't be read, or a feed is empty, may have been cut short or changed after it was read. The final ledger lists it, and has all the rest. |
| 2 | The command line, the rule table, the docket or an order is wrong, and there's no ledger. |
| 3 | The ledger couldn't be written. |

## How names are matched
- A receipt's case number and document match the docket's whatever the case of the letters A to Z,
  so `1:27-CV-0103, ANSWER` answers `1:27-cv-0103, Answer`. `É` and `é` differ, and so do
  punctuation and spaces inside a name.
- Receipts with matching names and the same time, to the microsecond, are one receipt, and all but
  one count as repeats. The same document at another time is another filing.
- An unmatched receipt is shown as its feed spelled it. If it came in several spellings, that's the
  one that sorts first, with capitals first. The other sections have the docket's spelling.
- A docket is refused if two of its case numbers differ only in letter case, or two documents of one
  case do. Different cases may spell a document differently.
- An order's names have to match exactly, and so do zones and the names of columns.
- A docket with a misspelled `opens` is refused, and so is a rule table with a misspelled `from`,
  even if it has the right heading too. That's any other heading whose letters A to Z and digits
  spell the word in either letter case, such as `Opens`, `from:`, or one with a no-break space.
  Spaces around a heading are ignored, and so are other extra columns, such as `Reopens`.

## Limits
These can give a wrong ledger with exit code 0.
- **Without `opens`,** a document's filings answer its deadlines in order. So a correction to
  January's report meets February's, and a timely February is shown as missed if January's was never
  filed. Any old receipt counts, even one whose deadline has been taken off the docket, so vacate a
  deadline by an order instead. A move that takes January's past February's gives February's the
  first filing.
- **With `opens`,** only the date decides. January's report, filed or corrected once February's has
  opened, is taken for February's.
- **Without `from`,** a zone's first offset holds for all earlier times, so a deadline that's older
  than the rule table may be judged by the wrong midnight.
- **A receipt doesn't name its court.** Another court's receipt with the same case number and
  document meets the deadline.
- **An order applies to all identical rows,** so it can't move or vacate just one of them.
- **No order undoes a filing that was struck.** Its deadline stays met.
- **Characters that can't be seen are part of a name.** With a no-break space after it, `Answer` is
  another document, though the ledger shows the two alike.
- **Some cuts go unseen.** A feed that's cut at the end of a line, or in a last column that's an
  extra one, looks whole. So does one whose last time is cut from `+05:30` to `+05`. Nor are the
  docket, the orders or the rule table checked for a cut.
- **Some changes during a run get no warning.** That's any change to the docket, the orders or the
  rule table, and one to a feed that keeps its length. The ledger has what was read.
- **A pipe's feed ends once it has no writer,** and isn't opened again. If the writer reconnects,
  the ledger has neither its later receipts nor a warning.
- **Starting a new run on a live pipe loses receipts.** The new run never sees the header, so it
  skips the feed. If the old run is still going, it loses whatever the new one took from the pipe,
  with no warning.

These give exit code 1, or no final ledger.
- **A line break in a quoted cell costs its receipt,** which is listed as a bad line. A line inside
  the quotes can pass for a receipt, and meet a deadline.
- **A pipe that never gets a writer holds up the final ledger,** and nothing names that pipe.
- **Stopping a run prints no ledger,** and what was read from a pipe can't be read again. Use
  `--every` to have a recent one, though its ledgers look just like the final one.

## What's proved
The compiler proves these for every input. The proofs start from rows that have already been read,
and take in one receipt at a time.

- **Midnight.** A filing is timely exactly when the court's clock, as the rule table gives it,
  hasn't reached 24:00 on the due date. For a date that the table covers, what the clocks do outside
  the table can't change that, unless they were more than a day ahead before it, or go back by more
  than an hour after it.
- **The docket.** Each row is one deadline of its case, in its zone, and no receipt adds, drops or
  moves one. A docket is refused exactly when it has an unknown zone, a case in two zones, a date
  that isn't covered, a name in two spellings, or an `opens` that NOTES.md doesn't allow.
- **Receipts.** Each receipt answers one deadline or is unmatched, and a repeat marks nothing. None
  is lost, used twice or made up. Within one run, a deadline that was met stays met.
- **Which deadline a filing answers.** It's one for the same case and document, out of those that
  had opened most recently. Those take their filings in order, but none from after the day when they
  were vacated. A receipt is unmatched only if none of them is left for it.
- **Order and letter case.** Neither the order in which receipts arrive nor their letter case
  changes the filings, the next deadlines, which receipts are unmatched or how many are repeats. An
  unmatched receipt keeps the first of its spellings, as sorted.
- **Court orders.** A deadline is due on the date of its latest move. It's accepted or vacated only
  by an order that names it, and then has no filing from after that order's day. Orders change
  nothing else, and it doesn't matter how they're listed. They're refused exactly for the reasons
  that NOTES.md gives.
- **Next deadlines.** At the start and after each receipt, every case's next deadline is its
  earliest unmet one. The rows that are picked for "Next deadlines" are just those described above,
  and the section is given them all.
- **A deadline's row** has its case, document and date, and says "met", "pending", "accepted" or
  "vacated" exactly when that's so.

## What's only tested
- **Several feeds at once.** Simulated feeds and readers on several cores have to get answers that
  taking turns would give, so that no ledger shows a receipt half taken in.
- **Reading the files.** The tests try times, offsets, spacing, quotes, extra columns and misspelled
  headings, and cut a feed's row at every byte.
- **Refusals.** Refusing a bad rule table or a repeated option is only tested, and so are the line
  and the reason that any refusal gives.
- **Joining the steps.** That the command hands each receipt, the docket, the orders and `--now` to
  the proved steps is only tested, as is the order of deadlines that are moved to one day.
- **The rest of the printed ledger,** including its totals, times, spellings and reasons, and the
  final layout of "Next deadlines". Whole ledgers for generated dockets are compared with a plain
  model's, and one of 150,000 deadlines around real clock changes with Python's time zones.
- **Warnings and exit codes.** The tests use empty feeds, pipes, feeds that are given twice, reads
  and writes that fail, and files that change during real runs.

To check all of this, run `stet prove --thorough` and `stet test --thorough --scripts`. The tests of
the whole command are in src/command/, grouped by rule, and those of the built program are in test/.
