# Midnight Filing Receipt Ledger

Reads electronic filing receipts from several court feeds at once, and matches them to a docket's
deadlines by each court's own midnight. It prints which deadlines are met, missed and pending, each
case's next deadline, and the receipts that matched nothing.

    stet build
    tmp/main --zones sample/zones.csv --docket sample/docket.csv --now 2027-03-15T12:00:00Z \
      sample/east.csv sample/west.csv

That prints [sample/ledger.txt](sample/ledger.txt).

- A deadline with no filing is missed once its day has ended. `--now` sets the time for that, in
  place of the present.
- A feed may be a named pipe that stays open all night. `--every 10m` prints the ledger so far at
  that interval, as well as at the end.
- Nothing is saved, so give each run all the feeds that bear on the docket, old and new.

## The files
Each is CSV, with a header and then one record on each line. [sample/](sample) has examples.

| File | Columns | |
|-|-|-|
| Rule table | `zone,offset,until` | A zone's offsets from UTC, in order, each with the moment when it ends. Leave the last `until` blank if the clocks never change again. |
| Docket | `case,zone,document,due` | One row for each deadline. A date that the rule table doesn't reach is refused. |
| Feed | `case,document,filed_at` | One row for each receipt, with a time such as `2027-03-15T03:59:59Z`. |

| Exit code | Meaning |
|-|-|
| 0 | The ledger is complete, whether or not deadlines were missed. |
| 1 | A feed, or a line of one, couldn't be read. The ledger lists it, and has all the rest. |
| 2 | The command line, the rule table or the docket is wrong, and there's no ledger. |
| 3 | The ledger couldn't be written. |

[NOTES.md](NOTES.md) says how late and repeated filings are treated.

## What's proved
- Given a zone's offsets, a filing is timely exactly when the court's clock hasn't reached 24:00 on
  the due date. So 23:59:59 is timely and 00:00:00 is late, whenever the clocks change.
- Within a case, a timely filing meets its deadline if the earlier ones for that document are met.
  A filing never meets a deadline that it's late for, undoes one that was met, or touches another
  document's.
- A case never moves past an unmet deadline, and advancing it stops at the earliest unmet one.
- A receipt that arrives twice marks nothing the second time.
- Each new receipt adds exactly one closed deadline or one unmatched receipt, and leaves other
  cases alone.

## What's only tested
- That every marking is followed by an advance, with no reader in between. Simulated ingesters and
  readers on several cores have to get answers that some one-at-a-time order explains.
- That the ledger doesn't depend on the order in which receipts arrive.
- Reading the files, passing each receipt's fields to its case, and printing the ledger. One test
  compares a ledger of 100,000 deadlines around real clock changes with Python's time zones.
