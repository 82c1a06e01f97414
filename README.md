# Midnight Filing Receipt Ledger

Reads electronic filing receipts from several court feeds at once, and matches them to a docket's
deadlines by each court's own midnight. It prints which deadlines are met, missed and pending, or
were accepted or vacated by a court order, each case's next deadline, and the receipts that matched
nothing.

    stet build
    tmp/main --zones sample/zones.csv --docket sample/docket.csv --now 2027-03-15T12:00:00Z \
      sample/east.csv sample/west.csv

That prints [sample/ledger.txt](sample/ledger.txt). To apply court orders that move, vacate or
excuse a deadline, leave the docket as it is, and add `--orders`:

    tmp/main --zones sample/zones.csv --docket sample/docket.csv --orders sample/orders.csv \
      --now 2027-03-15T12:00:00Z sample/east.csv sample/west.csv

That prints [sample/ledger_with_orders.txt](sample/ledger_with_orders.txt).

- A deadline with no filing is missed once its day has ended. `--now` sets the time for that, in
  place of the present.
- A feed may be a named pipe that stays open all night. `--every 10m` prints the ledger so far at
  that interval, as well as at the end.
- An option that's given more than once is refused, even with the same value. So put all the
  deadlines in one file, and all the orders in another. A feed may be given twice.
- A feed that's a file is read once, and what was read counts. If it's gone or has another length
  when a ledger is printed, that ledger lists it under "Input that couldn't be read", with "the feed
  changed after it was read".
- The docket and the orders are read once, at the start. A new order takes a new run, but see
  Limits before you start one on a live pipe.
- Nothing is saved, so give each run all the feeds that bear on the docket, old and new.
- If a case owes the same document more than once, give each deadline the day when it `opens`.

## The files
Each is CSV in UTF-8, with a header and then one record on each line. See [sample/](sample).

| File | Columns | |
|-|-|-|
| Rule table | `zone,offset,until`, and optionally `from` | A zone's offsets from UTC, in order, each with the moment when it ends. On a zone's first row, `from` is when that offset began. Leave the last `until` blank if the clocks never change again. |
| Docket | `case,zone,document,due`, and optionally `opens` | One row for each deadline. `opens` is the first day on which a filing counts for it. A date is refused if it begins before its zone's `from`, or if the rule table doesn't reach 01:00 the next day. |
| Orders | `case,document,due,order,entered,new_due` | One row for each order. The first three name a deadline as the docket has it, even after a move. `order` is `moved`, `vacated` or `accepted`, and `entered` is its date. Only a move has a `new_due`. |
| Feed | `case,document,filed_at` | One row for each receipt, with a time such as `2027-03-15T03:59:59Z`. If the last column is `case` or `document`, the last row needs its line ending. |

| Exit code | Meaning |
|-|-|
| 0 | All the input was read, whether or not deadlines were missed. |
| 1 | A feed, or a line of one, couldn't be read, or a feed is empty, may have been cut short or changed after it was read. The final ledger lists it, and has all the rest. |
| 2 | The command line, the rule table, the docket or an order is wrong, and there's no ledger. |
| 3 | The ledger couldn't be written. |

[NOTES.md](NOTES.md) says how early, late and repeated filings are treated, and what each kind of
order does.

## How names are matched
- A receipt's case number and document match the docket's whatever their letter case, so
  `1:27-CV-0103, ANSWER` answers `1:27-cv-0103, Answer`. That covers the letters A to Z only. `É`
  and `é` differ, and so do punctuation and spaces inside a name.
- Receipts that differ only in letter case are one receipt, and all but one count as repeats.
- "Receipts that matched nothing" shows each as its feed spelled it, so you can search the feed for
  it. If it came in several spellings, that's the one that sorts first, and capitals come first. The
  other sections have the docket's spelling.
- A docket is refused if two of its case numbers differ only in letter case, or two documents of one
  case do. Different cases may spell a document differently.
- An order has to name its deadline exactly as the docket does. Zones and the names of columns have
  to match exactly too.
- A docket with a misspelled `opens` is refused, and so is a rule table with a misspelled `from`,
  even if it has the right heading too. That's any other heading whose letters A to Z and digits
  spell the word in either letter case, such as `Opens`, `from:`, or one with a no-break space.
  Spaces around a heading are ignored, and so are other extra columns, such as `Reopens`.

## Limits
All but the last can give a wrong ledger with exit code 0.
- **Without `opens`,** a document's filings answer its deadlines in order. So a correction to
  January's report meets February's, and a timely February is shown as missed if January's was never
  filed. Any old receipt counts, even one whose deadline has been taken off the docket, so vacate a
  deadline by an order instead. A move that takes January's past February's gives February's the
  first filing.
- **With `opens`,** only the date decides. January's report, filed or corrected once February's has
  opened, is taken for February's.
- **Without `from`,** a zone's first offset holds for all earlier times, so a deadline that's older
  than the rule table may be judged by the wrong midnight.
- **Other cuts can go unseen.** A feed that's cut at the end of a line, or in a last column that's
  an extra one, looks whole. So does one whose last time is cut from `+05:30` to `+05`. Nor are the
  docket, the orders or the rule table checked for a cut.
- **A change that keeps a file's length goes unseen.** The ledger has what was read, and no warning.
- **A pipe's feed ends once it has no writer,** and isn't opened again. If the writer reconnects,
  the ledger has neither its later receipts nor a warning.
- **Starting a new run on a live pipe loses receipts.** The new run never sees the header, so it
  skips the feed. If the old run is still going, it loses whatever the new one took from the pipe,
  with no warning.
- **Stopping a run prints no ledger,** and what was read from a pipe can't be read again. Use
  `--every` to have a recent one, though its ledgers look just like the final one.

## What's proved
The proofs start from the files' rows, once they've been read, and take in one receipt at a time.
They're about what's decided for each deadline and receipt. Of what's printed, only a deadline's
name, date and status and the rows of "Next deadlines" are proved. The rest is only tested.

**Midnight**
- At any moment, a zone has the offset of its first row that hasn't ended, if there is one. The zone
  starts at its first row's `from`, if that's given.
- A filing is timely exactly when the court's clock hasn't reached 24:00 on the due date. So
  23:59:59 is timely and 00:00:00 is late, whenever the clocks change.
- The rule table *covers* a date unless the date begins before its zone starts, or the zone's rows
  end before 01:00 the next day. For a date that it covers:
  - What the clocks do after the table ends can't change whether a filing is timely, unless they go
    back by more than an hour.
  - What they did before the zone's `from` can't change that either, or open a deadline early,
    unless they were more than a day ahead.

**The docket**
- Each row of the docket is one deadline of its case, in the zone that it names, and there are no
  others. No receipt adds, drops or moves one.
- A docket whose rows can be read is refused for these reasons, and no others:
  - It names an unknown zone, or puts a case in two zones.
  - The rule table doesn't cover a `due` date, or an `opens` date begins before its zone starts.
  - It spells a case number, or one case's document, in two ways that differ only in letter case.
  - A row opens after it's due.
  - A row opens on or before the due date of one for the same case and document that opens earlier.

**Receipts**
- Each receipt either answers one deadline or is unmatched. None is lost, used twice or made up.
- A filing *belongs* to the deadlines for its case and document that had opened most recently when
  it was made, by the court's clock. It answers no others, so never one that hasn't opened yet.
- Of a document's deadlines that open together, the first gets the first filing, the second the
  second, and so on. A filing passes over a deadline that was vacated on an earlier day. The one
  that it gets may not be the one that the filer meant (see Limits).
- A receipt is unmatched only if none of the deadlines that it belongs to is left for it. So no
  deadline is unmet while a timely receipt that belongs to it is unmatched.
- A receipt that arrives twice marks nothing the second time, and counts as one repeat. Its letter
  case may differ, but its time has to be the same to the microsecond, or it's another filing.
- Within one run, a deadline that was met stays met.
- The same receipts in any order give the same filings, next deadlines, unmatched receipts and
  number of repeats.

**Letter case**
- A receipt never answers a deadline whose case number or document differs from its own by more
  than the case of the letters A to Z.
- Changing the case of those letters in any receipts doesn't change the filings, the next deadlines,
  which receipts are unmatched or how many are repeats.
- An unmatched receipt keeps the spelling that it arrived in. Of several, it keeps the one that
  sorts first.

**Court orders**
- A deadline is accepted or vacated only by an order that names it as the docket has it. If it has
  a filing, that was made on or before the order's day, by the court's clock.
- A deadline is due on the date that its latest move gives. It's vacated from the day of the first
  `vacated` order that no move follows. Its late filing is excused if that was made by the day of
  its last `accepted` order.
- Orders change nothing else in the docket, and it doesn't matter how they're listed.
- Orders whose rows can be read are refused for these reasons, and no others:
  - `order` isn't `moved`, `vacated` or `accepted`.
  - A move has no `new_due`, or another kind has one.
  - An order names no deadline, or two for one deadline were entered on the same day.
  - The rule table doesn't cover the day of a `vacated` or `accepted` order, or the date that a
    deadline's latest move gives.
  - That date is before the deadline opens, or a later one for the same document has opened by then.

**Next deadlines**
- At the start and after each receipt, every case's next deadline is its earliest unmet one, by the
  dates as moved. Only missed and pending deadlines are unmet.
- Whenever a receipt is marked, its case is then advanced.
- "Next deadlines" leaves out no case, and no pending deadline that's due on its case's earliest
  pending day.
- The rows that are picked for a case are the unmet deadlines that are due on its earliest unmet
  day, and the pending ones that are due on its earliest pending day, each once and in order. A case
  with nothing unmet says "(all met)" if every deadline is met, and otherwise "(nothing due)". The
  section has all those rows. That it doesn't then add, merge or reorder any is only tested.
- A deadline's row says "met", "pending", "accepted" or "vacated" exactly when that's so.

## What's only tested
- That receipts from several feeds are taken in one at a time, and no ledger shows one half done.
  Simulated feeds and readers on several cores have to get answers that taking turns would give.
- Reading the files' text, including times and offsets. Spacing, quotes and extra columns are tried
  in generated layouts.
- Refusing a misspelled `opens` or `from`. An optional column's heading is tried with stray
  characters before, inside and after it.
- Refusing a bad rule table, and the line and the reason that a refusal gives.
- That the command hands the docket, the orders and `--now` to the proved steps, and that deadlines
  which are moved to one day keep the docket's order.
- Passing each receipt on from its feed, and listing a feed that's empty or may have been cut short.
  A row is cut at every byte, with each column last.
- Warning of a file that changed after it was read. Files are grown, shrunk, removed, replaced and
  restored during real runs, and the next ledger is checked after each change.
- Printing the ledger: that it lists every deadline, order and unmatched receipt, with the right
  totals, filing times, spellings and reasons, however the feeds and orders are arranged. Whole
  ledgers for generated dockets in four zones are compared with a plain model's, and one of 150,000
  deadlines around real clock changes with Python's time zones, both with orders and without. Their
  receipts are in mixed letter case.
- The exit codes, including when reads and writes fail, and feeds that are pipes or are given
  more than once.
- Refusing each option if it's given twice.
