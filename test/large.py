#!/usr/bin/env python3
"""Checks every row of a large ledger against Python's own time zones.

The deadlines are on and beside the days when clocks change, and the filings are close to midnight.
The number of cases is the first argument. Half as many again have deadlines that open.
The ledger is checked without court orders, and then with about one for each deadline.
Each receipt, and each repeat of it, is in a letter case of its own.
"""
import os
import random
import re
import subprocess
import sys
from datetime import date, datetime, timedelta, timezone
from zoneinfo import ZoneInfo, available_timezones

CASES = int(sys.argv[1]) if len(sys.argv) > 1 else 20_000
FEEDS = 7
ZONES = ["America/New_York", "America/Havana", "America/Santiago", "America/St_Johns",
         "Australia/Lord_Howe", "Pacific/Apia"]
START, NOW, END = (datetime(year, 1, 1, tzinfo=timezone.utc) for year in (2010, 2012, 2013))

if not set(ZONES) <= available_timezones():
    with open(os.environ["SKIP_FILE"], "w") as file:
        file.write("there's no time zone database to compare with")
    sys.exit(0)


def write_csv(name, header, rows):
    with open(name, "w") as file:
        file.write(header + "\n")
        file.writelines(",".join(map(str, row)) + "\n" for row in rows)


def utc(moment):
    return moment.astimezone(timezone.utc).strftime("%Y-%m-%dT%H:%M:%SZ")


def periods(zone):
    """Yields each offset with the moment when it ends."""
    moment, offset = START, START.astimezone(zone).isoformat()[-6:]
    while moment < END:
        moment += timedelta(minutes=1 if zone.key == "America/St_Johns" else 30)
        next_offset = moment.astimezone(zone).isoformat()[-6:]
        if next_offset != offset or moment == END:
            yield offset, moment
        offset = next_offset


def filing_near_midnight(zone, due):
    midnight = datetime(due.year, due.month, due.day, tzinfo=zone) + timedelta(days=1)
    seconds = rng.choice([-3600, -1800, 0, 1800, 3600]) + rng.choice([-1, 0])
    return midnight.astimezone(timezone.utc) + timedelta(seconds=seconds)


def respelled(name):
    return rng.choice([name, name.upper(), name.lower()])


def opening_for(owed, document, day):
    """The latest opens on or before the day, of the deadlines for the document."""
    return max((opens for each, _, opens in owed if each == document and opens <= day), default=None)


def orders_near(due, opens):
    """Up to three orders, as (entered, order, new_due), from the days around the due date."""
    orders = []
    for days in sorted(rng.sample(range(-1, 3), rng.choice([0, 0, 1, 1, 2, 3]))):
        order = rng.choice(["moved", "vacated", "accepted"])
        new_due = due if opens == due else due + timedelta(rng.randint(-2, 2))
        orders.append((due + timedelta(days), order, new_due if order == "moved" else ""))
    return orders


def amended(document, due, opens, orders):
    vacated = accepted = None
    for entered, order, new_due in orders:
        if order == "moved":
            due, vacated = new_due, None
        elif order == "vacated":
            vacated = vacated or entered
        else:
            accepted = entered
    return document, due, opens, vacated, accepted


def judge(case, zone, owed, filed, orders):
    """Returns the case's rows under Deadlines, and how many of its receipts are left over."""
    left = sorted((moment.astimezone(zone).date(), moment, document) for document, moment in filed)
    deadlines = [amended(*each, orders.get((case, *each[:2]), [])) for each in owed]
    rows = []
    for document, due, opens, vacated, accepted in sorted(deadlines, key=lambda each: each[1]):
        filing = next((each for each in left if each[2] == document
                       and opening_for(owed, document, each[0]) == opens
                       and each[0] <= (vacated or date.max)), None)
        if filing and filing[0] <= due:
            status = "met"
        elif filing and accepted and filing[0] <= accepted:
            status = "accepted"
        elif vacated:
            status = "vacated"
        else:
            status = "pending" if not filing and NOW.astimezone(zone).date() <= due else "missed"
        rows.append([case, document, str(due), status])
        if filing:
            left.remove(filing)
            rows[-1].append(filing[1].astimezone(zone).isoformat())
    return rows, len(left)


rng = random.Random(1)
table = {name: list(periods(ZoneInfo(name))) for name in ZONES}
docket, receipts, cases = [], [], []
for number in range(CASES + CASES // 2):
    case = f"Cv-{number}"
    zone = ZoneInfo(rng.choice(ZONES))
    changes = [until.astimezone(zone).date() for _, until in table[zone.key][:-1]]
    owed = [(rng.choice(["Answer", "Report"]), rng.choice(changes) + timedelta(rng.randint(-1, 1)))
            for _ in range(5)]
    filed = {(document, filing_near_midnight(zone, due))
             for document, due in owed for _ in range(rng.choice([0, 1, 1, 1, 2]))}
    has_opens = number >= CASES
    owed = [(document, due, due if has_opens else date.min) for document, due in owed]
    docket += [(case, zone.key, document, due, opens if has_opens else "")
               for document, due, opens in owed]
    receipts += [(case, document, utc(moment)) for document, moment in sorted(filed)]
    cases.append((case, zone, owed, filed))

repeats = rng.sample(receipts, len(receipts) // 2)
receipts += repeats
rng.shuffle(receipts)
receipts = [(respelled(case), respelled(document), time) for case, document, time in receipts]
feeds = [f"feed{n}.csv" for n in range(FEEDS)]
for n, name in enumerate(feeds):
    write_csv(name, "case,document,filed_at", receipts[n::FEEDS])
write_csv("docket.csv", "case,zone,document,due,opens", docket)
write_csv("zones.csv", "zone,offset,from,until",
          [(name, offset, "" if at else utc(START), utc(until))
           for name in ZONES for at, (offset, until) in enumerate(table[name])])


def check_ledger(orders, *options):
    """Returns the sections that follow Next deadlines, apart from the unmatched receipts."""
    deadline_rows, next_rows, unmatched = [], [], 0
    for case, zone, owed, filed in cases:
        rows, left_over = judge(case, zone, owed, filed, orders)
        unmatched += left_over
        deadline_rows += rows
        unmet = [row[:4] for row in rows if row[3] in ("missed", "pending")]
        all_met = all(row[3] == "met" for row in rows)
        pending = [row for row in unmet if row[3] == "pending"]
        shown = [row for row in unmet
                 if row[2] == unmet[0][2] or row in pending and row[2] == pending[0][2]]
        next_rows += shown or [[case, "(all met)" if all_met else "(nothing due)"]]

    ledger = subprocess.run(
        [os.environ["PROGRAM"], "--zones", "zones.csv", "--docket", "docket.csv", "--now", utc(NOW),
         *options, *feeds], check=True, stdout=subprocess.PIPE, text=True).stdout
    summary, *sections = ledger.split("\n\n")
    printed = [[re.split("  +", line) for line in each.splitlines()[2:]] for each in sections]
    assert summary.endswith(f" {unmatched} unmatched, {len(repeats)} repeated."), summary
    assert printed[0] == deadline_rows
    assert printed[1] == next_rows
    assert len(printed[-1]) == unmatched
    shown = [(time, *names.split(", ")) for time, _, names in printed[-1]]
    assert shown == sorted(shown)
    assert set(shown) <= {(time, case, document) for case, document, time in receipts}
    return printed[2:-1]


assert check_ledger({}) == []

orders = {(case, document, due): orders_near(due, opens) for case, _, document, due, opens in docket}
order_rows = [(*target, *order) for target, own in orders.items() for order in own]
rng.shuffle(order_rows)
write_csv("orders.csv", "case,document,due,entered,order,new_due", order_rows)
assert check_ledger(orders, "--orders", "orders.csv") == [sorted(
    [case, document, str(due), str(entered), f"moved to {new_due}" if new_due else order]
    for case, document, due, entered, order, new_due in order_rows)]
