#!/usr/bin/env python3
"""Checks every row of a large ledger against Python's own time zones.

The deadlines are on and beside the days when clocks change, and the filings are close to midnight.
The number of cases is the first argument. Half as many again have deadlines that open.
"""
import os
import random
import re
import subprocess
import sys
from datetime import date, datetime, timedelta, timezone
from zoneinfo import ZoneInfo, available_timezones

CASES = int(sys.argv[1]) if len(sys.argv) > 1 else 20_000
FEEDS = 7
ZONES = ["America/New_York", "America/Havana", "America/Santiago", "America/St_Johns",
         "Australia/Lord_Howe", "Pacific/Apia"]
START, NOW, END = (datetime(year, 1, 1, tzinfo=timezone.utc) for year in (2010, 2012, 2013))

if not set(ZONES) <= available_timezones():
    with open(os.environ["SKIP_FILE"], "w") as file:
        file.write("there's no time zone database to compare with")
    sys.exit(0)


def write_csv(name, header, rows):
    with open(name, "w") as file:
        file.write(header + "\n")
        file.writelines(",".join(map(str, row)) + "\n" for row in rows)


def utc(moment):
    return moment.astimezone(timezone.utc).strftime("%Y-%m-%dT%H:%M:%SZ")


def periods(zone):
    """Yields each offset with the moment when it ends."""
    moment, offset = START, START.astimezone(zone).isoformat()[-6:]
    while moment < END:
        moment += timedelta(minutes=1 if zone.key == "America/St_Johns" else 30)
        next_offset = moment.astimezone(zone).isoformat()[-6:]
        if next_offset != offset or moment == END:
            yield offset, moment
        offset = next_offset


def filing_near_midnight(zone, due):
    midnight = datetime(due.year, due.month, due.day, tzinfo=zone) + timedelta(days=1)
    seconds = rng.choice([-3600, -1800, 0, 1800, 3600]) + rng.choice([-1, 0])
    return midnight.astimezone(timezone.utc) + timedelta(seconds=seconds)


def opening_for(owed, document, day):
    """The latest opens on or before the day, of the deadlines for the document."""
    return max((opens for each, _, opens in owed if each == document and opens <= day), default=None)


rng = random.Random(1)
table = {name: list(periods(ZoneInfo(name))) for name in ZONES}
docket, receipts, deadline_rows, next_rows = [], [], [], []
unmatched = 0
for case in map(str, range(CASES + CASES // 2)):
    zone = ZoneInfo(rng.choice(ZONES))
    changes = [until.astimezone(zone).date() for _, until in table[zone.key][:-1]]
    owed = [(rng.choice(["Answer", "Report"]), rng.choice(changes) + timedelta(rng.randint(-1, 1)))
            for _ in range(5)]
    filed = {(document, filing_near_midnight(zone, due))
             for document, due in owed for _ in range(rng.choice([0, 1, 1, 1, 2]))}
    has_opens = int(case) >= CASES
    owed = [(document, due, due if has_opens else date.min) for document, due in owed]
    docket += [(case, zone.key, document, due, opens if has_opens else "")
               for document, due, opens in owed]
    receipts += [(case, document, utc(moment)) for document, moment in sorted(filed)]

    left = sorted((moment.astimezone(zone).date(), moment, document) for document, moment in filed)
    rows = []
    for document, due, opens in sorted(owed, key=lambda deadline: deadline[1]):
        filing = next((each for each in left if each[2] == document
                       and opening_for(owed, document, each[0]) == opens), None)
        if filing:
            left.remove(filing)
            rest = ["met" if filing[0] <= due else "missed", filing[1].astimezone(zone).isoformat()]
        else:
            rest = ["pending" if NOW.astimezone(zone).date() <= due else "missed"]
        rows.append([case, document, str(due), *rest])

    unmatched += len(left)
    deadline_rows += rows
    unmet = [row[:4] for row in rows if row[3] != "met"]
    next_rows += unmet[:1] or [[case, "(all met)"]]
    if unmet and unmet[0][3] == "missed":
        next_rows += [row for row in unmet if row[3] == "pending"][:1]

repeats = rng.sample(receipts, len(receipts) // 2)
receipts += repeats
rng.shuffle(receipts)
feeds = [f"feed{n}.csv" for n in range(FEEDS)]
for n, name in enumerate(feeds):
    write_csv(name, "case,document,filed_at", receipts[n::FEEDS])
write_csv("docket.csv", "case,zone,document,due,opens", docket)
write_csv("zones.csv", "zone,offset,from,until",
          [(name, offset, "" if at else utc(START), utc(until))
           for name in ZONES for at, (offset, until) in enumerate(table[name])])

ledger = subprocess.run(
    [os.environ["PROGRAM"], "--zones", "zones.csv", "--docket", "docket.csv", "--now", utc(NOW),
     *feeds], check=True, stdout=subprocess.PIPE, text=True).stdout
summary, *sections = ledger.split("\n\n")
printed = [[re.split("  +", line) for line in section.splitlines()[2:]] for section in sections]
assert summary.endswith(f" {unmatched} unmatched, {len(repeats)} repeated."), summary
assert printed[0] == deadline_rows
assert printed[1] == next_rows
assert len(printed[2]) == unmatched
