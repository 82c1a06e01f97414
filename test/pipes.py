#!/usr/bin/env python3
"""Feeds that stay open, as named pipes: all are read at once, and --every shows the progress."""
import os
import signal
import subprocess

ZONES = os.path.join(os.path.dirname(__file__), "../sample/zones.csv")
FEEDS = 9  # This is more than the program has cores.
signal.alarm(60)

with open("docket.csv", "w") as file:
    file.write("case,zone,document,due\n")
    file.writelines(f"{n},Pacific/Guam,Answer,2027-03-15\n" for n in range(FEEDS))

names = [f"feed{n}" for n in range(FEEDS)]
for name in names:
    os.mkfifo(name)

program = subprocess.Popen(
    [os.environ["PROGRAM"], "--zones", ZONES, "--docket", "docket.csv",
     "--now", "2027-03-15T12:00:00Z", "--every", "20ms", *names],
    env={**os.environ, "STET_CORES": "2"}, stdout=subprocess.PIPE, text=True)

# Each receipt has to show up while all the feeds before it are still open and silent.
pipes = []
for count, n in enumerate(reversed(range(FEEDS)), start=1):
    pipes.append(open(names[n], "w"))
    pipes[-1].write(f"case,document,filed_at\n{n},Answer,2027-03-15T11:00:00Z\n")
    pipes[-1].flush()
    assert any(line.startswith(f"Deadlines: {count} met") for line in program.stdout)

for pipe in pipes:
    pipe.close()

last_ledger = program.stdout.read().split("Ledger at")[-1]
assert program.wait() == 0
assert last_ledger.count("(all met)") == FEEDS, last_ledger
