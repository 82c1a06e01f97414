#!/usr/bin/env python3
"""Every feed's receipts reach the ledger, whatever kind it is and however it's named.

Each round draws some files, named pipes and unnamed pipes, and gives each by one or more names.
"""
import os
import random
import subprocess
import threading

ZONES = os.path.join(os.path.dirname(__file__), "../sample/zones.csv")
ROUNDS = 40
RECEIPTS = 3000  # In each feed. They're more than a pipe holds, so they take several reads.


def write_feed(number, target):
    with open(target, "w") as file:
        file.write("case,document,filed_at\n")
        file.writelines(f"{number}-{n},Answer,2027-03-15T01:00:00Z\n" for n in range(RECEIPTS))


def start_feed(number, kind, folder):
    """Returns names that all lead to the new feed, and the descriptors that they need."""
    if kind == "unnamed pipe":
        output, target = os.pipe()
        descriptors = [output, os.dup(output)]
        names = [f"/dev/fd/{descriptor}" for descriptor in descriptors]
    else:
        target, descriptors = f"{folder}/{number}", []
        if kind == "file":
            write_feed(number, target)
        else:
            os.mkfifo(target)
        os.symlink(str(number), f"{target}-soft")
        os.link(target, f"{target}-hard")
        names = [target, os.path.abspath(target), f"{target}-soft", f"{target}-hard"]

    if kind != "file":
        threading.Thread(target=write_feed, args=(number, target), daemon=True).start()
    return names, descriptors


rng = random.Random(1)
for folder in map(str, range(ROUNDS)):
    os.mkdir(folder)
    kinds = rng.choices(["file", "named pipe", "unnamed pipe"], k=rng.randint(1, 5))
    with open("docket.csv", "w") as file:
        file.write("case,zone,document,due\n")
        file.writelines(f"{number}-{n},Pacific/Guam,Answer,2027-03-15\n"
                        for number in range(len(kinds)) for n in range(RECEIPTS))

    given, inherited, repeats = [], [], 0
    for number, kind in enumerate(kinds):
        names, descriptors = start_feed(number, kind, folder)
        times = rng.randint(1, 3)
        given += rng.choices(names, k=times)
        inherited += descriptors
        if kind == "file":  # A file gives its receipts each time, and a pipe only once.
            repeats += (times - 1) * RECEIPTS

    rng.shuffle(given)
    result = subprocess.run(
        [os.environ["PROGRAM"], "--zones", ZONES, "--docket", "docket.csv",
         "--now", "2027-03-16T00:00:00Z", *given],
        env={**os.environ, "STET_CORES": str(rng.randint(1, 4))}, pass_fds=inherited,
        stdout=subprocess.PIPE, text=True, timeout=60)
    totals = result.stdout.splitlines()[1]
    expected = (f"Deadlines: {len(kinds) * RECEIPTS} met, 0 missed, 0 pending. "
                f"Receipts: 0 unmatched, {repeats} repeated.")
    assert (result.returncode, totals) == (0, expected), (kinds, totals)
    for descriptor in inherited:
        os.close(descriptor)
