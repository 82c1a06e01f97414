#!/usr/bin/env python3
"""Each ledger warns of just the files that are gone, or have another length than was read.

Each round draws some files, and changes them one at a time while a pipe keeps the run going.
"""
import os
import random
import re
import signal
import subprocess

ZONES = os.path.join(os.path.dirname(__file__), "../sample/zones.csv")
ROUNDS = 30
STEPS = 8
CHANGED = "the feed changed after it was read"
HEADER, ROW = "case,document,filed_at\n", "1,Answer,2027-03-15T01:00:00Z"

# Each has the same one receipt.
CONTENTS = [f"{HEADER}{ROW}\n", f"{HEADER}{ROW}", f"\ufeff{HEADER}{ROW}\r\n\n",
            f"{HEADER}bad\n{ROW}\n"]


def remove(path):
    if os.path.isdir(path):
        os.rmdir(path)
    elif os.path.lexists(path):
        os.remove(path)


def write(path, contents):
    if not os.path.isfile(path):
        remove(path)
    with open(path, "wb") as file:
        file.write(contents)


def change(path, original):
    """Makes some change, and returns whether the file now calls for a warning."""
    contents = rng.choice([original, original.upper(), original + b"\n", original * 2,
                           original[:-1], b"", None, None])
    if contents is None or rng.random() < 0.5:
        remove(path)
    if contents is None:
        rng.choice([lambda _: None, os.mkdir, os.mkfifo])(path)
        return True
    write(path, contents)
    return len(contents) != len(original)


def ledgers(output):
    ledger = next(output)
    for line in output:
        if line.startswith("Ledger at"):
            yield ledger
            ledger = ""
        ledger += line
    yield ledger


def has_each_receipt(ledger, given):
    return "Deadlines: 1 met" in ledger and f" {len(given) - 1} repeated." in ledger


def warned_of(ledger):
    section = ledger.partition("\nInput that couldn't be read\n")[2]
    return re.findall(f"^(\\S+) +{CHANGED}$", section, re.MULTILINE)


signal.alarm(120)
write("docket.csv", b"case,zone,document,due\n1,Pacific/Guam,Answer,2027-03-15\n")

rng = random.Random(1)
for folder in map(str, range(ROUNDS)):
    os.mkdir(folder)
    files = {f"{folder}/{n}": rng.choice(CONTENTS).encode() for n in range(rng.randint(1, 4))}
    names = {}  # A file is given by its own name or by a link's, once or twice.
    for path, contents in files.items():
        write(path, contents)
        os.symlink(os.path.basename(path), f"{path}-link")
        names[path] = rng.choices([path, f"{path}-link"], k=rng.randint(1, 2))
    given = sum(names.values(), [])

    os.mkfifo(f"{folder}/pipe")
    program = subprocess.Popen(
        [os.environ["PROGRAM"], "--zones", ZONES, "--docket", "docket.csv", "--every", "5ms",
         f"{folder}/pipe", *given],
        env={**os.environ, "STET_CORES": str(rng.randint(1, 4))}, stdout=subprocess.PIPE,
        stderr=subprocess.DEVNULL, text=True)
    printed = ledgers(program.stdout)
    pipe = open(f"{folder}/pipe", "w", buffering=1)
    pipe.write(HEADER)
    os.remove(f"{folder}/pipe")  # A pipe is never warned of.
    assert any(has_each_receipt(ledger, given) for ledger in printed)

    # Only a warning shows that a file has been read to its very end.
    for path, contents in files.items():
        write(path + "-new", contents + b"\n")
        os.replace(path + "-new", path)
    for _, ledger in zip(range(2000), printed):
        if warned_of(ledger) == sorted(set(given)):
            break
    assert warned_of(ledger) == sorted(set(given)), ledger
    for path, contents in files.items():
        write(path, contents)

    is_changed = dict.fromkeys(files, False)
    for step in range(1, STEPS + 1):
        path = rng.choice(list(files))
        is_changed[path] = change(path, files[path])
        expected = sorted({name for path in files if is_changed[path] for name in names[path]})
        if step < STEPS:  # The first ledger with this receipt was made after the change.
            pipe.write(f"step-{step},Letter,2027-03-15T01:00:00Z\n")
            ledger = next(each for each in printed if f"step-{step}," in each)
        else:
            pipe.close()
            *_, ledger = printed
        assert warned_of(ledger) == expected, (expected, ledger)
        assert has_each_receipt(ledger, given), ledger

    has_bad_line = any(b"bad" in contents for contents in files.values())
    assert program.wait() == int(bool(expected) or has_bad_line), ledger
