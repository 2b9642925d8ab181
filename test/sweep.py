#!/usr/bin/env python3
"""Makes up buoy files with random known layouts, and checks what $PROGRAM exports for each.

Run by hand as `sweep.py FIRST LAST` to try other seeds.
"""
import csv
import datetime
import math
import os
import random
import re
import struct
import subprocess
import sys

LAUNCH = 1551398400
CLOCK = "time=2017-01-01..2021-12-31"

# Each has a name, a believable range, a middle, a swing, and the ways that it may be stored.
SENSORS = [
    ("temperature", "-2..35", 16, 6, [("h", 100), ("H", 1000), ("i", 1000), ("i", 10000), ("f", 1), ("d", 1)]),
    ("pressure", "950..1050", 1010, 15, [("H", 10), ("h", 10), ("I", 100), ("f", 1), ("d", 1)]),
    ("humidity", "40..100", 75, 18, [("B", 1), ("H", 10), ("f", 1)]),
    ("current", "-300..300", 0, 150, [("h", 10), ("h", 1), ("i", 100), ("f", 1)]),
]
CLOCKS = [("I", 1, 0), ("I", 1, 0), ("I", 1, 946684800), ("q", 1000, 0), ("d", 1, 0)]
MARKERS = {"B": [255], "h": [-9999, -32768, 32767], "H": [65535, 0], "i": [-9999, 2**31 - 1],
           "I": [2**32 - 1], "f": [math.nan, -9999, -999.9, 1e35], "d": [math.nan, -9999]}


def sensor(rng, count, order, middle, swing, code, factor):
    """Returns each record's bytes, and its true value or None."""
    pace, phase = rng.uniform(0.02, 0.1), rng.uniform(0, 6)
    noise, loss = rng.choice([0.002, 0.01, 0.05]), rng.choice([0, 0, 0.02, 0.08])
    # A lone marker that the sensor could really have read can't be told from a reading.
    marker = rng.choice([each for each in MARKERS[code] if not abs(each / factor - middle) <= 1.5 * swing])
    packed, truth = [], []
    for row in range(count):
        value = middle + swing * (math.sin(phase + pace * row) + rng.gauss(0, noise))
        stored = value if code in "fd" else round(value * factor)
        is_lost = rng.random() < loss
        packed.append(struct.pack(order + code, marker if is_lost else stored))
        truth.append(None if is_lost else stored / factor)
    return packed, truth


def make_up(rng):
    """Returns a file, its record length, the options that describe it and its true columns."""
    count, order = rng.choice([60, 200, 1500]), rng.choice("<>")
    parts, options, truth = [], [], {}
    if rng.random() < 0.85:
        code, factor, epoch = rng.choice(CLOCKS)
        step = rng.choice([1, 10, 60, 600, 1800, 3600])
        truth["time"] = [LAUNCH + step * row for row in range(count)]
        parts.append([struct.pack(order + code, (time - epoch) * factor) for time in truth["time"]])
        options += ["--clock", CLOCK]
    for name, believable, middle, swing, storage in rng.sample(SENSORS, rng.randint(2, 4)):
        packed, truth[name] = sensor(rng, count, order, middle, swing, *rng.choice(storage))
        parts.append(packed)
        options += ["--measure", f"{name}={believable}"]
    for _ in range(rng.randint(0, 3)):
        size = rng.choice([1, 2, 5])
        fixed = rng.choice([None, bytes(size), rng.randbytes(size)])
        parts.append([fixed or rng.randbytes(size) for _ in range(count)])
    rng.shuffle(parts)

    records = [b"".join(row) for row in zip(*parts)]
    size = rng.choice([0, 7, 32, 100, 512])
    header = rng.choice([rng.randbytes(size), b"BUOY 41".ljust(size, b"\0"), b"Logger v2; SN 00418; " * 30])[:size]
    tail = rng.choice([b"", b"", records[-1][:1], b"\xff" * 333])
    return header + b"".join(records) + tail, len(records[0]), options, truth


def run(*arguments):
    return subprocess.run([os.environ["PROGRAM"], "buoy.bin", *arguments], capture_output=True, text=True)


def matches(table, truth):
    rows = list(csv.reader(table.splitlines()))
    columns = {column[0].split(" (")[0]: column[1:] for column in zip(*rows)}
    for name, values in truth.items():
        if len(columns.get(name, [])) != len(values):
            return False
        for cell, value in zip(columns[name], values):
            if value is None or cell == "":
                if value is not None or cell != "":
                    return False
            elif name == "time":
                if datetime.datetime.fromisoformat(cell).timestamp() != value:
                    return False
            elif not math.isclose(float(cell), value, rel_tol=1e-6, abs_tol=1e-9):
                return False
    return True


def place_of_truth(seed):
    """Returns the true layout's number, if it's the best or is shown as its equal."""
    file, length, options, truth = make_up(random.Random(seed))
    with open("buoy.bin", "wb") as out:
        out.write(file)
    report = run(*options, "--top", "1").stdout
    for number, found in enumerate(re.findall(r"records of (\d+) bytes", report), 1):
        if int(found) == length and matches(run(*options, "--export", str(number)).stdout, truth):
            return number
    return None


if __name__ == "__main__":
    first, last = map(int, sys.argv[1:] or (1, 30))
    places = {seed: place_of_truth(seed) for seed in range(first, last + 1)}
    missed = [seed for seed, place in places.items() if place is None]
    print(f"first in {list(places.values()).count(1)} of {len(places)} files; missed with seeds {missed}")
    sys.exit(1 if missed else 0)
