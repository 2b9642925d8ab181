#!/usr/bin/env python3
"""Makes up buoy files with random known layouts, and checks what $PROGRAM exports for each.

Each seed gives one layout, which is tried with each kind of trouble. Run by hand as
`sweep.py FIRST LAST [TROUBLE...]` to try other seeds.
"""
import concurrent.futures
import csv
import datetime
import math
import os
import random
import re
import struct
import subprocess
import sys
import tempfile

LAUNCH = 1551398400
CLOCK = "time=2017-01-01..2021-12-31"

# Each has a name, a believable range, a middle, a swing, and the ways that it may be stored.
SENSORS = [
    ("temperature", "-2..35", 16, 6, [("h", 100), ("H", 1000), ("i", 1000), ("i", 10000), ("f", 1), ("d", 1)]),
    ("pressure", "950..1050", 1010, 15, [("H", 10), ("h", 10), ("I", 100), ("f", 1), ("d", 1)]),
    ("humidity", "40..100", 75, 18, [("B", 1), ("H", 10), ("f", 1)]),
    ("current", "-300..300", 0, 150, [("h", 10), ("h", 1), ("i", 100), ("f", 1)]),
]
CLOCKS = [("I", 1, 0), ("I", 1, 0), ("I", 1, 946684800), ("q", 1000, 0), ("d", 1, 0)]
MARKERS = {"B": [255], "h": [-9999, -32768, 32767], "H": [65535, 0], "i": [-9999, 2**31 - 1],
           "I": [2**32 - 1], "f": [math.nan, -9999, -999.9, 1e35], "d": [math.nan, -9999]}
# A logger's own markers, which are out of range at every true scale.
OWN_MARKERS = {"B": 222, "h": 30000, "H": 60000, "i": 7777777, "I": 7777777, "f": 5555.5, "d": 5555.5}

# Every file may have scattered markers. These come on top of that.
TROUBLES = ["none", "outage", "uneven-clock", "bad-clock", "direction"]


def some_run(rng, count, longest):
    """Returns a run of rows at the start, at the end or anywhere between."""
    size = rng.randint(1, longest)
    first = rng.choice([0, count - size, rng.randint(0, count - size)])
    return range(first, first + size)


def uneven_times(rng, count, step):
    """Returns the times of a clock that's right, but jitters, skips records or is set back once."""
    kind = rng.choice(["jitter", "skips", "set back"])
    times = [LAUNCH + step * row for row in range(count)]
    if kind == "jitter":
        return [time + rng.randint(0, max(step // 5, 1)) for time in times]
    for _ in range(rng.randint(1, count // 20) if kind == "skips" else 1):
        row, shift = rng.randrange(1, count), step * rng.randint(1, 30) * (1 if kind == "skips" else -1)
        times[row:] = [time + shift for time in times[row:]]
    return times


def spoil_clock(rng, packed, truth, form, factor, step):
    """Makes the clock wrong in one or two runs of records, so that they have no true time."""
    fault = rng.choice(["unset", "zero", "all ones", "stuck", "garbage"])
    size = struct.calcsize(form)
    for _ in range(rng.randint(1, 2)):
        for row in some_run(rng, len(packed), len(packed) // 25):
            truth[row] = None
            packed[row] = {
                "unset": struct.pack(form, step * (row + 1) * factor),
                "zero": bytes(size),
                "all ones": b"\xff" * size,
                "stuck": struct.pack(form, 12345),
                # Its top bit is set, so it's out of range from any epoch that's drawn.
                "garbage": struct.pack(form[0] + {4: "I", 8: "Q"}[size], rng.getrandbits(8 * size) | 1 << 8 * size - 1),
            }[fault]


def clock(rng, count, order, trouble, trouble_rng):
    """Returns each record's bytes, and its true time or None."""
    code, factor, epoch = rng.choice(CLOCKS)
    step = rng.choice([1, 10, 60, 600, 1800, 3600])
    truth = [LAUNCH + step * row for row in range(count)]
    if trouble == "uneven-clock":
        truth = uneven_times(trouble_rng, count, step)
    packed = [struct.pack(order + code, (time - epoch) * factor) for time in truth]
    if trouble == "bad-clock":
        spoil_clock(trouble_rng, packed, truth, order + code, factor, step)
    return packed, truth


def sensor(rng, count, order, middle, swing, code, factor, outage, is_own):
    """Returns each record's bytes, and its true value or None. It's out in the rows of `outage`."""
    pace, phase = rng.uniform(0.02, 0.1), rng.uniform(0, 6)
    noise, loss = rng.choice([0.002, 0.01, 0.05]), rng.choice([0, 0, 0.02, 0.08])
    # A lone marker that the sensor could really have read can't be told from a reading.
    marker = rng.choice([each for each in MARKERS[code] if not abs(each / factor - middle) <= 1.5 * swing])
    if is_own:
        marker = OWN_MARKERS[code]
    packed, truth = [], []
    for row in range(count):
        value = middle + swing * (math.sin(phase + pace * row) + rng.gauss(0, noise))
        stored = value if code in "fd" else round(value * factor)
        is_lost = rng.random() < loss or row in outage
        packed.append(struct.pack(order + code, marker if is_lost else stored))
        truth.append(None if is_lost else stored / factor)
    return packed, truth


def direction(rng, count, order):
    """Returns each record's bytes, its true value or None, and the range of a wind that wraps."""
    low = rng.choice([0, 0, -180])
    code, factor = rng.choice([("h", 1), ("h", 10), ("h" if low else "H", 100), ("i", 100), ("f", 1)])
    swing, pace, phase = rng.choice([12, 30, 80, 250]), rng.uniform(0.02, 0.1), rng.uniform(0, 6)
    middle, noise = low + rng.uniform(-0.7, 0.7) * swing, rng.choice([0.01, 0.05, 0.12])
    marker, loss = {"h": -32768, "H": 65535, "i": -99999, "f": math.nan}[code], rng.choice([0, 0, 0.05])
    packed, truth = [], []
    for row in range(count):
        value = middle + swing * math.sin(phase + pace * row) + min(swing, 80) * rng.gauss(0, noise)
        stored = value if code == "f" else round(value * factor)
        stored = (stored - low * factor) % (360 * factor) + low * factor
        is_lost = rng.random() < loss
        packed.append(struct.pack(order + code, marker if is_lost else stored))
        truth.append(None if is_lost else stored / factor)
    return packed, truth, f"{low}..{low + 360}"


def make_up(seed, trouble):
    """Returns a file, its record length, the options that describe it and its true columns."""
    # The trouble has its own random numbers, so that it doesn't change the seed's layout.
    rng, trouble_rng = random.Random(seed), random.Random(f"{trouble} {seed}")
    count, order = rng.choice([60, 200, 1500]), rng.choice("<>")
    parts, options, truth = [], [], {}
    if rng.random() < 0.85:
        packed, truth["time"] = clock(rng, count, order, trouble, trouble_rng)
        parts.append(packed)
        options += ["--clock", CLOCK]

    # An outage takes out one sensor, or several at once, for up to 15% of the records.
    sensors = rng.sample(SENSORS, rng.randint(2, 4))
    out = trouble_rng.randint(1, len(sensors)) if trouble == "outage" else 0
    outage, is_own = some_run(trouble_rng, count, count * 15 // 100), trouble_rng.random() < 0.3
    for index, (name, believable, middle, swing, storage) in enumerate(sensors):
        lost = (outage, is_own) if index < out else ((), False)
        packed, truth[name] = sensor(rng, count, order, middle, swing, *rng.choice(storage), *lost)
        parts.append(packed)
        options += ["--measure", f"{name}={believable}"]
    for _ in range(rng.randint(0, 3)):
        size = rng.choice([1, 2, 5])
        fixed = rng.choice([None, bytes(size), rng.randbytes(size)])
        parts.append([fixed or rng.randbytes(size) for _ in range(count)])
    rng.shuffle(parts)
    if trouble == "direction":
        packed, truth["wind"], turn = direction(trouble_rng, count, order)
        parts.insert(trouble_rng.randint(0, len(parts)), packed)
        options += ["--direction", f"wind={turn}"]

    records = [b"".join(row) for row in zip(*parts)]
    size = rng.choice([0, 7, 32, 100, 512])
    header = rng.choice([rng.randbytes(size), b"BUOY 41".ljust(size, b"\0"), b"Logger v2; SN 00418; " * 30])[:size]
    tail = rng.choice([b"", b"", records[-1][:1], b"\xff" * 333])
    return header + b"".join(records) + tail, len(records[0]), options, truth


def run(*arguments):
    """Returns what the program prints. It may find that nothing fits, but mustn't fail."""
    done = subprocess.run([os.environ["PROGRAM"], *arguments], capture_output=True, text=True)
    if done.returncode not in (0, 1):
        raise RuntimeError(f"exit code {done.returncode}: {done.stderr}")
    return done.stdout


def matches(table, truth):
    rows = list(csv.reader(table.splitlines()))
    columns = {column[0].split(" (")[0]: column[1:] for column in zip(*rows)}
    for name, values in truth.items():
        if len(columns.get(name, [])) != len(values):
            return False
        for cell, value in zip(columns[name], values):
            if value is None or cell == "":
                if value is not None or cell != "":
                    return False
            elif name == "time":
                if datetime.datetime.fromisoformat(cell).timestamp() != value:
                    return False
            elif not math.isclose(float(cell), value, rel_tol=1e-6, abs_tol=1e-9):
                return False
    return True


def place_of_truth(seed, trouble):
    """Returns the true layout's number, if it's the best or is shown as its equal."""
    file, length, options, truth = make_up(seed, trouble)
    with tempfile.NamedTemporaryFile(dir=".", suffix=".bin") as out:
        out.write(file)
        out.flush()
        report = run(out.name, *options, "--top", "1")
        for number, found in enumerate(re.findall(r"records of (\d+) bytes", report), 1):
            if int(found) == length and matches(run(out.name, *options, "--export", str(number)), truth):
                return number
    return None


def sweep(seeds, trouble):
    """Prints how the true layout fared, and returns the seeds where it was missed."""
    if trouble.endswith("clock"):
        seeds = [seed for seed in seeds if "time" in make_up(seed, "none")[3]]
    with concurrent.futures.ThreadPoolExecutor(os.cpu_count()) as pool:
        places = list(pool.map(lambda seed: place_of_truth(seed, trouble), seeds))
    missed = [seed for seed, place in zip(seeds, places) if place is None]
    print(f"{trouble}: first in {places.count(1)} of {len(places)} files; missed with seeds {missed}", flush=True)
    return missed


if __name__ == "__main__":
    if sys.argv[1:]:
        seeds = range(int(sys.argv[1]), int(sys.argv[2]) + 1)
        missed = [sweep(seeds, trouble) for trouble in sys.argv[3:] or TROUBLES]
    else:
        missed = [sweep(range(1, 31 if trouble == "none" else 16), trouble) for trouble in TROUBLES]
        assert place_of_truth(7488, "outage") == 1  # The second half of its record is all zeros.
        missed.append(sweep([7438], "outage"))  # A one-byte sensor is near another's outage.
        assert place_of_truth(8005, "none") == 1  # Its current drifts past 127.
        missed.append(sweep([7445], "bad-clock"))  # Its clock is bad at both ends.
    sys.exit(1 if any(missed) else 0)
