#!/usr/bin/env python3
"""Reads made-up files with pins and recipes, and checks every cell that $PROGRAM exports.

Run by hand as `season.py FIRST LAST` to try the recipes of other seeds.
"""
import concurrent.futures
import csv
import decimal
import math
import os
import random
import re
import shlex
import struct
import subprocess
import sys
import tempfile

sys.dont_write_bytecode = True
import sweep

decimal.DefaultContext.prec = 60  # Each thread starts with a copy of this.


def run(file, *arguments):
    with tempfile.NamedTemporaryFile(dir=".", suffix=".bin") as out:
        out.write(file)
        out.flush()
        return subprocess.run([os.environ["PROGRAM"], out.name, *arguments], capture_output=True, text=True)


def export(file, *arguments, number="1"):
    done = run(file, *arguments, "--export", number)
    assert (done.returncode, done.stderr) == (0, ""), (arguments, done.stderr)
    return list(csv.reader(done.stdout.splitlines()))


def month(first, count, dies_at):
    """Returns a file, and each record's true temperature and pressure."""
    file, truth = bytearray(b"MOORING 12".ljust(32)), []
    for row in range(first, first + count):
        degrees = round(1500 + 400 * math.sin(row / 45)) if row < dies_at else -9999
        pressure = round(1130 + 100 * math.sin(row / 80))
        file += struct.pack("<IhH", sweep.LAUNCH + 60 * row, degrees, pressure)
        truth.append(["" if row >= dies_at else f"{degrees / 100:.2f}", f"{900 + pressure / 10:.1f}"])
    return file, truth


def check_season():
    """The first month's recipe reads all twelve, though the thermistor dies in the eighth."""
    ranges = ["--clock", sweep.CLOCK, "--measure", "sea temperature=5..30", "--measure", "pressure=950..1050"]
    months = [month(720 * index, 720, dies_at=5200) for index in range(12)]
    known = ["--header", "32", "--length", "8", "--pin", "pressure=6,uint16le,0.1,900"]
    recipe = shlex.split(run(months[0][0], *ranges, *known, "--recipe", "1").stdout)

    # The last is the largest file that the search is tested with.
    for file, truth in months + [month(0, 300_000, dies_at=100_000)]:
        rows = export(file, *ranges, *recipe)[1:]
        assert [row[2:4] for row in rows] == truth

        names = ["record", "time", "sea temperature", "pressure", "notes"]
        assert export(file, *ranges, *recipe, "--plain") == [names] + rows


def plain_decimal(rng):
    places = rng.randint(0, 12)
    units = rng.choice([1, -1]) * rng.randint(1, 10 ** rng.randint(1, 18))
    return f"{decimal.Decimal(units).scaleb(-places):f}"


def check_integer_pin(seed):
    """Any integer, at any scale and offset, is shown as Python's decimal works it out."""
    rng = random.Random(seed)
    width, is_signed, order = rng.randint(1, 4), rng.random() < 0.5, rng.choice(["little", "big"])
    scale, offset = plain_decimal(rng), plain_decimal(rng)
    fields = [rng.randbytes(width) for _ in range(40)]
    file = b"".join(struct.pack("<I", sweep.LAUNCH + row) + field for row, field in enumerate(fields))
    form = f"{'' if is_signed else 'u'}int{8 * width}{'' if width == 1 else order[0] + 'e'}"
    table = export(file, "--clock", sweep.CLOCK, "--measure", "x=-1e30..1e30", "--header", "0",
                   "--length", str(4 + width), "--pin", f"x=4,{form},{scale},{offset}")
    for field, row in zip(fields, table[1:], strict=True):
        stored = int.from_bytes(field, order, signed=is_signed)
        exact = stored * decimal.Decimal(scale) + decimal.Decimal(offset)
        assert row[2] == f"{exact:f}" or row[2:] == ["", f"x missing (stored {stored})"], (seed, row)


def check_recipes(seed):
    """The recipes of a file's first two layouts give their tables, or say how they differ."""
    file, _, ranges, _ = sweep.make_up(seed, sweep.TROUBLES[seed % len(sweep.TROUBLES)])
    for number in re.findall(r"^Layout (\d+):", run(file, *ranges).stdout, re.MULTILINE)[:2]:
        done = run(file, *ranges, "--recipe", number)
        advice = re.findall(r"Add (--trailer \d+)", done.stderr)
        others = [line for line in done.stderr.splitlines() if " may be wider than " not in line]
        assert done.returncode == 0 and len(others) == len(advice), (seed, number, done.stderr)

        pinned = run(file, *ranges, *shlex.split(" ".join([done.stdout, *advice])), "--export", "1").stdout
        found = run(file, *ranges, "--export", number).stdout
        assert pinned == found.replace("(assumed", "(given"), (seed, number)


if __name__ == "__main__":
    with concurrent.futures.ThreadPoolExecutor(os.cpu_count()) as pool:
        if sys.argv[1:]:
            list(pool.map(check_recipes, range(int(sys.argv[1]), int(sys.argv[2]) + 1)))
        else:
            check_season()
            list(pool.map(check_integer_pin, range(40)))
            list(pool.map(check_recipes, range(1, 11)))
