#!/bin/sh
# Tests the output and exit codes of the built program, $PROGRAM. It runs in an empty folder.
set -eu

# Runs a command, saves what it prints in the files out and err, and checks its exit code.
expect_exit() {
  expected_code=$1
  shift
  code=0
  "$@" > out 2> err || code=$?
  if [ "$code" != "$expected_code" ]; then
    echo "$*: expected exit code $expected_code, but got $code: $(cat err)"
    exit 1
  fi
}

expect_text() {
  grep -qF -- "$2" "$1" || { echo "expected '$2' in $1, but got: $(cat "$1")"; exit 1; }
}

make_mooring="$(dirname "$0")/../examples/make_mooring.py"
ranges='--clock time=2018-01-01..2030-12-31 --measure temperature=-2..35 --measure pressure=950..1050'

# Nearly four years of records, which is far more than the search samples.
python3 "$make_mooring" 200000 > mooring.bin
expect_exit 0 "$PROGRAM" mooring.bin $ranges --top 1
expect_text out 'A header of 48 unknown bytes, then 200,000 records of 12 bytes.'
expect_text out '2,062 missing, marked -9999'

expect_exit 0 "$PROGRAM" mooring.bin $ranges --export 1 --out table.csv
test "$(wc -l < table.csv)" -eq 200001
expect_text table.csv '2,2019-03-01T00:10:00Z,15.03,1013.0,0xa55a,0xa742,'

python3 "$make_mooring" > short.bin

# The first day's records are before this range of dates.
expect_exit 0 "$PROGRAM" short.bin --clock time=2019-03-02..2019-03-31 \
  --measure temperature=5..30 --measure pressure=950..1050 --top 1
expect_text out 'Layout 1 fits best.'
expect_text out 'A header of 48 unknown bytes, then 2,000 records of 12 bytes.'

ln -s short.bin link.bin
expect_exit 2 "$PROGRAM" short.bin $ranges --export 1 --out link.bin
expect_text err 'would be overwritten'

python3 -c 'import random, sys; sys.stdout.buffer.write(random.Random(1).randbytes(5_000_000))' > noise.bin
expect_exit 1 "$PROGRAM" noise.bin $ranges
expect_text out 'Nothing fits.'

# Each end has 60 unset clocks and then 144 pressures on deck, and the wind passes north.
python3 - > ends.bin <<'END'
import math, struct, sys
for row in range(20000):
    from_end = min(row, 19999 - row)
    clock = 600 * row + (1551398400 if from_end >= 60 else 600)
    pressure = 10130 + round(100 * math.sin(row / 80)) if not 60 <= from_end < 204 else 20 + row % 7
    wind = round(250 * math.sin(row / 31)) % 3600
    sys.stdout.buffer.write(struct.pack("<IhHH", clock, 1500 + round(200 * math.sin(row / 50)), pressure, wind))
END
expect_exit 0 "$PROGRAM" ends.bin --clock time=2018-01-01..2021-12-31 --measure temperature=5..30 \
  --measure pressure=950..1050 --direction wind=0..360 --export 1
expect_text out 'wind (assumed x 0.1)'
expect_text out '251,2019-03-02T17:40:00Z,13.08,1013.2,24.4,'
test "$(grep -c 'time out of range' out)" -eq 120
test "$(wc -l < out)" -eq 20001

# A start time, then a steady sensor with spikes in 2% of the records, a cold one, and a checksum.
python3 - > deep.bin <<'END'
import math, struct, sys
sys.stdout.buffer.write(struct.pack("<4sI", b"BUOY", 1551398400 - 45))
for row in range(20000):
    salinity = 13 + row % 7 if row % 50 == 20 else 34.9 + 0.05 * math.sin(row / 50)
    temperature = 40000 + round(9000 * math.sin(row / 80))
    sys.stdout.buffer.write(struct.pack("<fiI", salinity, temperature, 1551398400 + 600 * row))
sys.stdout.buffer.write(bytes.fromhex("129a33e1"))
END
expect_exit 0 "$PROGRAM" deep.bin --clock time=2018-01-01..2021-12-31 --measure salinity=10..40 \
  --measure temperature=1..8 --recipe 1
expect_text out '--header 8 --length 12 --pin salinity=0,float32le,1 --pin temperature=4,uint16le,0.0001'
expect_text err 'temperature may be wider than uint16le'
expect_text err 'int32le at byte 4'

# The longest record that's searched, with one field lost among random bytes.
python3 - > wide.bin <<'END'
import random, struct, sys
rng = random.Random(1)
for row in range(300):
    clock = struct.pack("<I", 1551398400 + 60 * row)
    sys.stdout.buffer.write(rng.randbytes(300) + clock + rng.randbytes(208))
END
expect_exit 0 "$PROGRAM" wide.bin --clock time=2019-01-01..2019-12-31
expect_text out '300 records of 512 bytes'
expect_text out '300-303  time'

expect_exit 2 "$PROGRAM" missing $ranges
expect_text err 'no such file or folder'

expect_exit 0 "$PROGRAM" --help
expect_text out usage
