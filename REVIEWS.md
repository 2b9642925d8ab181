# Reviews

## 2027-01-07, at 4797b9e
I read the code and ran the built program. I found four bugs, and changed no code.

These all gave a right answer: 1,200 files of noise with pins; 80 made-up files, each read by a recipe
and by its layout; a file twice over, a ring buffer, blank blocks, bursts and mixed byte orders; empty
files, 15 and 16 records, and huge ranges and headers; names with commas, quotes and dashes, through
`--recipe`, `xargs` and `--plain`; `--out` through a hard link and standard input; and a full disk.
A million records of 8 bytes took 54 s, or 3 s when pinned.

### The files
This makes the files for the bugs. Each has 2,000 little-endian records, and no header.

    from math import sin
    from struct import pack

    def make(name, record): open(name, "wb").write(b"".join(record(i) for i in range(2000)))
    def time(i): return 1551398400 + 600 * i
    def temperature(i): return round(1500 + 200 * sin(i / 50))
    def pressure(i): return round(10130 + 100 * sin(i / 80))
    def deep(i): return 25 + i / 1000 if i % 200 == 100 else 4 + 0.05 * sin(i / 50)

    make("spikes.bin", lambda i: pack("<IfH", time(i), deep(i), pressure(i)))
    make("dead.bin", lambda i: pack("<Ih", time(i), 12345 if i == 700 else 0))
    make("battery.bin", lambda i: pack("<IB", time(i), 129 - i // 700))
    make("north.bin", lambda i: pack("<IH", time(i), 0 if i % 10 == 5 else 359))
    make("twins.bin", lambda i: pack("<hh", temperature(i), temperature(i) + 1 + i % 3))

The commands use these:

    clock='--clock time=2018-01-01..2021-12-31'
    pinned="$clock --header 0 --pin time=0,uint32le,seconds,1970-01-01 --export 1"

### Bugs, worst first
**1. Ten spikes in 2,000 records lose a steady sensor, and water of 4 degrees is exported as 33.**

    tmp/main spikes.bin $clock --measure temperature=-2..35 --measure pressure=950..1050

- Right: a float32 temperature at bytes 4-7, first or as an equal. Only 0.5% of the records are bad,
  and rule 10 says that a few bad records don't lose a field. Without the spikes, it's shown as an equal.
- Seen: "Layout 1 fits best", with 279 of 300 points and the temperature as uint16 x 0.001 at bytes
  5-6. Its table has 32.776 where the buoy wrote 4.001. There's no caution, and the true field is in
  none of the 44 layouts of `--top 100`.
- A salinity of 35 ± 0.05 in 0..40, with ten spikes near 13, is lost too, as a uint16 or a float32.

**2. One stray value turns a dead sensor's whole month into readings of 0.00 degrees.**

    tmp/main dead.bin $pinned --length 6 --measure temperature=-2..35 --pin temperature=4,int16le,0.01

- Right: no temperatures, or at least a warning. The field holds only the marker 0 and one value that's
  out of range. Without that value all 2,000 cells are empty, and it's no evidence that the zeros are real.
- Seen: 1,999 rows of 0.00, with no note and nothing on standard error. A marker of -1 gives -0.01, and
  a dead barometer's 9999 gives 999.9 hPa.

**3. A pinned field that barely changes loses good readings, which are called missing.**

    tmp/main battery.bin $pinned --length 5 --measure battery=10..15 --pin battery=4,uint8,0.1
    tmp/main north.bin $pinned --length 6 --direction wind=0..360 --pin wind=4,uint16le,1

- Right: every cell is a reading. The battery falls from 12.9 to 12.8 to 12.7 V, by the smallest step
  that it can store. NOTES.md keeps a marker's number that the readings drift through or rest on, and
  a direction's 0 that's a small step from those on both sides. See also rule 11.
- Seen: the battery's last 1,300 cells are empty, with "missing (stored 128)" or 127. All 200 of the
  wind's zeros are missing, though each is one degree from its neighbors.
- So are all the 99s of a humidity that moves between 99 and 100, and all 1,960 dry records of a rain
  gauge that only holds 0 or 1.

**4. With no clock, two sensors that agree are merged into one, and the true layout isn't offered.**

    tmp/main twins.bin --measure upper=5..30 --measure lower=5..30

- Right: 2,000 records of 4 bytes, at least as an equal (SPEC.md and rule 1). With `--length 4`, that
  layout gets 184 points.
- Seen: 4,000 records of 2 bytes, with 92 points, "Not found: lower" and the line of caution. Both
  sensors' readings are in one column. `--top 100` shows no layout of 4 bytes.

### For the owner to decide
README.md or NOTES.md already gives each of these. I tried them, and each could put a wrong number in
a table or leave a good one out. Should any be mended, or get a warning?

- **A cut-short file.** With a padded header, a first clock of 0 and the last 4 bytes lost, layout 1 gives
  every reading the next record's time. It has 283 of 300 points, and there's no warning.
- **Two files joined, or a lost byte.** Two files joined out of step gave 94 records of 256 bytes, with
  no time and no caution. A byte lost near the end left the last 99 records out, as a trailer.
- **Tiny values.** A depth of 4 in 0..6000 came out as 400, and the true scale was layout 20.
- **A logger's own marker in range.** A run of twenty 3333s was exported as 33.33 degrees, with no note.
- **A gauge that empties and rests at 0.** A quarter of its 2,000 readings were called missing.
- **A stuck sensor on a marker's number.** A pinned battery that stays at 12.7 V has no readings at all.
- **Something that wasn't measured.** Asked for a salinity and no temperature, it gave the temperature
  as the salinity, with 283 of 300 points.
- **An outage at the end, with no clock.** The last 50 records, of a logger's own marker, became a trailer.
- **Text that isn't quite ASCII.** A CSV with one "°", or a final Ctrl-Z, is searched as binary. Its
  digits are offered as temperatures, with the line of caution.
- **A clock's last millisecond.** The layout leaves that time empty and its recipe reads it, with no
  warning, against rule 15. This is already an open question in NOTES.md.
