# Reviews

## 2027-01-07, at 4797b9e
I read the code and ran the built program. I found four bugs, and changed no code.

These all gave a right answer: 1,200 files of noise with pins; 80 made-up files, each read by a recipe
and by its layout; a file twice over, a ring buffer, blank blocks, bursts and mixed byte orders; empty
files, 15 and 16 records, and huge ranges and headers; names with commas, quotes and dashes, through
`--recipe`, `xargs` and `--plain`; `--out` through a hard link and standard input; and a full disk.
A million records of 8 bytes took 54 s, or 3 s when pinned.

### The files
This makes the files for the bugs. Each has 2,000 little-endian records, and no header.

    from math import sin
    from struct import pack

    def make(name, record): open(name, "wb").write(b"".join(record(i) for i in range(2000)))
    def time(i): return 1551398400 + 600 * i
    def temperature(i): return round(1500 + 200 * sin(i / 50))
    def pressure(i): return round(10130 + 100 * sin(i / 80))
    def deep(i): return 25 + i / 1000 if i % 200 == 100 else 4 + 0.05 * sin(i / 50)

    make("spikes.bin", lambda i: pack("<IfH", time(i), deep(i), pressure(i)))
    make("dead.bin", lambda i: pack("<Ih", time(i), 12345 if i == 700 else 0))
    make("battery.bin", lambda i: pack("<IB", time(i), 129 - i // 700))
    make("north.bin", lambda i: pack("<IH", time(i), 0 if i % 10 == 5 else 359))
    make("twins.bin", lambda i: pack("<hh", temperature(i), temperature(i) + 1 + i % 3))

The commands use these:

    clock='--clock time=2018-01-01..2021-12-31'
    pinned="$clock --header 0 --pin time=0,uint32le,seconds,1970-01-01 --export 1"

### Bugs, worst first
**1. Ten spikes in 2,000 records lose a steady sensor, and water of 4 degrees is exported as 33.**

    tmp/main spikes.bin $clock --measure temperature=-2..35 --measure pressure=950..1050

- Right: a float32 temperature at bytes 4-7, first or as an equal. Only 0.5% of the records are bad,
  and rule 10 says that a few bad records don't lose a field. Without the spikes, it's shown as an equal.
- Seen: "Layout 1 fits best", with 279 of 300 points and the temperature as uint16 x 0.001 at bytes
  5-6. Its table has 32.776 where the buoy wrote 4.001. There's no caution, and the true field is in
  none of the 44 layouts of `--top 100`.
- A salinity of 35 ± 0.05 in 0..40, with ten spikes near 13, is lost too, as a uint16 or a float32.

**2. One stray value turns a dead sensor's whole month into readings of 0.00 degrees.**

    tmp/main dead.bin $pinned --length 6 --measure temperature=-2..35 --pin temperature=4,int16le,0.01

- Right: no temperatures, or at least a warning. The field holds only the marker 0 and one value that's
  out of range. Without that value all 2,000 cells are empty, and it's no evidence that the zeros are real.
- Seen: 1,999 rows of 0.00, with no note and nothing on standard error. A marker of -1 gives -0.01, and
  a dead barometer's 9999 gives 999.9 hPa.

**3. A pinned field that barely changes loses good readings, which are called missing.**

    tmp/main battery.bin $pinned --length 5 --measure battery=10..15 --pin battery=4,uint8,0.1
    tmp/main north.bin $pinned --length 6 --direction wind=0..360 --pin wind=4,uint16le,1

- Right: every cell is a reading. The battery falls from 12.9 to 12.8 to 12.7 V, by the smallest step
  that it can store. NOTES.md keeps a marker's number that the readings drift through or rest on, and
  a direction's 0 that's a small step from those on both sides. See also rule 11.
- Seen: the battery's last 1,300 cells are empty, with "missing (stored 128)" or 127. All 200 of the
  wind's zeros are missing, though each is one degree from its neighbors.
- So are all the 99s of a humidity that moves between 99 and 100, and all 1,960 dry records of a rain
  gauge that only holds 0 or 1.

**4. With no clock, two sensors that agree are merged into one, and the true layout isn't offered.**

    tmp/main twins.bin --measure upper=5..30 --measure lower=5..30

- Right: 2,000 records of 4 bytes, at least as an equal (SPEC.md and rule 1). With `--length 4`, that
  layout gets 184 points.
- Seen: 4,000 records of 2 bytes, with 92 points, "Not found: lower" and the line of caution. Both
  sensors' readings are in one column. `--top 100` shows no layout of 4 bytes.

### For the owner to decide
README.md or NOTES.md already gives each of these. I tried them, and each could put a wrong number in
a table or leave a good one out. Should any be mended, or get a warning?

- **A cut-short file.** With a padded header, a first clock of 0 and the last 4 bytes lost, layout 1 gives
  every reading the next record's time. It has 283 of 300 points, and there's no warning.
- **Two files joined, or a lost byte.** Two files joined out of step gave 94 records of 256 bytes, with
  no time and no caution. A byte lost near the end left the last 99 records out, as a trailer.
- **Tiny values.** A depth of 4 in 0..6000 came out as 400, and the true scale was layout 20.
- **A logger's own marker in range.** A run of twenty 3333s was exported as 33.33 degrees, with no note.
- **A gauge that empties and rests at 0.** A quarter of its 2,000 readings were called missing.
- **A stuck sensor on a marker's number.** A pinned battery that stays at 12.7 V has no readings at all.
- **Something that wasn't measured.** Asked for a salinity and no temperature, it gave the temperature
  as the salinity, with 283 of 300 points.
- **An outage at the end, with no clock.** The last 50 records, of a logger's own marker, became a trailer.
- **Text that isn't quite ASCII.** A CSV with one "°", or a final Ctrl-Z, is searched as binary. Its
  digits are offered as temperatures, with the line of caution.
- **A clock's last millisecond.** The layout leaves that time empty and its recipe reads it, with no
  warning, against rule 15. This is already an open question in NOTES.md.

## 2027-01-07, at 926d798
A second review, of what the first didn't try. I found five more bugs, and changed no code.

These all gave a right answer: 195 files of noise with a pattern, such as sync words, blank pages or one
block repeated; sunshine, calms, tides, profiles and days on deck; clocks of most epochs, at 128 records
a second, or restarting from 0; records of 512 bytes; twelve thermistors, each with its own range;
64 MB of blank memory after the records (34 s); and `--out` through a link to the file or its folder.
2,500 small, odd files with random ranges and pins caused no panic or hang.

### The files
This makes the files for the bugs and the gaps. All are little-endian.

    from math import sin
    from random import Random
    from struct import pack

    def records(record, count=2000): return b"".join(record(i) for i in range(count))
    def save(name, *parts): open(name, "wb").write(b"".join(parts))
    def time(i): return 1551398400 + 600 * i
    def temperature(i): return round(1500 + 200 * sin(i / 50))
    def pressure(i): return round(10130 + 100 * sin(i / 80))
    def usual(i): return pack("<IhH", time(i), temperature(i), pressure(i))
    def degrees(middle, i): return round((middle + 0.01 * sin(i / 50)) * 1e5)
    def barometer(i): return round(10050 + 100 * sin(i / 80)) if i < 293 else 9999

    save("start.bin", b"BUOYBUOYBUOY", pack("<I", time(0) - 45),
         records(lambda i: usual(i)[4:] + usual(i)[:4]), b"\x12\x9a\x33\xe1")
    save("interval.bin", b"BUOY", pack("<III", 2000, time(0) - 45, 600), records(usual))
    save("moored.bin", records(lambda i: pack("<Iii", time(i), degrees(42, i), degrees(-168, i + 99))))
    save("card2.bin", records(usual), Random(1).randbytes(2 * 2**20 - 16000))
    save("card3.bin", records(usual), Random(1).randbytes(3 * 2**20 - 16000))
    save("log.bin", records(usual), *[b"%06d status ok, modem %d\r\n" % (7 * i, i % 13) for i in range(3000)])
    save("blank.bin", records(usual, 72).ljust(2**20, b"\xff"))
    save("pair.bin", records(lambda i: pack("<Ihh", time(i), temperature(i), round(2000 + 300 * sin(i / 70)))))
    save("died.bin", records(lambda i: pack("<IH", time(i), barometer(i))))
    save("pages.bin", *[records(lambda i: usual(42 * page + i) + b"\xaa\x55\0\0", 42).ljust(512, b"\xff")
                        for page in range(48)])

The commands use these:

    clock='--clock time=2018-01-01..2021-12-31'
    ranges="$clock --measure temperature=-2..35 --measure pressure=950..1050"

### Bugs, worst first
**1. A start time in the header is taken for a record's, and can move every reading to another time.**

    tmp/main start.bin $ranges --export 1
    tmp/main interval.bin $ranges --export 1

- Right: both files have a header of 16 bytes and 2,000 sound records, and neither is cut short.
  start.bin has the time last in each record, and ends in a checksum of 4 bytes. Its true grouping
  should be shown, at least as an equal (rule 1). `--length 8 --header 16` reads it rightly.
- Seen in start.bin: a header of 12 bytes and 2,001 records, with 283 of 300 points and no warning. Every
  reading has the time of the record before it. None of the 42 layouts of `--top 100` has the time last,
  and `--recipe 1` prints `--header 12`, which would shift a whole season. Without the checksum,
  layout 1 is still shifted, but layout 2 pairs them rightly.
- Seen in interval.bin: a first row that the buoy never measured. The header's interval of 600 seconds
  is exported as water of 6.00 degrees, before readings of 15.00. No layout has the true header with the
  true temperature.

**2. A sensor that's steady within its range is passed over for some of its own bytes.**

    tmp/main moored.bin $clock --measure lat=-90..90 --measure lon=-180..180

- Right: a mooring at 42 N, 168 W, as two int32s x 0.00001, first or as an equal. It swings smoothly by
  0.01 degrees, and has no spike, marker or tiny value. These are the ranges that anyone would give.
- Seen: layout 1 has 273 of 300 points, and reads the low half of each number. Its table begins at
  56.96, -21.867. No layout of `--top 100` has both true fields, and the first with either is number 29.
  The report does say that narrower ranges may help, and `lat=41..43` with `lon=-169..-167` does.
- A temperature of 4 ± 0.05 in -2..35, beside a salinity of 34.9 ± 0.01 in 0..40, fared nearly as badly
  in two files, one of 16-bit integers and one of floats. The true layout was number 25, and not a tie.

**3. Enough other bytes after the records hide them, or lose two records in every three.**

    tmp/main card2.bin $ranges
    tmp/main card3.bin $ranges
    tmp/main log.bin $ranges

- Right: 2,000 records of 8 bytes from byte 0, and a trailer. They're in the first megabyte, as README.md
  asks, and they're found in a dump of 1.5 MB. The cards are memory dumps whose unused part is random.
- Seen in card2.bin: 667 records of 24 bytes, with 283 of 300 points and no caution. The table has only
  every third record, and no layout of 8 bytes is offered.
- Seen in card3.bin: "Nothing fits". With `--length 8`, both cards are said not to hold 16 such records.
  200 records in a dump of 256 KB are lost too. `--header` with `--trailer` gets round it.
- Seen in log.bin, which ends in 80 KB of text: 252 records of 381 bytes, with the line of caution. No
  layout of 8 bytes is offered, though `--length 8` gives one with 283 points against 94.

**4. A short deployment in blank memory is called noise.**

    tmp/main blank.bin $ranges

- Right: 72 records, which is half a day, and then 0xFF up to 1 MB. README.md asks only for 16 records
  in the first megabyte. 60 records are found without the blank memory, and `--length 8` finds these.
- Seen: "Nothing fits", and "It may be just noise". So are 30 records in 128 KB.

**5. The order of the options changes a layout's number, and swaps two columns of its table.**

    tmp/main pair.bin $clock --measure air=5..30 --measure water=5..30 --export 1
    tmp/main pair.bin $clock --measure water=5..30 --measure air=5..30 --export 1

- Right: the same table. NOTES.md says that a layout's number depends on the file, the ranges and what's
  pinned, and README.md says to "give the same ranges and its number".
- Seen: the first has water of 15.00 and air of 20.00, and the second has them the other way round.

### For the owner to decide
README.md or NOTES.md already allows each of these. Should any be mended, or get a warning?

- **A sensor that dies near its marker.** The barometer in died.bin is at 1000.1 hPa when it begins to
  write 9999 for good. Pinned by `--pin pressure=4,uint16le,0.1`, it gives 1,707 rows of 999.9 hPa, which
  is twelve days, with no note. The readings are taken to rest on it.
- **Records in flash pages.** pages.bin has 2,016 records of 12 bytes, with 8 spare bytes in each page
  of 512. README.md expects nothing to fit, or only a weak layout. Layout 1 is 49 records of 500 bytes,
  with 268 of 300 points and no caution, and it exports temperatures that were never measured.
- **Many like sensors.** Five thermistors with one range can be named in 120 orders, and only 100
  guesses are kept. Layout 1 named them t2, t3, t0, t4, t1, and not in the order that they were given.

## 2027-01-07, since those reviews
Bugs 1 and 2 of each review are fixed. The owner chose to leave the other bugs and the gaps as they are,
and README.md's limits give each.
