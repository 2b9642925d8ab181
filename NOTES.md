# Notes
"I" is the oceanographer who runs the program.

## Rules that must always hold
1. If two layouts fit about equally well, I'm shown both.
2. If the file is just noise, I'm told that nothing fits, whatever I pin.
3. A few bad records don't lose me a field or sink the right answer. That holds for missing-value
   markers, and for spikes in my range or out of it, whether they're scattered or in a run, and wherever
   in the file they lie.
4. None of these is ever passed off as a reading:
   - a value outside the range that I typed, save the float nearest to an end
   - a recognized marker
   - a customary marker that jumps away from the readings, in a layout that reads all of the marker's
     bytes in their order
   - any value of a pinned field that has nothing in range but customary markers
5. A direction's reading is never marked missing just for passing north.
6. Every byte is in exactly one field, or is labeled unknown.
7. Any scale factor or epoch that was assumed is stated, in the report and in the table.
8. No value is used unless Python returned exactly one for each record.
9. My buoy file is never overwritten.
10. A bad clock at either end of my file never shifts my measurements onto another record's time
    without the true grouping being shown, save in a cut-short file as README.md's limits say.
11. What I pin is used exactly as I gave it, or I'm told why not. It's never moved, rescaled or dropped.
12. A recipe warns me unless it reads the same numbers into the same rows as its layout does on the same
    file, save for a clock's last millisecond as README.md's limits say. It also warns me if the search
    chose a format too narrow for my range over a wider one that reads the same.
13. A plain table has the full one's readings in the same rows and columns, and no two of its columns
    have the same name.

## Other rules

### Ranking
- Ten sets of fields that tie are shown unasked, and the rest of the best 100 are counted. A set that
  can be grouped into records in several ways appears as a layout for each.
- Layouts with whole numbers in place of layout 1's pieces come after its other ties, but among the
  first ten. Each has the points of the tie before it, whatever its fields add up to. A whole number
  drifts as smoothly if its steps, as a share of shuffled ones, are at most a quarter more than the
  piece's, plus 2%. It's let off what it loses for its format, its scale and using little of its range.
- A layout's number depends on the file, the ranges and what's pinned, and not on `--top`.
- A quantity with no plausible field is listed as not found, and the rest are still reported. If the
  best layout has under half of the points, the report says to treat it with caution.
- When several formats give the same readings, the narrowest is reported and the others are named.
  They're compared in every record of a first guess at that record length, so a layout that takes in
  more records may differ there. A wider one that scores better is a layout of its own.
- A text file is called text even if it's also too short to hold 16 records.

### Ranges and markers
- A range includes both ends, or the nearest floats to them if a measurement is stored as a float. A
  range of dates includes all of its last day, in UTC.
- A customary marker that usually jumps away from the readings is a marker wherever they don't drift
  through it or rest on it. A logger's own marker has to be out of range, jump away, and occur at least
  three times. A run counts as jumping if it begins with a jump.
- A value outside a direction's range isn't on the compass, so a marker of 400 jumps away from 40.
- A value that the readings jump to and hold, far from all the others, counts toward the limit on
  gaps even if it's in range. It's still exported as a reading.
- If over 30% of a field is -999, -9999 or the like, its bytes aren't offered in any other format.
- A field is dropped for its gaps only if it's over a limit both in the stretch of the file that
  repeats and in the records of a first guess. So bad records outside that stretch, as in a long blank,
  never count against it.

### Scoring
- The sample is in runs that are spread through the stretch of the file that repeats best. Another 1,024
  records, scattered through it, rule out a field that's far beyond the limits on gaps. If the two disagree
  about its bad records, or it's over half way to a limit, it's judged by every record of the stretch.
- A field that changes fewer than 8 times, or a measurement with fewer than 5 different values, stays
  unknown. So a stuck sensor isn't found, unless it's pinned.
- A spike is a reading that's beyond the middle 90% by over half of their spread, in a burst of up to
  five with a jump on each side. A measurement is scored without its spikes, unless it then has no drift
  at all. Values that are out of range cost 1.5 points for each 1% of the records.
- A guess loses 10 points if it spikes just where the next byte of a wider guess does, and that one
  scores within 20 points of it.
- An integer measurement that steps by over half of its format, as from 127 to -128, scores no more
  than if it had drifted on. If that would have been an ordinary step, it loses 15 points as well. So
  a gauge that truly rolls over is still offered, with fewer points.
- Where a direction passes the ends of its range, with three or more readings on each side, any
  measurement that reads its bytes and leaps there scores at least 15 points below it.

### Where the records begin and end
- A record at either end whose clock is implausible is still a record, with an empty time, if its
  measurements are in range and carry on from those beside it. If about half of them don't, or only a
  clock is named, it's header or trailer. A cut-off last record is part of the trailer.
- With no clock, a record at either end is header or trailer if half or more of its values are
  implausible. A run of one such value, like the logger's own marker, counts neither way, so the
  readings beside and beyond it are kept. But if every sensor is out, up to three records beyond
  the run may be taken for stray values. Then they and the run are header or trailer, as is such a
  run at the very end.
- With a clock, a header or a trailer that repeats one line of up to 512 bytes isn't taken for records.
  So identical records at the very end, under a stuck clock, are left out unless a different one has
  that clock too.
- If the first bytes could be either a bad clock or the end of a header, both groupings are shown. So
  a sound file with the time last and a binary header gets a second layout.
- The grouping that the end of the file points to is always shown, so a file that's cut short between
  two fields gets a second layout. So is one that begins with sensors that may be out from the start.
- A first time is out of step if it misses the pace of the next 32 by over three times their jitter,
  and a thousandth of a step. A clock with under 8 more steps, or a jitter of over a quarter of a step,
  keeps no pace. A time that's out of range is a bad clock instead, unless it's up to 8 steps early.
- The layouts that leave such a time in the header are shown too. One comes first if it drops no reading
  that carries on into the rest, and no record of markers. If it pairs the times with other readings, the
  data has to end on one of its records too. With only a clock named, the first record is kept.

### Pins
- A `--header` or a `--trailer` that leaves fewer than 16 records isn't a mistake. Nothing fits.
- A pinned field is judged by its readings alone, however few of its records have one. If it doesn't
  clearly advance or drift, it gets the lowest score, 20 points.
- A measurement that's pinned, or found at a given length where the bytes don't repeat, only drifts
  clearly if its ranks do too, with repeats left out. But where the bytes do repeat, what's clear to
  the search is clear when it's pinned.
- A pin's "out of range" count leaves out markers. It's printed even if nothing then fits.
- A pinned float32 with an offset shows the fewest places that tell its stored number from the next.
- A 64-bit clock beyond 2^53 is rounded to the nearest float64 before it's scaled, pinned or not.

### Tables and recipes
- With `--export` or `--recipe`, "Nothing fits" goes to standard error, and nothing is written.
- A plain table states what was assumed after any notes that its first record has of its own.
- `--plain` only refuses names that are in the table, and exactly alike. So `Notes` is allowed, and so
  is a `notes` that wasn't found.
- A recipe writes `--pin=` before a name that starts with a dash, which would pass for an option.
- A recipe doesn't read exactly its layout's rows, and so comes with the warning, if the search found a
  trailer that isn't blank, if the last record is blank, or if there are under 16 records.
- The wider formats that a recipe warns of include those of 24 bits, and take in no pinned byte. Unless
  I gave the header, one may pass either end of the record, as with "int32be at byte -2".
