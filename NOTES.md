# Notes

## Open questions
- The spec doesn't say how a clock is stored. A clock is taken to be one number that counts from an
  epoch. Dates that are split into year, month and day fields, or written as text, aren't found.
- The spec doesn't say what kind of table to export. It's CSV.
- Rule 8 has two gaps, which only showing every grouping of many sound files would close. Is that
  wanted? Both need the far end of the file to be misleading too, as when it's cut short.
  - A lone bad first clock looks like the header's own text or padding, and the file stops just after
    a clock. Those are the very bytes of a sound file with the time last, and it's read as one.
  - The first records have a bad measurement as well as a bad clock, which neither ticks nor sticks.
- Rule 3 has a like gap. If a sensor is out in the first record alone, with a value that isn't a
  recognized marker, and the file is cut short, that value is taken for the end of the header. The
  sensor's readings are then grouped with the record before (test/sweep.py's outage seed 5551).
- Rule 9 is taken to be about a layout that reads all of the marker's bytes, in their order. A
  low-ranked layout that reads other bytes can show any number during a short outage.
- A file is taken to be one unbroken run of records. If a lost byte or a second header shifts them
  partway through, as when two files are joined, nothing may fit, or only a weak, wrong layout. Should
  each stretch be searched by itself?
- A direction that wraps from 359 to 0 looks rough, so its low byte alone may rank first. Should a
  quantity be able to say that it wraps?
- A text file with lines of one length is searched like any other, and its digits may pass for a
  measurement. Should text be refused?
- With no clock, a long header of repeated text may be read as records if its letters are in range
  (outage seed 5438). Should text always be header, though one-byte readings can look like it?

## Rules that must always hold
1. If two layouts fit about equally well, I'm shown both.
2. If the file is just noise, I'm told that nothing fits.
3. A few missing-value markers don't sink the right answer, whether they're scattered or in a run.
   Neither a recognized marker nor a value outside my range is passed off as a measurement.
4. Every byte is in exactly one field, or is labeled unknown.
5. Any scale factor or epoch that was assumed is stated, in the report and in the table.
6. No value is used unless Python returned exactly one for each record.
7. My buoy file is never overwritten.
8. A bad clock at either end of my file never shifts my measurements onto another record's time
   without the true grouping being shown.
9. A customary marker that jumps away from the readings is never exported as a measurement.

## Other rules
- Layouts within 10 points of the best fit about equally well. Ten such sets of fields are shown
  unasked, and the rest of the best 100 are counted. A set that can be grouped into records in
  several ways appears as a layout for each.
- A layout's number depends on the file and the ranges, and not on `--top`.
- A range includes both ends, or the nearest floats to them if a measurement is stored as a float. A
  range of dates includes all of its last day, in UTC.
- A quantity with no plausible field is listed as not found, and the rest are still reported. If the
  best layout has under half of the points, the report says to treat it with caution.
- NaN and infinity are always markers. A customary one, such as -9999 or 65535, is a marker if it's
  out of range, or if it jumps away from the readings on both sides. If it usually jumps, it's a
  marker unless the readings drift through it or rest on it. That holds whether a layout reads
  its bytes as signed or unsigned, so 55537 in 16 bits is -9999. Any other value has to be out of
  range, jump away, and occur at least three times. A run counts as jumping if it begins with a jump,
  so a gauge that empties and then rests at 0 has those zeros marked missing.
- A value that the readings jump to and hold, far from all the others, counts toward the limit on
  gaps even if it's in range. It's still exported as a reading.
- If over 30% of a field is -999, -9999 or the like, its bytes aren't offered in any other format.
- In the table, a marker or an out-of-range value is an empty cell, and the notes column says what
  was stored. Unknown bytes are exported in hex. The header and the trailer aren't exported.
- A field that changes fewer than 8 times, or a measurement with fewer than 5 different values, stays
  unknown. So a stuck sensor isn't found.
- A measurement isn't found if over 95% of its values are nearer to 0 than a thousandth of the range's
  larger end, as a depth of 4 is in 0..6000. Another scale, or some of its bytes, may be offered.
- When several formats give the same readings, the narrowest is reported and the others are named.
  They're compared in every record of a first guess at that record length, so a layout that takes in
  more records may differ there. A wider one that scores better is a layout of its own.
- A record at either end whose clock is implausible is still a record, with an empty time, if its
  measurements are in range and carry on from those beside it. If about half of them don't, or only a
  clock is named, it's header or trailer. A cut-off last record is part of the trailer.
- With no clock, a record at either end is header or trailer if half or more of its values are
  implausible. A run of one such value, like the logger's own marker, counts neither way, so the
  readings beside and beyond it are kept. But if every sensor is out, up to three records beyond
  the run may be taken for stray values. Then they and the run are header or trailer, as is such a
  run at the very end.
- With a clock, a header or a trailer that repeats one line of up to 512 bytes isn't taken for records.
  So identical records at the very end, under a stuck clock, are left out unless a different one has
  that clock too.
- If the first bytes could be either a bad clock or the end of a header, both groupings are shown. So
  a sound file with the time last and a binary header gets a second layout.
- The grouping that the end of the file points to is always shown, so a file that's cut short between
  two fields gets a second layout. So is one that begins with sensors that may be out from the start.
- With `--export`, "Nothing fits" goes to standard error, and no table is written.
