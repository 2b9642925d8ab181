# Notes

## Open questions
- The spec doesn't say how a clock is stored. A clock is taken to be one number that counts from an
  epoch. Dates that are split into year, month and day fields, or written as text, aren't found.
- The spec doesn't say what kind of table to export. It's CSV.

## Rules that must always hold
1. If two layouts fit about equally well, I'm shown both.
2. If the file is just noise, I'm told that nothing fits.
3. A few missing-value markers don't sink the right answer, and neither a marker nor a value outside
   my range is passed off as a measurement.
4. Every byte is in exactly one field, or is labeled unknown.
5. Any scale factor or epoch that was assumed is stated, in the report and in the table.
6. No value is used unless Python returned exactly one for each record.
7. My buoy file is never overwritten.
