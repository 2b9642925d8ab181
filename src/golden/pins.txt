Layout 1 fits best.

Layout 1: 186 of 300 points
  A header of 32 unknown bytes, then 100 records of 4 bytes.

  Bytes  Field        Stored as            Assumed
  0-1    temperature  int16 little-endian  given x 0.001
  2      battery      uint8                given x 0.1
  3      heading      uint8                given x 2.8125

  Evidence
    Record length: given. 47.5% of bytes recur 4 bytes later, against 0.5% at unrelated distances.
    Header: given.
      The file then ends exactly on a record.
    temperature (given x 0.001): 87 points. It drifts, in steps 13.3% as large as if shuffled.
      100 in range, from 3.872 to 27.400.
    battery (given x 0.1): 20 points. It doesn't clearly advance or drift.
      100 in range, from 12.6 to 12.6.
    heading (given x 2.8125): 79 points. It nearly always rises by the same amount, so it may be a counter.
      It wraps, so its steps are taken the short way round.
      100 in range, from 0.0000 to 357.1875.

  Sample rows
    record  temperature  battery   heading
         1        4.200     12.6  255.9375
         2        4.222     12.6  264.3750
         3        4.116     12.6  272.8125
        51        3.939     12.6  317.8125
       100        3.872     12.6   14.0625
