Layout 1 fits best.

Layout 1: 279 of 400 points
  A header of 32 unknown bytes, then 100 records of 9 bytes, then 3 unknown bytes.
  Not found: salinity.

  Bytes  Field        Stored as            Assumed
  0-3    time         int32 little-endian  seconds since 1970-01-01, UTC
  4-5    temperature  int16 little-endian  x 0.001
  6-7    pressure     int16 little-endian  x 0.1
  8      unknown

  Evidence
    Record length: 57.5% of bytes recur 9 bytes later, against 0.5% at unrelated distances.
    Header: the repetition starts near byte 33, and the first plausible value is at byte 32.
      Any header of 31 to 32 bytes gives the same readings.
    time: 99 points. It advances in 100.0% of its changes, usually by 1 s.
      100 in range, from 2019-03-01T09:48:48Z to 2019-03-01T09:50:27Z.
      Gives the same readings as uint32 little-endian.
    temperature: 91 points. It drifts, in steps 9.3% as large as if shuffled.
      96 in range, from 10.272 to 16.400; 4 missing, marked 32639.
      Gives the same readings as uint16 little-endian.
    pressure: 89 points. It drifts, in steps 5.7% as large as if shuffled.
      98 in range, from 1001.5 to 1010.6; 1 missing, marked 0; 1 out of range.
      Gives the same readings as uint16 little-endian.

  Sample rows
    record                  time             temperature                     pressure  unknown 8
         1  2019-03-01T09:48:48Z                  13.400                       1009.8  41
         2  2019-03-01T09:48:49Z  missing (stored 32639)                       1010.1  41
         3  2019-03-01T09:48:50Z                  13.933  out of range (stored 20000)  41
        51  2019-03-01T09:49:38Z  missing (stored 32639)                       1001.5  41
       100  2019-03-01T09:50:27Z                  10.272           missing (stored 0)  41
