Layout 1 fits best.

Layout 1: 285 of 400 points
  A header of 37 unknown bytes, then 100 records of 10 bytes, then 3 unknown bytes.
  Not found: salinity.

  Bytes  Field        Stored as            Assumed
  0-3    time         int32 little-endian  seconds since 1970-01-01, UTC
  4-5    temperature  int16 little-endian  x 0.01
  6-7    pressure     int16 little-endian  x 0.1
  8-9    unknown

  Evidence
    Record length: 37.8% of bytes recur 10 bytes later, against 0.3% at unrelated distances.
    Header: the repetition starts near byte 39, and the first plausible value is at byte 37.
      Any header of 35 to 37 bytes gives the same readings.
    time: 99 points. It advances in 100.0% of its changes, usually by 600 s.
      100 in range, from 2019-03-01T00:00:00Z to 2019-03-01T16:30:00Z.
      Gives the same readings as uint32 little-endian.
    temperature: 94 points. It drifts, in steps 3.1% as large as if shuffled.
      99 in range, from 10.99 to 19.04; 1 missing, marked -9999.
      Gives the same readings as uint16 little-endian.
    pressure: 92 points. It drifts, in steps 3.6% as large as if shuffled.
      99 in range, from 997.8 to 1028.0; 1 out of range.
      Gives the same readings as uint16 little-endian.

  Sample rows
    record                  time             temperature                     pressure  unknown 8-9
         1  2019-03-01T00:00:00Z                   11.50                       1021.3  c013
         2  2019-03-01T00:10:00Z  missing (stored -9999)                       1022.4  8c3a
         3  2019-03-01T00:20:00Z                   11.35  out of range (stored 20000)  667c
        51  2019-03-01T08:20:00Z                   15.87                       1012.1  fa29
       100  2019-03-01T16:30:00Z                   17.49                       1005.1  c50b
