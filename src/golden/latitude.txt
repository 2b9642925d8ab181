Layouts 1 to 7 fit about equally well. Narrower ranges may tell them apart.

Layout 1: 182 of 200 points
  A header of 32 unknown bytes, then 100 records of 8 bytes.

  Bytes  Field    Stored as            Assumed
  0-3    time     int32 little-endian  seconds since 1970-01-01, UTC
  4      lat      int8                 x 0.1
  5-7    unknown

  Evidence
    Record length: 72.6% of bytes recur 8 bytes later, against 0.3% at unrelated distances.
    Header: the repetition starts near byte 33, and the first plausible value is at byte 32.
      The file then ends exactly on a record.
      Any header of 29 to 32 bytes gives the same readings.
    time: 99 points. It advances in 100.0% of its changes, usually by 1 s.
      100 in range, from 2019-03-01T09:48:48Z to 2019-03-01T09:50:27Z.
      Gives the same readings as uint32 little-endian.
    lat: 83 points. It drifts, in steps 8.7% as large as if shuffled.
      100 in range, from 0.9 to 11.9.
      Also plausible: x 0.01; x 0.001.
      Gives the same readings as uint8.

  Sample rows
    record                  time  lat  unknown 5-7
         1  2019-03-01T09:48:48Z  6.4  164000
         2  2019-03-01T09:48:49Z  7.0  164000
         3  2019-03-01T09:48:50Z  7.6  164000
        51  2019-03-01T09:49:38Z  2.7  164000
       100  2019-03-01T09:50:27Z  0.9  164000

Layout 2: 182 of 200 points
  A header of 32 unknown bytes, then 100 records of 8 bytes.

  Bytes  Field    Stored as            Assumed
  0-3    time     int32 little-endian  seconds since 1970-01-01, UTC
  4-5    lat      int16 little-endian  x 0.01
  6-7    unknown

  Evidence
    Record length: 72.6% of bytes recur 8 bytes later, against 0.3% at unrelated distances.
    Header: the repetition starts near byte 33, and the first plausible value is at byte 32.
      The file then ends exactly on a record.
      Any header of 30 to 32 bytes gives the same readings.
    time: 99 points. It advances in 100.0% of its changes, usually by 1 s.
      100 in range, from 2019-03-01T09:48:48Z to 2019-03-01T09:50:27Z.
      Gives the same readings as uint32 little-endian.
    lat: 83 points. It drifts, in steps 8.7% as large as if shuffled.
      100 in range, from 56.41 to 57.51.
      Also plausible: x 0.001; x 0.0001.
      Gives the same readings as uint16 little-endian.

  Sample rows
    record                  time    lat  unknown 6-7
         1  2019-03-01T09:48:48Z  56.96  4000
         2  2019-03-01T09:48:49Z  57.02  4000
         3  2019-03-01T09:48:50Z  57.08  4000
        51  2019-03-01T09:49:38Z  56.59  4000
       100  2019-03-01T09:50:27Z  56.41  4000

Layout 3: 176 of 200 points
  A header of 32 unknown bytes, then 100 records of 8 bytes.

  Bytes  Field    Stored as            Assumed
  0-3    time     int32 little-endian  seconds since 1970-01-01, UTC
  4      lat      int8                 x 0.01
  5-7    unknown

  Evidence
    Record length: 72.6% of bytes recur 8 bytes later, against 0.3% at unrelated distances.
    Header: the repetition starts near byte 33, and the first plausible value is at byte 32.
      The file then ends exactly on a record.
      Any header of 29 to 32 bytes gives the same readings.
    time: 99 points. It advances in 100.0% of its changes, usually by 1 s.
      100 in range, from 2019-03-01T09:48:48Z to 2019-03-01T09:50:27Z.
      Gives the same readings as uint32 little-endian.
    lat: 77 points. It drifts, in steps 8.7% as large as if shuffled.
      100 in range, from 0.09 to 1.19.
      Also plausible: x 0.1; x 0.001.
      Gives the same readings as uint8.

  Sample rows
    record                  time   lat  unknown 5-7
         1  2019-03-01T09:48:48Z  0.64  164000
         2  2019-03-01T09:48:49Z  0.70  164000
         3  2019-03-01T09:48:50Z  0.76  164000
        51  2019-03-01T09:49:38Z  0.27  164000
       100  2019-03-01T09:50:27Z  0.09  164000

Layout 4: 176 of 200 points
  A header of 32 unknown bytes, then 100 records of 8 bytes.

  Bytes  Field    Stored as            Assumed
  0-3    time     int32 little-endian  seconds since 1970-01-01, UTC
  4-5    lat      int16 little-endian  x 0.001
  6-7    unknown

  Evidence
    Record length: 72.6% of bytes recur 8 bytes later, against 0.3% at unrelated distances.
    Header: the repetition starts near byte 33, and the first plausible value is at byte 32.
      The file then ends exactly on a record.
      Any header of 30 to 32 bytes gives the same readings.
    time: 99 points. It advances in 100.0% of its changes, usually by 1 s.
      100 in range, from 2019-03-01T09:48:48Z to 2019-03-01T09:50:27Z.
      Gives the same readings as uint32 little-endian.
    lat: 77 points. It drifts, in steps 8.7% as large as if shuffled.
      100 in range, from 5.641 to 5.751.
      Also plausible: x 0.01; x 0.0001.
      Gives the same readings as uint16 little-endian.

  Sample rows
    record                  time    lat  unknown 6-7
         1  2019-03-01T09:48:48Z  5.696  4000
         2  2019-03-01T09:48:49Z  5.702  4000
         3  2019-03-01T09:48:50Z  5.708  4000
        51  2019-03-01T09:49:38Z  5.659  4000
       100  2019-03-01T09:50:27Z  5.641  4000

Layout 5: 176 of 200 points
  A header of 32 unknown bytes, then 100 records of 8 bytes.

  Bytes  Field  Stored as            Assumed
  0-3    time   int32 little-endian  seconds since 1970-01-01, UTC
  4-7    lat    int32 little-endian  x 0.00001

  Evidence
    Record length: 72.6% of bytes recur 8 bytes later, against 0.3% at unrelated distances.
    Header: the repetition starts near byte 33, and the first plausible value is at byte 32.
      The file then ends exactly on a record.
    time: 99 points. It advances in 100.0% of its changes, usually by 1 s.
      100 in range, from 2019-03-01T09:48:48Z to 2019-03-01T09:50:27Z.
      Gives the same readings as uint32 little-endian.
    lat: 83 points. It drifts, in steps 8.7% as large as if shuffled.
      It's given 27 of those, for drifting as smoothly as a piece of it that scores more.
      100 in range, from 41.99945 to 42.00055.
      Also plausible: x 0.000001; x 0.0000001.
      Gives the same readings as uint32 little-endian.

  Sample rows
    record                  time       lat
         1  2019-03-01T09:48:48Z  42.00000
         2  2019-03-01T09:48:49Z  42.00006
         3  2019-03-01T09:48:50Z  42.00012
        51  2019-03-01T09:49:38Z  41.99963
       100  2019-03-01T09:50:27Z  41.99945

Layout 6: 176 of 200 points
  A header of 32 unknown bytes, then 100 records of 8 bytes.

  Bytes  Field  Stored as            Assumed
  0-3    time   int32 little-endian  seconds since 1970-01-01, UTC
  4-7    lat    int32 little-endian  x 0.000001

  Evidence
    Record length: 72.6% of bytes recur 8 bytes later, against 0.3% at unrelated distances.
    Header: the repetition starts near byte 33, and the first plausible value is at byte 32.
      The file then ends exactly on a record.
    time: 99 points. It advances in 100.0% of its changes, usually by 1 s.
      100 in range, from 2019-03-01T09:48:48Z to 2019-03-01T09:50:27Z.
      Gives the same readings as uint32 little-endian.
    lat: 83 points. It drifts, in steps 8.7% as large as if shuffled.
      It's given 27 of those, for drifting as smoothly as a piece of it that scores more.
      100 in range, from 4.199945 to 4.200055.
      Also plausible: x 0.00001; x 0.0000001.
      Gives the same readings as uint32 little-endian.

  Sample rows
    record                  time       lat
         1  2019-03-01T09:48:48Z  4.200000
         2  2019-03-01T09:48:49Z  4.200006
         3  2019-03-01T09:48:50Z  4.200012
        51  2019-03-01T09:49:38Z  4.199963
       100  2019-03-01T09:50:27Z  4.199945

Layout 7: 176 of 200 points
  A header of 32 unknown bytes, then 100 records of 8 bytes.

  Bytes  Field  Stored as            Assumed
  0-3    time   int32 little-endian  seconds since 1970-01-01, UTC
  4-7    lat    int32 little-endian  x 0.0000001

  Evidence
    Record length: 72.6% of bytes recur 8 bytes later, against 0.3% at unrelated distances.
    Header: the repetition starts near byte 33, and the first plausible value is at byte 32.
      The file then ends exactly on a record.
    time: 99 points. It advances in 100.0% of its changes, usually by 1 s.
      100 in range, from 2019-03-01T09:48:48Z to 2019-03-01T09:50:27Z.
      Gives the same readings as uint32 little-endian.
    lat: 83 points. It drifts, in steps 8.7% as large as if shuffled.
      It's given 27 of those, for drifting as smoothly as a piece of it that scores more.
      100 in range, from 0.4199945 to 0.4200055.
      Also plausible: x 0.00001; x 0.000001.
      Gives the same readings as uint32 little-endian.

  Sample rows
    record                  time        lat
         1  2019-03-01T09:48:48Z  0.4200000
         2  2019-03-01T09:48:49Z  0.4200006
         3  2019-03-01T09:48:50Z  0.4200012
        51  2019-03-01T09:49:38Z  0.4199963
       100  2019-03-01T09:50:27Z  0.4199945
