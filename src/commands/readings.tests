// Which values are exported as readings, and which are markers or out of range.
import server/scenarios { run_command }
import ../made_up { Channel }
import ../main { clock_range, expect_export, wide_ranges, with_file }
import ../mooring12 { channel, decimal, found_time }
import ../series

type Hundredths = Int where 1000 <= it <= 2000
type Storage = int16 | int32 | float32 | float64

fn expect_winds(winds: [Int], marker_row: Size?) {
  degrees = series.temperatures + series.more_temperatures
  expect_export(
    mooring12.file_of([channel(degrees), channel(winds)]),
    "{clock_range} --measure temperature=5..30 --direction wind=0..360",
    mooring12.table_of(
      "{found_time},temperature (assumed x 0.001),wind (assumed x 1)",
      120,
      row => {
        wind = if row == marker_row { ",wind missing (stored 0)" } else { "{winds[row]}," }
        "{decimal(degrees[row], 3)},{wind}"
      },
    ),
  )
}

test "a run of the lowest int16 is exported as missing, and not as 32.768" with scenarios {
  var rows = mooring12.records()
  for edit row in rows { row.status = 1 }
  for edit row in rows[40..46] {
    row.status = 0xc2
    row.temperature = -32_768
    row.note = "temperature missing (stored -32768)"
  }

  expect_export(mooring12.file(rows, is_big: true), wide_ranges, mooring12.table(rows))
}

test "a run of the logger's own marker at the end is exported as missing" with scenarios {
  var rows = mooring12.records()
  for edit row in rows[92..] {
    row.temperature = 30_000
    row.note = "temperature missing (stored 30000)"
  }

  options = "{clock_range} -m temperature=0..25 -m pressure=950..1050"
  expect_export(mooring12.file(rows), options, mooring12.table(rows))
}

test "a steady spell is exported as readings" with scenarios {
  var rows = mooring12.records()
  for edit row in rows[40..52] { row.temperature = 10_507 }
  expect_export(mooring12.file(rows), wide_ranges, mooring12.table(rows))
}

test "a real 10.00 degrees is a reading, though it jumps" with scenarios {
  var degrees = List.filled_by(
    100,
    row => 1600 + (50.0 * (F64(row) / 9.0).sin()).round().to_int_clamped(-50, 50),
  )
  degrees[40] = 1000
  checksums = made_up.noise(200).chunks(2).map(pair => 256 * Int(pair[0]) + pair[1])
  expect_export(
    mooring12.file_of([channel(degrees), channel(checksums)], is_big: true),
    "{clock_range} --measure temperature=5..30",
    mooring12.table_of("{found_time},temperature (assumed x 0.01),unknown 6-7", 100, row => {
      "{decimal(degrees[row], 2)},0x{checksums[row].hex(4)},"
    }),
  )
}

test "ten spikes don't turn a float32 of 4.001 into 32.776" with scenarios {
  var channels = made_up.sine_channels(2000)
  degrees = List.filled_by(2000, row => {
    if row % 200 == 100 { 25.0 + F64(row) / 1000.0 } else { 4.0 + 0.05 * (F64(row) / 50.0).sin() }
  })

  channels[1] = Channel { packing: :little_f32, values: degrees }
  with_file(made_up.records(channels), () => {
    table = run_command("buoy.bin {wide_ranges} --export 1").stdout
    expect table.lines()[1..].map(line => "{line.split(',').list()[2]}")
      == degrees.map(value => "{F32(value)}")
  })
}

test "two spikes don't lose a steady integer, and are exported as readings" with scenarios {
  (name, range, stored, is_big) = each(
    ("temperature", "-2..35", series.deep_temperatures, false),
    ("salinity", "10..40", series.salinities, true),
  )

  var rows = mooring12.records()
  for index, edit row in rows { row.temperature = stored[index] }
  expect_export(
    mooring12.file(rows, is_big),
    "{clock_range} --measure {name}={range} --measure pressure=950..1050",
    mooring12.table(rows).replace("temperature", name),
  )
}

test "10.309 isn't a reading in 10.49..30" with scenarios {
  expect_export(
    mooring12.file_of([channel(series.temperatures)]),
    "{clock_range} --measure temperature=10.49..30",
    mooring12.table_of("{found_time},temperature (assumed x 0.001)", 100, row => {
      stored = series.temperatures[row]
      if stored >= 10_490 {
        "{decimal(stored, 3)},"
      } else {
        ",temperature out of range (stored {stored})"
      }
    }),
  )
}

test "a float32 that's at an end of its range is a reading" with scenarios {
  acidity = List.filled_by(200, row => (8.0 + 0.3 * (F64(row) / 20.0).sin()).round_to(2))
  channels = made_up.sine_channels(200)[..1] + [Channel { packing: :little_f32, values: acidity }]
  with_file(made_up.records(channels), () => {
    expect run_command("buoy.bin -m ph=7.7..8.3").stdout.contains("200 in range, from 7.7 to 8.3.")
  })
}

test "what's exported is just what's in the range that was typed, to its last digit" (
  first: Hundredths,
  storage: Storage,
  is_negative: Bool,
) with scenarios {
  set_time_limit(120s)

  // It rises by 0.01 in each record, and the range leaves out the first three and the last three.
  stored = List.filled_by(100, row => if is_negative { row - first - 99 } else { first + row })
  values = stored.map(number => F64.from_decimal(number, -2))
  sensor = match storage {
    :int16 => channel(stored)
    :int32 => channel(stored, :little(4))
    :float32 => Channel { packing: :little_f32, values }
    :float64 => Channel { packing: :little_f64, values }
  }

  with_file(mooring12.file_of([sensor]), () => {
    options = "{clock_range} -m x={values[3]}..{values[96]}"
    table = run_command("buoy.bin {options} --export 1").stdout
    expect table.lines()[1..].map(line => line.split(',').list()[2].to_float())
      == List.filled_by(100, row => if 3 <= row <= 96 { some(values[row]) } else { none })
  })
}

test "a wind of 351 isn't exported as 95" with scenarios { expect_winds(series.gusty_winds, none) }

test "a wind of 0 is a reading between two 358s, and missing between 276 and 274" with scenarios {
  expect_winds(series.veering_winds, 33)
}
