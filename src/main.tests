// These tests run the real main on a simulated machine.
import server/scenarios { CommandResult, read_file, read_file_bytes, run_command, write_file }
import ./made_up { Channel, Rotation }
import ./mooring12 { channel, decimal, found_time, given_time, start_time }
import ./series

const ranges = "-c time=2018-01-01..2020-12-31 -m temperature=5..30 -m pressure=950..1050"

// Its second temperature is a marker, and its third pressure is a spike.
fn mooring() -> List<u8> {
  var channels = made_up.mooring_channels(100)
  channels[1].values[1] = -9999.0
  channels[2].values[2] = 20_000.0
  made_up.text_header(37) + made_up.records(channels) + [1, 2, 3]
}

fn with_file(file: [u8], scene: fn()) {
  scenarios.run(main, autostart: false, () => {
    write_file("buoy.bin", file)
    scene()
  })
}

fn refusal(message: Str) -> CommandResult {
  CommandResult { exit_code: 2, stderr: "buoy: {message}\n" }
}

const mooring_report: [u8] = embed "golden/mooring.txt"

test "the report gives the layout, its evidence and sample rows" with scenarios {
  with_file(mooring(), () => {
    expect run_command("buoy.bin {ranges} -m salinity=32..38 --top 1")
      == CommandResult { stdout: mooring_report.utf8_lossy() }
  })
}

test "two layouts that fit equally are both shown, even with --top 1" with scenarios {
  water = Channel { packing: :big(2), values: made_up.drifting(100, 1400.0, 400.0, seed: 5) }
  with_file(
    made_up.records(
      made_up.mooring_channels(100)[..1]
        + [water, Channel { ..water, values: water.values.reversed() }]
    ),
    () => {
      report = run_command("buoy.bin -m water=5..30 --top 1").stdout
      expect report.starts_with("Layouts 1 and 2 fit about equally well.")
      expect report.contains("4-5    water") and report.contains("6-7    water")
    },
  )
}

test "ties that aren't shown are counted" with scenarios {
  chain = List.filled_by(12, seed => Channel {
    packing: :big(2),
    values: made_up.drifting(150, 1400.0, 400.0, seed),
  })

  with_file(made_up.records(made_up.mooring_channels(150)[..1] + chain), () => {
    report = run_command("buoy.bin -m water=5..30").stdout
    expect report.starts_with("Layouts 1 to 10 fit") and report.contains("So do at least 2 more")

    weak = run_command("buoy.bin -m water=5..30 -m depth=4000..4001").stdout
    expect weak.lines()[..3].join("\n") == """
      Layouts 1 to 10 fit about equally well. Narrower ranges may tell them apart.
      So do at least 2 more, which --top will show.
      Even the best has under half of the points, so treat it with caution.
      """
  })
}

test "nothing fits noise, an empty file or the wrong ranges" with scenarios {
  (file, reason) = each(
    (made_up.noise(3000), "It may be just noise."),
    (List<u8>(), "too short"),
    (mooring(), "no field in them"),
  )
  with_file(file, () => {
    outcome = run_command("buoy.bin -c time=2030-01-01..2030-02-01 -m depth=4000..4001")
    expect outcome.exit_code == 1 and outcome.stdout.starts_with("Nothing fits.\n")
    expect outcome.stdout.contains(reason)
  })
}

test "mistakes on the command line are named" with scenarios {
  with_file([], () => {
    expect run_command("x {ranges}") == refusal("\"x\": no such file or folder")
    expect run_command("buoy.bin")
      == refusal("say what the buoy measured, as in --measure temperature=-2..35")
    expect run_command("buoy.bin -m t=5") == refusal("--measure t=5: write it as NAME=LOW..HIGH")
    expect run_command("buoy.bin -c t=5") == refusal("--clock t=5: write it as NAME=LOW..HIGH")
    expect run_command("buoy.bin -c t=0..5 -m t=0..5") == refusal("t is named more than once")
  })
}

test "a wrong count of values from Python stops the search" with scenarios {
  with_file(mooring(), () => {
    fields.Struct.unpack.answer_next(:ok([1.0]))
    outcome = run_command("buoy.bin {ranges}")
    expect outcome.exit_code == 3 and outcome.stdout.is_empty()
    expect outcome.stderr.starts_with("buoy: Python's struct returned 1 values for")
  })
}

test "an exported table states its assumptions, and leaves out what isn't a reading"
    with scenarios {
  with_file(mooring(), () => {
    lines = run_command("buoy.bin {ranges} --export 1").stdout.lines().map(line => "{line}")
    expect lines.size == 101
    expect lines[..4].join("\n") == """
      record,"time (assumed seconds since 1970-01-01, UTC)",temperature (assumed x 0.01),pressure (assumed x 0.1),unknown 8-9,notes
      1,2019-03-01T00:00:00Z,11.50,1021.3,0xc013,
      2,2019-03-01T00:10:00Z,,1022.4,0x8c3a,temperature missing (stored -9999)
      3,2019-03-01T00:20:00Z,11.35,,0x667c,pressure out of range (stored 20000)
      """
  })
}

test "the layout that's exported is the one with that number in the report" with scenarios {
  with_file(mooring(), () => {
    command = "buoy.bin -c time=2018-01-01..2020-12-31 -m t=-2..35 -m p=950..1050"
    (_, second) = run_command(command).stdout.cut_text("Layout 2:")
    expect second is some(rest) and rest.contains("little-endian  x 0.001\n")

    expect run_command("{command} --export 2 --out table.csv") == CommandResult {}
    expect read_file("table.csv") is some(table)
      and table.contains("t (assumed x 0.001)")
      and table.contains(":00Z,1.150,1021.3,")
  })
}

fn second_sample(layout: Str) -> List<Text> {
  (_, some(samples)) = layout.cut_text("Sample rows\n") else panic("there are no sample rows")
  samples.lines()[2].words().map(word => "{word}")
}

fn second_record(table: Str) -> List<Text> {
  table.lines()[2].split(',').map(cell => "{cell}").filter(cell => not cell.is_empty())
}

test "tied guesses with two groupings each are numbered alike in the report and for export"
    with scenarios {
  set_time_limit(120s)

  // It's cut short just after a temperature, so the pressure could come first in a record.
  file = made_up.text_header(64) + made_up.records(made_up.mooring_channels(80)[..3])
  with_file(file[..file.size - 2], () => {
    command = "buoy.bin -c time=2018-01-01..2020-12-31 -m t=-2..35 -m p=950..1050"
    report = run_command("{command} --top 1").stdout
    expect report.starts_with("Layouts 1 to 4 fit about equally well.")

    samples = report.split_text("\nLayout ").list()[1..].map(second_sample)
    expect samples.size == 4 and Set.of(samples).size == 4
    for index, sample in samples {
      expect second_record(run_command("{command} --export {index + 1}").stdout) == sample
    }
  })
}

test "the buoy file is never overwritten" with scenarios {
  with_file(mooring(), () => {
    expect run_command("buoy.bin {ranges} --export 1 --out ./buoy.bin")
      == refusal("--out names the buoy file, which would be overwritten")
    expect read_file_bytes("buoy.bin") == mooring()
  })
}

test "no table is written for a layout that doesn't exist" with scenarios {
  with_file(mooring(), () => {
    expect run_command("buoy.bin -m p=950..1050 --export 9 -o table.csv").stderr
      .starts_with("buoy: there's no layout 9")
    expect run_command("buoy.bin -m p=950..1050 -o table.csv").stderr
      .contains("--out needs --export")

    nothing = run_command("buoy.bin -m depth=4000..4001 --export 1 -o table.csv")
    expect nothing.exit_code == 1 and nothing.stdout.is_empty()
    expect nothing.stderr.starts_with("Nothing fits.") and read_file("table.csv") is none
  })
}

test "a layout that explains little comes with a caution" with scenarios {
  with_file(mooring(), () => {
    report = run_command("buoy.bin -m pressure=950..1050 -m depth=4000..4001").stdout
    expect report.contains("treat it with caution") and report.contains("Not found: depth.")
  })
}

test "a record at either end whose clock wasn't set is exported with no time" with scenarios {
  (first, count) = each((0, 3), (96, 4))
  var rows = mooring12.records()
  for index, edit row in rows[first..first + count] {
    row.time = 10 + index
    row.note = "time out of range (stored {row.time})"
  }

  expect_export(mooring12.file(rows), wide_ranges, mooring12.table(rows))
}

test "a record from before the range of dates is exported with no time" with scenarios {
  var rows = mooring12.records()
  for edit row in rows[..6] { row.note = "time out of range (stored {row.time})" }
  options = "-c time=2019-03-01T09:48:54Z..2019-03-31 -m temperature=-2..35 -m pressure=950..1050"
  expect_export(mooring12.file(rows, is_big: true), options, mooring12.table(rows))
}

test "a run of the lowest int16 is exported as missing, and not as 32.768" with scenarios {
  var rows = mooring12.records()
  for edit row in rows { row.status = 1 }
  for edit row in rows[40..46] {
    row.status = 0xc2
    row.temperature = -32_768
    row.note = "temperature missing (stored -32768)"
  }

  expect_export(mooring12.file(rows, is_big: true), wide_ranges, mooring12.table(rows))
}

test "a run of the logger's own marker at the end is exported as missing" with scenarios {
  var rows = mooring12.records()
  for edit row in rows[92..] {
    row.temperature = 30_000
    row.note = "temperature missing (stored 30000)"
  }

  options = "{clock_range} -m temperature=0..25 -m pressure=950..1050"
  expect_export(mooring12.file(rows), options, mooring12.table(rows))
}

test "a steady spell is exported as readings" with scenarios {
  var rows = mooring12.records()
  for edit row in rows[40..52] { row.temperature = 10_507 }
  expect_export(mooring12.file(rows), wide_ranges, mooring12.table(rows))
}

// Its temperature is an int32 of thousandths, which two bytes would hold but for this one value.
fn with_wide_value(row: Size, stored: F64) -> List<u8> {
  var channels = made_up.sine_channels(100)
  channels[1] = Channel { packing: :little(4), values: made_up.drifting(100, 15_000.0, 4000.0) }
  channels[1].values[row] = stored
  made_up.records(channels)
}

test "a 32-bit field is offered though only its last record needs the high bytes" with scenarios {
  with_file(with_wide_value(99, 80_000.0), () => {
    expect run_command("buoy.bin {ranges} --top 1").stdout.contains("4-7    temperature")
  })
}

test "a lone 999999 isn't exported as 16.959 degrees" with scenarios {
  row = each(50, 99)
  with_file(with_wide_value(row, 999_999.0), () => {
    expect run_command("buoy.bin {ranges} --export 1").stdout
      .lines()[row + 1]
      .ends_with("temperature missing (stored 999999)")
  })
}

test "a float32 that's at an end of its range is a reading" with scenarios {
  acidity = List.filled_by(200, row => (8.0 + 0.3 * (F64(row) / 20.0).sin()).round_to(2))
  channels = made_up.sine_channels(200)[..1] + [Channel { packing: :little_f32, values: acidity }]
  with_file(made_up.records(channels), () => {
    expect run_command("buoy.bin -m ph=7.7..8.3").stdout.contains("200 in range, from 7.7 to 8.3.")
  })
}

const text_refusal = "Nothing fits.\nThe file is text, not binary records.\n"

test "a text file's digits don't pass for temperatures" with scenarios {
  var text = ""
  for row, record in mooring12.records() {
    text.add("2019 03 01 {(row / 6).zero_pad(2)} {row % 6}0")
    text.add(" {(F64(record.temperature) / 1000.0).to_fixed(3)}")
    text.add(" {(F64(record.pressure) / 10.0).to_fixed(1)}\r\n")
  }

  with_file(text, () => {
    expect run_command("buoy.bin --measure temperature=-2..35")
      == CommandResult { exit_code: 1, stdout: text_refusal }
    expect run_command("buoy.bin --measure temperature=-2..35 --export 1")
      == CommandResult { exit_code: 1, stderr: text_refusal }
  })
}

// Expects layout 1's table to be just this, with no warning.
fn expect_export(file: [u8], options: Str, table: Str) {
  with_file(file, () => {
    expect run_command("buoy.bin {options} --export 1") == CommandResult { stdout: table }
  })
}

test "a real 10.00 degrees is a reading, though it jumps" with scenarios {
  var degrees = List.filled_by(
    100,
    row => 1600 + (50.0 * (F64(row) / 9.0).sin()).round().to_int_clamped(-50, 50),
  )
  degrees[40] = 1000
  checksums = made_up.noise(200).chunks(2).map(pair => 256 * Int(pair[0]) + pair[1])
  expect_export(
    mooring12.file_of([channel(degrees), channel(checksums)], is_big: true),
    "{clock_range} --measure temperature=5..30",
    mooring12.table_of("{found_time},temperature (assumed x 0.01),unknown 6-7", 100, row => {
      "{decimal(degrees[row], 2)},0x{checksums[row].hex(4)},"
    }),
  )
}

test "10.309 isn't a reading in 10.49..30" with scenarios {
  expect_export(
    mooring12.file_of([channel(series.temperatures)]),
    "{clock_range} --measure temperature=10.49..30",
    mooring12.table_of("{found_time},temperature (assumed x 0.001)", 100, row => {
      stored = series.temperatures[row]
      if stored >= 10_490 {
        "{decimal(stored, 3)},"
      } else {
        ",temperature out of range (stored {stored})"
      }
    }),
  )
}

type Hundredths = Int where 1000 <= it <= 2000
type Storage = int16 | int32 | float32 | float64

test "what's exported is just what's in the range that was typed, to its last digit" (
  first: Hundredths,
  storage: Storage,
  is_negative: Bool,
) with scenarios {
  set_time_limit(120s)

  // It rises by 0.01 in each record, and the range leaves out the first three and the last three.
  stored = List.filled_by(100, row => if is_negative { row - first - 99 } else { first + row })
  values = stored.map(number => F64.from_decimal(number, -2))
  sensor = match storage {
    :int16 => channel(stored)
    :int32 => channel(stored, :little(4))
    :float32 => Channel { packing: :little_f32, values }
    :float64 => Channel { packing: :little_f64, values }
  }

  with_file(mooring12.file_of([sensor]), () => {
    options = "{clock_range} -m x={values[3]}..{values[96]}"
    table = run_command("buoy.bin {options} --export 1").stdout
    expect table.lines()[1..].map(line => line.split(',').list()[2].to_float())
      == List.filled_by(100, row => if 3 <= row <= 96 { some(values[row]) } else { none })
  })
}

test "a current of 155 isn't exported as -101" with scenarios {
  degrees = series.temperatures.map(stored => stored + 6656)
  (noise, currents) = (series.bytes_before_currents, series.currents)
  expect_export(
    mooring12.file_of([channel(degrees), channel(noise, :little(1)), channel(currents)]),
    "{clock_range} --measure temperature=16..30 --measure current=-300..300",
    mooring12.table_of(
      "{found_time},temperature (assumed x 0.001),current (assumed x 1),unknown 6",
      100,
      row => {
        "{decimal(degrees[row], 3)},{currents[row]},0x{noise[row].hex(2)},"
      },
    ),
  )
}

// 2,000 records of time, temperature and pressure, whose first 60 and last 60 clocks are unset.
const unset_ends: [u8] = embed "golden/unset_ends.bin"

test "unset clocks at both ends don't double the record length" with scenarios {
  set_time_limit(120s)

  rows = List.filled_by(2000, row => {
    record = unset_ends[32 + 8 * row..]
    time = Int(record.load_le32(0))
    mooring12.Record {
      time,
      temperature: record.load_le16(4),
      pressure: record.load_le16(6),
      note: if 60 <= row < 1940 { "" } else { "time out of range (stored {time})" },
    }
  })

  expect_export(unset_ends, narrow_ranges, mooring12.table(rows))
}

test "a direction's mistakes are named as a measurement's are" with scenarios {
  with_file(mooring12.header(), () => {
    expect run_command("buoy.bin --direction wind=360..0")
      == refusal("--direction wind=360..0: the range has to run from a lower value to a higher one")
    expect run_command("buoy.bin --direction wind=2019-01-01..2019-12-31").stderr
      .contains("two numbers, as in")
    expect run_command("buoy.bin {each("-m", "--direction")} w=0..5 --direction w=0..360")
      == refusal("w is named more than once")
  })
}

fn expect_winds(winds: [Int], marker_row: Size?) {
  degrees = series.temperatures + series.more_temperatures
  expect_export(
    mooring12.file_of([channel(degrees), channel(winds)]),
    "{clock_range} --measure temperature=5..30 --direction wind=0..360",
    mooring12.table_of(
      "{found_time},temperature (assumed x 0.001),wind (assumed x 1)",
      120,
      row => {
        wind = if row == marker_row { ",wind missing (stored 0)" } else { "{winds[row]}," }
        "{decimal(degrees[row], 3)},{wind}"
      },
    ),
  )
}

test "a wind of 351 isn't exported as 95" with scenarios { expect_winds(series.gusty_winds, none) }

test "a wind of 0 is a reading between two 358s, and missing between 276 and 274" with scenarios {
  expect_winds(series.veering_winds, 33)
}

test "the evidence says that a direction wraps, and not that a measurement does" with scenarios {
  with_file(mooring12.file_of([channel(series.veering_winds)]), () => {
    report = run_command("buoy.bin {clock_range} --direction wind=0..360").stdout
    expect report.contains("It wraps, so its steps are taken the short way round.")
    expect report.contains("119 in range, from 0 to 359; 1 missing, marked 0.")

    straight = run_command("buoy.bin {clock_range} -m wind=0..360").stdout
    expect not straight.contains("wraps") and straight.contains("; 2 missing, marked 0.")
  })
}

test "a given length is used, and the report says so" with scenarios {
  with_file(mooring(), () => {
    expect run_command("buoy.bin {ranges} --length 10").stdout
      .contains("Record length: given. 37.8%")
    expect run_command("buoy.bin {ranges} --length 9") == CommandResult {
      exit_code: 1,
      stdout: "Nothing fits.\nThe file doesn't hold 16 or more records of 9 bytes with a field that"
        + " clearly advances or drifts in one of your ranges.\n",
    }

    refused = run_command("buoy.bin {ranges} --length {each("1", "513", "ten")}")
    expect refused.exit_code == 2 and refused.stderr.contains("--length")
  })
}

test "every whole record after a given header is a row, unless it's set aside" with scenarios {
  with_file(mooring() + "END OF DATA".bytes, () => {
    command = "buoy.bin {ranges} --length 10"
    report = run_command("{command} --header 17").stdout
    expect report.contains("A header of 17 unknown bytes, then 103 records of 10 bytes, then 4")
    expect report.contains("Header: given.")
    expect run_command("{command} --header 37 --trailer 14 --export 1")
      == run_command("buoy.bin {ranges} --export 1")
    expect run_command("{command} --header {each(892, 5000)}") == CommandResult {
      exit_code: 1,
      stdout: "Nothing fits.\nThe header and the trailer leave fewer than 16 records.\n",
    }
  })
}

test "a header needs a length, and a trailer needs a header" with scenarios {
  with_file(mooring(), () => {
    command = "buoy.bin {ranges}"
    expect run_command("{command} --header 0") == refusal("--header needs --length")
    expect run_command("{command} --length 10 --trailer 0") == refusal("--trailer needs --header")

    option = each("--header", "--trailer")
    refused = run_command("{command} --length 10 --header 0 {option} {each("-1", "1.5", "x")}")
    expect refused.exit_code == 2 and refused.stderr.contains(option)
  })
}

const clock_range = "--clock time=2018-01-01..2021-12-31"
const pinned_clock = "--pin time=0,uint32le,seconds,1970-01-01"

test "pins with offsets are exported, and the clock is searched for" with scenarios {
  var rows = mooring12.records()
  for edit row in rows { row.pressure = 1122 + (row.pressure - 10_098) }
  expect_export(
    mooring12.file_of([channel(series.temperatures), channel(rows.map(row => row.pressure))]),
    "{clock_range} --measure temperature=-2..11.248 --measure pressure=950..1050 --header 32 --length 8"
      + " --pin pressure=6,uint16le,0.1,900 --pin temperature=4,uint16le,0.001,-5",
    mooring12.table_of(
      "{found_time},temperature (given x 0.001 - 5),pressure (given x 0.1 + 900)",
      100,
      row => {
        (stored, pressure) = (rows[row].temperature, decimal(rows[row].pressure + 9000, 1))
        if stored <= 16_248 {
          "{decimal(stored - 5000, 3)},{pressure},"
        } else {
          ",{pressure},temperature out of range (stored {stored})"
        }
      },
    ),
  )
}

test "a clock of 16 bits and a temperature of 24 are read when they're pinned" with scenarios {
  var degrees = series.temperatures.map(stored => 10 * stored + 13_456)
  degrees[40] = -8_388_608
  channels = [
    Channel { packing: :big(2), values: made_up.ticking(100, 1280, 1) },
    channel(List.filled(100, 1), :big(1)),
    channel(degrees, :big(3)),
  ]

  headings = `"time (given hours since 2019-01-01, UTC)",temperature (given x 0.0001),unknown 2`
  rows = List.filled_by(100, row => {
    hours = row + 8
    when = "2019-02-{23 + hours / 24}T{(hours % 24).zero_pad(2)}:00:00Z"
    if row == 40 {
      "{when},,0x01,temperature missing (stored -8388608)"
    } else {
      "{when},{decimal(degrees[row], 4)},0x01,"
    }
  })

  with_file(mooring12.header() + made_up.records(channels) + List.filled(21, u8(0)), () => {
    options = "--pin time=0,uint16be,hours,2019-01-01 --pin temperature=3,int24be,0.0001"
    command = "buoy.bin {clock_range} -m temperature=-2..35 --header 32 --length 6 {options}"
    expect run_command("{command} --export 1")
      == CommandResult { stdout: mooring12.any_table(headings, 100, row => rows[row]) }
    expect run_command("{command} --export 1 --plain") == CommandResult {
      stdout: mooring12.any_table("time,temperature,unknown_2", 100, row => rows[row]),
    }
  })
}

test "a pinned field is kept if it dies, is all markers or is stuck" with scenarios {
  degrees = List.filled_by(100, row => if row < 40 { series.temperatures[row] / 10 } else { 9999 })
  channels = [
    channel(degrees),
    channel(List.filled(100, 0)),
    channel(List.filled(100, 126), :little(1)),
  ]

  with_file(mooring12.file_of(channels), () => {
    command = "buoy.bin {clock_range} -m temperature=-2..35 -m salinity=0..40 -m battery=10..15"
      + " --header 32 --length 9 {pinned_clock} --pin temperature=4,int16le,0.01"
      + " --pin salinity=6,uint16le,0.001 --pin battery=8,uint8,0.1"
    headings = "temperature (given x 0.01),salinity (given x 0.001),battery (given x 0.1)"
    expect run_command("{command} --export 1") == CommandResult {
      stdout: mooring12.table_of("{given_time},{headings}", 100, row => if row < 40 {
        "{decimal(degrees[row], 2)},,12.6,salinity missing (stored 0)"
      } else {
        ",,12.6,temperature missing (stored 9999); salinity missing (stored 0)"
      }),
    }

    report = run_command(command).stdout
    expect report.starts_with("Layout 1 fits best.") and not report.contains("Layout 2")
    expect report.contains("8      battery      uint8                 given x 0.1\n")
    expect report.contains("battery (given x 0.1): 20 points. It doesn't clearly advance or drift.")
    expect report.contains("0 in range; 100 missing, marked 0.")
  })
}

test "a pinned heading passes north, and a depth has a negative scale" with scenarios {
  // It goes through the stored numbers 127 and 0, which are those of markers.
  headings = List.filled_by(100, row => (91 + 3 * row + row / 60) % 128)
  depths = series.temperatures.map(stored => stored / 50)
  channels = [
    channel(List.filled(100, 0x19), :big(6)),
    channel(headings, :little(1)),
    channel(depths),
  ]

  titles = "heading (given x 2.8125),depth (given x -0.05 + 20),unknown 0-5"
  table = mooring12.any_table(titles, 100, row => {
    "{decimal(28_125 * headings[row], 4)},{decimal(2000 - 5 * depths[row], 2)},0x000000000019,"
  })

  file = mooring12.header() + made_up.records(channels) + "END OF DATA, 100 RECORDS".bytes
  with_file(file, () => {
    expect headings.has(127) and headings.has(0)
    expect run_command(
      "buoy.bin --measure depth=0..10 --direction heading=0..360 --header 32 --length 9"
        + " --pin heading=6,uint8,2.8125 --pin depth=7,int16le,-0.05,20 --trailer 24 --export 1"
    ) == CommandResult { stdout: table }
  })
}

test "no pin makes noise or text fit" with scenarios {
  text = "2019 03 01 13.400\n".repeat(20)
  with_file(each(made_up.noise(1632).map(byte => byte / 2), copy text.bytes), () => {
    outcome = run_command(
      "buoy.bin -m temperature=-2..35 --header 32 --length 8 --pin temperature=4,int16le,0.001"
        + " --export 1 {each("", "--plain")}"
    )
    expect outcome.exit_code == 1 and outcome.stdout.is_empty()
    expect outcome.stderr.starts_with("Nothing fits.")
  })
}

test "a pin's mistakes name the option" with scenarios {
  with_file(mooring12.file(), () => {
    command = "buoy.bin {clock_range} -m temperature=5..30 --length 8 {pinned_clock}"
    expect run_command("{command} --header 32 --pin temperature=3,int16le,0.001")
      == refusal("--pin temperature=3,int16le,0.001: it shares a byte with another pin")
    expect run_command(command) == refusal("{pinned_clock}: it needs --header")
  })
}

test "a pin that's often out of range is warned of, and exported anyway" with scenarios {
  cells = mooring12.records().map(row => {
    unknown = "0x{(row.pressure % 256).hex(2)}27"
    if row.temperature >= 12_000 {
      "{decimal(row.temperature, 3)},{unknown},"
    } else {
      ",{unknown},temperature out of range (stored {row.temperature})"
    }
  })

  (style, headings) = each(
    ("", "{given_time},temperature (given x 0.001),unknown 6-7"),
    ("--plain", "time,temperature,unknown_6_7"),
  )
  with_file(mooring12.file(), () => {
    command = "buoy.bin {clock_range} -m temperature=12..30 --header 32 --length 8 {pinned_clock}"
      + " --pin temperature=4,int16le,0.001 --export 1"
    expect run_command("{command} {style}") == CommandResult {
      stdout: mooring12.table_of(headings, 100, row => cells[row]),
      stderr: "temperature is out of range in 30 of 100 records\n",
    }
  })
}

test "the warning is for over a tenth of the records, and comes even if nothing fits"
    with scenarios {
  with_file(mooring12.file(), () => {
    command = "buoy.bin --header 32 --length 8 --pin time=0,int32le,seconds,1970-01-01 -c time="
    expect run_command("{command}2019-03-01T09:48:58Z..2019-03-31").stderr == ""
    expect run_command("{command}2019-03-01T09:48:59Z..2019-03-31").stderr
      == "time is out of range in 11 of 100 records\n"

    outcome = run_command("{command}2020-01-01..2020-12-31")
    expect outcome.exit_code == 1
      and outcome.stderr == "time is out of range in 100 of 100 records\n"
  })
}

test "a recipe pins each field in byte order, and reads the layout's numbers" with scenarios {
  with_file(mooring12.file(), () => {
    command = "buoy.bin {clock_range} -m 'air pressure=950..1050' -m temperature=5..30"
    recipe = "--header 32 --length 8 --pin time=0,int32le,seconds,1970-01-01"
      + " --pin temperature=4,int16le,0.001 --pin 'air pressure=6,int16le,0.1'"
    expect run_command("{command} --recipe 1") == CommandResult { stdout: "{recipe}\n" }
    expect run_command("{command} {recipe} --export 1").stdout
      == run_command("{command} --export 1").stdout.replace("assumed", "given")
  })
}

test "a recipe keeps my trailer and my pins as I typed them, and quotes for the shell"
    with scenarios {
  with_file(mooring12.file() + "END".bytes, () => {
    (name, pin) = each(
      ("t_2", "t_2=4,uint16le,0.0010,-5"),
      ("t-2", "'t-2=4,uint16le,0.0010,-5'"),
      ("°C", "'°C=4,uint16le,0.0010,-5'"),
      (`"Jo's t"`, `'Jo'\''s t=4,uint16le,0.0010,-5'`),
    )
    given = "--header 32 --length 8 --trailer 3"
    expect run_command("buoy.bin -m {name}=0..30 {clock_range} {given} --pin {pin} --recipe 1")
      == CommandResult { stdout: "{given} --pin time=0,int32le,seconds,1970-01-01 --pin {pin}\n" }
  })
}

test "no recipe is printed with a table, or for a layout that doesn't exist" with scenarios {
  with_file(mooring(), () => {
    both = run_command("buoy.bin {ranges} --recipe 1 --export 1")
    expect both.exit_code == 2 and both.stderr.contains("--recipe can't be used with --export")

    missing = run_command("buoy.bin -m p=950..1050 --recipe {each(0, 9)}")
    expect missing.exit_code == 2
      and missing.stdout.is_empty()
      and missing.stderr.contains("--recipe")
    expect run_command("buoy.bin -m depth=4000..4001 --recipe 1")
      == run_command("buoy.bin -m depth=4000..4001 --export 1")
  })
}

test "a recipe can be used though a name starts with a dash" with scenarios {
  with_file(mooring(), () => {
    command = "buoy.bin --measure=-p=950..1050"
    recipe = run_command("{command} --recipe 1").stdout
    expect run_command("{command} {recipe.trim_end()} --recipe 1")
      == CommandResult { stdout: recipe }
  })
}

// Exports mooring12's records with every field pinned, and the pressure under this name.
fn export_pressure_as(name: Str) -> Text {
  "buoy.bin {clock_range} --measure temperature=5..30 --measure='{name}=50..150' --header 32"
    + " --length 8 --pin='{name}=6,uint16le,0.1,-900' {pinned_clock}"
    + " --pin temperature=4,int16le,0.001 --export 1"
}

// What that command exports after each time.
fn pinned_cells(row: Size) -> Text {
  "{decimal(series.temperatures[row], 3)},{decimal(series.pressures[row] - 9000, 1)},"
}

test "a plain heading is the name alone, quoted only if it must be, printed or saved"
    with scenarios {
  (name, heading) = each(
    ("Air pressure, less 900", `"Air pressure, less 900"`),
    ("Air Pressure (hPa)", "Air Pressure (hPa)"),
    (`the "p"`, `"the ""p"""`),
    ("-p; °", "-p; °"),
  )
  with_file(mooring12.file(), () => {
    command = "{export_pressure_as(name)} --plain"
    table = mooring12.table_of("time,temperature,{heading}", 100, pinned_cells)
    expect run_command(command) == CommandResult { stdout: table }
    expect run_command("{command} --out table.csv") == CommandResult {}
    expect read_file("table.csv") == table
  })
}

test "a plain table's first notes state what was assumed, after their own, and not what was given"
    with scenarios {
  var rows = mooring12.records()
  rows[0].temperature = -9999
  with_file(mooring12.file(rows), () => {
    command = "buoy.bin {clock_range} -m temperature=5..30 -m pressure=950..1050 --header 32"
      + " --length 8 --pin temperature=4,int16le,0.001 --export 1"
    (full, plain) = (run_command(command), run_command("{command} --plain"))
    expect plain.exit_code == 0 and plain.stderr.is_empty()
    expect plain.stdout.lines()[2..] == full.stdout.lines()[2..]
    expect plain.stdout.lines()[..2].join("\n") == """
      record,time,temperature,pressure,notes
      1,2019-03-01T09:48:48Z,,1009.8,"temperature missing (stored -9999); time (assumed seconds since 1970-01-01, UTC); pressure (assumed x 0.1)"
      """
  })
}

test "--plain is in the help, and needs --export" with scenarios {
  with_file(mooring12.file(), () => {
    expect run_command("--help").stdout.contains("--plain")

    command = "buoy.bin {clock_range} -m temperature=5..30 --header 32 --length 8 {pinned_clock}"
      + " --pin temperature=4,int16le,0.001"
    expect run_command("{command} {each("", "--recipe 1", "--out table.csv")} --plain")
      == refusal("--plain needs --export (see --help)")
  })
}

test "a name that would head two plain columns is refused, and nothing is written" with scenarios {
  name = each("notes", "record")
  with_file(mooring12.file(), () => {
    command = export_pressure_as(name)
    write_file("old.csv", "last month's")
    expect run_command("{command} --plain {each("", "--out old.csv", "--out new.csv")}")
      == refusal("--plain would give two columns the heading {name}")
    expect read_file("old.csv") == "last month's" and read_file("new.csv") is none

    headings = "{given_time},temperature (given x 0.001),{name} (given x 0.1 - 900)"
    expect run_command(command)
      == CommandResult { stdout: mooring12.table_of(headings, 100, pinned_cells) }
  })
}

test "a name only clashes with a heading that's in the table, and exactly the same" with scenarios {
  with_file(mooring12.file(), () => {
    command = "buoy.bin {clock_range} --header 32 --length 8 {pinned_clock} --export 1 --plain"
    expect run_command("{command} -m unknown_6_7=5..30 --pin unknown_6_7=4,int16le,0.001")
      == refusal("--plain would give two columns the heading unknown_6_7")
    expect run_command("{command} -m notes=4000..4001").stdout
      .starts_with("record,time,unknown_4_7,notes\n")

    name = each("Notes", "unknown_6_7")
    expect run_command("{export_pressure_as(name)} --plain")
      == CommandResult { stdout: mooring12.table_of("time,temperature,{name}", 100, pinned_cells) }
  })
}

test "one stray value doesn't revive a dead sensor" with scenarios {
  var degrees = List.filled(100, 0)
  degrees[70] = 12_345
  expect_export(
    mooring12.file_of([channel(degrees)]),
    "{clock_range} --measure temperature=-2..35 --header 32 --length 6 {pinned_clock}"
      + " --pin temperature=4,int16le,0.01",
    mooring12.table_of("{given_time},temperature (given x 0.01)", 100, row => if row == 70 {
      ",temperature out of range (stored 12345)"
    } else {
      ",temperature missing (stored 0)"
    }),
  )
}

// A month of temperatures in ten-thousandths of a degree, from about 1.3 to 3.1 above `warmth`.
fn month(width: Int, warmth: Int = 0) -> List<Channel> {
  [
    channel(series.temperatures.map(stored => 3 * stored - 18_000 + warmth), :little(width)),
    channel(series.pressures),
  ]
}

test "a cold month's recipe warns that its temperature may be wider" with scenarios {
  with_file(mooring12.file_of(month(4)), () => {
    outcome = run_command(
      "buoy.bin {clock_range} --measure temperature=1..8 --measure pressure=950..1050 --recipe 1"
    )
    expect outcome.exit_code == 0
    expect outcome.stdout
      == "--header 32 --length 10 --pin time=0,int32le,seconds,1970-01-01"
        + " --pin temperature=4,int16le,0.0001 --pin pressure=8,int16le,0.1\n"
    expect outcome.stderr.contains("temperature") and outcome.stderr.contains("int32le")
  })
}

type StoredWidth = Int where 3 <= it <= 4
type Warmth = Int where 0 <= it <= 34_000  // The month stays under 6.5536 degrees.

test "a recipe reads a warmer month rightly, or else it warned of the true format" (
  width: StoredWidth,
  is_big: Bool,
  warmth: Warmth,
  rotation: Rotation,
  is_header_given: Bool,
) with scenarios {
  set_time_limit(120s)

  // The temperature may be first in the record, last or in the middle.
  months = [Int(warmth), 48_000].map(each => [made_up.clock(100)] + month(width, each))
  files = months.map(channels => made_up.records(made_up.rotated(channels, rotation), is_big))
  with_file(files[0], () => {
    options = "{clock_range} -m temperature=1..8 -m pressure=950..1050"
    given = if is_header_given { "--header 0 --length {6 + width}" } else { "" }
    recipe = run_command("buoy.bin {options} {given} --recipe 1")
    expect recipe.exit_code == 0

    write_file("august.bin", files[1])
    table = run_command("august.bin {options} {recipe.stdout.trim_end()} --export 1").stdout
    is_right = months[1][1].values.all(stored => table.contains(",{(stored / 1e4).to_fixed(4)},"))
    format = "int{8 * width}{if is_big { "be" } else { "le" }} at byte {[4, 0, 6][rotation]}"
    expect is_right or (recipe.stderr.starts_with("temperature") and recipe.stderr.contains(format))
  })
}

// mooring12's records, 257 seconds apart. The first comes 20 seconds after `start_time`.
fn slow_records() -> List<mooring12.Record> {
  var rows = mooring12.records()
  for index, edit row in rows { row.time = start_time + 20 + 257 * index }
  rows
}

const wide_ranges = "{clock_range} --measure temperature=-2..35 --measure pressure=950..1050"

// The same, but the first is a real record that was taken at `start_time`.
fn first_out_of_step() -> List<mooring12.Record> {
  var rows = slow_records()
  for edit row in rows { row.time -= 257 }
  rows[0].time = start_time
  rows
}

fn header_with(words: [Int]) -> List<u8> {
  mooring12.header() + made_up.records([channel(words, :little(4))])
}

test "a header's start time doesn't give each reading the time of the record before"
    with scenarios {
  rows = slow_records()
  records = made_up.records([
    channel(rows.map(row => row.temperature)),
    channel(rows.map(row => row.pressure)),
    channel(rows.map(row => row.time), :little(4)),
  ])

  headings = "temperature (assumed x 0.001),pressure (assumed x 0.1),{found_time}"
  table = mooring12.any_table(headings, 100, index => {
    row = rows[index]
    "{decimal(row.temperature, 3)},{decimal(row.pressure, 1)},{mooring12.time_text(row.time)},"
  })

  expect_export(header_with([start_time]) + records + [0x12, 0x7a, 0x33, 0x61], wide_ranges, table)
}

test "a header's start time and interval aren't a first row" with scenarios {
  rows = slow_records()
  file = header_with([start_time, 257]) + mooring12.file(rows)[32..]
  expect_export(file, wide_ranges, mooring12.table(rows))
}

test "a real first record is kept, though its time is out of step" with scenarios {
  rows = first_out_of_step()
  expect_export(mooring12.file(rows), wide_ranges, mooring12.table(rows))
}

test "two spikes don't lose a steady integer, and are exported as readings" with scenarios {
  (name, range, stored, is_big) = each(
    ("temperature", "-2..35", series.deep_temperatures, false),
    ("salinity", "10..40", series.salinities, true),
  )

  var rows = mooring12.records()
  for index, edit row in rows { row.temperature = stored[index] }
  expect_export(
    mooring12.file(rows, is_big),
    "{clock_range} --measure {name}={range} --measure pressure=950..1050",
    mooring12.table(rows).replace("temperature", name),
  )
}

test "ten spikes don't turn a float32 of 4.001 into 32.776" with scenarios {
  var channels = made_up.sine_channels(2000)
  degrees = List.filled_by(2000, row => {
    if row % 200 == 100 { 25.0 + F64(row) / 1000.0 } else { 4.0 + 0.05 * (F64(row) / 50.0).sin() }
  })

  channels[1] = Channel { packing: :little_f32, values: degrees }
  with_file(made_up.records(channels), () => {
    table = run_command("buoy.bin {wide_ranges} --export 1").stdout
    expect table.lines()[1..].map(line => "{line.split(',').list()[2]}")
      == degrees.map(value => "{F32(value)}")
  })
}

test "a mooring's true position is shown, though half of each number scores more" with scenarios {
  set_time_limit(120s)

  position = [(42.0, 0), (-168.0, 99)].map(((degrees, lag)) => Channel {
    packing: :little(4),
    values: List.filled_by(2000, row => (degrees + 0.01 * (F64(row + lag) / 50.0).sin()) * 1e5),
  })

  with_file(made_up.records(made_up.sine_channels(2000)[..1] + position), () => {
    command = "buoy.bin {clock_range} -m lat=-90..90 -m lon=-180..180"
    report = run_command(command).stdout
    expect report.starts_with("Layouts 1 to 10 fit about equally well.")

    shown = report.split_text("\nLayout ").list()[1..]
    at = shown.find_where(layout => {
      layout.contains("4-7    lat    int32 little-endian  x 0.00001\n")
        and layout.contains("8-11   lon    int32 little-endian  x 0.00001\n")
    }) else panic("the true layout isn't shown")

    expect shown[at].contains("for drifting as smoothly as a piece of it")
    expect run_command("{command} --export {at + 1}").stdout.lines()[1]
      == "1,2019-03-01T00:00:00Z,42.00000,-167.99083,"
  })
}

test "a whole number doesn't displace the piece that fits best" with scenarios {
  rows = mooring12.records()
  expect_export(
    mooring12.file_of([
      channel(series.temperatures),
      channel(List.filled(100, 0x1177)),
      channel(rows.map(row => row.pressure)),
    ]),
    "{clock_range} --measure temperature=-2..35 --measure pressure=950..1050",
    mooring12.table_of(
      "{found_time},temperature (assumed x 0.001),pressure (assumed x 0.1),unknown 6-7",
      100,
      row => {
        "{decimal(rows[row].temperature, 3)},{decimal(rows[row].pressure, 1)},0x7711,"
      },
    ),
  )
}

const narrow_ranges = "{clock_range} --measure temperature=5..30 --measure pressure=950..1050"
const gaps_report: [u8] = embed "golden/gaps.txt"
const latitude_report: [u8] = embed "golden/latitude.txt"
const pins_report: [u8] = embed "golden/pins.txt"

test "the report counts each kind of gap, and gives a trailer and what wasn't found"
    with scenarios {
  var rows = mooring12.records()
  for row in [1, 50, 51, 52] { rows[row].temperature = 32_639 }
  rows[2].pressure = 20_000
  rows[99].pressure = 0
  file = mooring12.file_of([
    channel(rows.map(row => row.temperature)),
    channel(rows.map(row => row.pressure)),
    channel(List.filled(100, 0x41), :little(1)),
  ])

  with_file(file + "END".bytes, () => {
    expect run_command("buoy.bin {narrow_ranges} --measure salinity=33..38 --top 1")
      == CommandResult { stdout: gaps_report.utf8_lossy() }
  })
}

test "whole numbers follow the other ties, with the points of the last" with scenarios {
  values = List.filled_by(100, row => 4_200_000.0 + 55.0 * (F64(row) / 9.0).sin())
  with_file(mooring12.file_of([Channel { packing: :little(4), values }]), () => {
    expect run_command("buoy.bin {clock_range} --measure lat=-90..90 --top 1")
      == CommandResult { stdout: latitude_report.utf8_lossy() }
  })
}

test "the report scores pins that spike, are stuck or count" with scenarios {
  records = made_up.records([
    channel(series.deep_temperatures),
    channel(List.filled(100, 126), :little(1)),
    channel(List.filled_by(100, row => (91 + 3 * row + row / 60) % 128), :little(1)),
  ])

  with_file(mooring12.header() + records, () => {
    expect run_command(
      "buoy.bin --measure temperature=-2..35 --measure battery=10..15 --direction heading=0..360"
        + " --header 32 --length 4 --pin temperature=0,int16le,0.001 --pin battery=2,uint8,0.1"
        + " --pin heading=3,uint8,2.8125"
    ) == CommandResult { stdout: pins_report.utf8_lossy() }
  })
}

test "layout 2 leaves a first record that's out of step in the header" with scenarios {
  rows = first_out_of_step()
  with_file(mooring12.file(rows), () => {
    expect run_command("buoy.bin {narrow_ranges} --export 2")
      == CommandResult { stdout: mooring12.table(rows[1..]) }
  })
}

test "layout 2 of a file that's cut short has the grouping that its end points to" with scenarios {
  headings = "pressure (assumed x 0.1),{found_time},temperature (assumed x 0.001)"
  table = mooring12.any_table(headings, 100, row => {
    rest = "{mooring12.time_text(start_time + row)},{decimal(series.temperatures[row], 3)}"
    if row == 0 {
      ",{rest},pressure out of range (stored 8224)"
    } else {
      "{decimal(series.pressures[row - 1], 1)},{rest},"
    }
  })

  with_file(mooring12.file()[..830], () => {
    expect run_command("buoy.bin {narrow_ranges} --export 2") == CommandResult { stdout: table }
  })
}

// Big-endian records of a clock and a float32 that's NaN once, and then 50 bytes of blank memory.
const uptime_file: [u8] = embed "golden/uptime.bin"
const uptime_table: [u8] = embed "golden/uptime.csv"

test "a clock that counts from power-on is exported as a number" with scenarios {
  options = "--clock uptime=60000..100000 --measure temperature=5..30"
  expect_export(uptime_file, options, uptime_table.utf8_lossy())
}

test "a recipe is printed though it would read a trailer, and names the option to add"
    with scenarios {
  file = mooring12.file() + "END OF DATA, 100 RECORDS, STATUS OK".bytes
  with_file(file, () => {
    expect run_command("buoy.bin {narrow_ranges} --recipe 1") == CommandResult {
      stdout: "--header 32 --length 8 --pin time=0,int32le,seconds,1970-01-01"
        + " --pin temperature=4,int16le,0.001 --pin pressure=6,int16le,0.1\n",
      stderr: "The recipe reads 104 records from this file, and the layout 100."
        + " Add --trailer 35 to leave out the rest.\n",
    }
  })
}

test "nothing fits if a trailer leaves one byte too few for 16 records" with scenarios {
  with_file(mooring12.file(), () => {
    expect run_command("buoy.bin {wide_ranges} --header 32 --length 8 --trailer 673")
      == CommandResult {
        exit_code: 1,
        stdout: "Nothing fits.\nThe header and the trailer leave fewer than 16 records.\n",
      }
  })
}
