// `--length`, `--header`, `--trailer` and `--pin`.
import server/scenarios { CommandResult, run_command }
import ../made_up { Channel }
import ../main {
  clock_range, expect_export, mooring, pinned_clock, ranges, refusal, wide_ranges, with_file,
}
import ../mooring12 { channel, decimal, found_time, given_time }
import ../series

test "a given length is used, and the report says so" with scenarios {
  with_file(mooring(), () => {
    expect run_command("buoy.bin {ranges} --length 10").stdout
      .contains("Record length: given. 37.8%")
    expect run_command("buoy.bin {ranges} --length 9") == CommandResult {
      exit_code: 1,
      stdout: "Nothing fits.\nThe file doesn't hold 16 or more records of 9 bytes with a field that"
        + " clearly advances or drifts in one of your ranges.\n",
    }

    refused = run_command("buoy.bin {ranges} --length {each("1", "513", "ten")}")
    expect refused.exit_code == 2 and refused.stderr.contains("--length")
  })
}

test "every whole record after a given header is a row, unless it's set aside" with scenarios {
  with_file(mooring() + "END OF DATA".bytes, () => {
    command = "buoy.bin {ranges} --length 10"
    report = run_command("{command} --header 17").stdout
    expect report.contains("A header of 17 unknown bytes, then 103 records of 10 bytes, then 4")
    expect report.contains("Header: given.")
    expect run_command("{command} --header 37 --trailer 14 --export 1")
      == run_command("buoy.bin {ranges} --export 1")
    expect run_command("{command} --header {each(892, 5000)}") == CommandResult {
      exit_code: 1,
      stdout: "Nothing fits.\nThe header and the trailer leave fewer than 16 records.\n",
    }
  })
}

test "nothing fits if a trailer leaves one byte too few for 16 records" with scenarios {
  with_file(mooring12.file(), () => {
    expect run_command("buoy.bin {wide_ranges} --header 32 --length 8 --trailer 673")
      == CommandResult {
        exit_code: 1,
        stdout: "Nothing fits.\nThe header and the trailer leave fewer than 16 records.\n",
      }
  })
}

test "pins with offsets are exported, and the clock is searched for" with scenarios {
  var rows = mooring12.records()
  for edit row in rows { row.pressure = 1122 + (row.pressure - 10_098) }
  expect_export(
    mooring12.file_of([channel(series.temperatures), channel(rows.map(row => row.pressure))]),
    "{clock_range} --measure temperature=-2..11.248 --measure pressure=950..1050 --header 32 --length 8"
      + " --pin pressure=6,uint16le,0.1,900 --pin temperature=4,uint16le,0.001,-5",
    mooring12.table_of(
      "{found_time},temperature (given x 0.001 - 5),pressure (given x 0.1 + 900)",
      100,
      row => {
        (stored, pressure) = (rows[row].temperature, decimal(rows[row].pressure + 9000, 1))
        if stored <= 16_248 {
          "{decimal(stored - 5000, 3)},{pressure},"
        } else {
          ",{pressure},temperature out of range (stored {stored})"
        }
      },
    ),
  )
}

test "a clock of 16 bits and a temperature of 24 are read when they're pinned" with scenarios {
  var degrees = series.temperatures.map(stored => 10 * stored + 13_456)
  degrees[40] = -8_388_608
  channels = [
    Channel { packing: :big(2), values: made_up.ticking(100, 1280, 1) },
    channel(List.filled(100, 1), :big(1)),
    channel(degrees, :big(3)),
  ]

  headings = `"time (given hours since 2019-01-01, UTC)",temperature (given x 0.0001),unknown 2`
  rows = List.filled_by(100, row => {
    hours = row + 8
    when = "2019-02-{23 + hours / 24}T{(hours % 24).zero_pad(2)}:00:00Z"
    if row == 40 {
      "{when},,0x01,temperature missing (stored -8388608)"
    } else {
      "{when},{decimal(degrees[row], 4)},0x01,"
    }
  })

  with_file(mooring12.header() + made_up.records(channels) + List.filled(21, u8(0)), () => {
    options = "--pin time=0,uint16be,hours,2019-01-01 --pin temperature=3,int24be,0.0001"
    command = "buoy.bin {clock_range} -m temperature=-2..35 --header 32 --length 6 {options}"
    expect run_command("{command} --export 1")
      == CommandResult { stdout: mooring12.any_table(headings, 100, row => rows[row]) }
    expect run_command("{command} --export 1 --plain") == CommandResult {
      stdout: mooring12.any_table("time,temperature,unknown_2", 100, row => rows[row]),
    }
  })
}

test "a pinned heading passes north, and a depth has a negative scale" with scenarios {
  // It goes through the stored numbers 127 and 0, which are those of markers.
  headings = List.filled_by(100, row => (91 + 3 * row + row / 60) % 128)
  depths = series.temperatures.map(stored => stored / 50)
  channels = [
    channel(List.filled(100, 0x19), :big(6)),
    channel(headings, :little(1)),
    channel(depths),
  ]

  titles = "heading (given x 2.8125),depth (given x -0.05 + 20),unknown 0-5"
  table = mooring12.any_table(titles, 100, row => {
    "{decimal(28_125 * headings[row], 4)},{decimal(2000 - 5 * depths[row], 2)},0x000000000019,"
  })

  file = mooring12.header() + made_up.records(channels) + "END OF DATA, 100 RECORDS".bytes
  with_file(file, () => {
    expect headings.has(127) and headings.has(0)
    expect run_command(
      "buoy.bin --measure depth=0..10 --direction heading=0..360 --header 32 --length 9"
        + " --pin heading=6,uint8,2.8125 --pin depth=7,int16le,-0.05,20 --trailer 24 --export 1"
    ) == CommandResult { stdout: table }
  })
}

test "a pinned field is kept if it dies, is all markers or is stuck" with scenarios {
  degrees = List.filled_by(100, row => if row < 40 { series.temperatures[row] / 10 } else { 9999 })
  channels = [
    channel(degrees),
    channel(List.filled(100, 0)),
    channel(List.filled(100, 126), :little(1)),
  ]

  with_file(mooring12.file_of(channels), () => {
    command = "buoy.bin {clock_range} -m temperature=-2..35 -m salinity=0..40 -m battery=10..15"
      + " --header 32 --length 9 {pinned_clock} --pin temperature=4,int16le,0.01"
      + " --pin salinity=6,uint16le,0.001 --pin battery=8,uint8,0.1"
    headings = "temperature (given x 0.01),salinity (given x 0.001),battery (given x 0.1)"
    expect run_command("{command} --export 1") == CommandResult {
      stdout: mooring12.table_of("{given_time},{headings}", 100, row => if row < 40 {
        "{decimal(degrees[row], 2)},,12.6,salinity missing (stored 0)"
      } else {
        ",,12.6,temperature missing (stored 9999); salinity missing (stored 0)"
      }),
    }

    report = run_command(command).stdout
    expect report.starts_with("Layout 1 fits best.") and not report.contains("Layout 2")
    expect report.contains("8      battery      uint8                 given x 0.1\n")
    expect report.contains("battery (given x 0.1): 20 points. It doesn't clearly advance or drift.")
    expect report.contains("0 in range; 100 missing, marked 0.")
  })
}

test "one stray value doesn't revive a dead sensor" with scenarios {
  var degrees = List.filled(100, 0)
  degrees[70] = 12_345
  expect_export(
    mooring12.file_of([channel(degrees)]),
    "{clock_range} --measure temperature=-2..35 --header 32 --length 6 {pinned_clock}"
      + " --pin temperature=4,int16le,0.01",
    mooring12.table_of("{given_time},temperature (given x 0.01)", 100, row => if row == 70 {
      ",temperature out of range (stored 12345)"
    } else {
      ",temperature missing (stored 0)"
    }),
  )
}

test "no pin makes noise or text fit" with scenarios {
  text = "2019 03 01 13.400\n".repeat(20)
  with_file(each(made_up.noise(1632).map(byte => byte / 2), copy text.bytes), () => {
    outcome = run_command(
      "buoy.bin -m temperature=-2..35 --header 32 --length 8 --pin temperature=4,int16le,0.001"
        + " --export 1 {each("", "--plain")}"
    )
    expect outcome.exit_code == 1 and outcome.stdout.is_empty()
    expect outcome.stderr.starts_with("Nothing fits.")
  })
}

test "a pin's mistakes name the option" with scenarios {
  with_file(mooring12.file(), () => {
    command = "buoy.bin {clock_range} -m temperature=5..30 --length 8 {pinned_clock}"
    expect run_command("{command} --header 32 --pin temperature=3,int16le,0.001")
      == refusal("--pin temperature=3,int16le,0.001: it shares a byte with another pin")
    expect run_command(command) == refusal("{pinned_clock}: it needs --header")
  })
}

test "a pin that's often out of range is warned of, and exported anyway" with scenarios {
  cells = mooring12.records().map(row => {
    unknown = "0x{(row.pressure % 256).hex(2)}27"
    if row.temperature >= 12_000 {
      "{decimal(row.temperature, 3)},{unknown},"
    } else {
      ",{unknown},temperature out of range (stored {row.temperature})"
    }
  })

  (style, headings) = each(
    ("", "{given_time},temperature (given x 0.001),unknown 6-7"),
    ("--plain", "time,temperature,unknown_6_7"),
  )
  with_file(mooring12.file(), () => {
    command = "buoy.bin {clock_range} -m temperature=12..30 --header 32 --length 8 {pinned_clock}"
      + " --pin temperature=4,int16le,0.001 --export 1"
    expect run_command("{command} {style}") == CommandResult {
      stdout: mooring12.table_of(headings, 100, row => cells[row]),
      stderr: "temperature is out of range in 30 of 100 records\n",
    }
  })
}

test "the warning is for over a tenth of the records, and comes even if nothing fits"
    with scenarios {
  with_file(mooring12.file(), () => {
    command = "buoy.bin --header 32 --length 8 --pin time=0,int32le,seconds,1970-01-01 -c time="
    expect run_command("{command}2019-03-01T09:48:58Z..2019-03-31").stderr == ""
    expect run_command("{command}2019-03-01T09:48:59Z..2019-03-31").stderr
      == "time is out of range in 11 of 100 records\n"

    outcome = run_command("{command}2020-01-01..2020-12-31")
    expect outcome.exit_code == 1
      and outcome.stderr == "time is out of range in 100 of 100 records\n"
  })
}
