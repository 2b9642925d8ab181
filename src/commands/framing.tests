// Which records are exported, and with which times, when the ends of the data mislead.
import server/scenarios { CommandResult, run_command }
import ../made_up
import ../main { expect_export, narrow_ranges, wide_ranges, with_file }
import ../mooring12 { channel, decimal, found_time, start_time }
import ../series

// 2,000 records of time, temperature and pressure, whose first 60 and last 60 clocks are unset.
const unset_ends: [u8] = embed "../golden/unset_ends.bin"

// mooring12's records, 257 seconds apart. The first comes 20 seconds after `start_time`.
fn slow_records() -> List<mooring12.Record> {
  var rows = mooring12.records()
  for index, edit row in rows { row.time = start_time + 20 + 257 * index }
  rows
}

// The same, but the first is a real record that was taken at `start_time`.
fn first_out_of_step() -> List<mooring12.Record> {
  var rows = slow_records()
  for edit row in rows { row.time -= 257 }
  rows[0].time = start_time
  rows
}

fn header_with(words: [Int]) -> List<u8> {
  mooring12.header() + made_up.records([channel(words, :little(4))])
}

test "a record at either end whose clock wasn't set is exported with no time" with scenarios {
  (first, count) = each((0, 3), (96, 4))
  var rows = mooring12.records()
  for index, edit row in rows[first..first + count] {
    row.time = 10 + index
    row.note = "time out of range (stored {row.time})"
  }

  expect_export(mooring12.file(rows), wide_ranges, mooring12.table(rows))
}

test "a record from before the range of dates is exported with no time" with scenarios {
  var rows = mooring12.records()
  for edit row in rows[..6] { row.note = "time out of range (stored {row.time})" }
  options = "-c time=2019-03-01T09:48:54Z..2019-03-31 -m temperature=-2..35 -m pressure=950..1050"
  expect_export(mooring12.file(rows, is_big: true), options, mooring12.table(rows))
}

test "unset clocks at both ends don't double the record length" with scenarios {
  set_time_limit(120s)

  rows = List.filled_by(2000, row => {
    record = unset_ends[32 + 8 * row..]
    time = Int(record.load_le32(0))
    mooring12.Record {
      time,
      temperature: record.load_le16(4),
      pressure: record.load_le16(6),
      note: if 60 <= row < 1940 { "" } else { "time out of range (stored {time})" },
    }
  })

  expect_export(unset_ends, narrow_ranges, mooring12.table(rows))
}

test "layout 2 of a file that's cut short has the grouping that its end points to" with scenarios {
  headings = "pressure (assumed x 0.1),{found_time},temperature (assumed x 0.001)"
  table = mooring12.any_table(headings, 100, row => {
    rest = "{mooring12.time_text(start_time + row)},{decimal(series.temperatures[row], 3)}"
    if row == 0 {
      ",{rest},pressure out of range (stored 8224)"
    } else {
      "{decimal(series.pressures[row - 1], 1)},{rest},"
    }
  })

  with_file(mooring12.file()[..830], () => {
    expect run_command("buoy.bin {narrow_ranges} --export 2") == CommandResult { stdout: table }
  })
}

test "a header's start time doesn't give each reading the time of the record before"
    with scenarios {
  rows = slow_records()
  records = made_up.records([
    channel(rows.map(row => row.temperature)),
    channel(rows.map(row => row.pressure)),
    channel(rows.map(row => row.time), :little(4)),
  ])

  headings = "temperature (assumed x 0.001),pressure (assumed x 0.1),{found_time}"
  table = mooring12.any_table(headings, 100, index => {
    row = rows[index]
    "{decimal(row.temperature, 3)},{decimal(row.pressure, 1)},{mooring12.time_text(row.time)},"
  })

  expect_export(header_with([start_time]) + records + [0x12, 0x7a, 0x33, 0x61], wide_ranges, table)
}

test "a header's start time and interval aren't a first row" with scenarios {
  rows = slow_records()
  file = header_with([start_time, 257]) + mooring12.file(rows)[32..]
  expect_export(file, wide_ranges, mooring12.table(rows))
}

test "a real first record is kept, though its time is out of step" with scenarios {
  rows = first_out_of_step()
  expect_export(mooring12.file(rows), wide_ranges, mooring12.table(rows))
}

test "layout 2 leaves a first record that's out of step in the header" with scenarios {
  rows = first_out_of_step()
  with_file(mooring12.file(rows), () => {
    expect run_command("buoy.bin {narrow_ranges} --export 2")
      == CommandResult { stdout: mooring12.table(rows[1..]) }
  })
}
