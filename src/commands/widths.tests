// Telling a number from some of its own bytes.
import server/scenarios { CommandResult, run_command }
import ../made_up { Channel }
import ../main { clock_range, expect_export, ranges, with_file }
import ../mooring12 { channel, decimal, found_time }
import ../series

const latitude_report: [u8] = embed "../golden/latitude.txt"

// Its temperature is an int32 of thousandths, which two bytes would hold but for this one value.
fn with_wide_value(row: Size, stored: F64) -> List<u8> {
  var channels = made_up.sine_channels(100)
  channels[1] = Channel { packing: :little(4), values: made_up.drifting(100, 15_000.0, 4000.0) }
  channels[1].values[row] = stored
  made_up.records(channels)
}

test "a 32-bit field is offered though only its last record needs the high bytes" with scenarios {
  with_file(with_wide_value(99, 80_000.0), () => {
    expect run_command("buoy.bin {ranges} --top 1").stdout.contains("4-7    temperature")
  })
}

test "a lone 999999 isn't exported as 16.959 degrees" with scenarios {
  row = each(50, 99)
  with_file(with_wide_value(row, 999_999.0), () => {
    expect run_command("buoy.bin {ranges} --export 1").stdout
      .lines()[row + 1]
      .ends_with("temperature missing (stored 999999)")
  })
}

test "a current of 155 isn't exported as -101" with scenarios {
  degrees = series.temperatures.map(stored => stored + 6656)
  (noise, currents) = (series.bytes_before_currents, series.currents)
  expect_export(
    mooring12.file_of([channel(degrees), channel(noise, :little(1)), channel(currents)]),
    "{clock_range} --measure temperature=16..30 --measure current=-300..300",
    mooring12.table_of(
      "{found_time},temperature (assumed x 0.001),current (assumed x 1),unknown 6",
      100,
      row => {
        "{decimal(degrees[row], 3)},{currents[row]},0x{noise[row].hex(2)},"
      },
    ),
  )
}

test "a mooring's true position is shown, though half of each number scores more" with scenarios {
  set_time_limit(120s)

  position = [(42.0, 0), (-168.0, 99)].map(((degrees, lag)) => Channel {
    packing: :little(4),
    values: List.filled_by(2000, row => (degrees + 0.01 * (F64(row + lag) / 50.0).sin()) * 1e5),
  })

  with_file(made_up.records(made_up.sine_channels(2000)[..1] + position), () => {
    command = "buoy.bin {clock_range} -m lat=-90..90 -m lon=-180..180"
    report = run_command(command).stdout
    expect report.starts_with("Layouts 1 to 10 fit about equally well.")

    shown = report.split_text("\nLayout ").list()[1..]
    at = shown.find_where(layout => {
      layout.contains("4-7    lat    int32 little-endian  x 0.00001\n")
        and layout.contains("8-11   lon    int32 little-endian  x 0.00001\n")
    }) else panic("the true layout isn't shown")

    expect shown[at].contains("for drifting as smoothly as a piece of it")
    expect run_command("{command} --export {at + 1}").stdout.lines()[1]
      == "1,2019-03-01T00:00:00Z,42.00000,-167.99083,"
  })
}

test "whole numbers follow the other ties, with the points of the last" with scenarios {
  values = List.filled_by(100, row => 4_200_000.0 + 55.0 * (F64(row) / 9.0).sin())
  with_file(mooring12.file_of([Channel { packing: :little(4), values }]), () => {
    expect run_command("buoy.bin {clock_range} --measure lat=-90..90 --top 1")
      == CommandResult { stdout: latitude_report.utf8_lossy() }
  })
}

test "a whole number doesn't displace the piece that fits best" with scenarios {
  rows = mooring12.records()
  expect_export(
    mooring12.file_of([
      channel(series.temperatures),
      channel(List.filled(100, 0x1177)),
      channel(rows.map(row => row.pressure)),
    ]),
    "{clock_range} --measure temperature=-2..35 --measure pressure=950..1050",
    mooring12.table_of(
      "{found_time},temperature (assumed x 0.001),pressure (assumed x 0.1),unknown 6-7",
      100,
      row => {
        "{decimal(rows[row].temperature, 3)},{decimal(rows[row].pressure, 1)},0x7711,"
      },
    ),
  )
}
