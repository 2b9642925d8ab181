// The report: its ties, its evidence and its cautions.
import server/scenarios { CommandResult, run_command }
import ../made_up { Channel }
import ../main { clock_range, mooring, narrow_ranges, ranges, with_file }
import ../mooring12 { channel }
import ../series

const mooring_report: [u8] = embed "../golden/mooring.txt"
const gaps_report: [u8] = embed "../golden/gaps.txt"
const pins_report: [u8] = embed "../golden/pins.txt"

test "the report gives the layout, its evidence and sample rows" with scenarios {
  with_file(mooring(), () => {
    expect run_command("buoy.bin {ranges} -m salinity=32..38 --top 1")
      == CommandResult { stdout: mooring_report.utf8_lossy() }
  })
}

test "the report counts each kind of gap, and gives a trailer and what wasn't found"
    with scenarios {
  var rows = mooring12.records()
  for row in [1, 50, 51, 52] { rows[row].temperature = 32_639 }
  rows[2].pressure = 20_000
  rows[99].pressure = 0
  file = mooring12.file_of([
    channel(rows.map(row => row.temperature)),
    channel(rows.map(row => row.pressure)),
    channel(List.filled(100, 0x41), :little(1)),
  ])

  with_file(file + "END".bytes, () => {
    expect run_command("buoy.bin {narrow_ranges} --measure salinity=33..38 --top 1")
      == CommandResult { stdout: gaps_report.utf8_lossy() }
  })
}

test "the report scores pins that spike, are stuck or count" with scenarios {
  records = made_up.records([
    channel(series.deep_temperatures),
    channel(List.filled(100, 126), :little(1)),
    channel(List.filled_by(100, row => (91 + 3 * row + row / 60) % 128), :little(1)),
  ])

  with_file(mooring12.header() + records, () => {
    expect run_command(
      "buoy.bin --measure temperature=-2..35 --measure battery=10..15 --direction heading=0..360"
        + " --header 32 --length 4 --pin temperature=0,int16le,0.001 --pin battery=2,uint8,0.1"
        + " --pin heading=3,uint8,2.8125"
    ) == CommandResult { stdout: pins_report.utf8_lossy() }
  })
}

test "the evidence says that a direction wraps, and not that a measurement does" with scenarios {
  with_file(mooring12.file_of([channel(series.veering_winds)]), () => {
    report = run_command("buoy.bin {clock_range} --direction wind=0..360").stdout
    expect report.contains("It wraps, so its steps are taken the short way round.")
    expect report.contains("119 in range, from 0 to 359; 1 missing, marked 0.")

    straight = run_command("buoy.bin {clock_range} -m wind=0..360").stdout
    expect not straight.contains("wraps") and straight.contains("; 2 missing, marked 0.")
  })
}

test "a layout that explains little comes with a caution" with scenarios {
  with_file(mooring(), () => {
    report = run_command("buoy.bin -m pressure=950..1050 -m depth=4000..4001").stdout
    expect report.contains("treat it with caution") and report.contains("Not found: depth.")
  })
}

test "two layouts that fit equally are both shown, even with --top 1" with scenarios {
  water = Channel { packing: :big(2), values: made_up.drifting(100, 1400.0, 400.0, seed: 5) }
  with_file(
    made_up.records(
      made_up.mooring_channels(100)[..1]
        + [water, Channel { ..water, values: water.values.reversed() }]
    ),
    () => {
      report = run_command("buoy.bin -m water=5..30 --top 1").stdout
      expect report.starts_with("Layouts 1 and 2 fit about equally well.")
      expect report.contains("4-5    water") and report.contains("6-7    water")
    },
  )
}

test "ties that aren't shown are counted" with scenarios {
  chain = List.filled_by(12, seed => Channel {
    packing: :big(2),
    values: made_up.drifting(150, 1400.0, 400.0, seed),
  })

  with_file(made_up.records(made_up.mooring_channels(150)[..1] + chain), () => {
    report = run_command("buoy.bin -m water=5..30").stdout
    expect report.starts_with("Layouts 1 to 10 fit") and report.contains("So do at least 2 more")

    weak = run_command("buoy.bin -m water=5..30 -m depth=4000..4001").stdout
    expect weak.lines()[..3].join("\n") == """
      Layouts 1 to 10 fit about equally well. Narrower ranges may tell them apart.
      So do at least 2 more, which --top will show.
      Even the best has under half of the points, so treat it with caution.
      """
  })
}
