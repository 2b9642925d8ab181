// Which layout `--export N` gives, and what its table looks like.
import server/scenarios { CommandResult, read_file, run_command }
import ../made_up
import ../main { expect_export, mooring, ranges, with_file }

// Big-endian records of a clock and a float32 that's NaN once, and then 50 bytes of blank memory.
const uptime_file: [u8] = embed "../golden/uptime.bin"
const uptime_table: [u8] = embed "../golden/uptime.csv"

fn second_sample(layout: Str) -> List<Text> {
  (_, some(samples)) = layout.cut_text("Sample rows\n") else panic("there are no sample rows")
  samples.lines()[2].words().map(word => "{word}")
}

fn second_record(table: Str) -> List<Text> {
  table.lines()[2].split(',').map(cell => "{cell}").filter(cell => not cell.is_empty())
}

test "an exported table states its assumptions, and leaves out what isn't a reading"
    with scenarios {
  with_file(mooring(), () => {
    lines = run_command("buoy.bin {ranges} --export 1").stdout.lines().map(line => "{line}")
    expect lines.size == 101
    expect lines[..4].join("\n") == """
      record,"time (assumed seconds since 1970-01-01, UTC)",temperature (assumed x 0.01),pressure (assumed x 0.1),unknown 8-9,notes
      1,2019-03-01T00:00:00Z,11.50,1021.3,0xc013,
      2,2019-03-01T00:10:00Z,,1022.4,0x8c3a,temperature missing (stored -9999)
      3,2019-03-01T00:20:00Z,11.35,,0x667c,pressure out of range (stored 20000)
      """
  })
}

test "a clock that counts from power-on is exported as a number" with scenarios {
  options = "--clock uptime=60000..100000 --measure temperature=5..30"
  expect_export(uptime_file, options, uptime_table.utf8_lossy())
}

test "the layout that's exported is the one with that number in the report" with scenarios {
  with_file(mooring(), () => {
    command = "buoy.bin -c time=2018-01-01..2020-12-31 -m t=-2..35 -m p=950..1050"
    (_, second) = run_command(command).stdout.cut_text("Layout 2:")
    expect second is some(rest) and rest.contains("little-endian  x 0.001\n")

    expect run_command("{command} --export 2 --out table.csv") == CommandResult {}
    expect read_file("table.csv") is some(table)
      and table.contains("t (assumed x 0.001)")
      and table.contains(":00Z,1.150,1021.3,")
  })
}

test "tied guesses with two groupings each are numbered alike in the report and for export"
    with scenarios {
  set_time_limit(120s)

  // It's cut short just after a temperature, so the pressure could come first in a record.
  file = made_up.text_header(64) + made_up.records(made_up.mooring_channels(80)[..3])
  with_file(file[..file.size - 2], () => {
    command = "buoy.bin -c time=2018-01-01..2020-12-31 -m t=-2..35 -m p=950..1050"
    report = run_command("{command} --top 1").stdout
    expect report.starts_with("Layouts 1 to 4 fit about equally well.")

    samples = report.split_text("\nLayout ").list()[1..].map(second_sample)
    expect samples.size == 4 and Set.of(samples).size == 4
    for index, sample in samples {
      expect second_record(run_command("{command} --export {index + 1}").stdout) == sample
    }
  })
}
