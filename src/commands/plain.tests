// `--plain`.
import server/scenarios { CommandResult, read_file, run_command, write_file }
import ../main { clock_range, pinned_clock, refusal, with_file }
import ../mooring12 { decimal, given_time }
import ../series

// Exports mooring12's records with every field pinned, and the pressure under this name.
fn export_pressure_as(name: Str) -> Text {
  "buoy.bin {clock_range} --measure temperature=5..30 --measure='{name}=50..150' --header 32"
    + " --length 8 --pin='{name}=6,uint16le,0.1,-900' {pinned_clock}"
    + " --pin temperature=4,int16le,0.001 --export 1"
}

// What that command exports after each time.
fn pinned_cells(row: Size) -> Text {
  "{decimal(series.temperatures[row], 3)},{decimal(series.pressures[row] - 9000, 1)},"
}

test "a plain heading is the name alone, quoted only if it must be, printed or saved"
    with scenarios {
  (name, heading) = each(
    ("Air pressure, less 900", `"Air pressure, less 900"`),
    ("Air Pressure (hPa)", "Air Pressure (hPa)"),
    (`the "p"`, `"the ""p"""`),
    ("-p; °", "-p; °"),
  )
  with_file(mooring12.file(), () => {
    command = "{export_pressure_as(name)} --plain"
    table = mooring12.table_of("time,temperature,{heading}", 100, pinned_cells)
    expect run_command(command) == CommandResult { stdout: table }
    expect run_command("{command} --out table.csv") == CommandResult {}
    expect read_file("table.csv") == table
  })
}

test "a plain table's first notes state what was assumed, after their own, and not what was given"
    with scenarios {
  var rows = mooring12.records()
  rows[0].temperature = -9999
  with_file(mooring12.file(rows), () => {
    command = "buoy.bin {clock_range} -m temperature=5..30 -m pressure=950..1050 --header 32"
      + " --length 8 --pin temperature=4,int16le,0.001 --export 1"
    (full, plain) = (run_command(command), run_command("{command} --plain"))
    expect plain.exit_code == 0 and plain.stderr.is_empty()
    expect plain.stdout.lines()[2..] == full.stdout.lines()[2..]
    expect plain.stdout.lines()[..2].join("\n") == """
      record,time,temperature,pressure,notes
      1,2019-03-01T09:48:48Z,,1009.8,"temperature missing (stored -9999); time (assumed seconds since 1970-01-01, UTC); pressure (assumed x 0.1)"
      """
  })
}

test "--plain is in the help, and needs --export" with scenarios {
  with_file(mooring12.file(), () => {
    expect run_command("--help").stdout.contains("--plain")

    command = "buoy.bin {clock_range} -m temperature=5..30 --header 32 --length 8 {pinned_clock}"
      + " --pin temperature=4,int16le,0.001"
    expect run_command("{command} {each("", "--recipe 1", "--out table.csv")} --plain")
      == refusal("--plain needs --export (see --help)")
  })
}

test "a name that would head two plain columns is refused, and nothing is written" with scenarios {
  name = each("notes", "record")
  with_file(mooring12.file(), () => {
    command = export_pressure_as(name)
    write_file("old.csv", "last month's")
    expect run_command("{command} --plain {each("", "--out old.csv", "--out new.csv")}")
      == refusal("--plain would give two columns the heading {name}")
    expect read_file("old.csv") == "last month's" and read_file("new.csv") is none

    headings = "{given_time},temperature (given x 0.001),{name} (given x 0.1 - 900)"
    expect run_command(command)
      == CommandResult { stdout: mooring12.table_of(headings, 100, pinned_cells) }
  })
}

test "a name only clashes with a heading that's in the table, and exactly the same" with scenarios {
  with_file(mooring12.file(), () => {
    command = "buoy.bin {clock_range} --header 32 --length 8 {pinned_clock} --export 1 --plain"
    expect run_command("{command} -m unknown_6_7=5..30 --pin unknown_6_7=4,int16le,0.001")
      == refusal("--plain would give two columns the heading unknown_6_7")
    expect run_command("{command} -m notes=4000..4001").stdout
      .starts_with("record,time,unknown_4_7,notes\n")

    name = each("Notes", "unknown_6_7")
    expect run_command("{export_pressure_as(name)} --plain")
      == CommandResult { stdout: mooring12.table_of("time,temperature,{name}", 100, pinned_cells) }
  })
}
