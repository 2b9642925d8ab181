// `--recipe` and its warnings.
import server/scenarios { CommandResult, run_command, write_file }
import ../made_up { Channel, Rotation }
import ../main { clock_range, mooring, narrow_ranges, ranges, with_file }
import ../mooring12 { channel }
import ../series

type StoredWidth = Int where 3 <= it <= 4
type Warmth = Int where 0 <= it <= 34_000  // The month stays under 6.5536 degrees.

// A month of temperatures in ten-thousandths of a degree, from about 1.3 to 3.1 above `warmth`.
fn month(width: Int, warmth: Int = 0) -> List<Channel> {
  [
    channel(series.temperatures.map(stored => 3 * stored - 18_000 + warmth), :little(width)),
    channel(series.pressures),
  ]
}

test "a recipe pins each field in byte order, and reads the layout's numbers" with scenarios {
  with_file(mooring12.file(), () => {
    command = "buoy.bin {clock_range} -m 'air pressure=950..1050' -m temperature=5..30"
    recipe = "--header 32 --length 8 --pin time=0,int32le,seconds,1970-01-01"
      + " --pin temperature=4,int16le,0.001 --pin 'air pressure=6,int16le,0.1'"
    expect run_command("{command} --recipe 1") == CommandResult { stdout: "{recipe}\n" }
    expect run_command("{command} {recipe} --export 1").stdout
      == run_command("{command} --export 1").stdout.replace("assumed", "given")
  })
}

test "a recipe keeps my trailer and my pins as I typed them, and quotes for the shell"
    with scenarios {
  with_file(mooring12.file() + "END".bytes, () => {
    (name, pin) = each(
      ("t_2", "t_2=4,uint16le,0.0010,-5"),
      ("t-2", "'t-2=4,uint16le,0.0010,-5'"),
      ("°C", "'°C=4,uint16le,0.0010,-5'"),
      (`"Jo's t"`, `'Jo'\''s t=4,uint16le,0.0010,-5'`),
    )
    given = "--header 32 --length 8 --trailer 3"
    expect run_command("buoy.bin -m {name}=0..30 {clock_range} {given} --pin {pin} --recipe 1")
      == CommandResult { stdout: "{given} --pin time=0,int32le,seconds,1970-01-01 --pin {pin}\n" }
  })
}

test "a recipe can be used though a name starts with a dash" with scenarios {
  with_file(mooring(), () => {
    command = "buoy.bin --measure=-p=950..1050"
    recipe = run_command("{command} --recipe 1").stdout
    expect run_command("{command} {recipe.trim_end()} --recipe 1")
      == CommandResult { stdout: recipe }
  })
}

test "no recipe is printed with a table, or for a layout that doesn't exist" with scenarios {
  with_file(mooring(), () => {
    both = run_command("buoy.bin {ranges} --recipe 1 --export 1")
    expect both.exit_code == 2 and both.stderr.contains("--recipe can't be used with --export")

    missing = run_command("buoy.bin -m p=950..1050 --recipe {each(0, 9)}")
    expect missing.exit_code == 2
      and missing.stdout.is_empty()
      and missing.stderr.contains("--recipe")
    expect run_command("buoy.bin -m depth=4000..4001 --recipe 1")
      == run_command("buoy.bin -m depth=4000..4001 --export 1")
  })
}

test "a recipe is printed though it would read a trailer, and names the option to add"
    with scenarios {
  file = mooring12.file() + "END OF DATA, 100 RECORDS, STATUS OK".bytes
  with_file(file, () => {
    expect run_command("buoy.bin {narrow_ranges} --recipe 1") == CommandResult {
      stdout: "--header 32 --length 8 --pin time=0,int32le,seconds,1970-01-01"
        + " --pin temperature=4,int16le,0.001 --pin pressure=6,int16le,0.1\n",
      stderr: "The recipe reads 104 records from this file, and the layout 100."
        + " Add --trailer 35 to leave out the rest.\n",
    }
  })
}

test "a cold month's recipe warns that its temperature may be wider" with scenarios {
  with_file(mooring12.file_of(month(4)), () => {
    outcome = run_command(
      "buoy.bin {clock_range} --measure temperature=1..8 --measure pressure=950..1050 --recipe 1"
    )
    expect outcome.exit_code == 0
    expect outcome.stdout
      == "--header 32 --length 10 --pin time=0,int32le,seconds,1970-01-01"
        + " --pin temperature=4,int16le,0.0001 --pin pressure=8,int16le,0.1\n"
    expect outcome.stderr.contains("temperature") and outcome.stderr.contains("int32le")
  })
}

test "a recipe reads a warmer month rightly, or else it warned of the true format" (
  width: StoredWidth,
  is_big: Bool,
  warmth: Warmth,
  rotation: Rotation,
  is_header_given: Bool,
) with scenarios {
  set_time_limit(120s)

  // The temperature may be first in the record, last or in the middle.
  months = [Int(warmth), 48_000].map(each => [made_up.clock(100)] + month(width, each))
  files = months.map(channels => made_up.records(made_up.rotated(channels, rotation), is_big))
  with_file(files[0], () => {
    options = "{clock_range} -m temperature=1..8 -m pressure=950..1050"
    given = if is_header_given { "--header 0 --length {6 + width}" } else { "" }
    recipe = run_command("buoy.bin {options} {given} --recipe 1")
    expect recipe.exit_code == 0

    write_file("august.bin", files[1])
    table = run_command("august.bin {options} {recipe.stdout.trim_end()} --export 1").stdout
    is_right = months[1][1].values.all(stored => table.contains(",{(stored / 1e4).to_fixed(4)},"))
    format = "int{8 * width}{if is_big { "be" } else { "le" }} at byte {[4, 0, 6][rotation]}"
    expect is_right or (recipe.stderr.starts_with("temperature") and recipe.stderr.contains(format))
  })
}
