// These tests run the real main on a simulated machine. Here are the ones where it refuses or
// nothing fits, and the helpers for the others, which are in commands/.
import server/scenarios { CommandResult, read_file, read_file_bytes, run_command, write_file }
import ./made_up
import ./mooring12

pub const clock_range = "--clock time=2018-01-01..2021-12-31"
pub const wide_ranges = "{clock_range} --measure temperature=-2..35 --measure pressure=950..1050"
pub const narrow_ranges = "{clock_range} --measure temperature=5..30 --measure pressure=950..1050"
pub const pinned_clock = "--pin time=0,uint32le,seconds,1970-01-01"

// These go with `mooring`.
pub const ranges = "-c time=2018-01-01..2020-12-31 -m temperature=5..30 -m pressure=950..1050"

// Its second temperature is a marker, and its third pressure is a spike.
pub fn mooring() -> List<u8> {
  var channels = made_up.mooring_channels(100)
  channels[1].values[1] = -9999.0
  channels[2].values[2] = 20_000.0
  made_up.text_header(37) + made_up.records(channels) + [1, 2, 3]
}

pub fn with_file(file: [u8], scene: fn()) {
  scenarios.run(main, autostart: false, () => {
    write_file("buoy.bin", file)
    scene()
  })
}

// Expects layout 1's table to be just this, with no warning.
pub fn expect_export(file: [u8], options: Str, table: Str) {
  with_file(file, () => {
    expect run_command("buoy.bin {options} --export 1") == CommandResult { stdout: table }
  })
}

pub fn refusal(message: Str) -> CommandResult {
  CommandResult { exit_code: 2, stderr: "buoy: {message}\n" }
}

const text_refusal = "Nothing fits.\nThe file is text, not binary records.\n"

test "mistakes on the command line are named" with scenarios {
  with_file([], () => {
    expect run_command("x {ranges}") == refusal("\"x\": no such file or folder")
    expect run_command("buoy.bin")
      == refusal("say what the buoy measured, as in --measure temperature=-2..35")
    expect run_command("buoy.bin -m t=5") == refusal("--measure t=5: write it as NAME=LOW..HIGH")
    expect run_command("buoy.bin -c t=5") == refusal("--clock t=5: write it as NAME=LOW..HIGH")
    expect run_command("buoy.bin -c t=0..5 -m t=0..5") == refusal("t is named more than once")
  })
}

test "a direction's mistakes are named as a measurement's are" with scenarios {
  with_file(mooring12.header(), () => {
    expect run_command("buoy.bin --direction wind=360..0")
      == refusal("--direction wind=360..0: the range has to run from a lower value to a higher one")
    expect run_command("buoy.bin --direction wind=2019-01-01..2019-12-31").stderr
      .contains("two numbers, as in")
    expect run_command("buoy.bin {each("-m", "--direction")} w=0..5 --direction w=0..360")
      == refusal("w is named more than once")
  })
}

test "a header needs a length, and a trailer needs a header" with scenarios {
  with_file(mooring(), () => {
    command = "buoy.bin {ranges}"
    expect run_command("{command} --header 0") == refusal("--header needs --length")
    expect run_command("{command} --length 10 --trailer 0") == refusal("--trailer needs --header")

    option = each("--header", "--trailer")
    refused = run_command("{command} --length 10 --header 0 {option} {each("-1", "1.5", "x")}")
    expect refused.exit_code == 2 and refused.stderr.contains(option)
  })
}

test "nothing fits noise, an empty file or the wrong ranges" with scenarios {
  (file, reason) = each(
    (made_up.noise(3000), "It may be just noise."),
    (List<u8>(), "too short"),
    (mooring(), "no field in them"),
  )
  with_file(file, () => {
    outcome = run_command("buoy.bin -c time=2030-01-01..2030-02-01 -m depth=4000..4001")
    expect outcome.exit_code == 1 and outcome.stdout.starts_with("Nothing fits.\n")
    expect outcome.stdout.contains(reason)
  })
}

test "a text file's digits don't pass for temperatures" with scenarios {
  var text = ""
  for row, record in mooring12.records() {
    text.add("2019 03 01 {(row / 6).zero_pad(2)} {row % 6}0")
    text.add(" {(F64(record.temperature) / 1000.0).to_fixed(3)}")
    text.add(" {(F64(record.pressure) / 10.0).to_fixed(1)}\r\n")
  }

  with_file(text, () => {
    expect run_command("buoy.bin --measure temperature=-2..35")
      == CommandResult { exit_code: 1, stdout: text_refusal }
    expect run_command("buoy.bin --measure temperature=-2..35 --export 1")
      == CommandResult { exit_code: 1, stderr: text_refusal }
  })
}

test "a wrong count of values from Python stops the search" with scenarios {
  with_file(mooring(), () => {
    fields.Struct.unpack.answer_next(:ok([1.0]))
    outcome = run_command("buoy.bin {ranges}")
    expect outcome.exit_code == 3 and outcome.stdout.is_empty()
    expect outcome.stderr.starts_with("buoy: Python's struct returned 1 values for")
  })
}

test "the buoy file is never overwritten" with scenarios {
  with_file(mooring(), () => {
    expect run_command("buoy.bin {ranges} --export 1 --out ./buoy.bin")
      == refusal("--out names the buoy file, which would be overwritten")
    expect read_file_bytes("buoy.bin") == mooring()
  })
}

test "no table is written for a layout that doesn't exist" with scenarios {
  with_file(mooring(), () => {
    expect run_command("buoy.bin -m p=950..1050 --export 9 -o table.csv").stderr
      .starts_with("buoy: there's no layout 9")
    expect run_command("buoy.bin -m p=950..1050 -o table.csv").stderr
      .contains("--out needs --export")

    nothing = run_command("buoy.bin -m depth=4000..4001 --export 1 -o table.csv")
    expect nothing.exit_code == 1 and nothing.stdout.is_empty()
    expect nothing.stderr.starts_with("Nothing fits.") and read_file("table.csv") is none
  })
}
