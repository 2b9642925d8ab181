// Works out likely record lengths in an undocumented binary buoy file.
import cli
import io
import ./periods

// Works out likely record lengths in an undocumented binary buoy file.
data Options { file: cli.File }

Options is cli.Cli { file as "FILE" }

fn main() -> u8 {
  options = cli.read<Options>("buoy") catch e { return cli.report(e) }
  file = io.read(options.file.path()) catch e { return io.report(2, "buoy: {e}") }
  for period in periods.likely_periods(file) { Console.print("{period.length}-byte records") }
  0
}
