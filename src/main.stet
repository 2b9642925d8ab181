// buoy FILE --clock NAME=FROM..TO --measure NAME=LOW..HIGH ...
//
// Reads the command line and the file, and prints the ranked layouts.
import cli
import io
import system
import ./fields
import ./framing
import ./layouts { Layout }
import ./quantities { Quantity }
import ./report
import ./search
import ./ties

// Works out likely record lengths and fields in an undocumented binary buoy file.
data Options {
  file: cli.File,
  clocks: List<Text>,        // a clock, as in time=2019-01-01..2020-12-31 or uptime=0..1e7
  measurements: List<Text>,  // a measurement, as in temperature=-2..35
  top: Top = 3,              // how many layouts to show, though ties are shown anyway
}

type Top = Int where 1 <= it <= search.max_ranked

Options is cli.Cli {
  file as "FILE",
  clocks as "-c --clock RANGE",
  measurements as "-m --measure RANGE",
  top as "--top N"
}

table Outcome  | exit_code: u8 {
  fits         | 0
  nothing_fits | 1
}

type UsageError { message: Text }

fn read_quantities(options: Options) -> List<Quantity> {
  var wanted = List<Quantity>()
  for text in options.clocks {
    wanted.push(quantities.parse_clock(text) catch mistake {
      fail UsageError { message: "--clock {text}: {mistake.message}" }
    })
  }

  for text in options.measurements {
    wanted.push(quantities.parse_measurement(text) catch mistake {
      fail UsageError { message: "--measure {text}: {mistake.message}" }
    })
  }

  if wanted.is_empty() {
    fail UsageError { message: "say what the buoy measured, as in --measure temperature=-2..35" }
  }

  for quantity in wanted {
    if wanted.count(other => other.name == quantity.name) > 1 {
      fail UsageError { message: "{quantity.name} is named more than once" }
    }
  }

  wanted
}

fn run(options: Options) -> Outcome {
  wanted = read_quantities(options)
  file = io.read(options.file.path())
  sketches = search.rank(file, wanted)
  if sketches.is_empty() {
    io.write_stdout(report.nothing_fits(file))
    return :nothing_fits
  }

  selection = ties.select(sketches.map(sketch => sketch.points), options.top)
  var shown = List<Layout>()
  for sketch in sketches[..selection.shown] { shown.append(framing.frame(file, sketch)) }
  io.write_stdout(report.ranking(file, shown, selection.hidden_ties, wanted))
  :fits
}

fn main() -> u8 {
  options = cli.read<Options>("buoy") catch e { return cli.report(e) }
  outcome = run(options) catch failure {
    return match failure {
      UsageError(e) => io.report(2, "buoy: {system.unquoted_line(e.message)}")
      io.Error(e) => io.report(2, "buoy: {e}")
      fields.DecodeError(e) => io.report(3, "buoy: {e}")
    }
  }

  outcome.exit_code
}
