// buoy FILE --clock NAME=FROM..TO --measure NAME=LOW..HIGH ...
//
// Reads the command line and the file, and prints the ranked layouts, or one's table or recipe.
import cli
import io
import system
import ./export
import ./fields
import ./framing
import ./layouts { Layout }
import ./periods { RecordLength }
import ./pins { Known }
import ./quantities { Quantity }
import ./recipes
import ./report
import ./search
import ./sketches { Sketch, is_best_first }
import ./ties

// The buoy file is never overwritten. Only the table is saved, and not over any file that was read.
claim never uses files except [files.read, io.is_same_file, io.save_or_print]

claim before io.save_or_print(target, _) {
  every io.read(source) returned _ {
    if target is some(path) { io.is_same_file(source, path) returned false }
  }
}

// What's searched and what's exported are the bytes of that file.
claim before search.rank(file, _, _) {
  any io.read(_) returned bytes { bytes == file }
}

claim before export.write(file, layout, columns, _, _) {
  (any io.read(_) returned bytes { bytes == file }) and layout.was_read_into(file, columns)
}

// Works out likely record lengths and fields in an undocumented binary buoy file.
data Options {
  file: cli.File,
  clocks: List<Text>,        // a clock, as in time=2019-01-01..2020-12-31 or uptime=0..1e7
  measurements: List<Text>,  // a measurement, as in temperature=-2..35
  directions: List<Text>,    // a measurement whose range is one full turn, as in wind=0..360
  length: RecordLength?,     // the only record length to try
  header: Size?,             // the byte where the records begin
  trailer: Size?,            // how many bytes at the end to set aside
  pins: List<Text>,          // a known field, as in pressure=6,uint16le,0.1,900
  top: Top = 3,              // how many layouts to show, though ties are shown anyway
  pick: Pick?,               // write layout N as a CSV table, in place of the report
  plain: Bool,               // head the table's columns with their names alone, for scripts
  recipe: Pick?,             // print the options that pin layout N, in place of the report
  out: cli.File?,            // where to save the table, which is otherwise printed
}
  where not plain or pick is not none, "--plain needs --export",
    out is none or pick is not none, "--out needs --export",
    recipe is none or pick is none, "--recipe can't be used with --export"

type Top = Int where 1 <= it <= search.max_ranked
type Pick = Int where it >= 1

Options is cli.Cli {
  file as "FILE",
  clocks as "-c --clock RANGE",
  measurements as "-m --measure RANGE",
  directions as "--direction RANGE",
  length as "--length N",
  header as "--header N",
  trailer as "--trailer N",
  pins as "--pin PIN",
  top as "--top N",
  pick as "--export N",
  plain as "--plain",
  recipe as "--recipe N",
  out as "-o --out FILE"
}

table Outcome  | exit_code: u8 {
  fits         | 0
  nothing_fits | 1
}

type UsageError { message: Text }

fn read_ranges(
  option: Str,
  texts: [Text],
  parse: fn(Str) -> Quantity fails quantities.Mistake,
) -> List<Quantity> {
  texts.map(text => parse(text) catch mistake {
    fail UsageError { message: "{option} {text}: {mistake.message}" }
  })
}

fn read_quantities(options: Options) -> List<Quantity> {
  wanted = read_ranges("--clock", options.clocks, quantities.parse_clock)
    + read_ranges("--measure", options.measurements, quantities.parse_measurement)
    + read_ranges("--direction", options.directions, quantities.parse_direction)
  if wanted.is_empty() {
    fail UsageError { message: "say what the buoy measured, as in --measure temperature=-2..35" }
  }

  for quantity in wanted {
    if wanted.count(other => other.name == quantity.name) > 1 {
      fail UsageError { message: "{quantity.name} is named more than once" }
    }
  }

  wanted
}

fn read_known(options: Options, wanted: [Quantity]) -> Known {
  if options.header is not none and options.length is none {
    fail UsageError { message: "--header needs --length" }
  }

  if options.trailer is not none and options.header is none {
    fail UsageError { message: "--trailer needs --header" }
  }

  var known = Known { length: options.length, header: options.header, trailer: options.trailer }
  for text in options.pins {
    known.pin(text, wanted) catch mistake {
      fail UsageError { message: "--pin {text}: {mistake.message}" }
    }
  }

  known
}

// Whether each guess that was asked for, or that ties among the first ten, was printed in every one
// of its groupings, and any other ties were counted.
spec fn is_reported(file: [u8], sketches: [Sketch], top: Int, wanted: [Quantity]) -> Bool {
  io.printed() is some(out) and any shown in 0..sketches.size + 1 {
    points = sketches.map(sketch => sketch.points)
    hidden = points[shown..].count(each => points[0] - each <= 10)
    shown >= min(top, sketches.size)
      and (every at in shown..min(sketches.size, 10) { points[0] - points[at] > 10 })
      and (every sketch in sketches[..shown] { has_groupings(out, file, sketch, wanted) })
      and if hidden > 0 { out.contains(report.more_ties(hidden)) }
  }
}

spec fn has_groupings(out: [u8], file: [u8], sketch: Sketch, wanted: [Quantity]) -> Bool {
  any framing.frame(bytes, framed) returned layouts {
    bytes == file and identical(framed, sketch) and every layout in layouts {
      any number: Size { out.contains(report.overview(number, layout, wanted)) }
    }
  }
}

fn print_report(file: [u8], sketches: [Sketch], top: Top, wanted: [Quantity]) {
  proved require not sketches.is_empty() and is_best_first(sketches)
  claim if succeeds { is_reported(file, sketches, top, wanted) }

  selection = ties.select(sketches.map(sketch => sketch.points), top)
  shown = frame_all(file, sketches[..selection.shown])
  io.write_stdout(report.ranking(file, shown, selection.hidden_ties, wanted))
}

fn frame_all(file: [u8], sketches: [Sketch]) -> List<Layout> {
  claim if succeeds {
    every sketch in sketches {
      any framing.frame(bytes, framed) returned layouts {
        bytes == file and identical(framed, sketch) and every layout in layouts {
          any each in result { identical(each, layout) }
        }
      }
    }
  }

  claim if succeeds { keep_the_same(file, sketches, result) }

  var all = List<Layout>()
  for sketch in sketches { all.append(framing.frame(file, sketch)) }
  all
}

// Whether the layouts keep whatever the user gave, if the sketches do.
spec fn keep_the_same(file: [u8], sketches: [Sketch], layouts: [Layout]) -> Bool {
  every known: Known {
    if sketches.all(sketch => sketch.keeps(file, known)) {
      every layout in layouts { known.is_kept_in(file, layout) }
    }
  }
}

// Returns the layout that has this number in the report.
fn numbered(file: [u8], sketches: [Sketch], pick: Pick) -> Layout {
  claim if succeeds { keep_the_same(file, sketches, [result]) }

  var layouts = List<Layout>()
  for sketch in sketches {
    layouts.append(framing.frame(file, sketch))
    if layouts.size >= pick { return layouts[pick - 1] }
  }

  fail UsageError { message: "there's no layout {pick}, since the last is {layouts.size}" }
}

fn save_table(file: [u8], layout: Layout, style: export.Style, source: Path, out: Path?) {
  claim before io.save_or_print(target, _) {
    if target is some(path) { io.is_same_file(source, path) returned false }
  }

  // A name that's repeated is refused before anything is written.
  claim before io.save_or_print(_, _) {
    if style is :plain { export.repeated_name(layout) is none }
  }

  if out is some(path) and io.is_same_file(source, path) {
    fail UsageError { message: "--out names the buoy file, which would be overwritten" }
  }

  if style is :plain and export.repeated_name(layout) is some(name) {
    fail UsageError { message: "--plain would give two columns the heading {name}" }
  }

  io.save_or_print(out, add => export.write(file, layout, layout.read(file), style, add))
}

fn print_recipe(file: [u8], sketches: [Sketch], pick: Pick, trailer: Size?) {
  layout = numbered(file, sketches, pick) catch UsageError(e) {
    fail UsageError { message: "--recipe {pick}: {e.message}" }
  }

  if recipes.records_warning(file, layout, trailer) is some(text) { io.print_error(text) }
  for text in recipes.width_warnings(file, layout) { io.print_error(text) }
  io.write_stdout("{recipes.options(layout, trailer)}\n")
}

fn print_pin_warnings(file: [u8], known: Known) {
  for warning in report.pin_warnings(file, known) { io.print_error(warning) }
}

spec fn is_as_given(file: [u8], layout: Layout) -> Bool {
  any read_known(_, _) returned known { known.is_kept_in(file, layout) }
}

fn run(options: Options) -> Outcome {
  // Unless a table or a recipe was asked for, the ranking is what's reported.
  claim if succeeds and options.pick is none and options.recipe is none {
    any search.rank(file, wanted, _) returned sketches {
      if sketches.is_empty() {
        result is :nothing_fits and io.printed() is some(out) and out.starts_with("Nothing fits.")
      } else {
        result is :fits and is_reported(file, sketches, options.top, wanted)
      }
    }
  }

  // Each layout that's reported, exported or made a recipe has just what the user pinned.
  claim before report.ranking(file, shown, _, _) {
    every layout in shown { is_as_given(file, layout) }
  }

  claim before save_table(file, layout, _, _, _) { is_as_given(file, layout) }
  claim before recipes.records_warning(file, layout, _) { is_as_given(file, layout) }

  wanted = read_quantities(options)
  known = read_known(options, wanted)
  file = io.read(options.file.path())
  print_pin_warnings(file, known)
  sketches = search.rank(file, wanted, known)
  if sketches.is_empty() {
    // Whatever reads a table or a recipe from standard output mustn't take this for one.
    text = report.nothing_fits(file, known)
    if options.pick is none and options.recipe is none {
      io.write_stdout(text)
    } else {
      io.print_error(text.trim_end())
    }

    return :nothing_fits
  }

  if options.pick is some(pick) {
    style: export.Style = if options.plain { :plain } else { :full }
    save_table(
      file,
      numbered(file, sketches, pick),
      style,
      options.file.path(),
      options.out?.path(),
    )
  } else if options.recipe is some(pick) {
    print_recipe(file, sketches, pick, options.trailer)
  } else {
    print_report(file, sketches, options.top, wanted)
  }

  :fits
}

fn main() -> u8 {
  options = cli.read<Options>("buoy") catch e { return cli.report(e) }
  outcome = run(options) catch failure {
    return match failure {
      UsageError(e) => io.report(2, "buoy: {system.unquoted_line(e.message)}")
      io.Error(e) => io.report(2, "buoy: {e}")
      fields.DecodeError(e) => io.report(3, "buoy: {e}")
    }
  }

  outcome.exit_code
}
