// Shows the ranked layouts, with the evidence for each and some sample rows.
import codec
import unicode
import ./cells
import ./columns { Column }
import ./findings { Finding }
import ./layouts { Field, Layout }
import ./periods
import ./pins { Known }
import ./quantities { Quantity }
import ./scoring
import ./ties

const max_unknown_bytes_shown = 8

pub fn nothing_fits(file: [u8], known: Known = Known {}) -> Text {
  claim if periods.is_plain_text(file) {
    result == "Nothing fits.\nThe file is text, not binary records.\n"
  }

  lengths = periods.likely_periods(file).map(period => "{period.length}")
  reason = if periods.is_text(file) {
    "The file is text, not binary records."
  } else if known.header is not none and known.divide(file) is none {
    "The header and the trailer leave fewer than {periods.min_records} records."
  } else if known.length is some(length) {
    "The file doesn't hold {periods.min_records} or more records of {length} bytes with a field"
      + " that clearly advances or drifts in one of your ranges."
  } else if file.size < periods.min_records * periods.min_record_bytes {
    "The file is too short to hold {periods.min_records} records."
  } else if lengths.is_empty() {
    "The file has no sign of {periods.min_records} or more records of"
      + " {periods.min_record_bytes} to {periods.max_record_bytes} bytes. It may be just noise."
  } else {
    "Records of {lengths.join(", ")} bytes were tried, but no field in them stays in one of your"
      + " ranges while it advances or drifts smoothly."
  }

  "Nothing fits.\n{reason}\n"
}

// Returns a line for each pin that's out of range in over a tenth of the records.
pub fn pin_warnings(file: [u8], known: Known) -> List<Text> {
  division = known.divide(file) else return []
  if periods.is_text(file) { return [] }

  known.pins.filter_map(pin => {
    count = pin.read(file, division).out_of_range()
    if 10 * count <= division.records { return none }
    "{pin.quantity.name} is out of range in {count} of {division.records} records"
  })
}

// `shown` has the best layout first.
pub fn ranking(file: [u8], shown: [Layout], hidden_ties: Size, quantities: [Quantity]) -> Text {
  require not shown.is_empty()

  // Every layout is there under its number, and the ties that aren't are counted.
  claim if succeeds {
    every index, layout in shown { result.contains(overview(index + 1, layout, quantities)) }
  }

  claim if succeeds and hidden_ties > 0 { result.contains(more_ties(hidden_ties)) }
  claim if succeeds { result.starts_with(verdict(shown)) }

  // A layout's sample rows come from its own reading of this file.
  claim before sample_row(bytes, layout, columns, _, _) {
    bytes == file and layout.was_read_into(file, columns)
  }

  var text = verdict(shown)
  if hidden_ties > 0 { text.add(more_ties(hidden_ties)) }
  if 2 * shown[0].points < scoring.max_points * quantities.size {
    text.add("Even the best has under half of the points, so treat it with caution.\n")
  }

  for index, layout in shown {
    invariant every done in 0..index { text.contains(overview(done + 1, shown[done], quantities)) }

    columns = layout.read(file)
    add_part(edit text, overview(index + 1, layout, quantities))
    add_part(edit text, details(file, layout, columns))
  }

  text
}

fn add_part(edit text: Text, part: Str) {
  claim text == old text + part and text.contains(part)
  claim every earlier: Text {
    if (old text).contains(earlier) { text.contains(earlier) }
  }

  text.add(part)
}

pub fn verdict(shown: [Layout]) -> Text {
  require not shown.is_empty()

  // No layout is called the best if another is within ten points of it.
  claim (result == "Layout 1 fits best.\n")
    == (shown.count(layout => shown[0].points - layout.points <= 10) == 1)

  tied = shown.count(layout => ties.is_tie(shown[0].points, layout.points))
  if tied == 1 { return "Layout 1 fits best.\n" }

  "Layouts 1 {if tied == 2 { "and" } else { "to" }} {tied} fit about equally well."
    + " Narrower ranges may tell them apart.\n"
}

pub fn more_ties(count: Size) -> Text {
  claim result.starts_with("So do at least {count} more")

  "So do at least {count} more, which --top will show.\n"
}

// Gives a layout's number, how it divides the file, and what each byte of a record is.
pub fn overview(number: Int, layout: Layout, quantities: [Quantity]) -> Text {
  claim result.starts_with("\nLayout {number}: ") and result.ends_with(byte_map(layout))

  "\nLayout {number}: {layout.points} of {scoring.max_points * quantities.size} points\n"
    + "{indented(outline(layout, quantities))}\n"
    + byte_map(layout)
}

fn details(file: [u8], layout: Layout, columns: [Column]) -> Text {
  indented(
    "\nEvidence\n{indented(evidence(layout, columns))}"
      + "\nSample rows\n{indented(sample_rows(file, layout, columns))}"
  )
}

fn indented(text: Str) -> Text {
  text.lines().map(line => if line.is_empty() { "\n" } else { "  {line}\n" }).join("")
}

fn outline(layout: Layout, quantities: [Quantity]) -> Text {
  division = layout.division
  header = if division.header == 0 {
    "No header"
  } else {
    "A header of {unknown_bytes(division.header)}"
  }

  var text = "{header}, then {division.records.with_commas()} records of {division.length} bytes"
  if division.trailer > 0 { text.add(", then {unknown_bytes(division.trailer)}") }
  text.add(".\n")

  absent = quantities.filter(quantity => {
    not layout.fields.any(field => field.finding.quantity.name == quantity.name)
  })

  if not absent.is_empty() {
    text.add("Not found: {absent.map(each => each.name).join(", ")}.\n")
  }

  text
}

fn unknown_bytes(count: Size) -> Text { count.with_noun("unknown byte", "unknown bytes") }

fn byte_map(layout: Layout) -> Text {
  claim result == indented(unicode.format_table(byte_map_lines(layout), []))

  indented(unicode.format_table(byte_map_lines(layout), []))
}

fn byte_map_lines(layout: Layout) -> List<List<Text>> {
  // Every field's scale or epoch is stated, and every other run of bytes is labeled unknown.
  claim every field in layout.fields {
    any line in result { is_field_line(line, field) }
  }

  claim every span in layout.unknown() {
    any line in result { is_unknown_line(line, span) }
  }

  claim result.size == 1 + layout.fields.size + layout.unknown().size

  var rows = List<(Size, List<Text>)>()
  for field in layout.fields {
    found = field.finding
    rows.push(
      (
        field.offset,
        [
          cells.byte_range(field.span()),
          found.quantity.name,
          found.place.format.title(),
          found.conversion.title(),
        ],
      )
    )
  }

  for span in layout.unknown() { rows.push((span.start, [cells.byte_range(span), "unknown"])) }

  var lines: List<List<Text>> = [["Bytes", "Field", "Stored as", "Assumed"]]
  lines.append(rows.sorted_by(row => row.0).map(row => row.1))
  lines
}

spec fn is_field_line(line: [Text], field: Field) -> Bool {
  found = field.finding
  line.size == 4
    and line[0] == cells.byte_range(field.span())
    and line[1] == found.quantity.name
    and line[2] == found.place.format.title()
    and line[3] == found.conversion.title()
}

spec fn is_unknown_line(line: [Text], span: periods.Span) -> Bool {
  line.size == 2 and line[0] == cells.byte_range(span) and line[1] == "unknown"
}

fn evidence(layout: Layout, columns: [Column]) -> Text {
  period = layout.period
  given = if period.is_given { "given. " } else { "" }
  var text =
    "Record length: {given}{percent(period.recurrence)} of bytes recur {period.length} bytes later,"
      + " against {percent(period.background)} at unrelated distances.\n"
  if layout.is_header_given {
    text.add("Header: given.\n")
  } else {
    text.add("Header: the repetition starts near byte {layout.repeats_from},")
    text.add(" and the first plausible value is at byte {layout.longest_header}.\n")
  }

  if layout.division.trailer == 0 { text.add("  The file then ends exactly on a record.\n") }
  if layout.shortest_header < layout.longest_header {
    text.add(
      "  Any header of {layout.shortest_header} to {layout.longest_header} bytes gives the same readings.\n"
    )
  }

  for index, field in layout.fields {
    found = field.finding
    text.add(if found.conversion.is_given() { cells.heading(found) } else { found.quantity.name })
    text.add(": {found.fit.points} points. ")
    text.add(behavior(field.finding))
    if found.credit > 0 {
      text.add(
        "  It's given {found.credit} of those, for drifting as smoothly as a piece of it that scores more.\n"
      )
    }

    if field.finding.quantity.wraps {
      text.add("  It wraps, so its steps are taken the short way round.\n")
    }

    text.add(indented(tally(field.finding, columns[index]) + alternatives(field, layout)))
  }

  text
}

fn percent(share: F64) -> Text { "{(100.0 * share).to_fixed(1)}%" }

// Keeps three decimal places, or three digits of a step that's under 1.
fn rounded(step: F64) -> F64 {
  if step >= 1.0 { return step.round_to(3) }

  power = step.log10().floor().to_int() else panic("a clock's usual step is forward")
  places = 2 - power
  if places <= 15 { step.round_to(places) } else { step }  // `round_to` goes no further.
}

fn behavior(field: Finding) -> Text {
  match field.fit.behavior {
    :advances(forward, step) => {
      unit = if field.quantity.role is :calendar { " s" } else { "" }
      "It advances in {percent(forward)} of its changes, usually by {rounded(step)}{unit}.\n"
    }
    :drifts(roughness) => "It drifts, in steps {percent(roughness)} as large as if shuffled.\n"
    :counts => "It nearly always rises by the same amount, so it may be a counter.\n"
    :unclear => "It doesn't clearly advance or drift.\n"
  }
}

// Counts the cells of every record, and not just those that the search sampled.
fn tally(field: Finding, column: Column) -> Text {
  readings = column.stored_readings()
  var text = "{readings.size.with_commas()} in range"
  lowest = readings.min_by(raw => field.conversion.apply(raw))
  highest = readings.max_by(raw => field.conversion.apply(raw))
  if (lowest, highest) is (some(low), some(high)) {
    text.add(", from {cells.value_text(field, low)} to {cells.value_text(field, high)}")
  }

  if column.missing() > 0 {
    var markers = column.markers.map(marker => cells.raw_text(field, marker))
    if column.raws.any(raw => raw.is_nan()) { markers.push("NaN") }
    if column.raws.any(raw => raw.abs() == F64.infinity()) { markers.push("infinity") }
    text.add("; {column.missing().with_commas()} missing, marked {markers.join(" or ")}")
  }

  if column.out_of_range() > 0 {
    text.add("; {column.out_of_range().with_commas()} out of range")
  }

  text + ".\n"
}

fn alternatives(field: Field, layout: Layout) -> Text {
  found = field.finding
  var text = ""
  if not found.other_conversions.is_empty() {
    text.add("Also plausible: {found.other_conversions.map(other => other.title()).join("; ")}.\n")
  }

  if not found.twins.is_empty() {
    twins = found.twins.map(twin => {
      offset = field.offset + found.place.distance_to(twin, layout.division.length)
      twin.format.title() + if offset == field.offset { "" } else { " from byte {offset}" }
    })

    text.add("Gives the same readings as {twins.join("; ")}.\n")
  }

  text
}

// Shows the first three records, the middle one and the last.
fn sample_rows(file: [u8], layout: Layout, columns: [Column]) -> Text {
  records = layout.division.records
  unknown = layout.unknown()
  var heading: List<Text> = ["record"]
  heading.append(layout.fields.map(field => field.finding.quantity.name))
  heading.append(unknown.map(span => "unknown {cells.byte_range(span)}"))

  var lines: List<List<Text>> = [heading]
  for row in 0..records {
    if row >= 3 and row != records / 2 and row != records - 1 { continue }

    lines.push(sample_row(file, layout, columns, unknown, row))
  }

  unicode.format_table(lines, List.filled(1 + layout.fields.size, unicode.Align.right))
}

fn sample_row(
  file: [u8],
  layout: Layout,
  columns: [Column],
  unknown: [periods.Span],
  row: Size,
) -> List<Text> {
  // Its values are all from the record that it's numbered for.
  claim result.size == 1 + layout.fields.size + unknown.size and result[0] == "{row + 1}"
  claim every index, field in layout.fields {
    index < columns.size and result[1 + index] == cells.describe(field.finding, columns[index], row)
  }

  var line: List<Text> = ["{row + 1}"]
  for index, field in layout.fields {
    line.push(cells.describe(field.finding, columns[index], row))
  }

  record = file[layout.record_start(row)..]
  for span in unknown {
    hex = codec.hex(record[span.start..span.end].first_items(max_unknown_bytes_shown))
    line.push(if span.size() > max_unknown_bytes_shown { "{hex}..." } else { hex })
  }

  line
}
