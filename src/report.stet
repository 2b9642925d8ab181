// Shows the ranked layouts, with the evidence for each and some sample rows.
import codec
import unicode
import ./cells
import ./columns { Column }
import ./layouts { Field, Layout }
import ./periods
import ./quantities { Quantity }
import ./scoring
import ./ties
import ./trials { Candidate }

const max_unknown_bytes_shown = 8

pub fn nothing_fits(file: [u8]) -> Text {
  lengths = periods.likely_periods(file).map(period => "{period.length}")
  reason = if file.size < periods.min_records * periods.min_record_bytes {
    "The file is too short to hold {periods.min_records} records."
  } else if lengths.is_empty() {
    "The file has no sign of {periods.min_records} or more records of"
      + " {periods.min_record_bytes} to {periods.max_record_bytes} bytes. It may be just noise."
  } else {
    "Records of {lengths.join(", ")} bytes were tried, but no field in them stays in one of your"
      + " ranges while it advances or drifts smoothly."
  }

  "Nothing fits.\n{reason}\n"
}

// `shown` has the best layout first.
pub fn ranking(file: [u8], shown: [Layout], hidden_ties: Size, quantities: [Quantity]) -> Text {
  require not shown.is_empty()

  tied = shown.count(layout => ties.is_tie(shown[0].points, layout.points))
  var text = if tied == 1 {
    "Layout 1 fits best.\n"
  } else {
    "Layouts 1 {if tied == 2 { "and" } else { "to" }} {tied} fit about equally well."
      + " Narrower ranges may tell them apart.\n"
  }

  if hidden_ties > 0 {
    text.add("So do at least {hidden_ties} more, which --top will show.\n")
  }

  if 2 * shown[0].points < scoring.max_points * quantities.size {
    text.add("Even the best has under half of the points, so treat it with caution.\n")
  }

  for index, layout in shown {
    text.add(
      "\nLayout {index + 1}: {layout.points} of {scoring.max_points * quantities.size} points\n"
    )
    columns = layout.read(file)
    sections = [
      outline(layout, quantities),
      byte_map(layout),
      "Evidence\n" + indented(evidence(layout, columns)),
      "Sample rows\n" + indented(sample_rows(file, layout, columns)),
    ]
    text.add(indented(sections.join("\n")))
  }

  text
}

fn indented(text: Str) -> Text {
  text.lines().map(line => if line.is_empty() { "\n" } else { "  {line}\n" }).join("")
}

fn outline(layout: Layout, quantities: [Quantity]) -> Text {
  division = layout.division
  header = if division.header == 0 {
    "No header"
  } else {
    "A header of {unknown_bytes(division.header)}"
  }

  var text = "{header}, then {division.records.with_commas()} records of {division.length} bytes"
  if division.trailer > 0 { text.add(", then {unknown_bytes(division.trailer)}") }
  text.add(".\n")

  absent = quantities.filter(quantity => {
    not layout.fields.any(field => field.candidate.quantity.name == quantity.name)
  })

  if not absent.is_empty() {
    text.add("Not found: {absent.map(each => each.name).join(", ")}.\n")
  }

  text
}

fn unknown_bytes(count: Size) -> Text { count.with_noun("unknown byte", "unknown bytes") }

fn byte_map(layout: Layout) -> Text {
  var rows = List<(Size, List<Text>)>()
  for field in layout.fields {
    found = field.candidate
    rows.push(
      (
        field.offset,
        [
          cells.byte_range(field.span()),
          found.quantity.name,
          found.place.format.title(),
          found.conversion.title(),
        ],
      )
    )
  }

  for span in layout.unknown() { rows.push((span.start, [cells.byte_range(span), "unknown"])) }

  var lines: List<List<Text>> = [["Bytes", "Field", "Stored as", "Assumed"]]
  lines.append(rows.sorted_by(row => row.0).map(row => row.1))
  unicode.format_table(lines, [])
}

fn evidence(layout: Layout, columns: [Column]) -> Text {
  period = layout.period
  var text =
    "Record length: {percent(period.recurrence)} of bytes recur {period.length} bytes later,"
      + " against {percent(period.background)} at unrelated distances.\n"
      + "Header: the repetition starts near byte {layout.repeats_from},"
      + " and the first plausible value is at byte {layout.longest_header}.\n"
  if layout.division.trailer == 0 { text.add("  The file then ends exactly on a record.\n") }
  if layout.shortest_header < layout.longest_header {
    text.add(
      "  Any header of {layout.shortest_header} to {layout.longest_header} bytes gives the same readings.\n"
    )
  }

  for index, field in layout.fields {
    text.add("{field.candidate.quantity.name}: {field.candidate.fit.points} points. ")
    text.add(behavior(field.candidate))
    text.add(indented(tally(field.candidate, columns[index]) + alternatives(field, layout)))
  }

  text
}

fn percent(share: F64) -> Text { "{(100.0 * share).to_fixed(1)}%" }

fn behavior(field: Candidate) -> Text {
  match field.fit.behavior {
    :advances(forward, step) => {
      unit = if field.quantity.role is :calendar { " s" } else { "" }
      "It advances in {percent(forward)} of its changes, usually by {step.round_to(3)}{unit}.\n"
    }
    :drifts(roughness) => "It drifts, in steps {percent(roughness)} as large as if shuffled.\n"
    :counts => "It nearly always rises by the same amount, so it may be a counter.\n"
  }
}

// Counts the cells of every record, and not just those that the search sampled.
fn tally(field: Candidate, column: Column) -> Text {
  readings = column.readings()
  var text = "{readings.size.with_commas()} in range"
  if (readings.min_by(value => value), readings.max_by(value => value)) is (some(low), some(high)) {
    text.add(", from {cells.value_text(field, low)} to {cells.value_text(field, high)}")
  }

  if column.missing() > 0 {
    var markers = column.markers.map(marker => cells.raw_text(field, marker))
    if column.raws.any(raw => raw.is_nan()) { markers.push("NaN") }
    if column.raws.any(raw => raw.abs() == F64.infinity()) { markers.push("infinity") }
    text.add("; {column.missing().with_commas()} missing, marked {markers.join(" or ")}")
  }

  if column.out_of_range() > 0 {
    text.add("; {column.out_of_range().with_commas()} out of range")
  }

  text + ".\n"
}

fn alternatives(field: Field, layout: Layout) -> Text {
  found = field.candidate
  var text = ""
  if not found.other_conversions.is_empty() {
    text.add("Also plausible: {found.other_conversions.map(other => other.title()).join("; ")}.\n")
  }

  if not found.twins.is_empty() {
    twins = found.twins.map(twin => {
      offset = field.offset + found.place.distance_to(twin, layout.division.length)
      twin.format.title() + if offset == field.offset { "" } else { " from byte {offset}" }
    })

    text.add("Gives the same readings as {twins.join("; ")}.\n")
  }

  text
}

// Shows the first three records, the middle one and the last.
fn sample_rows(file: [u8], layout: Layout, columns: [Column]) -> Text {
  records = layout.division.records
  unknown = layout.unknown()
  var heading: List<Text> = ["record"]
  heading.append(layout.fields.map(field => field.candidate.quantity.name))
  heading.append(unknown.map(span => "unknown {cells.byte_range(span)}"))

  var lines: List<List<Text>> = [heading]
  for row in 0..records {
    if row >= 3 and row != records / 2 and row != records - 1 { continue }

    var line: List<Text> = ["{row + 1}"]
    for index, field in layout.fields {
      line.push(cells.describe(field.candidate, columns[index], row))
    }

    record = file[layout.record_start(row)..]
    for span in unknown {
      hex = codec.hex(record[span.start..span.end].first_items(max_unknown_bytes_shown))
      line.push(if span.size() > max_unknown_bytes_shown { "{hex}..." } else { hex })
    }

    lines.push(line)
  }

  unicode.format_table(lines, List.filled(1 + layout.fields.size, unicode.Align.right))
}
