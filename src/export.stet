// Writes every record of one layout as a row of CSV.
import codec
import csv
import ./cells
import ./columns { Column }
import ./layouts { Field, Layout }
import ./periods { Span }

// A `plain` table's headings are just names, for scripts to pick columns by.
pub type Style = full | plain

spec fn are_headings(line: [Text], layout: Layout, unknown: [Span], style: Style) -> Bool {
  match style {
    :full => are_full_headings(line, layout, unknown)
    :plain => are_plain_headings(line, layout, unknown)
  }
}

// Each heading states its assumed or given scale or epoch, since the table will outlive the report.
spec fn are_full_headings(line: [Text], layout: Layout, unknown: [Span]) -> Bool {
  line.size == layout.fields.size + unknown.size + 2
    and (every index, field in layout.fields {
      (name, conversion) = (field.finding.quantity.name, field.finding.conversion)
      if conversion.is_given() {
        line[1 + index] == "{name} ({conversion.title()})"
      } else {
        line[1 + index] == "{name} (assumed {conversion.title()})"
      }
    })
    and every index, span in unknown {
      line[1 + layout.fields.size + index] == "unknown {cells.byte_range(span)}"
    }
}

spec fn are_plain_headings(line: [Text], layout: Layout, unknown: [Span]) -> Bool {
  line.size == layout.fields.size + unknown.size + 2
    and line[0] == "record"
    and (every index, field in layout.fields { line[1 + index] == field.finding.quantity.name })
    and (every index, span in unknown {
      if span.size() == 1 {
        line[1 + layout.fields.size + index] == "unknown_{span.start}"
      } else {
        line[1 + layout.fields.size + index] == "unknown_{span.start}_{span.end - 1}"
      }
    })
    and line[line.size - 1] == "notes"
}

spec fn are_distinct(line: [Text]) -> Bool {
  every later in 0..line.size {
    every earlier in 0..later { line[earlier] != line[later] }
  }
}

spec fn states_assumptions(notes: Str, layout: Layout) -> Bool {
  every field in layout.fields {
    (name, conversion) = (field.finding.quantity.name, field.finding.conversion)
    conversion.is_given() or notes.contains("{name} (assumed {conversion.title()})")
  }
}

// Every cell of a line is from the one record that it's numbered for, and is under its own heading.
spec fn is_record(
  line: [Text],
  row: Int,
  file: [u8],
  layout: Layout,
  columns: [Column],
  unknown: [Span],
) -> Bool {
  start = layout.division.header + row * layout.division.length
  line.size == layout.fields.size + unknown.size + 2
    and line[0] == "{row + 1}"
    and (every index, field in layout.fields {
      is_cell(line[1 + index], field, columns[index], row)
    })
    and every index, span in unknown {
      is_hex(line[1 + layout.fields.size + index], file, start + span.start, start + span.end)
    }
}

// A cell is empty, unless it's a reading. Then it's the stored number at the field's scale.
spec fn is_cell(text: Str, field: Field, column: Column, row: Int) -> Bool {
  conversion = field.finding.conversion
  0 <= row < column.cells.size == column.raws.size
    and if column.cells[row] is :reading(_) {
      text == conversion.show(column.raws[row], field.finding.place.format.encoding)
    } else {
      text == ""
    }
}

spec fn is_hex(text: Str, file: [u8], start: Int, end: Int) -> Bool {
  0 <= start <= end <= file.size and text == "0x{codec.hex(file[start..end])}"
}

fn full_headings(layout: Layout, unknown: [Span]) -> List<Text> {
  claim are_full_headings(result, layout, unknown)

  var row: List<Text> = ["record"]
  for field in layout.fields { row.push(cells.heading(field.finding)) }
  for span in unknown { row.push("unknown {cells.byte_range(span)}") }
  row + ["notes"]
}

fn plain_headings(layout: Layout, unknown: [Span]) -> List<Text> {
  claim are_plain_headings(result, layout, unknown)

  var row: List<Text> = ["record"]
  for field in layout.fields { row.push(field.finding.quantity.name) }
  for span in unknown { row.push("unknown_{cells.byte_range(span, between: "_")}") }
  row + ["notes"]
}

// Returns a name that would head two columns of a plain table.
pub fn repeated_name(layout: Layout) -> Text? {
  claim (result is none) == are_distinct(plain_headings(layout, layout.unknown()))

  names = plain_headings(layout, layout.unknown())
  names.first_where(name => names.count(other => other == name) > 1)
}

// Returns the notes with each scale or epoch that was assumed, which a plain heading can't state.
fn with_assumptions(take notes: Text, layout: Layout) -> Text {
  claim states_assumptions(result, layout)

  for field in layout.fields {
    if field.finding.conversion.is_given() { continue }

    if not notes.is_empty() { notes.add("; ") }
    notes.add(cells.heading(field.finding))
  }

  notes
}

// A cell with no reading is left empty, so that it can't get into a mean. The notes say what it
// held.
fn record_row(
  file: [u8],
  layout: Layout,
  columns: [Column],
  unknown: [Span],
  row: Size,
) -> List<Text> {
  proved require layout.is_read_into(columns)
  claim is_record(result, row, file, layout, columns, unknown)

  var line: List<Text> = ["{row + 1}"], notes = List<Text>()
  for index, field in layout.fields {
    invariant line.size == 1 + index and line[0] == "{row + 1}"

    text = cells.describe(field.finding, columns[index], row)
    if columns[index].cells[row] is :reading(_) {
      line.push(text)
    } else {
      line.push("")
      notes.push("{field.finding.quantity.name} {text}")
    }
  }

  // Without the 0x, a spreadsheet would read bytes such as 1e10 as a number.
  record = file[layout.record_start(row)..]
  for span in unknown { line.push("0x{codec.hex(record[span.start..span.end])}") }
  line.push(notes.join("; "))
  line
}

// Passes the table to `add`, a row at a time. `columns` are those that the layout reads.
pub fn write<E>(
  file: [u8],
  layout: Layout,
  columns: [Column],
  style: Style,
  add: fn([u8]) fails E,
) {
  proved require layout.is_read_into(columns)
  proved require if style is :plain { repeated_name(layout) is none }

  // The headings come first, and then every record once, in order.
  claim before csv.Writer.write_row(_, line) {
    match csv.Writer.write_row.calls.size {
      0 => are_headings(line, layout, layout.unknown(), style)
      written => is_record(line, written - 1, file, layout, columns, layout.unknown())
    }
  }

  // A plain table's columns all have different names, and its first notes say what was assumed.
  claim before csv.Writer.write_row(_, line) {
    if style is :plain {
      match csv.Writer.write_row.calls.size {
        0 => are_distinct(line)
        1 => line.last() is some(notes) and states_assumptions(notes, layout)
        else => true
      }
    }
  }

  claim if succeeds {
    csv.Writer.write_row.calls.size == 1 + layout.division.records
  }

  unknown = layout.unknown()
  var writer = csv.Writer.for_programs(',', :lf)
  writer.write_row(match style {
    :full => full_headings(layout, unknown)
    :plain => plain_headings(layout, unknown)
  })

  add(writer.take_text())
  for row in 0..layout.division.records {
    invariant csv.Writer.write_row.calls.size == 1 + row

    var line = record_row(file, layout, columns, unknown, row)
    if style is :plain and row == 0 {
      line[line.size - 1] = with_assumptions(line[line.size - 1], layout)
    }

    writer.write_row(line)
    add(writer.take_text())
  }
}
