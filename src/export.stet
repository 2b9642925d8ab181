// Writes every record of one layout as a row of CSV.
import codec
import csv
import ./cells
import ./columns { Column }
import ./layouts { Layout }
import ./periods { Span }

// Each heading states its assumed scale or epoch, since the table will outlive the report.
fn headings(layout: Layout) -> List<Text> {
  var row: List<Text> = ["record"]
  for field in layout.fields {
    row.push("{field.candidate.quantity.name} (assumed {field.candidate.conversion.title()})")
  }

  for span in layout.unknown() { row.push("unknown {cells.byte_range(span)}") }
  row + ["notes"]
}

// A cell with no reading is left empty, so that it can't get into a mean. The notes say what it
// held.
fn record_row(
  file: [u8],
  layout: Layout,
  columns: [Column],
  unknown: [Span],
  row: Size,
) -> List<Text> {
  var line: List<Text> = ["{row + 1}"], notes = List<Text>()
  for index, field in layout.fields {
    text = cells.describe(field.candidate, columns[index], row)
    if columns[index].cells[row] is :reading(_) {
      line.push(text)
    } else {
      line.push("")
      notes.push("{field.candidate.quantity.name} {text}")
    }
  }

  // Without the 0x, a spreadsheet would read bytes such as 1e10 as a number.
  record = file[layout.record_start(row)..]
  for span in unknown { line.push("0x{codec.hex(record[span.start..span.end])}") }
  line.push(notes.join("; "))
  line
}

// Passes the table to `add`, a row at a time. `columns` are those that the layout reads.
pub fn write<E>(file: [u8], layout: Layout, columns: [Column], add: fn([u8]) fails E) {
  unknown = layout.unknown()
  var writer = csv.Writer.for_programs(',', :lf)
  writer.write_row(headings(layout))
  add(writer.take_text())
  for row in 0..layout.division.records {
    writer.write_row(record_row(file, layout, columns, unknown, row))
    add(writer.take_text())
  }
}
