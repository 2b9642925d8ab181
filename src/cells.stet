// How a layout's values are written, both in the report and in an exported table.
import ./columns { Column }
import ./findings { Finding }
import ./periods { Span }

// Names a field with its scale or epoch, as in "pressure (assumed x 0.1)".
pub fn heading(field: Finding) -> Text {
  assumed = if field.conversion.is_given() { "" } else { "assumed " }
  "{field.quantity.name} ({assumed}{field.conversion.title()})"
}

// Formats the value of a stored number that's a reading.
pub fn value_text(field: Finding, raw: F64) -> Text {
  field.conversion.show(raw, field.place.format.encoding)
}

// Formats a number as it's stored, with no scale.
pub fn raw_text(field: Finding, raw: F64) -> Text {
  if field.place.format.encoding is :float32 { "{F32(raw)}" } else { "{raw}" }
}

// Returns the cell's reading, or else says why it has none.
pub fn describe(field: Finding, column: Column, row: Size) -> Text {
  claim row < column.cells.size and row < column.raws.size and match column.cells[row] {
    :reading(_) => result == field.conversion.show(column.raws[row], field.place.format.encoding)
    :missing => result.starts_with("missing")
    :out_of_range => result.starts_with("out of range")
  }

  match column.cells[row] {
    :reading(_) => value_text(field, column.raws[row])
    :missing => "missing (stored {raw_text(field, column.raws[row])})"
    :out_of_range => "out of range (stored {raw_text(field, column.raws[row])})"
  }
}

// Returns "4-5" for the bytes at offsets 4 and 5.
pub fn byte_range(span: Span, between: Str = "-") -> Text {
  if span.size() == 1 { "{span.start}" } else { "{span.start}{between}{span.end - 1}" }
}
