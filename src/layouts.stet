// A layout says what every byte of the file is, or that it's unknown.
import ./columns { Column }
import ./fields
import ./findings { Finding }
import ./periods { Period, Span }
import ./places { Place }

pub data Field { offset: Size, finding: Finding }

pub fn Field.span(self) -> Span {
  Span { start: @offset, end: @offset + @finding.place.format.width() }
}

// How a file divides into a header, whole records and what's left.
pub data Division { header: Size, length: Size, records: Size, trailer: Size }

// Returns the bytes of all the records.
pub fn Division.span(self) -> Span { Span { start: @header, end: @header + @records * @length } }

// Returns where a field lies in a record.
pub fn Division.offset_of(self, place: Place) -> Size { (place.phase - @header).floor_mod(@length) }

pub fn divide(file_size: Size, header: Size, length: Size, records: Size) -> Division {
  require header + records * length <= file_size
  claim result.header + result.records * result.length + result.trailer == file_size
  claim result.header == header and result.length == length and result.records == records

  Division { header, length, records, trailer: file_size - header - records * length }
}

pub data Layout {
  division: Division,
  fields: List<Field>,  // in the order of their offsets
  points: Int,
  period: Period,
  repeats_from: Size,     // the autocorrelation's estimate of the header's length
  shortest_header: Size,  // any header from this to the longest gives the same readings
  longest_header: Size,
  is_header_given: Bool = false,
} where are_apart(fields.map(field => field.span()), division.length)

// Returns whether the spans lie in order inside a record, and share no byte.
fn are_apart(spans: [Span], length: Size) -> Bool {
  var end = 0
  for span in spans {
    if span.start < end { return false }
    end = span.end
  }

  end <= length
}

pub fn Layout.record_start(self, row: Size) -> Size { @division.header + row * @division.length }

// Returns a column for each field, with a cell for each record.
pub fn Layout.read(self, file: [u8]) -> List<Column> {
  claim if succeeds { @is_read_into(result) }

  // The numbers in each row were all stored in that row's record, each at its field's offset.
  claim if succeeds and fields.struct_is_right() {
    every index, field in @fields { @stores(file, field, result[index]) }
  }

  var columns = List<Column>()
  for field in @fields {
    invariant if fields.struct_is_right() {
      every index, column in columns { @stores(file, @fields[index], column) }
    }

    positions = List.filled_by(@division.records, row => Size(@record_start(row) + field.offset))
    columns.push(field.finding.read(file, positions))
  }

  columns
}

// Whether there's a column for each field, which is read at that field's scale and in its range.
pub spec fn Layout.is_read_into(self, columns: [Column]) -> Bool {
  columns.size == @fields.size
    and every index, field in @fields { @is_column_of(field, columns[index]) }
}

pub spec fn Layout.was_read_into(self, file: [u8], columns: [Column]) -> Bool {
  any Layout.read(layout, bytes) returned read {
    identical(layout, self) and bytes == file and identical(read, columns)
  }
}

spec fn Layout.is_column_of(self, field: Field, column: Column) -> Bool {
  column.raws.size == @division.records
    and column.is_read_as(field.finding.conversion, field.finding.quantity)
}

spec fn Layout.stores(self, file: [u8], field: Field, column: Column) -> Bool {
  every row, raw in column.raws {
    at = @division.header + row * @division.length + field.offset
    fields.holds_number(file, at, field.finding.place.format, raw)
  }
}

pub fn Layout.unknown(self) -> List<Span> {
  claim every byte in 0..@division.length {
    covers(result, byte) != any field in @fields {
      0 <= byte - field.offset < field.finding.place.format.width()
    }
  }

  claim every span in result { span.end <= @division.length }

  uncovered(@fields.map(field => field.span()), @division.length)
}

spec fn covers(spans: [Span], byte: Int) -> Bool {
  any span in spans { span.start <= byte < span.end }
}

// Returns the runs of a record's bytes that are in none of the spans.
fn uncovered(spans: [Span], length: Size) -> List<Span> {
  claim every byte in 0..length { covers(result, byte) != covers(spans, byte) }
  claim every run in result { run.end <= length }

  var runs = List<Span>()
  for byte in 0..length {
    if spans.any(span => span.start <= byte < span.end) { continue }

    if runs.last() is some(run) and run.end == byte {
      runs[runs.size - 1] = Span { start: run.start, end: byte + 1 }
    } else {
      runs.push(Span { start: byte, end: byte + 1 })
    }
  }

  runs
}
