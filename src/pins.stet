// What the user already knows of the layout. The search is only for the rest.
import ./layouts { Division }
import ./periods { RecordLength }

pub data Known { length: RecordLength? = none, header: Size? = none, trailer: Size? = none }

// Returns the records after a given header, unless there's no such header or they're too few.
pub fn Known.divide(self, file: [u8]) -> Division? {
  claim if result is some(division) { @divides_into(file, division) }

  // A file isn't turned down if it has a sixteenth record, or a later one, that isn't blank.
  claim if (@header, @length) is (some(first), some(size)) {
    every row in 15..(file.size - (@trailer else 0) - first) / size {
      if has_data(file, first + row * size, size) { result is not none }
    }
  }

  (some(header), some(length)) = (@header, @length) else return none
  var records = (file.size - (@trailer else 0) - header) / length
  while records >= periods.min_records {
    start = header + (records - 1) * length
    if not is_blank(file[start..start + length]) {
      return layouts.divide(file.size, header, length, records)
    }

    records -= 1
  }

  none
}

fn is_blank(record: [u8]) -> Bool {
  record.all(byte => byte == 0x00) or record.all(byte => byte == 0xff)
}

// Records begin at the given header, and every whole one before the given trailer is a row, but for
// blank ones at the end.
pub spec fn Known.divides_into(self, file: [u8], division: Division) -> Bool {
  (some(header), some(length)) = (@header, @length) else return false
  whole = (file.size - (@trailer else 0) - header) / length
  division.header == header
    and division.length == length
    and 16 <= division.records <= whole
    and header + division.records * length + division.trailer == file.size
    and has_data(file, header + (division.records - 1) * length, length)
    and every row in division.records..whole { not has_data(file, header + row * length, length) }
}

spec fn has_data(file: [u8], start: Int, length: Int) -> Bool {
  0 <= start <= start + length <= file.size
    and (any byte in file[start..start + length] { byte != 0 })
    and (any byte in file[start..start + length] { byte != 255 })
}
