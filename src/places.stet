// Where a field lies among records of one length, and how two such places lie to each other.
import ./fields { Format }
import ./periods { Span }

// Where a field lies before the header's length is known. `phase` is its position in the file,
// modulo the record length, so it may wrap round the end.
pub data Place { phase: Size, format: Format }

// Returns the position in the file of each occurrence that's wholly inside the span.
pub fn Place.positions(self, span: Span, length: Size) -> List<Size> {
  (first, count) = @occurrences(span, length)
  List.filled_by(count, row => Size(first + row * length))
}

// Returns the position of the first occurrence in the span, and how many there are.
pub fn Place.occurrences(self, span: Span, length: Size) -> (Int, Int) {
  first = span.start + (@phase - span.start).floor_mod(length)
  last = span.end - @format.width()
  (first, if first > last { 0 } else { (last - first) / length + 1 })
}

pub fn Place.overlaps(self, other: Place, length: Size) -> Bool {
  (other.phase - @phase).floor_mod(length) < @format.width()
    or (@phase - other.phase).floor_mod(length) < other.format.width()
}

pub fn Place.is_inside(self, other: Place, length: Size) -> Bool {
  (@phase - other.phase).floor_mod(length) + @format.width() <= other.format.width()
}

pub fn Place.is_part_of(self, other: Place, length: Size) -> Bool {
  @format.width() < other.format.width() and @is_inside(other, length)
}

// Returns how many of this place's bytes are higher than those of a part of it.
pub fn Place.bytes_above(self, part: Place, length: Size) -> Int {
  if not part.is_part_of(self, length) { return 0 }

  before = @distance_to(part, length)
  if @format.order is :big { before } else { @format.width() - before - part.format.width() }
}

// Returns how far after this place an overlapping one starts, which is negative if it's before.
pub fn Place.distance_to(self, other: Place, length: Size) -> Int {
  after = (other.phase - @phase).floor_mod(length)
  if after < @format.width() { after } else { after - length }
}
