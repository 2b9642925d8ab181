// Trial fields, and their decoding by Python's struct module. fields.py answers the port.

pub type Kind = signed | unsigned | float

// `code` is the struct module's format character, or for 24 bits, that of fields.py.
pub table Encoding | code: Str | width: Width | kind: Kind {
  int8             | "b"       | 1            | :signed
  uint8            | "B"       | 1            | :unsigned
  int16            | "h"       | 2            | :signed
  uint16           | "H"       | 2            | :unsigned
  int24            | "t"       | 3            | :signed
  uint24           | "T"       | 3            | :unsigned
  int32            | "i"       | 4            | :signed
  uint32           | "I"       | 4            | :unsigned
  int64            | "q"       | 8            | :signed
  float32          | "f"       | 4            | :float
  float64          | "d"       | 8            | :float
}

pub fn Encoding.count_values(self) -> F64 { F64(i128(1) << (8 * @width)) }

// Returns what this encoding reads where a number was written at its width, signed or unsigned. An
// integer has none for a number that doesn't fit either way.
pub fn Encoding.reads_as(self, written: F64) -> F64? {
  if @kind is :float { return written }

  values = @count_values()
  if written != written.round() or not (-values / 2.0 <= written < values) { return none }

  match @kind {
    :signed if written >= values / 2.0 => written - values
    :unsigned if written < 0.0 => written + values
    else => written
  }
}

pub type Width = Int where 1 <= it <= 8

pub table Order | code: Str | title: Str      | suffix: Str {
  little        | "<"       | "little-endian" | "le"
  big           | ">"       | "big-endian"    | "be"
}

pub data Format { encoding: Encoding, order: Order }

pub fn Format.width(self) -> Width { @encoding.width }

pub fn Format.title(self) -> Text {
  if @width() == 1 { @encoding.name } else { "{@encoding.name} {@order.title}" }
}

// Names it as a pin does, as in "uint16le".
pub fn Format.word(self) -> Text {
  if @width() == 1 { @encoding.name } else { "{@encoding.name}{@order.suffix}" }
}

// A single byte has no byte order, so it's listed only once.
pub fn all_formats() -> List<Format> {
  Encoding.all
    .flat_map(encoding => Order.all.map(order => Format { encoding, order }))
    .filter(format => format.width() > 1 or format.order is :little)
}

// A field of 24 bits is read only when it's pinned.
pub fn searched_formats() -> List<Format> { all_formats().filter(format => format.width() != 3) }

pub port Struct {
  // Calls `struct.unpack`, and returns its values as floats.
  unpack(format: Str, packed: [u8]) readonly within 60s -> List<F64>
}

// The number that a field's bytes hold.
pub spec fn stored_number(bytes: [u8], format: Format) -> F64 {
  opaque
  bits = if format.order is :big { big_endian(bytes) } else { little_endian(bytes) }
  values = 1 << (8 * format.width())
  match format.encoding {
    :float32 => F64(F32.from_bits(u32.wrap(bits)))
    :float64 => F64.from_bits(u64.wrap(bits))
    _ if format.encoding.kind is :signed =>
      F64(Int.wrap(if 2 * bits >= values { bits - values } else { bits }))
    else => F64(u32.wrap(bits))
  }
}

// The number that's stored from `at` on, unless that runs past the end.
pub spec fn holds_number(file: [u8], at: Int, format: Format, number: F64) -> Bool {
  0 <= at <= file.size - format.width()
    and identical(number, stored_number(file[at..at + format.width()], format))
}

// What the proofs assume of Python: where it gave the right count of values, they were right too.
pub spec fn struct_is_right() -> Bool {
  every Struct.unpack(pattern, packed) returned answer {
    every format: Format {
      if answer is :ok(values)
          and pattern == "{format.order.code}{values.size}{format.encoding.code}"
          and packed.size == values.size * format.width() {
        every index, value in values { holds_number(packed, index * format.width(), format, value) }
      }
    }
  }
}

pub type DecodeError = wrong_count(Size, Size) | no_answer

pub DecodeError is Shown {
  fn text(self) -> LogLine {
    match self {
      :wrong_count(asked, got) => "Python's struct returned {got} values for {asked} records"
      :no_answer => "Python's struct didn't answer"
    }
  }
}

// This bounds Python's memory, which is several times Stet's for each value.
const max_values_per_call = 1 << 16

// Returns the number that's stored at each of the positions in the file.
pub fn decode(file: [u8], positions: [Size], format: Format) -> List<F64> {
  claim if succeeds { result.size == positions.size }
  claim if succeeds and struct_is_right() {
    every index, at in positions { holds_number(file, at, format, result[index]) }
  }

  var values = List<F64>()
  while values.size < positions.size {
    batch = positions[values.size..].first_items(max_values_per_call)
    values.append(decode_batch(file, batch, format))
  }

  values
}

fn decode_batch(file: [u8], positions: [Size], format: Format) -> List<F64> {
  claim if succeeds { result.size == positions.size }
  claim if succeeds and struct_is_right() {
    every index, at in positions { holds_number(file, at, format, result[index]) }
  }

  packed = gather(file, positions, format.width())
  pattern = "{format.order.code}{positions.size}{format.encoding.code}"
  :ok(values) = Struct.unpack(pattern, packed) else fail DecodeError.no_answer
  if values.size != positions.size { fail DecodeError.wrong_count(positions.size, values.size) }
  values
}

// Returns the `width` bytes at each position, end to end.
fn gather(file: [u8], positions: [Size], width: Width) -> List<u8> {
  claim result.size == positions.size * width
  claim every index, at in positions {
    at + width <= file.size and result[index * width..index * width + width] == file[at..at + width]
  }

  var packed = List<u8>()
  for at in positions { packed.extend(file[at..at + width]) }

  packed
}
