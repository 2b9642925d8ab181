import ./conversions { Conversion, Exponent, Timebase }
import ./fields { Format }
import ./framing
import ./made_up
import ./quantities { Quantity }

// Returns the cell that the number gives, and its text.
fn read_as(conversion: Conversion, format: Format, quantity: Quantity, raw: F64) -> Text? {
  range = conversion.with_stored_ends(quantity, format.encoding)
  if range.allows(conversion.apply(raw)) { conversion.show(raw, format.encoding) } else { none }
}

fn expect_alike(conversion: Conversion, format: Format, quantity: Quantity, raw: F64) {
  var known = Known { length: 9, header: 0 }
  field = Field { offset: 1, candidate: made_up.candidate(quantity, format, conversion) }
  known.pin(pin_text(field), [quantity])
  pin = known.pins[0]
  expect pin.byte == 1 and pin.format == format
  expect read_as(pin.conversion, format, quantity, raw)
    == read_as(conversion, format, quantity, raw)
}

test "a scale's pin reads each number as the scale does, even at the ends of a range" (
  digits: i32,
  exponent: Exponent,
) {
  format = each(fields.searched_formats().filter(each => each.width() > 2))
  places = if format.encoding.kind is :float { 3 } else { 0 }
  low = F64.from_decimal(digits, exponent - places)
  quantity = Quantity { name: "x", role: :elapsed, low, high: low + 1.0 }
  stored = F64.from_decimal(digits, -places)
  around = match format.encoding {
    :float32 =>
      [F32(stored).nextafter(-1e9), F32(stored), F32(stored).nextafter(1e9)].map(raw => F64(raw))
    :float64 => [stored.nextafter(-1e9), stored, stored.nextafter(1e9)].map(raw => raw)
    else => [stored - 1.0, stored, stored + 1.0].map(raw => raw)
  }

  for raw in around { expect_alike(:scaled(exponent), format, quantity, raw) }
}

test "an epoch's pin reads each number as the epoch does" (count: u32) {
  base = each(Timebase.all)
  raw = (F64(made_up.launch) + F64(count) / 7.0 - base.epoch) / base.unit
  clock = quantities.parse_clock("time=2019-01-01..2030-12-31")
  expect_alike(
    :counted(base),
    Format { encoding: :float64, order: :big },
    clock,
    each(raw, raw.round()),
  )
}

fn warning_for(file: [u8]) -> Text? {
  warning(file, framing.frame(file, search.rank(file, made_up.mooring_quantities())[0])[0], none)
}

test "a recipe that doesn't read its layout's records says so" {
  expect warning_for(made_up.mooring(60) + List.filled(35, u8(255))) is none
  expect warning_for(made_up.mooring(60) + made_up.text_header(35))
    == "The recipe reads 63 records from this file, and the layout 60. Add --trailer 35 to leave out the rest."
  expect warning_for(made_up.mooring(60) + List.filled(10, u8(0)))
    == "The recipe reads 60 records from this file, and the layout 61. The rest are blank."
  expect warning_for(made_up.text_header(30) + made_up.mooring(15))
    == "With this recipe, nothing fits this file."
}
