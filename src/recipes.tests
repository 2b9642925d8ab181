import ./conversions { Conversion, Exponent, Timebase }
import ./fields { Format }
import ./framing
import ./made_up
import ./quantities { Quantity }

// Returns the cell that the number gives, and its text.
fn read_as(conversion: Conversion, format: Format, quantity: Quantity, raw: F64) -> Text? {
  range = conversion.with_stored_ends(quantity, format.encoding)
  if range.allows(conversion.apply(raw)) { conversion.show(raw, format.encoding) } else { none }
}

fn expect_alike(conversion: Conversion, format: Format, quantity: Quantity, raw: F64) {
  var known = Known { length: 9, header: 0 }
  field = Field { offset: 1, finding: made_up.finding(quantity, format, conversion) }
  known.pin(pin_text(field), [quantity])
  pin = known.pins[0]
  expect pin.byte == 1 and pin.format == format
  expect read_as(pin.conversion, format, quantity, raw)
    == read_as(conversion, format, quantity, raw)
}

test "a scale's pin reads each number as the scale does, even at the ends of a range" (
  digits: i32,
  exponent: Exponent,
) {
  format = each(fields.searched_formats().filter(each => each.width() > 2))
  places = if format.encoding.kind is :float { 3 } else { 0 }
  low = F64.from_decimal(digits, exponent - places)
  quantity = Quantity { name: "x", role: :elapsed, low, high: low + 1.0 }
  stored = F64.from_decimal(digits, -places)
  around = match format.encoding {
    :float32 =>
      [F32(stored).nextafter(-1e9), F32(stored), F32(stored).nextafter(1e9)].map(raw => F64(raw))
    :float64 => [stored.nextafter(-1e9), stored, stored.nextafter(1e9)].map(raw => raw)
    else => [stored - 1.0, stored, stored + 1.0].map(raw => raw)
  }

  for raw in around { expect_alike(:scaled(exponent), format, quantity, raw) }
}

test "an epoch's pin reads each number as the epoch does" (count: u32) {
  base = each(Timebase.all)
  raw = (F64(made_up.launch) + F64(count) / 7.0 - base.epoch) / base.unit
  clock = quantities.parse_clock("time=2019-01-01..2030-12-31")
  expect_alike(
    :counted(base),
    Format { encoding: :float64, order: :big },
    clock,
    each(raw, raw.round()),
  )
}

fn warning_for(file: [u8]) -> Text? {
  records_warning(
    file,
    framing.frame(file, search.rank(file, made_up.mooring_quantities())[0])[0],
    none,
  )
}

test "a recipe that doesn't read its layout's records says so" {
  expect warning_for(made_up.mooring(60) + List.filled(35, u8(255))) is none
  expect warning_for(made_up.mooring(60) + made_up.text_header(35))
    == "The recipe reads 63 records from this file, and the layout 60. Add --trailer 35 to leave out the rest."
  expect warning_for(made_up.mooring(60) + List.filled(10, u8(0)))
    == "The recipe reads 60 records from this file, and the layout 61. The rest are blank."
  expect warning_for(made_up.text_header(30) + made_up.mooring(15))
    == "With this recipe, nothing fits this file."
}

// Each record has a clock, a temperature from 2 to 3 in 16 bits, and then these bytes.
fn width_warnings_for(range: Str, high_bytes: [u8], texts: [Str] = []) -> List<Text> {
  degrees = made_up.Channel { packing: :little(2), values: made_up.drifting(100, 25_000.0, 5000.0) }
  rest = high_bytes.map(byte => made_up.Channel {
    packing: :little(1),
    values: List.filled(100, F64(byte)),
  })

  file = made_up.records(made_up.mooring_channels(100)[..1] + [degrees] + rest)
  wanted = [
    quantities.parse_measurement("t={range}"),
    quantities.parse_measurement("flag=5000..6000"),
  ]
  var known = Known { length: file.size / 100, header: 0 }
  for text in texts { known.pin(text, wanted) }
  width_warnings(file, framing.frame(file, search.rank(file, wanted, known)[0])[0])
}

test "a recipe names each wider format that reads the same, if its own can't hold the range" {
  start = "t may be wider than int16le, which can't hold all of its range. This file gives the same"
    + " readings as int24le at byte 4 or uint24le at byte 4"
  expect width_warnings_for(each("1..3.2768", "-3.2769..3.2"), [0, 0])
    == ["{start} or int32le at byte 4 or uint32le at byte 4."]
  expect width_warnings_for("1..8", [0, 7]) == ["{start}."]

  expect width_warnings_for("-3.2768..3.2767", [0, 0]).is_empty()
  expect width_warnings_for("1..8", each(List<u8>(), [7, 0])).is_empty()
}

test "a recipe doesn't widen a pin, or a field into a pin's bytes" {
  expect width_warnings_for("1..8", [0, 0], [each("t=4,int16le,0.0001", "flag=6,uint8,1")])
    .is_empty()
}
