// A scale and an offset that the user typed. They're decimals, so integers are scaled exactly.
import big { Integer }

const max_places = 12

// Floats hold every integer up to this, and tell apart all decimals with fewer digits.
const max_exact = 1e15

// A float can't be taken for the very integer that was stored beyond this.
const max_stored = 1 << 53

pub type Scale {
  factor_text: Text,
  offset_text: Text?,
  places: Size,
  factor: Integer,  // this and the offset are in units of the last place
  offset: Integer,
  near_factor: F64,  // these are the same, as floats
  near_offset: F64,
  near_divisor: F64,
}

pub Scale is Equal

// Returns none unless both are plain decimals, and the factor isn't 0.
pub fn Scale.parse(factor_text: Str, offset_text: Str?) -> Scale? {
  places = max(count_places(factor_text), count_places(offset_text else "0"))
  if places > max_places { return none }

  factor = try parse_units(factor_text, places)
  offset = try parse_units(offset_text else "0", places)
  if factor.is_zero() { return none }

  Scale {
    factor_text,
    offset_text,
    places,
    near_factor: try factor.to_float(),
    near_offset: try offset.to_float(),
    near_divisor: F64.from_decimal(1, places),
    factor,
    offset,
  }
}

fn count_places(text: Str) -> Size { text.cut('.').1?.size else 0 }

fn parse_units(text: Str, places: Size) -> Integer? {
  (whole, fraction) = (text.strip_prefix("-") else text).cut('.')
  digits = "{whole}{fraction else ""}"
  if digits.is_empty() or not digits.bytes.all(byte => byte.is_digit()) { return none }

  units = (try Integer.parse_decimal(digits)).mul(ten_to(places - count_places(text)))
  if text.starts_with("-") { units.neg() } else { units }
}

fn ten_to(power: Size) -> Integer { Integer.from_int(10).pow(power) }

// Says what was typed, as in "x 0.001 - 5".
pub fn Scale.title(self) -> Text {
  offset = @offset_text else return "x {@factor_text}"
  match offset.strip_prefix("-") {
    some(size) => "x {@factor_text} - {size}"
    none => "x {@factor_text} + {offset}"
  }
}

// Returns the numbers as a pin has them.
pub fn Scale.words(self) -> Text {
  if @offset_text is some(offset) { "{@factor_text},{offset}" } else { @factor_text }
}

// Returns how much the value changes when the stored number does by 1.
pub fn Scale.unit(self) -> F64 { @near_factor.abs() / @near_divisor }

pub fn Scale.has_offset(self) -> Bool { not @offset.is_zero() }

// For an integer this is the float that's nearest to its exact value, just as the end of a range
// is.
pub fn Scale.apply(self, raw: F64) -> F64 {
  stored = raw + 0.0  // This drops the sign of a zero.
  product = stored * @near_factor
  if product.abs() + @near_offset.abs() >= max_exact and @exact_units(stored) is some(units) {
    return @comparable(units)
  }

  (product + @near_offset) / @near_divisor
}

pub proof fn Scale.zeros_agree(self, a: F64, b: F64) {
  claim if a == b { identical(@apply(a), @apply(b)) }

  prove if a == b { identical(a + 0.0, b + 0.0) }
}

fn Scale.exact_units(self, raw: F64) -> Integer? {
  if raw != raw.round() { return none }
  @factor.mul_int(try raw.to_int(-max_stored, max_stored)).add(@offset)
}

// A value with many digits may round to the same float as a shorter number, which a range could
// end at. Then this returns the next float, so that the value stays on its own side of that end.
fn Scale.comparable(self, units: Integer) -> F64 {
  nearest = units.divide_to_float(ten_to(@places)) else return F64(units.sign()) * F64.infinity()
  (digits, power) = nearest.decimal_digits() else return nearest
  if F64(digits.abs()) >= max_exact or power + @places < 0 { return nearest }

  side = units.compare(ten_to(power + @places).mul_int(digits))
  if side == 0 { nearest } else { nearest.nextafter(F64(side) * F64.infinity()) }
}

// Returns the number that would have to be stored for this value, if there's a float near it.
pub fn Scale.undo(self, value: F64) -> F64? {
  (digits, power) = try value.decimal_digits()
  finer = ten_to(max(-power, 0))
  units = ten_to(max(power, 0) + @places).mul_int(digits)
  units.sub(@offset.mul(finer)).divide_to_float(@factor.mul(finer))
}

// Formats an integer's value, with as many places as were typed.
pub fn Scale.show_integer(self, raw: F64) -> Text {
  units = @exact_units(raw) else return @apply(raw).to_fixed(@places)
  digits = units.abs().decimal().pad_start(@places + 1, '0')
  point = digits.size - @places
  sign = if units.negative { "-" } else { "" }
  if @places == 0 { "{sign}{digits}" } else { "{sign}{digits[..point]}.{digits[point..]}" }
}

// An offset changes how many of a float32's digits mean anything. So this formats its value with
// the fewest places that tell the stored number from the next.
pub fn Scale.show_float32(self, raw: F64) -> Text {
  value = @apply(raw)
  gap = raw.abs() - F64(F32(raw.abs()).nextafter(0.0))
  for places in 0..=15 {
    rounded = value.round_to(places)
    if (rounded - value).abs() <= @unit() * gap / 2.0 { return "{rounded + 0.0}" }
  }

  "{value}"
}
