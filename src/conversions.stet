// The scale factors and epochs that may turn a stored number into a value.
import time
import ./epochs { Epoch }
import ./fields { Encoding }
import ./quantities { Quantity }
import ./scales { Scale }

pub type Conversion =
  | scaled(Exponent)  // `scaled(-2)` multiplies by 0.01
  | counted(Timebase)
  | given_scale(Scale)  // these two are a pin's, and the others are assumed
  | given_epoch(Epoch)

pub fn Conversion.is_given(self) -> Bool { self is :given_scale(_) | :given_epoch(_) }

pub type Exponent = Int where -7 <= it <= 2

// `words` are those of a pin. `unit` is in seconds, and `epoch` in seconds since 1970.
pub table Timebase | title: Str                      | words: Str                | unit: F64 | epoch: F64 {
  unix             | "seconds since 1970-01-01"      | "seconds,1970-01-01"      | 1.0       | 0.0
  unix_ms          | "milliseconds since 1970-01-01" | "milliseconds,1970-01-01" | 0.001     | 0.0
  unix_minutes     | "minutes since 1970-01-01"      | "minutes,1970-01-01"      | 60.0      | 0.0
  unix_days        | "days since 1970-01-01"         | "days,1970-01-01"         | 86_400.0  | 0.0
  seconds_2000     | "seconds since 2000-01-01"      | "seconds,2000-01-01"      | 1.0       | 946_684_800.0
  seconds_1980     | "seconds since 1980-01-01"      | "seconds,1980-01-01"      | 1.0       | 315_532_800.0
  seconds_1904     | "seconds since 1904-01-01"      | "seconds,1904-01-01"      | 1.0       | -2_082_844_800.0
  seconds_1900     | "seconds since 1900-01-01"      | "seconds,1900-01-01"      | 1.0       | -2_208_988_800.0
  days_1950        | "days since 1950-01-01"         | "days,1950-01-01"         | 86_400.0  | -631_152_000.0
  matlab           | "MATLAB serial days"            | "matlab"                  | 86_400.0  | -62_167_305_600.0
}

// Returns the conversions to try, if the quantity were stored in this encoding.
pub fn worth_trying(quantity: Quantity, encoding: Encoding) -> List<Conversion> {
  if quantity.role is :calendar {
    return if encoding.width < 4 { [] } else { Timebase.all.map(base => Conversion.counted(base)) }
  }

  if encoding is :int64 and quantity.role is :measurement { return [] }

  // A float needs a scale only for a change of unit, as from pascals to hectopascals.
  smallest = if encoding.kind is :float { -3 } else { -7 }
  var conversions = List<Conversion>()
  for exponent in reverse smallest..3 { conversions.push(:scaled(exponent)) }
  conversions
}

const powers_of_ten = [1.0, 1e1, 1e2, 1e3, 1e4, 1e5, 1e6, 1e7]

pub fn Conversion.apply(self, raw: F64) -> F64 {
  match self {
    // Dividing is exact to the last digit, where 3510 * 0.01 would land just above 35.1.
    :scaled(exponent) if exponent < 0 => raw / powers_of_ten[-exponent]
    :scaled(exponent) => raw * powers_of_ten[exponent]
    :counted(base) => raw * base.unit + base.epoch
    :given_scale(scale) => scale.apply(raw)
    :given_epoch(epoch) => epoch.apply(raw)
  }
}

// Returns how far apart the values are, of stored numbers that are this far apart.
pub fn Conversion.distance(self, stored: F64) -> F64 {
  match self {
    :scaled(_) => @apply(stored)
    :counted(base) => stored * base.unit
    :given_scale(scale) => stored * scale.unit()
    :given_epoch(epoch) => stored * epoch.unit_in_seconds()
  }
}

// A range includes its ends, but the nearest float32 to 8.3 is a little above it. So this moves
// each end out to where a float would store it.
pub fn Conversion.with_stored_ends(self, quantity: Quantity, encoding: Encoding) -> Quantity {
  // Only a float's ends move.
  claim identical(result, Quantity { ..quantity, low: result.low, high: result.high })
  claim if quantity.low < quantity.high
      and (encoding.kind is not :float or self is :counted(_) | :given_epoch(_)) {
    result.low == quantity.low and result.high == quantity.high
  }

  Quantity {
    ..quantity,
    low: min(quantity.low, @read_back(quantity.low, encoding)),
    high: max(quantity.high, @read_back(quantity.high, encoding)),
  }
}

fn Conversion.read_back(self, value: F64, encoding: Encoding) -> F64 {
  if encoding.kind is not :float { return value }

  exact = match self {
    :scaled(exponent) => unscaled(value, exponent) else return value
    :given_scale(scale) => scale.undo(value) else return value
    :counted(_) | :given_epoch(_) => return value
  }

  stored = if encoding is :float32 { F64(F32(exact)) } else { exact }
  if stored.is_finite() { @apply(stored) } else { value }
}

// This moves the decimal point in the text, since multiplying would round a second time.
fn unscaled(value: F64, exponent: Exponent) -> F64? {
  text = "{value}"
  (digits, power) = text.cut('e')
  places = (power else "0").to_int() else panic("a float's power of ten is a number")
  "{digits}e{places - exponent}".to_float()
}

// There's one for each exponent, from the lowest up.
const factors: List<Text> = [
  "0.0000001", "0.000001", "0.00001", "0.0001", "0.001", "0.01", "0.1", "1", "10", "100",
]

// Says what's assumed or given, as in "x 0.01" or "given hours since 2019-01-01, UTC".
pub fn Conversion.title(self) -> Text {
  match self {
    :scaled(exponent) => "x {factors[exponent + 7]}"
    :counted(base) => "{base.title}, UTC"
    :given_scale(scale) => "given {scale.title()}"
    :given_epoch(epoch) => "given {epoch.title}, UTC"
  }
}

// Returns what follows the format in a pin, as in "0.01" or "seconds,1970-01-01".
pub fn Conversion.words(self) -> Text {
  match self {
    :scaled(exponent) => factors[exponent + 7]
    :counted(base) => base.words
    :given_scale(scale) => scale.words()
    :given_epoch(epoch) => epoch.words
  }
}

// What a reader would make of a stored number, going by the title. Times are seconds since 1970.
pub spec fn as_stated(title: Str, raw: F64) -> F64? {
  match title {
    "x 100" => raw * 100.0
    "x 10" => raw * 10.0
    "x 1" => raw
    "x 0.1" => raw / 10.0
    "x 0.01" => raw / 100.0
    "x 0.001" => raw / 1000.0
    "x 0.0001" => raw / 10_000.0
    "x 0.00001" => raw / 100_000.0
    "x 0.000001" => raw / 1_000_000.0
    "x 0.0000001" => raw / 10_000_000.0
    "seconds since 1970-01-01, UTC" => raw
    "milliseconds since 1970-01-01, UTC" => raw * 0.001
    "minutes since 1970-01-01, UTC" => raw * 60.0
    "days since 1970-01-01, UTC" => raw * 86_400.0
    "seconds since 2000-01-01, UTC" => raw + 946_684_800.0
    "seconds since 1980-01-01, UTC" => raw + 315_532_800.0
    "seconds since 1904-01-01, UTC" => raw + -2_082_844_800.0
    "seconds since 1900-01-01, UTC" => raw + -2_208_988_800.0
    "days since 1950-01-01, UTC" => raw * 86_400.0 + -631_152_000.0
    "MATLAB serial days, UTC" => raw * 86_400.0 + -62_167_305_600.0
    else => none
  }
}

// The scale or the epoch that's said to be assumed is the one that's applied.
pub proof fn title_is_applied(conversion: Conversion, raw: F64) {
  require raw.is_finite() and not conversion.is_given()
  claim as_stated(conversion.title(), raw) == conversion.apply(raw)

  is_applied = as_stated(conversion.title(), raw) == conversion.apply(raw)
  match conversion {
    :scaled(exponent) => {
      prove is_applied by { cases exponent }
    }
    :counted(base) => {
      prove if base is :unix { is_applied }
      prove if base is :unix_ms { is_applied }
      prove if base is :unix_minutes { is_applied }
      prove if base is :unix_days { is_applied }
      prove if base is :seconds_2000 { is_applied }
      prove if base is :seconds_1980 { is_applied }
      prove if base is :seconds_1904 { is_applied }
      prove if base is :seconds_1900 { is_applied }
      prove if base is :days_1950 { is_applied }
      prove if base is :matlab { is_applied }
    }
    :given_scale(_) | :given_epoch(_) => {}
  }
}

// Formats a stored number's value, which is within its quantity's range.
pub fn Conversion.show(self, raw: F64, encoding: Encoding) -> Text {
  claim if self is not :given_scale(_) { result == @show_value(@apply(raw), encoding) }

  // A given scale may call for more digits than a float has, so it works from the stored number.
  match self {
    :given_scale(scale) if encoding.kind is not :float => scale.show_integer(raw)
    :given_scale(scale) if encoding is :float32 and scale.has_offset() => scale.show_float32(raw)
    else => @show_value(@apply(raw), encoding)
  }
}

// Formats a value with the digits that its encoding holds.
fn Conversion.show_value(self, value: F64, encoding: Encoding) -> Text {
  match self {
    :counted(_) | :given_epoch(_) => {
      ms = (value * 1000.0).round().to_int() else panic("a time in range is finite")
      time.format(Moment.from_ms(ms)).replace(".000Z", "Z")
    }
    :scaled(exponent) if encoding.kind is not :float => value.to_fixed(max(-exponent, 0))
    _ if encoding is :float32 and F32(value).is_finite() => "{F32(value)}"
    else => "{value}"
  }
}
