// The scale factors and epochs that may turn a stored number into a value.
import time
import ./fields { Encoding }
import ./quantities { Quantity }

// `scaled(-2)` multiplies by 0.01.
pub type Conversion = scaled(Exponent) | counted(Timebase)

pub type Exponent = Int where -7 <= it <= 2

// `unit` is in seconds, and `epoch` in seconds since 1970.
pub table Timebase | title: Str                      | unit: F64 | epoch: F64 {
  unix             | "seconds since 1970-01-01"      | 1.0       | 0.0
  unix_ms          | "milliseconds since 1970-01-01" | 0.001     | 0.0
  unix_minutes     | "minutes since 1970-01-01"      | 60.0      | 0.0
  unix_days        | "days since 1970-01-01"         | 86_400.0  | 0.0
  seconds_2000     | "seconds since 2000-01-01"      | 1.0       | 946_684_800.0
  seconds_1980     | "seconds since 1980-01-01"      | 1.0       | 315_532_800.0
  seconds_1904     | "seconds since 1904-01-01"      | 1.0       | -2_082_844_800.0
  seconds_1900     | "seconds since 1900-01-01"      | 1.0       | -2_208_988_800.0
  days_1950        | "days since 1950-01-01"         | 86_400.0  | -631_152_000.0
  matlab           | "MATLAB serial days"            | 86_400.0  | -62_167_305_600.0
}

// Returns the conversions to try, if the quantity were stored in this encoding.
pub fn worth_trying(quantity: Quantity, encoding: Encoding) -> List<Conversion> {
  if quantity.role is :calendar {
    return if encoding.width < 4 { [] } else { Timebase.all.map(base => Conversion.counted(base)) }
  }

  if encoding is :int64 and quantity.role is :measurement { return [] }

  // A float needs a scale only for a change of unit, as from pascals to hectopascals.
  smallest = if encoding.kind is :float { -3 } else { -7 }
  var conversions = List<Conversion>()
  for exponent in reverse smallest..3 { conversions.push(:scaled(exponent)) }
  conversions
}

const powers_of_ten = [1.0, 1e1, 1e2, 1e3, 1e4, 1e5, 1e6, 1e7]

pub fn Conversion.apply(self, raw: F64) -> F64 {
  match self {
    // Dividing is exact to the last digit, where 3510 * 0.01 would land just above 35.1.
    :scaled(exponent) if exponent < 0 => raw / powers_of_ten[-exponent]
    :scaled(exponent) => raw * powers_of_ten[exponent]
    :counted(base) => raw * base.unit + base.epoch
  }
}

// Says what's assumed, as in "x 0.01" or "seconds since 1970-01-01".
pub fn Conversion.title(self) -> Text {
  match self {
    :scaled(_) => "x {@apply(1.0).without_exponent()}"
    :counted(base) => "{base.title}, UTC"
  }
}

// Formats a value that's within its quantity's range, with the digits that its encoding holds.
pub fn Conversion.show(self, value: F64, encoding: Encoding) -> Text {
  match self {
    :counted(_) => {
      ms = (value * 1000.0).round().to_int() else panic("a time in range is finite")
      time.format(Moment.from_ms(ms)).replace(".000Z", "Z")
    }
    :scaled(_) if encoding is :float32 and F32(value).is_finite() => "{F32(value)}"
    :scaled(_) if encoding.kind is :float => "{value}"
    :scaled(exponent) => value.to_fixed(max(-exponent, 0))
  }
}
