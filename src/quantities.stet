// What the buoy probably measured, with a believable range for each, as the user describes it.
import time
import ./turns

// A `calendar` clock's values and range are in seconds since 1970. An `elapsed` clock's are in
// whatever unit the user chose.
pub type Role = measurement | calendar | elapsed

pub data Quantity {
  name: Text,
  role: Role,
  low: F64,
  high: F64,
  wraps: Bool = false,  // a direction is a measurement whose range is one full turn
}

pub fn Quantity.is_clock(self) -> Bool { @role is :calendar | :elapsed }

pub fn Quantity.allows(self, value: F64) -> Bool { @low <= value and value <= @high }

pub fn Quantity.turn(self) -> F64 {
  if @wraps { @high - @low } else { turns.never_wraps }
}

// Returns the change between two readings, which for a direction is the short way round.
pub fn Quantity.step(self, from: F64, to: F64) -> F64 { turns.step(from, to, @turn()) }

pub table Mistake | message: Str {
  no_range        | "write it as NAME=LOW..HIGH"
  bad_name        | "the name can't be blank or hold control characters"
  bad_numbers     | "the range has to be two numbers, as in -2..35"
  bad_dates       | "the range has to be two dates, as in 2019-01-01..2020-12-31, or two numbers"
  backward        | "the range has to run from a lower value to a higher one"
}

// Reads a measurement such as "temperature=-2..35".
pub fn parse_measurement(text: Str) -> Quantity {
  (name, low, high) = split(text)
  (some(from), some(to)) = (parse_number(low), parse_number(high)) else fail Mistake.bad_numbers
  checked(name, :measurement, from, to)
}

// Reads a direction such as "wind=0..360".
pub fn parse_direction(text: Str) -> Quantity {
  Quantity { ..parse_measurement(text), wraps: true }
}

// Reads a clock such as "time=2019-01-01..2020-12-31" or "uptime=0..1e7".
pub fn parse_clock(text: Str) -> Quantity {
  (name, low, high) = split(text)
  if (parse_number(low), parse_number(high)) is (some(from), some(to)) {
    return checked(name, :elapsed, from, to)
  }

  from = parse_time(low, into_day: 0ms) else fail Mistake.bad_dates
  to = parse_time(high, into_day: 24h - 1ms) else fail Mistake.bad_dates
  checked(name, :calendar, from, to)
}

fn split(text: Str) -> (Str, Str, Str) {
  (name, some(range)) = text.cut('=') else fail Mistake.no_range
  (low, some(high)) = range.cut_text("..") else fail Mistake.no_range

  // "0...5" could mean 0 to 5, or 0 to 0.5.
  if high.starts_with(".") { fail Mistake.no_range }
  (name.trim(), low.trim(), high.trim())
}

fn checked(name: Str, role: Role, low: F64, high: F64) -> Quantity {
  if name.is_empty() or name.char_list().any(char => char.is_unsafe_to_print()) {
    fail Mistake.bad_name
  }

  if low >= high { fail Mistake.backward }
  Quantity { name, role, low, high }
}

fn parse_number(text: Str) -> F64? {
  number = try text.to_float()
  if number.is_finite() { number } else { none }
}

// Reads an RFC 3339 time, or a date, which stands for the time `into_day` after its midnight.
fn parse_time(text: Str, into_day: Duration) -> F64? {
  moment = if time.Date.parse(text) is some(date) {
    date.start_of_day() + into_day
  } else {
    try time.parse(text)
  }

  F64(moment.ms()) / 1000.0
}
