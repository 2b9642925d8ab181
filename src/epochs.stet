// A clock's unit and epoch, as the user typed them.
import time

table Unit     | in_seconds: F64 {
  milliseconds | 0.001
  seconds      | 1.0
  minutes      | 60.0
  hours        | 3600.0
  days         | 86_400.0
}

pub type Epoch {
  pub readonly words: Text,  // as in a pin, such as "hours,2019-01-01"
  pub readonly title: Text,
  unit: Unit,
  start: F64,  // in seconds since 1970
}

pub Epoch is Equal

pub fn Epoch.parse(words: Str) -> Epoch? {
  if words == "matlab" {
    return Epoch { words, title: "MATLAB serial days", unit: :days, start: -62_167_305_600.0 }
  }

  (name, some(day)) = words.cut(',') else return none
  unit = try Unit.from_name(name)
  date = try time.Date.parse(day)
  Epoch { words, title: "{name} since {day}", unit, start: F64(date.start_of_day().seconds()) }
}

// Returns the time in seconds since 1970.
pub fn Epoch.apply(self, raw: F64) -> F64 {
  // Dividing gives just the float that a range has for that millisecond.
  if @unit is :milliseconds { return (raw + 1000.0 * @start) / 1000.0 }
  raw * @unit.in_seconds + @start
}

pub fn Epoch.unit_in_seconds(self) -> F64 { @unit.in_seconds }
