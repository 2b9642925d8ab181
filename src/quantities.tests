test "a measurement has a name and a range" {
  expect parse_measurement("water temp = -2..35.5")
    == Quantity { name: "water temp", role: :measurement, low: -2.0, high: 35.5 }
}

test "a range of dates includes its last day" {
  expect parse_clock("time=1970-01-02..1970-01-02")
    == Quantity { name: "time", role: :calendar, low: 86_400.0, high: 172_799.999 }
}

test "a clock's range can be two times, or two numbers" {
  expect parse_clock("t=1970-01-01T00:01:00Z..1970-01-01T00:02:00Z")
    == Quantity { name: "t", role: :calendar, low: 60.0, high: 120.0 }
  expect parse_clock("uptime=0..1e7")
    == Quantity { name: "uptime", role: :elapsed, low: 0.0, high: 1e7 }
}

test "each mistake is named" {
  expect parse_measurement(each("t", "t=5", "t=0...5")) fails Mistake.no_range
  expect parse_measurement(each("=0..5", "a\nb=0..5")) fails Mistake.bad_name
  expect parse_measurement(
    each("t=a..5", "t=0..inf", "t=nan..1", "t=0..1e999")
  ) fails Mistake.bad_numbers
  expect parse_measurement(each("t=5..5", "t=6..5")) fails Mistake.backward
  expect parse_clock(each("t=2019-02-30..2020-01-01", "t=0..2020-01-01")) fails Mistake.bad_dates
}

test "a direction wraps, and a measurement never does" {
  expect parse_direction("wind=-180..180")
    == Quantity { name: "wind", role: :measurement, low: -180.0, high: 180.0, wraps: true }
  expect not parse_measurement("wind=0..360").wraps
}
