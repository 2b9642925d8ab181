fn shown(conversion: Conversion, raw: F64, encoding: Encoding) -> Text {
  conversion.show(raw, encoding)
}

test shown {
  :scaled(-2), 1500.0, :int16                     => "15.00"
  :scaled(-2), -5.0, :int16                       => "-0.05"
  :scaled(1), 12.0, :uint8                        => "120"
  :scaled(0), F64(F32(15.1)), :float32            => "15.1"
  :scaled(0), 15.123456789, :float64              => "15.123456789"
  :counted(:unix_ms), 1_551_398_400_250.0, :int64 => "2019-03-01T00:00:00.250Z"
}

// These were worked out with Python's datetime.
table march_2019(base: Timebase) -> F64 {
  :unix         => 1_551_398_400.0
  :unix_ms      => 1_551_398_400_000.0
  :unix_minutes => 25_856_640.0
  :unix_days    => 17_956.0
  :seconds_2000 => 604_713_600.0
  :seconds_1980 => 1_235_865_600.0
  :seconds_1904 => 3_634_243_200.0
  :seconds_1900 => 3_760_387_200.0
  :days_1950    => 25_261.0
  :matlab       => 737_485.0
}

test "every timebase gives the same day" {
  base = each(Timebase.all)
  expect shown(:counted(base), march_2019(base), :float64) == "2019-03-01T00:00:00Z"
}

test "the stated factor is the one that's applied" (exponent: Exponent) {
  conversion = Conversion.scaled(exponent)
  factor = conversion.title().trim_prefix("x ").to_float() else panic("not a number")
  expect factor == F64.from_decimal(1, exponent)
  expect conversion.apply(3510.0) == F64.from_decimal(3510, exponent)
}

test "a range takes in no float32 beyond those that are nearest to its ends" {
  (low, high) = each((7.7, 8.3), (8.0, 16.0), (-0.1, 1e-7), (0.0, 1e25))
  range = Quantity { name: "x", role: :measurement, low, high }
  stored = Conversion.scaled(0).with_stored_ends(range, :float32)
  expect stored.allows(F64(F32(low))) and stored.allows(F64(F32(high)))
  expect F32(stored.low) == F32(low) and F32(stored.high) == F32(high)
  expect Conversion.scaled(0).with_stored_ends(range, :int32) == range
}

test "an end that's too large to store stays where it is" {
  range = Quantity { name: "x", role: :measurement, low: -1e308, high: 1e308 }
  expect Conversion.scaled(-3).with_stored_ends(range, each(Encoding.float32, Encoding.float64))
    == range
}

test "an end moves out by no more than its float's rounding" (digits: i32, exponent: Exponent) {
  (encoding, rounding) = each((Encoding.float32, 2.0.powi(-24)), (Encoding.float64, 2.0.powi(-51)))
  (low, high) = (F64.from_decimal(digits, -4), F64.from_decimal(Int(digits) + 1, -4))
  range = Quantity { name: "x", role: :measurement, low, high }
  stored = Conversion.scaled(exponent).with_stored_ends(range, encoding)
  expect 0.0 <= low - stored.low <= rounding * low.abs()
  expect 0.0 <= stored.high - high <= rounding * high.abs()
}

fn shown_since(words: Str, raw: F64) -> Text? {
  shown(:given_epoch(try Epoch.parse(words)), raw, :float64)
}

test shown_since {
  "milliseconds,2019-03-01", 1250.0     => "2019-03-01T00:00:01.250Z"
  "seconds,1904-01-01", 3_634_243_200.0 => "2019-03-01T00:00:00Z"
  "minutes,2019-03-01", -1.0            => "2019-02-28T23:59:00Z"
  "hours,2019-01-01", 1280.0            => "2019-02-23T08:00:00Z"
  "days,2020-02-29", 1.5                => "2020-03-01T12:00:00Z"
  "matlab", 737_485.0                   => "2019-03-01T00:00:00Z"
  "weeks,2019-01-01", 0.0               => none
  "days,2019-02-29", 0.0                => none
  "days,2019-01-01,0", 0.0              => none
  "days", 0.0                           => none
}

test "a range takes in the float that's nearest to each end, at a given scale and offset" {
  (factor, low, high) = each(("1", 288.25, 288.45), ("-1", -288.25, -288.45))
  given = Conversion.given_scale(Scale.parse(factor, "-273.15") else panic("it's a scale"))
  range = Quantity { name: "x", role: :measurement, low: 15.1, high: 15.3 }
  stored = given.with_stored_ends(range, :float32)
  for end in [F32(low), F32(high)] {
    expect stored.allows(given.apply(F64(end)))
    outward = if end == F32(low) { 0.0 } else { 2.0 * end }
    expect not stored.allows(given.apply(F64(end.nextafter(outward))))
  }
}
