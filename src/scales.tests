fn scale(factor: Str, offset: Str? = none) -> Scale {
  Scale.parse(factor, offset) else panic("it's a scale")
}

fn shown(factor: Str, offset: Str?, raw: F64) -> Text { scale(factor, offset).show_integer(raw) }

// The long ones were worked out with Python's decimal.
test shown {
  "0.1", "900", 1122.0                      => "1012.2"
  "0.001", "-5", 4995.0                     => "-0.005"
  "-0.05", "20", 400.0                      => "0.00"
  "2.8125", none, 90.0                      => "253.1250"
  "2", "0.50", 3.0                          => "6.50"
  "-10", none, 0.0                          => "0"
  ".5", none, 3.0                           => "1.5"
  "1.000000000001", "-0.5", 4_294_967_295.0 => "4294967294.504294967295"
  "0.000000000001", "1000000", 7.0          => "1000000.000000000007"
}

test "a scale is a plain decimal of up to 12 places, and isn't 0" {
  bad = each(
    "",
    "-",
    ".",
    "1e3",
    "+1",
    "--1",
    "1.2.3",
    "1.-2",
    " 1",
    "1_0",
    "nan",
    "0.0000000000010",
  )
  expect Scale.parse(bad, none) is none and Scale.parse("1", bad) is none
  expect Scale.parse(each("0", "-0.00"), "1") is none
}

test "a title has the numbers as they were typed" {
  expect scale("0.10").title() == "x 0.10"
  expect scale("0.1", "900").title() == "x 0.1 + 900"
  expect scale("-0.001", "-5.0").title() == "x -0.001 - 5.0"
}

type Places = Size where it <= 12

fn typed(units: Int, places: Places) -> Text { F64.from_decimal(units, -places).to_fixed(places) }

test "an integer's value is exact, and is held to a range as it's shown" (
  raw: i32,
  factor: i32,
  factor_places: Places,
  offset: i32,
  offset_places: Places,
) {
  if factor == 0 { return }

  given = scale(typed(factor, factor_places), typed(offset, offset_places))
  places = max(factor_places, offset_places)
  units = i128(raw) * factor * 10.pow(places - factor_places)
    + i128(offset) * 10.pow(places - offset_places)
  text = given.show_integer(F64(raw))
  expect i128.parse(text.replace(".", "")) == units and count_places(text) == places

  nearest = text.to_float() else panic("it's a number")
  value = given.apply(F64(raw))
  expect value == nearest or (units.abs() >= 10.pow(15) and nearest.nextafter(value) == value)
}

test "a value with more digits than a float stays on its own side of a range's end" {
  given = scale("0.000000000001", "100000")
  expect given.apply(-1.0) < 100_000.0 < given.apply(1.0) and given.apply(0.0) == 100_000.0
}

fn shown_float32(factor: Str, offset: Str, raw: F64) -> Text {
  scale(factor, offset).show_float32(F64(F32(raw)))
}

test shown_float32 {
  "1", "-273.15", 288.15    => "15"
  "1", "-273.15", 273.15    => "0"
  "1", "900", 112.2         => "1012.2"
  "-2", "1000000000", 0.125 => "999999999.75"
  "1", "0.000000001", 0.0   => "1e-9"
}
