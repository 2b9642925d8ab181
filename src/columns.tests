import ./made_up
import ./scales

// Reads hundredths of a degree, from -40 to 40.
fn air(take raws: List<F64>) -> Column {
  quantity = Quantity { name: "air", role: :measurement, low: -40.0, high: 40.0 }
  Column(raws, Meaning { encoding: :float32, conversion: :scaled(-2), quantity })
}

fn mild_with(value: F64, rows: [Int]) -> List<F64> {
  var raws = made_up.rounded(made_up.drifting(100, 1500.0, 400.0))
  for row in rows { raws[row] = value }
  raws
}

test "a range includes its ends" {
  expect air([-4000.0, 4000.0, 4001.0]).cells == [:reading(-40.0), :reading(40.0), :out_of_range]
}

test "a customary marker is missing, in or out of range" {
  marker = each(-9999.0, 32_767.0, -999.0, 0.0, -1.0, F64(F32(-99.9)), F64.nan(), F64.infinity())
  column = air(mild_with(marker, [0, 40, 41]))
  expect column.missing() == 3 and column.cells[40] is :missing and column.readings().size == 97
}

test "a logger's own marker is recognized once it repeats" {
  expect air(mild_with(12_345.0, [5, 40, 70])).markers == [12_345.0]
  expect air(mild_with(12_345.0, [5])).cells[5] is :out_of_range
}

test "a temperature that passes through zero keeps its zeros" {
  column = air(List.filled_by(41, row => F64(row - 20)))
  expect column.markers.is_empty() and column.cells[20] == :reading(0.0)
}

test "drifting just out of range isn't a marker" {
  column = air([3996.0, 3998.0, 4000.0, 4002.0, 4002.0, 4002.0, 4000.0])
  expect column.markers.is_empty() and column.out_of_range() == 3
}

test "a column may have no readings" {
  expect air([]).cells.is_empty() and air([-9999.0, F64.nan()]).missing() == 2
}

test "a marker is found though the readings drift past it" {
  var raws = List.filled_by(60, row => F64(-1490 + 100 * (row % 20 - 10).abs()))
  for row in [10, 21, 30, 41, 50] { raws[row] = -999.0 }
  expect air(raws).markers == [-999.0]
}

test "a marker that jumps is missing, though the readings also rest on its number" {
  var raws = List.filled_by(100, row => F64(10 * max(row - 20, 0)))
  for row in [70, 71, 90] { raws[row] = 0.0 }
  column = air(raws)
  expect column.cells[..21].all(cell => cell == :reading(0.0))
  expect column.missing() == 3 and column.cells[90] is :missing
}

test "a reading that drifts through a marker's number is kept, though there's an outage too" {
  var raws = List.filled_by(100, row => F64(10 * (row - 20)))
  for row in 70..80 { raws[row] = 0.0 }
  column = air(raws)
  expect column.cells[20] == :reading(0.0) and column.missing() == 10
}

test "a reading that's a marker's number is kept right after an outage" {
  var raws = List.filled_by(100, row => F64(499 + 10 * row))
  for row in 25..50 { raws[row] = -9999.0 }
  expect air(raws).cells[50] == :reading(9.99)
}

type Spell = Size where 3 <= it <= 30
type Offset = Size where it < 30
type Outage = Size where it <= 30

test "a marker's number is missing just where it jumps" (
  spell: Spell?,
  offset: Offset,
  count: Outage,
  is_scattered: Bool,
  is_rising: Bool,
) {
  // The readings drift up to the number, may rest on it, and drift on.
  number = each(0.0, -1.0, 99.0, -999.0, 255.0)
  rest = spell else 1
  step = if is_rising { 10.0 } else { -10.0 }
  var raws = List.filled_by(160, row => number + step * F64(min(row - 20, max(row - 19 - rest, 0))))
  outage =
    List.filled_by(count, index => 70 + offset + if is_scattered { 2 * index } else { index })
  for row in outage { raws[row] = number }

  expect air(raws).cells.map(cell => cell is :missing)
    == List.filled_by(160, row => outage.has(row))
}

test "a rain gauge that empties keeps its zeros" {
  expect air(List.filled_by(200, row => F64(7 * (row % 60)))).missing() == 0
}

type Tooth = Size where 30 <= it <= 80

test "a marker's number is a reading if it only ever jumps on one side" (
  tooth: Tooth,
  is_rising: Bool,
  is_reversed: Bool,
) {
  number = each(0.0, -1.0, 99.0, -999.0, 255.0)
  step = if is_rising { 10.25 } else { -10.25 }
  raws = List.filled_by(4 * tooth, row => number + step * F64((row + 5) % tooth))
  expect air(if is_reversed { raws.reversed() } else { raws }).missing() == 0
}

test "an outage is missing, though the readings come back near its number" {
  var raws = List.filled_by(100, row => F64(505 - 10 * row))
  for row in 30..50 { raws[row] = 0.0 }
  expect air(raws).missing() == 20
}

const readme: [u8] = embed "../README.md"

// Returns the numbers in README.md's table of markers.
fn listed_markers() -> List<F64> {
  text = readme.utf8_lossy()
  (_, some(rest)) = text.cut_text("| Kind | Numbers |\n|-|-|\n") else panic("there's no table")
  var numbers = List<F64>()
  for line in rest.cut_text("\n\n").0.lines() {
    for word in line.split('|').list()[2].split(',') {
      numbers.push(word.trim().to_float() else panic("a marker isn't a number"))
    }
  }

  numbers
}

test "the customary markers are just those that README.md lists" {
  listed = listed_markers()
  expect listed.size == 36
  expect customary_markers.all(
    marker => listed.any(each => marker == each or marker == F64(F32(each)))
  )
  for marker in listed {
    expect is_customary_marker(marker, :float64) and is_customary_marker(F64(F32(marker)), :float32)
  }
}

test "an integer is a customary marker just if its bytes are those of a listed one" {
  encoding = each(
    Encoding.int8, Encoding.uint8, Encoding.int16, Encoding.uint16, Encoding.int24, Encoding.uint24,
    Encoding.int32, Encoding.uint32,
  )
  values = 1 << (8 * encoding.width)
  lowest = if encoding.kind is :signed { -values / 2 } else { 0 }
  ends: List<F64> = [8_388_607.0, -8_388_608.0]
  listed = (listed_markers() + ends.filter(_ => encoding.width == 3))
    .filter(marker => marker == marker.round())
    .filter_map(marker => marker.to_int(-values / 2, values - 1))
  patterns = Set.of(listed.map(marker => marker.floor_mod(values)))

  // This tries every number of 8 or 16 bits, and longer ones that are small or near a listed one.
  var tried = List.filled_by(131_072, index => index - 65_536)
  tried.append([8_388_607, 8_388_608, -8_388_608])
  for marker in listed { tried.append([marker - 1, marker, marker + 1]) }
  for number in tried {
    raw = lowest + (number - lowest).floor_mod(values)
    expect is_customary_marker(F64(raw), encoding) == patterns.has(number.floor_mod(values))
  }
}

type Veer = Int where -3 <= it <= 3

test "a direction's 0 is missing just where it jumps, going the short way round" (
  before: Veer,
  after: Veer,
  markers: Outage,
  is_backing: Bool,
) {
  (conversion, per_degree) = each((Conversion.scaled(0), 1.0), (Conversion.scaled(-2), 100.0))

  // It comes up to north in row 20, and then goes through or turns back.
  pace = if is_backing { -3 } else { 3 }
  degrees = List.filled_by(100, row => F64(match row {
    19 => before
    20 => 0
    21 => after
    _ if row < 20 => pace * (row - 20)
    else => pace * (row - 20) * if after * pace < 0 { -1 } else { 1 }
  }))

  low = each(0.0, -180.0)
  var raws = made_up.wrapped(degrees, low).map(value => per_degree * value)
  lost = List.filled_by(markers, index => 40 + 2 * index)
  for row in lost { raws[row] = 0.0 }

  expect Column(raws, meanings.of(made_up.wind(low), :int32, conversion)).cells
      .map(cell => cell is :missing)
    == List.filled_by(100, row => lost.has(row))
}

test "a direction's own marker is off the compass, so it jumps however near it is a turn later" {
  var raws = made_up.wrapped(made_up.rounded(made_up.drifting(100, 40.0, 10.0)))
  for row in [20, 50, 80] { raws[row] = 400.0 }
  expect Column(raws, meanings.of(made_up.wind(), :int16, :scaled(0))).markers == [400.0]
}

test "a field of nothing but customary markers is all missing, but only if it's pinned" {
  raws: List<F64> = [0.0, 0.0, -1.0, 999.0, F64.nan(), F64.infinity()]
  given = Conversion.given_scale(scales.Scale.parse("0.01", none) else panic("it's a scale"))
  range = Quantity { name: "air", role: :measurement, low: -40.0, high: 40.0 }
  expect Column(copy raws, meanings.of(range, :float32, given)).missing() == 6
  expect air(raws).missing() == 2
}

test "a pinned field with nothing in range but customary markers has no readings" (
  picks: List<u8>,
  strays: List<(u8, u8)>,
) {
  // Each number that's stored, with its cell. The strays are out of range, and may repeat.
  markers = [0.0, -1.0, 99.0, -999.0, 9999.0, -32_768.0]
  var stored = picks.map(pick => (markers[Int(pick) % markers.size], Cell.missing))
  for (place, pick) in strays {
    stored.insert(Int(place) % (stored.size + 1), (F64(12_345 + Int(pick) % 3), :out_of_range))
  }

  given = Conversion.given_scale(scales.Scale.parse("0.01", none) else panic("it's a scale"))
  range = Quantity {
    name: "air",
    role: :measurement,
    low: -40.0,
    high: 100.0,
    wraps: each(false, true),
  }

  expect Column(stored.map(each => each.0), meanings.of(range, :int16, given)).cells
    == stored.map(each => each.1)
}
