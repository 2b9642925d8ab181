import ./fields { Encoding, Format }
import ./made_up { Channel, little }

fn survey_at(file: [u8], length: periods.RecordLength, wanted: [Quantity]) -> Survey {
  period = Period { length, recurrence: 0.5, background: 0.0 }
  survey(file, period, periods.repeating_span(file, length), wanted)
}

fn candidates(file: [u8], length: periods.RecordLength) -> List<List<Candidate>> {
  survey_at(file, length, made_up.mooring_quantities())
    .shortlisted(file, [Span { start: 0, end: file.size }]).candidates
}

test "the best candidate for each quantity is the true field, even if it wraps round" {
  best = candidates(made_up.text_header(37) + made_up.mooring(200), 10).map(all => all[0])
  expect best.map(each => each.place) == [little(7, :int32), little(1, :int16), little(3, :int16)]
  expect best.map(each => each.conversion) == [:counted(:unix), :scaled(-2), :scaled(-1)]
}

test "the wrong record length has no candidates" {
  expect candidates(made_up.mooring(200), each(5, 9, 11)).all(all => all.is_empty())
}

fn wide_temperatures(take values: List<F64>) -> List<Candidate> {
  candidates(made_up.records([Channel { packing: :little(4), values }]), 4)[1]
}

test "formats that give the same readings are one candidate" {
  best = wide_temperatures(made_up.drifting(200, 1500.0, 400.0))[0]
  expect best.place == little(0, :int16)
  expect best.twins == [little(0, :uint16), little(0, :int32), little(0, :uint32)]
}

test "formats that differ in one record outside the sample aren't merged" {
  var values = made_up.drifting(3000, 1500.0, 400.0)
  values[100] += 65_536.0
  expect wide_temperatures(values)[0].twins == [little(0, :uint16)]
}

test "one marker outside the sample puts the whole field before its low bytes" {
  var values = made_up.drifting(3000, 15_000.0, 4000.0)
  values[100] = 999_999.0
  expect wide_temperatures(values)[0].place == little(0, :int32)
}

test "a marker shows how wide its field is" {
  var values = made_up.drifting(200, 1500.0, 400.0)
  values[100] = -9999.0
  expect wide_temperatures(values)[0].place == little(0, :int32)
}

test "the step back from a marker isn't a spike, so formats that read alike are still one" {
  var values = made_up.drifting(200, 1500.0, 400.0)
  for row in [100, 103] { values[row] = -999.0 }
  expect wide_temperatures(values)[0].twins.has(little(0, :int16))
}

test "a 32-bit field is favored over its middle bytes" {
  best = wide_temperatures(made_up.drifting(200, 180_000.0, 40_000.0))[0]
  expect best.place == little(0, :int32) and best.conversion == :scaled(-4)
}

test "a clock isn't read one byte too low, even if its range is wide" {
  zeros = Channel { packing: :little(1), values: List.filled(200, 0.0) }
  clock = Channel { packing: :little(4), values: made_up.ticking(200, step: 60) }
  file = made_up.records([each(zeros, made_up.random_byte(200)), clock])
  wanted = [quantities.parse_clock("time=1970-01-01..2100-01-01")]
  found =
    survey_at(file, 5, wanted).shortlisted(file, [Span { start: 0, end: file.size }]).candidates[0]
  expect found[0].place.phase == 1
  expect found.all(other => other.place.phase == 1 or other.fit.points < found[0].fit.points - 10)
}

type Row = Size where it < 100
type RunLength = Size where 1 <= it <= 20

test "a customary marker is missing whether its bytes are read as signed or unsigned" (
  encoding: Encoding,
  order: fields.Order,
  first: Row,
  count: RunLength,
  seed: Int,
) {
  if encoding.kind is :float or encoding is :int64 { return }

  width = encoding.width
  half = 2.0.powi(8 * width - 1)
  usual = [0.0, -1.0, -99.0, -999.0, -9999.0, -99_999.0, half - 1.0, -half, 2.0 * half - 1.0]
  marker = each(usual.filter(value => value >= -half))
  var values = made_up.drifting(120, 50.0, 10.0, seed)
  for row in first..first + count { values[row] = marker }

  packing: made_up.Packing = if order is :big { :big(width) } else { :little(width) }
  anything = Quantity { name: "anything", role: :measurement, low: -1e10, high: 1e10 }
  field = made_up.candidate(anything, Format { encoding, order }, :scaled(0))
  file = made_up.records([Channel { packing, values }])
  cells = field.read(file, List.filled_by(120, row => Size(row * width))).cells
  expect cells.map(cell => cell is :missing)
    == List.filled_by(120, row => first <= row < first + count)
}

type Hundredths = Int where 300 <= it <= 9000

test "a range includes its ends, however they're stored" (low: Hundredths, is_negative: Bool) {
  (packing, encoding) = each(
    (made_up.Packing.little_f32, Encoding.float32),
    (made_up.Packing.little_f64, Encoding.float64),
  )

  // A sensor may store hundredths of its unit, or tenths, or the unit itself.
  exponent = each(-2..=0)
  first = if is_negative { -low - 99 } else { low }
  raws = List.filled_by(100, row => F64.from_decimal(first + row, -2 - exponent))
  file = made_up.records([Channel { packing, values: raws }])
  quantity = Quantity {
    name: "x",
    role: :measurement,
    low: F64.from_decimal(first, -2),
    high: F64.from_decimal(first + 99, -2),
  }

  place = little(0, encoding)
  span = Span { start: 0, end: file.size }
  positions = place.positions(span, encoding.width)
  trial = Trial { place, positions, raws: fields.decode(file, positions, place.format) }
  expect try_all(quantity, [trial], file, span, encoding.width).any(found => {
    found.conversion == :scaled(exponent) and found.read(file, positions).readings().size == 100
  })
}

type Bearing = Int where -60 <= it <= 60
type Swing = Int where 10 <= it <= 400

test "a direction scores the same wherever north is" (
  bearing: Bearing,
  swing: Swing,
  is_held: Bool,
  seed: Int,
) {
  var degrees = made_up.rounded(made_up.drifting(300, 0.0, F64(swing), seed))
  if is_held {
    for row in 100..120 { degrees[row] = F64(swing + 50) }
  }

  // No marker's number ends in 2.
  found = [F64(bearing) + 0.2, 180.2].map(middle => {
    values = made_up.wrapped(degrees.map(value => value + middle)).map(value => 10.0 * value)
    file = made_up.records([Channel { packing: :little(2), values }])
    place = little(0, :int16)
    positions = place.positions(Span { start: 0, end: file.size }, 2)
    trial = Trial { place, positions, raws: fields.decode(file, positions, place.format) }
    try_as(meanings.of(made_up.wind(), :int16, :scaled(-1)), trial, file, 2)
      else panic("the wind wasn't found")
  })

  expect (found[0].fit.points - found[1].fit.points).abs() <= 1
  expect found[0].reach.is_near(found[1].reach, 1e-6)
}

test "a guess at a direction that takes in a neighbor's byte costs the neighbor nothing" {
  degrees = made_up.wrapped(made_up.drifting(200, 0.0, 40.0))
  file = made_up.records([
    Channel { packing: :big(2), values: made_up.drifting(200, 13_400.0, 3000.0, seed: 2) },
    Channel { packing: :big(2), values: degrees.map(value => 100.0 * value) },
  ])

  water = made_up.mooring_quantities()[1]
  found = survey_at(file, 4, [water, made_up.wind()]).candidates
  greedy =
    found[1].filter(each => each.place == little(1, :uint16) and each.conversion == :scaled(-2))
  expect not greedy[0].north_crossings.is_empty() and greedy[0].fit.is_conclusive()

  neighbor = found[0].filter(each => each.place.phase == 0)
  expect not neighbor.is_empty() and north.doubt_flips([neighbor, greedy], file, 4)[0] == neighbor
}

test "a field of 24 bits isn't searched for" {
  degrees = Channel { packing: :big(3), values: made_up.drifting(200, 150_000.0, 40_000.0) }
  file = made_up.records([made_up.random_byte(200), degrees])
  expect candidates(file, 4)[1].all(each => {
    ([each.place] + each.twins).all(place => place.format.width() != 3)
  })
}
