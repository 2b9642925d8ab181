import ./fields { Encoding, Format }
import ./made_up { Channel, little }

pub fn survey_at(file: [u8], length: periods.RecordLength, wanted: [Quantity]) -> Survey {
  period = Period { length, recurrence: 0.5, background: 0.0 }
  survey(file, period, periods.repeating_span(file, length), wanted)
}

type Row = Size where it < 100
type RunLength = Size where 1 <= it <= 20

test "a customary marker is missing whether its bytes are read as signed or unsigned" (
  encoding: Encoding,
  order: fields.Order,
  first: Row,
  count: RunLength,
  seed: Int,
) {
  if encoding.kind is :float or encoding is :int64 { return }

  width = encoding.width
  half = 2.0.powi(8 * width - 1)
  usual = [0.0, -1.0, -99.0, -999.0, -9999.0, -99_999.0, half - 1.0, -half, 2.0 * half - 1.0]
  marker = each(usual.filter(value => value >= -half))
  var values = made_up.drifting(120, 50.0, 10.0, seed)
  for row in first..first + count { values[row] = marker }

  packing = made_up.Packing.little(width).big_if(order is :big)
  anything = Quantity { name: "anything", role: :measurement, low: -1e10, high: 1e10 }
  field = made_up.finding(anything, Format { encoding, order }, :scaled(0))
  file = made_up.records([Channel { packing, values }])
  cells = field.read(file, List.filled_by(120, row => Size(row * width))).cells
  expect cells.map(cell => cell is :missing)
    == List.filled_by(120, row => first <= row < first + count)
}

type Hundredths = Int where 300 <= it <= 9000

test "a range includes its ends, however they're stored" (low: Hundredths, is_negative: Bool) {
  (packing, encoding) = each(
    (made_up.Packing.little_f32, Encoding.float32),
    (made_up.Packing.little_f64, Encoding.float64),
  )

  // A sensor may store hundredths of its unit, or tenths, or the unit itself.
  exponent = each(-2..=0)
  first = if is_negative { -low - 99 } else { low }
  raws = List.filled_by(100, row => F64.from_decimal(first + row, -2 - exponent))
  file = made_up.records([Channel { packing, values: raws }])
  quantity = Quantity {
    name: "x",
    role: :measurement,
    low: F64.from_decimal(first, -2),
    high: F64.from_decimal(first + 99, -2),
  }

  place = little(0, encoding)
  span = Span { start: 0, end: file.size }
  positions = place.positions(span, encoding.width)
  trial = Trial { place, positions, raws: fields.decode(file, positions, place.format) }
  expect try_all(quantity, [trial], file, span, encoding.width).any(found => {
    found.finding.conversion == :scaled(exponent)
      and found.finding.read(file, positions).readings().size == 100
  })
}

type Bearing = Int where -60 <= it <= 60
type Swing = Int where 10 <= it <= 400

test "a direction scores the same wherever north is" (
  bearing: Bearing,
  swing: Swing,
  is_held: Bool,
  seed: Int,
) {
  var degrees = made_up.rounded(made_up.drifting(300, 0.0, F64(swing), seed))
  if is_held {
    for row in 100..120 { degrees[row] = F64(swing + 50) }
  }

  // No marker's number ends in 2.
  found = [F64(bearing) + 0.2, 180.2].map(middle => {
    values = made_up.wrapped(degrees.map(value => value + middle)).map(value => 10.0 * value)
    file = made_up.records([Channel { packing: :little(2), values }])
    place = little(0, :int16)
    positions = place.positions(Span { start: 0, end: file.size }, 2)
    trial = Trial { place, positions, raws: fields.decode(file, positions, place.format) }
    try_as(meanings.of(made_up.wind(), :int16, :scaled(-1)), trial, file, 2)
      else panic("the wind wasn't found")
  })

  expect (found[0].points() - found[1].points()).abs() <= 1
  expect found[0].reach.is_near(found[1].reach, 1e-6)
}
