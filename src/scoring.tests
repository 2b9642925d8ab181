import random
import ./conversions
import ./made_up
import ./quantities

fn as_temperature(raws: [F64], exponent: conversions.Exponent = -2) -> Fit? {
  quantity = Quantity { name: "t", role: :measurement, low: -2.0, high: 35.0 }
  meaning = meanings.of(quantity, :int16, :scaled(exponent))
  if not is_mostly_in_range(raws, meaning) { return none }
  fit = try judge(spikes.sift(Column(raws, meaning)))
  if fit.gaps is :too_many { none } else { fit }
}

fn as_clock(raws: [F64]) -> Fit? {
  quantity = quantities.parse_clock("time=2019-01-01..2019-12-31")
  judge(spikes.sift(Column(raws, meanings.of(quantity, :uint32, :counted(:unix)))))
}

fn points(fit: Fit?) -> Int { fit?.points else 0 }

fn mild() -> List<F64> { made_up.rounded(made_up.drifting(200, 1500.0, 400.0)) }

fn with_every(period: Int, value: F64) -> List<F64> {
  var raws = mild()
  for row in 0..raws.size by period { raws[row] = value }
  raws
}

test "a drifting measurement scores well, and the same values shuffled don't fit" (seed: Int) {
  expect as_temperature(mild())
    is some(Fit { points: 90..=100, behavior: :drifts(_), is_significant: true, gaps: :few })

  var shuffled = mild(), rng = random.new(seed)
  rng.shuffle(edit shuffled)
  expect as_temperature(shuffled) is none
}

test "markers cost little, until they're a third of the records" {
  marker = each(-9999.0, 0.0, F64.nan())
  expect points(as_temperature(with_every(10, marker))) >= points(as_temperature(mild())) - 2
  expect as_temperature(with_every(3, marker)) is none
}

test "the scale that fills more of the range is favored" {
  expect as_temperature(mild(), -1) is none
  expect points(as_temperature(mild(), -2)) > points(as_temperature(mild(), -3)) > 0
  expect as_temperature(mild(), -6) is none
}

test "a constant or a flag isn't a measurement, and a counter is suspect" {
  expect as_temperature(List.filled(200, 1500.0)) is none
  expect as_temperature(List.filled_by(200, row => F64(1500 + row / 10 % 2))) is none
  expect as_temperature(made_up.ticking(200, first: 1000, step: 1))
    is some(Fit { points: 69, behavior: :counts, .. })
}

test "a clock has to advance, though it may be set back once" {
  ticks = made_up.ticking(100)
  expect as_clock(ticks)
    == Fit { points: 99, behavior: :advances(1.0, 600.0), is_significant: true }
  expect points(as_clock(ticks + ticks)) >= 95
  expect as_clock(ticks.reversed()) is none
  expect as_clock(List.filled(100, ticks[0])) is none
  expect as_clock(made_up.drifting(200, ticks[0], 5000.0)) is none
}

test "the mean difference is that of all pairs" (numbers: List<u8>) {
  values = (numbers + [0, 1]).map(number => F64(number))
  turn = each(turns.never_wraps, 255.0, 360.0)
  total = values.sum(a => values.sum(b => min((a - b).abs(), turn - (a - b).abs())))
  pairs = F64(values.size * (values.size - 1))
  expect mean_difference(values.sorted_by(value => value), turn).is_near(total / pairs, 1e-9)
}

test "water that only warms isn't taken for a counter" {
  warming = each(
    List.filled_by(60, row => F64(1000 + row * row / 4)),
    List.filled_by(90, row => F64(1000 + row / 3)),
  )
  expect as_temperature(warming)?.behavior is some(:drifts(_))
}

test "a coarse sensor fits, though it seldom changes" {
  expect as_temperature(List.filled_by(60, row => F64(150 - row / 6)), -1) is not none
}

test "one huge value at the end makes noise look smooth, but not its ranks" {
  quantity = Quantity { name: "t", role: :measurement, low: 0.0, high: 1e9 }
  readings = made_up.noise(100).map(byte => F64(byte)) + [1e9]
  expect judge_drift(readings, :float32, quantity)?.is_significant == true
  expect not drifts_by_rank(readings, quantity) and drifts_by_rank(mild(), quantity)
}
