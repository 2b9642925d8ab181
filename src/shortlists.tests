import ./made_up { Channel, little }
import ./quantities { Quantity }
import ./trials { survey_at }

fn shortlisted(
  file: [u8],
  length: periods.RecordLength,
  wanted: [Quantity] = made_up.mooring_quantities(),
) -> List<List<Finding>> {
  of(survey_at(file, length, wanted), file, [Span { start: 0, end: file.size }]).candidates
    .map(all => all.map(each => each.finding))
}

test "the best candidate for each quantity is the true field, even if it wraps round" {
  best = shortlisted(made_up.text_header(37) + made_up.mooring(200), 10).map(all => all[0])
  expect best.map(each => each.place) == [little(7, :int32), little(1, :int16), little(3, :int16)]
  expect best.map(each => each.conversion) == [:counted(:unix), :scaled(-2), :scaled(-1)]
}

test "the wrong record length has no candidates" {
  expect shortlisted(made_up.mooring(200), each(5, 9, 11)).all(all => all.is_empty())
}

fn wide_temperatures(take values: List<F64>) -> List<Finding> {
  shortlisted(made_up.records([Channel { packing: :little(4), values }]), 4)[1]
}

test "formats that give the same readings are one candidate" {
  best = wide_temperatures(made_up.drifting(200, 1500.0, 400.0))[0]
  expect best.place == little(0, :int16)
  expect best.twins == [little(0, :uint16), little(0, :int32), little(0, :uint32)]
}

test "formats that differ in one record outside the sample aren't merged" {
  var values = made_up.drifting(3000, 1500.0, 400.0)
  values[100] += 65_536.0
  expect wide_temperatures(values)[0].twins == [little(0, :uint16)]
}

test "one marker outside the sample puts the whole field before its low bytes" {
  var values = made_up.drifting(3000, 15_000.0, 4000.0)
  values[100] = 999_999.0
  expect wide_temperatures(values)[0].place == little(0, :int32)
}

test "a marker shows how wide its field is" {
  var values = made_up.drifting(200, 1500.0, 400.0)
  values[100] = -9999.0
  expect wide_temperatures(values)[0].place == little(0, :int32)
}

test "the step back from a marker isn't a spike, so formats that read alike are still one" {
  var values = made_up.drifting(200, 1500.0, 400.0)
  for row in [100, 103] { values[row] = -999.0 }
  expect wide_temperatures(values)[0].twins.has(little(0, :int16))
}

test "a 32-bit field is favored over its middle bytes" {
  best = wide_temperatures(made_up.drifting(200, 180_000.0, 40_000.0))[0]
  expect best.place == little(0, :int32) and best.conversion == :scaled(-4)
}

test "a clock isn't read one byte too low, even if its range is wide" {
  zeros = Channel { packing: :little(1), values: List.filled(200, 0.0) }
  clock = Channel { packing: :little(4), values: made_up.ticking(200, step: 60) }
  file = made_up.records([each(zeros, made_up.random_byte(200)), clock])
  wanted = [quantities.parse_clock("time=1970-01-01..2100-01-01")]
  found = shortlisted(file, 5, wanted)[0]
  expect found[0].place.phase == 1
  expect found.all(other => other.place.phase == 1 or other.fit.points < found[0].fit.points - 10)
}

test "a field of 24 bits isn't searched for" {
  degrees = Channel { packing: :big(3), values: made_up.drifting(200, 150_000.0, 40_000.0) }
  file = made_up.records([made_up.random_byte(200), degrees])
  expect shortlisted(file, 4)[1].all(each => {
    ([each.place] + each.twins).all(place => place.format.width() != 3)
  })
}
