import random
import ./columns
import ./fields
import ./framing
import ./made_up { Channel, Packing, Rotation }
import ./turns

fn measurements(descriptions: [Str]) -> List<Quantity> {
  descriptions.map(description => quantities.parse_measurement(description))
}

fn places(sketch: Sketch) -> Text {
  sketch.fields().map(field => "{field.quantity.name}@{field.place.phase}").join(" ")
}

fn hundredths(middle: F64, seed: Int) -> Channel {
  Channel { packing: :little(2), values: made_up.drifting(200, middle, 400.0, seed) }
}

fn wide_ranges() -> List<Quantity> {
  [quantities.parse_clock("time=2018-01-01..2021-12-31")]
    + measurements(["temperature=-2..35", "pressure=950..1050"])
}

// Returns how the sketch reads the temperature, and what that gives for every record.
fn temperatures(file: [u8], sketch: Sketch) -> (Text, List<columns.Cell>)? {
  field = try sketch.fields().first_where(each => each.quantity.name == "temperature")
  positions = field.place.positions(Span { start: 0, end: file.size }, sketch.period.length)
  ("{field.place.format.title()} {field.conversion.title()}", field.read(file, positions).cells)
}

type Record = Size where it < 160
type Lean = Int where -10 <= it <= 10

// ---- Ranking

test "the true fields rank first" {
  ranked = rank(made_up.mooring(200), made_up.mooring_quantities())
  expect places(ranked[0]) == "time@0 temperature@4 pressure@6"
  expect ranked.all(sketch => sketch.period.length == 10)
}

test "a quantity that isn't in the file is left out, and gets no copy from a doubled record" {
  wanted = made_up.mooring_quantities() + measurements(["second barometer=950..1050"])
  ranked = rank(made_up.mooring(200), wanted)
  expect ranked.all(sketch => sketch.period.length == 10) and ranked[0].fields().size == 3
}

test "two like sensors are ranked both ways round" {
  file = made_up.records([hundredths(1500.0, 1), hundredths(1540.0, 1)])
  ranked = rank(file, measurements(["air=5..30", "water=5..30"]))
  expect ranked.first_items(2).map(places).sorted() == ["air@0 water@2", "air@2 water@0"]
  expect ranked[0].points == ranked[1].points
}

test "of more than a hundred guesses, the best hundred are ranked" {
  sensors = List.filled_by(12, seed => hundredths(1500.0, seed))
  file = made_up.records(made_up.mooring_channels(200)[..1] + sensors)
  wanted = measurements(["air=5..30", "water=5..30"])
  ranked = rank(file, wanted)
  found = combine(find_fields(file, ranked[0].period, wanted)).map(sketch => sketch.points)
  expect found.size > 100
  expect ranked.map(sketch => sketch.points) == found.sorted().reversed()[..100]
}

test "noise fits nothing, even in records with a fixed first byte" (seed: Int, is_framed: Bool) {
  set_time_limit(120s)

  var file = made_up.noise(1200, seed)
  if is_framed {
    for at in 0..file.size by 12 { file[at] = 0xa5 }
  }

  wanted = measurements(["anything=-40000..70000"]) + [quantities.parse_clock("count=0..5e9")]
  expect rank(file, wanted).is_empty()
}

test "text fits nothing" {
  expect rank(made_up.text_header(2000), made_up.mooring_quantities()).is_empty()
}

test "measurements that rise in a straight line are found" {
  (packing, unit) = each((Packing.little_f32, 1.0), (Packing.little(4), 100.0))
  file = made_up.records([
    made_up.clock(100),
    Channel { packing, values: List.filled_by(100, row => unit * (12.0 + 0.07 * F64(row))) },
    Channel { packing, values: List.filled_by(100, row => unit * (1000.0 + 0.05 * F64(row))) },
  ])
  expect places(rank(file, made_up.mooring_quantities())[0]) == "time@0 temperature@4 pressure@8"
}

test "a short, rough series is found beside a clock, but isn't enough by itself" {
  rough = List.filled_by(40, row => F64(1500 + 2 * row + row * row * row % 43))
  file = made_up.records([made_up.clock(40), Channel { packing: :little(2), values: rough }])
  expect places(rank(file, made_up.mooring_quantities())[0]) == "time@0 temperature@4"
  expect rank(file, measurements(["temperature=14..17"])).is_empty()
}

// ---- Markers

// 2,000 records, with this marker for the temperature in `count` of them from `first` on.
fn with_outage(marker: F64, first: Size, count: Size) -> List<u8> {
  var channels = made_up.sine_channels(2000)
  for row in first..first + count { channels[1].values[row] = marker }
  made_up.records(channels)
}

fn expect_outage_is_missing(file: [u8], best: Sketch, first: Size, count: Size) {
  (title, cells) = temperatures(file, best) else panic("the temperature wasn't found")
  expect title == "int16 little-endian x 0.01"
  expect cells.map(cell => cell is :missing)
    == List.filled_by(2000, row => first <= row < first + count)
}

fn shows_temperature(file: [u8], ranked: [Sketch], value: F64) -> Bool {
  ranked.any(
    sketch => temperatures(file, sketch) is some((_, cells)) and cells.has(:reading(value))
  )
}

test "a run of -9999 is missing, and no layout reads it as unsigned" {
  file = with_outage(-9999.0, 900, 20)
  ranked = rank(file, wide_ranges())
  expect_outage_is_missing(file, ranked[0], 900, 20)
  expect not shows_temperature(file, ranked, 5.5537)
}

test "a run of the logger's own marker is missing, and doesn't put a smaller scale first" {
  first = each(0, 900, 1980)
  file = with_outage(30_000.0, first, 20)
  expect_outage_is_missing(file, rank(file, wide_ranges())[0], first, 20)
}

test "an outage that's too long for the true field isn't read as temperatures" {
  set_time_limit(120s)

  (first, count) = each((900, 700), (0, 1100), (10, 1980))
  ranked = rank(with_outage(-9999.0, first, count), wide_ranges())
  expect places(ranked[0]) == "time@0 pressure@6"
  expect ranked.all(sketch => sketch.fields().all(field => field.place.phase is not 4 | 5))
}

test "an outage of the logger's own marker is a gap at any scale, so it can be too long" {
  file = with_outage(30_000.0, 900, 800)
  expect not shows_temperature(file, rank(file, wide_ranges()), 30.0)
}

test "half of a marker isn't read together with the next field's low byte" {
  file = with_outage(-9999.0, 0, 400)
  expect not shows_temperature(file, rank(file, wide_ranges()), 5.5537)
}

// `per_degree` is what's stored for one degree, and `own` is a marker of the logger's own.
table Storage | packing: Packing | per_degree: F64 | own: F64  | customary: F64 {
  signed      | :little(2)       | 100.0           | 30_000.0  | -9999.0
  unsigned    | :little(2)       | 1000.0          | 60_000.0  | 65_535.0
  wide        | :little(4)       | 1000.0          | 300_000.0 | -99_999.0
  float       | :little_f32      | 1.0             | 250.0     | -999.9
}

type Start = Size where it <= 100
type RunLength = Size where 2 <= it <= 20

test "wherever a run of markers is, the first layout has the true readings and no others" (
  storage: Storage,
  is_big: Bool,
  own_offset: u8?,
  start: Start,
  count: RunLength,
  rotation: Rotation,
) {
  set_time_limit(300s)

  first = min(start, 100 - count)
  var degrees = made_up.drifting(100, 15.0, 4.0).map(value => some(value))
  for row in first..first + count { degrees[row] = none }

  marker = own_offset.map(offset => storage.own + F64(offset)) else storage.customary
  var channels = copy made_up.mooring_channels(100)[..3]

  channels[1] = Channel {
    packing: storage.packing,
    values: degrees.map(each => each.map(value => value * storage.per_degree) else marker),
  }

  file = made_up.records(made_up.rotated(channels, rotation), is_big)
  layout = framing.frame(file, rank(file, wide_ranges())[0])[0]
  index = layout.fields.find_where(field => field.finding.quantity.name == "temperature")
    else panic("the temperature wasn't found")
  read = layout.read(file)[index].cells.map(cell => cell.value())
  expect read.map(each => each is none) == degrees.map(each => each is none)
  for row, each in read {
    if (each, degrees[row]) is (some(value), some(truth)) { expect (value - truth).abs() < 0.01 }
  }
}

test "a run of markers doesn't put the middle bytes of a float first" {
  var channels = made_up.sine_channels(200)
  channels[1] = Channel { packing: :big_f32, values: made_up.drifting(200, 15.0, 2.0) }
  marker = each(-999.9, F64.nan())
  for row in 100..140 { channels[1].values[row] = marker }
  file = made_up.records(channels)
  expect temperatures(file, rank(file, wide_ranges())[0])?.0 == "float32 big-endian x 1"
}

type WideMarker = Size where it < 3

test "a lone customary marker is missing in the first layout, whatever its low bytes read as" (
  row: Record,
  is_big: Bool,
  marker: WideMarker,
) {
  set_time_limit(120s)

  var values = made_up.drifting(160, 24_000.0, 8000.0)
  values[row] = [99_999.0, -99_999.0, 999_999.0][marker]
  file = made_up.records([made_up.clock(160), Channel { packing: :little(4), values }], is_big)
  (_, cells) =
    temperatures(file, rank(file, wide_ranges()[..2])[0]) else panic("the temperature wasn't found")
  expect cells.map(cell => cell is :missing) == List.filled_by(160, each => each == row)
}

// ---- Whole numbers, and parts of them

test "whichever record tells two formats apart, its true value is among the ties" (
  place: Record,
  is_big: Bool,
  has_gap: Bool,
  has_header: Bool,
) {
  set_time_limit(120s)

  // The gap leaves 120 records before it, and 40 after it.
  gap = if has_gap { 100 } else { 0 }
  row = if place < 120 { place } else { place + gap }
  var channels = made_up.sine_channels(160 + gap)
  channels[1] = Channel {
    packing: Packing.little(4).big_if(is_big),
    values: made_up.rounded(made_up.drifting(160 + gap, 20_000.0, 6000.0)),
  }

  channels[0].packing = channels[1].packing
  channels[1].values[row] += 65_536.0
  for edit channel in channels {
    for blank in 120..120 + gap { channel.values[blank] = 0.0 }
  }

  file = made_up.text_header(if has_header { 37 } else { 0 }) + made_up.records(channels)
  ranked = rank(file, made_up.mooring_quantities()[..1] + measurements(["depth=12..100"]))
  tied = ranked.filter(sketch => ranked[0].points - sketch.points <= 10)
  expect tied.flat_map(sketch => framing.frame(file, sketch)).any(layout => {
    layout.read(file)
      .any(column => column.cells.get(row) == :reading(channels[1].values[row] / 1000.0))
  })
}

// Where the low byte of a number flips between its two ends, read as signed or as unsigned.
table Edge      | number: F64 {
  zero          | -0.5
  signed_top    | 127.5
  signed_bottom | -128.5
  unsigned_top  | 255.5
}

type Swing = Int where 15 <= it <= 40
type Jitter = Int where 0 <= it <= 4

test "a field that drifts on past the end of a byte is first, and no guess that flips is its equal" (
  edge: Edge,
  swing: Swing,
  lean: Lean,
  jitter: Jitter,
  is_big: Bool,
  seed: Int,
) {
  set_time_limit(120s)

  // It crosses just once, which is too seldom for its carries to show.
  var rng = random.new(seed)
  values = made_up.rounded(List.filled_by(100, row => {
    edge.number
      + F64(lean)
      + F64(swing) * (F64(row) / 32.0).cos()
      + F64(jitter) * (rng.float() - 0.5)
  }))

  channels: List<Channel> = [
    made_up.clock(100),
    made_up.random_byte(100, seed),
    Channel { packing: :little(2), values },
    made_up.random_byte(100, seed +% 1),
  ]

  file = made_up.records(channels, is_big)
  ranked = rank(file, wide_ranges()[..1] + measurements(["current=-350..350"]))
  for sketch in ranked.filter(each => ranked[0].points - each.points <= 10) {
    field = sketch.fields()[1]
    raws = field.read(file, field.place.positions(Span { start: 0, end: file.size }, 8)).raws
    half = 2.0.powi(8 * field.place.format.width() - 1)
    expect columns.steps(raws, turns.never_wraps).all(step => step.abs() < half)
  }

  // The low byte with the noise below it needn't flip, and may score the same in hundredths.
  best = ranked.filter(each => each.points == ranked[0].points).map(each => each.fields()[1])
  first = best.first_where(field => field.place.phase != (if is_big { 6 } else { 4 }))
    else panic("a guess with noise in it has the most points")
  expect first.conversion == :scaled(0)
  expect first.read(file, first.place.positions(Span { start: 0, end: file.size }, 8)).raws
    == values
}

// How a wind may be stored, and what's stored for one degree.
table Vane   | packing: Packing | per_degree: F64 {
  degrees    | :little(2)       | 1.0
  tenths     | :little(2)       | 10.0
  hundredths | :little(2)       | 100.0
  wide       | :little(4)       | 100.0
  float      | :little_f32      | 1.0
}

type Veer = Int where 12 <= it <= 250

test "a wind that passes north comes first, and not its bytes in part or at another scale" (
  vane: Vane,
  veer: Veer,
  lean: Lean,
  is_signed: Bool,
  is_big: Bool,
  seed: Int,
) {
  set_time_limit(120s)

  low = if is_signed { -180.0 } else { 0.0 }
  middle = low + F64(lean * veer) / 20.0
  stored =
    made_up.drifting(220, middle, F64(veer), seed).map(value => (value * vane.per_degree).round())
  degrees = made_up.wrapped(stored.map(value => value / vane.per_degree), low)
  wind = Channel {
    packing: vane.packing,
    values: made_up.rounded(degrees.map(value => value * vane.per_degree)),
  }

  // The temperature's bytes would do for a wind, and the wind's for a temperature.
  water = made_up.drifting(220, 13_400.0, 3000.0, seed: 2)
  channels: List<Channel> = [
    made_up.clock(220),
    Channel { packing: :little(2), values: water },
    made_up.random_byte(220, seed),
    wind,
    made_up.random_byte(220, seed +% 1),
  ]

  file = made_up.records(channels, is_big)
  best = rank(file, wide_ranges()[..2] + [made_up.wind(low)])[0]
  field = best.fields()[2]
  cells = field.read(
    file,
    field.place.positions(Span { start: 0, end: file.size }, best.period.length),
  ).cells
  expect cells == wind.values.map(value => columns.Cell.reading(value / vane.per_degree))
}

// How a position may be stored, and what's stored for one degree.
table Fix | packing: Packing | per_degree: F64 {
  coarse  | :little(4)       | 1e4
  usual   | :little(4)       | 1e5
  fine    | :little(4)       | 1e6
  finest  | :little(4)       | 1e7
  float   | :little_f32      | 1.0
}

// Nearer to 0, ten times a latitude would do for a longitude.
type Latitude = Int where 19_000 <= it <= 89_000
type Longitude = Int where 19_000 <= it <= 179_000
type Drift = Int where 5 <= it <= 100

test "wherever a mooring is, the whole numbers of its position are among the ties that are shown" (
  fix: Fix,
  north: Latitude,
  east: Longitude,
  is_south: Bool,
  is_west: Bool,
  drift: Drift,
  is_big: Bool,
) {
  set_time_limit(120s)

  // These are in thousandths of a degree.
  middles = [if is_south { -north } else { Int(north) }, if is_west { -east } else { Int(east) }]
  position = List.filled_by(2, index => {
    degrees = made_up.drifting(150, F64(middles[index]) / 1000.0, F64(drift) / 1000.0, index)
    values = degrees.map(value => fix.packing.nearest(value * fix.per_degree))
    Channel { packing: fix.packing, values }
  })

  file = made_up.records([made_up.clock(150)] + position, is_big)
  ranked = rank(file, wide_ranges()[..1] + measurements(["lat=-90..90", "lon=-180..180"]))
  truth = position.map(channel => channel.values.map(raw => raw / fix.per_degree))
  expect ranked.first_items(10).any(sketch => {
    ranked[0].points - sketch.points <= 10
      and truth == sketch.fields()[1..].map(field => {
        field.read(file, field.place.positions(Span { start: 0, end: file.size }, 12)).readings()
      })
  })
}

// ---- Bad records and spikes

test "a few bad records at both ends of a long file don't lose a field" {
  set_time_limit(120s)

  (index, count) = each((0, 60), (2, 144))
  var channels = made_up.sine_channels(20_000)
  for row in 0..count {
    channels[index].values[row] = F64(10 + row)
    channels[index].values[19_999 - row] = F64(300 - row)
  }

  file = made_up.records(channels)
  best = rank(file, made_up.mooring_quantities())[0]
  expect places(best) == "time@0 temperature@4 pressure@6"
  expect framing.frame(file, best)[0].division.records == 20_000
}

// Which field is bad, and what it holds then. `limit` is the percentage of records that's allowed.
table Trouble | field: Size | stored: F64 | varies: Bool | limit: Int {
  unset_clock | 0           | 600.0       | true         | 10
  zero_clock  | 0           | 0.0         | false        | 30
  on_deck     | 2           | 20.0        | true         | 10
  marker      | 1           | -9999.0     | false        | 30
  own_marker  | 2           | 30_000.0    | false        | 30
}

// Where the bad records are. The search samples 16 runs of a long file, from end to end.
type Spread = both_ends | one_run | sampled_runs | between_runs | evenly | at_random
type Percent = Size where it <= 100

fn bad_rows(spread: Spread, count: Size, bad: Size, seed: Int) -> List<Size> {
  var rng = random.new(seed), rows = List.filled_by(count, row => Size(row))
  start = rng.below(count - bad + 1)
  sampled = List.filled_by(16, run => run * (count - 64) / 15 + 32)
  rng.shuffle(edit rows)
  rows.sort_by(row => {
    from_sample = sampled.map(middle => (row - middle).abs()).min() else panic("there are runs")
    match spread {
      :both_ends => min(row, count - 1 - row)
      :one_run => (row - start).floor_mod(count)
      :sampled_runs => from_sample
      :between_runs => -from_sample
      :evenly => row % 10
      :at_random => 0
    }
  })

  copy rows[..bad]
}

// Returns the fields of the best guess, at the true record length.
fn found_despite(trouble: Trouble, count: Size, rows: [Size], header: [u8]) -> Text {
  var channels = copy made_up.mooring_channels(count)[..3]
  channels[1].packing = :little(4)
  for row in rows {
    channels[trouble.field].values[row] = trouble.stored
      + if trouble.varies { F64(row) } else { 0.0 }
  }

  period = Period { length: 10, recurrence: 0.5, background: 0.0 }
  file = concat([header, made_up.records(channels)])
  places(combine(find_fields(file, period, made_up.mooring_quantities()))[0])
}

type Length = short | long

test "a field is found if its bad records are within the limits, wherever they lie" (
  trouble: Trouble,
  spread: Spread,
  length: Length,
  share_of_limit: Percent?,
  has_header: Bool,
  seed: Int,
) {
  set_time_limit(120s)

  count = if length is :long { 3500 } else { 100 }
  bad = count * trouble.limit * (share_of_limit else 100) / 10_000
  header = made_up.noise(if has_header { 40 } else { 0 }, seed)
  expect found_despite(trouble, count, bad_rows(spread, count, bad, seed), header)
    == "time@0 temperature@4 pressure@8"
}

test "one bad record more than the limit is too many, even if the sample has none" {
  set_time_limit(120s)

  (trouble, rest) =
    each((Trouble.unset_clock, "temperature@4 pressure@8"), (Trouble.marker, "time@0 pressure@8"))
  rows = bad_rows(:between_runs, 3500, 35 * trouble.limit + 1, 1)
  expect found_despite(trouble, 3500, rows, []) == rest
}

test "the two limits add up to 30% exactly" {
  var channels = copy made_up.mooring_channels(100)[..3]
  for row in 20..40 { channels[2].values[row] = 65_535.0 }
  for row in 60..70 { channels[2].values[row] = F64(row) }
  expect rank(made_up.records(channels), made_up.mooring_quantities())[0].fields().size == 3
}

// How a sensor that's near 4 degrees may be stored, and what's stored for one degree.
table Thermistor | packing: Packing | per_degree: F64 {
  thousandths    | :little(2)       | 1000.0
  hundredths     | :little(2)       | 100.0
  wide           | :little(4)       | 10_000.0
  float          | :little_f32      | 1.0
}

type Spike = in_range | all_alike | out_of_range | either
type SpikeCount = Size where 1 <= it <= 4
type Burst = Size where 1 <= it <= 4
type Steadiness = Int where 5 <= it <= 100

// Returns whether one of the best guesses reads each temperature that's in range, and no other.
fn is_found(thermistor: Thermistor, is_big: Bool, degrees: [F64]) -> Bool {
  packing = thermistor.packing
  stored = degrees.map(value => packing.nearest(value * thermistor.per_degree))
  file = made_up.records([made_up.clock(degrees.size), Channel { packing, values: stored }], is_big)

  truth = stored
    .map(raw => raw / thermistor.per_degree)
    .map(value => if value <= 35.0 and value >= -2.0 { some(value) } else { none })
  ranked = rank(file, wide_ranges()[..2])
  ranked.first_items(10).any(sketch => {
    ranked[0].points - sketch.points <= 10
      and temperatures(file, sketch) is some((_, cells))
      and cells.map(cell => cell.value()) == truth
  })
}

test "a steady sensor is found with spikes in up to 2% of its records, if it is without them" (
  thermistor: Thermistor,
  spike: Spike,
  count: SpikeCount,
  burst: Burst,
  hundredths: Steadiness,
  is_big: Bool,
  seed: Int,
) {
  set_time_limit(120s)

  // No reading is a marker's number, since the spikes are all between 12 and 32 or out of range.
  steady = made_up.drifting(200, 4.0, F64(hundredths) / 100.0, seed)
  var rng = random.new(seed), spiked = copy steady, row = 0
  for index in 0..count {
    row = if index % burst == 0 { rng.below(200) } else { (row + 1) % 200 }
    spiked[row] = match spike {
      :all_alike => 26.0
      :out_of_range => -3.0 - 6.0 * rng.float()
      :either if index % 2 == 1 => -3.0 - 6.0 * rng.float()
      :in_range | :either => 12.0 + 20.0 * rng.float()
    }
  }

  expect is_found(thermistor, is_big, spiked) or not is_found(thermistor, is_big, steady)
}

// ---- A given length, and pins

// Each record is noise but for a temperature, whose two bytes both change nearly every time.
fn unlikely_records(count: Size) -> List<u8> {
  degrees = List.filled_by(count, row => 15_000.0 + 9000.0 * (F64(row) / 7.0).sin())
  made_up.records(
    [Channel { packing: :little(2), values: degrees }]
      + List.filled_by(10, seed => made_up.random_byte(count, seed))
  )
}

test "a given length is tried, though the bytes don't repeat at it" {
  blank = List.filled(each(0, 5000), u8(255))
  file = made_up.text_header(24) + unlikely_records(60) + blank
  wanted = measurements(["temperature=5..30"])
  expect rank(file, wanted).is_empty()

  best = rank(file, wanted, Known { length: 12 })[0]
  expect places(best) == "temperature@0" and best.fields()[0].conversion == :scaled(-3)
}

test "a given length is the only one that's tried" {
  (file, wanted) = (made_up.mooring(200), made_up.mooring_quantities())
  expect rank(file, wanted, Known { length: 9 }).is_empty()

  doubled = rank(file, wanted, Known { length: 20 })
  expect not doubled.is_empty() and doubled.all(sketch => sketch.period.length == 20)
  expect rank(file, wanted, Known { length: 10 }).map(places) == rank(file, wanted).map(places)
}

test "a given length needs 16 records, and a header's bytes aren't some of them" {
  count = each(15, 16)
  file = made_up.text_header(each(0, 40)) + made_up.mooring(count)
  expect rank(file, made_up.mooring_quantities(), Known { length: 10 }).is_empty() == (count < 16)
}

type ShortLength = Int where 2 <= it <= 16

test "no given length makes noise fit, even with a blank run in it" (
  seed: Int,
  length: ShortLength,
  blank: u8,
) {
  set_time_limit(120s)

  noise = made_up.noise(60 * length, seed)
  file = noise[..20 * length] + List.filled(Int(blank) * length / 8, u8(0)) + noise[20 * length..]
  wanted = measurements(["integer=0..70000", "float=-3e38..3e38"])
  expect rank(file, wanted + [quantities.parse_clock("count=0..5e9")], Known { length }).is_empty()
}

fn with_pins(length: periods.RecordLength, texts: [Str], wanted: [Quantity]) -> Known {
  var known = Known { length, header: 0 }
  for text in texts { known.pin(text, wanted) }
  known
}

test "other quantities are searched for in the bytes that aren't pinned, with their ties" {
  file = made_up.records(List.filled_by(3, seed => hundredths(1500.0, seed)))
  wanted = measurements(["air=5..30", "water=5..30"])
  ranked = rank(file, wanted, with_pins(6, ["water=2,int16le,0.01"], wanted))
  expect ranked.first_items(2).map(places).sorted() == ["water@2 air@0", "water@2 air@4"]
  expect ranked.all(sketch => places(sketch).starts_with("water@2 air@"))
}

test "one pinned field is enough if its readings drift, however few they are" {
  var degrees = hundredths(1500.0, 1)
  dead = each(9999.0, 0.0, 3456.0, 20_000.0)
  for edit value in degrees.values[40..] { value = dead }
  wanted = measurements(["water=-2..35"])
  expect rank(made_up.records([degrees]), wanted, with_pins(2, ["water=0,int16le,0.01"], wanted))
      .map(places)
    == ["water@0"]
}

test "a pinned field that's stuck isn't enough, unless another is found" {
  stuck = Channel { packing: :little(2), values: List.filled(200, 1260.0) }
  wanted = measurements(["battery=10..15", "water=5..30"])
  known = with_pins(4, ["battery=0,int16le,0.01"], wanted)
  expect rank(made_up.records([stuck, stuck]), wanted, known).is_empty()
  expect places(rank(made_up.records([stuck, hundredths(1500.0, 1)]), wanted, known)[0])
    == "battery@0 water@2"
}

type Power = Int where 0 <= it <= 300
type FewRecords = Size where 16 <= it <= 150

test "no pin makes noise fit, whatever its format and range" (
  seed: Int,
  records: FewRecords,
  power: Power,
  blank: u8,
) {
  format = each(fields.all_formats().filter(each => each.encoding is not :int64))
  range = "x=-1e{power}..1e{power}"
  wanted = [
    each(
      quantities.parse_measurement(range),
      quantities.parse_direction(range),
      quantities.parse_clock(range),
    ),
  ]
  noise = made_up.noise(8 * records, seed)
  file = noise[..64] + List.filled(8 * Int(blank), u8(0)) + noise[64..]
  known = with_pins(8, ["x=0,{format.word()},1"], wanted)
  expect rank(file, wanted, known).is_empty()
}

test "a pinned sensor that's steady but for a few spikes is enough to fit" {
  var degrees = made_up.drifting(200, 400.0, 10.0)
  for row in [30, 90, 150] { degrees[row] = F64(2500 + row) }
  wanted = measurements(["water=-2..35"])
  file = made_up.records([Channel { packing: :little(2), values: degrees }])
  expect rank(file, wanted, with_pins(2, ["water=0,int16le,0.01"], wanted)).map(places)
    == ["water@0"]
}
