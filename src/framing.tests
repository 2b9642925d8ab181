import random
import ./layouts { Division }
import ./made_up { Channel, Rotation }
import ./quantities
import ./search

fn best(file: [u8], wanted: [quantities.Quantity] = made_up.mooring_quantities()) -> List<Layout> {
  frame(file, search.rank(file, wanted)[0])
}

fn offsets(layout: Layout) -> Text {
  layout.fields.map(field => "{field.finding.quantity.name}@{field.offset}").join(" ")
}

table Filler | byte: u8? {
  text       | none
  zeros      | 0
  blank      | 255
}

fn filler(kind: Filler, size: Size) -> List<u8> {
  if kind.byte is some(byte) { List.filled(size, byte) } else { made_up.text_header(size) }
}

type Few = Size where 1 <= it <= 6

const time_last = "temperature@0 pressure@2 time@4"

// ---- Headers and trailers

test "the header is found, whatever its length and contents" {
  header = each(0, 3, 64, 701)
  found = best(filler(each(Filler.all), header) + made_up.mooring(80))
  expect found.map(layout => layout.division)
    == [Division { header, length: 10, records: 80, trailer: 0 }]
  expect offsets(found[0]) == "time@0 temperature@4 pressure@6"
}

test "a cut-off record or a trailer is left over" {
  tail = each(
    copy made_up.mooring(81)[800..805],
    filler(:blank, 3005),
    filler(:blank, 3000),
    filler(:text, 45),
  )
  layout = best(filler(:text, 64) + made_up.mooring(80) + tail)[0]
  expect layout.division == Division { header: 64, length: 10, records: 80, trailer: tail.size }

  // The checksum could just as well come first.
  expect layout.shortest_header == 62 and layout.longest_header == 64
}

test "records at the ends are kept when their sensors are missing or out of range" {
  var channels = made_up.mooring_channels(80)
  value = each(-9999.0, 20_000.0)
  for row in [0, 1, 79] {
    channels[1].values[row] = value
    channels[2].values[row] = value
  }

  expect best(filler(:text, 64) + made_up.records(channels))[0].division
    == Division { header: 64, length: 10, records: 80, trailer: 0 }
}

test "records on the far side of a long outage are kept" {
  var file = made_up.mooring(200)
  for at in 50..400 { file[at] = 255 }
  expect best(file)[0].division == Division { header: 0, length: 10, records: 200, trailer: 0 }
}

test "both groupings are given when the two ends of the file disagree" {
  file = filler(:text, 64) + made_up.records(made_up.mooring_channels(80)[..3])
  expect best(file[..file.size - 2]).map(offsets)
    == ["time@0 temperature@4 pressure@6", "pressure@0 time@2 temperature@6"]
}

test "a header of zeros isn't taken for readings of zero" {
  channel = Channel { packing: :big(2), values: made_up.drifting(200, 100.0, 250.0) }
  file = copy "BUOY".bytes + filler(:zeros, 60) + made_up.records([channel])
  expect best(file, [quantities.parse_measurement("t=-2..5")])[0].division
    == Division { header: 64, length: 2, records: 200, trailer: 0 }
}

test "a header that repeats like records is still a header" {
  line: List<u8> = ['S', 'N', ' ', '7', 0xdc, 0x05, 0x92, 0x27, ';', ' ']
  file = List.filled(40, line).join([]) + made_up.mooring(80)
  expect best(file)[0].division == Division { header: 400, length: 10, records: 80, trailer: 0 }
}

test "a header of zeros doesn't hide the true grouping of a file that was cut short" {
  file = filler(:zeros, 64) + made_up.records(made_up.mooring_channels(80)[..3])
  expect best(file[..file.size - 2]).map(offsets).has("time@0 temperature@4 pressure@6")
}

test "the end of the data makes up for a header whose last bytes pass for a reading" {
  data = made_up.records(made_up.mooring_channels(80)[..3])
  file = filler(:text, 62) + data[6..8] + data + filler(:blank, 333)
  expect best(file).map(layout => layout.division.header) == [64, 62]
}

test "a first value that's marked with all ones is in the first record" {
  var channels = made_up.mooring_channels(80)
  channels[1].values[0] = -1.0
  file = filler(:text, 64) + made_up.records([channels[1], channels[2], channels[0]]) + [7]
  expect best(file)[0].division == Division { header: 64, length: 8, records: 80, trailer: 1 }
}

test "a stray value doesn't pull a header of zeros into the records" {
  data = made_up.records(made_up.mooring_channels(80)[..3])
  file = copy data[6..8] + filler(:zeros, 64) + data
  expect best(file).map(layout => layout.division.header) == [66]
}

test "a plain NaN is a first value, and a chance one is part of the header" {
  (bytes, header) = each(([u8(0x7f), 0xc0, 0, 0], 60), ([u8(0x7f), 0xc3, 0x51, 9], 64))
  clock = Channel { packing: :big(4), values: made_up.ticking(80) }
  water = Channel { packing: :big_f32, values: made_up.drifting(80, 15.0, 4.0) }
  file = filler(:text, 60) + copy bytes[..] + made_up.records([clock, water]) + [1]
  expect best(file)[0].longest_header == header
}

test "a first value whose bytes happen to be equal isn't padding" {
  var channels = made_up.mooring_channels(80)
  channels[1].values = List.filled_by(80, row => F64(0x0505 + row * row % 7 + 5 * row))
  file = filler(:text, 64) + made_up.records([channels[1], channels[2], channels[0]]) + [7]
  expect best(file)[0].division == Division { header: 64, length: 8, records: 80, trailer: 1 }
}

test "a given header is the only grouping, and no field crosses the end of its records" {
  file = made_up.text_header(20) + made_up.mooring(80)
  (header, expected) = each(
    (20, "time@0 temperature@4 pressure@6"),
    (24, "temperature@0 pressure@2 time@6"),
    (22, "temperature@2 pressure@4"),
  )
  known = Known { length: 10, header }
  found = frame(file, search.rank(file, made_up.mooring_quantities(), known)[0])
  expect found.size == 1 and found[0].division.header == header and offsets(found[0]) == expected
}

// ---- Bad clocks at either end

// Records of time, temperature and pressure, with these times in place of the first few.
fn with_first_times(count: Size, times: [F64]) -> List<u8> {
  var channels = made_up.sine_channels(count)
  for row, time in times { channels[0].values[row] = time }
  made_up.records(channels)
}

test "records from before the clock was set are kept, each with its own time" {
  found = best(with_first_times(2000, [600.0, 1200.0, 1800.0]))
  expect found.map(layout => layout.division)
    == [Division { header: 0, length: 8, records: 2000, trailer: 0 }]
  expect offsets(found[0]) == "time@0 temperature@4 pressure@6"
}

test "both groupings are given when the first clock could be the end of the header" {
  expect best(with_first_times(80, [600.0])).map(offsets)
    == ["time@0 temperature@4 pressure@6", "temperature@0 pressure@2 time@4"]
}

test "a header that repeats one line is still a header, though its values carry on" {
  line = each("SN 7", "\0\0\0\0", "calibration ", "cal line ")
  header = List.filled(each(2, 10), concat([line, made_up.records(made_up.sine_channels(1)[1..])]))
    .join([])
  found = best(header + with_first_times(80, each(List<F64>(), [600.0, 1200.0])))
  expect found[0].division == Division { header: header.size, length: 8, records: 80, trailer: 0 }
}

test "a steady spell under a stuck clock isn't a header that repeats one line" {
  var channels = made_up.sine_channels(80)
  for row in 0..6 { channels[0].values[row] = 7.0 }
  for edit channel in channels {
    for row in 1..3 { channel.values[row] = channel.values[0] }
  }

  expect best(made_up.records(channels))[0].division
    == Division { header: 0, length: 8, records: 80, trailer: 0 }
}

test "a bad clock is header if its measurements are out of range or don't carry on" {
  var channels = made_up.sine_channels(80)
  temperature = each(9000.0, 2800.0)
  for row in 0..3 {
    channels[0].values[row] = F64(600 * (row + 1))
    channels[1].values[row] = temperature + F64(row)
  }

  file = made_up.records(channels)
  expect best(file)[0].division == Division { header: 24, length: 8, records: 77, trailer: 0 }

  // Nothing then shows where a record starts, if the file was cut short as well.
  expect best(file[..file.size - each(1, 2, 4)]).map(offsets).has("time@0 temperature@4 pressure@6")
}

test "the true grouping is given when a first record has a bad measurement and a bad clock" {
  var channels = made_up.sine_channels(80)
  channels.push(Channel { packing: :little_f32, values: made_up.drifting(80, 75.0, 18.0) })
  channels[0].values[0] = 600.0
  channels[1].values[0] = 9000.0
  wanted = made_up.mooring_quantities() + [quantities.parse_measurement("humidity=40..100")]
  expect best(made_up.records(channels), wanted)
    .map(offsets)
    .has("time@0 temperature@4 pressure@6 humidity@8")
}

test "a header's last bytes don't settle the grouping by being roughly one step before a clock" {
  var channels = made_up.sine_channels(80)
  channels[0].values[0] = 600.0
  channels[0].values[79] = 48_000.0
  data = made_up.records([channels[1], channels[2], channels[0]])
  file = made_up.pack(:little(4), 10.0) + data + filler(:zeros, 333)
  expect best(file).map(offsets).has("temperature@0 pressure@2 time@4")
}

test "bad clocks are header when only a clock is named" {
  file = with_first_times(80, [600.0, 1200.0, 1800.0])
  expect best(file, made_up.mooring_quantities()[..1]).map(layout => layout.division)
    == [Division { header: 24, length: 8, records: 77, trailer: 0 }]
}

// How a clock may be wrong: it counts from power-on, from a date in range or from a day too early,
// or it holds one value or any.
type Fault = unset | wrong_date | early | zero | all_ones | stuck | garbage
type Ends = first | last | both
type Tail = whole | cut_short | blank | text

fn bad_time(fault: Fault, row: Size, seed: Int) -> F64 {
  match fault {
    :unset => F64(600 * (row + 1))
    :wrong_date => F64(1_600_000_000 + 600 * row)
    :early => F64(1_514_000_000 + 600 * row)
    :zero => 0.0
    :all_ones => 4_294_967_295.0
    :stuck => 12_345.0
    // The top bit keeps it from being text, which would be more of a header.
    :garbage => F64(0x8000_0000 + random.new(seed +% row).below(0x8000_0000))
  }
}

test "whatever is wrong with the clock at either end, each record is found with its own time" (
  fault: Fault,
  ends: Ends,
  count: Few,
  rotation: Rotation,
  is_big: Bool,
  header: Filler?,
  tail: Tail,
  cut: Few,
  seed: Int,
) {
  set_time_limit(120s)

  var channels = copy made_up.mooring_channels(160)[..3]

  for row in 0..count {
    if ends is not :last { channels[0].values[row] = bad_time(fault, row, seed) }
    if ends is not :first {
      channels[0].values[159 - row] = bad_time(fault, 159 - row, seed)
    }
  }

  // The clock may be first in the record, last or in the middle.
  channels = made_up.rotated(channels, rotation)
  grouping = [
    "time@0 temperature@4 pressure@6",
    "temperature@0 pressure@2 time@4",
    "pressure@0 time@2 temperature@6",
  ][rotation]

  // A last byte that isn't padding marks the header's end. Without it, a clock of zeros in a file
  // that's cut just after a clock has the very bytes of a sound file with the time last.
  start = header.map(kind => filler(kind, 31) + ['\n']) else []
  var file = start + made_up.records(channels, is_big)
  match tail {
    :whole => {}
    :cut_short => file.truncate(file.size - cut)
    :blank => file.append(filler(:zeros, 333))
    :text => file.append(filler(:text, 45))
  }

  records = if tail is :cut_short { 159 } else { 160 }
  shown =
    best(file).map(layout => (layout.division.header, layout.division.records, offsets(layout)))
  expect shown.has((start.size, records, grouping))
  if tail is :whole { expect shown[0] == (start.size, records, grouping) }
}

test "a direction carries on across north, into records at either end with no good clock" (
  count: Few,
  has_clock: Bool,
) {
  // It passes north just inside the first few records, and the last few.
  degrees = List.filled_by(100, row => F64(2 * (min(row, 99 - row) - count) + 1))
  var clock = made_up.clock(100)
  for row in 0..count {
    clock.values[row] = bad_time(:unset, row, 1)
    clock.values[99 - row] = bad_time(:unset, 99 - row, 1)
  }

  wind = Channel { packing: :little_f32, values: made_up.wrapped(degrees) }
  wanted = made_up.mooring_quantities()[..Int(has_clock)] + [made_up.wind()]
  expect best(filler(:text, 64) + made_up.records([clock, wind]), wanted)[0].division.records == 100
}

// ---- No clock

// Records of temperature and pressure, with the logger's own marker in a run of the first
// `sensors`.
fn clockless(count: Size, sensors: Size, first: Size, outage: Size) -> List<u8> {
  var channels = copy made_up.mooring_channels(count)[1..3]
  for edit channel in channels[..sensors] {
    for row in first..first + outage { channel.values[row] = 30_000.0 }
  }

  made_up.records(channels)
}

fn best_clockless(file: [u8]) -> List<(Division, Text)> {
  best(file, made_up.mooring_quantities()[1..]).map(layout => (layout.division, offsets(layout)))
}

test "with no clock, the readings beyond a run of the logger's own marker are kept" {
  file = filler(:text, 64) + clockless(200, 2, each(20, 150), 30)
  expect best_clockless(file)[0]
    == (Division { header: 64, length: 4, records: 200, trailer: 0 }, "temperature@0 pressure@2")
}

test "with no clock, one sensor's outage at an end doesn't lose the other's readings" {
  file = filler(:text, 64) + clockless(200, 1, each(0, 170), 30)
  expect best_clockless(file)[0]
    == (Division { header: 64, length: 4, records: 200, trailer: 0 }, "temperature@0 pressure@2")
}

test "with no clock, both groupings are given if a sensor starts out and the file is cut short" {
  file = filler(:text, 64) + clockless(200, 1, 0, 30)
  expect best_clockless(file[..file.size - 2]).map(each => each.1)
    == ["pressure@0 temperature@2", "temperature@0 pressure@2"]
}

test "with no clock, a header that repeats a reading and a word is still a header" {
  line = clockless(3, 1, 0, 1)[..4]
  file = List.filled(16, copy line).join([]) + made_up.records(made_up.mooring_channels(200)[1..3])
  expect best_clockless(file)[0].0.records == 200
}

type Row = Size where it <= 120
type OutageLength = Size where 2 <= it <= 24

test "with no clock, no reading is lost to an outage, wherever it is" (
  start: Row,
  outage: OutageLength,
  is_total: Bool,
  header: Filler?,
) {
  set_time_limit(120s)

  // Beyond a total outage, under four records can't be told from stray values in a header.
  first = if is_total { start.clamp(4, 116 - outage) } else { min(start, 120 - outage) }
  lead = header.map(kind => filler(kind, 33)) else []
  file = lead + clockless(120, if is_total { 2 } else { 1 }, first, outage)
  expect best_clockless(file)[0].0
    == Division { header: lead.size, length: 4, records: 120, trailer: 0 }
}

// ---- Sensors that start out bad

test "a run of the logger's own marker at the start is in the first record" {
  var channels = made_up.sine_channels(80)
  for row in 0..6 { channels[1].values[row] = 30_000.0 }
  file = filler(:text, 64) + made_up.records([channels[1], channels[2], channels[0]])
  expect best(file)[0].division == Division { header: 64, length: 8, records: 80, trailer: 0 }
}

test "two bad readings in the first record don't hide the grouping that ends the file exactly" {
  var channels = made_up.sine_channels(80)
  for edit channel in channels[1..] { channel.values[0] = 30_000.0 }
  expect best(made_up.records([channels[1], channels[2], channels[0]])).map(offsets).has(time_last)
}

test "a sensor that starts out as zeros doesn't hide the grouping of a file that's cut short" {
  var channels = made_up.sine_channels(80)
  for row in 0..6 { channels[1].values[row] = 0.0 }
  file = made_up.records([channels[1], channels[2], channels[0]])
  expect best(file[..file.size - 6]).map(offsets).has(time_last)
}

// What a sensor may store before it's ready: a marker, or readings on deck that are out of range.
type Unready = customary | zero | own | on_deck
type Sensors = Size where 1 <= it <= 3
type Slot = Size where it <= 3
type Cut = Size where it < 10

test "however the sensors start out, the true grouping is given" (
  unready: Unready,
  sensors: Sensors,
  count: Few,
  clock_slot: Slot,
  header: Filler?,
  cut: Cut,
) {
  set_time_limit(120s)

  mooring = made_up.mooring_channels(100)
  var channels = copy mooring[1..3]
  channels.push(Channel { packing: :little(2), values: made_up.drifting(100, 7500.0, 900.0, 5) })
  for edit channel in channels[..sensors] {
    for row in 0..count {
      channel.values[row] = match unready {
        :customary => -9999.0
        :zero => 0.0
        :own => 32_000.0
        :on_deck => F64(32_000 + 7 * row)
      }
    }
  }

  channels.insert(clock_slot, mooring[0])
  lead = header.map(kind => filler(kind, 33)) else []
  file = lead + made_up.records(channels)

  // With one bad record, a file that's cut short can have the very bytes of a sound one.
  lost = if count == 1 { 0 } else { cut }
  wanted = made_up.mooring_quantities() + [quantities.parse_measurement("humidity=40..100")]
  expect best(file[..file.size - lost], wanted)
    .map(layout => (layout.division.header, layout.division.records))
    .has((lead.size, if lost == 0 { 100 } else { 99 }))
}

// ---- Start times

// How many seconds a start time is before the first record's, when they're 600 apart.
table Lead | seconds: Int {
  moments  | 45
  at_once  | 0
  nearly   | 590
  an_hour  | 3600
  days     | 300_000
}

// What a header may have after its start time.
type Rest = words | zeros | blank | text
type RowsBetween = Size where it < 3
type Ending = whole | checksum | short_checksum | blank | text

fn rest_of_header(rest: Rest, size: Size) -> List<u8> {
  match rest {
    :words =>
      List.filled_by(6, at => made_up.pack(:little(4), F64(600 + 700 * at))).join([])[..size]
    :zeros => filler(:zeros, size)
    :blank => filler(:blank, size)
    :text => filler(:text, size)
  }
}

fn trailer(ending: Ending) -> List<u8> {
  match ending {
    :whole => []
    :checksum => [0x12, 0x9a, 0x33, 0xe1]
    :short_checksum => [0x12, 0x9a]
    :blank => filler(:blank, 333)
    :text => filler(:text, 45)
  }
}

// The clock may be first in the record, last or in the middle, and may be a few seconds late.
fn timed_channels(rotation: Rotation, jitters: Bool, first: Int? = none) -> List<Channel> {
  var channels = copy made_up.mooring_channels(100)[..3]
  if jitters {
    for row, edit time in channels[0].values { time += F64(row * row % 3) }
  }

  if first is some(time) { channels[0].values[0] = F64(time) }
  made_up.rotated(channels, rotation)
}

test "a start time in the header never hides the true records, or puts others before them" (
  lead: Lead,
  rest: Rest,
  rows_between: RowsBetween,
  rotation: Rotation,
  jitters: Bool,
  header: Filler?,
  ending: Ending,
  is_out_of_range: Bool,
) {
  set_time_limit(120s)

  // It lies just where a record's time would, or it would be like any other word of a header.
  before = header.map(kind => filler(kind, 33)) else []
  after = rest_of_header(rest, [4, 0, 2][rotation] + 8 * rows_between)
  data = made_up.records(timed_channels(rotation, jitters)) + trailer(ending)
  truth = Division {
    header: before.size + 4 + after.size,
    length: 8,
    records: 100,
    trailer: trailer(ending).size,
  }

  // The range may begin with the first record. But a time that's days out of range is a bad clock.
  var wanted = made_up.mooring_quantities()
  if is_out_of_range and lead is not :days { wanted[0].low = F64(made_up.launch) }
  start_time = made_up.pack(:little(4), F64(made_up.launch - lead.seconds))
  shown = best(before + start_time + after + data, wanted).map(layout => layout.division)
  expect shown.has(truth)

  // A checksum can put another grouping first, whatever is in the header.
  expect shown[0] == truth
    or best(concat([before, "SN 7", after, data]), wanted)[0].division != truth
}

test "a real first record that's out of step is kept, and is also shown as header" (
  lead: Lead,
  rotation: Rotation,
  jitters: Bool,
  header: Filler?,
  ending: Ending,
) {
  set_time_limit(120s)

  start = header.map(kind => filler(kind, 33)) else []
  channels = timed_channels(rotation, jitters, made_up.launch + 600 - lead.seconds)
  shown = best(start + made_up.records(channels) + trailer(ending))
    .map(layout => (layout.division.header, layout.division.records))
  expect shown.has((start.size, 100)) and shown.has((start.size + 8, 99))

  // A checksum makes the file end on a record of another grouping.
  if ending is not :checksum | :short_checksum { expect shown[0] == (start.size, 100) }
}
