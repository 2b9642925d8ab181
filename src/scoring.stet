// Judges whether a column behaves like a quantity: a clock advances, and a measurement drifts.
import ./columns { Column }
import ./fields { Encoding }
import ./meanings { Meaning }
import ./quantities { Quantity }
import ./spikes { Sifted }
import ./turns

pub const max_points = 100
const min_points = 20

pub type Points = Int where min_points <= it <= max_points

pub type Behavior =
  | advances(F64, F64)  // the share of changes that go forward, and the usual step
  | drifts(F64)         // the mean step, as a share of the mean step if the values were shuffled
  | counts              // it nearly always rises by the same amount, which suggests a counter
  | unclear             // it's pinned, but doesn't clearly advance or drift

// How a field's bad records compare with the limits. `many` is over half way to one of them.
pub type Gaps = few | many | too_many

pub data Fit { points: Points, behavior: Behavior, is_significant: Bool, gaps: Gaps = :few }

// Returns whether this field alone shows that the file isn't noise.
pub fn Fit.is_conclusive(self) -> Bool { @is_significant and @points >= min_conclusive_points }

// A fit may be this many times as rough as another, and still count as being as smooth.
const max_roughness_ratio = 1.25

pub fn Fit.is_as_smooth_as(self, other: Fit, slack: F64 = 0.0) -> Bool {
  @roughness() <= max_roughness_ratio * other.roughness() + slack
}

fn Fit.roughness(self) -> F64 {
  match @behavior {
    :drifts(ratio) => ratio
    :advances(_, _) | :counts | :unclear => 0.0
  }
}

// At most this percentage of all of a field's records may be markers or out of range.
const max_unusable = 30
const max_out_of_range = 10

// A sample, or a rough span of the file, only rules a field out if it's well beyond that.
const screened_unusable = 40
const screened_out_of_range = 15
const hopeless_unusable = 50

const min_changes = 8
const min_levels = 5
const min_forward = 0.9
const max_roughness = 0.7

// Shuffled values have a roughness of 1, give or take about 0.63 / sqrt(n). A file gets thousands
// of trials, so it takes five standard deviations to show that it isn't noise. Once one field has
// shown that, three and a half will do for the others.
const conclusive_significance = 3.2
const min_significance = 2.2
const min_conclusive_ticks = 12
const min_conclusive_points = 50

// `merit` is in points, for the readings alone.
data Verdict { merit: F64, behavior: Behavior, is_significant: Bool }

// A quick test that spares most trials the search for markers.
//
// Any number is inside a range that includes zero, if it's scaled down far enough. So this also
// turns down values that all huddle at zero.
pub fn is_mostly_in_range(raws: [F64], meaning: Meaning) -> Bool {
  Meaning { conversion, quantity, .. } = meaning
  tiny = max(quantity.low.abs(), quantity.high.abs()) / 1000.0
  var outside = 0, sizable = 0
  for raw in raws {
    value = conversion.apply(raw)
    if quantity.allows(value) {
      if value.abs() >= tiny or quantity.is_clock() { sizable += 1 }
    } else {
      outside += 1
      if is_over(screened_unusable, outside, raws.size) { return false }
    }
  }

  share(sizable, raws.size) >= 0.05
}

// Another quick test, of values that are scattered through a long file. Returns whether far too
// many are out of range, even if each that could be a marker is one.
pub fn strays_too_often(raws: [F64], meaning: Meaning) -> Bool {
  outside = raws.filter(raw => raw.is_finite() and not meaning.is_in_range(raw))
  suspects = columns.find_suspects(outside, meaning)
  is_over(screened_out_of_range, outside.count(raw => not suspects.has(raw)), raws.size)
}

// Rates the markers that show these to be a field's values, even if it has too many to be found.
pub fn rate_unmistakable_markers(raws: [F64]) -> Gaps {
  rate(raws.count(raw => columns.is_unmistakable_marker(raw)), 0, raws.size)
}

// What a column's records hold, for scoring.
data Tally {
  readings: List<F64>,
  plateaus: List<F64>,
  held: List<F64>,  // the readings that are on a plateau, which count as missing
  missing: Int,
  out_of_range: Int,
  records: Size,
}

// A run of one far value would make anything look smooth, and fill the range. It stays in the
// table, since it can't be told from a reading, but it's scored as a gap.
fn Tally.new(column: Column) -> Tally {
  quantity = column.meaning.quantity
  var readings = column.readings(), plateaus = List<F64>()
  if quantity.role is :measurement { plateaus = columns.plateaus(readings, quantity.turn()) }

  held = readings.filter(value => plateaus.has(value))
  if not held.is_empty() { readings.retain(value => not plateaus.has(value)) }
  Tally {
    missing: column.missing() + held.size,
    out_of_range: column.out_of_range(),
    records: column.cells.size,
    readings,
    plateaus,
    held,
  }
}

fn Tally.gaps(self) -> Gaps { rate(@missing, @out_of_range, @records) }

pub fn rate_gaps(column: Column) -> Gaps { Tally(column).gaps() }

fn rate(missing: Int, out_of_range: Int, records: Size) -> Gaps {
  if breaks_limit(missing, out_of_range, records) { return :too_many }
  if breaks_limit(2 * missing, 2 * out_of_range, records) { :many } else { :few }
}

fn breaks_limit(missing: Int, out_of_range: Int, records: Size) -> Bool {
  is_over(max_unusable, missing + out_of_range, records)
    or is_over(max_out_of_range, out_of_range, records)
}

fn is_over(percent: Int, part: Int, whole: Size) -> Bool { 100 * part > percent * whole }

// Returns none if the column is implausible. It may be only some of the field's records, so the
// caller has to apply the limits on gaps.
pub fn judge(sifted: Sifted) -> Fit? { without_spikes_first(sifted, fit_as_found) }

// A pinned field always has a fit, though it may be the lowest.
pub fn judge_pinned(sifted: Sifted) -> Fit {
  without_spikes_first(sifted, fit_as_pinned)
    else Fit { points: min_points, behavior: :unclear, is_significant: false }
}

// A gauge that's mostly at rest may show nothing but its peaks, so then they count after all.
fn without_spikes_first(sifted: Sifted, fit_of: fn(Column) -> Fit?) -> Fit? {
  if sifted.has_spikes() and fit_of(sifted.without_spikes()) is some(fit) { return fit }
  fit_of(sifted.with_spikes)
}

fn fit_as_found(column: Column) -> Fit? {
  meaning = column.meaning
  tally = Tally(column)
  if is_over(hopeless_unusable, tally.missing + tally.out_of_range, tally.records) { return none }

  Verdict { merit, behavior, is_significant } = try judge_readings(tally.readings, meaning)
  in_gaps = 150.0 * share(tally.out_of_range, tally.records)
    + 10.0 * share(tally.missing, tally.records)
    + F64(column.markers.count(marker => not columns.is_customary_marker(marker, meaning.encoding)))
    + F64(tally.plateaus.size)
    + doubt_in_held(tally.held, tally.readings, meaning.quantity)
  points =
    try (merit - plus_format_and_scale(in_gaps, meaning)).round().to_int(min_points, max_points)
  Fit { points, behavior, is_significant, gaps: tally.gaps() }
}

// The user vouches for a pinned field's format and scale, so it's judged by its readings alone. But
// then no limit on gaps screens out noise, so a measurement has to drift by rank as well.
fn fit_as_pinned(column: Column) -> Fit? {
  quantity = column.meaning.quantity
  readings = Tally(column).readings
  verdict = try judge_readings(readings, column.meaning)
  if not verdict.is_significant { return none }
  if quantity.role is :measurement and not drifts_by_rank(readings, quantity) { return none }

  points = verdict.merit.round().to_int_clamped(min_conclusive_points, max_points)
  Fit { points, behavior: verdict.behavior, is_significant: true }
}

fn judge_readings(readings: [F64], meaning: Meaning) -> Verdict? {
  match meaning.quantity.role {
    :measurement => judge_measurement(readings, meaning)
    :calendar | :elapsed => judge_clock(readings)
  }
}

fn share(part: Int, whole: Int) -> F64 { F64(part) / F64(whole) }

// Returns the steps that aren't zero, from the lowest up, unless there are too few to judge.
fn sorted_changes(readings: [F64], turn: F64) -> List<F64>? {
  changes = columns.steps(readings, turn).filter(step => step != 0.0)
  if changes.size < min_changes { none } else { changes.sorted_by(step => step) }
}

// Most of the merit is for advancing, and the rest for a steady pace.
fn judge_clock(readings: [F64]) -> Verdict? {
  changes = try sorted_changes(readings, turns.never_wraps)
  forward = share(changes.count(step => step > 0.0), changes.size)
  if forward < min_forward { return none }

  usual = changes[changes.size / 2]
  steady = share(changes.count(step => (step - usual).abs() <= usual / 10.0), changes.size)

  // A clock that's read one byte too low still looks steady, but its steps are no longer exact.
  exact =
    share(changes.count(step => (step - usual).abs() <= min(usual / 1000.0, 0.01)), changes.size)
  merit = F64(max_points) * (forward * forward * (0.8 + 0.08 * steady + 0.12 * exact))
  Verdict {
    merit,
    behavior: :advances(forward, usual),
    is_significant: changes.size >= min_conclusive_ticks,
  }
}

// A number that drifts past the end of too narrow a format flips to the other end. That leaves two
// far bands, which look smooth and fill the range. So a guess earns no more than if it drifted on.
fn judge_measurement(readings: [F64], meaning: Meaning) -> Verdict? {
  Meaning { encoding, quantity, .. } = meaning
  as_read = try judge_drift(readings, encoding, quantity)
  if encoding.kind is :float { return as_read }

  format_size = meaning.format_size()
  turn = quantity.turn()
  steps = columns.steps(readings, turns.never_wraps)
  flips = steps.filter(step => is_flip(step, format_size, turn))
  if flips.is_empty() { return as_read }

  var drifted = copy readings, shift = 0.0
  for at, step in steps {
    if is_flip(step, format_size, turn) {
      shift += if step > 0.0 { -format_size } else { format_size }
    }

    drifted[at + 1] += shift
  }

  if quantity.wraps {
    for edit value in drifted { value = value.floor_mod(turn) }
  }

  drifting_on = try judge_drift(drifted, encoding, quantity)
  var verdict = if drifting_on.merit < as_read.merit { drifting_on } else { as_read }
  verdict.is_significant = as_read.is_significant and drifting_on.is_significant

  // A spike can cross half of a format too, but it seldom lands just a step round the end.
  reach = columns.reach(drifted, turn)
  if flips.any(step => format_size - step.abs() <= reach) { verdict.merit -= F64(flip_doubt) }
  verdict
}

// Returns whether the step would be shorter round the ends of the format.
fn is_flip(step: F64, format_size: F64, turn: F64) -> Bool {
  format_size - step.abs() < turns.step(0.0, step, turn).abs()
}

fn judge_drift(readings: [F64], encoding: Encoding, quantity: Quantity) -> Verdict? {
  turn = quantity.turn()
  changes = try sorted_changes(readings, turn)
  ordered = turns.unrolled(readings, turn).sorted_by(value => value)

  // A status flag changes seldom, so it would look very smooth.
  levels = 1 + columns.steps(ordered, turns.never_wraps).count(step => step != 0.0)
  if levels < min_levels { return none }

  mean_step = changes.sum(step => step.abs()) / F64(readings.size - 1)
  roughness = mean_step / mean_difference(ordered, turn)

  // A reading that just repeats the one before is weaker evidence than one that moves a little.
  significance = (1.0 - roughness) * F64(min(readings.size, 2 * changes.size)).sqrt()
  if not (roughness <= max_roughness and significance >= min_significance) { return none }

  merit = F64(max_points) * (1.0 - roughness * roughness)
  doubt = doubt_in_spread(ordered, quantity)
  is_significant = significance >= conclusive_significance
  if encoding.kind is not :float and is_counting(changes, readings.size) {
    Verdict { merit: 0.8 * merit - doubt, behavior: :counts, is_significant }
  } else {
    Verdict { merit: merit - doubt, behavior: :drifts(roughness), is_significant }
  }
}

// Noise can look smooth if one huge value is at its end, as random floats have, or if it has a
// blank run. Its ranks can't, once repeats are left out. Returns whether a field's do.
pub fn drifts_by_rank(readings: [F64], quantity: Quantity) -> Bool {
  var moved = copy readings
  moved.dedup()
  if moved.size <= min_changes { return false }

  ordered = moved.sorted_by(value => value)
  ranks = moved.map(value => {
    F64(
      ordered.partition_point(each => each < value) + ordered.partition_point(each => each <= value)
    )
  })

  turn = if quantity.wraps { F64(2 * ranks.size) } else { turns.never_wraps }
  mean_step = columns.steps(ranks, turn).sum(step => step.abs()) / F64(ranks.size - 1)
  roughness = mean_step / mean_difference(ranks.sorted_by(rank => rank), turn)
  (1.0 - roughness) * F64(ranks.size).sqrt() >= conclusive_significance
}

// A counter rises by a fixed step, and may start again. A coarse sensor that's warming can do that
// too, but not for long. `changes` are sorted.
fn is_counting(changes: [F64], readings: Size) -> Bool {
  usual = changes[changes.size / 2]
  fixed = changes.count(step => (step - usual).abs() < usual / 100.0)
  share(fixed, changes.size) >= 0.8 and (fixed >= 40 or share(fixed, readings) >= 0.8)
}

// Returns the mean distance between all pairs of these sorted values, the short way round.
fn mean_difference(ordered: [F64], turn: F64) -> F64 {
  var total = 0.0
  for at in 1..ordered.size {
    total += (ordered[at] - ordered[at - 1]) * F64(at) * F64(ordered.size - at)
  }

  // The first `far` values are over half a turn below this one, and so are nearer the other way.
  var far = 0, far_sum = 0.0
  for value in ordered {
    while turns.wraps_between(ordered[far], value, turn) {
      far_sum += ordered[far]
      far += 1
    }

    if far > 0 { total -= F64(far) * (2.0 * value - turn) - 2.0 * far_sum }
  }

  total / (F64(ordered.size) * F64(ordered.size - 1) / 2.0)
}

// The doubts below are in points. They put the likelier guess first where the data can't decide.

// This is more than a tie's margin, and than a flipping guess can gain by its scale.
pub const flip_doubt = 15

// Adds what a field loses for its format and its scale to its other doubts. Summing these apart
// could round a total that's at half a point the other way.
fn plus_format_and_scale(doubts: F64, meaning: Meaning) -> F64 {
  doubts + doubt_in_encoding(meaning.encoding) + doubt_in_conversion(meaning)
}

// A single byte is the easiest to match by chance.
table doubt_in_encoding(encoding: Encoding) -> F64 {
  :int8 or :uint8               => 6.0
  :int16 or :uint16 or :float64 => 0.0
  :int24 or :uint24             => 1.0
  :int32 or :uint32 or :float32 => 1.0
  :int64                        => 2.0
}

fn doubt_in_conversion(meaning: Meaning) -> F64 {
  match meaning.conversion {
    :given_scale(_) | :given_epoch(_) => 0.0
    :counted(:unix) | :counted(:unix_ms) | :scaled(0) => 0.0
    :counted(_) => 4.0
    :scaled(_) if meaning.encoding.kind is :float or meaning.quantity.role is :elapsed => 15.0
    :scaled(-4..=-1) => 3.0
    :scaled(_) => 12.0
  }
}

// Values that are held in a run cost about the roughness that they'd add if scattered, so that the
// run gives a wrong scale no lead. But the scale may be right, so they never cost enough to sink
// it.
fn doubt_in_held(held: [F64], readings: [F64], quantity: Quantity) -> F64 {
  if held.is_empty() { return 0.0 }

  turn = quantity.turn()
  ordered = turns.unrolled(readings, turn).sorted_by(value => value)
  middle = ordered[ordered.size / 2]
  median = if middle > quantity.high { middle - turn } else { middle }
  distance = held.sum(value => quantity.step(median, value).abs())
  added_step = 2.0 * distance / F64(held.size + ordered.size)
  roughness = added_step / (added_step + mean_difference(ordered, turn))
  min(F64(max_points) * roughness * roughness, 15.0)
}

// A measurement should use a fair part of its range. Each factor of ten that it falls short costs
// less than a tie's margin, so the next scale down is still shown as an equal.
fn doubt_in_spread(ordered: [F64], quantity: Quantity) -> F64 {
  trimmed = ordered.size / 100
  doubt_in_extent(ordered[ordered.size - 1 - trimmed] - ordered[trimmed], quantity)
}

fn doubt_in_extent(spread: F64, quantity: Quantity) -> F64 {
  min(6.0 * ((quantity.high - quantity.low) / spread).log10(), 30.0)
}

// Returns about what a measurement loses for how it's stored, however well it behaves. `extent` is
// from its lowest reading to its highest.
pub fn doubt_in_storage(meaning: Meaning, extent: F64) -> F64 {
  plus_format_and_scale(0.0, meaning) + doubt_in_extent(extent, meaning.quantity)
}
