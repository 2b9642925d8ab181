// Sorts one field's stored numbers into readings, missing-value markers and implausible values.
part markers

import ./conversions { Conversion }
import ./fields { Encoding }
import ./meanings { Meaning }
import ./quantities { Quantity }
import ./turns

pub type Cell = reading(F64) | missing | out_of_range

pub data Column {
  meaning: Meaning,
  raws: List<F64>,  // as they're stored
  cells: List<Cell>,
  markers: List<F64>,  // NaN and infinity are markers too, but aren't listed
}

pub fn Column.new(take raws: List<F64>, meaning: Meaning) -> Column {
  claim identical(result.raws, old raws) and identical(result.meaning, meaning)
  claim result.is_read_as(meaning.conversion, meaning.quantity)

  // No ordinary value is thrown away.
  claim every at, raw in result.raws {
    if raw.is_finite() and is_unsuspected(raw, meaning) { result.cells[at] is :reading(_) }
  }

  // These are markers wherever they are.
  claim every at, raw in result.raws {
    if not raw.is_finite()
        or (is_customary_marker(raw, meaning.encoding) and not meaning.is_in_range(raw)) {
      result.cells[at] is :missing
    }
  }

  // A customary marker that jumps away from the readings is never a reading, even if it's in range.
  // But a lone one that they drift through is, and so is a direction's 0 that they come up to.
  spec is_ordinary = result.raws.map(raw => is_unsuspected(raw, meaning))
  spec turn = stored_turn(meaning)
  spec jump = reach(result.raws.filter(raw => is_unsuspected(raw, meaning)), turn)
  claim every at, raw in result.raws {
    if is_customary_marker(raw, meaning.encoding)
        and jumps_away(result.raws, is_ordinary, at, jump, turn) {
      result.cells[at] is :missing
    }
  }

  claim every at, raw in result.raws {
    if raw.is_finite()
        and meaning.is_in_range(raw)
        and drifts_through(result.raws, is_ordinary, at, jump, turn) {
      result.cells[at] is :reading(_)
    }
  }

  // A pinned field with nothing in range but customary markers has no readings. The markers are
  // missing, and any other number is out of range.
  claim if meaning.conversion.is_given() and not is_ordinary.has(true) {
    every at, raw in result.raws {
      if raw.is_finite() and not is_customary_marker(raw, meaning.encoding) {
        result.cells[at] is :out_of_range
      } else {
        result.cells[at] is :missing
      }
    }
  }

  // The list of markers has every number that's missing, and none that's ordinary.
  claim every at, raw in result.raws {
    if raw.is_finite() and result.cells[at] is :missing { result.markers.has(raw) }
  }

  claim every marker in result.markers { not is_unsuspected(marker, meaning) }

  var is_spared = List.filled(raws.size, false)
  is_dead = meaning.conversion.is_given() and not has_ordinary_reading(raws, meaning)
  markers = if is_dead {
    find_suspects(raws, meaning).filter(suspect => is_customary_marker(suspect, meaning.encoding))
  } else {
    find_markers(raws, edit is_spared[..], meaning)
  }

  cells = List.filled_by(raws.size, at => {
    is_marker = markers.has(raws[at]) and not is_spared[at]
    classify(raws[at], meaning.conversion.apply(raws[at]), is_marker, meaning.quantity)
  })

  Column { meaning, raws, cells, markers }
}

fn has_ordinary_reading(raws: [F64], meaning: Meaning) -> Bool {
  raws.any(raw => meaning.is_in_range(raw) and not is_customary_marker(raw, meaning.encoding))
}

// Each reading is its own record's stored number, converted this way, and is inside the range.
pub spec fn Column.is_read_as(self, conversion: Conversion, quantity: Quantity) -> Bool {
  @cells.size == @raws.size and every at, cell in @cells {
    match cell {
      :reading(value) => @raws[at].is_finite()
        and identical(value, conversion.apply(@raws[at]))
        and quantity.low <= value <= quantity.high
      :out_of_range => not (quantity.low <= conversion.apply(@raws[at]) <= quantity.high)
      :missing => true
    }
  }
}

// A value that's in range, and isn't a customary marker's number, is under no suspicion.
spec fn is_unsuspected(raw: F64, meaning: Meaning) -> Bool {
  meaning.quantity.low <= meaning.conversion.apply(raw) <= meaning.quantity.high
    and not is_customary_marker(raw, meaning.encoding)
}

// Whether `side` is the last ordinary reading before `row`, or the first one after it.
spec fn is_nearest(is_ordinary: [Bool], side: Int, row: Int) -> Bool {
  0 <= side < is_ordinary.size and is_ordinary[side] and every other, each in is_ordinary {
    if side < other < row or row < other < side { not each }
  }
}

// Whether there are ordinary readings, and the nearest on each side is over `jump` from this row.
spec fn jumps_away(raws: [F64], is_ordinary: [Bool], row: Int, jump: F64, turn: F64) -> Bool {
  0 <= row < raws.size and is_ordinary.has(true) and every side, raw in raws {
    if is_nearest(is_ordinary, side, row) { turns.step(raws[row], raw, turn).abs() > jump }
  }
}

// Whether the row lies between ordinary readings just before and after it, by small steps. A
// direction that only touches north and turns back counts too.
spec fn drifts_through(raws: [F64], is_ordinary: [Bool], row: Int, jump: F64, turn: F64) -> Bool {
  if not (is_between_ordinary(is_ordinary, row) and row + 1 < raws.size) { return false }

  before = turns.step(raws[row], raws[row - 1], turn)
  after = turns.step(raws[row], raws[row + 1], turn)
  is_north = raws[row] == 0.0 and turn != turns.never_wraps
  (is_north or not (before * after > 0.0)) and is_small(before, jump) and is_small(after, jump)
}

spec fn is_between_ordinary(is_ordinary: [Bool], row: Int) -> Bool {
  0 < row < is_ordinary.size - 1 and is_ordinary[row - 1] and is_ordinary[row + 1]
}

spec fn is_small(step: F64, jump: F64) -> Bool { step.abs() <= 0.4 * jump and step.abs() <= jump }

// Returns a full turn of the quantity, in stored numbers.
fn stored_turn(meaning: Meaning) -> F64 {
  if not meaning.quantity.wraps { return turns.never_wraps }
  meaning.quantity.turn() / meaning.conversion.distance(1.0)
}

fn classify(raw: F64, value: F64, is_marker: Bool, quantity: Quantity) -> Cell {
  if not raw.is_finite() or is_marker { return :missing }
  if quantity.allows(value) { :reading(value) } else { :out_of_range }
}

pub fn Cell.value(self) -> F64? {
  if self is :reading(value) { value } else { none }
}

pub fn Column.readings(self) -> List<F64> { @cells.filter_map(cell => cell.value()) }

// Returns the stored numbers of the readings.
pub fn Column.stored_readings(self) -> List<F64> {
  var stored = List<F64>()
  for row, cell in @cells {
    if cell is :reading(_) { stored.push(@raws[row]) }
  }

  stored
}

pub fn Column.missing(self) -> Size { @cells.count(cell => cell is :missing) }

pub fn Column.out_of_range(self) -> Size { @cells.count(cell => cell is :out_of_range) }

// Returns the last row of the longest run of one stored value that isn't a reading, if any repeats.
pub fn Column.longest_outage(self) -> Size? {
  var last: Size? = none, longest = 0, repeats = 0
  for row in 1..@cells.size {
    is_held = @cells[row] is not :reading(_) and @raws[row].bits() == @raws[row - 1].bits()
    repeats = if is_held { repeats + 1 } else { 0 }
    if repeats > longest {
      last = row
      longest = repeats
    }
  }

  last
}

// Returns the positions of the readings that make a wanted step to a reading in the very next
// record. `positions` has one for each cell.
pub fn Column.find_steps(
  self,
  positions: [Size],
  length: Size,
  is_wanted: fn(F64, F64) -> Bool,
) -> List<Size> {
  var starts = List<Size>()
  for row in 1..positions.size {
    if positions[row] == positions[row - 1] + length
        and @cells[row - 1] is :reading(from)
        and @cells[row] is :reading(to)
        and is_wanted(from, to) {
      starts.push(positions[row - 1])
    }
  }

  starts
}

// Returns the differences between neighbors, the short way round if they wrap.
pub fn steps(values: [F64], turn: F64) -> List<F64> {
  claim result.size == max(values.size - 1, 0)
  claim every at, step in result {
    identical(step, turns.step(values[at], values[at + 1], turn))
  }

  List.filled_by(max(values.size - 1, 0), at => turns.step(values[at], values[at + 1], turn))
}

// A jump is more than this many of the usual changes.
pub const steps_in_reach = 8.0

// Returns the distance beyond which a value is a jump from these, and not more of their drift.
pub fn reach(values: [F64], turn: F64) -> F64 {
  spec moves = steps(values, turn).filter(step => step != 0.0)
  claim identical(
    result,
    if moves.is_empty() { 0.0 } else { 8.0 * moves.sum(step => step.abs()) / F64(moves.size) },
  )

  changes = steps(values, turn).filter(step => step != 0.0)
  if changes.is_empty() {
    0.0
  } else {
    steps_in_reach * changes.sum(step => step.abs()) / F64(changes.size)
  }
}

// Returns the values that the readings jump to and then hold, and that no other reading comes near.
// That's how a run of a logger's own marker looks at a scale that brings it into range.
pub fn plateaus(readings: [F64], turn: F64) -> List<F64> {
  var held = List<(F64, F64)>()  // each value that's repeated, with the jump to or from it
  for at in 1..readings.size {
    (before, after) = (readings[at - 1], readings[at])
    if before == after { continue }

    change = turns.step(before, after, turn).abs()
    if readings.get(at - 2) == before { held.push((before, change)) }
    if readings.get(at + 1) == after { held.push((after, change)) }
  }

  var found = List<F64>()
  for _ in 0..max_unusual_markers {
    (value, _) = held.max_by(each => each.1) else break
    held.retain(each => each.0 != value)
    others = readings.filter(other => other != value and not found.has(other))
    jump = reach(others, turn)
    if others.all(other => turns.step(value, other, turn).abs() > jump) { found.push(value) }
  }

  found
}

// Returns whether the readings lie in two bands far apart, and stay in each for a while.
pub fn is_split(wrapped: [F64], turn: F64) -> Bool {
  readings = turns.unrolled(wrapped, turn)
  low = readings.min_by(value => value) else return false
  high = readings.max_by(value => value) else return false
  middle = (low + high) / 2.0
  if readings.any(value => (value - middle).abs() <= (high - low) / 4.0) { return false }

  upper = readings.count(value => value > middle)
  crossings = steps(readings, turns.never_wraps).count(step => step.abs() > (high - low) / 2.0)
  crossings < min(upper, readings.size - upper)
}
