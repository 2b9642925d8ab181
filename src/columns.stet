// Sorts one field's stored numbers into readings, missing-value markers and implausible values.
import ./conversions { Conversion }
import ./fields { Encoding }
import ./quantities { Quantity }

pub type Cell = reading(F64) | missing | out_of_range

pub data Column {
  raws: List<F64>,  // as they're stored
  cells: List<Cell>,
  markers: List<F64>,  // NaN and infinity are markers too, but aren't listed
}

pub fn Column.new(
  take raws: List<F64>,
  encoding: Encoding,
  conversion: Conversion,
  quantity: Quantity,
) -> Column {
  claim identical(result.raws, old raws) and result.is_read_as(conversion, quantity)

  // No ordinary value is thrown away.
  claim every at, raw in result.raws {
    if raw.is_finite() and is_unsuspected(raw, encoding, conversion, quantity) {
      result.cells[at] is :reading(_)
    }
  }

  // These are markers wherever they are.
  claim every at, raw in result.raws {
    if not raw.is_finite()
        or (is_customary_marker(raw, encoding) and not quantity.allows(conversion.apply(raw))) {
      result.cells[at] is :missing
    }
  }

  // A customary marker that jumps away from the readings is never a reading, even if it's in range.
  // But a lone one that they drift through is.
  spec is_ordinary = result.raws.map(raw => is_unsuspected(raw, encoding, conversion, quantity))
  spec jump = reach(result.raws.filter(raw => is_unsuspected(raw, encoding, conversion, quantity)))
  claim every at, raw in result.raws {
    if is_customary_marker(raw, encoding) and jumps_away(result.raws, is_ordinary, at, jump) {
      result.cells[at] is :missing
    }
  }

  claim every at, raw in result.raws {
    if raw.is_finite()
        and quantity.allows(conversion.apply(raw))
        and drifts_through(result.raws, is_ordinary, at, jump) {
      result.cells[at] is :reading(_)
    }
  }

  // The list of markers has every number that's missing, and none that's ordinary.
  claim every at, raw in result.raws {
    if raw.is_finite() and result.cells[at] is :missing { result.markers.has(raw) }
  }

  claim every marker in result.markers {
    not is_unsuspected(marker, encoding, conversion, quantity)
  }

  var is_spared = List.filled(raws.size, false)
  markers = find_markers(raws, edit is_spared[..], encoding, conversion, quantity)
  cells = List.filled_by(raws.size, at => {
    is_marker = markers.has(raws[at]) and not is_spared[at]
    classify(raws[at], conversion.apply(raws[at]), is_marker, quantity)
  })

  Column { raws, cells, markers }
}

// Each reading is its own record's stored number, converted this way, and is inside the range.
pub spec fn Column.is_read_as(self, conversion: Conversion, quantity: Quantity) -> Bool {
  @cells.size == @raws.size and every at, cell in @cells {
    match cell {
      :reading(value) => @raws[at].is_finite()
        and identical(value, conversion.apply(@raws[at]))
        and quantity.low <= value <= quantity.high
      :out_of_range => not (quantity.low <= conversion.apply(@raws[at]) <= quantity.high)
      :missing => true
    }
  }
}

// A value that's in range, and isn't a customary marker's number, is under no suspicion.
spec fn is_unsuspected(
  raw: F64,
  encoding: Encoding,
  conversion: Conversion,
  quantity: Quantity,
) -> Bool {
  quantity.low <= conversion.apply(raw) <= quantity.high and not is_customary_marker(raw, encoding)
}

// Whether `side` is the last ordinary reading before `row`, or the first one after it.
spec fn is_nearest(is_ordinary: [Bool], side: Int, row: Int) -> Bool {
  0 <= side < is_ordinary.size and is_ordinary[side] and every other, each in is_ordinary {
    if side < other < row or row < other < side { not each }
  }
}

// Whether there are ordinary readings, and the nearest on each side is over `jump` from this row.
spec fn jumps_away(raws: [F64], is_ordinary: [Bool], row: Int, jump: F64) -> Bool {
  0 <= row < raws.size and is_ordinary.has(true) and every side, raw in raws {
    if is_nearest(is_ordinary, side, row) { (raw - raws[row]).abs() > jump }
  }
}

// Whether the row lies between ordinary readings just before and after it, by small steps.
spec fn drifts_through(raws: [F64], is_ordinary: [Bool], row: Int, jump: F64) -> Bool {
  if not (is_between_ordinary(is_ordinary, row) and row + 1 < raws.size) { return false }

  (before, after) = (raws[row - 1] - raws[row], raws[row + 1] - raws[row])
  not (before * after > 0.0) and is_small(before, jump) and is_small(after, jump)
}

spec fn is_between_ordinary(is_ordinary: [Bool], row: Int) -> Bool {
  0 < row < is_ordinary.size - 1 and is_ordinary[row - 1] and is_ordinary[row + 1]
}

spec fn is_small(step: F64, jump: F64) -> Bool { step.abs() <= 0.4 * jump and step.abs() <= jump }

fn classify(raw: F64, value: F64, is_marker: Bool, quantity: Quantity) -> Cell {
  if not raw.is_finite() or is_marker { return :missing }
  if quantity.allows(value) { :reading(value) } else { :out_of_range }
}

pub fn Cell.value(self) -> F64? {
  if self is :reading(value) { value } else { none }
}

pub fn Column.readings(self) -> List<F64> { @cells.filter_map(cell => cell.value()) }

pub fn Column.missing(self) -> Size { @cells.count(cell => cell is :missing) }

pub fn Column.out_of_range(self) -> Size { @cells.count(cell => cell is :out_of_range) }

// Returns the last row of the longest run of one stored value that isn't a reading, if any repeats.
pub fn Column.longest_outage(self) -> Size? {
  var last: Size? = none, longest = 0, repeats = 0
  for row in 1..@cells.size {
    is_held = @cells[row] is not :reading(_) and @raws[row].bits() == @raws[row - 1].bits()
    repeats = if is_held { repeats + 1 } else { 0 }
    if repeats > longest {
      last = row
      longest = repeats
    }
  }

  last
}

// Returns the differences between neighbors.
pub fn steps(values: [F64]) -> List<F64> {
  claim result.size == max(values.size - 1, 0)
  claim every at, step in result { identical(step, values[at + 1] - values[at]) }

  List.filled_by(max(values.size - 1, 0), at => values[at + 1] - values[at])
}

// A jump is more than this many of the usual changes.
pub const steps_in_reach = 8.0

// Returns the distance beyond which a value is a jump from these, and not more of their drift.
pub fn reach(values: [F64]) -> F64 {
  spec moves = steps(values).filter(step => step != 0.0)
  claim identical(
    result,
    if moves.is_empty() { 0.0 } else { 8.0 * moves.sum(step => step.abs()) / F64(moves.size) },
  )

  changes = steps(values).filter(step => step != 0.0)
  if changes.is_empty() {
    0.0
  } else {
    steps_in_reach * changes.sum(step => step.abs()) / F64(changes.size)
  }
}

// Values that loggers commonly write for "no data": runs of nines, and the ends of each integer.
const customary_markers: List<F64> = with_float32_forms([
  0.0, -1.0, 99.0, -99.0, 999.0, -999.0, 9999.0, -9999.0, 99_999.0, -99_999.0, 999_999.0,
  -999_999.0,
  -9.99, 99.9, -99.9, 99.99, -99.99, 999.9, -999.9, 9999.9, -9999.9,
  127.0, -128.0, 255.0, 32_767.0, -32_767.0, -32_768.0, 65_535.0,
  2_147_483_647.0, -2_147_483_647.0, -2_147_483_648.0, 4_294_967_295.0,
  1e35, -1e34, 9.969209968386869e36, -9.99e-29,
])

// These are too unlike padding, flags and the high bytes of readings to fill a field by chance.
const unmistakable_markers: List<F64> =
  with_float32_forms([-999.0, -9999.0, -99_999.0, -999_999.0, -999.9, -9999.9])

pub fn is_unmistakable_marker(raw: F64) -> Bool { unmistakable_markers.has(raw) }

fn with_float32_forms(values: [F64]) -> List<F64> {
  var forms = copy values
  for value in values { forms.push_unique(F64(F32(value))) }
  forms
}

// A logger's own marker is recognized by being out of range and turning up again and again.
const min_repeats = 3
const max_unusual_markers = 3

// The logger wrote bytes, so it's the same marker whether they're read as signed or unsigned.
const customary_by_encoding: List<List<F64>> =
  Encoding.all.map(encoding => customary_markers.filter_map(marker => encoding.reads_as(marker)))

pub fn is_customary_marker(raw: F64, encoding: Encoding) -> Bool {
  // The best known ones, as each encoding reads them.
  claim match encoding {
    :int8 => if raw == -1.0 or raw == -99.0 or raw == -128.0 or raw == 127.0 { result }
    :uint8 => if raw == 255.0 or raw == 157.0 or raw == 128.0 or raw == 127.0 { result }
    :int16 => if raw == -1.0 or raw == -9999.0 or raw == -32_768.0 or raw == 32_767.0 { result }
    :uint16 => if raw == 65_535.0 or raw == 55_537.0 or raw == 32_768.0 or raw == 32_767.0 {
      result
    }
    :uint32 => if raw == 4_294_967_295.0 or raw == 4_294_957_297.0 { result }
    :int32 | :int64 | :float32 | :float64 => if raw == -999.0 or raw == -9999.0 { result }
  }

  customary_by_encoding[Int(encoding)].has(raw)
}

// Returns the customary markers that occur, and the out-of-range values that repeat most.
fn find_suspects(
  raws: [F64],
  encoding: Encoding,
  conversion: Conversion,
  quantity: Quantity,
) -> List<F64> {
  claim every raw in raws {
    if is_customary_marker(raw, encoding) { result.has(raw) }
  }

  claim every suspect in result { not is_unsuspected(suspect, encoding, conversion, quantity) }

  var suspects = List<F64>(), strays = Map<u64, Int>()
  for raw in raws {
    invariant every suspect in suspects { is_customary_marker(suspect, encoding) }
    invariant every bits, _ in strays { not quantity.allows(conversion.apply(F64.from_bits(bits))) }

    if is_customary_marker(raw, encoding) {
      suspects.push_unique(raw)
    } else if raw.is_finite() and not quantity.allows(conversion.apply(raw)) {
      strays.increment(raw.bits())
    }
  }

  repeated = strays.entry_list().filter(stray => stray.value >= min_repeats)
  prove every stray in repeated {
    not quantity.allows(conversion.apply(F64.from_bits(stray.key)))
  }

  commonest = repeated.sorted_by(stray => -stray.value)
  prove every stray in commonest {
    not quantity.allows(conversion.apply(F64.from_bits(stray.key)))
  }

  suspects + commonest.first_items(max_unusual_markers).map(stray => F64.from_bits(stray.key))
}

// A customary marker that's out of range is taken at its word. Any other suspect has to stand apart
// from the readings around it, since 0 may be a real temperature and 9999 a real 999.9 hPa.
fn find_markers(
  raws: [F64],
  edit is_spared: [Bool],
  encoding: Encoding,
  conversion: Conversion,
  quantity: Quantity,
) -> List<F64> {
  proved require is_spared.size == raws.size and every each in is_spared { not each }
  claim is_spared.size == raws.size
  claim every marker in result { not is_unsuspected(marker, encoding, conversion, quantity) }
  claim every at, raw in raws {
    if is_customary_marker(raw, encoding) and not quantity.allows(conversion.apply(raw)) {
      result.has(raw) and not is_spared[at]
    }
  }

  spec is_plain = raws.map(raw => is_unsuspected(raw, encoding, conversion, quantity))
  spec its_jump = reach(raws.filter(raw => is_unsuspected(raw, encoding, conversion, quantity)))
  claim every at, raw in raws {
    if is_customary_marker(raw, encoding) and jumps_away(raws, is_plain, at, its_jump) {
      result.has(raw) and not is_spared[at]
    }
  }

  claim every at, raw in raws {
    if quantity.allows(conversion.apply(raw)) and drifts_through(raws, is_plain, at, its_jump) {
      is_spared[at] or not result.has(raw)
    }
  }

  suspects = find_suspects(raws, encoding, conversion, quantity)
  if suspects.is_empty() { return [] }

  is_ordinary = raws.map(raw => quantity.allows(conversion.apply(raw)) and not suspects.has(raw))
  prove every raw in raws {
    is_unsuspected(raw, encoding, conversion, quantity)
      == (quantity.allows(conversion.apply(raw)) and not suspects.has(raw))
  }

  prove is_ordinary == is_plain
  var ordinary = List<F64>()
  for at, raw in raws {
    invariant identical(
      ordinary,
      raws[..at].filter(each => is_unsuspected(each, encoding, conversion, quantity)),
    )

    if is_ordinary[at] { ordinary.push(raw) }
  }

  jump = reach(ordinary)
  prove identical(jump, its_jump)
  var markers = List<F64>()
  for done, suspect in suspects {
    invariant every marker in markers { not is_unsuspected(marker, encoding, conversion, quantity) }
    invariant every at, raw in raws {
      if is_customary_marker(raw, encoding) and not quantity.allows(conversion.apply(raw)) {
        not is_spared[at] and (markers.has(raw) or not suspects[..done].has(raw))
      }
    }

    invariant every at, raw in raws {
      if is_customary_marker(raw, encoding) and jumps_away(raws, is_ordinary, at, jump) {
        not is_spared[at] and (markers.has(raw) or not suspects[..done].has(raw))
      }
    }

    invariant every at, raw in raws {
      if quantity.allows(conversion.apply(raw)) and drifts_through(raws, is_ordinary, at, jump) {
        is_spared[at] or not markers.has(raw)
      }
    }

    is_in_range = quantity.allows(conversion.apply(suspect))
    prove every raw in raws {
      if raw == suspect { quantity.allows(conversion.apply(raw)) == is_in_range }
    } by {
      zeros_agree(raw, suspect, conversion, quantity)
    }

    prove every raw in raws {
      if raw == suspect {
        is_customary_marker(raw, encoding) == is_customary_marker(suspect, encoding)
      }
    }

    if is_customary_marker(suspect, encoding) and not is_in_range {
      markers.push(suspect)
      continue
    }

    // If it jumps repeatedly, smaller jumps will do, since the readings may well drift past it.
    limit = if raws.count(raw => raw == suspect) >= min_repeats { 0.4 * jump } else { jump }
    is_usual = stands_apart(suspect, raws, is_ordinary, limit)
    if not is_in_range {
      if is_usual { markers.push(suspect) }
      continue
    }

    if spare_readings(suspect, raws, is_ordinary, edit is_spared, jump, is_usual, limit) {
      markers.push(suspect)
    }
  }

  markers
}

// Equal floats can differ in the sign of a zero, but that doesn't matter to a range.
proof fn zeros_agree(a: F64, b: F64, conversion: Conversion, quantity: Quantity) {
  claim if a == b {
    quantity.allows(conversion.apply(a)) == quantity.allows(conversion.apply(b))
  }

  prove if a == b and a != 0.0 { identical(a, b) }
}

// The same number may be a marker in one record and a reading in another. Marks the records where
// it's a reading, and returns whether it's a marker in any.
fn spare_readings(
  suspect: F64,
  raws: [F64],
  is_ordinary: [Bool],
  edit is_spared: [Bool],
  jump: F64,
  is_usual: Bool,
  limit: F64,
) -> Bool {
  proved require is_spared.size == raws.size and is_ordinary.size == raws.size
  proved require every at, raw in raws {
    if raw == suspect { not is_ordinary[at] }
  }

  proved require identical(limit, jump) or identical(limit, 0.4 * jump)
  claim every at, raw in raws {
    if raw != suspect { is_spared[at] == (old is_spared)[at] }
  }

  claim every at, raw in raws {
    if raw == suspect and jumps_away(raws, is_ordinary, at, jump) { result and not is_spared[at] }
  }

  claim every at, raw in raws {
    if raw == suspect and drifts_through(raws, is_ordinary, at, jump) { is_spared[at] }
  }

  sightings = find_sightings(suspect, raws, is_ordinary)
  var is_ever_marker = false
  for done, sighting in sightings {
    invariant every at, raw in raws {
      if raw != suspect { is_spared[at] == (old is_spared)[at] }
    }

    invariant every earlier in sightings[..done] {
      every row in earlier.rows {
        (if jumps_away(raws, is_ordinary, row, jump) { is_ever_marker and not is_spared[row] })
          and (if drifts_through(raws, is_ordinary, row, jump) { is_spared[row] })
      }
    }

    is_marker = sighting.jumps(jump) or (is_usual and not sighting.blends(limit))
    prove every row in sighting.rows {
      if jumps_away(raws, is_ordinary, row, jump) { is_marker }
    }

    prove every row in sighting.rows {
      if drifts_through(raws, is_ordinary, row, jump) { not is_marker }
    }

    if is_marker { is_ever_marker = true }
    spec before = is_spared
    for index, row in sighting.rows {
      invariant every at in 0..raws.size {
        is_spared[at] == if sighting.rows[..index].has(at) { not is_marker } else { before[at] }
      }

      is_spared[row] = not is_marker
    }
  }

  is_ever_marker
}

// Returns whether the suspect is usually more than `limit` from the last ordinary reading before
// it.
fn stands_apart(suspect: F64, raws: [F64], is_ordinary: [Bool], limit: F64) -> Bool {
  first = is_ordinary.find(true) else return false
  var last = raws[first], balance = 0
  for at, raw in raws {
    if is_ordinary[at] {
      last = raw
    } else if raw == suspect {
      balance += if (raw - last).abs() > limit { 1 } else { -1 }
    }
  }

  balance > 0
}

// The rows that hold a suspect between two ordinary readings, and how far above it those are.
data Sighting { rows: List<Size>, offsets: List<F64> }

// Whether the row holds the suspect, and the offsets are those of its nearest ordinary readings.
spec fn Sighting.describes(self, row: Int, suspect: F64, raws: [F64], is_ordinary: [Bool]) -> Bool {
  0 <= row < raws.size
    and raws[row] == suspect
    and (if is_ordinary.has(true) { not @offsets.is_empty() })
    and (every offset in @offsets {
      any side, raw in raws {
        is_nearest(is_ordinary, side, row) and identical(offset, raw - suspect)
      }
    })
    and if is_between_ordinary(is_ordinary, row) and row + 1 < raws.size {
      @offsets.size == 2
        and identical(@offsets[0], raws[row - 1] - suspect)
        and identical(@offsets[1], raws[row + 1] - suspect)
    }
}

fn find_sightings(suspect: F64, raws: [F64], is_ordinary: [Bool]) -> List<Sighting> {
  proved require is_ordinary.size == raws.size
  proved require every at, raw in raws {
    if raw == suspect { not is_ordinary[at] }
  }

  claim every sighting in result {
    every row in sighting.rows { sighting.describes(row, suspect, raws, is_ordinary) }
  }

  claim every at, raw in raws {
    if raw == suspect {
      any sighting in result { sighting.rows.has(at) }
    }
  }

  var found = List<Sighting>(), rows = List<Size>(), before: Size? = none
  for at, raw in raws {
    invariant if before is some(last) { last < at and is_ordinary[last] }
    invariant every row in (before else -1) + 1..at { not is_ordinary[row] }
    invariant every row in rows { (before else -1) < row < at and raws[row] == suspect }
    invariant at < raws.size or rows.is_empty()
    invariant every sighting in found {
      every row in sighting.rows { sighting.describes(row, suspect, raws, is_ordinary) }
    }

    invariant every row in 0..at {
      if raws[row] == suspect {
        rows.has(row) or any sighting in found { sighting.rows.has(row) }
      }
    }

    if raw == suspect { rows.push(at) }
    if not rows.is_empty() and (is_ordinary[at] or at == raws.size - 1) {
      after: Size? = if is_ordinary[at] { at } else { none }
      found.push(Sighting(replace(edit rows, []), before, after, suspect, raws, is_ordinary))
    }

    if is_ordinary[at] { before = at }
  }

  found
}

// `before` and `after` are the ordinary readings on either side of the rows.
fn Sighting.new(
  take rows: List<Size>,
  before: Size?,
  after: Size?,
  suspect: F64,
  raws: [F64],
  is_ordinary: [Bool],
) -> Sighting {
  proved require is_ordinary.size == raws.size and not rows.is_empty()
  proved require if before is some(side) { side < raws.size and is_ordinary[side] }
  proved require if after is some(side) { side < raws.size and is_ordinary[side] }
  proved require every row in (before else -1) + 1..(after else raws.size) { not is_ordinary[row] }
  proved require every row in rows {
    (before else -1) < row < (after else raws.size) and raws[row] == suspect
  }

  claim result.rows == old rows
  claim every row in result.rows { result.describes(row, suspect, raws, is_ordinary) }

  var sides = List<Size>()
  if before is some(side) { sides.push(side) }
  if after is some(side) { sides.push(side) }
  prove every row in rows {
    every side in sides { is_nearest(is_ordinary, side, row) }
  }

  // The readings may have drifted far during some other gap, so one right beside it says more.
  beside = sides.filter(side => side == rows[0] - 1 or side == rows[rows.size - 1] + 1)
  offsets = (if beside.is_empty() { sides } else { beside }).map(side => raws[side] - suspect)
  Sighting { rows, offsets }
}

fn Sighting.jumps(self, jump: F64) -> Bool {
  not @offsets.is_empty() and @offsets.all(offset => offset.abs() > jump)
}

// Returns whether the readings drift through the suspect, or rest on it for a spell.
fn Sighting.blends(self, limit: F64) -> Bool {
  is_turn = @offsets is [before, after] and before * after > 0.0
  @offsets.all(offset => offset.abs() <= limit) and (not is_turn or @rows.size >= min_repeats)
}

// Returns the values that the readings jump to and then hold, and that no other reading comes near.
// That's how a run of a logger's own marker looks at a scale that brings it into range.
pub fn plateaus(readings: [F64]) -> List<F64> {
  var held = List<(F64, F64)>()  // each value that's repeated, with the jump to or from it
  for at in 1..readings.size {
    (before, after) = (readings[at - 1], readings[at])
    if before == after { continue }
    if readings.get(at - 2) == before { held.push((before, (after - before).abs())) }
    if readings.get(at + 1) == after { held.push((after, (after - before).abs())) }
  }

  var found = List<F64>()
  for _ in 0..max_unusual_markers {
    (value, _) = held.max_by(each => each.1) else break
    held.retain(each => each.0 != value)
    others = readings.filter(other => other != value and not found.has(other))
    jump = reach(others)
    if others.all(other => (other - value).abs() > jump) { found.push(value) }
  }

  found
}

// Returns whether the readings lie in two bands far apart, and stay in each for a while.
pub fn is_split(readings: [F64]) -> Bool {
  low = readings.min_by(value => value) else return false
  high = readings.max_by(value => value) else return false
  middle = (low + high) / 2.0
  if readings.any(value => (value - middle).abs() <= (high - low) / 4.0) { return false }

  upper = readings.count(value => value > middle)
  crossings = steps(readings).count(step => step.abs() > (high - low) / 2.0)
  crossings < min(upper, readings.size - upper)
}
