// Finds the missing-value markers among one field's stored numbers.
part of columns

// Values that loggers commonly write for "no data": runs of nines, and the ends of each integer.
const customary_markers: List<F64> = with_float32_forms([
  0.0, -1.0, 99.0, -99.0, 999.0, -999.0, 9999.0, -9999.0, 99_999.0, -99_999.0, 999_999.0,
  -999_999.0,
  -9.99, 99.9, -99.9, 99.99, -99.99, 999.9, -999.9, 9999.9, -9999.9,
  127.0, -128.0, 255.0, 32_767.0, -32_767.0, -32_768.0, 65_535.0,
  2_147_483_647.0, -2_147_483_647.0, -2_147_483_648.0, 4_294_967_295.0,
  1e35, -1e34, 9.969209968386869e36, -9.99e-29,
])

// These count only in a field of 24 bits.
const ends_of_24_bits: List<F64> = [8_388_607.0, -8_388_608.0]

// These are too unlike padding, flags and the high bytes of readings to fill a field by chance.
const unmistakable_markers: List<F64> =
  with_float32_forms([-999.0, -9999.0, -99_999.0, -999_999.0, -999.9, -9999.9])

pub fn is_unmistakable_marker(raw: F64) -> Bool { unmistakable_markers.has(raw) }

fn with_float32_forms(values: [F64]) -> List<F64> {
  var forms = copy values
  for value in values { forms.push_unique(F64(F32(value))) }
  forms
}

// A logger's own marker is recognized by being out of range and turning up again and again.
const min_repeats = 3
const max_unusual_markers = 3

// The logger wrote bytes, so it's the same marker whether they're read as signed or unsigned.
const customary_by_encoding: List<List<F64>> = Encoding.all.map(customary_in)

fn customary_in(encoding: Encoding) -> List<F64> {
  var written = copy customary_markers
  if encoding.width == 3 { written.extend(ends_of_24_bits) }
  written.filter_map(marker => encoding.reads_as(marker))
}

pub fn is_customary_marker(raw: F64, encoding: Encoding) -> Bool {
  // The best known ones, as each encoding reads them.
  claim match encoding {
    :int8 => if raw == -1.0 or raw == -99.0 or raw == -128.0 or raw == 127.0 { result }
    :uint8 => if raw == 255.0 or raw == 157.0 or raw == 128.0 or raw == 127.0 { result }
    :int16 => if raw == -1.0 or raw == -9999.0 or raw == -32_768.0 or raw == 32_767.0 { result }
    :uint16 => if raw == 65_535.0 or raw == 55_537.0 or raw == 32_768.0 or raw == 32_767.0 {
      result
    }
    :int24 => if raw == -9999.0 or raw == -8_388_608.0 or raw == 8_388_607.0 { result }
    :uint24 => if raw == 16_777_215.0 or raw == 8_388_608.0 or raw == 8_388_607.0 { result }
    :uint32 => if raw == 4_294_967_295.0 or raw == 4_294_957_297.0 { result }
    :int32 | :int64 | :float32 | :float64 => if raw == -999.0 or raw == -9999.0 { result }
  }

  customary_by_encoding[Int(encoding)].has(raw)
}

pub fn is_nonfinite_or_customary(raw: F64, encoding: Encoding) -> Bool {
  not raw.is_finite() or is_customary_marker(raw, encoding)
}

// Returns the customary markers that occur, and the out-of-range values that repeat most.
pub fn find_suspects(raws: [F64], meaning: Meaning) -> List<F64> {
  claim every raw in raws {
    if is_customary_marker(raw, meaning.encoding) { result.has(raw) }
  }

  claim every suspect in result { not is_unsuspected(suspect, meaning) }

  Meaning { conversion, quantity, .. } = meaning
  var suspects = List<F64>(), strays = Map<u64, Int>()
  for at, raw in raws {
    invariant every seen in raws[..at] {
      if is_customary_marker(seen, meaning.encoding) { suspects.has(seen) }
    }

    invariant every bits, _ in strays { not quantity.allows(conversion.apply(F64.from_bits(bits))) }

    if is_customary_marker(raw, meaning.encoding) {
      suspects.push_unique(raw)
    } else if raw.is_finite() and not quantity.allows(conversion.apply(raw)) {
      strays.increment(raw.bits())
    }
  }

  repeated = strays.entry_list().filter(stray => stray.value >= min_repeats)
  prove every stray in repeated {
    not quantity.allows(conversion.apply(F64.from_bits(stray.key)))
  }

  commonest = repeated.sorted_by(stray => -stray.value)

  suspects + commonest.first_items(max_unusual_markers).map(stray => F64.from_bits(stray.key))
}

// A customary marker that's out of range is taken at its word. Any other suspect has to stand apart
// from the readings around it, since 0 may be a real temperature and 9999 a real 999.9 hPa.
fn find_markers(raws: [F64], edit is_spared: [Bool], meaning: Meaning) -> List<F64> {
  proved require is_spared.size == raws.size and every each in is_spared { not each }
  claim is_spared.size == raws.size
  claim every marker in result { not is_unsuspected(marker, meaning) }
  claim every at, raw in raws {
    if is_customary_marker(raw, meaning.encoding) and not meaning.is_in_range(raw) {
      result.has(raw) and not is_spared[at]
    }
  }

  spec is_plain = raws.map(raw => is_unsuspected(raw, meaning))
  spec its_turn = stored_turn(meaning)
  spec its_jump = reach(raws.filter(raw => is_unsuspected(raw, meaning)), its_turn)
  claim every at, raw in raws {
    if is_customary_marker(raw, meaning.encoding)
        and jumps_away(raws, is_plain, at, its_jump, its_turn) {
      result.has(raw) and not is_spared[at]
    }
  }

  claim every at, raw in raws {
    if meaning.is_in_range(raw) and drifts_through(raws, is_plain, at, its_jump, its_turn) {
      is_spared[at] or not result.has(raw)
    }
  }

  suspects = find_suspects(raws, meaning)
  if suspects.is_empty() { return [] }

  is_ordinary = raws.map(raw => meaning.is_in_range(raw) and not suspects.has(raw))

  prove is_ordinary == is_plain
  var ordinary = List<F64>()
  for at, raw in raws {
    invariant identical(ordinary, raws[..at].filter(each => is_unsuspected(each, meaning)))

    if is_ordinary[at] { ordinary.push(raw) }
  }

  turn = stored_turn(meaning)
  jump = reach(ordinary, turn)
  var markers = List<F64>()
  for done, suspect in suspects {
    invariant every at, raw in raws {
      if is_customary_marker(raw, meaning.encoding) and not meaning.is_in_range(raw) {
        not is_spared[at] and (markers.has(raw) or not suspects[..done].has(raw))
      }
    }

    invariant every at, raw in raws {
      if is_customary_marker(raw, meaning.encoding)
          and jumps_away(raws, is_ordinary, at, jump, turn) {
        not is_spared[at] and (markers.has(raw) or not suspects[..done].has(raw))
      }
    }

    is_in_range = meaning.is_in_range(suspect)
    prove every raw in raws {
      if raw == suspect { meaning.is_in_range(raw) == is_in_range }
    } by {
      zeros_agree(raw, suspect, meaning)
    }

    prove every raw in raws {
      if raw == suspect {
        is_customary_marker(raw, meaning.encoding) == is_customary_marker(suspect, meaning.encoding)
      }
    }

    if is_customary_marker(suspect, meaning.encoding) and not is_in_range {
      markers.push(suspect)
      continue
    }

    // If it jumps repeatedly, smaller jumps will do, since the readings may well drift past it.
    limit = if raws.count(raw => raw == suspect) >= min_repeats { 0.4 * jump } else { jump }
    if not is_in_range {
      // It's off a direction's compass, so there's no short way round to it.
      if stands_apart(suspect, raws, is_ordinary, limit, turns.never_wraps) {
        markers.push(suspect)
      }

      continue
    }

    is_usual = stands_apart(suspect, raws, is_ordinary, limit, turn)
    if spare_readings(suspect, raws, is_ordinary, edit is_spared, jump, is_usual, limit, turn) {
      markers.push(suspect)
    }
  }

  markers
}

// Equal floats can differ in the sign of a zero, but that doesn't matter to a range.
proof fn zeros_agree(a: F64, b: F64, meaning: Meaning) {
  claim if a == b { meaning.is_in_range(a) == meaning.is_in_range(b) }

  prove if a == b and a != 0.0 { identical(a, b) }

  if meaning.conversion is :given_scale(scale) { scale.zeros_agree(a, b) }
}

// The same number may be a marker in one record and a reading in another. Marks the records where
// it's a reading, and returns whether it's a marker in any.
fn spare_readings(
  suspect: F64,
  raws: [F64],
  is_ordinary: [Bool],
  edit is_spared: [Bool],
  jump: F64,
  is_usual: Bool,
  limit: F64,
  turn: F64,
) -> Bool {
  proved require is_spared.size == raws.size and is_ordinary.size == raws.size
  proved require every at, raw in raws {
    if raw == suspect { not is_ordinary[at] }
  }

  proved require identical(limit, jump) or identical(limit, 0.4 * jump)
  claim every at, raw in raws {
    if raw != suspect { is_spared[at] == (old is_spared)[at] }
  }

  claim every at, raw in raws {
    if raw == suspect and jumps_away(raws, is_ordinary, at, jump, turn) {
      result and not is_spared[at]
    }
  }

  claim every at, raw in raws {
    if raw == suspect and drifts_through(raws, is_ordinary, at, jump, turn) { is_spared[at] }
  }

  sightings = find_sightings(suspect, raws, is_ordinary, turn)
  is_north = suspect == 0.0 and turn != turns.never_wraps
  var is_ever_marker = false
  for done, sighting in sightings {
    invariant every at, raw in raws {
      if raw != suspect { is_spared[at] == (old is_spared)[at] }
    }

    invariant every earlier in sightings[..done] {
      every row in earlier.rows {
        (if jumps_away(raws, is_ordinary, row, jump, turn) {
          is_ever_marker and not is_spared[row]
        }) and (if drifts_through(raws, is_ordinary, row, jump, turn) { is_spared[row] })
      }
    }

    is_marker = sighting.jumps(jump) or (is_usual and not sighting.blends(limit, is_north))
    prove every row in sighting.rows {
      if jumps_away(raws, is_ordinary, row, jump, turn) { is_marker }
    }

    prove every row in sighting.rows {
      if drifts_through(raws, is_ordinary, row, jump, turn) { not sighting.jumps(jump) }
    }

    prove every row in sighting.rows {
      if drifts_through(raws, is_ordinary, row, jump, turn) { sighting.blends(limit, is_north) }
    }

    if is_marker { is_ever_marker = true }
    spec before = is_spared
    for index, row in sighting.rows {
      invariant every at in 0..raws.size {
        is_spared[at] == if sighting.rows[..index].has(at) { not is_marker } else { before[at] }
      }

      is_spared[row] = not is_marker
    }
  }

  is_ever_marker
}

// Returns whether the suspect is usually more than `limit` from the readings on both sides. A run
// only has to begin with a jump, since the readings may drift near it while the sensor is out.
fn stands_apart(suspect: F64, raws: [F64], is_ordinary: [Bool], limit: F64, turn: F64) -> Bool {
  proved require is_ordinary.size == raws.size
  proved require every at, raw in raws {
    if raw == suspect { not is_ordinary[at] }
  }

  var balance = 0
  for sighting in find_sightings(suspect, raws, is_ordinary, turn) {
    count = sighting.rows.size
    is_outage = count > 1 and sighting.offsets.first() is some(offset) and offset.abs() > limit
    if is_outage or sighting.jumps(limit) { balance += count } else { balance -= count }
  }

  balance > 0
}

// The rows that hold a suspect between two ordinary readings, and how far above it those are.
data Sighting { rows: List<Size>, offsets: List<F64> }

// Whether the row holds the suspect, and the offsets are those of its nearest ordinary readings.
spec fn Sighting.describes(
  self,
  row: Int,
  suspect: F64,
  raws: [F64],
  is_ordinary: [Bool],
  turn: F64,
) -> Bool {
  0 <= row < raws.size
    and raws[row] == suspect
    and (if is_ordinary.has(true) { not @offsets.is_empty() })
    and (every offset in @offsets {
      any side, raw in raws {
        is_nearest(is_ordinary, side, row) and identical(offset, turns.step(suspect, raw, turn))
      }
    })
    and if is_between_ordinary(is_ordinary, row) and row + 1 < raws.size {
      @offsets.size == 2
        and identical(@offsets[0], turns.step(suspect, raws[row - 1], turn))
        and identical(@offsets[1], turns.step(suspect, raws[row + 1], turn))
    }
}

fn find_sightings(suspect: F64, raws: [F64], is_ordinary: [Bool], turn: F64) -> List<Sighting> {
  proved require is_ordinary.size == raws.size
  proved require every at, raw in raws {
    if raw == suspect { not is_ordinary[at] }
  }

  claim every sighting in result {
    every row in sighting.rows { sighting.describes(row, suspect, raws, is_ordinary, turn) }
  }

  claim every at, raw in raws {
    if raw == suspect {
      any sighting in result { sighting.rows.has(at) }
    }
  }

  var found = List<Sighting>(), rows = List<Size>(), before: Size? = none
  for at, raw in raws {
    // `before` is the last ordinary reading, and `rows` are the suspect's since then. The prover
    // can work out most of this, but it's why each sighting has the nearest readings.
    invariant if before is some(last) { last < at and is_ordinary[last] }
    invariant every row in (before else -1) + 1..at { not is_ordinary[row] }
    invariant every row in rows { (before else -1) < row < at and raws[row] == suspect }
    invariant at < raws.size or rows.is_empty()
    invariant every sighting in found {
      every row in sighting.rows { sighting.describes(row, suspect, raws, is_ordinary, turn) }
    }

    invariant every row in 0..at {
      if raws[row] == suspect {
        rows.has(row) or any sighting in found { sighting.rows.has(row) }
      }
    }

    if raw == suspect { rows.push(at) }
    if not rows.is_empty() and (is_ordinary[at] or at == raws.size - 1) {
      after: Size? = if is_ordinary[at] { at } else { none }
      found.push(Sighting(replace(edit rows, []), before, after, suspect, raws, is_ordinary, turn))
    }

    if is_ordinary[at] { before = at }
  }

  found
}

// `before` and `after` are the ordinary readings on either side of the rows.
fn Sighting.new(
  take rows: List<Size>,
  before: Size?,
  after: Size?,
  suspect: F64,
  raws: [F64],
  is_ordinary: [Bool],
  turn: F64,
) -> Sighting {
  proved require is_ordinary.size == raws.size and not rows.is_empty()
  proved require if before is some(side) { side < raws.size and is_ordinary[side] }
  proved require if after is some(side) { side < raws.size and is_ordinary[side] }
  proved require every row in (before else -1) + 1..(after else raws.size) { not is_ordinary[row] }
  proved require every row in rows {
    (before else -1) < row < (after else raws.size) and raws[row] == suspect
  }

  claim result.rows == old rows
  claim every row in result.rows { result.describes(row, suspect, raws, is_ordinary, turn) }

  var sides = List<Size>()
  if before is some(side) { sides.push(side) }
  if after is some(side) { sides.push(side) }

  // The readings may have drifted far during some other gap, so one right beside it says more.
  beside = sides.filter(side => side == rows[0] - 1 or side == rows[rows.size - 1] + 1)
  offsets = (if beside.is_empty() { sides } else { beside }).map(
    side => turns.step(suspect, raws[side], turn)
  )
  Sighting { rows, offsets }
}

fn Sighting.jumps(self, jump: F64) -> Bool {
  not @offsets.is_empty() and @offsets.all(offset => offset.abs() > jump)
}

// Returns whether the readings drift through the suspect, or rest on it for a spell. A direction
// may also just touch north, and go back the way that it came.
fn Sighting.blends(self, limit: F64, is_north: Bool) -> Bool {
  goes_back = @offsets is [before, after] and before * after > 0.0
  @offsets.all(offset => offset.abs() <= limit)
    and (is_north or not goes_back or @rows.size >= min_repeats)
}
