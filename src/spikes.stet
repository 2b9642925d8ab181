// Finds the spikes among a measurement's readings.
//
// Beside a sensor that's steady, a few far values make up nearly all of its steps and its spread,
// so it looks like noise. A field is judged without them, though they're still its readings.
import ./columns { Column }
import ./periods { Span }
import ./turns

// The usual readings are all but this percentage at each end. It's well over the 2% that's
// promised, since a sample may have more than its share of spikes.
const max_percent = 5

// Far readings that stay together for longer than this are a spell of their own, as on deck.
const max_burst = 5

const max_blips = 64

// A column, with its spikes picked out.
pub type Sifted {
  pub readonly with_spikes: Column,
  is_spike: List<Bool>,
  rest: Column?,  // if there are any spikes
}

pub fn sift(take column: Column) -> Sifted {
  is_spike = find(column)
  if not is_spike.has(true) { return Sifted { with_spikes: column, is_spike, rest: none } }

  rest = Column {
    meaning: column.meaning,
    raws: without(column.raws, is_spike),
    cells: without(column.cells, is_spike),
    markers: column.markers,
  }

  Sifted { with_spikes: column, is_spike, rest }
}

pub fn Sifted.has_spikes(self) -> Bool { @rest is not none }

pub fn Sifted.without_spikes(self) -> read Column {
  if @rest is some(rest) { rest } else { @with_spikes }
}

// Takes the position of each of the column's cells, and leaves out those of the spikes.
pub fn Sifted.other_positions(self, positions: [Size]) -> List<Size> {
  without(positions, @is_spike)
}

fn without<T: Copy>(items: [T], is_spike: [Bool]) -> List<T> {
  var kept = List<T>()
  for row, item in items {
    if not is_spike[row] { kept.push(item) }
  }

  kept
}

// Returns whether each cell is a spike.
fn find(column: Column) -> List<Bool> {
  quantity = column.meaning.quantity
  if quantity.is_clock() { return List.filled(column.cells.size, false) }

  turn = quantity.turn()
  var readings = column.readings()
  if quantity.wraps { readings = turns.unrolled(readings, turn) }
  is_spike = among(readings, turn, column.meaning.format_size())
  var found = List<Bool>(), reading = 0
  for cell in column.cells {
    found.push(cell is :reading(_) and is_spike[reading])
    if cell is :reading(_) { reading += 1 }
  }

  found
}

// A spike is beyond the usual readings by over half of their spread, and is cut off from them by a
// jump on each side. A value that's only just round the end of its format is a flip, and no spike.
fn among(readings: [F64], turn: F64, format_size: F64) -> List<Bool> {
  var is_spike = List.filled(readings.size, false)
  trimmed = readings.size * max_percent / 100
  if trimmed == 0 or fills_both_ends(readings, trimmed) { return is_spike }

  ordered = readings.sorted_by(value => value)
  (low, high) = (ordered[trimmed], ordered[ordered.size - 1 - trimmed])
  if low == high { return is_spike }

  (middle, margin) = ((low + high) / 2.0, (high - low) / 2.0)
  beyond = readings.map(value => turns.step(middle, value, min(turn, format_size)).abs() - margin)
  var start = 0
  for end in 1..=readings.size {
    if end < readings.size {
      step = turns.step(readings[end - 1], readings[end], turn).abs()
      if step <= max(beyond[end - 1], beyond[end]) / 2.0 { continue }
    }

    if end - start <= max_burst {
      for at in start..end { is_spike[at] = beyond[at] > margin }
    }

    start = end
  }

  is_spike
}

// A quick test that spares most fields a sort. If the usual readings reach into the lowest and the
// highest quarter of them all, none can be far enough beyond.
fn fills_both_ends(readings: [F64], trimmed: Size) -> Bool {
  (some(low), some(high)) =
    (readings.min_by(value => value), readings.max_by(value => value)) else return true
  quarter = (high - low) / 4.0
  readings.count(value => value <= low + quarter) > trimmed
    and readings.count(value => value >= high - quarter) > trimmed
}

// Returns the first few positions in the records where the byte at this phase changes, and soon
// goes back to what it was. A steady number's high bytes do that at its spikes.
pub fn blips(file: [u8], records: Span, phase: Size, length: Size) -> List<Size> {
  var found = List<Size>(), at = records.start + length + (phase - records.start).floor_mod(length)
  while at < records.end and found.size < max_blips {
    usual = file[at - length]
    if file[at] != usual {
      for later in 1..=max_burst {
        if file.get(at + later * length) == usual {
          found.push(at)
          break
        }
      }
    }

    at += length
  }

  found
}
