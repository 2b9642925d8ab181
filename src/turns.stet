// Distances between values that may wrap, as a direction does.
//
// `turn` is how far it is all the way round, in the values' own unit. It's infinite if they don't
// wrap, and then the short way is always the straight one.

pub const never_wraps = F64.infinity()

// Returns the change from one value to another, the short way round.
pub fn step(from: F64, to: F64, turn: F64) -> F64 {
  claim if turn == never_wraps and (to - from).is_finite() { result == to - from }

  // Between two values in one turn, it is half a turn at most, but for rounding, and ends on the
  // same bearing.
  claim if 1e-9 < turn < 1e15
      and -1e15 < from < 1e15
      and -1e15 < to < 1e15
      and -turn <= to - from <= turn {
    -0.500001 * turn <= result <= 0.500001 * turn
      and (result == to - from or result == to - from - turn or result == to - from + turn)
  }

  straight = to - from
  if straight > turn / 2.0 { return straight - turn }
  if straight < -turn / 2.0 { straight + turn } else { straight }
}

expect step(359.0, 1.0, 360.0) == 2.0 and step(1.0, 359.0, 360.0) == -2.0
expect step(-179.0, 179.0, 360.0) == -2.0 and step(0.0, 360.0, 360.0) == 0.0
expect step(100.0, 279.0, 360.0) == 179.0 and step(100.0, 281.0, 360.0) == -179.0
expect step(359.0, 1.0, never_wraps) == -358.0

// Returns whether the short way passes the ends of the range.
pub fn wraps_between(from: F64, to: F64, turn: F64) -> Bool { (to - from).abs() > turn / 2.0 }

// Cuts the circle at its widest gap and lays it flat, so that 350, 10 and 5 become 350, 370
// and 365.
pub fn unrolled(values: [F64], turn: F64) -> List<F64> {
  if turn == never_wraps or values.is_empty() { return copy values }

  ordered = values.sorted_by(value => value)
  var start = ordered[0], widest = ordered[0] + turn - ordered[ordered.size - 1]
  for at in 1..ordered.size {
    if ordered[at] - ordered[at - 1] > widest {
      start = ordered[at]
      widest = ordered[at] - ordered[at - 1]
    }
  }

  values.map(value => if value < start { value + turn } else { value })
}

expect unrolled([350.0, 10.0, 5.0], 360.0) == [350.0, 370.0, 365.0]
expect unrolled([100.0, 250.0, 170.0], 360.0) == [100.0, 250.0, 170.0]
