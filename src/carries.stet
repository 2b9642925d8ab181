// Checks where a number begins and ends, by watching its bytes carry into each other.
//
// Part of a smooth number is smooth too, and so is a smooth number with a stray byte stuck on its
// low end. But within one number, a byte ticks up just when the byte below it wraps round.
import ./fields { Format, Order }

pub type Shape =
  | whole     // or at least, nothing says otherwise
  | fragment  // a byte outside the field is part of the same number
  | glued     // two bytes inside the field seem to have nothing to do with each other

type Link = carries | unrelated | unclear

// How two neighboring bytes changed from one record to the next. `low` is in units of `high`.
data Move { high: Int, low: F64 }

// Judges the field from its bytes at each of `positions`, and `length` bytes later.
pub fn shape(file: [u8], positions: [Size], length: Size, format: Format) -> Shape {
  width = format.width()
  inner = positions.filter(at => at >= 1 and at + length + width < file.size)

  if carries_across_ends(file, inner, length, width, format.order) { return :fragment }

  // Its ends may belong to numbers in the other byte order. But two sensors that agree closely can
  // look like that too, so carries inside the field overrule it.
  other_order: Order = if format.order is :big { :little } else { :big }
  is_claimed = carries_across_ends(file, inner, length, width, other_order)
  if is_claimed and width == 1 { return :fragment }

  links = List.filled_by(width - 1, first => link(moves(file, inner, length, first, format.order)))
  if links.has(:unrelated) or (is_claimed and not links.has(:carries)) { :glued } else { :whole }
}

fn carries_across_ends(
  file: [u8],
  positions: [Size],
  length: Size,
  width: Size,
  order: Order,
) -> Bool {
  [-1, width - 1].any(first => link(moves(file, positions, length, first, order)) is :carries)
}

// Follows the bytes at `first` and `first + 1` in the field.
fn moves(file: [u8], positions: [Size], length: Size, first: Int, order: Order) -> List<Move> {
  (high, low) = if order is :big { (first, first + 1) } else { (first + 1, first) }
  positions.map(at => Move {
    // The high byte may wrap round too, as it does when a signed number passes zero.
    high: Int(i8.wrap(Int(file[at + high + length]) - Int(file[at + high]))),
    low: F64(Int(file[at + low + length]) - Int(file[at + low])) / 256.0,
  })
}

// Fits a line to the low byte's moves against the high byte's. A carry makes its slope near -1,
// and unrelated bytes make it near 0. So does a low byte that's all noise, if the steps are large.
fn link(moves: [Move]) -> Link {
  if moves.is_empty() { return :unclear }

  usual = moves.map(move => move.high).sorted()[moves.size / 2]
  small = moves.filter(move => (move.high - usual).abs() <= 1)
  mean = F64(small.sum(move => move.high)) / F64(small.size)
  weight = small.sum(move => (F64(move.high) - mean).powi(2))
  slope = small.sum(move => (F64(move.high) - mean) * move.low) / weight

  ticks = moves.filter(move => move.high != 0)
  has_small_steps = ticks.size * 5 < moves.count(move => move.high != 0 or move.low != 0.0) * 2

  // A random byte's move has a standard deviation of 0.41. With small steps a carry's slope is
  // steep, so a shallow one is likelier to be chance, and takes more evidence.
  deviations = if has_small_steps and slope > -0.45 { 5.0 } else { 4.0 }
  if weight > 0.0 and slope < -0.3 and slope * weight.sqrt() < -deviations * 0.41 {
    return :carries
  }

  misses_carries = has_small_steps and weight >= 8.0 and slope > -0.25

  // A fixed step that's near a multiple of 256, such as 1,800 seconds, barely moves the low byte.
  is_low_creeping =
    ticks.all(move => move.low != 0.0 and (move.low - ticks[0].low).floor_mod(1.0) == 0.0)
  is_low_idle = ticks.size >= 8
    and ticks.sum(move => move.low.abs()) < 0.1 * F64(ticks.size)
    and not is_low_creeping
  if misses_carries or is_low_idle { :unrelated } else { :unclear }
}
