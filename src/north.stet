// Finds where a direction passes north, and doubts the other guesses at its bytes.
//
// "North" is wherever the two ends of its range meet, which for -180..180 is really south.
import ./candidates { Candidate }
import ./columns { Column }
import ./fields
import ./scoring

// A direction passes north if it has this many readings on each side, and steps across.
const min_beyond_north = 3

// Other guesses at its bytes are checked at up to this many of those steps.
const max_north_crossings = 16

// Returns a few of the positions from which a direction steps just past north. There are none if
// only a spike or two are on the far side.
pub fn find_crossings(positions: [Size], column: Column, length: Size) -> List<Size> {
  quantity = column.meaning.quantity
  if not quantity.wraps { return [] }

  turn = quantity.turn()
  readings = column.readings()
  lowest = readings.count(value => value < quantity.low + turn / 4.0)
  highest = readings.count(value => value > quantity.high - turn / 4.0)
  if min(lowest, highest) < min_beyond_north { return [] }

  crossings = column.find_steps(positions, length, (from, to) => is_step_past_north(from, to, turn))
  copy crossings.first_items(max_north_crossings)
}

// The step has to be under a twelfth of a turn. One of 32 degrees could be the top half of a
// float32, read in hundredths, as its sign changes.
fn is_step_past_north(from: F64, to: F64, turn: F64) -> Bool {
  turn * 11.0 / 12.0 < (to - from).abs() <= turn
}

// Where a direction passes north, its bytes in part or at another scale flip between two far bands,
// which can look smoother than the truth. So that's scored as a flip at the ends of a format is.
pub fn doubt_flips(found: [List<Candidate>], file: [u8], length: Size) -> List<List<Candidate>> {
  directions = found.flat_map(all => {
    all.filter(each => not each.north_crossings.is_empty() and each.finding.fit.is_conclusive())
  })

  found.map(all => all.filter_map(guess => {
    overlapping =
      directions.filter(each => each.finding.place.overlaps(guess.finding.place, length))
    direction = overlapping.max_by(each => each.points()) else return guess
    if not flips_at_north(guess, direction, file, length) { return guess }

    points = min(guess.points(), direction.points()) - scoring.flip_doubt
    guess.with_points(try scoring.Points.of(points))
  }))
}

// Returns whether a measurement leaps each time that the direction passes north. A neighbor
// doesn't, though the guess at the direction may have taken in one of its bytes.
fn flips_at_north(guess: Candidate, direction: Candidate, file: [u8], length: Size) -> Bool {
  field = guess.finding
  if field.quantity.is_clock() { return false }

  shift = direction.finding.place.distance_to(field.place, length)
  starts = direction.north_crossings
    .filter_map(at => Size.of(at + shift))
    .filter(at => at + length + field.place.format.width() <= file.size)
  raws = fields.decode(file, starts.flat_map(at => [at, Size(at + length)]), field.place.format)
  not raws.is_empty() and raws.chunks(2).all(pair => {
    (from, to) = (field.conversion.apply(pair[0]), field.conversion.apply(pair[1]))
    (to - from).abs() > guess.extent / 4.0
      and not is_step_past_north(from, to, field.quantity.turn())
  })
}
