// Chooses the records that a field is judged by. A short span is taken whole.
import random
import ./periods { Span }
import ./places { Place }

const sample_runs = 16
const records_per_run = 64
const sample_size = sample_runs * records_per_run

// Returns the positions in runs of records that are spread evenly through the span.
pub fn in_runs(place: Place, span: Span, length: Size) -> List<Size> {
  (first, count) = place.occurrences(span, length)
  if count <= sample_size { return place.positions(span, length) }

  List.filled_by(sample_size, index => {
    run_start = index / records_per_run * (count - records_per_run) / (sample_runs - 1)
    Size(first + (run_start + index % records_per_run) * length)
  })
}

// Bad records come in runs too, or at a fixed interval. So this takes one record at random from
// each equal part of a long span, and the same ones each time.
pub fn scattered(place: Place, span: Span, length: Size) -> List<Size> {
  (first, count) = place.occurrences(span, length)
  if count <= sample_size { return place.positions(span, length) }

  var rng = random.new(1), positions = List<Size>()
  for part in 0..sample_size {
    row = (part * count + rng.below(count)) / sample_size
    positions.push(Size(first + row * length))
  }

  positions
}
