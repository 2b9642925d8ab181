// Settles where the first record starts and the last one ends.
//
// A sketch gives the fields as a cycle, and any of them could come first in a record. That matters,
// since it decides which temperature goes with which time. So every occurrence of a field votes on
// whether it belongs to the data, and the header ends where the votes turn in favor.
import ./columns { Column }
import ./layouts { Field, Layout }
import ./periods { Span }
import ./search { Sketch }
import ./trials { Candidate }

// Ending on a whole record counts for about as much as one value does. Where the two disagree, the
// totals come within the margin, and both layouts are given.
const vote_for = 10
const vote_against = -12
const vote_for_whole_records = 11
const margin = 1

// A measurement is compared with a few of its neighbors, in case the nearest is a spike.
const neighbors = 3

// The fields in order of phase, with the columns that they give across the whole file. Occurrences
// are numbered in the order of their positions, so field `n % fields.size` has occurrence `n`.
data Cycle { length: Size, fields: List<Candidate>, columns: List<Column> }

// A start for the records at occurrence `first`, with the headers that would allow it.
data Start { first: Size, shortest: Size, longest: Size, header: Size, votes: Int }

// Returns a layout for each of the best ways to group the sketch's fields into records.
pub fn frame(file: [u8], sketch: Sketch) -> List<Layout> {
  length = sketch.period.length
  fields = sketch.fields.sorted_by(field => field.place.phase)
  whole_file = Span { start: 0, end: file.size }
  columns = fields.map(field => field.read(file, field.place.positions(whole_file, length)))
  cycle = Cycle { length, fields, columns }

  middle_row = (sketch.span.start + sketch.span.size() / 2) / length
  starts = cycle.starts(file, middle_row).sorted_by(start => -start.votes)
  starts.filter(start => start.votes >= starts[0].votes - margin).map(start => {
    records = cycle.count_records(file, start, middle_row)
    Layout {
      division: layouts.divide(file.size, start.header, length, records),
      fields: List.filled_by(fields.size, index => Field {
        offset: cycle.position(start.first + index) - start.header,
        candidate: cycle.field(start.first + index),
      }),
      points: sketch.points,
      period: sketch.period,
      repeats_from: sketch.span.start,
      shortest_header: start.shortest,
      longest_header: start.longest,
    }
  })
}

fn Cycle.field(self, occurrence: Size) -> read Candidate { @fields[occurrence % @fields.size] }

fn Cycle.position(self, occurrence: Size) -> Size {
  occurrence / @fields.size * @length + @field(occurrence).place.phase
}

fn Cycle.end(self, occurrence: Size) -> Size {
  @position(occurrence) + @field(occurrence).place.format.width()
}

// Walks back from the middle of the data, and returns the best start at each field.
fn Cycle.starts(self, file: [u8], middle_row: Size) -> List<Start> {
  var best = List.filled(@fields.size, (Int.min_value(), 0)), total = 0
  for occurrence in reverse 0..(middle_row + 1) * @fields.size {
    total += @vote(file, occurrence, 1)
    index = occurrence % @fields.size
    if total > best[index].0 { best[index] = (total, occurrence) }
  }

  best.map(((votes, first)) => @start_at(file, first, votes))
}

// Unknown bytes between the last field and the first could be at either end of a record.
fn Cycle.start_at(self, file: [u8], first: Size, votes: Int) -> Start {
  longest = @position(first)
  shortest = max(@end(first + @fields.size - 1) - @length, 0)
  aligned = longest - (longest - file.size).floor_mod(@length)
  if aligned >= shortest {
    return Start {
      first,
      shortest,
      longest,
      header: aligned,
      votes: votes + vote_for_whole_records,
    }
  }

  // Otherwise, take in the bytes that recur in the next record, as a sync word does.
  var header = longest
  while header > shortest and file[header - 1] == file[header - 1 + @length] { header -= 1 }
  Start { first, shortest, longest, header, votes }
}

// Walks on from the middle of the data, to the whole record where the votes peak.
fn Cycle.count_records(self, file: [u8], start: Start, middle_row: Size) -> Size {
  var records = middle_row - start.first / @fields.size, total = 0, best = 0
  for row in records..(file.size - start.header) / @length {
    for index in 0..@fields.size {
      total += @vote(file, start.first + row * @fields.size + index, -1)
    }

    is_last = start.header + (row + 1) * @length == file.size
    votes = if is_last { total + vote_for_whole_records } else { total }
    if votes > best {
      best = votes
      records = row + 1
    }
  }

  records
}

// `inward` is the direction of the middle of the data, which is 1 or -1.
fn Cycle.vote(self, file: [u8], occurrence: Size, inward: Int) -> Int {
  field = @field(occurrence)
  column = @columns[occurrence % @fields.size]
  row = occurrence / @fields.size
  raw = column.raws[row]

  // A clock is so much harder to match by chance that it outvotes the rest of its record.
  weight = if field.quantity.role is :measurement { 1 } else { @fields.size }
  vote = match column.cells[row] {
    // Any other marker may just be a word that the header repeats.
    :missing if raw.is_nan() or columns.is_customary_marker(raw) => vote_for
    :missing | :out_of_range => vote_against * weight
    :reading(value) => if field.quantity.role is :measurement {
      is_near = nearby(column, row, inward).any(other => (other - value).abs() <= field.reach)
      if is_near { vote_for } else { vote_against }
    } else {
      match nearby(column, row, inward).first().map(other => F64(inward) * (other - value)) {
        some(step) if 0.0 < step <= field.reach => -vote_against * weight
        some(step) if step != 0.0 => vote_against
        else => 0
      }
    }
  }

  // Padding can pass for a marker or a steady reading, so it never counts in favor.
  if is_padding(file[@position(occurrence)..@end(occurrence)]) { min(vote, 0) } else { vote }
}

// Returns the next few readings in one direction, passing over the cells that have none.
fn nearby(column: Column, row: Size, direction: Int) -> List<F64> {
  var found = List<F64>(), at = row + direction
  while found.size < neighbors and column.cells.get(at) is some(cell) {
    if cell is :reading(value) { found.push(value) }
    at += direction
  }

  found
}

fn is_padding(bytes: [u8]) -> Bool {
  if bytes.size == 1 { bytes[0] is 0 | ' ' | 255 } else { bytes.all(byte => byte == bytes[0]) }
}
