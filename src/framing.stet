// Settles where the first record starts and the last one ends.
//
// A sketch gives the fields as a cycle, and any of them could come first in a record. That matters,
// since it decides which temperature goes with which time. So every occurrence of a field votes on
// whether it belongs to the data, and the header ends where the votes turn in favor.
part fringes, start_times

import ./columns { Cell, Column }
import ./filler
import ./findings { Finding }
import ./layouts { Division, Field, Layout }
import ./periods { Span }
import ./pins { Known }
import ./sketches { Sketch }
import ./turns

// A value that doesn't belong is a little more telling than one that does.
const vote_for = 10
const vote_against = -12

// A measurement is compared with a few of its neighbors, in case the nearest is a spike.
const neighbors = 3

// The fields in order of phase, with the columns that they give across the whole file. Occurrences
// are numbered in the order of their positions, so field `n % fields.size` has occurrence `n`.
data Cycle {
  file: [u8],
  length: Size,
  fields: List<Finding>,
  columns: List<Column>,
  reaches: List<F64>,  // a bigger step than its field's is a jump
}

// A start for the records at occurrence `first`. Unknown bytes between the last field and the
// first could be at either end of a record, so it allows headers from `shortest` to `longest`.
data Start { first: Size, shortest: Size, longest: Size, votes: Int }

// One way to group the fields into records, with the length of header that it settles on.
data Grouping { start: Start, header: Size }

// Returns a layout for each of the best ways to group the sketch's fields into records.
pub fn frame(file: [u8], sketch: Sketch) -> List<Layout> {
  // There's a layout for each grouping that's chosen, and at least one is.
  claim if succeeds and sketch.given is none {
    not result.is_empty()
      and any Cycle.choose(_, _, _, _) returned groupings {
        every grouping in groupings {
          any layout in result { layout.division.header == grouping.header }
        }
      }
  }

  // The only others are those that `with_start_time` adds to them.
  claim if succeeds and sketch.given is none {
    any Cycle.with_start_time(_, passed, _, _) returned groupings {
      (any Cycle.choose(_, _, _, _) returned likeliest { likeliest == passed })
        and result.map(layout => layout.division.header) == groupings.map(each => each.header)
    }
  }

  // Records that the user gave have no other grouping.
  claim if succeeds and sketch.given is some(given) {
    result.size == 1 and result[0].division == given.division and places_fields(result[0], sketch)
  }

  claim if succeeds {
    every known: Known {
      if sketch.keeps(file, known) {
        every layout in result { known.is_kept_in(file, layout) }
      }
    }
  }

  // Each keeps the sketch's points, and accounts for every byte of the file.
  claim if succeeds {
    every layout in result {
      division = layout.division
      layout.points == sketch.points
        and (if sketch.given is none { division.length == sketch.period.length })
        and layout.fields.size == sketch.count_fields()
        and division.header + division.records * division.length + division.trailer == file.size
    }
  }

  if sketch.given is some(given) {
    layout = as_given(file, sketch, given.division)
    prove every known: Known {
      if sketch.keeps(file, known) { known.is_kept_in(file, layout) }
    } by {
      pins_stay_put(file, known, sketch, layout)
    }

    return [layout]
  }

  length = sketch.period.length
  found = sketch.found.sorted_by(each => each.finding.place.phase)
  fields = found.map(each => each.finding)
  whole_file = Span { start: 0, end: file.size }
  columns = fields.map(field => field.read(file, field.place.positions(whole_file, length)))
  cycle = Cycle { file, length, fields, columns, reaches: found.map(each => each.reach) }

  middle_row = (sketch.span.start + sketch.span.size() / 2) / length
  var starts = cycle.starts(middle_row)
  front = cycle.fringe(best_of(starts).first, 1, middle_row)
  if front is some(fringe) { starts = cycle.starts(fringe.inner_row, fringe) }

  sure_last = cycle.last_occurrence(middle_row)
  last = match cycle.fringe(sure_last, -1, middle_row) {
    some(fringe) => cycle.last_occurrence(fringe.inner_row, fringe)
    none => sure_last
  }

  chosen = cycle.choose(starts, last, front)
  cycle.with_start_time(chosen, last, front).map(grouping => {
    Grouping { start, header } = grouping
    records = cycle.count_records(grouping, sure_last, last)
    Layout {
      division: layouts.divide(file.size, header, length, records),
      fields: List.filled_by(fields.size, index => Field {
        offset: cycle.position(start.first + index) - header,
        finding: cycle.field(start.first + index),
      }),
      points: sketch.points,
      period: sketch.period,
      repeats_from: sketch.span.start,
      shortest_header: start.shortest,
      longest_header: start.longest,
    }
  })
}

// Whether each of the sketch's fields is in the layout, where its place in the file puts it.
pub spec fn places_fields(layout: Layout, sketch: Sketch) -> Bool {
  (every each in sketch.found { is_placed(layout, each.finding) })
    and if sketch.given is some(given) {
      every finding in given.pinned { is_placed(layout, finding) }
    }
}

spec fn is_placed(layout: Layout, finding: Finding) -> Bool {
  any field in layout.fields {
    identical(field.finding, finding) and field.offset == layout.division.offset_of(finding.place)
  }
}

proof fn pins_stay_put(file: [u8], known: Known, sketch: Sketch, layout: Layout) {
  require sketch.given?.division == layout.division and places_fields(layout, sketch)
  claim if sketch.keeps(file, known) { known.is_kept_in(file, layout) }

  // A pin's byte becomes a place in the file, and then an offset again.
  prove every pin in known.pins {
    if pin.byte < layout.division.length {
      layout.division.offset_of(pin.place(layout.division)) == pin.byte
    }
  }
}

fn as_given(file: [u8], sketch: Sketch, given: Division) -> Layout {
  require given.header + given.records * given.length + given.trailer == file.size

  claim result.division == given and result.points == sketch.points
  claim result.fields.size == sketch.count_fields() and places_fields(result, sketch)

  fields = sketch.fields().map(finding => Field { offset: given.offset_of(finding.place), finding })
  Layout {
    division: given,
    fields: fields.sorted_by(field => field.offset),
    points: sketch.points,
    period: sketch.period,
    repeats_from: sketch.span.start,
    shortest_header: given.header,
    longest_header: given.header,
    is_header_given: true,
  }
}

fn Cycle.field(self, occurrence: Size) -> read Finding { @fields[occurrence % @fields.size] }

fn Cycle.reach(self, occurrence: Size) -> F64 { @reaches[occurrence % @fields.size] }

fn Cycle.position(self, occurrence: Size) -> Size {
  occurrence / @fields.size * @length + @field(occurrence).place.phase
}

fn Cycle.end(self, occurrence: Size) -> Size {
  @position(occurrence) + @field(occurrence).place.format.width()
}

fn Cycle.bytes(self, occurrence: Size) -> [u8] { @file[@position(occurrence)..@end(occurrence)] }

fn Cycle.is_padding(self, occurrence: Size) -> Bool {
  filler.pads_field(@file, @position(occurrence), @end(occurrence))
}

fn Cycle.is_clock(self, occurrence: Size) -> Bool { @field(occurrence).quantity.is_clock() }

fn Cycle.cell(self, occurrence: Size) -> Cell {
  @columns[occurrence % @fields.size].cells[occurrence / @fields.size]
}

fn Cycle.raw(self, occurrence: Size) -> F64 {
  @columns[occurrence % @fields.size].raws[occurrence / @fields.size]
}

// Walks back from the middle of the data as far as `from`, and returns the best start at each
// field.
fn Cycle.starts(self, middle_row: Size, fringe: Fringe? = none, from: Size = 0) -> List<Start> {
  claim every start in result { start.first >= from }

  var best = List.filled(@fields.size, (Int.min_value(), from)), total = 0
  for occurrence in reverse from..(middle_row + 1) * @fields.size {
    total += @vote_near(fringe, occurrence, 1)
    index = occurrence % @fields.size
    (votes, first) = best[index]
    if total > votes + @toll(first - occurrence) { best[index] = (total, occurrence) }
  }

  best.map(((votes, first)) => Start {
    first,
    shortest: max(@end(first + @fields.size - 1) - @length, 0),
    longest: @position(first),
    votes,
  })
}

// Walks on from the middle of the data, and returns the occurrence where the votes peak.
fn Cycle.last_occurrence(self, middle_row: Size, fringe: Fringe? = none) -> Size {
  var last = (middle_row + 1) * @fields.size - 1, total = 0, best = 0
  var occurrence = last + 1
  while @end(occurrence) <= @file.size {
    total += @vote_near(fringe, occurrence, -1)
    if total > best + @toll(occurrence - last) {
      best = total
      last = occurrence
    }

    occurrence += 1
  }

  last
}

// It takes more than a stray value or two to stretch the data across a gap of whole records.
fn Cycle.toll(self, occurrences: Int) -> Int {
  if occurrences > 2 * @fields.size { 2 * vote_for } else { 0 }
}

fn best_of(starts: [Start]) -> Start {
  starts.max_by(start => (start.votes, start.first)) else panic("a sketch has a field")
}

// Returns the likeliest groupings. The first values point to one, and the end of the data points to
// one too. If they disagree, the first values may be bad, or the file may have been cut short, so
// both are returned. So is any that an outage or a bad clock could hide.
fn Cycle.choose(self, starts: [Start], last: Size, front: Fringe?) -> List<Grouping> {
  claim any each in result { each.start == best_of(starts) }

  // No first values are bad enough to hide the grouping that the end of the data points to.
  claim if @grouping_by_end(starts, last) is some(by_end) { result.has(by_end) }

  best = best_of(starts)
  by_end = @grouping_by_end(starts, last)
  is_hidden = front is some(fringe) and @hides_start(fringe)
  var chosen: List<Start> = [best]
  if by_end?.start is some(start) and start != best {
    shortfall = start.votes - best.votes
    if shortfall > vote_against or is_hidden { chosen.insert(0, start) } else { chosen.push(start) }
  }

  // A sensor that's out from the start could come first in a record as well as last.
  for start in starts {
    invariant chosen.has(best) and if by_end is some(grouping) { chosen.has(grouping.start) }

    if @starts_in_outage(start, best) { chosen.push_unique(start) }
  }

  if front is some(fringe) {
    for start in starts.sorted_by(each => -each.votes) {
      if chosen.has(start) { continue }

      if is_hidden or @is_rival(fringe, start, best, by_end?.start) { chosen.push(start) }
    }
  }

  chosen.map(start => @grouping_at(start, by_end))
}

// The end of the data settles the header of the start that it points to. Any other start's is
// settled by what recurs.
fn Cycle.grouping_at(self, start: Start, by_end: Grouping?) -> Grouping {
  claim result.start == start
  claim if by_end?.start == start { result == by_end }

  if by_end is some(grouping) and grouping.start == start { return grouping }
  @grouping_by_recurrence(start)
}

// Returns whether all that `start` adds before the best start could be sensors that are out.
fn Cycle.starts_in_outage(self, start: Start, best: Start) -> Bool {
  for occurrence in start.first..best.first {
    if not @may_be_out(occurrence) { return false }
  }

  start.first < best.first
}

// A header's last bytes are seldom a reading either. So it takes a marker that isn't padding, or no
// reading in the next record.
fn Cycle.may_be_out(self, occurrence: Size) -> Bool {
  if @is_clock(occurrence) or @cell(occurrence) is :reading(_) { return false }

  next = occurrence + @fields.size
  (@is_in_file(next) and @cell(next) == @cell(occurrence))
    or (@cell(occurrence) is :missing and not @is_padding(occurrence))
}

// Returns the grouping that makes the data end on a whole record.
fn Cycle.grouping_by_end(self, starts: [Start], last: Size) -> Grouping? {
  has_trailer = @file.size - @end(last) >= 2 * @length
  if has_trailer {
    return @grouping_by_recurrence(starts[(last + 1) % @fields.size])
  }

  for start in starts {
    header = start.longest - (start.longest - @file.size).floor_mod(@length)
    if header >= start.shortest { return Grouping { start, header } }
  }

  none
}

// Gives the first record any unknown bytes before it that recur in the next, as a sync word does.
fn Cycle.grouping_by_recurrence(self, start: Start) -> Grouping {
  var header = start.longest
  while header > start.shortest and @file[header - 1] == @file[header - 1 + @length] { header -= 1 }
  Grouping { start, header }
}

// Counts the whole records up to the one with the last good value, which is `sure_last`, and then
// any whose measurements all come by `last`. If exactly one more would end the file, that's a
// record too, however bad its values are.
fn Cycle.count_records(self, grouping: Grouping, sure_last: Size, last: Size) -> Size {
  Grouping { start, header } = grouping
  var past = last + 1
  while past <= last + @fields.size and @is_clock(past) { past += 1 }
  records = if last > sure_last {
    max((sure_last - start.first) / @fields.size + 1, (past - start.first) / @fields.size)
  } else {
    (last - start.first) / @fields.size + 1
  }

  is_one_short = header + (records + 1) * @length == @file.size
  if is_one_short { records + 1 } else { min(records, (@file.size - header) / @length) }
}

// `inward` is the direction of the middle of the data, which is 1 or -1.
fn Cycle.vote(self, occurrence: Size, inward: Int) -> Int {
  field = @field(occurrence)
  column = @columns[occurrence % @fields.size]
  row = occurrence / @fields.size
  raw = column.raws[row]

  // A clock is so much harder to match by chance that it outvotes the rest of its record.
  weight = if field.quantity.is_clock() { @fields.size } else { 1 }
  vote = match column.cells[row] {
    // Any other marker may just be a word that the header repeats.
    :missing
      if is_plain_nan(raw, @bytes(occurrence))
        or columns.is_customary_marker(raw, field.place.format.encoding) => vote_for
    :missing | :out_of_range if @is_clockless_outage(occurrence) => 0
    :missing | :out_of_range => vote_against * weight
    :reading(value) => if field.quantity.role is :measurement {
      is_near = nearby(column, row, inward)
        .any(other => field.quantity.step(value, other).abs() <= @reach(occurrence))
      if is_near { vote_for } else { vote_against }
    } else {
      match nearby(column, row, inward).first().map(other => F64(inward) * (other - value)) {
        some(step) if 0.0 < step <= @reach(occurrence) => -vote_against * weight
        some(step) if step != 0.0 => vote_against
        else => 0
      }
    }
  }

  // Padding can pass for a marker or a steady reading, so it never counts in favor.
  if @is_padding(occurrence) { min(vote, 0) } else { vote }
}

// Returns whether an implausible value is held in a run, with no clock to vouch for its record. It
// mustn't then outvote the readings around it. But if those are held too, it's a header's line.
fn Cycle.is_clockless_outage(self, occurrence: Size) -> Bool {
  if @fields.any(field => field.quantity.is_clock()) { return false }
  if @cell(occurrence) is :reading(_) { return false }
  if @is_padding(occurrence) { return false }

  others = List.filled_by(@fields.size - 1, index => occurrence + 1 + index)
  readings = others.filter(other => @is_in_file(other) and @cell(other) is :reading(_))
  [-1, 1].any(direction => {
    @is_stuck(occurrence, direction)
      and (readings.is_empty() or not readings.all(other => @is_stuck(other, direction)))
  })
}

// One random float in 256 is a NaN, but a logger's own has a payload of all zeros or all ones.
// The payload doesn't survive decoding, so this looks at the stored bytes.
fn is_plain_nan(raw: F64, stored: [u8]) -> Bool {
  raw.is_nan() and stored.count(byte => byte != 0 and byte != 255) <= 2
}

// Returns the next few readings in one direction, passing over the cells that have none.
fn nearby(column: Column, row: Size, direction: Int) -> List<F64> {
  var found = List<F64>(), at = row + direction
  while found.size < neighbors and column.cells.get(at) is some(cell) {
    if cell is :reading(value) { found.push(value) }
    at += direction
  }

  found
}
