// Tells a start time in the header from the first record's time.
//
// A time that's a little before the next one is a good clock, and so brings a whole record into the
// data. But a start time is out of step with the rest. So is a first record's, if the logger took
// it as it was switched on, and so the records are framed both with that time and without it.
part of framing

// A clock's pace is taken from its first few steps.
const pace_steps = 32
const min_pace_steps = 8

// A first time that's out of step, and the occurrence of the time that follows it.
data OddTime { clock: Size, next: Size }

// Adds the groupings that leave the first time in the header, if it's out of step. They go first if
// the measurements say that it's no record's.
fn Cycle.with_start_time(self, chosen: [Grouping], last: Size, front: Fringe?) -> List<Grouping> {
  claim every each in chosen { result.has(each) }

  // Any other starts after a time that's out of step.
  claim every each in result {
    chosen.has(each) or (@odd_time_in(chosen) is some(time) and each.start.first > time.clock)
  }

  odd = @odd_time_in(chosen) else return copy chosen
  starts = @starts(odd.next / @fields.size + 2, front, from: odd.clock + 1)
  by_end = @grouping_by_end(starts, last)
  var all = copy chosen
  for start in [starts[(last + 1) % @fields.size], best_of(starts)] {
    if not all.any(each => each.start.first == start.first) {
      all.push(@grouping_at(start, by_end))
    }
  }

  all.sorted_by(each => not @drops_no_record(each.start, chosen[0].start, odd, last))
}

fn Cycle.odd_time_in(self, groupings: [Grouping]) -> OddTime? {
  groupings.filter_map(each => @odd_first_time(each.start)).first()
}

fn Cycle.odd_first_time(self, start: Start) -> OddTime? {
  var clock = start.first
  while not @is_clock(clock) {
    clock += 1
    if clock == start.first + @fields.size { return none }
  }

  field = @field(clock)
  row = clock / @fields.size
  later = @columns[clock % @fields.size].cells[row + 1..]
  skipped = try later.find_where(cell => cell is :reading(_))
  times = later[skipped..].first_items(pace_steps + 1).filter_map(cell => cell.value())
  (usual, tolerance) = try regular_pace(columns.steps(times, turns.never_wraps))

  // A range may begin just after the start time. Any other time that's out of range is a bad clock.
  lead = times[0] - field.conversion.apply(@raw(clock))
  if @cell(clock) is not :reading(_) and not (0.0 <= lead <= @reach(clock)) { return none }

  rows = skipped + 1
  if (lead - F64(rows) * usual).abs() <= tolerance { return none }
  OddTime { clock, next: clock + rows * @fields.size }
}

// Returns a clock's usual step and how far from it a step may be, unless it keeps no pace.
fn regular_pace(steps: [F64]) -> (F64, F64)? {
  if steps.size < min_pace_steps { return none }

  usual = steps.sorted_by(step => step)[steps.size / 2]
  errors = steps.map(step => (step - usual).abs()).sorted_by(error => error)
  jitter = errors[steps.size * 4 / 5]
  if usual <= 0.0 or jitter > usual / 4.0 { return none }
  (usual, max(3.0 * jitter, usual / 1000.0))
}

// Returns whether `start` leaves the odd time in the header, and loses nothing by it that `rival`
// has. With only a clock, nothing can show that.
fn Cycle.drops_no_record(self, start: Start, rival: Start, odd: OddTime, last: Size) -> Bool {
  if @fields.size == 1 or not (rival.first <= odd.clock < start.first) { return false }

  // A marker might be a word of the header's, so markers have to outvote the rest. One that's all
  // ones is just as likely to be padding.
  var votes = 0
  for occurrence in rival.first..start.first {
    if occurrence == odd.clock or filler.is_all_ones(@bytes(occurrence)) { continue }

    vote = @vote(occurrence, 1)
    if vote > 0 and @cell(occurrence) is :reading(_) { return false }
    votes += vote
  }

  // Another grouping also gives up the rival's last values, which may be a sensor that's out.
  is_regrouped = (start.first - rival.first) % @fields.size != 0
  ends_data =
    (last + 1 - start.first) % @fields.size == 0 and @vote(last + 1 - @fields.size, -1) > 0
  votes <= 0 and (ends_data or not is_regrouped)
}
