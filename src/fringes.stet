// Finds the records at either end of the data whose clock is bad, as it is before it's been set.
//
// A bad clock votes against its whole record, which is what keeps a header out of the data. But
// where the measurements carry on past the last good clock, it says nothing either way. It then
// can't show where a record starts either, so more than one grouping may be left.
part of framing

// The occurrences from `low` to `high` are the measurements that carry on past the last good clock
// at one end, with the clocks among and beside them.
data Fringe {
  low: Int,
  high: Int,
  good_clock: Size,  // the outermost one
  inner_row: Size,   // a row that's well inside the good clocks
  lines: Span?,      // the header or the trailer, if it repeats a line that passes for a record
}

// `edge` is where the data would end if every bad clock counted against it. There's no fringe
// without both a clock and a measurement.
fn Cycle.fringe(self, edge: Size, inward: Int, middle_row: Size) -> Fringe? {
  if @fields.all(field => field.quantity.is_clock()) { return none }
  if @fields.all(field => not field.quantity.is_clock()) { return none }

  var clock = edge
  while not @is_good_clock(clock, inward) {
    if inward * (clock / @fields.size - middle_row) >= 0 { return none }
    clock += inward
  }

  carried = @carry_on(clock, inward, none)
  var outer = if inward > 0 { min(carried, edge) } else { max(carried, edge) }
  lines = @header_lines(outer, inward)
  if lines is not none { outer = @carry_on(clock, inward, lines) }
  while @is_in_file(outer - inward) and @is_clock(outer - inward) { outer -= inward }

  row = clock / @fields.size + 2 * inward
  Fringe {
    low: min(clock, outer),
    high: max(clock, outer),
    good_clock: clock,
    inner_row: if inward > 0 { min(row, middle_row) } else { max(row, middle_row) },
    lines,
  }
}

// Walks out from a good clock, and returns the last measurement that carries on. Each is compared
// with those that already have, since the lines of a header may well agree among themselves.
fn Cycle.carry_on(self, clock: Size, inward: Int, lines: Span?) -> Size {
  var recent = List.filled(@fields.size, List<F64>()), gaps = List.filled(@fields.size, 0)
  var outer = clock, total = 0, best = 0, occurrence = clock - inward
  while @is_in_file(occurrence) and not @is_inside(lines, occurrence) {
    index = occurrence % @fields.size
    if not @is_clock(occurrence) {
      if (occurrence - clock).abs() < @fields.size {
        recent[index] = nearby(@columns[index], occurrence / @fields.size, inward)
      }

      vote = @vote(occurrence, inward)
      match @cell(occurrence) {
        :reading(value) if not @is_padding(occurrence) => {
          // The readings go on drifting while the sensor is out.
          reach = @reaches[index] * (1.0 + F64(gaps[index]) / columns.steps_in_reach)
          if recent[index].any(other => @fields[index].quantity.step(value, other).abs() <= reach) {
            total += vote_for
            recent[index].insert(0, value)
            recent[index].truncate(neighbors)
            gaps[index] = 0
          } else {
            total += vote_against
          }
        }
        :missing if not @is_padding(occurrence) => {
          total += vote
          gaps[index] += 1
        }
        else => total += vote
      }
    }

    if total > best + @toll((occurrence - outer).abs()) {
      best = total
      outer = occurrence
    }

    occurrence -= inward
  }

  outer
}

// Returns the repeated lines that the outermost measurement is in, if any. But if their clock is
// still the same in the next record that differs, they're a steady spell under a stuck clock.
fn Cycle.header_lines(self, outer: Size, inward: Int) -> Span? {
  part = Span { start: @position(outer), end: @end(outer) }
  lines = try periods.repeated_lines(@file, part, @length)
  var next = outer
  while @is_in_file(next) and (@is_inside(lines, next) or not @is_clock(next)) { next += inward }

  if @is_stuck(next, -inward) { none } else { lines }
}

// Returns the occurrence's vote, with a bad clock in the fringe excused.
fn Cycle.vote_near(self, fringe: Fringe?, occurrence: Size, inward: Int) -> Int {
  vote = @vote(occurrence, inward)
  some(near) = fringe else return vote
  if @is_in_outage(near, occurrence, inward) { return max(vote, vote_for) }
  if not @is_excused(near, occurrence, inward) {
    return if @is_inside(near.lines, occurrence) { min(vote, 0) } else { vote }
  }

  is_outermost = occurrence == if inward > 0 { near.low } else { near.high }
  if @ticks(occurrence, inward) { return vote_for }
  if @is_stuck(occurrence, inward) and not @runs_on_outward(occurrence, inward) { return vote_for }

  if is_outermost and @is_text(occurrence) { vote_against } else { max(vote, 0) }
}

// Returns whether a measurement beside the outermost good clock is in a run of markers that goes on
// into the data. Then it's no word of the header's, even if it's the logger's own marker.
fn Cycle.is_in_outage(self, fringe: Fringe, occurrence: Size, inward: Int) -> Bool {
  0 < inward * (fringe.good_clock - occurrence) < @fields.size
    and not @is_clock(occurrence)
    and @cell(occurrence) is not :reading(_)
    and @is_stuck(occurrence, inward)
    and not @is_padding(occurrence)
}

fn Cycle.is_excused(self, fringe: Fringe, occurrence: Size, inward: Int) -> Bool {
  fringe.low <= occurrence <= fringe.high
    and @is_clock(occurrence)
    and not @is_good_clock(occurrence, inward)
}

// Returns whether a bad clock may be all that has put `start` behind the best. `by_end` is the
// start that the end of the data points to.
fn Cycle.is_rival(self, fringe: Fringe, start: Start, best: Start, by_end: Start?) -> Bool {
  if start.votes - best.votes < vote_against { return false }

  // If the two ends agree, it takes a clock that's a toss-up. Otherwise any bad one will do.
  if by_end == best {
    for clock in min(start.first, best.first)..max(start.first, best.first) {
      if @is_toss_up(fringe, clock) { return true }
    }
  } else {
    for occurrence in min(start.first, best.first)..best.first + @fields.size {
      if @is_excused(fringe, occurrence, 1) or @is_inside(fringe.lines, occurrence) { return true }
    }
  }

  false
}

// A bad clock that looks like more of the header is taken for that, unless the next is bad too.
fn Cycle.is_toss_up(self, fringe: Fringe, clock: Size) -> Bool {
  @is_excused(fringe, clock, 1)
    and @vote_near(fringe, clock, 1) <= 0
    and (not @is_like_header(fringe, clock) or @is_excused(fringe, clock + @fields.size, 1))
}

fn Cycle.is_like_header(self, fringe: Fringe, clock: Size) -> Bool {
  @is_inside(fringe.lines, clock) or @is_text(clock) or @runs_on_outward(clock, 1)
}

// Returns whether the header seems to end in records that are bad in more than their clock. Where
// the good values begin then says nothing about where a record does.
fn Cycle.hides_start(self, fringe: Fringe) -> Bool {
  for occurrence in max(fringe.low - 2 * @fields.size, 0)..fringe.low {
    if not @is_clock(occurrence) or @is_inside(fringe.lines, occurrence) { continue }
    if @ticks(occurrence, 1) { return true }

    row = Span { start: @position(occurrence), end: @end(occurrence + @fields.size - 1) }
    if @is_stuck(occurrence, 1)
        and not @is_text(occurrence)
        and not @is_padding(occurrence + 1)
        and periods.repeated_lines(@file, row, @length) is none {
      return true
    }
  }

  false
}

fn Cycle.is_good_clock(self, occurrence: Size, inward: Int) -> Bool {
  @is_clock(occurrence) and @cell(occurrence) is :reading(_) and @vote(occurrence, inward) > 0
}

// Returns whether a clock is just the usual step from the next one inward, in range or not. Zeros
// that run on may be padding, even if the next clock is one step from zero.
fn Cycle.ticks(self, clock: Size, inward: Int) -> Bool {
  field = @field(clock)
  next = clock + inward * @fields.size
  :advances(_, usual) = field.fit.behavior else return false
  if not @is_in_file(next) or @runs_on_outward(clock, inward) { return false }

  step = F64(inward) * (field.conversion.apply(@raw(next)) - field.conversion.apply(@raw(clock)))
  (step - usual).abs() <= usual / 1000.0
}

// Returns whether the field has the same value in the next record in this direction.
fn Cycle.is_stuck(self, occurrence: Int, direction: Int) -> Bool {
  next = occurrence + direction * @fields.size
  @is_in_file(occurrence) and @is_in_file(next) and @raw(occurrence) == @raw(next)
}

fn Cycle.is_text(self, occurrence: Size) -> Bool {
  @bytes(occurrence).all(byte => byte is ' '..='~' or byte.is_space())
}

// Returns whether the occurrence is all one byte, which runs on outward.
fn Cycle.runs_on_outward(self, occurrence: Size, inward: Int) -> Bool {
  beyond = if inward > 0 { @position(occurrence) - 1 } else { @end(occurrence) }
  filler.repeats_neighbor(@bytes(occurrence), @file.get(beyond))
}

fn Cycle.is_in_file(self, occurrence: Int) -> Bool {
  occurrence >= 0 and @end(occurrence) <= @file.size
}

fn Cycle.is_inside(self, span: Span?, occurrence: Size) -> Bool {
  span is some(bytes) and bytes.start <= @position(occurrence) and @end(occurrence) <= bytes.end
}
