// Tries every offset and format at one record length, and keeps the plausible fields.
import parallel
import ./carries
import ./columns { Column }
import ./conversions { Conversion }
import ./fields { Encoding, Format }
import ./periods { Period, Span }
import ./quantities { Quantity }
import ./scoring { Fit }
import ./ties

// A long file is judged by runs of records that are spread evenly through it.
const sample_runs = 16
const records_per_run = 64

const max_candidates = 64  // for each quantity

// Spikes can make a true field look glued, so that only counts against it.
const glued_doubt = 25
const part_of_marker_doubt = 10

// Where a field lies before the header's length is known. `phase` is its position in the file,
// modulo the record length, so it may wrap round the end.
pub data Place { phase: Size, format: Format }

pub data Candidate {
  quantity: Quantity,
  place: Place,
  conversion: Conversion,
  fit: Fit,
  reach: F64,                           // a bigger step than this is a jump
  other_conversions: List<Conversion>,  // these are plausible too
  outage: Outage? = none,               // the longest run that isn't readings, or a lone marker
  twins: List<Place> = [],              // these give the very same readings
}

// `position` is that of the field in one of the outage's records.
pub data Outage { position: Size, is_customary: Bool }

// What was found at one record length. `candidates` has a list for each quantity.
pub data Survey { period: Period, span: Span, candidates: List<List<Candidate>> }

data Trial { place: Place, positions: List<Size>, raws: List<F64> }

pub fn survey(file: [u8], period: Period, quantities: [Quantity]) -> Survey {
  claim if succeeds { identical(result.period, period) }

  length = period.length
  span = periods.repeating_span(file, length)
  formats = fields.all_formats().filter(format => format.width() <= length)
  var found = List.filled(quantities.size, List<Candidate>()), lost = List<Place>()
  for phase in 0..length {
    var trials = List<Trial>()
    for format in formats {
      place = Place { phase, format }
      positions = place.sample(span, length)
      if positions.is_empty() { continue }
      trials.push(Trial { place, positions, raws: fields.decode(file, positions, format) })
    }

    for trial in trials {
      if scoring.is_lost_to_markers(trial.raws) { lost.push(trial.place) }
    }

    for index, quantity in quantities {
      plausible = parallel.map(trials, trial => try_as(quantity, trial, file, length))
      for candidates in plausible { found[index].extend(candidates) }
    }
  }

  // Read in another order or in part, a lost field's markers would pass for readings.
  for edit all in found {
    all.retain(
      each => lost.all(place => each.place == place or not each.place.overlaps(place, length))
    )
  }

  Survey { period, span, candidates: found }
}

// Keeps each quantity's best candidates, in order. Those that read alike in all of `records`, as
// int16 and uint16 do for small positive numbers, become one.
pub fn Survey.shortlisted(self, file: [u8], records: Span) -> Survey {
  claim if succeeds { identical(result.period, @period) }

  length = @period.length
  candidates = @candidates.map(all => {
    checked = all.map(each => with_unsampled_outage(each, all, file, records, length))
    shortlist(doubt_parts(checked, file, length), file, @span, records, length)
  })

  Survey { period: @period, span: @span, candidates }
}

// Returns the position in the file of each occurrence that's wholly inside the span.
pub fn Place.positions(self, span: Span, length: Size) -> List<Size> {
  (first, count) = @occurrences(span, length)
  List.filled_by(count, row => Size(first + row * length))
}

fn Place.sample(self, span: Span, length: Size) -> List<Size> {
  (first, count) = @occurrences(span, length)
  if count <= sample_runs * records_per_run { return @positions(span, length) }

  List.filled_by(sample_runs * records_per_run, index => {
    run_start = index / records_per_run * (count - records_per_run) / (sample_runs - 1)
    Size(first + (run_start + index % records_per_run) * length)
  })
}

// Returns the position of the first occurrence in the span, and how many there are.
fn Place.occurrences(self, span: Span, length: Size) -> (Int, Int) {
  first = span.start + (@phase - span.start).floor_mod(length)
  last = span.end - @format.width()
  (first, if first > last { 0 } else { (last - first) / length + 1 })
}

pub fn Place.overlaps(self, other: Place, length: Size) -> Bool {
  (other.phase - @phase).floor_mod(length) < @format.width()
    or (@phase - other.phase).floor_mod(length) < other.format.width()
}

fn Place.is_inside(self, other: Place, length: Size) -> Bool {
  (@phase - other.phase).floor_mod(length) + @format.width() <= other.format.width()
}

fn Place.is_part_of(self, other: Place, length: Size) -> Bool {
  @format.width() < other.format.width() and @is_inside(other, length)
}

// Returns how far after this place an overlapping one starts, which is negative if it's before.
pub fn Place.distance_to(self, other: Place, length: Size) -> Int {
  after = (other.phase - @phase).floor_mod(length)
  if after < @format.width() { after } else { after - length }
}

// Returns a candidate for each conversion that makes the trial a plausible reading of the quantity.
fn try_as(wanted: Quantity, trial: Trial, file: [u8], length: Size) -> List<Candidate> {
  place = trial.place
  encoding = place.format.encoding
  var found = List<Candidate>()
  for conversion in conversions.worth_trying(wanted, encoding) {
    quantity = conversion.with_stored_ends(wanted, encoding)
    if not scoring.is_mostly_in_range(trial.raws, conversion, quantity) { continue }

    column = Column(copy trial.raws, encoding, conversion, quantity)
    var fit = scoring.judge(column, encoding, conversion, quantity) else continue
    match carries.shape(file, steps_between_readings(trial, column, length), length, place.format) {
      :fragment => continue
      // A rounded float may well have idle low bytes.
      :glued if encoding.kind is not :float => {
        // One byte of a marker, glued to a byte of the next field, gives a band of its own.
        if columns.is_split(column.readings()) { continue }

        fit.points = scoring.Points.of(fit.points - glued_doubt) else continue
      }
      :glued | :whole => {}
    }

    reach = columns.reach(column.readings())
    outage = find_outage(column, trial.positions, encoding)
    found.push(Candidate { quantity, place, conversion, fit, reach, other_conversions: [], outage })
  }

  all = found.map(candidate => candidate.conversion)
  for edit candidate in found {
    candidate.other_conversions = all.filter(other => other != candidate.conversion)
  }

  found
}

// Returns the positions of the readings that have another reading in the very next record.
fn steps_between_readings(trial: Trial, column: Column, length: Size) -> List<Size> {
  var starts = List<Size>()
  for row in 1..trial.positions.size {
    if trial.positions[row] == trial.positions[row - 1] + length
        and column.cells[row - 1] is :reading(_)
        and column.cells[row] is :reading(_) {
      starts.push(trial.positions[row - 1])
    }
  }

  starts
}

fn find_outage(column: Column, positions: [Size], encoding: Encoding) -> Outage? {
  row = try (column.longest_outage() else column.cells.find(:missing))
  Outage { position: positions[row], is_customary: is_customary(column.raws[row], encoding) }
}

// One marker may be all that tells a field from its own low bytes, and the sample can miss it.
fn with_unsampled_outage(
  whole: Candidate,
  all: [Candidate],
  file: [u8],
  records: Span,
  length: Size,
) -> Candidate {
  has_rival = all.any(part => {
    part.conversion == whole.conversion and part.place.is_part_of(whole.place, length)
  })

  if whole.outage is not none or not has_rival { return whole }

  positions = whole.place.positions(records, length)
  outage = find_outage(whole.read(file, positions), positions, whole.place.format.encoding)
  Candidate { ..whole, outage }
}

fn is_customary(raw: F64, encoding: Encoding) -> Bool {
  not raw.is_finite() or columns.is_customary_marker(raw, encoding)
}

// To part of a number, a marker may be just another reading, and a run of them a steady spell.
// So a field loses points if a wider one around it has an outage that it can't account for.
fn doubt_parts(all: [Candidate], file: [u8], length: Size) -> List<Candidate> {
  all.filter_map(part => {
    // A guess that's far behind even then is likelier to have caught some of a neighbor's marker.
    doubted = part.fit.points - part_of_marker_doubt
    is_misread = all.any(whole => {
      ties.is_tie(doubted, whole.fit.points) and misreads_outage(part, whole, file, length)
    })

    if not is_misread { return part }

    points = try scoring.Points.of(doubted)
    Candidate { ..part, fit: Fit { ..part.fit, points } }
  })
}

fn misreads_outage(part: Candidate, whole: Candidate, file: [u8], length: Size) -> Bool {
  outage = whole.outage else return false
  if not part.place.is_part_of(whole.place, length) { return false }

  position = outage.position + whole.place.distance_to(part.place, length)
  raw = fields.decode(file, [position], part.place.format)[0]
  not is_customary(raw, part.place.format.encoding)
    and (outage.is_customary or part.quantity.allows(part.conversion.apply(raw)))
}

fn shortlist(
  all: [Candidate],
  file: [u8],
  span: Span,
  records: Span,
  length: Size,
) -> List<Candidate> {
  // The span's ends are rough, and may take in a little of the header or the trailer.
  margin = min(2 * length, span.size() / 4)
  sure = Span { start: span.start + margin, end: span.end - margin }
  var kept = List<Candidate>()
  for candidate in all.sorted_by(each => -each.fit.points) {
    if kept.find_where(better => are_twins(better, candidate, file, records, length)) is some(at) {
      kept[at] = merge(kept[at], candidate, file, sure, length)
    } else if kept.size < max_candidates {
      kept.push(candidate)
    }
  }

  kept
}

// The narrower twin stands for both, since constant bytes beside it prove nothing. But if those
// bytes change with its markers, they're part of the field.
fn merge(inner: Candidate, outer: Candidate, file: [u8], span: Span, length: Size) -> Candidate {
  width = outer.place.format.width()
  from = outer.place.distance_to(inner.place, length)
  positions = outer.place.sample(span, length)
  extra = List
    .filled_by(width, byte => byte)
    .filter(byte => byte < from or byte >= from + inner.place.format.width())
  if extra.any(byte => positions.any(at => file[at + byte] != file[positions[0] + byte])) {
    Candidate { ..outer, twins: inner.twins + [inner.place] }
  } else {
    Candidate { ..inner, twins: inner.twins + [outer.place] }
  }
}

// `a` has to lie inside `b`. Otherwise its extra bytes might be needed by another field.
fn are_twins(a: Candidate, b: Candidate, file: [u8], records: Span, length: Size) -> Bool {
  if a.conversion != b.conversion or not a.place.is_inside(b.place, length) { return false }

  // The sample rules out most pairs cheaply, but it could miss the one record where they differ.
  read_alike(a, b, file, b.place.sample(records, length), length)
    and read_alike(a, b, file, b.place.positions(records, length), length)
}

// `positions` are those of `b`.
fn read_alike(a: Candidate, b: Candidate, file: [u8], positions: [Size], length: Size) -> Bool {
  shift = b.place.distance_to(a.place, length)
  values_b = b.read(file, positions).cells.map(cell => cell.value())
  values_b == a.read(file, positions.map(at => Size(at + shift))).cells.map(cell => cell.value())
}

pub fn Candidate.read(self, file: [u8], positions: [Size]) -> Column {
  claim if succeeds {
    result.raws.size == positions.size and result.is_read_as(@conversion, @quantity)
  }

  claim if succeeds and fields.struct_is_right() {
    every row, at in positions {
      fields.holds_number(file, at, @place.format, result.raws[row])
    }
  }

  Column(
    fields.decode(file, positions, @place.format),
    @place.format.encoding,
    @conversion,
    @quantity,
  )
}
