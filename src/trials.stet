// Tries every offset and format at one record length, and keeps the plausible fields.
import parallel
import ./candidates { Candidate }
import ./carries
import ./columns { Column }
import ./conversions
import ./fields { Encoding }
import ./findings { Finding }
import ./meanings { Meaning }
import ./north
import ./periods { Period, Span }
import ./pins { Given }
import ./places { Place }
import ./quantities { Quantity }
import ./samples
import ./scoring
import ./spikes
import ./turns

// Many spikes can make a true field look glued, so that only counts against it.
const glued_doubt = 25

// What was found at one record length. Until it's shortlisted, some may have too many gaps.
pub data Survey {
  period: Period,
  span: Span,
  candidates: List<List<Candidate>>,  // a list for each quantity
  marked: List<Place> = [],           // these hold many unmistakable markers
  given: Given? = none,
}

data Trial {
  place: Place,
  positions: List<Size>,
  raws: List<F64>,
  scattered: List<F64>? = none,  // a second sample, if `raws` aren't all of the span's
}

// `span` is the stretch of the file that the fields are judged in.
pub fn survey(
  file: [u8],
  period: Period,
  span: Span,
  quantities: [Quantity],
  given: Given? = none,
) -> Survey {
  claim if succeeds {
    identical(result.period, period) and identical(result.given, given)
  }

  if quantities.is_empty() { return Survey { period, span, candidates: [], given } }

  length = period.length
  formats = fields.searched_formats().filter(format => format.width() <= length)
  var found = List.filled(quantities.size, List<Candidate>()), marked = List<Place>()
  for phase in 0..length {
    var trials = List<Trial>()
    for format in formats {
      place = Place { phase, format }
      if given is some(settled) and not settled.has_room_at(place) { continue }

      positions = samples.scattered(place, span, length)
      if positions.is_empty() { continue }

      raws = fields.decode(file, positions, format)
      if scoring.rate_unmistakable_markers(raws) is not :few { marked.push(place) }

      runs = samples.in_runs(place, span, length)
      if runs == positions {
        trials.push(Trial { place, positions, raws })
      } else if quantities.any(quantity => may_hold(quantity, raws, format.encoding)) {
        in_runs = fields.decode(file, runs, format)
        trials.push(Trial { place, positions: runs, raws: in_runs, scattered: raws })
      }
    }

    for index, quantity in quantities {
      found[index].append(try_all(quantity, trials, file, span, length))
    }
  }

  if not period.is_peak {
    for edit all in found {
      for edit each in all { check_by_rank(edit each.finding, file, span, length) }
    }
  }

  Survey { period, span, candidates: found, marked, given }
}

// If the bytes don't repeat, nothing but the field itself shows that the file isn't noise. A clock
// is judged by the order of its values already.
fn check_by_rank(edit field: Finding, file: [u8], span: Span, length: Size) {
  if field.quantity.is_clock() or not field.fit.is_conclusive() { return }

  readings = field.read(file, samples.in_runs(field.place, span, length)).readings()
  field.fit.is_significant = scoring.drifts_by_rank(readings, field.quantity)
}

// Returns whether the values are mostly in range at some scale. Most trials end here.
fn may_hold(wanted: Quantity, raws: [F64], encoding: Encoding) -> Bool {
  conversions.worth_trying(wanted, encoding).any(conversion => {
    scoring.is_mostly_in_range(raws, meanings.of(wanted, encoding, conversion))
  })
}

// What a sample shows of one conversion.
type Sampled = settled(Candidate?) | unsettled(Meaning)

// Returns a candidate for each conversion that makes a trial a plausible reading of the quantity.
fn try_all(
  wanted: Quantity,
  trials: [Trial],
  file: [u8],
  span: Span,
  length: Size,
) -> List<Candidate> {
  by_sample = parallel.map(trials, trial => {
    encoding = trial.place.format.encoding
    conversions.worth_trying(wanted, encoding)
      .map(conversion => try_sample(meanings.of(wanted, encoding, conversion), trial, file, length))
  })

  var found = List<Candidate>()
  for index, outcomes in by_sample {
    found.append(with_alternatives(settle(outcomes, trials[index].place, file, span, length)))
  }

  found
}

// A sample settles nothing if it has more or less than its share of bad records, or so many that
// only a full count can say whether they're within the limits.
fn try_sample(meaning: Meaning, trial: Trial, file: [u8], length: Size) -> Sampled {
  some(scattered) = trial.scattered else {
    if not scoring.is_mostly_in_range(trial.raws, meaning) { return :settled(none) }
    return :settled(try_as(meaning, trial, file, length))
  }

  if not scoring.is_mostly_in_range(scattered, meaning)
      or scoring.strays_too_often(scattered, meaning) {
    return :settled(none)
  }

  // Two counts of one thing seldom differ by four standard deviations.
  in_runs = count_suspects(trial.raws, meaning)
  elsewhere = count_suspects(scattered, meaning)
  if (in_runs - elsewhere).pow(2) > 16 * (in_runs + elsewhere) { return :unsettled(meaning) }

  found = try_as(meaning, trial, file, length)
  if found?.finding.fit.gaps is some(:many | :too_many) {
    :unsettled(meaning)
  } else {
    :settled(found)
  }
}

// Returns the candidates at one place, having judged any that's unsettled by every record.
fn settle(
  outcomes: [Sampled],
  place: Place,
  file: [u8],
  span: Span,
  length: Size,
) -> List<Candidate> {
  positions = if outcomes.any(each => each is :unsettled(_)) {
    place.positions(span, length)
  } else {
    []
  }

  whole = Trial { place, positions, raws: fields.decode(file, positions, place.format) }
  judged = parallel.map(outcomes, outcome => match outcome {
    :settled(found) => found
    :unsettled(meaning) => try_as(meaning, whole, file, length)
  })

  judged.filter_map(found => found)
}

fn with_alternatives(take found: List<Candidate>) -> List<Candidate> {
  all = found
    .filter(each => each.finding.fit.gaps is not :too_many)
    .map(each => each.finding.conversion)
  for edit candidate in found {
    candidate.finding.other_conversions = all.filter(other => other != candidate.finding.conversion)
  }

  found
}

fn count_suspects(raws: [F64], meaning: Meaning) -> Int {
  raws.count(
    raw => not meaning.is_in_range(raw) or columns.is_nonfinite_or_customary(raw, meaning.encoding)
  )
}

// Returns a candidate if the conversion makes the trial a plausible reading of the quantity.
fn try_as(meaning: Meaning, trial: Trial, file: [u8], length: Size) -> Candidate? {
  place = trial.place
  Meaning { encoding, conversion, quantity } = meaning
  sifted = spikes.sift(Column(copy trial.raws, meaning))
  var fit = try scoring.judge(sifted)

  // Spikes say nothing of how its bytes carry, or of how far it usually steps.
  column = sifted.without_spikes()
  positions = sifted.other_positions(trial.positions)
  turn = quantity.turn()

  // A step across north is left out, since its bytes change with no carry.
  starts =
    column.find_steps(positions, length, (from, to) => not turns.wraps_between(from, to, turn))
  match carries.shape(file, starts, length, place.format) {
    :fragment => return none
    // A rounded float may well have idle low bytes.
    :glued if encoding.kind is not :float => {
      // One byte of a marker, glued to a byte of the next field, gives a band of its own.
      if columns.is_split(column.readings(), turn) { return none }

      fit.points = try scoring.Points.of(fit.points - glued_doubt)
    }
    :glued | :whole => {}
  }

  readings = column.readings()
  reach = columns.reach(readings, turn)
  (some(low), some(high)) = (readings.min_by(value => value), readings.max_by(value => value))
    else panic("a fit has readings")
  outage = candidates.find_outage(column, positions)
  north_crossings = north.find_crossings(positions, column, length)
  Candidate {
    finding: Finding { quantity, place, conversion, fit },
    reach,
    extent: high - low,
    outage,
    north_crossings,
    has_spikes: sifted.has_spikes(),
  }
}
