// Combines plausible fields into whole records, and ranks them across the likely record lengths.
import ./candidates { Candidate }
import ./framing
import ./layouts { Division }
import ./periods { Period, Span }
import ./pins { Given, Known }
import ./quantities { Quantity }
import ./shortlists
import ./sketches { Sketch, beam_search, has_pins, is_among, is_best_first, is_kept_or_beaten }
import ./trials { Survey }
import ./wholes

pub const max_ranked = 100
const first_guess_beam_width = 8

// Returns the best sketches first, and none at all if nothing fits.
pub fn rank(file: [u8], quantities: [Quantity], known: Known = Known {}) -> List<Sketch> {
  claim if succeeds { is_best_first(result) }

  // Nothing fits text.
  claim if succeeds and periods.is_plain_text(file) { result.is_empty() }

  // Every record length that's worth trying is tried.
  claim if succeeds {
    every period in periods_to_try(file, known) {
      any combine(survey) returned _ { identical(survey.period, period) }
    }
  }

  // What's found there is ranked, or a hundred others are as good, unless it echoes a shorter
  // record.
  claim if succeeds {
    after combine(_) returned guesses {
      is_dismissed(guesses) or every sketch in guesses { is_kept_or_beaten(sketch, result, 100) }
    }
  }

  // Nothing fits only if nothing was found, and what fits has a field that noise wouldn't give.
  claim if succeeds and result.is_empty() {
    every combine(_) returned guesses { guesses.is_empty() }
  }

  claim if succeeds {
    every sketch in result { sketch.is_conclusive() }
  }

  // Whatever the user gave is in every sketch, just as it was given.
  claim if succeeds {
    every sketch in result { sketch.keeps(file, known) }
  }

  var accepted = List<(Survey, Sketch)>(), ranked = List<Sketch>()
  for period in periods_to_try(file, known) {
    invariant after combine(_) returned guesses {
      is_dismissed(guesses) or every sketch in guesses { is_among(sketch, ranked) }
    }

    invariant if ranked.is_empty() {
      accepted.is_empty() and every combine(_) returned guesses { guesses.is_empty() }
    }

    survey = find_fields(file, period, quantities, known)
    guesses = combine(survey)
    best = guesses.first() else continue
    if accepted.any(((shorter, its_best)) => is_echo(best, shorter, its_best)) { continue }

    accepted.push((survey, best))
    ranked.extend(guesses)
  }

  sketches.keep_best(edit ranked, max_ranked)
  ranked
}

fn periods_to_try(file: [u8], known: Known) -> List<Period> {
  claim if periods.is_plain_text(file) { result.is_empty() }
  claim match known.length {
    some(length) => every period in result { period.length == length }
    none => identical(result, periods.likely_periods(file))
  }

  length = known.length else return periods.likely_periods(file)
  if periods.is_text(file) { return [] }

  var records = Span { start: 0, end: file.size }
  if known.header is not none { records = known.divide(file)?.span() else return [] }

  period = periods.given_period(file[records.start..records.end], length) else return []
  [period]
}

spec fn is_dismissed(guesses: [Sketch]) -> Bool {
  any is_echo(longer, _, _) returned true { is_among(longer, guesses) }
}

fn find_fields(
  file: [u8],
  period: Period,
  quantities: [Quantity],
  known: Known = Known {},
) -> Survey {
  claim if succeeds { identical(result.period, period) }
  claim if succeeds {
    match result.given {
      some(given) =>
        known.divides_into(file, given.division) and has_pins(given.pinned, known, given.division)
      none => known.header is none
    }
  }

  if known.header is not none {
    division = known.divide(file) else panic("a length is tried only if there are enough records")
    span = span_to_judge(file, period, division)
    pinned = known.pins.map(pin => pin.judge(file, period, span, division))
    sought = quantities.filter(quantity => not known.is_pinned(quantity))
    survey = trials.survey(file, period, span, sought, Given { division, pinned })
    return shortlists.of(survey, file, [division.span()])
  }

  repeating = periods.repeating_span(file, period.length)
  if period.is_peak { return find_fields_in(file, period, repeating, quantities) }

  // The bytes hardly repeat at this length, so the stretch where they do may be there by chance.
  in_all = find_fields_in(file, period, periods.without_padding(file), quantities)
  if repeating.size() < periods.min_records * period.length { return in_all }

  in_part = find_fields_in(file, period, repeating, quantities)
  if best_points(in_part) > best_points(in_all) { in_part } else { in_all }
}

// Returns the whole records that take in the stretch that repeats, or else all of them.
fn span_to_judge(file: [u8], period: Period, division: Division) -> Span {
  records = division.span()
  if not period.is_peak { return records }

  repeating = periods.repeating_span(file[records.start..records.end], period.length)
  Span {
    start: records.start + repeating.start / period.length * period.length,
    end: records.start + repeating.end.round_up(period.length),
  }
}

fn best_points(survey: Survey) -> Int {
  best = beam_search(survey, first_guess_beam_width)[0]
  if best.has_conclusive_field() { best.points } else { 0 }
}

// The survey's span is rough, and may leave out the only records where two formats differ. So
// they're compared, and their gaps are settled, over the records of a first guess.
fn find_fields_in(file: [u8], period: Period, span: Span, quantities: [Quantity]) -> Survey {
  claim if succeeds { identical(result.period, period) and result.given is none }

  survey = trials.survey(file, period, span, quantities)
  guess = beam_search(survey, first_guess_beam_width)[0]
  if guess.found.is_empty() { return survey }

  divisions = framing.frame(file, guess).map(layout => layout.division)
  if period.is_given and divisions.all(division => division.records < periods.min_records) {
    return Survey { ..survey, candidates: [] }
  }

  groupings = divisions.map(each => each.span())
  shortlists.of(survey, file, groupings)
}

fn combine(survey: Survey) -> List<Sketch> {
  claim every sketch in result { sketch.is_conclusive() and sketch.grows_from(survey) }

  // Weak fields alone could be noise. And a sketch that merely leaves out a field is no alternative
  // to the one that has it.
  guesses = beam_search(survey, sketches.beam_width).filter(sketch => {
    sketch.has_conclusive_field()
      and not survey.candidates.any(all => all.any(each => sketch.has_room_for(each)))
  })

  wholes.with_wholes(guesses, survey)
}

// Two records in a row look like one of twice the length, which has a spare copy of every field to
// offer to a quantity that isn't in the file. Returns whether `longer` is only that.
fn is_echo(longer: Sketch, shorter: Survey, shorter_best: Sketch) -> Bool {
  claim if result { longer.period.length % shorter.period.length == 0 }

  // A guess that explains more is dropped only if the shorter record offers one of its quantities
  // at the same scale.
  claim if result and longer.found.size > shorter_best.found.size {
    any field in longer.found { is_offered(field, shorter.candidates.flat_map(all => all)) }
  }

  length = shorter.period.length
  if longer.period.length % length != 0 { return false }

  originals = shorter.candidates.flat_map(all => all)
  var echoes = 0, is_as_smooth = false
  for field in longer.found {
    invariant if is_as_smooth {
      any each in longer.found { is_offered(each, originals) }
    }

    nearby = originals.filter(each => {
      each.finding.quantity.name == field.finding.quantity.name
        and each.finding.place.overlaps(field.finding.place, length)
    })

    if not nearby.is_empty() { echoes += 1 }
    original =
      nearby.first_where(each => each.finding.conversion == field.finding.conversion) else continue
    if original.finding.fit.is_as_smooth_as(field.finding.fit) { is_as_smooth = true }
  }

  // Two like sensors side by side can pass for one in a shorter record, but then it zigzags.
  2 * echoes >= longer.found.size and (is_as_smooth or longer.found.size <= shorter_best.found.size)
}

spec fn is_offered(field: Candidate, among: [Candidate]) -> Bool {
  any each in among {
    each.finding.quantity.name == field.finding.quantity.name
      and each.finding.conversion == field.finding.conversion
  }
}
