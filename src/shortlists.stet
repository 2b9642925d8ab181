// Cuts a survey down to the candidates that are worth combining into records.
import ./candidates { Candidate }
import ./fields
import ./findings { Finding }
import ./misreadings
import ./north
import ./periods { Span }
import ./samples
import ./scoring
import ./trials { Survey }
import ./wholes

// Each quantity keeps this many candidates, and any wholes that its best few may be pieces of.
const max_candidates = 64
const likeliest_pieces = 4

// Keeps each quantity's best candidates, in order. `groupings` are the records of a first guess, in
// each way that it may be grouped. Candidates that read alike in all of those, as int16 and uint16
// do for small positive numbers, become one.
pub fn of(survey: Survey, file: [u8], groupings: [Span]) -> Survey {
  require not groupings.is_empty()
  claim if succeeds {
    identical(result.period, survey.period) and identical(result.given, survey.given)
  }

  length = survey.period.length
  var records = groupings[0]
  for grouping in groupings { records = records.joined(grouping) }

  plausible = north.doubt_flips(within_limits(survey, file, groupings), file, length)
  shortlists = plausible.map(all => {
    checked = all.map(each => misreadings.with_unsampled_outage(each, all, file, records, length))
    doubted = misreadings.doubt_parts(checked, file, records, length)
    shortlist(doubted, file, survey.span, records, length)
  })

  Survey { period: survey.period, span: survey.span, candidates: shortlists, given: survey.given }
}

// The span may take in some of the header, or leave out good records. So a field that has too many
// gaps there gets a second count, in the records of each grouping.
fn within_limits(survey: Survey, file: [u8], groupings: [Span]) -> List<List<Candidate>> {
  length = survey.period.length

  // A grouping may have passed off the field's bad records as a header or a trailer.
  recounted = groupings.map(records => records.joined(without_margins(survey.span, length)))
  counted = [survey.span] + recounted
  lost = survey.marked.filter(place => {
    counted.all(span => {
      raws = fields.decode(file, place.positions(span, length), place.format)
      scoring.rate_unmistakable_markers(raws) is :too_many
    })
  })

  survey.candidates.map(all => all.filter(each => {
    field = each.finding

    // Read in another order or in part, a lost field's markers would pass for readings.
    lost.all(place => field.place == place or not field.place.overlaps(place, length))
      and (field.fit.gaps is not :too_many or recounted.any(span => {
        column = field.read(file, field.place.positions(span, length))
        scoring.rate_gaps(column) is not :too_many
      }))
  }))
}

// The span's ends are rough, and may take in a little of the header or the trailer.
fn without_margins(span: Span, length: Size) -> Span {
  margin = min(2 * length, span.size() / 4)
  Span { start: span.start + margin, end: span.end - margin }
}

fn shortlist(
  all: [Candidate],
  file: [u8],
  span: Span,
  records: Span,
  length: Size,
) -> List<Candidate> {
  sure = without_margins(span, length)
  var kept = List<Candidate>()
  for candidate in all.sorted_by(each => -each.points()) {
    twin =
      kept.find_where(better => are_twins(better.finding, candidate.finding, file, records, length))
    if twin is some(at) {
      kept[at] = merge(kept[at], candidate, file, sure, length)
    } else if kept.size < max_candidates
        or kept[..likeliest_pieces].any(piece => wholes.is_whole_of(candidate, piece, length)) {
      kept.push(candidate)
    }
  }

  kept
}

// The narrower twin stands for both, since constant bytes beside it prove nothing. But if those
// bytes change with its markers, they're part of the field.
fn merge(inner: Candidate, outer: Candidate, file: [u8], span: Span, length: Size) -> Candidate {
  (narrow, wide) = (inner.finding.place, outer.finding.place)
  from = wide.distance_to(narrow, length)
  positions = samples.in_runs(wide, span, length)
  extra = List
    .filled_by(wide.format.width(), byte => byte)
    .filter(byte => byte < from or byte >= from + narrow.format.width())
  is_wide = extra.any(byte => positions.any(at => file[at + byte] != file[positions[0] + byte]))
  var merged = if is_wide { outer } else { inner }
  merged.finding.twins = inner.finding.twins + [if is_wide { narrow } else { wide }]
  merged
}

// `a` has to lie inside `b`. Otherwise its extra bytes might be needed by another field.
fn are_twins(a: Finding, b: Finding, file: [u8], records: Span, length: Size) -> Bool {
  if a.conversion != b.conversion or not a.place.is_inside(b.place, length) { return false }

  // The sample rules out most pairs cheaply, but it could miss the one record where they differ.
  give_same_readings(a, b, file, samples.in_runs(b.place, records, length), length)
    and give_same_readings(a, b, file, b.place.positions(records, length), length)
}

// `positions` are those of `b`.
fn give_same_readings(a: Finding, b: Finding, file: [u8], positions: [Size], length: Size) -> Bool {
  shift = b.place.distance_to(a.place, length)
  values_b = b.read(file, positions).cells.map(cell => cell.value())
  values_b == a.read(file, positions.map(at => Size(at + shift))).cells.map(cell => cell.value())
}
