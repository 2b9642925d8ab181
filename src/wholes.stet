// Offers whole numbers as the equals of the pieces of them that were chosen.
//
// A sensor that's steady uses little of its range, and its low bytes at another scale use much
// more, so they score better. They drift just as smoothly, and nothing in the bytes says which is
// right.
import ./candidates { Candidate }
import ./findings { Finding }
import ./scoring
import ./sketches { Sketch, beam_search, beam_width }
import ./ties
import ./trials { Survey }

// They take up to this many of the places that are shown unasked.
const max_offers = 5

// A piece may be so smooth that no share of its roughness would allow for the whole's.
const roughness_slack = 0.02

// Returns whether `whole` is a wider number in the piece's bytes, which drifts as smoothly.
pub fn is_whole_of(whole: Candidate, piece: Candidate, length: Size) -> Bool {
  // Markers that it takes for spikes show that the piece is a number of its own.
  misses_markers =
    whole.has_spikes and whole.outage is none and piece.outage?.is_nonfinite_or_customary == true
  is_widening(whole.finding, piece.finding, length)
    and whole.finding.fit.is_as_smooth_as(piece.finding.fit, slack: roughness_slack)
    and not misses_markers
}

// A piece may have a neighbor's bytes stuck on, and may then pass for a float that's as wide as the
// whole.
fn is_widening(whole: Finding, piece: Finding, length: Size) -> Bool {
  if whole.quantity.is_clock() or piece.quantity.is_clock() { return false }

  extra = whole.place.format.width() - piece.place.format.width()
  is_float = piece.place.format.encoding.kind is :float
  (extra > 0 or (extra == 0 and is_float and whole.place != piece.place))
    and whole.place.overlaps(piece.place, length)
}

// Puts the guesses that widen the best one's fields after its other ties, but among those shown.
pub fn with_wholes(ranked: [Sketch], survey: Survey) -> List<Sketch> {
  proved require every sketch in ranked { sketch.is_conclusive() and sketch.grows_from(survey) }
  claim every sketch in result { sketch.is_conclusive() and sketch.grows_from(survey) }

  // The first is never displaced.
  claim result.is_empty() == ranked.is_empty()
  claim if not ranked.is_empty() { identical(result[0], ranked[0]) }

  best = ranked.first() else return []
  tied = ranked.filter(sketch => ties.is_tie(best.points, sketch.points))
  sure = tied.first_items(ties.max_ties_shown - max_offers)
  offers =
    widened(best, survey).filter(offer => not sure.any(sketch => has_same_fields(sketch, offer)))

  others = ranked[1..].filter(sketch => not offers.any(offer => has_same_fields(offer, sketch)))
  ahead = min(
    others.count(sketch => ties.is_tie(best.points, sketch.points)),
    ties.max_ties_shown - 1 - offers.size,
  )

  // The ranking is sorted by points again, and only ties are shown unasked. So an offer takes the
  // points of the guess before it, which keeps it in this place whatever its fields add up to.
  points = if ahead == 0 { best.points } else { others[ahead - 1].points }
  var all: List<Sketch> = [best]
  all.extend(others[..ahead])
  all.append(offers.map(offer => Sketch { ..offer, points }))
  all.extend(others[ahead..])
  all
}

// Returns the likeliest guesses that have a whole number in place of one or more of `best`'s
// pieces.
fn widened(best: Sketch, survey: Survey) -> List<Sketch> {
  claim result.size <= max_offers
  claim every sketch in result { sketch.is_conclusive() and sketch.grows_from(survey) }

  length = survey.period.length
  widenings = survey.candidates.map(each => each.filter_map(candidate => {
    if best.found.any(field => may_stand_for(candidate.finding, field.finding)) { return candidate }

    piece = try best.found.first_where(field => is_whole_of(candidate, field, length))
    credited(candidate, piece, each)
  }))

  var offers = beam_search(Survey { ..survey, candidates: widenings }, beam_width)
    .filter(sketch => {
      sketch.has_conclusive_field()
        and sketch.found.size == best.found.size
        and ties.is_tie(best.points, sketch.points)
        and width(sketch) > width(best)
    })

  // Any neighbor will do as low bytes, so more high bytes are the likelier to belong. But the
  // widest guess goes first, since it has every piece's whole.
  offers.sort_by(
    offer => (
      -bytes_above(offer, best),
      offer.found.count(each => is_scaled_down(each.finding)),
      -own_points(offer),
    )
  )
  if offers.find_min_by(offer => -width(offer)) is some(widest) {
    offers.insert(0, offers.remove(widest))
  }

  offers.truncate(max_offers)
  offers
}

fn own_points(sketch: Sketch) -> Int {
  sketch.points - sketch.found.sum(field => field.finding.credit)
}

// A number that's tiny for its range scores alike at every scale, but the largest is the likeliest.
fn is_scaled_down(field: Finding) -> Bool {
  field.credit > 0
    and field.other_conversions.any(other => other.distance(1.0) > field.conversion.distance(1.0))
}

// A piece may have been given the wrong quantity, so the other fields may have to change theirs.
fn may_stand_for(candidate: Finding, field: Finding) -> Bool {
  candidate.place == field.place
    and (candidate.quantity.name != field.quantity.name or candidate.conversion == field.conversion)
}

// Gives a whole number back what it loses to the piece at its best scale, but only for how it's
// stored, and not for a fault such as a flip. `rivals` are its quantity's candidates, best first.
fn credited(whole: Candidate, piece: Candidate, rivals: [Candidate]) -> Candidate {
  best = rivals.first_where(each => each.finding.place == whole.finding.place)
    else panic("it's one of them")
  behind = max(piece.points() - max(best.points(), whole.points()), 0)
  credit = (doubt_in_storage(best) - doubt_in_storage(piece)).round().to_int_clamped(0, behind)
  var raised = whole.with_points(whole.points() + credit)
  raised.finding.credit = credit
  raised
}

fn doubt_in_storage(field: Candidate) -> F64 {
  scoring.doubt_in_storage(field.finding.meaning(), field.extent)
}

fn width(sketch: Sketch) -> Int {
  sketch.found.sum(field => field.finding.place.format.width())
}

// Counts the bytes that `sketch`'s fields have above the pieces of them that `other` has.
fn bytes_above(sketch: Sketch, other: Sketch) -> Int {
  sketch.found.sum(
    whole => other.found.sum(
      piece => whole.finding.place.bytes_above(piece.finding.place, sketch.period.length)
    )
  )
}

fn has_same_fields(sketch: Sketch, other: Sketch) -> Bool {
  sketch.found.size == other.found.size and sketch.found.all(field => other.found.any(each => {
    each.finding.quantity.name == field.finding.quantity.name
      and each.finding.place == field.finding.place
      and each.finding.conversion == field.finding.conversion
  }))
}
