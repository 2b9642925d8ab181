// Offers whole numbers as the equals of the pieces of them that were chosen.
//
// A sensor that's steady uses little of its range, and its low bytes at another scale use much
// more, so they score better. They drift just as smoothly, and nothing in the bytes says which is
// right.
import ./candidates { Candidate }
import ./scoring { Fit }
import ./sketches { Sketch, beam_search, beam_width }
import ./ties
import ./trials { Survey }

// They take up to this many of the places that are shown unasked.
const max_offers = 5

// A piece may be so smooth that no share of its roughness would allow for the whole's.
const roughness_slack = 0.02

// Returns whether `whole` is a wider number in the piece's bytes, which drifts as smoothly. A piece
// may have a neighbor's bytes stuck on, and may then pass for a float that's as wide as the whole.
pub fn is_whole_of(whole: Candidate, piece: Candidate, length: Size) -> Bool {
  if whole.quantity.role is not :measurement or piece.quantity.role is not :measurement {
    return false
  }

  extra = whole.place.format.width() - piece.place.format.width()
  is_float = piece.place.format.encoding.kind is :float
  if not (extra > 0 or (extra == 0 and is_float and whole.place != piece.place)) { return false }

  // Markers that it takes for spikes show that the piece is a number of its own.
  misses_markers =
    whole.has_spikes and whole.outage is none and piece.outage?.is_nonfinite_or_customary == true
  whole.place.overlaps(piece.place, length)
    and whole.fit.is_as_smooth_as(piece.fit, slack: roughness_slack)
    and not misses_markers
}

// Puts the guesses that widen the best one's fields after its other ties, but among those shown.
pub fn with_wholes(ranked: [Sketch], survey: Survey) -> List<Sketch> {
  proved require every sketch in ranked { sketch.is_conclusive() and sketch.grows_from(survey) }
  claim every sketch in result { sketch.is_conclusive() and sketch.grows_from(survey) }

  // The first is never displaced.
  claim result.is_empty() == ranked.is_empty()
  claim if not ranked.is_empty() { identical(result[0], ranked[0]) }

  best = ranked.first() else return []
  tied = ranked.filter(sketch => ties.is_tie(best.points, sketch.points))
  sure = tied.first_items(ties.max_ties_shown - max_offers)
  offers =
    widened(best, survey).filter(offer => not sure.any(sketch => has_same_fields(sketch, offer)))

  others = ranked[1..].filter(sketch => not offers.any(offer => has_same_fields(offer, sketch)))
  ahead = min(
    others.count(sketch => ties.is_tie(best.points, sketch.points)),
    ties.max_ties_shown - 1 - offers.size,
  )

  // The ranking is sorted by points again, and only ties are shown unasked. So an offer takes the
  // points of the guess before it, which keeps it in this place whatever its fields add up to.
  points = if ahead == 0 { best.points } else { others[ahead - 1].points }
  var all: List<Sketch> = [best]
  all.extend(others[..ahead])
  all.append(offers.map(offer => Sketch { ..offer, points }))
  all.extend(others[ahead..])
  all
}

// Returns the likeliest guesses that have a whole number in place of one or more of `best`'s
// pieces.
fn widened(best: Sketch, survey: Survey) -> List<Sketch> {
  claim result.size <= max_offers
  claim every sketch in result { sketch.is_conclusive() and sketch.grows_from(survey) }

  length = survey.period.length
  widenings = survey.candidates.map(each => each.filter_map(candidate => {
    if best.fields.any(field => may_stand_for(candidate, field)) { return candidate }

    piece = try best.fields.first_where(field => is_whole_of(candidate, field, length))
    credited(candidate, piece, each)
  }))

  var offers = beam_search(Survey { ..survey, candidates: widenings }, beam_width)
    .filter(sketch => {
      sketch.fields.any(field => field.fit.is_conclusive())
        and sketch.fields.size == best.fields.size
        and ties.is_tie(best.points, sketch.points)
        and width(sketch) > width(best)
    })

  // Any neighbor will do as low bytes, so more high bytes are the likelier to belong. But the
  // widest guess goes first, since it has every piece's whole.
  offers.sort_by(
    offer => (-bytes_above(offer, best), offer.fields.count(is_scaled_down), -own_points(offer))
  )
  if offers.find_min_by(offer => -width(offer)) is some(widest) {
    offers.insert(0, offers.remove(widest))
  }

  offers.truncate(max_offers)
  offers
}

fn own_points(sketch: Sketch) -> Int { sketch.points - sketch.fields.sum(field => field.credit) }

// A number that's tiny for its range scores alike at every scale, but the largest is the likeliest.
fn is_scaled_down(field: Candidate) -> Bool {
  field.credit > 0
    and field.other_conversions.any(other => other.distance(1.0) > field.conversion.distance(1.0))
}

// A piece may have been given the wrong quantity, so the other fields may have to change theirs.
fn may_stand_for(candidate: Candidate, field: Candidate) -> Bool {
  candidate.place == field.place
    and (candidate.quantity.name != field.quantity.name or candidate.conversion == field.conversion)
}

// Gives a whole number back what it loses to the piece at its best scale, but only for how it's
// stored, and not for a fault such as a flip. `rivals` are its quantity's candidates, best first.
fn credited(whole: Candidate, piece: Candidate, rivals: [Candidate]) -> Candidate {
  best = rivals.first_where(each => each.place == whole.place) else panic("it's one of them")
  behind = max(piece.fit.points - max(best.fit.points, whole.fit.points), 0)
  credit = (doubt_in_storage(best) - doubt_in_storage(piece)).round().to_int_clamped(0, behind)
  Candidate { ..whole, fit: Fit { ..whole.fit, points: whole.fit.points + credit }, credit }
}

fn doubt_in_storage(field: Candidate) -> F64 {
  scoring.doubt_in_storage(field.meaning(), field.extent)
}

fn width(sketch: Sketch) -> Int { sketch.fields.sum(field => field.place.format.width()) }

// Counts the bytes that `sketch`'s fields have above the pieces of them that `other` has.
fn bytes_above(sketch: Sketch, other: Sketch) -> Int {
  sketch.fields.sum(
    whole => other.fields.sum(piece => whole.place.bytes_above(piece.place, sketch.period.length))
  )
}

fn has_same_fields(sketch: Sketch, other: Sketch) -> Bool {
  sketch.fields.size == other.fields.size and sketch.fields.all(field => other.fields.any(each => {
    each.quantity.name == field.quantity.name
      and each.place == field.place
      and each.conversion == field.conversion
  }))
}
