// Offers whole numbers as the equals of the pieces of them that were chosen.
//
// A sensor that's steady uses little of its range, and its low bytes at another scale use much
// more, so they score better. They drift just as smoothly, and nothing in the bytes says which is
// right.
part of search

// They take up to this many of the places that are shown unasked.
const max_offers = 5

// Puts the guesses that widen the best one's fields after its other ties, but among those shown.
fn with_wholes(sketches: [Sketch], survey: Survey) -> List<Sketch> {
  proved require every sketch in sketches { sketch.is_conclusive() and sketch.grows_from(survey) }
  claim every sketch in result { sketch.is_conclusive() and sketch.grows_from(survey) }

  // The first is never displaced.
  claim result.is_empty() == sketches.is_empty()
  claim if not sketches.is_empty() { identical(result[0], sketches[0]) }

  best = sketches.first() else return []
  tied = sketches.filter(sketch => ties.is_tie(best.points, sketch.points))
  sure = tied.first_items(ties.max_ties_shown - max_offers)
  offers = widened(best, survey).filter(offer => not sure.any(sketch => sketch.reads_like(offer)))

  others = sketches[1..].filter(sketch => not offers.any(offer => offer.reads_like(sketch)))
  ahead = min(
    others.count(sketch => ties.is_tie(best.points, sketch.points)),
    ties.max_ties_shown - 1 - offers.size,
  )

  points = if ahead == 0 { best.points } else { others[ahead - 1].points }
  var all: List<Sketch> = [best]
  all.extend(others[..ahead])
  all.append(offers.map(offer => Sketch { ..offer, points }))
  all.extend(others[ahead..])
  all
}

// Returns the likeliest guesses that have a whole number in place of one or more of `best`'s
// pieces.
fn widened(best: Sketch, survey: Survey) -> List<Sketch> {
  claim result.size <= max_offers
  claim every sketch in result { sketch.is_conclusive() and sketch.grows_from(survey) }

  length = survey.period.length
  candidates = survey.candidates.map(each => each.filter_map(candidate => {
    if best.fields.any(field => may_stand_for(candidate, field)) { return candidate }

    piece = try best.fields.first_where(field => candidate.is_whole_of(field, length))
    credited(candidate, piece, each)
  }))

  var offers = beam_search(Survey { ..survey, candidates }, beam_width).filter(sketch => {
    sketch.fields.any(field => field.fit.is_conclusive())
      and sketch.fields.size == best.fields.size
      and ties.is_tie(best.points, sketch.points)
      and sketch.width() > best.width()
  })

  // Any neighbor will do as low bytes, so more high bytes are the likelier to belong. But the
  // widest guess goes first, since it has every piece's whole.
  offers.sort_by(
    offer => (-offer.bytes_above(best), offer.fields.count(is_scaled_down), -offer.own_points())
  )
  if offers.find_min_by(offer => -offer.width()) is some(widest) {
    offers.insert(0, offers.remove(widest))
  }

  offers.truncate(max_offers)
  offers
}

fn Sketch.own_points(self) -> Int { @points - @fields.sum(field => field.credit) }

// A number that's tiny for its range scores alike at every scale, but the largest is the likeliest.
fn is_scaled_down(field: Candidate) -> Bool {
  field.credit > 0
    and field.other_conversions.any(other => other.distance(1.0) > field.conversion.distance(1.0))
}

// A piece may have been given the wrong quantity, so the other fields may have to change theirs.
fn may_stand_for(candidate: Candidate, field: Candidate) -> Bool {
  candidate.place == field.place
    and (candidate.quantity.name != field.quantity.name or candidate.conversion == field.conversion)
}

// Gives a whole number back what it loses to the piece at its best scale, but only for how it's
// stored, and not for a fault such as a flip. `rivals` are its quantity's candidates, best first.
fn credited(whole: Candidate, piece: Candidate, rivals: [Candidate]) -> Candidate {
  best = rivals.first_where(each => each.place == whole.place) else panic("it's one of them")
  behind = max(piece.fit.points - max(best.fit.points, whole.fit.points), 0)
  credit = (doubt_in_storage(best) - doubt_in_storage(piece)).round().to_int_clamped(0, behind)
  Candidate { ..whole, fit: Fit { ..whole.fit, points: whole.fit.points + credit }, credit }
}

fn doubt_in_storage(field: Candidate) -> F64 {
  scoring.doubt_in_storage(field.meaning(), field.extent)
}

fn Sketch.width(self) -> Int { @fields.sum(field => field.place.format.width()) }

// Counts the bytes that this one's fields have above the pieces of them that `other` has.
fn Sketch.bytes_above(self, other: Sketch) -> Int {
  @fields.sum(
    whole => other.fields.sum(piece => whole.place.bytes_above(piece.place, @period.length))
  )
}

fn Sketch.reads_like(self, other: Sketch) -> Bool {
  @fields.size == other.fields.size and @fields.all(field => other.fields.any(each => {
    each.quantity.name == field.quantity.name
      and each.place == field.place
      and each.conversion == field.conversion
  }))
}
