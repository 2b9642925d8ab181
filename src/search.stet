// Combines plausible fields into whole records, and ranks them across the likely record lengths.
import ./periods { Period, Span }
import ./quantities { Quantity }
import ./trials { Candidate, Survey }

pub const max_ranked = 100
const beam_width = 500

// One logger seldom writes in both byte orders.
const mixed_order_doubt = 12

// A set of fields that share no byte. It becomes a layout once the header's length is known.
pub data Sketch {
  period: Period,
  span: Span,
  fields: List<Candidate>,  // in the order of the quantities, some of which may have none
  points: Int,
}

// Returns the best sketches first, and none at all if nothing fits.
pub fn rank(file: [u8], quantities: [Quantity]) -> List<Sketch> {
  claim if succeeds {
    every at in 1..result.size { result[at - 1].points >= result[at].points }
  }

  var accepted = List<(Survey, Sketch)>(), ranked = List<Sketch>()
  for period in periods.likely_periods(file) {
    survey = trials.survey(file, period, quantities)
    sketches = combine(survey)
    best = sketches.first() else continue
    if accepted.any(((shorter, its_best)) => is_echo(best, shorter, its_best)) { continue }

    accepted.push((survey, best))
    ranked.extend(sketches)
  }

  ranked.sort_by(sketch => -sketch.points)
  ranked.truncate(max_ranked)
  ranked
}

// A beam search, which gives each quantity in turn one of its candidates, or none.
fn combine(survey: Survey) -> List<Sketch> {
  var beam: List<Sketch> = [
    Sketch { period: survey.period, span: survey.span, fields: [], points: 0 },
  ]
  for candidates in survey.candidates {
    var next = List<Sketch>()
    for sketch in beam {
      for candidate in candidates {
        if sketch.has_room_for(candidate) { next.push(sketch.plus(candidate)) }
      }

      next.push(sketch)
    }

    next.sort_by(sketch => -sketch.points)
    next.truncate(beam_width)
    beam = next
  }

  // Weak fields alone could be noise. And a sketch that merely leaves out a field is no alternative
  // to the one that has it.
  beam.filter(sketch => {
    sketch.fields.any(field => field.fit.is_conclusive())
      and not survey.candidates.any(all => all.any(each => sketch.has_room_for(each)))
  })
}

fn Sketch.has_room_for(self, candidate: Candidate) -> Bool {
  @fields.all(field => {
    field.quantity.name != candidate.quantity.name
      and not field.place.overlaps(candidate.place, @period.length)
  })
}

fn Sketch.plus(self, candidate: Candidate) -> Sketch {
  fields = @fields + [candidate]
  orders =
    fields.filter(field => field.place.format.width() > 1).map(field => field.place.format.order)
  doubt = if orders.has(:little) and orders.has(:big) { mixed_order_doubt } else { 0 }
  Sketch {
    period: @period,
    span: @span,
    fields,
    points: fields.sum(field => field.fit.points) - doubt,
  }
}

// Two records in a row look like one of twice the length, which has a spare copy of every field to
// offer to a quantity that isn't in the file. Returns whether `longer` is only that.
fn is_echo(longer: Sketch, shorter: Survey, shorter_best: Sketch) -> Bool {
  length = shorter.period.length
  if longer.period.length % length != 0 { return false }

  originals = shorter.candidates.flat_map(all => all)
  var echoes = 0, is_as_smooth = false
  for field in longer.fields {
    original = originals.first_where(each => {
      each.quantity.name == field.quantity.name and each.place.overlaps(field.place, length)
    }) else continue

    echoes += 1
    if roughness(original) <= 1.25 * roughness(field) { is_as_smooth = true }
  }

  // Two like sensors side by side can pass for one in a shorter record, but then it zigzags.
  2 * echoes >= longer.fields.size
    and (is_as_smooth or longer.fields.size <= shorter_best.fields.size)
}

fn roughness(candidate: Candidate) -> F64 {
  match candidate.fit.behavior {
    :drifts(ratio) => ratio
    :advances(_, _) | :counts => 0.0
  }
}
