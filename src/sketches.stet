// Combines a survey's candidates into sets of fields that share no byte.
import ./candidates { Candidate }
import ./layouts { Division }
import ./periods { Period, Span }
import ./pins { Known }
import ./trials { Survey }

pub const beam_width = 500

// One logger seldom writes in both byte orders.
const mixed_order_doubt = 12

// A set of fields that share no byte. It becomes a layout once the header's length is known.
pub data Sketch {
  period: Period,
  span: Span,
  fields: List<Candidate>,  // the pinned ones, and then at most one for each other quantity
  points: Int,
  division: Division? = none,  // if the user gave the header
}

pub spec fn Sketch.keeps(self, file: [u8], known: Known) -> Bool {
  length = known.length else return true
  if known.header is none { return @period.length == length and @division is none }

  @division is some(division)
    and known.divides_into(file, division)
    and has_pins(@fields, known, division)
}

pub spec fn has_pins(fields: [Candidate], known: Known, division: Division) -> Bool {
  every pin in known.pins {
    any field in fields { pin.is_read_by(field) and field.place == pin.place(division) }
  }
}

// Whether the sketch has the survey's records, and begins with its pinned fields.
pub spec fn Sketch.grows_from(self, survey: Survey) -> Bool {
  identical(@period, survey.period) and match survey.given {
    some(given) => @division == given.division
      and given.pinned.size <= @fields.size
      and every at, field in given.pinned { identical(@fields[at], field) }
    none => @division is none
  }
}

pub spec fn is_best_first(sketches: [Sketch]) -> Bool {
  every at in 1..sketches.size { sketches[at - 1].points >= sketches[at].points }
}

pub spec fn is_among(sketch: Sketch, sketches: [Sketch]) -> Bool {
  any each in sketches { identical(each, sketch) }
}

pub spec fn is_kept_or_beaten(sketch: Sketch, kept: [Sketch], limit: Int) -> Bool {
  is_among(sketch, kept)
    or (kept.size == limit and every each in kept { each.points >= sketch.points })
}

pub spec fn Sketch.is_conclusive(self) -> Bool {
  any field in @fields { field.fit.is_significant and field.fit.points >= 50 }
}

pub fn keep_best(edit sketches: List<Sketch>, limit: Size) {
  claim sketches.size == min((old sketches).size, limit) and is_best_first(sketches)
  claim every sketch in old sketches { is_kept_or_beaten(sketch, sketches, limit) }
  claim every sketch in sketches { is_among(sketch, old sketches) }

  sketches.sort_by(sketch => -sketch.points)
  sketches.truncate(limit)
}

// Gives each quantity in turn one of its candidates, or none. Returns the best sketches first.
pub fn beam_search(survey: Survey, width: Size) -> List<Sketch> {
  claim every sketch in result { sketch.grows_from(survey) }

  var beam: List<Sketch> = [pinned_sketch(survey)]
  for candidates in survey.candidates {
    invariant every each in beam { each.grows_from(survey) }

    var next = List<Sketch>()
    for sketch in beam {
      invariant every each in next { each.grows_from(survey) }

      for candidate in candidates {
        if sketch.has_room_for(candidate) { next.push(sketch.plus(candidate)) }
      }

      next.push(sketch)
    }

    keep_best(edit next, width)
    beam = next
  }

  beam
}

// Returns the sketch that every other grows from.
fn pinned_sketch(survey: Survey) -> Sketch {
  empty = Sketch { period: survey.period, span: survey.span, fields: [], points: 0 }
  given = survey.given else return empty
  Sketch {
    ..empty,
    fields: given.pinned,
    points: total_points(given.pinned),
    division: given.division,
  }
}

pub fn Sketch.has_room_for(self, candidate: Candidate) -> Bool {
  @fields.all(field => {
    field.quantity.name != candidate.quantity.name
      and not field.place.overlaps(candidate.place, @period.length)
  })
}

fn Sketch.plus(self, candidate: Candidate) -> Sketch {
  fields = @fields + [candidate]
  Sketch { period: @period, span: @span, points: total_points(fields), fields, division: @division }
}

fn total_points(fields: [Candidate]) -> Int {
  orders =
    fields.filter(field => field.place.format.width() > 1).map(field => field.place.format.order)
  doubt = if orders.has(:little) and orders.has(:big) { mixed_order_doubt } else { 0 }
  fields.sum(field => field.fit.points) - doubt
}
