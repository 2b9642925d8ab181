// Combines a survey's candidates into sets of fields that share no byte.
import ./candidates { Candidate }
import ./fields { Order }
import ./findings { Finding }
import ./layouts { Division }
import ./periods { Period, Span }
import ./pins { Given, Known }
import ./trials { Survey }

pub const beam_width = 500

// One logger seldom writes in both byte orders.
const mixed_order_doubt = 12

// A set of fields that share no byte. It becomes a layout once the header's length is known.
pub data Sketch {
  period: Period,
  span: Span,
  given: Given?,           // if the user gave the header
  found: List<Candidate>,  // at most one for each quantity that isn't pinned
  points: Int,
}

// Returns the pinned fields, and then those that were found.
pub fn Sketch.fields(self) -> List<Finding> {
  found = @found.map(candidate => candidate.finding)
  if @given is some(given) { given.pinned + found } else { found }
}

pub fn Sketch.has_conclusive_field(self) -> Bool {
  claim result == @is_conclusive()

  @found.any(each => each.finding.fit.is_conclusive())
    or (@given is some(given) and given.pinned.any(field => field.fit.is_conclusive()))
}

pub spec fn Sketch.keeps(self, file: [u8], known: Known) -> Bool {
  length = known.length else return true
  if known.header is none { return @period.length == length and @given is none }

  @given is some(given)
    and known.divides_into(file, given.division)
    and has_pins(given.pinned, known, given.division)
}

pub spec fn has_pins(fields: [Finding], known: Known, division: Division) -> Bool {
  every pin in known.pins {
    any field in fields { pin.is_read_by(field) and field.place == pin.place(division) }
  }
}

// Whether the sketch has the survey's records and its pinned fields.
pub spec fn Sketch.grows_from(self, survey: Survey) -> Bool {
  identical(@period, survey.period) and identical(@given, survey.given)
}

pub spec fn is_best_first(sketches: [Sketch]) -> Bool {
  every at in 1..sketches.size { sketches[at - 1].points >= sketches[at].points }
}

pub spec fn is_among(sketch: Sketch, sketches: [Sketch]) -> Bool {
  any each in sketches { identical(each, sketch) }
}

pub spec fn is_kept_or_beaten(sketch: Sketch, kept: [Sketch], limit: Int) -> Bool {
  is_among(sketch, kept)
    or (kept.size == limit and every each in kept { each.points >= sketch.points })
}

pub spec fn Sketch.is_conclusive(self) -> Bool {
  (any each in @found { is_clear(each.finding) })
    or (@given is some(given) and any field in given.pinned { is_clear(field) })
}

spec fn is_clear(field: Finding) -> Bool { field.fit.is_significant and field.fit.points >= 50 }

pub spec fn Sketch.count_fields(self) -> Int { @found.size + (@given?.pinned.size else 0) }

pub fn keep_best(edit sketches: List<Sketch>, limit: Size) {
  claim sketches.size == min((old sketches).size, limit) and is_best_first(sketches)
  claim every sketch in old sketches { is_kept_or_beaten(sketch, sketches, limit) }
  claim every sketch in sketches { is_among(sketch, old sketches) }

  sketches.sort_by(sketch => -sketch.points)
  sketches.truncate(limit)
}

// Gives each quantity in turn one of its candidates, or none. Returns the best sketches first.
pub fn beam_search(survey: Survey, width: Size) -> List<Sketch> {
  claim every sketch in result { sketch.grows_from(survey) }

  var beam: List<Sketch> = [pinned_sketch(survey)]
  for candidates in survey.candidates {
    invariant every each in beam { each.grows_from(survey) }

    var next = List<Sketch>()
    for sketch in beam {
      invariant every each in next { each.grows_from(survey) }

      for candidate in candidates {
        if sketch.has_room_for(candidate) { next.push(sketch.plus(candidate)) }
      }

      next.push(sketch)
    }

    keep_best(edit next, width)
    beam = next
  }

  beam
}

// Returns the sketch that every other grows from.
fn pinned_sketch(survey: Survey) -> Sketch {
  points = total_points(survey.given, [])
  Sketch { period: survey.period, span: survey.span, given: survey.given, found: [], points }
}

// A survey has no candidate for a pin's quantity or in its bytes, so the pins needn't be checked.
pub fn Sketch.has_room_for(self, candidate: Candidate) -> Bool {
  @found.all(each => {
    each.finding.quantity.name != candidate.finding.quantity.name
      and not each.finding.place.overlaps(candidate.finding.place, @period.length)
  })
}

fn Sketch.plus(self, candidate: Candidate) -> Sketch {
  found = @found + [candidate]
  Sketch { period: @period, span: @span, given: @given, points: total_points(@given, found), found }
}

fn total_points(given: Given?, found: [Candidate]) -> Int {
  var points = found.sum(each => each.points())
  var formats = found.map(each => each.finding.place.format)
  if given is some(settled) {
    points += settled.pinned.sum(field => field.fit.points)
    formats.append(settled.pinned.map(field => field.place.format))
  }

  is_mixed =
    Order.all.all(order => formats.any(format => format.width() > 1 and format.order == order))
  if is_mixed { points - mixed_order_doubt } else { points }
}
