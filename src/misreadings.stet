// Doubts a candidate that's only part of a number, where the whole shows that it misreads a record.
import ./candidates { Candidate, Outage }
import ./columns
import ./fields
import ./findings { Finding }
import ./periods { Span }
import ./scoring
import ./spikes
import ./ties

const part_of_marker_doubt = 10

// One marker may be all that tells a field from its own low bytes, and the sample can miss it.
pub fn with_unsampled_outage(
  whole: Candidate,
  all: [Candidate],
  file: [u8],
  records: Span,
  length: Size,
) -> Candidate {
  has_rival = all.any(part => {
    part.finding.conversion == whole.finding.conversion
      and part.finding.place.is_part_of(whole.finding.place, length)
  })

  if whole.outage is not none or not has_rival { return whole }

  positions = whole.finding.place.positions(records, length)
  outage = candidates.find_outage(whole.finding.read(file, positions), positions)
  Candidate { ..whole, outage }
}

// To part of a number, a marker may be just another reading, and a run of them a steady spell.
// So a field loses points if a wider one around it has an outage that it can't account for, or
// spikes that are too big for it.
pub fn doubt_parts(all: [Candidate], file: [u8], records: Span, length: Size) -> List<Candidate> {
  blips = List.filled_by(length, phase => spikes.blips(file, records, phase, length))
  all.filter_map(part => {
    // A guess that's far behind even then is likelier to have caught some of a neighbor's marker.
    doubted = part.points() - part_of_marker_doubt
    is_misread = all.any(whole => {
      ties.is_tie(doubted, whole.points())
        and (misreads_outage(part.finding, whole.finding, whole.outage, file, length)
          or misreads_spikes(part.finding, part.reach, whole.finding, file, blips, length))
    })

    if not is_misread { return part }

    part.with_points(try scoring.Points.of(doubted))
  })
}

fn misreads_outage(
  part: Finding,
  whole: Finding,
  outage: Outage?,
  file: [u8],
  length: Size,
) -> Bool {
  some(seen) = outage else return false
  if not part.place.is_part_of(whole.place, length) { return false }

  position = seen.position + whole.place.distance_to(part.place, length)
  raw = fields.decode(file, [position], part.place.format)[0]
  not columns.is_nonfinite_or_customary(raw, part.place.format.encoding)
    and (seen.is_nonfinite_or_customary or part.meaning().is_in_range(raw))
}

// Returns whether the part usually spikes just where the whole's next byte above it does. `reach`
// is the part's, and `blips` has a list for each phase.
fn misreads_spikes(
  part: Finding,
  reach: F64,
  whole: Finding,
  file: [u8],
  blips: [List<Size>],
  length: Size,
) -> Bool {
  if part.quantity.is_clock() or whole.place.bytes_above(part.place, length) == 0 { return false }

  format = whole.place.format
  shift = whole.place.distance_to(part.place, length)
  above = if format.order is :big { shift - 1 } else { shift + part.place.format.width() }
  spiked = blips[(whole.place.phase + above) % length]
    .filter_map(at => Size.of(at - above))
    .filter(at => at >= length and at + format.width() <= file.size)

  wide = fields.decode(file, spiked, format)
  pairs = spiked.flat_map(at => [Size(at + shift - length), Size(at + shift)])
  narrow = fields.decode(file, pairs, part.place.format)
  var balance = 0
  for index, raw in wide {
    (before, here) = (narrow[2 * index], narrow[2 * index + 1])
    (from, to) = (part.conversion.apply(before), part.conversion.apply(here))

    // A marker, or a value that neither of them would export, is no evidence.
    is_reading = part.quantity.allows(to) or whole.quantity.allows(whole.conversion.apply(raw))
    is_marker = columns.is_nonfinite_or_customary(raw, format.encoding)
      or columns.is_nonfinite_or_customary(before, part.place.format.encoding)
    if is_marker or not is_reading { continue }

    balance += if part.quantity.step(from, to).abs() > reach { 1 } else { -1 }
  }

  balance > 0
}
