// A field that the search has found plausible, with what it noted for comparing it with others.
import ./columns { Column }
import ./findings { Finding }
import ./scoring { Fit, Points }

pub data Candidate {
  finding: Finding,
  reach: F64,                   // a bigger step than this is a jump
  extent: F64,                  // from its lowest reading to its highest
  outage: Outage?,              // the longest run that isn't readings, or a lone marker
  north_crossings: List<Size>,  // where a direction is, just before it passes north
  has_spikes: Bool,
}

pub fn Candidate.points(self) -> Points { @finding.fit.points }

pub fn Candidate.with_points(self, points: Points) -> Candidate {
  Candidate { ..self, finding: Finding { ..@finding, fit: Fit { ..@finding.fit, points } } }
}

// `position` is that of the field in one of the outage's records.
pub data Outage { position: Size, is_nonfinite_or_customary: Bool }

pub fn find_outage(column: Column, positions: [Size]) -> Outage? {
  row = try (column.longest_outage() else column.cells.find(:missing))
  Outage {
    position: positions[row],
    is_nonfinite_or_customary: columns.is_nonfinite_or_customary(
      column.raws[row],
      column.meaning.encoding,
    ),
  }
}
