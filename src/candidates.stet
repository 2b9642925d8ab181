// A field that the search has found plausible.
import ./columns { Column }
import ./conversions { Conversion }
import ./fields
import ./meanings { Meaning }
import ./places { Place }
import ./quantities { Quantity }
import ./scoring { Fit }

pub data Candidate {
  quantity: Quantity,
  place: Place,
  conversion: Conversion,
  fit: Fit,
  reach: F64,                           // a bigger step than this is a jump
  other_conversions: List<Conversion>,  // these are plausible too
  extent: F64 = 0.0,                    // from its lowest reading to its highest
  outage: Outage? = none,               // the longest run that isn't readings, or a lone marker
  north_crossings: List<Size> = [],     // where a direction is, just before it passes north
  twins: List<Place> = [],              // these give the very same readings
  has_spikes: Bool = false,
  credit: Int = 0,  // points that it's given as the whole of a chosen piece
}

pub fn Candidate.meaning(self) -> Meaning {
  Meaning { encoding: @place.format.encoding, conversion: @conversion, quantity: @quantity }
}

pub fn Candidate.read(self, file: [u8], positions: [Size]) -> Column {
  claim if succeeds {
    result.raws.size == positions.size and result.is_read_as(@conversion, @quantity)
  }

  claim if succeeds and fields.struct_is_right() {
    every row, at in positions {
      fields.holds_number(file, at, @place.format, result.raws[row])
    }
  }

  Column(fields.decode(file, positions, @place.format), @meaning())
}

// `position` is that of the field in one of the outage's records.
pub data Outage { position: Size, is_nonfinite_or_customary: Bool }

pub fn find_outage(column: Column, positions: [Size]) -> Outage? {
  row = try (column.longest_outage() else column.cells.find(:missing))
  Outage {
    position: positions[row],
    is_nonfinite_or_customary: columns.is_nonfinite_or_customary(
      column.raws[row],
      column.meaning.encoding,
    ),
  }
}
