// What's shown of a field, whether it was found or pinned.
import ./columns { Column }
import ./conversions { Conversion }
import ./fields
import ./meanings { Meaning }
import ./places { Place }
import ./quantities { Quantity }
import ./scoring { Fit }

pub data Finding {
  quantity: Quantity,
  place: Place,
  conversion: Conversion,
  fit: Fit,
  other_conversions: List<Conversion> = [],  // these are plausible too
  twins: List<Place> = [],  // these give the very same readings
  credit: Int = 0,  // points that it's given as the whole of a chosen piece
}

pub fn Finding.meaning(self) -> Meaning {
  Meaning { encoding: @place.format.encoding, conversion: @conversion, quantity: @quantity }
}

pub fn Finding.read(self, file: [u8], positions: [Size]) -> Column {
  claim if succeeds {
    result.raws.size == positions.size and result.is_read_as(@conversion, @quantity)
  }

  claim if succeeds and fields.struct_is_right() {
    every row, at in positions {
      fields.holds_number(file, at, @place.format, result.raws[row])
    }
  }

  Column(fields.decode(file, positions, @place.format), @meaning())
}
