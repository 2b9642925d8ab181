// What the user already knows of the layout. The search is only for the rest.
import ./columns { Column }
import ./conversions { Conversion }
import ./epochs { Epoch }
import ./fields { Format }
import ./filler
import ./findings { Finding }
import ./layouts { Division, Layout }
import ./meanings { Meaning }
import ./periods { Period, RecordLength, Span }
import ./places { Place }
import ./quantities { Quantity }
import ./samples
import ./scales { Scale }
import ./scoring
import ./spikes

// A field that's to be read just as it's given. `byte` counts from the start of a record.
pub data Pin { quantity: Quantity, byte: Size, format: Format, conversion: Conversion }

pub data Known {
  length: RecordLength? = none,
  header: Size? = none,
  trailer: Size? = none,
  pins: List<Pin> = [],
} where pins.all(pin => pin.byte < (length else 0))

// What the user has settled, by giving a header and any pins.
pub data Given { division: Division, pinned: List<Finding> }

// Returns whether a field that's searched for may lie here.
pub fn Given.has_room_at(self, place: Place) -> Bool {
  @division.offset_of(place) + place.format.width() <= @division.length
    and not @pinned.any(field => field.place.overlaps(place, @division.length))
}

pub table Mistake  | message: Str {
  no_header        | "it needs --header"
  no_parts         | "write it as NAME=BYTE,FORMAT,SCALE[,OFFSET]"
  unknown_name     | "no --clock, --measure or --direction gives that name a range"
  bad_byte         | "the byte has to be a whole number, counted from 0"
  bad_format       | "the format has to be int8, uint8, or one such as int16le, uint24be or float32le"
  wide_measurement | "int64 is only for clocks"
  bad_scale        | "the scale and any offset have to be plain decimals of up to 12 places, and the scale can't be 0"
  bad_epoch        | "a clock with a range of dates takes UNIT,DATE, as in hours,2019-01-01, or else matlab"
  pinned_twice     | "that name is pinned already"
  past_the_end     | "it passes the end of the record"
  shared_byte      | "it shares a byte with another pin"
}

// Adds a pin such as "pressure=6,uint16le,0.1,900", for one of the wanted quantities.
pub fn Known.pin(edit self, text: Str, wanted: [Quantity]) {
  (some(_), some(length)) = (@header, @length) else fail Mistake.no_header
  pin = parse_pin(text, wanted)
  if @is_pinned(pin.quantity) { fail Mistake.pinned_twice }
  if pin.end() > length { fail Mistake.past_the_end }
  if @pins.any(other => other.byte < pin.end() and pin.byte < other.end()) {
    fail Mistake.shared_byte
  }

  @pins.push(pin)
}

pub fn Known.is_pinned(self, quantity: Quantity) -> Bool {
  @pins.any(pin => pin.quantity.name == quantity.name)
}

pub fn Pin.end(self) -> Int { @byte + @format.width() }

pub fn Pin.place(self, division: Division) -> Place {
  Place { phase: (division.header + @byte) % division.length, format: @format }
}

pub fn Pin.meaning(self) -> Meaning { meanings.of(@quantity, @format.encoding, @conversion) }

// Returns a cell for each record.
pub fn Pin.read(self, file: [u8], division: Division) -> Column {
  positions = @place(division).positions(division.span(), division.length)
  Column(fields.decode(file, positions, @format), @meaning())
}

// Returns the pin as a field, however badly it fits. `span` is the stretch that's searched.
pub fn Pin.judge(self, file: [u8], period: Period, span: Span, division: Division) -> Finding {
  claim if succeeds { @is_read_by(result) and result.place == @place(division) }

  meaning = @meaning()
  place = @place(division)
  var fit = scoring.judge_pinned(spikes.sift(@read(file, division)))

  // Whatever would be conclusive if it were found is so when it's pinned, or a recipe mightn't fit.
  if period.is_peak and not fit.is_conclusive() {
    raws = fields.decode(file, samples.in_runs(place, span, division.length), @format)
    if scoring.is_mostly_in_range(raws, meaning)
        and scoring.judge(spikes.sift(Column(raws, meaning))) is some(found)
        and found.is_conclusive() {
      fit = found
    }
  }

  Finding { quantity: meaning.quantity, place, conversion: @conversion, fit }
}

fn parse_pin(text: Str, wanted: [Quantity]) -> Pin {
  (name, some(after_name)) = text.cut('=') else fail Mistake.no_parts
  (digits, some(after_byte)) = after_name.cut(',') else fail Mistake.no_parts
  (word, some(rest)) = after_byte.cut(',') else fail Mistake.no_parts

  quantity = wanted.first_where(each => each.name == name.trim()) else fail Mistake.unknown_name
  number = digits.parse_digits(10) else fail Mistake.bad_byte
  byte = Size.of(number) else fail Mistake.past_the_end
  format =
    fields.all_formats().first_where(each => each.word() == word) else fail Mistake.bad_format
  if format.encoding is :int64 and quantity.role is :measurement { fail Mistake.wide_measurement }

  conversion: Conversion = if quantity.role is :calendar {
    :given_epoch(Epoch.parse(rest) else fail Mistake.bad_epoch)
  } else {
    (factor, offset) = rest.cut(',')
    :given_scale(Scale.parse(factor, offset) else fail Mistake.bad_scale)
  }

  Pin { quantity, byte, format, conversion }
}

// Returns the records after a given header, unless there's no such header or they're too few.
pub fn Known.divide(self, file: [u8]) -> Division? {
  claim if result is some(division) { @divides_into(file, division) }

  // A file isn't turned down if it has a sixteenth record, or a later one, that isn't blank.
  claim if (@header, @length) is (some(first), some(size)) {
    every row in 15..(file.size - (@trailer else 0) - first) / size {
      if has_data(file, first + row * size, size) { result is not none }
    }
  }

  (some(header), some(length)) = (@header, @length) else return none
  var records = (file.size - (@trailer else 0) - header) / length
  while records >= periods.min_records {
    start = header + (records - 1) * length
    if not filler.is_all_zeros_or_all_ones(file[start..start + length]) {
      return layouts.divide(file.size, header, length, records)
    }

    records -= 1
  }

  none
}

// Records begin at the given header, and every whole one before the given trailer is a row, but for
// blank ones at the end.
pub spec fn Known.divides_into(self, file: [u8], division: Division) -> Bool {
  (some(header), some(length)) = (@header, @length) else return false
  whole = (file.size - (@trailer else 0) - header) / length
  division.header == header
    and division.length == length
    and 16 <= division.records <= whole
    and header + division.records * length + division.trailer == file.size
    and has_data(file, header + (division.records - 1) * length, length)
    and every row in division.records..whole { not has_data(file, header + row * length, length) }
}

// Whether the layout has the length, the records and every pin that the user gave, as they're
// given.
pub spec fn Known.is_kept_in(self, file: [u8], layout: Layout) -> Bool {
  length = @length else return true
  layout.division.length == length
    and if @header is not none {
      @divides_into(file, layout.division) and every pin in @pins {
        any field in layout.fields { field.offset == pin.byte and pin.is_read_by(field.finding) }
      }
    }
}

pub spec fn Pin.is_read_by(self, field: Finding) -> Bool {
  field.quantity.name == @quantity.name
    and field.place.format == @format
    and identical(field.conversion, @conversion)
}

spec fn has_data(file: [u8], start: Int, length: Int) -> Bool {
  0 <= start <= start + length <= file.size
    and (any byte in file[start..start + length] { byte != 0 })
    and (any byte in file[start..start + length] { byte != 255 })
}
