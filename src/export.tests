import ./conversions { Exponent }
import ./fields { Format }
import ./made_up
import ./periods { Period }
import ./quantities { Quantity }

// A field of 32 bits, after `gap` unknown bytes.
data Sensor { gap: Few, is_big: Bool, exponent: Exponent, first: i16 }

type Few = Size where it <= 3
type Sensors = List<Sensor> where 1 <= it.size <= 4

// The comma and the quotes mustn't shift any cell.
fn name(index: Int) -> Text { "\"t\", {index}" }

// It rises steadily, and is odd, in the millions and far from any customary marker.
fn stored(sensor: Sensor, row: Int) -> Int { 5_000_001 + 100 * Int(sensor.first) + 2 * row }

fn layout_of(sensors: [Sensor], header: Size, records: Size) -> Layout {
  var placed = List<Field>(), length = 0
  for index, sensor in sensors {
    quantity = Quantity { name: name(index), role: :measurement, low: -1e12, high: 1e12 }
    format = Format { encoding: :int32, order: if sensor.is_big { :big } else { :little } }
    finding = made_up.finding(quantity, format, :scaled(sensor.exponent))
    placed.push(Field { offset: length + sensor.gap, finding })
    length += sensor.gap + 4
  }

  Layout {
    division: layouts.divide(header + records * length, header, length, records),
    fields: placed,
    points: 100,
    period: Period { length, recurrence: 0.5, background: 0.0 },
    repeats_from: header,
    shortest_header: header,
    longest_header: header,
  }
}

fn file_of(sensors: [Sensor], header: Size, records: Size) -> List<u8> {
  var file = made_up.text_header(header)
  for row in 0..records {
    for sensor in sensors {
      file.append(List.filled(sensor.gap, u8(0xa0 + row)))
      packing = made_up.Packing.little(4).big_if(sensor.is_big)
      file.append(made_up.pack(packing, F64(stored(sensor, row))))
    }
  }

  file
}

fn table_of(file: [u8], layout: Layout, style: Style) -> List<List<Text>> {
  var table = List<u8>()
  write(file, layout, layout.read(file), style, piece => table.extend(piece))
  csv.rows(table.utf8_lossy(), ',')
}

test "a table reads back as its records' own bytes, at the scales that its headings state" (
  sensors: Sensors,
  header: Few,
  records: Few,
) {
  lines = table_of(file_of(sensors, header, records), layout_of(sensors, header, records), :full)
  expect lines.size == 1 + records

  gaps = sensors.map(sensor => sensor.gap).filter(gap => gap > 0)
  for row, line in lines[1..] {
    expect line.size == lines[0].size and line[0] == "{row + 1}"
    expect line[1 + sensors.size..] == gaps.map(gap => "0x" + "a{row}".repeat(gap)) + [""]
    for index, sensor in sensors {
      factor = lines[0][1 + index].trim_prefix("{name(index)} (assumed x ").trim_suffix(")")
      expect factor.to_float() == F64.from_decimal(1, sensor.exponent)
      expect line[1 + index].to_float() == F64.from_decimal(stored(sensor, row), sensor.exponent)
    }
  }
}

test "a plain table is the full one, with its assumed scales moved to the first notes" (
  sensors: Sensors,
  header: Few,
  records: Few,
) {
  (file, layout) = (file_of(sensors, header, records), layout_of(sensors, header, records))
  var expected = table_of(file, layout, :full)
  last = expected[0].size - 1
  if records > 0 {
    expected[1][last] = expected[0][1..1 + sensors.size].join("; ")
  }

  for index in 0..sensors.size { expected[0][1 + index] = name(index) }
  for edit heading in expected[0][1 + sensors.size..last] {
    heading = heading.replace(" ", "_").replace("-", "_")
  }

  expect table_of(file, layout, :plain) == expected
}
