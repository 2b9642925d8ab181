// Writes a layout as the options that pin it, for other files from the same logger.
import ./fields { Format }
import ./findings { Finding }
import ./layouts { Field, Layout }
import ./pins { Known }
import ./places { Place }
import ./search

// `trailer` is the one that the user gave. One that was found may not be in the other files.
pub fn options(layout: Layout, trailer: Size?) -> Text {
  var line = "--header {layout.division.header} --length {layout.division.length}"
  if trailer is some(size) { line.add(" --trailer {size}") }
  for field in layout.fields { line.add(" {pin_option(field)}") }
  line
}

fn pin_option(field: Field) -> Text {
  name = field.finding.quantity.name
  if name.bytes.all(byte => byte is 'a'..='z' | 'A'..='Z' | '0'..='9' | '_') {
    return "--pin {pin_text(field)}"
  }

  // A value that starts with a dash would be taken for another option, unless it's joined on.
  "--pin{if name.starts_with("-") { "=" } else { " " }}{single_quoted(pin_text(field))}"
}

fn pin_text(field: Field) -> Text {
  found = field.finding
  "{found.quantity.name}={field.offset},{found.place.format.word()},{found.conversion.words()}"
}

fn single_quoted(word: Str) -> Text { "'{word.replace("'", `'\''`)}'" }

// The search may end the records elsewhere than a given header does, or settle for fewer than 16.
// So this tries the recipe on the layout's own file, and says if it doesn't read the same records.
pub fn records_warning(file: [u8], layout: Layout, trailer: Size?) -> Text? {
  division = layout.division
  wanted = layout.fields.map(field => field.finding.quantity)
  var known = Known { length: division.length, header: division.header, trailer }
  for field in layout.fields {
    known.pin(pin_text(field), wanted) catch _ { panic("a layout's fields can be pinned") }
  }

  records = search.rank(file, wanted, known).first()?.given?.division.records
    else return "With this recipe, nothing fits this file."
  if records == division.records { return none }

  advice = if records > division.records {
    "Add --trailer {division.trailer} to leave out the rest."
  } else {
    "The rest are blank."
  }

  "The recipe reads {records} records from this file, and the layout {division.records}. {advice}"
}

// One file can't show that a number's high bytes are part of it, if they never change. So this
// returns a line for each measurement that was found, and that another file may need more bytes
// for.
pub fn width_warnings(file: [u8], layout: Layout) -> List<Text> {
  layout.fields.filter_map(field => {
    found = field.finding
    if found.conversion.is_given() or found.quantity.is_clock() { return none }
    if holds_range(found) { return none }

    alike = widenings(field, layout).filter(wide => stores_same_numbers(file, layout, field, wide))
    if alike.is_empty() { return none }

    names = alike.map(wide => "{wide.format.word()} at byte {wide.byte}")
    "{found.quantity.name} may be wider than {found.place.format.word()}, which can't hold all of its"
      + " range. This file gives the same readings as {names.join(" or ")}."
  })
}

fn holds_range(found: Finding) -> Bool {
  encoding = found.place.format.encoding
  if encoding.kind is :float { return true }

  lowest = if encoding.kind is :signed { -encoding.count_values() / 2.0 } else { 0.0 }
  highest = lowest + encoding.count_values() - 1.0
  found.conversion.apply(lowest) <= found.quantity.low
    and found.quantity.high <= found.conversion.apply(highest)
}

// An integer that has a field as its low bytes. Unless the header was given, it may pass either end
// of the record.
data Widening { byte: Int, format: Format }

fn widenings(field: Field, layout: Layout) -> List<Widening> {
  (narrow, length) = (field.finding.place.format, layout.division.length)
  pinned = layout.fields.filter(each => each.finding.conversion.is_given())
  fields.all_formats().filter_map(format => {
    extra = format.width() - narrow.width()
    if extra <= 0 or format.encoding is :int64 | :float32 | :float64 { return none }
    if narrow.width() > 1 and format.order != narrow.order { return none }

    byte = if format.order is :big { field.offset - extra } else { Int(field.offset) }
    if layout.is_header_given and not (0 <= byte <= length - format.width()) { return none }

    place = Place { phase: (layout.division.header + byte).floor_mod(length), format }
    if pinned.any(each => each.finding.place.overlaps(place, length)) { return none }
    Widening { byte, format }
  })
}

// Returns whether the two store the same number in each record where either has a reading.
fn stores_same_numbers(file: [u8], layout: Layout, field: Field, wide: Widening) -> Bool {
  starts = List
    .filled_by(layout.division.records, row => layout.record_start(row))
    .filter(start => 0 <= start + wide.byte <= file.size - wide.format.width())
  found = field.finding
  widened = Finding { ..found, place: Place { ..found.place, format: wide.format } }
  a = found.read(file, starts.map(start => Size(start + field.offset)))
  b = widened.read(file, starts.map(start => Size(start + wide.byte)))
  for row, raw in a.raws {
    if raw != b.raws[row] and (a.cells[row] is :reading(_) or b.cells[row] is :reading(_)) {
      return false
    }
  }

  true
}
