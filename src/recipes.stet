// Writes a layout as the options that pin it, for other files from the same logger.
import ./layouts { Field, Layout }
import ./pins { Known }
import ./search

// `trailer` is the one that the user gave. One that was found may not be in the other files.
pub fn options(layout: Layout, trailer: Size?) -> Text {
  var line = "--header {layout.division.header} --length {layout.division.length}"
  if trailer is some(size) { line.add(" --trailer {size}") }
  for field in layout.fields { line.add(" {pin_option(field)}") }
  line
}

fn pin_option(field: Field) -> Text {
  name = field.candidate.quantity.name
  if name.bytes.all(byte => byte is 'a'..='z' | 'A'..='Z' | '0'..='9' | '_') {
    return "--pin {pin_text(field)}"
  }

  // A value that starts with a dash would be taken for another option, unless it's joined on.
  "--pin{if name.starts_with("-") { "=" } else { " " }}{single_quoted(pin_text(field))}"
}

fn pin_text(field: Field) -> Text {
  found = field.candidate
  "{found.quantity.name}={field.offset},{found.place.format.word()},{found.conversion.words()}"
}

fn single_quoted(word: Str) -> Text { "'{word.replace("'", `'\''`)}'" }

// The search may end the records elsewhere than a given header does, or settle for fewer than 16.
// So this tries the recipe on the layout's own file, and says if it doesn't read the same records.
pub fn warning(file: [u8], layout: Layout, trailer: Size?) -> Text? {
  division = layout.division
  wanted = layout.fields.map(field => field.candidate.quantity)
  var known = Known { length: division.length, header: division.header, trailer }
  for field in layout.fields {
    known.pin(pin_text(field), wanted) catch _ { panic("a layout's fields can be pinned") }
  }

  records = search.rank(file, wanted, known).first()?.division?.records
    else return "With this recipe, nothing fits this file."
  if records == division.records { return none }

  advice = if records > division.records {
    "Add --trailer {division.trailer} to leave out the rest."
  } else {
    "The rest are blank."
  }

  "The recipe reads {records} records from this file, and the layout {division.records}. {advice}"
}
