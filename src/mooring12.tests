// Makes up files from one logger, and the tables that they should give. Each file has a header of
// 32 bytes, and a clock that ticks once a second unless a test changes it.
import time
import ./made_up { Channel, Packing }
import ./series

// 2019-03-01T09:48:48Z, in seconds since 1970.
pub const start_time = 1_551_433_728

// The clock's heading in a table.
pub const found_time = `"time (assumed seconds since 1970-01-01, UTC)"`
pub const given_time = `"time (given seconds since 1970-01-01, UTC)"`

pub fn header() -> List<u8> { copy "MOORING 12 SN 4471".pad_end(32).bytes }

pub fn channel(values: [Int], packing: Packing = :little(2)) -> Channel {
  Channel { packing, values: values.map(value => F64(value)) }
}

// A file whose records have the clock, and then these channels.
pub fn file_of(channels: [Channel], is_big: Bool = false) -> List<u8> {
  times = made_up.ticking(channels[0].values.size, start_time, 1)
  header() + made_up.records([Channel { packing: :little(4), values: times }] + channels, is_big)
}

// The table of such a file. `headings` begin with the clock's, and `cells` gives what follows the
// time in each row.
pub fn table_of(headings: Str, count: Size, cells: fn(Size) -> Text) -> Text {
  any_table(headings, count, row => "{time_text(start_time + row)},{cells(row)}")
}

// `headings` are those between the record's number and the notes. `cells` gives the notes too.
pub fn any_table(headings: Str, count: Size, cells: fn(Size) -> Text) -> Text {
  var text = "record,{headings},notes\n"
  for row in 0..count { text.add("{row + 1},{cells(row)}\n") }
  text
}

pub fn time_text(seconds: Int) -> Text {
  time.format(Moment.from_seconds(seconds)).replace(".000Z", "Z")
}

pub fn decimal(stored: Int, places: Int) -> Text {
  "{stored / 10.pow(places)}.{(stored % 10.pow(places)).zero_pad(places)}"
}

// The logger's usual record. `note` is the one that its row should have.
pub data Record { time: Int, temperature: Int, pressure: Int, status: u8? = none, note: Text = "" }

pub fn records() -> List<Record> {
  List.filled_by(100, row => Record {
    time: start_time + row,
    temperature: series.temperatures[row],
    pressure: series.pressures[row],
  })
}

pub fn file(rows: [Record] = records(), is_big: Bool = false) -> List<u8> {
  var channels: List<Channel> = [channel(rows.map(row => row.time), :little(4))]
  if rows[0].status is not none {
    channels.push(
      channel(rows.filter_map(row => row.status).map(status => Int(status)), :little(1))
    )
  }

  channels.push(channel(rows.map(row => row.temperature)))
  channels.push(channel(rows.map(row => row.pressure)))
  header() + made_up.records(channels, is_big)
}

// The cell that a record's note is about is empty.
pub fn table(rows: [Record]) -> Text {
  unknown = if rows[0].status is none { "" } else { ",unknown 4" }
  headings = "{found_time},temperature (assumed x 0.001),pressure (assumed x 0.1){unknown}"
  any_table(headings, rows.size, index => {
    row = rows[index]
    when = if row.note.starts_with("time") { "" } else { time_text(row.time) }
    degrees = if row.note.starts_with("temperature") { "" } else { decimal(row.temperature, 3) }
    status = row.status.map(byte => ",0x{Int(byte).hex(2)}") else ""
    "{when},{degrees},{decimal(row.pressure, 1)}{status},{row.note}"
  })
}
