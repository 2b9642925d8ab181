import ./made_up

// Returns the count of records of two bytes, and the trailer's size, in 16 records and this tail.
fn divided(tail: [u8], header: Size, trailer: Size?) -> (Size, Size)? {
  division = try Known { length: 2, header, trailer }.divide(List.filled(32, u8(7)) + tail)
  (division.records, division.trailer)
}

test divided {
  [], 0, none                        => (16, 0)
  [9], 0, none                       => (16, 1)
  [9], 1, none                       => (16, 0)
  [0, 0, 255, 255, 0, 0, 9], 0, none => (16, 7)
  [0, 0, 0, 255, 255, 255], 0, none  => (18, 2)
  [32, 32], 0, none                  => (17, 0)
  [0, 0, 9, 9, 9], 0, 3              => (16, 5)
  [0, 0], 2, none                    => none
  [], 0, 1                           => none
  [], 1000, 1000                     => none
}

// Describes the last of these pins, in records of 12 bytes.
fn pinned(texts: [Str]) -> Text {
  wanted = made_up.mooring_quantities() + [quantities.parse_clock("up time=0..1e7")]
  var known = Known { length: 12, header: 0 }
  for text in texts { known.pin(text, wanted) }
  pin = known.pins[texts.size - 1]
  "{pin.quantity.name}@{pin.byte} {pin.format.title()} {pin.conversion.title()}"
}

test pinned {
  ["pressure=10,uint16le,0.1,900"]                  => "pressure@10 uint16 little-endian given x 0.1 + 900"
  ["pressure=0,int8,1", "temperature=1,int24be,-2"] => "temperature@1 int24 big-endian given x -2"
  ["up time=0,int64be,0.001"]                       => "up time@0 int64 big-endian given x 0.001"
  ["time=4,float64le,matlab"]                       => "time@4 float64 little-endian given MATLAB serial days, UTC"
  ["time=0,uint8,days,2019-01-01"]                  => "time@0 uint8 given days since 2019-01-01, UTC"
}

test "a pin that can't be used as it's given is refused" {
  expect pinned([each("pressure", "pressure=0", "pressure=0,int8")]) fails :no_parts
  expect pinned(["depth=0,int8,1"]) fails :unknown_name
  expect pinned(["pressure={each("-1", "1.0", "")},int8,1"]) fails :bad_byte
  expect pinned(["pressure=0,int16,1"]) fails :bad_format
  expect pinned(["pressure=0,int8le,1"]) fails :bad_format
  expect pinned(["time=0,uint64le,matlab"]) fails :bad_format
  expect pinned(["pressure=0,int64le,1"]) fails :wide_measurement
  expect pinned(["pressure=0,int8,{each("0", "1,", "1,2,3")}"]) fails :bad_scale
  expect pinned(["up time=0,int32le,seconds,1970-01-01"]) fails :bad_scale
  expect pinned(["time=0,int32le,1"]) fails :bad_epoch
  expect pinned(["pressure=0,int8,1", "pressure=1,int8,1"]) fails :pinned_twice
  expect pinned(["pressure=10,int24le,1"]) fails :past_the_end
  expect pinned(["pressure=2,int32le,1", "temperature=5,int8,1"]) fails :shared_byte
  expect pinned(["pressure=3,int8,1", "temperature=2,int32le,1"]) fails :shared_byte
}
