import ./fields { Encoding }
import ./made_up { Channel }

const count = 300

// Judges a field in records that hold these channels between two random bytes.
fn shape_at(
  channels: [Channel],
  offset: Size,
  encoding: Encoding,
  order: Order = :little,
) -> Shape {
  file = made_up.records([made_up.random_byte(count)] + channels + [made_up.random_byte(count, 2)])
  length = file.size / count
  positions = List.filled_by(count - 1, row => Size(row * length + 1 + offset))
  shape(file, positions, length, Format { encoding, order })
}

fn swinging(packing: made_up.Packing, swing: F64 = 900.0) -> Channel {
  Channel { packing, values: made_up.drifting(count, 500.0, swing) }
}

test "a true field is whole, whether its steps are small or large" {
  swing = each(20.0, 900.0, 6000.0, 25_000.0)
  expect shape_at([swinging(:little(2), swing)], 0, :int16) is :whole
  expect shape_at([swinging(:big(4), swing)], 0, :int32, :big) is :whole
}

test "either byte of a 16-bit field is a fragment" {
  expect shape_at([swinging(each(:little(2), :big(2)))], each(0, 1), :uint8) is :fragment
}

test "the middle of a clock is a fragment" {
  clock = Channel { packing: :little(4), values: made_up.ticking(count) }
  expect shape_at([clock], 1, :uint16) is :fragment
}

test "a random or a constant byte below a field is glued on" {
  constant = Channel { packing: :little(1), values: List.filled(count, 7.0) }
  slow = Channel { packing: :little(1), values: made_up.drifting(count, 100.0, 6.0) }
  expect shape_at([each(made_up.random_byte(count, 3), constant), slow], 0, :uint16) is :glued
}

test "halves of two neighboring fields are glued" {
  first = Channel { packing: :big(2), values: made_up.drifting(count, 1400.0, 400.0, seed: 5) }
  second = Channel { packing: :big(2), values: first.values.reversed() }
  expect shape_at([first, second], 1, :int16, :little) is :glued
}

test "two sensors that agree are both whole" {
  expect shape_at([swinging(:little(2)), swinging(:little(2))], each(0, 2), :int16) is :whole
}

test "the middle of a signed number is a fragment, since its sign carries on above it" {
  expect shape_at([swinging(:little(4), 25_000.0)], 1, :int16) is :fragment
}

test "a clock is whole, though its low byte only creeps" {
  file = made_up.records([Channel { packing: :big(4), values: made_up.ticking(60, step: 1800) }])
  positions = List.filled_by(59, row => Size(4 * row))
  expect shape(file, positions, 4, Format { encoding: :uint32, order: :big }) is :whole
}

test "noise that's faintly like a carry by chance doesn't make a slow field a fragment" {
  values = List.filled_by(100, row => -134.5 + 15.0 * (F64(row) / 32.0).cos())
  file = made_up.records([
    made_up.random_byte(100, 10),
    Channel { packing: :big(2), values },
    made_up.random_byte(100, 11),
  ])

  positions = List.filled_by(99, row => Size(4 * row + 1))
  expect shape(file, positions, 4, Format { encoding: :int16, order: :big }) is :whole
}
