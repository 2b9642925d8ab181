// Tests for bytes that only fill space. They differ in how much they take for filler, since real
// values can look like it too.

pub fn is_one_repeated_byte(bytes: [u8]) -> Bool { bytes.all(byte => byte == bytes[0]) }

pub fn is_all_ones(bytes: [u8]) -> Bool { bytes.all(byte => byte == 0xff) }

pub fn is_all_zeros_or_all_ones(bytes: [u8]) -> Bool {
  bytes.all(byte => byte == 0x00) or is_all_ones(bytes)
}

// Returns whether every byte is the same as the one beside them, if the file has one there.
pub fn repeats_neighbor(bytes: [u8], neighbor: u8?) -> Bool { bytes.all(byte => byte == neighbor) }

// Returns whether the field from `start` to `end` is all zeros or spaces, or is part of a longer
// run of another byte.
pub fn pads_field(file: [u8], start: Size, end: Size) -> Bool {
  if not is_one_repeated_byte(file[start..end]) { return false }

  fill = file[start]
  if fill is 0 | ' ' { return true }

  // Any other byte could be a real value or a marker, unless it runs on past the field.
  runs_on = file.get(start - 1) == fill or file.get(end) == fill
  runs_on and (end - start > 1 or fill == 255)
}

test pads_field {
  [7, 0, 0, 9], 1, 3  => true
  [7, 32, 9], 1, 2    => true
  [7, 5, 5, 9], 1, 3  => false
  [7, 5, 5, 5], 1, 3  => true
  [5, 5, 9], 1, 2     => false
  [255, 255, 9], 1, 2 => true
  [0, 0, 1, 1], 1, 3  => false
}
