fn first(file: [u8], encoding: Encoding, order: Order) -> F64 {
  decode(file, [0], Format { encoding, order })[0]
}

test "each encoding is read in each byte order" {
  file: List<u8> = [0xc1, 0x70, 0, 0, 0, 0, 0, 0]
  expect first(file, :int8, :little) == -63.0
  expect first(file, :uint8, :little) == 193.0
  expect first(file, :int16, :little) == 28_865.0
  expect first(file, :int16, :big) == -16_016.0
  expect first(file, :uint16, :big) == 49_520.0
  expect first(file, :int24, :big) == -4_100_096.0
  expect first(file, :int24, :little) == 28_865.0
  expect first(file, :uint24, :big) == 12_677_120.0
  expect first(file, :int32, :big) == -1_049_624_576.0
  expect first(file, :uint32, :big) == 3_245_342_720.0
  expect first(file, :int64, :little) == 28_865.0
  expect first(file, :float32, :big) == -15.0
  expect first(file, :float64, :big) == -16_777_216.0
}

test "NaN and infinity come back from Python" {
  expect first([0x7f, 0xc0, 0, 0], :float32, :big).is_nan()
  expect first([0x7f, 0x80, 0, 0], :float32, :big) == F64.infinity()
}

test "values keep their order across several calls" {
  positions = List.filled_by(max_values_per_call + 5, index => Size(index % 3))
  values = decode([10, 11, 12], positions, Format { encoding: :uint8, order: :little })
  expect values == positions.map(at => F64(10 + at))
  expect Struct.unpack.calls.size == 2
}

test "too few or too many values are refused" {
  count = each(0, 2)
  Struct.unpack.answer_next(:ok(List.filled(count, 1.0)))
  expect first([1], :int8, :little) fails DecodeError.wrong_count(1, count)
}

test "a call that gets no answer fails" {
  Struct.unpack.answer_next(each(:timed_out, :malformed))
  expect first([1], :int8, :little) fails DecodeError.no_answer
}

test "Python reads any bytes as the proofs assume" (words: List<u64>, format: Format) {
  file = (words + [0x7fc0_0000_ff80_0000, 0x8000_0000_0000_0001]).flat_map(
    word => copy word.be_bytes()[..]
  )
  positions = List.filled_by(file.size - format.width() + 1, at => Size(at))
  values = decode(file, positions, format)
  expect values.size == positions.size
  claim every at, value in values { holds_number(file, at, format, value) }
}
