import ./made_up { Channel }

fn lengths(file: [u8]) -> List<Int> { likely_periods(file).map(period => Int(period.length)) }

test "the record length is the shortest peak" {
  expect lengths(made_up.text_header(37) + made_up.mooring(200)).first() == 10
}

test "a clock whose low byte comes round doesn't hide the record length" {
  hourly = Channel { packing: :big(4), values: made_up.ticking(400, step: 3600) }
  expect lengths(made_up.records([hourly, made_up.random_byte(400)])).has(5)
}

test "noise has no record length" (seed: Int, size: u8) {
  expect lengths(made_up.noise(Int(size) * 8, seed)).is_empty()
}

test "padding has no record length" {
  expect lengths(List.filled(each(0, 1, 32, 2000), each(u8(0), u8(255)))).is_empty()
}

test "the repeating span leaves out a header and blank memory" {
  header = each(
    made_up.text_header(503),
    made_up.noise(503),
    List.filled(503, u8(0)),
    copy "0123456789".repeat(51).bytes[..503],
  )
  span = repeating_span(header + made_up.mooring(60) + List.filled(9000, u8(255)), 10)
  expect (span.start - 503).abs() <= 20 and (span.end - 1103).abs() <= 20
}

test "a header with a stronger pattern of its own doesn't hide the record length" {
  expect lengths(copy "SN 418;".repeat(100).bytes + made_up.mooring(100)).has(10)
}

expect lengths(made_up.noise(176, seed: 18)).is_empty()

test "sixteen records are enough" { expect lengths(made_up.mooring(16)) == [10] }

type Lines = Size where 14 <= it <= 18

test "a table in text has no record length, unless it has few lines or a byte that isn't text" (
  lines: Lines,
  has_returns: Bool,
) {
  var file = List<u8>()
  for row in 0..40 {
    file.extend("2019-03-01\t{1000 + 7 * row} ~{if has_returns { "\r" } else { "" }}")
    file.push(if row < lines { '\n' } else { ';' })
  }

  for byte in 0..256 {
    is_text = (32 <= byte < 127 or byte is 9 | 10 | 13) and lines + Int(byte == 10) >= 16
    expect lengths(file + [u8(byte)]).is_empty() == is_text
  }
}
