import ./made_up { little }

test "a long file is sampled from its first record to its last" {
  positions = in_runs(little(3, :int16), Span { start: 0, end: 1_000_000 }, 10)
  expect positions.size == 1024 and positions.is_sorted()
  expect positions.first() == 3 and positions.last() == 999_993
}
