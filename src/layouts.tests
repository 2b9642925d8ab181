fn spans(pairs: [(Size, Size)]) -> List<Span> { pairs.map(((start, end)) => Span { start, end }) }

test "unknown bytes come in whole runs" {
  expect uncovered(spans([(2, 6), (6, 8), (9, 11)]), 14) == spans([(0, 2), (8, 9), (11, 14)])
  expect uncovered(spans([(0, 4)]), 4).is_empty()
}

test "fields may touch, but not overlap or run past the record" {
  expect are_apart(spans([(0, 4), (4, 6)]), 6)
  expect not are_apart(spans([(0, 4), (3, 5)]), 6)
  expect not are_apart(spans([(0, 4), (5, 7)]), 6)
}
