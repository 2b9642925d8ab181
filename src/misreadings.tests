import ./candidates { Outage }
import ./made_up { little }
import ./quantities { Quantity }

type Lead = Int where 21 <= it <= 70

test "a guess that's too poor to tie with a field costs it nothing" (
  lead: Lead,
  byte: u8,
  is_nonfinite_or_customary: Bool,
) {
  anything = Quantity { name: "anything", role: :measurement, low: -1e10, high: 1e10 }
  narrow = made_up.candidate(anything, little(0, :uint8).format, :scaled(0))
  var wide = made_up.candidate(anything, little(0, :int32).format, :scaled(0))
  wide.fit.points = 100 - lead
  wide.outage = Outage { position: 0, is_nonfinite_or_customary }
  expect doubt_parts([narrow, wide], [byte, 1, 2, 3], Span { start: 0, end: 4 }, 4)[0].fit.points
    == 100
}
