import ./made_up { little }
import ./quantities { Quantity }

fn candidate(encoding: fields.Encoding, outage: Outage?) -> Candidate {
  anything = Quantity { name: "anything", role: :measurement, low: -1e10, high: 1e10 }
  finding = made_up.finding(anything, little(0, encoding).format, :scaled(0))
  Candidate { finding, reach: 0.0, extent: 0.0, outage, north_crossings: [], has_spikes: false }
}

type Lead = Int where 21 <= it <= 70

test "a guess that's too poor to tie with a field costs it nothing" (
  lead: Lead,
  byte: u8,
  is_nonfinite_or_customary: Bool,
) {
  narrow = candidate(:uint8, none)
  wide =
    candidate(:int32, Outage { position: 0, is_nonfinite_or_customary }).with_points(100 - lead)
  expect doubt_parts([narrow, wide], [byte, 1, 2, 3], Span { start: 0, end: 4 }, 4)[0].points()
    == 100
}
