import ./fields { Encoding }
import ./made_up { little }

type Phase = Size where it < 12

test "places overlap just when they share a byte" (a: Phase, b: Phase, x: Encoding, y: Encoding) {
  bytes_a = List.filled_by(x.width, index => (a + index) % 12)
  bytes_b = List.filled_by(y.width, index => (b + index) % 12)
  expect little(a, x).overlaps(little(b, y), 12) == bytes_a.any(byte => bytes_b.has(byte))
}
