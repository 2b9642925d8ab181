// Returns the count of records of two bytes, and the trailer's size, in 16 records and this tail.
fn divided(tail: [u8], header: Size, trailer: Size?) -> (Size, Size)? {
  division = try Known { length: 2, header, trailer }.divide(List.filled(32, u8(7)) + tail)
  (division.records, division.trailer)
}

test divided {
  [], 0, none                        => (16, 0)
  [9], 0, none                       => (16, 1)
  [9], 1, none                       => (16, 0)
  [0, 0, 255, 255, 0, 0, 9], 0, none => (16, 7)
  [0, 0, 0, 255, 255, 255], 0, none  => (18, 2)
  [32, 32], 0, none                  => (17, 0)
  [0, 0, 9, 9, 9], 0, 3              => (16, 5)
  [0, 0], 2, none                    => none
  [], 0, 1                           => none
  [], 1000, 1000                     => none
}
