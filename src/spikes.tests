import ./made_up

fn spike_rows(readings: [F64], turn: F64 = turns.never_wraps) -> List<Size> {
  is_spike = among(turns.unrolled(readings, turn), turn, 65_536.0)
  List.filled_by(readings.size, row => Size(row)).filter(row => is_spike[row])
}

fn steady_with(value: F64, rows: [Size], middle: F64 = 4000.0) -> List<F64> {
  var readings = made_up.drifting(200, middle, 20.0)
  for row in rows { readings[row] = value }
  readings
}

test "far readings are spikes, alone or in a short burst, and at either end too" {
  rows: List<Size> = each([], [0, 50, 199], [70, 71, 72, 73, 74])
  expect spike_rows(steady_with(each(26_000.0, 3900.0), rows)) == rows
}

test "a spell on deck isn't spikes, and nor is a peak that the readings climb to" {
  expect spike_rows(steady_with(20_000.0, [0, 1, 2, 3, 4, 5])).is_empty()

  var peaked = steady_with(0.0, [])
  for index, rise in [100.0, 160.0, 240.0, 300.0, 240.0, 160.0, 100.0] {
    peaked[90 + index] += rise
  }

  expect spike_rows(peaked).is_empty()
}

test "a step just past north or the end of a format isn't a spike" {
  expect spike_rows(steady_with(-32_768.0, [50], middle: 32_745.0)).is_empty()

  bearings = made_up.wrapped(steady_with(180.0, [50], middle: 338.0))
  expect spike_rows(steady_with(1.0, [60], middle: 338.0), 360.0).is_empty()
  expect spike_rows(bearings, 360.0) == [50]
}

test "a gauge that's nearly always at rest has no spikes" {
  expect spike_rows(List.filled_by(200, row => if row % 50 == 7 { 30.0 } else { 0.0 })).is_empty()
}
