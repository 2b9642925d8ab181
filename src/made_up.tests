// Makes up buoy files with known layouts. It packs the bytes itself, without Python's struct.
import random
import ./conversions { Conversion }
import ./fields { Encoding, Format }
import ./findings { Finding }
import ./places { Place }
import ./quantities { Quantity }
import ./scoring { Fit }

// 2019-03-01T00:00:00Z, in seconds since 1970.
pub const launch = 1_551_398_400

pub type Packing = little(Int) | big(Int) | little_f32 | big_f32 | little_f64 | big_f64

// Takes a little-endian packing, and turns it round if `is_big`.
pub fn Packing.big_if(self, is_big: Bool) -> Packing {
  match self {
    :little(width) if is_big => :big(width)
    :little_f32 if is_big => :big_f32
    :little_f64 if is_big => :big_f64
    else => self
  }
}

// Returns the nearest number that this packing holds.
pub fn Packing.nearest(self, value: F64) -> F64 {
  match self {
    :little(_) | :big(_) => value.round()
    :little_f32 | :big_f32 => F64(F32(value))
    :little_f64 | :big_f64 => value
  }
}

// One field of every record.
pub data Channel { packing: Packing, values: List<F64> }

pub fn pack(packing: Packing, value: F64) -> List<u8> {
  match packing {
    :little(width) => {
      number = value.round().to_int() else panic("a made-up integer is finite")
      List.filled_by(width, index => u8.wrap(number >> (8 * index)))
    }
    :big(width) => pack(:little(width), value).reversed()
    :little_f32 => copy F32(value).bits().le_bytes()[..]
    :big_f32 => copy F32(value).bits().be_bytes()[..]
    :little_f64 => copy value.bits().le_bytes()[..]
    :big_f64 => copy value.bits().be_bytes()[..]
  }
}

// With `is_big`, every channel is packed big-endian.
pub fn records(channels: [Channel], is_big: Bool = false) -> List<u8> {
  var file = List<u8>()
  for row in 0..channels[0].values.size {
    for channel in channels {
      file.append(pack(channel.packing.big_if(is_big), channel.values[row]))
    }
  }

  file
}

// How many of three channels move from the front of a record to its end.
pub type Rotation = Size where it < 3

pub fn rotated(channels: [Channel], rotation: Rotation) -> List<Channel> {
  channels[rotation..] + channels[..rotation]
}

// A clock of 32 bits that ticks every ten minutes.
pub fn clock(count: Size) -> Channel { Channel { packing: :little(4), values: ticking(count) } }

pub fn ticking(count: Size, first: Int = launch, step: Int = 600) -> List<F64> {
  List.filled_by(count, row => F64(first + row * step))
}

// A slow swing either side of `middle`, with a little sensor noise.
pub fn drifting(count: Size, middle: F64, swing: F64, seed: Int = 1) -> List<F64> {
  var rng = random.new(seed), values = List<F64>()
  phase = 6.0 * rng.float()
  pace = 0.03 + 0.03 * rng.float()
  for row in 0..count {
    values.push(middle + swing * ((phase + pace * F64(row)).sin() + 0.01 * rng.normal()))
  }

  values
}

pub fn rounded(values: [F64]) -> List<F64> { values.map(value => value.round()) }

pub fn noise(count: Size, seed: Int = 1) -> List<u8> {
  var rng = random.new(seed)
  rng.bytes(count)
}

pub fn random_byte(count: Size, seed: Int = 1) -> Channel {
  Channel { packing: :little(1), values: noise(count, seed).map(byte => F64(byte)) }
}

pub fn text_header(size: Size) -> List<u8> {
  copy "MOORING 7 logger v2.1, serial 00418, deployed by R/V Petrel. ".repeat(size).bytes[..size]
}

// Records of 10 bytes: time, temperature in hundredths, pressure in tenths and a checksum.
pub fn mooring_channels(count: Size) -> List<Channel> {
  [
    clock(count),
    Channel { packing: :little(2), values: drifting(count, 1500.0, 400.0) },
    Channel { packing: :little(2), values: drifting(count, 10130.0, 150.0, seed: 2) },
    random_byte(count, seed: 3),
    random_byte(count, seed: 4),
  ]
}

pub fn mooring(count: Size) -> List<u8> { records(mooring_channels(count)) }

// Records of 8 bytes with no noise: time, temperature in hundredths and pressure in tenths.
pub fn sine_channels(count: Size) -> List<Channel> {
  [
    clock(count),
    Channel { packing: :little(2), values: sine(count, 1500.0, 200.0, 50.0) },
    Channel { packing: :little(2), values: sine(count, 10130.0, 100.0, 80.0) },
  ]
}

fn sine(count: Size, middle: F64, swing: F64, rows_per_radian: F64) -> List<F64> {
  List.filled_by(count, row => middle + swing * (F64(row) / rows_per_radian).sin())
}

pub fn mooring_quantities() -> List<Quantity> {
  [
    quantities.parse_clock("time=2018-01-01..2020-12-31"),
    quantities.parse_measurement("temperature=5..30"),
    quantities.parse_measurement("pressure=950..1050"),
  ]
}

// A field as the search might have found it.
pub fn finding(quantity: Quantity, format: Format, conversion: Conversion) -> Finding {
  Finding {
    quantity,
    place: Place { phase: 0, format },
    conversion,
    fit: Fit { points: 100, behavior: :counts, is_significant: true },
  }
}

// Brings each bearing into the turn that begins at `low`.
pub fn wrapped(degrees: [F64], low: F64 = 0.0) -> List<F64> {
  degrees.map(value => low + (value - low).floor_mod(360.0))
}

pub fn wind(low: F64 = 0.0) -> Quantity {
  Quantity { name: "wind", role: :measurement, low, high: low + 360.0, wraps: true }
}

pub fn little(phase: Size, encoding: Encoding) -> Place {
  Place { phase, format: Format { encoding, order: :little } }
}
