// Finds likely record lengths, and where the records lie, by autocorrelation.
//
// Flags, and the high bytes of clocks and measurements, seldom change from one record to the next.
// So a byte tends to recur exactly one record later.
import ./filler

pub const min_record_bytes = 2
pub const max_record_bytes = 512
pub const min_records = 16

const min_text_lines = 16
const max_surveyed_bytes = 1 << 20

// The highest few peaks are always tried, and lower ones until there are enough lengths.
const max_peaks = 4
const max_lengths = 6

// A peak has to stand this many standard deviations above the background. In a short file the
// counts are too small for that alone to rule out chance, so it needs a few more recurrences too.
const min_deviations = 6.0
const min_extra_recurrences = 6.0

pub type RecordLength = Int where min_record_bytes <= it <= max_record_bytes

pub data Period {
  length: RecordLength,
  recurrence: F64,       // the share of bytes that recur `length` bytes later
  background: F64,       // the same share at unrelated distances
  is_peak: Bool = true,  // it recurs more than noise would, which a given length needn't
  is_given: Bool = false,
}

// The bytes from `start` up to, but not including, `end`.
pub data Span { start: Size, end: Size } where start <= end

pub fn Span.size(self) -> Size { @end - @start }

// Returns the shortest span that takes in both.
pub fn Span.joined(self, other: Span) -> Span {
  Span { start: min(@start, other.start), end: max(@end, other.end) }
}

// What the user is told is text: 16 or more line feeds, and only printable ASCII, tabs and line
// ends.
pub spec fn is_plain_text(file: [u8]) -> Bool {
  file.count(byte => byte == 10) >= 16
    and every byte in file { 32 <= byte <= 126 or byte == 9 or byte == 10 or byte == 13 }
}

// Lines of one length repeat as records do, and their digits drift as readings do.
pub fn is_text(file: [u8]) -> Bool {
  claim result == is_plain_text(file)

  file.all(byte => byte is ' '..='~' | '\t' | '\r' | '\n')
    and file.count(byte => byte == '\n') >= min_text_lines
}

// Padding recurs at every distance, so a byte that's the same as its neighbor doesn't count.
fn recurs(file: [u8], at: Int, lag: Int) -> Bool {
  file[at] == file[at + lag] and file[at] != file[at + 1]
}

// Returns the record lengths that are worth trying, shortest first. Noise and text have none.
pub fn likely_periods(file: [u8]) -> List<Period> {
  claim if is_plain_text(file) { result.is_empty() }

  if is_text(file) { return [] }

  peaks = all_periods(file).filter(period => period.is_peak)
  by_height = peaks.sorted_by(peak => -peak.recurrence)
  var chosen = List<Period>()
  for place, high in by_height {
    // The highest peaks may all be echoes of one pattern, such as the lines of a long header.
    is_new =
      chosen.all(other => high.length % other.length != 0) and is_comparable(high, by_height[0])
    if place >= max_peaks and not (is_new and chosen.size < max_lengths) { continue }

    // A multiple of the true length can peak higher than the length itself, as when the low byte of
    // an hourly clock comes round every 16 records. So a peak's strong divisors are tried too.
    for peak in peaks {
      if high.length % peak.length == 0 and is_comparable(peak, high) { chosen.push_unique(peak) }
    }
  }

  chosen.sorted_by(peak => peak.length)
}

// Returns the period of a length that the user gave, unless the file is too short for it.
pub fn given_period(file: [u8], length: RecordLength) -> Period? {
  claim if result is some(period) { period.length == length }

  period = try all_periods(file).first_where(each => each.length == length)
  Period { ..period, is_given: true }
}

// Returns a period for each length that the file could hold enough records of.
fn all_periods(file: [u8]) -> List<Period> {
  longest = min(max_record_bytes, file.size / min_records)
  if longest < min_record_bytes { return [] }

  // Lag 1 is left in as part of the background, which a very short file would otherwise lack.
  compared = min(file.size - longest, max_surveyed_bytes)
  shares = List.filled_by(longest, index => recurrence(file, compared, index + 1))

  // Up to half of the lags are multiples of the record length, so the median could be a peak.
  background = shares.sorted_by(share => share)[(longest - 1) / 4]
  deviation = (max(background, 1.0 / 256.0) / F64(compared)).sqrt()
  threshold = background + min_deviations * deviation + min_extra_recurrences / F64(compared)

  var periods = List<Period>()
  for length in min_record_bytes..=longest {
    share = shares[length - 1]
    periods.push(Period { length, recurrence: share, background, is_peak: share > threshold })
  }

  periods
}

fn is_comparable(peak: Period, high: Period) -> Bool {
  3.0 * (peak.recurrence - peak.background) >= high.recurrence - high.background
}

fn recurrence(file: [u8], compared: Int, lag: Int) -> F64 {
  var count = 0
  for at in 0..compared {
    if recurs(file, at, lag) { count += 1 }
  }

  F64(count) / F64(compared)
}

// Returns the stretch of the file that repeats every `length` bytes. Its start is a first estimate
// of the header's length, and is usually within a record or two of it.
pub fn repeating_span(file: [u8], length: RecordLength) -> Span {
  require file.size >= length

  rates = recurrence_by_column(file, length)
  var best = Span { start: 0, end: 0 }, best_total = 0.0, start = 0, total = 0.0, is_copy = false
  for at in 0..file.size - length {
    if at % length == 0 { is_copy = is_copied_row(file, at, length) }

    // A steady column counts for the stretch where it recurs, and against it where it doesn't.
    rate = if is_copy { 0.0 } else { rates[at % length] }
    total += rate * ((if recurs(file, at, length) { 1.0 } else { 0.0 }) - rate / 2.0)
    if total <= 0.0 {
      start = at + 1
      total = 0.0
    } else if total > best_total {
      best = Span { start, end: at + 1 + length }
      best_total = total
    }
  }

  best
}

// Returns the file but for the run of one byte at each end, which may be blank memory.
pub fn without_padding(file: [u8]) -> Span {
  start = file.find_where(byte => byte != file[0]) else return Span { start: 0, end: 0 }
  last = file.find_last_where(byte => byte != file[file.size - 1]) else panic("two bytes differ")
  Span { start: start - 1, end: last + 2 }
}

// Returns the stretch around `part` that's one line written twice or more, if there's one. Any line
// shorter than a record is found as several of them together.
pub fn repeated_lines(file: [u8], part: Span, length: Size) -> Span? {
  for line in length..=max_record_bytes {
    for copy_start in [Int(part.start), part.start - line] {
      var start = copy_start, end = copy_start
      while is_same_later(file, end, line) { end += 1 }
      if end < copy_start + part.size() { continue }

      while is_same_later(file, start - 1, line) { start -= 1 }
      if end - start >= line { return Span { start, end: end + line } }
    }
  }

  none
}

fn is_same_later(file: [u8], at: Int, lag: Int) -> Bool {
  0 <= at < file.size - lag and file[at] == file[at + lag]
}

// A row that's an exact copy of the next could be a quiet spell, or a pattern that fills a header.
// So it counts neither way.
fn is_copied_row(file: [u8], start: Int, length: RecordLength) -> Bool {
  row = file[start..start + length]
  not filler.is_one_repeated_byte(row) and file[start + length..].starts_with(row)
}

// Rows of padding are left out, since most of a dump of a logger's memory may be blank.
fn recurrence_by_column(file: [u8], length: RecordLength) -> List<F64> {
  var counts = List.filled(length, 0), rows = 0
  for row in 0..file.size / length - 1 {
    start = row * length
    if filler.is_one_repeated_byte(file[start..start + length]) { continue }

    rows += 1
    for column in 0..length {
      if recurs(file, start + column, length) { counts[column] += 1 }
    }
  }

  counts.map(count => if count == 0 { 0.0 } else { F64(count) / F64(rows) })
}
