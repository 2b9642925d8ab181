// Decides how many of the ranked guesses the user sees.

// Guesses within this many points of the best fit about equally well.
const margin = 10

// Ties are shown up to this many, even if the user asked for fewer. Any more are counted.
pub const max_ties_shown = 10

pub fn is_tie(best: Int, points: Int) -> Bool { best - points <= margin }

pub data Selection { shown: Size, hidden_ties: Size }

// `points` are those of the guesses, best first.
pub fn select(points: [Int], asked: Size) -> Selection {
  claim min(asked, points.size) <= result.shown <= points.size

  // None of the first ten is left out if it's within ten points of the best.
  claim every at in 0..min(points.size, 10) {
    if points[0] - points[at] <= 10 { at < result.shown }
  }

  // Every tie that's left out is counted.
  claim result.hidden_ties == points[result.shown..].count(each => points[0] - each <= 10)

  var shown = min(asked, points.size)
  for at in 0..min(points.size, max_ties_shown) {
    if is_tie(points[0], points[at]) { shown = max(shown, at + 1) }
  }

  Selection { shown, hidden_ties: points[shown..].count(each => is_tie(points[0], each)) }
}

test select {
  [], 3               => Selection { shown: 0, hidden_ties: 0 }
  [90, 80, 79], 1     => Selection { shown: 2, hidden_ties: 0 }
  [90, 50, 40, 30], 3 => Selection { shown: 3, hidden_ties: 0 }
  [90; 14], 3         => Selection { shown: 10, hidden_ties: 4 }
  [90; 14], 12        => Selection { shown: 12, hidden_ties: 2 }
}
