// Turns scores into probabilities, in single precision.

const lanes = 16

// How far from one the exact sum of softmax's outputs may be.
pub const tolerance = 0.000001

// Scores are divided by this, so a higher temperature evens out the probabilities.
pub type Temperature = F32 where it > 0.0 and it.is_finite()

// Replaces each score with its probability. If a score is infinite or NaN, it changes nothing and
// returns false.
pub simd fn softmax(edit row: [F32], temperature: Temperature) -> Bool {
  require row.size > 0

  claim never panics
  claim result == are_finite(old row)
  claim if not result { identical(row, old row) }
  tested claim if result {
    every probability in row { 0.0 <= probability <= 1.0 }
  }

  tested claim if result { (exact_total(row) - 1.0).abs() <= tolerance }

  top = largest(row) else return false

  // With the largest score taken off, every power is at most 1, and one of them is exactly 1. So
  // nothing overflows, and the total can't be zero.
  total = exponentiate(edit row, top, temperature)
  for edit power in row { power /= total }
  true
}

// Returns the largest score, or none if any is infinite or NaN.
pub simd fn largest(row: [F32]) -> F32? {
  require row.size > 0

  claim never panics
  claim (result is not none) == are_finite(row)
  claim if result is some(top) {
    row.has(top) and every score in row { score <= top }
  }

  var tops = [row[0]; lanes], bad = [u32(0); lanes]
  for block in 0..row.size / lanes {
    invariant has_scanned(row, block * lanes, tops, bad)

    for lane in 0..lanes {
      invariant has_scanned(row, block * lanes + lane, tops, bad)

      score = row[block * lanes + lane]
      tops[lane] = if score > tops[lane] { score } else { tops[lane] }
      bad[lane] |= if score.is_finite() { 0 } else { 1 }
    }
  }

  var top = row[0]
  for lane in 0..lanes {
    invariant every k in 0..lane { bad[k] == 0 }
    invariant if are_finite(row) {
      row.has(top) and every k in 0..lane { tops[k] <= top }
    }

    if bad[lane] != 0 { return none }
    if tops[lane] > top { top = tops[lane] }
  }

  spec whole = row.size - row.size % lanes
  for at, score in row[row.size - row.size % lanes..] {
    invariant every k in 0..whole + at { row[k].is_finite() }
    invariant if are_finite(row) {
      row.has(top) and every k in 0..whole + at { row[k] <= top }
    }

    if not score.is_finite() { return none }
    if score > top { top = score }
  }

  top
}

pub spec fn are_finite(row: [F32]) -> Bool {
  every score in row { score.is_finite() }
}

// A bad score among the first `count` has marked its lane. If the row has none, each lane holds the
// largest of its share.
spec fn has_scanned(row: [F32], count: Int, tops: [F32; lanes], bad: [u32; lanes]) -> Bool {
  count <= row.size
    and (every at in 0..count { row[at].is_finite() or bad[at % lanes] != 0 })
    and if are_finite(row) {
      (every lane in 0..lanes { bad[lane] == 0 and row.has(tops[lane]) })
        and every at in 0..count { row[at] <= tops[at % lanes] }
    } else {
      true
    }
}

// Replaces each score with its power, and returns their total. Adding in the same pass is almost
// free, since each addition has to wait for the last.
//
// It's Kahan's sum, in each lane. A plain sum's error grows with the row, and would pass the
// tolerance for an ordinary vocabulary. This one is off by six roundings: two in a lane and four in
// the tree.
inline fn exponentiate(edit row: [F32], top: F32, temperature: Temperature) -> F32 {
  var sums = [F32(0); lanes], excess = [F32(0); lanes]
  for block in 0..row.size / lanes {
    edit scores = row[block * lanes..][..lanes]
    var powers = [F32(0); lanes]
    for lane in 0..lanes { powers[lane] = ((scores[lane] - top) / temperature).exp() }
    for lane in 0..lanes {
      add_compensated(edit sums[lane], edit excess[lane], powers[lane])
    }

    scores.copy_from(powers)
  }

  edit rest = row[row.size - row.size % lanes..]
  for edit score in rest { score = ((score - top) / temperature).exp() }
  for lane, power in rest { add_compensated(edit sums[lane], edit excess[lane], power) }

  for half in [8, 4, 2, 1] {
    for lane in 0..half { sums[lane] += sums[lane + half] }
  }

  sums[0]
}

inline fn add_compensated(edit sum: F32, edit excess: F32, term: F32) {
  corrected = term - excess
  next = sum + corrected
  excess = (next - sum) - corrected
  sum = next
}

// Double precision's own error is far below the tolerance.
fn exact_total(row: [F32]) -> F64 {
  var total = 0.0
  for probability in row { total += F64(probability) }
  total
}
