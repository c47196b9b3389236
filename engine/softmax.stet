// Turns scores into probabilities, in single precision.

part proofs/softmax

const lanes = 16

// How far from one the exact sum of softmax's outputs may be.
pub const tolerance = 0.000001

// The proof's bound on the error grows slowly with the row, and is inside the tolerance up to here.
pub const longest_proved_row = 1 << 22

// Scores are divided by this, so a higher temperature evens out the probabilities.
pub type Temperature = F32 where it > 0.0 and it.is_finite()

// The score of a token that can't be chosen. A finite one would have a chance at a high
// temperature.
pub const removed = -F32.infinity()

// Replaces each score with its probability. If a score is infinite or NaN, it changes nothing and
// returns false.
pub simd fn softmax(edit row: [F32], temperature: Temperature) -> Bool {
  require row.size > 0

  claim never panics
  claim result == are_finite(old row)
  claim identical(row, if result { softmax_of(old row, temperature) } else { old row })
  claim if result and row.size <= longest_proved_row and exp_gives_fractions() {
    are_probabilities(row)
  }

  top = largest(row) else return false
  softmax_from(edit row, top, temperature)
  true
}

// The same, for a row whose largest score is known. Some of the others may be `removed`.
pub simd fn softmax_from(edit row: [F32], top: F32, temperature: Temperature) {
  proved require is_top(row, top)

  claim never panics
  claim identical(row, probabilities_of(old row, top, temperature))
  claim every at in 0..row.size {
    if (old row)[at] == removed { not row[at] > 0.0 }
  }

  claim if row.size <= longest_proved_row and exp_gives_fractions() {
    are_probabilities(row) and every at in 0..row.size {
      if (old row)[at] == removed { row[at] == 0.0 }
    }
  }

  // With the largest score taken off, every power is at most 1, and one of them is exactly 1. So
  // nothing overflows, and the total can't be zero.
  total = exponentiate(edit row, top, temperature)
  spec powers = row
  prove every at in 0..row.size {
    if (old row)[at] == removed { powers[at] == 0.0 }
  } by {
    removed_has_no_power((old row)[at], top, temperature)
  }

  for edit power in row { power /= total }
  proof if row.size <= longest_proved_row and exp_gives_fractions() {
    prove every at in 0..row.size {
      0.0 <= powers[at] <= 1.0 and ((old row)[at] != top or powers[at] == 1.0)
    } by {
      power_is_a_fraction((old row)[at], top, temperature)
    }

    if (old row).find(top) is some(at) { is_normalized(row, powers, at) }
  }
}

// Each score's power over the total of them all, with the largest score taken off first.
pub spec fn softmax_of(scores: [F32], temperature: Temperature) -> [F32] {
  opaque

  claim result.size == scores.size

  if not 0 < scores.size <= 1 << 48 { return scores }
  top = largest(scores) else return scores
  probabilities_of(scores, top, temperature)
}

spec fn probabilities_of(scores: [F32], top: F32, temperature: Temperature) -> [F32] {
  powers = scores.map(score => power_of(score, top, temperature))
  powers.map(power => power / tree_sum(powers, 0, 1))
}

// Whether this is the largest of the scores, and they're all finite or `removed`.
pub spec fn is_top(scores: [F32], top: F32) -> Bool {
  top.is_finite() and scores.has(top) and every score in scores { score <= top }
}

// Whether these are finite and non-negative, and sum to one.
pub spec fn are_probabilities(row: [F32]) -> Bool {
  (every probability in row { probability.is_finite() and probability >= 0.0 })
    and (total_of(row) - 1.0).abs() <= tolerance
}

// Adds a row in order. Double precision's own error is far below the tolerance.
spec fn total_of(row: [F32]) -> F64 { partial_sum(row, 0, 1, row.size) }

// The prover can't follow `exp`, so test/exp.sh tries this on every float.
pub spec fn exp_gives_fractions() -> Bool {
  every x: F32 {
    if x <= 0.0 { 0.0 <= x.exp() <= 1.0 }
  }
}

// Returns the largest score, or none if any is infinite or NaN.
pub simd fn largest(row: [F32]) -> F32? {
  require row.size > 0

  claim never panics
  claim (result is not none) == are_finite(row)
  claim if result is some(top) {
    row.has(top) and every score in row { score <= top }
  }

  var tops = [row[0]; lanes], bad = [u32(0); lanes]
  for block in 0..row.size / lanes {
    invariant has_scanned(row, block * lanes, tops, bad)

    for lane in 0..lanes {
      score = row[block * lanes + lane]
      tops[lane] = if score > tops[lane] { score } else { tops[lane] }
      bad[lane] |= if score.is_finite() { 0 } else { 1 }
    }
  }

  var top = row[0]
  for lane in 0..lanes {
    invariant if are_finite(row) {
      row.has(top) and every k in 0..lane { tops[k] <= top }
    }

    if bad[lane] != 0 { return none }
    if tops[lane] > top { top = tops[lane] }
  }

  spec whole = row.size - row.size % lanes
  for at, score in row[row.size - row.size % lanes..] {
    invariant if are_finite(row) {
      row.has(top) and every k in 0..whole + at { row[k] <= top }
    }

    if not score.is_finite() { return none }
    if score > top { top = score }
  }

  top
}

pub spec fn are_finite(row: [F32]) -> Bool {
  every score in row { score.is_finite() }
}

// A bad score among the first `count` has marked its lane. If the row has none, each lane holds the
// largest of its own scores.
spec fn has_scanned(row: [F32], count: Int, tops: [F32; lanes], bad: [u32; lanes]) -> Bool {
  count <= row.size
    and (every at in 0..count { row[at].is_finite() or bad[at % lanes] != 0 })
    and if are_finite(row) {
      (every lane in 0..lanes { bad[lane] == 0 and row.has(tops[lane]) })
        and every at in 0..count { row[at] <= tops[at % lanes] }
    } else {
      true
    }
}

// Replaces each score with its power, and returns their total. Adding in the same pass is almost
// free, since each addition has to wait for the last.
//
// It's Kahan's sum, in each lane. A plain sum's error grows with the row, and would pass the
// tolerance for an ordinary vocabulary. This one is off by six roundings: two in a lane and four in
// the tree.
inline fn exponentiate(edit row: [F32], top: F32, temperature: Temperature) -> F32 {
  spec all = (old row).map(score => power_of(score, top, temperature))
  claim identical(row, all)
  claim identical(result, tree_sum(all, 0, 1))

  var sums = [F32(0); lanes], excess = [F32(0); lanes]
  for block in 0..row.size / lanes {
    invariant have_summed(sums, excess, all, block * lanes)
    invariant every at in 0..row.size {
      identical(row[at], if at < block * lanes { all[at] } else { (old row)[at] })
    }

    edit scores = row[block * lanes..][..lanes]
    var powers = [F32(0); lanes]
    for lane in 0..lanes { powers[lane] = ((scores[lane] - top) / temperature).exp() }
    prove every lane in 0..lanes { identical(powers[lane], all[block * lanes + lane]) }
    for lane in 0..lanes {
      invariant have_summed(sums, excess, all, block * lanes + lane)

      add_compensated(edit sums[lane], edit excess[lane], powers[lane])
    }

    scores.copy_from(powers)
  }

  edit rest = row[row.size - row.size % lanes..]
  for edit score in rest { score = ((score - top) / temperature).exp() }
  spec whole = all.size - all.size % lanes
  prove every lane in 0..rest.size { identical(rest[lane], all[whole + lane]) }
  for lane, power in rest {
    invariant have_summed(sums, excess, all, whole + lane)

    add_compensated(edit sums[lane], edit excess[lane], power)
  }

  for half in [8, 4, 2, 1] {
    for lane in 0..half { sums[lane] += sums[lane + half] }
    prove every lane in 0..half { identical(sums[lane], tree_sum(all, lane, half)) }
  }

  sums[0]
}

inline fn add_compensated(edit sum: F32, edit excess: F32, term: F32) {
  corrected = term - excess
  next = sum + corrected
  excess = (next - sum) - corrected
  sum = next
}
