// Removes all but the best of a row's scores.
//
// Sorting a vocabulary's scores would take too long. So each token is given a weight, and the score
// at which the weights reach a target is found by its bits, a digit at a time.

import masks { bitmask_x32, clear_first_set_bit, first_set_bit }
import ./softmax { removed }

pub type TopK = Int where it >= 1

// Three digits cover a score's 32 bits.
const digit_bits = 11
const digits = 1 << digit_bits

// Keeps the `count` highest scores, and the first of those that tie. `weights` is scratch space.
pub fn keep_top_k(edit scores: [F32], count: TopK, edit weights: [Int]) {
  require weights.size == scores.size

  if count >= scores.size { return }
  weights.fill(1)
  keep_best(edit scores, weights, count)
}

// Keeps the fewest scores, from the highest down, whose weights add up to at least `target`.
simd fn keep_best(edit scores: [F32], weights: [Int], target: Int) {
  require weights.size == scores.size, target > 0

  var (lowest, kept) = lowest_kept(scores, weights, target)
  for at in 0..scores.size {
    rank = rank_of(scores[at])
    if rank != lowest {
      scores[at] = if rank > lowest { scores[at] } else { removed }
    } else if kept < target {
      kept += weights[at]
    } else {
      scores[at] = removed
    }
  }
}

// Returns the rank at which the weights reach `target`, and the weight of all that's above it.
fn lowest_kept(scores: [F32], weights: [Int], target: Int) -> (u32, Int) {
  require weights.size == scores.size

  var prefix: u32 = 0, above = 0
  for shift in [2 * digit_bits, digit_bits, 0] {
    var totals = [0; digits], digit = digits - 1
    tally(scores, weights, prefix, shift, edit totals)
    while digit > 0 and above + totals[digit] < target {
      above += totals[digit]
      digit -= 1
    }

    prefix = prefix * digits + u32(digit)
  }

  (prefix, above)
}

// For each score whose rank starts with `prefix`, adds its weight to the total for its next digit,
// which ends `shift` bits from the end.
simd fn tally(scores: [F32], weights: [Int], prefix: u32, shift: Int, edit totals: [Int; digits]) {
  require weights.size == scores.size, 0 <= shift < 32

  // After the first digit few scores match, so they're picked out a block at a time.
  for block in 0..scores.size / 32 {
    some_scores = scores[block * 32..][..32]
    var matches = u64(bitmask_x32(lane => (rank_of(some_scores[lane]) >> shift) / digits == prefix))
    while matches != 0 {
      at = block * 32 + first_set_bit(matches)
      totals[(rank_of(scores[at]) >> shift) % digits] += weights[at]
      matches = clear_first_set_bit(matches)
    }
  }

  for at in scores.size - scores.size % 32..scores.size {
    start = rank_of(scores[at]) >> shift
    if start / digits == prefix { totals[start % digits] += weights[at] }
  }
}

// A whole number that's in the same order as the scores. Adding zero makes -0 tie with 0.
inline fn rank_of(score: F32) -> u32 { (score + 0.0).ordered_bits() }
