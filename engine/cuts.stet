// Removes all but the best of a row's scores.
//
// Sorting a vocabulary's scores would take too long. So a cut finds the last score to keep by
// bisection, which takes 32 passes of vector code, whatever the scores are.

part proofs/cuts

import cpu/simd512
import ./softmax { Temperature, is_top, removed }

pub type TopK = Int where it >= 1
pub type TopP = F64 where 0.0 < it <= 1.0

const lanes = 16

// How many powers a lane adds up in single precision. More would be faster, and round more.
const depth = 8

// How many scores come before this one, from the highest down, with ties going to the lower token.
pub spec fn place_of(scores: [F32], at: Int) -> Int {
  require 0 <= at < scores.size

  scores.count(score => score > scores[at]) + earlier_ties(scores, at)
}

spec fn earlier_ties(scores: [F32], at: Int) -> Int {
  require 0 <= at < scores.size

  scores[..at].count(score => score == scores[at])
}

pub spec fn after_top_k(scores: [F32], count: Int) -> [F32] {
  range_list(0, scores.size)
    .map(at => if place_of(scores, at) < count { scores[at] } else { removed })
}

// Keeps the `count` highest scores, and the first of those that tie. `top` is the highest of all.
pub fn keep_top_k(edit scores: [F32], top: F32, count: TopK) {
  require scores.size <= 0xffff_ffff
  proved require is_top(scores, top)

  claim never panics
  claim identical(scores, after_top_k(old scores, count))
  claim is_top(scores, top) and is_cut_from(scores, old scores, top)

  proof top_is_first(scores, top, count)
  if count >= scores.size {
    prove every at in 0..scores.size { place_of(scores, at) < count } by {
      place_is_inside(scores, at)
    }

    return
  }

  last = lowest_where(top, floor => count_above(scores, floor) < count)
  proof cut_is_top_k(scores, top, last, count)
  cut(edit scores, last, count - count_above(scores, last))
}

// This names the scores that top-p keeps. That they're the fewest that will do is only tested.
pub spec fn after_top_p(scores: [F32], top: F32, temperature: Temperature, top_p: TopP) -> [F32] {
  if top_p == 1.0 or not 0 < scores.size <= 0xffff_ffff or not top.is_finite() { return scores }
  powers = scores.map(score => ((score - top) / temperature).exp())
  (last, ties) = end_of_top_p(scores, powers, top, temperature, top_p)
  after_cut(scores, last, ties)
}

// Keeps the fewest of the highest scores whose probabilities add up to at least `top_p`. `top` is
// the highest of all, and `powers` is scratch space.
pub simd fn keep_top_p(
  edit scores: [F32],
  top: F32,
  temperature: Temperature,
  top_p: TopP,
  edit powers: [F32],
) {
  require scores.size <= 0xffff_ffff, powers.size == scores.size
  proved require is_top(scores, top)

  claim never panics
  claim identical(scores, after_top_p(old scores, top, temperature, top_p))
  claim is_top(scores, top) and is_cut_from(scores, old scores, top)

  simd512.enable()
  if top_p == 1.0 { return }

  // Dividing each power by their total would only add a rounding.
  for at, score in scores { powers[at] = ((score - top) / temperature).exp() }
  prove identical(powers, scores.map(score => ((score - top) / temperature).exp()))
  (last, ties) = end_of_top_p(scores, powers, top, temperature, top_p)
  proof cut_keeps_top(scores, top, last, ties)
  cut(edit scores, last, ties)
}

// Whether each score is unchanged or removed, and the first that's `top` is unchanged.
pub spec fn is_cut_from(left: [F32], scores: [F32], top: F32) -> Bool {
  left.size == scores.size
    and (every at in 0..scores.size { identical(left[at], scores[at]) or left[at] == removed })
    and scores.find(top) is some(first)
    and left[first] == top
}

// Returns the last score that top-p keeps, and how many of those it needs.
fn end_of_top_p(
  scores: [F32],
  powers: [F32],
  top: F32,
  temperature: Temperature,
  top_p: TopP,
) -> (F32, Int) {
  require scores.size > 0, powers.size == scores.size, top.is_finite()

  claim never panics
  claim result.0 <= top and result.1 >= 1

  target = top_p * power_above(scores, powers, removed)
  last = lowest_where(top, floor => power_above(scores, powers, floor) < target)
  ties = (target - power_above(scores, powers, last)) / F64(((last - top) / temperature).exp())
  (last, ties.ceil().to_int_clamped(1, scores.size))
}

// Returns the lowest finite number that passes a test. All from there up to `top` have to pass.
fn lowest_where(top: F32, passes: pure fn(F32) -> Bool) -> F32 {
  require top.is_finite()

  claim result.is_finite() and result <= top
  claim if passes(top) { passes(result) }
  claim result == -F32.max_value() or not passes(just_below(result))

  var low = removed.ordered_bits(), high = top.ordered_bits()
  while high - low > 1 {
    invariant removed.ordered_bits() <= low < high <= top.ordered_bits()
    invariant if passes(top) { passes(F32.from_ordered_bits(high)) }
    invariant low == removed.ordered_bits() or not passes(F32.from_ordered_bits(low))

    middle = low + (high - low) / 2
    if passes(F32.from_ordered_bits(middle)) { high = middle } else { low = middle }
  }

  F32.from_ordered_bits(high)
}

spec fn just_below(x: F32) -> F32 { F32.from_ordered_bits(x.ordered_bits() -% 1) }

simd fn count_above(scores: [F32], floor: F32) -> u32 {
  require scores.size <= 0xffff_ffff

  claim result == scores.count(score => score > floor)

  simd512.enable()
  var count: u32 = 0
  for score in scores { count += u32(score > floor) }
  count
}

// Adds up the powers of the scores that are above `floor`. A long sum in single precision would
// lose the small ones, and one that's all in double precision would take twice as long.
simd fn power_above(scores: [F32], powers: [F32], floor: F32) -> F64 {
  require powers.size == scores.size

  size = depth * lanes
  var totals = [0.0; lanes]
  for block in 0..scores.size / size {
    (some_scores, some_powers) = (scores[block * size..][..size], powers[block * size..][..size])
    var sums = [F32(0); lanes]
    for row in 0..depth {
      for lane in 0..lanes {
        (score, power) = (some_scores[row * lanes + lane], some_powers[row * lanes + lane])
        sums[lane] += if score > floor { power } else { 0.0 }
      }
    }

    for lane in 0..lanes { totals[lane] += F64(sums[lane]) }
  }

  var total = 0.0
  for lane in 0..lanes { total += totals[lane] }
  for at in scores.size - scores.size % size..scores.size {
    if scores[at] > floor { total += F64(powers[at]) }
  }

  total
}

spec fn after_cut(scores: [F32], last: F32, ties: Int) -> [F32] {
  range_list(0, scores.size).map(at => {
    is_kept = scores[at] > last
      or (scores[at] == last and scores[..at].count(score => score == last) < ties)
    if is_kept { scores[at] } else { removed }
  })
}

// Keeps the scores that are above `last`, and the first `ties` of those that equal it.
simd fn cut(edit scores: [F32], last: F32, ties: Int) {
  claim never panics
  claim identical(scores, after_cut(old scores, last, ties))

  var end: Size = 0, seen = 0
  while end < scores.size and seen < ties {
    invariant end <= scores.size and seen == scores[..end].count(score => score == last)

    seen += Int(scores[end] == last)
    end += 1
  }

  for edit score in scores[..end] {
    score = if score >= last { score } else { removed }
  }

  for edit score in scores[end..] {
    score = if score > last { score } else { removed }
  }
}
