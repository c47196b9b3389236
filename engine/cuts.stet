// Removes all but the best of a row's scores.
//
// Sorting a vocabulary's scores would take too long. So a cut finds the last score to keep by
// bisection, which takes 32 passes of vector code, whatever the scores are.

import cpu/simd512
import ./softmax { Temperature, removed }

pub type TopK = Int where it >= 1
pub type TopP = F64 where 0.0 < it <= 1.0

const lanes = 16

// How many powers a lane adds up in single precision. More would be faster, and round more.
const depth = 8

// Keeps the `count` highest scores, and the first of those that tie.
pub fn keep_top_k(edit scores: [F32], count: TopK) {
  require scores.size <= 0xffff_ffff

  if count >= scores.size { return }
  last = lowest_where(floor => count_above(scores, floor) < count)
  cut(edit scores, last, count - count_above(scores, last))
}

// Keeps the fewest of the highest scores whose probabilities add up to at least `share`. `top` is
// the highest of all, and `powers` is scratch space.
pub simd fn keep_top_p(
  edit scores: [F32],
  top: F32,
  temperature: Temperature,
  share: TopP,
  edit powers: [F32],
) {
  require scores.size > 0, powers.size == scores.size

  simd512.enable()
  if share == 1.0 { return }

  // Dividing each power by their total would only add a rounding.
  for at, score in scores { powers[at] = ((score - top) / temperature).exp() }
  target = share * power_above(scores, powers, removed)
  last = lowest_where(floor => power_above(scores, powers, floor) < target)
  ties = (target - power_above(scores, powers, last)) / F64(((last - top) / temperature).exp())
  cut(edit scores, last, ties.ceil().to_int_clamped(1, scores.size))
}

// Returns the lowest finite number that passes a test, which all higher ones have to pass too.
inline fn lowest_where(passes: fn(F32) -> Bool) -> F32 {
  var low = removed.ordered_bits(), high = F32.max_value().ordered_bits()
  while high - low > 1 {
    middle = low + (high - low) / 2
    if passes(F32.from_ordered_bits(middle)) { high = middle } else { low = middle }
  }

  F32.from_ordered_bits(high)
}

simd fn count_above(scores: [F32], floor: F32) -> u32 {
  require scores.size <= 0xffff_ffff

  simd512.enable()
  var count: u32 = 0
  for score in scores { count += u32(score > floor) }
  count
}

// Adds up the powers of the scores that are above `floor`. A long sum in single precision would
// lose the small ones, and one that's all in double precision would take twice as long.
simd fn power_above(scores: [F32], powers: [F32], floor: F32) -> F64 {
  require powers.size == scores.size

  size = depth * lanes
  var totals = [0.0; lanes]
  for block in 0..scores.size / size {
    (some_scores, some_powers) = (scores[block * size..][..size], powers[block * size..][..size])
    var sums = [F32(0); lanes]
    for row in 0..depth {
      for lane in 0..lanes {
        (score, power) = (some_scores[row * lanes + lane], some_powers[row * lanes + lane])
        sums[lane] += if score > floor { power } else { 0.0 }
      }
    }

    for lane in 0..lanes { totals[lane] += F64(sums[lane]) }
  }

  var total = 0.0
  for lane in 0..lanes { total += totals[lane] }
  for at in scores.size - scores.size % size..scores.size {
    if scores[at] > floor { total += F64(powers[at]) }
  }

  total
}

// Keeps the scores that are above `last`, and the first `ties` of those that equal it.
simd fn cut(edit scores: [F32], last: F32, ties: Int) {
  var end: Size = 0, seen = 0
  while end < scores.size and seen < ties {
    seen += Int(scores[end] == last)
    end += 1
  }

  for edit score in scores[..end] {
    score = if score >= last { score } else { removed }
  }

  for edit score in scores[end..] {
    score = if score > last { score } else { removed }
  }
}
