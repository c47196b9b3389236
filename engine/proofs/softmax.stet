// Why softmax's outputs sum to one.
//
// Each sum in single precision is compared with the same terms added in order in double precision.
// A rounding to single precision is off by at most 6e-8 of its result. Bounds are relative to a
// total plus 0.001, since a lane's total may be zero, and the prover asks for the sign of whatever
// may be negative.

part of softmax

spec fn are_fractions(row: [F32]) -> Bool {
  every x in row { 0.0 <= x <= 1.0 }
}

spec fn is_within(x: F64, target: F64, bound: F64) -> Bool { target - bound <= x <= target + bound }

// Of the first `count` numbers, adds every `stride`th one, starting at index `lane`.
spec fn partial_sum(row: [F32], lane: Int, stride: Int, count: Int) -> F64 {
  require stride > 0, count <= row.size

  if count <= 0 { return 0.0 }
  before = partial_sum(row, lane, stride, count - 1)
  if (count - 1) % stride == lane { before + F64(row[count - 1]) } else { before }
}

spec fn power_of(score: F32, top: F32, temperature: Temperature) -> F32 {
  opaque
  ((score - top) / temperature).exp()
}

spec fn have_summed(sums: [F32; lanes], excess: [F32; lanes], row: [F32], count: Int) -> Bool {
  count <= row.size and every lane in 0..lanes {
    identical(sums[lane], lane_sum(row, lane, count).sum)
      and identical(excess[lane], lane_sum(row, lane, count).excess)
  }
}

spec data Kahan { sum: F32, excess: F32 }

// What a lane holds after the first `count` numbers.
spec fn lane_sum(row: [F32], lane: Int, count: Int) -> Kahan {
  require count <= row.size

  if count <= 0 { return Kahan { sum: 0.0, excess: 0.0 } }
  before = lane_sum(row, lane, count - 1)
  if (count - 1) % lanes == lane { before.plus(row[count - 1]) } else { before }
}

spec fn Kahan.plus(self, term: F32) -> Kahan {
  corrected = term - @excess
  Kahan { sum: @sum + corrected, excess: ((@sum + corrected) - @sum) - corrected }
}

// The sum of every `stride`th lane, in the order that the code adds them.
spec fn tree_sum(row: [F32], lane: Int, stride: Int) -> F32 {
  require stride > 0
  decreases max(lanes - stride, 0)

  if stride >= lanes { return lane_sum(row, lane, row.size).sum }
  tree_sum(row, lane, 2 * stride) + tree_sum(row, lane + stride, 2 * stride)
}

// How far a compensated sum may be from its total. It hardly grows with the count.
spec fn allowance(total: F64, count: Int) -> F64 {
  require 0 <= count <= longest_proved_row

  (1.5e-7 + F64(count) * 5e-14) * (total + 0.001)
}

spec fn Kahan.tracks(self, total: F64, bound: F64) -> Bool {
  F64(@excess).abs() <= 1.4e-7 * (total + 0.001)
    and is_within(F64(@sum) - F64(@excess), total, bound)
}

proof fn partial_sums_are_bounded(row: [F32], lane: Int, stride: Int, count: Int) {
  require are_fractions(row), stride > 0, 0 <= count <= row.size <= longest_proved_row
  claim 0.0 <= partial_sum(row, lane, stride, count) <= 2.0 * F64(count)

  if count > 0 { partial_sums_are_bounded(row, lane, stride, count - 1) }
}

proof fn errors_add(x: F64, next: F64, total: F64, term: F64, bound: F64, later: F64) {
  require 0.0 <= bound <= 1e-6 * (total + 0.001), 0.0 <= total <= 1e7, 0.0 <= term <= 1.0
  require bound + 1.45e-7 * term + 4.4e-14 * (total + 0.001) <= later <= 100.0
  require is_within(x, total, bound)
  require is_within(next, x + term, 1.4e-7 * term + 4e-14 * (total + 0.001))
  claim is_within(next, total + term, later) by { cases x >= 0.0, next >= 0.0 }
}

proof fn correction_rounds(excess: F32, term: F32, scale: F64) {
  require 0.0 <= term <= 1.0, 0.001 <= scale <= 1e8, F64(excess).abs() <= 1.4e-7 * scale
  claim is_within(
    F64(term - excess),
    F64(term) - F64(excess),
    6.1e-8 * F64(term) + 9e-15 * scale,
  ) by {
    cases excess >= 0.0, term - excess >= 0.0
  }

  claim F64(term - excess).abs() <= 1.001 * F64(term) + 1.5e-7 * scale
}

// The excess holds the addition's error, all but a rounding of the small number that was added.
proof fn excess_is_kept(sum: F32, corrected: F32, term: F32, scale: F64) {
  require 0.0 <= term <= 1.0, 0.001 <= scale <= 1e8, F64(sum).abs() <= 1.001 * scale
  require F64(corrected).abs() <= 1.001 * F64(term) + 1.5e-7 * scale

  spec next = sum + corrected
  spec excess = (next - sum) - corrected
  claim F64(excess).abs() <= 1.3e-7 * (scale + F64(term)) by {
    cases sum >= 0.0, corrected >= 0.0, next - sum >= 0.0
  }

  claim is_within(
    F64(next) - F64(excess),
    F64(sum) + F64(corrected),
    6.2e-8 * F64(term) + 2.5e-14 * scale,
  ) by {
    cases sum >= 0.0, corrected >= 0.0, next - sum >= 0.0, excess >= 0.0
  }
}

proof fn roundings_add(sum: F64, excess: F64, corrected: F64, next: F64, term: F64, scale: F64) {
  require 0.0 <= term <= 1.0,
    0.001 <= scale <= 1e8,
    sum.abs() <= 1.001 * scale,
    excess.abs() <= 1.4e-7 * scale
  require is_within(corrected, term - excess, 6.1e-8 * term + 9e-15 * scale)
  require is_within(next, sum + corrected, 6.2e-8 * term + 2.5e-14 * scale)
  claim is_within(next, sum - excess + term, 1.4e-7 * term + 4e-14 * scale) by {
    cases sum >= 0.0, excess >= 0.0, corrected >= 0.0, next >= 0.0
  }
}

proof fn sum_is_near(lane: Kahan, total: F64, bound: F64) {
  require 0.0 <= total <= 1e7, 0.0 <= bound <= 3.7e-7 * (total + 0.001), lane.tracks(total, bound)
  claim is_within(F64(lane.sum), total, 5.2e-7 * (total + 0.001)) by {
    cases lane.sum >= 0.0, lane.excess >= 0.0
  }

  claim F64(lane.sum).abs() <= 1.001 * (total + 0.001) by {
    cases lane.sum >= 0.0, lane.excess >= 0.0
  }
}

proof fn excess_stays_small(excess: F32, total: F64, term: F32) {
  require 0.0 <= total <= 1e7, 0.0 <= term <= 1.0
  require F64(excess).abs() <= 1.3e-7 * (total + 0.001 + F64(term))
  claim F64(excess).abs() <= 1.4e-7 * (total + F64(term) + 0.001)
}

proof fn bound_widens(x: F64, total: F64, count: Int) {
  require 0 <= count < longest_proved_row, 0.0 <= total <= 1e7
  require is_within(x, total, allowance(total, count))
  claim is_within(x, total, allowance(total, count + 1))
}

proof fn step_tracks(lane: Kahan, term: F32, total: F64, count: Int) {
  require 0 <= count < longest_proved_row, 0.0 <= total <= 1e7, 0.0 <= term <= 1.0
  require lane.tracks(total, allowance(total, count))
  claim lane.plus(term).tracks(total + F64(term), allowance(total + F64(term), count + 1))

  scale = total + 0.001
  corrected = term - lane.excess
  next = F64(lane.plus(term).sum) - F64(lane.plus(term).excess)
  sum_is_near(lane, total, allowance(total, count))
  correction_rounds(lane.excess, term, scale)
  excess_is_kept(lane.sum, corrected, term, scale)
  excess_stays_small(lane.plus(term).excess, total, term)
  roundings_add(F64(lane.sum), F64(lane.excess), F64(corrected), next, F64(term), scale)
  errors_add(
    F64(lane.sum) - F64(lane.excess),
    next,
    total,
    F64(term),
    allowance(total, count),
    allowance(total + F64(term), count + 1),
  )
}

proof fn lane_tracks(row: [F32], lane: Int, count: Int) {
  require are_fractions(row), 0 <= count <= row.size <= longest_proved_row

  spec total = partial_sum(row, lane, lanes, count)
  claim lane_sum(row, lane, count).tracks(total, allowance(total, count))

  if count == 0 { return }
  before = partial_sum(row, lane, lanes, count - 1)
  lane_tracks(row, lane, count - 1)
  partial_sums_are_bounded(row, lane, lanes, count - 1)
  if (count - 1) % lanes == lane {
    step_tracks(lane_sum(row, lane, count - 1), row[count - 1], before, count - 1)
  } else {
    held = lane_sum(row, lane, count - 1)
    bound_widens(F64(held.sum) - F64(held.excess), before, count - 1)
  }
}

// How far double precision's own sum may move when its terms are regrouped.
spec fn drift(total: F64, count: Int) -> F64 {
  require 0 <= count <= longest_proved_row

  F64(count) * 2e-15 * (total + 0.001)
}

proof fn drift_grows(whole: F64, a: F64, b: F64, term: F64, count: Int) {
  require 0 <= count < longest_proved_row, 0.0 <= term <= 1.0
  require 0.0 <= whole <= 1e7, 0.0 <= a <= 1e7, 0.0 <= b <= 1e7
  require is_within(a + b, whole, drift(whole, count))
  claim is_within((a + term) + b, whole + term, drift(whole + term, count + 1))
  claim is_within(a + (b + term), whole + term, drift(whole + term, count + 1))
  claim is_within(a + b, whole, drift(whole, count + 1))
}

proof fn partial_sum_splits(row: [F32], lane: Int, stride: Int, count: Int) {
  require are_fractions(row), 0 <= count <= row.size <= longest_proved_row
  require stride is 1 | 2 | 4 | 8, 0 <= lane < stride

  spec whole = partial_sum(row, lane, stride, count)
  spec halves =
    partial_sum(row, lane, 2 * stride, count) + partial_sum(row, lane + stride, 2 * stride, count)
  claim is_within(halves, whole, drift(whole, count))

  if count == 0 { return }
  at = count - 1
  prove (at % stride == lane)
      == (at % (2 * stride) == lane or at % (2 * stride) == lane + stride) by {
    cases stride
  }

  partial_sum_splits(row, lane, stride, at)
  partial_sums_are_bounded(row, lane, stride, at)
  partial_sums_are_bounded(row, lane, 2 * stride, at)
  partial_sums_are_bounded(row, lane + stride, 2 * stride, at)
  drift_grows(
    partial_sum(row, lane, stride, at),
    partial_sum(row, lane, 2 * stride, at),
    partial_sum(row, lane + stride, 2 * stride, at),
    F64(row[at]),
    at,
  )
}

// Each level of the tree adds a rounding, and has twice as many lanes below it.
spec fn tree_error(total: F64, stride: Int) -> F64 {
  match stride {
    16 => 5.2e-7 * total + 1e-9
    8 => 5.9e-7 * total + 3e-9
    4 => 6.6e-7 * total + 7e-9
    2 => 7.3e-7 * total + 15e-9
    else => 8e-7 * total + 31e-9
  }
}

spec fn is_level_sum(x: F32, total: F64, stride: Int) -> Bool {
  opaque
  is_within(F64(x), total, tree_error(total, stride))
}

proof fn level_rounds(x: F32, y: F32, a: F64, b: F64, whole: F64, stride: Int, count: Int) {
  require stride is 1 | 2 | 4 | 8, 0 <= count <= longest_proved_row
  require 0.0 <= whole <= 1e7, 0.0 <= a <= 1e7, 0.0 <= b <= 1e7
  require is_level_sum(x, a, 2 * stride), is_level_sum(y, b, 2 * stride)
  require is_within(a + b, whole, drift(whole, count))
  claim is_level_sum(x + y, whole, stride)

  prove 0.0 <= drift(whole, count) <= 8.5e-9 * (whole + 0.001)
  prove is_within(a + b, whole, 9e-9 * (whole + 0.001))
  prove is_within(F64(x), a, tree_error(a, 2 * stride))
  prove is_within(F64(y), b, tree_error(b, 2 * stride))
  prove is_within(F64(x + y), whole, tree_error(whole, stride)) by {
    cases stride, x >= 0.0, y >= 0.0
  }
}

// This is kept apart from the row, since together they take a search that an importer gives up on.
proof fn lane_is_lowest_level(lane: Kahan, total: F64, count: Int) {
  require 0 <= count <= longest_proved_row, 0.0 <= total <= 1e7
  require lane.tracks(total, allowance(total, count))
  claim is_level_sum(lane.sum, total, lanes)

  // The tree's lowest level allows for just a lane's own error.
  sum_is_near(lane, total, allowance(total, count))
}

proof fn lane_is_near(row: [F32], lane: Int) {
  require are_fractions(row), row.size <= longest_proved_row

  spec whole = partial_sum(row, lane, lanes, row.size)
  claim is_level_sum(lane_sum(row, lane, row.size).sum, whole, lanes)

  partial_sums_are_bounded(row, lane, lanes, row.size)
  lane_tracks(row, lane, row.size)
  lane_is_lowest_level(lane_sum(row, lane, row.size), whole, row.size)
}

proof fn tree_is_near(row: [F32], lane: Int, stride: Int) {
  require are_fractions(row), row.size <= longest_proved_row
  require stride is 1 | 2 | 4 | 8 | 16, 0 <= lane < stride
  decreases lanes - stride
  claim is_level_sum(tree_sum(row, lane, stride), partial_sum(row, lane, stride, row.size), stride)

  if stride == lanes {
    lane_is_near(row, lane)
    return
  }

  (wider, other, count) = (2 * stride, lane + stride, row.size)
  (x, y) = (tree_sum(row, lane, wider), tree_sum(row, other, wider))
  (a, b) = (partial_sum(row, lane, wider, count), partial_sum(row, other, wider, count))
  prove identical(tree_sum(row, lane, stride), x + y)
  tree_is_near(row, lane, wider)
  tree_is_near(row, other, wider)
  partial_sums_are_bounded(row, lane, stride, count)
  partial_sums_are_bounded(row, lane, wider, count)
  partial_sums_are_bounded(row, other, wider, count)
  partial_sum_splits(row, lane, stride, count)
  level_rounds(x, y, a, b, partial_sum(row, lane, stride, count), stride, count)
}

proof fn total_has_a_one(row: [F32], at: Int, count: Int) {
  require are_fractions(row), 0 <= at < count <= row.size <= longest_proved_row, row[at] == 1.0
  claim partial_sum(row, 0, 1, count) >= 1.0

  partial_sums_are_bounded(row, 0, 1, count - 1)
  if at < count - 1 { total_has_a_one(row, at, count - 1) }
}

spec fn are_divided(quotients: [F32], row: [F32], divisor: F32) -> Bool {
  quotients.size == row.size
    and every at in 0..row.size { identical(quotients[at], row[at] / divisor) }
}

spec fn quotient_error(total: F64, count: Int) -> F64 {
  require 0 <= count <= longest_proved_row

  (6.5e-8 + F64(count) * 5e-15) * (total + 0.001)
}

proof fn quotient_rounds(done: F64, term: F32, divisor: F32, scale: F64) {
  require 0.0 <= done <= 1e8, 0.0 <= term <= 1.0, 0.5 <= divisor <= 1e8
  require 0.001 <= scale <= 1e8, done * F64(divisor) <= 2.0 * scale
  claim is_within(
    (done + F64(term / divisor)) * F64(divisor),
    done * F64(divisor) + F64(term),
    6.1e-8 * F64(term) + 2e-15 * scale,
  )
  claim 0.0 <= term / divisor <= 2.5
}

proof fn quotient_error_grows(x: F64, next: F64, total: F64, term: F64, count: Int) {
  require 0 <= count < longest_proved_row,
    0.0 <= total <= 1e7,
    0.0 <= term <= 1.0,
    x >= 0.0,
    next >= 0.0
  require is_within(x, total, quotient_error(total, count))
  require is_within(next, x + term, 6.1e-8 * term + 2e-15 * (total + 0.001))
  claim is_within(next, total + term, quotient_error(total + term, count + 1))
}

// Multiplying the quotients' total back gives the row's total.
proof fn quotients_add_up(quotients: [F32], row: [F32], divisor: F32, count: Int) {
  require are_fractions(row), 0 <= count <= row.size <= longest_proved_row
  require 0.5 <= divisor <= 1e8, are_divided(quotients, row, divisor)

  spec total = partial_sum(row, 0, 1, count)
  claim 0.0 <= partial_sum(quotients, 0, 1, count) <= 3.0 * F64(count)
  claim is_within(
    partial_sum(quotients, 0, 1, count) * F64(divisor),
    total,
    quotient_error(total, count),
  )

  if count == 0 { return }
  at = count - 1
  (done, before) = (partial_sum(quotients, 0, 1, at), partial_sum(row, 0, 1, at))
  quotients_add_up(quotients, row, divisor, at)
  partial_sums_are_bounded(row, 0, 1, at)
  quotient_rounds(done, row[at], divisor, before + 0.001)
  quotient_error_grows(
    done * F64(divisor),
    (done + F64(row[at] / divisor)) * F64(divisor),
    before,
    F64(row[at]),
    at,
  )
}

proof fn ratio_is_near_one(ratio: F64, divisor: F32, total: F64, count: Int) {
  require 0 <= count <= longest_proved_row,
    1.0 <= total <= 1e7,
    0.0 <= ratio <= 1e8,
    0.5 <= divisor <= 1e8
  require is_within(F64(divisor), total, tree_error(total, 1))
  require is_within(ratio * F64(divisor), total, quotient_error(total, count))
  claim (ratio - 1.0).abs() <= tolerance
}

proof fn power_is_a_fraction(score: F32, top: F32, temperature: Temperature) {
  require exp_gives_fractions(), top.is_finite(), score <= top
  claim 0.0 <= power_of(score, top, temperature) <= 1.0
  claim if score == top { power_of(score, top, temperature) == 1.0 }

  exponent = (score - top) / temperature
  prove exponent <= 0.0
  prove if score == top { exponent == 0.0 }
  exp_is_a_fraction(exponent)
}

proof fn removed_has_no_power(score: F32, top: F32, temperature: Temperature) {
  require top.is_finite()
  claim if score == removed { power_of(score, top, temperature) == 0.0 }

  if score == removed { same_exp((score - top) / temperature, removed) }
}

// The prover can work out `exp` of a constant, and this passes that on.
proof fn same_exp(x: F32, y: F32) {
  require identical(x, y)
  claim identical(x.exp(), y.exp())
}

proof fn exp_is_a_fraction(x: F32) {
  require exp_gives_fractions(), x <= 0.0
  claim 0.0 <= x.exp() <= 1.0
  claim if x == 0.0 { x.exp() == 1.0 }
}

proof fn is_normalized(quotients: [F32], row: [F32], one_at: Int) {
  require are_fractions(row), 0 <= one_at < row.size <= longest_proved_row, row[one_at] == 1.0
  require are_divided(quotients, row, tree_sum(row, 0, 1))
  claim every quotient in quotients { quotient.is_finite() and quotient >= 0.0 }
  claim (partial_sum(quotients, 0, 1, row.size) - 1.0).abs() <= tolerance

  (total, divisor) = (partial_sum(row, 0, 1, row.size), tree_sum(row, 0, 1))
  partial_sums_are_bounded(row, 0, 1, row.size)
  total_has_a_one(row, one_at, row.size)
  tree_is_near(row, 0, 1)
  prove 0.5 <= divisor <= 1e8
  quotients_add_up(quotients, row, divisor, row.size)
  ratio_is_near_one(partial_sum(quotients, 0, 1, row.size), divisor, total, row.size)
}

// A row with a single 1 among zeros sums to one.
pub proof fn certainty_is_normalized(row: [F32], one_at: Int) {
  require is_certain(row, one_at)
  claim are_probabilities(row)

  zeros_add_nothing(row, one_at, row.size)
}

spec fn is_certain(row: [F32], one_at: Int) -> Bool {
  0 <= one_at < row.size and every at in 0..row.size {
    row[at] == if at == one_at { 1.0 } else { 0.0 }
  }
}

proof fn zeros_add_nothing(row: [F32], one_at: Int, count: Int) {
  require is_certain(row, one_at), 0 <= count <= row.size
  claim partial_sum(row, 0, 1, count) == if count > one_at { 1.0 } else { 0.0 }

  if count > 0 { zeros_add_nothing(row, one_at, count - 1) }
}
