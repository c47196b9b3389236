import math
import random
import ./stepwise { stepwise_softmax }

fn probabilities(scores: [F32], temperature: Temperature = 1.0) -> List<F32>? {
  var row = copy scores
  if softmax(edit row, temperature) { row } else { none }
}

fn is_distribution(row: [F32]) -> Bool {
  row.all(p => 0.0 <= p <= 1.0) and (math.exact_sum(row.map(p => F64(p))) - 1.0).abs() <= 0.000001
}

test "softmax agrees with its definition in double precision" (seed: u32) {
  var rng = random.new(seed)
  scores = List.filled_by(rng.between(1, 100), _ => F32(rng.normal() * 3.0))
  temperature = F32(0.5 + rng.float() * 2.0)
  powers = scores.map(score => (F64(score) / F64(temperature)).exp())
  row = try probabilities(scores, temperature)
  expect is_distribution(row)
  expect row == stepwise_softmax(scores, temperature)
  for at, power in powers {
    expected = power / math.exact_sum(powers)
    expect (F64(row[at]) - expected).abs() <= expected * 0.00001
  }
}

test "any finite scores give a distribution" (scores: List<F32>, temperature: Temperature) {
  row = scores.filter(score => score.is_finite())
  if row.is_empty() { return }
  expect is_distribution(try probabilities(row, temperature))
}

test "a row that's longer than the proof covers gives a distribution" {
  set_time_limit(120s)
  scores = List.filled_by(longest_proved_row + 1, at => F32(at % 1013) / -64.0)
  expect is_distribution(try probabilities(scores))
}

test "scores whose powers would overflow or vanish still share the probability" {
  expect probabilities([1000.0, 1000.0]) == [0.5, 0.5]
  expect probabilities([-1000.0, -1000.0]) == [0.5, 0.5]
  expect probabilities([-F32.max_value(), F32.max_value()]) == [0.0, 1.0]
  expect probabilities([F32.max_value()]) == [1.0]
}

test "extreme temperatures pick the top scores, or ignore the scores" {
  expect probabilities([3.0, 2.0, 3.0], F32.from_bits(1)) == [0.5, 0.0, 0.5]
  expect probabilities([3.0, -2.0], F32.max_value()) == [0.5, 0.5]
}

test "the largest score is found in any place" {
  var scores = List.filled(37, F32(-500))
  at = each(0..37)
  scores[at] = -1.0
  expect largest(scores) == -1.0
  expect (try probabilities(scores))[at] == 1.0
}

test "a score that isn't finite is refused in any place" {
  var scores = List.filled(37, F32(1))
  scores[each(0, 15, 16, 31, 32, 36)] = each(F32.nan(), F32.infinity(), -F32.infinity())
  expect probabilities(scores) is none
}

test "a long row of small powers isn't lost beside a large one" {
  // At -17, a power is less than half of the last place of 1, so a plain sum would drop them all.
  var scores = List.filled(50_001, F32(each(-17.0, -9.0, -0.1)))
  scores[0] = 0.0
  expect is_distribution(try probabilities(scores))
}
