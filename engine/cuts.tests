import random

fn top_k(scores: [F32], count: TopK) -> List<F32> {
  var row = copy scores, weights = List.filled(scores.size, 0)
  keep_top_k(edit row, count, edit weights)
  row
}

test "ties go to the lower token, and 0 ties with -0" {
  expect top_k([1.0, 2.0, 1.0, 1.0], 3) == [1.0, 2.0, 1.0, removed]
  expect top_k([-0.0, 0.0, -1.0], 1) == [0.0, removed, removed]
}

test "a removed score stays removed, and takes no other's place" {
  scores = [removed, -F32.max_value(), removed, F32.max_value()]
  expect top_k(scores, each(2, 3, 4, Int.max_value())) == scores
}

// Scores that tie, that differ only in the last bits of one of their digits, or that are far apart.
fn awkward_scores(edit rng: random.Rng) -> List<F32> {
  center = u32(rng.below(1 << 32))
  List.filled_by(rng.between(1, 140), _ => {
    change = u32(rng.below(4)) << [0, 10, 21, 30][rng.below(4)]
    score = F32.from_bits(center ^ change ^ u32(rng.below(2)))
    if score.is_finite() and rng.chance(0.9) { score } else { removed }
  })
}

test "the best scores are those that a sort puts first, for any weights" (seed: u32) {
  var rng = random.new(seed)
  scores = awkward_scores(edit rng)
  weights = scores.map(_ => rng.below(4))
  target = rng.between(1, weights.sum() + 2)

  var expected = List.filled(scores.size, removed), total = 0
  for at in List.filled_by(scores.size, at => at).sorted_by(at => -scores[at]) {
    if total >= target { break }
    expected[at] = scores[at]
    total += weights[at]
  }

  var row = copy scores
  keep_best(edit row, weights, target)
  expect row == expected
}
