import random

fn top_k(scores: [F32], count: TopK) -> List<F32> {
  var row = copy scores
  keep_top_k(edit row, scores.max() else panic("no scores"), count)
  row
}

test "ties go to the lower token, and 0 ties with -0" {
  expect top_k([1.0, 2.0, 1.0, 1.0], 3) == [1.0, 2.0, 1.0, removed]
  expect top_k([-0.0, 0.0, -1.0], 1) == [0.0, removed, removed]
}

test "a removed score stays removed, and takes no other's place" {
  scores = [removed, -F32.max_value(), removed, F32.max_value()]
  expect top_k(scores, each(2, 3, 4, Int.max_value())) == scores
}

// Scores that tie, that differ in just a few bits, or that are far apart.
fn awkward_scores(edit rng: random.Rng) -> List<F32> {
  center = u32(rng.below(1 << 32))
  List.filled_by(rng.between(1, 140), _ => {
    change = u32(rng.below(4)) << [0, 10, 21, 30][rng.below(4)]
    score = F32.from_bits(center ^ change ^ u32(rng.below(2)))
    if score.is_finite() and rng.chance(0.9) { score } else { removed }
  })
}

test "top-k keeps the scores that a sort puts first" (seed: u32) {
  var rng = random.new(seed)
  scores = awkward_scores(edit rng)
  if scores.all(score => score == removed) { return }
  count = rng.between(1, scores.size + 1)

  var expected = List.filled(scores.size, removed)
  for at in List.filled_by(scores.size, at => at).sorted_by(at => -scores[at]).first_items(count) {
    expected[at] = scores[at]
  }

  expect top_k(scores, count) == expected
}

fn top_p(scores: [F32], p: TopP, temperature: Temperature = 1.0) -> List<F32> {
  var row = copy scores, powers = List.filled(scores.size, F32(0))
  keep_top_p(edit row, scores.max() else panic("no scores"), temperature, p, edit powers)
  row
}

test "a sum that's exactly P is enough" {
  (size, p, count) = each((4, 0.5, 2), (14, 0.5, 7), (5, 0.2, 1), (10, 0.3, 3), (100, 0.9, 90))
  expect top_p(List.filled(size, F32(3)), p)
    == List.filled(count, F32(3)) + List.filled(size - count, removed)
}

test "the least P keeps one token, and a P of 1 keeps even those with no chance" {
  expect top_p([0.0, 1.0, 1.0], F64.from_bits(1)) == [removed, 1.0, removed]
  expect top_p([0.0, -1000.0], 1.0) == [0.0, -1000.0]
}

test "top-p goes by the scores, even if their probabilities round to the same number" {
  expect top_p([1.0, 2.0, 4.0, 3.0], 0.5, F32.max_value()) == [removed, removed, 4.0, 3.0]
}

test "a long tail of small probabilities counts" {
  // Each of the 10,000 has a probability of 1.03e-10, so it takes 5,128 of them. Rounding may lose
  // the 7 that are added to the top one in single precision.
  kept =
    top_p([F32(0)] + List.filled(10_000, F32(-23)), 1.0 - 5e-7).count(score => score != removed)
  expect (kept - 1 - 5128).abs() <= 7
}
