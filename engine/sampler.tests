fn choices(take sampler: Sampler, logits: [F32], count: Size) -> List<Size?> {
  var scratch = List.filled(logits.size, F32(0))
  List.filled_by(count, _ => sampler.choose(logits, edit scratch))
}

test "greedy sampling takes the first of the highest scores" (scores: List<i8>) {
  top = scores.max() else return
  expect choices(Sampler.greedy(), scores.map(score => F32(score)), 1) == [scores.find(top)]
}

test "tokens are drawn as often as their scores and the temperature say" {
  // At temperature 1 the odds are 1 : 4 : 0 : 9, and at 2 they're the square roots of those.
  logits = [F32(0), F32(4).ln(), -1000.0, F32(9).ln()]
  (temperature, odds) = each((F32(1), [1, 4, 0, 9]), (F32(2), [1, 2, 0, 3]))
  drawn = choices(Sampler.with_temperature(temperature, 7), logits, 4200)
  for token, share in odds {
    // That's within four standard deviations, and exactly for a token that has no chance.
    expected = 4200 * share / odds.sum()
    expect (drawn.count(choice => choice == token) - expected).abs() <= 4 * expected.isqrt()
  }
}

test "a token with no chance covers no point" {
  expect index_at([0.0, 0.5, 0.0, 0.25, 0.0], 0.0) == 1
  expect index_at([0.0, 0.5, 0.0, 0.25, 0.0], 0.5) == 3
  expect index_at([0.0, 0.5, 0.0, 0.25, 0.0], 0.75) is none
}

test "scores that aren't finite give no token" {
  sampler = each(Sampler.greedy(), Sampler.with_temperature(1.0, 0))
  expect choices(sampler, [1.0, F32.nan()], 1) == [none]
}
