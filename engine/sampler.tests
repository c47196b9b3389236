import ./helpers { chances, no_tokens, prediction_of, produced, started, warm }
import ./model { Model }
import ./samples { constant_logits, sample_file, small }
import ./softmax { softmax }

fn choices(take sampler: Sampler, logits: [F32], count: Size) -> List<Size?> {
  var prediction = prediction_of(logits)
  List.filled_by(count, _ => sampler.choose(edit prediction, no_tokens()))
}

test "greedy sampling takes the first of the highest scores" (scores: List<i8>) {
  top = scores.max() else return
  expect choices(Sampler.greedy(), scores.map(score => F32(score)), 1) == [scores.find(top)]
}

test "tokens are drawn as often as their scores and the temperature say" {
  // At temperature 1 the odds are 1 : 4 : 0 : 9, and at 2 they're the square roots of those.
  logits = [F32(0), F32(4).ln(), -1000.0, F32(9).ln()]
  (temperature, odds) = each((F32(1), [1, 4, 0, 9]), (F32(2), [1, 2, 0, 3]))
  drawn = choices(Sampler.with_temperature(temperature, 7), logits, 4200)
  for token, weight in odds {
    // That's within four standard deviations, and exactly for a token that has no chance.
    expected = 4200 * weight / odds.sum()
    expect (drawn.count(choice => choice == token) - expected).abs() <= 4 * expected.isqrt()
  }
}

test "with no controls, each token is where one random number falls in the softmax" (seed: u64) {
  var rng = random.new(seed), row = copy constant_logits
  expect softmax(edit row, 1.0)
  expected = List.filled_by(100, _ => Token(index_at(row, rng.float()) else 0))
  expect produced(Sampler.with_temperature(1.0, seed), 100) == expected
}

test "a token with no chance covers no point" {
  expect index_at([0.0, 0.5, 0.0, 0.25, 0.0], 0.0) == 1
  expect index_at([0.0, 0.5, 0.0, 0.25, 0.0], 0.5) == 3
  expect index_at([0.0, 0.5, 0.0, 0.25, 0.0], 0.75) is none
}

test "scores that aren't finite give no token" {
  sampler = each(Sampler.greedy(), Sampler.with_temperature(1.0, 0))
  expect choices(sampler, [1.0, F32.nan()], 1) == [none]
}

test "a sampler's probabilities can be asked for" {
  expect chances(Sampler.with_temperature(1.0, 0)) == "0.529 0.195 0.195 0.072 0.010"
  expect chances(Sampler.greedy()) == "1 0 0 0 0"
  expect chances(Sampler.greedy(), []) fails :no_prompt
}

test "asking for probabilities changes no later token" (seed: u64) {
  model = Model.from_bytes(sample_file(small))
  controls = each(Controls {}, Controls { banned: [1], repeat_penalty: 1.5, top_k: 3, top_p: 0.9 })
  sampler = each(Sampler.greedy(controls), Sampler.with_temperature(1.0, seed, controls))
  var asked = started(model), asker = copy sampler
  var unasked = started(model), other = copy sampler
  for _ in 0..20 {
    _ = asked.probabilities(asker)
    expect asked.length == unasked.length and asked.logits() == unasked.logits()
    expect asked.next(edit asker) == unasked.next(edit other)
  }
}

test "what rounding leaves over doesn't go to a banned token" {
  var prediction = prediction_of([9.0, -F32.max_value(), -F32.max_value()])
  expect warm(Controls { banned: [0] }).likeliest(edit prediction, no_tokens()) == 1
}
