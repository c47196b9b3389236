import ./controls { Lookback, RepeatPenalty }
import ./cuts { TopK, TopP }
import ./model { Model }
import ./reply { Reply, Stop }
import ./samples { constant_file, constant_logits, constant_model, letters, sample_file, small }
import ./session { Problem, Session }
import ./softmax { softmax }
import ./vocabulary { Token }
import ./writer { encode_model }

fn choices(take sampler: Sampler, logits: [F32], count: Size) -> List<Size?> {
  var scratch = List.filled(logits.size, F32(0)), powers = List.filled(logits.size, F32(0))
  List.filled_by(count, _ => sampler.choose(logits, Recent.new(1), edit scratch, edit powers))
}

test "greedy sampling takes the first of the highest scores" (scores: List<i8>) {
  top = scores.max() else return
  expect choices(Sampler.greedy(), scores.map(score => F32(score)), 1) == [scores.find(top)]
}

test "tokens are drawn as often as their scores and the temperature say" {
  // At temperature 1 the odds are 1 : 4 : 0 : 9, and at 2 they're the square roots of those.
  logits = [F32(0), F32(4).ln(), -1000.0, F32(9).ln()]
  (temperature, odds) = each((F32(1), [1, 4, 0, 9]), (F32(2), [1, 2, 0, 3]))
  drawn = choices(Sampler.with_temperature(temperature, 7), logits, 4200)
  for token, share in odds {
    // That's within four standard deviations, and exactly for a token that has no chance.
    expected = 4200 * share / odds.sum()
    expect (drawn.count(choice => choice == token) - expected).abs() <= 4 * expected.isqrt()
  }
}

test "a token with no chance covers no point" {
  expect index_at([0.0, 0.5, 0.0, 0.25, 0.0], 0.0) == 1
  expect index_at([0.0, 0.5, 0.0, 0.25, 0.0], 0.5) == 3
  expect index_at([0.0, 0.5, 0.0, 0.25, 0.0], 0.75) is none
}

test "scores that aren't finite give no token" {
  sampler = each(Sampler.greedy(), Sampler.with_temperature(1.0, 0))
  expect choices(sampler, [1.0, F32.nan()], 1) == [none]
}

fn started(model: Model, prompt: [Token] = [4], window: Int = 8) -> Session {
  var session = Session.new(model, window)
  session.feed(prompt)
  session
}

// Gives probabilities to three places, with a bare 0 or 1 only for one that's exact.
fn shown(probabilities: [F32]) -> Text {
  probabilities.map(p => if p == 0.0 or p == 1.0 { "{p}" } else { p.to_fixed(3) }).join(" ")
}

fn chances(sampler: Sampler, prompt: [Token] = [4]) -> Text {
  model = constant_model()
  var session = started(model, prompt)
  shown(session.probabilities(sampler))
}

test "a sampler's probabilities can be asked for" {
  expect chances(Sampler.with_temperature(1.0, 0)) == "0.529 0.195 0.195 0.072 0.010"
  expect chances(Sampler.greedy()) == "1 0 0 0 0"
  expect chances(Sampler.greedy(), []) fails :no_prompt
}

test "asking for probabilities changes no later token" (seed: u64) {
  model = Model.from_bytes(sample_file(small))
  controls = each(Controls {}, Controls { banned: [1], repeat_penalty: 1.5, top_k: 3, top_p: 0.9 })
  sampler = each(Sampler.greedy(controls), Sampler.with_temperature(1.0, seed, controls))
  var asked = started(model), asker = copy sampler
  var unasked = started(model), other = copy sampler
  for _ in 0..20 {
    _ = asked.probabilities(asker)
    expect asked.length == unasked.length and asked.logits() == unasked.logits()
    expect asked.next(edit asker) == unasked.next(edit other)
  }
}

fn warm(controls: Controls, temperature: Temperature = 1.0) -> Sampler {
  Sampler.with_temperature(temperature, 7, controls)
}

fn produced(take sampler: Sampler, count: Size, window: Int = 8) -> List<Token> {
  model = constant_model()
  var session = started(model, window: window)
  List.filled_by(count, _ => session.next(edit sampler))
}

test "a banned token has no chance at any temperature, though it may be fed" {
  controls = Controls { banned: [4, 0, 4] }
  expect chances(warm(controls)) == "0 0.422 0.422 0.155 0"
  expect chances(warm(controls, F32.max_value())) == "0 0.333 0.333 0.333 0"
  expect chances(warm(controls, F32.from_bits(1))) == "0 0.500 0.500 0 0"
  expect chances(Sampler.greedy(controls)) == "0 1 0 0 0"
  expect Set.of(produced(warm(controls, F32.max_value()), 100)) == Set.of([Token(1), 2, 3])
}

test "what rounding leaves over doesn't go to a banned token" {
  var scratch = [F32(0); 3]
  sampler = warm(Controls { banned: [0] })
  expect sampler.likeliest([9.0, -F32.max_value(), -F32.max_value()], Recent.new(1), edit scratch)
    == 1
}

test "a penalty no longer counts the tokens that were taken back" {
  model = constant_model()
  var session = started(model, [3, 0, 4])
  sampler = warm(Controls { repeat_penalty: 2.0 })
  expect shown(session.probabilities(sampler)) == "0.296 0.296 0.296 0.109 0.002"
  session.take_back(2)
  expect shown(session.probabilities(sampler)) == "0.529 0.195 0.195 0.072 0.010"
}

test "a penalty looks back from the last token that remains" {
  model = constant_model()
  var session = started(model, [0, 3])
  sampler = warm(Controls { repeat_penalty: 2.0, lookback: 1 })
  expect shown(session.probabilities(sampler)) == "0.529 0.195 0.195 0.072 0.010"
  session.take_back(1)
  expect shown(session.probabilities(sampler)) == "0.293 0.293 0.293 0.108 0.015"
}

test "banning the stop token forces a long reply" {
  model = constant_model()
  var session = started(model), sampler = Sampler.greedy(Controls { banned: [0] }), text = ""
  stop = Stop { max_tokens: 3, token: 0 }
  reply = session.generate(edit sampler, stop, piece => text.add(piece.utf8_lossy()))
  expect text == "bbb" and reply == Reply { ending: :max_tokens, token_count: 3 }
}

test "a sampler that doesn't fit the vocabulary is refused, and nothing changes" {
  (controls, problem) = each(
    (Controls { banned: [5] }, Problem.unknown_token(5)),
    (Controls { banned: [0, 9, 1, 2, 5] }, Problem.unknown_token(9)),
    (Controls { exempt: [5] }, Problem.unknown_token(5)),
    (Controls { banned: [7], exempt: [5] }, Problem.unknown_token(7)),
    (Controls { banned: [0, 1, 2, 3, 4], exempt: [5] }, Problem.unknown_token(5)),
    (Controls { banned: [4, 3, 2, 1, 0, 0] }, Problem.all_banned),
  )

  model = constant_model()
  prompt = [Token(4)][..each(0, 1)]
  var session = started(model, prompt), sampler = warm(controls), text = ""
  stop = Stop { max_tokens: each(0, 3) }
  expect session.next(edit sampler) fails problem
  expect session.probabilities(sampler) fails problem
  expect session.generate(edit sampler, stop, _ => text.add("?")) fails problem
  expect session.generate(
    edit sampler,
    Stop { ..stop, token: 6 },
    _ => text.add("?"),
  ) fails Problem.unknown_token(6)
  expect text == "" and session.length == prompt.size

  // It has used none of its random numbers, as a model that it does fit shows.
  larger = Model.from_bytes(constant_file([0.0; 10]))
  var first = started(larger), second = started(larger), unused = warm(controls)
  for _ in 0..20 { expect first.next(edit sampler) == second.next(edit unused) }
}

test "a token that's banned twice only counts once" {
  expect produced(warm(Controls { banned: [0, 0, 1, 2, 3] }), 3) == [4, 4, 4]
}

test "a penalty lowers the latest tokens, apart from exempt ones" {
  controls = Controls { repeat_penalty: 4.0, lookback: 2 }
  expect produced(Sampler.greedy(controls), 6) == [0, 1, 2, 0, 1, 2]
  expect produced(Sampler.greedy(Controls { ..controls, exempt: [1] }), 6) == [0, 1, 1, 0, 1, 1]
  expect produced(Sampler.greedy(controls), 6, window: 1) == [0, 1, 0, 1, 0, 1]

  whole_window = Controls { ..controls, lookback: each(none, 8, Int.max_value()) }
  expect produced(Sampler.greedy(whole_window), 6) == [0, 1, 2, 0, 0, 0]
}

test "the logits stay the model's own" {
  model = constant_model()
  var session = started(model)
  var sampler = Sampler.greedy(Controls { banned: [3], repeat_penalty: 4.0 })
  for _ in 0..6 {
    _ = session.next(edit sampler)
    _ = session.probabilities(sampler)
    expect session.logits() == constant_logits
  }
}

test "a token is lowered once, and not after a reset or for a refused prompt" {
  model = constant_model()
  var session = started(model, [0, 0, 4])
  sampler = warm(Controls { repeat_penalty: 2.0 })
  expect shown(session.probabilities(sampler)) == "0.296 0.296 0.296 0.109 0.002"

  session.reset()
  session.feed([3])
  expect session.feed([0, 5]) fails :unknown_token(5)
  expect shown(session.probabilities(sampler)) == "0.529 0.195 0.195 0.072 0.010"
}

test "a token that another sampler made is lowered too" {
  model = constant_model()
  var session = started(model), plain = Sampler.greedy()
  var penalizing = Sampler.greedy(Controls { repeat_penalty: 4.0 })
  expect session.next(edit plain) == 0
  expect session.next(edit penalizing) == 1
}

test "an overflow forgets the tokens to lower" {
  // Every logit is the same positive number, and only the key of token 4 is too large.
  file = encode_model(small, letters(small), (tensor, row, column) => match tensor {
    :embedding if column == Int(row == 4) => 1.0
    :layer(0, :attention_norm) | :final_norm | :output => 1.0
    :layer(0, :key) if column == 1 => 60_000.0
    else => 0.0
  })

  model = Model.from_bytes(file)
  var session = started(model, [0, 1])
  sampler = Sampler.greedy(Controls { repeat_penalty: 2.0 })
  expect shown(session.probabilities(sampler)) == "0 0 1 0 0"
  expect session.feed([4]) fails :overflow
  session.feed([3])
  expect shown(session.probabilities(sampler)) == "1 0 0 0 0"
}

test "a huge penalty stops at the lowest finite score, which still beats a banned token" {
  controls = Controls { banned: [0, 1, 2, 3], repeat_penalty: 3e38, exempt: [0] }
  sampler = each(Sampler.greedy(controls), warm(controls), warm(controls, F32.max_value()))
  expect chances(sampler) == "0 0 0 0 1"
  expect produced(sampler, 3) == [4, 4, 4]
}

test "top-k keeps the highest scores that aren't banned" {
  expect chances(warm(Controls { top_k: 2 })) == "0.731 0.269 0 0 0"
  expect chances(warm(Controls { top_k: 3 })) == "0.576 0.212 0.212 0 0"
  expect chances(warm(Controls { top_k: 2, banned: [0] })) == "0 0.500 0.500 0 0"
  expect chances(warm(Controls { top_k: 4, banned: [0, 1, 3] })) == "0 0 0.953 0 0.047"
}

test "only the tokens that top-k keeps are drawn, as often as their probabilities say" {
  set_time_limit(120s)
  tokens = produced(warm(Controls { top_k: 2 }), 10_000)
  expect tokens.all(token => token <= 1)

  // That's four standard deviations.
  expect (tokens.count(token => token == 0) - 7311).abs() <= 178
}

test "top-p keeps the fewest tokens that reach it, after top-k and at the temperature" {
  expect chances(warm(Controls { top_p: 0.5 })) == "1 0 0 0 0"
  expect chances(warm(Controls { top_p: 0.7 })) == "0.731 0.269 0 0 0"
  expect chances(warm(Controls { top_p: 0.7, top_k: 2 })) == "1 0 0 0 0"
  expect chances(warm(Controls { top_p: 0.5 }, 2.0)) == "0.622 0.378 0 0 0"
}

test "controls that lower and remove nothing change no token" (seed: u64) {
  model = constant_model()
  controls = each(
    Controls { banned: [], repeat_penalty: 1.0, top_k: 9, top_p: 1.0 },
    Controls { repeat_penalty: 2.0, exempt: [0, 1, 2, 4], top_k: 5, top_p: 0.999 },
  )

  // This is how tokens were drawn before there were controls.
  var rng = random.new(seed), row = copy constant_logits
  expect softmax(edit row, 1.0)
  expected = List.filled_by(100, _ => Token(index_at(row, rng.float()) else 0))
  expect produced(Sampler.with_temperature(1.0, seed, controls), 100) == expected
  expect produced(Sampler.with_temperature(1.0, seed), 100) == expected
}

test "a user's settings can be tested before they're used" {
  expect [0, 1].map(n => Lookback.of(n)) == [none, 1] and [0, 1].map(k => TopK.of(k)) == [none, 1]
  expect RepeatPenalty.of(1.0) == 1.0 and TopP.of(1.0) == 1.0
  expect [F32(0.9), F32.infinity(), F32.nan()].all(r => RepeatPenalty.of(r) is none)
  expect [0.0, 1.000000001, F64.nan()].all(p => TopP.of(p) is none)
}
