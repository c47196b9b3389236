import random
import ./helpers { chances, no_tokens, prediction_of, produced, shown, started, warm }
import ./model { Model }
import ./plain_sampler { are_chances_of, fewest_to_reach, ranking, plain_probabilities }
import ./reply { Reply, Stop }
import ./sampler { Sampler }
import ./samples {
  constant_file, constant_logits, constant_model, letters, random_tokens, sample_file, small,
}
import ./session { Problem, Session }
import ./shape { Shape }
import ./writer { encode_model }

test "a banned token has no chance at any temperature, though it may be fed" {
  controls = Controls { banned: [4, 0, 4] }
  expect chances(warm(controls)) == "0 0.422 0.422 0.155 0"
  expect chances(warm(controls, F32.max_value())) == "0 0.333 0.333 0.333 0"
  expect chances(warm(controls, F32.from_bits(1))) == "0 0.500 0.500 0 0"
  expect chances(Sampler.greedy(controls)) == "0 1 0 0 0"
  expect Set.of(produced(warm(controls, F32.max_value()), 100)) == Set.of([Token(1), 2, 3])
}

test "banning the stop token forces a long reply" {
  model = constant_model()
  var session = started(model), sampler = Sampler.greedy(Controls { banned: [0] }), text = ""
  stop = Stop { max_tokens: 3, token: 0 }
  reply = session.generate(edit sampler, stop, piece => text.add(piece.utf8_lossy()))
  expect text == "bbb" and reply == Reply { ending: :max_tokens, token_count: 3 }
}

test "a sampler that doesn't fit the vocabulary is refused, and nothing changes" {
  (controls, problem) = each(
    (Controls { banned: [5] }, Problem.unknown_token(5)),
    (Controls { banned: [0, 9, 1, 2, 5] }, Problem.unknown_token(9)),
    (Controls { exempt: [5] }, Problem.unknown_token(5)),
    (Controls { banned: [7], exempt: [5] }, Problem.unknown_token(7)),
    (Controls { banned: [0, 1, 2, 3, 4], exempt: [5] }, Problem.unknown_token(5)),
    (Controls { banned: [4, 3, 2, 1, 0, 0] }, Problem.all_banned),
  )

  model = constant_model()
  prompt = [Token(4)][..each(0, 1)]
  var session = started(model, prompt), sampler = warm(controls), text = ""
  stop = Stop { max_tokens: each(0, 3) }
  expect session.next(edit sampler) fails problem
  expect session.probabilities(sampler) fails problem
  expect session.generate(edit sampler, stop, _ => text.add("?")) fails problem
  expect session.generate(
    edit sampler,
    Stop { ..stop, token: 6 },
    _ => text.add("?"),
  ) fails Problem.unknown_token(6)
  expect text == "" and session.length == prompt.size

  // It has used none of its random numbers, as a model that it does fit shows.
  larger = Model.from_bytes(constant_file([0.0; 10]))
  var first = started(larger), second = started(larger), unused = warm(controls)
  for _ in 0..20 { expect first.next(edit sampler) == second.next(edit unused) }
}

test "a token that's banned twice only counts once" {
  expect produced(warm(Controls { banned: [0, 0, 1, 2, 3] }), 3) == [4, 4, 4]
}

test "a penalty lowers the latest tokens, apart from exempt ones" {
  controls = Controls { repeat_penalty: 4.0, lookback: 2 }
  expect produced(Sampler.greedy(controls), 6) == [0, 1, 2, 0, 1, 2]
  expect produced(Sampler.greedy(Controls { ..controls, exempt: [1] }), 6) == [0, 1, 1, 0, 1, 1]
  expect produced(Sampler.greedy(controls), 6, window: 1) == [0, 1, 0, 1, 0, 1]

  whole_window = Controls { ..controls, lookback: each(none, 8, Int.max_value()) }
  expect produced(Sampler.greedy(whole_window), 6) == [0, 1, 2, 0, 0, 0]
}

test "the logits stay the model's own" {
  model = constant_model()
  var session = started(model)
  var sampler = Sampler.greedy(Controls { banned: [3], repeat_penalty: 4.0 })
  for _ in 0..6 {
    _ = session.next(edit sampler)
    _ = session.probabilities(sampler)
    expect session.logits() == constant_logits
  }
}

test "a token is lowered once, and not after a reset or for a refused prompt" {
  model = constant_model()
  var session = started(model, [0, 0, 4])
  sampler = warm(Controls { repeat_penalty: 2.0 })
  expect shown(session.probabilities(sampler)) == "0.296 0.296 0.296 0.109 0.002"

  session.reset()
  session.feed([3])
  expect session.feed([0, 5]) fails :unknown_token(5)
  expect shown(session.probabilities(sampler)) == "0.529 0.195 0.195 0.072 0.010"
}

test "a token that another sampler made is lowered too" {
  model = constant_model()
  var session = started(model), plain = Sampler.greedy()
  var penalizing = Sampler.greedy(Controls { repeat_penalty: 4.0 })
  expect session.next(edit plain) == 0
  expect session.next(edit penalizing) == 1
}

test "an overflow forgets the tokens to lower" {
  // Every logit is the same positive number, and only the key of token 4 is too large.
  file = encode_model(small, letters(small), (tensor, row, column) => match tensor {
    :embedding if column == Int(row == 4) => 1.0
    :layer(0, :attention_norm) | :final_norm | :output => 1.0
    :layer(0, :key) if column == 1 => 60_000.0
    else => 0.0
  })

  model = Model.from_bytes(file)
  var session = started(model, [0, 1])
  sampler = Sampler.greedy(Controls { repeat_penalty: 2.0 })
  expect shown(session.probabilities(sampler)) == "0 0 1 0 0"
  expect session.feed([4]) fails :overflow
  session.feed([3])
  expect shown(session.probabilities(sampler)) == "1 0 0 0 0"
}

test "a huge penalty stops at the lowest finite score, which still beats a banned token" {
  controls = Controls { banned: [0, 1, 2, 3], repeat_penalty: 3e38, exempt: [0] }
  sampler = each(Sampler.greedy(controls), warm(controls), warm(controls, F32.max_value()))
  expect chances(sampler) == "0 0 0 0 1"
  expect produced(sampler, 3) == [4, 4, 4]
}

test "top-k keeps the highest scores that aren't banned" {
  expect chances(warm(Controls { top_k: 2 })) == "0.731 0.269 0 0 0"
  expect chances(warm(Controls { top_k: 3 })) == "0.576 0.212 0.212 0 0"
  expect chances(warm(Controls { top_k: 2, banned: [0] })) == "0 0.500 0.500 0 0"
  expect chances(warm(Controls { top_k: 4, banned: [0, 1, 3] })) == "0 0 0.953 0 0.047"
}

test "only the tokens that top-k keeps are drawn, as often as their probabilities say" {
  set_time_limit(120s)
  tokens = produced(warm(Controls { top_k: 2 }), 10_000)
  expect tokens.all(token => token <= 1)

  // That's four standard deviations.
  expect (tokens.count(token => token == 0) - 7311).abs() <= 178
}

test "top-p keeps the fewest tokens that reach it, after top-k and at the temperature" {
  expect chances(warm(Controls { top_p: 0.5 })) == "1 0 0 0 0"
  expect chances(warm(Controls { top_p: 0.7 })) == "0.731 0.269 0 0 0"
  expect chances(warm(Controls { top_p: 0.7, top_k: 2 })) == "1 0 0 0 0"
  expect chances(warm(Controls { top_p: 0.5 }, 2.0)) == "0.622 0.378 0 0 0"
}

test "controls that lower and remove nothing change no token" (seed: u64) {
  controls = each(
    Controls { banned: [], repeat_penalty: 1.0, top_k: 9, top_p: 1.0 },
    Controls { repeat_penalty: 2.0, exempt: [0, 1, 2, 4], top_k: 5, top_p: 0.999 },
  )

  expect produced(Sampler.with_temperature(1.0, seed, controls), 100)
    == produced(Sampler.with_temperature(1.0, seed), 100)
}

test "a user's settings can be tested before they're used" {
  expect [0, 1].map(n => Lookback.of(n)) == [none, 1] and [0, 1].map(k => TopK.of(k)) == [none, 1]
  expect RepeatPenalty.of(1.0) == 1.0 and TopP.of(1.0) == 1.0
  expect [F32(0.9), F32.infinity(), F32.nan()].all(r => RepeatPenalty.of(r) is none)
  expect [0.0, 1.000000001, F64.nan()].all(p => TopP.of(p) is none)
}

// How near to P a sum has to be for rounding to decide, as README.md says.
const margin = 0.000001

fn random_controls(edit rng: random.Rng, size: Size) -> Controls {
  Controls {
    banned: if rng.chance(0.5) { random_tokens(edit rng, size, rng.below(size)) } else { [] },
    repeat_penalty: [F32(1), 1.1, 2.0, 3e38][rng.below(4)],
    lookback: if rng.chance(0.5) { rng.between(1, 8) } else { none },
    exempt: if rng.chance(0.5) { random_tokens(edit rng, size, rng.between(0, size)) } else { [] },
    top_k: if rng.chance(0.5) { rng.between(1, size + 1) } else { none },
    top_p: [1.0, 0.5, 0.9999999, 1.0 - rng.float(), 1.0 - rng.float()][rng.below(5)],
  }
}

test "any controls give the plain account's probabilities, through a conversation" (seed: u32) {
  var rng = random.new(seed)
  size = if rng.chance(0.7) { rng.between(1, 9) } else { rng.between(120, 150) }

  // Half of the models have logits that tie.
  model = Model.from_bytes(
    if rng.chance(0.5) {
      constant_file(List.filled_by(size, _ => F32(rng.between(-4, 4)) / 2.0))
    } else {
      sample_file(Shape { ..small, vocabulary_size: size, layers: 1 })
    }
  )

  window = rng.between(1, 6)
  var session = Session.new(model, window), seen = List<Token>()
  for _ in 0..6 {
    if rng.chance(0.2) {
      session.reset()
      seen.clear()
    }

    longest = if rng.chance(0.8) { 1 } else { 30 }
    turn = random_tokens(edit rng, size, rng.between(0, longest))
      + if seen.is_empty() { [Token(0)] } else { List<Token>() }
    session.feed(turn)
    seen.extend(turn)

    controls = random_controls(edit rng, size)
    ranked = ranking(try session.logits(), seen.last_items(window), controls)
    temperature = [F32.from_bits(1), 0.1, 1.0, 3.0, F32.max_value()][rng.below(5)]
    var sampler = Sampler.with_temperature(temperature, rng.next(), controls)
    var least = fewest_to_reach(plain_probabilities(ranked, temperature), controls.top_p - margin)
    var most = fewest_to_reach(plain_probabilities(ranked, temperature), controls.top_p + margin)
    if controls.top_p == 1.0 { least = most }
    if rng.chance(0.3) { (sampler, least, most) = (Sampler.greedy(controls), 1, 1) }

    probabilities = copy session.probabilities(sampler)
    expect any count in least..most + 1 {
      are_chances_of(probabilities, ranked[..count], temperature)
    }

    token = session.next(edit sampler)
    expect probabilities[token] > 0.0
    seen.push(token)
  }
}

test "a vocabulary of 32,000 gives the plain account's probabilities" {
  set_time_limit(120s)
  var rng = random.new(1)
  (spread, top_p) = each((0.1, 0.9), (4.0, 0.99))
  logits = List.filled_by(32_000, _ => F32(rng.normal() * spread))
  controls = Controls { banned: [7, 31_999], top_k: 31_000, top_p }
  var prediction = prediction_of(logits)
  sampler = Sampler.with_temperature(1.0, 1, controls)
  expect sampler.weigh(edit prediction, no_tokens())
  probabilities = prediction.scratch

  ranked = ranking(logits, [], controls)
  count = probabilities.count(probability => probability > 0.0)
  expect count >= fewest_to_reach(plain_probabilities(ranked, 1.0), top_p - margin)
  expect count <= fewest_to_reach(plain_probabilities(ranked, 1.0), top_p + margin)
  expect are_chances_of(probabilities, ranked[..count], 1.0)
}
