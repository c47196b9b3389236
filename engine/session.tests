import random
import ./controls { Controls }
import ./helpers { logits_after }
import ./plain { plain_logits }
import ./samples {
  flat_file, flat_model, letters, overflowing_model, overflowing_weight, random_tokens, sample_file,
  sample_weight, small,
}
import ./shape { LayerTensor, Shape, Tensor }
import ./stepwise { stepwise_logits }
import ./writer { encode_model }

fn distance(a: [F32], b: [F64]) -> F64 {
  require a.size == b.size

  var most = 0.0
  for at, x in a { most = max(most, (F64(x) - b[at]).abs()) }
  most
}

// Logits here are about 1. A key that's near a tie may round to either of two half floats, which
// differ by one part in 1,000, and that moves a logit by about as much.
const logit_tolerance = 0.005

fn distance_from_plain(shape: Shape, window: Count, tokens: [Token]) -> F64 {
  model = Model.from_bytes(sample_file(shape))
  var session = Session.new(model, window), most = 0.0
  for at, expected in plain_logits(shape, window, tokens) {
    session.feed([tokens[at]])
    most = max(most, distance(session.logits() else panic("no tokens"), expected))
  }

  most
}

test "logits agree with a plain transformer, for any small shape" (seed: u32) {
  var rng = random.new(seed)
  key_value_heads = rng.between(1, 2)
  heads = key_value_heads * rng.between(1, 2)
  shape = Shape {
    vocabulary_size: rng.between(1, 9),
    width: heads * 2 * rng.between(1, 3),
    hidden_width: rng.between(1, 9),
    layers: rng.between(1, 3),
    heads,
    key_value_heads,
    context_length: 8,
    shares_embedding: rng.chance(0.5),
    rotary_base: F32(rng.between(2, 1000)),
    norm_epsilon: F32(0.001 + rng.float()),
  }

  tokens = random_tokens(edit rng, shape.vocabulary_size, 12)
  expect distance_from_plain(shape, rng.between(1, 7), tokens) <= logit_tolerance
}

test "logits agree with a plain transformer, when every size is over a panel" {
  shape = Shape { ..small, vocabulary_size: 35, width: 34, hidden_width: 37, heads: 1 }
  var rng = random.new(1)
  expect distance_from_plain(shape, 33, random_tokens(edit rng, shape.vocabulary_size, 70))
    <= logit_tolerance
}

// Feeds the tokens in turns of random sizes. Each turn has to end with exactly the stepwise
// engine's logits, or overflow if that engine did.
fn agrees_with_stepwise(
  shape: Shape,
  weight: fn(Tensor, Size, Size) -> F32,
  window: Count,
  tokens: [Token],
  edit rng: random.Rng,
) -> Bool {
  model = Model.from_bytes(encode_model(shape, letters(shape), weight))
  expected = stepwise_logits(shape, weight, window, tokens)
  var session = Session.new(model, window)
  while session.length < tokens.size {
    end = min(session.length + rng.between(1, if rng.chance(0.5) { 7 } else { 70 }), tokens.size)
    session.feed(tokens[session.length..end]) catch :overflow { return end > expected.size }
    logits = session.logits() else return false
    if end > expected.size { return false }
    if logits.map(x => x.bits()) != expected[end - 1].map(x => x.bits()) { return false }
  }

  true
}

test "logits are exactly the stepwise engine's, for any small shape and any turns" (seed: u32) {
  var rng = random.new(seed)
  key_value_heads = rng.between(1, 2)
  heads = key_value_heads * rng.between(1, 7 / key_value_heads)
  shape = Shape {
    ..small,
    vocabulary_size: rng.between(1, 9),
    width: heads * 2 * rng.between(1, 2),
    hidden_width: rng.between(1, 9),
    layers: rng.between(1, 2),
    heads,
    key_value_heads,
    shares_embedding: rng.chance(0.5),
  }

  tokens = random_tokens(edit rng, shape.vocabulary_size, rng.between(1, 60))
  expect agrees_with_stepwise(shape, sample_weight, rng.between(1, 20), tokens, edit rng)
}

test "logits are exactly the stepwise engine's, when every size is over several panels" {
  set_time_limit(120s)
  shape = Shape { ..small, vocabulary_size: 83, width: 54, hidden_width: 69, heads: 3 }
  var rng = random.new(1)
  expect agrees_with_stepwise(
    shape,
    sample_weight,
    67,
    random_tokens(edit rng, shape.vocabulary_size, 90),
    edit rng,
  )
}

test "a turn overflows if the stepwise engine does, wherever the token is in it" {
  huge = Tensor.layer(each(0, 1), each(LayerTensor.key, :value))
  var tokens = List.filled(40, Token(0)), rng = random.new(each(0..3))
  tokens[each(0, 5, 23, 24, 38, 39)] = 1
  expect agrees_with_stepwise(
    small,
    (tensor, row, _) => overflowing_weight(huge, tensor, row),
    3,
    tokens,
    edit rng,
  )
}

test "a token matters while it's in the window, and not at all after" {
  model = Model.from_bytes(sample_file(Shape { ..small, layers: 1 }))
  expect logits_after(model, 3, [0, 1, 2]) != logits_after(model, 3, [4, 1, 2])
  expect logits_after(model, 3, [0, 1, 2, 3]) == logits_after(model, 3, [4, 1, 2, 3])
}

test "a conversation is as accurate a billion tokens in" {
  model = Model.from_bytes(sample_file(small))
  var late = Session.new(model, 4)
  late.length = 1_000_000_000
  late.feed([0, 3, 1, 4, 2, 2])
  expected = plain_logits(small, 4, [0, 3, 1, 4, 2, 2])[5]
  expect distance(try late.logits(), expected) <= logit_tolerance
}

test "a rotary base of 1 doesn't overflow, even very late in a conversation" {
  model = Model.from_bytes(flat_file([[0xe4], ['a']], rotary_base: 1.0))
  var session = Session.new(model, 8), greedy = Sampler.greedy()
  session.length = each(0, 1 << 52)
  session.feed([0])
  for _ in 0..3000 { expect session.next(edit greedy) == 0 }
}

test "a model with a tiny rotary base loads, and can be fed its first token" {
  model = Model.from_bytes(flat_file([[0xe4], ['a']], rotary_base: 1e-32))
  var session = Session.new(model, 8)
  expect session.feed([0]) succeeds
}

test "a conversation that's too long to count overflows, and is reset" {
  model = Model.from_bytes(sample_file(small))
  var session = Session.new(model, 4)
  session.length = 1 << 56
  expect session.feed([0]) fails :overflow
  expect session.length == 0
}

test "it doesn't matter how a prompt is split, or what came before a reset" {
  model = Model.from_bytes(sample_file(small))
  var session = Session.new(model, 3)
  session.feed([4, 4, 4, 4])
  session.reset()
  expect session.length == 0 and session.logits() is none

  session.feed([0, 1])
  session.feed([])
  session.feed([2, 3, 0])
  expect session.length == 5
  expect session.logits() == logits_after(model, 3, [0, 1, 2, 3, 0])
}

test "a prompt with an unknown token changes nothing" {
  model = Model.from_bytes(sample_file(small))
  var session = Session.new(model, 3)
  session.feed([1])
  expect session.feed([2, 5]) fails :unknown_token(5)
  expect session.length == 1 and session.logits() == logits_after(model, 3, [1])
}

test "a key or a value that's too large for the cache is reported, and resets the conversation" {
  model = overflowing_model(small, :layer(1, each(LayerTensor.key, :value)))
  var session = Session.new(model, 3)
  session.feed([0, 0])
  expect session.feed([1]) fails :overflow
  expect session.length == 0

  session.feed([0])
  expect session.logits() == logits_after(model, 3, [0])
}

// Returns the words of a call's failure.
fn complaint(call: fn() fails Problem) -> Text? {
  call() catch problem { return "{problem}" }
  none
}

test "each failure says what went wrong" {
  model = flat_model()
  var session = Session.new(model, 8), sampler = Sampler.greedy(Controls { banned: [0, 1] })
  expect complaint(() => session.feed([2])) == "token 2 isn't in the model's vocabulary"
  expect complaint(() => session.take_back(1)) == "the conversation can't go back by 1 token"
  expect complaint(() => session.take_back(4)) == "the conversation can't go back by 4 tokens"
  expect complaint(() => { _ = session.next(edit sampler) })
    == "every token in the model's vocabulary is banned"
  expect "{Problem.overflow}" == "a number in the model overflowed, so the conversation was reset"
}

test "a state whose squares overflow single precision is still normalized" {
  model = Model.from_bytes(encode_model(small, letters(small), (tensor, _, _) => match tensor {
    :layer(1, :feed_forward_norm | :gate | :up | :down) => 60_000.0
    else => 1.0
  }))

  expect logits_after(model, 3, [0]).all(logit => logit.is_near(8.0, 0.0001))
}

fn continuation(model: Model, take sampler: Sampler, prompt: [Token]) -> List<Token> {
  var session = Session.new(model, 4), tokens = List<Token>()
  session.feed(prompt)
  for _ in 0..20 { tokens.push(session.next(edit sampler)) }
  tokens
}

test "an empty conversation can't be continued" {
  model = Model.from_bytes(sample_file(small))
  expect continuation(model, Sampler.greedy(), []) fails :no_prompt
}

test "greedy generation follows the plain transformer, far past the window" {
  model = Model.from_bytes(sample_file(small))
  tokens = continuation(model, Sampler.greedy(), [2])
  expected = plain_logits(small, 4, [Token(2)] + tokens)
  for at, token in tokens { expect expected[at].max() == expected[at][token] }
}

test "the same weights, prompt and seed give the same tokens" (seed: u64) {
  file = sample_file(small)
  first = continuation(Model.from_bytes(file), Sampler.with_temperature(1.0, seed), [0, 1])
  again = continuation(Model.from_bytes(file), Sampler.with_temperature(1.0, seed), [0, 1])
  expect first == again
}

test "another seed gives other tokens" {
  model = Model.from_bytes(sample_file(small))
  first = continuation(model, Sampler.with_temperature(1.0, 1), [0, 1])
  expect continuation(model, Sampler.with_temperature(1.0, 2), [0, 1]) != first
}

test "a reset doesn't rewind a sampler" {
  model = flat_model()
  var session = Session.new(model, 8), sampler = Sampler.with_temperature(1.0, 7)
  session.feed([0])
  expect List.filled_by(10, _ => session.next(edit sampler)) == [1, 0, 1, 1, 1, 1, 0, 0, 0, 0]
  if each(true, false) {
    session.reset()
    session.feed([0])
  }

  expect List.filled_by(10, _ => session.next(edit sampler)) == [1, 1, 1, 1, 0, 1, 0, 0, 0, 0]
}

test "sessions that share a model don't disturb each other" {
  model = Model.from_bytes(sample_file(small))
  sampler = Sampler.with_temperature(1.0, 3)
  var sessions = [Session.new(model, 4), Session.new(model, 4)], samplers = [sampler, sampler]
  sessions[0].feed([0])
  sessions[1].feed([1, 2])
  alone = [continuation(model, sampler, [0]), continuation(model, sampler, [1, 2])]
  for at in 0..20 {
    for who in 0..2 {
      expect sessions[who].next(edit samplers[who]) == alone[who][at]
    }
  }
}

test "an overflow in a reply is reported, and text that was held back isn't written" {
  (piece, marker, expected) = each(("b", "x", "b"), ("b", "bx", ""), ("中", "", ""))
  var pieces = letters(small)
  pieces[1] = [piece[0]]

  // Each token predicts the next, and only the key of token 2 is too large.
  model = Model.from_bytes(encode_model(small, pieces, (tensor, row, column) => match tensor {
    :embedding if row == column => 1.0
    :layer(0, :attention_norm) | :final_norm => 1.0
    :layer(0, :key) if column == 2 => 60_000.0
    :output if row == column + 1 => 1.0
    else => 0.0
  }))

  var session = Session.new(model, 3), sampler = Sampler.greedy(), written = ""
  session.feed([0])
  stop = Stop { max_tokens: 9, text: marker }
  expect session.generate(
    edit sampler,
    stop,
    text => written.add(text.utf8_lossy()),
  ) fails :overflow
  expect written == expected and session.length == 0
}

test "extreme weights overflow just when the stepwise engine does" (seed: u32) {
  var rng = random.new(seed)
  shape = Shape {
    ..small,
    rotary_base: try rng.choice([F32.from_bits(1), 10_000.0, F32.max_value()]),
    norm_epsilon: try rng.choice([F32.from_bits(1), 0.00001, F32.max_value()]),
  }

  // Each kind of tensor is all zeros, nearly zero, ordinary, large or as large as it can be.
  scales = List.filled_by(10, _ => [F32(0), 0.000001, 1.0, 1.0, 100.0, 65_504.0][rng.below(6)])
  tokens = random_tokens(edit rng, shape.vocabulary_size, 30)
  expect agrees_with_stepwise(shape, (tensor, row, column) => {
    kind = if tensor is :layer(_, part) { Int(part) } else { 9 }
    sample_weight(tensor, row, column) * scales[kind]
  }, 3, tokens, edit rng)
}
