// Loads a model of 5.5 million parameters from a real file, and generates far past its window.
//
// To time it, build it and pass a window, such as 256. The default is short because the tests run
// it unoptimized.

import error
import io
import random
import tinyformer { Count, Model, Sampler, Session, Shape, Token }
import ../checks/random_model { numbered_pieces, random_file }

const shape = Shape {
  vocabulary_size: 8192,
  width: 256,
  hidden_width: 768,
  layers: 4,
  heads: 4,
  key_value_heads: 4,
  context_length: 256,
  shares_embedding: true,
}

fn continuation(model: Model, window: Count, seed: u64) -> List<Token> {
  token_count = 4 * window
  var session = Session.new(model, window), tokens = List<Token>()
  var sampler = Sampler.with_temperature(0.8, seed)
  session.feed([1, 2, 3])

  start = Clock.monotonic()
  for _ in 0..token_count { tokens.push(session.next(edit sampler)) }
  Console.print("seed {seed}: {(Clock.monotonic() - start) / token_count} a token")
  tokens
}

fn main() {
  window: Count = match Env.args() {
    [] => 33
    [argument] if argument.to_int() is some(n) and Count.of(n) is some(count) => count
    else => fail error.other("usage: full_size [WINDOW]")
  }

  model = io.with_temp_folder(folder => {
    var rng = random.new(1)
    file = random_file(shape, numbered_pieces(shape), :uniform, edit rng)
    io.save("{folder}/model.tfmr", file, durable: false)
    start = Clock.monotonic()
    loaded = tinyformer.load(io.open("{folder}/model.tfmr"))
    Console.print("loaded in {Clock.monotonic() - start}")
    loaded
  })

  first = continuation(model, window, 1)
  if continuation(model, window, 1) != first { fail error.other("one seed gave two replies") }
  if continuation(model, window, 2) == first { fail error.other("two seeds gave one reply") }
  if Set.of(first[window..]).size < window / 2 { fail error.other("the reply got stuck") }
}
