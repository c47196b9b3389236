// A long chat with a model of 6.5 million parameters, to time the package by.
//
//     stet build bench/chat.stet -o tmp/chat
//     tmp/chat make tmp/model.tfmr
//     tmp/chat run tmp/model.tfmr > tmp/replies.txt
//
// The replies go to standard output, and the times to standard error.

import error
import io
import random
import tinyformer { Sampler, Session, Shape, Stop }
import ../checks/random_model { random_file }

const shape = Shape {
  vocabulary_size: 4096,
  width: 288,
  hidden_width: 768,
  layers: 6,
  heads: 6,
  key_value_heads: 2,
  context_length: 512,
  shares_embedding: true,
}

const turns = 30
const marker = "\nUser:"

// After the single bytes, each piece adds a letter to a space or to an earlier piece.
fn random_pieces(edit rng: random.Rng) -> List<List<u8>> {
  var pieces = Set.of(List.filled_by(256, byte => concat([[u8(byte)]])))
  var stems = [copy " ".bytes] + List<List<u8>>()
  while pieces.size < shape.vocabulary_size {
    piece = stems[rng.below(stems.size)] + [u8('a' + rng.below(26))]
    if pieces.has(piece) { continue }
    pieces.add(piece)
    stems.push(piece)
  }

  pieces.keys()
}

fn random_weights() -> List<u8> {
  var rng = random.new(1)
  random_file(shape, random_pieces(edit rng), :normal, edit rng)
}

fn chat(path: Path) {
  start = Clock.monotonic()
  model = tinyformer.load(io.open(path))
  var session = Session.new(model, window: 512), rng = random.new(2)
  Log.line("loaded in {Clock.monotonic() - start}")

  var feeding = 0s, replying = 0s, fed = 0
  for turn in 0..turns {
    var text = List<u8>()
    for _ in 0..20 + turn * 7 % turns * 20 {
      text.extend(model.vocabulary.piece(u32(rng.between(256, shape.vocabulary_size - 1))))
    }

    asked = Clock.monotonic()
    tokens = model.vocabulary.encode(text)
    session.feed(tokens)
    fed += tokens.size

    heard = Clock.monotonic()
    var sampler = if turn % 5 == 4 {
      Sampler.greedy()
    } else {
      Sampler.with_temperature(0.8, u64(turn))
    }

    stop = Stop { max_tokens: 200, text: marker }
    _ = session.generate(edit sampler, stop, piece => io.write_stdout(piece))
    io.write_stdout("\n")
    feeding += heard - asked
    replying += Clock.monotonic() - heard
  }

  Log.line("fed {fed} tokens in {feeding}, and produced {session.length - fed} in {replying}")
}

fn main() {
  match Env.args() {
    ["make", path] => io.save("{path}", random_weights(), durable: false)
    ["run", path] => chat("{path}")
    else => fail error.other("usage: chat (make | run) FILE")
  }
}
