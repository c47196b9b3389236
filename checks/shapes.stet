// Prints what one seed gives on models of awkward sizes, for test/builds.sh to compare.
//
// Each line has a checksum of every logit's bits too, since a slip in the last bit seldom changes a
// token.

import random
import tinyformer { Controls, Count, Model, Sampler, Session, Shape, Token }

// The sizes fall on each side of a vector's 8 or 16 lanes, and of a tile's 32 or 48 rows. The heads
// that share a cache take each size of tile.
table Sample | tokens: Count | head_size: Count | hidden: Count | heads: Count | caches: Count
    | window: Count {
  least    | 2   | 2  | 1   | 1  | 1 | 1
  tiny     | 7   | 6  | 9   | 2  | 1 | 5
  narrow   | 15  | 2  | 17  | 7  | 1 | 15
  small    | 17  | 10 | 31  | 3  | 1 | 17
  unshared | 33  | 34 | 47  | 2  | 2 | 33
  grouped  | 49  | 14 | 65  | 10 | 2 | 49
  wide     | 101 | 50 | 97  | 3  | 3 | 67
  crowded  | 263 | 6  | 113 | 11 | 1 | 99
}

// These prompts take each size of tile too, and the last two need more than one batch.
const prompt_sizes = [1, 2, 3, 5, 11, 23, 25, 53]

fn random_model(sample: Sample, edit rng: random.Rng) -> Model {
  shape = Shape {
    vocabulary_size: sample.tokens,
    width: sample.heads * sample.head_size,
    hidden_width: sample.hidden,
    layers: 2,
    heads: sample.heads,
    key_value_heads: sample.caches,
    context_length: sample.window,
  }

  pieces = List.filled_by(shape.vocabulary_size, token => copy "{token}".bytes)
  Model.from_bytes(tinyformer.encode_model(shape, pieces, (tensor, _, _) => {
    is_norm = tensor is :final_norm | :layer(_, :attention_norm | :feed_forward_norm)
    F32(rng.float() - 0.5) * 0.6 + if is_norm { 1.0 } else { 0.0 }
  }))
}

fn describe_chat(sample: Sample) -> Text {
  var rng = random.new(1), sampler = Sampler.with_temperature(1.3, seed: 2)
  model = random_model(sample, edit rng)
  var session = Session.new(model, sample.window), tokens = "", checksum: u32 = 0
  for size in prompt_sizes {
    session.feed(List.filled_by(size, _ => Token(rng.below(sample.tokens))))
    for _ in 0..3 {
      for logit in session.logits() else panic("a prompt was fed") {
        checksum = (checksum ^ logit.bits()) *% 16_777_619
      }

      tokens.add(" {session.next(edit sampler)}")
    }
  }

  "{sample.name} {checksum.hex(8)}{tokens}"
}

// The same for a sampler with every control, with a checksum of its probabilities.
fn describe_controls(sample: Sample) -> Text {
  controls = Controls { banned: [1], repeat_penalty: 1.3, top_k: sample.tokens - 1, top_p: 0.8 }
  var rng = random.new(1), sampler = Sampler.with_temperature(1.3, seed: 2, controls)
  model = random_model(sample, edit rng)
  var session = Session.new(model, sample.window), tokens = "", checksum: u32 = 0
  session.feed([1])
  for _ in 0..20 {
    for probability in session.probabilities(sampler) {
      checksum = (checksum ^ probability.bits()) *% 16_777_619
    }

    tokens.add(" {session.next(edit sampler)}")
  }

  "{sample.name} with controls {checksum.hex(8)}{tokens}"
}

fn main() {
  for sample in Sample.all { Console.print(describe_chat(sample)) }
  for sample in Sample.all { Console.print(describe_controls(sample)) }
}
