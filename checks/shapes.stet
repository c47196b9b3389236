// Prints what one seed gives on models of awkward sizes, for test/builds.sh to compare.
//
// Each line has a checksum of the bits of every logit or probability too, since a slip in the last
// bit seldom changes a token.

import random
import tinyformer { Controls, Count, Model, Sampler, Session, Shape, Token }
import ./random_model { numbered_pieces, random_file }

// The sizes fall on each side of a vector's 8 or 16 lanes, and of a tile's 32 or 48 rows. The heads
// that share a cache take each size of tile.
table Sample | tokens: Count | head_size: Count | hidden: Count | heads: Count | caches: Count
    | window: Count {
  least    | 2   | 2  | 1   | 1  | 1 | 1
  tiny     | 7   | 6  | 9   | 2  | 1 | 5
  narrow   | 15  | 2  | 17  | 7  | 1 | 15
  small    | 17  | 10 | 31  | 3  | 1 | 17
  unshared | 33  | 34 | 47  | 2  | 2 | 33
  grouped  | 49  | 14 | 65  | 10 | 2 | 49
  wide     | 101 | 50 | 97  | 3  | 3 | 67
  crowded  | 263 | 6  | 113 | 11 | 1 | 99
}

// These prompts take each size of tile too, and the last two need more than one batch.
const prompt_sizes = [1, 2, 3, 5, 11, 23, 25, 53]

fn model_of(sample: Sample, edit rng: random.Rng) -> Model {
  shape = Shape {
    vocabulary_size: sample.tokens,
    width: sample.heads * sample.head_size,
    hidden_width: sample.hidden,
    layers: 2,
    heads: sample.heads,
    key_value_heads: sample.caches,
    context_length: sample.window,
  }

  Model.from_bytes(random_file(shape, numbered_pieces(shape), :wide, edit rng))
}

// A plain trial checks the logits after prompts of each size. A controlled one checks the
// probabilities of a sampler that has every control.
table Trial  | label: Str       | reply_size: Size {
  plain      | ""               | 3
  controlled | " with controls" | 20
}

fn describe(sample: Sample, trial: Trial) -> Text {
  var rng = random.new(1)
  model = model_of(sample, edit rng)
  prompts: List<List<Token>> = match trial {
    :plain => prompt_sizes.map(size => List.filled_by(size, _ => Token(rng.below(sample.tokens))))
    :controlled => [[1]]
  }

  controls = match trial {
    :plain => Controls {}
    :controlled => Controls {
      banned: [1],
      repeat_penalty: 1.3,
      top_k: sample.tokens - 1,
      top_p: 0.8,
    }
  }

  var sampler = Sampler.with_temperature(1.3, seed: 2, controls)
  var session = Session.new(model, sample.window), tokens = "", checksum: u32 = 0
  for prompt in prompts {
    session.feed(prompt)
    for _ in 0..trial.reply_size {
      match trial {
        :plain => mix_in(edit checksum, session.logits() else panic("a prompt was fed"))
        :controlled => mix_in(edit checksum, session.probabilities(sampler))
      }

      tokens.add(" {session.next(edit sampler)}")
    }
  }

  "{sample.name}{trial.label} {checksum.hex(8)}{tokens}"
}

fn mix_in(edit checksum: u32, numbers: [F32]) {
  for number in numbers { checksum = (checksum ^ number.bits()) *% 16_777_619 }
}

fn main() {
  for trial in Trial.all {
    for sample in Sample.all { Console.print(describe(sample, trial)) }
  }
}
