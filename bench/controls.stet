// Times a sampler's controls, on a model of 15 million parameters with a vocabulary of 32,000. It
// fails if any of them makes a token take over a quarter longer.
//
//     stet build bench/controls.stet -o tmp/controls
//     tmp/controls

import error
import random
import tinyformer { Controls, Model, Sampler, Session, Shape, Token }
import ../checks/random_model { numbered_pieces, random_file }

const shape = Shape {
  vocabulary_size: 32_000,
  width: 288,
  hidden_width: 768,
  layers: 6,
  heads: 6,
  key_value_heads: 6,
  context_length: 256,
  shares_embedding: true,
}

const rounds = 300

data Trial { name: Text, sampler: Sampler, times: List<Duration> = [] }

fn trial(name: Str, controls: Controls) -> Trial {
  Trial { name, sampler: Sampler.with_temperature(0.8, seed: 1, controls) }
}

fn main() {
  all = Controls { banned: [0, 1, 2], repeat_penalty: 1.3, exempt: [3], top_k: 31_000, top_p: 0.99 }
  var trials = [
    trial("no controls", Controls {}),
    trial("all four, keeping most", all),
    trial("all four, keeping half", Controls { ..all, top_k: 16_000 }),
    trial("all four, keeping few", Controls { ..all, top_k: 40, top_p: 0.9 }),
    trial("all four, banning half", Controls {
      ..all,
      banned: List.filled_by(16_000, at => Token(2 * at)),
    }),
  ]

  var rng = random.new(1)
  model = Model.from_bytes(random_file(shape, numbered_pieces(shape), :uniform, edit rng))
  var session = Session.new(model, shape.context_length)
  session.feed([1, 2, 3])

  // The samplers take turns, so that a busy machine slows them all alike.
  for _ in 0..rounds {
    for edit each_trial in trials {
      start = Clock.monotonic()
      _ = session.next(edit each_trial.sampler)
      each_trial.times.push(Clock.monotonic() - start)
    }
  }

  medians = trials.map(each_trial => each_trial.times.sorted()[rounds / 2])
  for at, each_trial in trials {
    kept = session.probabilities(each_trial.sampler).count(probability => probability > 0.0)
    Console.print("{each_trial.name}: {medians[at]} a token, from {kept}")
  }

  if medians.any(median => median > medians[0] + medians[0] / 4) {
    fail error.other("the controls make a token take over a quarter longer")
  }
}
