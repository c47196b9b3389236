// Chooses the next token from its scores.

import random
import ./controls { Controls }
import ./cuts { keep_top_k, keep_top_p }
import ./recent { Recent }
import ./softmax { Temperature, are_finite, largest, softmax_from }

// A sampler carries its own random numbers, so a copy of one makes the same choices.
pub type Sampler { method: Method, pub readonly controls: Controls }

type Method = greedy | random(Temperature, random.Rng)

pub spec fn Sampler.is_greedy(self) -> Bool { @method is :greedy }

// Whether this token has the highest score, and no lower token has the same one.
pub spec fn is_greedy_choice(logits: [F32], index: Int) -> Bool {
  0 <= index < logits.size
    and (every logit in logits { logit <= logits[index] })
    and every lower in 0..index { logits[lower] < logits[index] }
}

// Always chooses the highest score, and the lowest token if there's a tie.
pub fn Sampler.greedy(controls: Controls = Controls {}) -> Sampler {
  claim result.is_greedy()

  Sampler { method: :greedy, controls: controls.without_repeats() }
}

// Chooses each token with the probability that softmax gives to its score over the temperature.
pub fn Sampler.with_temperature(
  temperature: Temperature,
  seed: u64,
  controls: Controls = Controls {},
) -> Sampler {
  Sampler { method: :random(temperature, random.new(seed)), controls: controls.without_repeats() }
}

// Returns the index of the chosen logit, or none if one of them isn't finite.
internal fn Sampler.choose(
  edit self,
  logits: [F32],
  recent: Recent,
  edit scratch: [F32],
  edit powers: [F32],
) -> Size? {
  require logits.size > 0, scratch.size == logits.size, powers.size == logits.size

  claim never panics
  claim (result is not none) == are_finite(logits)
  claim if result is some(index) { index < logits.size }
  claim @is_greedy() == (old self).is_greedy()
  claim if @is_greedy() and result is some(index) { is_greedy_choice(logits, index) }

  if @method is :random(_, _) and not @weigh(logits, recent, edit scratch, edit powers) {
    return none
  }

  // The probabilities may sum to a little under one. What's left goes to the likeliest token, where
  // it matters least.
  if edit @method is :random(_, rng) and index_at(scratch, rng.float()) is some(index) {
    return index
  }

  @likeliest(logits, recent, edit scratch)
}

// Writes each token's chance of being chosen, or returns false if a logit isn't finite.
internal fn Sampler.weigh(
  self,
  logits: [F32],
  recent: Recent,
  edit probabilities: [F32],
  edit powers: [F32],
) -> Bool {
  require logits.size > 0, probabilities.size == logits.size, powers.size == logits.size

  claim never panics
  claim result == are_finite(logits)

  match @method {
    // No cut removes the highest score.
    :greedy => {
      index = @likeliest(logits, recent, edit probabilities) else return false
      probabilities.fill(0.0)
      probabilities[index] = 1.0
    }
    :random(temperature, _) => {
      top = @controls.score(logits, recent, edit probabilities) else return false
      if @controls.top_k is some(count) { keep_top_k(edit probabilities, count) }
      keep_top_p(edit probabilities, top, temperature, @controls.top_p, edit powers)
      softmax_from(edit probabilities, top, temperature)
    }
  }

  true
}

// Returns the first token with the highest score, or none if a logit isn't finite.
fn Sampler.likeliest(self, logits: [F32], recent: Recent, edit scratch: [F32]) -> Size? {
  require logits.size > 0, scratch.size == logits.size

  if not @controls.can_lower() { return logits.find(try largest(logits)) }
  top = try @controls.score(logits, recent, edit scratch)
  scratch.find(top)
}

// Lays the probabilities end to end from zero, and returns the one that covers `point`.
fn index_at(probabilities: [F32], point: F64) -> Size? {
  var end = 0.0
  for index, probability in probabilities {
    end += F64(probability)
    if point < end { return index }
  }

  none
}
