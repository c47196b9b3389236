// Chooses the next token from its scores.

part proofs/sampler

import random
import ./controls { Controls, nothing_is_lowered, top_of }
import ./cuts { after_top_k, after_top_p, keep_top_k, keep_top_p, place_of }
import ./prediction { Prediction }
import ./recent { Recent }
import ./softmax {
  Temperature, are_finite, are_probabilities, certainty_is_normalized, exp_gives_fractions, largest,
  longest_proved_row, removed, softmax_from,
}
import ./vocabulary { Token }

// A sampler carries its own random numbers, so a copy of one makes the same choices.
pub type Sampler { method: Method, pub readonly controls: Controls }
  claim @controls.banned.all_distinct(token => token)
  claim every method { identical(@controls, old @controls) }

type Method = greedy | random(Temperature, random.Rng)

pub spec fn Sampler.is_greedy(self) -> Bool { @method is :greedy }

// Whether this token has the highest score, and no lower token has the same one.
pub spec fn is_greedy_choice(logits: [F32], index: Int) -> Bool {
  0 <= index < logits.size
    and (every logit in logits { logit <= logits[index] })
    and every lower in 0..index { logits[lower] < logits[index] }
}

// Whether this token is left after all of the controls, if those are the tokens in the window.
pub spec fn Sampler.allows(self, logits: [F32], window: [Token], token: Int) -> Bool {
  scores = @controls.scores(logits, window)
  match @method {
    :greedy => is_greedy_choice(scores, token)
    :random(temperature, _) => {
      few = if @controls.top_k is some(count) { after_top_k(scores, count) } else { scores }
      0 <= token < logits.size
        and after_top_p(few, top_of(scores), temperature, @controls.top_p)[token] != removed
    }
  }
}

// Always chooses the highest score, and the lowest token if there's a tie.
pub fn Sampler.greedy(controls: Controls = Controls {}) -> Sampler {
  claim result.is_greedy() and result.controls.are_same_as(controls)

  Sampler { method: :greedy, controls: controls.without_repeats() }
}

// Chooses each token with the probability that softmax gives to its score over the temperature.
pub fn Sampler.with_temperature(
  temperature: Temperature,
  seed: u64,
  controls: Controls = Controls {},
) -> Sampler {
  claim not result.is_greedy() and result.controls.are_same_as(controls)

  Sampler { method: :random(temperature, random.new(seed)), controls: controls.without_repeats() }
}

// Returns the index of the chosen logit, or none if one of them isn't finite.
internal fn Sampler.choose(edit self, edit prediction: Prediction, recent: Recent) -> Size? {
  spec logits = old prediction.logits
  proved require @controls.fit(logits.size), every token in recent.tokens() { token < logits.size }

  claim never panics
  claim identical(prediction.logits, logits)
  claim (result is not none) == are_finite(logits)
  claim if result is some(index) { index < logits.size }
  claim @is_greedy() == (old self).is_greedy()
  claim if result is some(index) { (old self).allows(logits, recent.tokens(), index) }

  point = match edit @method {
    :greedy => return @likeliest(edit prediction, recent)
    :random(_, rng) => rng.float()
  }

  if not @weigh(edit prediction, recent) { return none }

  // The probabilities may sum to a little under one. What's left goes to the likeliest token, where
  // it matters least.
  index_at(prediction.scratch, point) else @likeliest(edit prediction, recent)
}

// Leaves each token's probability in the scratch space, or returns false if a logit isn't finite.
internal fn Sampler.weigh(self, edit prediction: Prediction, recent: Recent) -> Bool {
  spec logits = old prediction.logits
  proved require @controls.fit(logits.size), every token in recent.tokens() { token < logits.size }

  claim never panics
  claim identical(prediction.logits, logits)
  claim result == are_finite(logits)
  claim if result {
    every token in 0..logits.size {
      @allows(logits, recent.tokens(), token) or not prediction.scratch[token] > 0.0
    }
  }

  claim if result and logits.size <= longest_proved_row and exp_gives_fractions() {
    are_probabilities(prediction.scratch) and every token in 0..logits.size {
      @allows(logits, recent.tokens(), token) or prediction.scratch[token] == 0.0
    }
  }

  claim if result {
    every token in 0..logits.size {
      if is_greedy_choice(@controls.scores(logits, recent.tokens()), token) {
        @allows(logits, recent.tokens(), token)
          and if @is_greedy() { prediction.scratch[token] == 1.0 }
      }
    }
  }

  match @method {
    // No cut removes the highest score.
    :greedy => {
      index = @likeliest(edit prediction, recent) else return false
      prediction.scratch.fill(0.0)
      prediction.scratch[index] = 1.0
      proof certainty_is_normalized(prediction.scratch, index)
    }
    :random(temperature, _) => {
      top = @controls.score(edit prediction, recent) else return false
      spec scores = prediction.scratch
      if @controls.top_k is some(count) { keep_top_k(edit prediction.scratch, top, count) }
      spec few = prediction.scratch
      keep_top_p(edit prediction.scratch, top, temperature, @controls.top_p, edit prediction.powers)
      prove scores.find(top) is some(first)
        and few.find(top) == first
        and prediction.scratch[first] == top
      prove every token in 0..logits.size {
        if is_greedy_choice(scores, token) { scores.find(top) == token }
      }

      softmax_from(edit prediction.scratch, top, temperature)
    }
  }

  true
}

// Returns the first token with the highest score, or none if a logit isn't finite.
fn Sampler.likeliest(self, edit prediction: Prediction, recent: Recent) -> Size? {
  spec logits = old prediction.logits
  proved require @controls.fit(logits.size), every token in recent.tokens() { token < logits.size }

  claim never panics
  claim identical(prediction.logits, logits)
  claim (result is not none) == are_finite(logits)
  claim if result is some(index) {
    is_greedy_choice(@controls.scores(logits, recent.tokens()), index)
  }

  if not @controls.can_lower() {
    top = try largest(prediction.logits)
    proof nothing_is_lowered(@controls, logits, recent.tokens())
    return prediction.logits.find(top)
  }

  top = try @controls.score(edit prediction, recent)
  prediction.scratch.find(top)
}

// Lays the probabilities end to end from zero, and returns the one that covers `point`.
fn index_at(probabilities: [F32], point: F64) -> Size? {
  claim if point >= 0.0 and result is some(index) {
    index < probabilities.size and probabilities[index] > 0.0
  }

  var end = 0.0
  for index, probability in probabilities {
    invariant not 0.0 <= point < end

    end += F64(probability)
    if point < end { return index }
  }

  none
}
