// A plain account of a sampler's controls, which sorts, and works in double precision. Like
// plain.tests, it must never call the code that it checks.

import math
import ./controls { Controls }
import ./vocabulary { Token }

pub data Candidate { token: Token, score: F32 }

// The tokens that are left before top-p, from the highest score down.
pub fn ranking(logits: [F32], seen: [Token], controls: Controls) -> List<Candidate> {
  latest = seen.last_items(min(controls.lookback else seen.size, seen.size))
  var candidates = List<Candidate>()
  for at, logit in logits {
    token = Token(at)
    if controls.banned.has(token) { continue }
    var score = logit
    if latest.has(token) and not controls.exempt.has(token) {
      if logit > 0.0 { score /= controls.repeat_penalty }
      if logit < 0.0 { score *= controls.repeat_penalty }
      if not score.is_finite() { score = -F32.max_value() }
    }

    candidates.push(Candidate { token, score })
  }

  candidates.sort_by(candidate => (-candidate.score, candidate.token))
  candidates.truncate(min(controls.top_k else logits.size, logits.size))
  candidates
}

pub fn plain_probabilities(ranked: [Candidate], temperature: F32) -> List<F64> {
  powers = ranked.map(each_one => {
    ((F64(each_one.score) - F64(ranked[0].score)) / F64(temperature)).exp()
  })

  total = math.exact_sum(powers)
  powers.map(power => power / total)
}

pub fn fewest_to_reach(probabilities: [F64], sum: F64) -> Size {
  var total = 0.0
  for at, probability in probabilities {
    total += probability
    if total >= sum { return at + 1 }
  }

  probabilities.size
}

// Whether just these tokens have a chance, and each has its own.
pub fn are_chances_of(probabilities: [F32], kept: [Candidate], temperature: F32) -> Bool {
  var rest = copy probabilities
  for at, expected in plain_probabilities(kept, temperature) {
    found = F64(replace(edit rest[kept[at].token], 0.0))
    if not (found >= 0.0 and (found - expected).abs() <= expected * 0.0001 + 1e-37) { return false }
  }

  rest.all(probability => probability == 0.0)
    and (math.exact_sum(probabilities.map(probability => F64(probability))) - 1.0).abs() <= 0.000001
}
