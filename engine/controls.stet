// What a caller may ask of a sampler, and what that does to the scores.

import ./cuts { TopK, TopP }
import ./recent { Recent }
import ./softmax { largest, removed }
import ./vocabulary { Token }

pub type RepeatPenalty = F32 where it >= 1.0 and it.is_finite(), "must be finite and at least 1"
pub type Lookback = Int where it >= 1

// What a sampler may choose. They apply in this order, and each does nothing by default.
pub data Controls {
  banned: List<Token> = [],  // never produced, though they may be fed

  // Lowers each token that's among the conversation's last `lookback`, unless it's `exempt`. It
  // never looks back past the session's window.
  repeat_penalty: RepeatPenalty = 1.0,
  lookback: Lookback? = none,
  exempt: List<Token> = [],

  top_k: TopK? = none,  // keeps this many of the highest scores
  top_p: TopP = 1.0,    // keeps the fewest of the highest whose probabilities add up to this
}

// Keeps the first of each token, so that a list is never longer than the vocabulary it fits.
internal fn Controls.without_repeats(self) -> Controls {
  Controls { ..self, banned: Set.of(@banned).keys(), exempt: Set.of(@exempt).keys() }
}

// Returns the first token named here that a vocabulary of this size doesn't have.
internal fn Controls.unknown_token(self, vocabulary_size: Size) -> Token? {
  @banned.first_where(token => token >= vocabulary_size)
    else @exempt.first_where(token => token >= vocabulary_size)
}

// Whether any score could differ from its logit, before the cuts.
internal fn Controls.can_lower(self) -> Bool { not @banned.is_empty() or @repeat_penalty > 1.0 }

// Writes each token's score before the cuts, and returns the highest, or none if a logit isn't
// finite. At least one token has to be allowed.
internal fn Controls.score(self, logits: [F32], recent: Recent, edit scores: [F32]) -> F32? {
  require logits.size > 0, scores.size == logits.size

  highest_logit = try largest(logits)
  scores.copy_from(logits)
  if not @can_lower() { return highest_logit }

  // Each score is worked out from its logit, so a token that's there twice is only lowered once.
  for age in 0..min(recent.size, @lookback else recent.size) {
    token = recent.get(age)
    scores[token] = penalized(logits[token], @repeat_penalty)
  }

  for token in @exempt { scores[token] = logits[token] }

  // `largest` only takes finite scores, so banned tokens wait at the lowest one until it's done.
  for token in @banned { scores[token] = -F32.max_value() }
  top = largest(scores)
  for token in @banned { scores[token] = removed }
  top
}

fn penalized(score: F32, penalty: RepeatPenalty) -> F32 {
  if score > 0.0 { score / penalty } else { max(score * penalty, -F32.max_value()) }
}
