// What a caller may ask of a sampler, and what that does to the scores.

import ./softmax { largest, removed }
import ./vocabulary { Token }

// What a sampler may choose. They apply in this order, and each does nothing by default.
pub data Controls {
  banned: List<Token> = [],  // never produced, though they may be fed
}

// Keeps the first of each token, so that a list is never longer than the vocabulary it fits.
internal fn Controls.without_repeats(self) -> Controls {
  Controls { ..self, banned: Set.of(@banned).keys() }
}

// Returns the first token named here that a vocabulary of this size doesn't have.
internal fn Controls.unknown_token(self, vocabulary_size: Size) -> Token? {
  @banned.first_where(token => token >= vocabulary_size)
}

// Whether any score could differ from its logit, before the cuts.
internal fn Controls.can_lower(self) -> Bool { not @banned.is_empty() }

// Writes each token's score before the cuts, and returns the highest, or none if a logit isn't
// finite. At least one token has to be allowed.
internal fn Controls.score(self, logits: [F32], edit scores: [F32]) -> F32? {
  require logits.size > 0, scores.size == logits.size

  highest_logit = try largest(logits)
  scores.copy_from(logits)
  if not @can_lower() { return highest_logit }

  // `largest` only takes finite scores, so banned tokens wait at the lowest one until it's done.
  for token in @banned { scores[token] = -F32.max_value() }
  top = largest(scores)
  for token in @banned { scores[token] = removed }
  top
}
