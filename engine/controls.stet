// What a caller may ask of a sampler, and what that does to the scores.

part proofs/controls

import ./cuts { TopK, TopP }
import ./prediction { Prediction }
import ./recent { Recent }
import ./softmax { are_finite, is_top, largest, removed }
import ./vocabulary { Token }

pub type RepeatPenalty = F32 where it >= 1.0 and it.is_finite(), "must be finite and at least 1"
pub type Lookback = Int where it >= 1

// What a sampler may choose. They apply in this order, and each does nothing by default.
pub data Controls {
  banned: List<Token> = [],  // never produced, though they may be fed

  // Lowers each token that's among the conversation's last `lookback`, unless it's `exempt`. It
  // never looks back past the session's window.
  repeat_penalty: RepeatPenalty = 1.0,
  lookback: Lookback? = none,
  exempt: List<Token> = [],

  top_k: TopK? = none,  // keeps this many of the highest scores
  top_p: TopP = 1.0,    // keeps the fewest of the highest whose probabilities add up to this
}

// Whether the vocabulary has every token that's named here, and one that isn't banned.
pub spec fn Controls.fit(self, vocabulary_size: Int) -> Bool {
  (every token in @banned + @exempt { token < vocabulary_size }) and not @ban_all(vocabulary_size)
}

pub spec fn Controls.ban_all(self, vocabulary_size: Int) -> Bool {
  every token in 0..vocabulary_size { @ban(token) }
}

pub spec fn Controls.ban(self, token: Int) -> Bool { has_token(@banned, token) }

spec fn has_token(tokens: [Token], token: Int) -> Bool {
  any other in tokens { other == token }
}

// Each token's score before the cuts, if these are the tokens in the window.
pub spec fn Controls.scores(self, logits: [F32], window: [Token]) -> [F32] {
  latest = window[window.size - min(window.size, @lookback else window.size)..]
  range_list(0, logits.size).map(token => {
    logit = logits[token]
    if @ban(token) {
      removed
    } else if not has_token(latest, token) or has_token(@exempt, token) {
      logit
    } else if logit > 0.0 {
      logit / @repeat_penalty
    } else {
      max(logit * @repeat_penalty, -F32.max_value())
    }
  })
}

// The highest of some scores, of which all but one may be `removed`.
internal spec fn top_of(scores: [F32]) -> F32 {
  if not 0 < scores.size <= 0xffff_ffff { return removed }
  largest(scores.map(score => if score == removed { -F32.max_value() } else { score })) else removed
}

// Whether these only differ in the order of their lists, and in repeats.
pub spec fn Controls.are_same_as(self, other: Controls) -> Bool {
  identical(self, Controls { ..other, banned: @banned, exempt: @exempt }) and every token: Token {
    @banned.has(token) == other.banned.has(token) and @exempt.has(token) == other.exempt.has(token)
  }
}

// Keeps the first of each token, so that a list is never longer than the vocabulary it fits.
internal fn Controls.without_repeats(self) -> Controls {
  claim result.banned.all_distinct(token => token) and result.are_same_as(self)

  Controls { ..self, banned: Set.of(@banned).keys(), exempt: Set.of(@exempt).keys() }
}

// Returns the first token named here that a vocabulary of this size doesn't have.
internal fn Controls.unknown_token(self, vocabulary_size: Size) -> Token? {
  @banned.first_where(token => token >= vocabulary_size)
    else @exempt.first_where(token => token >= vocabulary_size)
}

// Whether any score could differ from its logit, before the cuts.
pub fn Controls.can_lower(self) -> Bool { not @banned.is_empty() or @repeat_penalty > 1.0 }

// Leaves each token's score before the cuts in the scratch space, and returns the highest, or none
// if a logit isn't finite.
internal fn Controls.score(self, edit prediction: Prediction, recent: Recent) -> F32? {
  proved require @fit(prediction.logits.size),
    every token in recent.tokens() { token < prediction.logits.size }

  claim never panics
  claim identical(prediction.logits, old prediction.logits)
  claim (result is not none) == are_finite(prediction.logits)
  claim if result is some(top) {
    identical(prediction.scratch, @scores(prediction.logits, recent.tokens()))
      and is_top(prediction.scratch, top)
      and identical(top, top_of(prediction.scratch))
  }

  logits = prediction.logits[..]
  edit scratch = prediction.scratch[..]
  highest_logit = try largest(logits)
  scratch.copy_from(logits)
  if not @can_lower() {
    proof nothing_is_lowered(self, logits, recent.tokens())
    return highest_logit
  }

  // Each score is worked out from its logit, so a token that's there twice is only lowered once.
  spec window = recent.tokens()
  for age in 0..min(recent.size(), @lookback else recent.size()) {
    invariant every at in 0..scratch.size {
      identical(
        scratch[at],
        if has_token(window[window.size - age..], at) {
          penalized(logits[at], @repeat_penalty)
        } else {
          logits[at]
        },
      )
    }

    token = recent.get(age)
    scratch[token] = penalized(logits[token], @repeat_penalty)
  }

  spec lowered = scratch
  for done, token in @exempt {
    invariant every at in 0..scratch.size {
      identical(scratch[at], if has_token(@exempt[..done], at) { logits[at] } else { lowered[at] })
    }

    scratch[token] = logits[token]
  }

  // `largest` only takes finite scores, so banned tokens wait at the lowest one until it's done.
  prove are_finite(scratch)
  set_each(edit scratch, @banned, -F32.max_value())
  spec waiting = scratch
  top = largest(scratch)
  set_each(edit scratch, @banned, removed)
  prove identical(scratch, @scores(logits, window))
  prove identical(
    scratch.map(score => if score == removed { -F32.max_value() } else { score }),
    waiting,
  )
  top
}

fn set_each(edit scores: [F32], tokens: [Token], score: F32) {
  proved require every token in tokens { token < scores.size }

  claim never panics
  claim every at in 0..scores.size {
    identical(scores[at], if has_token(tokens, at) { score } else { (old scores)[at] })
  }

  for token in tokens { scores[token] = score }
}

fn penalized(score: F32, penalty: RepeatPenalty) -> F32 {
  claim if score.is_finite() { result.is_finite() and result <= score }

  if score > 0.0 { score / penalty } else { max(score * penalty, -F32.max_value()) }
}
