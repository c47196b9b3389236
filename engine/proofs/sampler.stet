// What follows from a sampler allowing a token.

part of sampler

// Whatever else `allows` says, it leaves out each token that's banned or past the top K.
internal proof fn allowed_is_safe(sampler: Sampler, logits: [F32], window: [Token], token: Int) {
  require are_finite(logits), not sampler.controls.ban_all(logits.size)
  require sampler.allows(logits, window, token)

  spec scores = sampler.controls.scores(logits, window)
  claim not sampler.controls.ban(token)
  claim if sampler.controls.top_k is some(count) { place_of(scores, token) < count }
}
