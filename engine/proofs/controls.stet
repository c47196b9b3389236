// What follows from a sampler's controls.

part of controls

internal proof fn nothing_is_lowered(controls: Controls, logits: [F32], window: [Token]) {
  require not controls.can_lower(), are_finite(logits)
  claim identical(controls.scores(logits, window), logits)

  prove every at in 0..logits.size {
    identical(controls.scores(logits, window)[at], logits[at])
  } by {
    one_changes_nothing(logits[at], controls.repeat_penalty)
  }
}

proof fn one_changes_nothing(score: F32, penalty: F32) {
  require score.is_finite(), penalty == 1.0
  claim identical(score / penalty, score)
  claim identical(max(score * penalty, -F32.max_value()), score)

  prove identical(score / 1.0, score) and identical(score * 1.0, score)
}

// With no repeats, counting the banned tokens tells whether any is left.
internal proof fn bans_are_counted(controls: Controls, vocabulary_size: Int) {
  require vocabulary_size >= 0, controls.banned.all_distinct(token => token)
  require every token in controls.banned { token < vocabulary_size }
  claim controls.ban_all(vocabulary_size) == (controls.banned.size == vocabulary_size)

  pigeonhole_in_range(controls.banned, token => Int(token), 0, vocabulary_size)
  if controls.ban_all(vocabulary_size) {
    banned = controls.banned.map(token => Int(token))
    pigeonhole(range_list(0, vocabulary_size), token => token, banned)
  }
}
