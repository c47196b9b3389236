import random

test "the ring agrees with a list that drops its first item" (seed: u32) {
  var rng = random.new(seed), plain = List<Token>(), token = Token(0)
  (window, older) = (rng.between(1, 4), rng.between(0, 6))
  var recent = Recent.new(window, older)
  for _ in 0..20 {
    for _ in 0..rng.below(6) {
      token += 1
      recent.extend([token])
      plain.push(token)
      if plain.size > window + older { _ = plain.remove(0) }
    }

    count = rng.between(1, 4)
    if plain.size - count >= window {
      recent.take_back(count)
      plain.truncate(plain.size - count)
    }

    if rng.chance(0.3) {
      newest = plain.last_items(rng.between(0, plain.size))
      recent.line_up(newest.size)
      expect recent.latest(newest.size) == newest
    }

    expect List.filled_by(recent.held, age => recent.get(age)) == plain.reversed()
    expect recent.size() == min(plain.size, window)
  }
}
