// Checks samplers against a plain account of their controls, which sorts, and works in double
// precision. It must never call the code that it checks.

import math
import random
import ./model { Model }
import ./sampler { Sampler }
import ./samples { constant_file, random_tokens, sample_file, small }
import ./session { Session }
import ./shape { Shape }

// How near to P a sum has to be for rounding to decide, as README.md says.
const margin = 0.000001

data Candidate { token: Token, score: F32 }

// The tokens that are left before top-p, from the highest score down.
fn ranking(logits: [F32], seen: [Token], controls: Controls) -> List<Candidate> {
  latest = seen.last_items(min(controls.lookback else seen.size, seen.size))
  var candidates = List<Candidate>()
  for at, logit in logits {
    token = Token(at)
    if controls.banned.has(token) { continue }
    var score = logit
    if latest.has(token) and not controls.exempt.has(token) {
      if logit > 0.0 { score /= controls.repeat_penalty }
      if logit < 0.0 { score *= controls.repeat_penalty }
      if not score.is_finite() { score = -F32.max_value() }
    }

    candidates.push(Candidate { token, score })
  }

  candidates.sort_by(candidate => (-candidate.score, candidate.token))
  candidates.truncate(min(controls.top_k else logits.size, logits.size))
  candidates
}

fn shares(ranked: [Candidate], temperature: F32) -> List<F64> {
  powers = ranked.map(each_one => {
    ((F64(each_one.score) - F64(ranked[0].score)) / F64(temperature)).exp()
  })

  total = math.exact_sum(powers)
  powers.map(power => power / total)
}

fn fewest_to_reach(probabilities: [F64], sum: F64) -> Size {
  var total = 0.0
  for at, probability in probabilities {
    total += probability
    if total >= sum { return at + 1 }
  }

  probabilities.size
}

// Whether just these tokens have a chance, and each has its own.
fn are_chances_of(probabilities: [F32], kept: [Candidate], temperature: F32) -> Bool {
  var rest = copy probabilities
  for at, share in shares(kept, temperature) {
    found = F64(replace(edit rest[kept[at].token], 0.0))
    if not (found >= 0.0 and (found - share).abs() <= share * 0.0001 + 1e-37) { return false }
  }

  rest.all(probability => probability == 0.0)
    and (math.exact_sum(probabilities.map(probability => F64(probability))) - 1.0).abs() <= 0.000001
}

fn random_controls(edit rng: random.Rng, size: Size) -> Controls {
  Controls {
    banned: if rng.chance(0.5) { random_tokens(edit rng, size, rng.below(size)) } else { [] },
    repeat_penalty: [F32(1), 1.1, 2.0, 3e38][rng.below(4)],
    lookback: if rng.chance(0.5) { rng.between(1, 8) } else { none },
    exempt: if rng.chance(0.5) { random_tokens(edit rng, size, rng.between(0, size)) } else { [] },
    top_k: if rng.chance(0.5) { rng.between(1, size + 1) } else { none },
    top_p: [1.0, 0.5, 0.9999999, 1.0 - rng.float(), 1.0 - rng.float()][rng.below(5)],
  }
}

test "any controls give the plain account's probabilities, through a conversation" (seed: u32) {
  var rng = random.new(seed)
  size = if rng.chance(0.7) { rng.between(1, 9) } else { rng.between(120, 150) }

  // Half of the models have logits that tie.
  model = Model.from_bytes(
    if rng.chance(0.5) {
      constant_file(List.filled_by(size, _ => F32(rng.between(-4, 4)) / 2.0))
    } else {
      sample_file(Shape { ..small, vocabulary_size: size, layers: 1 })
    }
  )

  window = rng.between(1, 6)
  var session = Session.new(model, window), seen = List<Token>()
  for _ in 0..6 {
    if rng.chance(0.2) {
      session.reset()
      seen.clear()
    }

    longest = if rng.chance(0.8) { 1 } else { 30 }
    turn = random_tokens(edit rng, size, rng.between(0, longest))
      + if seen.is_empty() { [Token(0)] } else { List<Token>() }
    session.feed(turn)
    seen.extend(turn)

    controls = random_controls(edit rng, size)
    ranked = ranking(try session.logits(), seen.last_items(window), controls)
    temperature = [F32.from_bits(1), 0.1, 1.0, 3.0, F32.max_value()][rng.below(5)]
    var sampler = Sampler.with_temperature(temperature, rng.next(), controls)
    var least = fewest_to_reach(shares(ranked, temperature), controls.top_p - margin)
    var most = fewest_to_reach(shares(ranked, temperature), controls.top_p + margin)
    if controls.top_p == 1.0 { least = most }
    if rng.chance(0.3) { (sampler, least, most) = (Sampler.greedy(controls), 1, 1) }

    probabilities = copy session.probabilities(sampler)
    expect any count in least..most + 1 {
      are_chances_of(probabilities, ranked[..count], temperature)
    }

    token = session.next(edit sampler)
    expect probabilities[token] > 0.0
    seen.push(token)
  }
}

test "a vocabulary of 32,000 gives the plain account's probabilities" {
  set_time_limit(120s)
  var rng = random.new(1)
  (spread, top_p) = each((0.1, 0.9), (4.0, 0.99))
  logits = List.filled_by(32_000, _ => F32(rng.normal() * spread))
  controls = Controls { banned: [7, 31_999], top_k: 31_000, top_p }
  var probabilities = copy logits, powers = copy logits
  sampler = Sampler.with_temperature(1.0, 1, controls)
  expect sampler.weigh(logits, Recent.new(1), edit probabilities, edit powers)

  ranked = ranking(logits, [], controls)
  count = probabilities.count(probability => probability > 0.0)
  expect count >= fewest_to_reach(shares(ranked, 1.0), top_p - margin)
  expect count <= fewest_to_reach(shares(ranked, 1.0), top_p + margin)
  expect are_chances_of(probabilities, ranked[..count], 1.0)
}
