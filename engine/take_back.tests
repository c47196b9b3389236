// Taking tokens back, which involves the session, the refill, the ring and the penalty.

import random
import ../demo/story { story_file }
import ./controls { Controls }
import ./helpers { logits_after, shown, started, warm }
import ./model { Model }
import ./reply { Stop }
import ./sampler { Sampler }
import ./samples {
  constant_model, letters, one_layer, overflowing_model, random_tokens, sample_file, small,
}
import ./session { Session }
import ./shape { Shape }
import ./vocabulary { Token }
import ./writer { encode_model }

fn bits(numbers: [F32]) -> List<u32> { numbers.map(number => number.bits()) }

// Whether it has the length and the logits of a new session that was fed these, to the last bit.
fn is_as_if_fed(session: Session, model: Model, tokens: [Token]) -> Bool {
  logits = session.logits() else return tokens.is_empty()
  session.length == tokens.size
    and bits(logits) == bits(logits_after(model, session.window, tokens))
}

test "taking tokens back leaves a session as if it had been fed only the rest" {
  model = Model.from_bytes(sample_file(small))
  var session = Session.new(model, 16)
  session.feed([1, 2, 3, 4])
  (times, count) = each((1, 2), (2, 1))
  for _ in 0..times { session.take_back(count) }
  expect is_as_if_fed(session, model, [1, 2])

  session.feed([0])
  expect is_as_if_fed(session, model, [1, 2, 0])
}

test "none or all of a conversation can be taken back, but no more" {
  model = constant_model()
  var session = Session.new(model, 8), sampler = Sampler.greedy()
  session.feed([0, 1, 2])
  count = each(4, -1, Int.max_value(), Int.min_value())
  expect session.take_back(count) fails :cannot_take_back(count)
  expect is_as_if_fed(session, model, [0, 1, 2])
  session.take_back(0)
  expect is_as_if_fed(session, model, [0, 1, 2])

  session.take_back(3)
  expect session.length == 0 and session.logits() is none
  expect session.next(edit sampler) fails :no_prompt
  session.take_back(0)
  expect session.take_back(1) fails :cannot_take_back(1)
}

test "a long conversation can go back by a window from the longest that it has been" {
  model = Model.from_bytes(sample_file(small))
  var session = Session.new(model, 3), rng = random.new(1)
  tokens = random_tokens(edit rng, small.vocabulary_size, each(13..20))
  session.feed(tokens)
  expect session.take_back(4) fails :cannot_take_back(4)
  expect is_as_if_fed(session, model, tokens)

  for count in 1..=3 {
    session.take_back(1)
    expect is_as_if_fed(session, model, tokens[..tokens.size - count])
  }

  expect session.take_back(1) fails :cannot_take_back(1)
  session.take_back(0)
  expect is_as_if_fed(session, model, tokens[..tokens.size - 3])
  session.take_back(session.length)
  expect is_as_if_fed(session, model, [])
}

test "an overflow starts the limit on taking back afresh" {
  model = overflowing_model(one_layer, :layer(0, :key))
  var session = Session.new(model, 2)
  session.feed([0; 20])
  expect session.take_back(5) fails :cannot_take_back(5)
  expect session.feed([1]) fails :overflow
  expect session.take_back(1) fails :cannot_take_back(1)

  session.feed([0; 6])
  session.take_back(5)
  expect session.length == 1
}

test "a conversation of up to `layers + 2` windows can go back by any count" {
  model = Model.from_bytes(sample_file(small))
  var session = Session.new(model, 3), rng = random.new(1)
  tokens = random_tokens(edit rng, small.vocabulary_size, 12)
  session.feed(tokens)
  count = each(0..=12)
  session.take_back(count)
  expect is_as_if_fed(session, model, tokens[..12 - count])
}

test "tokens can be taken back when a window is longer than a batch" {
  shape = Shape { ..small, layers: 3, key_value_heads: 2 }
  model = Model.from_bytes(sample_file(shape))
  var session = Session.new(model, 29), rng = random.new(1)
  tokens = random_tokens(edit rng, shape.vocabulary_size, 175)
  session.feed(tokens)
  count = each(1, 2, 29)
  session.take_back(count)
  expect is_as_if_fed(session, model, tokens[..175 - count])
}

test "after any mix of calls, a session is as if it had been fed just what remains" (seed: u32) {
  var rng = random.new(seed)
  shape = Shape { ..small, layers: rng.between(1, 3), key_value_heads: rng.between(1, 2) }
  model = Model.from_bytes(sample_file(shape))
  window = rng.between(1, 5)
  var session = Session.new(model, window), tokens = List<Token>(), longest = 0
  var sampler = Sampler.with_temperature(1.0, seed, Controls { repeat_penalty: 1.5 })
  for _ in 0..10 {
    if tokens.is_empty() or rng.chance(0.3) {
      turn = random_tokens(edit rng, shape.vocabulary_size, rng.between(1, 3 * window))
      session.feed(turn)
      tokens.extend(turn)
    } else if rng.chance(0.3) {
      tokens.push(session.next(edit sampler))
    } else {
      count = rng.between(0, if rng.chance(0.7) { window + 1 } else { tokens.size + 1 })
      remaining = tokens.size - count
      is_near = longest <= (shape.layers + 2) * window or remaining >= longest - window
      if remaining == 0 or (remaining > 0 and is_near) {
        session.take_back(count)
        tokens.truncate(remaining)
      } else {
        expect session.take_back(count) fails :cannot_take_back(count)
      }
    }

    expect is_as_if_fed(session, model, tokens)
    longest = if tokens.is_empty() { 0 } else { max(longest, tokens.size) }
    if tokens.is_empty() { continue }

    var fresh = Session.new(model, window)
    fresh.feed(tokens)
    expect bits(session.probabilities(sampler)) == bits(fresh.probabilities(sampler))
  }
}

test "taking back doesn't overflow on a token that only fits after the ones before it" {
  // The first layer adds the mean of its window, so a state's first number cancels out if the
  // tokens alternate. Any that's left makes a value of the second layer too large.
  model = Model.from_bytes(
    encode_model(small, letters(small), (tensor, row, column) => match tensor {
      :embedding if column == 0 => [F32(0), 1.0, -1.0, 0.0, 0.0][row]
      :embedding | :final_norm | :output | :layer(_, :attention_norm) => 1.0
      :layer(0, :value) if row == 0 and column == 0 => 1.0
      :layer(0, :attention_output) if row == 1 and column == 0 => 1.0
      :layer(1, :value) if column == 1 => 42_000.0
      else => 0.0
    })
  )

  expect logits_after(model, 2, [1]) fails :overflow
  tokens = [Token(0), 0] + List.filled_by(each(12, 13), at => Token(1 + at % 2))
  var session = Session.new(model, 2)
  session.feed(tokens)
  count = each(1, 2)
  session.take_back(count)
  expect is_as_if_fed(session, model, tokens[..tokens.size - count])
}

test "a penalty no longer counts the tokens that were taken back" {
  model = constant_model()
  var session = started(model, [3, 0, 4])
  sampler = warm(Controls { repeat_penalty: 2.0 })
  expect shown(session.probabilities(sampler)) == "0.296 0.296 0.296 0.109 0.002"
  session.take_back(2)
  expect shown(session.probabilities(sampler)) == "0.529 0.195 0.195 0.072 0.010"
}

test "a penalty looks back from the last token that remains" {
  model = constant_model()
  var session = started(model, [0, 3])
  sampler = warm(Controls { repeat_penalty: 2.0, lookback: 1 })
  expect shown(session.probabilities(sampler)) == "0.529 0.195 0.195 0.072 0.010"
  session.take_back(1)
  expect shown(session.probabilities(sampler)) == "0.293 0.293 0.293 0.108 0.015"
}

// Starts a conversation with the demo's storyteller.
fn owl_story(model: Model) -> Session {
  var session = Session.new(model, 16)
  session.feed(model.vocabulary.encode(" the little owl"))
  session
}

// Returns a reply's text and how many tokens it has.
fn reply(edit session: Session, edit sampler: Sampler, stop: Stop) -> (Text, Size) {
  var text = ""
  written = session.generate(edit sampler, stop, piece => text.add(piece.utf8_lossy()))
  (text, written.token_count)
}

test "a reply can be taken back and tried again, and the sampler isn't rewound" {
  model = Model.from_bytes(story_file())
  var session = owl_story(model), sampler = Sampler.with_temperature(1.0, 7)
  stop = Stop { max_tokens: 20, text: " ." }
  first = reply(edit session, edit sampler, stop)
  expect first == (" flew to the sea and waited for the moon", 10)

  session.take_back(10)
  expect session.length == 3
  expect reply(edit session, edit sampler, stop) == (" flew to the sea and found his crown", 9)

  session.take_back(9)
  sampler = Sampler.with_temperature(1.0, 7)
  expect reply(edit session, edit sampler, stop) == first
}

test "the token that made up a marker can be taken back" {
  model = Model.from_bytes(story_file())
  var session = owl_story(model), greedy = Sampler.greedy()
  expect reply(edit session, edit greedy, Stop { max_tokens: 20, text: " riv" })
    == (" walked to the", 4)

  session.take_back(1)
  expect session.length == 6
  expect reply(edit session, edit greedy, Stop { max_tokens: 2 }) == (" river and", 2)
}

test "a prompt can be corrected" {
  model = Model.from_bytes(story_file())
  var session = owl_story(model), greedy = Sampler.greedy()
  session.take_back(2)
  session.feed(model.vocabulary.encode(" old fox"))
  expect reply(edit session, edit greedy, Stop { max_tokens: 4 }) == (" sat by the river", 4)
}
