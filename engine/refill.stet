// Works out the caches again, for a conversation that has had tokens taken back.

import ./cache { Cache }
import ./count { Count }
import ./layer_caches { all_follow, layer_has_had, layer_is_full }
import ./layers { Overflow }
import ./transformer { Transformer }
import ./vocabulary { Token }

// Where the first layer starts, when the caches are refilled for a conversation of this length.
// A layer's keys depend on a window of positions in the layer below, so each starts a window after
// that one, and the last gets at least a window. Each starts at a multiple of the window, so that a
// position has the slot that it had before, or at 0 if its start would be negative.
fn refill_start(layers: Count, window: Count, length: Size) -> Int {
  length.round_down(window) - layers * window
}

// How many of a conversation's latest tokens are always enough to refill the caches.
internal fn refill_size(layers: Count, window: Count) -> Int { (layers + 1) * window }

// Whether that many tokens can be counted. It's true of any session, since its ring holds more.
spec fn is_countable(transformer: Transformer) -> Bool {
  (transformer.model.layers.size + 1) * transformer.window() <= 1 << 56
}

// Takes the caches back far enough to go from a conversation of this length to one of `remaining`
// tokens, and returns the position that `refill` has to start at.
internal fn rewind(
  edit transformer: Transformer,
  length: Size,
  remaining: Size,
  conversation: ProofOnly<List<Token>>,
) -> Size {
  proved require length == conversation.size, 0 < remaining < length, is_countable(transformer)
  proved require all_follow(transformer.caches, conversation),
    every layer_caches in transformer.caches { layer_is_full(layer_caches, length) }

  claim never panics
  claim identical(transformer.model, (old transformer).model)
    and transformer.window() == (old transformer).window()
  claim can_refill(transformer, conversation[..remaining], result)
  claim remaining - result <= refill_size(transformer.model.layers.size, transformer.window())

  // While the caches have dropped nothing, only the last token has to run again, for its logits.
  if length <= transformer.window() {
    transformer.truncate(remaining - 1)
    return remaining - 1
  }

  transformer.clear()
  max(refill_start(transformer.model.layers.size, transformer.window(), remaining), 0)
}

// Whether each layer has had the positions from its own start up to `end`.
spec fn are_staggered(caches: [List<Cache>], start: Int, window: Int, end: Int) -> Bool {
  every index, layer_caches in caches {
    layer_has_had(layer_caches, max(end - max(start + index * window, 0), 0))
  }
}

// Whether the caches are ready for this conversation to run again from position `first`.
spec fn can_refill(transformer: Transformer, conversation: [Token], first: Int) -> Bool {
  if not 0 <= first < conversation.size <= 1 << 56 { return false }
  start = refill_start(transformer.model.layers.size, transformer.window(), conversation.size)
  (first == max(start, 0) or conversation.size < transformer.window())
    and all_follow(transformer.caches, conversation[..first])
    and are_staggered(transformer.caches, start, transformer.window(), first)
}

// Runs the conversation's `latest` tokens again, which start at `first`, so that the next can be
// predicted. A position only attends in a layer that has all of its window, so it gets the numbers
// that it did before.
internal fn refill(
  edit transformer: Transformer,
  latest: [Token],
  first: Size,
  conversation: ProofOnly<List<Token>>,
) fails Overflow {
  proved require can_refill(transformer, conversation, first), latest == conversation[first..]
  proved require is_countable(transformer),
    every token in latest { token < transformer.model.vocabulary.size() }

  claim never panics
  claim identical(transformer.model, (old transformer).model)
    and transformer.window() == (old transformer).window()
  claim if succeeds {
    all_follow(transformer.caches, conversation) and transformer.can_predict()
  }

  claim if succeeds {
    every layer_caches in transformer.caches { layer_is_full(layer_caches, conversation.size) }
  }

  (layers, window) = (transformer.model.layers.size, transformer.window())
  length = first + latest.size
  start = refill_start(layers, window, length)
  var position = first
  for depth in 1..layers + 1 {
    invariant position
      == if depth > layers { length } else { max(first, start + (depth - 1) * window) }
    invariant all_follow(transformer.caches, conversation[..position])
      and are_staggered(transformer.caches, start, window, position)
    invariant if depth > layers { transformer.can_predict() }

    end = if depth < layers { start + depth * window } else { length }
    if end <= position { continue }
    tokens = latest[position - first..end - first]
    transformer.run(depth, tokens, position, proof_only(conversation[..position]))
    position = end
  }
}
