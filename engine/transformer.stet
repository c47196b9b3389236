// A model's layers at work on one conversation.

import ./cache { Cache }
import ./count { Count }
import ./layer_caches {
  all_follow, are_caches, are_truncated, can_truncate, clear_all, have_grown, layer_follows,
  layer_has_had, layer_is_full, truncate_all,
}
import ./layers { Overflow, Workspace, batch_size }
import ./model { Model }
import ./softmax { are_finite }
import ./vocabulary { Token }

internal type Transformer {
  internal readonly model: read Model,
  internal readonly caches: List<List<Cache>>,  // by layer, and then by key-value head
  workspace: Workspace,
}
  // Each head of each layer has a cache with the same window.
  claim identical(@workspace.shape, @model.shape)
  claim are_caches(@caches, @model.shape, @workspace.window)
  claim every method {
    identical(@model, old @model) and @window() == (old self).window()
  }

internal fn Transformer.new(model: Model, window: Count) -> Transformer {
  claim identical(result.model, model) and result.window() == window
  claim every layer_caches in result.caches { layer_has_had(layer_caches, 0) }

  layer_caches =
    List.filled(model.shape.key_value_heads, Cache.new(window, model.shape.head_size()))
  Transformer {
    model,
    caches: List.filled(model.layers.size, layer_caches),
    workspace: Workspace.new(model.shape, window),
  }
}

internal fn Transformer.window(self) -> Count { @workspace.window }

// Whether the first `depth` layers can take these tokens after the `earlier` ones. A layer that
// passes them on has to have its whole window, and no cache may be left with a gap.
spec fn Transformer.can_run(self, depth: Int, tokens: [Token], earlier: [Token]) -> Bool {
  0 < depth <= @caches.size
    and tokens.size > 0
    and (every token in tokens { token < @model.vocabulary.size() })
    and all_follow(@caches, earlier)
    and (every at in 0..depth - 1 { layer_is_full(@caches[at], earlier.size) })
    and every at in depth..@caches.size { layer_has_had(@caches[at], 0) }
}

// Whether the workspace has just the state that the last layer gave the last token.
internal spec fn Transformer.can_predict(self) -> Bool { @workspace.positions == 1 }

// Adds tokens to the caches of the first `depth` layers, a batch at a time. The first of them is at
// `position`. If that's all of the layers, `predict` can be called next.
internal fn Transformer.run(
  edit self,
  depth: Size,
  tokens: [Token],
  position: Size,
  earlier: ProofOnly<List<Token>>,
) fails Overflow {
  proved require position == earlier.size, position + tokens.size <= 1 << 56
  proved require @can_run(depth, tokens, earlier)

  claim never panics
  claim if succeeds { all_follow(@caches, earlier + tokens) }
  claim if succeeds { have_grown(@caches, old @caches, depth, tokens.size) }
  claim if succeeds and depth == @caches.size { @can_predict() }

  var done: Size = 0
  while done < tokens.size {
    invariant done <= tokens.size and all_follow(@caches, earlier + tokens[..done])
    invariant have_grown(@caches, old @caches, depth, done)

    batch = tokens[done..min(done + batch_size, tokens.size)]
    will_predict = depth == @caches.size and done + batch.size == tokens.size
    @run_batch(depth, batch, position + done, proof_only(earlier + tokens[..done]), will_predict)
    done += batch.size
  }
}

fn Transformer.run_batch(
  edit self,
  depth: Size,
  tokens: [Token],
  position: Size,
  earlier: ProofOnly<List<Token>>,
  will_predict: Bool,
) fails Overflow {
  proved require position == earlier.size, tokens.size <= batch_size
  proved require @can_run(depth, tokens, earlier), depth == @caches.size or not will_predict

  claim never panics
  claim if succeeds { all_follow(@caches, earlier + tokens) }
  claim if succeeds { have_grown(@caches, old @caches, depth, tokens.size) }
  claim if succeeds and will_predict { @can_predict() }

  @workspace.begin(@model.embedding, tokens, position)
  for index, layer in @model.layers[..depth] {
    invariant index == depth or @workspace.positions == tokens.size

    // The layers so far have had the batch, and the others haven't.
    invariant every at, layer_caches in @caches {
      layer_follows(layer_caches, if at < index { earlier + tokens } else { earlier })
    }

    // Only a prediction reads the last layer's states, so the other positions stop at its caches.
    // That hides no overflow. A state that isn't finite gives a key that isn't, and a normed state
    // and half-float weights can't make a query large enough to overflow a score.
    kept = if index + 1 < depth { tokens.size } else if will_predict { 1 } else { 0 }
    @workspace.attend(layer, edit @caches[index], kept)
    @workspace.feed_forward(layer)
  }
}

// Scores each token as the one to follow the last that was run.
internal fn Transformer.predict(edit self, edit logits: [F32]) fails Overflow {
  proved require @can_predict(), logits.size == @model.vocabulary.size()

  claim never panics
  claim succeeds == are_finite(logits)
  claim identical(@caches, old @caches)

  @workspace.predict(@model.final_norm, @model.output_matrix(), edit logits)
}

// Keeps just the first `size` positions. That's only possible until one has been dropped.
internal fn Transformer.truncate(edit self, size: Size) {
  proved require every layer_caches in @caches { can_truncate(layer_caches, size) }

  claim every index, layer_caches in @caches {
    are_truncated(layer_caches, (old @caches)[index], size)
  }

  truncate_all(edit @caches, size)
}

internal fn Transformer.clear(edit self) {
  claim all_follow(@caches, [])

  clear_all(edit @caches)
}
