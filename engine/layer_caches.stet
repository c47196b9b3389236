// All of a conversation's caches, by layer and then by key-value head.

import ./cache { Cache, Source }
import ./shape { Shape }
import ./vocabulary { Token }

// There's a cache for each key-value head.
internal spec fn are_layer_caches(caches: [Cache], shape: Shape, window: Int) -> Bool {
  caches.size == shape.key_value_heads and every cache in caches {
    cache.window() == window and cache.head_size() == shape.head_size()
  }
}

internal spec fn are_caches(caches: [List<Cache>], shape: Shape, window: Int) -> Bool {
  caches.size == shape.layers
    and every layer_caches in caches { are_layer_caches(layer_caches, shape, window) }
}

internal spec fn all_follow(caches: [List<Cache>], tokens: [Token]) -> Bool {
  every layer_caches in caches { layer_follows(layer_caches, tokens) }
}

// Whether each cache has been given its own head's entry for each of the latest of these tokens,
// once and in order.
internal spec fn layer_follows(caches: [Cache], tokens: [Token]) -> Bool {
  every head, cache in caches {
    first = tokens.size - cache.history.size
    first >= 0 and every at, entry in cache.history {
      entry.source == Source { position: first + at, token: tokens[first + at], head }
    }
  }
}

// Whether each cache has as many positions as it can, in a conversation of this length.
internal spec fn layer_is_full(caches: [Cache], length: Int) -> Bool {
  every cache in caches { cache.history.size >= min(length, cache.window()) }
}

// Whether each cache has been given just this many positions.
internal spec fn layer_has_had(caches: [Cache], count: Int) -> Bool {
  every cache in caches { cache.history.size == count }
}

// Whether the first `depth` layers have had `count` more positions, and the others none.
internal spec fn have_grown(
  caches: [List<Cache>],
  before: [List<Cache>],
  depth: Int,
  count: Int,
) -> Bool {
  caches.size == before.size and every index, layer_caches in caches {
    layer_caches.size == before[index].size and every head, cache in layer_caches {
      cache.history.size == before[index][head].history.size + if index < depth { count } else { 0 }
    }
  }
}

// Keeps just the first `size` positions of every cache.
internal fn truncate_all(edit caches: [List<Cache>], size: Size) {
  proved require every layer_caches in caches { can_truncate(layer_caches, size) }

  claim every index, layer_caches in caches {
    are_truncated(layer_caches, (old caches)[index], size)
  }

  for index in 0..caches.size { truncate_layer(edit caches[index], size) }
}

fn truncate_layer(edit caches: [Cache], size: Size) {
  proved require can_truncate(caches, size)

  claim are_truncated(caches, old caches, size)

  for edit cache in caches { cache.truncate(size) }
}

internal spec fn can_truncate(caches: [Cache], size: Int) -> Bool {
  every cache in caches { size < cache.history.size <= cache.window() }
}

internal spec fn are_truncated(caches: [Cache], before: [Cache], size: Size) -> Bool {
  caches.size == before.size and every head, cache in caches {
    cache.window() == before[head].window()
      and cache.head_size() == before[head].head_size()
      and cache.history.size == size
      and cache.history.is_prefix_of(before[head].history)
  }
}

internal fn clear_all(edit caches: [List<Cache>]) {
  claim all_follow(caches, [])
  claim every index, layer_caches in caches {
    layer_caches.size == (old caches)[index].size and every head, cache in layer_caches {
      cache.window() == (old caches)[index][head].window()
        and cache.head_size() == (old caches)[index][head].head_size()
    }
  }

  for edit layer_caches in caches {
    for edit cache in layer_caches { cache.clear() }
  }
}
