// The keys and values of one attention head, for a sliding window of positions.
//
// It's a ring. Once it's full, each new position takes the slot of the oldest, so nothing moves.

part proofs/cache

import half { F16 }
import ./count { Count }
import ./matrix { Matrix, dot_product }
import ./softmax { are_finite, softmax, softmax_of }

pub spec data Entry { key: List<F16>, value: List<F16>, source: Source }

// The token and the key-value head that an entry was made for.
pub spec data Source { position: Int, token: Int, head: Int }

pub type Cache {
  keys: Matrix,    // a row for each slot
  values: Matrix,  // a column for each slot
  next_slot: Size,
  pub readonly size: Size,
  pub readonly history: ProofOnly<List<Entry>>,  // every position since the last clear
}
  claim @keys.rows == @values.columns and @keys.columns == @values.rows
  claim @size <= @window() and @next_slot < @window()
  claim if @size < @window() { @next_slot == @size }
  claim if @history.size == @window() { @next_slot == 0 }

  // The cache is as full as it can be, and never over the window.
  claim @size == min(@history.size, @window())

  // Going back round the ring from the newest slot gives the newest positions, in order.
  claim every age in 0..@size { @holds(@slot_of(age), @history[@history.size - 1 - age]) }

  claim every method {
    @window() == (old self).window() and @head_size() == (old self).head_size()
  }

spec fn Cache.slot_of(self, age: Int) -> Int {
  if age < @next_slot { @next_slot - 1 - age } else { @next_slot - 1 - age + @keys.rows }
}

spec fn Cache.holds(self, slot: Int, entry: Entry) -> Bool {
  0 <= slot < @keys.rows
    and entry.key.size == @keys.columns
    and entry.value.size == @keys.columns
    and every at in 0..@keys.columns {
      @keys.get(slot, at) == entry.key[at] and @values.get(at, slot) == entry.value[at]
    }
}

// The latest entries that fit in the window, each once. They're in the order of their slots, which
// is the order that attention adds them in.
pub spec fn Cache.visible(self) -> [Entry] {
  claim result.size == @size and all_have_size(result, @head_size())

  latest = @history[@history.size - @size..]
  prove every at in 0..@size { @holds(@slot_of(@size - 1 - at), latest[at]) }
  latest[@size - @next_slot..] + latest[..@size - @next_slot]
}

spec fn all_have_size(entries: [Entry], size: Int) -> Bool {
  every entry in entries { entry.key.size == size and entry.value.size == size }
}

spec fn scores_of(entries: [Entry], query: [F32]) -> [F32] {
  require all_have_size(entries, query.size)

  entries.map(entry => dot_product(entry.key, query))
}

// Whether `output` is the mean of the entries' values, weighted by the softmax of their scores.
spec fn is_attention(output: [F32], entries: [Entry], query: [F32]) -> Bool {
  require all_have_size(entries, query.size), output.size == query.size
  require 0 < query.size <= 0xffff_ffff

  probabilities = softmax_of(scores_of(entries, query), F32(query.size).sqrt())
  every at in 0..query.size {
    identical(output[at], dot_product(entries.map(entry => entry.value[at]), probabilities))
  }
}

pub fn Cache.new(window: Count, head_size: Count) -> Cache {
  claim result.window() == window and result.head_size() == head_size and result.history.size == 0

  Cache {
    keys: Matrix.zeros(window, head_size),
    values: Matrix.zeros(head_size, window),
    next_slot: 0,
    size: 0,
    history: proof_only([]),
  }
}

pub fn Cache.window(self) -> Count { @keys.rows }
pub fn Cache.head_size(self) -> Count { @keys.columns }

// Adds the newest position, and drops the oldest if the window is full.
pub fn Cache.push(edit self, key: [F16], value: [F16], source: ProofOnly<Source>) {
  require key.size == @head_size(), value.size == @head_size()

  claim never panics
  claim @history == old @history + [Entry { key, value, source }]

  window = @window()
  @keys.set_row(@next_slot, key)
  @values.set_column(@next_slot, value)
  @next_slot = if @next_slot + 1 == window { 0 } else { @next_slot + 1 }
  @size = min(@size + 1, window)
  @history = proof_only(@history + [Entry { key, value, source }])
}

// Keeps just the first `size` positions. That's only possible until one has been dropped.
pub fn Cache.truncate(edit self, size: Size) {
  proved require size < @history.size <= @window()

  claim @history == (old @history)[..size]

  @next_slot = size
  @size = size
  @history = proof_only(@history[..size])
}

pub fn Cache.clear(edit self) {
  claim @history.size == 0

  @next_slot = 0
  @size = 0
  @history = proof_only([])
}

// For each query, writes the mean of the values, weighted by how well each key matches it. The
// queries lie end to end, as do their outputs. `scores` is scratch space, with a number for each
// query and position. It returns false if a score overflowed.
pub fn Cache.attend(self, queries: [F32], edit scores: [F32], edit outputs: [F32]) -> Bool {
  require @size > 0, queries.size > 0, queries.size % @head_size() == 0
  require scores.size >= queries.size / @head_size() * @size, outputs.size == queries.size
  require queries.size <= 0xffff_ffff

  spec size = @head_size()

  claim never panics

  // The answer is worked out from the latest entries alone, whatever else the slots held before.
  claim result == every query in 0..queries.size / size {
    are_finite(scores_of(@visible(), queries[query * size..query * size + size]))
  }

  claim if result {
    every query in 0..queries.size / size {
      is_attention(
        outputs[query * size..query * size + size],
        @visible(),
        queries[query * size..query * size + size],
      )
    }
  }

  // The slots in use are always the first ones. They needn't be visited from oldest to newest,
  // since each key was rotated by its position before it was stored.
  count = queries.size / @head_size()
  edit rows = scores[..count * @size]
  @keys.multiply(queries, edit rows, count)
  spec raw = rows
  proof slots_are_visible(self)
  prove every q in 0..count {
    identical(
      raw[q * @size..q * @size + @size],
      scores_of(@visible(), queries[q * size..q * size + size]),
    )
  }

  for query in 0..count {
    invariant every at in query * @size..rows.size { identical(rows[at], raw[at]) }
    invariant every q in 0..query {
      are_finite(raw[q * @size..q * @size + @size])
        and identical(
          rows[q * @size..q * @size + @size],
          softmax_of(raw[q * @size..q * @size + @size], F32(size).sqrt()),
        )
    }

    prove identical(
      rows[query * @size..query * @size + @size],
      raw[query * @size..query * @size + @size],
    )
    prove are_finite(rows[query * @size..query * @size + @size])
      == are_finite(scores_of(@visible(), queries[query * size..query * size + size]))
    if not softmax(edit rows.chunk(query, @size), F32(@head_size()).sqrt()) { return false }
  }

  @values.multiply(rows, edit outputs, count)
  true
}
