// The keys and values of one attention head, for a sliding window of positions.
//
// It's a ring. Once it's full, each new position takes the slot of the oldest, so nothing moves.

import half { F16 }
import ./matrix { Count, Matrix }
import ./softmax { softmax }

pub spec data Entry { key: List<F16>, value: List<F16> }

pub type Cache {
  keys: Matrix,    // a row for each slot
  values: Matrix,  // a column for each slot
  next_slot: Size,
  pub readonly size: Size,
  pub readonly history: ProofOnly<List<Entry>>,  // every position since the last clear
}
  claim @keys.rows == @values.columns and @keys.columns == @values.rows
  claim @size <= @window() and @next_slot < @window()
  claim if @size < @window() { @next_slot == @size }

  // The cache is as full as it can be, and never over the window.
  claim @size == min(@history.size, @window())

  // Going back round the ring from the newest slot gives the newest positions, in order.
  claim every age in 0..@size { @holds(@slot_of(age), @history[@history.size - 1 - age]) }

spec fn Cache.slot_of(self, age: Int) -> Int {
  if age < @next_slot { @next_slot - 1 - age } else { @next_slot - 1 - age + @keys.rows }
}

spec fn Cache.holds(self, slot: Int, entry: Entry) -> Bool {
  0 <= slot < @keys.rows
    and entry.key.size == @keys.columns
    and entry.value.size == @keys.columns
    and every at in 0..@keys.columns {
      @keys.get(slot, at) == entry.key[at] and @values.get(at, slot) == entry.value[at]
    }
}

pub fn Cache.new(window: Count, head_size: Count) -> Cache {
  claim result.window() == window and result.head_size() == head_size and result.history.size == 0

  Cache {
    keys: Matrix.zeros(window, head_size),
    values: Matrix.zeros(head_size, window),
    next_slot: 0,
    size: 0,
    history: proof_only([]),
  }
}

pub fn Cache.window(self) -> Count { @keys.rows }
pub fn Cache.head_size(self) -> Count { @keys.columns }

// Adds the newest position, and drops the oldest if the window is full.
pub fn Cache.push(edit self, key: [F16], value: [F16]) {
  require key.size == @head_size(), value.size == @head_size()

  claim @history == old @history + [Entry { key, value }]
  claim @window() == (old self).window()

  window = @window()
  @keys.set_row(@next_slot, key)
  @values.set_column(@next_slot, value)
  @next_slot = if @next_slot + 1 == window { 0 } else { @next_slot + 1 }
  @size = min(@size + 1, window)
  @history = proof_only(@history + [Entry { key, value }])
}

pub fn Cache.clear(edit self) {
  claim @history.size == 0 and @window() == (old self).window()

  @next_slot = 0
  @size = 0
  @history = proof_only([])
}

// For each query, writes the mean of the values, weighted by how well each key matches it. The
// queries lie end to end, as do their outputs. `scores` is scratch space, with a number for each
// query and position. It returns false if a score overflowed.
pub fn Cache.attend(self, queries: [F32], edit scores: [F32], edit outputs: [F32]) -> Bool {
  require @size > 0, queries.size > 0, queries.size % @head_size() == 0
  require scores.size >= queries.size / @head_size() * @size, outputs.size == queries.size

  // The slots in use are always the first ones. They needn't be visited from oldest to newest,
  // since each key was rotated by its position before it was stored.
  count = queries.size / @head_size()
  edit rows = scores[..count * @size]
  @keys.multiply(queries, edit rows, count)
  for query in 0..count {
    if not softmax(edit rows.chunk(query, @size), F32(@head_size()).sqrt()) { return false }
  }

  @values.multiply(rows, edit outputs, count)
  true
}
