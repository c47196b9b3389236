// The keys and values of one attention head, for a sliding window of positions.
//
// It's a ring. Once it's full, each new position takes the slot of the oldest, so nothing moves.

import half { F16 }
import ./matrix { Count, Matrix }
import ./softmax { softmax }

pub type Cache {
  keys: Matrix,    // a row for each slot
  values: Matrix,  // a column for each slot
  next_slot: Size,
  pub readonly size: Size,
}
  claim @keys.rows == @values.columns and @keys.columns == @values.rows
  claim @size <= @window() and @next_slot < @window()
  claim if @size < @window() { @next_slot == @size }

pub fn Cache.new(window: Count, head_size: Count) -> Cache {
  Cache {
    keys: Matrix.zeros(window, head_size),
    values: Matrix.zeros(head_size, window),
    next_slot: 0,
    size: 0,
  }
}

pub fn Cache.window(self) -> Count { @keys.rows }
pub fn Cache.head_size(self) -> Count { @keys.columns }

// Adds the newest position, and drops the oldest if the window is full.
pub fn Cache.push(edit self, key: [F16], value: [F16]) {
  require key.size == @head_size(), value.size == @head_size()

  window = @window()
  @keys.set_row(@next_slot, key)
  @values.set_column(@next_slot, value)
  @next_slot = if @next_slot + 1 == window { 0 } else { @next_slot + 1 }
  @size = min(@size + 1, window)
}

pub fn Cache.clear(edit self) {
  @next_slot = 0
  @size = 0
}

// Writes the mean of the values, weighted by how well each key matches the query. `scores` is
// scratch space. It returns false if a score overflowed.
pub fn Cache.attend(self, query: [F32], edit scores: [F32], edit output: [F32]) -> Bool {
  require @size > 0, scores.size >= @size, query.size == @head_size(), output.size == @head_size()

  // The slots in use are always the first ones. They needn't be visited from oldest to newest,
  // since each key was rotated by its position before it was stored.
  @keys.multiply(query, edit scores[..@size])
  if not softmax(edit scores[..@size], F32(@head_size()).sqrt()) { return false }
  @values.multiply(scores[..@size], edit output)
  true
}
