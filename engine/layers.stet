// The arithmetic that takes a batch of neighboring positions through a model's layers.
//
// Fetching the weights costs far more than using them, so a prompt's positions share each fetch.
// They still enter the caches and attend one at a time, and get the numbers that they would alone.

import half { F16 }
import math
import cpu/simd512
import ./cache { Cache, Entry, Source }
import ./count { Count }
import ./layer_caches { are_layer_caches }
import ./matrix { Matrix, all_finite }
import ./model { Layer, has_size }
import ./shape { Shape, heads_divide }
import ./softmax { are_finite, largest }
import ./vocabulary { Token }

// The most positions in a batch. A larger one needs more memory, and is hardly faster.
internal const batch_size = 24

// A key or a value is too large for a half float, a score for a single-precision one, or a
// conversation's length for a Size.
internal data Overflow {}

// Every buffer that the layers need. They're made once, so that a position needs no memory.
internal type Workspace {
  internal readonly shape: Shape,
  internal readonly window: Count,
  internal readonly positions: Size,  // how many the batch has
  frequencies: List<F64>,             // for each pair of numbers in a head, in radians per position
  half_key: List<F16>,
  half_value: List<F16>,
  scores: List<F32>,
  squares: List<F64>,

  // What the batch began with, for saying whose entries the caches get.
  internal readonly first: ProofOnly<Int>,
  internal readonly tokens: ProofOnly<List<Token>>,

  // Each of these has a vector for each position, end to end.
  rotations: List<Rotation>,  // for each pair
  states: List<F32>,          // what each layer reads and adds to
  inputs: List<F32>,          // the normed states, and then what the heads attended to
  outputs: List<F32>,         // the queries, and then the changes to the states
  keys: List<F32>,
  values: List<F32>,
  gates: List<F32>,
  hidden: List<F32>,
}
  claim @positions <= batch_size and @squares.size == @shape.width
  claim 2 * @frequencies.size == @shape.head_size()
    and @rotations.size == batch_size * @frequencies.size
  claim @half_key.size == @shape.head_size() and @half_value.size == @shape.head_size()
  claim @scores.size == @shape.heads / @shape.key_value_heads * @window
  claim @states.size == batch_size * @shape.width
  claim @inputs.size == @states.size and @outputs.size == @states.size
  claim @keys.size == batch_size * @shape.key_value_width() and @values.size == @keys.size
  claim @gates.size == batch_size * @shape.hidden_width and @hidden.size == @gates.size
  claim every method { identical(@shape, old @shape) and @window == old @window }
  claim every method except [begin] { @first == old @first and @tokens == old @tokens }

type Rotation { cos: F32, sin: F32 }

internal fn Workspace.new(shape: Shape, window: Count) -> Workspace {
  claim identical(result.shape, shape) and result.window == window

  pairs = shape.head_size() / 2
  Workspace {
    shape,
    window,
    positions: 0,
    frequencies: List.filled_by(pairs, pair => F64(shape.rotary_base).pow(-F64(pair) / F64(pairs))),
    half_key: List.filled(shape.head_size(), F16.from_bits(0)),
    half_value: List.filled(shape.head_size(), F16.from_bits(0)),
    scores: zeros(shape.heads / shape.key_value_heads * window),
    squares: List.filled(shape.width, 0.0),
    first: proof_only(0),
    tokens: proof_only([]),
    rotations: List.filled(batch_size * pairs, Rotation { cos: 1.0, sin: 0.0 }),
    states: zeros(batch_size * shape.width),
    inputs: zeros(batch_size * shape.width),
    outputs: zeros(batch_size * shape.width),
    keys: zeros(batch_size * shape.key_value_width()),
    values: zeros(batch_size * shape.key_value_width()),
    gates: zeros(batch_size * shape.hidden_width),
    hidden: zeros(batch_size * shape.hidden_width),
  }
}

internal fn zeros(size: Size) -> List<F32> { List.filled(size, F32(0)) }

spec fn Workspace.has_embedding(self, at: Int, embedding: Matrix, token: Int) -> Bool {
  0 <= token < embedding.rows
    and 0 <= at * embedding.columns
    and at * embedding.columns + embedding.columns <= @states.size
    and every column in 0..embedding.columns {
      identical(@states[at * embedding.columns + column], embedding.get(token, column).to_f32())
    }
}

// Starts a batch from its tokens' embeddings. The first of them is at position `first`.
internal fn Workspace.begin(edit self, embedding: Matrix, tokens: [Token], first: Size) {
  require tokens.size <= batch_size
  proved require embedding.columns == @shape.width, every token in tokens { token < embedding.rows }

  claim never panics
  claim @positions == tokens.size and @first == first and @tokens == tokens
  claim every at, token in tokens { @has_embedding(at, embedding, token) }

  @positions = tokens.size
  (@first, @tokens) = (proof_only(first), proof_only(tokens))
  for at, token in tokens {
    embedding.copy_row(token, edit @states.chunk(at, @shape.width))

    // Positions grow without end, and single precision would blur the angles of late ones.
    edit rotations = @rotations.chunk(at, @frequencies.size)
    for pair, frequency in @frequencies {
      angle = F64(first + at) * frequency
      rotations[pair] = Rotation { cos: F32(angle.cos()), sin: F32(angle.sin()) }
    }
  }
}

// The batch's first `count` entries for a key-value head.
internal spec fn Workspace.entries(self, head: Int, count: Int) -> [Entry] {
  range_list(0, min(count, @tokens.size)).map(at => @entry(head, at))
}

spec fn Workspace.entry(self, head: Int, at: Int) -> Entry {
  require 0 <= at < @tokens.size

  Entry {
    key: head_of(@keys, @shape, at, head),
    value: head_of(@values, @shape, at, head),
    source: Source { position: @first + at, token: @tokens[at], head },
  }
}

// One head's part of one position's key or value, as half floats.
spec fn head_of(numbers: [F32], shape: Shape, at: Int, head: Int) -> [F16] {
  start = at * shape.key_value_width() + head * shape.head_size()
  if not 0 <= start <= numbers.size - shape.head_size() { return [] }
  numbers[start..start + shape.head_size()].map(number => F16.from_f32(number))
}

// Adds the batch to a layer's caches, one for each key-value head, and runs its attention. Only the
// last `kept` positions attend, and the others leave the batch.
internal fn Workspace.attend(edit self, layer: Layer, edit caches: [Cache], kept: Size)
    fails Overflow {
  require kept <= @positions
  proved require @positions > 0, @positions == @tokens.size
  proved require layer.fits(@shape), are_layer_caches(caches, @shape, @window)

  claim never panics
  claim if succeeds { @positions == kept }
  claim are_layer_caches(caches, @shape, @window)

  // Each cache gets its own head's part of each position's key and value, once and in order.
  claim if succeeds {
    every group, cache in caches {
      cache.history == (old caches)[group].history + @entries(group, @tokens.size)
    }
  }

  @project(layer, kept)
  @rotate_keys_and_queries(kept)
  for group in 0..caches.size {
    invariant are_layer_caches(caches, @shape, @window)

    @attend_in_group(group, edit caches[group], kept)
  }

  @keep_last(kept)
  @add_attention(layer)
}

// Works out each position's key and value, and the queries of the last `kept`.
fn Workspace.project(edit self, layer: Layer, kept: Size) {
  proved require @positions > 0, kept <= @positions, layer.fits(@shape)

  claim never panics
  claim @positions == old @positions

  (count, width, key_width) = (@positions, @shape.width, @shape.key_value_width())
  @normalize(layer.attention_norm)
  layer.key.multiply(@inputs[..count * width], edit @keys[..count * key_width], count)
  layer.value.multiply(@inputs[..count * width], edit @values[..count * key_width], count)
  if kept == 0 { return }
  inputs = @inputs[(count - kept) * width..count * width]
  layer.query.multiply(inputs, edit @outputs[..kept * width], kept)
}

fn Workspace.rotate_keys_and_queries(edit self, kept: Size) {
  proved require kept <= @positions

  claim never panics

  (first_kept, key_width) = (@positions - kept, @shape.key_value_width())
  proof heads_divide(@shape)
  for at in 0..@positions {
    rotations = @rotations.chunk(at, @frequencies.size)
    rotate(edit @keys.chunk(at, key_width), rotations)
    if at >= first_kept {
      rotate(edit @outputs.chunk(at - first_kept, @shape.width), rotations)
    }
  }
}

// Runs the attention of the heads that share one key-value head, and so one cache. Storing and
// attending take turns, since a later position may drop one that an earlier position needs.
fn Workspace.attend_in_group(edit self, group: Size, edit cache: Cache, kept: Size) fails Overflow {
  proved require group < @shape.key_value_heads, kept <= @positions, @positions == @tokens.size
  proved require cache.window() == @window, cache.head_size() == @shape.head_size()

  claim never panics
  claim cache.window() == @window and cache.head_size() == @shape.head_size()
  claim if succeeds {
    cache.history == old cache.history + (old self).entries(group, @positions)
  }

  (first_kept, groups) = (@positions - kept, @shape.key_value_heads)
  group_width = @shape.width / groups
  proof heads_divide(@shape)
  for at in 0..@positions {
    invariant cache.history == old cache.history + (old self).entries(group, at)

    @store(at, group, edit cache)
    if at < first_kept { continue }

    part = (at - first_kept) * groups + group
    queries = @outputs.chunk(part, group_width)
    if not cache.attend(queries, edit @scores, edit @inputs.chunk(part, group_width)) {
      fail Overflow {}
    }
  }
}

// Adds one key-value head's part of a position's key and value to that head's cache.
fn Workspace.store(edit self, at: Size, group: Size, edit cache: Cache) fails Overflow {
  proved require group < @shape.key_value_heads, at < @positions, @positions == @tokens.size
  proved require cache.head_size() == @shape.head_size()

  claim never panics
  claim cache.window() == (old cache).window() and cache.head_size() == @shape.head_size()
  claim if succeeds {
    cache.history == old cache.history + [(old self).entry(group, at)]
  }

  (part, size) = (at * @shape.key_value_heads + group, @half_key.size)
  to_halves(@keys.chunk(part, size), edit @half_key)
  to_halves(@values.chunk(part, size), edit @half_value)
  cache.push(
    @half_key,
    @half_value,
    proof_only(Source { position: @first + at, token: @tokens[at], head: group }),
  )
}

// Shrinks the batch to its last `kept` positions.
fn Workspace.keep_last(edit self, kept: Size) {
  proved require kept <= @positions

  claim never panics
  claim @positions == kept

  (first_kept, width) = (@positions - kept, @shape.width)
  if first_kept > 0 { @states.copy_items(first_kept * width, 0, kept * width) }
  @positions = kept
}

// Adds what the heads attended to into the states.
fn Workspace.add_attention(edit self, layer: Layer) {
  proved require layer.fits(@shape)

  claim never panics

  if @positions == 0 { return }
  size = @positions * @shape.width
  layer.attention_output.multiply(@inputs[..size], edit @outputs[..size], @positions)
  add(edit @states[..size], @outputs[..size])
}

internal fn Workspace.feed_forward(edit self, layer: Layer) {
  proved require layer.fits(@shape)

  claim never panics
  claim @positions == old @positions

  count = @positions
  if count == 0 { return }

  (size, hidden_size) = (count * @shape.width, count * @shape.hidden_width)
  @normalize(layer.feed_forward_norm)
  layer.gate.multiply(@inputs[..size], edit @gates[..hidden_size], count)
  layer.up.multiply(@inputs[..size], edit @hidden[..hidden_size], count)
  apply_gates(edit @hidden[..hidden_size], @gates[..hidden_size])
  layer.down.multiply(@hidden[..hidden_size], edit @outputs[..size], count)
  add(edit @states[..size], @outputs[..size])
}

// Scores each token as the one to follow the only position that's left.
internal fn Workspace.predict(edit self, final_norm: [F32], output: Matrix, edit logits: [F32])
    fails Overflow {
  require @positions == 1
  proved require final_norm.size == @shape.width, has_size(output, logits.size, @shape.width)

  claim never panics
  claim succeeds == are_finite(logits)

  @normalize(final_norm)
  output.multiply(@inputs[..@shape.width], edit logits)

  // `largest` is only called to check that the logits are finite, which it does in vector code.
  if largest(logits) is none { fail Overflow {} }
}

fn Workspace.normalize(edit self, weights: [F32]) {
  proved require weights.size == @shape.width

  claim never panics
  claim @positions == old @positions

  for at in 0..@positions {
    edit output = @inputs.chunk(at, weights.size)
    rms_norm(
      @states.chunk(at, weights.size),
      weights,
      @shape.norm_epsilon,
      edit @squares,
      edit output,
    )
  }
}

// The squares are in double precision, since one that overflowed would silently scale everything to
// zero. They're stored first, because a sum that widens as it goes isn't vectorized.
simd fn rms_norm(
  input: [F32],
  weights: [F32],
  epsilon: F32,
  edit squares: [F64],
  edit output: [F32],
) {
  require weights.size == input.size, squares.size == input.size, output.size == input.size

  for at, x in input { squares[at] = F64(x) * F64(x) }
  mean_square = math.sum(squares) / F64(input.size)
  scale = F32(1.0 / (mean_square + F64(epsilon)).sqrt())
  for at, x in input { output[at] = x * scale * weights[at] }
}

// Rotates each pair of neighbors in each head.
simd fn rotate(edit heads: [F32], rotations: [Rotation]) {
  require rotations.size > 0
  proved require heads.size % (2 * rotations.size) == 0

  claim never panics

  size = 2 * rotations.size
  for start in 0..heads.size by size {
    invariant start % size == 0

    edit head = heads[start..start + size]
    for pair, rotation in rotations {
      (x, y) = (head[2 * pair], head[2 * pair + 1])
      head[2 * pair] = x * rotation.cos - y * rotation.sin
      head[2 * pair + 1] = x * rotation.sin + y * rotation.cos
    }
  }
}

simd fn to_halves(numbers: [F32], edit halves: [F16]) fails Overflow {
  require halves.size == numbers.size

  claim halves == numbers.map(number => F16.from_f32(number))

  for at, number in numbers { halves[at] = F16.from_f32(number) }
  if not all_finite(halves) { fail Overflow {} }
}

// Multiplies each number by the SiLU of its gate.
simd fn apply_gates(edit hidden: [F32], gates: [F32]) {
  require gates.size == hidden.size

  simd512.enable()
  for at, gate in gates { hidden[at] *= gate / (1.0 + (-gate).exp()) }
}

simd fn add(edit state: [F32], change: [F32]) {
  require change.size == state.size

  for at, amount in change { state[at] += amount }
}
