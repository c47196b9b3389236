// The arithmetic that takes one position through a model's layers.

import half { F16 }
import math
import ./cache { Cache }
import ./matrix { Count, Matrix }
import ./model { Layer }
import ./shape { Shape }
import ./softmax { largest }

// A key or a value is too large for a half float, or a score for a single-precision one.
internal data Overflow {}

// Every buffer that the layers need. They're made once, so that a position needs no memory.
internal type Workspace {
  shape: Shape,
  frequencies: List<F64>,     // for each pair of numbers in a head, in radians per position
  rotations: List<Rotation>,  // for each pair, at the current position
  state: List<F32>,           // what each layer reads and adds to
  normed: List<F32>,
  change: List<F32>,
  queries: List<F32>,
  keys: List<F32>,
  values: List<F32>,
  half_key: List<F16>,
  half_value: List<F16>,
  scores: List<F32>,
  attended: List<F32>,
  gates: List<F32>,
  hidden: List<F32>,
}

type Rotation { cos: F32, sin: F32 }

internal fn Workspace.new(shape: Shape, window: Count) -> Workspace {
  pairs = shape.head_size() / 2
  Workspace {
    shape,
    frequencies: List.filled_by(pairs, pair => F64(shape.rotary_base).pow(-F64(pair) / F64(pairs))),
    rotations: List.filled(pairs, Rotation { cos: 1.0, sin: 0.0 }),
    state: zeros(shape.width),
    normed: zeros(shape.width),
    change: zeros(shape.width),
    queries: zeros(shape.width),
    keys: zeros(shape.key_value_width()),
    values: zeros(shape.key_value_width()),
    half_key: List.filled(shape.head_size(), F16.from_bits(0)),
    half_value: List.filled(shape.head_size(), F16.from_bits(0)),
    scores: zeros(shape.heads / shape.key_value_heads * window),
    attended: zeros(shape.width),
    gates: zeros(shape.hidden_width),
    hidden: zeros(shape.hidden_width),
  }
}

internal fn zeros(size: Size) -> List<F32> { List.filled(size, F32(0)) }

// Starts a position from its token's embedding.
internal fn Workspace.begin(edit self, embedding: Matrix, token: Int, position: Int) {
  for column in 0..@state.size { @state[column] = embedding.get(token, column).to_f32() }

  // Positions grow without end, and single precision would blur the angles of late ones.
  for pair, frequency in @frequencies {
    angle = F64(position) * frequency
    @rotations[pair] = Rotation { cos: F32(angle.cos()), sin: F32(angle.sin()) }
  }
}

// Runs a layer's attention, and adds this position to its caches, one for each key-value head.
internal fn Workspace.attend(edit self, layer: Layer, edit caches: [Cache]) fails Overflow {
  claim every group, cache in caches { cache.window() == (old caches)[group].window() }
  claim if succeeds {
    every group, cache in caches { cache.history.size == (old caches)[group].history.size + 1 }
  }

  normalize(@state, layer.attention_norm, @shape.norm_epsilon, edit @normed)
  layer.query.multiply(@normed, edit @queries)
  layer.key.multiply(@normed, edit @keys)
  layer.value.multiply(@normed, edit @values)
  rotate(edit @queries, @rotations)
  rotate(edit @keys, @rotations)

  size = @shape.head_size()
  group_size = @shape.heads / @shape.key_value_heads
  for group in 0..caches.size {
    to_halves(@keys[group * size..(group + 1) * size], edit @half_key)
    to_halves(@values[group * size..(group + 1) * size], edit @half_value)
    caches[group].push(@half_key, @half_value)

    queries = @queries.chunk(group, group_size * size)
    if not caches[group].attend(queries, edit @scores, edit @attended.chunk(group, queries.size)) {
      fail Overflow {}
    }
  }

  layer.attention_output.multiply(@attended, edit @change)
  add(edit @state, @change)
}

internal fn Workspace.feed_forward(edit self, layer: Layer) {
  normalize(@state, layer.feed_forward_norm, @shape.norm_epsilon, edit @normed)
  layer.gate.multiply(@normed, edit @gates)
  layer.up.multiply(@normed, edit @hidden)
  apply_gates(edit @hidden, @gates)
  layer.down.multiply(@hidden, edit @change)
  add(edit @state, @change)
}

// Scores each token as the one to follow this position.
internal fn Workspace.predict(edit self, final_norm: [F32], output: Matrix, edit logits: [F32])
    fails Overflow {
  normalize(@state, final_norm, @shape.norm_epsilon, edit @normed)
  output.multiply(@normed, edit logits)
  if largest(logits) is none { fail Overflow {} }
}

// RMS norm. The squares are in double precision, since one that overflowed would silently scale
// everything to zero.
simd fn normalize(input: [F32], weights: [F32], epsilon: F32, edit output: [F32]) {
  require weights.size == input.size, output.size == input.size

  mean_square = math.sum_of(input, x => F64(x) * F64(x)) / F64(input.size)
  scale = F32(1.0 / (mean_square + F64(epsilon)).sqrt())
  for at, x in input { output[at] = x * scale * weights[at] }
}

// Rotates each pair of neighbors in each head.
simd fn rotate(edit heads: [F32], rotations: [Rotation]) {
  require rotations.size > 0

  size = 2 * rotations.size
  for start in 0..heads.size by size {
    edit head = heads[start..start + size]
    for pair, rotation in rotations {
      (x, y) = (head[2 * pair], head[2 * pair + 1])
      head[2 * pair] = x * rotation.cos - y * rotation.sin
      head[2 * pair + 1] = x * rotation.sin + y * rotation.cos
    }
  }
}

simd fn to_halves(numbers: [F32], edit halves: [F16]) fails Overflow {
  require halves.size == numbers.size

  for at, number in numbers { halves[at] = F16.from_f32(number) }
  if halves.any(number => not number.to_f32().is_finite()) { fail Overflow {} }
}

// Multiplies each number by the SiLU of its gate.
simd fn apply_gates(edit hidden: [F32], gates: [F32]) {
  require gates.size == hidden.size

  for at, gate in gates { hidden[at] *= gate / (1.0 + (-gate).exp()) }
}

simd fn add(edit state: [F32], change: [F32]) {
  require change.size == state.size

  for at, amount in change { state[at] += amount }
}
