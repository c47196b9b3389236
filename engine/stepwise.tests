// The untuned engine, which takes one position through the layers at a time. It rounds at the same
// places and adds in the same order as the real one, so the two have to agree on every bit. Like
// plain.tests, it must never call the code that it checks.

import half { F16 }
import math
import ./shape { Shape, Tensor }

type Vector = List<F32>
type Rows = List<Vector>

// Returns the logits after each token, up to the first one that overflows.
pub fn stepwise_logits(
  shape: Shape,
  weight: fn(Tensor, Size, Size) -> F32,
  window: Int,
  tokens: [u32],
) -> List<Vector> {
  var states = tokens.map(token => {
    List.filled_by(shape.width, at => rounded(weight(:embedding, token, at)))
  })

  for layer in 0..shape.layers {
    states = attention(shape, weight, layer, window, states)
    feed_forward(shape, weight, layer, edit states)
  }

  norm = rows_of(shape, weight, :final_norm)
  output = rows_of(shape, weight, if shape.shares_embedding { :embedding } else { :output })
  states.map(state => times(output, normed(shape, norm, state)))
}

fn attention(
  shape: Shape,
  weight: fn(Tensor, Size, Size) -> F32,
  layer: Int,
  window: Int,
  states: [Vector],
) -> List<Vector> {
  norm = rows_of(shape, weight, :layer(layer, :attention_norm))
  to_query = rows_of(shape, weight, :layer(layer, :query))
  to_key = rows_of(shape, weight, :layer(layer, :key))
  to_value = rows_of(shape, weight, :layer(layer, :value))
  to_change = rows_of(shape, weight, :layer(layer, :attention_output))

  size = shape.width / shape.heads
  var keys = Rows(), values = Rows(), changed = Rows()
  for position, state in states {
    input = normed(shape, norm, state)
    query = rotated(shape, times(to_query, input), position)
    key = rotated(shape, times(to_key, input), position).map(rounded)
    value = times(to_value, input).map(rounded)
    if not (key + value).all(x => x.is_finite()) { break }

    // The order of the slots decides the order of the sums.
    if position < window {
      keys.push(key)
      values.push(value)
    } else {
      keys[position % window] = key
      values[position % window] = value
    }

    var attended = Vector()
    for head in 0..shape.heads {
      start = head * shape.key_value_heads / shape.heads * size
      scores = keys.map(row => dot(row[start..start + size], query[head * size..(head + 1) * size]))
      probabilities = stepwise_softmax(scores, F32(size).sqrt())
      for at in start..start + size {
        attended.push(dot(values.map(row => row[at]), probabilities))
      }
    }

    changed.push(sum(state, times(to_change, attended)))
  }

  changed
}

fn feed_forward(
  shape: Shape,
  weight: fn(Tensor, Size, Size) -> F32,
  layer: Int,
  edit states: [Vector],
) {
  norm = rows_of(shape, weight, :layer(layer, :feed_forward_norm))
  to_gates = rows_of(shape, weight, :layer(layer, :gate))
  to_hidden = rows_of(shape, weight, :layer(layer, :up))
  to_change = rows_of(shape, weight, :layer(layer, :down))
  for edit state in states {
    input = normed(shape, norm, state)
    var hidden = times(to_hidden, input)
    for at, gate in times(to_gates, input) { hidden[at] *= gate / (1.0 + (-gate).exp()) }
    state = sum(state, times(to_change, hidden))
  }
}

// The total is Kahan's sum of every sixteenth power, and then a tree over those sixteen.
pub fn stepwise_softmax(scores: [F32], temperature: F32) -> Vector {
  top = scores.max() else panic("no scores")
  powers = scores.map(score => ((score - top) / temperature).exp())
  var sums = [F32(0); 16], excess = [F32(0); 16]
  for at, power in powers {
    corrected = power - excess[at % 16]
    next = sums[at % 16] + corrected
    excess[at % 16] = (next - sums[at % 16]) - corrected
    sums[at % 16] = next
  }

  for step in [8, 4, 2, 1] {
    for at in 0..step { sums[at] += sums[at + step] }
  }

  powers.map(power => power / sums[0])
}

fn normed(shape: Shape, norm: Rows, state: [F32]) -> Vector {
  mean_square = math.sum_of(state, x => F64(x) * F64(x)) / F64(state.size)
  scale = F32(1.0 / (mean_square + F64(shape.norm_epsilon)).sqrt())
  List.filled_by(state.size, at => state[at] * scale * norm[0][at])
}

fn rotated(shape: Shape, vector: [F32], position: Int) -> Vector {
  pairs = shape.width / shape.heads / 2
  var turned = copy vector
  for at in 0..vector.size by 2 {
    angle = F64(position) * F64(shape.rotary_base).pow(-F64(at / 2 % pairs) / F64(pairs))
    (cos, sin) = (F32(angle.cos()), F32(angle.sin()))
    turned[at] = vector[at] * cos - vector[at + 1] * sin
    turned[at + 1] = vector[at] * sin + vector[at + 1] * cos
  }

  turned
}

fn rows_of(shape: Shape, weight: fn(Tensor, Size, Size) -> F32, tensor: Tensor) -> Rows {
  (rows, columns) = shape.size_of(tensor)
  List.filled_by(rows, row => List.filled_by(columns, at => rounded(weight(tensor, row, at))))
}

fn rounded(x: F32) -> F32 { F16.from_f32(x).to_f32() }
fn sum(a: [F32], b: [F32]) -> Vector { List.filled_by(a.size, at => a[at] + b[at]) }
fn times(rows: Rows, input: [F32]) -> Vector { rows.map(row => dot(row, input)) }

// Even and odd terms have their own sums.
pub fn dot(a: [F32], b: [F32]) -> F32 {
  var sums = [F32(0); 2]
  for at, x in a { sums[at % 2] = x.mul_add(b[at], sums[at % 2]) }
  sums[0] + sums[1]
}
