// A slow, obvious transformer, to check the real one against. It works in double precision, takes
// the whole conversation through each layer at once, and has a mask in place of a cache.

import half { F16 }
import ./samples { sample_weight }
import ./shape { Shape, Tensor }

type Vector = List<F64>

// Returns the logits after each token.
pub fn plain_logits(shape: Shape, window: Int, tokens: [u32]) -> List<List<F64>> {
  embedding = weights(:embedding, shape.vocabulary_size, shape.width)
  var states = tokens.map(token => copy embedding[token])
  for layer in 0..shape.layers {
    states = sums(states, attention(shape, layer, window, states))
    states = sums(states, feed_forward(shape, layer, states))
  }

  output: Tensor = if shape.shares_embedding { :embedding } else { :output }
  project(output, shape.vocabulary_size, normed(shape, :final_norm, states))
}

fn attention(shape: Shape, layer: Int, window: Int, states: [Vector]) -> List<Vector> {
  size = shape.width / shape.heads
  inputs = normed(shape, :layer(layer, :attention_norm), states)
  queries = rotated(shape, project(:layer(layer, :query), shape.width, inputs))
  keys = halves(rotated(shape, project(:layer(layer, :key), size * shape.key_value_heads, inputs)))
  values = halves(project(:layer(layer, :value), size * shape.key_value_heads, inputs))

  var outputs = List.filled(states.size, List.filled(shape.width, 0.0))
  for now in 0..states.size {
    for head in 0..shape.heads {
      start = head * shape.key_value_heads / shape.heads * size
      query = queries[now][head * size..(head + 1) * size]
      powers = List.filled_by(now + 1, then => {
        score = dot(query, keys[then][start..start + size]) / F64(size).sqrt()
        if now - then < window { score.exp() } else { 0.0 }
      })

      total = dot(powers, powers.map(_ => 1.0))
      for then, power in powers {
        for at in 0..size {
          outputs[now][head * size + at] += power / total * values[then][start + at]
        }
      }
    }
  }

  project(:layer(layer, :attention_output), shape.width, outputs)
}

fn feed_forward(shape: Shape, layer: Int, states: [Vector]) -> List<Vector> {
  inputs = normed(shape, :layer(layer, :feed_forward_norm), states)
  gates = project(:layer(layer, :gate), shape.hidden_width, inputs)
  ups = project(:layer(layer, :up), shape.hidden_width, inputs)
  hidden = combined(gates, ups, (gate, up) => gate * up / (1.0 + (-gate).exp()))
  project(:layer(layer, :down), shape.width, hidden)
}

fn normed(shape: Shape, tensor: Tensor, vectors: [Vector]) -> List<Vector> {
  vectors.map(vector => {
    root = (dot(vector, vector) / F64(vector.size) + F64(shape.norm_epsilon)).sqrt()
    List.filled_by(vector.size, at => vector[at] / root * F64(sample_weight(tensor, 0, at)))
  })
}

fn rotated(shape: Shape, vectors: [Vector]) -> List<Vector> {
  size = shape.width / shape.heads
  var turned = copy vectors
  for position, vector in vectors {
    for at in 0..vector.size by 2 {
      angle = F64(position) / F64(shape.rotary_base).pow(F64(at % size) / F64(size))
      turned[position][at] = vector[at] * angle.cos() - vector[at + 1] * angle.sin()
      turned[position][at + 1] = vector[at] * angle.sin() + vector[at + 1] * angle.cos()
    }
  }

  turned
}

fn halves(vectors: [Vector]) -> List<Vector> {
  vectors.map(vector => vector.map(x => F64(F16.from_f64(x).to_f32())))
}

fn project(tensor: Tensor, rows: Size, vectors: [Vector]) -> List<Vector> {
  matrix = weights(tensor, rows, vectors[0].size)
  vectors.map(vector => matrix.map(row => dot(row, vector)))
}

fn weights(tensor: Tensor, rows: Size, columns: Size) -> List<Vector> {
  List.filled_by(rows, row => List.filled_by(columns, at => F64(sample_weight(tensor, row, at))))
}

fn sums(a: [Vector], b: [Vector]) -> List<Vector> { combined(a, b, (x, y) => x + y) }

fn combined(a: [Vector], b: [Vector], f: fn(F64, F64) -> F64) -> List<Vector> {
  List.filled_by(a.size, row => List.filled_by(a[row].size, at => f(a[row][at], b[row][at])))
}

fn dot(a: [F64], b: [F64]) -> F64 {
  var total = 0.0
  for at, x in a { total += x * b[at] }
  total
}
