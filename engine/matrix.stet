// A matrix of half floats, laid out for multiplying by vectors.
//
// The rows are grouped in panels, and each panel is stored a column at a time. A product then reads
// memory straight through, with one row in each vector lane, and never has to add across lanes.

part proofs/matrix

import half { F16 }
import cpu/simd512
import ./count { Count }

const panel_rows = 16

type Column = [F16; panel_rows]
type Lanes = [F32; panel_rows]

// The panels are in one list, since the heap would round up the size of each.
pub type Matrix { pub readonly rows: Count, pub readonly columns: Count, cells: List<Column> }
  claim @cells.size == @rows.ceil_div(panel_rows) * @columns

pub fn Matrix.zeros(rows: Count, columns: Count) -> Matrix {
  claim result.rows == rows and result.columns == columns

  cells = List.filled(rows.ceil_div(panel_rows) * columns, [F16.from_bits(0); panel_rows])
  Matrix { rows, columns, cells }
}

// It has to be a spec function, or an importer can't prove the claims about `row` again.
pub spec fn Matrix.get(self, row: Int, column: Int) -> F16 {
  require 0 <= row < @rows, 0 <= column < @columns

  @cells[row / panel_rows * @columns + column][row % panel_rows]
}

pub simd fn Matrix.copy_row(self, row: Int, edit numbers: [F32]) {
  require 0 <= row < @rows, numbers.size == @columns

  claim never panics
  claim every column in 0..@columns { identical(numbers[column], @get(row, column).to_f32()) }

  for at, column in @cells.chunk(row / panel_rows, @columns) {
    numbers[at] = column[row % panel_rows].to_f32()
  }
}

pub fn Matrix.set_row(edit self, row: Int, numbers: [F16]) {
  require 0 <= row < @rows, numbers.size == @columns

  claim @rows == old @rows and @columns == old @columns
  claim every r in 0..@rows {
    every c in 0..@columns {
      @get(r, c) == if r == row { numbers[c] } else { (old self).get(r, c) }
    }
  }

  edit panel = @cells.chunk(row / panel_rows, @columns)
  for column, number in numbers { panel[column][row % panel_rows] = number }
}

pub fn Matrix.set_column(edit self, column: Int, numbers: [F16]) {
  require 0 <= column < @columns, numbers.size == @rows

  claim @rows == old @rows and @columns == old @columns
  claim every r in 0..@rows {
    every c in 0..@columns {
      @get(r, c) == if c == column { numbers[r] } else { (old self).get(r, c) }
    }
  }

  for row, number in numbers {
    invariant every r in 0..@rows {
      every c in 0..@columns {
        @get(r, c) == if c == column and r < row { numbers[r] } else { (old self).get(r, c) }
      }
    }

    @cells[row / panel_rows * @columns + column][row % panel_rows] = number
  }
}

// Without its sign, an infinity has these bits, and a NaN has larger ones.
pub spec fn is_finite_half(number: F16) -> Bool { number.bits() & 0x7fff < 0x7c00 }

pub simd fn all_finite(numbers: [F16]) -> Bool {
  claim result == every number in numbers { is_finite_half(number) }

  var most: u16 = 0
  for number in numbers { most = max(most, number.bits() & 0x7fff) }
  most < 0x7c00
}

// The first `size` numbers of a row.
pub spec fn Matrix.row(self, row: Int, size: Int) -> [F16] {
  require 0 <= row < @rows, 0 <= size <= @columns

  range_list(0, size).map(column => @get(row, column))
}

// A dot product, with each step rounded once. Even and odd terms have their own sums.
pub spec fn dot_product(weights: [F16], input: [F32]) -> F32 {
  opaque

  require weights.size == input.size

  last_even = (input.size + 1) / 2 * 2 - 2
  last_odd = input.size / 2 * 2 - 1
  chain(weights, input, last_even) + chain(weights, input, last_odd)
}

// Adds up every other term, as far as `last`.
spec fn chain(weights: [F16], input: [F32], last: Int) -> F32 {
  require last < weights.size, last < input.size
  decreases max(last + 2, 0)

  if last < 0 { return 0.0 }
  weights[last].to_f32().mul_add(input[last], chain(weights, input, last - 2))
}

// Multiplies the matrix by `count` vectors, which lie end to end in `inputs`, and lays the products
// end to end in `outputs`. Short vectors use just the first columns, or the first rows.
//
// The sums are kept in single precision, since half floats would lose most of their digits over a
// long row. A product is the same to the last bit whichever other vectors it's computed with.
pub fn Matrix.multiply(self, inputs: [F32], edit outputs: [F32], count: Count = 1) {
  require inputs.size % count == 0, inputs.size / count <= @columns
  require outputs.size % count == 0, outputs.size / count <= @rows

  spec rows = old outputs.size / count
  spec columns = inputs.size / count

  claim never panics
  claim every v in 0..count {
    every r in 0..rows {
      identical(
        outputs[v * rows + r],
        dot_product(@row(r, columns), inputs[v * columns..v * columns + columns]),
      )
    }
  }

  corner = Corner { rows: outputs.size / count, columns: inputs.size / count }

  // Vectors that share a tile share the work of fetching and widening the weights. Each size of
  // tile has as many sums as keeps the processor busy, and fits in AVX-512's registers.
  var done = 0
  @multiply_in_tiles<2, 6>(corner, inputs, edit outputs, edit done, count)
  @multiply_in_tiles<3, 3>(corner, inputs, edit outputs, edit done, count)
  @multiply_in_tiles<3, 2>(corner, inputs, edit outputs, edit done, count)
  @multiply_in_tiles<3, 1>(corner, inputs, edit outputs, edit done, count)
}

// The part of a matrix that a product uses.
type Corner { rows: Size, columns: Size }

// Multiplies as many whole groups of `vectors` vectors as there are after the first `done`.
inline fn Matrix.multiply_in_tiles<panels, vectors>(
  self,
  corner: Corner,
  inputs: [F32],
  edit outputs: [F32],
  edit done: Int,
  count: Count,
) {
  proved require corner.rows <= @rows, corner.columns <= @columns, 0 <= done <= count
  proved require inputs.size == count * corner.columns, outputs.size == count * corner.rows
  proved require every v in 0..done {
    every r in 0..corner.rows { @has_product(corner, inputs, outputs, v, r) }
  }

  claim old done <= done <= count and count - done < vectors
  claim every v in 0..done {
    every r in 0..corner.rows { @has_product(corner, inputs, outputs, v, r) }
  }

  groups = (count - done) / vectors
  if groups == 0 { return }

  // These sizes are written just as `multiply_groups` requires them, so no guard has to test that.
  some_inputs = inputs[done * corner.columns..][..groups * vectors * corner.columns]
  edit some_outputs = outputs[done * corner.rows..][..groups * vectors * corner.rows]
  @multiply_groups<panels, vectors>(corner, some_inputs, edit some_outputs, groups)
  end = done + groups * vectors
  spec written = some_outputs
  prove every v in 0..end {
    every r in 0..corner.rows { @has_product(corner, inputs, outputs, v, r) }
  } by {
    if v >= done {
      prove @has_product(corner, some_inputs, written, v - done, r)
    }
  }

  done = end
}

simd fn Matrix.multiply_groups<panels, vectors>(
  self,
  corner: Corner,
  inputs: [F32],
  edit outputs: [F32],
  groups: Size,
) {
  require corner.rows <= @rows, corner.columns <= @columns
  require inputs.size == groups * vectors * corner.columns
  require outputs.size == groups * vectors * corner.rows

  claim every v in 0..groups * vectors {
    every r in 0..corner.rows { @has_product(corner, inputs, outputs, v, r) }
  }

  simd512.enable()

  var top: Size = 0
  while top + panels * panel_rows <= corner.rows {
    for group in 0..groups {
      invariant every v in 0..groups * vectors {
        every r in 0..corner.rows {
          if r < top or (v < group * vectors and r < top + panels * panel_rows) {
            @has_product(corner, inputs, outputs, v, r)
          }
        }
      }

      @multiply_tile<panels, vectors>(corner, top, group, inputs, edit outputs)
    }

    top += panels * panel_rows
  }

  while top < corner.rows {
    for group in 0..groups {
      invariant every v in 0..groups * vectors {
        every r in 0..corner.rows {
          if r < top or (v < group * vectors and r < top + panel_rows) {
            @has_product(corner, inputs, outputs, v, r)
          }
        }
      }

      @multiply_tile<1, vectors>(corner, top, group, inputs, edit outputs)
    }

    top += panel_rows
  }
}

// Multiplies the panels that start at row `top` by one group of vectors.
inline fn Matrix.multiply_tile<panels, vectors>(
  self,
  corner: Corner,
  top: Size,
  group: Size,
  inputs: [F32],
  edit outputs: [F32],
) {
  proved require corner.rows <= @rows, corner.columns <= @columns, top % panel_rows == 0
  proved require top < corner.rows, panels == 1 or top + panels * panel_rows <= corner.rows
  proved require (group + 1) * vectors * corner.columns <= inputs.size
  proved require (group + 1) * vectors * corner.rows <= outputs.size

  claim every v: Size {
    every r in 0..corner.rows {
      if (group * vectors <= v < (group + 1) * vectors and top <= r < top + panels * panel_rows)
          or @has_product(corner, inputs, old outputs, v, r) {
        @has_product(corner, inputs, outputs, v, r)
      }
    }
  }

  size = corner.columns
  start = top / panel_rows * @columns
  var weights = [@cells[..size]; panels], factors = [inputs[..size]; vectors]
  for p in 0..panels { weights[p] = @cells[start + p * @columns..][..size] }
  for v in 0..vectors { factors[v] = inputs[(group * vectors + v) * size..][..size] }

  // The largest tiles compute for long enough to fetch the next tile's weights meanwhile, and the
  // groups share that job. Smaller ones wait for memory anyway, and a prefetch only slows them.
  ahead = start + panels * @columns + group * (size / 2)

  // Even and odd columns have their own sums, so that each addition needn't wait for the last.
  var even = [[[F32(0); panel_rows]; panels]; vectors], odd = copy even
  for pair in 0..size / 2 {
    invariant have_chains<panels, vectors>(even, weights, factors, 2 * pair - 2)
    invariant have_chains<panels, vectors>(odd, weights, factors, 2 * pair - 1)

    if vectors == 6 { @cells.prefetch(ahead + pair) }
    add_column<panels, vectors>(edit even, weights, factors, 2 * pair)
    add_column<panels, vectors>(edit odd, weights, factors, 2 * pair + 1)
  }

  if size % 2 == 1 {
    add_column<panels, vectors>(edit even, weights, factors, size - 1)
  }

  prove every v in 0..vectors {
    every r in top..min(top + panels * panel_rows, corner.rows) {
      identical(
        even[v][(r - top) / panel_rows][r % panel_rows]
          + odd[v][(r - top) / panel_rows][r % panel_rows],
        dot_product(@row(r, size), factors[v]),
      )
    }
  } by {
    chain_is_the_rows(self, weights[(r - top) / panel_rows], r, factors[v], (size + 1) / 2 * 2 - 2)
    chain_is_the_rows(self, weights[(r - top) / panel_rows], r, factors[v], size / 2 * 2 - 1)
  }

  spec bottom = min(top + panels * panel_rows, corner.rows)
  for v in 0..vectors {
    invariant every w: Size {
      every r in 0..corner.rows {
        if (group * vectors <= w < group * vectors + v and top <= r < bottom)
            or @has_product(corner, inputs, old outputs, w, r) {
          @has_product(corner, inputs, outputs, w, r)
        }
      }
    }

    spec before = outputs
    spec first = (group * vectors + v) * corner.rows
    edit output = outputs[(group * vectors + v) * corner.rows..][top..corner.rows]
    for p in 0..panels {
      // Only a tile of one panel can run past the last row.
      sums = add_lanes(even[v][p], odd[v][p])
      if panels > 1 or output.size >= panel_rows {
        output[p * panel_rows..][..panel_rows].copy_from(sums)
      } else {
        output.copy_from(sums[..output.size])
      }
    }

    prove every r in top..bottom {
      identical(outputs[first + r], dot_product(@row(r, size), factors[v]))
    }

    prove every at in 0..outputs.size {
      first + top <= at < first + bottom or identical(outputs[at], before[at])
    }
  }
}

inline fn add_column<panels, vectors>(
  edit sums: [[Lanes; panels]; vectors],
  weights: [[Column]; panels],
  factors: [[F32]; vectors],
  column: Int,
) {
  proved require 0 <= column, have_chains<panels, vectors>(sums, weights, factors, column - 2)
  proved require (every p in 0..panels { column < weights[p].size }),
    every v in 0..vectors { column < factors[v].size }

  claim have_chains<panels, vectors>(sums, weights, factors, column)

  for p in 0..panels {
    wide = widen(weights[p][column])
    for v in 0..vectors {
      invariant every w in 0..vectors {
        every q in 0..panels {
          is_chain(
            sums[w][q],
            weights[q],
            factors[w],
            if q < p or (q == p and w < v) { column } else { column - 2 },
          )
        }
      }

      add_product(edit sums[v][p], wide, factors[v][column])
    }
  }
}

inline fn widen(column: Column) -> Lanes {
  var wide = [F32(0); panel_rows]
  for lane in 0..panel_rows { wide[lane] = column[lane].to_f32() }
  wide
}

inline fn add_product(edit sums: Lanes, weights: Lanes, factor: F32) {
  claim every lane in 0..panel_rows {
    identical(sums[lane], weights[lane].mul_add(factor, (old sums)[lane]))
  }

  for lane in 0..panel_rows { sums[lane] = weights[lane].mul_add(factor, sums[lane]) }
}

inline fn add_lanes(a: Lanes, b: Lanes) -> Lanes {
  var sums = [F32(0); panel_rows]
  for lane in 0..panel_rows { sums[lane] = a[lane] + b[lane] }
  sums
}
