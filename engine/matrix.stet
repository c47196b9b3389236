// A matrix of half floats, laid out for multiplying by vectors.
//
// The rows are grouped in panels, and each panel is stored a column at a time. A product then reads
// memory straight through, with one row in each vector lane, and never has to add across lanes.

import half { F16 }
import cpu/simd512

const panel_rows = 16

// The file stores each of a model's sizes in 32 bits.
pub type Count = Int where 1 <= it <= 0xffff_ffff

type Column = [F16; panel_rows]
type Lanes = [F32; panel_rows]

// The panels are in one list, since the heap would round up the size of each.
pub type Matrix { pub readonly rows: Count, pub readonly columns: Count, cells: List<Column> }
  claim @cells.size == @rows.ceil_div(panel_rows) * @columns

pub fn Matrix.zeros(rows: Count, columns: Count) -> Matrix {
  claim result.rows == rows and result.columns == columns

  cells = List.filled(rows.ceil_div(panel_rows) * columns, [F16.from_bits(0); panel_rows])
  Matrix { rows, columns, cells }
}

pub fn Matrix.get(self, row: Int, column: Int) -> F16 {
  require 0 <= row < @rows, 0 <= column < @columns

  @cells[row / panel_rows * @columns + column][row % panel_rows]
}

pub simd fn Matrix.copy_row(self, row: Int, edit numbers: [F32]) {
  require 0 <= row < @rows, numbers.size == @columns

  for at, column in @cells.chunk(row / panel_rows, @columns) {
    numbers[at] = column[row % panel_rows].to_f32()
  }
}

pub fn Matrix.set_row(edit self, row: Int, numbers: [F16]) {
  require 0 <= row < @rows, numbers.size == @columns

  claim @rows == old @rows and @columns == old @columns
  claim every r in 0..@rows {
    every c in 0..@columns {
      @get(r, c) == if r == row { numbers[c] } else { (old self).get(r, c) }
    }
  }

  edit panel = @cells.chunk(row / panel_rows, @columns)
  for column, number in numbers { panel[column][row % panel_rows] = number }
}

pub fn Matrix.set_column(edit self, column: Int, numbers: [F16]) {
  require 0 <= column < @columns, numbers.size == @rows

  claim @rows == old @rows and @columns == old @columns
  claim every r in 0..@rows {
    every c in 0..@columns {
      @get(r, c) == if c == column { numbers[r] } else { (old self).get(r, c) }
    }
  }

  for row, number in numbers {
    invariant every r in 0..@rows {
      every c in 0..@columns {
        @get(r, c) == if c == column and r < row { numbers[r] } else { (old self).get(r, c) }
      }
    }

    @cells[row / panel_rows * @columns + column][row % panel_rows] = number
  }
}

pub simd fn all_finite(numbers: [F16]) -> Bool {
  // Without its sign, an infinity has these bits, and a NaN has larger ones.
  var most: u16 = 0
  for number in numbers { most = max(most, number.bits() & 0x7fff) }
  most < 0x7c00
}

// Multiplies the matrix by `count` vectors, which lie end to end in `inputs`, and lays the products
// end to end in `outputs`. Short vectors use just the first columns, or the first rows.
//
// The sums are kept in single precision, since half floats would lose most of their digits over a
// long row. A product is the same to the last bit whichever other vectors it's computed with.
pub fn Matrix.multiply(self, inputs: [F32], edit outputs: [F32], count: Count = 1) {
  require inputs.size % count == 0, inputs.size / count <= @columns
  require outputs.size % count == 0, outputs.size / count <= @rows

  corner = Corner { rows: outputs.size / count, columns: inputs.size / count }

  // Vectors that share a tile share the work of fetching and widening the weights. Each size of
  // tile has as many sums as keeps the processor busy, and fits in AVX-512's registers.
  var done = 0
  @multiply_in_tiles<2, 6>(corner, inputs, edit outputs, edit done, count)
  @multiply_in_tiles<3, 3>(corner, inputs, edit outputs, edit done, count)
  @multiply_in_tiles<3, 2>(corner, inputs, edit outputs, edit done, count)
  @multiply_in_tiles<3, 1>(corner, inputs, edit outputs, edit done, count)
}

// The part of a matrix that a product uses.
type Corner { rows: Size, columns: Size }

// Multiplies as many whole groups of `vectors` vectors as there are after the first `done`.
inline fn Matrix.multiply_in_tiles<panels, vectors>(
  self,
  corner: Corner,
  inputs: [F32],
  edit outputs: [F32],
  edit done: Int,
  count: Count,
) {
  end = count - (count - done) % vectors
  if end == done { return }

  some_inputs = inputs[done * corner.columns..end * corner.columns]
  edit some_outputs = outputs[done * corner.rows..end * corner.rows]
  @multiply_groups<panels, vectors>(corner, some_inputs, edit some_outputs, (end - done) / vectors)
  done = end
}

simd fn Matrix.multiply_groups<panels, vectors>(
  self,
  corner: Corner,
  inputs: [F32],
  edit outputs: [F32],
  groups: Size,
) {
  require corner.rows <= @rows, corner.columns <= @columns
  require inputs.size == groups * vectors * corner.columns
  require outputs.size == groups * vectors * corner.rows

  simd512.enable()

  var top: Size = 0
  while top + panels * panel_rows <= corner.rows {
    for group in 0..groups {
      @multiply_tile<panels, vectors>(corner, top, group, inputs, edit outputs)
    }

    top += panels * panel_rows
  }

  while top < corner.rows {
    for group in 0..groups {
      @multiply_tile<1, vectors>(corner, top, group, inputs, edit outputs)
    }

    top += panel_rows
  }
}

// Multiplies the panels that start at row `top` by one group of vectors.
inline fn Matrix.multiply_tile<panels, vectors>(
  self,
  corner: Corner,
  top: Size,
  group: Size,
  inputs: [F32],
  edit outputs: [F32],
) {
  size = corner.columns
  start = top / panel_rows * @columns
  var weights = [@cells[..size]; panels], factors = [inputs[..size]; vectors]
  for p in 0..panels { weights[p] = @cells[start + p * @columns..][..size] }
  for v in 0..vectors { factors[v] = inputs[(group * vectors + v) * size..][..size] }

  // The largest tiles compute for long enough to fetch the next tile's weights meanwhile, and the
  // groups share that job. Smaller ones wait for memory anyway, and a prefetch only slows them.
  ahead = start + panels * @columns + group * (size / 2)

  // Even and odd columns have their own sums, so that each addition needn't wait for the last.
  var even = [[[F32(0); panel_rows]; panels]; vectors], odd = copy even
  for pair in 0..size / 2 {
    if vectors == 6 { @cells.prefetch(ahead + pair) }
    add_column<panels, vectors>(edit even, weights, factors, 2 * pair)
    add_column<panels, vectors>(edit odd, weights, factors, 2 * pair + 1)
  }

  if size % 2 == 1 {
    add_column<panels, vectors>(edit even, weights, factors, size - 1)
  }

  for v in 0..vectors {
    edit output = outputs[(group * vectors + v) * corner.rows..][top..corner.rows]
    for p in 0..panels {
      // Only a tile of one panel can run past the last row.
      sums = add_lanes(even[v][p], odd[v][p])
      if panels > 1 or output.size >= panel_rows {
        output[p * panel_rows..][..panel_rows].copy_from(sums)
      } else {
        output.copy_from(sums[..output.size])
      }
    }
  }
}

inline fn add_column<panels, vectors>(
  edit sums: [[Lanes; panels]; vectors],
  weights: [[Column]; panels],
  factors: [[F32]; vectors],
  column: Int,
) {
  for p in 0..panels {
    wide = widen(weights[p][column])
    for v in 0..vectors { add_product(edit sums[v][p], wide, factors[v][column]) }
  }
}

inline fn widen(column: Column) -> Lanes {
  var wide = [F32(0); panel_rows]
  for lane in 0..panel_rows { wide[lane] = column[lane].to_f32() }
  wide
}

inline fn add_product(edit sums: Lanes, weights: Lanes, factor: F32) {
  for lane in 0..panel_rows { sums[lane] = weights[lane].mul_add(factor, sums[lane]) }
}

inline fn add_lanes(a: Lanes, b: Lanes) -> Lanes {
  var sums = [F32(0); panel_rows]
  for lane in 0..panel_rows { sums[lane] = a[lane] + b[lane] }
  sums
}
