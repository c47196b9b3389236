// A matrix of half floats, laid out for multiplying by a vector.
//
// The rows are grouped in panels, and each panel is stored a column at a time. A product then reads
// memory straight through, with one row in each vector lane, and never has to add across lanes.

import half { F16 }

const panel_rows = 32

// The file stores each of a model's sizes in 32 bits.
pub type Count = Int where 1 <= it <= 0xffff_ffff

type Panel = List<[F16; panel_rows]>

pub type Matrix { pub readonly rows: Count, pub readonly columns: Count, panels: List<Panel> }
  claim @panels.size == @rows.ceil_div(panel_rows)
  claim every panel in @panels { panel.size == @columns }

pub fn Matrix.zeros(rows: Count, columns: Count) -> Matrix {
  claim result.rows == rows and result.columns == columns

  panel: Panel = List.filled(columns, [F16.from_bits(0); panel_rows])
  Matrix { rows, columns, panels: List.filled(rows.ceil_div(panel_rows), panel) }
}

pub fn Matrix.get(self, row: Int, column: Int) -> F16 {
  require 0 <= row < @rows, 0 <= column < @columns

  @panels[row / panel_rows][column][row % panel_rows]
}

pub fn Matrix.set_row(edit self, row: Int, numbers: [F16]) {
  require 0 <= row < @rows, numbers.size == @columns

  claim @rows == old @rows and @columns == old @columns
  claim every r in 0..@rows {
    every c in 0..@columns {
      @get(r, c) == if r == row { numbers[c] } else { (old self).get(r, c) }
    }
  }

  for column, number in numbers {
    invariant every r in 0..@rows {
      every c in 0..@columns {
        @get(r, c) == if r == row and c < column { numbers[c] } else { (old self).get(r, c) }
      }
    }

    @panels[row / panel_rows][column][row % panel_rows] = number
  }
}

pub fn Matrix.set_column(edit self, column: Int, numbers: [F16]) {
  require 0 <= column < @columns, numbers.size == @rows

  claim @rows == old @rows and @columns == old @columns
  claim every r in 0..@rows {
    every c in 0..@columns {
      @get(r, c) == if c == column { numbers[r] } else { (old self).get(r, c) }
    }
  }

  for row, number in numbers {
    invariant every r in 0..@rows {
      every c in 0..@columns {
        @get(r, c) == if c == column and r < row { numbers[r] } else { (old self).get(r, c) }
      }
    }

    @panels[row / panel_rows][column][row % panel_rows] = number
  }
}

// Multiplies the first `output.size` rows and `input.size` columns by `input`. The sums are kept in
// single precision, since half floats would lose most of their digits over a long row.
pub simd fn Matrix.multiply(self, input: [F32], edit output: [F32]) {
  require input.size <= @columns, output.size <= @rows

  for top in 0..output.size by panel_rows {
    sums = panel_times(@panels[top / panel_rows][..input.size], input)
    count = min(panel_rows, output.size - top)
    output[top..top + count].copy_from(sums[..count])
  }
}

inline fn panel_times(panel: [[F16; panel_rows]], input: [F32]) -> [F32; panel_rows] {
  require panel.size == input.size

  // Even and odd columns have their own sums, so that each addition needn't wait for the last.
  var even = [F32(0); panel_rows], odd = [F32(0); panel_rows]
  for pair in 0..input.size / 2 {
    add_column(edit even, panel[2 * pair], input[2 * pair])
    add_column(edit odd, panel[2 * pair + 1], input[2 * pair + 1])
  }

  if input.size % 2 == 1 {
    add_column(edit even, panel[input.size - 1], input[input.size - 1])
  }

  for lane in 0..panel_rows { even[lane] += odd[lane] }
  even
}

inline fn add_column(edit sums: [F32; panel_rows], column: [F16; panel_rows], factor: F32) {
  for lane in 0..panel_rows {
    sums[lane] = column[lane].to_f32().mul_add(factor, sums[lane])
  }
}
