import random
import ./samples { row_of }
import ./stepwise { dot }

// These are small whole numbers, so their products and sums are exact in any order.
fn cell(row: Int, column: Int) -> F32 { F32((row * 7 + column * 13 + row * column) % 41 - 20) }

fn sample_by_rows(rows: Count, columns: Count) -> Matrix {
  var matrix = Matrix.zeros(rows, columns)
  for row in 0..rows {
    matrix.set_row(row, List.filled_by(columns, column => F16.from_f32(cell(row, column))))
  }

  matrix
}

test "rows and columns are read back as they were written" {
  rows = each(1, 32, 33, 70)
  columns = each(1, 5)
  by_rows = sample_by_rows(rows, columns)
  var by_columns = Matrix.zeros(rows, columns)
  for column in 0..columns {
    by_columns.set_column(column, List.filled_by(rows, row => F16.from_f32(cell(row, column))))
  }

  for row in 0..rows {
    expected = List.filled_by(columns, column => cell(row, column))
    expect row_of(by_rows, row) == expected
    expect row_of(by_columns, row) == expected
  }
}

test "a product of any corner agrees with plain sums" {
  matrix = sample_by_rows(70, 9)
  input = List.filled_by(each(0, 1, 2, 8, 9), column => F32(column * 3 - 10))
  var output = List.filled(each(1, 31, 32, 33, 64, 70), F32.nan())
  matrix.multiply(input, edit output)
  for row, sum in output {
    var expected = F32(0)
    for column, factor in input { expected += cell(row, column) * factor }
    expect sum == expected
  }
}

test "each of several products is rounded exactly as a stepwise sum is" (seed: u32) {
  var rng = random.new(seed)
  var matrix = Matrix.zeros(rng.between(1, 120), rng.between(1, 7))
  weights = List.filled_by(matrix.rows, _ => {
    List.filled_by(matrix.columns, _ => F16.from_f64(rng.normal()))
  })

  for row, numbers in weights { matrix.set_row(row, numbers) }

  count = rng.between(1, 17)
  (rows, columns) = (rng.between(1, matrix.rows), rng.between(1, matrix.columns))
  inputs = List.filled_by(count * columns, _ => F32(rng.normal()))
  var outputs = List.filled(count * rows, F32.nan())
  matrix.multiply(inputs, edit outputs, count)
  for at, sum in outputs {
    row = weights[at % rows][..columns].map(weight => weight.to_f32())
    expect sum == dot(row, inputs.chunk(at / rows, columns))
  }
}

test "a sum may be larger than any half float" {
  var matrix = Matrix.zeros(1, 3), output = [F32(0)]
  matrix.set_row(0, [F16.from_f32(65504.0); 3])
  matrix.multiply([1.0, 1.0, 1.0], edit output)
  expect output[0] == 196512.0
}

test "every half float that isn't finite is noticed" {
  for bits in 0..=0xffff {
    number = F16.from_bits(u16(bits))
    expect all_finite([F16.from_f32(-1.0), number, F16.from_f32(2.0)])
      == number.to_f32().is_finite()
  }
}
