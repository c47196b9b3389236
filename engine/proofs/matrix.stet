// Why the tiles give each product, and leave the others alone.

part of matrix

// Vector `v`'s product with row `r` is in its place.
spec fn Matrix.has_product(
  self,
  corner: Corner,
  inputs: [F32],
  outputs: [F32],
  v: Int,
  r: Int,
) -> Bool {
  0 <= r < @rows
    and corner.columns <= @columns
    and 0 <= v * corner.rows + r < outputs.size
    and 0 <= v * corner.columns
    and v * corner.columns + corner.columns <= inputs.size
    and identical(
      outputs[v * corner.rows + r],
      dot_product(
        @row(r, corner.columns),
        inputs[v * corner.columns..v * corner.columns + corner.columns],
      ),
    )
}

// One lane's running sum, over a panel's columns.
spec fn lane_chain(panel: [Column], lane: Int, factors: [F32], last: Int) -> F32 {
  require 0 <= lane < panel_rows, last < panel.size, last < factors.size
  decreases max(last + 2, 0)

  if last < 0 { return 0.0 }
  panel[last][lane].to_f32().mul_add(factors[last], lane_chain(panel, lane, factors, last - 2))
}

spec fn have_chains<panels, vectors>(
  sums: [[Lanes; panels]; vectors],
  weights: [[Column]; panels],
  factors: [[F32]; vectors],
  last: Int,
) -> Bool {
  every v in 0..vectors {
    every p in 0..panels { is_chain(sums[v][p], weights[p], factors[v], last) }
  }
}

spec fn is_chain(sums: Lanes, panel: [Column], factors: [F32], last: Int) -> Bool {
  last < panel.size and last < factors.size and every lane in 0..panel_rows {
    identical(sums[lane], lane_chain(panel, lane, factors, last))
  }
}

proof fn chain_is_the_rows(matrix: Matrix, panel: [Column], row: Int, factors: [F32], last: Int) {
  require 0 <= row < matrix.rows, last < factors.size, factors.size == panel.size <= matrix.columns
  require every c in 0..panel.size { panel[c][row % panel_rows] == matrix.get(row, c) }
  decreases max(last + 2, 0)
  claim identical(
    lane_chain(panel, row % panel_rows, factors, last),
    chain(matrix.row(row, panel.size), factors, last),
  )

  if last >= 0 { chain_is_the_rows(matrix, panel, row, factors, last - 2) }
}
