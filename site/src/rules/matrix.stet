// Just enough linear algebra for Newton's method.

pub type Matrix { size: Size, cells: List<F64> }

// A square matrix of zeros.
pub fn Matrix.new(size: Size) -> Matrix { Matrix { size, cells: List.filled(size * size, 0.0) } }

fn Matrix.at(self, row: Int, column: Int) -> F64 { @cells[row * @size + column] }

pub fn Matrix.add(edit self, row: Int, column: Int, amount: F64) {
  @cells[row * @size + column] += amount
}

// Gives the vector that this matrix turns into `target`, by Gaussian elimination. It's none if the
// matrix is singular.
pub fn Matrix.solve(take self, take target: List<F64>) -> List<F64>? {
  require target.size == @size

  for pivot in 0..@size {
    best = @largest_row(pivot)
    for column in pivot..@size { @cells.swap(pivot * @size + column, best * @size + column) }
    target.swap(pivot, best)
    for row in pivot + 1..@size {
      factor = @at(row, pivot) / @at(pivot, pivot)
      for column in pivot..@size { @add(row, column, -factor * @at(pivot, column)) }
      target[row] -= factor * target[pivot]
    }
  }

  for row in reverse 0..@size {
    for column in row + 1..@size { target[row] -= @at(row, column) * target[column] }
    target[row] /= @at(row, row)
  }

  if target.all(value => value.is_finite()) { target } else { none }
}

// The row, from the pivot's down, that has the largest number in the pivot's column.
fn Matrix.largest_row(self, pivot: Int) -> Int {
  var best = pivot
  for row in pivot + 1..@size {
    if @at(row, pivot).abs() > @at(best, pivot).abs() { best = row }
  }

  best
}

expect Matrix { size: 2, cells: [0.0, 2.0, 4.0, 1.0] }.solve([6.0, 11.0]) == some([2.0, 3.0])
expect Matrix { size: 2, cells: [1.0, 2.0, 2.0, 4.0] }.solve([1.0, 1.0]) is none
