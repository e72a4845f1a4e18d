// Just enough linear algebra for Newton's method, and to tell when it can be trusted.

// Each sweep squares the error, so few of these are ever needed.
const most_sweeps = 12

pub type Matrix { size: Size, cells: List<F64> }

// A square matrix of zeros.
pub fn Matrix.new(size: Size) -> Matrix { Matrix { size, cells: List.filled(size * size, 0.0) } }

fn Matrix.at(self, row: Int, column: Int) -> F64 { @cells[row * @size + column] }

pub fn Matrix.add(edit self, row: Int, column: Int, amount: F64) {
  @cells[row * @size + column] += amount
}

// Gives the vector that this matrix turns into `target`, by Gaussian elimination. It's none if the
// matrix is singular.
pub fn Matrix.solve(take self, take target: List<F64>) -> List<F64>? {
  require target.size == @size

  for pivot in 0..@size {
    best = @largest_row(pivot)
    for column in pivot..@size { @cells.swap(pivot * @size + column, best * @size + column) }
    target.swap(pivot, best)
    for row in pivot + 1..@size {
      factor = @at(row, pivot) / @at(pivot, pivot)
      for column in pivot..@size { @add(row, column, -factor * @at(pivot, column)) }
      target[row] -= factor * target[pivot]
    }
  }

  for row in reverse 0..@size {
    for column in row + 1..@size { target[row] -= @at(row, column) * target[column] }
    target[row] /= @at(row, row)
  }

  if target.all(value => value.is_finite()) { target } else { none }
}

// The row, from the pivot's down, that has the largest number in the pivot's column.
fn Matrix.largest_row(self, pivot: Int) -> Int {
  var best = pivot
  for row in pivot + 1..@size {
    if @at(row, pivot).abs() > @at(best, pivot).abs() { best = row }
  }

  best
}

// The same matrix, with this as one more row and one more column.
pub fn Matrix.bordered(self, border: [F64]) -> Matrix {
  require border.size == @size

  var larger = Matrix(@size + 1)
  for row, value in border {
    for column in 0..@size { larger.add(row, column, @at(row, column)) }
    larger.add(row, @size, value)
    larger.add(@size, row, value)
  }

  larger
}

// An eigenvalue and its eigenvector, whose length is 1.
pub data Mode { value: F64, vector: List<F64> }

// A symmetric matrix's modes, from the lowest value to the highest, by Jacobi's rotations.
pub fn Matrix.modes(take self) -> List<Mode> {
  var vectors = Matrix(@size)
  for index in 0..@size { vectors.add(index, index, 1.0) }
  for _ in 0..most_sweeps {
    for one in 0..@size {
      for other in one + 1..@size {
        if @at(one, other).abs() < 1e-15 { continue }
        angle = (2.0 * @at(one, other) / (@at(one, one) - @at(other, other))).atan() / 2.0
        (cos, sin) = (angle.cos(), angle.sin())
        for index in 0..@size {
          @rotate(one * @size + index, other * @size + index, cos, sin)
          vectors.rotate(one * @size + index, other * @size + index, cos, sin)
        }

        for index in 0..@size {
          @rotate(index * @size + one, index * @size + other, cos, sin)
        }
      }
    }
  }

  modes = List.filled_by(@size, row => {
    Mode { value: @at(row, row), vector: vectors.cells[row * @size..(row + 1) * @size] }
  })

  modes.sorted_by(mode => mode.value)
}

// Turns two cells, as if they were a point's coordinates.
fn Matrix.rotate(edit self, one: Int, other: Int, cos: F64, sin: F64) {
  (first, second) = (@cells[one], @cells[other])
  @cells[one] = cos * first + sin * second
  @cells[other] = cos * second - sin * first
}

pub fn largest(values: [F64]) -> F64 {
  var most = 0.0
  for value in values { most = max(most, value.abs()) }
  most
}

expect Matrix { size: 2, cells: [0.0, 2.0, 4.0, 1.0] }.solve([6.0, 11.0]) == some([2.0, 3.0])
expect Matrix { size: 2, cells: [1.0, 2.0, 2.0, 4.0] }.solve([1.0, 1.0]) is none

test "a symmetric matrix only stretches each of its modes" (numbers: [i8; 25]) {
  var matrix = Matrix(5)
  for index, number in numbers {
    matrix.add(index / 5, index % 5, F64(number))
    matrix.add(index % 5, index / 5, F64(number))
  }

  modes = (copy matrix).modes()
  expect modes.map(mode => mode.value) == modes.map(mode => mode.value).sorted()
  for index, mode in modes {
    for row in 0..5 {
      image = List.filled_by(5, column => matrix.at(row, column) * mode.vector[column]).sum()
      overlap = List.filled_by(5, column => modes[row].vector[column] * mode.vector[column]).sum()
      expect image.is_near(mode.value * mode.vector[row], 1e-10)
      expect overlap.is_near(if row == index { 1.0 } else { 0.0 }, 1e-12)
    }
  }
}
