const size = 12
type Unknown = Size where it < size
type Row = List<(Size, F64)>

fn normal_matrix(unknown_count: Size, rows: [Row]) -> Matrix<F64> {
  groups = rows.map(row => row.map(((unknown, _)) => unknown))
  var matrix = Matrix<F64>.zeros(Frozen.of(Pattern(unknown_count, groups)))
  for row in rows { matrix.add_square(row) }
  matrix
}

// One row for each unknown by itself makes the matrix invertible.
fn invertible_rows(links: [(Unknown, Unknown, i8)]) -> List<Row> {
  var rows: List<Row> = List.filled_by(size, unknown => [(unknown, 1.0)])
  for (a, b, value) in links {
    if a != b { rows.push([(a, F64(value) / 16.0), (b, 2.0)]) }
  }

  rows
}

// Multiplies the normal matrix by a vector, without forming the matrix.
fn multiply(rows: [Row], vector: [F64]) -> List<F64> {
  var product = List.filled(vector.size, 0.0)
  for row in rows {
    along = row.sum(((unknown, value)) => value * vector[unknown])
    for (unknown, value) in row { product[unknown] += value * along }
  }

  product
}

fn is_tiny(_unknown: Size, pivot: F64) -> Bool { pivot < 1e-9 }

test "solving undoes multiplying" (links: List<(Unknown, Unknown, i8)>, numbers: [i8; size]) {
  rows = invertible_rows(links)
  vector = numbers.map(number => F64(number))
  solution = normal_matrix(size, rows).factor(is_tiny).solve(multiply(rows, vector))
  for unknown in 0..size { expect solution[unknown].is_near(vector[unknown], 1e-9) }
}

test "the partial inverse agrees with solving" (links: List<(Unknown, Unknown, i8)>) {
  factors = normal_matrix(size, invertible_rows(links)).factor(is_tiny)
  inverse = partial_inverse(factors)
  for unknown in 0..size {
    column = factors.solve(List.filled_by(size, other => F64(Int(other == unknown))))
    expect inverse.get(unknown, unknown).is_near(column[unknown], 1e-12)
    for (a, b, _) in links {
      if a == unknown { expect inverse.get(a, b).is_near(column[b], 1e-12) }
    }
  }
}

test "an unknown that nothing determines is lost, and the others are still solved" {
  factors = normal_matrix(3, [[(0, 1.0), (1, -1.0)], [(2, 2.0)]]).factor(is_tiny)
  expect factors.lost == [1]
  expect factors.solve([1.0, -1.0, 8.0]) == [1.0, 0.0, 2.0]
  expect factors.null_vector([5.0]) == [5.0, 5.0, 0.0]
}

test "a system can have no unknowns" {
  expect normal_matrix(0, []).factor(is_tiny).solve([]).is_empty()
}
