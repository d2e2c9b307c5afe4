// Sparse symmetric matrices, such as normal equations: factoring them as L D Lᵀ, solving them, and
// finding the entries of their inverse that the pattern has room for.
import ./scalar { Scalar }
import ./pattern { Pattern }

// Returns a row times a vector. A row lists only the unknowns that it has values for.
pub fn dot(row: [(Size, F64)], vector: [F64]) -> F64 {
  row.sum(((unknown, value)) => value * vector[unknown])
}

pub type Matrix<T: Scalar> { pattern: Frozen<Pattern>, values: List<T> }

pub fn Matrix.zeros(take pattern: Frozen<Pattern>) -> Matrix<T> {
  values = List.filled(pattern.rows.size, T.zero())
  Matrix { pattern, values }
}

pub fn Matrix.get(self, a: Size, b: Size) -> T { @values[@pattern.slot(a, b)] }

// The entry for `b` and `a` is the same one.
pub fn Matrix.add(edit self, a: Size, b: Size, value: T) {
  edit entry = @values[@pattern.slot(a, b)]
  entry = entry.plus(value)
}

// Adds the product of a row with itself, which is one equation's share of the normal equations.
pub fn Matrix.add_square(edit self, row: [(Size, T)]) {
  for index, (a, a_value) in row {
    for (b, b_value) in row[..index + 1] { @add(a, b, a_value.times(b_value)) }
  }
}

// Returns the row times the matrix times the row. For a covariance matrix, that's the variance of a
// weighted sum of unknowns.
pub fn Matrix.square_of(self, row: [(Size, T)]) -> T {
  var total = T.zero()
  for (a, a_value) in row {
    var product = T.zero()
    for (b, b_value) in row { product = product.plus(b_value.times(@get(a, b))) }
    total = total.plus(a_value.times(product))
  }

  total
}

// The diagonal's slots hold the inverse of D, and the others hold L.
pub type Factors<T: Scalar> {
  pattern: Frozen<Pattern>,
  values: List<T>,

  // The unknowns that the equations don't determine. The factors treat them as if they were 0.
  pub readonly lost: List<Size>,
}

// `is_lost` is given each unknown and its pivot, and says whether that's too small to divide by.
pub fn Matrix.factor(take self, is_lost: fn(Size, T) -> Bool) -> Factors<T> {
  Matrix { pattern, values: entries } = take self
  var values = entries, lost = List<Size>()
  var work = List.filled(pattern.size(), T.zero()), pivots = List.filled(pattern.size(), T.zero())

  // For each row, the finished columns whose next entry is in that row, and that entry's slot.
  var waiting = List.filled(pattern.size(), List<(Size, Size)>())
  for column, unknown in pattern.unknowns {
    start = pattern.starts[column]
    end = pattern.starts[column + 1]
    for slot in start..end { work[pattern.rows[slot]] = values[slot] }

    for (earlier, first) in replace(edit waiting[column], []) {
      last = pattern.starts[earlier + 1]
      subtract_multiple(
        edit work,
        values[first].times(pivots[earlier]),
        pattern.rows[first..last],
        values[first..last],
      )
      if first + 1 < last { waiting[pattern.rows[first + 1]].push((earlier, first + 1)) }
    }

    if is_lost(unknown, work[column]) {
      lost.push(unknown)
      for slot in start..end { values[slot] = T.zero() }
      continue
    }

    pivots[column] = work[column]
    values[start] = work[column].inverse()
    for slot in start + 1..end { values[slot] = work[pattern.rows[slot]].times(values[start]) }
    if start + 1 < end { waiting[pattern.rows[start + 1]].push((column, start + 1)) }
  }

  Factors { pattern, values, lost }
}

fn subtract_multiple<T: Scalar>(edit target: [T], multiple: T, rows: [u32], values: [T]) {
  require rows.size == values.size

  for index, row in rows {
    target[row] = target[row].minus(multiple.times(values[index]))
  }
}

// Returns the rows and values of a column of L, below the diagonal.
fn Factors.below(self, column: Size) -> ([u32], [T]) {
  start = @pattern.starts[column] + 1
  end = @pattern.starts[column + 1]
  (@pattern.rows[start..end], @values[start..end])
}

pub fn Factors.solve(self, right_side: [T]) -> List<T> {
  require right_side.size == @pattern.size()

  var work = @pattern.unknowns.map(unknown => right_side[unknown])
  for column in 0..work.size {
    (rows, values) = @below(column)
    subtract_multiple(edit work, work[column], rows, values)
    work[column] = work[column].times(@values[@pattern.starts[column]])
  }

  @back_substitute(work)
}

// Returns the vector that the matrix takes to zero, and that has these values for the lost
// unknowns. If just one value isn't 0, and its pivot was negative, the matrix curves down along it.
pub fn Factors.null_vector(self, lost_values: [T]) -> List<T> {
  require lost_values.size == @lost.size

  var work = List.filled(@pattern.size(), T.zero())
  for index, unknown in @lost { work[@pattern.columns[unknown]] = lost_values[index] }
  @back_substitute(work)
}

// Takes a vector in the order of the columns, and returns the solution in that of the unknowns.
fn Factors.back_substitute(self, take work: List<T>) -> List<T> {
  for column in reverse 0..work.size {
    (rows, values) = @below(column)
    for index, row in rows {
      work[column] = work[column].minus(values[index].times(work[row]))
    }
  }

  @pattern.columns.map(column => work[column])
}

// Returns the inverse's entries for the pattern's slots. By Takahashi's equations, these depend
// only on each other, so the rest of the inverse, which is dense, is never formed.
pub fn partial_inverse<T: Scalar>(factors: Factors<T>) -> Matrix<T> {
  var inverse = Matrix<T>.zeros(factors.pattern)

  // `spread` holds the current column of L, and is 0 elsewhere. Only that column's rows of
  // `products` mean anything.
  var spread = List.filled(factors.pattern.size(), T.zero())
  var products = List.filled(factors.pattern.size(), T.zero())
  for column in reverse 0..factors.pattern.size() {
    (rows, values) = factors.below(column)
    for index, row in rows {
      spread[row] = values[index]
      products[row] = T.zero()
    }

    for row in rows { multiply_column(inverse, row, spread, edit products) }

    start = factors.pattern.starts[column]
    inverse.values[start] = factors.values[start]
    for index, row in rows {
      inverse.values[start + 1 + index] = T.zero().minus(products[row])
      inverse.values[start] = inverse.values[start].plus(values[index].times(products[row]))
      spread[row] = T.zero()
    }
  }

  inverse
}

// Adds one stored column's share of the matrix times `vector`. The column stands for its row too.
fn multiply_column<T: Scalar>(matrix: Matrix<T>, column: Size, vector: [T], edit products: [T]) {
  start = matrix.pattern.starts[column]
  end = matrix.pattern.starts[column + 1]
  values = matrix.values[start + 1..end]
  own = vector[column]
  var total = matrix.values[start].times(own)
  for index, row in matrix.pattern.rows[start + 1..end] {
    products[row] = products[row].plus(values[index].times(own))
    total = total.plus(values[index].times(vector[row]))
  }

  products[column] = products[column].plus(total)
}
