// The measurements' equations as weighted rows, and the sums that least squares makes of them.
import ./equation { Equation }
import ./network { Measurement, Network }
import ./sparse { Matrix }
import ./unknowns { Unknowns }

// Returns an equation's slopes in units of its measurement's uncertainty, which weights it.
pub fn row(unknowns: Unknowns, measurement: Measurement, equation: Equation) -> List<(Size, F64)> {
  var slopes = List<(Size, F64)>()
  fill(edit slopes, unknowns, measurement, equation)
  slopes
}

// Makes `slopes` that row.
fn fill(
  edit slopes: List<(Size, F64)>,
  unknowns: Unknowns,
  measurement: Measurement,
  equation: Equation,
) {
  Measurement { from, to, value, sigma, .. } = measurement
  slopes.clear()
  if not unknowns.is_idle(measurement) {
    for (point, slope) in [(from, equation.from_slope), (to, equation.to_slope)] {
      (north, east) = unknowns.of_point(point) else continue
      slopes.push((north, slope.north / sigma))
      slopes.push((east, slope.east / sigma))
    }
  }

  if value.set() is some(set) { slopes.push((unknowns.of_set(set), -1.0 / sigma)) }
}

// The order in which rows are added up, which only changes the rounding of their sums.
//
// Whatever moves the points has to go `by_name`, which is `unknowns.order`. Rounds can magnify the
// last bit until it decides whether they settle, and the order of the lines mustn't decide that.
// The bends and the scores move nothing, so they go `by_line`. Adding them up by name would change
// the last digits of some reports, such as those of a huge chi-square.
pub type Order = by_name | by_line

// Each row is worked out as it's needed, since a large network has too many to keep cheaply.
pub type Rows { survey: read Network, unknowns: read Unknowns, equations: [Equation], order: Order }

pub fn Rows.new(survey: Network, unknowns: Unknowns, equations: [Equation], order: Order) -> Rows {
  Rows { survey, unknowns, equations, order }
}

// Visits each row in order, with its measurement's place in the network.
pub fn Rows.each_row(self, visit: fn(Size, [(Size, F64)])) {
  var slopes = List<(Size, F64)>()
  for count, by_name in @unknowns.order {
    index = if @order is :by_name { by_name } else { count }
    fill(edit slopes, @unknowns, @survey.measurements[index], @equations[index])
    visit(index, slopes)
  }
}

// How much these shifts would change each computed value, in units of its uncertainty.
pub fn Rows.changes(self, shifts: [F64]) -> List<F64> {
  var changes = List.filled(@equations.size, 0.0)
  @each_row((index, slopes) => { changes[index] = sparse.dot(slopes, shifts) })
  changes
}

// The normal matrix. It has the second derivatives that the misfit would have if no measurement
// curved.
pub fn Rows.matrix(self) -> Matrix<F64> {
  var matrix = Matrix<F64>.zeros(@unknowns.pattern)
  @each_row((_, slopes) => matrix.add_square(slopes))
  matrix
}

// How hard these residuals, in meters or arcseconds, would pull on each unknown.
pub fn Rows.pull(self, residuals: [F64]) -> List<F64> {
  @totals((index, slope) => slope * residuals[index] / @survey.measurements[index].sigma)
}

// The same for gaps, which are residuals in units of their uncertainties.
pub fn Rows.pull_of_gaps(self, gaps: [F64]) -> List<F64> {
  @totals((index, slope) => slope * gaps[index])
}

// Adds up, for each unknown, the `part` of each measurement that has a slope for it.
fn Rows.totals(self, part: fn(Size, F64) -> F64) -> List<F64> {
  var totals = List.filled(@unknowns.count(), 0.0)
  @each_row((index, slopes) => {
    for (unknown, slope) in slopes { totals[unknown] += part(index, slope) }
  })

  totals
}
