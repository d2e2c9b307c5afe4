// The measurements' equations as weighted rows, and the sums that least squares makes of them.
import ./equation { Equation }
import ./network { Measurement, Network }
import ./sparse { Matrix }
import ./unknowns { Unknowns }

// Returns an equation's slopes in units of its measurement's uncertainty, which weights it.
pub fn row(unknowns: Unknowns, measurement: Measurement, equation: Equation) -> List<(Size, F64)> {
  sigma = measurement.sigma
  from = (equation.from_slope.north / sigma, equation.from_slope.east / sigma)
  to = (equation.to_slope.north / sigma, equation.to_slope.east / sigma)
  var slopes = unknowns.row(measurement, from, to)
  if unknowns.is_idle(measurement) { slopes.clear() }
  if measurement.value.set() is some(set) { slopes.push((unknowns.of_set(set), -1.0 / sigma)) }
  slopes
}

// The order in which rows are added up, which only changes the rounding of their sums.
//
// Whatever moves the points has to go `by_name`, which is `unknowns.order`. Rounds can magnify the
// last bit until it decides whether they settle, and the order of the lines mustn't decide that.
// The bends and the scores move nothing, so they go `by_line`. Adding them up by name would change
// the last digits of some reports, such as those of a huge chi-square.
pub type Order = by_name | by_line

pub type Rows {
  survey: read Network,
  unknowns: read Unknowns,
  order: Order,
  pub readonly slopes: List<List<(Size, F64)>>,  // One row for each measurement.
}

pub fn Rows.new(survey: Network, unknowns: Unknowns, equations: [Equation], order: Order) -> Rows {
  slopes = List.filled_by(
    equations.size,
    index => row(unknowns, survey.measurements[index], equations[index]),
  )
  Rows { survey, unknowns, order, slopes }
}

// Visits each row in order, with its measurement's place in the network.
pub fn Rows.each_row(self, visit: fn(Size, [(Size, F64)])) {
  match @order {
    :by_name => for index in @unknowns.order { visit(index, @slopes[index]) }
    :by_line => for index, slopes in @slopes { visit(index, slopes) }
  }
}

// The normal matrix. It has the second derivatives that the misfit would have if no measurement
// curved.
pub fn Rows.matrix(self) -> Matrix<F64> {
  var matrix = Matrix<F64>.zeros(@unknowns.pattern)
  @each_row((_, slopes) => matrix.add_square(slopes))
  matrix
}

// How hard these residuals, in meters or arcseconds, would pull on each unknown.
pub fn Rows.pull(self, residuals: [F64]) -> List<F64> {
  @totals((index, slope) => slope * residuals[index] / @survey.measurements[index].sigma)
}

// The same for gaps, which are residuals in units of their uncertainties.
pub fn Rows.pull_of_gaps(self, gaps: [F64]) -> List<F64> {
  @totals((index, slope) => slope * gaps[index])
}

// Adds up, for each unknown, the `part` of each measurement that has a slope for it.
fn Rows.totals(self, part: fn(Size, F64) -> F64) -> List<F64> {
  var totals = List.filled(@unknowns.count(), 0.0)
  @each_row((index, slopes) => {
    for (unknown, slope) in slopes { totals[unknown] += part(index, slope) }
  })

  totals
}
