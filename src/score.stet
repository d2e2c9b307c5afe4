// Scores the measurements, and finds the one that fits worst. A score is a residual in units of
// that residual's own standard deviation.
import ./agreement { Agreement, is_outlier }
import ./equation { Equation }
import ./fit { Fit }
import ./network { Network }
import ./normal_equations { NormalEquations }
import ./precision { Precision }
import ./redundancy { Redundancies }
import ./refusal { Refusal }
import ./sparse { Factors }
import ./unknowns { Unknowns }
import ./weighted { Rows }

// A measurement is only faintly checked if less than this share of its error shows in its residual.
const firm_redundancy = 0.001

// How far rounding may move a score, which is a tenth of its last printed digit.
const max_slip = 0.001

// Rounding that's a smaller share than this of an uncertainty can't show in a printed score.
const min_blur = 0.005

// A measurement that others check.
pub data Check { score: F64, is_faint: Bool }

pub data Scores {
  agreement: Agreement,
  checks: List<Check?>,  // One for each measurement, but none if nothing checks it.
}

// Nothing that's needed has a faint check.
pub spec fn Scores.spares(self, is_needed: [Bool]) -> Bool {
  every index, check in @checks {
    index < is_needed.size and not (is_needed[index] and check is some(own) and own.is_faint)
  }
}

// Scores a fit, or refuses it if rounding could be what fails the test or makes an outlier.
// `is_needed` says which measurements the network can't do without.
pub fn judge(
  survey: Network,
  unknowns: Unknowns,
  settled: Fit,
  stated: Precision,
  is_needed: [Bool],
) -> Scores fails Refusal {
  claim if succeeds { result.spares(is_needed) }
  claim if fails refusal {
    refusal is :lost_in_rounding(_) | :weak_points(_) | :vague_line(_, _, _)
  }

  scored = Scores(survey, unknowns, settled, stated, is_needed)
  if not scored.has_failed() and not scored.checks.any(check => is_flagged(check)) { return scored }

  // Rounding only stays in the residual of a measurement as far as others check it.
  errors = settled.equations.map(equation => equation.worst_rounding(survey.surface))
  blurs = List.filled_by(errors.size, index => {
    errors[index] / survey.measurements[index].sigma
      * max(stated.redundancies.shares[index], 0.0).sqrt()
  })

  finest = blurs.find_max_by(blur => blur) else panic("a network has measurements")
  if blurs[finest] < min_blur { return scored }

  // What's been found has to stand with each measurement's rounding added to its uncertainty.
  var lenient = copy survey
  for index, edit measurement in lenient.measurements { measurement.sigma += errors[index] }
  refitted = reweighted(lenient, unknowns, settled)

  // That can make a firm check faint, which is no reason to doubt its score.
  none_needed = List.filled(is_needed.size, false)
  sure =
    Scores(lenient, unknowns, refitted, precision.assess(lenient, unknowns, refitted), none_needed)
  if not scored.is_borne_out_by(sure) { fail Refusal.lost_in_rounding(survey.measurements[finest]) }
  scored
}

// Returns the same positions and equations, weighted by this network's uncertainties.
fn reweighted(survey: Network, unknowns: Unknowns, settled: Fit) -> Fit fails Refusal {
  NormalEquations { factors, weights, .. } = NormalEquations(survey, unknowns, settled.equations)
  Fit { ..settled, factors, weights }
}

fn Scores.has_failed(self) -> Bool { @agreement.verdict() is :failed }

fn is_flagged(check: Check?) -> Bool { check is some(own) and is_outlier(own.score) }

fn Scores.is_borne_out_by(self, other: Scores) -> Bool {
  for index, check in @checks {
    if is_flagged(check) and not is_flagged(other.checks[index]) { return false }
  }

  other.has_failed() or not @has_failed()
}

fn Scores.new(
  survey: Network,
  unknowns: Unknowns,
  settled: Fit,
  stated: Precision,
  is_needed: [Bool],
) -> Scores {
  claim result.spares(is_needed)

  gaps = remaining_gaps(survey, unknowns, settled.equations, settled.factors)

  // A network that's rigid has at least as many measurements as unknowns.
  overall = Agreement {
    degrees_of_freedom: survey.measurements.size - unknowns.count(),
    chi_square: gaps.sum(gap => gap * gap),
  }

  redundancies = if are_good_enough(stated.redundancies, gaps, overall, is_needed) {
    stated.redundancies.shares
  } else {
    redundancy.exact_shares(survey, unknowns, settled.equations)
  }

  checks: List<Check?> = List.filled_by(gaps.size, index => {
    check_of(gaps[index], redundancies[index], stated.redundancies.least, is_needed[index])
  })

  Scores { agreement: overall, checks }
}

// Returns each residual in units of its uncertainty, less the part that moving the unknowns would
// take up. Positions stop a little short of the best fit, and are rounded, and that can be far more
// than a precise measurement's own residual. `factors` are those of these equations.
fn remaining_gaps(
  survey: Network,
  unknowns: Unknowns,
  equations: [Equation],
  factors: Factors<F64>,
) -> List<F64> {
  var gaps = List.filled_by(
    equations.size,
    index => equations[index].residual / survey.measurements[index].sigma,
  )

  // In the weakest network that's accepted, each pass gains about four digits.
  rows = Rows(survey, unknowns, equations, :by_line)
  for _ in 0..3 {
    shifts = factors.solve(rows.pull_of_gaps(gaps))
    for index, edit gap in gaps { gap -= sparse.dot(rows.slopes[index], shifts) }
  }

  gaps
}

// Only the Earth's curvature can check a measurement that the network needs. If that's faint, the
// measurement would just share the score of a mistake in another.
fn check_of(gap: F64, share: F64, least: F64, is_needed: Bool) -> Check? {
  // A firm check always counts. A faint one counts unless it's needed or lost in rounding.
  claim if share >= 0.001 { result is some(check) and not check.is_faint }
  claim if share < 0.001 {
    if is_needed or share < least {
      result is none
    } else {
      result is some(check) and check.is_faint
    }
  }

  is_faint = share < firm_redundancy
  if is_faint and (is_needed or share < least) { return none }
  Check { score: gap / share.sqrt(), is_faint }
}

// Whether the redundancies are accurate enough for every score that the report might show.
fn are_good_enough(
  rough: Redundancies,
  gaps: [F64],
  overall: Agreement,
  is_needed: [Bool],
) -> Bool {
  if rough.doubt > firm_redundancy / 10.0 { return false }
  has_failed = overall.verdict() is :failed

  // The worst fit scores at least the unit error of the measurements that aren't needed.
  var spare = Agreement { ..overall, chi_square: 0.0 }
  for index, gap in gaps {
    if not is_needed[index] { spare.chi_square += gap * gap }
  }

  for index, share in rough.shares {
    (least, most) = (max(share - rough.doubt, rough.least), share + rough.doubt)
    highest = gaps[index].abs() / least.sqrt()
    might_show = most >= firm_redundancy
      or is_outlier(highest)
      or (has_failed and highest >= spare.unit_error() - 0.01)
    if might_show and highest - gaps[index].abs() / most.sqrt() > max_slip { return false }
  }

  true
}

// A score as the report prints it, without its sign.
fn printed(check: Check?) -> Text? { (try check).score.abs().to_fixed(2) }

// Its score prints like one that no other is above, and no earlier one's does.
spec fn Scores.is_worst(self, named: Size) -> Bool {
  named < @checks.size
    and @checks[named] is not none
    and (every earlier in 0..named { printed(@checks[earlier]) != printed(@checks[named]) })
    and any top in @checks {
      top is some(highest) and printed(top) == printed(@checks[named]) and every check in @checks {
        if check is some(other) { not (other.score.abs() > highest.score.abs()) }
      }
    }
}

// Returns the measurement with the highest score. A blunder spreads to its neighbors' residuals,
// but its own usually scores highest. Of scores that print alike, it's the earliest.
pub fn Scores.worst(self) -> Size? {
  claim (result is none) == every check in @checks { check is none }
  claim if result is some(named) { @is_worst(named) }

  highest = try @checks.filter_map(check => check).max_by(check => check.score.abs())
  @checks.find_where(check => printed(check) == printed(highest))
}

// Returns the scores that the report shows. A faint check would miss all but a gross mistake, so it
// only shows if it has found something.
pub fn Scores.shown(self) -> List<F64?> {
  claim result.size == @checks.size

  // No score is made up or changed, and no outlier is hidden.
  claim every index, score in result {
    match score {
      some(value) => @checks[index] is some(check) and identical(check.score, value)
      none => if @checks[index] is some(check) { check.is_faint and not (check.score.abs() > 3.29) }
    }
  }

  claim if @agreement.verdict() is :failed and @worst() is some(named) { result[named] is not none }

  blamed = if @has_failed() { @worst() } else { none }
  List.filled_by(@checks.size, index => {
    Check { score, is_faint } = try @checks[index]
    if not is_faint or is_outlier(score) or blamed == index { score } else { none }
  })
}
