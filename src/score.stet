// Scores the measurements, and finds the one that fits worst. A score is a residual in units of
// that residual's own standard deviation.
import ./agreement { Agreement, is_outlier }
import ./fit { Fit }
import ./network { Network }
import ./precision { Precision }
import ./redundancy { Redundancies }
import ./unknowns { Unknowns }
import ./weighted { Rows }

// A measurement is only faintly checked if less than this share of its error shows in its residual.
const firm_redundancy = 0.001

// How far rounding may move a score, which is a tenth of its last printed digit.
const max_slip = 0.001

// A measurement that others check.
pub data Check { score: F64, is_faint: Bool }

pub data Scores {
  agreement: Agreement,

  // One for each measurement. It's none if nothing checks it, or if its check is lost in rounding.
  // `judge` also leaves out the faint check of a measurement that the network needs.
  checks: List<Check?>,
}

pub fn Scores.has_failed(self) -> Bool { @agreement.verdict() is :failed }

pub spec fn Scores.has_no_faint_check_of(self, is_needed: [Bool]) -> Bool {
  every index, check in @checks {
    index < is_needed.size and not (is_needed[index] and check is some(own) and own.is_faint)
  }
}

// Scores a fit for the report. `is_needed` says which measurements the network can't do without.
pub fn judge(
  survey: Network,
  unknowns: Unknowns,
  settled: Fit,
  stated: Precision,
  is_needed: [Bool],
) -> Scores {
  claim result.has_no_faint_check_of(is_needed)

  gaps = remaining_gaps(survey, unknowns, settled)
  var unneeded_gaps = List<F64>()
  for index, gap in gaps {
    if not is_needed[index] { unneeded_gaps.push(gap) }
  }

  all = Scores(survey, unknowns, settled, stated, gaps, suspects: unneeded_gaps)
  checks: List<Check?> =
    List.filled_by(all.checks.size, index => counted(all.checks[index], is_needed[index]))
  Scores { ..all, checks }
}

// Only the Earth's curvature can check a measurement that the network needs. If that's faint, the
// measurement would just share the score of a mistake in another.
fn counted(check: Check?, is_needed: Bool) -> Check? {
  // A firm check always counts, and so does a faint one unless it's needed.
  claim if is_needed and check is some(own) and own.is_faint {
    result is none
  } else {
    identical(result, check)
  }

  own = try check
  if is_needed and own.is_faint { none } else { own }
}

// Scores every measurement that has a check, whether or not the network needs it.
pub fn with_every_check(
  survey: Network,
  unknowns: Unknowns,
  settled: Fit,
  stated: Precision,
) -> Scores {
  gaps = remaining_gaps(survey, unknowns, settled)
  Scores(survey, unknowns, settled, stated, gaps, suspects: gaps)
}

// `suspects` has the gaps of the measurements that could be named as the worst fit however faintly
// they're checked. It only decides how accurately the scores have to be worked out.
fn Scores.new(
  survey: Network,
  unknowns: Unknowns,
  settled: Fit,
  stated: Precision,
  gaps: [F64],
  suspects: [F64],
) -> Scores {
  // A network that's rigid has at least as many measurements as unknowns.
  overall = Agreement {
    degrees_of_freedom: survey.measurements.size - unknowns.count(),
    chi_square: gaps.sum(gap => gap * gap),
  }

  rough = stated.redundancies
  shares = if are_good_enough(rough, gaps, least_blamed_score(overall, suspects)) {
    rough.shares
  } else {
    redundancy.exact_shares(survey, unknowns, settled.equations)
  }

  checks: List<Check?> =
    List.filled_by(gaps.size, index => check_of(gaps[index], shares[index], rough.least))
  Scores { agreement: overall, checks }
}

// Returns each residual in units of its uncertainty, less the part that moving the unknowns would
// take up. Positions stop a little short of the best fit, and are rounded, and that can be far more
// than a precise measurement's own residual.
fn remaining_gaps(survey: Network, unknowns: Unknowns, settled: Fit) -> List<F64> {
  Fit { equations, factors, .. } = settled
  var gaps = List.filled_by(
    equations.size,
    index => equations[index].residual / survey.measurements[index].sigma,
  )

  // In the weakest network that's accepted, each pass gains about four digits.
  rows = Rows(survey, unknowns, equations, :by_line)
  for _ in 0..3 {
    taken_up = rows.changes(factors.solve(rows.pull_of_gaps(gaps)))
    for index, edit gap in gaps { gap -= taken_up[index] }
  }

  gaps
}

// `share` is the measurement's redundancy, and `least` is the least that isn't lost in rounding.
fn check_of(gap: F64, share: F64, least: F64) -> Check? {
  // A firm check is always kept. So is a faint one, unless it's lost in rounding.
  claim if share >= 0.001 { result is some(check) and not check.is_faint }
  claim if share < 0.001 {
    if share < least { result is none } else { result is some(check) and check.is_faint }
  }

  is_faint = share < firm_redundancy
  if is_faint and share < least { return none }
  Check { score: gap / share.sqrt(), is_faint }
}

// A failed test blames its worst fit, which scores at least the unit error of the suspects. A score
// that's a last digit less could print alike. If the test didn't fail, nothing is blamed.
fn least_blamed_score(overall: Agreement, suspects: [F64]) -> F64? {
  if overall.verdict() is not :failed { return none }
  Agreement { ..overall, chi_square: suspects.sum(gap => gap * gap) }.unit_error() - 0.01
}

// Whether the redundancies are accurate enough for every score that the report might show.
fn are_good_enough(rough: Redundancies, gaps: [F64], least_blamed: F64?) -> Bool {
  if rough.doubt > firm_redundancy / 10.0 { return false }

  for index, share in rough.shares {
    (least, most) = (max(share - rough.doubt, rough.least), share + rough.doubt)
    highest = gaps[index].abs() / least.sqrt()
    might_show = most >= firm_redundancy
      or is_outlier(highest)
      or (least_blamed is some(blamed) and highest >= blamed)
    if might_show and highest - gaps[index].abs() / most.sqrt() > max_slip { return false }
  }

  true
}

// A score as the report prints it, without its sign.
fn printed(check: Check?) -> Text? { (try check).score.abs().to_fixed(2) }

// Its score prints like one that no other is above, and no earlier one's does.
spec fn Scores.is_worst(self, named: Size) -> Bool {
  named < @checks.size
    and @checks[named] is not none
    and (every earlier in 0..named { printed(@checks[earlier]) != printed(@checks[named]) })
    and any top in @checks {
      top is some(highest) and printed(top) == printed(@checks[named]) and every check in @checks {
        if check is some(other) { not (other.score.abs() > highest.score.abs()) }
      }
    }
}

// Returns the measurement with the highest score. A blunder spreads to its neighbors' residuals,
// but its own usually scores highest. Of scores that print alike, it's the earliest.
pub fn Scores.worst(self) -> Size? {
  claim (result is none) == every check in @checks { check is none }
  claim if result is some(named) { @is_worst(named) }

  highest = try @checks.filter_map(check => check).max_by(check => check.score.abs())
  @checks.find_where(check => printed(check) == printed(highest))
}

// Returns the scores that the report shows. A faint check would miss all but a gross mistake, so it
// only shows if it has found something.
pub fn Scores.shown(self) -> List<F64?> {
  claim result.size == @checks.size

  // No score is made up or changed, and no outlier is hidden.
  claim every index, score in result {
    match score {
      some(value) => @checks[index] is some(check) and identical(check.score, value)
      none => if @checks[index] is some(check) { check.is_faint and not (check.score.abs() > 3.29) }
    }
  }

  claim if @agreement.verdict() is :failed and @worst() is some(named) { result[named] is not none }

  blamed = if @has_failed() { @worst() } else { none }
  List.filled_by(@checks.size, index => {
    Check { score, is_faint } = try @checks[index]
    if not is_faint or is_outlier(score) or blamed == index { score } else { none }
  })
}
