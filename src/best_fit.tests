// Tries the fit on networks that are hard for it, against the truth and the dense model.
import random
import ./adjustment { Adjustment, adjust }
import ./angle
import ./dense_model { expect_best }
import ./ellipsoid { Position }
import ./equation { toward }
import ./geodesic
import ./hard_networks { Layout, Start, Trial, Weights, surveyed, surveyed_by_sets }
import ./helpers { at, chord, grs80, spread }
import ./network { Network, Point }
import ./second_place
import ./surveys { Site, add_bearing, misfit, shuffled_lines, survey_of }

test "however hard the network, coordinates that are given fit better than any nearby" (seed: u32) {
  (survey, _) = surveyed(Trial {
    site: Site.all[Int(seed) % Site.all.size],
    layout: each(Layout.all),
    weights: each(Weights.all),
    start: each(Start.all),
    seed,
  })

  expect_best(survey, adjust(survey) catch _ { return })
}

test "hard networks of directions are solved, with the model's uncertainties" {
  (layout, weights) = (each(Layout.all), each(Weights.all))
  for seed in 0..8 {
    (survey, truth) = surveyed_by_sets(Trial {
      site: Site.all[seed % Site.all.size],
      layout,
      weights,
      start: :good,
      seed: u32(seed),
    })

    adjusted = adjust(survey)
    expect is_solved(survey, adjusted, truth)
    expect_best(survey, adjusted)
  }
}

// This ends with a bearing 3 arcseconds short of half a turn out, which a nudge takes past that.
test "a hollow can lie right beside the crest where a bearing is reversed" {
  (survey, _) = surveyed(Trial {
    site: :town,
    layout: :straight,
    weights: :uneven,
    start: :wild,
    seed: 625_231_616,
  })

  adjusted = adjust(survey)
  expect adjusted.agreement.verdict() == :failed
  expect_best(survey, adjusted)
}

// The best fit can't be worse than the truth, so one that is has found some other hollow.
fn is_solved(survey: Network, adjusted: Adjustment, truth: [Position]) -> Bool {
  misfit(survey, adjusted.positions) <= misfit(survey, truth)
}

test "a braced network is solved, even from poor rough positions" (site: Site, seed: u32) {
  start = each(Start.good, Start.poor)
  (survey, truth) =
    surveyed(Trial { site, layout: :braced, weights: each(Weights.all), start, seed })
  expect is_solved(survey, adjust(survey), truth)
}

// The fit is local and undamped, so the worse the start, the more often it's refused or misled.
table least_solved_of_100(start: Start, layout: Layout) -> Int {
  :good | _                    => 100
  :poor | :braced or :straight => 100
  :poor | :thin_bearings       => 95
  :poor | :thin_distances      => 70
  :wild | :braced or :straight => 65
  :wild | :thin_distances      => 50
  :wild | :thin_bearings       => 25
}

test "most hard networks are solved, and the rest are refused or fail the chi-square test" {
  (layout, weights, start) = (each(Layout.all), each(Weights.all), each(Start.all))
  var solved = 0
  for seed in 0..100 {
    site = Site.all[seed % Site.all.size]
    (survey, truth) = surveyed(Trial { site, layout, weights, start, seed: u32(seed) })
    adjusted = adjust(survey) catch _ { continue }
    if is_solved(survey, adjusted, truth) {
      solved += 1
    } else if layout.has_bearings {  // With distances alone, a mirror image can pass the test.
      expect adjusted.agreement.verdict() == :failed
    }
  }

  expect solved >= least_solved_of_100(start, layout)
}

// P is a few kilometers beyond B, so that the lines to it from A and B meet at about `degrees`. It
// has one bearing on each, taken from either end, and a rough position that's about 100 m out.
fn intersection(degrees: F64, edit rng: random.Rng) -> Network {
  a = at(140.0 * rng.float() - 70.0, 0.0)
  heading = 360.0 * rng.float()
  b = grs80.moved(a, toward(heading, 1000.0))
  exact = grs80.moved(a, toward(heading + 2.0 * degrees, 2000.0 + 2000.0 * rng.float()))
  truth = [a, b, exact]

  var survey = Network { surface: grs80, points: [], measurements: [] }
  for station in [Size(0), Size(1)] {
    (from, to) = if rng.chance(0.5) { (station, Size(2)) } else { (Size(2), station) }
    add_bearing(edit survey, truth, from, to, 10.0, rng.normal())
  }

  rough = grs80.moved(exact, toward(360.0 * rng.float(), 100.0))
  survey.points = [
    Point { name: "A", position: a, is_fixed: true },
    Point { name: "B", position: b, is_fixed: true },
    Point { name: "P", position: rough, is_fixed: false },
  ]

  survey
}

test "a survey of a few kilometers never puts a point in another district" (seed: u32) {
  var rng = random.new(seed)
  degrees = each(0.003, 0.03, 0.3, 3.0, 20.0)
  for _ in 0..20 {
    survey = intersection(degrees, edit rng)
    adjusted = adjust(survey) catch _ {
      expect degrees < 3.0
      continue
    }

    expect chord(grs80, adjusted.positions[2], survey.points[2].position) < 50_000.0
  }
}

// P's bearings bend it along its line, and the arc round P bends Q the other way.
test "the bends of bearings and of distances add up as the model's do" {
  survey = survey_of(
    "point A 0 -0.00001 fixed; point B 0 0.00001 fixed; point P 0.009 0; point Q 0.0108 0"
      + "; bearing A P 0.0638 30; bearing B P 359.9362 30"
      + "; distance P Q 200 0.01; bearing P Q 0 36000"
  )

  expect_best(survey, adjust(survey))
}

// Q is on a long arc round P, and B sights it along that arc, so B's zero mostly turns by the bend.
test "a zero's deviation allows for the bends, as the model's does" {
  survey = survey_of(
    "point P 0 0 fixed; point Q 0.009 0; point B 0.009043695 0.01 fixed"
      + "; distance P Q 1000 0.002; bearing P Q 0 1000; direction B Q 0 1"
      + each("", "; point R 0 0.01; direction B R 270 1; distance B R 1000 0.01")
  )

  // The bend gives 3.77 arcseconds, the reading 1 and the distance 0.37.
  adjusted = adjust(survey)
  expect adjusted.zeros[0].scatter.deviation(1.0).is_near(3.92, 0.005)
  expect_best(survey, adjusted)
}

// Returns exactly where each point is adjusted to, by name, or none if the network is refused.
fn outcome_of(survey: Network) -> Map<Text, Position>? {
  adjusted = adjust(survey) catch _ { return none }
  Map.of_pairs(
    List.filled_by(survey.points.size, at => (survey.points[at].name, adjusted.positions[at]))
  )
}

// Rounds that wander can magnify a difference in the last bit until it decides whether they settle.
// So nothing less than the very same positions shows that the order can't matter.
test "the order of the lines changes nothing in the fit, not even its rounding" (seed: u32) {
  trial = Trial {
    site: Site.all[Int(seed) % Site.all.size],
    layout: each(Layout.all),
    weights: :uneven,
    start: each(Start.good, Start.wild),
    seed,
  }

  var survey = if each(false, true) { surveyed_by_sets(trial).0 } else { surveyed(trial).0 }

  // The last is read again, a little differently.
  var again = survey.measurements[survey.measurements.size - 1]
  if again.value is :direction(degrees, set) {
    again.value = :direction(angle.turned(degrees, 1e-7), set)
  }

  survey.measurements.push(again)
  expect outcome_of(survey_of(shuffled_lines(survey, seed).join(";"))) == outcome_of(survey)
}

// The looser the bearings, the less each swing about the answer falls short of the one before. Up
// to about 1,835 arcseconds they'd die away in the end.
fn swinging(seconds: F64) -> Network {
  survey_of(
    "point A 52 1 fixed; point B 52 1.0017466852 fixed; point P 52 1.00104"
      + "; bearing P B 90.45 {seconds}; bearing A P 89.31 {seconds}"
      + "; distance A P 71.6451 0.002; distance P B 48.3113 0.002"
  )
}

test "a sound fit isn't refused for closing in slowly" (fraction: u16) {
  survey = swinging(spread(fraction, 1500.0, 1825.0))
  expect_best(survey, adjust(survey))
}

test "a fit whose swings would never die away is refused" (fraction: u16) {
  expect adjust(swinging(spread(fraction, 1850.0, 3000.0))) fails :unsettled(2, 50)
}

// What holds a point that starts in line with A, B and C.
table Ties        | lines: Str {
  distances       | "distance A P; distance P B"
  three_distances | "distance A P; distance B P; distance C P"
  bearings        | "bearing A P; bearing P B"
  intersection    | "direction A B; direction A P; direction B A; direction B P"
  resection       | "direction P A; direction P B; direction P C"
  with_side_shot  | "distance A P; distance B P; distance P Q; bearing P Q"
  two_points      | "distance A P; distance B P; bearing A Q; bearing B Q"
  two_sighted     | "bearing A P; bearing B P; bearing A Q; bearing B Q; bearing P Q"
}

// The rough positions are rounded so that they lie along a meridian, a parallel or a diagonal. Only
// the first is a geodesic, but the others are within a hair of one.
test "a sound network is solved from rough positions that are in line" (seed: u32) {
  var rng = random.new(seed)
  (ties, (north, east)) = (each(Ties.all), each((1.0, 0.0), (0.0, 1.0), (1.0, -3.0)))
  (latitude, unit) = (F64(rng.below(141) - 70), F64(0.1).powi(2 + rng.below(3)))
  var lines = List<Text>(), truth = Map<Text, Position>()
  for (name, step) in [("C", -2.0), ("A", 0.0), ("B", 3.0), ("P", 1.0), ("Q", 2.0)] {
    if name == "Q" and not ties.lines.contains("Q") { continue }
    rough = at(latitude + north * unit * step, 1.0 + east * unit * step)
    lines.push(
      "point {name} {rough.latitude} {rough.longitude} {if name < "P" { "fixed" } else { "" }}"
    )
    truth[name] = rough
    if name < "P" { continue }

    leg = geodesic.between(grs80, truth["A"], truth["B"])
    turn = (if rng.chance(0.5) { 60.0 } else { 240.0 }) + 60.0 * rng.float()
    truth[name] =
      grs80.moved(rough, toward(leg.start_bearing + turn, leg.length * (0.02 + 0.15 * rng.float())))
  }

  for tie in ties.lines.split(';') {
    [kind, from, to] = tie.words().list()[..] else panic("it has three words")
    line = geodesic.between(grs80, truth[from], truth[to])
    lines.push(
      if kind == "distance" { "{tie} {line.length} 0.003" } else { "{tie} {line.start_bearing} 3" }
    )
  }

  // Distances fit as well on the other side, so it's the fit that's checked, and not the place.
  survey = survey_of(lines.join(";"))
  adjusted = adjust(survey)
  var positions = copy adjusted.positions

  // Three stations that are a hair off one geodesic make one side fit worse. As anywhere, the rough
  // position chooses the side, and the other is given as a second place.
  if ties is :three_distances
      and east != 0.0
      and second_place.find_all(survey, adjusted).first() is some(other) {
    if other.added < 0.0 { positions[other.point] = other.position }
  }

  expect misfit(survey, positions) < 1e-3
}
