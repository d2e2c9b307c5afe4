// Tries the fit on networks that are hard for it, against the truth and the dense model.
import random
import ./adjustment { Adjustment, adjust }
import ./dense_model { expect_best }
import ./ellipsoid { Position }
import ./equation { toward }
import ./hard_networks { Layout, Start, Trial, Weights, surveyed, surveyed_by_sets }
import ./helpers { at, chord, grs80 }
import ./network { Network, Point }
import ./surveys { Site, add_bearing, misfit, survey_of }

test "however hard the network, coordinates that are given fit better than any nearby" (seed: u32) {
  (survey, _) = surveyed(Trial {
    site: Site.all[Int(seed) % Site.all.size],
    layout: each(Layout.all),
    weights: each(Weights.all),
    start: each(Start.all),
    seed,
  })

  expect_best(survey, adjust(survey) catch _ { return })
}

test "hard networks of directions are solved, with the model's uncertainties" {
  (layout, weights) = (each(Layout.all), each(Weights.all))
  for seed in 0..8 {
    (survey, truth) = surveyed_by_sets(Trial {
      site: Site.all[seed % Site.all.size],
      layout,
      weights,
      start: :good,
      seed: u32(seed),
    })

    adjusted = adjust(survey)
    expect is_solved(survey, adjusted, truth)
    expect_best(survey, adjusted)
  }
}

// This ends with a bearing 3 arcseconds short of half a turn out, which a nudge takes past that.
test "a hollow can lie right beside the crest where a bearing is reversed" {
  (survey, _) = surveyed(Trial {
    site: :town,
    layout: :straight,
    weights: :uneven,
    start: :wild,
    seed: 625_231_616,
  })

  adjusted = adjust(survey)
  expect adjusted.agreement.verdict() == :failed
  expect_best(survey, adjusted)
}

// The best fit can't be worse than the truth, so one that is has found some other hollow.
fn is_solved(survey: Network, adjusted: Adjustment, truth: [Position]) -> Bool {
  misfit(survey, adjusted.positions) <= misfit(survey, truth)
}

test "a braced network is solved, even from poor rough positions" (site: Site, seed: u32) {
  start = each(Start.good, Start.poor)
  (survey, truth) =
    surveyed(Trial { site, layout: :braced, weights: each(Weights.all), start, seed })
  expect is_solved(survey, adjust(survey), truth)
}

// The fit is local and undamped, so the worse the start, the more often it's refused or misled.
table least_solved_of_100(start: Start, layout: Layout) -> Int {
  :good | _                    => 100
  :poor | :braced or :straight => 100
  :poor | :thin_bearings       => 95
  :poor | :thin_distances      => 70
  :wild | :braced or :straight => 65
  :wild | :thin_distances      => 50
  :wild | :thin_bearings       => 25
}

test "most hard networks are solved, and the rest are refused or fail the chi-square test" {
  (layout, weights, start) = (each(Layout.all), each(Weights.all), each(Start.all))
  var solved = 0
  for seed in 0..100 {
    site = Site.all[seed % Site.all.size]
    (survey, truth) = surveyed(Trial { site, layout, weights, start, seed: u32(seed) })
    adjusted = adjust(survey) catch _ { continue }
    if is_solved(survey, adjusted, truth) {
      solved += 1
    } else if layout.has_bearings {  // With distances alone, a mirror image can pass the test.
      expect adjusted.agreement.verdict() == :failed
    }
  }

  expect solved >= least_solved_of_100(start, layout)
}

// P is a few kilometers beyond B, so that the lines to it from A and B meet at about `degrees`. It
// has one bearing on each, taken from either end, and a rough position that's about 100 m out.
fn intersection(degrees: F64, edit rng: random.Rng) -> Network {
  a = at(140.0 * rng.float() - 70.0, 0.0)
  heading = 360.0 * rng.float()
  b = grs80.moved(a, toward(heading, 1000.0))
  exact = grs80.moved(a, toward(heading + 2.0 * degrees, 2000.0 + 2000.0 * rng.float()))
  truth = [a, b, exact]

  var survey = Network { surface: grs80, points: [], measurements: [] }
  for station in [Size(0), Size(1)] {
    (from, to) = if rng.chance(0.5) { (station, Size(2)) } else { (Size(2), station) }
    add_bearing(edit survey, truth, from, to, 10.0, rng.normal())
  }

  rough = grs80.moved(exact, toward(360.0 * rng.float(), 100.0))
  survey.points = [
    Point { name: "A", position: a, is_fixed: true },
    Point { name: "B", position: b, is_fixed: true },
    Point { name: "P", position: rough, is_fixed: false },
  ]

  survey
}

test "a survey of a few kilometers never puts a point in another district" (seed: u32) {
  var rng = random.new(seed)
  degrees = each(0.003, 0.03, 0.3, 3.0, 20.0)
  for _ in 0..20 {
    survey = intersection(degrees, edit rng)
    adjusted = adjust(survey) catch _ {
      expect degrees < 3.0
      continue
    }

    expect chord(grs80, adjusted.positions[2], survey.points[2].position) < 50_000.0
  }
}

// P's bearings bend it along its line, and the arc round P bends Q the other way.
test "the bends of bearings and of distances add up as the model's do" {
  survey = survey_of(
    "point A 0 -0.00001 fixed; point B 0 0.00001 fixed; point P 0.009 0; point Q 0.0108 0"
      + "; bearing A P 0.0638 30; bearing B P 359.9362 30"
      + "; distance P Q 200 0.01; bearing P Q 0 36000"
  )

  expect_best(survey, adjust(survey))
}

// Q is on a long arc round P, and B sights it along that arc, so B's zero mostly turns by the bend.
test "a zero's deviation allows for the bends, as the model's does" {
  survey = survey_of(
    "point P 0 0 fixed; point Q 0.009 0; point B 0.009043695 0.01 fixed"
      + "; distance P Q 1000 0.002; bearing P Q 0 1000; direction B Q 0 1"
      + each("", "; point R 0 0.01; direction B R 270 1; distance B R 1000 0.01")
  )

  // The bend gives 3.77 arcseconds, the reading 1 and the distance 0.37.
  adjusted = adjust(survey)
  expect adjusted.zeros[0].scatter.deviation(1.0).is_near(3.92, 0.005)
  expect_best(survey, adjusted)
}
