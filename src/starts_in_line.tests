// Rough positions that are in line with their targets, which the first round has to move off.
import random
import ./adjustment { adjust }
import ./ellipsoid { Position }
import ./equation { toward }
import ./geodesic
import ./helpers { at, grs80 }
import ./second_place
import ./surveys { misfit, survey_of }

// What holds a point that starts in line with A, B and C.
table Ties        | lines: Str {
  distances       | "distance A P; distance P B"
  three_distances | "distance A P; distance B P; distance C P"
  bearings        | "bearing A P; bearing P B"
  intersection    | "direction A B; direction A P; direction B A; direction B P"
  resection       | "direction P A; direction P B; direction P C"
  with_side_shot  | "distance A P; distance B P; distance P Q; bearing P Q"
  two_points      | "distance A P; distance B P; bearing A Q; bearing B Q"
  two_sighted     | "bearing A P; bearing B P; bearing A Q; bearing B Q; bearing P Q"
}

// The rough positions are rounded so that they lie along a meridian, a parallel or a diagonal. Only
// the first is a geodesic, but the others are within a hair of one.
test "a sound network is solved from rough positions that are in line" (seed: u32) {
  var rng = random.new(seed)
  (ties, (north, east)) = (each(Ties.all), each((1.0, 0.0), (0.0, 1.0), (1.0, -3.0)))
  (latitude, unit) = (F64(rng.below(141) - 70), F64(0.1).powi(2 + rng.below(3)))
  var lines = List<Text>(), truth = Map<Text, Position>()
  for (name, step) in [("C", -2.0), ("A", 0.0), ("B", 3.0), ("P", 1.0), ("Q", 2.0)] {
    if name == "Q" and not ties.lines.contains("Q") { continue }
    rough = at(latitude + north * unit * step, 1.0 + east * unit * step)
    lines.push(
      "point {name} {rough.latitude} {rough.longitude} {if name < "P" { "fixed" } else { "" }}"
    )
    truth[name] = rough
    if name < "P" { continue }

    leg = geodesic.between(grs80, truth["A"], truth["B"])
    turn = (if rng.chance(0.5) { 60.0 } else { 240.0 }) + 60.0 * rng.float()
    truth[name] =
      grs80.moved(rough, toward(leg.start_bearing + turn, leg.length * (0.02 + 0.15 * rng.float())))
  }

  for tie in ties.lines.split(';') {
    [kind, from, to] = tie.words().list()[..] else panic("it has three words")
    line = geodesic.between(grs80, truth[from], truth[to])
    lines.push(
      if kind == "distance" { "{tie} {line.length} 0.003" } else { "{tie} {line.start_bearing} 3" }
    )
  }

  // Distances fit as well on the other side, so it's the fit that's checked, and not the place.
  survey = survey_of(lines.join(";"))
  adjusted = adjust(survey)
  var positions = copy adjusted.positions

  // Three stations that are a hair off one geodesic make one side fit worse. As anywhere, the rough
  // position chooses the side, and the other is given as a second place.
  if ties is :three_distances
      and east != 0.0
      and second_place.find_all(survey, adjusted).first() is some(other) {
    if other.added < 0.0 { positions[other.point] = other.position }
  }

  expect misfit(survey, positions) < 1e-3
}
