// Finds points that can move although the network as a whole is held, as a flap does on a hinge,
// and the measurements that it couldn't do without.
//
// It asks whether the same measurements would hold the points if they lay at random in a plane. If
// they wouldn't, no flat layout is held, and a real one is only held faintly by the Earth's
// curvature. The arithmetic is exact, so no tolerance is needed, and the chance that the random
// layout misleads is about the number of points in 2^59. The seed is fixed, so that every run
// agrees.
import random
import ./network { Network, Value }
import ./scalar { Scalar, Residue }
import ./sparse { Factors, Matrix }
import ./unknowns { Unknowns }

pub data Rigidity {
  movable: List<Size>,  // The points that can move.

  // For each measurement, whether the others would leave more free to move without it.
  is_needed: List<Bool>,
}

pub fn assess(survey: Network, unknowns: Unknowns) -> Rigidity {
  var rng = random.new(1)
  places = random_layout(survey, edit rng)
  flat = in_plane(survey, unknowns, places, none, edit rng)

  // North is the same way everywhere in that plane, which hides what bearings have to do with a
  // fixed pole. One to the pole says nothing, and nor does one between two points whose distances
  // from it and each other are known. So the network also has to hold with north toward the pole.
  pole =
    survey.points.find_where(point => point.is_fixed and point.position.is_pole()) else return flat
  polar = in_plane(survey, unknowns, places, places[pole], edit rng)
  Rigidity {
    movable: Set.of(flat.movable + polar.movable).keys().sorted(),
    is_needed: List.filled_by(
      survey.measurements.size,
      index => flat.is_needed[index] or polar.is_needed[index],
    ),
  }
}

fn in_plane(
  survey: Network,
  unknowns: Unknowns,
  places: [Place],
  pole: Place?,
  edit rng: random.Rng,
) -> Rigidity {
  zero = Residue.zero()
  var matrix = Matrix<Residue>.zeros(unknowns.pattern), rows = List<Row>()
  for measurement in survey.measurements {
    (from, to) = slopes(measurement.value, places[measurement.from], places[measurement.to], pole)
    weight = Residue.drawn(edit rng)
    var row = unknowns.row(measurement, from.times(weight).parts(), to.times(weight).parts())

    // A direction's common factor is its length squared, and its zero turns it the other way.
    if measurement.value.set() is some(set) {
      row.push((unknowns.of_set(set), zero.minus(to.square()).times(weight)))
    }

    matrix.add_square(row)
    rows.push(row)
  }

  // A random mix of all the unresisted motions moves every point that any of them moves.
  factors = matrix.factor((_, pivot) => pivot == zero)
  motion = factors.null_vector(List.filled_by(factors.lost.size, _ => Residue.drawn(edit rng)))
  var moving = List<Size>()
  for unknown, amount in motion {
    if amount != zero { moving.push(unknown) }
  }

  // A measurement is needed if some motion changes it alone, and then any error in it fits exactly.
  is_needed = random_residuals(unknowns, rows, factors, edit rng).map(residual => residual == zero)
  Rigidity { movable: unknowns.points_of(moving), is_needed }
}

// How much a measurement changes with each unknown.
type Row = List<(Size, Residue)>

// Gives every measurement a random error, and returns what a least squares fit leaves of each.
fn random_residuals(
  unknowns: Unknowns,
  rows: [Row],
  factors: Factors<Residue>,
  edit rng: random.Rng,
) -> List<Residue> {
  var errors = List.filled_by(rows.size, _ => Residue.drawn(edit rng))
  var right_side = List.filled(unknowns.count(), Residue.zero())
  for index, row in rows {
    for (unknown, slope) in row {
      right_side[unknown] = right_side[unknown].plus(slope.times(errors[index]))
    }
  }

  shifts = factors.solve(right_side)
  for index, edit error in errors {
    for (unknown, slope) in rows[index] { error = error.minus(slope.times(shifts[unknown])) }
  }

  errors
}

// Returns the moves of its two ends that a measurement resists, apart from a common factor.
fn slopes(value: Value, from: Place, to: Place, pole: Place?) -> (Place, Place) {
  (ahead, back) = (to.minus(from), from.minus(to))

  // A distance resists a move along its line, and a direction or a bearing resists one across it.
  if value is :distance(_) { return (back, ahead) }
  if value is :direction(_, _) { return (back.across(), ahead.across()) }
  north = (pole else return (back.across(), ahead.across())).minus(from)

  // The bearing is then the angle between two lines. Each turns by a move across it over its length
  // squared, and both squares are multiplied out.
  (
    north.across().times(ahead.square()).minus(ahead.across().times(north.square())),
    ahead.across().times(north.square()),
  )
}

// A place in the plane, or the way from one to another.
data Place { north: Residue, east: Residue }

fn Place.minus(self, other: Place) -> Place {
  Place { north: @north.minus(other.north), east: @east.minus(other.east) }
}

fn Place.times(self, factor: Residue) -> Place {
  Place { north: @north.times(factor), east: @east.times(factor) }
}

fn Place.across(self) -> Place { Place { north: Residue.zero().minus(@east), east: @north } }
fn Place.square(self) -> Residue { @north.times(@north).plus(@east.times(@east)) }
fn Place.parts(self) -> (Residue, Residue) { (@north, @east) }

// Fixed points that share a position share a place, since together they hold no more than one does.
// So do the two ends of an axis that the surface can turn about.
fn random_layout(survey: Network, edit rng: random.Rng) -> List<Place> {
  var fixed_places = Map<(Int, Int), Place>(), places = List<Place>()
  for point in survey.points {
    place = Place { north: Residue.drawn(edit rng), east: Residue.drawn(edit rng) }
    var spot = point.position.spot()
    if point.position.is_pole() or survey.surface.flattening == 0.0 {
      spot = max(spot, point.position.opposite().spot())
    }

    places.push(if point.is_fixed { fixed_places.get_or_insert(spot, place) } else { place })
  }

  places
}
