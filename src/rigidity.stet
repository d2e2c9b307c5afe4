// Finds points that can move although the network as a whole is held, as a flap does on a hinge.
//
// It asks whether the same measurements would hold the points if they lay at random in a plane. If
// they wouldn't, no flat layout is held, and a real one is only held faintly by the Earth's
// curvature. The arithmetic is exact, so no tolerance is needed, and the chance that the random
// layout misleads is about the number of points in 2^59. The seed is fixed, so that every run
// agrees.
import random
import ./network { Network, Value }
import ./scalar { Scalar, Residue }
import ./sparse { Matrix }
import ./unknowns { Unknowns }

pub fn movable_points(survey: Network, unknowns: Unknowns) -> List<Size> {
  var rng = random.new(1)
  places = random_layout(survey, edit rng)
  var moving = moving_unknowns(survey, unknowns, places, none, edit rng)

  // North is the same way everywhere in that plane, which hides what bearings have to do with a
  // fixed pole. One to the pole says nothing, and nor does one between two points whose distances
  // from it and each other are known. So the network also has to hold with north toward the pole.
  if survey.points.find_where(point => point.is_fixed and point.position.is_pole()) is some(pole) {
    moving.append(moving_unknowns(survey, unknowns, places, places[pole], edit rng))
  }

  unknowns.points_of(moving)
}

fn moving_unknowns(
  survey: Network,
  unknowns: Unknowns,
  places: [Place],
  pole: Place?,
  edit rng: random.Rng,
) -> List<Size> {
  zero = Residue.zero()
  var matrix = Matrix<Residue>.zeros(unknowns.pattern)
  for measurement in survey.measurements {
    (from, to) = slopes(measurement.value, places[measurement.from], places[measurement.to], pole)
    weight = Residue.drawn(edit rng)
    var row = unknowns.row(measurement, from.times(weight).parts(), to.times(weight).parts())

    // A direction's common factor is its length squared, and its zero turns it the other way.
    if measurement.value.set() is some(set) {
      row.push((unknowns.of_set(set), zero.minus(to.square()).times(weight)))
    }

    matrix.add_square(row)
  }

  // A random mix of all the unresisted motions moves every point that any of them moves.
  factors = matrix.factor((_, pivot) => pivot == zero)
  motion = factors.null_vector(List.filled_by(factors.lost.size, _ => Residue.drawn(edit rng)))
  var moving = List<Size>()
  for unknown, amount in motion {
    if amount != zero { moving.push(unknown) }
  }

  moving
}

// Returns the moves of its two ends that a measurement resists, apart from a common factor.
fn slopes(value: Value, from: Place, to: Place, pole: Place?) -> (Place, Place) {
  (ahead, back) = (to.minus(from), from.minus(to))

  // A distance resists a move along its line, and a direction or a bearing resists one across it.
  if value is :distance(_) { return (back, ahead) }
  if value is :direction(_, _) { return (back.across(), ahead.across()) }
  north = (pole else return (back.across(), ahead.across())).minus(from)

  // The bearing is then the angle between two lines. Each turns by a move across it over its length
  // squared, and both squares are multiplied out.
  (
    north.across().times(ahead.square()).minus(ahead.across().times(north.square())),
    ahead.across().times(north.square()),
  )
}

// A place in the plane, or the way from one to another.
data Place { north: Residue, east: Residue }

fn Place.minus(self, other: Place) -> Place {
  Place { north: @north.minus(other.north), east: @east.minus(other.east) }
}

fn Place.times(self, factor: Residue) -> Place {
  Place { north: @north.times(factor), east: @east.times(factor) }
}

fn Place.across(self) -> Place { Place { north: Residue.zero().minus(@east), east: @north } }
fn Place.square(self) -> Residue { @north.times(@north).plus(@east.times(@east)) }
fn Place.parts(self) -> (Residue, Residue) { (@north, @east) }

// Fixed points that share a position share a place, since together they hold no more than one does.
// So do the two ends of an axis that the surface can turn about.
fn random_layout(survey: Network, edit rng: random.Rng) -> List<Place> {
  var fixed_places = Map<(Int, Int), Place>(), places = List<Place>()
  for point in survey.points {
    place = Place { north: Residue.drawn(edit rng), east: Residue.drawn(edit rng) }
    var spot = point.position.spot()
    if point.position.is_pole() or survey.surface.flattening == 0.0 {
      spot = max(spot, point.position.opposite().spot())
    }

    places.push(if point.is_fixed { fixed_places.get_or_insert(spot, place) } else { place })
  }

  places
}
