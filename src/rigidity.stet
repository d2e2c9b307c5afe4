// Finds points that can move although the network as a whole is held, as a flap does on a hinge.
//
// It asks whether the same measurements would hold the points if they lay at random in a plane. If
// they wouldn't, no flat layout is held, and a real one is only held faintly by the Earth's
// curvature. The arithmetic is exact, so no tolerance is needed, and the chance that the random
// layout misleads is about the number of points in 2^59. The seed is fixed, so that every run
// agrees.
import random
import ./network { Network }
import ./scalar { Scalar, Residue }
import ./sparse { Matrix }
import ./unknowns { Unknowns }

pub fn movable_points(survey: Network, unknowns: Unknowns) -> List<Size> {
  var rng = random.new(1)
  places = random_layout(survey, edit rng)
  zero = Residue.zero()

  var matrix = Matrix<Residue>.zeros(unknowns.pattern)
  for measurement in survey.measurements {
    weight = Residue.drawn(edit rng)
    north = places[measurement.to].north.minus(places[measurement.from].north).times(weight)
    east = places[measurement.to].east.minus(places[measurement.from].east).times(weight)

    // A distance resists a move along its line, and a bearing resists one across it.
    slope = match measurement.value {
      :distance(_) => (north, east)
      :bearing(_) => (zero.minus(east), north)
    }

    matrix.add_square(unknowns.row(measurement, (zero.minus(slope.0), zero.minus(slope.1)), slope))
  }

  // A random mix of all the unresisted motions moves every point that any of them moves.
  factors = matrix.factor((_, pivot) => pivot == zero)
  motion = factors.null_vector(List.filled_by(factors.lost.size, _ => Residue.drawn(edit rng)))
  var moving = List<Size>()
  for unknown, amount in motion {
    if amount != zero { moving.push(unknown) }
  }

  unknowns.points_of(moving)
}

data Place { north: Residue, east: Residue }

// Fixed points that share a position share a place, since together they hold no more than one does.
fn random_layout(survey: Network, edit rng: random.Rng) -> List<Place> {
  var fixed_places = Map<(Int, Int), Place>(), places = List<Place>()
  for point in survey.points {
    place = Place { north: Residue.drawn(edit rng), east: Residue.drawn(edit rng) }
    places.push(
      if point.is_fixed { fixed_places.get_or_insert(point.position.spot(), place) } else { place }
    )
  }

  places
}
