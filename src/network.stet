// A survey network: its points, and what was measured between them.
import ./angle { Bearing }
import ./ellipsoid { Ellipsoid, Position }

// A standard deviation, in meters for a distance and in arcseconds for a bearing. The range keeps
// the weights, which are its inverse square, far from overflowing.
pub type Sigma = F64 where 1e-9 <= it <= 1e9

pub type Value = distance(F64) | bearing(Bearing)

// The position of a point that isn't fixed is only rough.
pub data Point { name: Text, position: Position, is_fixed: Bool }

// `from` and `to` are places in the network's list of points.
pub data Measurement { line_number: Int, from: Size, to: Size, value: Value, sigma: Sigma }
  where from != to

pub data Network { surface: Ellipsoid, points: List<Point>, measurements: List<Measurement> }

pub fn Value.kind(self) -> Str {
  match self {
    :distance(_) => "distance"
    :bearing(_) => "bearing"
  }
}
