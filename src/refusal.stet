// Why a network can't be solved reliably. Points are places in the network's list of them.
import ./geodesic
import ./network { Measurement }

pub type Refusal =
  | no_geodesic(Measurement, geodesic.Failure)
  | weak_points(List<Size>)
  | unsettled(point: Size, rounds: Int)
