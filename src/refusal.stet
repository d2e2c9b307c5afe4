// Why a network can't be solved reliably. Points are places in the network's list of them.
import ./geodesic
import ./network { Measurement, Network }

pub type Refusal =
  | no_geodesic(Measurement, geodesic.Failure)
  | weak_points(List<Size>)
  | unsettled(point: Size, rounds: Int)

// Says what's wrong, and then what to do about it.
pub fn Refusal.explain(self, survey: Network) -> List<Text> {
  match self {
    :no_geodesic(measurement, :not_converged) => [
      "the geodesic didn't converge for {survey.describe(measurement)}.",
      "The points are nearly opposite on the globe, either as given or where the fit moved them.",
      "Check their rough positions and their measurements, or link them through a point in between.",
    ]
    :no_geodesic(measurement, :same_place) => [
      "both points are in the same place, for {survey.describe(measurement)}.",
      "Give them rough positions that show which way one lies from the other.",
    ]
    :weak_points(points) => [
      "the measurements are too weak to place {survey.names(points)}.",
      "Lines may meet at too narrow an angle, or the uncertainties may differ too widely.",
      "Measure from another direction, and check the rough positions and the measurements for mistakes.",
    ]
    :unsettled(point, rounds) => [
      "the positions didn't settle in {rounds} rounds, and {survey.names([point])} was moving most.",
      "Check the rough positions, and look for measurements that contradict each other.",
    ]
  }
}
