// Why a network can't be solved reliably. Points are places in the network's list of them.
import ./datum
import ./geodesic
import ./network { Measurement, Network }

pub type Refusal =
  | loose_groups(List<datum.Group>)
  | movable_points(List<Size>)
  | no_geodesic(Measurement, geodesic.Failure)
  | weak_points(List<Size>)
  | stray_points(List<Size>)
  | vague_line(Measurement, sigma: F64, length: F64)
  | lost_in_rounding(Measurement)
  | unsettled(point: Size, rounds: Int)

const datum_defect: Text =
  "the network has a datum defect, so many sets of coordinates fit equally well."

const about_sets: Text = "A set of directions with just one target holds nothing, and a sight between fixed points only orients its own set."

// Says what's wrong, and then what to do about it.
pub fn Refusal.explain(self, survey: Network) -> List<Text> {
  claim if self is :no_geodesic(pair, :not_converged) {
    result.first() == "the geodesic didn't converge for {survey.describe(pair)}."
  }

  claim if self is :no_geodesic(pair, :same_place) {
    result.first() == "both points are in the same place, for {survey.describe(pair)}."
  }

  match self {
    :loose_groups(groups) => {
      var lines = [datum_defect] + groups.flat_map(group => group.explain(survey))
      if groups.any(group => group.has_direction) { lines.push(about_sets) }
      lines
    }
    :movable_points(points) if not survey.sets.is_empty() => [
      datum_defect,
      "{survey.names(points)} can slide or turn against the rest, or change scale, for lack of independent measurements.",
      "Add distances or bearings from other points, or more targets to a set.",
      about_sets,
    ]
    :movable_points(points) => [
      datum_defect,
      "{survey.names(points)} can slide or turn against the rest, for lack of independent measurements.",
      "Add distances or bearings from other points. Repeating or reversing a measurement doesn't help.",
    ]
    :no_geodesic(measurement, :not_converged) => [
      "the geodesic didn't converge for {survey.describe(measurement)}.",
      "The points are nearly opposite on the globe, or far apart on a very flat one, either as given or where the fit moved them.",
      "Check their rough positions and their measurements, or link them through a point in between.",
    ]
    :no_geodesic(measurement, :same_place) => [
      "both points are in the same place, for {survey.describe(measurement)}.",
      "Give them rough positions that show which way one lies from the other.",
    ]
    :weak_points(points) => [
      "the measurements are too weak to place {survey.names(points)}.",
      "Lines may meet at too narrow an angle, or the uncertainties may differ too widely.",
      "Measure from another direction, and check the rough positions and the measurements for mistakes.",
    ]
    :stray_points(points) => [
      "the fit carried {survey.names(points)} far from the rough positions, so it may have found a false answer.",
      "Bearings that meet at a narrow angle can meet again far round the globe.",
      "Check the rough positions, and add a distance, or a bearing from another direction.",
    ]
    :vague_line(measurement, sigma, length) => [
      "the points are too uncertain for the fit to be trusted, at {survey.describe(measurement)}.",
      "They're {length.to_fixed(3)} m apart, give or take {sigma.to_fixed(3)} m in some direction.",
      "Measure them more precisely, or from another direction.",
    ]
    :lost_in_rounding(measurement) => [
      "the network is too weak to tell a mistake from rounding, at {survey.describe(measurement)}.",
      "Its uncertainty is about as small as the rounding of the positions. State a larger one.",
    ]
    :unsettled(point, rounds) => [
      "the positions didn't settle in {rounds} rounds, and {survey.names([point])} was moving most.",
      "Check the rough positions, and look for measurements that contradict each other.",
      "If those are sound, its lines may meet at too narrow an angle. Measure from another direction.",
    ]
  }
}
