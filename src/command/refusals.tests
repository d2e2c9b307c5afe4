// Networks that are refused, and what's said about them.
import server/scenarios { CommandResult }
import ../main { adjust_lines, expect_run, refusal_of, with_tool }

test "a datum defect is refused and explained, even where the Earth's curvature would hide it"
    with scenarios {
  points = "point A 10 0 fixed; point B 50 40; point C -20 60"
  stderr = """
    adjust: refused: the network has a datum defect, so many sets of coordinates fit equally well.
      B and C can turn about A. Add a bearing, or measurements to two fixed points.

    """

  with_tool(() => {
    expect adjust_lines(
      "{points}; distance A B 5760000 1; distance B C 8000000 1; distance C A 7370000 1"
    ) == CommandResult { exit_code: 1, stderr }
  })
}

test "a chain of distances between two fixed points is refused, since it can sway" with scenarios {
  input = """
    ellipsoid 6378137 1/298.257223563
    point A 52 1 fixed
    point B 52 1.01 fixed
    point P 52.003 1.003
    point Q 52.003 1.008
    distance A P 392.2 0.003
    distance P Q 343.4 0.003
    distance Q B 360.9 0.003
    """

  stderr = """
    adjust: refused: the network has a datum defect, so many sets of coordinates fit equally well.
      P and Q can slide or turn against the rest, for lack of independent measurements.
      Add distances or bearings from other points. Repeating or reversing a measurement doesn't help.

    """

  expect_run(input, CommandResult { exit_code: 1, stderr })
}

test "a point that only has a bearing there and back can slide" with scenarios {
  held = "point A 60 0 fixed; point B 60 1; distance A B 55800 0.01; bearing A B 89.5 1"
  with_tool(() => {
    outcome = adjust_lines("{held}; point C 60 3; bearing B C 89.134 1; bearing C B 270.866 1")
    expect outcome.exit_code == 1 and outcome.stdout == ""
    expect outcome.stderr.contains("datum defect")
      and outcome.stderr.contains("\n  C can slide or turn")
  })
}

test "a bearing to a pole doesn't stop a point from turning" with scenarios {
  points = "point N 90 0 fixed; point A 89 0 fixed; point P 89 10"
  with_tool(() => {
    expect refusal_of("{points}; distance A P 19000 0.01; bearing P N 0 1")
      == "the network has a datum defect, so many sets of coordinates fit equally well."
  })
}

test "a geodesic that fails names its pair, and nothing is published" with scenarios {
  near = "point A 0 0 fixed; point B 0 0.01; distance A B 1113 0.01; bearing A B 90 1"
  with_tool(() => {
    expect refusal_of("{near}; point Far 0.5 179.7 fixed; distance Far A 19944127 1")
      == "the geodesic didn't converge for the distance from Far to A (line 6)."
    expect refusal_of("{near}; point C 0 0.01; distance B C 1 0.01; bearing B C 0 60")
      == "both points are in the same place, for the distance from B to C (line 6)."
  })
}

test "fixed points that are nearly opposite on the Earth are refused by name" with scenarios {
  input = """
    ellipsoid 6378137 1/298.257223563
    point Quito -0.2 -78.5 fixed
    point Riau 0.4 101.3 fixed
    distance Quito Riau 19975000 1
    """

  stderr = """
    adjust: refused: the geodesic didn't converge for the distance from Quito to Riau (line 4).
      The points are nearly opposite on the globe, or far apart on a very flat one, either as given or where the fit moved them.
      Check their rough positions and their measurements, or link them through a point in between.

    """

  expect_run(input, CommandResult { exit_code: 1, stderr })
}

test "points that are far apart on a very flat ellipsoid aren't just called opposite"
    with scenarios {
  input = "ellipsoid 6378137 1/2\npoint A 0 0 fixed\npoint B 0 100 fixed\ndistance A B 11000000 1"
  stderr = """
    adjust: refused: the geodesic didn't converge for the distance from A to B (line 4).
      The points are nearly opposite on the globe, or far apart on a very flat one, either as given or where the fit moved them.
      Check their rough positions and their measurements, or link them through a point in between.

    """

  expect_run(input, CommandResult { exit_code: 1, stderr })
}

test "a failed geodesic's pair is named wherever its line is, even if it fails in a later round"
    with scenarios {
  var lines: List<Text> = ["distance A B 1113 0.01", "bearing A B 90 1", "bearing A Far 90 1"]
  place = each(0..3)
  lines.insert(place, "distance Far A 20000000 1")
  points = "point A 0 0 fixed; point B 0 0.01; point Far {each("0.5 179.7", "0 170")}"
  with_tool(() => {
    expect refusal_of("{lines.join(";")}; {points}")
      == "the geodesic didn't converge for the distance from Far to A (line {place + 1})."
  })
}

test "a fit that's weak or doesn't settle is refused" with scenarios {
  ends = "point A 0 0 fixed; point B 0 0.02 fixed; distance A P 1000 0.01; distance B P 1000 0.01"
  with_tool(() => {
    expect refusal_of("{ends}; point P 0 0.01") == "the measurements are too weak to place P."
    expect refusal_of("{ends}; point P 0.003 0.01")
      == "the positions didn't settle in 50 rounds, and P was moving most."
  })
}

test "distances that are too short to meet are refused, and the point is named" with scenarios {
  input = """
    ellipsoid 6378137 1/298.257223563
    point A 52 1 fixed
    point B 52 1.01 fixed
    point P 52.002 1.005
    distance A P 300 0.003
    distance B P 310 0.003
    """

  stderr = """
    adjust: refused: the positions didn't settle in 50 rounds, and P was moving most.
      Check the rough positions, and look for measurements that contradict each other.
      If those are sound, its lines may meet at too narrow an angle. Measure from another direction.

    """

  expect_run(input, CommandResult { exit_code: 1, stderr })
}

// P is on the line, 11 m from its rough position, and each distance is only a millimeter out.
test "a sound network that doesn't settle is told that its geometry may be the cause"
    with scenarios {
  points = "point A 0 0 fixed; point B 0 0.02 fixed; point P 0.0001 0.01"
  with_tool(() => {
    outcome = adjust_lines("{points}; distance A P 1113.194 0.01; distance B P 1113.194 0.01")
    expect outcome.exit_code == 1 and outcome.stderr.contains("didn't settle")
    expect outcome.stderr.ends_with("Measure from another direction.\n")
  })
}

// P is 3 km from A, where its rough position says. Its two bearings also meet 9,000 km away.
test "a point that runs far from its rough position is refused" with scenarios {
  points = "point A 28.6751093 -55.3850533 fixed; point B 28.6735724 -55.3874585 fixed"
    + "; point P 28.6573596 -55.4126087"

  with_tool(() => {
    expect refusal_of("{points}; bearing A P 233.8644275 8; bearing P B 53.8348432 14")
      == "the fit carried P far from the rough positions, so it may have found a false answer."
  })
}

test "a point that's about as uncertain as it is far away is refused" with scenarios {
  with_tool(() => {
    expect refusal_of("point A 0 0 fixed; point B 0 0.0001; distance A B 10 4; bearing A B 90 1")
      == "the points are too uncertain for the fit to be trusted, at the distance from A to B (line 3)."
    expect adjust_lines(
      "point A 0 0 fixed; point B 0 0.0001; distance A B 10 3; bearing A B 90 1"
    ).exit_code == 0
  })
}

test "a line that's too vague is refused with its length and its uncertainty" with scenarios {
  input = """
    ellipsoid 6378137 1/298.257223563
    point A 52 1 fixed
    point P 52.0001 1
    distance A P 12 5
    bearing A P 0 2
    """

  stderr = """
    adjust: refused: the points are too uncertain for the fit to be trusted, at the distance from A to P (line 4).
      They're 12.000 m apart, give or take 5.000 m in some direction.
      Measure them more precisely, or from another direction.

    """

  expect_run(input, CommandResult { exit_code: 1, stderr })
}
