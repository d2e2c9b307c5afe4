// Rough positions that are in line, or that the fit is slow to settle from.
import server/scenarios
import ../main { adjust_lines, refusal_of, with_tool }

const in_line = "point A 52 1 fixed; point B 52.002 1 fixed; point P 52.001 1"

test "a rough position that's in line with two distances goes to one side, and is told of the other"
    with scenarios {
  with_tool(() => {
    lines = "{in_line}; distance A P 115 0.003; distance B P 115 0.003"
    outcome = adjust_lines(lines)
    expect outcome.exit_code == 0 and outcome.stderr.contains("a second place for P.")
    expect outcome.stdout.contains("P      52.000999999  1.000423165")
    expect outcome.stdout.contains("P      52.000999999  0.999576835")
    expect adjust_lines(lines) == outcome
  })
}

test "a rough position that's in line with two bearings goes to where they cross" with scenarios {
  with_tool(() => {
    outcome = adjust_lines("{in_line}; bearing A P 14 3; bearing B P 166 3")
    expect outcome.exit_code == 0 and outcome.stdout.contains("P      52.000999999  1.000403953")
  })
}

test "a point that really is in line with its bearings is refused" with scenarios {
  with_tool(() => {
    expect refusal_of("{in_line}; bearing A P 0 3; bearing B P 180 3")
      == "the measurements are too weak to place P."
  })
}

// The rounds swing about the answer, and take about 50 to close in on it.
test "a slow fit is adjusted in every order of its measurements" with scenarios {
  var lines: List<Text> = ["bearing P B 90.45 1650"]
  lines.insert(each(0..2), "bearing A P 89.31 1650")
  lines.insert(each(0..3), "distance A P 71.6451 0.002")
  lines.insert(each(0..4), "distance P B 48.3113 0.002")
  points = "point A 52 1 fixed; point B 52 1.0017466852 fixed; point P 52 1.00104"
  with_tool(() => {
    outcome = adjust_lines("{points}; {lines.join(";")}")
    expect outcome.exit_code == 0 and outcome.stdout.contains("52.000001941  1.001043222")
  })
}
