// What's checked, which measurements are outliers, and which is named as the worst fit.
import server/scenarios { CommandResult, run_command }
import ../equation { toward }
import ../geodesic
import ../helpers { at, grs80 }
import ../main { adjust_lines, due_north, expect_run, warning_of, with_tool }

test "with nothing to spare, the report says that nothing is checked" with scenarios {
  with_tool(() => {
    outcome =
      adjust_lines("point A 0 0 fixed; point B 0 0.01; distance A B 1000 0.01; bearing A B 90 1")
    expect outcome.exit_code == 0 and outcome.stdout.contains("Chi-square test  not possible")
    expect outcome.stdout.count("unchecked") == 2
  })
}

test "measurements between fixed points are only checked" with scenarios {
  with_tool(() => {
    outcome = adjust_lines("point A 0 0 fixed; point B 0 1 fixed; distance A B 111319.5 0.01")
    expect outcome.exit_code == 0 and outcome.stdout.ends_with("111319.4908   0.0092m   0.92\n")
  })
}

test "a blunder is reported with a warning, larger uncertainties and its own exit code"
    with scenarios {
  with_tool(() => {
    outcome = run_command("", input: "{due_north}\ndistance A B 1000.3 0.01")
    expect outcome.exit_code == 4
    expect outcome.stderr.ends_with("The worst fit is the distance from A to B (line 8).\n")
    expect outcome.stdout.contains("FAILED: chi-square 600.82, unit error 14.15\n")
    expect outcome.stdout.contains("10.000000000  0.0817  0.0970  0.0970  0.0817    90\n")
    expect outcome.stdout.ends_with("0.2000m   24.49  outlier\n")
  })
}

test "an outlier is named even when the network as a whole passes" with scenarios {
  sound = "\ndistance A B 1000 0.01".repeat(100)
  with_tool(() => {
    outcome = run_command("", input: "{due_north}\ndistance B A 999.92 0.01{sound}")
    expect outcome.exit_code == 0
    expect outcome.stdout.contains("  1, and the worst is the distance from B to A (line 8)\n")
  })
}

test "a blunder in a direction is named, and enlarges the zeros' deviations" with scenarios {
  input = """
    ellipsoid 6378137 1/298.257223563
    point A 52.0000000 1.0000000 fixed
    point B 52.0004494 1.0131046 fixed
    point C 52.0098861 1.0072804 fixed
    point P 52.00389 1.00627
    direction A B 62:48:54.1 2
    direction A C 0:26:17.7 2
    direction A P 20:52:51.4 2
    direction B A 0:49:30.4 2
    direction B C 73:08:59.7 2
    direction B P 43:05:32.9 2
    direction P A 219:53:09.3 2
    direction P B 124:04:53.5 2
    direction P C 0:58:44.0 2
    """

  stdout = """
    Ellipsoid        semi-major axis 6378137 m, flattening 1/298.257223563
    Points           3 fixed, 1 adjusted
    Measurements     9, with 4 to spare
    Settled after    3 rounds
    Chi-square test  FAILED: chi-square 44.95, unit error 3.35
    Outliers         3, and the worst is the direction from B to P (line 11)
    Uncertainties    3.35 times those stated, since the test failed

    Coordinates in degrees, with standard deviations and error ellipses in meters
    point      latitude    longitude   north    east   major   minor  axis
    A      52.000000000  1.000000000   fixed
    B      52.000449400  1.013104600   fixed
    C      52.009886100  1.007280400   fixed
    P      52.003880275  1.006261244  0.0146  0.0132  0.0147  0.0131    15

    Sets of directions, with the true bearing of each zero and its standard deviation
    station  set          zero  deviation
    A        -     24:00:00.12      4.16"
    B        -    265:59:56.24      4.20"
    P        -      5:00:01.29      3.94"

    Residuals, measured minus computed, and scores in standard deviations of the residual
    line  kind       from  to      measured      computed  residual  score
    6     direction  A     B    62:48:54.10   62:48:53.01     1.09"   0.69
    7     direction  A     C     0:26:17.70    0:26:19.69    -1.99"  -1.27
    8     direction  A     P    20:52:51.40   20:52:50.50     0.90"   0.67
    9     direction  B     A     0:49:30.40    0:49:34.07    -3.67"  -2.35
    10    direction  B     C    73:08:59.70   73:09:04.66    -4.96"  -3.18
    11    direction  B     P    43:05:32.90   43:05:24.27     8.63"   6.60  outlier
    12    direction  P     A   219:53:09.30  219:53:07.08     2.22"   2.29
    13    direction  P     B   124:04:53.50  124:04:59.80    -6.30"  -6.23  outlier
    14    direction  P     C     0:58:44.00    0:58:39.91     4.09"   4.83  outlier

    """

  stderr = warning_of("the direction from B to P (line 11)")
  expect_run(input, CommandResult { exit_code: 4, stdout, stderr })
}

test "a blunder in a precise measurement is named, though the others check it only faintly"
    with scenarios {
  input = """
    ellipsoid 6378137 1/298.257223563
    point A 52 1 fixed
    point B 52.04 1.09 fixed
    point C 52.08 0.99 fixed
    point P 52.04 1.01
    bearing A P 8:45:51 5
    bearing B P 270:01:54 5
    bearing C P 162:51:46 5
    distance A P 4513.339 0.002
    """

  stdout = """
    Ellipsoid        semi-major axis 6378137 m, flattening 1/298.257223563
    Points           3 fixed, 1 adjusted
    Measurements     4, with 2 to spare
    Settled after    4 rounds
    Chi-square test  FAILED: chi-square 6663.95, unit error 57.72
    Outliers         4, and the worst is the distance from A to P (line 9)
    Uncertainties    57.72 times those stated, since the test failed

    Coordinates in degrees, with standard deviations and error ellipses in meters
    point      latitude    longitude   north    east   major   minor  axis
    A      52.000000000  1.000000000   fixed
    B      52.040000000  1.090000000   fixed
    C      52.080000000  0.990000000   fixed
    P      52.040090880  1.010000334  0.7301  4.6806  4.7357  0.1155    99

    Residuals, measured minus computed, and scores in standard deviations of the residual
    line  kind      from  to      measured      computed  residual   score
    6     bearing   A     P     8:45:51.00    8:44:41.76    69.24"   20.93  outlier
    7     bearing   B     P   270:01:54.00  270:08:13.50  -379.50"  -76.24  outlier
    8     bearing   C     P   162:51:46.00  162:49:32.82   133.18"   35.25  outlier
    9     distance  A     P      4513.3390     4513.3363   0.0027m   81.63  outlier

    """

  stderr = warning_of("the distance from A to P (line 9)")
  expect_run(input, CommandResult { exit_code: 4, stdout, stderr })
}

test "a sound measurement that's only faintly checked stays unchecked" with scenarios {
  input = """
    ellipsoid 6378137 1/298.257223563
    point A 52 1 fixed
    point B 52.04 1.09 fixed
    point C 52.08 0.99 fixed
    point P 52.04004 1.01005
    bearing A P 8:45:51 5
    bearing B P 270:01:54 5
    bearing C P 162:51:50.1 5
    distance A P 4503.339 0.002
    """

  stdout = """
    Ellipsoid        semi-major axis 6378137 m, flattening 1/298.257223563
    Points           3 fixed, 1 adjusted
    Measurements     4, with 2 to spare
    Settled after    3 rounds
    Chi-square test  passed: chi-square 0.37, unit error 0.43
    Outliers         none
    Uncertainties    from those stated for the measurements

    Coordinates in degrees, with standard deviations and error ellipses in meters
    point      latitude    longitude   north    east   major   minor  axis
    A      52.000000000  1.000000000   fixed
    B      52.040000000  1.090000000   fixed
    C      52.080000000  0.990000000   fixed
    P      52.040000068  1.009999308  0.0127  0.0810  0.0820  0.0020    99

    Residuals, measured minus computed, and scores in standard deviations of the residual
    line  kind      from  to      measured      computed  residual  score
    6     bearing   A     P     8:45:51.00    8:45:49.00     2.00"   0.61
    7     bearing   B     P   270:01:54.00  270:01:53.82     0.18"   0.04
    8     bearing   C     P   162:51:50.10  162:51:47.82     2.28"   0.60
    9     distance  A     P      4503.3390     4503.3390   0.0000m      -  unchecked

    """

  expect_run(input, CommandResult { stdout })
}

test "the worst fit of a failed test shows its score, though it's faint and no outlier"
    with scenarios {
  input = """
    ellipsoid 6378137 1/298.257223563
    point A 52 1 fixed
    point B 52.04 1.09 fixed
    point C 52.08 0.99 fixed
    point P 52.04004 1.01005
    point S 52.001 1.001
    distance A S 130.512 0.002
    bearing A S 31:40:10 5
    bearing A P 8:45:51 5
    bearing B P 270:01:54 5
    bearing C P 162:51:46 5
    distance A P 4503.750 0.002
    """

  stdout = """
    Ellipsoid        semi-major axis 6378137 m, flattening 1/298.257223563
    Points           3 fixed, 2 adjusted
    Measurements     6, with 2 to spare
    Settled after    3 rounds
    Chi-square test  FAILED: chi-square 10.71, unit error 2.31
    Outliers         none
    Uncertainties    2.31 times those stated, since the test failed

    Coordinates in degrees, with standard deviations and error ellipses in meters
    point      latitude    longitude   north    east   major   minor  axis
    A      52.000000000  1.000000000   fixed
    B      52.040000000  1.090000000   fixed
    C      52.080000000  0.990000000   fixed
    P      52.040003742  1.009999967  0.0293  0.1875  0.1898  0.0046    99
    S      52.000998290  1.000997738  0.0055  0.0067  0.0073  0.0046   122

    Residuals, measured minus computed, and scores in standard deviations of the residual
    line  kind      from  to      measured      computed  residual  score
    7     distance  A     S       130.5120      130.5120   0.0000m      -  unchecked
    8     bearing   A     S    31:40:10.00   31:40:10.00     0.00"      -  unchecked
    9     bearing   A     P     8:45:51.00    8:45:48.19     2.81"   0.85
    10    bearing   B     P   270:01:54.00  270:02:09.18   -15.18"  -3.05
    11    bearing   C     P   162:51:46.00  162:51:40.58     5.42"   1.43
    12    distance  A     P      4503.7500     4503.7499   0.0001m   3.27

    """

  stderr = warning_of("the distance from A to P (line 12)")
  expect_run(input, CommandResult { exit_code: 4, stdout, stderr })
}

// Every leg's share of the check is under a thousandth, and the side shot has none.
test "a blunder in a long loop isn't blamed on a side shot" with scenarios {
  legs = 3000
  places = List.filled_by(legs, leg => {
    grs80.moved(at(52.0, 1.0), toward(360.0 * F64(leg) / F64(legs), 5000.0))
  })

  var lines = "point S 52.046 1; distance P0 S 120 0.01; bearing P0 S 0 100"
  for leg, place in places {
    next = (leg + 1) % legs
    line = geodesic.between(grs80, place, places[next])
    lines.add(
      "; point P{leg} {place.latitude} {place.longitude} {if leg == 0 { "fixed" } else { "" }}"
    )
    lines.add("; distance P{leg} P{next} {line.length + (if leg == 700 { 5.0 } else { 0.0 })} 0.01")
    lines.add("; bearing P{leg} P{next} {line.start_bearing} 100")
  }

  with_tool(() => {
    outcome = adjust_lines(lines)
    expect outcome.exit_code == 4 and not outcome.stderr.contains(" to S ")
    rows = outcome.stdout.lines()
    expect rows.filter(row => row.contains(" P0     S ")).map(row => row.ends_with("unchecked"))
      == [true, true]
    expect rows.any(row => row.starts_with("2105 ") and row.ends_with("outlier"))
  })
}
