// Measurements that the network can't do without, which only the Earth's curvature checks.
import server/scenarios { CommandResult, run_command }
import ../ellipsoid { Position }
import ../geodesic
import ../helpers { at, grs80 }
import ../main { adjust_lines, expect_run, warning_of, with_tool }

test "a distance isn't blamed for bearings there and back that disagree" with scenarios {
  input = """
    ellipsoid 6378137 1/298.257223563
    point A 52 1 fixed
    point P 52.00102 1.00297
    distance A P 234.130 0.003
    bearing A P 61:37:30 3
    bearing P A 241:38:40 3
    """

  stdout = """
    Ellipsoid        semi-major axis 6378137 m, flattening 1/298.257223563
    Points           1 fixed, 1 adjusted
    Measurements     3, with 1 to spare
    Settled after    3 rounds
    Chi-square test  FAILED: chi-square 210.06, unit error 14.49
    Outliers         2, and the worst is the bearing from A to P (line 5)
    Uncertainties    14.49 times those stated, since the test failed

    Coordinates in degrees, with standard deviations and error ellipses in meters
    point      latitude    longitude   north    east   major   minor  axis
    A      52.000000000  1.000000000   fixed
    P      52.000999692  1.002999823  0.0370  0.0417  0.0435  0.0349    62

    Residuals, measured minus computed, and scores in standard deviations of the residual
    line  kind      from  to      measured      computed  residual   score
    4     distance  A     P       234.1300      234.1300   0.0000m       -  unchecked
    5     bearing   A     P    61:37:30.00   61:38:00.75   -30.75"  -14.49  outlier
    6     bearing   P     A   241:38:40.00  241:38:09.26    30.74"   14.49  outlier

    """

  stderr = warning_of("the bearing from A to P (line 5)")
  expect_run(input, CommandResult { exit_code: 4, stdout, stderr })
}

test "a traverse's distances aren't blamed for a misread direction" with scenarios {
  input = """
    ellipsoid 6378137 1/298.257223563
    point Spire 52.0080886 0.9941757 fixed
    point A 52.0000000 1.0000000 fixed
    point T1 52.00134 1.00496
    point T2 51.99981 1.00816
    point T3 52.00066 1.01384
    distance A T1 370.912 0.003
    distance T1 T2 278.236 0.003
    distance T2 T3 401.251 0.003
    direction A Spire 0:02:26.8 2
    direction A T1 90:27:21.2 2
    direction T1 A 357:26:38.8 2
    direction T1 T2 238:44:46.2 4
    direction T2 T1 290:26:56.1 4
    direction T2 T3 59:05:51.7 2
    bearing T3 T2 256:24:10.2 4
    """

  stdout = """
    Ellipsoid        semi-major axis 6378137 m, flattening 1/298.257223563
    Points           2 fixed, 3 adjusted
    Measurements     10, with 1 to spare
    Settled after    3 rounds
    Chi-square test  FAILED: chi-square 49.33, unit error 7.02
    Outliers         7, and the worst is the direction from A to Spire (line 10)
    Uncertainties    7.02 times those stated, since the test failed

    Coordinates in degrees, with standard deviations and error ellipses in meters
    point      latitude    longitude   north    east   major   minor  axis
    Spire  52.008088600  0.994175700   fixed
    A      52.000000000  1.000000000   fixed
    T1     52.001331548  1.004951246  0.0318  0.0235  0.0334  0.0211   156
    T2     51.999800388  1.008154309  0.0533  0.0331  0.0539  0.0320    11
    T3     52.000648079  1.013833123  0.0836  0.0380  0.0836  0.0380     1

    Sets of directions, with the true bearing of each zero and its standard deviation
    station  set          zero  deviation
    A        -    335:59:59.43     13.60"
    T1       -    249:00:48.86     21.93"
    T2       -     17:18:19.95     26.04"

    Residuals, measured minus computed, and scores in standard deviations of the residual
    line  kind       from  to         measured      computed  residual  score
    7     distance   A     T1         370.9120      370.9120   0.0000m      -  unchecked
    8     distance   T1    T2         278.2360      278.2360   0.0000m      -  unchecked
    9     distance   T2    T3         401.2510      401.2510   0.0000m      -  unchecked
    10    direction  A     Spire    0:02:26.80    0:02:30.31    -3.51"  -7.02  outlier
    11    direction  A     T1      90:27:21.20   90:27:17.69     3.51"   7.02  outlier
    12    direction  T1    A      357:26:38.80  357:26:42.31    -3.51"  -7.02  outlier
    13    direction  T1    T2     238:44:46.20  238:44:32.15    14.05"   7.02  outlier
    14    direction  T2    T1     290:26:56.10  290:27:10.15   -14.05"  -7.02  outlier
    15    direction  T2    T3      59:05:51.70   59:05:48.19     3.51"   7.02  outlier
    16    bearing    T3    T2     256:24:10.20  256:24:24.25   -14.05"  -7.02  outlier

    """

  stderr = warning_of("the direction from A to Spire (line 10)")
  expect_run(input, CommandResult { exit_code: 4, stdout, stderr })
}

test "a needed distance isn't the worst fit of a failed test that has no outlier" with scenarios {
  input = """
    ellipsoid 6378137 1/298.257223563
    point A 52 1 fixed
    point P 52.00102 1.00297
    distance A P 234.117 0.003
    bearing A P 61:37:30 3
    bearing P A 241:37:51 3
    """

  stdout = """
    Ellipsoid        semi-major axis 6378137 m, flattening 1/298.257223563
    Points           1 fixed, 1 adjusted
    Measurements     3, with 1 to spare
    Settled after    3 rounds
    Chi-square test  FAILED: chi-square 8.67, unit error 2.94
    Outliers         none
    Uncertainties    2.94 times those stated, since the test failed

    Coordinates in degrees, with standard deviations and error ellipses in meters
    point      latitude    longitude   north    east   major   minor  axis
    A      52.000000000  1.000000000   fixed
    P      52.000999856  1.002999464  0.0075  0.0085  0.0088  0.0071    62

    Residuals, measured minus computed, and scores in standard deviations of the residual
    line  kind      from  to      measured      computed  residual  score
    4     distance  A     P       234.1170      234.1170   0.0000m      -  unchecked
    5     bearing   A     P    61:37:30.00   61:37:36.25    -6.25"  -2.94
    6     bearing   P     A   241:37:51.00  241:37:44.75     6.25"   2.94

    """

  stderr = warning_of("the bearing from A to P (line 5)")
  expect_run(input, CommandResult { exit_code: 4, stdout, stderr })
}

test "a needed distance isn't an outlier of a test that passes" with scenarios {
  input = """
    ellipsoid 6378137 1/298.257223563
    point A 52.0000000 1.0000000 fixed
    point T1 52.00126 1.00472
    point T2 51.99958 1.00842
    point T3 52.00076 1.01363
    point T4 52.00278 1.01762
    point T5 52.00242 1.02350
    distance A T1 352.546 0.003
    bearing A T1 66:37:07.8 4
    bearing T1 A 246:37:22.3 4
    distance T1 T2 316.229 0.003
    bearing T1 T2 126:26:02.1 4
    bearing T2 T1 306:26:09.2 4
    distance T2 T3 381.529 0.003
    bearing T2 T3 69:45:27.6 4
    bearing T3 T2 249:46:01.8 4
    distance T3 T4 354.079 0.003
    bearing T3 T4 50:35:10.5 4
    bearing T4 T3 230:35:27.3 4
    distance T4 T5 406.048 0.003
    bearing T4 T5 95:41:09.1 4
    bearing T5 T4 275:41:31.9 4
    """

  stdout = """
    Ellipsoid        semi-major axis 6378137 m, flattening 1/298.257223563
    Points           1 fixed, 5 adjusted
    Measurements     15, with 5 to spare
    Settled after    3 rounds
    Chi-square test  passed: chi-square 14.29, unit error 1.69
    Outliers         2, and the worst is the bearing from T2 to T3 (line 15)
    Uncertainties    1.69 times those stated, as asked

    Coordinates in degrees, with standard deviations and error ellipses in meters
    point      latitude    longitude   north    east   major   minor  axis
    A      52.000000000  1.000000000   fixed
    T1     52.001257288  1.004711933  0.0078  0.0057  0.0082  0.0051   157
    T2     51.999569361  1.008416448  0.0102  0.0082  0.0102  0.0082   178
    T3     52.000755478  1.013628845  0.0133  0.0100  0.0134  0.0098   167
    T4     52.002775829  1.017612284  0.0151  0.0119  0.0156  0.0113   159
    T5     52.002414077  1.023495847  0.0177  0.0130  0.0179  0.0127   168

    Residuals, measured minus computed, and scores in standard deviations of the residual
    line  kind      from  to      measured      computed  residual  score
    8     distance  A     T1      352.5460      352.5460   0.0000m      -  unchecked
    9     bearing   A     T1   66:37:07.80   66:37:08.37    -0.57"  -0.20
    10    bearing   T1    A   246:37:22.30  246:37:21.73     0.57"   0.20
    11    distance  T1    T2      316.2290      316.2290   0.0000m      -  unchecked
    12    bearing   T1    T2  126:26:02.10  126:26:00.40     1.70"   0.60
    13    bearing   T2    T1  306:26:09.20  306:26:10.90    -1.70"  -0.60
    14    distance  T2    T3      381.5290      381.5290   0.0000m      -  unchecked
    15    bearing   T2    T3   69:45:27.60   69:45:37.31    -9.71"  -3.43  outlier
    16    bearing   T3    T2  249:46:01.80  249:45:52.09     9.71"   3.43  outlier
    17    distance  T3    T4      354.0790      354.0790   0.0000m      -  unchecked
    18    bearing   T3    T4   50:35:10.50   50:35:13.25    -2.75"  -0.97
    19    bearing   T4    T3  230:35:27.30  230:35:24.55     2.75"   0.97
    20    distance  T4    T5      406.0480      406.0480   0.0000m      -  unchecked
    21    bearing   T4    T5   95:41:09.10   95:41:12.15    -3.05"  -1.08
    22    bearing   T5    T4  275:41:31.90  275:41:28.85     3.05"   1.08

    """

  with_tool(() => {
    expect run_command("--a-posteriori", input) == CommandResult { stdout }
  })
}

test "a faintly checked distance that the network could do without is named for its blunder"
    with scenarios {
  input = """
    ellipsoid 6378137 1/298.257223563
    point A 52 1 fixed
    point B 52.04 1.09 fixed
    point C 52.08 0.99 fixed
    point P 52.04 1.01
    point S 52.00102 1.00297
    distance A S 234.130 0.003
    bearing A S 61:37:30 3
    bearing S A 241:38:40 3
    bearing A P 8:45:51 5
    bearing B P 270:01:54 5
    bearing C P 162:51:46 5
    distance A P 4513.339 0.002
    """

  stdout = """
    Ellipsoid        semi-major axis 6378137 m, flattening 1/298.257223563
    Points           3 fixed, 2 adjusted
    Measurements     7, with 3 to spare
    Settled after    4 rounds
    Chi-square test  FAILED: chi-square 6874.00, unit error 47.87
    Outliers         6, and the worst is the distance from A to P (line 13)
    Uncertainties    47.87 times those stated, since the test failed

    Coordinates in degrees, with standard deviations and error ellipses in meters
    point      latitude    longitude   north    east   major   minor  axis
    A      52.000000000  1.000000000   fixed
    B      52.040000000  1.090000000   fixed
    C      52.080000000  0.990000000   fixed
    P      52.040090880  1.010000334  0.6054  3.8814  3.9272  0.0958    99
    S      52.000999692  1.002999823  0.1222  0.1377  0.1436  0.1153    62

    Residuals, measured minus computed, and scores in standard deviations of the residual
    line  kind      from  to      measured      computed  residual   score
    7     distance  A     S       234.1300      234.1300   0.0000m       -  unchecked
    8     bearing   A     S    61:37:30.00   61:38:00.75   -30.75"  -14.49  outlier
    9     bearing   S     A   241:38:40.00  241:38:09.26    30.74"   14.49  outlier
    10    bearing   A     P     8:45:51.00    8:44:41.76    69.24"   20.93  outlier
    11    bearing   B     P   270:01:54.00  270:08:13.50  -379.50"  -76.24  outlier
    12    bearing   C     P   162:51:46.00  162:49:32.82   133.18"   35.25  outlier
    13    distance  A     P      4513.3390     4513.3363   0.0027m   81.63  outlier

    """

  stderr = warning_of("the distance from A to P (line 13)")
  expect_run(input, CommandResult { exit_code: 4, stdout, stderr })
}

test "a faintly checked distance that isn't needed wins a tie, if its line is the earliest"
    with scenarios {
  input = """
    ellipsoid 6378137 1/298.257223563
    point A 52 1 fixed
    point B 52.04 1.09 fixed
    point P 52.04002 1.01003
    distance A P 4504.375 0.002
    bearing A P 8:45:51 5
    bearing B P 270:01:54 5
    """

  stdout = """
    Ellipsoid        semi-major axis 6378137 m, flattening 1/298.257223563
    Points           2 fixed, 1 adjusted
    Measurements     3, with 1 to spare
    Settled after    3 rounds
    Chi-square test  FAILED: chi-square 56.97, unit error 7.55
    Outliers         3, and the worst is the distance from A to P (line 5)
    Uncertainties    7.55 times those stated, since the test failed

    Coordinates in degrees, with standard deviations and error ellipses in meters
    point      latitude    longitude   north    east   major   minor  axis
    A      52.000000000  1.000000000   fixed
    B      52.040000000  1.090000000   fixed
    P      52.040009067  1.010003718  0.1256  0.8082  0.8177  0.0151    99

    Residuals, measured minus computed, and scores in standard deviations of the residual
    line  kind      from  to      measured      computed  residual  score
    5     distance  A     P      4504.3750     4504.3748   0.0002m   7.55  outlier
    6     bearing   A     P     8:45:51.00    8:45:55.70    -4.70"  -7.55  outlier
    7     bearing   B     P   270:01:54.00  270:02:31.44   -37.44"  -7.55  outlier

    """

  stderr = warning_of("the distance from A to P (line 5)")
  expect_run(input, CommandResult { exit_code: 4, stdout, stderr })
}

test "a distance that's measured twice is checked" with scenarios {
  input = """
    ellipsoid 6378137 1/298.257223563
    point A 52 1 fixed
    point P 52.00102 1.00297
    distance A P 234.163 0.003
    bearing A P 61:37:30 3
    bearing P A 241:38:40 3
    distance P A 234.150 0.003
    """

  stdout = """
    Ellipsoid        semi-major axis 6378137 m, flattening 1/298.257223563
    Points           1 fixed, 1 adjusted
    Measurements     4, with 2 to spare
    Settled after    3 rounds
    Chi-square test  FAILED: chi-square 219.44, unit error 10.47
    Outliers         2, and the worst is the bearing from A to P (line 5)
    Uncertainties    10.47 times those stated, since the test failed

    Coordinates in degrees, with standard deviations and error ellipses in meters
    point      latitude    longitude   north    east   major   minor  axis
    A      52.000000000  1.000000000   fixed
    P      52.000999805  1.003000162  0.0246  0.0229  0.0252  0.0222   152

    Residuals, measured minus computed, and scores in standard deviations of the residual
    line  kind      from  to      measured      computed  residual   score
    4     distance  A     P       234.1630      234.1565   0.0065m    3.06
    5     bearing   A     P    61:37:30.00   61:38:00.74   -30.74"  -14.49  outlier
    6     bearing   P     A   241:38:40.00  241:38:09.26    30.74"   14.49  outlier
    7     distance  P     A       234.1500      234.1565  -0.0065m   -3.06

    """

  stderr = warning_of("the bearing from A to P (line 5)")
  expect_run(input, CommandResult { exit_code: 4, stdout, stderr })
}

// A traverse starts from the pole and closes on a bearing. Its angles share that check, so each is
// faint. All of them are needed, since the only other thing to stop it turning is its tie to Q, and
// Q's bearings there and back count as one.
test "a test that fails with nothing checked names no line" with scenarios {
  legs = 1000
  places = List.filled_by(legs + 1, leg => at(89.0 + 0.001 * F64(leg % 2), 0.05 * F64(leg)))
  (pole, a, q) = (at(90.0, 0.0), at(89.0, -60.0), at(88.9, -20.0))
  var lines = "point N 90 0 fixed; point A 89 -60 fixed; point Q 88.9 -20"
  lines.add("; bearing A Q {geodesic.between(grs80, a, q).start_bearing} 1")
  lines.add("; bearing Q A {geodesic.between(grs80, q, a).start_bearing} 1")
  lines.add("; distance P0 Q {geodesic.between(grs80, places[0], q).length} 0.01")
  for leg, place in places {
    (name, back): (Text, Position) = if leg == 0 {
      ("N", pole)
    } else {
      ("P{leg - 1}", places[leg - 1])
    }

    line = geodesic.between(grs80, place, back)
    lines.add("; point P{leg} {place.latitude} {place.longitude}")
    lines.add("; distance P{leg} {name} {line.length} 0.01")
    if leg == legs {
      lines.add("; bearing P{leg} {name} {line.start_bearing + 0.1} 1")
    } else {
      ahead = geodesic.between(grs80, place, places[leg + 1])
      lines.add("; direction P{leg} {name} {line.start_bearing} 1")
      lines.add("; direction P{leg} P{leg + 1} {ahead.start_bearing} 1")
    }
  }

  with_tool(() => {
    outcome = adjust_lines(lines)
    expect outcome.exit_code == 4 and outcome.stdout.contains("Outliers         none\n")
    expect outcome.stdout.count("unchecked") == 3 * legs + 5
    expect outcome.stderr.contains("the residuals are too large")
      and not outcome.stderr.contains("worst")
  })
}

test "a needed distance that the curvature checks firmly is scored" with scenarios {
  input = """
    ellipsoid 6378137 1/298.257223563
    point A 70 20 fixed
    point P 70.0004 20.5358
    distance A P 20422.1 1
    bearing A P 89:44:55.4 1
    bearing P A 270:15:06.5 1
    """

  stdout = """
    Ellipsoid        semi-major axis 6378137 m, flattening 1/298.257223563
    Points           1 fixed, 1 adjusted
    Measurements     3, with 1 to spare
    Settled after    3 rounds
    Chi-square test  passed: chi-square 1.85, unit error 1.36
    Outliers         none
    Uncertainties    from those stated for the measurements

    Coordinates in degrees, with standard deviations and error ellipses in meters
    point      latitude     longitude   north    east   major   minor  axis
    A      70.000000000  20.000000000   fixed
    P      69.999999157  20.534802299  0.0700  0.9981  0.9981  0.0700    90

    Residuals, measured minus computed, and scores in standard deviations of the residual
    line  kind      from  to      measured      computed  residual  score
    4     distance  A     P     20422.1000    20422.1850  -0.0850m  -1.36
    5     bearing   A     P    89:44:55.40   89:44:56.36    -0.96"  -1.36
    6     bearing   P     A   270:15:06.50  270:15:05.54     0.96"   1.36

    """

  expect_run(input, CommandResult { stdout })
}

// The curvature shows just over a thousandth of the first distance's error, and just under of the
// second's. With rounding added to the bearings' uncertainties, it's under for both.
test "a needed distance is scored if its check is firm, however narrowly" with scenarios {
  (sigma, ending) = each((2.2e-5, "-14.24  outlier"), (2.1e-5, "-  unchecked"))
  lines =
    "point A 52 0 fixed; point P 52 0.01456; bearing A P 90 2e-5; bearing P A 270.0114741 2e-5"
  with_tool(() => {
    outcome = adjust_lines("{lines}; distance A P 1000 {sigma}")
    expect outcome.exit_code == 4 and outcome.stdout.ends_with("{ending}\n")
  })
}
