// Sets of directions: their zeros, and what they hold.
import server/scenarios { CommandResult, run_command }
import ../main { adjust_lines, expect_run, with_tool }

test "a traverse of directions is oriented by sights to fixed points" with scenarios {
  input = """
    ellipsoid 6378137 1/298.257223563
    point Spire 52.0080886 0.9941757 fixed
    point A 52.0000000 1.0000000 fixed
    point T1 52.00113 1.00496
    point T2 51.99979 1.00816
    point B 52.0008089 1.0138327 fixed
    point Mast 51.9937088 1.0218411 fixed
    direction A Spire 0:02:28.7 2
    direction A T1 93:50:15.2 2
    distance A T1 362.186 0.003
    direction T1 A 0:50:25.3 2
    direction T1 T2 235:01:20.0 4
    distance T1 T2 265.442 0.003
    direction T2 T1 286:43:26.5 4
    direction T2 B 56:26:40.5 2
    distance T2 B 406.235 0.003
    direction B T2 2:14:57.5 2
    direction B Mast 253:38:58.6 2
    """

  stdout = """
    Ellipsoid        semi-major axis 6378137 m, flattening 1/298.257223563
    Points           4 fixed, 2 adjusted
    Measurements     11, with 3 to spare
    Settled after    3 rounds
    Chi-square test  passed: chi-square 1.52, unit error 0.71
    Outliers         none
    Uncertainties    from those stated for the measurements

    Coordinates in degrees, with standard deviations and error ellipses in meters
    point      latitude    longitude   north    east   major   minor  axis
    Spire  52.008088600  0.994175700   fixed
    A      52.000000000  1.000000000   fixed
    T1     52.001121893  1.004950613  0.0033  0.0026  0.0033  0.0025   161
    T2     51.999787065  1.008153997  0.0034  0.0026  0.0035  0.0025   165
    B      52.000808900  1.013832700   fixed
    Mast   51.993708800  1.021841100   fixed

    Sets of directions, with the true bearing of each zero and its standard deviation
    station  set          zero  deviation
    A        -    335:59:59.80      1.70"
    T1       -    249:00:01.97      2.34"
    T2       -     17:18:00.89      2.24"
    B        -    251:30:00.02      1.67"

    Residuals, measured minus computed, and scores in standard deviations of the residual
    line  kind       from  to         measured      computed  residual  score
    8     direction  A     Spire    0:02:28.70    0:02:29.94    -1.24"  -1.19
    9     direction  A     T1      93:50:15.20   93:50:13.96     1.24"   1.19
    10    distance   A     T1         362.1860      362.1857   0.0003m   0.21
    11    direction  T1    A        0:50:25.30    0:50:25.83    -0.53"  -0.83
    12    direction  T1    T2     235:01:20.00  235:01:17.87     2.13"   0.83
    13    distance   T1    T2         265.4420      265.4411   0.0009m   0.62
    14    direction  T2    T1     286:43:26.50  286:43:28.03    -1.53"  -0.61
    15    direction  T2    B       56:26:40.50   56:26:40.12     0.38"   0.61
    16    distance   T2    B          406.2350      406.2346   0.0004m   0.24
    17    direction  B     T2       2:14:57.50    2:14:57.11     0.39"   0.36
    18    direction  B     Mast   253:38:58.60  253:38:58.99    -0.39"  -0.36

    """

  expect_run(input, CommandResult { stdout })
}

test "a resection can close on its first target, either side of the zero" with scenarios {
  input = """
    ellipsoid 6378137 1/298.257223563
    point A 51.9928101 1.0000000 fixed
    point B 52.0008987 0.9905355 fixed
    point C 52.0080886 1.0029121 fixed
    point D 52.0005392 1.0036402 fixed
    point P 51.99988 1.00001
    direction P A 0:00:02.0 2
    direction P B 99:58:41.0 2
    direction P C 192:20:10.4 2
    direction P D 253:26:37.2 4
    direction P A 359:59:57.2 2
    """

  stdout = """
    Ellipsoid        semi-major axis 6378137 m, flattening 1/298.257223563
    Points           4 fixed, 1 adjusted
    Measurements     5, with 2 to spare
    Settled after    3 rounds
    Chi-square test  passed: chi-square 2.89, unit error 1.20
    Outliers         none
    Uncertainties    from those stated for the measurements

    Coordinates in degrees, with standard deviations and error ellipses in meters
    point      latitude    longitude   north    east   major   minor  axis
    A      51.992810100  1.000000000   fixed
    B      52.000898700  0.990535500   fixed
    C      52.008088600  1.002912100   fixed
    D      52.000539200  1.003640200   fixed
    P      51.999871321  1.000000003  0.0041  0.0046  0.0048  0.0040    63

    Sets of directions, with the true bearing of each zero and its standard deviation
    station  set          zero  deviation
    P        -    180:00:00.47      0.99"

    Residuals, measured minus computed, and scores in standard deviations of the residual
    line  kind       from  to      measured      computed  residual  score
    7     direction  P     A     0:00:02.00  359:59:59.58     2.42"   1.70
    8     direction  P     B    99:58:41.00   99:58:41.13    -0.13"  -0.12
    9     direction  P     C   192:20:10.40  192:20:10.25     0.15"   0.12
    10    direction  P     D   253:26:37.20  253:26:37.44    -0.24"  -0.12
    11    direction  P     A   359:59:57.20  359:59:59.58    -2.38"  -1.67

    """

  expect_run(input, CommandResult { stdout })
}

test "sets are listed by their first lines, and a lone direction is unchecked" with scenarios {
  input = """
    ellipsoid 6378137 1/298.257223563
    point A 52.0000000 1.0000000 fixed
    point B 52.0062912 1.0072804 fixed
    point P 51.99853 1.00612
    direction B A 115:32:21.0 2 pm
    direction A B 180:31:55.6 2 pm
    direction A B 35:31:58.3 2
    direction A P 256:24:04.7 2 pm
    direction P A 214:24:16.9 2
    direction A P 111:24:03.2 2
    direction B P 85:17:12.1 2 pm
    distance A P 451.117 0.003
    """

  stdout = """
    Ellipsoid        semi-major axis 6378137 m, flattening 1/298.257223563
    Points           2 fixed, 1 adjusted
    Measurements     8, with 2 to spare
    Settled after    3 rounds
    Chi-square test  passed: chi-square 1.77, unit error 0.94
    Outliers         none
    Uncertainties    from those stated for the measurements

    Coordinates in degrees, with standard deviations and error ellipses in meters
    point      latitude    longitude   north    east   major   minor  axis
    A      52.000000000  1.000000000   fixed
    B      52.006291200  1.007280400   fixed
    P      51.998520405  1.006115460  0.0042  0.0031  0.0044  0.0029    20

    Sets of directions, with the true bearing of each zero and its standard deviation
    station  set          zero  deviation
    B        pm    99:59:59.15      1.46"
    A        pm   215:00:01.64      1.73"
    A        -      0:00:01.04      1.73"
    P        -     77:00:05.66      2.82"

    Residuals, measured minus computed, and scores in standard deviations of the residual
    line  kind       from  to      measured      computed  residual  score
    5     direction  B     A   115:32:21.00  115:32:19.88     1.12"   0.82
    6     direction  A     B   180:31:55.60  180:31:56.73    -1.13"  -1.13
    7     direction  A     B    35:31:58.30   35:31:57.33     0.97"   0.96
    8     direction  A     P   256:24:04.70  256:24:03.57     1.13"   1.13
    9     direction  P     A   214:24:16.90  214:24:16.90     0.00"      -  unchecked
    10    direction  A     P   111:24:03.20  111:24:04.17    -0.97"  -0.96
    11    direction  B     P    85:17:12.10   85:17:13.22    -1.12"  -0.82
    12    distance   A     P       451.1170      451.1176  -0.0006m  -0.82

    """

  expect_run(input, CommandResult { stdout })
}

test "a bearing to one target orients the whole set" with scenarios {
  input = """
    ellipsoid 6378137 1/298.257223563
    point A 52.0000000 1.0000000 fixed
    point P 52.00376 1.00219
    point Q 51.99909 1.00336
    bearing A P 19:43:44.7 4
    direction A P 359:43:43.4 2
    direction A Q 93:56:01.9 4
    distance A P 444.315 0.003
    distance A Q 251.642 0.003
    """

  stdout = """
    Ellipsoid        semi-major axis 6378137 m, flattening 1/298.257223563
    Points           1 fixed, 2 adjusted
    Measurements     5, with 0 to spare
    Settled after    3 rounds
    Chi-square test  not possible, so a mistake in a measurement wouldn't show
    Outliers         none
    Uncertainties    from those stated for the measurements

    Coordinates in degrees, with standard deviations and error ellipses in meters
    point      latitude    longitude   north    east   major   minor  axis
    A      52.000000000  1.000000000   fixed
    P      52.003758794  1.002184125  0.0041  0.0082  0.0086  0.0030   110
    Q      51.999082450  1.003348947  0.0068  0.0040  0.0073  0.0030    24

    Sets of directions, with the true bearing of each zero and its standard deviation
    station  set         zero  deviation
    A        -    20:00:01.30      4.47"

    Residuals, measured minus computed, and scores in standard deviations of the residual
    line  kind       from  to      measured      computed  residual  score
    5     bearing    A     P    19:43:44.70   19:43:44.70     0.00"      -  unchecked
    6     direction  A     P   359:43:43.40  359:43:43.40     0.00"      -  unchecked
    7     direction  A     Q    93:56:01.90   93:56:01.90     0.00"      -  unchecked
    8     distance   A     P       444.3150      444.3150   0.0000m      -  unchecked
    9     distance   A     Q       251.6420      251.6420   0.0000m      -  unchecked

    """

  expect_run(input, CommandResult { stdout })
}

test "a set among fixed points gets its zero and its residuals" with scenarios {
  points = "point A 0 0 fixed; point B 1 0 fixed; point C 0 1 fixed"
  with_tool(() => {
    outcome = adjust_lines("{points}; direction A B 350 2; direction A C 80:00:04 2")
    expect outcome.exit_code == 0 and outcome.stdout.contains("2, with 1 to spare\n")
    expect outcome.stdout.contains("\nA        -    9:59:58.00      1.41\"\n")
    expect outcome.stdout.ends_with("80:00:02.00     2.00\"   1.41\n")
  })
}

test "a resection on the circle through its targets is refused" with scenarios {
  points = "point A 0.001 0 fixed; point B 0 0.001 fixed; point C -0.001 0 fixed; point P 0 -0.001"
  readings = "direction P A 0 2; direction P B 45 2; direction P C 90 2"
  with_tool(() => {
    outcome = run_command("", input: "ellipsoid 6371000 0; {points}; {readings}".replace(";", "\n"))
    expect outcome.exit_code == 1 and outcome.stdout == ""
    expect outcome.stderr.starts_with("adjust: refused: the measurements are too weak to place P.")
  })
}

test "directions don't stop a triangle from turning" with scenarios {
  input = """
    ellipsoid 6378137 1/298.257223563
    point A 52.0000000 1.0000000 fixed
    point P 52.00372 1.00219
    point Q 51.99902 1.00336
    direction A P 359:55:28.1 2
    direction A Q 95:29:39.8 4
    direction P A 359:55:33.6 2
    direction P Q 331:18:36.5 2
    direction Q A 286:29:48.5 4
    direction Q P 342:18:38.3 2
    distance A P 440.116 0.003
    distance A Q 254.820 0.003
    distance P Q 529.537 0.003
    """

  stderr = """
    adjust: refused: the network has a datum defect, so many sets of coordinates fit equally well.
      P and Q can turn about A. Add a bearing, or measurements to two fixed points.
      A set of directions with just one target holds nothing, and a sight between fixed points only orients its own set.

    """

  expect_run(input, CommandResult { exit_code: 1, stderr })
}

test "a sight to a fixed point doesn't orient another set" with scenarios {
  input = """
    ellipsoid 6378137 1/298.257223563
    point A 52.0000000 1.0000000 fixed
    point B 52.0062912 1.0072804 fixed
    point P 51.99878 1.00612
    direction A B 0:31:58.5 2 1
    direction A P 72:58:00.1 2 2
    distance A P 441.545 0.003
    """

  stderr = """
    adjust: refused: the network has a datum defect, so many sets of coordinates fit equally well.
      P can turn about A. Add a bearing, or measurements to two fixed points.
      A set of directions with just one target holds nothing, and a sight between fixed points only orients its own set.

    """

  expect_run(input, CommandResult { exit_code: 1, stderr })
}

test "a resection from two points isn't told that sighting back wouldn't help" with scenarios {
  two =
    "point A 0 0 fixed; point B 0 0.01 fixed; point P 0.01 0; direction P A 45 2; direction P B 0 2"
  stderr = """
    adjust: refused: the network has a datum defect, so many sets of coordinates fit equally well.
      P can slide or turn against the rest, or change scale, for lack of independent measurements.
      Add distances or bearings from other points, or more targets to a set.
      A set of directions with just one target holds nothing, and a sight between fixed points only orients its own set.

    """

  with_tool(() => {
    expect adjust_lines(two) == CommandResult { exit_code: 1, stderr }
    expect adjust_lines("{two}; direction A P 0 2; direction A B 90 2").exit_code == 0
  })
}
