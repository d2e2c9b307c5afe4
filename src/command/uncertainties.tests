// Uncertainties that are enlarged, by --a-posteriori or after a failed test.
import server/scenarios { CommandResult, run_command, write_file }
import ../main { expect_run, second_place_warning_of, warning_of, with_tool }

fn expect_either_way(input: Str, expected: CommandResult) {
  with_tool(() => {
    expect run_command("", input: input) == expected
    expect run_command("--a-posteriori", input: input) == expected
  })
}

test "a posteriori uncertainties are given only on request" with scenarios {
  input = """
    ellipsoid 6378137 1/298.257223563
    point Spire 52.0080886 0.9941757 fixed
    point A 52.0000000 1.0000000 fixed
    point T1 52.00123 1.00496
    point T2 51.99972 1.00816
    point B 52.0008089 1.0138327 fixed
    point Mast 51.9937088 1.0218411 fixed
    direction A Spire 0:02:31.0 2
    direction A T1 92:12:15.0 2
    distance A T1 366.169 0.003
    direction T1 A 359:12:30.9 2
    direction T1 T2 238:20:48.3 4
    distance T1 T2 276.747 0.003
    direction T2 T1 290:03:00.3 4
    direction T2 B 55:20:00.1 2
    distance T2 B 408.624 0.003
    direction B T2 1:08:16.1 2
    direction B Mast 253:39:03.0 2
    """

  asked = """
    Ellipsoid        semi-major axis 6378137 m, flattening 1/298.257223563
    Points           4 fixed, 2 adjusted
    Measurements     11, with 3 to spare
    Settled after    3 rounds
    Chi-square test  passed: chi-square 5.42, unit error 1.34
    Outliers         none
    Uncertainties    1.34 times those stated, as asked

    Coordinates in degrees, with standard deviations and error ellipses in meters
    point      latitude    longitude   north    east   major   minor  axis
    Spire  52.008088600  0.994175700   fixed
    A      52.000000000  1.000000000   fixed
    T1     52.001221773  1.004950642  0.0044  0.0036  0.0045  0.0034   160
    T2     51.999712847  1.008154026  0.0046  0.0035  0.0047  0.0034   164
    B      52.000808900  1.013832700   fixed
    Mast   51.993708800  1.021841100   fixed

    Sets of directions, with the true bearing of each zero and its standard deviation
    station  set          zero  deviation
    A        -    336:00:00.16      2.29"
    T1       -    249:00:00.69      3.15"
    T2       -     17:17:59.15      3.02"
    B        -    251:29:57.32      2.24"

    Residuals, measured minus computed, and scores in standard deviations of the residual
    line  kind       from  to         measured      computed  residual  score
    8     direction  A     Spire    0:02:31.00    0:02:29.59     1.41"   1.34
    9     direction  A     T1      92:12:15.00   92:12:16.41    -1.41"  -1.34
    10    distance   A     T1         366.1690      366.1662   0.0028m   1.80
    11    direction  T1    A      359:12:30.90  359:12:29.92     0.98"   1.50
    12    direction  T1    T2     238:20:48.30  238:20:52.22    -3.92"  -1.50
    13    distance   T1    T2         276.7470      276.7460   0.0010m   0.68
    14    direction  T2    T1     290:03:00.30  290:03:02.85    -2.55"  -1.00
    15    direction  T2    B       55:20:00.10   55:19:59.46     0.64"   1.00
    16    distance   T2    B          408.6240      408.6212   0.0028m   1.73
    17    direction  B     T2       1:08:16.10    1:08:17.41    -1.31"  -1.19
    18    direction  B     Mast   253:39:03.00  253:39:01.69     1.31"   1.19

    """

  stated = """
    Ellipsoid        semi-major axis 6378137 m, flattening 1/298.257223563
    Points           4 fixed, 2 adjusted
    Measurements     11, with 3 to spare
    Settled after    3 rounds
    Chi-square test  passed: chi-square 5.42, unit error 1.34
    Outliers         none
    Uncertainties    from those stated for the measurements

    Coordinates in degrees, with standard deviations and error ellipses in meters
    point      latitude    longitude   north    east   major   minor  axis
    Spire  52.008088600  0.994175700   fixed
    A      52.000000000  1.000000000   fixed
    T1     52.001221773  1.004950642  0.0033  0.0027  0.0034  0.0026   160
    T2     51.999712847  1.008154026  0.0034  0.0026  0.0035  0.0025   164
    B      52.000808900  1.013832700   fixed
    Mast   51.993708800  1.021841100   fixed

    Sets of directions, with the true bearing of each zero and its standard deviation
    station  set          zero  deviation
    A        -    336:00:00.16      1.70"
    T1       -    249:00:00.69      2.34"
    T2       -     17:17:59.15      2.25"
    B        -    251:29:57.32      1.67"

    Residuals, measured minus computed, and scores in standard deviations of the residual
    line  kind       from  to         measured      computed  residual  score
    8     direction  A     Spire    0:02:31.00    0:02:29.59     1.41"   1.34
    9     direction  A     T1      92:12:15.00   92:12:16.41    -1.41"  -1.34
    10    distance   A     T1         366.1690      366.1662   0.0028m   1.80
    11    direction  T1    A      359:12:30.90  359:12:29.92     0.98"   1.50
    12    direction  T1    T2     238:20:48.30  238:20:52.22    -3.92"  -1.50
    13    distance   T1    T2         276.7470      276.7460   0.0010m   0.68
    14    direction  T2    T1     290:03:00.30  290:03:02.85    -2.55"  -1.00
    15    direction  T2    B       55:20:00.10   55:19:59.46     0.64"   1.00
    16    distance   T2    B          408.6240      408.6212   0.0028m   1.73
    17    direction  B     T2       1:08:16.10    1:08:17.41    -1.31"  -1.19
    18    direction  B     Mast   253:39:03.00  253:39:01.69     1.31"   1.19

    """

  with_tool(() => {
    expect run_command("--a-posteriori", input: input) == CommandResult { stdout: asked }
    expect run_command("--a-posteriori -", input: input) == CommandResult { stdout: asked }
    expect run_command("", input: input) == CommandResult { stdout: stated }
  })
}

test "a lucky or perfect fit doesn't shrink the uncertainties, even on request" with scenarios {
  (reading, unit_error) = each(("0:00:01", "0.35"), ("0", "0.00"))
  input = """
    ellipsoid 6378137 1/298.257223563
    point A 0 10 fixed
    point B 0.009 10
    distance A B 1000 0.01
    bearing A B 0 2
    direction A B 0 2
    direction A B {reading} 2
    """

  with_tool(() => {
    stated = run_command("", input: input).stdout
    expect stated.contains("unit error {unit_error}\n")
    stdout =
      stated.replace("from those stated for the measurements", "1.00 times those stated, as asked")
    expect run_command("--a-posteriori", input: input) == CommandResult { stdout }
  })
}

test "--a-posteriori goes before or after a file" with scenarios {
  job = """
    ellipsoid 6378137 1/298.257223563
    point A 52.0000000 1.0000000 fixed
    point P 52.00362 1.00219
    point Q 51.99887 1.00336
    bearing A P 20:27:53.5 4
    bearing A Q 118:44:40.9 4
    bearing P Q 171:23:03.2 4
    distance A P 428.996 0.003
    distance A Q 262.331 0.003
    distance P Q 534.118 0.003
    """

  stdout = """
    Ellipsoid        semi-major axis 6378137 m, flattening 1/298.257223563
    Points           1 fixed, 2 adjusted
    Measurements     6, with 2 to spare
    Settled after    3 rounds
    Chi-square test  passed: chi-square 4.04, unit error 1.42
    Outliers         none
    Uncertainties    1.42 times those stated, as asked

    Coordinates in degrees, with standard deviations and error ellipses in meters
    point      latitude    longitude   north    east   major   minor  axis
    A      52.000000000  1.000000000   fixed
    P      52.003612235  1.002183999  0.0042  0.0081  0.0082  0.0038   104
    Q      51.998866098  1.003348935  0.0049  0.0047  0.0055  0.0040    41

    Residuals, measured minus computed, and scores in standard deviations of the residual
    line  kind      from  to      measured      computed  residual  score
    5     bearing   A     P    20:27:53.50   20:27:47.86     5.64"   1.96
    6     bearing   A     Q   118:44:40.90  118:44:43.77    -2.87"  -1.10
    7     bearing   P     Q   171:23:03.20  171:23:05.97    -2.77"  -0.88
    8     distance  A     P       428.9960      428.9975  -0.0015m  -1.24
    9     distance  A     Q       262.3310      262.3327  -0.0017m  -2.01
    10    distance  P     Q       534.1180      534.1159   0.0021m   1.62

    """

  with_tool(() => {
    write_file("job.txt", job)
    expect run_command("--a-posteriori job.txt") == CommandResult { stdout }
    expect run_command("job.txt --a-posteriori") == CommandResult { stdout }
  })
}

test "with nothing to spare, --a-posteriori changes nothing" with scenarios {
  input = """
    ellipsoid 6378137 1/298.257223563
    point A 52.0000000 1.0000000 fixed
    point P 52.00347 1.00219
    point Q 51.99905 1.00336
    bearing A P 21:15:58.4 4
    bearing A Q 114:45:44.5 4
    distance A P 413.528 0.003
    distance A Q 253.299 0.003
    """

  stdout = """
    Ellipsoid        semi-major axis 6378137 m, flattening 1/298.257223563
    Points           1 fixed, 2 adjusted
    Measurements     4, with 0 to spare
    Settled after    3 rounds
    Chi-square test  not possible, so a mistake in a measurement wouldn't show
    Outliers         none
    Uncertainties    from those stated for the measurements

    Coordinates in degrees, with standard deviations and error ellipses in meters
    point      latitude    longitude   north    east   major   minor  axis
    A      52.000000000  1.000000000   fixed
    P      52.003463429  1.002184090  0.0040  0.0076  0.0080  0.0030   111
    Q      51.999046432  1.003349019  0.0046  0.0034  0.0049  0.0030    25

    Residuals, measured minus computed, and scores in standard deviations of the residual
    line  kind      from  to      measured      computed  residual  score
    5     bearing   A     P    21:15:58.40   21:15:58.40     0.00"      -  unchecked
    6     bearing   A     Q   114:45:44.50  114:45:44.50     0.00"      -  unchecked
    7     distance  A     P       413.5280      413.5280   0.0000m      -  unchecked
    8     distance  A     Q       253.2990      253.2990   0.0000m      -  unchecked

    """

  expect_either_way(input, CommandResult { stdout })
}

test "--a-posteriori doesn't change a refusal" with scenarios {
  input = """
    ellipsoid 6378137 1/298.257223563
    point A 52.0000000 1.0000000 fixed
    point P 52.00372 1.00219
    point Q 51.99902 1.00336
    distance A P 440.118 0.003
    distance A Q 254.820 0.003
    distance P Q 529.531 0.003
    distance Q P 529.533 0.003
    """

  stderr = """
    adjust: refused: the network has a datum defect, so many sets of coordinates fit equally well.
      P and Q can turn about A. Add a bearing, or measurements to two fixed points.

    """

  expect_either_way(input, CommandResult { exit_code: 1, stderr })
}

test "if the test fails, --a-posteriori doesn't multiply twice" with scenarios {
  input = """
    ellipsoid 6378137 1/298.257223563
    point A 52.0000000 1.0000000 fixed
    point B 52.0000000 1.0043682 fixed
    point P 52.00185 1.00190
    direction A B 65:59:57.7 4
    direction A P 8:20:16.5 4
    distance A P 243.058 0.003
    distance B P 266.605 0.003
    """

  stdout = """
    Ellipsoid        semi-major axis 6378137 m, flattening 1/298.257223563
    Points           2 fixed, 1 adjusted
    Measurements     4, with 1 to spare
    Settled after    3 rounds
    Chi-square test  FAILED: chi-square 9.09, unit error 3.01
    Outliers         none
    Uncertainties    3.01 times those stated, since the test failed

    Coordinates in degrees, with standard deviations and error ellipses in meters
    point      latitude    longitude   north    east   major   minor  axis
    A      52.000000000  1.000000000   fixed
    B      52.000000000  1.004368200   fixed
    P      52.001845762  1.001892912  0.0078  0.0100  0.0101  0.0077    77

    Sets of directions, with the true bearing of each zero and its standard deviation
    station  set         zero  deviation
    A        -    23:59:48.46      9.33"

    Residuals, measured minus computed, and scores in standard deviations of the residual
    line  kind       from  to     measured     computed  residual  score
    5     direction  A     B   65:59:57.70  66:00:05.34    -7.64"  -3.01
    6     direction  A     P    8:20:16.50   8:20:08.86     7.64"   3.01
    7     distance   A     P      243.0580     243.0592  -0.0012m  -3.01
    8     distance   B     P      266.6050     266.6012   0.0038m   3.01

    """

  stderr = warning_of("the direction from A to B (line 5)")
  expect_either_way(input, CommandResult { exit_code: 4, stdout, stderr })
}

test "--a-posteriori leaves a second place and its warning alone" with scenarios {
  input = """
    ellipsoid 6378137 1/298.257223563
    point A 52.0000000 1.0000000 fixed
    point B 52.0000000 1.0043682 fixed
    point P 52.00203 1.00190
    distance A P 259.780 0.003
    distance P A 259.775 0.003
    distance B P 281.935 0.003
    distance P B 281.928 0.003
    """

  stdout = """
    Ellipsoid        semi-major axis 6378137 m, flattening 1/298.257223563
    Points           2 fixed, 1 adjusted
    Measurements     4, with 2 to spare
    Settled after    3 rounds
    Chi-square test  passed: chi-square 4.11, unit error 1.43
    Outliers         none
    Uncertainties    1.43 times those stated, as asked
    Second places    P

    Coordinates in degrees, with standard deviations and error ellipses in meters
    point      latitude    longitude   north    east   major   minor  axis
    A      52.000000000  1.000000000   fixed
    B      52.000000000  1.004368200   fixed
    P      52.002021375  1.001892847  0.0026  0.0039  0.0039  0.0026    86

    Second places in degrees, with meters away and what each adds to chi-square
    point      latitude    longitude     away  adds
    P      51.997978664  1.001892874  449.822  0.00

    Residuals, measured minus computed, and scores in standard deviations of the residual
    line  kind      from  to  measured  computed  residual  score
    5     distance  A     P   259.7800  259.7775   0.0025m   1.18
    6     distance  P     A   259.7750  259.7775  -0.0025m  -1.18
    7     distance  B     P   281.9350  281.9315   0.0035m   1.65
    8     distance  P     B   281.9280  281.9315  -0.0035m  -1.65

    """

  stderr = second_place_warning_of("P")
  with_tool(() => {
    expect run_command("--a-posteriori", input: input) == CommandResult { stdout, stderr }
  })
}

// As stated, B is uncertain by 2.83 m along a line of 10 m. Enlarged, that's over a third of it.
test "--a-posteriori doesn't move the limit on a line's uncertainty" with scenarios {
  input = """
    ellipsoid 6378137 1/298.257223563
    point A 0 0 fixed
    point B 0 0.0001
    distance A B 5 4
    distance A B 15 4
    bearing A B 90 1
    """

  with_tool(() => {
    outcome = run_command("--a-posteriori", input: input)
    expect outcome.exit_code == 0 and outcome.stderr == ""
    expect outcome.stdout.contains("1.77 times those stated, as asked\n")
    expect outcome.stdout.contains("0.0001  5.0000  5.0000  0.0001    90\n")
  })
}

test "on request, a thin ellipse widens as it would if the uncertainties were larger"
    with scenarios {
  input = """
    ellipsoid 6378137 1/298.257223563
    point A 52 1 fixed
    point P 52.009 1.00009
    distance A P 1000 0.002
    bearing A P 0:20:00 700
    bearing A P 359:40:00 700
    """

  stdout = """
    Ellipsoid        semi-major axis 6378137 m, flattening 1/298.257223563
    Points           1 fixed, 1 adjusted
    Measurements     3, with 1 to spare
    Settled after    3 rounds
    Chi-square test  passed: chi-square 5.88, unit error 2.42
    Outliers         none
    Uncertainties    2.42 times those stated, as asked

    Coordinates in degrees, with standard deviations and error ellipses in meters
    point      latitude    longitude   north    east   major   minor  axis
    A      52.000000000  1.000000000   fixed
    P      52.008987355  1.000000000  0.0297  5.8178  5.8178  0.0297    90

    Residuals, measured minus computed, and scores in standard deviations of the residual
    line  kind      from  to      measured    computed   residual  score
    4     distance  A     P      1000.0000   1000.0000    0.0000m      -  unchecked
    5     bearing   A     P     0:20:00.00  0:00:00.00   1200.00"   2.42
    6     bearing   A     P   359:40:00.00  0:00:00.00  -1200.00"  -2.42

    """

  with_tool(() => {
    expect run_command("--a-posteriori", input: input) == CommandResult { stdout }
  })
}

test "after a failed test, a thin ellipse widens as it would if the uncertainties were larger"
    with scenarios {
  input = """
    ellipsoid 6378137 1/298.257223563
    point A 52 1 fixed
    point P 52.00004 1.0146
    distance A P 1000 0.002
    bearing A P 91 360
    bearing A P 89 360
    """

  stdout = """
    Ellipsoid        semi-major axis 6378137 m, flattening 1/298.257223563
    Points           1 fixed, 1 adjusted
    Measurements     3, with 1 to spare
    Settled after    3 rounds
    Chi-square test  FAILED: chi-square 200.00, unit error 14.14
    Outliers         2, and the worst is the bearing from A to P (line 5)
    Uncertainties    14.14 times those stated, since the test failed

    Coordinates in degrees, with standard deviations and error ellipses in meters
    point      latitude    longitude    north    east    major   minor  axis
    A      52.000000000  1.000000000    fixed
    P      51.999999100  1.014560700  17.4533  0.2653  17.4533  0.2653     0

    Residuals, measured minus computed, and scores in standard deviations of the residual
    line  kind      from  to     measured     computed   residual   score
    4     distance  A     P     1000.0000    1000.0000    0.0000m       -  unchecked
    5     bearing   A     P   91:00:00.00  90:00:00.00   3600.00"   14.14  outlier
    6     bearing   A     P   89:00:00.00  90:00:00.00  -3600.00"  -14.14  outlier

    """

  stderr = warning_of("the bearing from A to P (line 5)")
  expect_run(input, CommandResult { exit_code: 4, stdout, stderr })
}
