// Measurements that are about as fine as the rounding of the positions.
import server/scenarios { CommandResult }
import ../main { adjust_lines, expect_run, refusal_of, second_place_warning_of, with_tool }

test "a residual too small to matter doesn't fail the chi-square test" with scenarios {
  points = "point A 0 0 fixed; point B 1 0 fixed"
  with_tool(() => {
    expect adjust_lines("{points}; bearing A B 6e-166 1; bearing A B 0 1").exit_code == 0
  })
}

test "a bearing that's held by a tiny uncertainty doesn't fail a sound network" with scenarios {
  input = """
    ellipsoid 6378137 1/298.257223563
    point A 52 1 fixed
    point B 52.000126 1.000207
    point C 51.999954 1.000283
    distance A B 19.9999 0.0001
    distance B A 20.0001 0.0001
    distance A C 20.0002 0.0001
    distance B C 20.0007 0.0001
    bearing A B 45:00:00 0.000001
    """

  stdout = """
    Ellipsoid        semi-major axis 6378137 m, flattening 1/298.257223563
    Points           1 fixed, 2 adjusted
    Measurements     5, with 1 to spare
    Settled after    3 rounds
    Chi-square test  passed: chi-square 2.00, unit error 1.41
    Outliers         none
    Uncertainties    from those stated for the measurements
    Second places    C

    Coordinates in degrees, with standard deviations and error ellipses in meters
    point      latitude    longitude   north    east   major   minor  axis
    A      52.000000000  1.000000000   fixed
    B      52.000127100  1.000205920  0.0001  0.0001  0.0001  0.0001    45
    C      51.999953471  1.000281291  0.0001  0.0001  0.0001  0.0001    42

    Second places in degrees, with meters away and what each adds to chi-square
    point      latitude    longitude    away  adds
    C      52.000173623  0.999924617  34.642  0.00

    Residuals, measured minus computed, and scores in standard deviations of the residual
    line  kind      from  to     measured     computed  residual  score
    5     distance  A     B       19.9999      20.0000  -0.0001m  -1.41
    6     distance  B     A       20.0001      20.0000   0.0001m   1.41
    7     distance  A     C       20.0002      20.0002   0.0000m      -  unchecked
    8     distance  B     C       20.0007      20.0007   0.0000m      -  unchecked
    9     bearing   A     B   45:00:00.00  45:00:00.00     0.00"      -  unchecked

    """

  stderr = second_place_warning_of("C")
  expect_run(input, CommandResult { stdout, stderr })
}

test "a fault that rounding could have made is refused, and a larger one is reported"
    with scenarios {
  points = "point A 0 0 fixed; point B 0 0.001 fixed"
  with_tool(() => {
    expect refusal_of("{points}; distance A B 111.319490798 1e-9")
      == "the network is too weak to tell a mistake from rounding, at the distance from A to B (line 3)."
    expect adjust_lines("{points}; distance A B 111.319490793 1e-9").exit_code == 0
    expect adjust_lines("{points}; distance A B 111.319491 1e-9").exit_code == 4
  })
}

test "a refusal for rounding names the line, and says to state a larger uncertainty"
    with scenarios {
  input = """
    ellipsoid 6378137 1/298.257223563
    point A 0 0 fixed
    point B 0 0.002 fixed
    distance A B 222.638981592 1e-9
    """

  stderr = """
    adjust: refused: the network is too weak to tell a mistake from rounding, at the distance from A to B (line 4).
      Its uncertainty is about as small as the rounding of the positions. State a larger one.

    """

  expect_run(input, CommandResult { exit_code: 1, stderr })
}
