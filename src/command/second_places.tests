// Points whose own measurements fit about as well somewhere else.
import server/scenarios { CommandResult }
import ../main { adjust_lines, expect_run, second_place_warning_of, warning_of, with_tool }

// Returns the rows of the table of second places, after checking that the warnings agree with it.
fn second_places_of(lines: Str) -> List<Text> {
  outcome = adjust_lines(lines)
  parts = outcome.stdout.split_text("\n\n").list()
  has_any = parts.size == 4
  expect outcome.exit_code == 0 and outcome.stderr.is_empty() != has_any
  expect parts[0].contains("\nSecond places") == has_any
  if has_any { parts[2].lines()[2..].map(line => copy line) } else { [] }
}

test "a point that two distances hold is reported with its second place" with scenarios {
  input = """
    ellipsoid 6378137 1/298.257223563
    point A 52.0000000 1.0000000 fixed
    point B 52.0000000 1.0145607 fixed
    point P 51.9999 1.0058
    distance A P 400.500 0.003
    distance B P 600.330 0.003
    """

  stdout = """
    Ellipsoid        semi-major axis 6378137 m, flattening 1/298.257223563
    Points           2 fixed, 1 adjusted
    Measurements     2, with 0 to spare
    Settled after    5 rounds
    Chi-square test  not possible, so a mistake in a measurement wouldn't show
    Outliers         none
    Uncertainties    from those stated for the measurements
    Second places    P

    Coordinates in degrees, with standard deviations and error ellipses in meters
    point      latitude    longitude   north    east   major   minor  axis
    A      52.000000000  1.000000000   fixed
    B      52.000000000  1.014560700   fixed
    P      51.999820784  1.005824316  0.0510  0.0022  0.0510  0.0021     0

    Second places in degrees, with meters away and what each adds to chi-square
    point      latitude    longitude    away  adds
    P      52.000179648  1.005824304  39.930  0.00

    Residuals, measured minus computed, and scores in standard deviations of the residual
    line  kind      from  to  measured  computed  residual  score
    5     distance  A     P   400.5000  400.5000   0.0000m      -  unchecked
    6     distance  B     P   600.3300  600.3300   0.0000m      -  unchecked

    """

  stderr = second_place_warning_of("P")
  expect_run(input, CommandResult { stdout, stderr })
}

test "second places are in the order of the points, and their warning follows the test's"
    with scenarios {
  input = """
    ellipsoid 6378137 1/298.257223563
    point A 52.0000000 1.0000000 fixed
    point B 52.0000000 1.0145607 fixed
    point Well 51.9973 1.0095
    point Gate 52.0045 1.0044
    point Barn 52.0013 1.0204
    distance A Gate 583.089 0.003
    distance B Gate 860.206 0.003
    bearing A Gate 30:57:58 3
    bearing B Gate 305:32:35 3
    distance Gate Barn 1154.274 0.003
    distance B Barn 427.196 0.003
    distance A Well 718.631 0.003
    distance Well B 458.713 0.003
    """

  stdout = """
    Ellipsoid        semi-major axis 6378137 m, flattening 1/298.257223563
    Points           2 fixed, 3 adjusted
    Measurements     8, with 2 to spare
    Settled after    3 rounds
    Chi-square test  FAILED: chi-square 39.07, unit error 4.42
    Outliers         2, and the worst is the bearing from A to Gate (line 9)
    Uncertainties    4.42 times those stated, since the test failed
    Second places    Well and Barn

    Coordinates in degrees, with standard deviations and error ellipses in meters
    point      latitude    longitude   north    east   major   minor  axis
    A      52.000000000  1.000000000   fixed
    B      52.000000000  1.014560700   fixed
    Well   51.997303798  1.009508097  0.0172  0.0113  0.0173  0.0111   172
    Gate   52.004493674  1.004368280  0.0124  0.0130  0.0132  0.0123    66
    Barn   52.001348024  1.020385051  0.0346  0.0123  0.0349  0.0113   172

    Second places in degrees, with meters away and what each adds to chi-square
    point      latitude    longitude     away  adds
    Well   52.002696608  1.009508365  600.044  0.00
    Barn   51.996162213  1.014382295  709.160  0.00

    Residuals, measured minus computed, and scores in standard deviations of the residual
    line  kind      from  to        measured      computed  residual  score
    7     distance  A     Gate      583.0890      583.0894  -0.0004m  -0.53
    8     distance  B     Gate      860.2060      860.1997   0.0063m   6.23  outlier
    9     bearing   A     Gate   30:57:58.00   30:57:40.34    17.66"   6.25  outlier
    10    bearing   B     Gate  305:32:35.00  305:32:35.52    -0.52"  -0.18
    11    distance  Gate  Barn     1154.2740     1154.2740   0.0000m      -  unchecked
    12    distance  B     Barn      427.1960      427.1960   0.0000m      -  unchecked
    13    distance  A     Well      718.6310      718.6310   0.0000m      -  unchecked
    14    distance  Well  B         458.7130      458.7130   0.0000m      -  unchecked

    """

  stderr =
    warning_of("the bearing from A to Gate (line 9)") + second_place_warning_of("Well and Barn")
  expect_run(input, CommandResult { exit_code: 4, stdout, stderr })
}

test "a distance crosses a bearing again only if the bearing starts outside it" with scenarios {
  outside = "point A 52 1 fixed; point B 51.9919114 1.0043682 fixed; point P 52.0011 1.0047"
  inside = "point A 52 1 fixed; point B 51.9991013 1.0043682 fixed; point P 52.0036 1.0047"
  with_tool(() => {
    expect second_places_of("{outside}; distance A P 343.628 0.003; bearing B P 1:14:08 3")
      == ["P      51.998797930  1.004608828  253.808  0.00"]
    expect second_places_of("{inside}; distance A P 512.237 0.003; bearing B P 2:17:25 3")
      .is_empty()
  })
}

test "a second place has to add less than 10 to chi-square" with scenarios {
  both = "point A 52 1 fixed; point B 52 1.0145607 fixed; point P 52.0009 1.0074"
    + "; distance A P 516.764 0.01; distance B P 503.032 0.01"

  with_tool(() => {
    expect second_places_of(
      "{both}; point C 51.9999972 1.0232971 fixed; distance C P 1097.579 0.01"
    ) == ["P      51.999101502  1.007382118  199.969  9.64"]
    expect second_places_of(
      "{both}; point C 51.9999971 1.0232971 fixed; distance C P 1097.580 0.01"
    ).is_empty()
  })
}

test "the report lists every second place, though the warning names only ten" with scenarios {
  points = List.filled_by(12, index => {
    "point P{index} 0.005 0.005; distance A P{index} {780 + index} 0.01; distance B P{index} 780 0.01"
  })

  lines = "point A 0 0 fixed; point B 0 0.01 fixed; {points.join(";")}"
  with_tool(() => {
    expect second_places_of(lines).size == 12
    expect adjust_lines(lines).stderr
      .contains(" for P0, P1, P2, P3, P4, P5, P6, P7, P8, P9 and 2 more.\n")
  })
}

test "an angle's arc crosses a distance again" with scenarios {
  input = """
    ellipsoid 6378137 1/298.257223563
    point A 52.0000000 1.0000000 fixed
    point B 52.0000000 1.0043682 fixed
    point P 52.00390 1.00190
    direction P A 56:40:59.7 2
    direction P B 18:35:56.2 2
    distance P A 452.837 0.003
    """

  stdout = """
    Ellipsoid        semi-major axis 6378137 m, flattening 1/298.257223563
    Points           2 fixed, 1 adjusted
    Measurements     3, with 0 to spare
    Settled after    3 rounds
    Chi-square test  not possible, so a mistake in a measurement wouldn't show
    Outliers         none
    Uncertainties    from those stated for the measurements
    Second places    P

    Coordinates in degrees, with standard deviations and error ellipses in meters
    point      latitude    longitude   north    east   major   minor  axis
    A      52.000000000  1.000000000   fixed
    B      52.000000000  1.004368200   fixed
    P      52.003898463  1.001893162  0.0076  0.0266  0.0275  0.0029   105

    Second places in degrees, with meters away and what each adds to chi-square
    point      latitude    longitude     away  adds
    P      52.002066608  1.005680412  330.437  0.00

    Sets of directions, with the true bearing of each zero and its standard deviation
    station  set          zero  deviation
    P        -    140:00:08.53     11.27"

    Residuals, measured minus computed, and scores in standard deviations of the residual
    line  kind       from  to     measured     computed  residual  score
    5     direction  P     A   56:40:59.70  56:40:59.70     0.00"      -  unchecked
    6     direction  P     B   18:35:56.20  18:35:56.20     0.00"      -  unchecked
    7     distance   P     A      452.8370     452.8370   0.0000m      -  unchecked

    """

  stderr = second_place_warning_of("P")
  expect_run(input, CommandResult { stdout, stderr })
}
