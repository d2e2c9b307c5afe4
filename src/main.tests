// These tests run the real main on a simulated machine. Those of its input and output are here,
// with the helpers, and src/command/ has a file for each other subject.
import server/scenarios { CommandResult, run_command, start_command }

// B is 1000 m north of A. Its two distances and its two bearings each average to that.
pub const due_north = """
  ellipsoid 6378137 1/298.257223563
  point A 0 10 fixed
  point B 0:00:30 10.0001  # rough
  distance A B 1000.004 0.01
  distance B A 999.996 0.01
  bearing A B 359:59:59 2
  bearing A B 0:00:01 2
  """

pub fn with_tool(scene: fn()) {
  scenarios.run(main, autostart: false, files: [("north.txt", due_north)], scene)
}

// Runs the tool on a network on WGS84. A semicolon separates its lines.
pub fn adjust_lines(lines: Str) -> CommandResult {
  run_command("", input: lines.replace(";", "\n") + "\nellipsoid 6378137 1/298.257223563")
}

// Returns the first line of the explanation, after checking that nothing was published.
pub fn refusal_of(lines: Str) -> Text {
  outcome = adjust_lines(lines)
  expect outcome.exit_code == 1 and outcome.stdout == ""
  outcome.stderr.lines()[0].trim_prefix("adjust: refused: ")
}

// Runs the tool on standard input, and checks all that it prints and its exit code.
pub fn expect_run(input: Str, expected: CommandResult) {
  with_tool(() => { expect run_command("", input: input) == expected })
}

// The warning for a failed test.
pub fn warning_of(worst: Str) -> Text {
  """
    adjust: warning: the residuals are too large for the stated uncertainties, so don't rely on the coordinates.
      A measurement, a fixed point or an uncertainty may be wrong, or a rough position far out.
      The worst fit is {worst}.

    """
}

pub fn second_place_warning_of(names: Str) -> Text {
  """
    adjust: warning: the measurements allow a second place for {names}.
      Check the rough positions, or add a measurement.

    """
}

test "the whole report is the same from a file and from standard input" with scenarios {
  stdout = """
    Ellipsoid        semi-major axis 6378137 m, flattening 1/298.257223563
    Points           1 fixed, 1 adjusted
    Measurements     4, with 2 to spare
    Settled after    4 rounds
    Chi-square test  passed: chi-square 0.82, unit error 0.64
    Outliers         none
    Uncertainties    from those stated for the measurements

    Coordinates in degrees, with standard deviations and error ellipses in meters
    point     latitude     longitude   north    east   major   minor  axis
    A      0.000000000  10.000000000   fixed
    B      0.009043695  10.000000000  0.0071  0.0069  0.0071  0.0069     0

    Residuals, measured minus computed, and scores in standard deviations of the residual
    line  kind      from  to      measured    computed  residual  score
    4     distance  A     B      1000.0040   1000.0000   0.0040m   0.57
    5     distance  B     A       999.9960   1000.0000  -0.0040m  -0.57
    6     bearing   A     B   359:59:59.00  0:00:00.00    -1.00"  -0.71
    7     bearing   A     B     0:00:01.00  0:00:00.00     1.00"   0.71

    """

  with_tool(() => {
    expect run_command("north.txt") == CommandResult { stdout }
    expect run_command("", input: due_north) == CommandResult { stdout }
    expect run_command("-", input: due_north) == CommandResult { stdout }
  })
}

test "a network can cross the date line, with bearings either side of north" with scenarios {
  input = """
    ellipsoid 6378388 1/297
    point Reef -16:48:00 179:59:00 fixed
    point Cape -16:47:30 -179:58:30 fixed
    point Peak -16.7767 179.9836
    distance Reef Peak 2557.361 0.005
    distance Cape Peak 4733.516 0.005
    distance Reef Cape 4536.603 0.005
    bearing Reef Peak 359:59:58.6 2
    bearing Reef Peak 0:00:01.9 2
    """

  stdout = """
    Ellipsoid        semi-major axis 6378388 m, flattening 1/297
    Points           2 fixed, 1 adjusted
    Measurements     5, with 3 to spare
    Settled after    3 rounds
    Chi-square test  passed: chi-square 3.86, unit error 1.13
    Outliers         none
    Uncertainties    from those stated for the measurements

    Coordinates in degrees, with standard deviations and error ellipses in meters
    point       latitude       longitude   north    east   major   minor  axis
    Reef   -16.800000000   179.983333333   fixed
    Cape   -16.791666667  -179.975000000   fixed
    Peak   -16.776891713   179.983333344  0.0050  0.0054  0.0059  0.0043    52

    Residuals, measured minus computed, and scores in standard deviations of the residual
    line  kind      from  to        measured    computed  residual  score
    5     distance  Reef  Peak     2557.3610   2557.3611  -0.0001m  -0.12
    6     distance  Cape  Peak     4733.5160   4733.5158   0.0002m   0.12
    7     distance  Reef  Cape     4536.6030   4536.5951   0.0079m   1.58
    8     bearing   Reef  Peak  359:59:58.60  0:00:00.09    -1.49"  -0.76
    9     bearing   Reef  Peak    0:00:01.90  0:00:00.09     1.81"   0.93

    """

  expect_run(input, CommandResult { stdout })
}

test "bad input exits with 2" with scenarios {
  with_tool(() => {
    expect run_command("x")
      == CommandResult { exit_code: 2, stderr: "adjust: \"x\": no such file or folder\n" }
    expect run_command("", input: [0xff])
      == CommandResult { exit_code: 2, stderr: "adjust: the input isn't UTF-8 text\n" }
    expect run_command("")
      == CommandResult { exit_code: 2, stderr: "adjust: there's no ellipsoid line\n" }
    expect adjust_lines("point A 0 0; distance A B 1 1")
      == CommandResult { exit_code: 2, stderr: "adjust: line 2: there's no point B\n" }
    expect run_command("--help").stdout.contains("point NAME LATITUDE LONGITUDE [fixed]")
    expect run_command("--help").stdout.contains("direction FROM TO VALUE UNCERTAINTY [SET]")
    expect run_command("--help").stdout.contains("--a-posteriori")
  })
}

test "a name in the wrong case is a mistake in the file" with scenarios {
  input = """
    ellipsoid 6378137 1/298.257223563
    point A 52 1 fixed
    point P 52.001 1
    distance A P 111.3 0.003
    bearing A p 0 2
    """

  expect_run(input, CommandResult { exit_code: 2, stderr: "adjust: line 5: there's no point p\n" })
}

test "a report that can't be written exits with 3" with scenarios {
  with_tool(() => {
    process = start_command("north.txt")
    process.close_output()
    expect process.wait_for_exit(1m) == 3
  })
}
