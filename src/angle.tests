test "bearings either side of north are close together" {
  expect bearing_gap(0.25, 359.5) == 0.75
  expect bearing_gap(359.5, 0.25) == -0.75
  expect bearing_gap(360.0, 0.0) == 0.0
  expect bearing_gap(180.25, 179.75) == 0.5
}

test "reads decimal degrees, and degrees, minutes and seconds" {
  expect parse("-12.5") == -12.5
  expect parse("12:30:00") == 12.5
  expect parse("+12:30:00.0") == 12.5
  expect parse("-0:30:00") == -0.5
  expect parse("0:00:03.6") is some(degrees) and degrees.is_near(0.001, 1e-15)
}

test "refuses what isn't an angle" {
  expect parse(each("", "north", "nan", "inf", "1:2", "1:2:3:4", "1::3", "1:2:", "1.5:0:0")) is none
  expect parse(each("1:60:0", "1:0:60", "1:-2:3", "1:2:-3", "1:2:1e1", "-+1:2:3", "--1:2:3"))
    is none
}

test "a bearing that rounds up carries" {
  expect format_bearing(12.5) == "12:30:00.00"
  expect format_bearing(12.999_999_9) == "13:00:00.00"
  expect format_bearing(359.999_999_9) == "0:00:00.00"
}

test "a bearing reads back as it was written" (fraction: u32) {
  bearing = Bearing(360.0 * F64(fraction) / 4_294_967_295.0)
  read_back = parse(format_bearing(bearing)) else panic("it should be an angle")
  expect bearing_gap(bearing, Bearing(read_back)).abs() * arcseconds_per_degree <= 0.005_001
}

test "a turn goes clockwise, and comes round past north" {
  expect turned(10.0, 20.0) == 30.0 and turned(350.0, 20.0) == 10.0 and turned(10.0, -20.0) == 350.0
}
