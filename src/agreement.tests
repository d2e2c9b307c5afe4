test "the tail matches the published 1% points of chi-square" {
  (degrees, limit) = each((1, 6.635), (2, 9.210), (5, 15.086), (100, 135.807), (100_001, 101_044.3))
  expect chi_square_tail(limit, degrees).is_near(0.01, 1e-5)
  expect Agreement { degrees_of_freedom: degrees, chi_square: limit * 0.999 }.verdict() == :passed
  expect Agreement { degrees_of_freedom: degrees, chi_square: limit * 1.001 }.verdict() == :failed
}

test "a perfect fit passes, a wild one fails, and one with nothing to spare isn't tested" {
  expect Agreement { degrees_of_freedom: each(1, 2), chi_square: each(0.0, 1e-30) }.verdict()
    == :passed
  expect Agreement { degrees_of_freedom: each(1, 2), chi_square: 1e40 }.verdict() == :failed
  expect Agreement { degrees_of_freedom: 0, chi_square: 1e-20 }.verdict() == :untested
}

test "uncertainties grow when the test fails, and never shrink" (degrees: u8, hundredths: u16) {
  is_a_posteriori = each(false, true)
  expect Agreement { degrees_of_freedom: 4, chi_square: 100.0 }.enlargement(is_a_posteriori) == 5.0
  expect Agreement { degrees_of_freedom: degrees, chi_square: F64(hundredths) / 100.0 }.enlargement(
    is_a_posteriori
  ) >= 1.0
}

test "no chi-square that's at most its average fails, however small" (degrees: u8) {
  degrees_of_freedom = 1 + Size(degrees)
  var chi_square = F64(degrees_of_freedom)
  while chi_square > 0.0 {
    expect Agreement { degrees_of_freedom, chi_square }.verdict() == :passed
    chi_square /= if 1e-300 < chi_square < 1e-9 { 1e10 } else { 2.0 }
  }
}
