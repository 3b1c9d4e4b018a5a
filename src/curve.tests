fn curve_of(rows: [(Flow, Pressure)]) -> Curve {
  Curve { rows: rows.map(((flow, pressure)) => Row { flow, pressure }) }
}

test "a table is read at its rows and between them, but not beyond its ends" {
  curve = curve_of([(10, 100), (20, 400), (40, 1600)])
  expect curve.at(10) == 100 and curve.at(20) == 400 and curve.at(40) == 1600
  expect curve.at(15) == 250 and curve.at(39) == 1540
  expect curve.at(9) is none and curve.at(41) is none
}

test "a falling table is read at the largest values" {
  top = Int(1_000_000_000_000)
  expect curve_of([(0, top), (top, 0)]).at(top / 4) == top / 4 * 3
}

test "a loss along a duct is rounded once, and not for each metre" {
  expect curve_of([(0, 0), (3, 2)]).along(3000 * million, 1) == 2000
  top = Int(1_000_000_000_000)
  expect curve_of([(0, top), (top, top)]).along(top, 1) == top * million
}

test "the extremes of a table are at the ends of the range, or at a row between them" {
  curve = curve_of([(10, 100), (20, 400), (30, 50), (40, 250)])
  expect curve.extremes(12, 18) == (160, 340)
  expect curve.extremes(15, 22) == (250, 400)
  expect curve.extremes(15, 35) == (50, 400)
  expect curve.extremes(20, 20) == (400, 400)
}

test "a slower fan's airflows go with its speed, and its pressures with the square" {
  fan = curve_of([(0, 120_000_000), (300_000_000, 40_000_000)])
  expect fan.at_speed(70) == curve_of([(0, 58_800_000), (210_000_000, 19_600_000)])
  expect fan.at_speed(100) == fan

  top = Int(1_000_000_000_000)
  expect curve_of([(0, top), (top, 0)]).at_speed(99)
    == curve_of([(0, 980_100_000_000), (990_000_000_000, 0)])
}

test "a slower fan's rows are rounded once, with halves up, and may not meet" {
  expect curve_of([(1, 1), (3, 2), (5, 10)]).at_speed(50) == curve_of([(1, 0), (2, 1), (3, 3)])
  expect curve_of([(49, 4999), (50, 5000)]).at_speed(1) == curve_of([(0, 0), (1, 1)])
  expect curve_of([(0, 9), (50, 9), (149, 9)]).at_speed(1) is none
}
