test "a figure gets the fewest decimals that put it beyond its limit" {
  expect excess_pressure(56_000_000) == "56.00 Pa"
  expect excess_pressure(6000) == "0.01 Pa"
  expect excess_pressure(449) == "0.0004 Pa"
  expect excess_pressure(1) == "0.000001 Pa"

  expect speed_over(2_206_000.0, 2_205_000) == "2.21 m/s"
  expect speed_over(2_204_000.0, 2_203_000) == "2.204 m/s"
  expect speed_over(2_200_004.6, 2_200_000) == "2.200005 m/s"

  expect deviation_over(89_996.0, 100_000, 100_000) == "-10.004%"
  expect deviation_over(109_970.0, 100_000, 99_600) == "+10.0%"
  expect deviation_over(100_040.0, 100_000, 100) == "+0.04%"
}

test "a figure never gets more than six decimals" {
  expect speed_over(2_200_000.2, 2_200_000) == "2.200000 m/s"
}

test "a speed limit is written in full, with at least two decimals" {
  expect speed_in_full(6_000_000) == "6.00 m/s"
  expect speed_in_full(2_205_000) == "2.205 m/s"
  expect speed_in_full(999_999_999_999) == "999999.999999 m/s"
}

test "a speed that's over its limit always reads so" (limit: Speed, excess: u16) {
  over = speed_over(F64(limit + 1 + excess), limit)
  expect over.trim_suffix(" m/s").to_float() is some(speed)
    and speed_in_full(limit).trim_suffix(" m/s").to_float() is some(allowed)
    and speed > allowed
}
