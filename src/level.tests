test measure {
  100, 100 => 0
  200, 100 => octave
  25, 100  => (-2 * octave)
  300, 100 => 6492
}

fn is_close(duration: Milliseconds, dot: StartingDot) -> Bool {
  measured = to_ratio(F64(measure(duration, dot)))
  exact = F64(duration) / F64(dot)

  // A ratio is cut off after ratio_bits, which only shows in the very smallest.
  (measured - exact).abs() <= exact / 900.0 + 0.000_001
}

test "a level is within about 0.1% of the true ratio" (duration: Milliseconds, dot: StartingDot) {
  expect is_close(duration, dot)
}

test "the extremes can be measured" { expect is_close(each(1, 1_000_000_000_000), each(1, 60_000)) }

test "a whole number of dots has one level, at every starting speed" {
  for dots in [u8(1), 3, 7, 21] {
    level = of_dots(dots)
    for dot in 1..=60_000 { expect measure(Int(dots) * dot, dot) == level }
  }
}
