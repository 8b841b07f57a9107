test "a typed width is rounded to hundredths as it's written, and held from 0 to 10" {
  (typed, width) = each(
    (0.126, "0.13"),
    (0.145, "0.15"),
    (1.005, "1.01"),
    (0.004, "0"),
    (1e-300, "0"),
    (-0.0, "0"),
    (-1.0, "0"),
    (9.996, "10"),
    (1e300, "10"),
  )

  expect written(nearest_width(typed)) == width
}

test "every width is shown in at most two decimals, and reads back the same" {
  for units in 0..=1000 {
    width = Hundredths.units(units)
    expect Hundredths.read(written(width)) == width and nearest_width(F64(width)) == width
  }
}
