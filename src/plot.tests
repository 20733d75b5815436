import ./exponent { Stretch }

test "the stretch is marked, and the plateau is cut short" {
  levels = List.filled_by(40, i => min(-11.0 + F64(i), 0.0))
  curve = Curve { stride: 2, levels, unrelated_level: 0.0 }
  lines = draw(curve, :fitted(Stretch { first: 2, last: 10, start_level: -9.0, slope: 1.0 }))
    .lines()
    .map(line => "{line}")
  expect lines[1].starts_with("   0.0 |------") and lines[1].ends_with("--.")
  expect lines[9..13] == ["       |         *", "       |      *", "       |   .", " -11.0 |."]
  expect lines[14].ends_with(" 40 samples")
}

test "a flat curve can be drawn" {
  curve = Curve { stride: 1, levels: [-3.0, -3.0], unrelated_level: -3.0 }
  expect draw(curve, :withheld(:curve_too_short)).contains("  -3.0 |.---")
}
