fn ac_ratio(wire: Conductor, layers: Int) -> F64 { wire.ac_ohms(1.0, layers) / wire.dc_ohms(1.0) }

test "resistance agrees with the wire tables" {
  // 18 AWG has 20.95 ohms per kilometer at 20 °C, and 25.48 at 75 °C.
  expect Conductor(1.0237, 1.1, 20.0, 1.0).dc_ohms(1000.0).is_near(20.95, 0.01)
  expect Conductor(1.0237, 1.1, 75.0, 1.0).dc_ohms(1000.0).is_near(25.48, 0.01)
}

test "Dowell's terms agree with his curves, at one skin depth" {
  (skin, proximity) = dowell_terms(1.0)
  expect skin.is_near(1.0856, 1e-4) and proximity.is_near(0.1602, 1e-4)
}

test "the formulas meet their limits with no step" {
  edge = each(0.02, 30.0)
  below = dowell_terms(edge * (1.0 - 1e-12))
  above = dowell_terms(edge * (1.0 + 1e-12))
  expect (below.0 / above.0).is_near(1.0, 1e-8) and (below.1 / above.1).is_near(1.0, 1e-8)
}

test "a slow ripple meets only the DC resistance" {
  expect ac_ratio(Conductor(0.5, 0.55, 20.0, 1e-9), 10).is_near(1.0, 1e-12)
}

test "a fast ripple meets more resistance with every layer" {
  // At 1 MHz the skin depth is 0.06608 mm, so these wires act like a foil 12.62 depths thick.
  wire = Conductor(1, 1, 20.0, 1000.0)
  expect ac_ratio(wire, 1).is_near(12.62, 0.01)
  expect ac_ratio(wire, 2).is_near(3.0 * 12.62, 0.03)
}

test "the loss is that of the triangle's RMS current" {
  wire = Conductor(1, 1.1, 20.0, 1e-9)
  (ripple, mean_square) = each((0.0, 9.0), (3.0, 3.0), (6.0, 3.0), (1.0, 19.0 / 3.0))
  expect wire.loss_w(2.0, 1, 3.0, ripple).is_near(mean_square * wire.dc_ohms(2.0), 1e-12)
}

test "no wire, temperature or frequency that a job allows is out of a Conductor's range" {
  copper: Length = each(0.001, 1, 10_000)
  outer: Length = if each(true, false) { copper } else { 10_000 }
  wire = Conductor(copper, outer, each(-200.0, 1000.0), F64(10).powi(each(-9..=9)))
  expect ac_ratio(wire, 2) >= 1.0
}
