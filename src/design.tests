import ./samples

// The example's ETD34, with 45 turns of 1 mm wire and a gap of 1.5 mm.
fn example_design(need: Requirement) -> Design {
  etd34 = samples.core("ETD34")
  ripples = ripples_of(need, etd34, 1.5, 45)
  Design {
    coil: wind(need, etd34.core, samples.wire("1.00 mm"), 45) else panic("it fits"),
    gap_mm: 1.5,
    peak: at_peak(need, etd34, 1.5, 45, :lesser) else panic("it's on the curve"),
    ripples,
    core_loss_w: worst_core_loss_w(need, etd34, ripples) else panic("it's on the curves"),
  }
}

test "a design agrees with a separate calculation" {
  design = example_design(samples.buck().requirement)
  expect design.coil.winding.layers == 3 and design.coil.winding.last_layer_turns == 7
  expect design.coil.length_m.is_near(2.2864, 1e-4)
  expect design.peak.flux_mt.is_near(276.43, 0.01)
  expect design.peak.inductance_uh.is_near(212.95, 0.01)
  expect design.ripples.largest_mt().is_near(32.80, 0.01)
  expect design.core_loss_w.is_near(0.02250, 1e-5)
}

test "with a steady current, the temperature is that of the closed formula" {
  need = Requirement { ..samples.buck().requirement, ripple_a: 0.0 }
  design = example_design(need)
  expect design.core_loss_w == 0.0

  // The loss is linear in the temperature T: cold * (1 + 0.00393 * (T - 20)) = per_kelvin * (T -
  // 40).
  cold = 25.0 * 0.021952 * design.coil.length_m
  per_kelvin = 12.0 * 0.0049
  expected = (cold * (1.0 - 0.00393 * 20.0) + per_kelvin * 40.0) / (per_kelvin - cold * 0.00393)
  expect design.temperature_c(need, samples.core("ETD34").core).is_near(expected, 1e-3)
}

test "losses and cooling balance at the temperature, and the part doesn't stay under a lower one" {
  (need, core) = (samples.buck().requirement, samples.core("ETD34").core)
  design = example_design(need)
  celsius = design.temperature_c(need, core)
  expect design.loss_w(need, celsius).is_near(cooling_w(need, core, celsius), 1e-9)
  expect not design.stays_under(need, core, celsius - 1e-6)
}

test "a part in thermal runaway stays under no temperature" {
  need = Requirement { ..samples.buck().requirement, cooling_w_per_m2_k: 0.5 }
  expect not example_design(need)
    .stays_under(need, samples.core("ETD34").core, each(41.0, 100.0, 1000.0))
}

test "a part that settles exactly at the limit isn't under it" {
  (need, core) = (samples.buck().requirement, samples.core("ETD34").core)
  var design = example_design(need)
  design.coil.length_m = 0.0
  design.core_loss_w = cooling_w(need, core, 100.0)
  expect not design.stays_under(need, core, 100.0) and design.stays_under(need, core, 100.001)
}

const narrow_loss: core_loss.Points = [(10.0, 1.0), (20.0, 8.0)]

test "the largest ripple gives the core loss, whichever part has it" {
  (need, etd34) = (samples.buck().requirement, samples.etd34_with_loss(narrow_loss))
  (nominal_mt, low_mt, high_mt) = each((18.0, 10.0, 15.0), (15.0, 18.0, 15.0), (15.0, 15.0, 18.0))
  ripples = Ripples { nominal_mt, low_mt, high_mt }
  expect ripples.largest_mt() == 18.0 and uncovered_mt(need, etd34, ripples) is none

  // The curve is the cube of a tenth of the amplitude, and the core has 7,632.06 mm³.
  expect worst_core_loss_w(need, etd34, ripples) is some(watts)
    and watts.is_near(5.832 * 7.63206e-3, 1e-9)
}

test "the loss curves have to cover all three ripples, and the first that they miss is quoted" {
  (need, etd34) = (samples.buck().requirement, samples.etd34_with_loss(narrow_loss))
  (nominal_mt, low_mt, high_mt, expected) = each(
    (21.0, 9.0, 22.0, 21.0),
    (21.0, 15.0, 15.0, 21.0),
    (15.0, 9.0, 22.0, 9.0),
    (15.0, 9.0, 15.0, 9.0),
    (15.0, 15.0, 22.0, 22.0),
  )
  ripples = Ripples { nominal_mt, low_mt, high_mt }
  expect worst_core_loss_w(need, etd34, ripples) is none
  expect uncovered_mt(need, etd34, ripples) == expected
}
