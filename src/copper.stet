// The resistance of a winding, to direct current and to the ripple.
part proofs/copper

import math { pi }
import ./units { Length, meters, mu_0 }

// A wire at one temperature and frequency.
pub type Conductor { ohms_per_meter: F64, skin_factor: F64, proximity_factor: F64 }
  where 0.0 <= ohms_per_meter <= 1e6, 0.0 <= skin_factor <= 1e9, 0.0 <= proximity_factor <= 1e9

// Annealed copper, in ohm-meters.
fn resistivity(celsius: F64) -> F64 { 1.7241e-8 * (1.0 + 0.00393 * (celsius - 20.0)) }

// Returns Dowell's terms for the skin and proximity effects, for a layer that's `x` skin depths
// thick. His formulas cancel to nothing for a thin layer and overflow for a thick one, so there
// they give way to their limits.
fn dowell_terms(x: F64) -> (F64, F64) {
  if x < 0.02 { return (1.0 + 4.0 * x.powi(4) / 45.0, x.powi(4) / 6.0) }
  if x > 30.0 { return (x, x) }
  skin = ((2.0 * x).sinh() + (2.0 * x).sin()) / ((2.0 * x).cosh() - (2.0 * x).cos())
  proximity = (x.sinh() - x.sin()) / (x.cosh() + x.cos())
  (x * skin, x * proximity)
}

pub fn Conductor.new(copper: Length, outer: Length, celsius: F64, frequency_khz: F64) -> Conductor {
  diameter = meters(copper)
  skin_depth = (resistivity(celsius) / (pi * frequency_khz * 1e3 * mu_0)).sqrt()

  // A layer of round wires acts like a foil of this thickness.
  foil = (pi / 4.0).pow(0.75) * diameter * (diameter / meters(outer)).sqrt()
  (skin_factor, proximity_factor) = dowell_terms(foil / skin_depth)
  Conductor {
    ohms_per_meter: resistivity(celsius) / (pi * diameter * diameter / 4.0),
    skin_factor,
    proximity_factor,
  }
}

pub fn Conductor.dc_ohms(self, length_m: F64) -> F64 { @ohms_per_meter * length_m }

// A layer that's partly filled counts as a whole one, which errs toward more loss.
pub fn Conductor.ac_ohms(self, length_m: F64, layers: Int) -> F64 {
  count = F64(layers)
  @dc_ohms(length_m) * (@skin_factor + 2.0 * (count * count - 1.0) / 3.0 * @proximity_factor)
}

// Returns the loss in watts from a triangular current that falls by `ripple` from its peak. All of
// the ripple is counted at its fundamental frequency.
pub fn Conductor.loss_w(self, length_m: F64, layers: Int, peak: F64, ripple: F64) -> F64 {
  mean = peak - ripple / 2.0
  mean * mean * @dc_ohms(length_m) + ripple * ripple / 12.0 * @ac_ohms(length_m, layers)
}
