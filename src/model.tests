// A slow model of the search, which shares none of its code. It tries every design, lays the turns
// one at a time, finds the flux by bisection and lets the part warm up step by step.
import math { pi }
import ./circuit { Slope }
import ./core_loss { Curve }
import ./job { Candidate, Core, Requirement, Wire }
import ./samples
import ./units { Millimeters, Money }
import ./winding { Window }

const mu = 4e-7 * pi

// No window in drawn_jobs.tests holds more: it has at most 12 mm by 3 mm, and a wire is at least
// 0.55 mm thick.
const max_turns = 105

fn in_meters(length: Millimeters) -> F64 { F64(length.units) * 1e-9 }

// Returns the layers and the meters of wire, or none if a turn would stick out of the window.
fn lay(turns: Int, window: Window, outer: Millimeters, tape: Millimeters) -> (Int, F64)? {
  var along: Millimeters = 0, floor: Millimeters = 0, layers = 1, length = 0.0
  for _ in 0..turns {
    if along + outer > window.length_mm {
      along = 0
      floor += outer + tape
      layers += 1
    }

    along += outer
    if along > window.length_mm or floor + outer > window.depth_mm { return none }
    length += in_meters(window.perimeter_mm)
      + 2.0 * pi * (in_meters(floor) + in_meters(outer) / 2.0)
  }

  (layers, length)
}

// Returns the ampere-turns that the gap takes for each tesla.
fn air_drive(core: Core, gap: F64) -> F64 {
  if gap == 0.0 { return 0.0 }
  ratio = 2.0 * in_meters(core.window.length_mm) / gap
  gap / mu / (1.0 + gap / (core.area_mm2 * 1e-6).sqrt() * ratio.ln())
}

// Returns the incremental inductance in henries, by the slope of the stretch after a point.
pub fn stretch_henries(part: Candidate, gap: F64, turns: F64, point: Int) -> F64 {
  (low, high) = (part.material.magnetization[point], part.material.magnetization[point + 1])
  iron = in_meters(part.core.path_mm) * (high.0 - low.0) / ((high.1 - low.1) * 1e-3)
  turns * turns * part.core.area_mm2 * 1e-6 / (iron + air_drive(part.core, gap))
}

fn last_henries(part: Candidate, gap: F64, turns: F64) -> F64 {
  stretch_henries(part, gap, turns, part.material.magnetization.size - 2)
}

// Returns the flux density in teslas and the stretch that it's on, or none from the curve's last
// stretch on.
fn magnetize(part: Candidate, gap: F64, turns: F64, amperes: F64) -> (F64, Int)? {
  (curve, path) = (part.material.magnetization, in_meters(part.core.path_mm))
  air = air_drive(part.core, gap)

  var low = 0.0, high: F64 = curve[curve.size - 2].0, teslas = 0.0, i = 0
  if high * path + curve[curve.size - 2].1 * 1e-3 * air <= turns * amperes.abs() { return none }
  for _ in 0..50 {
    field = (low + high) / 2.0
    i = 0
    while curve[i + 1].0 < field { i += 1 }
    slope = (curve[i + 1].1 - curve[i].1) * 1e-3 / (curve[i + 1].0 - curve[i].0)
    teslas = curve[i].1 * 1e-3 + slope * (field - curve[i].0)
    if field * path + teslas * air < turns * amperes.abs() { low = field } else { high = field }
  }

  (teslas * amperes.sign(), i)
}

// One part of a batch, with its own magnetization curve, and its own gap in meters.
pub data Real { part: Candidate, gap: F64 }

// Each of `wider` and `softer` goes from -1 to 1 across its tolerance, toward the low part.
pub fn real_part(part: Candidate, gap: Millimeters, wider: F64, softer: F64) -> Real {
  var changed = part
  factor = 1.0 - softer * part.material.tolerance_percent / 100.0
  samples.set_magnetization(
    edit changed,
    part.material.magnetization.map(point => (point.0 / factor, point.1)),
  )
  off = if gap == 0 { 0.0 } else { wider * in_meters(part.core.gap.tolerance_mm) }
  Real { part: changed, gap: max(in_meters(gap) + off, 0.0) }
}

pub data Parts { nominal: Real, low: Real, high: Real }

pub fn parts_with(part: Candidate, gap: Millimeters) -> Parts {
  Parts {
    nominal: real_part(part, gap, 0.0, 0.0),
    low: real_part(part, gap, 1.0, 1.0),
    high: real_part(part, gap, -1.0, -1.0),
  }
}

// Returns the inductance in henries that the part is credited with on a stretch.
pub fn Real.henries(self, turns: F64, stretch: Int, slope: Slope = :lesser) -> F64 {
  own = stretch_henries(@part, @gap, turns, stretch)
  if slope is :own { own } else { min(own, stretch_henries(@part, @gap, turns, stretch + 1)) }
}

pub fn Real.magnetized(self, turns: F64, amperes: F64) -> (F64, Int) {
  magnetize(@part, @gap, turns, amperes) else panic("a part is past the high part's peak")
}

fn Real.amplitude_mt(self, need: Requirement, turns: F64) -> F64 {
  (top, _) = @magnetized(turns, need.peak_a)
  (bottom, _) = @magnetized(turns, need.peak_a - need.ripple_a)
  (top - bottom) * 500.0
}

// Returns the inductance in henries that a design is credited with, or none if it's beyond the
// data.
pub fn Parts.henries(self, turns: F64, amperes: F64, slope: Slope = :lesser) -> F64? {
  (_, last) = try magnetize(@high.part, @high.gap, turns, amperes)
  (_, first) = @low.magnetized(turns, amperes)
  var least = F64.infinity()
  for stretch in first..=last { least = min(least, @low.henries(turns, stretch, slope)) }
  least
}

pub fn Parts.amplitudes_mt(self, need: Requirement, turns: F64) -> List<F64> {
  [@nominal, @low, @high].map(real => real.amplitude_mt(need, turns))
}

// Reads a value off a plot whose axes are logarithmic, except next to a zero.
fn read_plot(points: [(F64, F64)], x: F64) -> F64? {
  if points.first_where(point => point.0 == x) is some(point) { return point.1 }
  for i in 1..points.size {
    ((x0, y0), (x1, y1)) = (points[i - 1], points[i])
    if not (x0 < x < x1) { continue }
    if y0 == 0.0 { return y1 * x / x1 }
    return (y0.ln() + (y1.ln() - y0.ln()) * (x.ln() - x0.ln()) / (x1.ln() - x0.ln())).exp()
  }

  none
}

// Returns the nearest curve at or below the frequency, and the nearest at or above it.
pub fn nearest_curves(need: Requirement, part: Candidate) -> [Curve; 2]? {
  below = try part.material.loss.last_where(curve => curve.frequency_khz <= need.frequency_khz)
  above = try part.material.loss.first_where(curve => curve.frequency_khz >= need.frequency_khz)
  [below, above]
}

fn core_watts(need: Requirement, part: Candidate, amplitude_mt: F64) -> F64? {
  if need.ripple_a == 0.0 { return 0.0 }
  var by_frequency = List<(F64, F64)>()
  for curve in try nearest_curves(need, part) {
    points: List<(F64, F64)> = curve.points.map(point => (F64(point.0), F64(point.1)))
    by_frequency.push((curve.frequency_khz, try read_plot(points, amplitude_mt)))
  }

  density = try read_plot(by_frequency, need.frequency_khz)
  density * 1e3 * part.core.area_mm2 * 1e-6 * in_meters(part.core.path_mm)
}

fn copper_watts(need: Requirement, wire: Wire, layers: Int, length: F64, celsius: F64) -> F64 {
  rho = 1.7241e-8 * (1.0 + 0.00393 * (celsius - 20.0))
  diameter = in_meters(wire.copper_mm)
  ohms = 4.0 * rho * length / (pi * diameter * diameter)

  // Dowell's square wire of the same area, and the share of the layer that it fills.
  side = diameter * pi.sqrt() / 2.0
  x = side * (pi * need.frequency_khz * 1e3 * mu * side / in_meters(wire.outer_mm) / rho).sqrt()
  skin = ((2.0 * x).sinh() + (2.0 * x).sin()) / ((2.0 * x).cosh() - (2.0 * x).cos())
  proximity = (x.sinh() - x.sin()) / (x.cosh() + x.cos())
  factor = x * (skin + F64(2 * (layers * layers - 1)) / 3.0 * proximity)
  ohms * ((need.peak_a - need.ripple_a / 2.0).powi(2) + factor * need.ripple_a.powi(2) / 12.0)
}

pub data Working {
  turns: Int,
  gap: Millimeters,
  is_stocked: Bool,
  wire: Size,  // its position in the job
  cost: Money,
  watts: F64,  // at the temperature limit
  celsius: F64,
}

// A design that would work on its copper loss alone, but whose core loss isn't known.
pub data Unjudged { turns: Int, cost: Money, amplitude_mt: F64 }

pub data Outcome {
  working: List<Working> = [],
  most_turns_in_window: Int = 0,
  most_turns_on_curve: Int = 0,
  most_uh: F64? = none,
  unmeasured: List<(Int, Millimeters)> = [],  // turns and gaps whose core loss isn't known
  unjudged: List<Unjudged> = [],
  curve_ends_too_soon: Bool = false,
  least_watts: F64? = none,
}

pub fn try_everything(
  need: Requirement,
  wires: [Wire],
  part: Candidate,
  slope: Slope = :lesser,
) -> Outcome {
  var outcome = Outcome {}
  core = part.core
  watts_per_kelvin = need.cooling_w_per_m2_k * core.surface_mm2 * 1e-6
  watts_shed = watts_per_kelvin * (need.max_temperature_c - need.ambient_c)
  var gaps = List<(Millimeters, Parts)>(), next: Millimeters = core.gap.min_mm
  while next <= core.gap.max_mm {
    gaps.push((next, parts_with(part, next)))
    next += core.gap.step_mm
  }

  for turns in 1..=max_turns {
    if wires.any(wire => lay(turns, core.window, wire.outer_mm, need.layer_tape_mm) is not none) {
      outcome.most_turns_in_window = turns
    }

    for (gap, parts) in gaps {
      henries = parts.henries(F64(turns), need.peak_a, slope) else {
        last_uh = last_henries(parts.low.part, parts.low.gap, F64(turns)) * 1e6
        if last_uh < need.inductance_uh { continue }
        for wire in wires {
          (layers, length) =
            lay(turns, core.window, wire.outer_mm, need.layer_tape_mm) else continue
          if copper_watts(need, wire, layers, length, need.max_temperature_c) < watts_shed {
            outcome.curve_ends_too_soon = true
          }
        }

        continue
      }

      outcome.most_turns_on_curve = turns
      amplitudes = parts.amplitudes_mt(need, F64(turns))
      largest_mt = max(amplitudes[0], max(amplitudes[1], amplitudes[2]))
      uncovered = amplitudes.first_where(each => core_watts(need, part, each) is none)
      for at, wire in wires {
        (layers, length) = lay(turns, core.window, wire.outer_mm, need.layer_tape_mm) else continue
        outcome.most_uh = max(outcome.most_uh else 0.0, henries * 1e6)
        if henries * 1e6 < need.inductance_uh { continue }
        millimeters = (length * 1e3).ceil().to_int() else panic("the wire is short")
        var cost: Money =
          core.price + Money.units((wire.price_per_m.units * millimeters).ceil_div(1000))
        is_stocked = core.gap.stock_mm.any(listed => listed == gap)
        if gap > 0 and not is_stocked { cost += core.gap.price }
        in_copper = copper_watts(need, wire, layers, length, need.max_temperature_c)
        if uncovered is some(amplitude_mt) {
          outcome.unmeasured.push((turns, gap))
          if in_copper < watts_shed {
            outcome.unjudged.push(Unjudged { turns, cost, amplitude_mt })
          }

          continue
        }

        in_core = core_watts(need, part, largest_mt) else panic("all three are covered")
        at_limit = in_core + in_copper
        outcome.least_watts = min(outcome.least_watts else at_limit, at_limit)

        // The ripple's loss can fall as the wire warms, so a whole step could overshoot the
        // balance.
        var celsius: F64 = need.ambient_c, step = 1.0
        while celsius < need.max_temperature_c and step > 1e-8 {
          watts = in_core + copper_watts(need, wire, layers, length, celsius)
          step = (need.ambient_c + watts / watts_per_kelvin - celsius) / 3.0
          celsius += step
        }

        if celsius >= need.max_temperature_c { continue }
        outcome.working.push(Working {
          turns,
          gap,
          is_stocked,
          wire: at,
          cost,
          watts: at_limit,
          celsius,
        })
      }
    }
  }

  outcome
}
