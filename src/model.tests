// Compares the search with a slow model that shares none of its code. The model tries every design,
// lays the turns one at a time, finds the flux by bisection and lets the part warm up step by step.
import math { pi }
import random { Rng }
import ./circuit { Slope }
import ./core_loss { Curve }
import ./hints
import ./job { Candidate, Core, Gaps, Job, Material, Requirement, Wire }
import ./problem { Problem, Sheet }
import ./ranking
import ./report
import ./samples
import ./search
import ./units { Millimeters, Money }
import ./verdict { Reason, Verdict }
import ./winding { Window }

const mu = 4e-7 * pi

fn in_meters(length: Millimeters) -> F64 { F64(length.units) * 1e-9 }

// Returns the layers and the meters of wire, or none if a turn would stick out of the window.
fn lay(turns: Int, window: Window, outer: Millimeters, tape: Millimeters) -> (Int, F64)? {
  var along: Millimeters = 0, floor: Millimeters = 0, layers = 1, length = 0.0
  for _ in 0..turns {
    if along + outer > window.length_mm {
      along = 0
      floor += outer + tape
      layers += 1
    }

    along += outer
    if along > window.length_mm or floor + outer > window.depth_mm { return none }
    length += in_meters(window.perimeter_mm)
      + 2.0 * pi * (in_meters(floor) + in_meters(outer) / 2.0)
  }

  (layers, length)
}

// Returns the ampere-turns that the gap takes for each tesla.
fn air_drive(core: Core, gap: F64) -> F64 {
  if gap == 0.0 { return 0.0 }
  ratio = 2.0 * in_meters(core.window.length_mm) / gap
  gap / mu / (1.0 + gap / (core.area_mm2 * 1e-6).sqrt() * ratio.ln())
}

// Returns the incremental inductance in henries, by the slope of the stretch after a point.
fn stretch_henries(part: Candidate, gap: F64, turns: F64, point: Int) -> F64 {
  (low, high) = (part.material.magnetization[point], part.material.magnetization[point + 1])
  iron = in_meters(part.core.path_mm) * (high.0 - low.0) / ((high.1 - low.1) * 1e-3)
  turns * turns * part.core.area_mm2 * 1e-6 / (iron + air_drive(part.core, gap))
}

fn last_henries(part: Candidate, gap: F64, turns: F64) -> F64 {
  stretch_henries(part, gap, turns, part.material.magnetization.size - 2)
}

// Returns the flux density in teslas and the stretch that it's on, or none from the curve's last
// stretch on.
fn magnetize(part: Candidate, gap: F64, turns: F64, amperes: F64) -> (F64, Int)? {
  (curve, path) = (part.material.magnetization, in_meters(part.core.path_mm))
  air = air_drive(part.core, gap)

  var low = 0.0, high: F64 = curve[curve.size - 2].0, teslas = 0.0, i = 0
  if high * path + curve[curve.size - 2].1 * 1e-3 * air <= turns * amperes.abs() { return none }
  for _ in 0..50 {
    field = (low + high) / 2.0
    i = 0
    while curve[i + 1].0 < field { i += 1 }
    slope = (curve[i + 1].1 - curve[i].1) * 1e-3 / (curve[i + 1].0 - curve[i].0)
    teslas = curve[i].1 * 1e-3 + slope * (field - curve[i].0)
    if field * path + teslas * air < turns * amperes.abs() { low = field } else { high = field }
  }

  (teslas * amperes.sign(), i)
}

// One part of a batch, with its own magnetization curve, and its own gap in meters.
data Real { part: Candidate, gap: F64 }

// Each of `wider` and `softer` goes from -1 to 1 across its tolerance, toward the low part.
fn real_part(part: Candidate, gap: Millimeters, wider: F64, softer: F64) -> Real {
  var changed = part
  factor = 1.0 - softer * part.material.tolerance_percent / 100.0
  samples.set_magnetization(
    edit changed,
    part.material.magnetization.map(point => (point.0 / factor, point.1)),
  )
  off = if gap == 0 { 0.0 } else { wider * in_meters(part.core.gap.tolerance_mm) }
  Real { part: changed, gap: max(in_meters(gap) + off, 0.0) }
}

data Parts { nominal: Real, low: Real, high: Real }

fn parts_with(part: Candidate, gap: Millimeters) -> Parts {
  Parts {
    nominal: real_part(part, gap, 0.0, 0.0),
    low: real_part(part, gap, 1.0, 1.0),
    high: real_part(part, gap, -1.0, -1.0),
  }
}

// Returns the inductance in henries that the part is credited with on a stretch.
fn Real.henries(self, turns: F64, stretch: Int, slope: Slope = :lesser) -> F64 {
  own = stretch_henries(@part, @gap, turns, stretch)
  if slope is :own { own } else { min(own, stretch_henries(@part, @gap, turns, stretch + 1)) }
}

fn Real.magnetized(self, turns: F64, amperes: F64) -> (F64, Int) {
  magnetize(@part, @gap, turns, amperes) else panic("a part is past the high part's peak")
}

fn Real.amplitude_mt(self, need: Requirement, turns: F64) -> F64 {
  (top, _) = @magnetized(turns, need.peak_a)
  (bottom, _) = @magnetized(turns, need.peak_a - need.ripple_a)
  (top - bottom) * 500.0
}

// Returns the inductance in henries that a design is credited with, or none if it's beyond the
// data.
fn Parts.henries(self, turns: F64, amperes: F64, slope: Slope = :lesser) -> F64? {
  (_, last) = try magnetize(@high.part, @high.gap, turns, amperes)
  (_, first) = @low.magnetized(turns, amperes)
  var least = F64.infinity()
  for stretch in first..=last { least = min(least, @low.henries(turns, stretch, slope)) }
  least
}

fn Parts.amplitudes_mt(self, need: Requirement, turns: F64) -> List<F64> {
  [@nominal, @low, @high].map(real => real.amplitude_mt(need, turns))
}

// Reads a value off a plot whose axes are logarithmic, except next to a zero.
fn read_plot(points: [(F64, F64)], x: F64) -> F64? {
  if points.first_where(point => point.0 == x) is some(point) { return point.1 }
  for i in 1..points.size {
    ((x0, y0), (x1, y1)) = (points[i - 1], points[i])
    if not (x0 < x < x1) { continue }
    if y0 == 0.0 { return y1 * x / x1 }
    return (y0.ln() + (y1.ln() - y0.ln()) * (x.ln() - x0.ln()) / (x1.ln() - x0.ln())).exp()
  }

  none
}

// Returns the nearest curve at or below the frequency, and the nearest at or above it.
fn nearest_curves(need: Requirement, part: Candidate) -> [Curve; 2]? {
  below = try part.material.loss.last_where(curve => curve.frequency_khz <= need.frequency_khz)
  above = try part.material.loss.first_where(curve => curve.frequency_khz >= need.frequency_khz)
  [below, above]
}

fn core_watts(need: Requirement, part: Candidate, amplitude_mt: F64) -> F64? {
  if need.ripple_a == 0.0 { return 0.0 }
  var by_frequency = List<(F64, F64)>()
  for curve in try nearest_curves(need, part) {
    points: List<(F64, F64)> = curve.points.map(point => (F64(point.0), F64(point.1)))
    by_frequency.push((curve.frequency_khz, try read_plot(points, amplitude_mt)))
  }

  density = try read_plot(by_frequency, need.frequency_khz)
  density * 1e3 * part.core.area_mm2 * 1e-6 * in_meters(part.core.path_mm)
}

fn copper_watts(need: Requirement, wire: Wire, layers: Int, length: F64, celsius: F64) -> F64 {
  rho = 1.7241e-8 * (1.0 + 0.00393 * (celsius - 20.0))
  diameter = in_meters(wire.copper_mm)
  ohms = 4.0 * rho * length / (pi * diameter * diameter)

  // Dowell's square wire of the same area, and the share of the layer that it fills.
  side = diameter * pi.sqrt() / 2.0
  x = side * (pi * need.frequency_khz * 1e3 * mu * side / in_meters(wire.outer_mm) / rho).sqrt()
  skin = ((2.0 * x).sinh() + (2.0 * x).sin()) / ((2.0 * x).cosh() - (2.0 * x).cos())
  proximity = (x.sinh() - x.sin()) / (x.cosh() + x.cos())
  factor = x * (skin + F64(2 * (layers * layers - 1)) / 3.0 * proximity)
  ohms * ((need.peak_a - need.ripple_a / 2.0).powi(2) + factor * need.ripple_a.powi(2) / 12.0)
}

data Working {
  turns: Int,
  gap: Millimeters,
  is_stocked: Bool,
  wire: Size,  // its position in the job
  cost: Money,
  watts: F64,  // at the temperature limit
  celsius: F64,
}

// A design that would work on its copper loss alone, but whose core loss isn't known.
data Unjudged { turns: Int, cost: Money, amplitude_mt: F64 }

data Outcome {
  working: List<Working> = [],
  most_turns_in_window: Int = 0,
  most_turns_on_curve: Int = 0,
  most_uh: F64? = none,
  unmeasured: List<(Int, Millimeters)> = [],  // turns and gaps whose core loss isn't known
  unjudged: List<Unjudged> = [],
  curve_ends_too_soon: Bool = false,
  least_watts: F64? = none,
}

fn try_everything(
  need: Requirement,
  wires: [Wire],
  part: Candidate,
  slope: Slope = :lesser,
) -> Outcome {
  var outcome = Outcome {}
  core = part.core
  watts_per_kelvin = need.cooling_w_per_m2_k * core.surface_mm2 * 1e-6
  watts_shed = watts_per_kelvin * (need.max_temperature_c - need.ambient_c)
  var gaps = List<(Millimeters, Parts)>(), next: Millimeters = core.gap.min_mm
  while next <= core.gap.max_mm {
    gaps.push((next, parts_with(part, next)))
    next += core.gap.step_mm
  }

  for turns in 1..=max_turns {
    if wires.any(wire => lay(turns, core.window, wire.outer_mm, need.layer_tape_mm) is not none) {
      outcome.most_turns_in_window = turns
    }

    for (gap, parts) in gaps {
      henries = parts.henries(F64(turns), need.peak_a, slope) else {
        last_uh = last_henries(parts.low.part, parts.low.gap, F64(turns)) * 1e6
        if last_uh < need.inductance_uh { continue }
        for wire in wires {
          (layers, length) =
            lay(turns, core.window, wire.outer_mm, need.layer_tape_mm) else continue
          if copper_watts(need, wire, layers, length, need.max_temperature_c) < watts_shed {
            outcome.curve_ends_too_soon = true
          }
        }

        continue
      }

      outcome.most_turns_on_curve = turns
      amplitudes = parts.amplitudes_mt(need, F64(turns))
      largest_mt = max(amplitudes[0], max(amplitudes[1], amplitudes[2]))
      uncovered = amplitudes.first_where(each => core_watts(need, part, each) is none)
      for at, wire in wires {
        (layers, length) = lay(turns, core.window, wire.outer_mm, need.layer_tape_mm) else continue
        outcome.most_uh = max(outcome.most_uh else 0.0, henries * 1e6)
        if henries * 1e6 < need.inductance_uh { continue }
        millimeters = (length * 1e3).ceil().to_int() else panic("the wire is short")
        var cost: Money =
          core.price + Money.units((wire.price_per_m.units * millimeters).ceil_div(1000))
        is_stocked = core.gap.stock_mm.any(listed => listed == gap)
        if gap > 0 and not is_stocked { cost += core.gap.price }
        in_copper = copper_watts(need, wire, layers, length, need.max_temperature_c)
        if uncovered is some(amplitude_mt) {
          outcome.unmeasured.push((turns, gap))
          if in_copper < watts_shed {
            outcome.unjudged.push(Unjudged { turns, cost, amplitude_mt })
          }

          continue
        }

        in_core = core_watts(need, part, largest_mt) else panic("all three are covered")
        at_limit = in_core + in_copper
        outcome.least_watts = min(outcome.least_watts else at_limit, at_limit)

        // The ripple's loss can fall as the wire warms, so a whole step could overshoot the
        // balance.
        var celsius: F64 = need.ambient_c, step = 1.0
        while celsius < need.max_temperature_c and step > 1e-8 {
          watts = in_core + copper_watts(need, wire, layers, length, celsius)
          step = (need.ambient_c + watts / watts_per_kelvin - celsius) / 3.0
          celsius += step
        }

        if celsius >= need.max_temperature_c { continue }
        outcome.working.push(Working {
          turns,
          gap,
          is_stocked,
          wire: at,
          cost,
          watts: at_limit,
          celsius,
        })
      }
    }
  }

  outcome
}

// No drawn window holds more: it has at most 12 mm by 3 mm, and a wire is at least 0.55 mm thick.
const max_turns = 105

fn spread(edit rng: Rng, low: F64, high: F64) -> F64 { low * (high / low).pow(rng.float()) }

fn twentieths(edit rng: Rng, low: Int, high: Int) -> Millimeters {
  Millimeters.units((low + rng.below(high - low + 1)) * 50_000)
}

// Prices are coarse, and may be 0, so that designs often tie.
fn price(edit rng: Rng) -> Money { Money.units(rng.below(4) * 500) }

const frequencies: [F64; 5] = [20.0, 45.0, 100.0, 170.0, 300.0]

// The curve may start at the origin, and may have a flat stretch.
fn draw_loss_points(edit rng: Rng) -> List<core_loss.Point> {
  var points: List<core_loss.Point> = [(spread(edit rng, 1.0, 30.0), spread(edit rng, 0.1, 50.0))]
  for i in 0..2 {
    growth = if rng.below(6) == 0 { 1.0 } else { spread(edit rng, 3.0, 60.0) }
    points.push((points[i].0 * spread(edit rng, 2.0, 8.0), points[i].1 * growth))
  }

  if rng.below(2) == 0 { points.insert(0, (0.0, 0.0)) }
  points
}

// The magnetization curve may steepen as well as flatten, as noisy data does, and may stop rising
// for a stretch. The loss curves are unrelated, so reading the wrong one gives another loss.
fn draw_material(edit rng: Rng) -> Material {
  var curve: List<circuit.Point> = [(0.0, 0.0)]
  for i in 0..5 {
    rise = if rng.below(6) == 0 { 0.0 } else { spread(edit rng, 30.0, 250.0) }
    curve.push((curve[i].0 + spread(edit rng, 20.0, 900.0), curve[i].1 + rise))
  }

  var loss = List<Curve>()
  for frequency_khz in frequencies {
    if rng.below(5) > 0 {
      loss.push(Curve { frequency_khz, points: draw_loss_points(edit rng) })
    }
  }

  Material { name: "material", magnetization: curve, loss }
}

fn draw_job(edit rng: Rng) -> (Requirement, List<Wire>, Candidate) {
  peak_a = if rng.below(25) == 0 {
    spread(edit rng, 100.0, 2000.0)
  } else {
    spread(edit rng, 0.5, 15.0)
  }

  need = Requirement {
    inductance_uh: spread(edit rng, 4.0, 200.0),
    peak_a,
    ripple_a: if rng.below(6) == 0 { 0.0 } else { peak_a * spread(edit rng, 0.05, 1.99) },
    frequency_khz: if rng.below(3) == 0 {
      frequencies[rng.below(frequencies.size)]
    } else {
      spread(edit rng, 18.0, 320.0)
    },
    ambient_c: spread(edit rng, 10.0, 60.0),
    max_temperature_c: spread(edit rng, 70.0, 130.0),
    cooling_w_per_m2_k: spread(edit rng, 1.0, 30.0),
    layer_tape_mm: twentieths(edit rng, 0, 2),
  }

  var wires = List<Wire>()
  for i in 0..=rng.below(4) {
    if wires.last() is some(last) and rng.below(4) == 0 {
      wires.push(Wire { ..last, name: "wire {i}" })
      continue
    }

    copper_mm = twentieths(edit rng, 10, 24)
    wires.push(Wire {
      name: "wire {i}",
      copper_mm,
      outer_mm: copper_mm + twentieths(edit rng, 1, 3),
      price_per_m: price(edit rng),
    })
  }

  // With fine steps, several gaps often need the same turns.
  step_mm: Millimeters = if rng.below(3) == 0 { 0.005 } else { 0.2 }
  min_mm = twentieths(edit rng, 0, 2)
  core = Core {
    name: "core",
    material: "material",
    price: price(edit rng),
    area_mm2: spread(edit rng, 20.0, 150.0),
    path_mm: twentieths(edit rng, 600, 1600),
    surface_mm2: spread(edit rng, 500.0, 4000.0),
    window: Window {
      length_mm: twentieths(edit rng, 100, 240),
      depth_mm: twentieths(edit rng, 15, 60),
      perimeter_mm: twentieths(edit rng, 400, 900),
    },
    gap: Gaps {
      min_mm,
      max_mm: min_mm + Millimeters.units(step_mm.units * rng.below(17) / 4),
      step_mm,
      price: price(edit rng),
    },
  }

  (need, wires, Candidate { core, material: Frozen.of(draw_material(edit rng)) })
}

// Draws the same job, with either tolerance or both. The gap's is often more than its smallest gap.
fn draw_loose_job(edit rng: Rng) -> (Requirement, List<Wire>, Candidate) {
  (need, wires, plain) = draw_job(edit rng)
  var part = plain
  (gap_mm, percent) = (Millimeters.units((1 + rng.below(12)) * 10_000), spread(edit rng, 2.0, 90.0))
  match rng.below(4) {
    0 => samples.set_tolerances(edit part, gap_mm, 0.0)
    1 => samples.set_tolerances(edit part, 0, percent)
    else => samples.set_tolerances(edit part, gap_mm, percent)
  }

  (need, wires, part)
}

// Draws either kind of job, with one or two gaps in stock, which may be the same.
fn draw_stocked_job(edit rng: Rng) -> (Requirement, List<Wire>, Candidate) {
  (need, wires, plain) = if rng.below(2) == 0 {
    draw_job(edit rng)
  } else {
    draw_loose_job(edit rng)
  }

  var part = plain
  offered = plain.core.gap.list().filter(gap => gap > 0)
  for _ in 0..=rng.below(2) {
    if rng.choice(offered) is some(gap) { part.core.gap.stock_mm.push(gap) }
  }

  (need, wires, part)
}

// Draws any kind of job with free wire and gaps, so that loss alone picks the design. The current
// is smaller, on a curve that's scaled to match, so that more turns can save more than their copper
// loses.
fn draw_free_job(edit rng: Rng) -> (Requirement, List<Wire>, Candidate) {
  (need, wires, priced) = if rng.below(2) == 0 {
    draw_job(edit rng)
  } else {
    draw_stocked_job(edit rng)
  }

  var part = priced
  part.core.gap.price = 0
  samples.set_magnetization(
    edit part,
    priced.material.magnetization.map(point => (point.0 / 10.0, point.1)),
  )
  (
    Requirement { ..need, peak_a: need.peak_a / 10.0, ripple_a: need.ripple_a / 10.0 },
    wires.map(wire => Wire { ..wire, price_per_m: 0 }),
    part,
  )
}

// What the drawn jobs have to reach, for the comparison to mean something.
type Case =
  | usable
  | tie_in_cost
  | tie_between_gaps
  | tie_between_wires
  | loss_from_origin
  | own_loss_curve
  | between_inner_curves
  | past_flat_stretch
  | short_below_peak
  | saturated
  | cheaper_below_loss_curves
  | cheaper_above_loss_curves
  | unjudged_at_same_cost
  | no_wire_fits
  | one_turn_leaves_curve
  | frequency_not_measured
  | window_too_small
  | curve_too_short
  | amplitude_not_measured
  | too_hot
  | too_hot_with_unjudged
  | inductance_with_few_points
  | heat_with_few_points
  | rejected_for_tolerances
  | dearer_for_tolerances
  | cheaper_from_stock
  | stock_wins_tie
  | stock_too_dear
  | no_stock_works

// Returns the least and the most current at which the printed sheet promises the inductance.
fn promised_amperes(text: Str) -> (F64, F64) {
  line = text.lines().first_where(each => each.contains("Headroom")) else panic("a sheet has one")
  match line.words().filter_map(word => word.to_float()) {
    [_, most] => (0.0, most)
    [_, least, most] => (least, most)
    else => panic("it gives the inductance, and then one or two currents")
  }
}

fn compare_sheet(
  sheet: Sheet,
  model: Outcome,
  need: Requirement,
  wires: [Wire],
  part: Candidate,
) -> List<Case> {
  // This is the order of ties in NOTES.md.
  ranked = model.working.sorted_by(
    each => (each.cost, not each.is_stocked, each.watts, each.turns, each.gap, each.wire)
  )
  best = ranked.first() else panic("the model says that no design works")
  found = sheet.design
  expect (found.coil.winding.turns, found.gap_mm) == (best.turns, best.gap)
  expect found.coil.wire == wires[best.wire] and sheet.bill.total() == best.cost
  expect sheet.bill.is_stocked == best.is_stocked
  expect best.watts.is_near(found.loss_w(need, need.max_temperature_c), 1e-6)
  expect best.celsius.is_near(found.temperature_c(need, part.core), 1e-4)

  var cases: List<Case> = [:usable]
  for other in ranked[1..] {
    if other.cost != best.cost { break }
    cases.push_unique(:tie_in_cost)
    if other.watts != best.watts { break }
    cases.push_unique(if other.gap == best.gap { :tie_between_wires } else { :tie_between_gaps })
  }

  // The part has the inductance at every current that its sheet promises, but for their rounding.
  (parts, turns) = (parts_with(part, best.gap), F64(best.turns))
  (least, most) = promised_amperes(report_on(need, wires, part))
  expect least * 0.9995 <= need.peak_a <= most * 1.0005
  for step in 1..40 {
    amperes = most * F64(step) / 40.0
    henries =
      parts.henries(turns, amperes) else panic("the sheet promises a current beyond the curve")
    if henries * 1e6 < need.inductance_uh {
      expect amperes < least * 1.0005
      cases.push_unique(:short_below_peak)
    }
  }

  // The headroom is no narrower than it has to be.
  expect (parts.henries(turns, most * 1.001) else 0.0) * 1e6 < need.inductance_uh
  if least > 0.0 {
    expect parts.henries(turns, least * 0.999) is some(below) and below * 1e6 < need.inductance_uh
  }

  expect parts.henries(turns, need.peak_a) is some(at_peak)
    and found.peak.inductance_uh.is_near(at_peak * 1e6, 1e-6)
  expect found.peak.flux_mt.is_near(parts.high.magnetized(turns, need.peak_a).0 * 1e3, 1e-6)

  expect parts.amplitudes_mt(need, turns).max() is some(largest_mt)
    and found.ripples.largest_mt().is_near(largest_mt, 1e-6)

  // Parts all across the tolerances have the sheet's inductance.
  for wider in -3..=3 {
    for softer in -3..=3 {
      real = real_part(part, best.gap, F64(wider) / 3.0, F64(softer) / 3.0)
      (_, stretch) = real.magnetized(turns, need.peak_a)
      expect real.henries(turns, stretch) * 1e6 >= found.peak.inductance_uh * (1.0 - 1e-9)
    }
  }

  curve = part.material.magnetization
  for i in 0..found.peak.stretch {
    if curve[i].1 == curve[i + 1].1 { cases.push_unique(:past_flat_stretch) }
  }

  if need.ripple_a > 0.0 and nearest_curves(need, part) is some([below, above]) {
    if below.points[0].0 == 0.0 and found.ripples.largest_mt() < below.points[1].0 {
      cases.push(:loss_from_origin)
    }

    if below == above {
      cases.push(:own_loss_curve)
    } else if part.material.loss.first() != below and part.material.loss.last() != above {
      cases.push(:between_inner_curves)
    }
  }

  cases
}

fn compare_reason(reason: Reason, model: Outcome, need: Requirement, part: Candidate) -> Case {
  expect model.working.is_empty()
  expect (reason is :frequency_not_measured)
    == (need.ripple_a > 0.0 and nearest_curves(need, part) is none)
  (in_window, on_curve) = (model.most_turns_in_window, model.most_turns_on_curve)
  match reason {
    :frequency_not_measured => :frequency_not_measured
    :no_wire_fits => {
      expect in_window == 0
      :no_wire_fits
    }
    :one_turn_leaves_curve => {
      expect in_window > 0 and on_curve == 0
      :one_turn_leaves_curve
    }
    :too_little_inductance(strongest, limit) => {
      expect model.most_uh is some(most)
        and most < need.inductance_uh
        and most.is_near(strongest.peak.inductance_uh, 1e-6)
      expect limit == if on_curve < in_window { :curve(on_curve) } else { :window(in_window) }
      if limit is :curve(_) { :curve_too_short } else { :window_too_small }
    }
    :amplitude_not_measured(example) => {
      expect model.least_watts is none and model.unmeasured.has((example.turns, example.gap.mm))
      :amplitude_not_measured
    }
    :too_hot(coolest, has_unjudged) => {
      expect model.least_watts is some(least)
        and least.is_near(coolest.loss_w(need, need.max_temperature_c), 1e-6)
      expect has_unjudged == not model.unjudged.is_empty()
      if has_unjudged { :too_hot_with_unjudged } else { :too_hot }
    }
  }
}

fn report_on(need: Requirement, wires: [Wire], part: Candidate) -> Text {
  report.write(need, ranking.rank(Job { requirement: need, wires, candidates: [part] }))
}

// Checks whether a printed sheet owns up to a cheaper design that couldn't be judged.
fn compare_note(sheet: Sheet, model: Outcome, text: Str) -> List<Case> {
  cheaper = model.unjudged.filter(each => each.cost < sheet.bill.total())
  expect text.contains("A cheaper design couldn't be judged") == not cheaper.is_empty()

  var cases = List<Case>()
  for each in cheaper {
    is_below = each.amplitude_mt < sheet.design.ripples.largest_mt()
    cases.push_unique(
      if is_below { :cheaper_below_loss_curves } else { :cheaper_above_loss_curves }
    )
  }

  if cheaper.is_empty() and model.unjudged.any(each => each.cost == sheet.bill.total()) {
    cases.push(:unjudged_at_same_cost)
  }

  cases
}

// Checks whether a printed sheet warns of saturation, and the figure that it gives.
fn compare_warning(sheet: Sheet, need: Requirement, part: Candidate, text: Str) -> List<Case> {
  (parts, turns) = (parts_with(part, sheet.design.gap_mm), F64(sheet.design.coil.winding.turns))
  kept = parts.henries(turns, need.peak_a) else panic("the sheet's design works")
  unbiased = stretch_henries(parts.nominal.part, parts.nominal.gap, turns, 0)
  warning = text.lines().first_where(line => line.contains("may be saturated"))
  expect (warning is not none) == (unbiased > 10.0 * kept)

  line = warning else return []
  expect line.words().filter_map(word => word.to_float()) is [printed_uh]
    and printed_uh.is_near(unbiased * 1e6, printed_uh * 1e-3)
  [:saturated]
}

const tolerance_line = "  It would pass without its tolerances.\n"

// Checks that tolerances don't help a core, and whether its printed reason blames them.
fn compare_tolerances(
  verdict: Verdict,
  need: Requirement,
  wires: [Wire],
  part: Candidate,
) -> List<Case> {
  var plain = part
  samples.set_tolerances(edit plain, 0, 0.0)
  plain_cost = try_everything(need, wires, plain).working.map(each => each.cost).min()
  is_blamed = verdict is :rejected(_) and plain_cost is not none
  expect report_on(need, wires, part).ends_with(tolerance_line) == is_blamed
  :usable(sheet, _) = verdict else return if is_blamed { [:rejected_for_tolerances] } else { [] }
  expect plain_cost is some(least) and least <= sheet.bill.total()
  if plain_cost == sheet.bill.total() { [] } else { [:dearer_for_tolerances] }
}

// Checks that stock changes no reason, and changes a sheet only to a stocked gap at no more cost.
fn compare_stock(
  verdict: Verdict,
  model: Outcome,
  need: Requirement,
  wires: [Wire],
  part: Candidate,
) -> List<Case> {
  if part.core.gap.stock_mm.is_empty() { return [] }
  var unstocked = part
  unstocked.core.gap.stock_mm = []
  :usable(plain, _) = search.judge(Problem { need, wires, candidate: unstocked }) else {
    expect report_on(need, wires, part) == report_on(need, wires, unstocked)
    return []
  }

  :usable(sheet, _) = verdict else panic("the core passes without its stock")
  if not part.core.gap.stock_mm.has(sheet.design.gap_mm) {
    expect sheet == plain
    return if model.working.any(each => each.is_stocked) {
      [:stock_too_dear]
    } else {
      [:no_stock_works]
    }
  }

  expect sheet.bill.gap == 0 and sheet.bill.total() <= plain.bill.total()
  if sheet.bill.total() < plain.bill.total() { return [:cheaper_from_stock] }
  if sheet.design == plain.design { [] } else { [:stock_wins_tie] }
}

// Checks whether a rejected core's printed reason suggests more points.
fn compare_hint(case: Case, need: Requirement, wires: [Wire], part: Candidate) -> List<Case> {
  might_pass = case is :window_too_small | :curve_too_short | :too_hot | :too_hot_with_unjudged
    and not try_everything(need, wires, part, :own).working.is_empty()
  text = report_on(need, wires, part)
  expect text.trim_suffix(tolerance_line)
      .ends_with("It might pass with more points on the magnetization curve.\n")
    == might_pass
  if not might_pass { return [] }
  if case is :window_too_small | :curve_too_short {
    [:inductance_with_few_points]
  } else {
    [:heat_with_few_points]
  }
}

// Returns the cases that the job reached.
fn compare(need: Requirement, wires: [Wire], part: Candidate) -> List<Case> {
  model = try_everything(need, wires, part)
  expect hints.curve_ends_too_soon(Problem { need, wires, candidate: part })
    == model.curve_ends_too_soon
  verdict = search.judge(Problem { need, wires, candidate: part })
  cases = compare_tolerances(verdict, need, wires, part)
    + compare_stock(verdict, model, need, wires, part)
  cases + match verdict {
    :usable(sheet, _) => {
      text = report_on(need, wires, part)
      compare_sheet(sheet, model, need, wires, part)
        + compare_note(sheet, model, text)
        + compare_warning(sheet, need, part, text)
    }
    :rejected(reason) => {
      case = compare_reason(reason, model, need, part)
      compare_hint(case, need, wires, part) + [case]
    }
  }
}

type Kind = plain | loose | stocked | free

fn compare_drawn(seed: u64, kind: Kind) -> List<Case> {
  var rng = random.new(seed)
  (need, wires, part) = match kind {
    :plain => draw_job(edit rng)
    :loose => draw_loose_job(edit rng)
    :stocked => draw_stocked_job(edit rng)
    :free => draw_free_job(edit rng)
  }

  compare(need, wires, part)
}

test "the search agrees with the model" (seed: u64) {
  set_time_limit(120s)
  for kind in Kind.all { _ = compare_drawn(seed, kind) }
}

// Compares that many jobs, and returns the cases that fewer than 20 of them reach.
fn rare_cases(jobs: Int, kind: Kind) -> List<Case> {
  var counts = Map<Case, Int>()
  for seed in 0..jobs {
    for case in compare_drawn(u64(seed), kind) { counts.increment(case) }
  }

  Case.all.filter(case => (counts.get(case) else 0) < 20)
}

const stock_cases: List<Case> = [
  :cheaper_from_stock,
  :stock_wins_tie,
  :stock_too_dear,
  :no_stock_works,
]

test "the drawn jobs reach every kind of verdict, tie and curve" {
  set_time_limit(120s)
  expect rare_cases(4000, :plain)
    == [Case.rejected_for_tolerances, :dearer_for_tolerances] + stock_cases
}

test "so do the drawn jobs with tolerances" {
  set_time_limit(120s)
  expect rare_cases(10_000, :loose) == stock_cases
}

test "so do the drawn jobs with stock" {
  set_time_limit(120s)
  expect rare_cases(10_000, :stocked) == []
}

test "with free wire, the search finds the least loss even far past the first design that works" {
  set_time_limit(120s)
  var count = 0
  for seed in 0..5000 {
    var rng = random.new(u64(seed))
    (need, wires, part) = draw_free_job(edit rng)
    :usable(sheet, _) = search.judge(Problem { need, wires, candidate: part }) else continue
    model = try_everything(need, wires, part)
    _ = compare_sheet(sheet, model, need, wires, part)
    if model.working[0].turns * 2 < sheet.design.coil.winding.turns { count += 1 }
  }

  expect count >= 100
}

// A random run once drew this job, and the model's warm-up overshot on it.
const near_limit: [u8] = embed "../test/near_limit.json"

test "a part whose loss falls as it warms can settle just under the limit" {
  entered = job.read(near_limit)
  expect compare(entered.requirement, entered.wires, entered.candidates[0]).has(:usable)
}

// Drawn jobs seldom reach this. The search only meets the cheaper design after it has found the
// best.
test "a cheaper design that couldn't be judged may have more turns than the sheet" {
  // With this gap, only 44 and 49 turns have the inductance, at ±36.14 and ±38.25 mT. The core's
  // loss rules out the cheapest wire for 44.
  example = samples.buck()
  var etd34 = samples.core("ETD34")
  etd34.core.gap = Gaps { min_mm: 1.25, max_mm: 1.25 }
  samples.set_loss_points(edit etd34, [(36.0, 150.0), (37.0, 160.0)])
  expect report_on(example.requirement, example.wires, etd34).contains("44  0.80 mm")
  expect compare(example.requirement, example.wires, etd34).has(:cheaper_above_loss_curves)
}

// Returns the part with a magnetization curve that goes on along its last stretch.
fn with_longer_curve(part: Candidate) -> Candidate {
  var longer = part
  curve = part.material.magnetization
  (low, high) = (curve[curve.size - 2], curve[curve.size - 1])
  far: circuit.Point = (high.0 + 1000.0 * (high.0 - low.0), high.1 + 1000.0 * (high.1 - low.1))
  samples.set_magnetization(edit longer, curve + [far])
  longer
}

test "if a core would pass with more of its magnetization curve, its reason says that it ends" {
  set_time_limit(120s)
  var count = 0
  for seed in 0..10_000 {
    var rng = random.new(u64(seed))
    (need, wires, part) = draw_job(edit rng)
    if search.judge(Problem { need, wires, candidate: with_longer_curve(part) })
        is not :usable(_, _) {
      continue
    }

    ranked = ranking.rank(Job { requirement: need, wires, candidates: [part] })
    if ranked.rejected.is_empty() { continue }
    expect report.write(need, ranked).contains("magnetization curve")
    count += 1
  }

  expect count >= 50
}
