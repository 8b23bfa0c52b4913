// Compares the search with a slow model that shares none of its code. The model tries every design,
// lays the turns one at a time, finds the flux by bisection and lets the part warm up step by step.
import math { pi }
import random { Rng }
import ./circuit
import ./core_loss { Curve }
import ./job { Candidate, Core, Gaps, Material, Requirement, Wire }
import ./search
import ./units { Millimeters, Money }
import ./winding { Window }

const mu = 4e-7 * pi

fn in_meters(length: Millimeters) -> F64 { F64(length.units) * 1e-9 }

// Returns the layers and the meters of wire, or none if a turn would stick out of the window.
fn lay(turns: Int, window: Window, outer: Millimeters, tape: Millimeters) -> (Int, F64)? {
  var along: Millimeters = 0, floor: Millimeters = 0, layers = 1, length = 0.0
  for _ in 0..turns {
    if along + outer > window.length_mm {
      along = 0
      floor += outer + tape
      layers += 1
    }

    along += outer
    if along > window.length_mm or floor + outer > window.depth_mm { return none }
    length += in_meters(window.perimeter_mm)
      + 2.0 * pi * (in_meters(floor) + in_meters(outer) / 2.0)
  }

  (layers, length)
}

// Returns the flux density in teslas and the incremental inductance in henries.
fn magnetize(part: Candidate, gap: F64, turns: F64, amperes: F64) -> (F64, F64)? {
  (curve, area, path) =
    (part.material.magnetization, part.core.area_mm2 * 1e-6, in_meters(part.core.path_mm))
  ratio = 2.0 * in_meters(part.core.window.length_mm) / gap
  air = if gap == 0.0 { 0.0 } else { gap / mu / (1.0 + gap / area.sqrt() * ratio.ln()) }

  var low = 0.0, high: F64 = curve[curve.size - 1].0, teslas = 0.0, slope = 0.0
  if high * path + curve[curve.size - 1].1 * 1e-3 * air <= turns * amperes.abs() { return none }
  for _ in 0..50 {
    field = (low + high) / 2.0
    var i = 0
    while curve[i + 1].0 < field { i += 1 }
    slope = (curve[i + 1].1 - curve[i].1) * 1e-3 / (curve[i + 1].0 - curve[i].0)
    teslas = curve[i].1 * 1e-3 + slope * (field - curve[i].0)
    if field * path + teslas * air < turns * amperes.abs() { low = field } else { high = field }
  }

  (teslas * amperes.sign(), turns * turns * area / (path / slope + air))
}

fn on_log_axes(points: [(F64, F64)], x: F64) -> F64? {
  for i in 1..points.size {
    ((x0, y0), (x1, y1)) = (points[i - 1], points[i])
    if x0 <= x <= x1 {
      return (y0.ln() + (y1.ln() - y0.ln()) * (x.ln() - x0.ln()) / (x1.ln() - x0.ln())).exp()
    }
  }

  none
}

// The drawn materials all have two curves.
fn core_watts(need: Requirement, part: Candidate, amplitude_mt: F64) -> F64? {
  if need.ripple_a == 0.0 { return 0.0 }
  var by_frequency = List<(F64, F64)>()
  for curve in part.material.loss {
    points: List<(F64, F64)> = curve.points.map(point => (F64(point.0), F64(point.1)))
    by_frequency.push((curve.frequency_khz, try on_log_axes(points, amplitude_mt)))
  }

  density = try on_log_axes(by_frequency, need.frequency_khz)
  density * 1e3 * part.core.area_mm2 * 1e-6 * in_meters(part.core.path_mm)
}

fn copper_watts(need: Requirement, wire: Wire, layers: Int, length: F64, celsius: F64) -> F64 {
  rho = 1.7241e-8 * (1.0 + 0.00393 * (celsius - 20.0))
  diameter = in_meters(wire.copper_mm)
  ohms = 4.0 * rho * length / (pi * diameter * diameter)

  // Dowell's square wire of the same area, and the share of the layer that it fills.
  side = diameter * pi.sqrt() / 2.0
  x = side * (pi * need.frequency_khz * 1e3 * mu * side / in_meters(wire.outer_mm) / rho).sqrt()
  skin = ((2.0 * x).sinh() + (2.0 * x).sin()) / ((2.0 * x).cosh() - (2.0 * x).cos())
  proximity = (x.sinh() - x.sin()) / (x.cosh() + x.cos())
  factor = x * (skin + F64(2 * (layers * layers - 1)) / 3.0 * proximity)
  ohms * ((need.peak_a - need.ripple_a / 2.0).powi(2) + factor * need.ripple_a.powi(2) / 12.0)
}

data Working { turns: Int, gap: Millimeters, wire: Text, cost: Money, celsius: F64 }
data Outcome { working: List<Working> = [], most_uh: F64? = none, least_watts: F64? = none }

fn try_everything(need: Requirement, wires: [Wire], part: Candidate) -> Outcome {
  var outcome = Outcome {}
  core = part.core
  watts_per_kelvin = need.cooling_w_per_m2_k * core.surface_mm2 * 1e-6
  for turns in 1..=max_turns {
    var gap: Millimeters = core.gap.min_mm - core.gap.step_mm
    while gap + core.gap.step_mm <= core.gap.max_mm {
      gap += core.gap.step_mm
      (top, henries) = magnetize(part, in_meters(gap), F64(turns), need.peak_a) else continue
      (bottom, _) = magnetize(part, in_meters(gap), F64(turns), need.peak_a - need.ripple_a)
        else panic("the valley is inside the peak")
      for wire in wires {
        (layers, length) = lay(turns, core.window, wire.outer_mm, need.layer_tape_mm) else continue
        outcome.most_uh = max(outcome.most_uh else 0.0, henries * 1e6)
        if henries * 1e6 < need.inductance_uh { continue }
        in_core = core_watts(need, part, (top - bottom) * 500.0) else continue
        at_limit = in_core + copper_watts(need, wire, layers, length, need.max_temperature_c)
        outcome.least_watts = min(outcome.least_watts else at_limit, at_limit)

        // The ripple's loss can fall as the wire warms, so a whole step could overshoot the
        // balance.
        var celsius: F64 = need.ambient_c, step = 1.0
        while celsius < need.max_temperature_c and step > 1e-8 {
          watts = in_core + copper_watts(need, wire, layers, length, celsius)
          step = (need.ambient_c + watts / watts_per_kelvin - celsius) / 3.0
          celsius += step
        }

        if celsius >= need.max_temperature_c { continue }
        millimeters = (length * 1e3).ceil().to_int() else panic("the wire is short")
        var cost: Money =
          core.price + Money.units((wire.price_per_m.units * millimeters).ceil_div(1000))
        if gap > 0 { cost += core.gap.price }
        outcome.working.push(Working { turns, gap, wire: wire.name, cost, celsius })
      }
    }
  }

  outcome
}

// No drawn window holds more: it has at most 12 mm by 3 mm, and a wire is at least 0.55 mm thick.
const max_turns = 105

fn spread(edit rng: Rng, low: F64, high: F64) -> F64 { low * (high / low).pow(rng.float()) }

fn twentieths(edit rng: Rng, low: Int, high: Int) -> Millimeters {
  Millimeters.units((low + rng.below(high - low + 1)) * 50_000)
}

// Prices are coarse, and may be 0, so that designs often tie.
fn price(edit rng: Rng) -> Money { Money.units(rng.below(4) * 500) }

// The magnetization curve may steepen as well as flatten, as noisy data does.
fn draw_material(edit rng: Rng) -> Material {
  var curve: List<circuit.Point> = [(0.0, 0.0)]
  for i in 0..4 {
    curve.push(
      (curve[i].0 + spread(edit rng, 20.0, 900.0), curve[i].1 + spread(edit rng, 30.0, 250.0))
    )
  }

  var loss = List<Curve>()
  for frequency_khz in [20.0, 300.0] {
    var points: List<core_loss.Point> = [(spread(edit rng, 1.0, 30.0), spread(edit rng, 0.1, 50.0))]
    for i in 0..2 {
      points.push(
        (points[i].0 * spread(edit rng, 2.0, 8.0), points[i].1 * spread(edit rng, 3.0, 60.0))
      )
    }

    loss.push(Curve { frequency_khz, points })
  }

  Material { name: "material", magnetization: curve, loss }
}

fn draw_job(edit rng: Rng) -> (Requirement, List<Wire>, Candidate) {
  peak_a = spread(edit rng, 0.5, 15.0)
  need = Requirement {
    inductance_uh: spread(edit rng, 4.0, 200.0),
    peak_a,
    ripple_a: if rng.below(6) == 0 { 0.0 } else { peak_a * spread(edit rng, 0.05, 1.99) },
    frequency_khz: spread(edit rng, 18.0, 320.0),
    ambient_c: spread(edit rng, 10.0, 60.0),
    max_temperature_c: spread(edit rng, 70.0, 130.0),
    cooling_w_per_m2_k: spread(edit rng, 1.0, 30.0),
    layer_tape_mm: twentieths(edit rng, 0, 2),
  }

  var wires = List<Wire>()
  for i in 0..=rng.below(4) {
    copper_mm = twentieths(edit rng, 10, 24)
    wires.push(Wire {
      name: "wire {i}",
      copper_mm,
      outer_mm: copper_mm + 0.05,
      price_per_m: price(edit rng),
    })
  }

  min_mm = twentieths(edit rng, 0, 2)
  core = Core {
    name: "core",
    material: "material",
    price: price(edit rng),
    area_mm2: spread(edit rng, 20.0, 150.0),
    path_mm: twentieths(edit rng, 600, 1600),
    surface_mm2: spread(edit rng, 500.0, 4000.0),
    window: Window {
      length_mm: twentieths(edit rng, 100, 240),
      depth_mm: twentieths(edit rng, 15, 60),
      perimeter_mm: twentieths(edit rng, 400, 900),
    },
    gap: Gaps {
      min_mm,
      max_mm: min_mm + twentieths(edit rng, 0, 16),
      step_mm: 0.2,
      price: price(edit rng),
    },
  }

  (need, wires, Candidate { core, material: draw_material(edit rng) })
}

// Returns the kind of verdict that both gave.
fn compare(seed: u64) -> Text {
  var rng = random.new(seed)
  (need, wires, part) = draw_job(edit rng)
  model = try_everything(need, wires, part)
  reason = match search.judge(need, wires, part) {
    :usable(sheet) => {
      found = sheet.design
      same = model.working.first_where(
        each => each.turns == found.coil.winding.turns
          and each.gap == found.gap_mm
          and each.wire == found.coil.wire.name
      ) else panic("the model says that the sheet doesn't work")
      expect same.cost == sheet.bill.total() and model.working.all(each => each.cost >= same.cost)
      expect same.celsius.is_near(found.temperature_c(need, part.core), 1e-4)
      return "usable"
    }
    :rejected(why) => why
  }

  expect model.working.is_empty()
  match reason {
    :no_wire_fits | :one_turn_leaves_curve => {
      expect model.most_uh is none
      "nothing to try"
    }
    :frequency_not_measured => {
      expect not (20.0 <= need.frequency_khz <= 300.0)
      "frequency"
    }
    :too_little_inductance(strongest, _) => {
      expect model.most_uh is some(most)
        and most < need.inductance_uh
        and most.is_near(strongest.peak.inductance_uh, 1e-6)
      "inductance"
    }
    :amplitude_not_measured(_) => {
      expect model.most_uh is some(most)
        and most >= need.inductance_uh
        and model.least_watts is none
      "amplitude"
    }
    :too_hot(coolest, _) => {
      expect model.least_watts is some(least)
        and least.is_near(coolest.loss_w(need, need.max_temperature_c), 1e-6)
      "heat"
    }
  }
}

test "the search agrees with the model" (seed: u64) {
  set_time_limit(120s)
  _ = compare(seed)
}

test "the drawn jobs reach every kind of verdict" {
  set_time_limit(120s)
  var counts = Map<Text, Int>()
  for seed in 0..1000 { counts.increment(compare(u64(seed))) }
  expect counts.size == 6 and counts.all((_, count) => count >= 20)
}

test "a part whose loss falls as it warms can settle just under the limit" {
  expect compare(3016387851190293057) == "usable"
}
