// Draws random jobs of one core, which are small enough for the slow model to try every design.
import random { Rng }
import ./circuit
import ./core_loss { Curve }
import ./job { Candidate, Core, Gaps, Material, Requirement, Wire }
import ./samples
import ./units { Millimeters, Money }
import ./winding { Window }

// A plain job has no tolerances or stock, a loose one has tolerances, and a free one has free wire.
pub type Kind = plain | loose | stocked | free

pub fn draw(seed: u64, kind: Kind) -> (Requirement, List<Wire>, Candidate) {
  var rng = random.new(seed)
  match kind {
    :plain => draw_job(edit rng)
    :loose => draw_loose_job(edit rng)
    :stocked => draw_stocked_job(edit rng)
    :free => draw_free_job(edit rng)
  }
}

fn spread(edit rng: Rng, low: F64, high: F64) -> F64 { low * (high / low).pow(rng.float()) }

fn twentieths(edit rng: Rng, low: Int, high: Int) -> Millimeters {
  Millimeters.units((low + rng.below(high - low + 1)) * 50_000)
}

// Prices are coarse, and may be 0, so that designs often tie.
fn price(edit rng: Rng) -> Money { Money.units(rng.below(4) * 500) }

const frequencies: [F64; 5] = [20.0, 45.0, 100.0, 170.0, 300.0]

// The curve may start at the origin, and may have a flat stretch.
fn draw_loss_points(edit rng: Rng) -> List<core_loss.Point> {
  var points: List<core_loss.Point> = [(spread(edit rng, 1.0, 30.0), spread(edit rng, 0.1, 50.0))]
  for i in 0..2 {
    growth = if rng.below(6) == 0 { 1.0 } else { spread(edit rng, 3.0, 60.0) }
    points.push((points[i].0 * spread(edit rng, 2.0, 8.0), points[i].1 * growth))
  }

  if rng.below(2) == 0 { points.insert(0, (0.0, 0.0)) }
  points
}

// The magnetization curve may steepen as well as flatten, as noisy data does, and may stop rising
// for a stretch. The loss curves are unrelated, so reading the wrong one gives another loss.
fn draw_material(edit rng: Rng) -> Material {
  var curve: List<circuit.Point> = [(0.0, 0.0)]
  for i in 0..5 {
    rise = if rng.below(6) == 0 { 0.0 } else { spread(edit rng, 30.0, 250.0) }
    curve.push((curve[i].0 + spread(edit rng, 20.0, 900.0), curve[i].1 + rise))
  }

  var loss = List<Curve>()
  for frequency_khz in frequencies {
    if rng.below(5) > 0 {
      loss.push(Curve { frequency_khz, points: draw_loss_points(edit rng) })
    }
  }

  Material { name: "material", magnetization: curve, loss }
}

fn draw_job(edit rng: Rng) -> (Requirement, List<Wire>, Candidate) {
  peak_a = if rng.below(25) == 0 {
    spread(edit rng, 100.0, 2000.0)
  } else {
    spread(edit rng, 0.5, 15.0)
  }

  need = Requirement {
    inductance_uh: spread(edit rng, 4.0, 200.0),
    peak_a,
    ripple_a: if rng.below(6) == 0 { 0.0 } else { peak_a * spread(edit rng, 0.05, 1.99) },
    frequency_khz: if rng.below(3) == 0 {
      frequencies[rng.below(frequencies.size)]
    } else {
      spread(edit rng, 18.0, 320.0)
    },
    ambient_c: spread(edit rng, 10.0, 60.0),
    max_temperature_c: spread(edit rng, 70.0, 130.0),
    cooling_w_per_m2_k: spread(edit rng, 1.0, 30.0),
    layer_tape_mm: twentieths(edit rng, 0, 2),
  }

  var wires = List<Wire>()
  for i in 0..=rng.below(4) {
    if wires.last() is some(last) and rng.below(4) == 0 {
      wires.push(Wire { ..last, name: "wire {i}" })
      continue
    }

    copper_mm = twentieths(edit rng, 10, 24)
    wires.push(Wire {
      name: "wire {i}",
      copper_mm,
      outer_mm: copper_mm + twentieths(edit rng, 1, 3),
      price_per_m: price(edit rng),
    })
  }

  // With fine steps, several gaps often need the same turns.
  step_mm: Millimeters = if rng.below(3) == 0 { 0.005 } else { 0.2 }
  min_mm = twentieths(edit rng, 0, 2)
  core = Core {
    name: "core",
    material: "material",
    price: price(edit rng),
    area_mm2: spread(edit rng, 20.0, 150.0),
    path_mm: twentieths(edit rng, 600, 1600),
    surface_mm2: spread(edit rng, 500.0, 4000.0),
    window: Window {
      length_mm: twentieths(edit rng, 100, 240),
      depth_mm: twentieths(edit rng, 15, 60),
      perimeter_mm: twentieths(edit rng, 400, 900),
    },
    gap: Gaps {
      min_mm,
      max_mm: min_mm + Millimeters.units(step_mm.units * rng.below(17) / 4),
      step_mm,
      price: price(edit rng),
    },
  }

  (need, wires, Candidate { core, material: Frozen.of(draw_material(edit rng)) })
}

// Draws the same job, with either tolerance or both. The gap's is often more than its smallest gap.
fn draw_loose_job(edit rng: Rng) -> (Requirement, List<Wire>, Candidate) {
  (need, wires, plain) = draw_job(edit rng)
  var part = plain
  (gap_mm, percent) = (Millimeters.units((1 + rng.below(12)) * 10_000), spread(edit rng, 2.0, 90.0))
  match rng.below(4) {
    0 => samples.set_tolerances(edit part, gap_mm, 0.0)
    1 => samples.set_tolerances(edit part, 0, percent)
    else => samples.set_tolerances(edit part, gap_mm, percent)
  }

  (need, wires, part)
}

// Draws either kind of job, with one or two gaps in stock, which may be the same.
fn draw_stocked_job(edit rng: Rng) -> (Requirement, List<Wire>, Candidate) {
  (need, wires, plain) = if rng.below(2) == 0 {
    draw_job(edit rng)
  } else {
    draw_loose_job(edit rng)
  }

  var part = plain
  offered = plain.core.gap.list().filter(gap => gap > 0)
  for _ in 0..=rng.below(2) {
    if rng.choice(offered) is some(gap) { part.core.gap.stock_mm.push(gap) }
  }

  (need, wires, part)
}

// Draws any kind of job with free wire and gaps, so that loss alone picks the design. The current
// is smaller, on a curve that's scaled to match, so that more turns can save more than their copper
// loses.
fn draw_free_job(edit rng: Rng) -> (Requirement, List<Wire>, Candidate) {
  (need, wires, priced) = if rng.below(2) == 0 {
    draw_job(edit rng)
  } else {
    draw_stocked_job(edit rng)
  }

  var part = priced
  part.core.gap.price = 0
  samples.set_magnetization(
    edit part,
    priced.material.magnetization.map(point => (point.0 / 10.0, point.1)),
  )
  (
    Requirement { ..need, peak_a: need.peak_a / 10.0, ripple_a: need.ripple_a / 10.0 },
    wires.map(wire => Wire { ..wire, price_per_m: 0 }),
    part,
  )
}
