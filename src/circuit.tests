import random { Rng }

// With no gap, ten turns have 240, 40, 4 and 2 µH by the slopes of these four stretches.
const curve: Magnetization = [
  (0.0, 0.0),
  (100.0, 300.0),
  (300.0, 400.0),
  (1300.0, 450.0),
  (3300.0, 500.0),
]

// Its path is an eighth of a meter, so that a test can land exactly on a point of the curve.
const ungapped = Circuit.new(100.0, 125, 0, 20)
const gapped = Circuit.new(100.0, 125, 1, 20)

fn solved(circuit: Circuit, turns: Turns, amperes: F64, points: Magnetization = curve) -> Solution {
  circuit.solve(points, turns, amperes) else panic("the test stays on the curve")
}

test "with no gap, H is NI/l, and L is N²A/l times the next stretch's slope" {
  solution = solved(ungapped, 10, 2.5)
  expect solution.flux_mt.is_near(350.0, 1e-9)
  expect solution.inductance_uh.is_near(4.0, 1e-9)
}

test "a gap adds its reluctance, less what fringing takes off" {
  // By hand: the factor is 1 + 0.1 ln 40 = 1.36889, so the gap has 5,813,294 /H and the core
  // 416,667, or 2,500,000 on the next stretch.
  expect gapped.gap_reluctance.is_near(5_813_294.0, 10.0)
  solution = solved(gapped, 50, 2.0)
  expect solution.inductance_uh.is_near(300.72, 0.01)
  expect solution.flux_mt.is_near(160.51, 0.01)
}

test "the solution obeys Ampère's law, and the inductance is its slope a stretch later" {
  (amperes, later) = each((0.1, 4.5), (3.0, 4.5), (4.5, 6.0), (5.3, 6.0), (6.0, 9.0), (8.4, 9.0))
  solution = solved(gapped, 50, amperes)
  flux = solution.flux_mt
  field = if flux < 300.0 {
    flux / 3.0
  } else if flux < 400.0 {
    100.0 + (flux - 300.0) * 2.0
  } else {
    300.0 + (flux - 400.0) * 20.0
  }

  expect (field * 0.125 + flux * 1e-7 * gapped.gap_reluctance).is_near(50.0 * amperes, 1e-9)

  longer: Magnetization = curve + [(9000.0, 510.0)]
  rise_mt =
    solved(gapped, 50, later + 1e-4, longer).flux_mt - solved(gapped, 50, later, longer).flux_mt
  expect solution.inductance_uh.is_near(50.0 * rise_mt * 1e-7 / 1e-4 * 1e6, 1e-4)
}

test "a point of the curve belongs to the stretch after it" {
  expect solved(ungapped, 10, 1.249).inductance_uh.is_near(40.0, 1e-9)
  expect solved(ungapped, 10, 1.25).inductance_uh.is_near(4.0, 1e-9)
}

test "a peak within the allowance of a point is on it, but keeps its own ripple" {
  found = solved(ungapped, 10, 1.25 * (1.0 - 0.9e-9))
  expect found.stretch == 1 and found.flux_mt == 300.0
  expect ungapped.flux_amplitude_mt(curve, 10, 1.25, 1e-9) is some(tiny)
    and tiny.is_near(1.2e-7, 1e-12)
  expect solved(ungapped, 10, 1.25 * (1.0 - 1.1e-9)).stretch == 0
  expect ungapped.solve(curve, 10, 16.25 * (1.0 - 0.9e-9)) is none
}

test "a stretch gives its own inductance, if the next one is steeper" {
  steepening: Magnetization = [(0.0, 0.0), (100.0, 50.0), (200.0, 350.0)]
  expect solved(ungapped, 10, 1.0, steepening).inductance_uh.is_near(40.0, 1e-9)
}

test "the curve isn't extended, and its last stretch counts as beyond it" {
  expect ungapped.solve(curve, 10, 16.249) is not none
  expect ungapped.solve(curve, 10, each(16.25, 16.251, 41.249, 41.25, 1e9)) is none
}

test "rounding doesn't take the flux density past the end of its stretch" {
  // As floats, 138.6 + (394.7 - 138.6) is more than 394.7.
  awkward: Magnetization = [(0.0, 0.0), (49.9, 138.6), (119.9, 394.7), (200.0, 394.7)]
  expect ungapped.flux_at(awkward, 14.987499999999999) == 394.7
}

test "a flat stretch has no inductance, and nor does the one before it" {
  flat: Magnetization = [(0.0, 0.0), (100.0, 300.0), (900.0, 300.0), (1000.0, 310.0)]
  expect ungapped.solve(flat, 10, each(1.0, 5.0))?.inductance_uh == 0.0
}

test "the next stretch may be so short that its ends round to the same drive" {
  (flux_mt, expected) = each((300.0, 0.0), (400.0, 186.0))
  close: Magnetization = [(0.0, 0.0), (127.0, 300.0), (127.00000000000001, flux_mt)]
  circuit = Circuit.new(100.0, 127, 0, 20)
  expect circuit.drive_at(close[1]) == circuit.drive_at(close[2])
  expect solved(circuit, 10, 1.0, close).inductance_uh.is_near(expected, 1e-3)
}

test "the flux swings between the peak and the valley, which may be negative" {
  (ripple, expected) = each((0.0, 0.0), (1.25, 25.0), (2.5, 175.0), (3.75, 325.0), (5.0, 350.0))
  expect ungapped.flux_amplitude_mt(curve, 10, 2.5, ripple) is some(found)
    and found.is_near(expected, 1e-9)
}

test "a curve has to have three points, start at the origin and rise" {
  bad: List<Point> = each(
    [],
    [(0.0, 0.0)],
    [(0.0, 0.0), (1.0, 1.0)],
    [(1.0, 0.0), (2.0, 1.0), (3.0, 2.0)],
    [(0.0, 0.0), (0.0, 1.0), (3.0, 2.0)],
    [(0.0, 0.0), (1.0, 2.0), (2.0, 1.0)],
  )
  expect Magnetization.of(bad) is none
}

// A smooth material that never steepens, by Fröhlich's law.
data Smooth { saturation_mt: F64, knee: F64 }

fn Smooth.point(self, field: F64) -> Point { (field, @saturation_mt * field / (field + @knee)) }

fn Smooth.henries_per_meter(self, field: F64) -> F64 {
  @saturation_mt * 1e-3 * @knee / (field + @knee).powi(2)
}

// A winding on a smooth material, with the inductance that it really has, and points to judge it
// by.
data Trial { circuit: Circuit, turns: Turns, amperes: F64, real_uh: F64, measured: Magnetization }

fn draw_trial(edit rng: Rng) -> Trial {
  material = Smooth {
    saturation_mt: 300.0 + 1500.0 * rng.float(),
    knee: 20.0 + 500.0 * rng.float(),
  }

  var measured: List<Point> = [(0.0, 0.0)]
  for i in 0..2 + rng.below(12) {
    measured.push(material.point(measured[i].0 + 300.0.pow(rng.float())))
  }

  circuit = Circuit.new(100.0, 125, units.Millimeters.units(rng.below(4) * 300_000), 20)
  turns = 1 + rng.below(100)
  field = measured[measured.size - 1].0 * (0.001 + rng.float())
  reluctance = 0.125 / (material.henries_per_meter(field) * 1e-4) + circuit.gap_reluctance
  Trial {
    circuit,
    turns,
    amperes: circuit.drive_at(material.point(field)) / F64(turns),
    real_uh: F64(turns * turns) / reluctance * 1e6,
    measured,
  }
}

fn Trial.credited_uh(self, points: Magnetization) -> F64? {
  @circuit.solve(points, @turns, @amperes)?.inductance_uh
}

test "a winding is never credited with more than it has on a smooth curve that never steepens" {
  var rng = random.new(1), count = 0
  for _ in 0..10_000 {
    trial = draw_trial(edit rng)
    credited_uh = trial.credited_uh(trial.measured) else continue
    expect credited_uh <= trial.real_uh * (1.0 + 1e-9)
    count += 1
  }

  expect count >= 5000
}

test "on a curve that never steepens, leaving points out never raises the inductance" {
  var rng = random.new(2), count = 0
  for _ in 0..10_000 {
    trial = draw_trial(edit rng)
    var kept: List<Point> = [(0.0, 0.0)]
    for point in trial.measured[1..] {
      if rng.below(3) > 0 { kept.push(point) }
    }

    fewer = Magnetization.of(kept) else continue
    coarse_uh = trial.credited_uh(fewer) else continue
    expect trial.credited_uh(trial.measured) is some(fine_uh)
      and coarse_uh <= fine_uh * (1.0 + 1e-9)
    count += 1
  }

  expect count >= 3000
}
