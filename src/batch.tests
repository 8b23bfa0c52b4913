import random { Rng }
import ./circuit { Point }
import ./units { Millimeters }

// With no gap, ten turns have 240, 40, 4 and 2 µH by the slopes of these four stretches, which end
// at 1.25, 3.75, 16.25 and 41.25 A.
const curve: Magnetization = [
  (0.0, 0.0),
  (100.0, 300.0),
  (300.0, 400.0),
  (1300.0, 450.0),
  (3300.0, 500.0),
]

// These six give 40, 240, 8, 160, 240 and 240 µH, and each takes 1.25 A.
const uneven: Magnetization = [
  (0.0, 0.0),
  (100.0, 50.0),
  (200.0, 350.0),
  (300.0, 360.0),
  (400.0, 560.0),
  (500.0, 860.0),
  (600.0, 1160.0),
]

fn part_with(gap: Millimeters, permeability: F64) -> Circuit {
  Circuit.new(100.0, 125, gap, 20, permeability)
}

fn ungapped(tolerance: F64) -> Batch {
  Batch {
    nominal: part_with(0, 1.0),
    low: part_with(0, 1.0 - tolerance),
    high: part_with(0, 1.0 + tolerance),
  }
}

fn solved(batch: Batch, amperes: F64, points: Magnetization = curve) -> Solution {
  batch.solve(points, 10, amperes) else panic("the test stays on the curve")
}

test "with no tolerances, a batch is its nominal part" {
  (part, amperes, slope) = (part_with(each(0, 1), 1.0), each(1.0, 2.5, 50.0), each(Slope.all))
  expect Batch.uniform(part).solve(curve, 10, amperes, slope)
    == part.solve(curve, 10, amperes, slope)
}

test "a batch has the low part's inductance on the high part's stretch, and the high part's flux" {
  // The high part leaves the first stretch at 1 A, and the low part only at 1.667 A.
  (amperes, inductance_uh, flux_mt) = each((0.999, 30.0, 299.7), (1.0, 3.0, 300.0))
  found = solved(ungapped(0.25), amperes)
  expect found.inductance_uh.is_near(inductance_uh, 1e-9) and found.flux_mt.is_near(flux_mt, 1e-9)
}

test "the worst stretch may be the low part's own, or one that none of the three parts is on" {
  // At 1.25 A, the low part is on the first stretch, and the others on the second.
  expect ungapped(0.5).solve(uneven, 10, 1.25, :own) is some(early)
    and early.inductance_uh.is_near(20.0, 1e-9)

  // At 3.8 A, the low part is on the second, the nominal on the fourth and the high on the fifth.
  expect ungapped(0.5).solve(uneven, 10, 3.8, :own) is some(late)
    and late.inductance_uh.is_near(4.0, 1e-9)
}

test "a current is beyond the data once it takes the high part to the last stretch" {
  expect ungapped(0.25).solve(curve, 10, 12.999) is not none
  expect ungapped(0.25).solve(curve, 10, each(13.0, 16.0, 1e9)) is none
}

test "a tolerance that's lost in rounding never raises the inductance" {
  nominal_uh = solved(ungapped(0.0), 2.5).inductance_uh
  for step in 1..200 {
    expect solved(ungapped(F64(step) * 1e-16), 2.5).inductance_uh <= nominal_uh
  }
}

test "headroom ends where the inductance falls short, or where the last stretch begins" {
  uniform = ungapped(0.0)
  start = solved(uniform, 1.0)
  expect uniform.headroom(curve, 10, start, 30.0)
    == Headroom { least_a: 0.0, most_a: 1.25, reaches_last_stretch: false }
  expect uniform.headroom(curve, 10, start, 3.0)
    == Headroom { least_a: 0.0, most_a: 3.75, reaches_last_stretch: false }
  expect uniform.headroom(curve, 10, start, 1.0)
    == Headroom { least_a: 0.0, most_a: 16.25, reaches_last_stretch: true }
}

test "exactly the needed inductance counts as headroom" {
  start = solved(ungapped(0.0), 2.5)
  expect ungapped(0.0).headroom(curve, 10, start, start.inductance_uh).most_a == 3.75
}

test "headroom starts after the nearest stretch below the peak that falls short" {
  uniform = ungapped(0.0)
  own_uh = uniform.nominal.credited_uh(uneven, 10, 3, :own)
  (needed_uh, least_a) = each((200.0, 5.0), (own_uh, 3.75), (30.0, 3.75), (7.0, 0.0))
  expect uniform.headroom(uneven, 10, solved(uniform, 6.0, uneven), needed_uh)
    == Headroom { least_a, most_a: 6.25, reaches_last_stretch: true }
}

test "headroom starts by the low part and ends by the high one, on the low part's inductance" {
  // The low part has 7.2 µH on the third stretch, where the nominal one has enough.
  loose = ungapped(0.1)
  found = loose.headroom(uneven, 10, solved(loose, 5.0, uneven), 7.5)
  expect found.least_a.is_near(3.75 / 0.9, 1e-9) and found.most_a.is_near(6.25 / 1.1, 1e-9)
  expect found.reaches_last_stretch
}

// The curve may steepen, flatten or stop rising anywhere.
fn draw_curve(edit rng: Rng) -> Magnetization {
  var points: List<Point> = [(0.0, 0.0)]
  for i in 0..2 + rng.below(20) {
    rise = if rng.below(20) == 0 { 0.0 } else { 100.0.pow(rng.float()) }
    points.push((points[i].0 + 300.0.pow(rng.float()), points[i].1 + rise))
  }

  points
}

test "every part within the tolerances is on its curve, and has at least the batch's inductance" {
  var rng = random.new(1), count = 0, worse_than_both_extremes = 0
  for _ in 0..5000 {
    (points, turns, tolerance) = (draw_curve(edit rng), 1 + rng.below(100), 0.9 * rng.float())
    (narrowest, play) = (rng.below(3) * 200_000, rng.below(3) * 50_000)
    batch = Batch {
      nominal: part_with(Millimeters.units(narrowest + play / 2), 1.0),
      low: part_with(Millimeters.units(narrowest + play), 1.0 - tolerance),
      high: part_with(Millimeters.units(narrowest), 1.0 + tolerance),
    }

    amperes = batch.nominal.drive_at(points[points.size - 1]) * rng.float() / F64(turns)
    promised = batch.solve(points, turns, amperes) else continue
    extremes = [batch.low, batch.high].filter_map(part => part.solve(points, turns, amperes))
    for _ in 0..20 {
      // The part is built as the user would enter it, with every H divided by its factor.
      factor = 1.0 + tolerance * (2.0 * rng.float() - 1.0)
      scaled: Magnetization = points.map(point => (point.0 / factor, point.1))
      part = part_with(Millimeters.units(narrowest + rng.below(play + 1)), 1.0)
      real = part.solve(scaled, turns, amperes) else panic("a part is beyond its curve")
      expect promised.inductance_uh <= real.inductance_uh * (1.0 + 1e-9)
      expect real.flux_mt <= promised.flux_mt * (1.0 + 1e-9)
      count += 1
      if extremes.all(end => real.inductance_uh < end.inductance_uh * 0.9) {
        worse_than_both_extremes += 1
      }
    }
  }

  expect count >= 30_000 and worse_than_both_extremes >= 1000
}

test "the high part's bounds hold for its ripple and the batch's inductance, all through a run" {
  var rng = random.new(2), count = 0, falls = 0
  for _ in 0..10_000 {
    (points, first, tolerance) =
      (draw_curve(edit rng), 1 + rng.below(100), 0.25 * F64(rng.below(3)))
    (last, gap) = (first + rng.below(30), Millimeters.units(rng.below(3) * 100_000))
    batch = Batch {
      nominal: part_with(gap, 1.0),
      low: part_with(gap, 1.0 - tolerance),
      high: part_with(gap, 1.0 + tolerance),
    }

    peak = batch.high.drive_at(points[points.size - 1]) * rng.float() / F64(first)
    ripple = peak * [1e-9, 0.1 * rng.float(), 1.0, 2.0 * rng.float()][rng.below(4)]
    promised = batch.high.bounds(points, first, last, peak, ripple)
    for turns in first..=last {
      found = batch.solve(points, turns, peak) else break
      bounds = promised else panic("these turns are on the curve")
      amplitude_mt =
        batch.high.flux_amplitude_mt(points, turns, peak, ripple) else panic("so is their valley")
      expect bounds.least_amplitude_mt <= amplitude_mt <= bounds.most_amplitude_mt
      expect found.inductance_uh <= bounds.most_uh
      count += 1
      if batch.high.flux_amplitude_mt(points, first, peak, ripple) is some(start_mt)
          and amplitude_mt < start_mt {
        falls += 1
      }
    }
  }

  expect count >= 50_000 and falls >= 5000
}

test "the bound on the inductance holds for a tolerance that's lost in rounding" {
  var rng = random.new(3), above_high = 0
  for _ in 0..10_000 {
    (points, tolerance) = (draw_curve(edit rng), 1e-15 * rng.float())
    batch = Batch {
      nominal: part_with(1, 1.0),
      low: part_with(1, 1.0 - tolerance),
      high: part_with(1, 1.0 + tolerance),
    }

    peak = batch.high.drive_at(points[points.size - 1]) * rng.float() / 10.0
    found = batch.solve(points, 10, peak) else continue
    expect batch.high.bounds(points, 10, 10, peak, 0.0) is some(bounds)
      and found.inductance_uh <= bounds.most_uh
    if found.inductance_uh > batch.high.credited_uh(points, 10, found.stretch, :own) {
      above_high += 1
    }
  }

  expect above_high >= 50
}
