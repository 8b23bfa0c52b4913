// Solves a saturating core in series with an air gap.
//
// The magnetization curve is straight between its points, so the flux is too, as a function of the
// ampere-turns. Solving takes no iteration: it finds the two points on either side, and
// interpolates.
//
// A stretch is the part of the curve between two neighboring points, and has the position of the
// first. Its slope is only an average, which overstates the real one late in the stretch. So the
// inductance is the lesser of what the core's own stretch and the next one give, and the last
// stretch counts as beyond the data.
part proofs/circuit

import ./allowance { raised }
import ./units { Amount, Length, Positive, Spacing, meters, mu_0 }
import ./winding { Turns }

// A field strength H in A/m, and the flux density B that it gives, in mT.
pub type Point = (Amount, Amount)

pub type Magnetization = List<Point>
  where it.size >= 3, "must have at least three points",
    it[0].0 == 0.0 and it[0].1 == 0.0, "must start at [0, 0]",
    every i in 1..it.size { it[i - 1].0 < it[i].0 and it[i - 1].1 <= it[i].1 },
    "must have H rising and B never falling"

// Returns the stretch that ends the curve, and so counts as beyond its data. The claims spell this
// out for themselves, so that they check it.
pub fn last_stretch(curve: Magnetization) -> Size { curve.size - 2 }

// Which slope gives a stretch its inductance: the lesser of its own and the next one's, or just its
// own. The second is only for asking whether more points might help, and no core passes on it.
pub type Slope = lesser | own

// A core with one gap, in SI units.
pub data Circuit { area: F64, path: F64, gap_reluctance: F64 }
  where 0.0 < area <= 1e9,
    0.0 < path <= 1e9,
    0.0 <= gap_reluctance <= 1e30,
    gap_reluctance.bits() != (-0.0).bits()  // With no -0, equal circuits are identical.

// Flux bulges out around a gap, which widens it by McLyman's fringing factor. That depends on the
// length of the winding. `permeability` is a factor that divides every H of the curve. H only
// counts by its product with the path, so it's the path that's divided here.
pub fn Circuit.new(
  area_mm2: Positive,
  path: Length,
  gap: Spacing,
  winding_length: Length,
  permeability: F64 = 1.0,
) -> Circuit {
  require gap < winding_length

  area = area_mm2 / 1e6
  gap_length = meters(gap)
  fringing = if gap == 0 {
    1.0
  } else {
    1.0 + gap_length / area.sqrt() * (2.0 * meters(winding_length) / gap_length).ln()
  }

  Circuit {
    area,
    path: meters(path) / permeability,
    gap_reluctance: gap_length / (mu_0 * area * fringing),
  }
}

// Returns true if this is the same core as the other two, with a permeability and a gap between
// theirs.
pub fn Circuit.is_between(self, low: Circuit, high: Circuit) -> Bool {
  high.area == @area == low.area
    and high.path <= @path <= low.path
    and high.gap_reluctance <= @gap_reluctance <= low.gap_reluctance
}

fn Circuit.webers(self, flux_mt: F64) -> F64 { flux_mt / 1e3 * @area }

// Returns the ampere-turns that bring the core to this point of its curve, by Ampère's law.
pub fn Circuit.drive_at(self, point: Point) -> F64 {
  claim 0.0 <= result <= 1e50
  claim if point.0 == 0.0 and point.1 == 0.0 { result == 0.0 }

  point.0 * @path + @webers(point.1) * @gap_reluctance
}

// Returns the incremental inductance in µH that the line between two points gives.
fn Circuit.inductance_uh(self, turns: Turns, low: Point, high: Point) -> F64 {
  claim if low.0 <= high.0 and low.1 <= high.1 { result >= 0.0 }
  claim if low.1 == high.1 { result == 0.0 }

  // Close points can round to the same drive, which leaves their line either flat or vertical.
  (rise, run) = (@webers(high.1 - low.1), @drive_at(high) - @drive_at(low))
  if rise == 0.0 { return 0.0 }
  if run == 0.0 { return F64.infinity() }

  prove if low.0 <= high.0 and low.1 <= high.1 { 0.0 < rise <= 1e20 and run > 0.0 } by {
    drive_rises(self, low, high)
  }

  permeance = rise / run
  prove if low.0 <= high.0 and low.1 <= high.1 { permeance >= 0.0 }
  prove 1.0 <= F64(turns) * F64(turns) <= 1e31
  F64(turns) * F64(turns) * permeance * 1e6
}

// Returns the inductance in µH that a winding is credited with, on a stretch.
pub fn Circuit.credited_uh(
  self,
  curve: Magnetization,
  turns: Turns,
  stretch: Size,
  slope: Slope = :lesser,
) -> F64 {
  spec own_slope_uh = @slope_uh(turns, curve[stretch], curve[stretch + 1])
  claim result >= 0.0
  claim result == match slope {
    :lesser => min(own_slope_uh, @slope_uh(turns, curve[stretch + 1], curve[stretch + 2]))
    :own => own_slope_uh
  }

  own_uh = @inductance_uh(turns, curve[stretch], curve[stretch + 1])
  match slope {
    :lesser => min(own_uh, @inductance_uh(turns, curve[stretch + 1], curve[stretch + 2]))
    :own => own_uh
  }
}

// Returns the inductance in µH that the first stretch's own slope gives.
pub fn Circuit.unbiased_uh(self, curve: Magnetization, turns: Turns) -> F64 {
  @inductance_uh(turns, curve[0], curve[1])
}

// Returns the inductance in µH that the last stretch's own slope gives.
pub fn Circuit.last_inductance_uh(self, curve: Magnetization, turns: Turns) -> F64 {
  last = last_stretch(curve)
  @inductance_uh(turns, curve[last], curve[last + 1])
}

pub data Solution {
  stretch: Size,  // The core is on this point of the curve, or between it and the next.
  flux_mt: F64,
  inductance_uh: F64,
}

// Says that the drive is on this stretch, and that another follows it. A point belongs to the
// stretch after it.
pub spec fn Circuit.is_on_stretch(self, curve: Magnetization, drive: F64, stretch: Int) -> Bool {
  0 <= stretch < curve.size - 2
    and @drive_at(curve[stretch]) <= drive < @drive_at(curve[stretch + 1])
}

// Returns N² times the slope of flux against drive between two points, in µH.
pub spec fn Circuit.slope_uh(self, turns: Turns, low: Point, high: Point) -> F64 {
  (rise, run) = ((high.1 - low.1) / 1e3 * @area, @drive_at(high) - @drive_at(low))
  if rise == 0.0 { return 0.0 }
  if run == 0.0 { F64.infinity() } else { F64(turns) * F64(turns) * (rise / run) * 1e6 }
}

// Says that the flux density is on the line between the two points around the drive, and between
// them, and that the inductance is the lesser of what that line and the next one give, or for
// `:own` what that line gives. A drive that's short of a point by just the allowance is on it.
pub spec fn Circuit.is_solution(
  self,
  curve: Magnetization,
  turns: Turns,
  amperes: F64,
  slope: Slope,
  found: Solution,
) -> Bool {
  drive = F64(turns) * amperes
  if not @is_on_stretch(curve, raised(drive), found.stretch) { return false }

  (low, high) = (curve[found.stretch], curve[found.stretch + 1])
  (rise_mt, run) = (high.1 - low.1, @drive_at(high) - @drive_at(low))
  along = max(drive, @drive_at(low)) - @drive_at(low)
  (own_uh, next_uh) =
    (@slope_uh(turns, low, high), @slope_uh(turns, high, curve[found.stretch + 2]))
  low.1 <= found.flux_mt <= high.1
    and found.inductance_uh >= 0.0
    and found.flux_mt == min(low.1 + along / run * rise_mt, high.1)
    and identical(found.inductance_uh, if slope is :own { own_uh } else { min(own_uh, next_uh) })
}

// A later point of the curve has at least the field, the flux and the drive of an earlier one.
pub proof fn curve_rises(circuit: Circuit, curve: Magnetization, from: Int, to: Int) {
  require 0 <= from <= to < curve.size
  claim curve[from].0 <= curve[to].0 and curve[from].1 <= curve[to].1
  claim circuit.drive_at(curve[from]) <= circuit.drive_at(curve[to])
  decreases to

  if from < to {
    curve_rises(circuit, curve, from, to - 1)
    drive_rises(circuit, curve[to - 1], curve[to])
  }
}

proof fn drive_rises(circuit: Circuit, low: Point, high: Point) {
  require low.0 <= high.0, low.1 <= high.1
  claim circuit.drive_at(low) <= circuit.drive_at(high)
}

proof fn starts_at_low(low: (F64, F64), high: (F64, F64), x: F64) {
  require 0.0 <= low.0 <= x < high.0 <= 1e50, 0.0 <= low.1 <= high.1 <= 1e9

  spec share = (x - low.0) / (high.0 - low.0)
  claim low.1 <= low.1 + share * (high.1 - low.1)

  prove 0.0 <= share <= 1.0
}

// Returns the flux density in mT on the line between two points, for a drive between theirs.
fn Circuit.flux_between(self, low: Point, high: Point, drive: F64) -> F64 {
  share = (drive - @drive_at(low)) / (@drive_at(high) - @drive_at(low))
  min(low.1 + share * (high.1 - low.1), high.1)  // Rounding could take it past `high`.
}

// Returns none if the current takes the core to its curve's last stretch, or past it.
pub fn Circuit.solve(
  self,
  curve: Magnetization,
  turns: Turns,
  amperes: F64,
  slope: Slope = :lesser,
) -> Solution? {
  claim if result is some(found) { @is_solution(curve, turns, amperes, slope, found) }
  claim if result is some(found) {
    found.inductance_uh == @credited_uh(curve, turns, found.stretch, slope)
  }

  claim (result is not none)
    == (0.0 <= raised(F64(turns) * amperes) < @drive_at(curve[curve.size - 2]))

  // No flux density is above the last one measured, and a core that's fully saturated gives no
  // inductance.
  claim if result is some(found) { 0.0 <= found.flux_mt <= curve[curve.size - 1].1 }
  claim if result is some(found) and curve[found.stretch].1 == curve[found.stretch + 1].1 {
    found.inductance_uh == 0.0
  }

  drive = F64(turns) * amperes
  reach = raised(drive)
  above = curve.partition_point(point => @drive_at(point) <= reach)
  proof drive_rises(self, curve[curve.size - 2], curve[curve.size - 1])
  stretch = above - 1
  if stretch < 0 or stretch >= last_stretch(curve) { return none }

  low = curve[stretch]
  high = curve[stretch + 1]
  settled_drive = max(drive, @drive_at(low))
  proof curve_rises(self, curve, above, curve.size - 2)
  proof starts_at_low((@drive_at(low), low.1), (@drive_at(high), high.1), settled_drive)
  Solution {
    stretch,
    flux_mt: @flux_between(low, high, settled_drive),
    inductance_uh: @credited_uh(curve, turns, stretch, slope),
  }
}

// Returns the flux density with no allowance, which could swallow a small ripple beside a point.
fn Circuit.flux_at(self, curve: Magnetization, drive: F64) -> F64 {
  proved require 0.0 <= drive < @drive_at(curve[curve.size - 1])
  claim never panics

  above = curve.partition_point(point => @drive_at(point) <= drive)
  @flux_between(curve[above - 1], curve[above], drive)
}

// Returns half of the flux density's swing, in mT, as the current falls by `ripple` from its peak.
// A current that reverses follows the curve's mirror image.
pub fn Circuit.flux_amplitude_mt(
  self,
  curve: Magnetization,
  turns: Turns,
  peak: F64,
  ripple: F64,
) -> F64? {
  // The valley has to be on the curve too.
  claim (result is not none)
    == (@solve(curve, turns, peak) is not none
      and @solve(curve, turns, (peak - ripple).abs()) is not none)
  claim never panics

  proof drive_rises(self, curve[curve.size - 2], curve[curve.size - 1])
  valley = peak - ripple
  (top, bottom) = (F64(turns) * peak, F64(turns) * valley.abs())
  end = @drive_at(curve[last_stretch(curve)])
  if not (0.0 <= raised(top) < end and 0.0 <= raised(bottom) < end) { return none }
  (@flux_at(curve, top) - @flux_at(curve, bottom).copysign(valley)) / 2.0
}

pub data Bounds { least_amplitude_mt: F64, most_amplitude_mt: F64, most_uh: F64 }

// Bounds the ripple and the inductance of any turns from `first` to `last` that stay on the curve.
// Returns none if none do.
pub fn Circuit.bounds(
  self,
  curve: Magnetization,
  first: Turns,
  last: Turns,
  peak: F64,
  ripple: F64,
) -> Bounds? {
  start_mt = try @flux_amplitude_mt(curve, first, peak, ripple)
  valley = max(peak - ripple, 0.0)
  lowest = curve.partition_point(point => @drive_at(point) <= F64(first) * valley) - 1
  highest = @solve(curve, last, peak)?.stretch else (last_stretch(curve) - 1)
  var least_uh = F64.infinity(), most_uh = 0.0
  for stretch in lowest..=highest {
    own_uh = @inductance_uh(last, curve[stretch], curve[stretch + 1])
    (least_uh, most_uh) = (min(least_uh, own_uh), max(most_uh, own_uh))
  }

  if most_uh == F64.infinity() {
    return Bounds { least_amplitude_mt: 0.0, most_amplitude_mt: F64.infinity(), most_uh }
  }

  // These slopes are in mT per ampere-turn. At worst, each added turn takes the peak along the
  // flattest stretch and the valley along the steepest.
  uh_per_slope = F64(last) * F64(last) * @area * 1e3
  (flattest, steepest) = (least_uh / uh_per_slope, most_uh / uh_per_slope)
  fall_mt = F64(last - first) * max(valley * steepest - peak * flattest, 0.0) / 2.0

  // An amplitude is the difference of two flux densities, so it has their rounding errors.
  margin_mt = 1e-12 * (curve[highest + 1].1 + F64(last) * peak * steepest)

  // A batch's inductance is worked out from its other parts. Rounding can put theirs a little above
  // this one's where they're nearly alike, so the bound gets the allowance as its margin.
  Bounds {
    least_amplitude_mt: start_mt - fall_mt - margin_mt,
    most_amplitude_mt: F64(last) * ripple * steepest / 2.0 + margin_mt,
    most_uh: raised(most_uh),
  }
}
