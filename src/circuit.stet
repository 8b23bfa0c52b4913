// Solves a saturating core in series with an air gap.
//
// The magnetization curve is straight between its points, so the flux is too, as a function of the
// ampere-turns. Solving takes no iteration: it finds the two points on either side, and
// interpolates.
import ./units { Amount, Length, Positive, Spacing, meters, mu_0 }

// A field strength H in A/m, and the flux density B that it gives, in mT.
pub type Point = (Amount, Amount)

pub type Magnetization = List<Point>
  where it.size >= 2 and it[0].0 == 0.0 and it[0].1 == 0.0,
    "must start at [0, 0] and have another point",
    every i in 1..it.size { it[i - 1].0 < it[i].0 and it[i - 1].1 <= it[i].1 },
    "must have H rising and B never falling"

// A core with one gap, in SI units.
pub data Circuit { area: F64, path: F64, gap_reluctance: F64 }
  where 0.0 < area <= 1e9, 0.0 < path <= 1e9, 0.0 <= gap_reluctance <= 1e30

// Flux bulges out around a gap, which widens it by McLyman's fringing factor. That depends on the
// length of the winding.
pub fn Circuit.new(
  area_mm2: Positive,
  path: Length,
  gap: Spacing,
  winding_length: Length,
) -> Circuit {
  require gap < winding_length

  area = area_mm2 / 1e6
  gap_length = meters(gap)
  fringing = if gap == 0 {
    1.0
  } else {
    1.0 + gap_length / area.sqrt() * (2.0 * meters(winding_length) / gap_length).ln()
  }

  Circuit { area, path: meters(path), gap_reluctance: gap_length / (mu_0 * area * fringing) }
}

fn Circuit.webers(self, flux_mt: F64) -> F64 { flux_mt / 1e3 * @area }

// Returns the ampere-turns that bring the core to this point of its curve, by Ampère's law.
pub fn Circuit.drive_at(self, point: Point) -> F64 {
  point.0 * @path + @webers(point.1) * @gap_reluctance
}

// Returns the incremental inductance in µH, while the core is between two neighboring points.
fn Circuit.inductance_uh(self, turns: Int, low: Point, high: Point) -> F64 {
  permeance = @webers(high.1 - low.1) / (@drive_at(high) - @drive_at(low))
  F64(turns) * F64(turns) * permeance * 1e6
}

pub data Solution {
  span: Size,  // The core is between this point of the curve and the next.
  flux_mt: F64,
  inductance_uh: F64,
}

// Says that the drive is between two measured points. The curve's last point is left out, since
// the slope that follows it isn't known.
pub spec fn Circuit.is_in_span(self, curve: Magnetization, drive: F64, span: Int) -> Bool {
  0 <= span < curve.size - 1 and @drive_at(curve[span]) <= drive < @drive_at(curve[span + 1])
}

// Returns none if the current takes the core to the end of its curve, or past it.
pub fn Circuit.solve(self, curve: Magnetization, turns: Int, amperes: F64) -> Solution? {
  claim if result is some(found) { @is_in_span(curve, F64(turns) * amperes, found.span) }

  drive = F64(turns) * amperes
  above = curve.partition_point(point => @drive_at(point) <= drive)
  if above == 0 or above == curve.size { return none }

  low = curve[above - 1]
  high = curve[above]
  share = (drive - @drive_at(low)) / (@drive_at(high) - @drive_at(low))
  Solution {
    span: above - 1,
    flux_mt: low.1 + share * (high.1 - low.1),
    inductance_uh: @inductance_uh(turns, low, high),
  }
}

// Returns half of the flux density's swing, in mT, as the current falls by `ripple` from its peak.
// A current that reverses follows the curve's mirror image.
pub fn Circuit.flux_amplitude_mt(
  self,
  curve: Magnetization,
  turns: Int,
  peak: F64,
  ripple: F64,
) -> F64? {
  valley = peak - ripple
  top = try @solve(curve, turns, peak)
  bottom = try @solve(curve, turns, valley.abs())
  (top.flux_mt - bottom.flux_mt.copysign(valley)) / 2.0
}

// How far the current can rise before the inductance is too low, or is no longer known.
pub data Headroom { amperes: F64, is_end_of_curve: Bool }

pub fn Circuit.headroom(
  self,
  curve: Magnetization,
  turns: Int,
  from: Solution,
  needed_uh: F64,
) -> Headroom {
  last = curve.size - 1
  var reached = from.span
  while reached < last and @inductance_uh(turns, curve[reached], curve[reached + 1]) >= needed_uh {
    reached += 1
  }

  Headroom { amperes: @drive_at(curve[reached]) / F64(turns), is_end_of_curve: reached == last }
}
