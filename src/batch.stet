// Solves all the parts that a core's tolerances allow, by its two extremes.
//
// The low part has the widest gap and the lowest permeability, so it has the least inductance on
// any one stretch of the curve. The high part has the narrowest gap and the highest permeability,
// so it's furthest along the curve. A part between them may be on any stretch between theirs, and
// do worse than both.
import ./circuit { Circuit, Magnetization, Slope, Solution }
import ./winding { Turns }

pub data Batch { nominal: Circuit, low: Circuit, high: Circuit } where nominal.is_between(low, high)

// Returns a batch with no tolerances.
pub fn Batch.exact(nominal: Circuit) -> Batch { Batch { nominal, low: nominal, high: nominal } }

// Returns the high part's stretch and flux density, with the least inductance that the low part is
// credited with on any stretch from its own to that one. Returns none if the current takes the high
// part to the curve's last stretch, or past it.
pub fn Batch.solve(
  self,
  curve: Magnetization,
  turns: Turns,
  amperes: F64,
  slope: Slope = :lesser,
) -> Solution? {
  high = try @high.solve(curve, turns, amperes, slope)
  if @low == @high { return high }

  low = @low.solve(curve, turns, amperes, slope) else panic("the high part saturates first")
  nominal = @nominal.solve(curve, turns, amperes, slope) else panic("the high part saturates first")

  // Only rounding can make the nominal part the least, and it mustn't let a tolerance help a core.
  var least_uh = nominal.inductance_uh
  for span in low.span..high.span + 1 {
    least_uh = min(least_uh, @low.credited_uh(curve, turns, span, slope))
  }

  Solution { ..high, inductance_uh: least_uh }
}

// The currents around a solution that have enough inductance. Above them it's too low, or is no
// longer known. It can be too low below them as well, since a curve may steepen as it rises.
pub data Headroom { least_a: F64, most_a: F64, reaches_last_stretch: Bool }

// At each of these currents, all the stretches from the low part's to the high part's have enough.
// So they start when the low part reaches a run of such stretches, and end when the high part
// leaves it.
pub fn Batch.headroom(
  self,
  curve: Magnetization,
  turns: Turns,
  from: Solution,
  needed_uh: F64,
) -> Headroom {
  last = curve.size - 2
  var start = from.span, end = from.span
  while start > 0 and @low.credited_uh(curve, turns, start - 1) >= needed_uh { start -= 1 }
  while end < last and @low.credited_uh(curve, turns, end) >= needed_uh { end += 1 }

  Headroom {
    least_a: @low.drive_at(curve[start]) / F64(turns),
    most_a: @high.drive_at(curve[end]) / F64(turns),
    reaches_last_stretch: end == last,
  }
}
