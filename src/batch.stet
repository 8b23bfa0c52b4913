// Solves all the parts that a core's tolerances allow, by its two extremes.
//
// The low part has the widest gap and the lowest permeability, so it has the least inductance on
// any one stretch of the curve. The high part has the narrowest gap and the highest permeability,
// so it's furthest along the curve. A part between them may be on any stretch between theirs, and
// do worse than both.
part proofs/batch

import ./allowance { raised, reaches }
import ./circuit { Circuit, Magnetization, Slope, Solution, last_stretch }
import ./winding { Turns }

pub data Batch { nominal: Circuit, low: Circuit, high: Circuit } where nominal.is_between(low, high)

// Returns a batch with no tolerances, whose parts are all alike.
pub fn Batch.uniform(nominal: Circuit) -> Batch { Batch { nominal, low: nominal, high: nominal } }

pub fn Batch.is_uniform(self) -> Bool {
  claim if result { identical(@low, @nominal) and identical(@high, @nominal) }

  @low == @high
}

// Says that the stretch and the flux density are the high part's, and that the inductance is the
// least that the low part is credited with on any stretch from its own to that one.
pub spec fn Batch.is_solution(
  self,
  curve: Magnetization,
  turns: Turns,
  amperes: F64,
  slope: Slope,
  found: Solution,
) -> Bool {
  high = @high.solve(curve, turns, amperes, slope) else return false
  low = @low.solve(curve, turns, amperes, slope) else return false
  nominal = @nominal.solve(curve, turns, amperes, slope) else return false
  found.stretch == high.stretch
    and identical(found.flux_mt, high.flux_mt)
    and 0.0 <= found.inductance_uh <= nominal.inductance_uh
    and every stretch in low.stretch..high.stretch + 1 {
      found.inductance_uh <= @low.credited_uh(curve, turns, stretch, slope)
    }
    and (found.inductance_uh == nominal.inductance_uh
      or any stretch in low.stretch..high.stretch + 1 {
        found.inductance_uh == @low.credited_uh(curve, turns, stretch, slope)
      })
}

// Returns none if the current takes the high part to the curve's last stretch, or past it.
pub fn Batch.solve(
  self,
  curve: Magnetization,
  turns: Turns,
  amperes: F64,
  slope: Slope = :lesser,
) -> Solution? {
  claim if result is some(found) { @is_solution(curve, turns, amperes, slope, found) }
  claim (result is not none)
    == (0.0 <= raised(F64(turns) * amperes) < @high.drive_at(curve[curve.size - 2]))
  claim if @is_uniform() { identical(result, @high.solve(curve, turns, amperes, slope)) }
  claim never panics

  high = try @high.solve(curve, turns, amperes, slope)
  if @is_uniform() { return high }

  proof high_saturates_first(@nominal, @low, @high, curve[curve.size - 2])
  low = @low.solve(curve, turns, amperes, slope) else panic("the high part saturates first")
  nominal = @nominal.solve(curve, turns, amperes, slope) else panic("the high part saturates first")

  // Only rounding can make the nominal part the least, and it mustn't let a tolerance help a core.
  var least_uh = nominal.inductance_uh
  for stretch in low.stretch..high.stretch + 1 {
    invariant every done in low.stretch..stretch {
      least_uh <= @low.credited_uh(curve, turns, done, slope)
    }

    invariant least_uh == nominal.inductance_uh or any done in low.stretch..stretch {
      least_uh == @low.credited_uh(curve, turns, done, slope)
    }

    least_uh = min(least_uh, @low.credited_uh(curve, turns, stretch, slope))
  }

  Solution { ..high, inductance_uh: least_uh }
}

// The currents around a solution that have enough inductance. Above them it's too low, or is no
// longer known. It can be too low below them as well, since a curve may steepen as it rises.
pub data Headroom { least_a: F64, most_a: F64, reaches_last_stretch: Bool }

// At each of these currents, all the stretches from the low part's to the high part's have enough.
// So they start when the low part reaches a run of such stretches, and end when the high part
// leaves it.
pub fn Batch.headroom(
  self,
  curve: Magnetization,
  turns: Turns,
  from: Solution,
  needed_uh: F64,
) -> Headroom {
  last = last_stretch(curve)
  var start = from.stretch, end = from.stretch
  while start > 0 and reaches(@low.credited_uh(curve, turns, start - 1), needed_uh) { start -= 1 }
  while end < last and reaches(@low.credited_uh(curve, turns, end), needed_uh) { end += 1 }

  Headroom {
    least_a: @low.drive_at(curve[start]) / F64(turns),
    most_a: @high.drive_at(curve[end]) / F64(turns),
    reaches_last_stretch: end == last,
  }
}
