// Reads a material's loss from its curves. Loss goes roughly as a power of both flux density and
// frequency, so it's interpolated along straight lines on logarithmic axes, as data sheets draw it.
import json { Json }
import ./units { Amount, Positive }

// A flux density's amplitude in mT, which is half its swing, and the loss there in kW/m³.
pub type Point = (Amount, Amount)

pub type Points = List<Point>
  where it.size >= 2, "must have at least two points",
    every i in 1..it.size { it[i - 1].0 < it[i].0 and it[i - 1].1 <= it[i].1 },
    "must have B rising and the loss never falling",
    every point in it { (point.0 == 0.0) == (point.1 == 0.0) },
    "can have a zero only in the point [0, 0]"

pub data Curve is Json { frequency_khz: Positive, points: Points }

pub type Curves = List<Curve>
  where every i in 1..it.size { it[i - 1].frequency_khz < it[i].frequency_khz },
    "must be in order of rising frequency"

// Returns the value at `x` on the line through two points. A logarithmic axis has no zero, so a
// line from the origin is straight on plain axes, which errs toward more loss.
fn interpolate(low: (F64, F64), high: (F64, F64), x: F64) -> F64 {
  if low.1 == 0.0 { return high.1 * (x - low.0) / (high.0 - low.0) }
  low.1 * (high.1 / low.1).pow((x / low.0).ln() / (high.0 / low.0).ln())
}

spec fn Curve.covers(self, amplitude_mt: F64) -> Bool {
  any low in @points { low.0 <= amplitude_mt } and any high in @points { amplitude_mt <= high.0 }
}

fn Curve.loss_at(self, amplitude_mt: F64) -> F64? {
  claim if result is not none { @covers(amplitude_mt) }

  at = try @points.find_where(point => amplitude_mt <= point.0)
  high = @points[at]
  if amplitude_mt == high.0 { return high.1 }
  interpolate(try @points.get(at - 1), high, amplitude_mt)
}

// Returns the positions of the curves on either side of a frequency. They're the same if it has a
// curve of its own.
pub fn curves_around(curves: Curves, frequency_khz: F64) -> (Size, Size)? {
  claim if result is some((low, high)) {
    low <= high < curves.size
      and curves[low].frequency_khz <= frequency_khz <= curves[high].frequency_khz
  }

  at = try curves.find_where(curve => frequency_khz <= curve.frequency_khz)
  if frequency_khz == curves[at].frequency_khz { return (at, at) }
  if at == 0 { return none }
  (at - 1, at)
}

// Says that the amplitude was measured both at or below this frequency, and at or above it.
pub spec fn is_measured(curves: Curves, frequency_khz: F64, amplitude_mt: F64) -> Bool {
  any low in curves {
    low.frequency_khz <= frequency_khz and low.covers(amplitude_mt)
  }
    and any high in curves {
      frequency_khz <= high.frequency_khz and high.covers(amplitude_mt)
    }
}

// Returns the loss in kW/m³, or none if the curves don't reach that far.
pub fn density(curves: Curves, frequency_khz: F64, amplitude_mt: F64) -> F64? {
  claim if result is not none { is_measured(curves, frequency_khz, amplitude_mt) }

  (low, high) = try curves_around(curves, frequency_khz)
  low_loss = try curves[low].loss_at(amplitude_mt)
  if low == high { return low_loss }
  high_loss = try curves[high].loss_at(amplitude_mt)
  interpolate(
    (curves[low].frequency_khz, low_loss),
    (curves[high].frequency_khz, high_loss),
    frequency_khz,
  )
}
