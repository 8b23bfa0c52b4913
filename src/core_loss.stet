// Reads a material's loss from its curves. Loss goes roughly as a power of both flux density and
// frequency, so it's interpolated along straight lines on logarithmic axes, as data sheets draw it.
import json { Json }
import ./allowance { reaches }
import ./units { Amount, Positive }

// A flux density's amplitude in mT, which is half its swing, and the loss there in kW/m³.
pub type Point = (Amount, Amount)

pub type Points = List<Point>
  where it.size >= 2, "must have at least two points",
    every i in 1..it.size { it[i - 1].0 < it[i].0 and it[i - 1].1 <= it[i].1 },
    "must have B rising and the loss never falling",
    every point in it { (point.0 == 0.0) == (point.1 == 0.0) },
    "can have a zero only in the point [0, 0]"

pub data Curve is Json { frequency_khz: Positive, points: Points }

pub type Curves = List<Curve>
  where every i in 1..it.size { it[i - 1].frequency_khz < it[i].frequency_khz },
    "must be in order of rising frequency"

// Returns the value at `x` on the line through two points. A logarithmic axis has no zero, so a
// line from the origin is straight on plain axes, which errs toward more loss.
fn interpolate(low: (F64, F64), high: (F64, F64), x: F64) -> F64 {
  claim if low.1 <= high.1 { low.1 <= result <= high.1 }
  claim if high.1 <= low.1 { high.1 <= result <= low.1 }

  value = if low.1 == 0.0 {
    high.1 * (x - low.0) / (high.0 - low.0)
  } else {
    low.1 * (high.1 / low.1).pow((x / low.0).ln() / (high.0 / low.0).ln())
  }

  if value.is_nan() { panic("x is strictly between the points") }

  // Rounding could take it just past one of them.
  value.clamp(min(low.1, high.1), max(low.1, high.1))
}

spec fn Curve.covers(self, amplitude_mt: F64) -> Bool {
  any low in @points { reaches(amplitude_mt, low.0) }
    and any high in @points { reaches(high.0, amplitude_mt) }
}

// Says that the loss is no less than any that was measured at this amplitude or a smaller one.
spec fn Curve.bounds_below(self, amplitude_mt: F64, loss: F64) -> Bool {
  every point in @points {
    if point.0 <= amplitude_mt { point.1 <= loss }
  }
}

// Says that the loss is no more than any that was measured at this amplitude or a larger one.
spec fn Curve.bounds_above(self, amplitude_mt: F64, loss: F64) -> Bool {
  every point in @points {
    if amplitude_mt <= point.0 { loss <= point.1 }
  }
}

proof fn points_rise(points: Points) {
  claim every j in 0..points.size {
    every i in 0..j { points[i].0 < points[j].0 and points[i].1 <= points[j].1 }
  }
}

proof fn frequencies_rise(curves: Curves) {
  claim every j in 0..curves.size {
    every i in 0..j { curves[i].frequency_khz < curves[j].frequency_khz }
  }
}

fn Curve.loss_at(self, amplitude_mt: F64) -> F64? {
  claim (result is not none) == @covers(amplitude_mt)
  claim if result is some(loss) {
    0.0 <= loss <= 1e9 and @bounds_below(amplitude_mt, loss) and @bounds_above(amplitude_mt, loss)
  }

  proof points_rise(@points)
  (first, last) = (@points[0], @points[@points.size - 1])
  if amplitude_mt < first.0 and reaches(amplitude_mt, first.0) { return first.1 }
  if amplitude_mt > last.0 and reaches(last.0, amplitude_mt) { return last.1 }

  at = try @points.find_where(point => amplitude_mt <= point.0)
  high = @points[at]
  if amplitude_mt == high.0 { return high.1 }
  interpolate(try @points.get(at - 1), high, amplitude_mt)
}

// Says that there's a curve at or below the frequency, and one at or above it.
pub spec fn covers_frequency(curves: Curves, frequency_khz: F64) -> Bool {
  any low in curves { low.frequency_khz <= frequency_khz }
    and any high in curves { frequency_khz <= high.frequency_khz }
}

// Says that no other curve is at the frequency, or between it and this one.
spec fn Curve.is_neighbor(self, curves: Curves, frequency_khz: F64) -> Bool {
  every other in curves {
    not (@frequency_khz < other.frequency_khz <= frequency_khz)
      and not (frequency_khz <= other.frequency_khz < @frequency_khz)
  }
}

// Returns the positions of the curves on either side of a frequency. They're the same if it has a
// curve of its own.
pub fn curves_around(curves: Curves, frequency_khz: F64) -> (Size, Size)? {
  claim (result is not none) == covers_frequency(curves, frequency_khz)
  claim if result is some((low, high)) {
    low <= high < curves.size
      and curves[low].frequency_khz <= frequency_khz <= curves[high].frequency_khz
  }

  claim if result is some((low, high)) {
    every i, curve in curves {
      curve.is_neighbor(curves, frequency_khz) == (i == low or i == high)
    }
  }

  proof frequencies_rise(curves)
  at = try curves.find_where(curve => frequency_khz <= curve.frequency_khz)
  if frequency_khz == curves[at].frequency_khz { return (at, at) }
  if at == 0 { return none }
  (at - 1, at)
}

// Returns the least and the greatest amplitude of each curve that the frequency is read from.
pub fn ends_mt(curves: Curves, frequency_khz: F64) -> List<(F64, F64)> {
  (low, high) = curves_around(curves, frequency_khz) else return []
  curves[low..high + 1].map(
    curve => (F64(curve.points[0].0), F64(curve.points[curve.points.size - 1].0))
  )
}

// Says that the amplitude was measured on the frequency's own curve, or else on both its neighbors.
pub spec fn is_measured(curves: Curves, frequency_khz: F64, amplitude_mt: F64) -> Bool {
  covers_frequency(curves, frequency_khz) and every curve in curves {
    if curve.is_neighbor(curves, frequency_khz) { curve.covers(amplitude_mt) }
  }
}

// Says that the loss is between those measured around the amplitude, on the neighboring curves.
pub spec fn is_within_data(
  curves: Curves,
  frequency_khz: F64,
  amplitude_mt: F64,
  loss: F64,
) -> Bool {
  any low in curves {
    low.is_neighbor(curves, frequency_khz) and low.bounds_below(amplitude_mt, loss)
  }
    and any high in curves {
      high.is_neighbor(curves, frequency_khz) and high.bounds_above(amplitude_mt, loss)
    }
}

// Returns the loss in kW/m³, or none if the curves don't reach that far.
pub fn density(curves: Curves, frequency_khz: F64, amplitude_mt: F64) -> F64? {
  claim (result is not none) == is_measured(curves, frequency_khz, amplitude_mt)
  claim if result is some(loss) {
    0.0 <= loss <= 1e9 and is_within_data(curves, frequency_khz, amplitude_mt, loss)
  }

  (low, high) = try curves_around(curves, frequency_khz)
  low_loss = try curves[low].loss_at(amplitude_mt)
  if low == high { return low_loss }
  high_loss = try curves[high].loss_at(amplitude_mt)
  interpolate(
    (curves[low].frequency_khz, low_loss),
    (curves[high].frequency_khz, high_loss),
    frequency_khz,
  )
}
