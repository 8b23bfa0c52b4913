// Why the two extremes stand for every part between them.
part of batch

// A part reaches each point of the curve no sooner than the high one, and no later than the low.
proof fn high_saturates_first(part: Circuit, low: Circuit, high: Circuit, point: circuit.Point) {
  require part.is_between(low, high)
  claim high.drive_at(point) <= part.drive_at(point) <= low.drive_at(point)
}
