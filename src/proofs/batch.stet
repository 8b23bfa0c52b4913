// Why the two extremes stand for every part between them.
part of batch

// A part reaches each point of the curve no sooner than the high one, and no later than the low.
proof fn high_saturates_first(part: Circuit, low: Circuit, high: Circuit, point: circuit.Point) {
  require part.is_between(low, high)
  claim high.drive_at(point) <= part.drive_at(point) <= low.drive_at(point)
}

// Any part between the extremes is within its curve's data, on a stretch that the batch's
// inductance allows for.
pub proof fn no_part_is_overlooked(
  batch: Batch,
  part: Circuit,
  curve: Magnetization,
  turns: Turns,
  amperes: F64,
) {
  require part.is_between(batch.low, batch.high)
  claim if batch.solve(curve, turns, amperes) is some(promised) {
    part.solve(curve, turns, amperes) is some(real)
      and batch.low.solve(curve, turns, amperes) is some(low)
      and low.stretch <= real.stretch <= promised.stretch
      and promised.inductance_uh <= batch.low.credited_uh(curve, turns, real.stretch)
  }

  high_saturates_first(part, batch.low, batch.high, curve[curve.size - 2])
  if batch.low.solve(curve, turns, amperes) is some(low)
      and batch.high.solve(curve, turns, amperes) is some(high)
      and part.solve(curve, turns, amperes) is some(real) {
    high_saturates_first(part, batch.low, batch.high, curve[real.stretch])
    high_saturates_first(part, batch.low, batch.high, curve[low.stretch])
    if high.stretch < real.stretch {
      circuit.curve_rises(batch.high, curve, high.stretch + 1, real.stretch)
    }

    if real.stretch < low.stretch {
      circuit.curve_rises(part, curve, real.stretch + 1, low.stretch)
    }
  }
}

// `kept` has the position in the full curve of each point that wasn't left out.
pub proof fn fewer_points_give_no_more(
  batch: Batch,
  full: Magnetization,
  fewer: Magnetization,
  kept: [Size],
  turns: Turns,
  amperes: F64,
) {
  require batch.nominal.never_steepens(full, turns), batch.low.never_steepens(full, turns)
  require kept.size == fewer.size
  require every i, at in kept { at < full.size and identical(fewer[i], full[at]) }
  claim if batch.solve(fewer, turns, amperes) is some(coarse) {
    batch.solve(full, turns, amperes) is some(fine) and coarse.inductance_uh <= fine.inductance_uh
  }

  if batch.solve(fewer, turns, amperes) is some(coarse) {
    circuit.fewer_points_give_no_more(batch.nominal, full, fewer, kept, turns, amperes)
    no_part_is_overlooked(batch, batch.high, fewer, turns, amperes)

    // These are the ends of the stretch after the high part's, on the coarse curve.
    (start, end) = (kept[coarse.stretch + 1], kept[coarse.stretch + 2])
    if end <= start { circuit.curve_rises(batch.high, full, end, start) }
    prove start < end
    prove coarse.inductance_uh <= batch.low.slope_uh(turns, full[start], full[end])
    circuit.curve_rises(batch.high, full, start, full.size - 2)

    // Every stretch that counts on the full curve begins no later, so it's at least as steep.
    if batch.solve(full, turns, amperes) is some(fine) {
      if start <= fine.stretch { circuit.curve_rises(batch.high, full, start, fine.stretch) }
      prove fine.stretch < start
      prove every stretch in 0..start {
        coarse.inductance_uh <= batch.low.credited_uh(full, turns, stretch)
      } by {
        prove coarse.inductance_uh <= batch.low.slope_uh(turns, full[stretch], full[stretch + 1])
        prove coarse.inductance_uh
          <= batch.low.slope_uh(turns, full[stretch + 1], full[stretch + 2])
      }
    }
  }
}
