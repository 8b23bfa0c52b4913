// Why entering fewer points can't make a winding look better.
part of circuit

// Says that no line between two points gives more inductance than a stretch that begins no later.
// It compares the computed figures, so a curve that only steepens by rounding doesn't count.
pub spec fn Circuit.never_steepens(self, curve: Magnetization, turns: Turns) -> Bool {
  every high in 0..curve.size {
    every low in 0..high {
      every at in 0..=low {
        @slope_uh(turns, curve[low], curve[high]) <= @slope_uh(turns, curve[at], curve[at + 1])
      }
    }
  }
}

// `kept` has the position in the full curve of each point that wasn't left out.
pub proof fn fewer_points_give_no_more(
  circuit: Circuit,
  full: Magnetization,
  fewer: Magnetization,
  kept: [Size],
  turns: Turns,
  amperes: F64,
) {
  require circuit.never_steepens(full, turns)
  require kept.size == fewer.size
  require every i, at in kept { at < full.size and identical(fewer[i], full[at]) }
  claim if circuit.solve(fewer, turns, amperes) is some(coarse) {
    circuit.solve(full, turns, amperes) is some(fine) and coarse.inductance_uh <= fine.inductance_uh
  }

  if circuit.solve(fewer, turns, amperes) is some(coarse) {
    // These are the ends of the coarse curve's next stretch, which begins above the drive.
    (low, high) = (kept[coarse.stretch + 1], kept[coarse.stretch + 2])
    if high <= low { curve_rises(circuit, full, high, low) }
    prove low < high
    curve_rises(circuit, full, low, full.size - 2)

    // The full curve's next stretch begins no later, so it's at least as steep.
    if circuit.solve(full, turns, amperes) is some(fine) {
      if low <= fine.stretch { curve_rises(circuit, full, low, fine.stretch) }
      prove fine.stretch < low
      prove coarse.inductance_uh
        <= circuit.slope_uh(turns, full[fine.stretch], full[fine.stretch + 1])
      prove coarse.inductance_uh
        <= circuit.slope_uh(turns, full[fine.stretch + 1], full[fine.stretch + 2])
    }
  }
}
