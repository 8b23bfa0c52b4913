// Searches a turn at a time, with every gap and wire. This sees all that a reason may be about.
import ./allowance
import ./costly_wire
import ./findings { Findings }
import ./flux { Gapped, are_all_gaps, solve_gaps }
import ./job { Wire }
import ./problem { Problem, Sheet }
import ./winding { Turns }

// Starts from one turn. Returns the turns from which runs can take over, or none if the search is
// finished.
pub fn search(edit findings: Findings, problem: Problem, gaps: [Gapped]) -> Turns? {
  proved require findings.is_sound(problem) and are_all_gaps(gaps, problem)
  claim if succeeds { findings.is_sound(problem) }
  claim if succeeds and result is some(next) { findings.covers_below(problem, next) }
  claim if succeeds and result is none { findings.is_complete(problem) }

  thinnest = try problem.wires.min_by(wire => wire.outer_mm)
  must_finish = costly_wire.is_possible(problem.wires, problem.candidate.core.window)
  var turns: Turns = 1
  while problem.wind(thinnest, turns) is not none {
    invariant findings.is_sound(problem)
    invariant findings.covers_below(problem, turns)

    if findings.best is not none and not must_finish { return turns }

    fluxes = solve_gaps(problem, gaps, turns)
    strongest = fluxes.max_by(flux => flux.peak.inductance_uh) else {
      findings.limit = :curve(turns - 1)
      return none
    }

    if findings.strongest is not some(earlier)
        or strongest.peak.inductance_uh > earlier.peak.inductance_uh {
      findings.strongest = strongest
    }

    // A rival with these turns has one of these fluxes, so it's tried below.
    prove every rival: Sheet {
      if rival.solves(problem) and rival.turns() == turns {
        any flux in fluxes {
          flux.gap.mm == rival.design.gap_mm and problem.need.is_met_by(flux.peak.inductance_uh)
        }
      }
    }

    // If the strongest falls short, so do all the others.
    prove every flux in fluxes {
      if problem.need.is_met_by(flux.peak.inductance_uh) {
        problem.need.is_met_by(strongest.peak.inductance_uh)
      }
    } by {
      allowance.raising_keeps_order(flux.peak.inductance_uh, strongest.peak.inductance_uh)
    }

    if problem.need.is_met_by(strongest.peak.inductance_uh) {
      coils = findings.coils_to_try(problem, fluxes, turns)
      if coils.is_empty() { return none }
      findings.try_fluxes(problem, fluxes, coils)
    }

    turns += 1
  }

  proof rivals_fit(problem, thinnest, turns)
  findings.limit = :window(turns - 1)
  none
}

// No design works with these turns or more, in a wire this thick or thicker, unless these fit.
proof fn rivals_fit(problem: Problem, wire: Wire, turns: Turns) {
  claim every rival: Sheet {
    if rival.solves(problem)
        and rival.turns() >= turns
        and rival.design.coil.wire.outer_mm >= wire.outer_mm {
      problem.wind(wire, turns) is not none
    }
  } by {
    winding.less_fits_too(
      rival.design.coil.winding, problem.candidate.core.window, rival.design.coil.wire.outer_mm,
      problem.need.layer_tape_mm, turns, wire.outer_mm,
    )
  }
}
