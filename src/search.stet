// Finds the cheapest design that works on a core, or the reason that there's none.
//
// Inductance rises with the turns and then collapses as the core saturates, so every count of turns
// is tried in order, with every gap and wire, until no higher count can do better. Once there's a
// design to beat, the counts are taken in runs, each with just the gaps and wires that might beat
// it.
part proofs/search

import ./allowance
import ./batch { Batch }
import ./circuit { Solution }
import ./coils { RatedCoil, rivals_fit, wind_all }
import ./core_loss
import ./cost { Bill, Standing, WireCost }
import ./costly_wire
import ./design { Coil, Design }
import ./findings { Findings }
import ./flux { Flux, Gapped, gaps_to_try, solve_gaps }
import ./job { Candidate, Core, Requirement, Wire }
import ./problem { Problem, Sheet, is_wound }
import ./verdict { TurnLimit, Verdict }
import ./winding { Turns }

// Returns false if the gap can't beat the best design in a run of turns. `coils` have the first
// count, so they cost and lose the least that their wires can.
fn is_promising(
  findings: Findings,
  problem: Problem,
  gapped: Gapped,
  coils: [RatedCoil],
  first: Turns,
  last: Turns,
) -> Bool {
  claim result
    or (findings.best is some(held) and every rated in coils {
      held.standing <= gapped.gap.bill(problem.candidate.core, rated.cost).standing()
    })

  best = findings.best else return true
  var tied_copper_w = F64.infinity()
  for rated in coils {
    offered = gapped.gap.bill(problem.candidate.core, rated.cost).standing()
    if offered < best.standing { return true }
    if offered == best.standing { tied_copper_w = min(tied_copper_w, rated.loss_w) }
  }

  tied_copper_w < best.loss_w
    and design.least_core_loss_w(problem.need, problem.candidate, gapped.parts, first, last)
      is some(core_w)
    and core_w + tied_copper_w < best.loss_w
}

// Says that any design that's still to be matched has one of these gaps, the wire of one of these
// coils, and at least these turns.
spec fn leaves_only(
  findings: Findings,
  problem: Problem,
  gaps: [Gapped],
  coils: [RatedCoil],
  turns: Int,
) -> Bool {
  every rival: Sheet {
    if rival.solves(problem) and not findings.matches(rival) {
      rival.turns() >= turns
        and any gapped in gaps { gapped.gap.mm == rival.design.gap_mm }
        and any rated in coils { rated.coil.wire == rival.design.coil.wire }
    }
  }
}

// Tries the turns from `first` to `last`, in the wires of `coils`, which have `first` turns.
fn try_run(
  edit findings: Findings,
  problem: Problem,
  gaps: [Gapped],
  coils: [RatedCoil],
  first: Turns,
  last: Turns,
) {
  proved require findings.is_sound(problem) and first <= last
  proved require every gapped in gaps { gapped.is_right(problem) }
  proved require every rated in coils { rated.is_right(problem, first) }
  proved require leaves_only(findings, problem, gaps, coils, first)
  claim if succeeds { findings.is_sound(problem) }
  claim if succeeds {
    every rival: Sheet {
      if rival.solves(problem) and rival.turns() <= last { findings.matches(rival) }
    }
  }

  promising = gaps.filter(gapped => is_promising(findings, problem, gapped, coils, first, last))
  proof skipping_is_safe(findings, problem, gaps, promising, coils, first)
  wires = coils.map(rated => rated.coil.wire)
  for turns in first..last + 1 {
    invariant findings.is_sound(problem)
    invariant leaves_only(findings, problem, promising, coils, turns)

    fluxes = solve_gaps(problem, promising, turns)

    // A rival with these turns that's still to be matched has one of these fluxes.
    prove every rival: Sheet {
      if rival.solves(problem) and rival.turns() == turns and not findings.matches(rival) {
        any flux in fluxes {
          flux.gap.mm == rival.design.gap_mm and problem.need.is_met_by(flux.peak.inductance_uh)
        }
      }
    }

    if fluxes.any(flux => problem.need.is_met_by(flux.peak.inductance_uh)) {
      rewound = wind_all(problem, wires, turns, has_design: true)
      prove every rival: Sheet {
        if rival.solves(problem) and rival.turns() == turns and not findings.matches(rival) {
          any rated in rewound { rated.coil.wire == rival.design.coil.wire }
        }
      }

      findings.try_fluxes(problem, fluxes, rewound)
    }
  }
}

pub fn judge(problem: Problem) -> Verdict {
  claim if succeeds and result is :usable(sheet, _) { sheet.solves(problem) }

  // If any turns, wire and gap would work, the core passes, and its sheet costs no more.
  claim if succeeds {
    every rival: Sheet {
      if rival.solves(problem) {
        result is :usable(sheet, _) and sheet.bill.total() <= rival.bill.total()
      }
    }
  }

  // If a stocked gap would work for the same cost, the sheet has one.
  claim if succeeds and result is :usable(sheet, _) {
    every rival: Sheet {
      if rival.solves(problem)
          and problem.candidate.core.gap.stock_mm.has(rival.design.gap_mm)
          and rival.bill.total() == sheet.bill.total() {
        problem.candidate.core.gap.stock_mm.has(sheet.design.gap_mm)
      }
    }
  }

  if problem.need.ripple_a != 0.0
      and core_loss.curves_around(problem.candidate.material.loss, problem.need.frequency_khz)
        is none {
    return :rejected(:frequency_not_measured)
  }

  core = problem.candidate.core
  thinnest = problem.wires.min_by(wire => wire.outer_mm) else return :rejected(:no_wire_fits)
  gaps = gaps_to_try(problem)

  allows_runs = not costly_wire.is_possible(problem.wires, core.window)
  var findings = Findings {}, turns: Turns = 1
  while problem.wind(thinnest, turns) is not none {
    invariant findings.is_sound(problem)
    invariant every rival: Sheet {
      if rival.solves(problem) and rival.turns() < turns { findings.matches(rival) }
    }

    proof rivals_are_on_curve(problem, turns)
    fluxes = solve_gaps(problem, gaps, turns)

    // A rival with these turns has one of these fluxes, so it's tried below.
    prove every rival: Sheet {
      if rival.solves(problem) and rival.turns() == turns {
        any flux in fluxes {
          flux.gap.mm == rival.design.gap_mm and problem.need.is_met_by(flux.peak.inductance_uh)
        }
      }
    }

    strongest =
      fluxes.max_by(flux => flux.peak.inductance_uh) else return findings.verdict(:curve(turns - 1))
    if findings.strongest is not some(earlier)
        or strongest.peak.inductance_uh > earlier.peak.inductance_uh {
      findings.strongest = strongest
    }

    // If the strongest falls short, so do all the others.
    prove every flux in fluxes {
      if problem.need.is_met_by(flux.peak.inductance_uh) {
        problem.need.is_met_by(strongest.peak.inductance_uh)
      }
    } by {
      allowance.raising_keeps_order(flux.peak.inductance_uh, strongest.peak.inductance_uh)
    }

    takes_run = allows_runs and findings.best is not none
    if takes_run or problem.need.is_met_by(strongest.peak.inductance_uh) {
      coils = findings.coils_to_try(problem, fluxes, turns)
      if coils.is_empty() { break }
      if takes_run {
        last = turns + turns / 4
        try_run(edit findings, problem, gaps, coils, turns, last)
        turns = last
      } else {
        findings.try_fluxes(problem, fluxes, coils)
      }
    }

    turns += 1
  }

  proof rivals_fit(problem, thinnest, turns)
  findings.verdict(:window(turns - 1))
}
