// Searches for a design to beat the best one. The counts of turns are taken in runs, each with just
// the gaps and wires that might beat it.
import ./coils { RatedCoil, wind_all }
import ./cost
import ./design
import ./findings { Findings }
import ./flux { Gapped, are_all_gaps, solve_gaps }
import ./problem { Problem, Sheet }
import ./winding { Turns }

// Picking a run's gaps and wires means looking at them all, so a run should be long. But the longer
// it is, the looser its bounds are, and the fewer gaps it can skip. Costs and losses change in
// proportion to the turns, so a run is a share of them. The share only affects the time taken.
fn last_of_run(first: Turns) -> Turns { first + first / 4 }

// Tries these turns and all higher counts, until no wire can improve on the findings.
pub fn search(edit findings: Findings, problem: Problem, gaps: [Gapped], from: Turns) {
  proved require findings.is_sound(problem) and findings.covers_below(problem, from)
  proved require are_all_gaps(gaps, problem)
  claim if succeeds { findings.is_sound(problem) and findings.is_complete(problem) }

  var first = from
  loop {
    invariant findings.covers_below(problem, first)

    coils = findings.coils_to_try(problem, solve_gaps(problem, gaps, first), first)
    if coils.is_empty() { return }
    last = last_of_run(first)
    try_run(edit findings, problem, gaps, coils, first, last)
    first = last + 1
  }
}

// Returns false if the gap can't beat the best design in a run of turns. `coils` have the first
// count, so they cost and lose the least that their wires can.
fn is_promising(
  findings: Findings,
  problem: Problem,
  gapped: Gapped,
  coils: [RatedCoil],
  first: Turns,
  last: Turns,
) -> Bool {
  claim result
    or (findings.best is some(held) and every rated in coils {
      held.standing <= gapped.gap.bill(problem.candidate.core, rated.cost).standing()
    })

  best = findings.best else return true
  var tied_copper_w = F64.infinity()
  for rated in coils {
    offered = gapped.gap.bill(problem.candidate.core, rated.cost).standing()
    if offered < best.standing { return true }
    if offered == best.standing { tied_copper_w = min(tied_copper_w, rated.loss_w) }
  }

  tied_copper_w < best.loss_w
    and design.least_core_loss_w(problem.need, problem.candidate, gapped.parts, first, last)
      is some(core_w)
    and core_w + tied_copper_w < best.loss_w
}

// Says that any design that's still to be matched has one of these gaps, the wire of one of these
// coils, and at least these turns.
spec fn leaves_only(
  findings: Findings,
  problem: Problem,
  gaps: [Gapped],
  coils: [RatedCoil],
  turns: Int,
) -> Bool {
  every rival: Sheet {
    if rival.solves(problem) and not findings.matches(rival) {
      rival.turns() >= turns
        and any gapped in gaps { gapped.gap.mm == rival.design.gap_mm }
        and any rated in coils { rated.coil.wire == rival.design.coil.wire }
    }
  }
}

// Tries the turns from `first` to `last`, in the wires of `coils`, which have `first` turns.
fn try_run(
  edit findings: Findings,
  problem: Problem,
  gaps: [Gapped],
  coils: [RatedCoil],
  first: Turns,
  last: Turns,
) {
  proved require findings.is_sound(problem) and first <= last
  proved require every gapped in gaps { gapped.is_right(problem) }
  proved require every rated in coils { rated.is_right(problem, first) }
  proved require leaves_only(findings, problem, gaps, coils, first)
  claim if succeeds { findings.is_sound(problem) }
  claim if succeeds { findings.covers_below(problem, last + 1) }

  promising = gaps.filter(gapped => is_promising(findings, problem, gapped, coils, first, last))
  proof skipping_is_safe(findings, problem, gaps, promising, coils, first)
  wires = coils.map(rated => rated.coil.wire)
  for turns in first..last + 1 {
    invariant leaves_only(findings, problem, promising, coils, turns)

    fluxes = solve_gaps(problem, promising, turns)

    // A rival with these turns that's still to be matched has one of these fluxes.
    prove every rival: Sheet {
      if rival.solves(problem) and rival.turns() == turns and not findings.matches(rival) {
        any flux in fluxes {
          flux.gap.mm == rival.design.gap_mm and problem.need.is_met_by(flux.peak.inductance_uh)
        }
      }
    }

    if fluxes.any(flux => problem.need.is_met_by(flux.peak.inductance_uh)) {
      rewound = wind_all(problem, wires, turns, has_design: true)
      findings.try_fluxes(problem, fluxes, rewound)
    }
  }
}

// A gap that gives no better bill with these coils gives none with more turns either.
proof fn skipping_is_safe(
  findings: Findings,
  problem: Problem,
  gaps: [Gapped],
  kept: [Gapped],
  coils: [RatedCoil],
  turns: Turns,
) {
  require leaves_only(findings, problem, gaps, coils, turns)
  require every rated in coils { rated.is_right(problem, turns) }
  require every gapped in gaps { gapped.is_right(problem) }
  require every gapped in gaps {
    any other in kept { other.gap.mm == gapped.gap.mm }
      or (findings.best is some(best) and every rated in coils {
        best.standing <= gapped.gap.bill(problem.candidate.core, rated.cost).standing()
      })
  }

  claim leaves_only(findings, problem, kept, coils, turns)

  prove every rated in coils {
    every rival: Sheet {
      if rival.solves(problem)
          and rival.turns() >= turns
          and rival.design.coil.wire == rated.coil.wire {
        rated.cost <= rival.bill.wire
      }
    }
  } by {
    design.coil_grows(problem.need, problem.candidate.core, rated.coil, rival.design.coil)
    cost.more_wire_costs_more(rated.coil, rated.cost, rival.design.coil, rival.bill.wire)
  }
}
