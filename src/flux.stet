// The half of a design that depends on its gap, as the search tries it.
import ./batch { Batch }
import ./circuit { Solution }
import ./cost { Bill, WireCost }
import ./design
import ./job { Core }
import ./problem { Problem, Sheet }
import ./units { Spacing }
import ./winding { Turns }

// One of the gaps that a core is offered with.
pub data Gap { mm: Spacing, is_stocked: Bool }

pub spec fn Gap.is_right(self, core: Core) -> Bool {
  core.gap.offers(@mm) and @is_stocked == core.gap.stock_mm.has(@mm)
}

pub fn Gap.bill(self, core: Core, wire: WireCost) -> Bill { Bill(core, @mm, @is_stocked, wire) }

// A gap with its batch, which is the same for any turns, and so is only worked out once.
pub data Gapped { gap: Gap, parts: Batch }

pub spec fn Gapped.is_right(self, problem: Problem) -> Bool {
  @gap.is_right(problem.candidate.core)
    and design.batch_of(problem.candidate, @gap.mm) returns _
    and identical(@parts, design.batch_of(problem.candidate, @gap.mm))
}

// Says that these are the gaps that the core is offered with, and that none is missing.
pub spec fn are_all_gaps(gaps: [Gapped], problem: Problem) -> Bool {
  every gapped in gaps { gapped.is_right(problem) } and every mm: Spacing {
    if problem.candidate.core.gap.offers(mm) {
      any gapped in gaps { gapped.gap.mm == mm }
    }
  }
}

pub fn gaps_to_try(problem: Problem) -> List<Gapped> {
  claim are_all_gaps(result, problem)

  offered = problem.candidate.core.gap
  stock = Set.of(offered.stock_mm)
  offered.list().map(mm => Gapped {
    gap: Gap { mm, is_stocked: stock.has(mm) },
    parts: design.batch_of(problem.candidate, mm),
  })
}

// What some turns and a gap give at the peak current.
pub data Flux { turns: Turns, gap: Gap, peak: Solution }

pub spec fn Flux.is_right(self, problem: Problem) -> Bool {
  @gap.is_right(problem.candidate.core) and identical(problem.at_peak(@gap.mm, @turns), some(@peak))
}

// Says that these are fluxes of these turns, and that any design that works with these turns or
// more has one of their gaps.
pub spec fn are_all_fluxes(fluxes: [Flux], problem: Problem, turns: Turns) -> Bool {
  every flux in fluxes { flux.turns == turns and flux.is_right(problem) } and every rival: Sheet {
    if rival.solves(problem) and rival.turns() >= turns {
      any flux in fluxes { flux.gap.mm == rival.design.gap_mm }
    }
  }
}

// Solves the circuit with each gap, and leaves out those that put the peak beyond the curve.
pub fn solve_gaps(problem: Problem, gaps: [Gapped], turns: Turns) -> List<Flux> {
  proved require every gapped in gaps { gapped.is_right(problem) }
  claim every flux in result { flux.turns == turns and flux.is_right(problem) }
  claim every gapped in gaps {
    if problem.at_peak(gapped.gap.mm, turns) is not none {
      any flux in result { flux.gap.mm == gapped.gap.mm }
    }
  }

  claim if are_all_gaps(gaps, problem) { are_all_fluxes(result, problem, turns) }

  proof rivals_are_on_curve(problem, turns)
  (curve, peak_a) = (problem.candidate.material.magnetization, problem.need.peak_a)

  // The second loop gives the same answers, but only this one is simple enough to be vectorized.
  if not problem.candidate.has_any_tolerance() {
    return gaps.filter_map(gapped => {
      peak = try gapped.parts.high.solve(curve, turns, peak_a, problem.slope)
      Flux { turns, gap: gapped.gap, peak }
    })
  }

  gaps.filter_map(gapped => {
    peak = try gapped.parts.solve(curve, turns, peak_a, problem.slope)
    Flux { turns, gap: gapped.gap, peak }
  })
}

// A gap that works with these turns or more keeps these on the magnetization curve.
proof fn rivals_are_on_curve(problem: Problem, turns: Turns) {
  claim every rival: Sheet {
    if rival.solves(problem) and rival.turns() >= turns {
      problem.at_peak(rival.design.gap_mm, turns) is not none
    }
  } by {
    design.fewer_turns_stay_on_curve(
      problem.need,
      problem.candidate,
      rival.design.gap_mm,
      turns,
      rival.turns(),
      problem.slope,
    )
  }
}
