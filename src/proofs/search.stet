// Why the search misses nothing. A rival is any valid sheet, whether or not the search tries it.
part of search

// A gap that works with these turns or more keeps these on the magnetization curve.
proof fn rivals_are_on_curve(problem: Problem, turns: Turns) {
  claim every rival: Sheet {
    if rival.solves(problem) and rival.turns() >= turns {
      problem.at_peak(rival.design.gap_mm, turns) is not none
    }
  } by {
    design.fewer_turns_stay_on_curve(
      problem.need,
      problem.candidate,
      rival.design.gap_mm,
      turns,
      rival.turns(),
      problem.slope,
    )
  }
}

// A gap that gives no better bill with these coils gives none with more turns either.
proof fn skipping_is_safe(
  findings: Findings,
  problem: Problem,
  gaps: [Gapped],
  kept: [Gapped],
  coils: [RatedCoil],
  turns: Turns,
) {
  require leaves_only(findings, problem, gaps, coils, turns)
  require every rated in coils { rated.is_right(problem, turns) }
  require every gapped in gaps { gapped.is_right(problem) }
  require every gapped in gaps {
    any other in kept { other.gap.mm == gapped.gap.mm }
      or (findings.best is some(best) and every rated in coils {
        best.standing <= gapped.gap.bill(problem.candidate.core, rated.cost).standing()
      })
  }

  claim leaves_only(findings, problem, kept, coils, turns)

  prove every rated in coils {
    every rival: Sheet {
      if rival.solves(problem)
          and rival.turns() >= turns
          and rival.design.coil.wire == rated.coil.wire {
        rated.cost <= rival.bill.wire
      }
    }
  } by {
    design.coil_grows(problem.need, problem.candidate.core, rated.coil, rival.design.coil)
    cost.more_wire_costs_more(rated.coil, rated.cost, rival.design.coil, rival.bill.wire)
  }
}

proof fn less_core_loss_is_cooler(less_w: F64, more_w: F64, copper_w: F64) {
  require 0.0 <= less_w <= more_w, copper_w >= 0.0
  claim less_w + copper_w <= more_w + copper_w
}

spec fn without_tolerances(problem: Problem) -> Problem {
  Problem { ..problem, candidate: problem.candidate.without_tolerances() }
}

// The turns, wire and gap of a valid sheet also work without the tolerances.
proof fn works_without_tolerances(problem: Problem, sheet: Sheet) {
  require sheet.solves(problem)
  claim any rival: Sheet {
    rival.solves(without_tolerances(problem)) and rival.bill == sheet.bill
  }

  (need, candidate) = (problem.need, problem.candidate)
  design.coil_grows(need, candidate.core, sheet.design.coil, sheet.design.coil)
  plain = without_tolerances(problem)
  (found, turns) = (sheet.design, sheet.turns())
  prove identical(
    design.circuit_of(plain.candidate.core, found.gap_mm),
    design.batch_of(candidate, found.gap_mm).nominal,
  )
  prove plain.at_peak(found.gap_mm, turns) is some(peak)
    and peak.inductance_uh >= found.peak.inductance_uh
  if plain.at_peak(found.gap_mm, turns) is some(peak) {
    allowance.raising_keeps_order(found.peak.inductance_uh, peak.inductance_uh)
    design.nominal_ripple_is_kept(need, candidate, found.gap_mm, turns, problem.slope)
    ripples = design.ripples_of(need, plain.candidate, found.gap_mm, turns)
    prove design.worst_core_loss_w(need, plain.candidate, ripples) is some(watts)
      and watts <= found.core_loss_w
    if design.worst_core_loss_w(need, plain.candidate, ripples) is some(core_loss_w) {
      less_core_loss_is_cooler(
        core_loss_w,
        found.core_loss_w,
        found.coil.loss_w(need, need.max_temperature_c),
      )
      rival = Sheet { ..sheet, design: Design { ..found, peak, ripples, core_loss_w } }
      prove rival.solves(plain)
    }
  }
}

// Tolerances never turn a rejection into a pass, or make a sheet cheaper.
pub proof fn tolerances_never_help(problem: Problem) {
  claim if judge(problem) returns loose
      and loose is :usable(sheet, _)
      and judge(without_tolerances(problem)) returns plain {
    plain is :usable(rival, _) and rival.bill.total() <= sheet.bill.total()
  }

  if judge(problem) returns loose and loose is :usable(sheet, _) {
    works_without_tolerances(problem, sheet)
  }
}

spec fn without_stock(problem: Problem) -> Problem {
  stocked = problem.candidate.core
  core = Core { ..stocked, gap: job.Gaps { ..stocked.gap, stock_mm: [] } }
  Problem { ..problem, candidate: Candidate { ..problem.candidate, core } }
}

// The design of a valid sheet also works with any other stock, and only its bill changes.
proof fn works_with_other_stock(problem: Problem, other: Problem, sheet: Sheet) {
  require identical(without_stock(problem), without_stock(other))
  require sheet.solves(problem)

  spec core = other.candidate.core
  spec gap = sheet.design.gap_mm
  spec bill = Bill(core, gap, core.gap.stock_mm.has(gap), sheet.bill.wire)
  claim Sheet { ..sheet, bill }.solves(other)
}

// Stock never changes whether a core passes, and never makes its sheet dearer.
pub proof fn stock_never_harms(problem: Problem) {
  spec unstocked = without_stock(problem)
  claim if judge(problem) returns stocked and judge(unstocked) returns plain {
    match plain {
      :usable(was, _) => stocked is :usable(sheet, _) and sheet.bill.total() <= was.bill.total()
      :rejected(_) => stocked is :rejected(_)
    }
  }

  // Each search's sheet is a rival in the other, which misses none.
  if judge(problem) returns stocked and stocked is :usable(sheet, _) {
    works_with_other_stock(problem, unstocked, sheet)
  }

  if judge(unstocked) returns plain and plain is :usable(sheet, _) {
    works_with_other_stock(unstocked, problem, sheet)
  }
}
