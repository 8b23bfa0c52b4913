// What tolerances and stock can't do. Each follows from the search missing no design that works.
part of search

proof fn less_core_loss_is_cooler(less_w: F64, more_w: F64, copper_w: F64) {
  require 0.0 <= less_w <= more_w, copper_w >= 0.0
  claim less_w + copper_w <= more_w + copper_w
}

// The turns, wire and gap of a valid sheet also work without the tolerances.
proof fn works_without_tolerances(problem: Problem, sheet: Sheet) {
  require sheet.solves(problem)
  claim any rival: Sheet {
    rival.solves(problem.without_tolerances()) and rival.bill == sheet.bill
  }

  (need, candidate) = (problem.need, problem.candidate)
  design.coil_grows(need, candidate.core, sheet.design.coil, sheet.design.coil)
  nominal = candidate.without_tolerances()
  plain = Problem { ..problem, candidate: nominal }
  (found, turns) = (sheet.design, sheet.turns())
  prove identical(
    design.circuit_of(nominal.core, found.gap_mm),
    design.batch_of(candidate, found.gap_mm).nominal,
  )
  prove plain.at_peak(found.gap_mm, turns) is some(peak)
    and peak.inductance_uh >= found.peak.inductance_uh
  if plain.at_peak(found.gap_mm, turns) is some(peak) {
    allowance.raising_keeps_order(found.peak.inductance_uh, peak.inductance_uh)
    design.nominal_ripple_is_kept(need, candidate, found.gap_mm, turns, problem.slope)
    ripples = design.ripples_of(need, nominal, found.gap_mm, turns)
    prove design.worst_core_loss_w(need, nominal, ripples) is some(watts)
      and watts <= found.core_loss_w
    if design.worst_core_loss_w(need, nominal, ripples) is some(core_loss_w) {
      less_core_loss_is_cooler(
        core_loss_w,
        found.core_loss_w,
        found.coil.loss_w(need, need.max_temperature_c),
      )
      rival = Sheet { ..sheet, design: Design { ..found, peak, ripples, core_loss_w } }
      prove rival.solves(plain)
    }
  }
}

// Tolerances never turn a rejection into a pass, or make a sheet cheaper.
pub proof fn tolerances_never_help(problem: Problem) {
  claim if judge(problem) returns loose
      and loose is :usable(sheet, _)
      and judge(problem.without_tolerances()) returns plain {
    plain is :usable(rival, _) and rival.bill.total() <= sheet.bill.total()
  }

  if judge(problem) returns loose and loose is :usable(sheet, _) {
    works_without_tolerances(problem, sheet)
  }
}

spec fn without_stock(problem: Problem) -> Problem {
  stocked = problem.candidate.core
  core = Core { ..stocked, gap: job.Gaps { ..stocked.gap, stock_mm: [] } }
  Problem { ..problem, candidate: Candidate { ..problem.candidate, core } }
}

// The design of a valid sheet also works with any other stock, and only its bill changes.
proof fn works_with_other_stock(problem: Problem, other: Problem, sheet: Sheet) {
  require identical(without_stock(problem), without_stock(other))
  require sheet.solves(problem)

  spec core = other.candidate.core
  spec gap = sheet.design.gap_mm
  spec bill = Bill(core, gap, core.gap.stock_mm.has(gap), sheet.bill.wire)
  claim Sheet { ..sheet, bill }.solves(other)
}

// Stock never changes whether a core passes, and never makes its sheet dearer.
pub proof fn stock_never_harms(problem: Problem) {
  spec unstocked = without_stock(problem)
  claim if judge(problem) returns stocked and judge(unstocked) returns plain {
    match plain {
      :usable(was, _) => stocked is :usable(sheet, _) and sheet.bill.total() <= was.bill.total()
      :rejected(_) => stocked is :rejected(_)
    }
  }

  // Each search's sheet is a rival in the other, which misses none.
  if judge(problem) returns stocked and stocked is :usable(sheet, _) {
    works_with_other_stock(problem, unstocked, sheet)
  }

  if judge(unstocked) returns plain and plain is :usable(sheet, _) {
    works_with_other_stock(unstocked, problem, sheet)
  }
}
