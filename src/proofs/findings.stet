// Why the findings keep the best design. A rival is any valid sheet, whether or not it's tried.
part of findings

// Gaps' bills are in the same order for any wire, so it's enough to compare them with none.
proof fn least_bill_has_cheapest_gap(problem: Problem, fluxes: [Flux], least: Flux) {
  require every flux in fluxes {
    flux.is_right(problem)
      and least.gap.bill(problem.candidate.core, 0).standing()
        <= flux.gap.bill(problem.candidate.core, 0).standing()
  }

  require every rival: Sheet {
    if rival.solves(problem) and rival.turns() >= least.turns {
      any flux in fluxes { flux.gap.mm == rival.design.gap_mm }
    }
  }

  claim has_cheapest_gap(least, problem)
}

proof fn core_loss_only_adds(core_w: F64, copper_w: F64) {
  require core_w >= 0.0, copper_w >= 0.0
  claim copper_w <= core_w + copper_w
}

// A coil that can't improve on the findings can't do so with more turns either.
proof fn dropping_is_safe(findings: Findings, problem: Problem, rated: RatedCoil, cheapest: Flux) {
  require findings.is_sound(problem),
    rated.is_right(problem, cheapest.turns),
    has_cheapest_gap(cheapest, problem)

  spec cooling_w = problem.cooling_w()
  claim every rival: Sheet {
    if rival.solves(problem)
        and rival.turns() >= cheapest.turns
        and rival.design.coil.wire == rated.coil.wire {
      findings.matches(rival)
        or findings.may_improve(rated, problem.candidate.core, cheapest, cooling_w)
    }
  } by {
    design.coil_grows(problem.need, problem.candidate.core, rated.coil, rival.design.coil)
    cost.more_wire_costs_more(rated.coil, rated.cost, rival.design.coil, rival.bill.wire)
    core_loss_only_adds(
      rival.design.core_loss_w,
      rival.design.coil.loss_w(problem.need, problem.need.max_temperature_c),
    )

    // The rival is cool enough, and this coil loses no more, so it's never dropped for its heat.
    prove rated.loss_w < cooling_w
  }
}

// A rival with these turns, this gap and this wire has the loss and the bill that the search finds.
proof fn same_parts_same_figures(problem: Problem, flux: Flux, rated: RatedCoil, core_loss_w: F64) {
  require flux.is_right(problem), rated.is_right(problem, flux.turns)
  require identical(
    design.worst_core_loss_w(
      problem.need,
      problem.candidate,
      design.ripples_of(problem.need, problem.candidate, flux.gap.mm, flux.turns),
    ),
    some(core_loss_w),
  )
  claim core_loss_w + rated.loss_w >= 0.0
  claim every rival: Sheet {
    if rival.solves(problem)
        and rival.turns() == flux.turns
        and rival.design.gap_mm == flux.gap.mm
        and rival.design.coil.wire == rated.coil.wire {
      core_loss_w + rated.loss_w < problem.cooling_w()
        and rival.bill == flux.gap.bill(problem.candidate.core, rated.cost)
    }
  } by {
    prove identical(rival.design.coil, rated.coil)
    prove identical(rival.design.core_loss_w, core_loss_w)
    prove rival.bill.wire == rated.cost
  }

  design.coil_grows(problem.need, problem.candidate.core, rated.coil, rated.coil)
}
