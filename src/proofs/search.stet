// Why the search misses nothing. A rival is any valid sheet, whether or not the search tries it.
part of search

// No design works with these turns or more, in a wire this thick or thicker, unless these fit.
proof fn rivals_fit(
  need: Requirement,
  wires: [Wire],
  candidate: Candidate,
  wire: Wire,
  turns: Turns,
) {
  claim every rival: Sheet {
    if rival.is_valid(need, wires, candidate)
        and rival.turns() >= turns
        and rival.design.coil.wire.outer_mm >= wire.outer_mm {
      design.wind(need, candidate.core, wire, turns) is not none
    }
  } by {
    winding.less_fits_too(
      rival.design.coil.winding, candidate.core.window, rival.design.coil.wire.outer_mm,
      need.layer_tape_mm, turns, wire.outer_mm,
    )
  }
}

// A gap that works with these turns or more keeps these on the magnetization curve.
proof fn rivals_are_on_curve(need: Requirement, wires: [Wire], candidate: Candidate, turns: Turns) {
  claim every rival: Sheet {
    if rival.is_valid(need, wires, candidate) and rival.turns() >= turns {
      design.at_peak(need, candidate, rival.design.gap_mm, turns) is not none
    }
  } by {
    design.fewer_turns_stay_on_curve(need, candidate, rival.design.gap_mm, turns, rival.turns())
  }
}

// No design works with this coil's wire and its turns or more, unless its own cost can be counted.
proof fn rivals_can_be_counted(need: Requirement, wires: [Wire], candidate: Candidate, coil: Coil) {
  require is_wound(coil, need, candidate.core, coil.winding.turns)
  claim every rival: Sheet {
    if rival.is_valid(need, wires, candidate)
        and rival.turns() >= coil.winding.turns
        and rival.design.coil.wire == coil.wire {
      coil.length_m >= 0.0 and any amount: WireCost { cost.pays_for(amount, coil) }
    }
  } by {
    design.coil_grows(need, candidate.core, coil, rival.design.coil)
    cost.less_wire_can_be_counted(coil, rival.design.coil, rival.bill.wire)
  }
}

// Gaps' bills are in the same order for any wire, so it's enough to compare them with none.
proof fn least_bill_has_cheapest_gap(
  need: Requirement,
  wires: [Wire],
  candidate: Candidate,
  fluxes: [Flux],
  least: Flux,
) {
  require every flux in fluxes {
    flux.is_right(need, candidate)
      and least.bill(candidate.core, 0).standing() <= flux.bill(candidate.core, 0).standing()
  }

  require every rival: Sheet {
    if rival.is_valid(need, wires, candidate) and rival.turns() >= least.turns {
      any flux in fluxes { flux.gap_mm == rival.design.gap_mm }
    }
  }

  claim least.has_cheapest_gap(need, wires, candidate)
}

proof fn core_loss_only_adds(core_w: F64, copper_w: F64) {
  require core_w >= 0.0, copper_w >= 0.0
  claim copper_w <= core_w + copper_w
}

// A coil that can't improve on the findings can't do so with more turns either.
proof fn dropping_is_safe(
  findings: Findings,
  need: Requirement,
  wires: [Wire],
  candidate: Candidate,
  rated: RatedCoil,
  cheapest: Flux,
) {
  require findings.is_sound(need, wires, candidate),
    rated.is_right(need, wires, candidate.core, cheapest.turns),
    cheapest.has_cheapest_gap(need, wires, candidate)

  spec cooling_w = design.cooling_w(need, candidate.core, need.max_temperature_c)
  claim every rival: Sheet {
    if rival.is_valid(need, wires, candidate)
        and rival.turns() >= cheapest.turns
        and rival.design.coil.wire == rated.coil.wire {
      findings.matches(rival) or findings.may_improve(rated, candidate.core, cheapest, cooling_w)
    }
  } by {
    design.coil_grows(need, candidate.core, rated.coil, rival.design.coil)
    cost.more_wire_costs_more(rated.coil, rated.cost, rival.design.coil, rival.bill.wire)
    core_loss_only_adds(
      rival.design.core_loss_w,
      rival.design.coil.loss_w(need, need.max_temperature_c),
    )

    // The rival is cool enough, and this coil loses no more, so it's never dropped for its heat.
    prove rated.loss_w < cooling_w
  }
}

// A gap that gives no better bill with these coils gives none with more turns either.
proof fn skipping_is_safe(
  findings: Findings,
  need: Requirement,
  wires: [Wire],
  candidate: Candidate,
  gaps: [Gapped],
  kept: [Gapped],
  coils: [RatedCoil],
  turns: Turns,
) {
  require findings.leaves_only(need, wires, candidate, gaps, coils, turns)
  require every rated in coils { rated.is_right(need, wires, candidate.core, turns) }
  require every gapped in gaps { gapped.is_right(candidate) }
  require every gapped in gaps {
    any other in kept { other.gap_mm == gapped.gap_mm }
      or (findings.best is some(best) and every rated in coils {
        best.score.0 <= gapped.bill(candidate.core, rated.cost).standing()
      })
  }

  claim findings.leaves_only(need, wires, candidate, kept, coils, turns)

  prove every rated in coils {
    every rival: Sheet {
      if rival.is_valid(need, wires, candidate)
          and rival.turns() >= turns
          and rival.design.coil.wire == rated.coil.wire {
        rated.cost <= rival.bill.wire
      }
    }
  } by {
    design.coil_grows(need, candidate.core, rated.coil, rival.design.coil)
    cost.more_wire_costs_more(rated.coil, rated.cost, rival.design.coil, rival.bill.wire)
  }
}

// A rival with these turns, this gap and this wire has the loss and the bill that the search finds.
proof fn same_parts_same_figures(
  need: Requirement,
  wires: [Wire],
  candidate: Candidate,
  flux: Flux,
  rated: RatedCoil,
  core_loss_w: F64,
) {
  require flux.is_right(need, candidate), rated.is_right(need, wires, candidate.core, flux.turns)
  require identical(
    design.worst_core_loss_w(
      need,
      candidate,
      design.ripples_of(need, candidate, flux.gap_mm, flux.turns),
    ),
    some(core_loss_w),
  )
  claim core_loss_w + rated.loss_w >= 0.0
  claim every rival: Sheet {
    if rival.is_valid(need, wires, candidate)
        and rival.turns() == flux.turns
        and rival.design.gap_mm == flux.gap_mm
        and rival.design.coil.wire == rated.coil.wire {
      core_loss_w + rated.loss_w < design.cooling_w(need, candidate.core, need.max_temperature_c)
        and rival.bill == flux.bill(candidate.core, rated.cost)
    }
  }

  design.coil_grows(need, candidate.core, rated.coil, rated.coil)
}

proof fn less_core_loss_is_cooler(less_w: F64, more_w: F64, copper_w: F64) {
  require 0.0 <= less_w <= more_w, copper_w >= 0.0
  claim less_w + copper_w <= more_w + copper_w
}

// The turns, wire and gap of a valid sheet also work without the tolerances.
proof fn works_without_tolerances(
  need: Requirement,
  wires: [Wire],
  candidate: Candidate,
  sheet: Sheet,
) {
  require sheet.is_valid(need, wires, candidate)
  claim any rival: Sheet {
    rival.is_valid(need, wires, candidate.without_tolerances()) and rival.bill == sheet.bill
  }

  design.coil_grows(need, candidate.core, sheet.design.coil, sheet.design.coil)
  exact = candidate.without_tolerances()
  (found, turns) = (sheet.design, sheet.turns())
  prove identical(
    design.circuit_of(exact.core, found.gap_mm),
    design.batch_of(candidate, found.gap_mm).nominal,
  )
  prove design.at_peak(need, exact, found.gap_mm, turns) is some(peak)
    and peak.inductance_uh >= found.peak.inductance_uh
  if design.at_peak(need, exact, found.gap_mm, turns) is some(peak) {
    allowance.raising_keeps_order(found.peak.inductance_uh, peak.inductance_uh)
    design.nominal_ripple_is_kept(need, candidate, found.gap_mm, turns)
    ripples = design.ripples_of(need, exact, found.gap_mm, turns)
    prove design.worst_core_loss_w(need, exact, ripples) is some(watts)
      and watts <= found.core_loss_w
    if design.worst_core_loss_w(need, exact, ripples) is some(core_loss_w) {
      less_core_loss_is_cooler(
        core_loss_w,
        found.core_loss_w,
        found.coil.loss_w(need, need.max_temperature_c),
      )
      rival = Sheet { ..sheet, design: Design { ..found, peak, ripples, core_loss_w } }
      prove rival.is_valid(need, wires, exact)
    }
  }
}

// Tolerances never turn a rejection into a pass, or make a sheet cheaper.
pub proof fn tolerances_never_help(need: Requirement, wires: [Wire], candidate: Candidate) {
  claim if judge(need, wires, candidate) returns loose
      and loose is :usable(sheet, _)
      and judge(need, wires, candidate.without_tolerances()) returns exact {
    exact is :usable(plain, _) and plain.bill.total() <= sheet.bill.total()
  }

  if judge(need, wires, candidate) returns loose and loose is :usable(sheet, _) {
    works_without_tolerances(need, wires, candidate, sheet)
  }
}

spec fn without_stock(candidate: Candidate) -> Candidate {
  core = Core { ..candidate.core, gap: job.Gaps { ..candidate.core.gap, stock_mm: [] } }
  Candidate { ..candidate, core }
}

// The design of a valid sheet also works with any other stock, and only its bill changes.
proof fn works_with_other_stock(
  need: Requirement,
  wires: [Wire],
  candidate: Candidate,
  other: Candidate,
  sheet: Sheet,
) {
  require identical(without_stock(candidate), without_stock(other))
  require sheet.is_valid(need, wires, candidate)

  spec gap = sheet.design.gap_mm
  spec bill = Bill(other.core, gap, other.core.gap.stock_mm.has(gap), sheet.bill.wire)
  claim Sheet { ..sheet, bill }.is_valid(need, wires, other)
}

// Stock never changes whether a core passes, and never makes its sheet dearer.
pub proof fn stock_never_harms(need: Requirement, wires: [Wire], candidate: Candidate) {
  spec unstocked = without_stock(candidate)
  claim if judge(need, wires, candidate) returns stocked
      and judge(need, wires, unstocked) returns plain {
    match plain {
      :usable(was, _) => stocked is :usable(sheet, _) and sheet.bill.total() <= was.bill.total()
      :rejected(_) => stocked is :rejected(_)
    }
  }

  // Each search's sheet is a rival in the other, which misses none.
  if judge(need, wires, candidate) returns stocked and stocked is :usable(sheet, _) {
    works_with_other_stock(need, wires, candidate, unstocked, sheet)
  }

  if judge(need, wires, unstocked) returns plain and plain is :usable(sheet, _) {
    works_with_other_stock(need, wires, unstocked, candidate, sheet)
  }
}
