// Finds the cheapest design that works on a core, or the reason that there's none.
//
// Inductance rises with the turns and then collapses as the core saturates, so every count of turns
// is tried in order, with every gap and wire, until no higher count can do better. Once there's a
// design to beat, the counts are taken in runs, each with just the gaps and wires that might beat
// it.
part proofs/search

import ./allowance
import ./batch { Batch }
import ./circuit { Solution }
import ./coils { RatedCoil, rivals_fit, wind_all }
import ./core_loss
import ./cost { Bill, Standing, WireCost }
import ./costly_wire
import ./design { Coil, Design }
import ./flux { Flux, Gapped, gaps_to_try, solve_gaps }
import ./job { Candidate, Core, Requirement, Wire }
import ./problem { Problem, Sheet, is_wound }
import ./units { Money, Spacing }
import ./verdict { TurnLimit, Verdict }
import ./winding { Turns }

// Designs are compared by their bill's standing, and then by their loss at the temperature limit.
data Best { sheet: Sheet, score: (Standing, F64) }
data Coolest { design: Design, loss_w: F64 }

// The best design so far at each stage of getting one to work.
data Findings {
  strongest: Flux? = none,
  unmeasured: Flux? = none,
  // The least cost of a design that stays cool on its copper loss, but whose core loss isn't known.
  unjudged_cost: Money? = none,
  coolest: Coolest? = none,
  best: Best? = none,
}

spec fn Findings.is_sound(self, problem: Problem) -> Bool {
  if @best is some(best)
      and not (best.sheet.solves(problem) and best.score.0 == best.sheet.bill.standing()) {
    return false
  }

  @coolest is not some(coolest)
    or (coolest.loss_w >= 0.0 and not (coolest.loss_w < problem.cooling_w()))
}

// Says that a design has been found whose bill stands at least as well as the rival's.
spec fn Findings.matches(self, rival: Sheet) -> Bool {
  @best is some(best) and best.score.0 <= rival.bill.standing()
}

spec fn Findings.is_no_worse_than(self, earlier: Findings) -> Bool {
  earlier.best is not some(was) or (@best is some(now) and now.score.0 <= was.score.0)
}

// Says that the sheet has this flux's turns and gap, and the wire of one of these coils.
spec fn is_among(sheet: Sheet, flux: Flux, coils: [RatedCoil]) -> Bool {
  sheet.turns() == flux.turns
    and sheet.design.gap_mm == flux.gap.mm
    and any rated in coils { rated.coil.wire == sheet.design.coil.wire }
}

// A wire's cost and loss only grow with the turns, and gaps only ever leave the curve. So
// once this is false for a wire, it stays false.
fn Findings.may_improve(
  self,
  rated: RatedCoil,
  core: Core,
  cheapest: Flux,
  cooling_w: F64,
) -> Bool {
  if @best is some(best) {
    standing = cheapest.gap.bill(core, rated.cost).standing()
    return rated.loss_w < cooling_w and (standing, rated.loss_w) < best.score
  }

  @coolest is not some(coolest) or rated.loss_w < coolest.loss_w
}

// Says that no design with this flux's turns or more works with a gap that would better its bill.
spec fn has_cheapest_gap(cheapest: Flux, problem: Problem) -> Bool {
  every rival: Sheet {
    if rival.solves(problem) and rival.turns() >= cheapest.turns {
      cheapest.gap.bill(problem.candidate.core, rival.bill.wire).standing() <= rival.bill.standing()
    }
  }
}

// `cheapest` has the turns to try, and the gap with the best bill of those that keep them on the
// curve.
fn Findings.coils_to_try(self, problem: Problem, cheapest: Flux) -> List<RatedCoil> {
  proved require @is_sound(problem)
  proved require cheapest.is_right(problem)
  proved require has_cheapest_gap(cheapest, problem)
  claim if succeeds {
    every rated in result { rated.is_right(problem, cheapest.turns) }
  }

  // A wire is only left out if it can't give a better bill, with these turns or more.
  claim if succeeds {
    every rival: Sheet {
      if rival.solves(problem) and rival.turns() >= cheapest.turns {
        @matches(rival) or any rated in result { rated.coil.wire == rival.design.coil.wire }
      }
    }
  }

  // A wire is only kept while some gap that's still on the curve could make it as cheap as the
  // best.
  claim if succeeds and @best is some(best) {
    every rated in result {
      any flux: Flux {
        flux.turns == cheapest.turns
          and flux.is_right(problem)
          and flux.gap.bill(problem.candidate.core, rated.cost).standing() <= best.score.0
      }
    }
  }

  wound = wind_all(problem, problem.wires, cheapest.turns, has_design: @best is not none)
  prove every rated in wound {
    every rival: Sheet {
      if rival.solves(problem)
          and rival.turns() >= cheapest.turns
          and rival.design.coil.wire == rated.coil.wire {
        @matches(rival)
          or @may_improve(rated, problem.candidate.core, cheapest, problem.cooling_w())
      }
    }
  } by {
    dropping_is_safe(self, problem, rated, cheapest)
  }

  cooling_w = problem.cooling_w()
  var coils = wound
  coils.retain(rated => @may_improve(rated, problem.candidate.core, cheapest, cooling_w))
  coils
}

// Tries each coil with a flux that has enough inductance.
fn Findings.try_coils(edit self, problem: Problem, flux: Flux, coils: [RatedCoil]) {
  proved require @is_sound(problem)
  proved require flux.is_right(problem)
  proved require problem.need.is_met_by(flux.peak.inductance_uh)
  proved require every rated in coils { rated.is_right(problem, flux.turns) }
  claim @is_sound(problem)
  claim @is_no_worse_than(old self)
  claim every rival: Sheet {
    if rival.solves(problem) and is_among(rival, flux, coils) { @matches(rival) }
  }

  cooling_w = problem.cooling_w()
  ripples = design.ripples_of(problem.need, problem.candidate, flux.gap.mm, flux.turns)
  core_loss_w = design.worst_core_loss_w(problem.need, problem.candidate, ripples) else {
    if @unmeasured is none { @unmeasured = flux }
    for rated in coils {
      if rated.loss_w < cooling_w {
        total = flux.gap.bill(problem.candidate.core, rated.cost).total()
        @unjudged_cost = min(@unjudged_cost else total, total)
      }
    }

    return
  }

  for at, rated in coils {
    invariant @is_sound(problem)

    // The best design is only ever replaced by one whose bill stands at least as well.
    invariant @is_no_worse_than(old self)

    // No design with a coil that's been tried is better than the best.
    invariant every rival: Sheet {
      if rival.solves(problem) and is_among(rival, flux, coils[..at]) { @matches(rival) }
    }

    proof same_parts_same_figures(problem, flux, rated, core_loss_w)

    loss_w = core_loss_w + rated.loss_w
    bill = flux.gap.bill(problem.candidate.core, rated.cost)
    score = (bill.standing(), loss_w)
    is_cool = loss_w < cooling_w
    is_better = if is_cool {
      @best is not some(best) or score < best.score
    } else {
      @coolest is not some(coolest) or loss_w < coolest.loss_w
    }

    if not is_better { continue }

    found = Design { coil: rated.coil, gap_mm: flux.gap.mm, peak: flux.peak, ripples, core_loss_w }

    if is_cool {
      @best = Best { sheet: Sheet { design: found, bill }, score }
    } else {
      @coolest = Coolest { design: found, loss_w }
    }
  }
}

// Tries each coil with each flux that has enough inductance.
fn Findings.try_fluxes(edit self, problem: Problem, fluxes: [Flux], coils: [RatedCoil]) {
  proved require @is_sound(problem)
  proved require every flux in fluxes {
    flux.is_right(problem) and every rated in coils { rated.is_right(problem, flux.turns) }
  }

  claim @is_sound(problem)
  claim @is_no_worse_than(old self)
  claim every rival: Sheet {
    if rival.solves(problem) and any flux in fluxes { is_among(rival, flux, coils) } {
      @matches(rival)
    }
  }

  for at, flux in fluxes {
    invariant @is_sound(problem)
    invariant every rival: Sheet {
      if rival.solves(problem) and any tried in fluxes[..at] { is_among(rival, tried, coils) } {
        @matches(rival)
      }
    }

    if problem.need.is_met_by(flux.peak.inductance_uh) { @try_coils(problem, flux, coils) }
  }
}

// Returns false if the gap can't beat the best design in a run of turns. `coils` have the first
// count, so they cost and lose the least that their wires can.
fn Findings.is_promising(
  self,
  problem: Problem,
  gapped: Gapped,
  coils: [RatedCoil],
  first: Turns,
  last: Turns,
) -> Bool {
  claim result
    or (@best is some(held) and every rated in coils {
      held.score.0 <= gapped.gap.bill(problem.candidate.core, rated.cost).standing()
    })

  best = @best else return true
  (standing, loss_w) = best.score
  var tied_copper_w = F64.infinity()
  for rated in coils {
    offered = gapped.gap.bill(problem.candidate.core, rated.cost).standing()
    if offered < standing { return true }
    if offered == standing { tied_copper_w = min(tied_copper_w, rated.loss_w) }
  }

  tied_copper_w < loss_w
    and design.least_core_loss_w(problem.need, problem.candidate, gapped.parts, first, last)
      is some(core_w)
    and core_w + tied_copper_w < loss_w
}

// Says that any design that's still to be matched has one of these gaps, the wire of one of these
// coils, and at least these turns.
spec fn Findings.leaves_only(
  self,
  problem: Problem,
  gaps: [Gapped],
  coils: [RatedCoil],
  turns: Int,
) -> Bool {
  every rival: Sheet {
    if rival.solves(problem) and not @matches(rival) {
      rival.turns() >= turns
        and any gapped in gaps { gapped.gap.mm == rival.design.gap_mm }
        and any rated in coils { rated.coil.wire == rival.design.coil.wire }
    }
  }
}

// Tries the turns from `first` to `last`, in the wires of `coils`, which have `first` turns.
fn Findings.try_run(
  edit self,
  problem: Problem,
  gaps: [Gapped],
  coils: [RatedCoil],
  first: Turns,
  last: Turns,
) {
  proved require @is_sound(problem) and first <= last
  proved require every gapped in gaps { gapped.is_right(problem) }
  proved require every rated in coils { rated.is_right(problem, first) }
  proved require @leaves_only(problem, gaps, coils, first)
  claim if succeeds { @is_sound(problem) }
  claim if succeeds {
    every rival: Sheet {
      if rival.solves(problem) and rival.turns() <= last { @matches(rival) }
    }
  }

  promising = gaps.filter(gapped => @is_promising(problem, gapped, coils, first, last))
  proof skipping_is_safe(self, problem, gaps, promising, coils, first)
  wires = coils.map(rated => rated.coil.wire)
  for turns in first..last + 1 {
    invariant @is_sound(problem)
    invariant @leaves_only(problem, promising, coils, turns)

    fluxes = solve_gaps(problem, promising, turns)

    // A rival with these turns that's still to be matched has one of these fluxes.
    prove every rival: Sheet {
      if rival.solves(problem) and rival.turns() == turns and not @matches(rival) {
        any flux in fluxes {
          flux.gap.mm == rival.design.gap_mm and problem.need.is_met_by(flux.peak.inductance_uh)
        }
      }
    }

    if fluxes.any(flux => problem.need.is_met_by(flux.peak.inductance_uh)) {
      rewound = wind_all(problem, wires, turns, has_design: true)
      prove every rival: Sheet {
        if rival.solves(problem) and rival.turns() == turns and not @matches(rival) {
          any rated in rewound { rated.coil.wire == rival.design.coil.wire }
        }
      }

      @try_fluxes(problem, fluxes, rewound)
    }
  }
}

fn Findings.verdict(self, limit: TurnLimit) -> Verdict {
  if @best is some(best) {
    return :usable(best.sheet, @unjudged_cost is some(least) and least < best.sheet.bill.total())
  }

  if @coolest is some(coolest) {
    return :rejected(:too_hot(coolest.design, @unjudged_cost is not none))
  }

  if @unmeasured is some(flux) { return :rejected(:amplitude_not_measured(flux)) }
  if @strongest is some(flux) { return :rejected(:too_little_inductance(flux, limit)) }
  :rejected(if limit is :window(_) { :no_wire_fits } else { :one_turn_leaves_curve })
}

pub fn judge(problem: Problem) -> Verdict {
  claim if succeeds and result is :usable(sheet, _) { sheet.solves(problem) }

  // If any turns, wire and gap would work, the core passes, and its sheet costs no more.
  claim if succeeds {
    every rival: Sheet {
      if rival.solves(problem) {
        result is :usable(sheet, _) and sheet.bill.total() <= rival.bill.total()
      }
    }
  }

  // If a stocked gap would work for the same cost, the sheet has one.
  claim if succeeds and result is :usable(sheet, _) {
    every rival: Sheet {
      if rival.solves(problem)
          and problem.candidate.core.gap.stock_mm.has(rival.design.gap_mm)
          and rival.bill.total() == sheet.bill.total() {
        problem.candidate.core.gap.stock_mm.has(sheet.design.gap_mm)
      }
    }
  }

  if problem.need.ripple_a != 0.0
      and core_loss.curves_around(problem.candidate.material.loss, problem.need.frequency_khz)
        is none {
    return :rejected(:frequency_not_measured)
  }

  core = problem.candidate.core
  thinnest = problem.wires.min_by(wire => wire.outer_mm) else return :rejected(:no_wire_fits)
  gaps = gaps_to_try(problem)

  allows_runs = not costly_wire.is_possible(problem.wires, core.window)
  var findings = Findings {}, turns: Turns = 1
  while problem.wind(thinnest, turns) is not none {
    invariant findings.is_sound(problem)
    invariant every rival: Sheet {
      if rival.solves(problem) and rival.turns() < turns { findings.matches(rival) }
    }

    proof rivals_are_on_curve(problem, turns)
    fluxes = solve_gaps(problem, gaps, turns)

    // A rival with these turns has one of these fluxes, so it's tried below.
    prove every rival: Sheet {
      if rival.solves(problem) and rival.turns() == turns {
        any flux in fluxes {
          flux.gap.mm == rival.design.gap_mm and problem.need.is_met_by(flux.peak.inductance_uh)
        }
      }
    }

    strongest =
      fluxes.max_by(flux => flux.peak.inductance_uh) else return findings.verdict(:curve(turns - 1))
    if findings.strongest is not some(earlier)
        or strongest.peak.inductance_uh > earlier.peak.inductance_uh {
      findings.strongest = strongest
    }

    // If the strongest falls short, so do all the others.
    prove every flux in fluxes {
      if problem.need.is_met_by(flux.peak.inductance_uh) {
        problem.need.is_met_by(strongest.peak.inductance_uh)
      }
    } by {
      allowance.raising_keeps_order(flux.peak.inductance_uh, strongest.peak.inductance_uh)
    }

    takes_run = allows_runs and findings.best is not none
    if takes_run or problem.need.is_met_by(strongest.peak.inductance_uh) {
      cheapest = fluxes.min_by(flux => flux.gap.bill(core, 0).standing())
        else panic("the strongest is one of them")
      proof least_bill_has_cheapest_gap(problem, fluxes, cheapest)
      coils = findings.coils_to_try(problem, cheapest)
      if coils.is_empty() { break }
      if takes_run {
        last = turns + turns / 4
        findings.try_run(problem, gaps, coils, turns, last)
        turns = last
      } else {
        findings.try_fluxes(problem, fluxes, coils)
      }
    }

    turns += 1
  }

  proof rivals_fit(problem, thinnest, turns)
  findings.verdict(:window(turns - 1))
}
