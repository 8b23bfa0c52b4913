// Tries designs, and keeps the best one so far at each stage of getting one to work.
part proofs/findings

import ./coils { RatedCoil, wind_all }
import ./cost { Standing }
import ./design { Design }
import ./flux { Flux, are_all_fluxes }
import ./job { Core }
import ./problem { Problem, Sheet }
import ./units { Money }
import ./verdict { TurnLimit, Verdict }
import ./winding { Turns }

// The best design that works, with its bill's standing and its loss at the temperature limit.
pub data Best { sheet: Sheet, standing: Standing, loss_w: F64 }

// Of designs that tie in both, the one that's tried first stays the best.
fn Best.is_beaten_by(self, standing: Standing, loss_w: F64) -> Bool {
  standing < @standing or (standing == @standing and loss_w < @loss_w)
}

// The design that overheats the least, with its loss at the temperature limit.
pub data Coolest { design: Design, loss_w: F64 }

pub data Findings {
  strongest: Flux? = none,
  // What ruled out more turns. It's only needed, and only kept, if none had enough inductance.
  limit: TurnLimit = :window(0),
  // The first with enough inductance whose ripple is off the loss curves.
  unmeasured: Flux? = none,
  // The least cost of a design that stays cool on its copper loss, but whose core loss isn't known.
  unjudged_cost: Money? = none,
  coolest: Coolest? = none,
  best: Best? = none,
}

pub spec fn Findings.is_sound(self, problem: Problem) -> Bool {
  if @best is some(best)
      and not (best.sheet.solves(problem) and best.standing == best.sheet.bill.standing()) {
    return false
  }

  @coolest is not some(coolest)
    or (coolest.loss_w >= 0.0 and not (coolest.loss_w < problem.cooling_w()))
}

// Says that a design has been found whose bill stands at least as well as the rival's.
pub spec fn Findings.matches(self, rival: Sheet) -> Bool {
  @best is some(best) and best.standing <= rival.bill.standing()
}

// Says that every design that works with fewer than these turns has been matched.
pub spec fn Findings.covers_below(self, problem: Problem, turns: Int) -> Bool {
  every rival: Sheet {
    if rival.solves(problem) and rival.turns() < turns { @matches(rival) }
  }
}

// Says that every design that works has been matched.
pub spec fn Findings.is_complete(self, problem: Problem) -> Bool {
  every rival: Sheet {
    if rival.solves(problem) { @matches(rival) }
  }
}

spec fn Findings.is_no_worse_than(self, earlier: Findings) -> Bool {
  earlier.best is not some(was) or (@best is some(now) and now.standing <= was.standing)
}

// Says that the sheet has this flux's turns and gap, and the wire of one of these coils.
spec fn is_among(sheet: Sheet, flux: Flux, coils: [RatedCoil]) -> Bool {
  sheet.turns() == flux.turns
    and sheet.design.gap_mm == flux.gap.mm
    and any rated in coils { rated.coil.wire == sheet.design.coil.wire }
}

// `cheapest` has the gap with the best bill, of those that keep the coil's turns on the curve.
// A wire's cost and loss only grow with the turns, and gaps only ever leave the curve. So
// once this is false for a wire, it stays false.
fn Findings.may_improve(
  self,
  rated: RatedCoil,
  core: Core,
  cheapest: Flux,
  cooling_w: F64,
) -> Bool {
  if @best is some(best) {
    standing = cheapest.gap.bill(core, rated.cost).standing()
    return rated.loss_w < cooling_w and best.is_beaten_by(standing, rated.loss_w)
  }

  @coolest is not some(coolest) or rated.loss_w < coolest.loss_w
}

// Says that no design with this flux's turns or more works with a gap that would better its bill.
spec fn has_cheapest_gap(cheapest: Flux, problem: Problem) -> Bool {
  every rival: Sheet {
    if rival.solves(problem) and rival.turns() >= cheapest.turns {
      cheapest.gap.bill(problem.candidate.core, rival.bill.wire).standing() <= rival.bill.standing()
    }
  }
}

// Returns the coils of these turns whose wires might still improve on the findings. If there are
// none, no more turns can either.
pub fn Findings.coils_to_try(
  self,
  problem: Problem,
  fluxes: [Flux],
  turns: Turns,
) -> List<RatedCoil> {
  proved require @is_sound(problem) and are_all_fluxes(fluxes, problem, turns)
  claim if succeeds {
    every rated in result { rated.is_right(problem, turns) }
  }

  // A wire is only left out if it can't give a better bill, with these turns or more.
  claim if succeeds {
    every rival: Sheet {
      if rival.solves(problem) and rival.turns() >= turns {
        @matches(rival) or any rated in result { rated.coil.wire == rival.design.coil.wire }
      }
    }
  }

  // A wire is only kept while some gap that's still on the curve could make it as cheap as the
  // best.
  claim if succeeds and @best is some(best) {
    every rated in result {
      any flux: Flux {
        flux.turns == turns
          and flux.is_right(problem)
          and flux.gap.bill(problem.candidate.core, rated.cost).standing() <= best.standing
      }
    }
  }

  core = problem.candidate.core
  cheapest = fluxes.min_by(flux => flux.gap.bill(core, 0).standing()) else return []
  proof least_bill_has_cheapest_gap(problem, fluxes, cheapest)
  var coils = wind_all(problem, problem.wires, turns, has_design: @best is not none)
  prove every rated in coils {
    every rival: Sheet {
      if rival.solves(problem)
          and rival.turns() >= turns
          and rival.design.coil.wire == rated.coil.wire {
        @matches(rival) or @may_improve(rated, core, cheapest, problem.cooling_w())
      }
    }
  } by {
    dropping_is_safe(self, problem, rated, cheapest)
  }

  cooling_w = problem.cooling_w()
  coils.retain(rated => @may_improve(rated, core, cheapest, cooling_w))
  coils
}

// Tries each coil with a flux that has enough inductance.
fn Findings.try_coils(edit self, problem: Problem, flux: Flux, coils: [RatedCoil]) {
  proved require @is_sound(problem)
  proved require flux.is_right(problem)
  proved require problem.need.is_met_by(flux.peak.inductance_uh)
  proved require every rated in coils { rated.is_right(problem, flux.turns) }
  claim @is_sound(problem)
  claim @is_no_worse_than(old self)
  claim every rival: Sheet {
    if rival.solves(problem) and is_among(rival, flux, coils) { @matches(rival) }
  }

  cooling_w = problem.cooling_w()
  ripples = design.ripples_of(problem.need, problem.candidate, flux.gap.mm, flux.turns)
  core_loss_w = design.worst_core_loss_w(problem.need, problem.candidate, ripples) else {
    if @unmeasured is none { @unmeasured = flux }
    for rated in coils {
      if rated.loss_w < cooling_w {
        total = flux.gap.bill(problem.candidate.core, rated.cost).total()
        @unjudged_cost = min(@unjudged_cost else total, total)
      }
    }

    return
  }

  for at, rated in coils {
    invariant @is_sound(problem)

    // The best design is only ever replaced by one whose bill stands at least as well.
    invariant @is_no_worse_than(old self)

    // No design with a coil that's been tried is better than the best.
    invariant every rival: Sheet {
      if rival.solves(problem) and is_among(rival, flux, coils[..at]) { @matches(rival) }
    }

    proof same_parts_same_figures(problem, flux, rated, core_loss_w)

    loss_w = core_loss_w + rated.loss_w
    bill = flux.gap.bill(problem.candidate.core, rated.cost)
    standing = bill.standing()
    is_cool = loss_w < cooling_w
    is_better = if is_cool {
      @best is not some(best) or best.is_beaten_by(standing, loss_w)
    } else {
      @coolest is not some(coolest) or loss_w < coolest.loss_w
    }

    if not is_better { continue }

    found = Design { coil: rated.coil, gap_mm: flux.gap.mm, peak: flux.peak, ripples, core_loss_w }

    if is_cool {
      @best = Best { sheet: Sheet { design: found, bill }, standing, loss_w }
    } else {
      @coolest = Coolest { design: found, loss_w }
    }
  }
}

// Tries each coil with each flux that has enough inductance.
pub fn Findings.try_fluxes(edit self, problem: Problem, fluxes: [Flux], coils: [RatedCoil]) {
  proved require @is_sound(problem)
  proved require every flux in fluxes {
    flux.is_right(problem) and every rated in coils { rated.is_right(problem, flux.turns) }
  }

  claim @is_sound(problem)
  claim @is_no_worse_than(old self)
  claim every rival: Sheet {
    if rival.solves(problem) and any flux in fluxes { is_among(rival, flux, coils) } {
      @matches(rival)
    }
  }

  for at, flux in fluxes {
    invariant every rival: Sheet {
      if rival.solves(problem) and any tried in fluxes[..at] { is_among(rival, tried, coils) } {
        @matches(rival)
      }
    }

    if problem.need.is_met_by(flux.peak.inductance_uh) { @try_coils(problem, flux, coils) }
  }
}

pub fn Findings.verdict(self) -> Verdict {
  if @best is some(best) {
    return :usable(best.sheet, @unjudged_cost is some(least) and least < best.sheet.bill.total())
  }

  if @coolest is some(coolest) {
    return :rejected(:too_hot(coolest.design, @unjudged_cost is not none))
  }

  if @unmeasured is some(flux) { return :rejected(:amplitude_not_measured(flux)) }
  if @strongest is some(flux) { return :rejected(:too_little_inductance(flux, @limit)) }
  :rejected(if @limit is :window(_) { :no_wire_fits } else { :one_turn_leaves_curve })
}
