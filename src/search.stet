// Finds the cheapest design that works on a core, or the reason that there's none.
//
// Inductance rises with the turns and then collapses as the core saturates, so every count of turns
// is tried in order, with every gap and wire, until no higher count can do better. Once there's a
// design to beat, the counts are taken in runs, each with just the gaps and wires that might beat
// it.
part proofs/search

import ./allowance
import ./batch { Batch }
import ./circuit { Solution }
import ./core_loss
import ./cost { Bill, Standing, WireCost }
import ./design { Coil, Design }
import ./job { Candidate, Core, Requirement, Wire }
import ./units { Money, Spacing }
import ./winding { Turns }

pub data Sheet { design: Design, bill: Bill }

pub type Verdict =
  // `is_data_short` says that a cheaper design might have worked, if the loss curves had covered
  // it.
  | usable(sheet: Sheet, is_data_short: Bool)
  | rejected(Reason)

// A reason is about the design that came closest to working.
pub type Reason =
  | no_wire_fits
  | frequency_not_measured
  | one_turn_leaves_curve
  | too_little_inductance(strongest: Flux, limit: TurnLimit)
  | amplitude_not_measured(example: Flux)
  // `is_data_short` says that another design might have worked, if the loss curves had covered it.
  | too_hot(coolest: Design, is_data_short: Bool)

// What ruled out any more than so many turns.
pub type TurnLimit = window(Int) | curve(Int)

pub data Flux { turns: Turns, gap_mm: Spacing, is_stocked: Bool, peak: Solution }

fn Flux.bill(self, core: Core, wire: WireCost) -> Bill { Bill(core, @gap_mm, @is_stocked, wire) }

// Says that the coil is these turns of its wire, and that they fit the window.
spec fn is_wound(coil: Coil, need: Requirement, core: Core, turns: Turns) -> Bool {
  coil.winding.turns == turns
    and winding.fits(coil.winding, core.window, coil.wire.outer_mm, need.layer_tape_mm)
    and identical(design.wind(need, core, coil.wire, turns), some(coil))
}

// Says that the figures in a design are those of its turns, wire and gap, and meet the requirement.
pub spec fn works(found: Design, need: Requirement, candidate: Candidate) -> Bool {
  turns = found.coil.winding.turns
  is_wound(found.coil, need, candidate.core, turns)
    and identical(design.at_peak(need, candidate, found.gap_mm, turns), some(found.peak))
    and need.is_met_by(found.peak.inductance_uh)
    and identical(found.ripples, design.ripples_of(need, candidate, found.gap_mm, turns))
    and identical(design.worst_core_loss_w(need, candidate, found.ripples), some(found.core_loss_w))
    and found.stays_under(need, candidate.core, need.max_temperature_c) returns _
    and found.stays_under(need, candidate.core, need.max_temperature_c)
}

// Says that the sheet's design works, that it's made of a gap and a wire that were entered, and
// that the bill is its own.
pub spec fn Sheet.is_valid(self, need: Requirement, wires: [Wire], candidate: Candidate) -> Bool {
  works(@design, need, candidate)
    and candidate.core.gap.offers(@design.gap_mm)
    and wires.has(@design.coil.wire)
    and @bill.is_for(candidate.core, @design.gap_mm, @design.coil)
}

spec fn Sheet.turns(self) -> Turns { @design.coil.winding.turns }

// A coil, with its cost, and its loss at the temperature limit.
data RatedCoil { coil: Coil, cost: WireCost, loss_w: F64 }

spec fn RatedCoil.is_right(
  self,
  need: Requirement,
  wires: [Wire],
  core: Core,
  turns: Turns,
) -> Bool {
  is_wound(@coil, need, core, turns)
    and wires.has(@coil.wire)
    and cost.pays_for(@cost, @coil)
    and @coil.loss_w(need, need.max_temperature_c) returns _
    and identical(@loss_w, @coil.loss_w(need, need.max_temperature_c))
}

// Designs are compared by their bill's standing, and then by their loss at the temperature limit.
data Best { sheet: Sheet, score: (Standing, F64) }
data Coolest { design: Design, loss_w: F64 }

// The best design so far at each stage of getting one to work.
data Findings {
  strongest: Flux? = none,
  unmeasured: Flux? = none,
  // The least cost of a design that stays cool on its copper loss, but whose core loss isn't known.
  unjudged_cost: Money? = none,
  coolest: Coolest? = none,
  best: Best? = none,
}

spec fn Findings.is_sound(self, need: Requirement, wires: [Wire], candidate: Candidate) -> Bool {
  if @best is some(best)
      and not (best.sheet.is_valid(need, wires, candidate)
        and best.score.0 == best.sheet.bill.standing()) {
    return false
  }

  @coolest is not some(coolest)
    or (coolest.loss_w >= 0.0
      and not (coolest.loss_w < design.cooling_w(need, candidate.core, need.max_temperature_c)))
}

// Says that a design has been found whose bill stands at least as well as the rival's.
spec fn Findings.matches(self, rival: Sheet) -> Bool {
  @best is some(best) and best.score.0 <= rival.bill.standing()
}

spec fn Findings.is_no_worse_than(self, earlier: Findings) -> Bool {
  earlier.best is not some(was) or (@best is some(now) and now.score.0 <= was.score.0)
}

// Says that the sheet has this flux's turns and gap, and the wire of one of these coils.
spec fn Sheet.is_among(self, flux: Flux, coils: [RatedCoil]) -> Bool {
  @turns() == flux.turns
    and @design.gap_mm == flux.gap_mm
    and any rated in coils { rated.coil.wire == @design.coil.wire }
}

// A wire's cost and loss only grow with the turns, and gaps only ever leave the curve. So
// once this is false for a wire, it stays false.
fn Findings.may_improve(
  self,
  rated: RatedCoil,
  core: Core,
  cheapest: Flux,
  cooling_w: F64,
) -> Bool {
  if @best is some(best) {
    standing = cheapest.bill(core, rated.cost).standing()
    return rated.loss_w < cooling_w and (standing, rated.loss_w) < best.score
  }

  @coolest is not some(coolest) or rated.loss_w < coolest.loss_w
}

// Says that no design with this flux's turns or more works with a gap that would better its bill.
spec fn Flux.has_cheapest_gap(
  self,
  need: Requirement,
  wires: [Wire],
  candidate: Candidate,
) -> Bool {
  every rival: Sheet {
    if rival.is_valid(need, wires, candidate) and rival.turns() >= @turns {
      @bill(candidate.core, rival.bill.wire).standing() <= rival.bill.standing()
    }
  }
}

// `cheapest` has the turns to try, and the gap with the best bill of those that keep them on the
// curve.
fn Findings.coils_to_try(
  self,
  need: Requirement,
  wires: [Wire],
  candidate: Candidate,
  cheapest: Flux,
) -> List<RatedCoil> {
  proved require @is_sound(need, wires, candidate)
  proved require cheapest.is_right(need, candidate)
  proved require cheapest.has_cheapest_gap(need, wires, candidate)
  claim if succeeds {
    every rated in result { rated.is_right(need, wires, candidate.core, cheapest.turns) }
  }

  // A wire is only left out if it can't give a better bill, with these turns or more.
  claim if succeeds {
    every rival: Sheet {
      if rival.is_valid(need, wires, candidate) and rival.turns() >= cheapest.turns {
        @matches(rival) or any rated in result { rated.coil.wire == rival.design.coil.wire }
      }
    }
  }

  // A wire is only kept while some gap that's still on the curve could make it as cheap as the
  // best.
  claim if succeeds and @best is some(best) {
    every rated in result {
      any flux: Flux {
        flux.turns == cheapest.turns
          and flux.is_right(need, candidate)
          and flux.bill(candidate.core, rated.cost).standing() <= best.score.0
      }
    }
  }

  (core, turns) = (candidate.core, cheapest.turns)
  cooling_w = design.cooling_w(need, core, need.max_temperature_c)
  var coils = List<RatedCoil>()
  for at, wire in wires {
    invariant every rival: Sheet {
      if rival.is_valid(need, wires, candidate)
          and rival.turns() >= turns
          and wires[..at].has(rival.design.coil.wire) {
        @matches(rival) or any kept in coils { kept.coil.wire == rival.design.coil.wire }
      }
    }

    coil = design.wind(need, core, wire, turns) else continue
    proof rivals_can_be_counted(need, wires, candidate, coil)
    wire_cost = cost.of_wire(coil) catch e {
      // Stock can take the search on to more turns, which mustn't cost the core its sheet.
      if @best is not none and not core.gap.stock_mm.is_empty() { continue }
      fail e
    }

    rated = RatedCoil { cost: wire_cost, loss_w: coil.loss_w(need, need.max_temperature_c), coil }

    proof dropping_is_safe(self, need, wires, candidate, rated, cheapest)
    if @may_improve(rated, core, cheapest, cooling_w) { coils.push(rated) }
  }

  coils
}

spec fn Flux.is_right(self, need: Requirement, candidate: Candidate) -> Bool {
  candidate.core.gap.offers(@gap_mm)
    and @is_stocked == candidate.core.gap.stock_mm.has(@gap_mm)
    and identical(design.at_peak(need, candidate, @gap_mm, @turns), some(@peak))
}

// A gap with its batch, which is the same for any turns, and so is only worked out once.
data Gapped { gap_mm: Spacing, is_stocked: Bool, parts: Batch }

fn Gapped.bill(self, core: Core, wire: WireCost) -> Bill { Bill(core, @gap_mm, @is_stocked, wire) }

spec fn Gapped.is_right(self, candidate: Candidate) -> Bool {
  candidate.core.gap.offers(@gap_mm)
    and @is_stocked == candidate.core.gap.stock_mm.has(@gap_mm)
    and design.batch_of(candidate, @gap_mm) returns _
    and identical(@parts, design.batch_of(candidate, @gap_mm))
}

fn gaps_to_try(candidate: Candidate) -> List<Gapped> {
  claim every gapped in result { gapped.is_right(candidate) }
  claim every gap: Spacing {
    if candidate.core.gap.offers(gap) {
      any gapped in result { gapped.gap_mm == gap }
    }
  }

  stock = Set.of(candidate.core.gap.stock_mm)
  candidate.core.gap.list().map(gap_mm => Gapped {
    gap_mm,
    is_stocked: stock.has(gap_mm),
    parts: design.batch_of(candidate, gap_mm),
  })
}

// Solves the circuit with each gap, and leaves out those that put the peak beyond the curve.
fn solve_gaps(need: Requirement, candidate: Candidate, gaps: [Gapped], turns: Turns) -> List<Flux> {
  proved require every gapped in gaps { gapped.is_right(candidate) }
  claim every flux in result { flux.turns == turns and flux.is_right(need, candidate) }
  claim every gapped in gaps {
    if design.at_peak(need, candidate, gapped.gap_mm, turns) is not none {
      any flux in result { flux.gap_mm == gapped.gap_mm }
    }
  }

  curve = candidate.material.magnetization

  // The second loop gives the same answers, but only this one is simple enough to be vectorized.
  if not candidate.has_tolerance(candidate.core.gap.max_mm) {
    return gaps.filter_map(gapped => {
      peak = try gapped.parts.high.solve(curve, turns, need.peak_a, candidate.slope)
      Flux { turns, gap_mm: gapped.gap_mm, is_stocked: gapped.is_stocked, peak }
    })
  }

  gaps.filter_map(gapped => {
    peak = try gapped.parts.solve(curve, turns, need.peak_a, candidate.slope)
    Flux { turns, gap_mm: gapped.gap_mm, is_stocked: gapped.is_stocked, peak }
  })
}

// Tries each coil with a flux that has enough inductance.
fn Findings.try_coils(
  edit self,
  need: Requirement,
  wires: ProofOnly<[Wire]>,
  candidate: Candidate,
  flux: Flux,
  coils: [RatedCoil],
) {
  proved require @is_sound(need, wires, candidate)
  proved require flux.is_right(need, candidate)
  proved require need.is_met_by(flux.peak.inductance_uh)
  proved require every rated in coils { rated.is_right(need, wires, candidate.core, flux.turns) }
  claim @is_sound(need, wires, candidate)
  claim @is_no_worse_than(old self)
  claim every rival: Sheet {
    if rival.is_valid(need, wires, candidate) and rival.is_among(flux, coils) { @matches(rival) }
  }

  cooling_w = design.cooling_w(need, candidate.core, need.max_temperature_c)
  ripples = design.ripples_of(need, candidate, flux.gap_mm, flux.turns)
  core_loss_w = design.worst_core_loss_w(need, candidate, ripples) else {
    if @unmeasured is none { @unmeasured = flux }
    for rated in coils {
      if rated.loss_w < cooling_w {
        total = flux.bill(candidate.core, rated.cost).total()
        @unjudged_cost = min(@unjudged_cost else total, total)
      }
    }

    return
  }

  for at, rated in coils {
    invariant @is_sound(need, wires, candidate)

    // The best design is only ever replaced by one whose bill stands at least as well.
    invariant @is_no_worse_than(old self)

    // No design with a coil that's been tried is better than the best.
    invariant every rival: Sheet {
      if rival.is_valid(need, wires, candidate) and rival.is_among(flux, coils[..at]) {
        @matches(rival)
      }
    }

    proof same_parts_same_figures(need, wires, candidate, flux, rated, core_loss_w)

    loss_w = core_loss_w + rated.loss_w
    bill = flux.bill(candidate.core, rated.cost)
    score = (bill.standing(), loss_w)
    is_cool = loss_w < cooling_w
    is_better = if is_cool {
      @best is not some(best) or score < best.score
    } else {
      @coolest is not some(coolest) or loss_w < coolest.loss_w
    }

    if not is_better { continue }

    found = Design { coil: rated.coil, gap_mm: flux.gap_mm, peak: flux.peak, ripples, core_loss_w }

    if is_cool {
      @best = Best { sheet: Sheet { design: found, bill }, score }
    } else {
      @coolest = Coolest { design: found, loss_w }
    }
  }
}

// Tries each coil with each flux that has enough inductance.
fn Findings.try_fluxes(
  edit self,
  need: Requirement,
  wires: ProofOnly<[Wire]>,
  candidate: Candidate,
  fluxes: [Flux],
  coils: [RatedCoil],
) {
  proved require @is_sound(need, wires, candidate)
  proved require every flux in fluxes {
    flux.is_right(need, candidate)
      and every rated in coils { rated.is_right(need, wires, candidate.core, flux.turns) }
  }

  claim @is_sound(need, wires, candidate)
  claim @is_no_worse_than(old self)
  claim every rival: Sheet {
    if rival.is_valid(need, wires, candidate)
        and any flux in fluxes { rival.is_among(flux, coils) } {
      @matches(rival)
    }
  }

  for at, flux in fluxes {
    invariant @is_sound(need, wires, candidate)
    invariant every rival: Sheet {
      if rival.is_valid(need, wires, candidate)
          and any tried in fluxes[..at] { rival.is_among(tried, coils) } {
        @matches(rival)
      }
    }

    if need.is_met_by(flux.peak.inductance_uh) { @try_coils(need, wires, candidate, flux, coils) }
  }
}

// Winds the coils' wires with other turns, and leaves out those that don't fit.
fn rewind(
  need: Requirement,
  wires: ProofOnly<[Wire]>,
  core: Core,
  coils: [RatedCoil],
  turns: Turns,
) -> List<RatedCoil> {
  proved require every earlier in coils { wires.has(earlier.coil.wire) }
  claim if succeeds {
    every rated in result { rated.is_right(need, wires, core, turns) }
  }

  claim if succeeds {
    every earlier in coils {
      if design.wind(need, core, earlier.coil.wire, turns) is not none {
        any rated in result { rated.coil.wire == earlier.coil.wire }
      }
    }
  }

  var rewound = List<RatedCoil>()
  for earlier in coils {
    coil = design.wind(need, core, earlier.coil.wire, turns) else continue
    loss_w = coil.loss_w(need, need.max_temperature_c)
    rewound.push(RatedCoil { cost: cost.of_wire(coil), loss_w, coil })
  }

  rewound
}

// Returns false if the gap can't beat the best design in a run of turns. `coils` have the first
// count, so they cost and lose the least that their wires can.
fn Findings.is_promising(
  self,
  need: Requirement,
  candidate: Candidate,
  gapped: Gapped,
  coils: [RatedCoil],
  first: Turns,
  last: Turns,
) -> Bool {
  claim result
    or (@best is some(held) and every rated in coils {
      held.score.0 <= gapped.bill(candidate.core, rated.cost).standing()
    })

  best = @best else return true
  (standing, loss_w) = best.score
  var tied_copper_w = F64.infinity()
  for rated in coils {
    offered = gapped.bill(candidate.core, rated.cost).standing()
    if offered < standing { return true }
    if offered == standing { tied_copper_w = min(tied_copper_w, rated.loss_w) }
  }

  tied_copper_w < loss_w
    and design.least_core_loss_w(need, candidate, gapped.parts, first, last) is some(core_w)
    and core_w + tied_copper_w < loss_w
}

// Says that any design that's still to be matched has one of these gaps, the wire of one of these
// coils, and at least these turns.
spec fn Findings.leaves_only(
  self,
  need: Requirement,
  wires: [Wire],
  candidate: Candidate,
  gaps: [Gapped],
  coils: [RatedCoil],
  turns: Int,
) -> Bool {
  every rival: Sheet {
    if rival.is_valid(need, wires, candidate) and not @matches(rival) {
      rival.turns() >= turns
        and any gapped in gaps { gapped.gap_mm == rival.design.gap_mm }
        and any rated in coils { rated.coil.wire == rival.design.coil.wire }
    }
  }
}

// Tries the turns from `first` to `last`, in the wires of `coils`, which have `first` turns.
fn Findings.try_run(
  edit self,
  need: Requirement,
  wires: ProofOnly<[Wire]>,
  candidate: Candidate,
  gaps: [Gapped],
  coils: [RatedCoil],
  first: Turns,
  last: Turns,
) {
  proved require @is_sound(need, wires, candidate) and first <= last
  proved require every gapped in gaps { gapped.is_right(candidate) }
  proved require every rated in coils { rated.is_right(need, wires, candidate.core, first) }
  proved require @leaves_only(need, wires, candidate, gaps, coils, first)
  claim if succeeds { @is_sound(need, wires, candidate) }
  claim if succeeds {
    every rival: Sheet {
      if rival.is_valid(need, wires, candidate) and rival.turns() <= last { @matches(rival) }
    }
  }

  promising = gaps.filter(gapped => @is_promising(need, candidate, gapped, coils, first, last))
  proof skipping_is_safe(self, need, wires, candidate, gaps, promising, coils, first)
  for turns in first..last + 1 {
    invariant @is_sound(need, wires, candidate)
    invariant @leaves_only(need, wires, candidate, promising, coils, turns)

    fluxes = solve_gaps(need, candidate, promising, turns)

    // A rival with these turns that's still to be matched has one of these fluxes.
    prove every rival: Sheet {
      if rival.is_valid(need, wires, candidate) and rival.turns() == turns and not @matches(rival) {
        any flux in fluxes {
          flux.gap_mm == rival.design.gap_mm and need.is_met_by(flux.peak.inductance_uh)
        }
      }
    }

    if fluxes.any(flux => need.is_met_by(flux.peak.inductance_uh)) {
      rewound = rewind(need, wires, candidate.core, coils, turns)
      prove every rival: Sheet {
        if rival.is_valid(need, wires, candidate)
            and rival.turns() == turns
            and not @matches(rival) {
          any rated in rewound { rated.coil.wire == rival.design.coil.wire }
        }
      }

      @try_fluxes(need, wires, candidate, fluxes, rewound)
    }
  }
}

fn Findings.verdict(self, limit: TurnLimit) -> Verdict {
  if @best is some(best) {
    return :usable(best.sheet, @unjudged_cost is some(least) and least < best.sheet.bill.total())
  }

  if @coolest is some(coolest) {
    return :rejected(:too_hot(coolest.design, @unjudged_cost is not none))
  }

  if @unmeasured is some(flux) { return :rejected(:amplitude_not_measured(flux)) }
  if @strongest is some(flux) { return :rejected(:too_little_inductance(flux, limit)) }
  :rejected(if limit is :window(_) { :no_wire_fits } else { :one_turn_leaves_curve })
}

pub fn judge(need: Requirement, wires: [Wire], candidate: Candidate) -> Verdict {
  claim if succeeds and result is :usable(sheet, _) { sheet.is_valid(need, wires, candidate) }

  // If any turns, wire and gap would work, the core passes, and its sheet costs no more.
  claim if succeeds {
    every rival: Sheet {
      if rival.is_valid(need, wires, candidate) {
        result is :usable(sheet, _) and sheet.bill.total() <= rival.bill.total()
      }
    }
  }

  // If a stocked gap would work for the same cost, the sheet has one.
  claim if succeeds and result is :usable(sheet, _) {
    every rival: Sheet {
      if rival.is_valid(need, wires, candidate)
          and candidate.core.gap.stock_mm.has(rival.design.gap_mm)
          and rival.bill.total() == sheet.bill.total() {
        candidate.core.gap.stock_mm.has(sheet.design.gap_mm)
      }
    }
  }

  if need.ripple_a != 0.0
      and core_loss.curves_around(candidate.material.loss, need.frequency_khz) is none {
    return :rejected(:frequency_not_measured)
  }

  core = candidate.core
  thinnest = wires.min_by(wire => wire.outer_mm) else return :rejected(:no_wire_fits)
  gaps = gaps_to_try(candidate)

  // A wire that's too costly to count refuses the job once it's tried, and a run could change that.
  allows_runs = wires.all(wire => cost.is_always_countable(wire, core.window))
  var findings = Findings {}, turns: Turns = 1
  while design.wind(need, core, thinnest, turns) is not none {
    invariant findings.is_sound(need, wires, candidate)
    invariant every rival: Sheet {
      if rival.is_valid(need, wires, candidate) and rival.turns() < turns {
        findings.matches(rival)
      }
    }

    proof rivals_are_on_curve(need, wires, candidate, turns)
    fluxes = solve_gaps(need, candidate, gaps, turns)

    // A rival with these turns has one of these fluxes, so it's tried below.
    prove every rival: Sheet {
      if rival.is_valid(need, wires, candidate) and rival.turns() == turns {
        any flux in fluxes {
          flux.gap_mm == rival.design.gap_mm and need.is_met_by(flux.peak.inductance_uh)
        }
      }
    }

    strongest =
      fluxes.max_by(flux => flux.peak.inductance_uh) else return findings.verdict(:curve(turns - 1))
    if findings.strongest is not some(earlier)
        or strongest.peak.inductance_uh > earlier.peak.inductance_uh {
      findings.strongest = strongest
    }

    // If the strongest falls short, so do all the others.
    prove every flux in fluxes {
      if need.is_met_by(flux.peak.inductance_uh) { need.is_met_by(strongest.peak.inductance_uh) }
    } by {
      allowance.raising_keeps_order(flux.peak.inductance_uh, strongest.peak.inductance_uh)
    }

    takes_run = allows_runs and findings.best is not none
    if takes_run or need.is_met_by(strongest.peak.inductance_uh) {
      cheapest = fluxes.min_by(flux => flux.bill(core, 0).standing())
        else panic("the strongest is one of them")
      proof least_bill_has_cheapest_gap(need, wires, candidate, fluxes, cheapest)
      coils = findings.coils_to_try(need, wires, candidate, cheapest)
      if coils.is_empty() { break }
      if takes_run {
        last = turns + turns / 4
        findings.try_run(need, proof_only(wires), candidate, gaps, coils, turns, last)
        turns = last
      } else {
        findings.try_fluxes(need, proof_only(wires), candidate, fluxes, coils)
      }
    }

    turns += 1
  }

  proof rivals_fit(need, wires, candidate, thinnest, turns)
  findings.verdict(:window(turns - 1))
}
