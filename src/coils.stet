// The half of a design that depends on its wire, as the search tries it.
import ./cost { WireCost }
import ./costly_wire
import ./design { Coil }
import ./job { Wire }
import ./problem { Problem, Sheet, is_wound }
import ./winding { Turns }

// A coil, with its cost, and its loss at the temperature limit.
pub data RatedCoil { coil: Coil, cost: WireCost, loss_w: F64 }

pub spec fn RatedCoil.is_right(self, problem: Problem, turns: Turns) -> Bool {
  is_wound(@coil, problem.need, problem.candidate.core, turns)
    and problem.wires.has(@coil.wire)
    and cost.pays_for(@cost, @coil)
    and @coil.loss_w(problem.need, problem.need.max_temperature_c) returns _
    and identical(@loss_w, @coil.loss_w(problem.need, problem.need.max_temperature_c))
}

// Winds and rates these turns in each wire, and leaves out those that don't fit. `has_design` says
// whether the core already has a design that works, which matters to a wire that's too costly.
pub fn wind_all(
  problem: Problem,
  wires: [Wire],
  turns: Turns,
  has_design: Bool,
) -> List<RatedCoil> {
  proved require every wire in wires { problem.wires.has(wire) }
  claim if succeeds {
    every rated in result { rated.is_right(problem, turns) }
  }

  // A wire is only left out if no design works in it, with these turns or more.
  claim if succeeds {
    every rival: Sheet {
      if rival.solves(problem) and rival.turns() >= turns and wires.has(rival.design.coil.wire) {
        any rated in result { rated.coil.wire == rival.design.coil.wire }
      }
    }
  }

  var coils = List<RatedCoil>()
  coils.reserve(wires.size)
  for at, wire in wires {
    invariant every rival: Sheet {
      if rival.solves(problem)
          and rival.turns() >= turns
          and wires[..at].has(rival.design.coil.wire) {
        any rated in coils { rated.coil.wire == rival.design.coil.wire }
      }
    }

    coil = problem.wind(wire, turns) else continue
    proof rivals_can_be_counted(problem, coil)
    wire_cost = costly_wire.count(coil, problem.candidate.core, has_design) else continue
    loss_w = coil.loss_w(problem.need, problem.need.max_temperature_c)
    coils.push(RatedCoil { cost: wire_cost, loss_w, coil })
  }

  coils
}

// No design works with this coil's wire and its turns or more, unless its own cost can be counted.
proof fn rivals_can_be_counted(problem: Problem, coil: Coil) {
  require is_wound(coil, problem.need, problem.candidate.core, coil.winding.turns)
  claim every rival: Sheet {
    if rival.solves(problem)
        and rival.turns() >= coil.winding.turns
        and rival.design.coil.wire == coil.wire {
      coil.length_m >= 0.0 and any amount: WireCost { cost.pays_for(amount, coil) }
    }
  } by {
    design.coil_grows(problem.need, problem.candidate.core, coil, rival.design.coil)
    cost.less_wire_can_be_counted(coil, rival.design.coil, rival.bill.wire)
  }
}
