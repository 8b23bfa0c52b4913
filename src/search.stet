// Finds the cheapest design that works on a core, or the reason that there's none.
//
// Inductance rises with the turns and then collapses as the core saturates, so the counts of turns
// are tried in order, until no higher count can do better. That's done in steps until there's a
// design to beat, and from there in runs.
part proofs/search

import ./allowance
import ./core_loss
import ./cost { Bill }
import ./design { Design }
import ./findings { Findings }
import ./flux { gaps_to_try }
import ./job { Candidate, Core }
import ./problem { Problem, Sheet }
import ./runs
import ./steps
import ./verdict { Verdict }

pub fn judge(problem: Problem) -> Verdict {
  claim if succeeds and result is :usable(sheet, _) { sheet.solves(problem) }

  // If any turns, wire and gap would work, the core passes, and its sheet costs no more.
  claim if succeeds {
    every rival: Sheet {
      if rival.solves(problem) {
        result is :usable(sheet, _) and sheet.bill.total() <= rival.bill.total()
      }
    }
  }

  // If a stocked gap would work for the same cost, the sheet has one.
  claim if succeeds and result is :usable(sheet, _) {
    every rival: Sheet {
      if rival.solves(problem)
          and problem.candidate.core.gap.stock_mm.has(rival.design.gap_mm)
          and rival.bill.total() == sheet.bill.total() {
        problem.candidate.core.gap.stock_mm.has(sheet.design.gap_mm)
      }
    }
  }

  (need, curves) = (problem.need, problem.candidate.material.loss)
  if need.ripple_a != 0.0 and core_loss.curves_around(curves, need.frequency_khz) is none {
    return :rejected(:frequency_not_measured)
  }

  gaps = gaps_to_try(problem)
  var findings = Findings {}
  if steps.search(edit findings, problem, gaps) is some(next_turns) {
    runs.search(edit findings, problem, gaps, next_turns)
  }

  findings.verdict()
}
