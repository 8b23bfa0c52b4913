// Decides what a rejected core is told beyond its reason. A hint never changes a verdict.
import ./design
import ./problem { Problem }
import ./search
import ./verdict { Reason }
import ./winding { Turns }

// These are in the order that they're given in.
pub type Hint =
  | loss_curves_miss_other_ripples
  | magnetization_ends_too_soon
  | might_pass_with_more_points
  | would_pass_without_tolerances

pub fn for_reason(problem: Problem, reason: Reason) -> List<Hint> {
  var hints = List<Hint>()
  for hint in Hint.all {
    if hint.applies(problem, reason) { hints.push(hint) }
  }

  hints
}

fn Hint.applies(self, problem: Problem, reason: Reason) -> Bool {
  match self {
    :loss_curves_miss_other_ripples => reason is :too_hot(_, has_unjudged) and has_unjudged
    // A longer curve wouldn't help the first of these, and the second already says that it's short.
    :magnetization_ends_too_soon => reason is not :frequency_not_measured | :one_turn_leaves_curve
      and curve_ends_too_soon(problem)
    // More points would bring each stretch's credit closer to what its own slope gives.
    :might_pass_with_more_points => reason is :too_little_inductance(_, _) | :too_hot(_, _)
      and passes(Problem { ..problem, slope: :own })
    :would_pass_without_tolerances =>
      problem.candidate.has_any_tolerance() and passes(problem.without_tolerances())
  }
}

fn passes(problem: Problem) -> Bool { search.judge(problem) is :usable(_, _) }

// Returns true if a design might work, but for a peak that takes its high part to the magnetization
// curve's last stretch or past it: it fits, its copper alone stays cool, and that stretch's own
// slope gives its low part enough inductance.
pub fn curve_ends_too_soon(problem: Problem) -> Bool {
  // The smallest gap leaves the curve first and has the most inductance, and the fewest turns fit
  // best and lose least, so they stand for all the others.
  (need, candidate) = (problem.need, problem.candidate)
  curve = candidate.material.magnetization
  tightest = design.batch_of(candidate, candidate.core.gap.min_mm)
  too_few = winding.max_turns.partition_point(
    fewer => tightest.high.solve(curve, fewer + 1, need.peak_a) is not none
      or not need.is_met_by(tightest.low.last_inductance_uh(curve, fewer + 1))
  )
  turns = Turns.of(too_few + 1) else return false
  problem.wires.any(
    wire => problem.wind(wire, turns) is some(coil)
      and coil.loss_w(need, need.max_temperature_c) < problem.cooling_w()
  )
}
